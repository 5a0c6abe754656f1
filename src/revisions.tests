import test_tabs { css }
import server/scenarios { becomes_true }
import ./main { play }
import ./people
import ./helpers/accounts { invited }
import ./helpers/phone { give_answers, send_as_they_are, skip_to_read_back }
import ./helpers/team { approval, as_returned, case_seen_by, refusal, rejection, request_edit }

with scenarios

test "an edit clears the author's approval, after a warning" with test_tabs {
  play(() => {
    crew = team.assemble()
    id = crew.ask("Cholverley", "CHOW-lee")
    crew.author.send(approval(crew.author, id))
    late_approval = approval(crew.producer, id)

    tab = crew.researcher.open_tab("/")
    tab.click("Cholverley")
    tab.click("Edit")
    expect tab.is_visible("The author has approved this. Any change clears that approval.")
    expect tab.value("How does it sound?") == "chow lee"
    give_answers(tab, "chum lee", "chum", "The postman")
    tab.click("Send")
    expect tab.is_visible("With the author") and tab.texts(css(".spoken")) == ["CHUM-lee"]
    expect tab.texts(css(".history p"))[2]
      == "Rhona changed it to CHUM-lee, told by The postman. Any approval was cleared"
    expect refusal(crew.producer, late_approval) == "This request is waiting for the author."
  })
}

test "changing only who told her clears the author's approval, but changing nothing doesn't" {
  play(() => {
    crew = team.assemble()
    (id, was) = (crew.ask("Cholverley", "CHOW-lee"), team.answers("CHOW-lee"))
    crew.author.send(approval(crew.author, id))
    seen = Seen.of(Response.author_approved)
    crew.researcher.send(Server.revisions.save(id, seen, Seen.of(0), Answers {
      ..was,
      sounds: "Chow-lee ",
    }))

    expect case_seen_by(crew.author, id).status is :with_producer
    crew.researcher.send(Server.revisions.save(id, seen, Seen.of(0), Answers {
      ..was,
      source: "The postman",
    }))

    expect case_seen_by(crew.author, id).status is :with_author
  })
}

test "the space that a phone's keyboard adds after who told her doesn't clear an approval"
    with test_tabs {
  play(() => {
    crew = team.assemble()
    id = crew.ask("Cholverley", "CHOW-lee")
    crew.author.send(approval(crew.author, id))
    approved = case_seen_by(crew.author, id)
    tab = crew.researcher.open_tab("/requests/{id}/edit")
    give_answers(tab, "chow lee", "chow", "Tom at the ford ")
    tab.click("Send")
    expect tab.address() == "/requests/{id}" and case_seen_by(crew.author, id) == approved
  })
}

test "a returned request can be sent again as it was, and starts over" with test_tabs {
  play(() => {
    crew = team.assemble()
    id = crew.ask("Cholverley", "CHOW-lee")
    crew.author.send(approval(crew.author, id))
    crew.producer.send(rejection(crew.producer, id))
    tab = crew.researcher.open_tab("/requests/{id}")
    expect tab.texts(css("nav .badge")) == ["1"]
    tab.click("Fix and send again")
    send_as_they_are(tab)
    expect tab.is_visible("With the author") and tab.count(css(".objection")) == 0
  })
}

test "a return that comes while she's editing isn't undone before she has read it" with test_tabs {
  play(() => {
    crew = team.assemble()
    id = crew.ask("Cholverley", "CHOW-lee")
    crew.author.send(approval(crew.author, id))
    tab = crew.researcher.open_tab("/requests/{id}/edit")
    skip_to_read_back(tab)
    crew.producer.send(rejection(crew.producer, id))
    tab.click("Send")
    expect case_seen_by(crew.author, id).status is :returned
    expect tab.has_text(css("body"), "Please ask another local")
  })
}

test "whatever is decided while she's editing, she's shown it before her edit is taken"
    with test_tabs {
  set_time_limit(2m)
  play(() => {
    crew = team.assemble()
    id = crew.ask("Cholverley", "CHOW-lee")
    (approvals_before, is_returned) = each((0, false), (0, true), (1, true))
    if approvals_before == 1 { crew.author.send(approval(crew.author, id)) }
    tab = crew.researcher.open_tab("/requests/{id}/edit")
    sounds = each("chow lee", "chow ver lee")
    give_answers(tab, sounds, "chow", each("Tom at the ford", "The postman"))

    reviewer = if approvals_before == 1 { crew.producer } else { crew.author }
    reviewer.send(if is_returned { rejection(reviewer, id) } else { approval(reviewer, id) })
    decided = case_seen_by(crew.author, id)
    tab.click("Send")
    expect case_seen_by(crew.author, id) == decided
    news = if is_returned { "Please ask another local" } else { "The author has approved this." }
    expect tab.has_text(css("body"), news)

    tab.click("Send")
    expect tab.address() == "/requests/{id}"
    expect case_seen_by(crew.author, id).proposal.pronunciation.sounds() == sounds
  })
}

test "a returned request can't be sent again while another for the name is pending" {
  play(() => {
    crew = team.assemble()
    id = crew.ask("Cholverley", "CHOW-lee")
    crew.author.send(rejection(crew.author, id))
    _ = crew.ask("Cholverley", "CHUM-lee")
    expect refusal(crew.researcher, request_edit(id, "chow-LEE", as_returned))
      == "A request for Cholverley is already waiting for approval."
  })
}

test "an author isn't taken to approve an edit that they haven't seen" with test_tabs {
  play(() => {
    crew = team.assemble()
    id = crew.ask("Cholverley", "CHOW-lee")
    tab = crew.author.open_tab("/requests/{id}")
    tab.set_network(:late_request(2s))
    tab.click("Approve")
    crew.researcher.send(request_edit(id, "chow-LEE"))
    expect becomes_true(20s, () => tab.has_text(css("body"), "changed since"))
    expect case_seen_by(crew.author, id).status is :with_author
    expect becomes_true(20s, () => tab.texts(css(".spoken")) == ["chow-LEE"])
  })
}

test "a request isn't returned or withdrawn from a screen that hasn't seen its edit" {
  play(() => {
    crew = team.assemble()
    id = crew.ask("Cholverley", "CHOW-lee")
    returning = rejection(crew.author, id)
    withdrawing = Server.revisions.withdraw(id, Seen.of(case_seen_by(crew.researcher, id).proposal))
    crew.researcher.send(request_edit(id, "chow-LEE"))
    expect crew.author.send(returning) fails e and e.code == "changed_elsewhere"
    expect crew.researcher.send(withdrawing) fails e and e.code == "changed_elsewhere"
  })
}

test "an edit that comes after final approval is refused, and explained" with test_tabs {
  play(() => {
    crew = team.assemble()
    id = crew.ask("Cholverley", "CHOW-lee")
    crew.author.send(approval(crew.author, id))
    tab = crew.researcher.open_tab("/requests/{id}/edit")
    give_answers(tab, "chum lee", "chum", "The postman")
    crew.producer.send(approval(crew.producer, id))
    tab.click("Send")
    expect tab.has_text(css("body"), "This request has already been approved.")
    expect case_seen_by(crew.author, id).in_force?.text() == "CHOW-lee"
  })
}

test "withdrawing a request frees its name, and is final" with test_tabs {
  play(() => {
    crew = team.assemble()
    id = crew.ask("Cholverley", "CHOW-lee")
    late_approval = approval(crew.author, id)
    tab = crew.researcher.open_tab("/requests/{id}")
    tab.click("Withdraw")
    tab.click("Yes, withdraw it")
    expect tab.is_visible("Withdrawn") and not tab.is_visible("Edit")
    expect refusal(crew.author, late_approval) == "This request has been withdrawn."
    expect refusal(crew.researcher, request_edit(id, "CHUM-lee"))
      == "This request has been withdrawn."
    _ = crew.ask("Cholverley", "CHUM-lee")
    tab.click("All requests")
    expect tab.texts(css(".requests-open .spoken")) == ["CHUM-lee"]
    expect tab.texts(css(".requests-finished .spoken")) == ["CHOW-lee"]
  })
}

test "only whoever made a request can edit or withdraw it" with test_tabs {
  play(() => {
    (crew, (bo, _)) = (team.assemble(), invited("Bo", :researcher))
    id = crew.ask("Cholverley", "CHOW-lee")
    withdrawing = Server.revisions.withdraw(id, Seen.of(case_seen_by(crew.author, id).proposal))
    expect crew.author.open_tab("/requests/{id}").count(css(".owner-buttons")) == 0
    for other in [crew.author, crew.producer, crew.admin] {
      expect refusal(other, withdrawing) == "Only whoever made a request can change it."
      expect refusal(other, request_edit(id, "CHUM-lee"))
        == "Only whoever made a request can change it."
    }

    expect refusal(bo, withdrawing) == "There's no such request."
  })
}

test "a researcher who becomes an author can still edit her request, but not as a narrator"
    with test_tabs {
  play(() => {
    (crew, (bo, bo_id)) = (team.assemble(), invited("Bo", :researcher))
    id = bo.send(Server.roadside.submit(crew.place_id("Quernhowe"), team.answers("KWER-noo")))
    crew.author.send(approval(crew.author, id))
    crew.admin.send(Server.people.set_role(bo_id, :author))
    tab = bo.open_tab("/requests/{id}")
    tab.click("Edit")
    give_answers(tab, "kwor nuh", "kwor", "Tom at the ford")
    tab.click("Send")
    expect tab.is_visible("With the author") and tab.texts(css(".spoken")) == ["KWOR-nuh"]
    expect tab.is_visible("You made this request, so someone else has to decide on it.")

    crew.admin.send(Server.people.set_role(bo_id, :narrator))
    tab.visit("/requests/{id}/edit")
    expect tab.is_visible("Requests are only for the researcher, the author and the producer.")
  })
}
