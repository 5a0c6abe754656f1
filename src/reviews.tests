import test_tabs { css }
import server/scenarios { becomes_true, wait }
import ./main { play }
import ./people
import ./roadside
import ./helpers/accounts { invited }
import ./helpers/recording { recording_of }
import ./helpers/team { approval, case_seen_by, refusal, rejection }

with scenarios

test "a request goes through the author and the producer, and is then in force" with test_tabs {
  play(() => {
    crew = team.assemble()
    id = crew.ask("Ulverhaugh", "UH-ver-uh")
    (author, producer) = (crew.author.open_tab("/"), crew.producer.open_tab("/"))
    expect author.texts(css(".requests-yours .place-name")) == ["Ulverhaugh"]
    expect producer.count(css(".requests-yours")) == 0 and producer.count(css("nav .badge")) == 0
    author.click("Ulverhaugh")
    author.click("Approve")
    expect author.is_visible("With the producer") and not author.is_visible("Return it")
    expect author.is_visible("This name has no pronunciation in force.")

    wait(15s)
    expect producer.texts(css("nav .badge")) == ["1"]
    producer.click("Ulverhaugh")
    producer.click("Give final approval")
    expect producer.is_visible("This is in force.")
    expect producer.is_visible("The narrator has 6 lines to retake")
    expect producer.texts(css(".history p"))[1..]
      == ["Alys approved it as the author", "Priya gave final approval"]
    expect refusal(crew.producer, approval(crew.producer, id))
      == "This request has already been approved."
  })
}

// Ulverhaugh is on tape as UL-ver-haw on pages 3, 4, 9 and 22, and as OOL-ver-huff on 60 and 66.
// Page 124 hasn't been recorded.
test "the producer sees how many lines are recorded another way, and where" with test_tabs {
  play(() => {
    crew = team.assemble()
    id = crew.ask("Ulverhaugh", "OOL-ver-huff")
    expect case_seen_by(each(crew.author, crew.researcher), id).cost is none
    tab = crew.producer.open_tab("/requests/{id}")
    expect tab.is_visible("4 lines already recorded another way")
    expect tab.texts(css(".legend li")) == ["4 to retake", "2 already right", "1 not recorded yet"]
    expect tab.count(css(".blocks span")) == 7
    expect (tab.count(css(".blocks .retake")), tab.count(css(".blocks .good"))) == (4, 2)
    expect tab.texts(css(".cost-chapters li"))
      == ["1. A Door Left on the Latch 3 lines", "2. What the Sheep Know 1 line"]
    expect tab.texts(css(".cost-ways li")) == ["UL-ver-haw 4 lines"]

    tab.visit("/requests/{crew.ask("Wymersham", "WIM-zum")}")
    expect tab.texts(css(".cost-ways li")) == ["The narrator's own guess 3 lines"]
    tab.visit("/requests/{crew.ask("Keigh Fell", "KEE-fel")}")
    expect tab.is_visible("No lines are recorded another way")
  })
}

test "each other way that's on tape has its own count" with test_tabs {
  play(() => {
    crew = team.assemble()
    _ = crew.narrator.send(recording_of(crew.narrator, 7))
    tab = crew.producer.open_tab("/requests/{crew.ask("Ulverhaugh", "UH-ver-uh")}")
    expect tab.texts(css(".cost-ways li"))
      == ["UL-ver-haw 4 lines", "OOL-ver-huff 2 lines", "The narrator's own guess 1 line"]
    expect tab.texts(css(".cost-chapters li span")) == ["3 lines", "1 line", "2 lines", "1 line"]
  })
}

// The page refreshes by itself, so the server alone would take her press as meant for the new cost.
test "a cost that changes under the producer's eyes stops her first press" with test_tabs {
  play(() => {
    crew = team.assemble()
    id = crew.ask("Sleaghyll", "SLEE-gil")
    crew.author.send(approval(crew.author, id))
    tab = crew.producer.open_tab("/requests/{id}")
    _ = crew.narrator.send(recording_of(crew.narrator, 6))
    expect becomes_true(15s, () => tab.is_visible("2 lines already recorded another way"))
    tab.click("Give final approval")
    expect case_seen_by(crew.producer, id).status is :with_producer
    tab.click("Give final approval")
    expect case_seen_by(crew.producer, id).status is :approved
  })
}

test "a request is returned with a reason, which the researcher is shown" with test_tabs {
  play(() => {
    crew = team.assemble()
    id = crew.ask("Cholverley", "chow-LEE")
    tab = crew.author.open_tab("/requests/{id}")
    tab.click("Return it")
    expect not tab.is_visible("It isn't worth the retakes")
    too_costly = Server.reviews.send_back(Seen.of(case_seen_by(crew.author, id)), :too_costly, "")
    expect refusal(crew.author, too_costly)
      == "Weighing the retakes is for the producer. Choose another reason."
    tab.click("Something else")
    tab.click("Return to Rhona")
    expect tab.is_visible("Say what's wrong, so that the researcher knows what to ask.")
    tab.click("The stress is in the wrong place")
    tab.type(css("textarea"), "My mother leaned on the front.")
    tab.click("Return to Rhona")

    phone = crew.researcher.open_tab("/")
    expect phone.texts(css(".choices-returned .place-name")) == ["Cholverley"]
    phone.click("Cholverley")
    expect phone.texts(css(".objection > *")) == [
      "Alys returned this",
      "The stress is in the wrong place",
      "“My mother leaned on the front.”",
    ]
  })
}

test "nobody decides out of turn" {
  play(() => {
    crew = team.assemble()
    id = crew.ask("Cholverley", "CHOW-lee")
    for early in [crew.producer, crew.admin] {
      expect refusal(early, approval(early, id)) == "This request is waiting for the author."
      expect refusal(early, rejection(early, id)) == "This request is waiting for the author."
    }

    expect crew.narrator.send(approval(crew.author, id)) fails e and e.kind is :forbidden
    crew.author.send(approval(crew.author, id))
    for late in [crew.author, crew.admin] {
      expect refusal(late, approval(late, id)) == "This request is waiting for the producer."
      expect refusal(late, rejection(late, id)) == "This request is waiting for the producer."
    }

    crew.producer.send(rejection(crew.producer, id))
    expect refusal(crew.producer, approval(crew.producer, id))
      == "This request has been returned to the researcher."
  })
}

test "a change of role doesn't let someone approve their own request" with test_tabs {
  play(() => {
    (crew, (bo, bo_id)) = (team.assemble(), invited("Bo", :researcher))
    id = bo.send(Server.roadside.submit(crew.place_id("Quernhowe"), team.answers("KWER-noo")))
    if each(false, true) {
      crew.author.send(approval(crew.author, id))
      crew.admin.send(Server.people.set_role(bo_id, :producer))
    } else {
      crew.admin.send(Server.people.set_role(bo_id, :author))
    }

    tab = bo.open_tab("/requests/{id}")
    expect tab.is_visible("You made this request, so someone else has to decide on it.")
    expect tab.count(css(".decision")) == 0
    expect refusal(bo, approval(bo, id))
      == "You made this request, so someone else has to decide on it."
  })
}

test "a change of role doesn't let one person give both approvals" with test_tabs {
  play(() => {
    (crew, (bo, bo_id)) = (team.assemble(), invited("Bo", :author))
    id = crew.ask("Quernhowe", "KWER-noo")
    bo.send(approval(bo, id))
    crew.admin.send(Server.people.set_role(bo_id, :producer))
    tab = bo.open_tab("/requests/{id}")
    expect tab.is_visible("Return it") and not tab.is_visible("Give final approval")
    expect refusal(bo, approval(bo, id))
      == "You approved this as the author, so another producer has to approve it."
    crew.producer.send(approval(crew.producer, id))
  })
}

test "what's already in force can't be asked for again" with test_tabs {
  play(() => {
    crew = team.assemble()
    crew.settle("Cholverley", "CHOW-lee")
    expect crew.researcher.open_tab("/ask/{crew.place_id("Cholverley")}")
      .is_visible("Approved already as CHOW-lee")
    again = Server.roadside.submit(crew.place_id("Cholverley"), team.answers("CHOW-lee"))
    expect refusal(crew.researcher, again)
      == "Cholverley is already said that way, so there's nothing to approve."
  })
}

test "a request that has been replaced says what's in force now, and has no retakes"
    with test_tabs {
  play(() => {
    crew = team.assemble()
    first = crew.ask("Cholverley", "CHOW-lee")
    crew.give_both_approvals(first)
    crew.settle("Cholverley", "CHUM-lee")
    tab = crew.producer.open_tab("/requests/{first}")
    expect tab.texts(css(".spoken")) == ["CHOW-lee"] and tab.is_visible("In force now: CHUM-lee")
    expect tab.count(css(".cost")) == 0
  })
}
