// Answers that a researcher hasn't sent are on her phone alone, so her list has to remind her.
import calls { Seen }
import test_tabs { BrowserTab, css, role }
import server/scenarios { wait }
import ./main { play }
import ./manuscript
import ./requests
import ./revisions
import ./roadside
import ./helpers/accounts { invited, sign_in_by_form, signed_in }
import ./helpers/phone { back_to_list, give_answers, names_in, send_as_they_are, skip_to_read_back }
import ./helpers/team { Team, case_seen_by, rejection }

with scenarios, test_tabs

const kept = "Your answers are kept on this phone, under “Not sent yet” in your list."

// Gives the phone to someone else, at their list of names.
fn hand_to(tab: BrowserTab, name: Str) {
  tab.visit("/account")
  tab.click("Sign out")
  sign_in_by_form(tab, name, "a-password")
}

test "answers that couldn't be sent are first in her list, and in nobody else's" {
  play(() => {
    (crew, _) = (team.assemble(), invited("Bo", :researcher))
    tab = crew.researcher.open_tab("/ask")
    tab.click("Wymersham")
    tab.set_network(:offline)
    give_answers(tab, "wim zum", "wim", "The chapel keeper")
    expect not tab.is_visible(kept)
    tab.click("Send")
    wait(1m)
    is_told = tab.is_visible(kept)

    tab.set_network(:ok)
    wait(1m)
    back_to_list(tab)
    if each(false, true) { tab.reload() }
    expect names_in(tab, "unsent") == ["Wymersham"] and names_in(tab, "to_ask").size == 11
    expect tab.texts(css("h2")) == ["Not sent yet", "Still to ask"] and is_told

    hand_to(tab, "bo")
    expect tab.texts(css("h2")) == ["Still to ask"] and names_in(tab, "to_ask").size == 12
    tab.click("Wymersham")
    expect tab.value("How does it sound?") == "" and not tab.screen().contains("chapel")

    hand_to(tab, "rhona")
    expect crew.author.send(Server.requests.list()).is_empty()
    tab.click("Wymersham")
    send_as_they_are(tab)
    tab.click("Next name")
    expect crew.author.send(Server.requests.list()).map(it => it.proposal.pronunciation.text())
      == ["WIM-zum"]
    expect tab.texts(css("h2")) == ["Still to ask", "Waiting for approval"]
    expect names_in(tab, "pending") == ["Wymersham"]
  })
}

test "an edit that she left can be discarded after the request is approved" {
  play(() => {
    crew = team.assemble()
    id = crew.ask("Cholverley", "CHOW-lee")
    tab = crew.researcher.open_tab("/ask")
    tab.click("Cholverley")
    tab.click("Edit")
    tab.type(role(:field), "chum lee")
    tab.click("Back")
    expect groups_with(tab, "Cholverley") == ["unsent"]
    crew.give_both_approvals(id)
    wait(15s)
    expect groups_with(tab, "Cholverley") == ["unsent"] and tab.is_visible("Edit: chum lee")
    tab.click("Discard answers for Cholverley")
    tab.click("Yes, discard them")
    expect groups_with(tab, "Cholverley") == ["settled"]
      and tab.texts(css(".spoken")) == ["CHOW-lee"]
  })
}

test "a name that she only looked at isn't held, and a search covers those that are" {
  play(() => {
    crew = team.assemble()
    tab = crew.researcher.open_tab("/requests/{crew.ask("Cholverley", "CHOW-lee")}/edit")
    tab.click("Next")
    tab.visit("/ask")
    for name in ["Quernhowe", "Wymersham", "Sleaghyll"] {
      tab.click(name)
      if name != "Sleaghyll" { tab.type(role(:field), "w") }
      tab.click("Back")
    }

    expect names_in(tab, "unsent").sorted() == ["Quernhowe", "Wymersham"]
    tab.type("Find a name", "wym")
    expect tab.texts(css("h2, .place-name")) == ["Not sent yet", "Wymersham"]
  })
}

test "a name with a request and an edit unsent is listed once, and each is discarded by itself" {
  play(() => {
    crew = team.assemble()
    id = crew.ask("Cholverley", "CHOW-lee")
    crew.author.send(rejection(crew.author, id))
    tab = crew.researcher.open_tab("/ask/{crew.place_id("Cholverley")}")
    tab.type(role(:field), "chum lee")
    tab.visit("/requests/{id}/edit")
    tab.type(role(:field), "chol lee")
    tab.click("Back")
    expect groups_with(tab, "Cholverley") == ["unsent"]
    expect tab.is_visible("New request: chum lee") and tab.is_visible("Edit: chol lee")
    tab.click("Discard answers for Cholverley (2)")
    tab.click("Yes, discard them")
    expect groups_with(tab, "Cholverley") == ["unsent"] and tab.count(css(".choices-unsent a")) == 1
  })
}

test "no single tap on her questions discards kept answers, even with two tabs" {
  play(() => {
    crew = team.assemble()
    address = "/ask/{crew.place_id("Wymersham")}"
    tab = crew.researcher.open_tab(address)
    tab.type(role(:field), "wim zum")
    tab.reload()
    expect tab.is_visible("You typed this earlier, and it hasn't been saved.")
    expect tab.texts(css("button")) == ["Back", "Next"]
    expect crew.researcher.open_tab(address).texts(css("button"))
      == ["Back", "Next", "Continue here"]
  })
}

// The signal goes just as she sends Wymersham. Returns her list, when she next opens the app.
fn come_back_after(crew: Team, time: Duration, has_arrived: Bool) -> BrowserTab {
  tab = crew.researcher.open_tab("/ask/{crew.place_id("Wymersham")}")
  give_answers(tab, "wim zum", "wim", "The chapel keeper")
  tab.set_network(if has_arrived { :lost_reply(1) } else { :lost_request(1) })
  tab.click("Send")
  tab.set_network(:offline)
  wait(1m)
  expect tab.is_visible(kept)
  tab.close()
  wait(time)

  later = crew.researcher.open_tab("/ask")
  later.set_network(:ok)
  later.visit("/ask")
  wait(1m)
  later
}

test "if the signal goes as she sends, her list has the answers unless they arrived" {
  play(() => {
    (crew, has_arrived) = (team.assemble(), each(false, true))
    later = come_back_after(crew, 1h, has_arrived)
    expect groups_with(later, "Wymersham") == [if has_arrived { "pending" } else { "unsent" }]
    expect crew.author.send(Server.requests.list()).size == Int(has_arrived)
  })
}

test "days after a Send lost its signal, she can still send or discard its answers" {
  play(() => {
    (crew, has_arrived) = (team.assemble(), each(false, true))
    tab = come_back_after(crew, 100h, has_arrived)
    if has_arrived {
      tab.click("Discard answers for Wymersham")
      tab.click("Yes, discard them")
    } else {
      tab.click("Wymersham")
      tab.click("It wasn't saved")
      send_as_they_are(tab)
      tab.click("Next name")
    }

    expect groups_with(tab, "Wymersham") == ["pending"]
    expect crew.author.send(Server.requests.list()).size == 1
  })
}

test "she isn't told that answers are kept if the phone couldn't store them" {
  play(() => {
    crew = team.assemble()
    tab = crew.researcher.open_tab("/ask/{crew.place_id("Wymersham")}")
    tab.set_storage_full(true)
    give_answers(tab, "wim zum", "wim", "The chapel keeper")
    tab.set_network(:offline)
    tab.click("Send")
    wait(1m)
    expect tab.has_text(css("body"), "can't be reached") and not tab.is_visible(kept)
  })
}

// ## Any answers, whatever happens to their name

// What the answers are for, how far she gets with them, and what happens before she's back.
type Purpose = new_request | edit_of_pending | edit_of_returned
type Reach = first_question | last_question | failed_send | failed_send_of_the_same
type Meanwhile = nothing | reload | someone_else_acts | made_unsendable

fn groups_with(tab: BrowserTab, name: Str) -> List<Text> {
  groups: List<Text> = ["unsent", "returned", "to_ask", "pending", "settled"]
  groups.flat_map(group => names_in(tab, group).filter(it => it == name).map(_ => copy group))
}

// Returns the id of the request that she's editing, if she is.
fn begin(crew: Team, tab: BrowserTab, purpose: Purpose) -> Text? {
  if purpose is :new_request {
    tab.click("Aughill")
    return none
  }

  id = crew.ask("Aughill", "OR-gil")
  if purpose is :edit_of_returned { crew.author.send(rejection(crew.author, id)) }
  tab.visit("/requests/{id}/edit")
  id
}

fn leave_unsent(tab: BrowserTab, reach: Reach) {
  match reach {
    :first_question => tab.type(role(:field), "af il")
    :last_question | :failed_send => give_answers(tab, "af il", "af", "The postman")
    :failed_send_of_the_same => skip_to_read_back(tab)
  }

  if reach is :failed_send | :failed_send_of_the_same {
    tab.set_network(:offline)
    tab.click("Send")
    wait(1m)
    expect tab.is_visible(kept)
    tab.set_network(:ok)
    wait(1m)
  }

  if reach is :first_question { tab.click("Back") } else { back_to_list(tab) }
}

fn let_happen(crew: Team, meanwhile: Meanwhile, purpose: Purpose, id: Str) {
  match (meanwhile, purpose) {
    (:nothing | :reload, _) => {}
    (:someone_else_acts, :edit_of_pending) => crew.author.send(rejection(crew.author, id))
    (:someone_else_acts, _) => _ = invited("Bo", :researcher).0
      .send(Server.roadside.submit(crew.place_id("Aughill"), team.answers("OW-gil")))
    (:made_unsendable, :new_request) => crew.producer.send(
      Server.manuscript.remove_place(crew.place_id("Aughill"), Seen.of(("Aughill", 0)))
    )
    (:made_unsendable, :edit_of_pending) => crew.give_both_approvals(id)
    (:made_unsendable, :edit_of_returned) => crew.researcher.send(
      Server.revisions.withdraw(id, Seen.of(case_seen_by(crew.researcher, id).proposal))
    )
  }
}

test "answers stay under Not sent yet, and only there, until they're sent or discarded" {
  set_time_limit(5m)
  play(() => {
    crew = team.assemble()
    crew.producer.send(Server.manuscript.add_place("Aughill", :hill))
    (purpose, reach) = (each(Purpose.all), each(Reach.all))
    if (purpose, reach) is (:new_request, :failed_send_of_the_same) { return }
    tab = crew.researcher.open_tab("/ask")
    id = begin(crew, tab, purpose)
    leave_unsent(tab, reach)
    expect groups_with(tab, "Aughill") == ["unsent"]

    meanwhile = each(Meanwhile.all)
    let_happen(crew, meanwhile, purpose, id else "")
    saved = crew.author.send(Server.requests.list())
    if meanwhile is :reload { tab.reload() }
    wait(1m)
    is_removed = (meanwhile, purpose) is (:made_unsendable, :new_request)
    name = if is_removed { "A name that has been removed" } else { "Aughill" }
    expect groups_with(tab, name) == ["unsent"]

    if each(false, true) {
      tab.click(name)
      if meanwhile is not :made_unsendable {
        if reach is :first_question {
          give_answers(tab, tab.value("How does it sound?"), "af", "The postman")
          tab.click("Send")
        } else {
          send_as_they_are(tab)
        }
      }

      tab.visit("/ask")
      is_blocked = meanwhile is :someone_else_acts and purpose is not :edit_of_pending
      if not is_blocked and meanwhile is not :made_unsendable {
        expect groups_with(tab, name) == ["pending"] and not tab.is_visible("Not sent yet")
        expect crew.author.send(Server.requests.list()).map(it => it.proposal.pronunciation.text())
          == [if reach is :failed_send_of_the_same { "OR-gil" } else { "AF-il" }]
        return
      }
    }

    tab.click("Discard answers for {name}")
    tab.click("Keep them")
    expect groups_with(tab, name) == ["unsent"]
    tab.click("Discard answers for {name}")
    tab.click("Yes, discard them")
    expect not tab.is_visible("Not sent yet")
    tab.reload()
    expect not tab.is_visible("Not sent yet") and groups_with(tab, name).size == Int(not is_removed)
    expect crew.author.send(Server.requests.list()) == saved
  })
}

test "answers that she doesn't open are kept for six months" {
  set_time_limit(2m)
  play(() => {
    tab = team.assemble().researcher.open_tab("/ask")
    tab.click("Wymersham")
    tab.type(role(:field), "wim zum")
    tab.click("Back")
    tab.close()
    days = each(180, 200)
    wait(24h * days)
    later = signed_in("rhona").open_tab("/ask")
    expect later.is_visible("Not sent yet") == (days == 180)
  })
}
