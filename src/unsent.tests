// Answers that a researcher hasn't sent are on her phone alone, so her list has to remind her.
import test_tabs { BrowserTab, css }
import server/scenarios { wait }
import ./account { sign_in_by_form }
import ./main { play }
import ./people { invited }
import ./requests
import ./roadside { answer, names_in }
import ./team

with scenarios, test_tabs

const kept = "Your answers are kept on this phone, under “Not sent yet” in your list."

// Gives the phone to someone else, at their list of names.
fn hand_to(tab: BrowserTab, name: Str) {
  tab.visit("/account")
  tab.click("Sign out")
  sign_in_by_form(tab, name, "a-password")
}

// Goes from the first question of kept answers to sending them.
fn send_as_kept(tab: BrowserTab) {
  for _ in 0..3 { tab.click("Next") }
  tab.click("Send")
}

test "answers that couldn't be sent are first in her list, and in nobody else's" {
  play(() => {
    (crew, _) = (team.assemble(), invited("Bo", :researcher))
    tab = crew.researcher.open_tab("/ask")
    tab.click("Wymersham")
    tab.set_network(:offline)
    answer(tab, "wim zum", "wim", "The chapel keeper")
    expect not tab.is_visible(kept)
    tab.click("Send")
    wait(1m)
    is_told = tab.is_visible(kept)

    tab.set_network(:ok)
    wait(1m)
    for _ in 0..4 { tab.click("Back") }
    if each(false, true) { tab.reload() }
    expect names_in(tab, "unsent") == ["Wymersham"] and names_in(tab, "to_ask").size == 11
    expect tab.texts(css("h2")) == ["Not sent yet", "Still to ask"] and is_told

    hand_to(tab, "bo")
    expect tab.texts(css("h2")) == ["Still to ask"] and names_in(tab, "to_ask").size == 12
    tab.click("Wymersham")
    expect tab.value("How does it sound?") == "" and not tab.screen().contains("chapel")

    hand_to(tab, "rhona")
    expect crew.author.send(Server.requests.list()).is_empty()
    tab.click("Wymersham")
    send_as_kept(tab)
    tab.click("Next name")
    expect crew.author.send(Server.requests.list()).map(it => it.proposal.pronunciation.text())
      == ["WIM-zum"]
    expect tab.texts(css("h2")) == ["Still to ask", "Waiting for approval"]
    expect names_in(tab, "pending") == ["Wymersham"]
  })
}
