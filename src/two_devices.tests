// A researcher may have an edit unsent on her phone while she edits the same request elsewhere.
import test_tabs { BrowserTab, css, role }
import server/scenarios
import ./main { play }
import ./roadside { answer }
import ./team { Team, case_seen_by }

with scenarios, test_tabs

const was_edited = "You've edited this request elsewhere since you began, so nothing was saved. Send again to use these answers."

fn editing_on(device: Str, crew: Team, id: Str) -> BrowserTab {
  crew.researcher.open_tab("/requests/{id}/edit", browser: device)
}

fn go_to_list(tab: BrowserTab) {
  for _ in 0..4 { tab.click("Back") }
}

fn open_unsent(tab: BrowserTab) {
  tab.click(css(".choices-unsent a"))
  for _ in 0..3 { tab.click("Next") }
}

// These two both give words such as "KWER-noo Told by Ann".
fn read_back(tab: BrowserTab) -> Text { tab.texts(css(".huge, .huge + p")).join(" ") }

fn with_author(crew: Team, id: Str) -> Text {
  proposal = case_seen_by(crew.author, id).proposal
  "{proposal.pronunciation.text()} Told by {proposal.source}"
}

test "her unsent sounds don't take the stress of an edit that she sent from elsewhere" {
  play(() => {
    crew = team.assemble()
    id = crew.ask("Quernhowe", "KWER-noo")
    (phone, has_left) = (editing_on("phone", crew, id), each(true, false))
    answer(phone, "kwor nuh", "kwor", "Tom at the ford")
    if has_left { go_to_list(phone) }
    laptop = editing_on("laptop", crew, id)
    answer(laptop, "kwer noo", "noo", "Ann")
    laptop.click("Send")

    if has_left { open_unsent(phone) }
    expect read_back(phone) == "KWOR-nuh Told by Tom at the ford"
    phone.click("Send")
    expect read_back(phone) == "KWOR-nuh Told by Tom at the ford"
    expect with_author(crew, id) == "kwer-NOO Told by Ann" and phone.is_visible(was_edited)
    phone.click("Send")
    expect with_author(crew, id) == "KWOR-nuh Told by Tom at the ford"
  })
}

test "if she only changed who told her, that stays with the sounds that she left" {
  play(() => {
    crew = team.assemble()
    id = crew.ask("Quernhowe", "KWER-noo")
    phone = editing_on("phone", crew, id)
    for _ in 0..2 { phone.click("Next") }
    phone.type(role(:field), "Ann")
    phone.click("Next")
    go_to_list(phone)
    laptop = editing_on("laptop", crew, id)
    answer(laptop, "kwor nuh", "kwor", "Tom at the ford")
    laptop.click("Send")

    open_unsent(phone)
    expect read_back(phone) == "KWER-noo Told by Ann"
    phone.click("Send")
    expect with_author(crew, id) == "KWOR-nuh Told by Tom at the ford"
      and phone.is_visible(was_edited)
    phone.click("Send")
    expect with_author(crew, id) == "KWER-noo Told by Ann"
  })
}
