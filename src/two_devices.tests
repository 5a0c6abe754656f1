// A researcher may have an edit unsent on her phone while she edits the same request elsewhere.
import test_tabs { BrowserTab, css, role }
import server/scenarios { wait }
import ./main { play }
import ./helpers/phone { back_to_list, give_answers, send_as_they_are, skip_to_read_back }
import ./helpers/team { Team, approval, case_seen_by, rejection, request_edit }

with scenarios, test_tabs

const was_edited = "You've edited this request elsewhere since you began, so nothing was saved. Send again to use these answers."

fn editing_on(device: Str, crew: Team, id: Str) -> BrowserTab {
  crew.researcher.open_tab("/requests/{id}/edit", browser: device)
}

fn open_unsent(tab: BrowserTab) {
  tab.click(css(".choices-unsent a"))
  skip_to_read_back(tab)
}

// These two both give words such as "KWER-noo Told by Ann".
fn read_back(tab: BrowserTab) -> Text { tab.texts(css(".huge, .huge + p")).join(" ") }

fn with_author(crew: Team, id: Str) -> Text {
  proposal = case_seen_by(crew.author, id).proposal
  "{proposal.pronunciation.text()} Told by {proposal.source}"
}

test "her unsent sounds don't take the stress of an edit that she sent from elsewhere" {
  play(() => {
    crew = team.assemble()
    id = crew.ask("Quernhowe", "KWER-noo")
    (phone, has_left) = (editing_on("phone", crew, id), each(true, false))
    give_answers(phone, "kwor nuh", "kwor", "Tom at the ford")
    if has_left { back_to_list(phone) }
    laptop = editing_on("laptop", crew, id)
    give_answers(laptop, "kwer noo", "noo", "Ann")
    laptop.click("Send")

    if has_left { open_unsent(phone) }
    expect read_back(phone) == "KWOR-nuh Told by Tom at the ford"
    phone.click("Send")
    expect read_back(phone) == "KWOR-nuh Told by Tom at the ford"
    expect with_author(crew, id) == "kwer-NOO Told by Ann" and phone.is_visible(was_edited)
    phone.click("Send")
    expect with_author(crew, id) == "KWOR-nuh Told by Tom at the ford"
  })
}

test "if she only changed who told her, that stays with the sounds that she left" {
  play(() => {
    crew = team.assemble()
    id = crew.ask("Quernhowe", "KWER-noo")
    phone = editing_on("phone", crew, id)
    for _ in 0..2 { phone.click("Next") }
    phone.type(role(:field), "Ann")
    phone.click("Next")
    back_to_list(phone)
    laptop = editing_on("laptop", crew, id)
    give_answers(laptop, "kwor nuh", "kwor", "Tom at the ford")
    laptop.click("Send")

    open_unsent(phone)
    expect read_back(phone) == "KWER-noo Told by Ann"
    phone.click("Send")
    expect with_author(crew, id) == "KWOR-nuh Told by Tom at the ford"
      and phone.is_visible(was_edited)
    phone.click("Send")
    expect with_author(crew, id) == "KWER-noo Told by Ann"
  })
}

test "sending a returned request again as it was isn't an edit, and stops no Send on her phone" {
  play(() => {
    crew = team.assemble()
    id = crew.ask("Quernhowe", "KWER-noo")
    phone = editing_on("phone", crew, id)
    give_answers(phone, "kwor nuh", "kwor", "Ann")
    back_to_list(phone)
    crew.author.send(rejection(crew.author, id))
    laptop = editing_on("laptop", crew, id)
    send_as_they_are(laptop)
    expect laptop.is_visible("With the author")

    wait(1m)
    open_unsent(phone)
    phone.click("Send")
    expect with_author(crew, id) == "KWOR-nuh Told by Ann"
  })
}

// ## Any two edits

// An edit of KWER-noo, told by "Tom at the ford".
data Given { sounds: Text = "kwer noo", stressed: Text = "kwer", source: Text = "Tom at the ford" }

const on_the_phone: List<Given> = [
  Given { sounds: "kwor nuh", stressed: "kwor" },
  Given { stressed: "noo" },
  Given { source: "Ann" },
]

// The last two change what the phone does in the same way, and change the request back again.
const on_the_laptop: List<List<Given>> = [
  [Given { sounds: "kwer uh noo" }],
  [Given { source: "Bo" }],
  [Given { sounds: "kern how ee", stressed: "ee", source: "Bo" }],
  [Given { stressed: "noo" }],
  [Given { source: "Bo" }, Given {}],
]

type Before = pending | approved_by_author | returned
type Meanwhile = stays | is_pocketed | goes_back_a_question | reloads | goes_to_list

fn give(tab: BrowserTab, given: Given) {
  give_answers(tab, given.sounds, given.stressed, given.source)
}

test "whatever she edits on each device, one Send is stopped, and the next saves what she left" {
  set_time_limit(10m)
  play(() => {
    crew = team.assemble()
    id = crew.ask("Quernhowe", "KWER-noo")
    (mine, other, pause) = (each(0..3), each(0..5), each(0..5))
    match Before.all[(mine + other + pause) % 3] {
      :pending => {}
      :approved_by_author => crew.author.send(approval(crew.author, id))
      :returned => crew.author.send(rejection(crew.author, id))
    }

    (phone, meanwhile) = (editing_on("phone", crew, id), Meanwhile.all[pause])
    give(phone, on_the_phone[mine])
    left = read_back(phone)
    if meanwhile is :goes_to_list { back_to_list(phone) }
    if meanwhile is :is_pocketed { phone.hide() }
    for given in on_the_laptop[other] {
      laptop = editing_on("laptop", crew, id)
      give(laptop, given)
      laptop.click("Send")
    }

    match meanwhile {
      :stays => {}
      :is_pocketed => phone.show()
      :goes_back_a_question => for button in ["Back", "Next"] { phone.click(button) }
      :reloads => phone.reload()
      :goes_to_list => open_unsent(phone)
    }

    saved = case_seen_by(crew.author, id)
    expect read_back(phone) == left
    phone.click("Send")
    expect case_seen_by(crew.author, id) == saved and read_back(phone) == left
    expect phone.texts(css(".notice [role=alert]")) == [was_edited]
    phone.click("Send")
    expect with_author(crew, id) == left and phone.address() == "/requests/{id}"
    phone.visit("/ask")
    expect not phone.is_visible("Not sent yet")
  })
}

test "an edit from elsewhere doesn't change the questions that she has already passed" {
  play(() => {
    crew = team.assemble()
    id = crew.ask("Quernhowe", "KWER-noo")
    phone = editing_on("phone", crew, id)
    phone.click("Next")
    laptop = editing_on("laptop", crew, id)
    give_answers(laptop, "kwor nuh", "nuh", "Tom at the ford")
    laptop.click("Send")
    phone.click("Next")
    phone.type(role(:field), "Ann")
    phone.click("Next")
    expect read_back(phone) == "KWER-noo Told by Ann"
    phone.click("Send")
    expect phone.is_visible(was_edited)
  })
}

test "her own Send, whose reply was lost, isn't taken for an edit from elsewhere" {
  play(() => {
    crew = team.assemble()
    id = crew.ask("Quernhowe", "KWER-noo")
    phone = editing_on("phone", crew, id)
    give_answers(phone, "kwor nuh", "nuh", "Ann")
    phone.set_network(:lost_reply(1))
    phone.click("Send")
    phone.reload()
    expect read_back(phone) == "kwor-NUH Told by Ann"

    phone.click("Back")
    phone.type(role(:field), "Bo")
    phone.visit("/ask")
    open_unsent(phone)
    phone.click("Send")
    expect with_author(crew, id) == "kwor-NUH Told by Bo"
  })
}

test "an edit that she has just sent from the same screen isn't taken for one from elsewhere" {
  play(() => {
    crew = team.assemble()
    id = crew.ask("Quernhowe", "KWER-noo")
    phone = crew.researcher.open_tab("/requests/{id}")
    for (before, sounds) in [("kwer noo", "kwer nuh"), ("kwer nuh", "kwer noo")] {
      phone.click("Edit")
      expect phone.value(role(:field)) == before
      give_answers(phone, sounds, "kwer", "Ann")
      phone.click("Send")
    }

    expect with_author(crew, id) == "KWER-noo Told by Ann"
  })
}

// ## Drafts from an earlier release

// What that release stored for a change of who told her, to "Ann".
const earlier_draft = `{"id":"earlier","place":"/requests/REQUEST/edit#answers",`
  + `"path":"/requests/REQUEST/edit","key":"REQUEST[]","presets":[],"changes":[[["source"],`
  + `"{\"kind\":\"text\",\"isOptional\":false,\"names\":[],\"parts\":[],\"rowKey\":null,\"hasPassword\":false}",`
  + `[0,"Tom at the ford","Tom at the ford",null,false,[]],[0,"Ann","Ann",null,false,[]]]],`
  + `"fields":{"source":[{"label":"","text":"Ann"}]},"changedAt":1803891600771}`

test "an earlier release's draft opens, and one Send is stopped if the request was ever edited" {
  play(() => {
    (crew, is_edited) = (team.assemble(), each(false, true))
    id = crew.ask("Quernhowe", "KWER-noo")
    if is_edited { crew.researcher.send(request_edit(id, "KWOR-nuh")) }
    phone = crew.researcher.open_tab("/ask")
    phone.store(:unsent, "stet-draft/earlier", earlier_draft.replace("REQUEST", id))
    phone.reload()
    open_unsent(phone)
    shown = read_back(phone)
    expect shown == if is_edited { "KWOR-nuh Told by Ann" } else { "KWER-noo Told by Ann" }
    phone.click("Send")
    expect phone.is_visible(was_edited) == is_edited
    if is_edited { phone.click("Send") }
    phone.visit("/ask")
    expect with_author(crew, id) == shown and not phone.is_visible("Not sent yet")
  })
}

test "a stored edit whose name has a version opens over that version" {
  play(() => {
    (crew, version) = (team.assemble(), each(0, 1))
    id = crew.ask("Quernhowe", "KWER-noo")
    crew.researcher.send(request_edit(id, "KWOR-nuh"))
    phone = crew.researcher.open_tab("/ask")
    stored = earlier_draft.replace("REQUEST", id).replace("#answers", "#answers {version}")
    phone.store(:unsent, "stet-draft/earlier", stored)
    phone.reload()
    open_unsent(phone)
    expect read_back(phone) == ["KWER-noo Told by Ann", "KWOR-nuh Told by Ann"][version]
    phone.click("Send")
    expect phone.is_visible(was_edited) == (version == 0)
  })
}
