import test_tabs { BrowserTab, css }
import server/scenarios { wait }
import ./main { play }
import ./texts
import ./helpers/pasting {
  add_name, border_text, hope_text, own_sentences, paste_text, preview_rows, text_save,
}
import ./helpers/recording { lines_of, mark_page }
import ./helpers/team { Team }

with scenarios, test_tabs

const field = "The chapter's text"

fn paste_and_preview(crew: Team, text: Str) -> BrowserTab {
  tab = crew.producer.open_tab("/chapters/6")
  tab.click("Paste the text")
  tab.type(field, text)
  tab.click("Preview")
  tab
}

fn saved_text(crew: Team) -> Text { crew.admin.send(Server.texts.open(6)).text }
fn counts(tab: BrowserTab) -> Text { tab.texts(css(".preview-counts")).join("") }

test "a producer previews a text, cancels, saves it and opens it again" {
  play(() => {
    crew = team.assemble()
    tab = paste_and_preview(crew, border_text)
    expect counts(tab) == "2 kept, 3 new, 2 removed"
    expect preview_rows(tab) == [
      "New: 3 lines",
      "Ch. 6, p. 98", "Quernhowe", "To record",
      "Ch. 6, p. 98", "Sleaghyll", "To record",
      "Ch. 6, p. 98", "Pen Gwaelog", "Pen Gwaelog", "To record",
      "Removed: 2 lines",
      "Ch. 6, p. 101", "Sleaghyll",
      "Ch. 6, p. 106", "Quernhowe",
    ]
    tab.click("Cancel")
    expect lines_of(crew, 6).size == 4
      and saved_text(crew) == ""
      and tab.value(field) == border_text

    tab.click("Preview")
    tab.click("Save")
    expect tab.address() == "/chapters/6" and tab.texts(css("#notices *")) == []
    expect tab.texts(css(".script .page")) == ["p. 93", "p. 98", "p. 98", "p. 98", "p. 98"]
    expect not tab.is_visible("Add a line to this chapter")
      and tab.count(css(".script button")) == 0

    tab.click("Revise the text")
    expect tab.value(field) == border_text
    tab.click("Preview")
    expect counts(tab) == "5 kept" and preview_rows(tab) == []
  })
}

test "a refusal says where, and keeps what was typed" {
  play(() => {
    tab = paste_and_preview(team.assemble(), "[p. 5] One. [p. 5] Two.")
    expect tab.texts(css(".field-error"))
      == ["Pages have to rise, but page 5 follows page 5. See “[p. 5] Two.”"]
    expect tab.value(field) == "[p. 5] One. [p. 5] Two." and tab.count(css("dialog")) == 0
  })
}

test "if the narrator marks a line meanwhile, nothing is saved and there's a fresh preview" {
  play(() => {
    crew = team.assemble()
    tab = paste_and_preview(crew, border_text)
    _ = mark_page(crew, 6, 106)
    wait(each(0s, 1m))
    tab.click("Save")
    expect saved_text(crew) == "" and lines_of(crew, 6).size == 4
    expect tab.texts(css("dialog .alert"))
      == ["Something has changed since your last preview, so nothing was saved. This one is fresh."]
    expect counts(tab) == "2 kept, 3 new, 1 removed, 1 left on tape"
    expect tab.texts(css("dialog .status")) == List.filled(3, "Counts as on tape".text())
    expect preview_rows(tab)[11..] == [
      "Removed: 1 line",
      "Ch. 6, p. 101",
      "Sleaghyll",
      "Left on tape: 1 line",
      "Ch. 6, p. 106",
      "Quernhowe",
    ]
    tab.click("Save")
    expect saved_text(crew) == border_text and lines_of(crew, 6).size == 6
  })
}

test "if a name that the text mentions is added meanwhile, the fresh preview has its line" {
  play(() => {
    crew = team.assemble()
    tab = crew.producer.open_tab("/chapters/7/text")
    tab.type(field, hope_text())
    tab.click("Preview")
    expect counts(tab) == "4 kept"
    add_name(crew.admin, "Hope")
    tab.click("Save")
    expect crew.admin.send(Server.texts.open(7)).text == "" and counts(tab) == "4 kept, 1 new"
    expect tab.has_text(css("dialog .alert"), "Something has changed")
    tab.click("Save")
    expect tab.count(css(".script li")) == 5
    expect tab.texts(css(".script li:last-child :is(.page, b, .status)"))
      == ["p. 125", "Hope", "To record"]
  })
}

const overwrites =
  "Someone else has changed this chapter's text since you began. Saving puts yours in its place."

test "she's told if someone else has changed the text, before her preview or after it" {
  play(() => {
    crew = team.assemble()
    tab = paste_and_preview(crew, border_text)
    is_before = each(true, false)
    if is_before { tab.click("Cancel") }
    crew.admin.send(text_save(crew.admin, 6, own_sentences(6)))
    wait(each(0s, 1m))
    tab.click(if is_before { "Preview" } else { "Save" })
    expect tab.is_visible(overwrites) and saved_text(crew) == own_sentences(6)
    tab.click("Save")
    expect saved_text(crew) == border_text
  })
}

test "a text that she hasn't touched follows someone else's change" {
  play(() => {
    crew = team.assemble()
    _ = paste_text(crew, 6, border_text)
    tab = crew.producer.open_tab("/chapters/6/text")
    crew.admin.send(text_save(crew.admin, 6, own_sentences(6)))
    wait(1m)
    expect tab.value(field) == own_sentences(6)
    tab.click("Preview")
    expect counts(tab) == "4 kept" and not tab.is_visible(overwrites)
  })
}

test "a save whose reply is lost isn't taken for someone else's" {
  play(() => {
    crew = team.assemble()
    tab = paste_and_preview(crew, border_text)
    tab.set_network(:lost_reply(1))
    tab.click("Save")
    wait(1m)
    expect tab.address() == "/chapters/6" and lines_of(crew, 6).size == 5
  })
}

test "those who can't edit the book see only a text's lines" {
  play(() => {
    crew = team.assemble()
    _ = paste_text(crew, 6, border_text)
    for other in [crew.researcher, crew.author, crew.narrator] {
      tab = other.open_tab("/chapters/6")
      expect tab.count(css(".quotation")) == 5 and not tab.is_visible("Revise the text")
      tab.visit("/chapters/6/text")
      expect tab.is_visible("Only a producer or an admin can edit the book.")
    }
  })
}
