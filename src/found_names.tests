// Adding and removing names, once chapters have texts.
import calls { Seen }
import test_tabs { BrowserTab, css }
import server/scenarios { wait }
import ./main { play }
import ./manuscript
import ./names
import ./previews
import ./helpers/pasting { add_name, hope_text, own_sentences, paste_text, preview_rows }
import ./helpers/recording { lines_of, mark_page, retake_pages }
import ./helpers/team { Team, case_seen_by, refusal }

with scenarios

fn with_hope_in_the_texts() -> Team {
  crew = team.assemble()
  _ = paste_text(crew, 2, "{own_sentences(2)} [p. 32] I hope to sleep at Hope. I hope it is dry.")
  _ = paste_text(crew, 7, hope_text())
  crew
}

fn adding_hope(crew: Team) -> BrowserTab {
  tab = crew.producer.open_tab("/chapters/edit")
  tab.type("New name", "Hope")
  tab.type("Kind of place", "Village")
  tab.click("Add name")
  tab
}

fn has_hope(crew: Team) -> Bool {
  crew.narrator.send(Server.names.list()).any(it => it.name == "Hope" and it.kind is :village)
}

test "a new name's lines are found in every text" with test_tabs {
  play(() => {
    crew = with_hope_in_the_texts()
    tab = adding_hope(crew)
    expect preview_rows(tab) == [
      "New: 2 lines", "Ch. 2, p. 32", "Hope", "Counts as on tape", "Ch. 7, p. 125", "Hope",
      "To record",
    ]
    expect tab.texts(css("dialog .quotation"))
      == ["I hope to sleep at Hope.", "Hope was a long way back."]
    tab.click("Cancel")
    expect not has_hope(crew) and lines_of(crew, 2).size == 5
    tab.click("Add name")
    tab.click("Save")
    expect has_hope(crew) and tab.value("New name") == "" and tab.count(css("dialog")) == 0
    expect crew.narrator.open_tab("/chapters/2").texts(css(".quotation b"))[4..]
      == ["Yeault Water", "Hope"]

    id = crew.ask("Hope", "HOHP")
    cost = case_seen_by(crew.producer, id).cost else panic("a producer sees the cost")
    expect (cost.retakes, cost.to_record) == (1, 1) and cost.chapters.map(it => it.number) == [2]
    crew.give_both_approvals(id)
    expect retake_pages(crew.narrator) == [32]
  })
}

test "if a new name's preview is out of date, it isn't saved and there's a fresh one"
    with test_tabs {
  play(() => {
    crew = with_hope_in_the_texts()
    tab = adding_hope(crew)
    _ = mark_page(crew, 7, 112)
    tab.click("Save")
    expect not has_hope(crew) and tab.count(css("dialog .alert")) == 1
    expect tab.texts(css("dialog .status")) == ["Counts as on tape", "Counts as on tape"]

    for chapter in [2, 7] { _ = paste_text(crew, chapter, own_sentences(chapter)) }
    tab.click("Save")
    expect not has_hope(crew) and tab.is_visible("No text mentions it now.")
    tab.click("Save")
    expect has_hope(crew)
  })
}

test "if someone else adds the name during its preview, that stays open and says so"
    with test_tabs {
  play(() => {
    crew = team.assemble()
    _ = paste_text(crew, 7, hope_text())
    tab = adding_hope(crew)
    add_name(crew.admin, "HOPE")
    tab.click("Save")
    expect tab.has_text(css("dialog"), "That name is in the book already.")
    tab.click("Cancel")
    expect tab.value("New name") == "Hope" and tab.count(css("dialog")) == 0
    expect lines_of(crew, 7).filter(line => line.page == 125).map(line => line.name) == ["HOPE"]
  })
}

test "a name that a text mentions can't be added without a preview of that text" {
  play(() => {
    crew = with_hope_in_the_texts()
    expect refusal(crew.producer, Server.manuscript.add_place("Hope", :hill))
      == previews.has_changed

    stamp = Seen.of(crew.producer.send(Server.manuscript.preview_place("Hope", :hill)).stamp)
    chapter = each(6, 7)
    _ = paste_text(
      crew,
      chapter,
      "{own_sentences(chapter)} {if chapter == 7 { "[p. 125] Hope was a long way back." } else { "" }} It rained.",
    )
    expect refusal(crew.producer, Server.manuscript.add_place("Hope", :hill, stamp))
      == if chapter == 7 { previews.has_changed } else { "" }
  })
}

fn with_chapter_8(are_names_first: Bool) -> Team {
  crew = team.assemble()
  crew.producer.send(Server.manuscript.add_chapter("Afterwards"))
  text = "[p. 130] We ate at St. Bride’s. It was shut.\n\nKEIGH FELL AGAIN\n\nIt rained."
  if not are_names_first { _ = paste_text(crew, 8, text) }
  for name in ["St. Bride's", "Keigh"] { add_name(crew.producer, name) }
  if are_names_first { _ = paste_text(crew, 8, text) }
  crew
}

test "the lines are the same whether the names or the text came first" {
  play(() => {
    crew = with_chapter_8(each(true, false))
    expect lines_of(crew, 8).map(line => (line.name, line.text)) == [
      ("St. Bride's", "We ate at St. Bride’s."),
      ("Keigh", "KEIGH FELL AGAIN"),
      ("Keigh Fell", "KEIGH FELL AGAIN"),
    ]
    expect lines_of(crew, 1).size == 5 and lines_of(crew, 2).size == 5
  })
}

test "a name is removed with its lines, after confirming, if none is on tape" with test_tabs {
  play(() => {
    crew = with_chapter_8(true)
    tab = crew.producer.open_tab("/chapters/edit")
    tab.click("Remove Keigh")
    expect tab.is_visible("Its 1 line will be removed too.")
    tab.click("Cancel")
    expect lines_of(crew, 8).size == 3
    tab.click("Remove Keigh")
    tab.click("Remove")
    expect lines_of(crew, 8).map(line => line.name) == ["St. Bride's", "Keigh Fell"]

    expect not tab.is_visible("Remove Keigh Fell")
    expect refusal(
      crew.producer,
      Server.manuscript.remove_place(crew.place_id("Keigh Fell"), Seen.of(("Keigh Fell", 4))),
    ) == "Keigh Fell has lines on tape, so it has to stay."

    // Its lines were typed.
    tab.click("Remove Quernhowe")
    tab.click("Remove")
    expect lines_of(crew, 6).size == 3 and lines_of(crew, 7).size == 3
  })
}

test "a name isn't removed with more lines than she was told of" with test_tabs {
  play(() => {
    crew = with_chapter_8(true)
    tab = crew.producer.open_tab("/chapters/edit")
    tab.click("Remove Keigh")
    _ = paste_text(crew, 8, "[p. 130] Keigh. Keigh again.")
    wait(each(0s, 1m))
    tab.click("Remove")
    expect lines_of(crew, 8).size == 2
  })
}
