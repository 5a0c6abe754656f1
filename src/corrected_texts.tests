// Correcting a name, once chapters have texts.
import test_tabs { css }
import server/scenarios { wait }
import ./book { Place }
import ./main { play }
import ./previews
import ./texts
import ./helpers/pasting { add_name, outline, own_sentences, paste_text, preview_rows }
import ./helpers/recording { lines_of, mark_page, retake_pages }
import ./helpers/respelling {
  correcting, correction_preview, save_correction, saved_place, type_correction, was_corrected,
}
import ./helpers/team { Team, refusal }

with scenarios, test_tabs

const both_ways = """
  [p. 1] I saw Quernhowe. [p. 2] I climbed Quernhowe. [p. 3] Quernhow is by Sleaghyll.
  [p. 4] Is it Quernhow or Quernhowe?
  """

// Pages 1 and 4 are on tape, and page 1 needs a retake. None of chapter 7 is on tape.
fn with_both_spellings() -> Team {
  crew = team.assemble()
  _ = paste_text(crew, 6, both_ways)
  _ = paste_text(crew, 7, "[p. 9] Quernhow was behind me.")
  _ = mark_page(crew, 6, 1)
  crew.settle("Quernhowe", "KWER-noo")
  _ = mark_page(crew, 6, 4)
  crew
}

test "a new spelling has its lines found again in every text, after a preview" {
  play(() => {
    crew = with_both_spellings()
    before = lines_of(crew, 6)
    tab = type_correction(crew.producer, "Quernhowe", "Quernhow")
    save_correction(tab)
    expect tab.is_visible("Correct Quernhowe to Quernhow?")
    expect preview_rows(tab) == [
      "New: 2 lines", "Ch. 6, p. 3", "Quernhow", "Counts as on tape", "Ch. 7, p. 9", "Quernhow",
      "To record", "Removed: 1 line", "Ch. 6, p. 2", "Quernhowe", "Left on tape: 1 line",
      "Ch. 6, p. 1", "Quernhowe",
    ]
    tab.click(css("dialog button", text: "Cancel"))
    expect lines_of(crew, 6) == before and tab.value("Spelling of Quernhowe") == "Quernhow"

    save_correction(tab)
    tab.set_network(each(:ok, :lost_reply(1)))
    tab.click(css("dialog button", text: "Save"))
    wait(1m)
    expect tab.count(css("dialog, .correction")) == 0
    after = lines_of(crew, 6)
    expect after.map(it => "{it.page} {it.name} {it.progress.name}")
      == ["3 Quernhow retake", "3 Sleaghyll to_record", "4 Quernhow good", "1 Quernhow retake"]
    expect after.map(it => it.is_dropped) == [false, false, false, true] and after[2].can_undo
    expect retake_pages(crew.narrator) == [3, 1]
    expect lines_of(crew, 7).map(it => it.progress) == [:to_record]

    expect crew.admin.send(Server.texts.open(6)).text == both_ways
    _ = paste_text(crew, 6, both_ways)
    expect lines_of(crew, 6) == after
  })
}

test "correcting a name back makes the lines that were left on tape ordinary again" {
  play(() => {
    crew = team.assemble()
    crew.settle("Ulverhaugh", "UL-ver-haw")
    for chapter in [1, 4] { _ = paste_text(crew, chapter, own_sentences(chapter)) }
    before = lines_of(crew, 1) + lines_of(crew, 4)
    for (from, to) in [("Ulverhaugh", "Ulverhalgh"), ("Ulverhalgh", "Ulverhaugh")] {
      shown = crew.admin.send(correction_preview(crew, from, to))
      _ = crew.admin.send(correcting(crew, from, to, shown.stamp))
      expect retake_pages(crew.narrator) == [60, 66]
    }

    expect lines_of(crew, 1) + lines_of(crew, 4) == before
  })
}

test "a correction that keeps every line needs no preview" {
  play(() => {
    crew = with_both_spellings()
    (id, before) = (crew.place_id("Quernhowe"), lines_of(crew, 6))
    name = each("Quernhowe", "QUERNHOWE", "Quernhôwe")
    tab = type_correction(crew.producer, "Quernhowe", name)
    tab.type("Kind of Quernhowe", "Landmark")
    save_correction(tab)
    expect saved_place(crew, id) == Place { name, kind: :landmark }
    expect lines_of(crew, 6).map(it => (it.id, it.progress))
      == before.map(it => (it.id, it.progress))
  })
}

test "correcting just a name's capitals can change what's a mention" {
  play(() => {
    crew = team.assemble()
    _ = paste_text(crew, 7, "[p. 1] I hope it is dry. [p. 2] We came to Hope.")
    add_name(crew.producer, "hope")
    expect outline(crew.producer.send(correction_preview(crew, "hope", "Hope")))
      == "kept 1, new [], removed [1], left []"
  })
}

test "a correction isn't saved without a preview that's up to date" {
  play(() => {
    crew = with_both_spellings()
    id = crew.place_id("Quernhowe")
    expect refusal(crew.producer, correcting(crew, "Quernhowe", "Quernhow")) == previews.has_changed
    tab = type_correction(crew.producer, "Quernhowe", "Quernhow")
    save_correction(tab)
    _ = mark_page(crew, 6, 2)
    tab.click(css("dialog button", text: "Save"))
    expect saved_place(crew, id).name == "Quernhowe" and tab.count(css("dialog .alert")) == 1
    expect tab.texts(css("dialog h3")) == ["New: 2 lines", "Left on tape: 2 lines"]
    tab.click(css("dialog button", text: "Save"))
    expect saved_place(crew, id).name == "Quernhow"
  })
}

test "a correction isn't saved if someone else corrects the name during its preview" {
  play(() => {
    crew = with_both_spellings()
    id = crew.place_id("Quernhowe")
    tab = type_correction(crew.producer, "Quernhowe", "Quernhow")
    save_correction(tab)

    // This one also moves its row to the top of her list.
    shown = crew.admin.send(correction_preview(crew, "Quernhowe", "A Quern"))
    _ = crew.admin.send(correcting(crew, "Quernhowe", "A Quern", shown.stamp))
    wait(each(0s, 1m))
    tab.click(css("dialog button", text: "Save"))
    expect tab.has_text(css("dialog"), was_corrected)
    tab.click(css("dialog button", text: "Cancel"))
    expect saved_place(crew, id).name == "A Quern"
      and tab.value("Spelling of A Quern") == "Quernhow"
  })
}

test "if someone else takes the new spelling during the preview, that stays open and says so" {
  play(() => {
    crew = team.assemble()
    _ = paste_text(crew, 6, own_sentences(6))
    tab = type_correction(crew.producer, "Quernhowe", "Quernhow")
    save_correction(tab)
    expect preview_rows(tab) == ["Removed: 1 line", "Ch. 6, p. 106", "Quernhowe"]
    add_name(crew.admin, "Quernhow")
    tab.click(css("dialog button", text: "Save"))
    expect tab.has_text(css("dialog"), "That name is in the book already.")
    tab.click(css("dialog button", text: "Cancel"))
    expect tab.value("Spelling of Quernhowe") == "Quernhow" and tab.count(css("dialog")) == 0
    expect lines_of(crew, 6).filter(it => it.page == 106).map(it => it.name) == ["Quernhowe"]
  })
}
