// A dropped line is on tape, but no longer in its chapter's text.
import calls { Seen }
import test_tabs { css }
import server/scenarios { wait }
import ./booth
import ./main { play }
import ./helpers/pasting { outline, own_sentences, paste_text }
import ./helpers/recording {
  asked_names, lines_of, mark_page, recording_of, retake_pages, say_how_read,
}
import ./helpers/team { Team, case_seen_by, refusal }

with scenarios

test "a dropped line stays until the narrator confirms that it's off the tape" with test_tabs {
  play(() => {
    crew = team.assemble()
    crew.settle("Ulverhaugh", "UL-ver-haw")
    _ = paste_text(crew, 1, "{own_sentences(1)} Ulverhaugh was out of sight by then.")
    revised = own_sentences(1).replace("eighty", "ninety")
    expect outline(paste_text(crew, 1, revised)) == "kept 4, new [4], removed [], left [4 14]"
    lines = lines_of(crew, 1)
    expect outline(paste_text(crew, 1, revised)) == "kept 5, new [], removed [], left [4 14]"
    expect lines_of(crew, 1) == lines

    tab = crew.narrator.open_tab("/chapters/1")
    expect tab.texts(css(".script .page"))
      == ["p. 3", "p. 4", "p. 7", "p. 9", "p. 14", "p. 4", "p. 14"]
    expect lines[1].text.contains("ninety") and tab.texts(css(".script .status"))[1] == "To record"
    expect lines[5].text.contains("eighty") and lines[6].text.contains("out of sight")
    expect tab.texts(css(".script li:nth-child(n+6) :is(.dropped, button)"))
      == ["No longer in the text", "Off the tape", "No longer in the text", "Off the tape"]
    expect tab.count(css(".dropped")) == 2 and retake_pages(crew.narrator) == [14, 60, 66]

    tab.click("Off the tape: Ulverhaugh on page 14")
    tab.click("Cancel")
    expect retake_pages(crew.narrator) == [14, 60, 66]
    tab.click("Off the tape: Ulverhaugh on page 14")
    tab.click("Yes, remove it")
    expect retake_pages(crew.narrator) == [60, 66]

    expect outline(paste_text(crew, 1, own_sentences(1))) == "kept 5, new [], removed [4], left []"
    expect lines_of(crew, 1).map(line => (line.page, line.progress, line.is_dropped)) == [
      (3, :good, false), (4, :good, false), (7, :provisional, false), (9, :good, false),
      (14, :provisional, false),
    ]
  })
}

test "a dropped line counts in a request's cost, but isn't quoted as being in the book"
    with test_tabs {
  play(() => {
    crew = team.assemble()
    id = crew.ask("Ulverhaugh", "OOL-ver-huff")
    before = case_seen_by(crew.producer, id).cost
    expect outline(paste_text(crew, 1, "[p. 1] It rained."))
      == "kept 0, new [], removed [], left [3 4 7 9 14]"
    expect case_seen_by(crew.producer, id).cost == before and before?.retakes == 4
    expect crew.author.open_tab("/requests/{id}")
      .texts(css(".quotation"))[0]
      .starts_with("From the cairn")
  })
}

test "a dropped line can't be marked or undone, but has its Undo again if it comes back" {
  play(() => {
    crew = team.assemble()
    _ = paste_text(crew, 6, own_sentences(6))
    marked = mark_page(crew, 6, 106)
    _ = paste_text(crew, 6, "[p. 1] It rained.")
    dropped = lines_of(crew, 6)
    expect dropped.map(line => line.can_undo) == [false]

    told = "That line is no longer in the text, so it can only be taken off the tape."
    expect refusal(crew.narrator, recording_of(crew.narrator, 6)) == told
    expect refusal(crew.narrator, Server.booth.undo(Seen.of(dropped))) == told
    expect refusal(crew.narrator, Server.booth.undo(Seen.of(marked))).contains("have changed")

    _ = paste_text(crew, 6, own_sentences(6))
    expect lines_of(crew, 6)[3..] == marked and marked[0].can_undo
    expect refusal(crew.narrator, Server.booth.confirm_off_tape(Seen.of(dropped[0])))
      .contains("have changed")
    expect refusal(crew.narrator, Server.booth.confirm_off_tape(Seen.of(marked[0])))
      == "That line is still in the text."
  })
}

test "only the narrator can say that a dropped line is off the tape" with test_tabs {
  play(() => {
    crew = team.assemble()
    _ = paste_text(crew, 1, "[p. 1] It rained.")
    removing = Server.booth.confirm_off_tape(Seen.of(lines_of(crew, 1)[0]))
    for other in [crew.researcher, crew.author, crew.producer, crew.admin] {
      expect refusal(other, removing) == "Only the narrator can say what's been recorded."
      tab = other.open_tab("/chapters/1")
      expect tab.count(css(".dropped")) == 5 and tab.count(css(".script button")) == 0
    }
  })
}

// Pages 3, 4 and 9 need retakes, and page 4's line has left the text.
fn with_dropped_retake() -> Team {
  crew = team.assemble()
  crew.settle("Ulverhaugh", "OOL-ver-huff")
  _ = paste_text(crew, 1, own_sentences(1).replace("lived in Ulverhaugh", "lived there"))
  crew
}

test "Mark all retaken leaves a dropped line among the retakes" with test_tabs {
  play(() => {
    crew = with_dropped_retake()
    tab = crew.narrator.open_tab("/retakes")
    expect not tab.is_visible("Mark retaken: Ulverhaugh on page 4")
    tab.click("Mark all retaken in chapter 1")
    say_how_read(tab)
    expect retake_pages(crew.narrator) == [4, 22] and tab.is_visible("No longer in the text")
    tab.click("Off the tape: Ulverhaugh on page 4")
    tab.click("Yes, remove it")
    expect retake_pages(crew.narrator) == [22]
  })
}

test "if a dropped line comes back and joins Mark all retaken, the narrator is asked"
    with test_tabs {
  play(() => {
    crew = with_dropped_retake()
    _ = paste_text(
      crew,
      1,
      "{own_sentences(1).replace("lived in Ulverhaugh", "lived there")} [p. 15] Ulverhaugh!",
    )
    _ = mark_page(crew, 1, 15)
    tab = crew.narrator.open_tab("/retakes")
    _ = paste_text(crew, 1, "{own_sentences(1)} [p. 15] Ulverhaugh!")
    wait(1m)
    tab.click("Mark all retaken in chapter 1")
    expect asked_names(tab) == ["Ulverhaugh"]
  })
}
