import test_tabs { BrowserTab, css, in_row }
import server/scenarios { becomes_true, wait }
import ./main { play }
import ./manuscript
import ./helpers/recording { asked_names, recording_of, retake_pages, say_how_read }
import ./helpers/team { approval, case_seen_by, refusal }

with scenarios

fn statuses(tab: BrowserTab) -> List<Text> { tab.texts(css(".script .status")) }

test "the narrator works through the retakes, by the line or by the chapter" with test_tabs {
  play(() => {
    crew = team.assemble()
    crew.settle("Ulverhaugh", "OOL-ver-huff")
    tab = crew.narrator.open_tab("/")
    expect tab.texts(css("nav .badge")) == ["4"]
    tab.click("Mark retaken: Ulverhaugh on page 22")
    say_how_read(tab)
    expect tab.is_visible("Chapter 1 needs retakes") and tab.texts(css("nav .badge")) == ["3"]
    tab.click("Mark all retaken in chapter 1")
    say_how_read(tab)
    expect tab.is_visible("No chapter needs a retake")
    expect tab.is_visible("Marked 3 lines as recorded.")
    tab.click("Undo")
    expect retake_pages(crew.narrator) == [3, 4, 9]
  })
}

test "two marks in a row have one notice, which undoes the later" with test_tabs {
  play(() => {
    tab = team.assemble().narrator.open_tab("/chapters/6")
    tab.click("Mark recorded: Pen Gwaelog on page 93")
    wait(2s)
    tab.click("Mark recorded: Quernhowe on page 106")
    expect tab.screen().split_text("Marked ").list().size == 2
    expect tab.is_visible("Marked 1 line as recorded.")
    tab.click("Undo")
    expect statuses(tab) == ["Recorded", "To record", "To record", "To record"]
  })
}

test "undoing a slip brings its retake back" with test_tabs {
  play(() => {
    crew = team.assemble()
    crew.settle("Marlsthwaite", "MAR-slit")
    tab = crew.narrator.open_tab("/chapters/1")
    expect not tab.is_visible("Undo: Marlsthwaite on page 14")
    tab.click("Mark retaken: Marlsthwaite on page 14")
    say_how_read(tab)
    expect retake_pages(crew.narrator) == [23]
    tab.click("Undo: Marlsthwaite on page 14")
    expect retake_pages(crew.narrator) == [14, 23]
    lines = crew.narrator.send(Server.chapters.script(1)).lines.filter(line => line.page == 14)
    expect refusal(crew.narrator, Server.booth.undo(Seen.of(lines)))
      == "That line has nothing to undo."
  })
}

test "a line that's read before its name is approved becomes a retake" with test_tabs {
  play(() => {
    crew = team.assemble()
    crew.settle("Sleaghyll", "SLEE-gil")
    tab = crew.narrator.open_tab("/chapters/6")
    tab.click("Mark 4 lines recorded")
    say_how_read(tab)
    expect statuses(tab) == ["Recorded", "Matches", "Matches", "Recorded"]
    expect tab.is_visible("4 of 4 lines recorded")
    crew.settle("Quernhowe", "KWER-noo")
    expect retake_pages(crew.narrator) == [106]
  })
}

test "a retake in a way that has just been replaced isn't counted as done" with test_tabs {
  play(() => {
    crew = team.assemble()
    crew.settle("Marlsthwaite", "MAR-slit")
    tab = crew.narrator.open_tab("/retakes")
    tab.set_network(:late_request(5s))
    tab.click("Mark retaken: Marlsthwaite on page 14")
    say_how_read(tab)
    crew.settle("Marlsthwaite", "MAH-slut")
    wait(10s)
    expect tab.has_text(css("body"), "changed since you saw them")
    expect retake_pages(crew.narrator) == [14, 23]
  })
}

// The page refreshes by itself, and the narrator may have read the line before it did.
test "a pronunciation that changes under the narrator's eyes stops the first press" with test_tabs {
  play(() => {
    crew = team.assemble()
    crew.settle("Marlsthwaite", "MAR-slit")
    tab = crew.narrator.open_tab("/retakes")
    crew.settle("Marlsthwaite", "MAH-slut")
    expect becomes_true(15s, () => tab.texts(css(".spoken")) == ["MAH-slut", "MAH-slut"])
    tab.click("Mark retaken: Marlsthwaite on page 14")
    expect tab.texts(css("dialog li p")) == [
      "Marlsthwaite MAH-slut",
      "Approved Mar 1, 2027. Page 14.",
      "This has changed since you opened the screen.",
    ]
    tab.click("Cancel")
    expect retake_pages(crew.narrator) == [14, 23]
    tab.click("Mark retaken: Marlsthwaite on page 14")
    say_how_read(tab)
    expect retake_pages(crew.narrator) == [23]
  })
}

test "a first pronunciation that comes to an open screen stops the first press" with test_tabs {
  play(() => {
    crew = team.assemble()
    tab = crew.narrator.open_tab("/chapters/6")
    crew.settle("Quernhowe", "KWER-noo")
    expect becomes_true(15s, () => tab.texts(css(".spoken")) == ["KWER-noo"])
    tab.click(each("Mark recorded: Quernhowe on page 106", "Mark 4 lines recorded"))
    expect crew.narrator.send(Server.chapters.script(6)).summary.recorded == 0
  })
}

test "a pronunciation that came to an open screen long ago still stops the first press"
    with test_tabs {
  play(() => {
    crew = team.assemble()
    tab = crew.narrator.open_tab("/chapters/6")
    crew.settle("Quernhowe", "KWER-noo")
    wait(15m)
    tab.click("Mark recorded: Pen Gwaelog on page 93")
    tab.click("Mark recorded: Quernhowe on page 106")
    expect statuses(tab) == ["Recorded", "To record", "To record", "To record"]
  })
}

test "a line that has been added to those that a button marks stops the first press"
    with test_tabs {
  play(() => {
    crew = team.assemble()
    tab = crew.narrator.open_tab("/chapters/6")
    crew.producer.send(Server.manuscript.add_line(6, crew.place_id("Quernhowe"), 107, "Quernhowe!"))
    wait(15s)
    tab.click("Mark 5 lines recorded")
    expect asked_names(tab) == ["Quernhowe"]
    expect tab.is_visible("No approved pronunciation yet. Pages 106 and 107.")
    expect crew.narrator.send(Server.chapters.script(6)).summary.recorded == 0
  })
}

test "a line that's marked late, after a reload, isn't taken to match" with test_tabs {
  play(() => {
    crew = team.assemble()
    tab = crew.narrator.open_tab("/chapters/6")
    crew.settle("Quernhowe", "KWER-noo")
    tab.reload()
    tab.click("Mark 4 lines recorded")
    expect statuses(tab) == ["To record", "To record", "To record", "To record"]
    expect asked_names(tab) == ["Quernhowe"]
    say_how_read(tab, doubted: ["Quernhowe"])
    expect statuses(tab) == ["Recorded", "Recorded", "Recorded", "Needs a retake"]
    expect tab.is_visible("Marked 4 lines as recorded. 1 needs a retake.")
    retakes = crew.narrator.send(Server.chapters.retakes())
    expect retakes.map(it => it.summary.number) == [6] and retake_pages(crew.narrator) == [106]
    expect tab.is_visible("Undo: Sleaghyll on page 97")
      and not tab.is_visible("Undo: Quernhowe on page 106")

    tab.click(css("button:not([aria-label])", text: "Undo"))
    expect statuses(tab) == ["To record", "To record", "To record", "To record"]
    expect retake_pages(crew.narrator).is_empty()
  })
}

test "one question lists each name, newest approval first, for an answer of its own"
    with test_tabs {
  play(() => {
    crew = team.assemble()
    crew.settle("Sleaghyll", "SLEE-gil")
    (gap, day) = each((1m, 1), (48h, 3))
    wait(gap)
    crew.settle("Quernhowe", "KWER-noo")
    tab = crew.narrator.open_tab("/chapters/6")
    tab.click("Mark 4 lines recorded")
    expect tab.texts(css("dialog li p")) == [
      "Quernhowe KWER-noo",
      "Approved Mar {day}, 2027. Page 106.",
      "Sleaghyll SLEE-gil",
      "Approved Mar 1, 2027. Pages 97 and 101.",
    ]

    tab.click(in_row("Quernhowe", "Yes"))
    expect tab.is_disabled("Save")
    if each(true, false) { tab.click("Cancel") } else { tab.press("escape") }
    expect statuses(tab) == ["To record", "To record", "To record", "To record"]

    tab.click("Mark 4 lines recorded")
    expect tab.count(css("dialog [aria-pressed=true]")) == 0
    say_how_read(tab, doubted: ["Quernhowe"])
    expect statuses(tab) == ["Recorded", "Matches", "Matches", "Needs a retake"]
  })
}

test "the question's order goes by the approvals, and not by the pages" with test_tabs {
  play(() => {
    crew = team.assemble()
    for name in ["Sleaghyll", "Quernhowe", "Pen Gwaelog"] {
      crew.settle(name, "NOO-way")
      wait(1m)
    }

    tab = crew.narrator.open_tab("/chapters/6")
    tab.click("Mark 4 lines recorded")
    expect asked_names(tab) == ["Pen Gwaelog", "Quernhowe", "Sleaghyll"]
  })
}

test "the narrator isn't asked once a line matches, or if nothing is in force" with test_tabs {
  play(() => {
    crew = team.assemble()
    crew.settle("Sleaghyll", "SLEE-gil")
    tab = crew.narrator.open_tab("/chapters/6")
    tab.click("Mark recorded: Sleaghyll on page 97")
    expect asked_names(tab) == ["Sleaghyll"]
    say_how_read(tab)
    tab.click("Mark recorded: Sleaghyll on page 101")
    tab.click("Mark recorded: Pen Gwaelog on page 93")
    expect statuses(tab) == ["Recorded", "Matches", "Matches", "To record"]
  })
}

test "a retake that the narrator isn't sure of replaces the old take, until it's undone"
    with test_tabs {
  play(() => {
    crew = team.assemble()
    crew.settle("Ulverhaugh", "OOL-ver-huff")
    tab = crew.narrator.open_tab("/retakes")
    tab.click("Mark retaken: Ulverhaugh on page 22")
    say_how_read(tab, doubted: ["Ulverhaugh"])
    expect asked_names(tab).is_empty() and retake_pages(crew.narrator) == [3, 4, 9, 22]
    is_undone = each(false, true)
    if is_undone { tab.click("Undo") }
    crew.settle("Ulverhaugh", "UL-ver-haw")
    expected: List<Int> = if is_undone { [60, 66] } else { [22, 60, 66] }
    expect retake_pages(crew.narrator) == expected
    tab.visit("/chapters/1")
    expect statuses(tab) == ["Matches", "Matches", "Recorded", "Matches", "Recorded"]
  })
}

test "a press can be undone even if its lines were on tape unnoted already" with test_tabs {
  play(() => {
    crew = team.assemble()
    crew.settle("Wymersham", "WIM-zum")
    before = crew.narrator.send(Server.chapters.script(4))
    tab = crew.narrator.open_tab("/retakes")
    tab.click("Mark all retaken in chapter 4")
    say_how_read(tab, doubted: ["Wymersham"])
    expect tab.is_visible("Marked 2 lines as recorded. 2 need retakes.")
    expect crew.narrator.send(Server.chapters.script(4)).lines.count(line => line.can_undo) == 2
    tab.click("Undo")
    expect crew.narrator.send(Server.chapters.script(4)) == before
  })
}

test "a pronunciation that changes and changes back on an open screen is asked about"
    with test_tabs {
  play(() => {
    crew = team.assemble()
    crew.settle("Sleaghyll", "SLEE-gil")
    tab = crew.narrator.open_tab("/chapters/6")
    tab.click("Mark recorded: Sleaghyll on page 97")
    say_how_read(tab)
    for way in ["SLAY-gil", "SLEE-gil"] {
      crew.settle("Sleaghyll", way)
      wait(15s)
    }

    tab.click("Mark recorded: Sleaghyll on page 101")
    expect asked_names(tab) == ["Sleaghyll"]
  })
}

test "a mark that wasn't asked about is refused if the matching line has been undone"
    with test_tabs {
  play(() => {
    crew = team.assemble()
    crew.settle("Sleaghyll", "SLEE-gil")
    tab = crew.narrator.open_tab("/chapters/6")
    tab.click("Mark recorded: Sleaghyll on page 97")
    say_how_read(tab)
    marked = crew.narrator.send(Server.chapters.script(6)).lines.filter(line => line.can_undo)
    tab.set_network(:late_request(1s))
    tab.click("Mark recorded: Sleaghyll on page 101")
    crew.narrator.send(Server.booth.undo(Seen.of(marked)))
    wait(5s)
    expect tab.has_text(css("body"), "Press again, and say how you read it.")
    expect statuses(tab) == ["To record", "To record", "To record", "To record"]
    tab.click("Mark recorded: Sleaghyll on page 101")
    expect asked_names(tab) == ["Sleaghyll"]
  })
}

test "a yes covers only the pronunciation that was asked about" with test_tabs {
  play(() => {
    crew = team.assemble()
    tab = crew.narrator.open_tab("/chapters/6")
    crew.settle("Quernhowe", "KWER-noo")
    wait(15s)
    tab.click("Mark recorded: Quernhowe on page 106")
    crew.settle("Quernhowe", "KERN-how")
    wait(15s)
    say_how_read(tab)
    expect tab.has_text(css("body"), "changed since you saw them")
    expect crew.narrator.send(Server.chapters.script(6)).summary.recorded == 0
  })
}

test "the narrator can mark one line, and then the rest of its chapter" with test_tabs {
  play(() => {
    crew = team.assemble()
    crew.settle("Ulverhaugh", "OOL-ver-huff")
    tab = crew.narrator.open_tab("/retakes")
    tab.click("Mark retaken: Ulverhaugh on page 3")
    say_how_read(tab)
    tab.click("Mark all retaken in chapter 1")
    expect retake_pages(crew.narrator) == [22]
  })
}

test "the producer isn't held to a cost that has gone up since she saw it" {
  play(() => {
    crew = team.assemble()
    id = crew.ask("Sleaghyll", "SLEE-gil")
    crew.author.send(approval(crew.author, id))
    while_free = approval(crew.producer, id)
    _ = crew.narrator.send(recording_of(crew.narrator, 6))
    expect refusal(crew.producer, while_free)
      == "This has changed since you saw it. Look again before you decide."
    expect case_seen_by(crew.producer, id).cost?.retakes == 2
  })
}

test "marking a line again doesn't lose how it was said" {
  play(() => {
    crew = team.assemble()
    _ = crew.narrator.send(recording_of(crew.narrator, 2))
    crew.settle("Keigh Fell", "KEE-fel")
    expect retake_pages(crew.narrator).is_empty()
  })
}

test "only the narrator marks lines" with test_tabs {
  play(() => {
    crew = team.assemble()
    crew.settle("Marlsthwaite", "MAR-slit")
    address = each("/retakes", "/chapters/1")
    for other in [crew.admin, crew.researcher, crew.author, crew.producer] {
      expect other.open_tab(address).count(css(".script button, .retakes button")) == 0
      expect refusal(other, recording_of(other, 1))
        == "Only the narrator can say what's been recorded."
    }
  })
}
