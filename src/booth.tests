import test_tabs { css }
import server/scenarios { TestClient, becomes_true, wait }
import ./main { play }
import ./manuscript
import ./team { approval, case_seen_by, refusal }

with scenarios

// Gives the call that would mark all of a chapter's lines, as the narrator sees them now.
pub fn recording_of(narrator: TestClient, chapter: Int) -> calls.ExportCall<List<ScriptLine>> {
  Server.booth.record(Seen.of(narrator.send(Server.chapters.script(chapter)).lines))
}

pub fn retake_pages(person: TestClient) -> List<Int> {
  person.send(Server.chapters.retakes()).flat_map(script => script.lines.map(line => line.page))
}

test "the narrator works through the retakes, by the line or by the chapter" with test_tabs {
  play(() => {
    crew = team.assemble()
    crew.settle("Ulverhaugh", "OOL-ver-huff")
    tab = crew.narrator.open_tab("/")
    expect tab.texts(css("nav .badge")) == ["4"]
    tab.click("Mark retaken: Ulverhaugh on page 22")
    expect tab.is_visible("Chapter 1 needs retakes") and tab.texts(css("nav .badge")) == ["3"]
    tab.click("Mark all retaken in chapter 1")
    expect tab.is_visible("No chapter needs a retake")
    expect tab.is_visible("Marked 3 lines as recorded.")
    tab.click("Undo")
    expect retake_pages(crew.narrator) == [3, 4, 9]
  })
}

test "undoing a slip brings its retake back" with test_tabs {
  play(() => {
    crew = team.assemble()
    crew.settle("Marlsthwaite", "MAR-slit")
    tab = crew.narrator.open_tab("/chapters/1")
    expect not tab.is_visible("Undo: Marlsthwaite on page 14")
    tab.click("Mark retaken: Marlsthwaite on page 14")
    expect retake_pages(crew.narrator) == [23]
    tab.click("Undo: Marlsthwaite on page 14")
    expect retake_pages(crew.narrator) == [14, 23]
    lines = crew.narrator.send(Server.chapters.script(1)).lines.filter(line => line.page == 14)
    expect refusal(crew.narrator, Server.booth.undo(Seen.of(lines)))
      == "That line has nothing to undo."
  })
}

test "a line that's read before its name is approved becomes a retake" with test_tabs {
  play(() => {
    crew = team.assemble()
    crew.settle("Sleaghyll", "SLEE-gil")
    tab = crew.narrator.open_tab("/chapters/6")
    tab.click("Mark 4 lines recorded")
    expect tab.texts(css(".script .status")) == ["Recorded", "Matches", "Matches", "Recorded"]
    expect tab.is_visible("4 of 4 lines recorded")
    crew.settle("Quernhowe", "KWER-noo")
    expect retake_pages(crew.narrator) == [106]
  })
}

test "a retake in a way that has just been replaced isn't counted as done" with test_tabs {
  play(() => {
    crew = team.assemble()
    crew.settle("Marlsthwaite", "MAR-slit")
    tab = crew.narrator.open_tab("/retakes")
    tab.set_network(:late_request(5s))
    tab.click("Mark retaken: Marlsthwaite on page 14")
    crew.settle("Marlsthwaite", "MAH-slut")
    wait(10s)
    expect tab.has_text(css("body"), "changed since you saw them")
    expect retake_pages(crew.narrator) == [14, 23]
  })
}

// The page refreshes by itself, and the narrator may have read the line before it did.
test "a pronunciation that changes under the narrator's eyes stops the first press" with test_tabs {
  play(() => {
    crew = team.assemble()
    crew.settle("Marlsthwaite", "MAR-slit")
    tab = crew.narrator.open_tab("/retakes")
    crew.settle("Marlsthwaite", "MAH-slut")
    expect becomes_true(15s, () => tab.texts(css(".spoken")) == ["MAH-slut", "MAH-slut"])
    tab.click("Mark retaken: Marlsthwaite on page 14")
    expect tab.is_visible("Marlsthwaite on page 14: MAH-slut.")
    tab.click("Not yet")
    expect retake_pages(crew.narrator) == [14, 23]
    tab.click("Mark retaken: Marlsthwaite on page 14")
    tab.click("Yes, that's how I read it")
    expect retake_pages(crew.narrator) == [23]
  })
}

test "so does a first pronunciation, for a line that was read as a guess" with test_tabs {
  play(() => {
    crew = team.assemble()
    tab = crew.narrator.open_tab("/chapters/6")
    crew.settle("Quernhowe", "KWER-noo")
    expect becomes_true(15s, () => tab.texts(css(".spoken")) == ["KWER-noo"])
    tab.click(each("Mark recorded: Quernhowe on page 106", "Mark 4 lines recorded"))
    expect crew.narrator.send(Server.chapters.script(6)).summary.recorded == 0
  })
}

test "so does one that came long ago, while the narrator was reading the chapter" with test_tabs {
  play(() => {
    crew = team.assemble()
    tab = crew.narrator.open_tab("/chapters/6")
    crew.settle("Quernhowe", "KWER-noo")
    wait(15m)
    tab.click("Mark recorded: Pen Gwaelog on page 93")
    tab.click("Mark recorded: Quernhowe on page 106")
    expect tab.texts(css(".script .status")) == ["Recorded", "To record", "To record", "To record"]
  })
}

test "so does a line that has been added to those that a button marks" with test_tabs {
  play(() => {
    crew = team.assemble()
    tab = crew.narrator.open_tab("/chapters/6")
    crew.producer.send(Server.manuscript.add_line(6, crew.place_id("Quernhowe"), 107, "Quernhowe!"))
    wait(15s)
    tab.click("Mark 5 lines recorded")
    expect tab.is_visible("Quernhowe on page 107: no approved pronunciation yet.")
    expect crew.narrator.send(Server.chapters.script(6)).summary.recorded == 0
  })
}

test "a line that's marked late, after a reload, isn't taken to match" with test_tabs {
  play(() => {
    crew = team.assemble()
    tab = crew.narrator.open_tab("/chapters/6")
    crew.settle("Quernhowe", "KWER-noo")
    tab.reload()
    tab.click("Mark 4 lines recorded")
    expect tab.texts(css(".script .status")) == ["To record", "To record", "To record", "To record"]
  })
}

test "a yes covers only the pronunciation that was asked about" with test_tabs {
  play(() => {
    crew = team.assemble()
    tab = crew.narrator.open_tab("/chapters/6")
    crew.settle("Quernhowe", "KWER-noo")
    wait(15s)
    tab.click("Mark recorded: Quernhowe on page 106")
    crew.settle("Quernhowe", "KERN-how")
    wait(15s)
    tab.click("Yes, that's how I read it")
    expect tab.has_text(css("body"), "changed since you saw them")
    expect crew.narrator.send(Server.chapters.script(6)).summary.recorded == 0
  })
}

test "the narrator can mark one line, and then the rest of its chapter" with test_tabs {
  play(() => {
    crew = team.assemble()
    crew.settle("Ulverhaugh", "OOL-ver-huff")
    tab = crew.narrator.open_tab("/retakes")
    tab.click("Mark retaken: Ulverhaugh on page 3")
    tab.click("Mark all retaken in chapter 1")
    expect retake_pages(crew.narrator) == [22]
  })
}

test "the producer isn't held to a cost that has gone up since she saw it" {
  play(() => {
    crew = team.assemble()
    id = crew.ask("Sleaghyll", "SLEE-gil")
    crew.author.send(approval(crew.author, id))
    while_free = approval(crew.producer, id)
    _ = crew.narrator.send(recording_of(crew.narrator, 6))
    expect refusal(crew.producer, while_free)
      == "This has changed since you saw it. Look again before you decide."
    expect case_seen_by(crew.producer, id).cost?.retakes == 2
  })
}

test "marking a line again doesn't lose how it was said" {
  play(() => {
    crew = team.assemble()
    _ = crew.narrator.send(recording_of(crew.narrator, 2))
    crew.settle("Keigh Fell", "KEE-fel")
    expect retake_pages(crew.narrator).is_empty()
  })
}

test "only the narrator marks lines" with test_tabs {
  play(() => {
    crew = team.assemble()
    crew.settle("Marlsthwaite", "MAR-slit")
    address = each("/retakes", "/chapters/1")
    for other in [crew.admin, crew.researcher, crew.author, crew.producer] {
      expect other.open_tab(address).count(css(".script button, .retakes button")) == 0
      expect refusal(other, recording_of(other, 1))
        == "Only the narrator can say what's been recorded."
    }
  })
}
