// The narrator's lines, marks and retakes.
import calls { ExportCall, Seen }
import test_tabs { BrowserTab, css, in_row }
import server/scenarios { TestClient }
import ../booth { Reading }
import ../chapters { ScriptLine }
import ./team { Team }

pub fn lines_of(crew: Team, chapter: Int) -> List<ScriptLine> {
  crew.narrator.send(Server.chapters.script(chapter)).lines
}

pub fn retake_pages(person: TestClient) -> List<Int> {
  person.send(Server.chapters.retakes()).flat_map(script => script.lines.map(line => line.page))
}

// Gives the call that would mark all of a chapter's lines, as the narrator sees them now, with a
// yes for each name.
pub fn recording_of(narrator: TestClient, chapter: Int) -> ExportCall<List<ScriptLine>> {
  lines = narrator.send(Server.chapters.script(chapter)).lines
  Server.booth.record(Seen.of(lines), Map.of(lines, line => (line.name, Reading.yes)))
}

// Has the narrator mark the lines on one page.
pub fn mark_page(crew: Team, chapter: Int, page: Int) -> List<ScriptLine> {
  lines = lines_of(crew, chapter).filter(line => line.page == page)
  answers = Map.of(lines, line => (line.name, Reading.yes))
  crew.narrator.send(Server.booth.record(Seen.of(lines), answers))
}

pub fn asked_names(tab: BrowserTab) -> List<Text> { tab.texts(css("dialog .place-name")) }

// Answers the narrator's question, if there is one, with a yes for every name but those in
// `doubted`.
pub fn say_how_read(tab: BrowserTab, doubted: [Str] = []) {
  asked = asked_names(tab)
  for name in asked {
    tab.click(in_row(name, if doubted.has(name) { "No, or not sure" } else { "Yes" }))
  }

  if not asked.is_empty() { tab.click("Save") }
}
