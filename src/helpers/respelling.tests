// Correcting a name, by a call or on the screen.
import calls { Edit, ExportCall, Seen }
import test_tabs { BrowserTab, css }
import server/scenarios { TestClient }
import ../book { Place }
import ../manuscript
import ../names
import ../previews { Preview }
import ./team { Team }

pub const was_corrected =
  "Someone else has corrected this name since you began, so nothing was saved."

pub fn saved_place(crew: Team, id: Str) -> Place {
  entries = crew.narrator.send(Server.names.list())
  entry = copy (entries.first_where(it => it.id == id) else panic("no such name"))
  Place { name: entry.name, kind: entry.kind }
}

// Gives a change of spelling, from a screen that shows the name as it is now.
fn change_of(crew: Team, from: Str, to: Str) -> Edit<Place> {
  was = saved_place(crew, crew.place_id(from))
  Edit.of(was, Place { ..was, name: to })
}

pub fn correction_preview(crew: Team, from: Str, to: Str) -> ExportCall<Preview> {
  Server.manuscript.preview_correction(crew.place_id(from), change_of(crew, from, to))
}

pub fn correcting(crew: Team, from: Str, to: Str, stamp: Str = "") -> ExportCall<Place> {
  Server.manuscript.correct_place(crew.place_id(from), change_of(crew, from, to), Seen.of(stamp))
}

// Leaves the new spelling typed, and not yet saved.
pub fn type_correction(person: TestClient, from: Str, to: Str) -> BrowserTab {
  tab = person.open_tab("/chapters/edit")
  tab.click("Correct {from}")
  tab.type("Spelling of {from}", to)
  tab
}

pub fn save_correction(tab: BrowserTab) { tab.click(css(".correction button", text: "Save")) }
