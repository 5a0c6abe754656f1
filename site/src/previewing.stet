// Previewing a change to the book's lines, and then saving just what was shown.
import calls { Edit, Seen }
import form_state
import ../../src/book { Place }
import ../../src/manuscript
import ../../src/previews { Preview }
import ../../src/texts

const changed_elsewhere = "changed_elsewhere"
const no_stamp = ""

pub type Change = new_place(Place) | correction(id: Text, Edit<Place>) | text(chapter: Int, Text)

// Gives the name or the text that would be saved.
pub fn Change.typed(self) -> Text {
  match self {
    :new_place(place) => place.name
    :correction(_, edited) => form_state.typed(edited).name
    :text(_, text) => text
  }
}

// `is_again` says that an earlier preview was confirmed too late.
pub data Previewed { change: Change, preview: Preview, is_again: Bool = false }

pub type Outcome = saved | to_confirm(Previewed)

pub fn preview(change: Change) -> Previewed {
  preview = match change {
    :new_place(place) => await Server.manuscript.preview_place(place.name, place.kind)
    :correction(id, edited) => await Server.manuscript.preview_correction(id, edited)
    :text(chapter, text) => await Server.texts.preview(chapter, text)
  }

  Previewed { change, preview }
}

// Saves a name or a correction at once, unless its preview lists a line.
pub fn save_or_ask(change: Change) -> Outcome {
  previewed = await preview(change) catch error {
    if error.code != changed_elsewhere { fail error }

    // Someone else has corrected the name. A form only shows their change, and asks which to keep,
    // if it's the save that's refused. A refused query or a refresh won't do.
    return await save(change, no_stamp)
  }

  Preview { added, removed, left_on_tape, .. } = previewed.preview
  lists_lines = not (added.is_empty() and removed.is_empty() and left_on_tape.is_empty())
  if lists_lines { :to_confirm(previewed) } else { await confirm(previewed) }
}

pub fn confirm(shown: Previewed) -> Outcome { await save(shown.change, shown.preview.stamp) }

// If the stamp is out of date, this gives a fresh preview, which always waits for another press.
fn save(change: Change, stamp: Text) -> Outcome {
  await send(change, stamp) catch error {
    if error.code != changed_elsewhere { fail error }
    return :to_confirm(Previewed { ..await preview(change), is_again: true })
  }

  :saved
}

fn send(change: Change, stamp: Text) {
  // allow(unchecked-edit): this is the preview that's on the screen, and no refresh changes it.
  seen = Seen.of(stamp)
  match change {
    :new_place(place) => await Server.manuscript.add_place(place.name, place.kind, seen)
    :correction(id, edited) => _ = await Server.manuscript.correct_place(id, edited, seen)
    :text(chapter, text) => await Server.texts.save(chapter, text, seen)
  }
}
