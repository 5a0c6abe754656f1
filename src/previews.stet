// What saving a text or a name would do to the book's lines.
import codec
import json { Json }
import sha256
import ./line_plans { Addition, Plan }
import ./state { State }

pub const has_changed = "Something has changed since that preview, so nothing was saved."

pub data PreviewLine { chapter: Int, page: Int, name: Text, text: Text, is_on_tape: Bool }

PreviewLine is Json

// `revisions` are those of the saved texts that this is about. A preview can run to megabytes, so
// the page confirms it by sending back `stamp`, which is a hash of the rest and of what's to be
// saved. That's empty if it isn't about any text.
pub data Preview {
  kept: Int,
  added: List<PreviewLine>,
  removed: List<PreviewLine>,
  left_on_tape: List<PreviewLine>,
  revisions: List<Int>,
  stamp: Text = "",
}

Preview is Json

pub fn of(db: State, plan: Plan, to_save: Str) -> Preview {
  missing = plan.fates.filter((_, fate) => fate is :missing).keys().map(id => missing_line(db, id))
  preview = Preview {
    kept: plan.fates.size - missing.size,
    added: plan.added.map(added_line),
    removed: missing.filter(line => not line.is_on_tape),
    left_on_tape: missing.filter(line => line.is_on_tape),
    revisions: plan.chapters.map(chapter => db.revision_of(chapter)),
  }

  if plan.chapters.is_empty() { return preview }
  Preview { ..preview, stamp: codec.hex(sha256.sha256(json.encode(preview) + to_save)) }
}

fn added_line(added: Addition) -> PreviewLine {
  Addition { chapter, found, is_on_tape } = added
  PreviewLine { chapter, page: found.page, name: found.name, text: found.text, is_on_tape }
}

fn missing_line(db: State, id: Str) -> PreviewLine {
  line = db.line(id)
  PreviewLine {
    chapter: line.chapter,
    page: line.page,
    name: db.place(line.place_id).name,
    text: line.text,
    is_on_tape: line.recording is not :unrecorded,
  }
}
