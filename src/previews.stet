// What saving a text or a name would do to the book's lines.
import codec
import json { Json }
import sha256
import ./line_plans { Plan }
import ./state { State }

pub const has_changed = "Something has changed since that preview, so nothing was saved."

pub data PreviewLine { chapter: Int, page: Int, name: Text, text: Text, is_on_tape: Bool }

PreviewLine is Json

// `revisions` are those of the saved texts that this is about. A preview can run to megabytes, so
// the page confirms it by sending back `stamp`, which is a hash of the rest and of what's to be
// saved. That's empty if it isn't about any text.
pub data Preview {
  kept: Int,
  added: List<PreviewLine>,
  removed: List<PreviewLine>,
  left_on_tape: List<PreviewLine>,
  revisions: List<Int>,
  stamp: Text = "",
}

Preview is Json

pub fn of(db: State, plans: [Plan], to_save: Str) -> Preview {
  missing = plans.flat_map(plan => missing_lines(db, plan))
  preview = Preview {
    kept: plans.sum(plan => plan.kept.size),
    added: plans.flat_map(added_lines),
    removed: missing.filter(line => not line.is_on_tape),
    left_on_tape: missing.filter(line => line.is_on_tape),
    revisions: plans.map(plan => db.revision_of(plan.chapter)),
  }

  if plans.is_empty() { return preview }
  Preview { ..preview, stamp: codec.hex(sha256.sha256(json.encode(preview) + to_save)) }
}

fn added_lines(plan: Plan) -> List<PreviewLine> {
  plan.added.map(found => PreviewLine {
    chapter: plan.chapter,
    page: found.page,
    name: found.name,
    text: found.text,
    is_on_tape: plan.are_added_on_tape,
  })
}

fn missing_lines(db: State, plan: Plan) -> List<PreviewLine> {
  plan.missing.map(((_, line)) => PreviewLine {
    chapter: line.chapter,
    page: line.page,
    name: db.place(line.place_id).name,
    text: line.text,
    is_on_tape: line.recording is not :unrecorded,
  })
}
