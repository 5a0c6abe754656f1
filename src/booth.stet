// The narrator says what's been recorded.
import calls { Seen }
import server/backend { User }
import ./access
import ./book { Line }
import ./chapters { ScriptLine }
import ./state { State }

const has_changed =
  "These lines, or how to say them, have changed since you saw them. Check them first."

// Marks lines as recorded, or retaken, in the way that the narrator's screen said to say them. If
// another pronunciation has come into force since, that's refused, or it would hide a retake.
// Returns the lines as they now are, which is what `undo` takes.
export mutation record(
  user: User,
  edit db: State,
  seen: Seen<List<ScriptLine>>,
) -> List<ScriptLine> {
  claim if succeeds { access.is_entitled(user, :record) }

  access.permit(user, :record)
  seen.check_unchanged(current(db, seen.value), has_changed)
  for shown in seen.value {
    var line = db.line(shown.id)
    line.record(db.pronunciation_of(line.place_id))
    db.lines.put(shown.id, line)
  }

  current(db, seen.value)
}

// Takes back each line's latest mark, so that a slip of the finger can't lose a retake.
export mutation undo(user: User, edit db: State, seen: Seen<List<ScriptLine>>) {
  claim if succeeds { access.is_entitled(user, :record) }

  access.permit(user, :record)
  seen.check_unchanged(current(db, seen.value), has_changed)
  restored = seen.value.map(shown => (shown.id, undone(db.line(shown.id))))
  for (id, line) in restored { db.lines.put(id, line) }
}

fn undone(line: Line) -> Line {
  recording = line.earlier else fail calls.invalid("That line has nothing to undo.")
  Line { ..line, recording, earlier: none }
}

fn current(db: State, shown: [ScriptLine]) -> List<ScriptLine> {
  shown.map(line => chapters.script_line(db, line.id, db.line(line.id)))
}
