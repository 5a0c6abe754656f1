// The narrator says what's been recorded.
import calls { Seen }
import server/backend { User }
import ./access
import ./chapters { ScriptLine }
import ./state { State }

const has_changed =
  "These lines, or how to say them, have changed since you saw them. Check them first."

// Marks lines as recorded, or retaken, in the way that the narrator's screen said to say them. If
// another pronunciation has come into force since, that's refused, or it would hide a retake.
export mutation record(user: User, edit db: State, seen: Seen<List<ScriptLine>>) {
  access.permit(user, :record)
  seen.check_unchanged(seen.value.map(line => current(db, line.id)), has_changed)
  for shown in seen.value {
    var line = db.line(shown.id)
    line.record(db.pronunciation_of(line.place_id))
    db.lines.put(shown.id, line)
  }
}

// Takes back a line's latest mark, so that a slip of the finger can't lose a retake.
export mutation undo(user: User, edit db: State, seen: Seen<ScriptLine>) {
  access.permit(user, :record)
  id = seen.value.id
  seen.check_unchanged(current(db, id))
  var line = db.line(id)
  line.recording = line.earlier.take() else fail calls.invalid("That line has nothing to undo.")
  db.lines.put(id, line)
}

fn current(db: State, id: Str) -> ScriptLine { chapters.script_line(db, id, db.line(id)) }
