// The narrator says what's been recorded.
import calls { Seen }
import server/backend { User }
import ../share/pronunciation { Pronunciation }
import ./access
import ./book { Line, Recording }
import ./chapters { ScriptLine }
import ./state { State }

const has_changed =
  "These lines, or how to say them, have changed since you saw them. Check them first."

// Marks lines as recorded, or retaken, in the way that the narrator's screen said to say them. If
// another pronunciation has come into force since, that's refused, or it would hide a retake.
// Returns the lines as they now are, which is what `undo` takes.
export mutation record(
  user: User,
  edit db: State,
  seen: Seen<List<ScriptLine>>,
) -> List<ScriptLine> {
  claim if succeeds { access.is_entitled(user, :record) }
  claim if succeeds { are_current(old db, seen.value) and are_current(db, result) }
  claim if succeeds { are_marked(old db, db, seen.value) }

  access.permit(user, :record)
  seen.check_unchanged(current(db, seen.value), has_changed)
  for done, shown in seen.value {
    invariant are_marked(old db, db, seen.value[..done])

    var line = db.line(shown.id)
    line.record(db.pronunciation_of(line.place_id))
    db.lines.put(shown.id, line)
  }

  current(db, seen.value)
}

// Takes back each line's latest mark, so that a slip of the finger can't lose a retake.
export mutation undo(user: User, edit db: State, seen: Seen<List<ScriptLine>>) {
  claim if succeeds { access.is_entitled(user, :record) }
  claim if succeeds {
    are_current(old db, seen.value) and are_undone(old db, db, seen.value)
  }

  access.permit(user, :record)
  seen.check_unchanged(current(db, seen.value), has_changed)
  restored = seen.value.map(shown => (shown.id, undone(db.line(shown.id))))
  for done, (id, line) in restored {
    invariant are_undone(old db, db, seen.value[..done])

    db.lines.put(id, line)
  }
}

fn undone(line: Line) -> Line {
  recording = line.earlier else fail calls.invalid("That line has nothing to undo.")
  Line { ..line, recording, earlier: none }
}

fn current(db: State, shown: [ScriptLine]) -> List<ScriptLine> {
  claim if succeeds { are_current(db, result) }

  shown.map(line => chapters.script_line(db, line.id, db.line(line.id)))
}

// ## What the claims above mean

spec fn are_current(db: State, lines: [ScriptLine]) -> Bool {
  every shown in lines {
    db.lines.row(shown.id) is some(line) and chapters.shows(db, shown, line)
  }
}

// Each of these lines is now on tape in the way that its screen said, and no other has changed.
spec fn are_marked(before: State, after: State, lines: [ScriptLine]) -> Bool {
  leaves_others(before, after, lines) and every shown in lines {
    before.lines.row(shown.id) is some(was) and after.lines.row(shown.id) == marked(was, shown.say)
  }
}

spec fn marked(was: Line, say: Pronunciation?) -> Line {
  recording: Recording = match say {
    some(said) => :said(said)
    none => if was.recording == :unrecorded { :guessed } else { was.recording }
  }

  if recording == was.recording { was } else { Line { ..was, recording, earlier: was.recording } }
}

// Each of these lines is back to what was on tape before its latest mark, and no other has changed.
spec fn are_undone(before: State, after: State, lines: [ScriptLine]) -> Bool {
  leaves_others(before, after, lines) and every shown in lines {
    before.lines.row(shown.id) is some(was)
      and was.earlier is some(recording)
      and after.lines.row(shown.id) == Line { ..was, recording, earlier: none }
  }
}

spec fn leaves_others(before: State, after: State, lines: [ScriptLine]) -> Bool {
  every id: Text {
    after.lines.row(id) == before.lines.row(id) or any shown in lines { shown.id == id }
  }
}
