// The narrator says what's been recorded.
import calls { Seen }
import server/backend { User }
import ../share/pronunciation { Pronunciation }
import ./access
import ./book { Line, Recording }
import ./book_spec { in_force_for }
import ./chapters { ScriptLine }
import ./state { State }

const has_changed =
  "These lines, or how to say them, have changed since you saw them. Check them first."

// Whether the narrator says that a name was read in the way that's in force.
pub type Reading = yes | not_sure

// By name.
pub type Readings = Map<Text, Reading>

// Marks lines as recorded, or retaken, in the way that the narrator's screen said to say them,
// unless the narrator isn't sure of that. If another pronunciation has come into force since,
// that's refused, or it would hide a retake. Returns the lines as they now are, which is what
// `undo` takes.
export mutation record(
  user: User,
  edit db: State,
  seen: Seen<List<ScriptLine>>,
  answers: Readings,
) -> List<ScriptLine> {
  claim if succeeds { access.is_entitled(user, :record) }
  claim if succeeds { are_current(old db, seen.value) and are_current(db, result) }
  claim if succeeds { are_marked(old db, db, seen.value, answers) }

  // No line is taken to match just because it was marked after the approval.
  claim if succeeds {
    every shown in seen.value {
      if db.lines.row(shown.id) is some(line) and is_match(db, line) {
        answers.get(shown.name) == :yes or has_match(old db, line.chapter, line.place_id)
      }
    }
  }

  // A line that the narrator isn't sure of never matches, whatever is approved later, and its mark
  // can be undone.
  claim if succeeds {
    every shown in seen.value {
      if answers.get(shown.name) == :not_sure {
        db.lines.row(shown.id) is some(line)
          and line.recording is :guessed
          and line.earlier is not none
      }
    }
  }

  claim if succeeds {
    every shown in seen.value { not shown.is_dropped }
  }

  access.permit(user, :record)
  seen.check_unchanged(current(db, seen.value), has_changed)
  if not are_answered(db, seen.value, answers) {
    fail calls.invalid("No line with that name matches now. Press again, and say how you read it.")
  }

  recorded = seen.value.map(shown => (shown.id, as_read(db, shown, answers)))
  for done, (id, line) in recorded {
    invariant are_marked(old db, db, seen.value[..done], answers)

    db.lines.put(id, line)
  }

  current(db, seen.value)
}

// A name that has a pronunciation needs an answer, unless a line with it in the same chapter
// matches.
fn are_answered(db: State, lines: [ScriptLine], answers: Readings) -> Bool {
  claim result == every shown in lines { answers.has(shown.name) or needs_no_answer(db, shown) }

  var matched = Set<(Int, Text)>()
  for done, shown in lines {
    invariant every it in lines[..done] { answers.has(it.name) or needs_no_answer(db, it) }
    invariant every (chapter, place_id) in matched { has_match(db, chapter, place_id) }

    if answers.has(shown.name) { continue }
    line = db.lines.get(shown.id) else continue
    right = Recording.said(db.pronunciation_of(line.place_id) else continue)
    if matched.has((line.chapter, line.place_id)) { continue }
    others = db.lines_about(line.place_id)
    if not others.any(it => it.chapter == line.chapter and it.recording == right) { return false }
    matched.add((line.chapter, line.place_id))
  }

  true
}

fn as_read(db: State, shown: ScriptLine, answers: Readings) -> Line {
  var line = line_in_text(db, shown.id)
  if answers.get(shown.name) == :not_sure { line.record_unnoted() } else { line.record(shown.say) }
  line
}

// Takes back each line's latest mark, so that a slip of the finger can't lose a retake.
export mutation undo(user: User, edit db: State, seen: Seen<List<ScriptLine>>) {
  claim if succeeds { access.is_entitled(user, :record) }
  claim if succeeds {
    are_current(old db, seen.value) and are_undone(old db, db, seen.value)
  }

  claim if succeeds {
    every shown in seen.value { not shown.is_dropped }
  }

  access.permit(user, :record)
  seen.check_unchanged(current(db, seen.value), has_changed)
  restored = seen.value.map(shown => (shown.id, undone(line_in_text(db, shown.id))))
  for done, (id, line) in restored {
    invariant are_undone(old db, db, seen.value[..done])

    db.lines.put(id, line)
  }
}

fn undone(line: Line) -> Line {
  recording = line.earlier else fail calls.invalid("That line has nothing to undo.")
  Line { ..line, recording, earlier: none }
}

// The narrator confirms that a line which is no longer in the text is off the tape too.
export mutation confirm_off_tape(user: User, edit db: State, seen: Seen<ScriptLine>) {
  access.permit(user, :record)
  id = seen.value.id
  seen.check_unchanged(chapters.script_line(db, id, db.line(id)), has_changed)
  if not seen.value.is_dropped { fail calls.invalid("That line is still in the text.") }
  db.lines.remove(id)
}

fn line_in_text(db: State, id: Str) -> Line {
  line = db.line(id)
  if line.origin is :dropped {
    fail calls.invalid("That line is no longer in the text, so it can only be taken off the tape.")
  }

  line
}

fn current(db: State, shown: [ScriptLine]) -> List<ScriptLine> {
  claim if succeeds { are_current(db, result) }

  shown.map(line => chapters.script_line(db, line.id, db.line(line.id)))
}

// ## What the claims above mean

spec fn are_current(db: State, lines: [ScriptLine]) -> Bool {
  every shown in lines {
    db.lines.row(shown.id) is some(line) and chapters.shows(db, shown, line)
  }
}

spec fn is_match(db: State, line: Line) -> Bool {
  in_force_for(db, line.place_id) is some(right) and line.recording == :said(right)
}

spec fn has_match(db: State, chapter: Int, place_id: Str) -> Bool {
  any line in book_spec.about(db, place_id) { line.chapter == chapter and is_match(db, line) }
}

spec fn needs_no_answer(db: State, shown: ScriptLine) -> Bool {
  line = db.lines.row(shown.id) else return true
  in_force_for(db, line.place_id) is none or has_match(db, line.chapter, line.place_id)
}

// Each of these lines is now on tape as its screen and the answers said, and no other has changed.
spec fn are_marked(before: State, after: State, lines: [ScriptLine], answers: Readings) -> Bool {
  leaves_others(before, after, lines) and every shown in lines {
    before.lines.row(shown.id) is some(was)
      and after.lines.row(shown.id) == marked(was, shown.say, answers.get(shown.name))
  }
}

spec fn marked(was: Line, say: Pronunciation?, answer: Reading?) -> Line {
  if answer == :not_sure {
    return Line { ..was, recording: :guessed, earlier: was.recording }
  }

  recording: Recording = match say {
    some(said) => :said(said)
    none => if was.recording == :unrecorded { :guessed } else { was.recording }
  }

  if recording == was.recording { was } else { Line { ..was, recording, earlier: was.recording } }
}

// Each of these lines is back to what was on tape before its latest mark, and no other has changed.
spec fn are_undone(before: State, after: State, lines: [ScriptLine]) -> Bool {
  leaves_others(before, after, lines) and every shown in lines {
    before.lines.row(shown.id) is some(was)
      and was.earlier is some(recording)
      and after.lines.row(shown.id) == Line { ..was, recording, earlier: none }
  }
}

spec fn leaves_others(before: State, after: State, lines: [ScriptLine]) -> Bool {
  every id: Text {
    after.lines.row(id) == before.lines.row(id) or any shown in lines { shown.id == id }
  }
}
