// These tests break each rule in `State.rules` on purpose. The mutations never do, so nothing else
// would notice if a rule were weakened or removed.
import ./book { Recording }

const as_read = Pronunciation { syllables: ["fel"], stress: 0 }
const as_listed = Pronunciation { syllables: ["fayl"], stress: 0 }
const pasted = ChapterText { text: "[p. 1] Fell", revision: 1 }

fn line(recording: Recording) -> Line {
  Line { chapter: 1, page: 1, place_id: "fell", text: "Fell", recording }
}

// Starts from a book with one line, which needs a retake.
fn is_allowed(user_id: Str, role: Role, make_edit: fn(edit State)) -> Bool {
  is_allowed_after(_ => {}, user_id, role, make_edit)
}

fn is_allowed_after(
  set_up: fn(edit State),
  user_id: Str,
  role: Role,
  make_edit: fn(edit State),
) -> Bool {
  var before = State {}
  before.places.put("fell", Place { name: "Fell", kind: :hill })
  before.chapters.put(1, "Setting Out")
  before.lines.put("1", line(:said(as_read)))
  before.in_force.put("fell", InForce {
    pronunciation: as_listed,
    request_id: "1",
    since: Moment.epoch(),
  })

  set_up(edit before)
  var after = copy before, tx = saved_state.fake_tx(user_id, Moment.epoch(), role.rank())
  make_edit(edit after)
  saved_state.run_rules(before, after, edit tx)
  tx.broken_rule is none
}

test "only an admin can set someone else's name" (role: Role) {
  expect is_allowed("ann", role, db => db.user_names.put("ann", "Ann"))
  expect is_allowed("bo", role, db => db.user_names.put("ann", "Ann")) == (role is :admin)
}

test "only a producer or an admin edits the book" (role: Role) {
  is_editor = role is :producer | :admin
  expect is_allowed("ann", role, db => db.places.put("pike", Place { name: "Pike", kind: :hill }))
    == is_editor
  expect is_allowed("ann", role, db => db.chapters.put(1, "Salt")) == is_editor
  expect is_allowed("ann", role, db => { db.title = "Salt" }) == is_editor
  expect is_allowed("ann", role, db => db.lines.put("2", line(:unrecorded))) == is_editor
  expect is_allowed("ann", role, db => db.lines.put("1", Line { ..line(:said(as_read)), page: 2 }))
    == is_editor
}

test "a line keeps its name and its words" {
  saved = line(:said(as_read))
  expect not is_allowed("ann", :admin, db => db.lines.put("1", Line {
    ..saved,
    text: "Fell again",
  }))

  expect not is_allowed("ann", :admin, db => {
    db.places.put("pike", Place { name: "Pike", kind: :hill })
    db.lines.put("1", Line { ..saved, place_id: "pike" })
  })
}

test "only the narrator changes what's on tape" (role: Role) {
  expect is_allowed("ann", role, db => db.lines.put("1", line(:said(as_listed))))
    == (role is :narrator)
  expect not is_allowed("ann", role, db => db.lines.put("2", line(:guessed)))
  expect not is_allowed("ann", role, db => db.lines.remove("1"))
}

test "a line is marked with the pronunciation in force, or as not noted if that can be undone" {
  recording: Recording =
    each(:guessed, :unrecorded, :said(Pronunciation { syllables: ["ful"], stress: 0 }))
  expect not is_allowed("ned", :narrator, db => db.lines.put("1", line(recording)))
  undoable = Line { ..line(recording), earlier: :said(as_read) }
  expect is_allowed("ned", :narrator, db => db.lines.put("1", undoable)) == (recording is :guessed)
}

test "an undo goes back to what was on tape" {
  retaken = line(:said(as_listed))
  expect is_allowed("ned", :narrator, db => db.lines.put("1", Line {
    ..retaken,
    earlier: :said(as_read),
  }))

  expect not is_allowed("ned", :narrator, db => db.lines.put("1", Line {
    ..retaken,
    earlier: :guessed,
  }))
}

test "no line is left without its chapter or its name" {
  expect not is_allowed("ann", :admin, db => db.lines.put("2", Line {
    ..line(:unrecorded),
    chapter: 2,
  }))

  expect not is_allowed("ann", :admin, db => db.lines.put("2", Line {
    ..line(:unrecorded),
    place_id: "pike",
  }))

  expect not is_allowed("ann", :admin, db => db.chapters.remove(1))
  expect not is_allowed("ann", :admin, db => db.places.remove("fell"))
}

test "only a producer or an admin gives a chapter a text, or moves a line in it" (role: Role) {
  is_editor = role is :producer | :admin
  expect is_allowed("ann", role, db => db.texts.put(1, pasted)) == is_editor
  expect is_allowed("ann", role, db => db.lines.put("1", Line {
    ..line(:said(as_read)),
    origin: :dropped,
  })) == is_editor
}

test "a first text's new line may be on tape, but only in a way that nobody noted" {
  recording: Recording = each(:guessed, :said(as_listed))
  expect is_allowed("ann", :producer, db => {
    db.texts.put(1, pasted)
    db.lines.put("2", line(recording))
  }) == (recording is :guessed)
}

test "a later text's new line isn't on tape, unless its name is new" {
  place_id = each("fell", "pike")
  expect is_allowed_after(db => db.texts.put(1, pasted), "ann", :producer, db => {
    db.places.put("pike", Place { name: "Pike", kind: :hill })
    db.lines.put("2", Line { ..line(:guessed), place_id })
  }) == (place_id == "pike")
}

test "a later text's new line may be on tape if its name has a new spelling, but not a new kind" {
  name = each("Fell", "Fel")
  expect is_allowed_after(db => db.texts.put(1, pasted), "ann", :producer, db => {
    db.places.put("fell", Place { name, kind: :hamlet })
    db.lines.put("2", line(:guessed))
  }) == (name == "Fel")
}

test "a line that's no longer in the text stays on tape, until the narrator removes it" (
  role: Role,
) {
  dropped = Line { ..line(:guessed), earlier: :unrecorded, origin: :dropped }
  expect is_allowed_after(db => db.lines.put("2", dropped), "ann", role, db => db.lines.remove("2"))
    == (role is :narrator)
  undone = Line { ..dropped, recording: :unrecorded, earlier: none }
  expect not is_allowed_after(
    db => db.lines.put("2", dropped),
    "ann",
    role,
    db => db.lines.put("2", undone),
  )
}
