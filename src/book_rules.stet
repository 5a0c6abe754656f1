// The rules about the book and its recording, which `State.rules` tests after every change.
import ./book { Line }
import ./roles { Role }
import ./state { State }

pub fn only_editors_edit(before: State, after: State, role: Role) -> Bool {
  are_same_lines = after.lines.all_changes(before.lines, (_, old_line, new_line) => {
    was = old_line else return false

    // The narrator removes a line that's no longer in the text, once it's off the tape.
    now = new_line else return role is :narrator and was.origin is :dropped
    is_same_writing(was, now)
  })

  role is :producer | :admin
    or (after.title == before.title
      and after.chapters.all_changes(before.chapters, (_, _, _) => false)
      and after.places.all_changes(before.places, (_, _, _) => false)
      and after.texts.all_changes(before.texts, (_, _, _) => false)
      and are_same_lines)
}

fn is_same_writing(was: Line, now: Line) -> Bool {
  (was.chapter, was.page, was.place_id, was.text) == (now.chapter, now.page, now.place_id, now.text)
    and was.origin == now.origin
}

// A recorded line that was given other words or another name would lose its retake, or gain a false
// one. `remove_line` also relies on this, since it takes only an id.
pub fn lines_keep_their_words(before: State, after: State) -> Bool {
  after.lines.all_changes(before.lines, (_, old_line, new_line) => {
    (some(was), some(now)) = (old_line, new_line) else return true
    was.place_id == now.place_id and was.text == now.text
  })
}

// Only the sample book, which needs an empty server, arrives with lines that are on tape in a known
// way.
pub fn only_narrator_records(before: State, after: State, role: Role) -> Bool {
  after.lines.all_changes(before.lines, (_, old_line, new_line) => {
    (was, now) = (old_line?.recording else :unrecorded, new_line?.recording else :unrecorded)
    was == now
      or role is :narrator
      or (old_line is none and not before.has_book())
      or (old_line is none and new_line is some(line) and may_have_been_read(before, after, line))
  })
}

// A line from a chapter's first text, or for a new name or spelling, may have been read before it
// was found.
fn may_have_been_read(before: State, after: State, line: Line) -> Bool {
  is_same_spelling = before.places.get(line.place_id)?.name == after.places.get(line.place_id)?.name
  line.recording is :guessed
    and after.texts.has(line.chapter)
    and not (before.texts.has(line.chapter) and is_same_spelling)
}

// A line is marked as said in the way that's in force, or in a way that nobody noted, or else its
// last mark is taken back.
pub fn takes_follow_the_list(before: State, after: State) -> Bool {
  after.lines.all_changes(before.lines, (_, old_line, new_line) => {
    (some(was), some(now)) = (old_line, new_line) else return true
    is_as_listed = match after.in_force.get(now.place_id) {
      some(in_force) => now.recording == :said(in_force.pronunciation)
      none => now.recording == :guessed
    }

    is_unnoted = now.recording == :guessed and now.earlier == was.recording
    is_as_listed or is_unnoted or now.recording == was.recording or was.earlier == now.recording
  })
}

pub fn dropped_lines_are_on_tape(before: State, after: State) -> Bool {
  after.lines.all_new_values(
    before.lines,
    line => line.origin is :dropped and line.recording is :unrecorded,
    is_stray => not is_stray,
  )
}

pub fn lines_belong(before: State, after: State) -> Bool {
  after.lines.all_new_values(
    before.lines,
    line => line.chapter,
    number => after.chapters.has(number),
  ) and after.lines.all_new_values(before.lines, line => line.place_id, id => after.places.has(id))
}

pub fn used_rows_stay(before: State, after: State) -> Bool {
  places_stay = after.places.all_changes(before.places, (id, _, place) => {
    place is not none
      or (after.lines.count_by(it => it.place, id) == 0
        and after.requests.count_by(it => it.place, id) == 0)
  })

  places_stay and after.chapters.all_changes(before.chapters, (number, _, title) => {
    title is not none or after.lines.count_by(it => it.chapter, number) == 0
  })
}

// Otherwise an undo could put anything on tape.
pub fn undo_only_goes_back(before: State, after: State) -> Bool {
  after.lines.all_changes(before.lines, (_, old_line, new_line) => {
    earlier = new_line?.earlier else return true
    old_line?.recording == earlier or old_line?.earlier == earlier
  })
}
