// Editing the book: its title, chapters, names and lines.
import calls { Edit, Seen }
import server/backend { Tx, User }
import ../share/mentions
import ../share/typography { spelling_of }
import ./access
import ./book { Line, LineText, Page, Place, PlaceKind, PlaceName, Title }
import ./line_plans
import ./line_saving
import ./previews { Preview }
import ./state { State }

export query book_title(user: User, db: State) -> Title {
  claim if succeeds { access.is_entitled(user, :edit_book) }

  access.permit(user, :edit_book)
  db.title
}

export mutation set_title(user: User, edit db: State, change: Edit<Title>) -> Title {
  access.permit(user, :edit_book)
  db.title = change.over(db.title)
  db.title
}

export mutation add_chapter(user: User, edit db: State, title: Title) {
  access.permit(user, :edit_book)
  db.chapters.insert(db.chapters.size() + 1, title)
}

export mutation rename_chapter(
  user: User,
  edit db: State,
  number: Int,
  title: Edit<Title>,
) -> Title {
  access.permit(user, :edit_book)
  renamed = title.over(db.chapter_title(number))
  db.chapters.put(number, renamed)
  renamed
}

// A name gets its id when it's saved. A preview shows no ids, so its stamp is the same without one.
const no_id_yet = ""

export query preview_place(user: User, db: State, name: PlaceName, kind: PlaceKind) -> Preview {
  claim if succeeds { access.is_entitled(user, :edit_book) }

  access.permit(user, :edit_book)
  place = new_place(db, name, kind)
  previews.of(db, line_plans.for_new_place(db, no_id_yet, place), place.name)
}

// A name that no text mentions needs no preview, and so no stamp.
export mutation add_place(
  user: User,
  edit db: State,
  edit tx: Tx,
  name: PlaceName,
  kind: PlaceKind,
  // allow(unchecked-edit): this default says that nothing was shown.
  stamp: Seen<Text> = Seen.of(""),
) {
  access.permit(user, :edit_book)
  (id, place) = (tx.new_id(), new_place(db, name, kind))
  plan = line_plans.for_new_place(db, id, place)
  stamp.check_unchanged(previews.of(db, plan, place.name).stamp, previews.has_changed)
  db.places.insert(id, place)
  line_saving.carry_out(edit db, edit tx, plan)
}

// allow(mass-assignment): whoever edits the book may set all of a Place.
export query preview_correction(user: User, db: State, id: Text, change: Edit<Place>) -> Preview {
  claim if succeeds { access.is_entitled(user, :edit_book) }

  access.permit(user, :edit_book)
  place = corrected(db, id, change)
  previews.of(db, line_plans.for_correction(db, id, place), place.name)
}

// A correction that touches no line of a text needs no preview, and so no stamp.
// allow(mass-assignment): whoever edits the book may set all of a Place.
export mutation correct_place(
  user: User,
  edit db: State,
  edit tx: Tx,
  id: Text,
  change: Edit<Place>,
  // allow(unchecked-edit): this default says that nothing was shown.
  stamp: Seen<Text> = Seen.of(""),
) -> Place {
  access.permit(user, :edit_book)
  place = corrected(db, id, change)
  plan = line_plans.for_correction(db, id, place)
  stamp.check_unchanged(previews.of(db, plan, place.name).stamp, previews.has_changed)
  db.places.put(id, place)
  line_saving.carry_out(edit db, edit tx, plan)
  place
}

const was_corrected = "Someone else has corrected this name since you began, so nothing was saved."

fn corrected(db: State, id: Str, change: Edit<Place>) -> Place {
  saved = db.place(id)

  // This lists the fields, so that one which is added to Place isn't set by a caller unnoticed.
  Place { name, kind } = change.over(saved, was_corrected)
  if name == saved.name { Place { name, kind } } else { new_place(db, name, kind, replacing: id) }
}

fn new_place(db: State, name: PlaceName, kind: PlaceKind, replacing: Str? = none) -> Place {
  claim if succeeds {
    every (id, other) in db.places.entries() {
      replacing == id or spelling_of(other.name) != spelling_of(name)
    }
  }

  claim if succeeds {
    result.name == typography.single_spaced(name) and result.kind == kind
  }

  spelling = spelling_of(name)
  if spelling.is_empty() { fail calls.invalid("Enter a name.", field: "name") }
  if db.places.all()
      .to_list()
      .any(((id, place)) => replacing != id and spelling_of(place.name) == spelling) {
    fail calls.invalid("That name is in the book already.", field: "name")
  }

  Place { name: typography.single_spaced(name), kind }
}

// Removes a name and its lines. `seen` has the spelling that was shown, and the number of lines.
export mutation remove_place(user: User, edit db: State, id: Text, seen: Seen<(Text, Int)>) {
  access.permit(user, :edit_book)
  name = db.place(id).name
  lines = db.lines_about(id)
  if lines.any(line => line.recording is not :unrecorded) {
    fail calls.invalid("{name} has lines on tape, so it has to stay.")
  }

  if db.requests.count_by(it => it.place, id) > 0 {
    fail calls.invalid("{name} has been asked about, so it has to stay.")
  }

  seen.check_unchanged((name, lines.size))
  db.remove_lines_about(id)
  db.places.remove(id)
}

export mutation add_line(
  user: User,
  edit db: State,
  edit tx: Tx,
  chapter: Int,
  place_id: Text,
  page: Page,
  text: LineText,
) {
  access.permit(user, :edit_book)
  _ = db.chapter_title(chapter)
  check_has_no_text(db, chapter)
  name = db.place(place_id).name
  if mentions.find(typography.plain(text), typography.plain(name)).is_empty() {
    fail calls.invalid("That line doesn't mention {name}.", field: "text")
  }

  db.lines.insert(tx.new_id(), Line {
    chapter,
    page,
    place_id,
    text: typography.single_spaced(text),
    recording: :unrecorded,
  })
}

// A line's words never change, so its id says all that the person saw.
export mutation remove_line(user: User, edit db: State, id: Text) {
  access.permit(user, :edit_book)
  line = db.line(id)
  check_has_no_text(db, line.chapter)
  if line.recording is not :unrecorded {
    fail calls.invalid("That line has been recorded, so it has to stay.")
  }

  db.lines.remove(id)
}

fn check_has_no_text(db: State, chapter: Int) {
  if db.texts.has(chapter) {
    fail calls.invalid("This chapter's lines come from its text, so change that instead.")
  }
}
