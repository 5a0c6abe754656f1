// Loads the sample book into a new server.
import calls
import server/backend { Tx, User }
import ../share/mentions
import ../share/pronunciation
import ./access
import ./book { Line, Place, Recording }
import ./sample_book
import ./state { State }

export mutation load(user: User, edit db: State, edit tx: Tx) {
  claim if succeeds { access.is_entitled(user, :load_sample) }

  access.permit(user, :load_sample)
  if db.has_book() { fail calls.invalid("There's a book here already.") }

  db.title = sample_book.title
  for (name, kind) in sample_book.places { db.places.insert(tx.new_id(), Place { name, kind }) }
  for index, chapter in sample_book.chapters {
    db.chapters.put(index + 1, chapter.title)
    for (page, text) in chapter.lines { add_lines(edit db, edit tx, index + 1, page, text) }
  }
}

// Adds a line for each name that the text mentions.
fn add_lines(edit db: State, edit tx: Tx, chapter: Int, page: Int, text: Str) {
  for place_id in db.places.all().keys() {
    name = db.place(place_id).name
    if mentions.find(text, name).is_empty() { continue }
    db.lines.insert(tx.new_id(), Line {
      chapter,
      page,
      place_id,
      text,
      recording: logged(name, page),
    })
  }
}

fn logged(name: Str, page: Int) -> Recording {
  if page > sample_book.last_recorded_page { return :unrecorded }
  entry = sample_book.studio_log.last_where(
    ((logged_name, from, _)) => logged_name == name and from <= page
  ) else return :guessed
  :said(pronunciation.from_text(entry.2) else panic("the studio's log is well formed"))
}
