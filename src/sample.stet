// Loads the sample book into a new server.
import calls
import server/backend { Tx, User }
import ../share/pronunciation
import ./access
import ./book { Line, Place, Recording }
import ./sample_book
import ./state { State }

export mutation load(user: User, edit db: State, edit tx: Tx) {
  access.permit(user, :load_sample)
  if db.has_book() { fail calls.invalid("There's a book here already.") }

  db.title = sample_book.title
  for index, chapter in sample_book.chapters { db.chapters.put(index + 1, chapter.title) }
  for (name, kind) in sample_book.places {
    place_id = tx.new_id()
    db.places.insert(place_id, Place { name, kind })
    for line in lines_that_mention(name, place_id) { db.lines.insert(tx.new_id(), line) }
  }
}

fn lines_that_mention(name: Str, place_id: Str) -> List<Line> {
  var lines = List<Line>()
  for index, chapter in sample_book.chapters {
    for (page, text) in chapter.lines {
      if not text.contains(name) { continue }
      lines.push(Line { chapter: index + 1, page, place_id, text, recording: logged(name, page) })
    }
  }

  lines
}

fn logged(name: Str, page: Int) -> Recording {
  if page > sample_book.last_recorded_page { return :unrecorded }
  entry = sample_book.studio_log.last_where(
    ((logged_name, from, _)) => logged_name == name and from <= page
  ) else return :guessed
  :said(pronunciation.from_text(entry.2) else panic("the studio's log is well formed"))
}
