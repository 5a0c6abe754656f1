// The pronunciation list, which the narrator reads from. It has only what's in force.
import fields
import server/backend { User }
import ../share/pronunciation { Pronunciation }
import ./access
import ./book { PlaceKind }
import ./state { State }
import ./takes

pub data Entry {
  key id: Text,
  name: Text,
  kind: PlaceKind,
  say: Pronunciation?,
  since: Moment?,
  chapters: List<Int>,
  retakes: Int,
}

pub Entry is fields.Fields

export query list(user: User, db: State) -> List<Entry> {
  claim if succeeds { access.is_entitled(user, :read_book) }

  access.permit(user, :read_book)
  db.places.all().keys().map(id => entry(db, id))
}

fn entry(db: State, id: Str) -> Entry {
  (place, lines, say) = (db.place(id), db.lines_about(id), db.pronunciation_of(id))
  Entry {
    id,
    name: place.name,
    kind: place.kind,
    say,
    since: db.in_force.get(id)?.since,
    chapters: db.chapters.all().keys().filter(number => lines.any(line => line.chapter == number)),
    retakes: lines.count(line => takes.progress(line.recording, say) is :retake),
  }
}
