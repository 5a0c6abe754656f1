// The pronunciation list, which the narrator reads from. It has only what's in force.
import fields
import server/backend { User }
import ../share/pronunciation { Pronunciation }
import ./access
import ./book { PlaceKind }
import ./book_spec { about, in_force_for, needs_retake }
import ./state { State }
import ./takes

pub data Entry {
  key id: Text,
  name: Text,
  kind: PlaceKind,
  say: Pronunciation?,
  since: Moment?,
  chapters: List<Int>,
  lines: Int,
  recorded: Int,
  retakes: Int,
}

pub Entry is fields.Fields

export query list(user: User, db: State) -> List<Entry> {
  claim if succeeds { access.is_entitled(user, :read_book) }
  claim if succeeds {
    result.map(listed => listed.id) == db.places.entries().map(row => row.0)
  }

  claim if succeeds {
    every listed in result { is_true_entry(db, listed) }
  }

  access.permit(user, :read_book)
  db.places.all().keys().map(id => entry(db, id))
}

fn entry(db: State, id: Str) -> Entry {
  claim if succeeds { result.id == id and is_true_entry(db, result) }

  (place, lines, say) = (db.place(id), db.lines_about(id), db.pronunciation_of(id))
  prove lines.count(line => takes.progress(line.recording, say) is :retake)
    == lines.count(line => needs_retake(db, line))
  Entry {
    id,
    name: place.name,
    kind: place.kind,
    say,
    since: db.in_force.get(id)?.since,
    chapters: db.chapters.all().keys().filter(number => lines.any(line => line.chapter == number)),
    lines: lines.size,
    recorded: lines.count(line => line.recording is not :unrecorded),
    retakes: lines.count(line => takes.progress(line.recording, say) is :retake),
  }
}

spec fn is_true_entry(db: State, listed: Entry) -> Bool {
  lines = about(db, listed.id)
  db.places.row(listed.id)?.name == listed.name
    and listed.say == in_force_for(db, listed.id)
    and listed.lines == lines.size
    and listed.recorded == lines.count(line => line.recording != :unrecorded)
    and listed.retakes == lines.count(line => needs_retake(db, line))
    and every number: Int {
      listed.chapters.has(number)
        == (db.chapters.row(number) is not none and any line in lines { line.chapter == number })
    }
}
