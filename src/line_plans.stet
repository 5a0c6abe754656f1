// Works out how the book's lines have to change to fit its texts, and changes them.
import server/backend { Tx }
import ../share/typography
import ./book { Line, Origin, Place }
import ./book_spec
import ./finding { Found }
import ./state { State }

pub data Addition { chapter: Int, found: Found, is_on_tape: Bool }

// By a line's id, where it's found again. That's none if it's no longer in the text.
pub type Fates = Map<Text, Found?>

// `chapters` are those whose texts it's about.
pub data Plan { chapters: List<Int> = [], added: List<Addition> = [], fates: Fates = Map() }

pub fn for_text(db: State, chapter: Int, text: Str) -> Plan {
  claim if succeeds {
    every id: Text {
      result.fates.has(id) == (db.lines.row(id)?.chapter == chapter)
    }
  }

  claim if succeeds {
    every added in result.added {
      added.chapter == chapter
        and db.places.row(added.found.place_id) is not none
        and added.is_on_tape == (db.texts.row(chapter) is none and book_spec.is_begun(db, chapter))
    }
  }

  (new, fates) = pair_up(db.lines_in(chapter), finding.lines(text, db.places.all().to_list()))
  is_on_tape = not db.texts.has(chapter) and has_begun(db, chapter)
  Plan {
    chapters: [chapter],
    added: new.map(found => Addition { chapter, found, is_on_tape }),
    fates,
  }
}

// This is for a name that isn't in the book yet.
pub fn for_place(db: State, place_id: Str, place: Place) -> Plan {
  claim if succeeds { result.fates.is_empty() }
  claim if succeeds {
    every added in result.added {
      db.chapters.row(added.chapter) is not none
        and db.texts.row(added.chapter) is not none
        and added.found.place_id == place_id
        and added.is_on_tape == book_spec.is_begun(db, added.chapter)
    }
  }

  var plan = Plan {}
  for chapter in db.chapters.all().keys() {
    saved = db.texts.get(chapter) else continue
    new = finding.lines(saved.text, [(place_id, place)])
    if new.is_empty() { continue }
    is_on_tape = has_begun(db, chapter)
    plan.chapters.push(chapter)
    plan.added += new.map(found => Addition { chapter, found, is_on_tape })
  }

  plan
}

fn has_begun(db: State, chapter: Int) -> Bool {
  claim result == book_spec.is_begun(db, chapter)

  db.lines_in(chapter).any(((_, line)) => line.recording is not :unrecorded)
}

// ## Pairing

// A line's name, and its words as they read.
type Wording = (Text, Text)

// This also counts the lines before it that have the same, so that repeats pair up in order.
type Key = (Wording, Int)

fn wording(place_id: Str, text: Str) -> Wording {
  (place_id, typography.plain(text).replace("“", "\"").replace("”", "\""))
}

fn next_key(edit counts: Map<Wording, Int>, words: Wording) -> Key {
  count = counts.get(words) else 0
  counts[words] = count + 1
  (words, count)
}

fn by_key(lines: [Found]) -> Map<Key, Found> {
  claim every key, found in result {
    lines.has(found) and key.0 == wording(found.place_id, found.text)
  }

  var keyed = Map<Key, Found>(), counts = Map<Wording, Int>()
  for found in lines {
    keyed[next_key(edit counts, wording(found.place_id, found.text))] = found
  }

  keyed
}

// Returns the lines that are new, and what becomes of each row.
fn pair_up(rows: [(Text, Line)], lines: [Found]) -> (List<Found>, Fates) {
  claim every found in result.0 { lines.has(found) }
  claim every id: Text {
    result.1.has(id) == any row in rows { row.0 == id }
  }

  keyed = by_key(lines)
  var fates = Fates(), ids = Map<Key, Text>(), counts = Map<Wording, Int>()
  for (id, line) in rows {
    key = next_key(edit counts, wording(line.place_id, line.text))
    ids[key] = id
    fates[id] = keyed.get(key)
  }

  (keyed.filter((key, _) => not ids.has(key)).values(), fates)
}

// ## Saving

pub fn carry_out(edit db: State, edit tx: Tx, plan: Plan) {
  add_lines(edit db, edit tx, plan.added)
  meet_fates(edit db, plan.fates)
}

fn add_lines(edit db: State, edit tx: Tx, additions: [Addition]) {
  claim identical(db, State { ..old db, lines: db.lines })
  claim are_added(old db, db, additions)

  for done, added in additions {
    invariant are_added(old db, db, additions[..done])

    db.lines.insert(tx.new_id(), new_line(added))
  }
}

// Each of these has a line of its own making, and nothing else has changed.
spec fn are_added(before: State, after: State, additions: [Addition]) -> Bool {
  (every id: Text {
    after.lines.row(id) == before.lines.row(id)
      or (before.lines.row(id) is none
        and any added in additions { after.lines.row(id) == new_line(added) })
  })
    and every added in additions {
      any id: Text {
        before.lines.row(id) is none and after.lines.row(id) == new_line(added)
      }
    }
}

fn meet_fates(edit db: State, fates: Fates) {
  claim identical(db, State { ..old db, lines: db.lines })
  claim if succeeds {
    every id: Text {
      db.lines.row(id) == fated((old db).lines.row(id), fates.get(id))
    }
  }

  for id, fate in fates {
    invariant every it: Text {
      was = (old db).lines.row(it)
      db.lines.row(it) == if _rest.has(it) { was } else { fated(was, fates.get(it)) }
    }

    line = db.line(id)
    if fate is some(found) {
      db.lines.put(id, Line { ..line, page: found.page, origin: origin_of(found) })
    } else if line.recording is :unrecorded {
      db.lines.remove(id)
    } else {
      db.lines.put(id, Line { ..line, origin: :dropped })
    }
  }
}

spec fn fated(row: Line?, fate: Found??) -> Line? {
  (some(was), some(place)) = (row, fate) else return row
  if place is some(found) {
    return Line { ..was, page: found.page, origin: origin_of(found) }
  }

  if was.recording is :unrecorded { none } else { Line { ..was, origin: :dropped } }
}

fn new_line(added: Addition) -> Line {
  Line {
    chapter: added.chapter,
    page: added.found.page,
    place_id: added.found.place_id,
    text: added.found.text,
    recording: if added.is_on_tape { :guessed } else { :unrecorded },
    origin: origin_of(added.found),
  }
}

fn origin_of(found: Found) -> Origin { :found(found.mention.start, found.mention.end) }
