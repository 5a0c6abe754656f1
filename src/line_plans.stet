// Works out how the book's lines have to change to fit its texts, and changes them.
import server/backend { Tx }
import ../share/typography { plain }
import ./book { Line, Origin, Place }
import ./book_spec
import ./finding { Found }
import ./state { State }

pub data Addition { chapter: Int, found: Found, is_on_tape: Bool }

// By a line's id, where it's found again. That's none if it's no longer in the text.
pub type Fates = Map<Text, Found?>

// `chapters` are those whose texts it's about.
pub data Plan { chapters: List<Int> = [], added: List<Addition> = [], fates: Fates = Map() }

pub fn for_text(db: State, chapter: Int, text: Str) -> Plan {
  claim if succeeds {
    every id: Text {
      result.fates.has(id) == (db.lines.row(id)?.chapter == chapter)
    }
  }

  claim if succeeds {
    every added in result.added {
      added.chapter == chapter
        and db.places.row(added.found.place_id) is not none
        and added.is_on_tape == (db.texts.row(chapter) is none and book_spec.is_begun(db, chapter))
    }
  }

  claim if succeeds and finding.lines(text, db.places.entries()) returns lines {
    every found in lines {
      (any added in result.added { added.found == found })
        or any id: Text { result.fates.get(id) == some(some(found)) }
    }
  }

  claim if succeeds and finding.lines(text, db.places.entries()) returns lines {
    (every added in result.added { lines.has(added.found) }) and every id: Text {
      if result.fates.get(id) is some(some(found)) {
        lines.has(found) and db.lines.row(id) is some(line) and reads_as(line, found)
      }
    }
  }

  rows = db.lines_in(chapter)
  proof permutation_distinct(rows, book_spec.in_chapter(db, chapter), row => row.0)
  (new, fates) = pair_up(rows, finding.lines(text, db.places.all().to_list()))
  is_on_tape = not db.texts.has(chapter) and has_begun(db, chapter)
  Plan {
    chapters: [chapter],
    added: new.map(found => Addition { chapter, found, is_on_tape }),
    fates,
  }
}

// This is for a name that isn't in the book yet, or that's being corrected.
pub fn for_place(db: State, place_id: Str, place: Place) -> Plan {
  claim if succeeds {
    every added in result.added {
      db.chapters.row(added.chapter) is not none
        and db.texts.row(added.chapter) is not none
        and added.found.place_id == place_id
        and added.is_on_tape == book_spec.is_begun(db, added.chapter)
    }
  }

  claim if succeeds and db.places.row(place_id)?.name != place.name {
    every chapter: Int {
      if db.chapters.row(chapter) is not none { covers(db, result, chapter, (place_id, place)) }
    }
  }

  claim if succeeds { is_sound(db, result, (place_id, place)) }
  claim if succeeds and db.places.row(place_id)?.name == place.name { result.added.is_empty() }
  claim if succeeds {
    every id: Text {
      result.fates.has(id)
        == (db.places.row(place_id)?.name != place.name
          and is_in_texts(db, id, place_id, db.chapters.entries().map(row => row.0)))
    }
  }

  var plan = Plan {}
  if db.places.get(place_id)?.name == place.name { return plan }
  chapters = db.chapters.all().keys()
  for done, chapter in chapters {
    invariant every it in chapters[..done] { covers(db, plan, it, (place_id, place)) }
    invariant every id: Text {
      plan.fates.has(id) == is_in_texts(db, id, place_id, chapters[..done])
    }

    invariant is_sound(db, plan, (place_id, place))

    saved = db.texts.get(chapter) else continue
    rows = rows_about(db, chapter, place_id)
    (new, fates) = pair_up(rows, finding.lines(saved.text, [(place_id, place)]))
    if new.is_empty() and fates.is_empty() { continue }
    is_on_tape = has_begun(db, chapter)
    plan.chapters.push(chapter)
    plan.added += new.map(found => Addition { chapter, found, is_on_tape })
    add_fates(edit plan.fates, fates)
  }

  plan
}

fn rows_about(db: State, chapter: Int, place_id: Str) -> List<(Text, Line)> {
  claim result.all_distinct(row => row.0)
  claim every (id, line) in result { db.lines.row(id) == line }
  claim every id: Text {
    (any row in result { row.0 == id })
      == (db.places.row(place_id) is not none
        and db.lines.row(id) is some(line)
        and line.chapter == chapter
        and line.place_id == place_id)
  }

  if not db.places.has(place_id) { return [] }
  rows = db.lines_in(chapter)
  proof permutation_distinct(rows, book_spec.in_chapter(db, chapter), row => row.0)
  rows.filter(((_, line)) => line.place_id == place_id)
}

fn add_fates(edit fates: Fates, more: Fates) {
  claim every id: Text {
    fates.get(id) == if more.has(id) { more.get(id) } else { (old fates).get(id) }
  }

  for id, fate in more {
    invariant every it: Text {
      fates.get(it)
        == if more.has(it) and not _rest.has(it) { more.get(it) } else { (old fates).get(it) }
    }

    fates[id] = fate
  }
}

fn has_begun(db: State, chapter: Int) -> Bool {
  claim result == book_spec.is_begun(db, chapter)

  db.lines_in(chapter).any(((_, line)) => line.recording is not :unrecorded)
}

// ## Pairing

// A line's name, and its words as they read.
type Wording = (Text, Text)

// This also counts the lines before it that have the same, so that repeats pair up in order.
type Key = (Wording, Int)

fn next_key(edit counts: Map<Wording, Int>, words: Wording) -> Key {
  count = counts.get(words) else 0
  counts[words] = count + 1
  (words, count)
}

fn by_key(lines: [Found]) -> Map<Key, Found> {
  claim result.values() == lines
  claim every key, found in result {
    lines.has(found) and key.0 == (found.place_id, plain(found.text))
  }

  var keyed = Map<Key, Found>(), counts = Map<Wording, Int>()
  for done, found in lines {
    invariant keyed.values() == lines[..done]
    invariant every key, it in keyed {
      key.0 == (it.place_id, plain(it.text)) and key.1 < (counts.get(key.0) else 0)
    }

    keyed[next_key(edit counts, (found.place_id, plain(found.text)))] = found
  }

  keyed
}

// Returns the lines that are new, and what becomes of each row.
fn pair_up(rows: [(Text, Line)], lines: [Found]) -> (List<Found>, Fates) {
  proved require rows.all_distinct(row => row.0)

  claim every found in lines {
    result.0.has(found) or any id: Text { result.1.get(id) == some(some(found)) }
  }

  claim every (id, line) in rows {
    if result.1.get(id) is some(some(found)) { lines.has(found) and reads_as(line, found) }
  }

  claim every found in result.0 { lines.has(found) }
  claim every id: Text {
    result.1.has(id) == any row in rows { row.0 == id }
  }

  keyed = by_key(lines)
  var fates = Fates(), ids = Map<Key, Text>(), counts = Map<Wording, Int>()
  for done, (id, line) in rows {
    invariant every it: Text {
      fates.has(it) == any row in rows[..done] { row.0 == it }
    }

    invariant every key, it in ids { fates.get(it) == some(keyed.get(key)) }
    invariant every (it, was) in rows[..done] {
      if fates.get(it) is some(some(found)) { lines.has(found) and reads_as(was, found) }
    }

    key = next_key(edit counts, (line.place_id, plain(line.text)))
    prove not fates.has(id)
    prove if keyed.get(key) is some(found) { lines.has(found) and reads_as(line, found) }
    ids[key] = id
    fates[id] = keyed.get(key)
  }

  (keyed.filter((key, _) => not ids.has(key)).values(), fates)
}

// ## Saving

pub fn carry_out(edit db: State, edit tx: Tx, plan: Plan) {
  add_lines(edit db, edit tx, plan.added)
  meet_fates(edit db, plan.fates)
}

fn add_lines(edit db: State, edit tx: Tx, additions: [Addition]) {
  claim identical(db, State { ..old db, lines: db.lines })
  claim are_added(old db, db, additions)

  for done, added in additions {
    invariant are_added(old db, db, additions[..done])

    db.lines.insert(tx.new_id(), new_line(added))
  }
}

// Each of these has a line of its own making, and nothing else has changed.
spec fn are_added(before: State, after: State, additions: [Addition]) -> Bool {
  (every id: Text {
    after.lines.row(id) == before.lines.row(id)
      or (before.lines.row(id) is none
        and any added in additions { after.lines.row(id) == new_line(added) })
  })
    and every added in additions {
      any id: Text {
        before.lines.row(id) is none and after.lines.row(id) == new_line(added)
      }
    }
}

fn meet_fates(edit db: State, fates: Fates) {
  claim identical(db, State { ..old db, lines: db.lines })
  claim if succeeds {
    every id: Text {
      db.lines.row(id) == fated((old db).lines.row(id), fates.get(id))
    }
  }

  for id, fate in fates {
    invariant every it: Text {
      was = (old db).lines.row(it)
      db.lines.row(it) == if _rest.has(it) { was } else { fated(was, fates.get(it)) }
    }

    line = db.line(id)
    if fate is some(found) {
      db.lines.put(id, Line { ..line, page: found.page, origin: origin_of(found) })
    } else if line.recording is :unrecorded {
      db.lines.remove(id)
    } else {
      db.lines.put(id, Line { ..line, origin: :dropped })
    }
  }
}

spec fn fated(row: Line?, fate: Found??) -> Line? {
  (some(was), some(place)) = (row, fate) else return row
  if place is some(found) {
    return Line { ..was, page: found.page, origin: origin_of(found) }
  }

  if was.recording is :unrecorded { none } else { Line { ..was, origin: :dropped } }
}

fn new_line(added: Addition) -> Line {
  Line {
    chapter: added.chapter,
    page: added.found.page,
    place_id: added.found.place_id,
    text: added.found.text,
    recording: if added.is_on_tape { :guessed } else { :unrecorded },
    origin: origin_of(added.found),
  }
}

fn origin_of(found: Found) -> Origin { :found(found.mention.start, found.mention.end) }

// ## What the claims above mean

spec fn covers(db: State, plan: Plan, chapter: Int, place: (Text, Place)) -> Bool {
  if db.texts.row(chapter) is some(saved) and finding.lines(saved.text, [place]) returns lines {
    every found in lines {
      (any added in plan.added { added.chapter == chapter and added.found == found })
        or any id: Text {
          plan.fates.get(id) == some(some(found)) and db.lines.row(id)?.chapter == chapter
        }
    }
  } else {
    true
  }
}

// Each line that it adds or keeps is one that's found for this name.
spec fn is_sound(db: State, plan: Plan, place: (Text, Place)) -> Bool {
  (every added in plan.added { is_found(db, added.chapter, place, added.found) })
    and every id: Text {
      if plan.fates.get(id) is some(some(found)) {
        db.lines.row(id) is some(line)
          and reads_as(line, found)
          and is_found(db, line.chapter, place, found)
      }
    }
}

spec fn is_found(db: State, chapter: Int, place: (Text, Place), found: Found) -> Bool {
  db.texts.row(chapter) is some(saved)
    and finding.lines(saved.text, [place]) returns lines
    and lines.has(found)
}

// Whether a line is this name's, and in one of these chapters that has a text.
spec fn is_in_texts(db: State, id: Str, place_id: Str, chapters: [Int]) -> Bool {
  db.places.row(place_id) is not none
    and db.lines.row(id) is some(line)
    and line.place_id == place_id
    and chapters.has(line.chapter)
    and db.texts.row(line.chapter) is not none
}

spec fn reads_as(line: Line, found: Found) -> Bool {
  line.place_id == found.place_id
    and (line.text == found.text or plain(line.text) == plain(found.text))
}

pub spec fn is_line_of(line: Line, found: Found) -> Bool {
  reads_as(line, found)
    and line.page == found.page
    and line.origin == :found(found.mention.start, found.mention.end)
}
