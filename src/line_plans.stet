// Works out how the book's lines have to change to fit its texts, and changes them.
import server/backend { Tx }
import ../share/typography
import ./book { Line, Origin, Place }
import ./finding { Found }
import ./state { State }

pub data Addition { chapter: Int, found: Found, is_on_tape: Bool }

// By a line's id, where it's found again. That's none if it's no longer in the text.
pub type Fates = Map<Text, Found?>

// `chapters` are those whose texts it's about.
pub data Plan { chapters: List<Int> = [], added: List<Addition> = [], fates: Fates = Map() }

pub fn for_text(db: State, chapter: Int, text: Str) -> Plan {
  (new, fates) = pair_up(db.lines_in(chapter), finding.lines(text, db.places.all().to_list()))
  is_on_tape = not db.texts.has(chapter) and has_begun(db, chapter)
  Plan {
    chapters: [chapter],
    added: new.map(found => Addition { chapter, found, is_on_tape }),
    fates,
  }
}

// This is for a name that isn't in the book yet.
pub fn for_place(db: State, place_id: Str, place: Place) -> Plan {
  var plan = Plan {}
  for (chapter, saved) in db.texts.all().to_list() {
    new = finding.lines(saved.text, [(place_id, place)])
    if new.is_empty() { continue }
    is_on_tape = has_begun(db, chapter)
    plan.chapters.push(chapter)
    plan.added += new.map(found => Addition { chapter, found, is_on_tape })
  }

  plan
}

fn has_begun(db: State, chapter: Int) -> Bool {
  db.lines_in(chapter).any(((_, line)) => line.recording is not :unrecorded)
}

// ## Pairing

// A line's name, and its words as they read.
type Wording = (Text, Text)

// This also counts the lines before it that have the same, so that repeats pair up in order.
type Key = (Wording, Int)

fn wording(place_id: Str, text: Str) -> Wording {
  (place_id, typography.plain(text).replace("“", "\"").replace("”", "\""))
}

fn next_key(edit counts: Map<Wording, Int>, words: Wording) -> Key {
  count = counts.get(words) else 0
  counts[words] = count + 1
  (words, count)
}

fn by_key(lines: [Found]) -> Map<Key, Found> {
  var keyed = Map<Key, Found>(), counts = Map<Wording, Int>()
  for found in lines {
    keyed[next_key(edit counts, wording(found.place_id, found.text))] = found
  }

  keyed
}

// Returns the lines that are new, and what becomes of each row.
fn pair_up(rows: [(Text, Line)], lines: [Found]) -> (List<Found>, Fates) {
  keyed = by_key(lines)
  var fates = Fates(), ids = Map<Key, Text>(), counts = Map<Wording, Int>()
  for (id, line) in rows {
    key = next_key(edit counts, wording(line.place_id, line.text))
    ids[key] = id
    fates[id] = keyed.get(key)
  }

  (keyed.filter((key, _) => not ids.has(key)).values(), fates)
}

// ## Saving

pub fn carry_out(edit db: State, edit tx: Tx, plan: Plan) {
  for added in plan.added { db.lines.insert(tx.new_id(), new_line(added)) }
  for id, fate in plan.fates {
    line = db.line(id)
    if fate is some(found) {
      db.lines.put(id, Line { ..line, page: found.page, origin: origin_of(found) })
    } else if line.recording is :unrecorded {
      db.lines.remove(id)
    } else {
      db.lines.put(id, Line { ..line, origin: :dropped })
    }
  }
}

fn new_line(added: Addition) -> Line {
  Line {
    chapter: added.chapter,
    page: added.found.page,
    place_id: added.found.place_id,
    text: added.found.text,
    recording: if added.is_on_tape { :guessed } else { :unrecorded },
    origin: origin_of(added.found),
  }
}

fn origin_of(found: Found) -> Origin { :found(found.mention.start, found.mention.end) }
