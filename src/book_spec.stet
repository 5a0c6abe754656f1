// What the saved rows mean, for the queries' claims to compare with. This reads the tables whole,
// and shares no index or helper with the code that it judges.
import ../share/pronunciation { Pronunciation }
import ./book { Line }
import ./state { State }

pub spec fn in_force_for(db: State, place_id: Str) -> Pronunciation? {
  db.in_force.row(place_id)?.pronunciation
}

// Whether a line is on tape in another way, or in a way that nobody noted.
pub spec fn is_unlike(line: Line, wanted: Pronunciation) -> Bool {
  line.recording != :unrecorded and line.recording != :said(wanted)
}

pub spec fn needs_retake(db: State, line: Line) -> Bool {
  in_force_for(db, line.place_id) is some(wanted) and is_unlike(line, wanted)
}

pub spec fn in_chapter(db: State, number: Int) -> [(Text, Line)] {
  db.lines.entries().filter(row => row.1.chapter == number)
}

pub spec fn is_begun(db: State, number: Int) -> Bool {
  any (_, line) in in_chapter(db, number) { line.recording != :unrecorded }
}

pub spec fn rows_about(db: State, place_id: Str) -> [(Text, Line)] {
  db.lines.entries().filter(row => row.1.place_id == place_id)
}

pub spec fn about(db: State, place_id: Str) -> [Line] { rows_about(db, place_id).map(row => row.1) }

// A walk by an index gives the same rows as a filter of the whole table, each of them once.
pub proof fn same_rows(a: [(Text, Line)], b: [(Text, Line)]) {
  require a.all_distinct(row => row.0) and b.all_distinct(row => row.0)
  require every row in a { b.has(row) }
  require every row in b { a.has(row) }

  claim is_permutation(a, b)

  prove every row in a + b { a.count_of(row) == b.count_of(row) } by {
    counted_once(a, row)
    counted_once(b, row)
  }
}

proof fn counted_once(rows: [(Text, Line)], row: (Text, Line)) {
  require rows.all_distinct(it => it.0)

  claim rows.count_of(row) == Int(rows.has(row))

  if rows.size > 0 { counted_once(rows[..rows.size - 1], row) }
}
