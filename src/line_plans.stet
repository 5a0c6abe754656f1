// Works out how a chapter's lines have to change to fit its text, and changes them.
import server/backend { Tx }
import ../share/typography
import ./book { Line, Origin, Place }
import ./finding { Found }
import ./state { State }

// `kept` and `missing` are the lines that the chapter has now, with their ids.
pub data Plan {
  chapter: Int,
  added: List<Found>,
  are_added_on_tape: Bool,
  kept: List<(Text, Found)> = [],
  missing: List<(Text, Line)> = [],
}

pub fn for_text(db: State, chapter: Int, text: Str) -> Plan {
  found =
    numbered(finding.lines(text, db.places.all().to_list()), it => wording(it.place_id, it.text))
  rows = numbered(db.lines_in(chapter), ((_, line)) => wording(line.place_id, line.text))
  Plan {
    chapter,
    added: found.filter((key, _) => not rows.has(key)).values(),
    are_added_on_tape: not db.texts.has(chapter) and has_begun(db, chapter),
    kept: found.filter_map((key, line) => rows.get(key).map(((id, _)) => (id, line))),
    missing: rows.filter((key, _) => not found.has(key)).values(),
  }
}

// Gives a plan for each chapter whose text mentions a name that isn't in the book yet.
pub fn for_place(db: State, place_id: Str, place: Place) -> List<Plan> {
  plans = db.texts.all().to_list().map(((chapter, saved)) => Plan {
    chapter,
    added: finding.lines(saved.text, [(place_id, place)]),
    are_added_on_tape: has_begun(db, chapter),
  })

  plans.filter(plan => not plan.added.is_empty())
}

// A line's name, and its words as they read.
type Wording = (Text, Text)

fn wording(place_id: Str, text: Str) -> Wording {
  (place_id, typography.plain(text).replace("“", "\"").replace("”", "\""))
}

// Gives each item by its wording and by how many before it had the same, so that repeats pair up in
// order.
fn numbered<T: Copy + Owned>(items: [T], wording_of: fn(T) -> Wording) -> Map<(Wording, Int), T> {
  var by_key = Map<(Wording, Int), T>(), counts = Map<Wording, Int>()
  for item in items {
    words = wording_of(item)
    edit count = counts.get_or_insert(words, 0)
    by_key[(words, count)] = item
    count += 1
  }

  by_key
}

fn has_begun(db: State, chapter: Int) -> Bool {
  db.lines_in(chapter).any(((_, line)) => line.recording is not :unrecorded)
}

pub fn carry_out(edit db: State, edit tx: Tx, plan: Plan) {
  for found in plan.added {
    db.lines.insert(tx.new_id(), Line {
      chapter: plan.chapter,
      page: found.page,
      place_id: found.place_id,
      text: found.text,
      recording: if plan.are_added_on_tape { :guessed } else { :unrecorded },
      origin: origin_of(found),
    })
  }

  for (id, found) in plan.kept {
    db.lines.put(id, Line { ..db.line(id), page: found.page, origin: origin_of(found) })
  }

  for (id, line) in plan.missing {
    if line.recording is :unrecorded {
      db.lines.remove(id)
    } else {
      db.lines.put(id, Line { ..line, origin: :dropped })
    }
  }
}

fn origin_of(found: Found) -> Origin { :found(found.mention.start, found.mention.end) }
