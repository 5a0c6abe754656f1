// Changes the book's lines as a plan says.
import server/backend { Tx }
import ./book { Line, Origin }
import ./finding { Found }
import ./line_plans { Addition, Plan }
import ./pairing { Fates }
import ./plan_spec { are_added, fated }
import ./state { State }

pub fn carry_out(edit db: State, edit tx: Tx, plan: Plan) {
  add_lines(edit db, edit tx, plan.added)
  meet_fates(edit db, plan.fates)
}

fn add_lines(edit db: State, edit tx: Tx, additions: [Addition]) {
  claim identical(db, State { ..old db, lines: db.lines })
  claim are_added(old db, db, additions)

  for done, added in additions {
    invariant are_added(old db, db, additions[..done])

    db.lines.insert(tx.new_id(), new_line(added))
  }
}

fn meet_fates(edit db: State, fates: Fates) {
  claim identical(db, State { ..old db, lines: db.lines })
  claim if succeeds {
    every id: Text {
      db.lines.row(id) == fated((old db).lines.row(id), fates.get(id))
    }
  }

  for id, fate in fates {
    invariant every it: Text {
      was = (old db).lines.row(it)
      db.lines.row(it) == if _rest.has(it) { was } else { fated(was, fates.get(it)) }
    }

    line = db.line(id)
    if fate is :found_again(found) {
      db.lines.put(id, Line { ..line, page: found.page, origin: origin_of(found) })
    } else if line.recording is :unrecorded {
      db.lines.remove(id)
    } else {
      db.lines.put(id, Line { ..line, origin: :dropped })
    }
  }
}

fn new_line(added: Addition) -> Line {
  Line {
    chapter: added.chapter,
    page: added.found.page,
    place_id: added.found.place_id,
    text: added.found.text,
    recording: if added.is_on_tape { :guessed } else { :unrecorded },
    origin: origin_of(added.found),
  }
}

fn origin_of(found: Found) -> Origin { :found(found.mention.start, found.mention.end) }
