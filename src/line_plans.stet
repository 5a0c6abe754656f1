// Works out how the book's lines have to change to fit its texts. line_saving.stet changes them.
import ./book { Line, Place }
import ./book_spec
import ./finding { Found }
import ./pairing { Fates, pair_up }
import ./plan_spec { adds_in_texts, covers, covers_book, is_in_texts, is_sound, reads_as }
import ./state { State }

pub data Addition { chapter: Int, found: Found, is_on_tape: Bool }

// `chapters` are those whose texts it's about.
pub data Plan { chapters: List<Int> = [], added: List<Addition> = [], fates: Fates = Map() }

pub fn for_text(db: State, chapter: Int, text: Str) -> Plan {
  claim if succeeds {
    every id: Text {
      result.fates.has(id) == (db.lines.row(id)?.chapter == chapter)
    }
  }

  claim if succeeds {
    every added in result.added {
      added.chapter == chapter
        and db.places.row(added.found.place_id) is not none
        and added.is_on_tape == (db.texts.row(chapter) is none and book_spec.is_begun(db, chapter))
    }
  }

  claim if succeeds and finding.lines(text, db.places.entries()) returns lines {
    every found in lines {
      (any added in result.added { added.found == found })
        or any id: Text { result.fates.get(id) == :found_again(found) }
    }
  }

  claim if succeeds and finding.lines(text, db.places.entries()) returns lines {
    (every added in result.added { lines.has(added.found) }) and every id: Text {
      if result.fates.get(id) is some(:found_again(found)) {
        lines.has(found) and db.lines.row(id) is some(line) and reads_as(line, found)
      }
    }
  }

  rows = db.lines_in(chapter)
  proof permutation_distinct(rows, book_spec.in_chapter(db, chapter), row => row.0)
  (new, fates) = pair_up(rows, finding.lines(text, db.places.all().to_list()))
  is_on_tape = not db.texts.has(chapter) and has_begun(db, chapter)
  Plan {
    chapters: [chapter],
    added: new.map(found => Addition { chapter, found, is_on_tape }),
    fates,
  }
}

// A new name has no lines to pair. `place_id` is only passed on to the lines that are found.
pub fn for_new_place(db: State, place_id: Str, place: Place) -> Plan {
  claim if succeeds {
    adds_in_texts(db, result, place_id) and result.fates.is_empty()
  }

  claim if succeeds { covers_book(db, result, (place_id, place)) }
  claim if succeeds { is_sound(db, result, (place_id, place)) }

  var plan = Plan {}
  chapters = db.chapters.all().keys()
  for done, chapter in chapters {
    invariant adds_in_texts(db, plan, place_id) and plan.fates.is_empty()
    invariant every it in chapters[..done] { covers(db, plan, it, (place_id, place)) }
    invariant is_sound(db, plan, (place_id, place))

    saved = db.texts.get(chapter) else continue
    new = finding.lines(saved.text, [(place_id, place)])
    if not new.is_empty() { plan.add_chapter(db, chapter, new) }
  }

  plan
}

// `place` is the name as it's corrected. Only a new spelling has its lines found again.
pub fn for_correction(db: State, place_id: Str, place: Place) -> Plan {
  spec is_respelled = db.places.row(place_id)?.name != place.name
  claim if succeeds { adds_in_texts(db, result, place_id) }
  claim if succeeds and is_respelled { covers_book(db, result, (place_id, place)) }
  claim if succeeds { is_sound(db, result, (place_id, place)) }
  claim if succeeds and not is_respelled { result.added.is_empty() }
  claim if succeeds {
    every id: Text {
      result.fates.has(id)
        == (is_respelled and is_in_texts(db, id, place_id, db.chapters.entries().map(row => row.0)))
    }
  }

  var plan = Plan {}
  if db.place(place_id).name == place.name { return plan }
  chapters = db.chapters.all().keys()
  for done, chapter in chapters {
    invariant adds_in_texts(db, plan, place_id)
    invariant every it in chapters[..done] { covers(db, plan, it, (place_id, place)) }
    invariant every id: Text {
      plan.fates.has(id) == is_in_texts(db, id, place_id, chapters[..done])
    }

    invariant is_sound(db, plan, (place_id, place))

    saved = db.texts.get(chapter) else continue
    rows = rows_to_pair(db, chapter, place_id)
    (new, fates) = pair_up(rows, finding.lines(saved.text, [(place_id, place)]))
    if new.is_empty() and fates.is_empty() { continue }
    plan.add_chapter(db, chapter, new)
    add_fates(edit plan.fates, fates)
  }

  plan
}

// A name's new lines may have been read already, if their chapter has been begun.
fn Plan.add_chapter(edit self, db: State, chapter: Int, new: [Found]) {
  is_on_tape = has_begun(db, chapter)
  @chapters.push(chapter)
  @added += new.map(found => Addition { chapter, found, is_on_tape })
}

// Gives one name's lines in one chapter.
fn rows_to_pair(db: State, chapter: Int, place_id: Str) -> List<(Text, Line)> {
  claim result.all_distinct(row => row.0)
  claim every (id, line) in result { db.lines.row(id) == line }
  claim every id: Text {
    (any row in result { row.0 == id })
      == (db.lines.row(id) is some(line) and line.chapter == chapter and line.place_id == place_id)
  }

  rows = db.lines_in(chapter)
  proof permutation_distinct(rows, book_spec.in_chapter(db, chapter), row => row.0)
  rows.filter(((_, line)) => line.place_id == place_id)
}

fn add_fates(edit fates: Fates, more: Fates) {
  claim every id: Text {
    fates.get(id) == if more.has(id) { more.get(id) } else { (old fates).get(id) }
  }

  for id, fate in more {
    invariant every it: Text {
      fates.get(it)
        == if more.has(it) and not _rest.has(it) { more.get(it) } else { (old fates).get(it) }
    }

    fates[id] = fate
  }
}

fn has_begun(db: State, chapter: Int) -> Bool {
  claim result == book_spec.is_begun(db, chapter)

  db.lines_in(chapter).any(((_, line)) => line.recording is not :unrecorded)
}
