// What a plan means, for the claims on planning, pairing and saving lines. It shares no helper with
// that code, apart from finding a text's lines and telling which words read the same.
import ../share/typography { plain }
import ./book { Line, Place }
import ./book_spec { is_begun }
import ./finding { Found }
import ./line_plans { Addition, Plan }
import ./pairing { Fate }
import ./state { State }

// ## Planning

// Each line that it adds is this name's, in a chapter with a text. It's on tape just if that
// chapter has a line on tape.
pub spec fn adds_in_texts(db: State, plan: Plan, place_id: Str) -> Bool {
  every added in plan.added {
    db.chapters.row(added.chapter) is not none
      and db.texts.row(added.chapter) is not none
      and added.found.place_id == place_id
      and added.is_on_tape == is_begun(db, added.chapter)
  }
}

pub spec fn covers_book(db: State, plan: Plan, place: (Text, Place)) -> Bool {
  every chapter: Int {
    if db.chapters.row(chapter) is not none { covers(db, plan, chapter, place) }
  }
}

// Each line that's found for this name in this chapter is added or kept.
pub spec fn covers(db: State, plan: Plan, chapter: Int, place: (Text, Place)) -> Bool {
  if db.texts.row(chapter) is some(saved) and finding.lines(saved.text, [place]) returns lines {
    every found in lines {
      (any added in plan.added { added.chapter == chapter and added.found == found })
        or any id: Text {
          plan.fates.get(id) == :found_again(found) and db.lines.row(id)?.chapter == chapter
        }
    }
  } else {
    true
  }
}

// Each line that it adds or keeps is one that's found for this name.
pub spec fn is_sound(db: State, plan: Plan, place: (Text, Place)) -> Bool {
  (every added in plan.added { is_found(db, added.chapter, place, added.found) })
    and every id: Text {
      if plan.fates.get(id) is some(:found_again(found)) {
        db.lines.row(id) is some(line)
          and reads_as(line, found)
          and is_found(db, line.chapter, place, found)
      }
    }
}

spec fn is_found(db: State, chapter: Int, place: (Text, Place), found: Found) -> Bool {
  db.texts.row(chapter) is some(saved)
    and finding.lines(saved.text, [place]) returns lines
    and lines.has(found)
}

// Whether a line is this name's, and in one of these chapters that has a text.
pub spec fn is_in_texts(db: State, id: Str, place_id: Str, chapters: [Int]) -> Bool {
  db.lines.row(id) is some(line)
    and line.place_id == place_id
    and chapters.has(line.chapter)
    and db.texts.row(line.chapter) is not none
}

pub spec fn reads_as(line: Line, found: Found) -> Bool {
  line.place_id == found.place_id
    and (line.text == found.text or plain(line.text) == plain(found.text))
}

pub spec fn is_line_of(line: Line, found: Found) -> Bool {
  reads_as(line, found)
    and line.page == found.page
    and line.origin == :found(found.mention.start, found.mention.end)
}

// ## Saving

// Each of these has a line of its own making, and nothing else has changed.
pub spec fn are_added(before: State, after: State, additions: [Addition]) -> Bool {
  (every id: Text {
    after.lines.row(id) == before.lines.row(id)
      or (before.lines.row(id) is none
        and any added in additions { after.lines.row(id) == line_for(added) })
  })
    and every added in additions {
      any id: Text {
        before.lines.row(id) is none and after.lines.row(id) == line_for(added)
      }
    }
}

spec fn line_for(added: Addition) -> Line {
  Addition { chapter, found, is_on_tape } = added
  Line {
    chapter,
    page: found.page,
    place_id: found.place_id,
    text: found.text,
    recording: if is_on_tape { :guessed } else { :unrecorded },
    origin: :found(found.mention.start, found.mention.end),
  }
}

// Gives a row as its fate leaves it. `fate` is none if the plan isn't about that row.
pub spec fn fated(row: Line?, fate: Fate?) -> Line? {
  was = try row
  match fate {
    none => was
    some(:found_again(found)) => Line {
      ..was,
      page: found.page,
      origin: :found(found.mention.start, found.mention.end),
    }
    some(:missing) => if was.recording is :unrecorded {
      none
    } else {
      Line { ..was, origin: :dropped }
    }
  }
}
