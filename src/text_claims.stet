// What the mutations that find or remove lines promise their callers. Each function here makes just
// that call, and nothing calls it. request_claims.stet says why the claims stand apart.
import calls { Edit, Seen }
import server/backend { Tx, User }
import ../share/typography
import ./book { Place, PlaceKind, PlaceName }
import ./book_spec { is_begun, needs_retake }
import ./booth
import ./chapters { ScriptLine }
import ./finding { Found }
import ./manuscript
import ./plan_spec { is_line_of }
import ./state { State }
import ./texts

pub fn save_text(
  user: User,
  edit db: State,
  edit tx: Tx,
  number: Int,
  text: Text,
  stamp: Seen<Text>,
) {
  claim if succeeds { does_no_harm(old db, db) }
  claim if succeeds { db.texts.row(number)?.text == text }

  // Every line that's found is in the chapter, on its page and in its place.
  claim if succeeds and finding.lines(text, (old db).places.entries()) returns lines {
    has_lines(db, number, lines)
  }

  // Any other line there is on tape, and marked as no longer in the text.
  claim if succeeds and finding.lines(text, (old db).places.entries()) returns lines {
    every id: Text {
      if db.lines.row(id) is some(line) and line.chapter == number {
        (line.origin is :dropped and line.recording != :unrecorded)
          or any found in lines { is_line_of(line, found) }
      }
    }
  }

  // No other chapter's lines change.
  claim if succeeds {
    every id: Text {
      (was, now) = ((old db).lines.row(id), db.lines.row(id))
      was == now or (was else now)?.chapter == number
    }
  }

  // A new line is on tape just if this is the first text of a chapter that has a line on tape.
  claim if succeeds {
    every id: Text {
      if (old db).lines.row(id) is none and db.lines.row(id) is some(line) {
        (line.recording is :guessed)
          == ((old db).texts.row(number) is none and is_begun(old db, number))
      }
    }
  }

  // It goes through only if a fresh preview would have the stamp of the one that was shown.
  claim if succeeds {
    texts.preview(user, old db, number, text).stamp == stamp.value
  }

  texts.save(user, edit db, edit tx, number, text, stamp)
}

pub fn add_place(
  user: User,
  edit db: State,
  edit tx: Tx,
  name: PlaceName,
  kind: PlaceKind,
  stamp: Seen<Text>,
) {
  claim if succeeds { does_no_harm(old db, db) }

  // It only adds lines, for the new name and in chapters with texts. Each is on tape just if its
  // chapter had a line on tape.
  claim if succeeds {
    every id: Text {
      db.lines.row(id) == (old db).lines.row(id)
        or ((old db).lines.row(id) is none
          and db.lines.row(id) is some(line)
          and (old db).places.row(line.place_id) is none
          and db.texts.row(line.chapter) is not none
          and (line.recording is :guessed) == is_begun(old db, line.chapter))
    }
  }

  // Every line that's found for it in a chapter's text is in that chapter.
  claim if succeeds {
    every (place_id, place) in db.places.entries() {
      every number: Int {
        if (old db).places.row(place_id) is none
            and db.chapters.row(number) is not none
            and db.texts.row(number) is some(saved)
            and finding.lines(saved.text, [(place_id, place)]) returns lines {
          has_lines(db, number, lines)
        }
      }
    }
  }

  manuscript.add_place(user, edit db, edit tx, name, kind, stamp)
}

pub fn correct_place(
  user: User,
  edit db: State,
  edit tx: Tx,
  place_id: Text,
  change: Edit<Place>,
  stamp: Seen<Text>,
) -> Place {
  // Only this name and its lines change, and so no pronunciation, request, approval or text does.
  claim if succeeds {
    identical(db, State { ..old db, places: db.places, lines: db.lines })
  }

  claim if succeeds { db.places.differs_only_at((old db).places, place_id) }
  claim if succeeds { does_no_harm(old db, db) }

  // It's saved only over the spelling and the kind that she began from.
  claim if succeeds {
    (old db).places.row(place_id) is some(was)
      and change.over(was) returns typed
      and db.places.row(place_id) is some(now)
      and now.kind == typed.kind
      and now.name
        == if typed.name == was.name { was.name } else { typography.single_spaced(typed.name) }
  }

  // A line changes only if it's this name's, its chapter has a text, and the spelling is new.
  claim if succeeds {
    every id: Text {
      (was, now) = ((old db).lines.row(id), db.lines.row(id))
      was == now
        or ((was else now) is some(line)
          and line.place_id == place_id
          and db.texts.row(line.chapter) is not none
          and db.places.row(place_id)?.name != (old db).places.row(place_id)?.name)
    }
  }

  // Every line that's found for a new spelling in a chapter's text is in that chapter.
  claim if succeeds
      and db.places.row(place_id) is some(place)
      and (old db).places.row(place_id)?.name != place.name {
    every number: Int {
      if db.chapters.row(number) is not none
          and db.texts.row(number) is some(saved)
          and finding.lines(saved.text, [(place_id, place)]) returns lines {
        has_lines(db, number, lines)
      }
    }
  }

  // Any other of its lines there is on tape, and marked as no longer in the text.
  claim if succeeds
      and db.places.row(place_id) is some(place)
      and (old db).places.row(place_id)?.name != place.name {
    every id: Text {
      if db.lines.row(id) is some(line)
          and line.place_id == place_id
          and db.chapters.row(line.chapter) is not none
          and db.texts.row(line.chapter) is some(saved)
          and finding.lines(saved.text, [(place_id, place)]) returns lines {
        (line.origin is :dropped and line.recording != :unrecorded)
          or any found in lines { is_line_of(line, found) }
      }
    }
  }

  manuscript.correct_place(user, edit db, edit tx, place_id, change, stamp)
}

pub fn remove_place(user: User, edit db: State, id: Text, seen: Seen<(Text, Int)>) {
  claim if succeeds { (old db).places.row(id)?.name == seen.value.0 }

  // Just that name's lines go. There are as many as were shown, and none is on tape.
  claim if succeeds { book_spec.about(old db, id).size == seen.value.1 }
  claim if succeeds {
    every line_id: Text {
      if (old db).lines.row(line_id) is some(was) and was.place_id == id {
        was.recording is :unrecorded and db.lines.row(line_id) is none
      } else {
        db.lines.row(line_id) == (old db).lines.row(line_id)
      }
    }
  }

  manuscript.remove_place(user, edit db, id, seen)
}

pub fn confirm_off_tape(user: User, edit db: State, seen: Seen<ScriptLine>) {
  // It removes just the line that was shown, which is still no longer in the text.
  claim if succeeds {
    (old db).lines.row(seen.value.id) is some(was)
      and chapters.shows(old db, seen.value, was)
      and was.origin is :dropped
      and db.lines.row(seen.value.id) is none
      and db.lines.differs_only_at((old db).lines, seen.value.id)
  }

  booth.confirm_off_tape(user, edit db, seen)
}

// ## What the claims above mean

spec fn has_lines(db: State, number: Int, lines: [Found]) -> Bool {
  every found in lines {
    any id: Text {
      db.lines.row(id) is some(line) and line.chapter == number and is_line_of(line, found)
    }
  }
}

// No retake is lost, a line that stays keeps what's on tape and its Undo, one that goes wasn't on
// tape, and a new one can't match any pronunciation.
spec fn does_no_harm(before: State, after: State) -> Bool {
  every id: Text {
    match (before.lines.row(id), after.lines.row(id)) {
      (some(was), some(now)) => (now.recording, now.earlier) == (was.recording, was.earlier)
        and now.chapter == was.chapter
        and needs_retake(after, now) == needs_retake(before, was)
      (some(was), none) => was.recording is :unrecorded
      (none, some(now)) => now.recording is :unrecorded | :guessed and now.earlier is none
      (none, none) => true
    }
  }
}
