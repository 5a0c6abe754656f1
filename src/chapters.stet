// The book's chapters: how far the recording has got, and which lines need retakes.
import server/backend { User }
import ../share/pronunciation { Pronunciation }
import ./access
import ./book { Line }
import ./book_spec { in_chapter, in_force_for, needs_retake }
import ./state { State }
import ./takes { Progress }

pub data Summary { key number: Int, title: Text, lines: Int, recorded: Int, retakes: Int }
pub data Contents { title: Text, has_book: Bool, chapters: List<Summary> }

// `say` is the pronunciation in force, which was approved at `since`. What's on tape is left out,
// since it may never have been approved, and the narrator is shown only what has.
pub data ScriptLine {
  key id: Text,
  page: Int,
  text: Text,
  name: Text,
  say: Pronunciation?,
  since: Moment?,
  progress: Progress,
  can_undo: Bool,
  is_dropped: Bool,  // It's on tape, but no longer in the text.
}

// `matched` has each name that a line of the chapter matches for, even if `lines` leaves that out.
pub data Script { summary: Summary, lines: List<ScriptLine>, matched: Set<Text>, has_text: Bool }

export query contents(user: User, db: State) -> Contents {
  claim if succeeds { access.is_entitled(user, :read_book) }
  claim if succeeds {
    result.chapters.map(summary => summary.number) == db.chapters.entries().map(row => row.0)
  }

  claim if succeeds {
    every summary in result.chapters { has_true_counts(db, summary) }
  }

  access.permit(user, :read_book)
  chapters = db.chapters.all().keys().map(number => script_of(db, number).summary)
  Contents { title: db.title, has_book: db.has_book(), chapters }
}

export query script(user: User, db: State, number: Int) -> Script {
  claim if succeeds { access.is_entitled(user, :read_book) }
  claim if succeeds { is_whole_chapter(db, result, number) }

  access.permit(user, :read_book)
  script_of(db, number)
}

// Gives the chapters that need retakes, each with just the lines to record again.
export query retakes(user: User, db: State) -> List<Script> {
  claim if succeeds { access.is_entitled(user, :read_book) }

  // No line that needs a retake is left out, if its chapter is in the book, as an invariant says.
  claim if succeeds {
    every (id, line) in db.lines.entries() {
      if needs_retake(db, line) and db.chapters.row(line.chapter) is not none {
        any listed in result { listed.summary.number == line.chapter and lists(listed, id) }
      }
    }
  }

  // The narrator is never called back for nothing, or told to say anything but what's in force.
  claim if succeeds {
    every listed in result { has_only_retakes(db, listed) and listed.lines.size > 0 }
  }

  // Each chapter comes once, in the book's order.
  claim if succeeds {
    every i in 1..result.size { result[i - 1].summary.number < result[i].summary.number }
  }

  access.permit(user, :read_book)
  scripts = db.chapters.all().keys().map(number => retakes_of(db, number))
  scripts.filter(chapter => not chapter.lines.is_empty())
}

fn retakes_of(db: State, number: Int) -> Script {
  claim if succeeds {
    result.summary.number == number and has_only_retakes(db, result)
  }

  claim if succeeds {
    every (id, line) in in_chapter(db, number) {
      if needs_retake(db, line) { lists(result, id) }
    }
  }

  var chapter = script_of(db, number)
  chapter.lines.retain(line => line.progress is :retake)
  chapter
}

fn script_of(db: State, number: Int) -> Script {
  claim if succeeds { is_whole_chapter(db, result, number) }

  rows = db.lines_in(number)
  lines = rows.map(((id, line)) => script_line(db, id, line))
  proof counts_agree(db, rows, lines)
  summary = Summary {
    number,
    title: db.chapter_title(number),
    lines: lines.size,
    recorded: lines.count(line => line.progress is not :to_record),
    retakes: lines.count(line => line.progress is :retake),
  }

  matched = Set.of(lines.filter(line => line.progress is :good).map(line => line.name))
  Script { summary, lines, matched, has_text: db.texts.has(number) }
}

pub fn script_line(db: State, id: Str, line: Line) -> ScriptLine {
  claim if succeeds { result.id == id and shows(db, result, line) }

  say = db.pronunciation_of(line.place_id)
  ScriptLine {
    id,
    page: line.page,
    text: line.text,
    name: db.place(line.place_id).name,
    say,
    since: db.in_force.get(line.place_id)?.since,
    progress: takes.progress(line.recording, say),
    can_undo: line.earlier is not none and line.origin is not :dropped,
    is_dropped: line.origin is :dropped,
  }
}

// ## What the claims above mean

spec fn is_whole_chapter(db: State, listed: Script, number: Int) -> Bool {
  listed.summary.number == number
    and has_true_counts(db, listed.summary)
    and listed.lines.size == listed.summary.lines
    and listed.lines.count(shown => shown.progress is :retake) == listed.summary.retakes
    and (every (id, _) in in_chapter(db, number) { lists(listed, id) })
    and (every shown in listed.lines { is_true_line(db, shown, number) })
}

spec fn has_only_retakes(db: State, listed: Script) -> Bool {
  has_true_counts(db, listed.summary)
    and listed.lines.size == listed.summary.retakes
    and every shown in listed.lines {
      is_true_line(db, shown, listed.summary.number) and shown.progress is :retake
    }
}

spec fn lists(listed: Script, id: Text) -> Bool {
  any shown in listed.lines { shown.id == id }
}

spec fn has_true_counts(db: State, summary: Summary) -> Bool {
  rows = in_chapter(db, summary.number)
  summary.lines == rows.size
    and summary.recorded == rows.count(row => row.1.recording != :unrecorded)
    and summary.retakes == rows.count(row => needs_retake(db, row.1))
}

spec fn is_true_line(db: State, shown: ScriptLine, chapter: Int) -> Bool {
  db.lines.row(shown.id) is some(line) and line.chapter == chapter and shows(db, shown, line)
}

pub spec fn shows(db: State, shown: ScriptLine, line: Line) -> Bool {
  shown.page == line.page
    and shown.text == line.text
    and shown.is_dropped == (line.origin is :dropped)
    and db.places.row(line.place_id)?.name == shown.name
    and shown.say == in_force_for(db, line.place_id)
    and shown.since == db.in_force.row(line.place_id)?.since
    and (shown.progress is :retake) == needs_retake(db, line)
    and (shown.progress is :to_record) == (line.recording == :unrecorded)
    and (shown.progress is :good) == (shown.say is some(right) and line.recording == :said(right))
}

proof fn counts_agree(db: State, rows: [(Text, Line)], lines: [ScriptLine]) {
  require lines.size == rows.size and every i in 0..rows.size { shows(db, lines[i], rows[i].1) }

  claim lines.count(line => line.progress is not :to_record)
    == rows.count(row => row.1.recording != :unrecorded)
  claim lines.count(line => line.progress is :retake) == rows.count(row => needs_retake(db, row.1))

  if rows.size > 0 {
    counts_agree(db, rows[..rows.size - 1], lines[..rows.size - 1])
  }
}
