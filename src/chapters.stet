// The book's chapters: how far the recording has got, and which lines need retakes.
import server/backend { User }
import ../share/pronunciation { Pronunciation }
import ./access
import ./book { Line }
import ./state { State }
import ./takes { Progress }

pub data Summary { key number: Int, title: Text, lines: Int, recorded: Int, retakes: Int }
pub data Contents { title: Text, has_book: Bool, chapters: List<Summary> }

// `say` is the pronunciation in force. What's on tape is left out, since it may never have been
// approved, and the narrator is shown only what has.
pub data ScriptLine {
  key id: Text,
  page: Int,
  text: Text,
  name: Text,
  say: Pronunciation?,
  progress: Progress,
  can_undo: Bool,
}

pub data Script { summary: Summary, lines: List<ScriptLine> }

export query contents(user: User, db: State) -> Contents {
  claim if succeeds { access.is_entitled(user, :read_book) }

  access.permit(user, :read_book)
  chapters = db.chapters.all().keys().map(number => script_of(db, number).summary)
  Contents { title: db.title, has_book: db.has_book(), chapters }
}

export query script(user: User, db: State, number: Int) -> Script {
  claim if succeeds { access.is_entitled(user, :read_book) }

  access.permit(user, :read_book)
  script_of(db, number)
}

// Gives the chapters that need retakes, each with just the lines to record again.
export query retakes(user: User, db: State) -> List<Script> {
  claim if succeeds { access.is_entitled(user, :read_book) }

  access.permit(user, :read_book)
  var scripts = db.chapters.all().keys().map(number => script_of(db, number))
  for edit chapter in scripts { chapter.lines.retain(line => line.progress is :retake) }
  scripts.filter(chapter => not chapter.lines.is_empty())
}

fn script_of(db: State, number: Int) -> Script {
  lines = db.lines_in(number).map(((id, line)) => script_line(db, id, line))
  summary = Summary {
    number,
    title: db.chapter_title(number),
    lines: lines.size,
    recorded: lines.count(line => line.progress is not :to_record),
    retakes: lines.count(line => line.progress is :retake),
  }

  Script { summary, lines }
}

pub fn script_line(db: State, id: Str, line: Line) -> ScriptLine {
  say = db.pronunciation_of(line.place_id)
  ScriptLine {
    id,
    page: line.page,
    text: line.text,
    name: db.place(line.place_id).name,
    say,
    progress: takes.progress(line.recording, say),
    can_undo: line.earlier is not none,
  }
}
