// The book's chapters, and how far the recording has got.
import server/backend { User }
import ./access
import ./book { Line }
import ./state { State }

pub data Summary { key number: Int, title: Text, lines: Int, recorded: Int }
pub data Contents { title: Text, has_book: Bool, chapters: List<Summary> }

pub data ScriptLine { key id: Text, page: Int, text: Text, name: Text, is_recorded: Bool }
pub data Script { summary: Summary, lines: List<ScriptLine> }

export query contents(user: User, db: State) -> Contents {
  access.permit(user, :read_book)
  chapters = db.chapters.all().keys().map(number => summary(db, number))
  Contents { title: db.title, has_book: db.has_book(), chapters }
}

export query script(user: User, db: State, number: Int) -> Script {
  access.permit(user, :read_book)
  lines = db.lines_in(number).map(((id, line)) => script_line(db, id, line))
  Script { summary: summary(db, number), lines }
}

fn summary(db: State, number: Int) -> Summary {
  lines = db.lines_in(number)
  Summary {
    number,
    title: db.chapter_title(number),
    lines: lines.size,
    recorded: lines.count(((_, line)) => line.recording is not :unrecorded),
  }
}

fn script_line(db: State, id: Str, line: Line) -> ScriptLine {
  ScriptLine {
    id,
    page: line.page,
    text: line.text,
    name: db.place(line.place_id).name,
    is_recorded: line.recording is not :unrecorded,
  }
}
