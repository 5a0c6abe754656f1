// A plain model of chapters' texts, written from NOTES.md. It never reads a text: each is built
// from passages whose lines were worked out by hand. text_play.tests compares it with the server.
import ./takes { Progress }

pub const names: List<Text> = ["Cark", "Cark Fell", "Hope", "St. Bride's"]

// Each line is a name's position, and its words if they aren't the whole passage.
pub data Passage { words: Text, lines: List<(Int, Text?)> }

pub const passages: List<Passage> = [
  Passage { words: "It rained on Carkside.", lines: [] },
  Passage { words: "We came to Cark.", lines: [(0, none)] },
  Passage { words: "From Hope we saw CARK FELL!", lines: [(2, none), (0, none), (1, none)] },
  Passage { words: "I hope that Cark is dry (Cark is.)", lines: [(0, none)] },
  Passage { words: "“Is it Hope?” she asked.", lines: [(2, none)] },
  Passage {
    words: "Cark has St. Bride’s at Hope.",
    lines: [(0, "Cark has St."), (3, none), (2, "Bride’s at Hope.")],
  },
]

// A text is a list of passages, each after the page on which it begins.
pub type Draft = List<(Int, Int)>

// `way` counts the name's approvals.
pub type Tape = blank | guess | way(Int)

pub data PlainLine {
  name: Int,
  words: Text,
  page: Int,
  tape: Tape = :blank,
  earlier: Tape? = none,
  is_dropped: Bool = false,
  age: Int = 0,
}

// `lines` are in the order that they're listed.
pub data Chapter { draft: Draft? = none, changes: Int = 0, lines: List<PlainLine> = [] }

pub data Model {
  chapters: List<Chapter> = [Chapter {}, Chapter {}],
  is_in_book: List<Bool> = [true, false, false, false],
  approvals: List<Int> = [0, 0, 0, 0],
  lines_made: Int = 0,
}

pub type Proposal = text(chapter: Int, draft: Draft) | name(Int) | correction(from: Int, to: Int)

// A line's chapter, page, name and words, and whether it's on tape.
pub type Listed = (Int, Int, Text, Text, Bool)

pub data Outcome {
  kept: Int = 0,
  added: List<Listed> = [],
  removed: List<Listed> = [],
  left: List<Listed> = [],
  changes_seen: List<Int> = [],
}

fn as_listed(chapter: Int, line: PlainLine) -> Listed {
  (chapter + 1, line.page, names[line.name], line.words, line.tape is not :blank)
}

pub fn Model.lines_in(self, draft: Draft) -> List<PlainLine> {
  draft.flat_map(((page, at)) => {
    passages[at].lines
      .filter(line => @is_in_book[line.0])
      .map(((name, words)) => PlainLine { name, words: words else passages[at].words, page })
  })
}

// Returns what its preview would show.
pub fn Model.save(edit self, proposal: Proposal) -> Outcome {
  var outcome = Outcome {}
  match proposal {
    :text(chapter, draft) => {
      outcome = @fit(chapter, draft, may_be_read: @chapters[chapter].draft is none)
      outcome.changes_seen = [@chapters[chapter].changes]
      if @chapters[chapter].draft != draft { @chapters[chapter].changes += 1 }
      @chapters[chapter].draft = draft
    }
    :name(name) => {
      @is_in_book[name] = true
      for chapter in 0..@chapters.size {
        draft = copy (@chapters[chapter].draft else continue)
        added = @fit(chapter, draft, may_be_read: true).added
        if not added.is_empty() { outcome.changes_seen.push(@chapters[chapter].changes) }
        outcome.added += added
      }
    }
    :correction(from, to) => outcome = @correct(from, to)
  }

  outcome
}

// A name's position stands for its spelling, so all that it has moves to the new position.
fn Model.correct(edit self, from: Int, to: Int) -> Outcome {
  @is_in_book.swap(from, to)
  @approvals.swap(from, to)
  var outcome = Outcome {}
  for chapter in 0..@chapters.size {
    had = @chapters[chapter].lines.count(line => line.name == from)
    for edit line in @chapters[chapter].lines {
      if line.name == from { line.name = to }
    }

    draft = copy (@chapters[chapter].draft else continue)
    fitted = @fit(chapter, draft, may_be_read: true)
    (removed, left) = (as_before(fitted.removed, from, to), as_before(fitted.left, from, to))
    if had + fitted.added.size > 0 { outcome.changes_seen.push(@chapters[chapter].changes) }
    outcome.kept += had - removed.size - left.size
    outcome.added += fitted.added
    outcome.removed += removed
    outcome.left += left
  }

  outcome
}

// Gives just the corrected name's lines, under its old spelling.
fn as_before(lines: [Listed], from: Int, to: Int) -> List<Listed> {
  lines.filter(it => it.2 == names[to]).map(it => (it.0, it.1, names[from], it.3, it.4))
}

fn Model.fit(edit self, chapter: Int, draft: Draft, may_be_read: Bool) -> Outcome {
  var outcome = Outcome {}, unpaired = copy @chapters[chapter].lines, lines = List<PlainLine>()
  tape: Tape = if may_be_read and unpaired.any(it => it.tape != :blank) { :guess } else { :blank }
  for line in @lines_in(draft) {
    if unpaired.find_where(it => (it.name, it.words) == (line.name, line.words)) is some(at) {
      lines.push(PlainLine { ..unpaired.remove(at), page: line.page, is_dropped: false })
      outcome.kept += 1
    } else {
      @lines_made += 1
      lines.push(PlainLine { ..line, tape, age: @lines_made })
      outcome.added.push(as_listed(chapter, lines[lines.size - 1]))
    }
  }

  left = unpaired.filter(line => line.tape != :blank)
  outcome.removed =
    unpaired.filter(line => line.tape == :blank).map(line => as_listed(chapter, line))
  outcome.left = left.map(line => as_listed(chapter, line))
  dropped = left.map(line => PlainLine { ..line, is_dropped: true })
  @chapters[chapter].lines = lines + dropped.sorted_by(line => (line.page, line.age))
  outcome
}

// These return whether the move is allowed.

pub fn Model.type_line(edit self, chapter: Int, line: PlainLine) -> Bool {
  if @chapters[chapter].draft is not none { return false }
  @lines_made += 1
  @chapters[chapter].lines.push(PlainLine { ..line, age: @lines_made })
  @chapters[chapter].lines.sort_by(it => it.page)
  true
}

pub fn Model.remove_name(edit self, name: Int) -> Bool {
  is_on_tape = @chapters.any(it => it.lines.any(line => line.name == name and line.tape != :blank))
  if is_on_tape or @approvals[name] > 0 { return false }
  for edit chapter in @chapters { chapter.lines.retain(line => line.name != name) }
  @is_in_book[name] = false
  true
}

pub fn Model.mark(edit self, chapter: Int, at: Int) -> Bool {
  line = copy @chapters[chapter].lines[at]
  if @progress(line) is :to_record | :retake and not line.is_dropped {
    tape: Tape = if @approvals[line.name] > 0 { :way(@approvals[line.name]) } else { :guess }
    @chapters[chapter].lines[at] = PlainLine { ..line, tape, earlier: line.tape }
  }

  not line.is_dropped
}

pub fn Model.undo(edit self, chapter: Int, at: Int) -> Bool {
  edit line = @chapters[chapter].lines[at]
  if line.is_dropped { return false }
  line.tape = line.earlier.take() else return false
  true
}

pub fn Model.take_off_tape(edit self, chapter: Int, at: Int) -> Bool {
  if not @chapters[chapter].lines[at].is_dropped { return false }
  _ = @chapters[chapter].lines.remove(at)
  true
}

pub fn Model.progress(self, line: PlainLine) -> Progress {
  if line.tape is :blank { return :to_record }
  if @approvals[line.name] == 0 { return :provisional }
  if line.tape == :way(@approvals[line.name]) { :good } else { :retake }
}
