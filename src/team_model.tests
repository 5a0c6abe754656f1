// A plain model of roles, requests, typed lines and their recording, written from NOTES.md. It
// borrows the server's types for its replies, and none of the server's logic. team_play.tests
// compares the two. Texts and corrections are in text_model.tests.
import ../share/pronunciation { Pronunciation }
import ./booth { Reading }
import ./chapters { Script, ScriptLine, Summary }
import ./costs { ChapterCost, Cost, OtherWay }
import ./request { Proposal }
import ./requests { Status }
import ./reviews { Case }
import ./roles { Role }
import ./takes { Progress }

// People, names and requests are known by their positions.
pub const place_names: List<Text> = ["Aughill", "Brigg", "Cark"]
pub const chapter_numbers: List<Int> = [1, 2, 3]

pub type Tape = blank | guess | way(Pronunciation)

pub data PlainLine {
  id: Text,
  chapter: Int,
  page: Int,
  name: Int,
  tape: Tape = :blank,
  earlier: Tape? = none,
}

pub data PlainRequest {
  id: Text,
  owner: Int,
  name: Int,
  proposal: Proposal,
  status: Status = :with_author,
  first_approver: Int? = none,
  edits: Int = 0,
}

pub data Model {
  roles: List<Role>,
  requests: List<PlainRequest> = [],
  lines: List<PlainLine> = [],
  in_force: List<Pronunciation?> = [none, none, none],
  since: List<Moment?> = [none, none, none],
}

pub type Move =
  | submit(name: Int, proposal: Proposal)
  | revise(request: Int, proposal: Proposal)
  | withdraw(request: Int)
  | approve(request: Int)
  | send_back(request: Int)
  // An answer for each name, if it's asked.
  | record(line_ids: List<Text>, answers: List<Reading?>)
  | undo(line_ids: List<Text>)
  | add_line(chapter: Int, page: Int, name: Int)
  | remove_line(line_id: Text)
  | set_role(person: Int, role: Role)

// A move is `stale` if it's refused because its screen was out of date.
pub type Verdict = done | refused | stale

// ## What may be done

// `seen` is how things stood when this person's screen was drawn.
pub fn Model.verdict(self, who: Int, move: Move, seen: Model) -> Verdict {
  role = @roles[who]
  match move {
    :submit(name, proposal) => done_if(
      role is :researcher and not @has_pending(name) and @in_force[name] != proposal.pronunciation
    )
    :revise(at, proposal) => {
      asked = @requests[at]
      if not @may_change(who, at) { return :refused }
      shown = seen.requests[at]
      if (shown.edits, shown.status) != (asked.edits, asked.status) { return :stale }
      done_if(
        @in_force[asked.name] != proposal.pronunciation
          and (is_pending(asked) or not @has_pending(asked.name))
      )
    }
    :withdraw(at) => {
      if not @may_change(who, at) { return :refused }
      done_if_same(seen.requests[at].proposal == @requests[at].proposal)
    }
    :approve(at) => {
      if not @may_approve(who, at) { return :refused }
      done_if_same(seen.case(who, at) == @case(who, at))
    }
    :send_back(at) => {
      if not @may_return(who, at) { return :refused }
      done_if_same(seen.case(who, at) == @case(who, at))
    }
    :record(ids, _) | :undo(ids) => {
      if role is not :narrator or @shown(ids).size < ids.size { return :refused }
      if seen.shown(ids) != @shown(ids) { return :stale }
      :record(_, answers) = move else return done_if(@shown(ids).all(line => line.can_undo))
      done_if(
        @lines.all(
          line => not (ids.has(line.id) and @needs_asking(line) and answers[line.name] is none)
        )
      )
    }
    :add_line(_, _, _) => done_if(role is :producer | :admin)
    :remove_line(id) => done_if(
      role is :producer | :admin and @lines.any(line => line.id == id and line.tape is :blank)
    )
    :set_role(person, _) => done_if(role is :admin and person != who)
  }
}

fn Model.needs_asking(self, line: PlainLine) -> Bool {
  right = @in_force[line.name] else return false
  not @lines.any(
    it => (it.name, it.chapter) == (line.name, line.chapter) and it.tape == :way(right)
  )
}

fn done_if(is_allowed: Bool) -> Verdict {
  if is_allowed { :done } else { :refused }
}

fn done_if_same(is_same: Bool) -> Verdict {
  if is_same { :done } else { :stale }
}

pub fn is_pending(asked: PlainRequest) -> Bool { asked.status is :with_author | :with_producer }

fn Model.has_pending(self, name: Int) -> Bool {
  @requests.any(asked => asked.name == name and is_pending(asked))
}

pub fn Model.may_see(self, who: Int, at: Int) -> Bool {
  @roles[who] is :author | :producer | :admin
    or (@roles[who] is :researcher and @requests[at].owner == who)
}

fn Model.may_change(self, who: Int, at: Int) -> Bool {
  @may_see(who, at)
    and @requests[at].owner == who
    and @requests[at].status is not :approved | :withdrawn
}

pub fn Model.may_return(self, who: Int, at: Int) -> Bool {
  @requests[at].owner != who
    and (@requests[at].status, @roles[who]) is (:with_author, :author) | (:with_producer, :producer)
}

pub fn Model.may_approve(self, who: Int, at: Int) -> Bool {
  @may_return(who, at) and @requests[at].first_approver != who
}

// ## What it does

// `new_id` is what the server called a new request or line, and `now` is when it saved an approval.
pub fn Model.apply(edit self, who: Int, move: Move, new_id: Str, now: Moment?) {
  match move {
    :submit(name, proposal) =>
      @requests.push(PlainRequest { id: new_id, owner: who, name, proposal })
    :revise(at, proposal) => {
      edit asked = @requests[at]
      if is_pending(asked) and asked.proposal == proposal { return }
      if asked.proposal != proposal { asked.edits += 1 }
      asked = PlainRequest { ..asked, proposal, status: :with_author, first_approver: none }
    }
    :withdraw(at) => @requests[at].status = :withdrawn
    :approve(at) => if @requests[at].status is :with_author {
      @requests[at].status = :with_producer
      @requests[at].first_approver = who
    } else {
      @requests[at].status = :approved
      @in_force[@requests[at].name] = @requests[at].proposal.pronunciation
      @since[@requests[at].name] = now
    }
    :send_back(at) => @requests[at].status = :returned
    :record(ids, answers) => for edit line in @lines {
      read_as: Tape = if @in_force[line.name] is some(way) { :way(way) } else { :guess }
      is_due = line.tape is :blank or (read_as is :way(_) and line.tape != read_as)
      if ids.has(line.id) and answers[line.name] == :not_sure {
        line = PlainLine { ..line, tape: :guess, earlier: line.tape }
      } else if ids.has(line.id) and is_due {
        line = PlainLine { ..line, tape: read_as, earlier: line.tape }
      }
    }
    :undo(ids) => for edit line in @lines {
      if ids.has(line.id) and line.earlier is some(tape) {
        line = PlainLine { ..line, tape, earlier: none }
      }
    }
    :add_line(chapter, page, name) => @lines.push(PlainLine { id: new_id, chapter, page, name })
    :remove_line(id) => @lines.retain(line => line.id != id)
    :set_role(person, role) => @roles[person] = role
  }
}

// ## What's shown

pub fn title_of(chapter: Int) -> Text { "Day {chapter}" }
pub fn sentence_about(name: Int) -> Text { "We came to {place_names[name]}." }

fn Model.script_line(self, line: PlainLine) -> ScriptLine {
  say = @in_force[line.name]
  progress: Progress = match (line.tape, say) {
    (:blank, _) => :to_record
    (_, none) => :provisional
    (:way(said), some(right)) if said == right => :good
    else => :retake
  }

  ScriptLine {
    id: line.id,
    page: line.page,
    text: sentence_about(line.name),
    name: place_names[line.name],
    say,
    since: @since[line.name],
    progress,
    can_undo: line.earlier is not none,
    is_dropped: false,
  }
}

// Leaves out a line that has been removed.
pub fn Model.shown(self, ids: [Text]) -> List<ScriptLine> {
  ids.flat_map(id => @lines.filter(line => line.id == id)).map(line => @script_line(line))
}

pub fn Model.script(self, number: Int) -> Script {
  lines = @lines
    .filter(line => line.chapter == number)
    .sorted_by(line => line.page)
    .map(line => @script_line(line))
  summary = Summary {
    number,
    title: title_of(number),
    lines: lines.size,
    recorded: lines.size - lines.count(line => line.progress is :to_record),
    retakes: lines.count(line => line.progress is :retake),
  }

  matched = lines.filter_map(line => if line.progress is :good { some(line.name) } else { none })
  Script { summary, lines, matched: Set.of(matched), has_text: false }
}

pub fn Model.case(self, who: Int, at: Int) -> Case {
  asked = @requests[at]
  (wanted, in_force) = (asked.proposal.pronunciation, @in_force[asked.name])
  matters = is_pending(asked) or (asked.status is :approved and in_force == wanted)
  cost = if matters and @roles[who] is :producer | :admin {
    @cost(asked.name, wanted)
  } else {
    none
  }

  Case {
    id: asked.id,
    name: place_names[asked.name],
    kind: :hill,
    proposal: asked.proposal,
    status: asked.status,
    in_force,
    cost,
  }
}

pub fn Model.cost(self, name: Int, wanted: Pronunciation) -> Cost {
  lines = @lines.filter(line => line.name == name)
  wrong = lines.filter(line => line.tape != :blank and line.tape != :way(wanted))
  chapters = chapter_numbers.map(number => ChapterCost {
    number,
    title: title_of(number),
    lines: wrong.count(line => line.chapter == number),
  })

  var other_ways = List<OtherWay>()
  for line in wrong {
    said: Pronunciation? = if line.tape is :way(way) { way } else { none }
    counted = OtherWay { said, lines: wrong.count(other => other.tape == line.tape) }
    if not other_ways.has(counted) { other_ways.push(counted) }
  }

  Cost {
    retakes: wrong.size,
    good: lines.count(line => line.tape == :way(wanted)),
    to_record: lines.count(line => line.tape is :blank),
    chapters: chapters.filter(chapter => chapter.lines > 0),
    other_ways,
  }
}
