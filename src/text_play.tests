// Texts, names and corrections are saved in random orders, among the narrator's work, and often
// from a preview that's out of date. After each move, the server has to agree with
// text_model.tests.
import calls { ExportCall, Seen }
import json { Json }
import random
import server/scenarios
import ./booth { Reading }
import ./chapters { ScriptLine }
import ./main { play }
import ./manuscript
import ./previews { PreviewLine }
import ./text_model { Draft, Listed, Model, Outcome, Proposal, passages }
import ./texts
import ./helpers/pasting { paste_text }
import ./helpers/recording { lines_of }
import ./helpers/respelling { correcting, correction_preview }
import ./helpers/team { Team, refusal }

with scenarios

const names = text_model.names

// A preview that's waiting to be confirmed.
data Pending { proposal: Proposal, shown: Outcome, stamp: Text }

// `happened` has each kind of outcome that the game has met.
data Game {
  crew: Team,
  rng: random.Rng,
  model: Model = Model {},
  pending: Pending? = none,
  happened: Set<Text> = Set(),
}

fn new_game(seed: Int) -> Game {
  crew = team.assemble(has_sample: false)
  for title in ["One", "Two"] { crew.admin.send(Server.manuscript.add_chapter(title)) }
  crew.admin.send(Server.manuscript.add_place(names[0], :hill))
  Game { crew, rng: random.new(seed) }
}

fn written(draft: Draft) -> Text {
  var text = "[p. 1]", last_page = 1
  for at, (page, passage) in draft {
    if page > last_page { text.add("\n[p. {page}]") }
    text.add([" ", "\n", "\n\n"][at % 3] + passages[passage].words)
    last_page = page
  }

  text
}

// ## Previews

fn Game.choose_proposal(edit self) -> Proposal {
  (name, chapter) = (@rng.below(names.size), @rng.below(2))
  if not @model.is_in_book[name] and @rng.below(2) == 0 { return :name(name) }
  from = @rng.below(names.size)
  if not @model.is_in_book[name] and @model.is_in_book[from] { return :correction(from, name) }
  var draft = Draft(), page = 1
  for _ in 0..@rng.below(6) {
    page += @rng.below(2)
    draft.push((page, @rng.below(passages.size)))
  }

  :text(chapter, draft)
}

fn comparable(lines: [PreviewLine]) -> List<Listed> {
  lines.map(line => (line.chapter, line.page, line.name, line.text, line.is_on_tape))
}

fn Game.preview(self, proposal: Proposal) -> Pending {
  got = match proposal {
    :text(chapter, draft) => @crew.producer.send(Server.texts.preview(chapter + 1, written(draft)))
    :name(name) => @crew.producer.send(Server.manuscript.preview_place(names[name], :hill))
    :correction(from, to) => @crew.producer.send(correction_preview(@crew, names[from], names[to]))
  }

  var model = copy @model
  shown = model.save(proposal)
  expect (got.kept, comparable(got.added), comparable(got.removed), comparable(got.left_on_tape))
    == (shown.kept, shown.added, shown.removed, shown.left)
  Pending { proposal, shown, stamp: got.stamp }
}

fn Game.confirm(edit self, pending: Pending) {
  if pending.proposal is :name(name) and @model.is_in_book[name] { return }
  if pending.proposal is :correction(from, to)
      and (@model.is_in_book[to] or not @model.is_in_book[from]) {
    return
  }

  (before, stamp) = (@all_lines(), Seen.of(pending.stamp))
  var model = copy @model
  outcome = model.save(pending.proposal)
  is_current = outcome == pending.shown
  match pending.proposal {
    :text(chapter, draft) =>
      @attempt("text", Server.texts.save(chapter + 1, written(draft), stamp), is_current)
    :name(name) =>
      @attempt("name", Server.manuscript.add_place(names[name], :hill, stamp), is_current)
    :correction(from, to) => {
      call = correcting(@crew, names[from], names[to], pending.stamp)
      @attempt("correction", call, is_current)
      if is_current and not outcome.added.is_empty() { @happened.add("correction added") }
      if is_current and not outcome.removed.is_empty() { @happened.add("correction removed") }
      if is_current and not outcome.left.is_empty() { @happened.add("correction left") }
    }
  }

  if is_current { @model = model }
  after = @all_lines()
  check_no_harm(before, after)
  if before.any(was => was.is_dropped and after.any(it => it.id == was.id and not it.is_dropped)) {
    @happened.add("came back")
  }

  if is_current and pending.proposal is :text(chapter, draft) {
    _ = paste_text(@crew, chapter + 1, written(draft))
    expect @all_lines() == after
  }
}

// This doesn't rely on the model.
fn check_no_harm(before: [ScriptLine], after: [ScriptLine]) {
  for was in before {
    now = after.first_where(line => line.id == was.id)
    expect now?.progress == was.progress or (now is none and was.progress is :to_record)
  }

  expect after.all(line => line.progress is not :good or before.any(was => was.id == line.id))
}

// ## The other moves

fn Game.all_lines(self) -> List<ScriptLine> { lines_of(@crew, 1) + lines_of(@crew, 2) }

fn Game.attempt<T: Owned + Copy + Json>(
  edit self,
  kind: Str,
  call: ExportCall<T>,
  is_allowed: Bool,
) {
  person = if kind is "undo" | "off tape" { copy @crew.narrator } else { copy @crew.producer }
  @happened.add("{kind} {is_allowed}")
  _ = person.send(call) catch error {
    // A 500 would mean that only `State.rules` had stopped it.
    expect not is_allowed and error.status != 500
    return
  }

  expect is_allowed
}

fn Game.change_a_name(edit self, name: Int, chapter: Int) {
  id = @crew.place_id(names[name])
  match @rng.below(5) {
    0 => {
      @model.approvals[name] += 1
      @crew.settle(names[name], "KAR-{"h".repeat(@model.approvals[name])}")
    }
    1 | 2 => {
      count = @all_lines().count(line => line.name == names[name])
      @attempt(
        "remove",
        Server.manuscript.remove_place(id, Seen.of((names[name], count))),
        @model.remove_name(name),
      )
    }
    else => {
      page = 1 + @rng.below(3)
      line = @model.lines_in([(page, @rng.below(passages.size))]).first_where(it => it.name == name)
        else return
      typing = Server.manuscript.add_line(chapter + 1, id, page, line.words)
      @attempt("type", typing, @model.type_line(chapter, line))
    }
  }
}

fn Game.work_on_a_line(edit self, chapter: Int) {
  lines = lines_of(@crew, chapter + 1)
  if lines.is_empty() { return }
  at = @rng.below(lines.size)
  seen: Seen<List<ScriptLine>> = Seen.of([lines[at]])
  match @rng.below(4) {
    0 => @attempt("undo", Server.booth.undo(seen), @model.undo(chapter, at))
    1 => @attempt(
      "off tape",
      Server.booth.confirm_off_tape(Seen.of(lines[at])),
      @model.take_off_tape(chapter, at),
    )
    else => {
      marking = Server.booth.record(seen, Map.of(lines, line => (line.name, Reading.yes)))
      expect refusal(@crew.narrator, marking).is_empty() == @model.mark(chapter, at)
    }
  }
}

fn Game.move(edit self) {
  (name, chapter) = (@rng.below(names.size), @rng.below(2))
  match @rng.below(10) {
    0 => @confirm(@preview(@choose_proposal()))
    1 | 2 => if @pending.take() is some(pending) {
      @confirm(pending)
    } else {
      @pending = @preview(@choose_proposal())
    }
    3..=5 => if @model.is_in_book[name] { @change_a_name(name, chapter) }
    else => @work_on_a_line(chapter)
  }

  for at, expected in @model.chapters {
    expect lines_of(@crew, at + 1)
        .map(it => (it.name, it.text, it.page, it.progress, it.can_undo, it.is_dropped))
      == expected.lines.map(it => {
        can_undo = it.earlier is not none and not it.is_dropped
        (names[it.name], it.words, it.page, @model.progress(it), can_undo, it.is_dropped)
      })
  }
}

test "texts and names that come in any order match the model" (seed: Int) {
  set_time_limit(3m)
  play(() => {
    var game = new_game(seed)
    for _ in 0..80 { game.move() }
  })
}

// Otherwise the test above could pass without ever reaching a case.
test "twenty games match the model, and have each move done and refused" {
  set_time_limit(3m)
  var happened = Set<Text>()
  for seed in 0..20 {
    play(() => {
      var game = new_game(seed)
      for _ in 0..80 { game.move() }
      for kind in game.happened { happened.add(kind) }
    })
  }

  // There are seven kinds of move, a line has to come back to the text, and a correction can do
  // three things to a line.
  expect happened.size == 7 * 2 + 1 + 3
}
