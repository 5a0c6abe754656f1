// A team of nine makes random moves on a small book, some of them out of turn or from a screen
// that's out of date. After each, the server has to agree with the model in team_model.tests.
import calls { Seen }
import random
import server/scenarios { TestClient }
import ../share/pronunciation { Pronunciation }
import ./booth { Reading }
import ./chapters
import ./main { play }
import ./manuscript
import ./names
import ./people
import ./request { Proposal }
import ./requests
import ./reviews
import ./revisions
import ./roadside { Answers }
import ./roles { Role }
import ./team_model { Model, Move, Verdict, chapter_numbers, is_pending, place_names }
import ./helpers/accounts { invited, signed_in }
import ./helpers/team { as_returned }

with scenarios

const usual_roles: List<Role> = [
  :admin, :researcher, :researcher, :author, :author, :producer, :producer, :narrator, :narrator,
]

const max_lines = 12  // Reading every screen after every move is what takes the time.

// The first two differ only in their stress.
const ways: List<Pronunciation> = [
  Pronunciation { syllables: ["af", "il"], stress: 0 },
  Pronunciation { syllables: ["af", "il"], stress: 1 },
  Pronunciation { syllables: ["oh"], stress: 0 },
]

const replies: List<Reading?> = [none, :yes, :yes, :not_sure]

// The first person is the admin, whose role never changes.
data Studio { people: List<TestClient>, person_ids: List<Text>, place_ids: List<Text> }

fn open_studio() -> Studio {
  admin = signed_in("admin")
  for number in chapter_numbers {
    admin.send(Server.manuscript.add_chapter(team_model.title_of(number)))
  }

  for name in place_names { admin.send(Server.manuscript.add_place(name, :hill)) }
  var studio = Studio {
    people: [copy admin],
    person_ids: [admin.send(Server.people.list())[0].id],
    place_ids: admin.send(Server.names.list()).map(entry => copy entry.id),
  }

  for who in 1..usual_roles.size {
    (client, id) = invited("person{who}", usual_roles[who])
    studio.people.push(client)
    studio.person_ids.push(id)
  }

  studio
}

// ## Choosing a move

fn pick<T: Copy + Owned>(edit rng: random.Rng, choices: [T]) -> T {
  choices[rng.below(choices.size)]
}

// Chooses a move from what a screen shows, most often about a request that's still open. `roll`,
// from 0 to 99, says which kind.
fn choose_move(edit rng: random.Rng, seen: Model, roll: Int) -> Move {
  proposal = Proposal {
    pronunciation: pick(edit rng, ways),
    source: if rng.below(4) == 0 { "Gwen" } else { "Tom" },
  }

  name = rng.below(place_names.size)
  every_request = List.filled_by(seen.requests.size, at => at)
  open = every_request.filter(
    at => is_pending(seen.requests[at])
      or (seen.requests[at].status is :returned and rng.below(3) == 0)
  )
  requests = if open.is_empty() or rng.below(10) == 0 { every_request } else { open }

  if roll < 58 {
    if roll < 10 or requests.is_empty() { return :submit(name, proposal) }
    at = pick(edit rng, requests)
    return match roll {
      10..=21 => :revise(at, proposal)
      22..=26 => :withdraw(at)
      27..=32 => :send_back(at)
      else => :approve(at)
    }
  }

  if roll < 63 {
    person = 1 + rng.below(usual_roles.size - 1)
    return :set_role(
      person,
      if rng.below(2) == 0 { usual_roles[person] } else { pick(edit rng, Role.all) },
    )
  }

  if seen.lines.size < 4 or (roll < 69 and seen.lines.size < max_lines) {
    return :add_line(pick(edit rng, chapter_numbers), 1 + rng.below(3), name)
  }

  // The same line may come twice.
  ids = List.filled_by(1 + rng.below(2), _ => copy pick(edit rng, seen.lines).id)
  match roll {
    63..=73 => :remove_line(ids[0])
    74..=82 => :undo(ids)
    else => :record(ids, List.filled_by(place_names.size, _ => pick(edit rng, replies)))
  }
}

// It's usually someone whose screen offered the move.
fn choose_person(edit rng: random.Rng, seen: Model, move: Move) -> Int {
  everyone = List.filled_by(usual_roles.size, who => who)
  offered = everyone.filter(who => seen.verdict(who, move, seen) is :done)
  pick(edit rng, if offered.is_empty() or rng.below(6) == 0 { everyone } else { offered })
}

// Returns who makes which move, and how many moves ago their screen was drawn. An old screen is
// seldom out of date in a way that matters, so this sometimes looks for one that is.
fn choose_turn(edit rng: random.Rng, history: [Model]) -> (Int, Move, Int) {
  roll = rng.below(100)
  var tries_left = if rng.below(3) == 0 { 30 } else { 0 }
  is_late = tries_left > 0 or rng.below(5) == 0
  loop {
    age = if is_late { rng.below(min(history.size, 20)) } else { 0 }
    seen = history[history.size - 1 - age]
    move = choose_move(edit rng, seen, roll)
    who = choose_person(edit rng, seen, move)
    if tries_left == 0 or history[history.size - 1].verdict(who, move, seen) is :stale {
      return (who, move, age)
    }

    tries_left -= 1
  }
}

// ## Making it

fn answers_of(proposal: Proposal) -> Answers {
  heard = proposal.pronunciation
  Answers { sounds: heard.syllables.join(" "), stress: heard.stress, source: proposal.source }
}

// Sends what a page that showed `seen` would. Returns the id of a new request or line, or "".
fn Studio.send(self, who: Int, move: Move, seen: Model, now: Model) -> Text {
  person = @people[who]
  match move {
    :submit(name, proposal) =>
      return person.send(Server.roadside.submit(@place_ids[name], answers_of(proposal)))
    :revise(at, proposal) => {
      (id, version) = (seen.requests[at].id, Seen.of(seen.requests[at].edits))
      response: revisions.Response = match seen.requests[at].status {
        :with_producer => :author_approved
        :returned => as_returned
        else => :awaited
      }

      person.send(Server.revisions.save(id, Seen.of(response), version, answers_of(proposal)))
    }
    :withdraw(at) => person.send(
      Server.revisions.withdraw(seen.requests[at].id, Seen.of(seen.requests[at].proposal))
    )
    :approve(at) => person.send(Server.reviews.approve(Seen.of(seen.case(who, at))))
    :send_back(at) =>
      person.send(Server.reviews.send_back(Seen.of(seen.case(who, at)), :second_opinion, ""))
    :record(ids, by_name) => {
      var given = booth.Readings()
      for name, reply in by_name {
        if reply is some(answer) { given[place_names[name]] = answer }
      }

      _ = person.send(Server.booth.record(Seen.of(seen.shown(ids)), given))
    }
    :undo(ids) => person.send(Server.booth.undo(Seen.of(seen.shown(ids))))
    :add_line(chapter, page, name) => {
      person.send(
        Server.manuscript.add_line(chapter, @place_ids[name], page, team_model.sentence_about(name))
      )
      lines = person.send(Server.chapters.script(chapter)).lines
      added = lines.first_where(line => now.lines.all(known => known.id != line.id))
      return added?.id else panic("the new line isn't in its chapter")
    }
    :remove_line(id) => person.send(Server.manuscript.remove_line(id))
    :set_role(other, role) => person.send(Server.people.set_role(@person_ids[other], role))
  }

  ""
}

fn Studio.make(self, who: Int, move: Move, seen: Model, now: Model) -> (Verdict, Text) {
  new_id = @send(who, move, seen, now) catch error {
    if error.code == "changed_elsewhere" { return (:stale, "") }

    // A 500 would mean that only `State.rules` had stopped it.
    expect error.kind is :forbidden | :invalid | :not_found
    return (:refused, "")
  }

  (:done, new_id)
}

// When an approval was saved, by its request's history.
fn Studio.time_of(self, move: Move, model: Model) -> Moment? {
  :approve(at) = move else return none
  @people[0].send(Server.requests.detail(model.requests[at].id)).history.last()?.at
}

// ## Comparing the screens

fn Studio.check_book(self, who: Int, model: Model) {
  person = @people[who]
  if model.roles[who] is :waiting {
    expect person.send(Server.chapters.retakes()) fails e and e.kind is :forbidden
    return
  }

  var scripts = chapter_numbers.map(number => model.script(number))
  expect chapter_numbers.map(number => person.send(Server.chapters.script(number))) == scripts
  expect person.send(Server.chapters.contents()).chapters == scripts.map(script => script.summary)
  for edit script in scripts { script.lines.retain(line => line.progress is :retake) }
  expect person.send(Server.chapters.retakes()) == scripts.filter(script => script.lines.size > 0)

  entries = person.send(Server.names.list())
  expect entries.map(entry => entry.say) == model.in_force
  for name, entry in entries {
    expect entry.retakes
      == scripts.sum(script => script.lines.count(line => line.name == place_names[name]))
    expect entry.chapters == chapter_numbers.filter(
      number => model.lines.any(line => line.name == name and line.chapter == number)
    )
  }
}

fn Studio.check_requests(self, who: Int, model: Model) {
  person = @people[who]
  if model.roles[who] is :waiting | :narrator {
    expect person.send(Server.requests.list()) fails e and e.kind is :forbidden
    return
  }

  visible = List.filled_by(model.requests.size, at => at).filter(at => model.may_see(who, at))
  listed = person.send(Server.requests.list()).sorted_by(it => it.id)
  expect listed.map(it => (it.id, it.proposal, it.status))
    == visible.map(at => model.requests[at]).map(it => (it.id, it.proposal, it.status))

  turns = visible.map(
    at => model.may_approve(who, at)
      or (model.requests[at].status is :returned and model.requests[at].owner == who)
  )
  expect listed.map(it => it.is_your_turn) == turns
  expect person.send(Server.requests.waiting_count()) == turns.count(is_turn => is_turn)

  for at in visible {
    if not is_pending(model.requests[at]) and at < model.requests.size - 3 { continue }
    review = person.send(Server.reviews.review(model.requests[at].id))
    expect review.case == model.case(who, at)
    expect (review.may_approve, review.may_return)
      == (model.may_approve(who, at), model.may_return(who, at))
  }
}

// ## The tests

// Ten kinds of move are each done and refused, six can be stale, and there are two kinds of retake.
// A narrator's mark can also be refused for lack of an answer.
const kinds_of_outcome = 10 * 2 + 6 + 2 + 1

// Returns each kind of outcome that it met, such as "approve stale". It stops once it has met them
// all.
fn play_moves(seed: Int, max_moves: Int) -> Set<Text> {
  studio = open_studio()
  var rng = random.new(seed), happened = Set<Text>()
  var history: List<Model> = [Model { roles: usual_roles }]
  for _ in 0..max_moves {
    var model = copy history[history.size - 1]
    (who, move, age) = choose_turn(edit rng, history)
    seen = history[history.size - 1 - age]
    (verdict, new_id) = studio.make(who, move, seen, model)
    expect (who, move, verdict) == (who, move, model.verdict(who, move, seen))
    if verdict is :done { model.apply(who, move, new_id, studio.time_of(move, model)) }
    for viewer in [0, rng.below(usual_roles.size)] {
      studio.check_book(viewer, model)
      studio.check_requests(viewer, model)
    }

    happened.add("{kind_of(move)} {verdict.name}")
    if move is :record(ids, _) and verdict is :refused and model.roles[who] is :narrator {
      if model.shown(ids).size == ids.size { happened.add("record unanswered") }
    }

    for line in model.lines {
      if model.shown([line.id])[0].progress is :retake {
        happened.add(if line.tape is :guess { "retake of a guess" } else { "retake of a way" })
      }
    }

    history.push(model)
    if happened.size == kinds_of_outcome { break }
  }

  happened
}

table kind_of(move: Move) -> Str {
  :submit(_, _)      => "submit"
  :revise(_, _)      => "revise"
  :withdraw(_)       => "withdraw"
  :approve(_)        => "approve"
  :send_back(_)      => "send_back"
  :record(_, _)      => "record"
  :undo(_)           => "undo"
  :add_line(_, _, _) => "add_line"
  :remove_line(_)    => "remove_line"
  :set_role(_, _)    => "set_role"
}

test "a team's moves match the model" (seed: Int) {
  set_time_limit(5m)
  play(() => { _ = play_moves(seed, 100) })
}

// Otherwise the test above could pass without ever reaching a case.
test "a long game matches the model, and has every move done, refused and out of date" {
  set_time_limit(5m)
  play(() => { expect play_moves(1, 3_000).size == kinds_of_outcome })
}
