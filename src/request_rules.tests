// These tests break each rule about requests on purpose, which the mutations never do.
import server/saved_state
import ../share/pronunciation
import ./book { Line }
import ./request { InForce, Objection, Proposal, Stage }

const returned: Stage = :returned(Objection { reason: :wrong_stress, note: "" })
const with_producer: Stage = :with_producer("alys")
const approved: Stage = :approved("alys", "priya")

fn proposal(text: Str) -> Proposal {
  Proposal { pronunciation: pronunciation.from_text(text) else panic("well formed"), source: "Tom" }
}

fn put(edit db: State, stage: Stage, text: Str = "KEE-fel", owner: Str = "rhona", id: Str = "1") {
  db.requests.put(id, Private(owner, Request {
    place_id: "keigh",
    proposal: proposal(text),
    stage,
  }))
}

fn put_in_force(edit db: State, text: Str = "KEE-fel", place_id: Str = "keigh") {
  heard = proposal(text).pronunciation
  db.in_force.put(place_id, InForce {
    pronunciation: heard,
    request_id: "1",
    since: Moment.epoch(),
  })
}

fn approve(edit db: State, stage: Stage = approved) {
  put(edit db, stage)
  put_in_force(edit db)
}

// Returns the first rule that a change breaks, or "", when Rhona's request is at `stage`.
fn broken_rule(stage: Stage, user_id: Str, role: Role, make_edit: fn(edit State)) -> Text {
  var before = State {}
  if stage is :approved(_, _) { approve(edit before) } else { put(edit before, stage) }
  var after = copy before, tx = saved_state.fake_tx(user_id, Moment.epoch(), role.rank())
  make_edit(edit after)
  saved_state.run_rules(before, after, edit tx)
  "{tx.broken_rule?.text() else ""}"
}

test "a request is kept, and a closed one never changes" {
  rule = "a request is kept, and a closed one never changes"
  expect broken_rule(:with_author, "rhona", :researcher, db => db.requests.remove("1")) == rule
  expect broken_rule(:with_author, "bo", :researcher, db => put(edit db, :with_author, owner: "bo"))
    == rule
  expect broken_rule(
    each(approved, :withdrawn),
    "rhona",
    :researcher,
    db => put(edit db, :with_author),
  ) == rule
}

test "only a researcher makes a request" (role: Role) {
  broken = broken_rule(:withdrawn, "rhona", role, db => put(edit db, :with_author, id: "2"))
  expect broken
    == if role is :researcher { "" } else { "a request goes from a researcher to the author" }
}

test "only its researcher edits, resends or withdraws a request" {
  (user_id, rule) = each(("rhona", ""), ("bo", "only its researcher edits or withdraws a request"))
  expect broken_rule(
    :with_author,
    user_id,
    :researcher,
    db => put(edit db, :with_author, "kee-FEL"),
  ) == rule
  expect broken_rule(returned, user_id, :researcher, db => put(edit db, :with_author)) == rule
  expect broken_rule(with_producer, user_id, :researcher, db => put(edit db, :withdrawn)) == rule
  expect broken_rule(:withdrawn, user_id, :researcher, db => put(edit db, :with_author, id: "2"))
    == rule
}

test "an edit clears a request's approvals" {
  expect broken_rule(
    with_producer,
    "rhona",
    :researcher,
    db => put(edit db, with_producer, "kee-FEL"),
  ) == "an edit clears a request's approvals"
}

test "the author decides, and then the producer" (role: Role) {
  rule = "the author decides, and then the producer"
  unless_author = if role is :author { "" } else { rule }
  unless_producer = if role is :producer { "" } else { rule }
  expect broken_rule(:with_author, "alys", role, db => put(edit db, with_producer)) == unless_author
  expect broken_rule(:with_author, "alys", role, db => put(edit db, returned)) == unless_author
  expect broken_rule(with_producer, "priya", role, db => approve(edit db)) == unless_producer
  expect broken_rule(with_producer, "priya", role, db => put(edit db, returned)) == unless_producer
  expect broken_rule(:with_author, "priya", role, db => approve(edit db)) == rule
  expect broken_rule(returned, "alys", role, db => put(edit db, with_producer)) == rule
  expect broken_rule(:with_author, "bo", role, db => put(edit db, with_producer)) == rule
}

test "nobody approves their own request, or gives both approvals" {
  rule = "nobody approves their own request, or gives both approvals"
  expect broken_rule(:with_author, "rhona", :author, db => put(edit db, :with_producer("rhona")))
    == rule
  user_id = each("rhona", "alys")
  expect broken_rule(
    with_producer,
    user_id,
    :producer,
    db => approve(edit db, :approved("alys", user_id)),
  ) == rule
}

test "only final approval changes what's in force" {
  rule = "only final approval changes what's in force"
  expect broken_rule(with_producer, "priya", :producer, db => put_in_force(edit db)) == rule
  expect broken_rule(approved, "priya", :producer, db => put_in_force(edit db, "kee-FEL")) == rule
  expect broken_rule(approved, "priya", :producer, db => db.in_force.remove("keigh")) == rule
  (text, place_id) = each(("kee-FEL", "keigh"), ("KEE-fel", "elsewhere"))
  expect rule == broken_rule(with_producer, "priya", :producer, db => {
    approve(edit db)
    put_in_force(edit db, text, place_id)
  })
}

test "final approval puts a pronunciation in force" {
  expect broken_rule(with_producer, "priya", :producer, db => put(edit db, approved))
    == "final approval puts a pronunciation in force"
}

test "a return leaves the retakes as they were" {
  line = Line { chapter: 1, page: 1, place_id: "keigh", text: "Keigh Fell", recording: :guessed }
  expect "a return leaves the retakes as they were"
    == broken_rule(with_producer, "priya", :producer, db => {
      put(edit db, returned)
      db.lines.put("1", line)
    })
}

test "a name has at most one request pending" {
  rule = "a name has at most one request pending"
  (stage, broken) = each(
    (Stage.with_author, rule),
    (with_producer, rule),
    (returned, ""),
    (approved, ""),
    (Stage.withdrawn, ""),
  )
  expect broken_rule(stage, "rhona", :researcher, db => put(edit db, :with_author, id: "2"))
    == broken
}

test "a returned request doesn't come back while another is pending" {
  var before = State {}
  put(edit before, returned)
  put(edit before, with_producer, id: "2")
  var after = copy before
  put(edit after, :with_author)
  expect not wait_alone(before, after)
}
