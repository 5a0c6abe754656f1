// Proves that the narrator's replies give nothing away, even by a count, an order or a refusal.
// Each proof makes a reply, changes a secret, and makes the reply again. Nothing calls this code.
import calls { CallError, Seen }
import error
import server/backend { User }
import server/private_rows { Private }
import ./access
import ./account { Me }
import ./book { Line, Recording }
import ./book_spec { in_force_for }
import ./booth
import ./chapters { Contents, Script, ScriptLine }
import ./names { Entry }
import ./request { Request }
import ./requests
import ./reviews
import ./revisions
import ./roadside
import ./state { State }

// The queries that a narrator may use, and then those that a narrator might try, to learn from the
// refusal whether a request exists. Add a case for each new one.
pub type Query =
  | me
  | names
  | contents
  | script(number: Int)
  | retakes
  | detail(id: Text)
  | review(id: Text)
  | revision(id: Text)
  | prompt(place_id: Text)

type Reply =
  | me(Me)
  | names(List<Entry>)
  | contents(Contents)
  | script(Script)
  | retakes(List<Script>)
  | detail(requests.Detail)
  | review(reviews.Review)
  | revision(revisions.Revision)
  | prompt(roadside.Prompt)

fn reply_to(user: User, db: State, query: Query) -> Reply {
  match query {
    :me => :me(account.me(user, db))
    :names => :names(names.list(user, db))
    :contents => :contents(chapters.contents(user, db))
    :script(number) => :script(chapters.script(user, db, number))
    :retakes => :retakes(chapters.retakes(user, db))
    :detail(id) => :detail(requests.detail(user, db, id))
    :review(id) => :review(reviews.review(user, db, id))
    :revision(id) => :revision(revisions.begin(user, db, id))
    :prompt(place_id) => :prompt(roadside.prompt(user, db, place_id))
  }
}

type Outcome<T> = replied(T) | refused(CallError) | failed(error.Error)

fn outcome<T>(call: fn() -> T fails CallError | error.Error) -> Outcome<T> {
  reply = call() catch failure {
    match failure {
      CallError(why) => return :refused(why)
      error.Error(why) => return :failed(why)
    }
  }

  :replied(reply)
}

// Adding a request, or changing one in any way, makes no difference to a narrator's queries.
pub fn queries_hide_requests(
  user: User,
  edit db: State,
  query: Query,
  id: Text,
  take other: Private<Request>,
) -> ProofOnly<Bool> fails nothing {
  claim result

  if access.role_of(user) is not :narrator { return proof_only(true) }
  before = outcome(() => reply_to(user, db, query))
  db.requests.put(id, other)
  after = outcome(() => reply_to(user, db, query))
  proof_only(identical(before, after))
}

// Nor does it to the reply when lines are marked.
pub fn marks_hide_requests(
  user: User,
  edit db: State,
  seen: Seen<List<ScriptLine>>,
  answers: booth.Readings,
  id: Text,
  take other: Private<Request>,
) -> ProofOnly<Bool> fails nothing {
  claim result

  var changed = copy db

  // allow(lost-edit): this is the second world, which is only compared.
  changed.requests.put(id, other)
  before = outcome(() => booth.record(user, edit db, seen, answers))
  after = outcome(() => booth.record(user, edit changed, seen, answers))
  proof_only(identical(before, after))
}

// Nor does it to the reply when a mark is undone.
pub fn undos_hide_requests(
  user: User,
  edit db: State,
  seen: Seen<List<ScriptLine>>,
  id: Text,
  take other: Private<Request>,
) -> ProofOnly<Bool> fails nothing {
  claim result

  var changed = copy db

  // allow(lost-edit): this is the second world, which is only compared.
  changed.requests.put(id, other)
  before = outcome(() => booth.undo(user, edit db, seen))
  after = outcome(() => booth.undo(user, edit changed, seen))
  proof_only(identical(before, after))
}

// Nor does it to the reply when a line is taken off the tape.
pub fn removals_hide_requests(
  user: User,
  edit db: State,
  seen: Seen<ScriptLine>,
  id: Text,
  take other: Private<Request>,
) -> ProofOnly<Bool> fails nothing {
  claim result

  var changed = copy db

  // allow(lost-edit): this is the second world, which is only compared.
  changed.requests.put(id, other)
  before = outcome(() => booth.confirm_off_tape(user, edit db, seen))
  after = outcome(() => booth.confirm_off_tape(user, edit changed, seen))
  proof_only(identical(before, after))
}

// A line looks the same however it's on tape, and whatever was there before, as long as that isn't
// the way that's in force.
pub fn line_hides_tape(
  db: State,
  id: Text,
  line: Line,
  recording: Recording,
  earlier: Recording,
) -> ProofOnly<Bool> fails nothing {
  claim result

  other = Line { ..line, recording, earlier: if line.earlier is none { none } else { earlier } }
  before = outcome(() => chapters.script_line(db, id, line))
  after = outcome(() => chapters.script_line(db, id, other))
  proof_only(if is_unapproved(db, line) and is_unapproved(db, other) { identical(before, after) })
}

spec fn is_unapproved(db: State, line: Line) -> Bool {
  match line.recording {
    :unrecorded => false
    :guessed => true
    :said(said) => in_force_for(db, line.place_id) != said
  }
}

// What's on tape makes no difference to an author's review of a request.
pub fn review_hides_cost(
  user: User,
  edit db: State,
  id: Text,
  line_id: Text,
  take other: Line,
) -> ProofOnly<Bool> fails nothing {
  claim result

  if access.role_of(user) is not :author { return proof_only(true) }
  before = outcome(() => reviews.review(user, db, id))
  db.lines.put(line_id, other)
  after = outcome(() => reviews.review(user, db, id))
  proof_only(identical(before, after))
}
