// What the server saves, and the rules that it follows. Rows are held in memory, and each change is
// synced to a log on disk before the reply is sent.
import calls
import server/members
import server/private_rows { Private }
import server/saved_state
import server/store
import ../share/pronunciation { Pronunciation }
import ./book { ChapterText, Line, LineIndexes, Place, PlaceIndexes, Title }
import ./book_rules
import ./book_spec
import ./request { InForce, Request, RequestIndexes }
import ./request_rules
import ./roles { Role }

// A form shows the message that follows each `where`.
pub type UserName = Text
  where not it.is_blank() and it.char_count() <= 100, "Enter a name of up to 100 characters."

// Requests are private, since the narrator mustn't see them.
pub type State {
  // By user id. Show these to others, and not email addresses.
  pub user_names: store.Table<Text, UserName> = store.Table(),

  pub title: Title = "Untitled book",
  pub chapters: store.Table<Int, Title> = store.Table(),                               // by number
  pub places: store.Table<Text, Place, store.InMemory, PlaceIndexes> = store.Table(),  // by id
  pub lines: store.Table<Text, Line, store.InMemory, LineIndexes> = store.Table(),     // by id

  // By id.
  pub requests: store.Table<Text, Private<Request>, store.InMemory, RequestIndexes> = store.Table(),

  // By the place's id, so that a name can't have two.
  pub in_force: store.Table<Text, InForce> = store.Table(),

  // By the chapter's number. Only those who edit the book may read these.
  pub texts: store.Table<Int, ChapterText> = store.Table(),
}

pub State is store.Tables

pub const database = saved_state.Database<State>.new()

// Users sign in with an email address that they've shown is theirs. Their session is in a cookie.
pub const store_options: saved_state.Options = saved_state.Options {
  members: members.Options {
    token_transport: :cookie,
    names: :confirmed_emails,
    // So that an admin who leaves can be removed by another.
    top_role: Role.admin.rank(),
  },
}

pub State is saved_state.Stored {
  keeps_members = true
  keeps_jobs = true
  staff_role = Role.admin.rank()  // The lowest rank for an export that takes `Staff`.

  // This runs after every change, whichever mutation or sign-up made it. If a rule is broken,
  // nothing is saved. `proved require` has the prover show that no mutation can break it.
  fn rules(before: State, after: State, edit tx: saved_state.Tx) {
    State {
      user_names,
      title: _,
      chapters: _,
      places: _,
      lines: _,
      requests: _,
      in_force: _,
      texts: _,
    } = after

    role = roles.with_rank(tx.role)

    only_own_name = user_names.all_changes(before.user_names, (id, _, _) => id == tx.user_id)
    kept_names = tx.keeps_rule(
      "only an admin can set someone else's name",
      only_own_name or tx.role >= Role.admin.rank(),
    )
    proved require kept_names

    kept_editors = tx.keeps_rule(
      "only a producer or an admin edits the book",
      book_rules.only_editors_edit(before, after, role),
    )
    proved require kept_editors

    kept_words = tx.keeps_rule(
      "a line keeps its name and its words",
      book_rules.lines_keep_their_words(before, after),
    )
    proved require kept_words

    kept_narrator_only = tx.keeps_rule(
      "only the narrator changes what's on tape",
      book_rules.only_narrator_records(before, after, role),
    )
    proved require kept_narrator_only

    kept_listed_takes = tx.keeps_rule(
      "a line is marked with the pronunciation in force, or as not noted",
      book_rules.takes_follow_the_list(before, after),
    )
    proved require kept_listed_takes

    kept_undo = tx.keeps_rule(
      "an undo goes back to what was on tape",
      book_rules.undo_only_goes_back(before, after),
    )
    proved require kept_undo

    kept_records = tx.keeps_rule(
      "a request is kept, and a closed one never changes",
      request_rules.are_kept(before, after),
    )
    proved require kept_records

    kept_beginnings = tx.keeps_rule(
      "a request goes from a researcher to the author",
      request_rules.begin_with_researcher(before, after, role),
    )
    proved require kept_beginnings

    kept_ownership = tx.keeps_rule(
      "only its researcher edits or withdraws a request",
      request_rules.only_owner_edits(before, after, tx.user_id),
    )
    proved require kept_ownership

    kept_cleared_approvals = tx.keeps_rule(
      "an edit clears a request's approvals",
      request_rules.edits_clear_approvals(before, after),
    )
    proved require kept_cleared_approvals

    kept_order = tx.keeps_rule(
      "the author decides, and then the producer",
      request_rules.are_decided_in_order(before, after, tx.user_id, role),
    )
    proved require kept_order

    kept_independence = tx.keeps_rule(
      "nobody approves their own request, or gives both approvals",
      request_rules.approvers_are_independent(before, after, tx.user_id),
    )
    proved require kept_independence

    kept_only_approved = tx.keeps_rule(
      "only final approval changes what's in force",
      request_rules.only_approval_puts_in_force(before, after),
    )
    proved require kept_only_approved

    kept_always_in_force = tx.keeps_rule(
      "final approval puts a pronunciation in force",
      request_rules.approval_puts_in_force(before, after),
    )
    proved require kept_always_in_force

    kept_harmless_returns = tx.keeps_rule(
      "a return leaves the retakes as they were",
      request_rules.returns_leave_retakes(before, after),
    )
    proved require kept_harmless_returns
  }

  // These are also tested on all the saved rows, when a new release starts.
  fn invariants(before: State, after: State, edit checks: saved_state.Checks) {
    kept_lines = checks.keeps_rule(
      "a line's chapter and name are in the book",
      book_rules.lines_belong(before, after),
    )
    proved require kept_lines

    kept_dropped_lines = checks.keeps_rule(
      "a line that's no longer in the text is on tape",
      book_rules.dropped_lines_are_on_tape(before, after),
    )
    proved require kept_dropped_lines

    kept_used_rows = checks.keeps_rule(
      "a chapter or a name that's in use stays",
      book_rules.used_rows_stay(before, after),
    )
    proved require kept_used_rows

    kept_one_pending = checks.keeps_rule(
      "a name has at most one request pending",
      request_rules.wait_alone(before, after),
    )
    proved require kept_one_pending
  }
}

// ## Reading the book

pub fn State.has_book(self) -> Bool {
  @chapters.size() > 0 or @places.size() > 0 or @lines.size() > 0
}

pub fn State.chapter_title(self, number: Int) -> Title {
  @chapters.get(number) else fail calls.not_found("The book has no chapter {number}.")
}

pub fn State.place(self, id: Str) -> Place {
  @places.get(id) else fail calls.not_found("That name isn't in the book.")
}

// It's 0 if the chapter has no text.
pub fn State.revision_of(self, chapter: Int) -> Int {
  @texts.read(chapter, saved => saved.revision) else 0
}

pub fn State.line(self, id: Str) -> Line {
  @lines.get(id) else fail calls.not_found("That line has been removed from the book.")
}

// Gives a chapter's lines, with their ids, in the order that they're read.
pub fn State.lines_in(self, chapter: Int) -> List<(Text, Line)> {
  claim is_permutation(result, book_spec.in_chapter(self, chapter))

  rows = @lines.all_with_key(it => it.chapter, chapter).to_list()
  proof book_spec.same_rows(rows, book_spec.in_chapter(self, chapter))
  rows.sorted_by(((_, line)) => line.rank())
}

// Gives the places' ids in the order that the book first mentions them.
pub fn State.places_along_route(self) -> List<Text> {
  @places.all().keys().sorted_by(id => {
    first = @lines_about(id).map(line => (line.chapter, Int(line.page))).min()
    first else (Int.max_value(), 0)
  })
}

pub fn State.lines_about(self, place_id: Str) -> List<Line> {
  claim is_permutation(result, book_spec.about(self, place_id))

  rows = @lines.all_with_key(it => it.place, place_id).to_list()
  proof book_spec.same_rows(rows, book_spec.rows_about(self, place_id))
  var lines = List<Line>()
  spec found = rows
  for at, (_, line) in take rows {
    invariant identical(lines, found[..at].map(row => row.1))

    lines.push(line)
  }

  lines
}

pub fn State.remove_lines_about(edit self, place_id: Str) {
  claim identical(self, State { ..old self, lines: @lines })
  claim @lines.count_by(it => it.place, place_id) == 0
  claim every id: Text {
    was = (old self).lines.row(id)
    @lines.row(id) == if was?.place_id == place_id { none } else { was }
  }

  ids = @lines.all_with_key(it => it.place, place_id).keys()
  for done, id in ids {
    invariant every it: Text {
      @lines.row(it) == if ids[..done].has(it) { none } else { (old self).lines.row(it) }
    }

    @lines.remove(id)
  }

  spec left = @lines.rows_with(it => it.place, place_id).keys()
  prove if left.size > 0 { @lines.row(left[0])?.place_id == place_id }
}

pub fn State.pronunciation_of(self, place_id: Str) -> Pronunciation? {
  @in_force.get(place_id)?.pronunciation
}

// ## Requests

pub fn State.has_pending_request(self, place_id: Str) -> Bool {
  @requests.count_by(it => it.pending, place_id) > 0
}

pub fn State.add_request(edit self, id: Str, owner: Str, take request: Request) {
  @requests.insert(id, Private(owner, request))
}

pub fn State.put_request(edit self, id: Str, owner: Str, take request: Request) {
  // The proof that a request which is sent again waits alone starts from this.
  claim if request.stage.is_pending() and not (old self).has_pending_request(request.place_id) {
    @requests.count_by(it => it.pending, request.place_id) == 1
  }

  @requests.put(id, Private(owner, request))
}
