// Who may see and do what. Queries and mutations ask these functions, and don't test the user
// themselves.
import calls
import server/backend { User }
import server/private_rows { Private }
import ./request { Request, Stage }
import ./roles { Role }
import ./state { State }

pub table Action | refusal: Str {
  read_book      | "You've joined. An admin now has to give you a role."
  see_requests   | "Requests are only for the researcher, the author and the producer."
  see_costs      | "Only the producer sees what a request would cost."
  make_requests  | "Only a researcher can make a request."
  record         | "Only the narrator can say what's been recorded."
  edit_book      | "Only a producer or an admin can edit the book."
  load_sample    | "Only an admin can load the sample book."
  manage_people  | "Only an admin can manage people."
}

// The first row that matches wins.
table may(role: Role, action: Action) -> Bool {
  :waiting            | _                              => false
  _                   | :read_book                     => true
  :narrator           | :see_requests                  => false
  _                   | :see_requests                  => true
  :researcher         | :make_requests                 => true
  :producer or :admin | :see_costs or :edit_book       => true
  :narrator           | :record                        => true
  :admin              | :load_sample or :manage_people => true
  _                   | _                              => false
}

// This is the table in NOTES.md, read by action. It names each role that may, so a role that's
// added later gets nothing by accident.
spec fn notes_allow(role: Role, action: Action) -> Bool {
  match action {
    :read_book => role is :narrator | :researcher | :author | :producer | :admin
    :see_requests => role is :researcher | :author | :producer | :admin
    :see_costs | :edit_book => role is :producer | :admin
    :make_requests => role is :researcher
    :record => role is :narrator
    :load_sample | :manage_people => role is :admin
  }
}

claim every role: Role {
  every action: Action { may(role, action) == notes_allow(role, action) }
}

// A stranger who joins gets nothing, the narrator sees no request, and the author sees no cost.
claim every action: Action { not may(:waiting, action) }
claim not may(:narrator, :see_requests) and not may(:author, :see_costs)

pub fn role_of(user: User) -> Role { roles.with_rank(user.role) }

pub spec fn is_entitled(user: User, action: Action) -> Bool { notes_allow(role_of(user), action) }

// The page draws its links and buttons from this, so it offers only what the server would allow.
pub fn allowed(user: User) -> List<Action> {
  claim every action: Action { result.has(action) == is_entitled(user, action) }

  Action.all.filter(action => may(role_of(user), action))
}

pub fn permit(user: User, action: Action) {
  claim succeeds == is_entitled(user, action)

  if not may(role_of(user), action) { fail calls.forbidden(action.refusal) }
}

// ## Requests

// A request that the user may see.
pub data Opened { id: Text, owner: Text, request: Request }

// Returns none if the user may not see this request. No query can look inside one in any other way.
pub fn open_request(user: User, id: Str, stored: Private<Request>) -> Opened? {
  // Above all, a narrator never can, even one who made the request in an earlier role.
  claim (result is not none)
    == (role_of(user) is :author | :producer | :admin
      or (role_of(user) is :researcher and stored.owner == user.id))

  reader_id = match role_of(user) {
    :waiting | :narrator => return none
    :researcher => user.id
    :author | :producer | :admin => stored.owner
  }

  Opened { id, owner: stored.owner, request: try stored.read(private_rows.read_as(reader_id)) }
}

pub fn request(db: State, user: User, id: Str) -> Opened {
  permit(user, :see_requests)
  if db.requests.get(id) is some(stored) and open_request(user, id, stored) is some(opened) {
    return opened
  }

  fail calls.not_found("There's no such request.")
}

// Gives all that the user may see, oldest first.
pub fn requests(db: State, user: User) -> List<Opened> {
  db.requests.all().to_list().filter_map(((id, stored)) => open_request(user, id, stored))
}

pub fn own_requests(db: State, user: User) -> List<Opened> {
  requests(db, user).filter(opened => opened.owner == user.id)
}

// Returns why the user may not edit or withdraw this request, or none if they may.
pub fn change_refusal(user: User, opened: Opened) -> Text? {
  if opened.owner != user.id { return "Only whoever made a request can change it." }
  if opened.request.stage.is_closed() { return whereabouts(opened.request.stage) }
  none
}

pub fn request_to_change(db: State, user: User, id: Str) -> Opened {
  opened = request(db, user, id)
  if change_refusal(user, opened) is some(reason) { fail calls.forbidden(reason) }
  opened
}

// ## Decisions

pub type Verdict = approve | send_back

// Whether a request at this stage is waiting for someone in the user's role.
pub fn is_reviewer_of(user: User, stage: Stage) -> Bool {
  (stage, role_of(user)) is (:with_author, :author) | (:with_producer(_), :producer)
}

// Returns why the user may not give this verdict, or none if they may.
pub fn decision_refusal(user: User, opened: Opened, verdict: Verdict) -> Text? {
  // `State.rules` would hold even if every decision were refused, so this says when one is allowed.
  claim (result is none)
    == (opened.owner != user.id and match opened.request.stage {
      :with_author => role_of(user) is :author
      :with_producer(first) =>
        role_of(user) is :producer and (first != user.id or verdict is :send_back)
      else => false
    })

  stage = opened.request.stage
  if not is_reviewer_of(user, stage) { return whereabouts(stage) }
  if opened.owner == user.id {
    return "You made this request, so someone else has to decide on it."
  }

  if verdict is :approve and stage == :with_producer(user.id) {
    return "You approved this as the author, so another producer has to approve it."
  }

  none
}

table whereabouts(stage: Stage) -> Str {
  :with_author      => "This request is waiting for the author."
  :with_producer(_) => "This request is waiting for the producer."
  :approved(_, _)   => "This request has already been approved."
  :returned(_)      => "This request has been returned to the researcher."
  :withdrawn        => "This request has been withdrawn."
}

pub fn request_to_decide(db: State, user: User, id: Str, verdict: Verdict) -> Opened {
  opened = request(db, user, id)
  if decision_refusal(user, opened, verdict) is some(reason) { fail calls.forbidden(reason) }
  opened
}

// Whether the request is held up until this user does something.
pub fn is_waiting_for(user: User, opened: Opened) -> Bool {
  if opened.request.stage is :returned(_) { return opened.owner == user.id }
  decision_refusal(user, opened, :approve) is none
}
