// Who may see and do what. Queries and mutations ask these functions, and don't test the user
// themselves.
import calls
import server/backend { User }
import ./roles { Role }

pub table Action | refusal: Str {
  read_book      | "You've joined. An admin now has to give you a role."
  load_sample    | "Only an admin can load the sample book."
  manage_people  | "Only an admin can manage people."
}

// The first row that matches wins.
table may(role: Role, action: Action) -> Bool {
  :waiting | _                              => false
  _        | :read_book                     => true
  :admin   | :load_sample or :manage_people => true
  _        | _                              => false
}

pub fn role_of(user: User) -> Role { roles.with_rank(user.role) }

// The page draws its links and buttons from this, so it offers only what the server would allow.
pub fn allowed(user: User) -> List<Action> {
  Action.all.filter(action => may(role_of(user), action))
}

pub fn permit(user: User, action: Action) {
  if not may(role_of(user), action) { fail calls.forbidden(action.refusal) }
}
