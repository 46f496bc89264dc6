// Who may do what. Queries and mutations ask these functions, and don't test the user themselves.
// Everyone who is signed in has been invited, and may see the figures.
import calls
import server/backend { User }
import ../share/roles { Role }

pub table Action | refusal: Str {
  count          | "Only the guesthouse's housekeepers can enter or change a count."
  manage         | "Only the head housekeeper can do that."
}

// The first row that matches wins.
table role_may(role: Role, action: Action) -> Bool {
  :head        | _      => true
  :housekeeper | :count => true
  _            | _      => false
}

pub fn may(user: User, action: Action) -> Bool { role_may(roles.with_rank(user.role), action) }

pub fn permit(user: User, action: Action) {
  if not may(user, action) { fail calls.forbidden(action.refusal) }
}
