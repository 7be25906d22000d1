// Who may see and do what. Queries and mutations get their rows from these functions, and don't
// test the user themselves.
import calls
import server/backend { Tx, User }
import ./roles { Role }
import ./state { Glitch, State }

pub table Action  | refusal: Str {
  manage_glitches | "Only engineers can add, edit or delete a glitch."
  manage_people   | "Only engineers can manage people."
}

table may(role: Role, action: Action) -> Bool {
  :engineer or :lead | _ => true
  :tester            | _ => false
}

pub fn allowed_actions(user: User) -> List<Action> {
  Action.all.filter(action => may(roles.with_rank(user.role), action))
}

// Refuses the change unless the role of whoever is making it allows `action`.
pub fn permit(tx: Tx, action: Action) {
  if not may(roles.with_rank(tx.role), action) { fail calls.forbidden(action.refusal) }
}

// Everyone who is signed in may see every glitch.
pub fn glitch(db: State, id: Str) -> Glitch {
  db.glitches.get(id) else fail calls.not_found("There's no such glitch. It may have been deleted.")
}
