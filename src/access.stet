// Who may see and do what. Queries and mutations get their rows from these functions, and don't
// test the user themselves.
import calls
import server/backend { Tx, User }
import server/members { Member }
import server/private_rows { Private }
import ../share/totals { Tally }
import ./roles { Role }
import ./state { Glitch, Note, Report, ReportKey, State }
import ./survey { Survey }

pub table Action   | refusal: Str {
  enter_hours      | "Only testers can enter hours."
  change_build     | "Only testers can say which build they're on."
  announce_fix     | "Only engineers can announce a fix."
  manage_glitches  | "Only engineers can add, edit or delete a glitch."
  change_threshold | "Only a lead can change the team's threshold."
  set_aside        | "Only engineers can set hours aside or put them back."
  ask_testers      | "Only engineers can ask for a reply."
  manage_people    | "Only engineers can manage people."
}

// The first row that matches wins.
table may(role: Role, action: Action) -> Bool {
  :tester            | :enter_hours or :change_build => true
  :tester            | _                             => false
  _                  | :enter_hours or :change_build => false  // Nobody gets to vouch for their own fix.
  :engineer          | :change_threshold             => false
  :engineer or :lead | _                             => true
}

pub fn allowed_actions(user: User) -> List<Action> {
  Action.all.filter(action => may(roles.with_rank(user.role), action))
}

// Refuses the change unless the role of whoever is making it allows `action`.
pub fn permit(tx: Tx, action: Action) {
  // The rules stop the wrong person. This also says that the right one is let through.
  claim succeeds == match action {
    :enter_hours | :change_build => tx.role < Role.engineer.rank()
    :change_threshold => tx.role >= Role.lead.rank()
    else => tx.role >= Role.engineer.rank()
  }

  if not may(roles.with_rank(tx.role), action) { fail calls.forbidden(action.refusal) }
}

// Everyone who is signed in may see every glitch.
pub fn glitch(db: State, id: Str) -> Glitch {
  db.glitches.get(id) else fail calls.not_found("There's no such glitch. It may have been deleted.")
}

pub fn sees_every_tester(user: User) -> Bool { roles.with_rank(user.role) is not :tester }

// Whether `user` may know what this tester has reported.
pub fn may_see_tester(user: User, tester_id: Str) -> Bool {
  claim result == (user.id == tester_id or user.role >= Role.engineer.rank())

  user.id == tester_id or sees_every_tester(user)
}

// A tester's address, which tells apart those who share a name. No tester is given one.
pub fn email(user: User, tester: Member?) -> Text? {
  claim result == if user.role >= Role.engineer.rank() { tester?.name } else { none }

  if sees_every_tester(user) { tester?.name } else { none }
}

// The reports on a glitch that `user` may see one by one.
pub fn reports(db: State, user: User, glitch_id: Str) -> List<(ReportKey, Report)> {
  claim every row in result { may_see_tester(user, row.0.1) }

  db.reports_on(glitch_id).filter((((_, tester_id, _), _)) => may_see_tester(user, tester_id))
}

// The tallies in a survey that `user` may see, each with its tester's id.
pub fn tallies(user: User, survey: Survey) -> List<(Text, Tally)> {
  claim every row in result { may_see_tester(user, row.0) }

  survey.tallies
    .map((id, tally) => (copy id, copy tally))
    .filter(((id, _)) => may_see_tester(user, id))
}

// Whether this account can still enter hours.
pub fn can_reply(member: Member?) -> Bool {
  member is some(account)
    and not account.disabled
    and may(roles.with_rank(account.role), :enter_hours)
}

// Whether this account can sign in, with this role or a higher one. Someone who is invited has no
// password yet.
pub fn is_working_as(member: Member, least: Role) -> Bool {
  not member.disabled and not member.invited and member.role >= least.rank()
}

pub fn may_change_report(user: User, tester_id: Str) -> Bool {
  tester_id == user.id and may(roles.with_rank(user.role), :enter_hours)
}

// It looks only among the caller's reports, so they can't tell whether anyone else's exists.
pub fn own_report(db: State, tx: Tx, glitch_id: Str, id: Str) -> (ReportKey, Report) {
  permit(tx, :enter_hours)
  key: ReportKey = (glitch_id, tx.user_id, id)
  report = db.reports.get(key)
    else fail calls.not_found("You have no such report. It may have been withdrawn.")
  (key, report)
}

// This is the only way to read a saved note, as a claim in main.stet shows.
pub fn note(user: User, stored: Private<Note>) -> Note? {
  claim if result is not none { user.id == stored.owner or user.role >= Role.engineer.rank() }

  if not may_see_tester(user, stored.owner) { return none }
  stored.read(private_rows.read_as(stored.owner))
}
