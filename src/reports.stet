// What testers say about their own laptops.
import calls
import server/backend { Tx, User }
import server/private_rows { Private }
import ../share/usage { Usage, whole_hours_between }
import ./access
import ./account
import ./state { Note, Report, State }

pub data Answer { usage: Usage, note: Note }

pub data ShownReport {
  key id: Text,
  tester: Text,
  is_mine: Bool,
  fix_number: Int,
  answer: Answer,
  at: Moment,
}

// Gives the reports that the user may see, newest first.
export query list(user: User, db: State, glitch_id: Text) -> List<ShownReport> {
  var shown = access.reports(db, user, glitch_id)
    .map((((_, tester_id, id), report)) => ShownReport {
      id,
      tester: account.name_of(db, tester_id),
      is_mine: tester_id == user.id,
      fix_number: report.fix_number,
      answer: Answer { usage: report.usage, note: access.note(user, report.note) else "" },
      at: report.at,
    })

  shown.sort_by(report => report.id)
  shown.reversed()
}

// What a tester is being asked. `since` is when the hours that they can report begin.
pub data Question { fix_number: Int, is_affected: Bool, since: Moment? }

export query question(user: User, db: State, glitch_id: Text) -> Question {
  _ = access.glitch(db, glitch_id)
  Question {
    fix_number: db.fix_count(glitch_id),
    is_affected: db.is_affected(glitch_id, user.id),
    since: db.unreported_since(glitch_id, user.id),
  }
}

// No argument says whose hours these are, since they're always the caller's. `fix_number` is from
// the question that they answered.
export mutation add(
  _user: User,
  edit db: State,
  edit tx: Tx,
  glitch_id: Text,
  fix_number: Int,
  answer: Answer,
) {
  access.permit(tx, :enter_hours)
  _ = access.glitch(db, glitch_id)
  if fix_number != db.fix_count(glitch_id) {
    fail calls.invalid(
      "A fix was announced while you were answering, so this wasn't saved. Only use since that fix can count now."
    )
  }

  if answer.usage.failures == 0 and not db.is_affected(glitch_id, tx.user_id) {
    fail calls.invalid(
      "Your quiet hours can't tell us anything, since this glitch hasn't affected you. Report it if it does."
    )
  }

  since = db.unreported_since(glitch_id, tx.user_id)
  check_fits(answer.usage, since, tx.now, fix_number)
  report = Report {
    fix_number,
    usage: answer.usage,
    since,
    at: tx.now,
    note: Private(tx.user_id, answer.note),
  }

  id = tx.new_id()
  db.reports.insert((glitch_id, tx.user_id, id), report)
}

fn check_fits(usage: Usage, since: Moment?, until: Moment, fix_number: Int) {
  start = since else return
  if usage.fits_between(start, until) { return }
  passed = whole_hours_between(start, until)
  fail calls.invalid(too_many_hours(passed, fix_number), field: "hours")
}

fn too_many_hours(passed: Int, fix_number: Int) -> Text {
  start = if fix_number == 0 { "your last report" } else { "the fix or your last reply" }
  if passed == 0 { return "Less than an hour has passed since {start}." }
  "This can cover at most {passed.with_noun("hour", "hours")}, which is the time since {start}."
}
