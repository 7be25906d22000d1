// A tester says when they install the latest fix, and when they go back to an old build.
import calls
import server/backend { Tx, User }
import ../share/ago { Ago }
import ../share/usage { whole_hours_between }
import ./access
import ./reports { Answer, Basis }
import ./state { BuildChange, State }

// No argument says whose build this is, since it's always the caller's. `answer` is about
// the time up to the change, on the build that they left.
export mutation change(
  _user: User,
  edit db: State,
  edit tx: Tx,
  glitch_id: Text,
  basis: Basis,
  is_running: Bool,
  ago: Ago,
  answer: Answer?,
) {
  // The rules would all hold if every change were refused, so this says exactly when one is taken.
  spec tester_id = old tx.user_id
  claim succeeds
    == (reports.may_write(old db, old tx, glitch_id, basis)
      and basis.fix_number > 0
      and is_running != (old db).is_running(glitch_id, tester_id)
      and time_of_change(old db, glitch_id, tester_id, ago, old tx.now) returns time
      and (answer is not some(given)
        or reports.is_acceptable(old db, old tx, glitch_id, given.usage, time)))

  spec key = (glitch_id, basis.fix_number, tester_id)
  claim if succeeds {
    db.build_changes.differs_only_at(old db.build_changes, key)
      and db.build_changes.row(key) is some(saved)
      and saved.is_running == is_running
      and time_of_change(old db, glitch_id, tester_id, ago, old tx.now) returns time
      and saved.at == time
      and if answer is some(given) {
        reports.has_one_more(old db, db, tester_id, glitch_id, given.usage, time)
      } else {
        identical(db.reports, old db.reports)
      }
  }

  access.permit(tx, :change_build)
  _ = access.glitch(db, glitch_id)
  reports.check_current(db, glitch_id, tx.user_id, basis)
  if basis.fix_number == 0 { fail calls.invalid("There's no fix to install yet.") }
  if is_running == db.is_running(glitch_id, tx.user_id) {
    fail calls.invalid("That's the build that you're already on.")
  }

  at = time_of_change(db, glitch_id, tx.user_id, ago, tx.now)
  if answer is some(given) { reports.save(edit db, edit tx, glitch_id, given, at) }
  previous_at = db.last_change(glitch_id, tx.user_id)?.at
  db.build_changes.put((glitch_id, basis.fix_number, tx.user_id), BuildChange {
    number: basis.build_changes + 1,
    is_running,
    at,
    said_at: tx.now,
    previous_at,
  })
}

fn time_of_change(db: State, glitch_id: Str, tester_id: Str, ago: Ago, now: Moment) -> Moment {
  spec said = now.micros() - ago.count * (if ago.unit is :day { 24 } else { 1 }) * 3_600_000_000
  claim if db.unreported_since(glitch_id, tester_id) is some(start) {
    succeeds == (ago.count == 0 or start.micros() <= said)
      and if succeeds { result.micros() == max(said, start.micros()) }
  }

  earliest = db.unreported_since(glitch_id, tester_id) else panic("there's a fix")
  passed = whole_hours_between(earliest, now)
  if ago.count > passed / ago.unit.hours {
    limit: Text = if passed == 0 { "now" } else { "{passed.with_noun("hour", "hours")} ago" }
    fail calls.invalid(
      "The earliest that you can say is {limit}, since it can't be before {event_at(db, glitch_id, tester_id, earliest)}.",
      field: "count",
    )
  }

  // If the server's clock has been set back, "now" still has to work, or a recurrence would wait.
  if now < earliest { earliest } else { now - 1h * (ago.count * ago.unit.hours) }
}

fn event_at(db: State, glitch_id: Str, tester_id: Str, earliest: Moment) -> Str {
  if db.latest_fix(glitch_id)?.announced_at == earliest { return "the fix was announced" }
  if db.last_change(glitch_id, tester_id)?.at == earliest { return "your last change of build" }
  "the end of your last report"
}
