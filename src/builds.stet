// A tester says when they install the latest fix, and when they go back to an old build. They can
// correct the time of an install.
import server/backend { Tx, User }
import ../share/ago { Ago }
import ../share/usage { whole_hours_between }
import ./access
import ./notices
import ./refusals
import ./reports { Answer, Basis }
import ./state { Bound, BuildChange, InstallBounds, State }

// No argument says whose build this is, since it's always the caller's. `answer` is about
// the time up to the change, on the build that they left.
export mutation change(
  _user: User,
  edit db: State,
  edit tx: Tx,
  glitch_id: Text,
  basis: Basis,
  is_running: Bool,
  ago: Ago,
  answer: Answer?,
) {
  // The rules would all hold if every change were refused, so this says exactly when one is taken.
  spec tester_id = old tx.user_id
  claim succeeds
    == (reports.may_write(old db, old tx, glitch_id, basis)
      and basis.fix_number > 0
      and is_running != (old db).is_running(glitch_id, tester_id)
      and time_of_change(old db, glitch_id, tester_id, ago, old tx.now) returns time
      and (answer is not some(given)
        or reports.is_acceptable(old db, old tx, glitch_id, given.usage, time)))

  spec key = (glitch_id, basis.fix_number, tester_id)
  claim if succeeds {
    db.build_changes.differs_only_at(old db.build_changes, key)
      and db.build_changes.row(key) is some(saved)
      and saved.is_running == is_running
      and time_of_change(old db, glitch_id, tester_id, ago, old tx.now) returns time
      and saved.at == time
      and if answer is some(given) {
        reports.has_one_more(old db, db, tester_id, glitch_id, given.usage, time)
      } else {
        identical(db.reports, old db.reports)
      }
  }

  access.permit(tx, :change_build)
  _ = access.glitch(db, glitch_id)
  reports.check_current(db, glitch_id, tx.user_id, basis, :answering)
  if basis.fix_number == 0 { fail refusals.no_fix_to_install() }
  if is_running == db.is_running(glitch_id, tx.user_id) { fail refusals.same_build() }

  at = time_of_change(db, glitch_id, tx.user_id, ago, tx.now)
  previous_at = db.last_change(glitch_id, tx.user_id)?.at
  if answer is some(given) { reports.save(edit db, edit tx, glitch_id, given, at) }
  db.build_changes.put((glitch_id, basis.fix_number, tx.user_id), BuildChange {
    number: basis.build_changes + 1,
    is_running,
    at,
    said_at: tx.now,
    previous_at,
  })
}

fn time_of_change(db: State, glitch_id: Str, tester_id: Str, ago: Ago, now: Moment) -> Moment {
  spec said = micros_at(ago, now)
  claim if db.unreported_since(glitch_id, tester_id) is some(start) {
    succeeds == (ago.count == 0 or start.micros() <= said)
      and if succeeds { result.micros() == max(said, start.micros()) }
  }

  earliest = db.unreported_bound(glitch_id, tester_id) else panic("there's a fix")
  time_from(ago, now, earliest)
}

// No argument says whose install this is, since it's always the caller's.
export mutation correct_install(
  _user: User,
  edit db: State,
  edit tx: Tx,
  glitch_id: Text,
  basis: Basis,
  ago: Ago,
) {
  spec tester_id = old tx.user_id
  spec room = (old db).install_bounds(glitch_id, tester_id)
  claim succeeds
    == (reports.may_write(old db, old tx, glitch_id, basis)
      and room is some(allowed)
      and is_within(allowed, ago, old tx.now))

  // Only that install's time changes. It's still the same change of build, said at the same time.
  spec key = (glitch_id, basis.fix_number, tester_id)
  claim if succeeds {
    identical(db, State { ..old db, build_changes: db.build_changes })
      and db.build_changes.differs_only_at(old db.build_changes, key)
      and db.build_changes.row(key) is some(saved)
      and (old db).last_change(glitch_id, tester_id) is some(last)
      and (saved.number, saved.is_running, saved.said_at) == (last.number, true, last.said_at)
      and room is some(allowed)
      and is_time_given(saved.at, allowed, ago, old tx.now)
  }

  claim notices.add never called

  access.permit(tx, :change_build)
  _ = access.glitch(db, glitch_id)
  reports.check_current(db, glitch_id, tx.user_id, basis, :correcting_install)
  bounds = db.install_bounds(glitch_id, tx.user_id) else fail refusals.no_install_to_correct()
  install = db.last_change(glitch_id, tx.user_id) else panic("they're running the fix")
  at = corrected_time(ago, tx.now, bounds)
  db.build_changes.put((glitch_id, basis.fix_number, tx.user_id), install.corrected_to(at))
}

fn corrected_time(ago: Ago, now: Moment, bounds: InstallBounds) -> Moment {
  claim succeeds == is_within(bounds, ago, now)
  claim if succeeds { is_time_given(result, bounds, ago, now) }

  at = time_from(ago, now, bounds.earliest)
  latest = bounds.latest else return at
  passed = whole_hours_between(latest, now)
  if ago.count * ago.unit.hours < passed { fail refusals.too_late(passed) }

  // Whole hours can't name the moment when the reply begins, so the hour that it's in stands for
  // it. Otherwise a tester couldn't undo a correction, and there might be no time to give at all.
  min(at, latest)
}

// Refuses a time before `earliest`.
fn time_from(ago: Ago, now: Moment, earliest: Bound) -> Moment {
  passed = whole_hours_between(earliest.at, now)
  if ago.count > passed / ago.unit.hours { fail refusals.too_early(passed, earliest.event) }

  // If the server's clock has been set back, "now" still has to work, or a recurrence would wait.
  if now < earliest.at { earliest.at } else { now - 1h * (ago.count * ago.unit.hours) }
}

// ## What the claims above mean

spec fn micros_at(ago: Ago, now: Moment) -> Int {
  now.micros() - ago.count * (if ago.unit is :day { 24 } else { 1 }) * 3_600_000_000
}

// "Now" is never too early, and a time is only too late by a whole hour or more.
spec fn is_within(bounds: InstallBounds, ago: Ago, now: Moment) -> Bool {
  said = micros_at(ago, now)
  (ago.count == 0 or bounds.earliest.at.micros() <= said)
    and (bounds.latest is not some(latest) or said - latest.micros() < 3_600_000_000)
}

// It's the time that was said, or else the bound that this passes.
spec fn is_time_given(at: Moment, bounds: InstallBounds, ago: Ago, now: Moment) -> Bool {
  said = max(micros_at(ago, now), bounds.earliest.at.micros())
  at.micros() == if bounds.latest is some(latest) { min(said, latest.micros()) } else { said }
}
