// What testers say about their own laptops. This file adds, corrects and withdraws their reports.
part question
part report_list

import calls { Edit, Seen }
import server/backend { Request, Tx, User }
import server/members { Members }
import server/private_rows { Private }
import ../share/usage { Usage, whole_hours_between }
import ./access
import ./account
import ./confirmations
import ./notices
import ./refusals { Activity }
import ./roles { Role }
import ./state { InstallBounds, Note, Report, ReportKey, State, database }
import ./survey

pub data Answer { usage: Usage, note: Note }

// A report as its tester saw it when they chose to withdraw it.
pub data WrittenReport { key id: Text, glitch_id: Text, answer: Answer }

fn written(user: User, key: ReportKey, report: Report) -> WrittenReport {
  (glitch_id, _, id) = key
  note = access.note(user, report.note) else panic("whoever may see a report may see its note")
  WrittenReport { id, glitch_id, answer: Answer { usage: report.usage, note } }
}

// No argument says whose hours these are, since they're always the caller's. `basis` is from
// the question that they answered, and so says which build they mean.
export mutation add(
  _user: User,
  edit db: State,
  edit tx: Tx,
  glitch_id: Text,
  basis: Basis,
  answer: Answer,
) {
  // The rules would all hold if every report were refused, so this says exactly when one is taken.
  claim succeeds
    == (may_write(old db, old tx, glitch_id, basis)
      and is_acceptable(old db, old tx, glitch_id, answer.usage, old tx.now))
  claim if succeeds {
    has_one_more(old db, db, tx.user_id, glitch_id, answer.usage, old tx.now)
  }

  access.permit(tx, :enter_hours)
  _ = access.glitch(db, glitch_id)
  check_current(db, glitch_id, tx.user_id, basis, :answering)
  now = copy tx.now
  save(edit db, edit tx, glitch_id, answer, now)
}

// Adds the caller's report on the build that they're on. It ends now, or at a change that they're
// about to make.
pub fn save(edit db: State, edit tx: Tx, glitch_id: Str, answer: Answer, until: Moment) {
  claim succeeds == is_acceptable(old db, old tx, glitch_id, answer.usage, until)

  fix_number = db.fix_count(glitch_id)
  is_on_old_build = db.is_on_old_build(glitch_id, tx.user_id)
  if answer.usage.failures == 0 and not db.is_affected(glitch_id, tx.user_id) {
    fail refusals.not_affected()
  }

  check_impartial(db, glitch_id, tx.user_id, answer.usage)
  if answer.usage.failures > 0
      and db.is_at_daily_limit(glitch_id, tx.user_id, is_on_old_build, tx.now) {
    fail refusals.daily_limit()
  }

  since = db.unreported_since(glitch_id, tx.user_id)
  check_fits(answer.usage, since, until, fix_number, ends_earlier: until < tx.now)
  prove fits(answer.usage, since, until)  // So the `where` of Report can't panic here.
  report = Report {
    fix_number,
    usage: answer.usage,
    since,
    at: until,
    note: Private(tx.user_id, answer.note),
    is_on_old_build,
    sent_later: if until != tx.now { tx.now } else { none },
  }

  id = tx.new_id()
  before = survey.latest(db, glitch_id)
  db.reports.insert((glitch_id, tx.user_id, id), report)
  notices.add_if_decided(db, edit tx, before)
}

export mutation correct(
  user: User,
  edit db: State,
  edit tx: Tx,
  glitch_id: Text,
  id: Text,
  change: Edit<Answer>,
) -> Answer {
  spec own_key = (glitch_id, old tx.user_id, id)
  claim if succeeds {
    db.reports.differs_only_at(old db.reports, own_key)
      and db.reports.row(own_key)?.usage == result.usage
  }

  (key, saved) = open_report(db, tx, glitch_id, id)
  shown = written(user, key, saved).answer
  typed = change.over(shown)
  if typed == shown { return typed }
  if typed.usage.failures == 0 {
    if saved.is_recurrence() { fail refusals.recurrence_is_final() }
    if is_first_failure(db, key, saved) { fail refusals.first_needs_failure() }
  }

  check_impartial(db, glitch_id, tx.user_id, typed.usage)
  check_fits(
    typed.usage,
    saved.since,
    saved.at,
    saved.fix_number,
    ends_earlier: saved.sent_later is not none,
  )
  prove fits(typed.usage, saved.since, saved.at)  // So the `where` of Report can't panic here.
  note = Private(tx.user_id, typed.note)
  before = survey.latest(db, glitch_id)
  db.reports.put(key, Report { ..saved, usage: typed.usage, note, is_corrected: true })
  notices.add_if_decided(db, edit tx, before)
  confirmations.take_back_if_undone(db, edit tx, glitch_id)
  typed
}

export mutation withdraw(user: User, edit db: State, edit tx: Tx, seen: Seen<WrittenReport>) {
  spec own_key = (seen.value.glitch_id, old tx.user_id, seen.value.id)
  claim if succeeds {
    db.reports.differs_only_at(old db.reports, own_key) and db.reports.row(own_key) is none
  }

  (key, saved) = open_report(db, tx, seen.value.glitch_id, seen.value.id)
  seen.check_unchanged(written(user, key, saved))
  if saved.is_recurrence() { fail refusals.recurrence_is_final() }

  // In data from an earlier release, this reply may be all that shows their install.
  if saved.is_reply() {
    (glitch_id, tester_id, _) = key
    change = db.last_change(glitch_id, tester_id) else panic("a reply shows an install")
    db.build_changes.put((glitch_id, saved.fix_number, tester_id), change)
  }

  db.reports.remove(key)
  confirmations.take_back_if_undone(db, edit tx, seen.value.glitch_id)
}

// Whether this is the report that said that its tester has the glitch.
fn is_first_failure(db: State, key: ReportKey, report: Report) -> Bool {
  first = db.reports.all().under((key.0, key.1)).limit(1).keys().first()
  report.since is none or (report.is_on_old_build and report.usage.failures > 0 and first == key)
}

// Finds one of the caller's reports that no later fix has closed.
fn open_report(db: State, tx: Tx, glitch_id: Str, id: Str) -> (ReportKey, Report) {
  (key, saved) = access.own_report(db, tx, glitch_id, id)
  if saved.fix_number != db.fix_count(glitch_id) { fail refusals.closed_by_later_fix() }

  (key, saved)
}

fn check_impartial(db: State, glitch_id: Str, tester_id: Str, usage: Usage) {
  if usage.failures == 0 and db.latest_fix(glitch_id)?.engineer_id == tester_id {
    fail refusals.own_fix()
  }
}

fn check_fits(usage: Usage, since: Moment?, until: Moment, fix_number: Int, ends_earlier: Bool) {
  claim succeeds == fits(usage, since, until)

  start = since else return
  if usage.fits_between(start, until) { return }
  period: refusals.Period = if ends_earlier {
    :before_change
  } else if fix_number == 0 {
    :before_any_fix
  } else {
    :during_fix
  }

  fail refusals.too_many_hours(usage, whole_hours_between(start, until), period)
}

// ## What the claims above mean

// The caller is a tester, and neither the fix nor their build has changed since they began.
pub spec fn may_write(db: State, tx: Tx, glitch_id: Str, basis: Basis) -> Bool {
  tx.role < Role.engineer.rank()
    and db.glitches.has(glitch_id)
    and basis.fix_number == db.fix_count(glitch_id)
    and basis.build_changes == (db.last_change(glitch_id, tx.user_id)?.number else 0)
}

pub spec fn is_acceptable(db: State, tx: Tx, glitch_id: Str, usage: Usage, until: Moment) -> Bool {
  is_on_old_build = db.is_on_old_build(glitch_id, tx.user_id)
  fix = db.fixes.row((glitch_id, db.fix_count(glitch_id)))
  (usage.failures > 0 or db.is_affected(glitch_id, tx.user_id))
    and (usage.failures > 0 or fix?.engineer_id != tx.user_id)
    and (usage.failures == 0
      or not db.is_at_daily_limit(glitch_id, tx.user_id, is_on_old_build, tx.now))
    and fits(usage, db.unreported_since(glitch_id, tx.user_id), until)
}

// The only difference in the reports is a new one, on the build that its tester was on before.
pub spec fn has_one_more(
  before: State,
  after: State,
  tester_id: Str,
  glitch_id: Str,
  usage: Usage,
  until: Moment,
) -> Bool {
  any id: Text {
    key: ReportKey = (glitch_id, tester_id, id)
    before.reports.row(key) is none
      and after.reports.differs_only_at(before.reports, key)
      and after.reports.row(key) is some(report)
      and report.usage == usage
      and report.at == until
      and report.is_on_old_build == before.is_on_old_build(glitch_id, tester_id)
  }
}

spec fn fits(usage: Usage, since: Moment?, until: Moment) -> Bool {
  since is not some(start) or usage.fits_between(start, until)
}
