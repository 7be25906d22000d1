// The rules that every change has to follow. Each is tested as the server runs, and its
// `proved require` has `stet prove` show that no mutation can break it.
part of state

pub State is saved_state.Stored {
  keeps_members = true
  keeps_jobs = true
  staff_role = Role.engineer.rank()  // The lowest rank for an export that takes `Staff`.

  fn rules(before: State, after: State, edit tx: Tx) {
    // A new table won't compile until it's listed here, as a reminder to give it a rule.
    State {
      names,
      glitches,
      fixes: _,
      reports: _,
      build_changes: _,
      asks: _,
      set_aside: _,
      threshold_changes: _,
      mailed_confirmations,
    } = after

    is_own = changes_only_own_reports(before, after, tx)
    kept_own_hours = tx.keeps_rule("only testers enter hours, and only their own", is_own)
    proved require kept_own_hours

    is_owned = gives_notes_to_their_testers(before, after)
    kept_notes = tx.keeps_rule("a report's note belongs to its tester", is_owned)
    proved require kept_notes

    is_new_time = covers_only_new_time(before, after, tx.now)
    kept_new_time = tx.keeps_rule("no hour is reported twice", is_new_time)
    proved require kept_new_time

    is_paced = keeps_pace_with_time(before, after)
    kept_pace = tx.keeps_rule("a tester's reports don't pile up", is_paced)
    proved require kept_pace

    is_current = touches_only_latest_fix(before, after)
    kept_current = tx.keeps_rule("the reports from before a fix are closed", is_current)
    proved require kept_current

    is_after_fix = begins_after_its_fix(before, after)
    kept_after_fix = tx.keeps_rule("hours from before a fix never count toward it", is_after_fix)
    proved require kept_after_fix

    is_impartial = leaves_own_fix_to_others(before, after)
    kept_impartial = tx.keeps_rule("nobody vouches for their own fix", is_impartial)
    proved require kept_impartial

    stays_reopened = keeps_recurrences(before, after)
    kept_reopened = tx.keeps_rule("a recurrence is never taken back", stays_reopened)
    proved require kept_reopened

    is_own_build = changes_only_own_build(before, after, tx)
    kept_own_build = tx.keeps_rule("only a tester says which build they're on", is_own_build)
    proved require kept_own_build

    is_in_order = changes_build_in_order(before, after, tx.now)
    kept_order = tx.keeps_rule("a change of build comes after all that's been said", is_in_order)
    proved require kept_order

    is_filed = files_reports_by_build(before, after)
    kept_filed = tx.keeps_rule("a report is about one build, and stays with it", is_filed)
    proved require kept_filed

    is_kept = keeps_builds_of_withdrawn_replies(before, after)
    kept_installs = tx.keeps_rule("withdrawing a reply doesn't change a build", is_kept)
    proved require kept_installs

    is_announced = only_announces_fixes(before, after, tx)
    kept_fixes = tx.keeps_rule("only engineers announce fixes, and none is changed", is_announced)
    proved require kept_fixes

    is_testable = announces_only_to_testers(before, after, tx)
    kept_testable = tx.keeps_rule("a new fix has a tester who can vouch for it", is_testable)
    proved require kept_testable

    is_next = numbers_fixes_in_order(before, after)
    kept_numbers = tx.keeps_rule("a glitch's fixes are numbered in order", is_next)
    proved require kept_numbers

    by_lead = lead_adds_thresholds(before, after, tx)
    kept_threshold = tx.keeps_rule("only a lead changes the threshold, and on the record", by_lead)
    proved require kept_threshold

    is_edited = glitches.all_changes(before.glitches, (_, _, _) => is_engineer(tx))
    kept_glitches = tx.keeps_rule("only engineers add, edit or delete glitches", is_edited)
    proved require kept_glitches

    is_unused = deletes_only_unused_glitches(before, after)
    kept_reported = tx.keeps_rule("a glitch that has reports or fixes isn't deleted", is_unused)
    proved require kept_reported

    is_tracked = adds_only_to_saved_glitches(before, after)
    kept_tracked = tx.keeps_rule("a new report or fix is about a saved glitch", is_tracked)
    proved require kept_tracked

    is_polite = asks_once_a_day(before, after, tx)
    kept_asks = tx.keeps_rule("only engineers ask a tester, and at most once a day", is_polite)
    proved require kept_asks

    by_engineer = engineer_sets_aside(before, after, tx)
    kept_set_aside = tx.keeps_rule("only engineers set hours aside or put them back", by_engineer)
    proved require kept_set_aside

    may_name = is_engineer(tx) or names.all_changes(before.names, (id, _, _) => id == tx.user_id)
    kept_names = tx.keeps_rule("only engineers can set someone else's name", may_name)
    proved require kept_names

    by_server =
      mailed_confirmations.all_changes(before.mailed_confirmations, (_, _, _) => tx.user_id == "")
    kept_mailed = tx.keeps_rule("no user changes the record of what was mailed", by_server)
    proved require kept_mailed

    if not tx.skips_proof {
      proved require if before.has_no_overlap() { after.has_no_overlap() }
      proved require if before.has_replies_after_fixes() { after.has_replies_after_fixes() }
      proved require if before.has_replies_after_fixes() and before.has_reports_on_one_build() {
        after.has_reports_on_one_build()
      }

      proved require if before.has_replies_after_fixes()
          and before.has_replies_only_while_running() {
        after.has_replies_only_while_running()
      }
    }
  }
}

fn is_engineer(tx: Tx) -> Bool { tx.role >= Role.engineer.rank() }

// ## Reports

fn changes_only_own_reports(before: State, after: State, tx: Tx) -> Bool {
  after.reports.all_changes(before.reports, ((_, tester_id, _), _, _) => {
    tester_id == tx.user_id and not is_engineer(tx)
  })
}

// `access.note` goes by the note's owner, and everything else by the report's key.
fn gives_notes_to_their_testers(before: State, after: State) -> Bool {
  after.reports.all_changes(before.reports, ((_, tester_id, _), _, new_report) => {
    new_report is not some(report) or report.note.owner == tester_id
  })
}

// A Report's type keeps its hours within its period, so it's enough that periods don't overlap.
fn covers_only_new_time(before: State, after: State, now: Moment) -> Bool {
  after.reports.all_changes(before.reports, (key, old_report, new_report) => {
    report = new_report else return true
    if old_report is some(previous) {
      return report.since == previous.since
        and report.at == previous.at
        and report.sent_later == previous.sent_later
    }

    // It's compared with the earlier reports, so no second one may be added along with it.
    (glitch_id, tester_id, _) = key
    keys = after.reports.all().under((glitch_id, tester_id)).keys()
    if keys.any(other => other != key and not before.reports.has(other)) { return false }

    earlier = before.reports_by(glitch_id, tester_id)
    changed_at = after.build_changes.get((glitch_id, report.fix_number, tester_id))?.at
    report.sent_at() == now
      and (report.at == now or report.at == changed_at)
      and earlier.all(other => report.since is some(start) and other.at <= start)
  })
}

// Periods don't overlap, so only those of under an hour need a limit.
fn keeps_pace_with_time(before: State, after: State) -> Bool {
  after.reports.all_changes(before.reports, ((glitch_id, tester_id, _), old_report, new_report) => {
    (none, some(report)) = (old_report, new_report) else return true
    start = report.since else return true
    report.at - start >= 1h
      or not before.is_at_daily_limit(
        glitch_id,
        tester_id,
        report.is_on_old_build,
        report.sent_at(),
      )
  })
}

fn touches_only_latest_fix(before: State, after: State) -> Bool {
  after.reports.all_changes(before.reports, ((glitch_id, _, _), old_report, new_report) => {
    latest = after.fixes.count_under(glitch_id)
    (old_report?.fix_number else latest) == latest
      and (new_report?.fix_number else latest) == latest
  })
}

// This looks only at new reports, since the rules above stop an old one from moving.
fn begins_after_its_fix(before: State, after: State) -> Bool {
  after.reports.all_changes(before.reports, ((glitch_id, _, _), old_report, new_report) => {
    (none, some(report)) = (old_report, new_report) else return true
    fix = after.fixes.get((glitch_id, report.fix_number)) else return report.fix_number == 0
    report.since is some(start) and fix.announced_at <= start
  })
}

// Roles can change, so being a tester now doesn't show that someone else announced the fix.
fn leaves_own_fix_to_others(before: State, after: State) -> Bool {
  after.reports.all_changes(before.reports, ((glitch_id, tester_id, _), _, new_report) => {
    report = new_report else return true
    fix = after.fixes.get((glitch_id, report.fix_number))
    report.usage.failures > 0 or fix?.engineer_id != tester_id
  })
}

fn keeps_recurrences(before: State, after: State) -> Bool {
  after.reports.all_changes(before.reports, (_, old_report, new_report) => {
    report = old_report else return true
    report.fix_number == 0
      or report.is_on_old_build
      or report.usage.failures == 0
      or (new_report?.usage.failures else 0) > 0
  })
}

// ## Builds

fn changes_only_own_build(before: State, after: State, tx: Tx) -> Bool {
  after.build_changes.all_changes(before.build_changes, ((_, _, tester_id), _, _) => {
    tester_id == tx.user_id and not is_engineer(tx)
  })
}

fn changes_build_in_order(before: State, after: State, now: Moment) -> Bool {
  after.build_changes.all_changes(
    before.build_changes,
    ((glitch_id, number, tester_id), _, new_change) => {
      change = new_change else return false
      if number != before.fix_count(glitch_id) or not before.fixes.has((glitch_id, number)) {
        return false
      }

      last = before.last_change(glitch_id, tester_id)
      if change == last { return true }  // It was only implied until now.
      if last is some(install) and change.number == install.number {
        bounds = before.install_bounds(glitch_id, tester_id) else return false
        return change.at <= max(now, bounds.earliest.at)
          and is_correction(after, (glitch_id, number, tester_id), install, change)
      }

      earliest = before.unreported_since(glitch_id, tester_id) else return false
      change.number == (last?.number else 0) + 1
        and change.is_running != (last?.is_running else false)
        and change.said_at == now
        and change.previous_at == last?.at
        and change.first_given is none
        and earliest <= change.at <= max(now, earliest)
        and after.reports_by(glitch_id, tester_id).all(report => report.at <= change.at)
    },
  )
}

// Only an install's time changes. It stays after the fix and the change before it, and each report
// stays on its own side of it.
fn is_correction(after: State, key: BuildKey, install: BuildChange, change: BuildChange) -> Bool {
  (glitch_id, number, tester_id) = key
  fix = after.fixes.get((glitch_id, number)) else return false
  install.is_running
    and change == install.corrected_to(change.at)
    and fix.announced_at <= change.at
    and (install.previous_by() else change.at) <= change.at
    and after.reports_by(glitch_id, tester_id).all(report => {
      if report.is_reply_since(install.at) {
        report.is_reply_since(change.at)
      } else {
        report.at <= change.at
      }
    })
}

// The rule above keeps a later change of build out of the report's period.
fn files_reports_by_build(before: State, after: State) -> Bool {
  after.reports.all_changes(before.reports, ((glitch_id, tester_id, _), old_report, new_report) => {
    report = new_report else return true
    if old_report is some(previous) { return report.is_on_old_build == previous.is_on_old_build }
    last = before.last_change(glitch_id, tester_id)
    report.is_on_old_build == (report.fix_number > 0 and last?.is_running != true)
      and (last is not some(change) or (report.since is some(start) and change.at <= start))
  })
}

// In data from an earlier release, a reply may be all that shows an install.
fn keeps_builds_of_withdrawn_replies(before: State, after: State) -> Bool {
  after.reports.all_changes(before.reports, ((glitch_id, tester_id, _), old_report, new_report) => {
    (some(report), none) = (old_report, new_report) else return true
    not report.is_reply() or after.build_changes.has((glitch_id, report.fix_number, tester_id))
  })
}

// ## What engineers and leads do

fn only_announces_fixes(before: State, after: State, tx: Tx) -> Bool {
  after.fixes.all_changes(before.fixes, (_, old_fix, new_fix) => {
    (none, some(fix)) = (old_fix, new_fix) else return false
    is_engineer(tx) and fix.engineer_id == tx.user_id and fix.announced_at == tx.now
  })
}

// The harm would be to close the reports for a fix that could never be confirmed. The tester may
// leave afterwards.
fn announces_only_to_testers(before: State, after: State, tx: Tx) -> Bool {
  after.fixes.all_changes(before.fixes, ((glitch_id, _), _, _) => {
    after.reports_on(glitch_id).any((((_, tester_id, _), report)) => {
      report.usage.failures > 0
        and not after.set_aside.has((glitch_id, tester_id))
        and tx.members.get(tester_id) is some(account)
        and not account.disabled
        and account.role < Role.engineer.rank()
    })
  })
}

// The rules on reports find the latest fix by counting, so the numbers can't have a gap.
fn numbers_fixes_in_order(before: State, after: State) -> Bool {
  after.fixes.all_changes(before.fixes, ((glitch_id, number), _, _) => {
    number == before.fixes.count_under(glitch_id) + 1
  })
}

fn lead_adds_thresholds(before: State, after: State, tx: Tx) -> Bool {
  after.threshold_changes.all_changes(before.threshold_changes, (_, old_change, new_change) => {
    (none, some(change)) = (old_change, new_change) else return false
    tx.role >= Role.lead.rank() and change.lead_id == tx.user_id and change.at == tx.now
  })
}

fn deletes_only_unused_glitches(before: State, after: State) -> Bool {
  after.glitches.all_changes(before.glitches, (id, _, glitch) => {
    glitch is not none or (after.reports.count_under(id) == 0 and after.fixes.count_under(id) == 0)
  })
}

fn adds_only_to_saved_glitches(before: State, after: State) -> Bool {
  after.fixes.all_changes(before.fixes, ((glitch_id, _), _, _) => after.glitches.has(glitch_id))
    and after.reports.all_changes(before.reports, ((glitch_id, _, _), old_report, _) => {
      old_report is not none or after.glitches.has(glitch_id)
    })
}

fn engineer_sets_aside(before: State, after: State, tx: Tx) -> Bool {
  after.set_aside.all_changes(before.set_aside, (_, _, _) => is_engineer(tx))
    and after.set_aside.all_new_values(
      before.set_aside,
      it => it.engineer_id,
      id => id == tx.user_id,
    )
}

fn asks_once_a_day(before: State, after: State, tx: Tx) -> Bool {
  after.asks.all_changes(before.asks, (_, last, ask) => {
    is_rested = last is not some(earlier) or tx.now - earlier.at >= 24h
    is_engineer(tx) and ask?.engineer_id == tx.user_id and ask?.at == tx.now and is_rested
  })
}

// ## What's true of all the reports
// These don't use the rules above, so they'd still stop a bad mutation if one of those were
// loosened.

pub proof fn new_state_is_sound() {
  claim State {}.has_no_overlap()
    and State {}.has_replies_after_fixes()
    and State {}.has_reports_on_one_build()
    and State {}.has_replies_only_while_running()
}

// No two of a tester's reports on a glitch are about the same time.
spec fn State.has_no_overlap(self) -> Bool {
  every a: ReportKey {
    every b: ReportKey {
      if a != b
          and a.0 == b.0
          and a.1 == b.1
          and @reports.row(a) is some(one)
          and @reports.row(b) is some(other) {
        comes_after(one, other) or comes_after(other, one)
      }
    }
  }
}

spec fn comes_after(later: Report, earlier: Report) -> Bool {
  later.since is some(start) and earlier.at <= start
}

// Every report that counts toward a fix is about time after that fix was announced.
spec fn State.has_replies_after_fixes(self) -> Bool {
  every key: ReportKey {
    if @reports.row(key) is some(report) and report.fix_number != 0 {
      @fixes.row((key.0, report.fix_number)) is some(fix)
        and report.since is some(start)
        and fix.announced_at <= start
    }
  }
}

// No report spans its tester's last change of build, and those since it are on the build that they
// changed to. Each change is the last for a while, so this covers them all. Until a change is
// saved, a tester's reports during a fix are all on the same build.
spec fn State.has_reports_on_one_build(self) -> Bool {
  every key: ReportKey {
    if @reports.row(key) is some(report) and report.fix_number > 0 {
      if @build_changes.row((key.0, report.fix_number, key.1)) is some(change) {
        report.at <= change.at
          or (report.since is some(start)
            and change.at <= start
            and report.is_on_old_build != change.is_running)
      } else {
        every id: Text {
          if @reports.row((key.0, key.1, id)) is some(other)
              and other.fix_number == report.fix_number {
            other.is_on_old_build == report.is_on_old_build
          }
        }
      }
    }
  }
}

// The harm in moving an install would be for a fix to be judged by time when its tester now says
// that they weren't running it. Each reply is from after their install, or from before they last
// went back, and those two times are in order.
spec fn State.has_replies_only_while_running(self) -> Bool {
  every key: BuildKey {
    if @build_changes.row(key) is some(change) {
      went_back = if change.is_running { change.previous_by() } else { some(change.at) }
      change.number >= 1 and (went_back else change.at) <= change.at and every id: Text {
        if @reports.row((key.0, key.2, id)) is some(report)
            and report.fix_number == key.1
            and report.is_reply() {
          (change.is_running and report.since is some(start) and change.at <= start)
            or (went_back is some(end) and report.at <= end)
        }
      }
    }
  }
}
