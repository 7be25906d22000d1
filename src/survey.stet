// Gathers the evidence about one fix from the store. A Survey has every tester's figures, so a
// query sends only its totals, and the parts that access.stet allows.
import ../share/totals { Tally }
import ../share/verdict { Verdict }
import ./evidence
import ./state { Fix, Report, ReportKey, State }
import ./tally { Entry }

// If `fix` is none, this is the survey that the glitch's first fix will begin with.
pub data Survey {
  glitch_id: Text,
  fix_number: Int,
  fix: Fix?,
  entries: List<Entry>,
  tallies: Map<Text, Tally>,
  set_aside: List<Text>,
  verdict: Verdict,
}

pub fn of_fix(db: State, glitch_id: Str, fix_number: Int) -> Survey {
  claim result.glitch_id == glitch_id and result.fix_number == fix_number
  claim result.fix == db.fixes.row((glitch_id, fix_number))
  claim are_reports_on(result.entries, db, glitch_id)
  claim every id: Text {
    result.set_aside.has(id) == (db.set_aside.row((glitch_id, id)) is not none)
  }

  claim result.tallies == tally.by_tester(result.entries, fix_number)

  // This holds for a fix that has been replaced, as well as for the latest.
  spec judged = evidence.judge(
    evidence.counted(result.entries, result.set_aside, fix_number),
    fix_number,
    db.threshold(),
  )
  claim result.verdict
    == if result.fix is none { Verdict { ..judged, status: :open } } else { judged }

  // The harms would be to miss a saved recurrence, or to believe a fix on nobody's word.
  claim (result.verdict.status is :reopened)
    == (result.fix is not none and has_recurred(db, glitch_id, fix_number))
  claim if result.verdict.status is :confirmed { has_been_tried(db, glitch_id, fix_number) }

  entries = entries_on(db, glitch_id)
  set_aside = db.set_aside_on(glitch_id)
  fix = db.fixes.get((glitch_id, fix_number))
  counted = evidence.counted(entries, set_aside, fix_number)
  var verdict = evidence.judge(counted, fix_number, db.threshold())
  if fix is none { verdict.status = :open }
  tallies = tally.by_tester(entries, fix_number)
  Survey { glitch_id, fix_number, fix, entries, tallies, set_aside, verdict }
}

pub fn latest(db: State, glitch_id: Str) -> Survey {
  claim result == of_fix(db, glitch_id, max(db.fixes.count_under(glitch_id), 1))

  of_fix(db, glitch_id, max(db.fix_count(glitch_id), 1))
}

fn entries_on(db: State, glitch_id: Str) -> List<Entry> {
  claim are_reports_on(result, db, glitch_id)

  db.reports_on(glitch_id).map((((_, tester_id, _), report)) => {
    Report { fix_number, usage, since, at, is_on_old_build, sent_later, .. } = report
    Entry { tester_id, fix_number, usage, since, at, is_on_old_build, sent_later }
  })
}

// The testers whose quiet hours count, by id. They had the glitch before the fix, so they have a
// rate, and they haven't been set aside.
pub fn Survey.panel(self) -> Map<Text, Tally> {
  claim every id: Text {
    result.get(id)
      == if @tallies.get(id) is some(tally)
          and tally.earlier.failures > 0
          and not @set_aside.has(id) {
            some(tally)
          } else {
            none
          }
  }

  var panel = copy @tallies
  panel.retain((id, tally) => tally.earlier.failures > 0 and not @set_aside.has(id))
  panel
}

// The panel, less the fix's own engineer, who may have been a tester before or since.
pub fn Survey.testers_to_ask(self) -> Map<Text, Tally> {
  var others = @panel()
  others.retain((id, _) => @fix?.engineer_id != id)
  others
}

pub fn Survey.entries_by_tester(self) -> Map<Text, List<Entry>> {
  @entries.filter(it => it.fix_number <= @fix_number).group_by(it => copy it.tester_id)
}

// When each tester's last report ends, by id. Reports on later fixes are left out.
pub fn Survey.last_reports(self) -> Map<Text, Moment> {
  var found = Map<Text, Moment>()
  for entry in @entries {
    if entry.fix_number > @fix_number { continue }
    edit last = found.get_or_insert(entry.tester_id, entry.at)
    last = max(last, entry.at)
  }

  found
}

// When a tester installed this fix, if they're running it, or were when it was replaced.
pub fn Survey.running_since(self, db: State, tester_id: Str) -> Moment? {
  has_replied = (@tallies.get(tester_id)?.on_fix.hours else 0) > 0
  db.change_on((@glitch_id, @fix_number, tester_id), has_replied)?.running_since()
}

// Whether more replies are wanted. A fix that has been replaced can't get any.
pub fn Survey.is_waiting(self, db: State) -> Bool {
  @verdict.status is :watching and @fix_number == db.fix_count(@glitch_id)
}

// ## What the claims above mean

spec fn are_reports_on(entries: [Entry], db: State, glitch_id: Str) -> Bool {
  rows = db.reports_on(glitch_id)
  entries.size == rows.size
    and every i in 0..rows.size { is_entry_for(entries[i], rows[i].0, rows[i].1) }
}

spec fn is_entry_for(entry: Entry, key: ReportKey, report: Report) -> Bool {
  entry.tester_id == key.1
    and entry.fix_number == report.fix_number
    and entry.usage == report.usage
    and entry.is_on_old_build == report.is_on_old_build
}

spec fn has_recurred(db: State, glitch_id: Str, fix_number: Int) -> Bool {
  any key: ReportKey {
    key.0 == glitch_id
      and db.reports.row(key) is some(report)
      and report.fix_number == fix_number
      and not report.is_on_old_build
      and report.usage.failures > 0
  }
}

// Someone who had the glitch before this fix has replied from running it, and hasn't been set
// aside.
spec fn has_been_tried(db: State, glitch_id: Str, fix_number: Int) -> Bool {
  any key: ReportKey {
    key.0 == glitch_id
      and db.reports.row(key)?.fix_number == fix_number
      and db.reports.row(key)?.is_on_old_build == false
      and db.set_aside.row((glitch_id, key.1)) is none
      and had_it_before(db, glitch_id, key.1, fix_number)
  }
}

spec fn had_it_before(db: State, glitch_id: Str, tester_id: Str, fix_number: Int) -> Bool {
  any key: ReportKey {
    key.0 == glitch_id
      and key.1 == tester_id
      and db.reports.row(key) is some(report)
      and report.fix_number < fix_number
      and report.usage.failures > 0
  }
}
