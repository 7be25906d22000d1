// Gathers the evidence about one fix from the store. A Survey has every tester's figures, so a
// query sends only its totals, and the parts that access.stet allows.
import ../share/verdict { Verdict }
import ./evidence
import ./state { Fix, Report, State }
import ./tally { Entry, Tally }

// If `fix` is none, this is the survey that the glitch's first fix will begin with.
pub data Survey {
  glitch_id: Text,
  fix_number: Int,
  fix: Fix?,
  entries: List<Entry>,
  tallies: Map<Text, Tally>,
  set_aside: List<Text>,
  verdict: Verdict,
}

pub fn of_fix(db: State, glitch_id: Str, fix_number: Int) -> Survey {
  entries = entries_on(db, glitch_id)
  set_aside = db.set_aside.all().under(glitch_id).keys().map(((_, tester_id)) => copy tester_id)
  fix = db.fixes.get((glitch_id, fix_number))
  counted = evidence.counted(entries, set_aside, fix_number)
  var verdict = evidence.judge(counted, fix_number, db.threshold())
  if fix is none { verdict.status = :open }
  tallies = tally.by_tester(entries, fix_number)
  Survey { glitch_id, fix_number, fix, entries, tallies, set_aside, verdict }
}

pub fn latest(db: State, glitch_id: Str) -> Survey {
  of_fix(db, glitch_id, max(db.fix_count(glitch_id), 1))
}

fn entries_on(db: State, glitch_id: Str) -> List<Entry> {
  db.reports.all().under(glitch_id).to_list().map((((_, tester_id, _), report)) => {
    Report { fix_number, usage, since, at, .. } = report
    Entry { tester_id, fix_number, usage, since, at }
  })
}

// The testers whose quiet hours count, by id. They had the glitch before the fix, so they have a
// rate, and they haven't been set aside.
pub fn Survey.panel(self) -> Map<Text, Tally> {
  var panel = copy @tallies
  panel.retain((id, tally) => tally.earlier.failures > 0 and not @set_aside.has(id))
  panel
}

pub fn Survey.entries_by(self, tester_id: Str) -> List<Entry> {
  @entries.filter(it => it.tester_id == tester_id and it.fix_number <= @fix_number)
}

// Whether more replies are wanted. A fix that has been replaced can't get any.
pub fn Survey.is_waiting(self, db: State) -> Bool {
  @verdict.status is :watching and @fix_number == db.fix_count(@glitch_id)
}
