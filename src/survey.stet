// Gathers the evidence about one fix from the store. A Survey has every tester's figures, so a
// query sends only its totals, and the parts that access.stet allows.
import ../share/verdict { Verdict }
import ./evidence
import ./state { Fix, Report, State }
import ./tally { Entry, Tally }

// If `fix` is none, this is the survey that the glitch's first fix will begin with.
pub data Survey {
  glitch_id: Text,
  fix_number: Int,
  fix: Fix?,
  entries: List<Entry>,
  tallies: Map<Text, Tally>,
  verdict: Verdict,
}

pub fn of_fix(db: State, glitch_id: Str, fix_number: Int) -> Survey {
  entries = db.reports.all().under(glitch_id).to_list().map((((_, tester_id, _), report)) => {
    Report { usage, since, at, .. } = report
    Entry { tester_id, fix_number: report.fix_number, usage, since, at }
  })

  fix = db.fixes.get((glitch_id, fix_number))
  var verdict = evidence.judge(entries, fix_number, db.threshold())
  if fix is none { verdict.status = :open }
  Survey {
    glitch_id,
    fix_number,
    fix,
    tallies: tally.by_tester(entries, fix_number),
    entries,
    verdict,
  }
}

pub fn latest(db: State, glitch_id: Str) -> Survey {
  of_fix(db, glitch_id, max(db.fix_count(glitch_id), 1))
}

// The testers who had the glitch before the fix, and so have a rate.
pub fn Survey.affected(self) -> List<Tally> {
  @tallies.values().filter(it => it.earlier.failures > 0)
}

pub fn Survey.entries_by(self, tester_id: Str) -> List<Entry> {
  @entries.filter(it => it.tester_id == tester_id and it.fix_number <= @fix_number)
}

// Whether more replies are wanted. A fix that has been replaced can't get any.
pub fn Survey.is_waiting(self, db: State) -> Bool {
  @verdict.status is :watching and @fix_number == db.fix_count(@glitch_id)
}
