// What a glitch's reports add up to. These totals name no tester, so everyone may see them.
import calls
import server/backend { Now, User }
import ../share/totals { Rate, Tally, Total }
import ../share/usage { Usage }
import ../share/verdict { Caution, Verdict }
import ./access
import ./evidence
import ./state { State }
import ./survey { Survey }

// How many testers were affected before the fix, and their combined rate.
pub data Baseline { testers: Int, rate: Rate }

// A reply, with the failures that were expected by then. That's only near enough to draw.
pub data Step { at: Moment, usage: Usage, expected: F64 }

// It runs from a fix until the next one, or until now.
pub data Timeline { start: Moment, end: Moment, steps: List<Step> }

// `replied` counts the baseline's testers who have reported on the fix, and `running` those who
// are running it. `old_build` is what was reported meanwhile by testers who weren't.
pub data Summary {
  fix_number: Int,
  verdict: Verdict,
  baseline: Baseline,
  replied: Int,
  running: Int,
  old_build: Total,
  timeline: Timeline?,
  cautions: List<Caution>,
}

// With no `fix_number`, this is about the latest fix.
export query summary(
  _user: User,
  db: State,
  now: Now,
  glitch_id: Text,
  fix_number: Int?,
) -> Summary {
  claim if succeeds {
    result.fix_number == (fix_number else max(db.fixes.count_under(glitch_id), 1))
      and result.verdict == survey.of_fix(db, glitch_id, result.fix_number).verdict
  }

  found = chosen_survey(db, glitch_id, fix_number)
  panel = found.panel()
  affected = panel.values()
  Summary {
    fix_number: found.fix_number,
    verdict: found.verdict,
    baseline: Baseline {
      testers: affected.size,
      rate: totals.combined(affected.map(it => it.earlier.rate())),
    },
    replied: affected.count(it => it.on_fix.hours > 0),
    running: panel.count((id, _) => found.running_since(db, id) is not none),
    old_build: old_build_total(found),
    timeline: timeline(db, found, now),
    cautions: cautions(affected, found.verdict),
  }
}

pub fn chosen_survey(db: State, glitch_id: Str, fix_number: Int?) -> Survey {
  _ = access.glitch(db, glitch_id)
  number = fix_number else return survey.latest(db, glitch_id)
  if not db.fixes.has((glitch_id, number)) { fail calls.not_found("There's no such fix.") }
  survey.of_fix(db, glitch_id, number)
}

fn old_build_total(found: Survey) -> Total {
  counted = found.tallies
    .filter((id, _) => not found.set_aside.has(id))
    .values()
    .map(it => copy it.old_build)
  Total { hours: counted.sum(it => it.hours), failures: counted.sum(it => it.failures) }
}

fn timeline(db: State, found: Survey, now: Moment) -> Timeline? {
  start = try found.fix?.announced_at
  end = db.fixes.get((found.glitch_id, found.fix_number + 1))?.announced_at else now
  panel = found.panel()
  counted = evidence.counted(found.entries, found.set_aside, found.fix_number)
  var steps = List<Step>(), expected = 0.0
  for reply in counted.filter(it => it.is_reply_to(found.fix_number)).sorted_by(it => it.at) {
    if panel.get(reply.tester_id) is some(Tally { earlier, .. }) {
      expected += earlier.rate().failures_in(reply.usage.hours)
    }

    steps.push(Step { at: reply.at, usage: reply.usage, expected })
  }

  Timeline { start, end, steps }
}

// Until one failure is expected, there's too little evidence for its source to matter.
pub fn cautions(panel: [Tally], verdict: Verdict) -> List<Caution> {
  var found = List<Caution>()
  if verdict.status is :reopened or verdict.expected < 1 { return found }
  if panel.any(it => evidence.expected_failures([it]) * 4 > verdict.expected * 3) {
    found.push(:mostly_one_tester)
  }

  from_single_failures = evidence.expected_failures(panel.filter(it => it.earlier.failures == 1))
  if from_single_failures * 2 > verdict.expected { found.push(:rough_rates) }
  found
}
