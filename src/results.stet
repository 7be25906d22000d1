// What a glitch's reports add up to. These totals name no tester, so everyone may see them.
import calls
import server/backend { User }
import ../share/verdict { Verdict }
import ./access
import ./state { State }
import ./survey { Survey }

// What the affected testers reported before the fix.
pub data Baseline { testers: Int, failures: Int, hours: Int }

// `replied` counts the baseline's testers who have answered since the fix.
pub data Summary { fix_number: Int, verdict: Verdict, baseline: Baseline, replied: Int }

// With no `fix_number`, this is about the latest fix.
export query summary(_user: User, db: State, glitch_id: Text, fix_number: Int?) -> Summary {
  found = chosen_survey(db, glitch_id, fix_number)
  affected = found.panel().values()
  Summary {
    fix_number: found.fix_number,
    verdict: found.verdict,
    baseline: Baseline {
      testers: affected.size,
      failures: affected.sum(it => it.earlier.failures),
      hours: affected.sum(it => it.earlier.hours),
    },
    replied: affected.count(it => it.since_fix.hours > 0),
  }
}

pub fn chosen_survey(db: State, glitch_id: Str, fix_number: Int?) -> Survey {
  _ = access.glitch(db, glitch_id)
  number = fix_number else return survey.latest(db, glitch_id)
  if not db.fixes.has((glitch_id, number)) { fail calls.not_found("There's no such fix.") }
  survey.of_fix(db, glitch_id, number)
}
