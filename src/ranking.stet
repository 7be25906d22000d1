// Finds the testers whose reply is wanted and who could make one, and puts them in order.
import server/members { Members }
import ../share/verdict { Expected }
import ./access
import ./prospects { Candidate, Prospect }
import ./state { State }
import ./survey { Survey }

// `ranked` are running the fix, with the most promising first. `not_running` has the others' ids.
pub data Ranking { ranked: List<Prospect> = [], not_running: Set<Text> = Set() }

// It's empty unless the fix is the latest, and is being watched.
pub fn of(db: State, accounts: Members, survey: Survey, now: Moment) -> Ranking {
  if not survey.is_waiting(db) { return Ranking {} }
  var entries = survey.entries_by_tester()
  var candidates = List<Candidate>(), not_running = Set<Text>()
  for tester_id, tally in survey.testers_to_ask() {
    if not access.can_reply(accounts.get(tester_id)) { continue }
    if survey.running_since(db, tester_id) is none {
      not_running.add(tester_id)
      continue
    }

    candidates.push(Candidate {
      tester_id,
      earlier: tally.earlier,
      entries: entries.swap_remove(tester_id) else panic("a tally has a report"),
      unreported_since: db.unreported_since(survey.glitch_id, tester_id)
        else panic("a survey that is waiting has a fix"),
    })
  }

  Ranking { ranked: prospects.rank(candidates, now), not_running }
}

// `place` is 1 for the reply that would add the most. Testers who tie share one.
pub data Placed { place: Int, likely_hours: Int, would_add: Expected }

// By tester id.
pub fn Ranking.places(self) -> Map<Text, Placed> {
  var found = Map<Text, Placed>(), place = 1
  for ahead, prospect in @ranked {
    if ahead > 0 and @ranked[ahead - 1].order() != prospect.order() { place = ahead + 1 }
    Prospect { tester_id, likely_hours, would_add, .. } = prospect
    found[tester_id] = Placed { place, likely_hours, would_add }
  }

  found
}
