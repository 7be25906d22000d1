// Estimates whose reply would add the most evidence. Nothing here affects a verdict.
import ../share/totals { Total }
import ../share/usage { whole_hours_between }
import ../share/verdict { Expected }
import ./tally { Entry }

// The pace of a tester whose reports don't yet span a day.
const usual_hours_a_day = 6

// A tester who could reply, with their earlier totals and their reports so far.
pub data Candidate {
  tester_id: Text,
  earlier: Total,
  entries: List<Entry>,
  unreported_since: Moment,
} where earlier.hours > 0 and earlier.failures > 0

// `likely_hours` is the use that they've probably had and not reported, and `would_add` is what
// that would be worth if it was all quiet. For a rare glitch that often rounds to 0.00, so they're
// ranked by the same figure in `millionths`.
pub data Prospect {
  tester_id: Text,
  likely_hours: Int,
  would_add: Expected,
  millionths: Int,
  rate_per_million: Int,
}

// Gives the most promising first. Just after a fix nobody has any hours, so rates break a tie.
pub fn rank(candidates: [Candidate], now: Moment) -> List<Prospect> {
  claim result.size == candidates.size
  claim every i in 1..result.size { result[i - 1].would_add >= result[i].would_add }

  candidates.map(it => prospect(it, now)).sorted_by(it => it.order())
}

// Prospects with the same order share a place.
pub fn Prospect.order(self) -> (Int, Int) { (-@millionths, -@rate_per_million) }

fn prospect(candidate: Candidate, now: Moment) -> Prospect {
  Candidate { tester_id, earlier, entries, unreported_since } = candidate
  likely_hours = at_their_pace(entries, whole_hours_between(unreported_since, now))
  rate = earlier.rate()
  millionths = rate.millionths_in(likely_hours)
  Prospect {
    tester_id,
    likely_hours,
    would_add: Expected.units(millionths / 10_000),
    millionths,
    rate_per_million: rate.millionths_in(1),
  }
}

// How many of these hours they'd have spent using their laptop, to judge by their reports.
fn at_their_pace(entries: [Entry], elapsed: Int) -> Int {
  var used = 0, spanned = 0
  for entry in entries {
    since = entry.since else continue
    used += entry.usage.hours
    spanned += whole_hours_between(since, entry.at)
  }

  if spanned < 24 { return elapsed * usual_hours_a_day / 24 }
  elapsed * min(used, spanned) / spanned
}
