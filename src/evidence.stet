// Decides whether a fix has worked. No verdict is ever saved. It's worked out from the reports each
// time, so it can't fall out of step with them.
import big { Integer }
import ../share/totals { Tally, Total }
import ../share/verdict { Expected, Status, Threshold, Verdict }
import ./tally { Entry }

pub fn judge(entries: [Entry], fix_number: Int, threshold: Threshold) -> Verdict {
  spec has_recurred = entries.any(it => it.is_reply_to(fix_number) and it.usage.failures > 0)
  spec tallies = tally.by_tester(entries, fix_number).values()
  spec is_enough = 100 * numerator(tallies) >= threshold.units * denominator(tallies)
  claim is_rounded_sum(result.expected, tallies)
  claim (result.status is :reopened) == has_recurred
  claim (result.status is :confirmed) == (is_enough and not has_recurred)
  claim result.status is not :open and result.threshold == threshold

  spec on_fix = entries.filter(it => it.is_reply_to(fix_number))
  claim result.hours == on_fix.sum(it => it.usage.hours)
  claim result.observed == on_fix.sum(it => it.usage.failures)

  // The harm would be to believe a fix that hasn't been tried by anyone who had the glitch.
  claim if result.status is :confirmed {
    any reply in entries {
      reply.is_reply_to(fix_number)
        and entries.any(
          it => it.tester_id == reply.tester_id
            and it.fix_number < fix_number
            and it.usage.failures > 0
        )
    }
  }

  // Another would be for a few hours of bad luck to make a few quiet ones look like proof.
  claim 50 * result.expected.units <= 100 * hours_times_failures(tallies)

  replies = entries.filter(it => it.is_reply_to(fix_number))
  observed = replies.sum(it => it.usage.failures)
  expected = expected_failures(tally.by_tester(entries, fix_number).values())
  Verdict {
    status: status(expected, observed, threshold),
    expected,
    threshold,
    hours: replies.sum(it => it.usage.hours),
    observed,
  }
}

// Leaves out the testers whom an engineer has set aside, apart from their recurrences.
pub fn counted(entries: [Entry], set_aside: [Text], fix_number: Int) -> List<Entry> {
  claim every entry in result { entries.has(entry) }
  claim every entry in entries {
    if not set_aside.has(entry.tester_id)
        or (entry.is_reply_to(fix_number) and entry.usage.failures > 0) {
      result.has(entry)
    }
  }

  claim every entry in result {
    if set_aside.has(entry.tester_id) { entry.is_reply_to(fix_number) and entry.usage.failures > 0 }
  }

  // Two reports can be equal, and `has` wouldn't notice if one of them were lost or doubled.
  claim every entry in result {
    result.count(it => it == entry) == entries.count(it => it == entry)
  }

  entries.filter(it => {
    not set_aside.has(it.tester_id) or (it.is_reply_to(fix_number) and it.usage.failures > 0)
  })
}

// The harm would be for hours that an engineer doubts to help confirm a fix, or for one tester's
// being set aside to change what another's hours are worth.
pub proof fn only_doubted_hours_are_lost(
  entries: [Entry],
  set_aside: [Text],
  fix_number: Int,
  id: Text,
) {
  claim if tally.by_tester(entries, fix_number) returns all {
    if tally.by_tester(counted(entries, set_aside, fix_number), fix_number) returns left {
      (whole, kept) = (all.get(id) else Tally {}, left.get(id) else Tally {})
      kept.on_fix.failures == whole.on_fix.failures
        and if set_aside.has(id) { kept.earlier == Total {} } else { kept == whole }
    }
  }
}

fn status(expected: Expected, observed: Int, threshold: Threshold) -> Status {
  if observed > 0 { return :reopened }
  if expected >= threshold { :confirmed } else { :watching }
}

// Adds up each tester's hours on the fix times their earlier rate. The sum is an exact fraction
// that's rounded down just once, so three thirds reach 1, and 2.999 doesn't reach 3.
pub fn expected_failures(tallies: [Tally]) -> Expected {
  claim is_rounded_sum(result, tallies)

  // No quiet hour counts for more than a fiftieth of its tester's earlier failures.
  claim 50 * result.units <= 100 * hours_times_failures(tallies)

  // A tester with 50 earlier hours or more counts at just the rate that they reported.
  claim if tallies is [only] and only.earlier.hours >= 50 {
    result.units == 100 * only.on_fix.hours * only.earlier.failures / only.earlier.hours
  }

  (top, bottom) = exact_sum(tallies)
  division =
    top.mul_int(100).div_rem_floor(bottom) else panic("no hours that were multiplied are 0")
  Expected.units(division.quotient.to_int() else panic("the limits on a report keep this small"))
}

// The fewest quiet hours with which a tester who had these `earlier` totals would bring the tallies
// up to the threshold.
pub fn hours_to_confirm(tallies: [Tally], earlier: Total, threshold: Threshold) -> Int {
  require earlier.failures > 0
  claim would_reach(tallies, earlier, result, threshold)
  claim not would_reach(tallies, earlier, result - 1, threshold)

  (top, bottom) = exact_sum(tallies)
  rate = earlier.rate()

  // Both are in hundredths, over the same denominator.
  missing = bottom.mul_int(threshold.units).sub(top.mul_int(100)).mul_int(rate.hours)
  each_hour = bottom.mul_int(100).mul_int(rate.failures)
  too_few = missing.sub_int(1).div_rem_floor(each_hour) else panic("an hour adds something")
  too_few.quotient.add_int(1).to_int() else panic("the limits on a report keep this small")
}

// Gives the expected failures as a numerator and a denominator.
fn exact_sum(tallies: [Tally]) -> (Integer, Integer) {
  claim result.0.value() == numerator(tallies) and result.1.value() == denominator(tallies)

  var top = Integer.from_int(0), bottom = Integer.from_int(1)
  for done, Tally { earlier, on_fix, old_build: _ } in tallies {
    invariant top.value() == numerator(tallies[..done])
      and bottom.value() == denominator(tallies[..done])

    if earlier.hours == 0 { continue }
    rate = earlier.rate()
    share = bottom.mul_int(on_fix.hours).mul_int(rate.failures)
    top = top.mul_int(rate.hours).add(share)
    bottom = bottom.mul_int(rate.hours)
  }

  (top, bottom)
}

spec fn is_rounded_sum(expected: Expected, tallies: [Tally]) -> Bool {
  (top, bottom) = (numerator(tallies), denominator(tallies))
  expected.units * bottom <= 100 * top < (expected.units + 1) * bottom
}

// Whether the sum, with that many more hours at the `earlier` rate, is at least the threshold.
spec fn would_reach(tallies: [Tally], earlier: Total, hours: Int, threshold: Threshold) -> Bool {
  (top, bottom, over) = (numerator(tallies), denominator(tallies), max(earlier.hours, 50))
  100 * (top * over + bottom * hours * earlier.failures) >= threshold.units * bottom * over
}

spec fn hours_times_failures(tallies: [Tally]) -> Int {
  tallies.sum(it => it.on_fix.hours * it.earlier.failures)
}

// The sum over the testers of on_fix.hours × earlier.failures ÷ max(earlier.hours, 50) is
// numerator ÷ denominator. A tester with no earlier hours has no rate, and adds nothing.
spec fn numerator(tallies: [Tally]) -> Int {
  claim result >= 0
  claim 50 * result <= denominator(tallies) * hours_times_failures(tallies)
  claim if result > 0 {
    tallies.any(it => it.on_fix.hours > 0 and it.earlier.failures > 0)
  }

  last = tallies.last() else return 0
  rest = tallies[..tallies.size - 1]
  if last.earlier.hours == 0 { return numerator(rest) }
  numerator(rest) * max(last.earlier.hours, 50)
    + denominator(rest) * last.on_fix.hours * last.earlier.failures
}

spec fn denominator(tallies: [Tally]) -> Int {
  claim result >= 1

  last = tallies.last() else return 1
  rest = tallies[..tallies.size - 1]
  if last.earlier.hours == 0 { return denominator(rest) }
  denominator(rest) * max(last.earlier.hours, 50)
}
