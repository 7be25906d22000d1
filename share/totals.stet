// What a tester's reports add up to, and the rate that follows from that.
import ./usage { Usage }
import ./verdict { Expected }

pub data Total { hours: Size = 0, failures: Size = 0 }

pub fn Total.plus(self, usage: Usage) -> Total {
  Total { hours: @hours + usage.hours, failures: @failures + usage.failures }
}

// One tester's totals from before a fix, from running it, and from an old build meanwhile.
pub data Tally { earlier: Total = Total {}, on_fix: Total = Total {}, old_build: Total = Total {} }

pub fn Tally.has_had_glitch(self) -> Bool {
  @earlier.failures + @on_fix.failures + @old_build.failures > 0
}

// ## Rates

// Without this, one failure that came early would make a few quiet hours look like proof.
pub const least_rate_hours = 50

// A rate counts as `failures` in `hours`, which may be more than the hours that were reported.
pub data Rate { failures: Int, hours: Int, reported_hours: Int }

// A tester's rate, given their earlier total.
pub fn Total.rate(self) -> Rate {
  Rate { failures: @failures, hours: max(@hours, least_rate_hours), reported_hours: @hours }
}

// The rate of several testers together, each of whom keeps their own least hours.
pub fn combined(rates: [Rate]) -> Rate {
  Rate {
    failures: rates.sum(it => it.failures),
    hours: rates.sum(it => it.hours),
    reported_hours: rates.sum(it => it.reported_hours),
  }
}

pub fn Rate.is_as_reported(self) -> Bool { @hours == @reported_hours }

// The failures that so many hours would bring, near enough to draw or sort by. A verdict needs the
// exact sum in src/evidence.stet.
pub fn Rate.failures_in(self, hours: Int) -> F64 { F64(hours) * F64(@failures) / F64(@hours) }

// The same in millionths of a failure, rounded down.
pub fn Rate.millionths_in(self, hours: Int) -> Int { 1_000_000 * hours * @failures / @hours }

pub fn Rate.per_hour(self) -> F64 { @failures_in(1) }

// The fewest hours in which this many failures would be expected. The rate has to have a failure.
pub fn Rate.hours_to_expect(self, expected: Expected) -> Int {
  (expected.units * @hours).ceil_div(100 * @failures)
}
