// What a tester reports: how many times a glitch happened over how many hours of use.

// A form shows the message that follows each `where`.
pub type Hours = Int where 1 <= it <= 50_000, "Enter whole hours, from 1 to 50,000."
pub type Failures = Int where 0 <= it <= 1_000, "Enter a whole number, up to 1,000."

pub const max_hours: Hours = 50_000

expect Hours.of(max_hours + 1) is none

pub data Usage { hours: Hours, failures: Failures }

pub fn whole_hours_between(since: Moment, until: Moment) -> Int { max(0, (until - since) / 1h) }

// Whether there was time for this much use. A failure's one hour always fits, so that nobody has to
// sit on bad news.
pub fn Usage.fits_between(self, since: Moment, until: Moment) -> Bool {
  claim if result and @failures == 0 { @hours * 3_600_000_000 <= until.micros() - since.micros() }
  claim if result and @hours > 1 { @hours * 3_600_000_000 <= until.micros() - since.micros() }
  claim if @hours * 3_600_000_000 <= until.micros() - since.micros() { result }
  claim if @failures > 0 and @hours == 1 { result }

  @hours <= whole_hours_between(since, until) or (@failures > 0 and @hours == 1)
}

test "quiet hours have to have passed, and a failure never has to wait" {
  start = Moment.epoch()
  expect Usage { hours: 3, failures: 0 }.fits_between(start, start + 3h)
  expect not Usage { hours: 3, failures: each(0, 1) }.fits_between(start, start + 179m)
  expect not Usage { hours: 1, failures: 0 }.fits_between(start, start + each(59m, 0s, -5h))
  expect Usage { hours: 1, failures: 2 }.fits_between(start, start + each(0s, -5h))
}

test "a report has from 1 to 50,000 hours, and up to 1,000 failures" {
  expect [0, 1, 50_000, 50_001].map(it => Hours.of(it) is not none) == [false, true, true, false]
  expect [-1, 0, 1_000, 1_001].map(it => Failures.of(it) is not none) == [false, true, true, false]
}
