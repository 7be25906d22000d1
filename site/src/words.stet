// How figures are put into words.
import locale
import ../../share/totals { Rate, least_rate_hours }
import ../../share/usage { Usage }
import ../../share/verdict { Expected }

pub fn hours(count: Int) -> Text {
  "{count.with_commas()} {if count == 1 { "hour" } else { "hours" }}"
}

pub fn failures(count: Int) -> Text { count.with_noun("failure", "failures") }

pub fn usage(used: Usage) -> Text {
  if used.failures == 0 { return "No failures in {hours(used.hours)}" }
  "{failures(used.failures)} in {hours(used.hours)}"
}

pub fn rate(counted: Rate) -> Text {
  if counted.failures == 0 { return "never" }
  one = locale.number(1)
  if counted.failures > counted.hours {
    times = locale.number(counted.per_hour(), max_decimals: 1)
    return if times == one { "once an hour" } else { "{times} times an hour" }
  }

  gap = F64(counted.hours) / F64(counted.failures)
  rounded = locale.number(gap, max_decimals: if gap < 10.0 { 1 } else { 0 })
  if rounded == one { "once an hour" } else { "once every {rounded} hours" }
}

// Why the rate that counts isn't always the one that was reported.
pub fn rate_rule() -> Text {
  "A tester's rate is taken over at least {hours(least_rate_hours)}."
}

// The chance of seeing no failure at all when this many are expected, if they strike at random.
pub fn luck(value: Expected) -> Text {
  chance = (-F64(value)).exp()
  if chance < 0.001 { return "under 0.1%" }
  locale.percent(chance, max_decimals: if chance < 0.1 { 1 } else { 0 })
}

// A threshold, without its trailing zeros.
pub fn threshold(value: Expected) -> Text { locale.number(value) }
