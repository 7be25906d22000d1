// What the evidence says about a fix.

// A number of failures that would have been expected had the fix done nothing.
pub type Expected = Decimal(2)

pub fn Expected.with_commas(self) -> Text {
  "{(@units / 100).with_commas()}.{(@units % 100).zero_pad(2)}"
}

expect Expected.units(5).with_commas() == "0.05"
  and Expected.units(200_000).with_commas() == "2,000.00"

pub type Threshold = Expected where 1 <= it <= 20, "Choose a number from 1 to 20."

// A glitch is `open` until its first fix, and then has its latest fix's status.
pub table Status | label: Str {
  open           | "No fix yet"
  watching       | "Watching"
  confirmed      | "Confirmed"
  reopened       | "Reopened"
}

// `hours` and `observed` add up the reports on time when a tester was running the fix. Of a tester
// who is set aside, they have only the recurrences.
pub data Verdict {
  status: Status,
  expected: Expected,
  threshold: Expected,
  hours: Int,
  observed: Int,
}

// A reason to doubt the evidence, which doesn't change the verdict.
pub table Caution   | warning: Str {
  mostly_one_tester | "Over three quarters of this evidence comes from one tester."
  rough_rates       | "Over half of this evidence comes from testers who had it only once, so their rates are rough."
}

test "a threshold is from 1 to 20" {
  typed: List<Expected> = [0.99, 1, 20, 20.01]
  expect typed.map(it => Threshold.of(it) is not none) == [false, true, true, false]
}
