import ../share/usage { Failures, Hours, Usage }

pub fn entry(tester_id: Str, fix_number: Int, failures: Failures, hours: Hours) -> Entry {
  Entry { tester_id, fix_number, usage: Usage { hours, failures }, since: none, at: Moment.epoch() }
}

test "each tester's quiet hours are weighed by their own rate" {
  entries = [
    entry("ann", 0, 4, 200), entry("bo", 0, 3, 300), entry("ann", 1, 0, 50), entry("bo", 1, 0, 20),
  ]

  // That's 50 / 50 + 20 / 100. One rate for both would give 70 × 7 / 500 = 0.98.
  expect judge(entries, 1, 3)
    == Verdict { status: :watching, expected: 1.20, threshold: 3, hours: 70, observed: 0 }
}

test "thirds that add up to the threshold reach it, and a hair less doesn't" {
  thirds = ["ann", "bo", "cy"].flat_map(id => [entry(id, 0, 2, 60), entry(id, 1, 0, 10)])
  expect judge(thirds, 1, 1).status is :confirmed

  almost = judge([entry("ann", 0, 1, 10_000), entry("ann", 1, 0, 29_999)], 1, 3)
  expect almost.status is :watching and almost.expected == 2.99
}

test "the 50 hours apply to a tester's total, and not to each report" {
  entries = [entry("ann", 0, 1, 30), entry("ann", 0, 1, 30), entry("ann", 1, 0, 60)]
  expect judge(entries, 1, 3).expected == 2
}

test "one recurrence outweighs any number of quiet hours, even from a newcomer" {
  entries = [entry("ann", 0, 9, 10), entry("ann", 1, 0, 50_000), entry(each("ann", "new"), 1, 1, 1)]
  expect judge(entries, 1, 3).status is :reopened
}

test "use on an earlier fix goes into the rate, and isn't evidence for the next" {
  first_fix = [entry("ann", 0, 4, 100), entry("ann", 1, 0, 140), entry("ann", 1, 1, 10)]
  expect judge(first_fix, 2, 3)
    == Verdict { status: :watching, expected: 0, threshold: 3, hours: 0, observed: 0 }

  // Her rate is now 5 in 250 hours.
  both = first_fix[..] + [entry("ann", 2, 0, 100)]
  expect judge(both, 2, 3).expected == 2
  expect judge(both, 1, 3) == judge(first_fix, 1, 3)
}

fn on_old_build(reported: Entry) -> Entry { Entry { ..reported, is_on_old_build: true } }

test "use on an old build is nothing to this fix, and goes into the rate for the next" {
  on_fix = [entry("bo", 0, 3, 300), entry("bo", 1, 0, 60), entry("dee", 1, 0, 100)]
  all = on_fix[..] + [entry("bo", 1, 2, 40), entry("dee", 1, 5, 50)].map(on_old_build)
  expect judge(all, 1, 3)
    == Verdict { status: :watching, expected: 0.60, threshold: 3, hours: 160, observed: 0 }

  // His rate is now 5 in 400 hours.
  expect judge(all + [entry("bo", 2, 0, 80)], 2, 3).expected == 1
}

test "a failure on an old build isn't a recurrence that outlasts being set aside" {
  expect counted([on_old_build(entry("ann", 1, 1, 10))], ["ann"], 1).is_empty()
}

test "with no reports, or no earlier rate, there's no evidence" {
  expect judge([], 1, 1).status is :watching
  expect judge([entry("ann", 1, 0, 50_000)], 1, 1).expected == 0
}

test "a tester who is set aside has no rate, and only their recurrences are left" {
  (recurrence, bos) = (entry("ann", 2, 1, 10), entry("bo", 2, 0, 30))
  entries = [
    entry("ann", 0, 4, 100), entry("ann", 1, 1, 50), entry("ann", 2, 0, 90), copy recurrence,
    entry("ann", 3, 1, 5), copy bos, copy bos,
  ]

  expect counted(entries, ["ann"], 2) == [copy recurrence, copy bos, copy bos]
  expect judge(counted(entries, ["ann"], 2), 2, 3)
    == Verdict { status: :reopened, expected: 0, threshold: 3, hours: 70, observed: 1 }
}

type Small = Int where 0 <= it <= 2
data Drawn { tester: Small, fix_number: Small, failures: Small, hours: u8 }

test "the expected failures match a plain sum over the replies" (drawn: List<Drawn>) {
  entries = drawn.map(it => entry("{it.tester}", it.fix_number, it.failures, Int(it.hours) + 1))
  var plain = 0.0
  for reply in entries.filter(it => it.fix_number == 1) {
    earlier = entries.filter(it => it.tester_id == reply.tester_id and it.fix_number == 0)
    if earlier.is_empty() { continue }
    hours = max(earlier.sum(it => it.usage.hours), 50)
    rate = F64(earlier.sum(it => it.usage.failures)) / F64(hours)
    plain += rate * F64(reply.usage.hours)
  }

  expected = F64(judge(entries, 1, 3).expected)
  expect expected - 1e-6 <= plain < expected + 0.01 + 1e-6
}
