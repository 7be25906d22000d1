import ../share/usage { Hours, Usage }

fn day(number: Int) -> Moment { Moment.epoch() + 24h * number }

// A tester who had a failure every `gap` hours, and hasn't replied since a fix on day 0.
fn silent(tester_id: Str, gap: Hours) -> Candidate {
  Candidate {
    tester_id,
    earlier: Total { hours: 50 * gap, failures: 50 },
    entries: [],
    unreported_since: day(0),
  }
}

fn replied(tester_id: Str, gap: Hours, hours: Hours, at: Moment) -> Candidate {
  reply = Entry { tester_id, fix_number: 1, usage: Usage { hours, failures: 0 }, since: day(0), at }
  Candidate { ..silent(tester_id, gap), entries: [reply], unreported_since: at }
}

test "a long silence can be worth more than a high rate" {
  ranked = rank([replied("ann", 10, 90, day(9)), silent("bo", 40), silent("cy", 100)], day(10))

  // Ann uses hers 10 hours a day, and has one day to report. The others are taken to use 6.
  expect ranked.map(it => "{it.tester_id} {it.likely_hours} {it.would_add}")
    == ["bo 60 1.50", "ann 10 1.00", "cy 60 0.60"]
}

test "for a very rare glitch, some hours to report still beat none" {
  ranked = rank([replied("ann", 1_000, 18, day(3)), silent("bo", 2_000)], day(3))
  expect ranked.map(it => "{it.tester_id} {it.likely_hours}") == ["bo 18", "ann 0"]
}

test "nobody ranks above a tester whose reply would add more" (drawn: List<(Hours, u8)>) {
  candidates = drawn.map(((gap, days)) => Candidate {
    ..silent("{gap}", gap),
    unreported_since: day(-Int(days)),
  })

  worth = rank(candidates, day(0))
    .map(it => F64(it.likely_hours) / (it.tester_id.to_float() else panic("their id is their gap")))
  for i in 1..worth.size { expect worth[i] < worth[i - 1] + 1e-6 }
}

test "just after a fix, or if the clock is set back, the highest rate comes first" {
  ranked = rank([silent("ann", 100), silent("bo", 40)], day(each(0, -3)))
  expect ranked.map(it => "{it.tester_id} {it.would_add}") == ["bo 0.00", "ann 0.00"]
}

test "one busy afternoon isn't taken for a tester's pace" {
  expect rank([replied("ann", 10, 4, day(0) + 4h)], day(2) + 4h)[0].likely_hours == 12
}

test "a tester's own pace is used once their reports span a day" {
  expect rank([replied("ann", 10, 23, day(0) + 23h)], day(1) + 23h)[0].likely_hours == 6
  expect rank([replied("ann", 10, 24, day(1))], day(2))[0].likely_hours == 24
}

test "nobody is thought to have used more hours than have passed" {
  // Each failure was reported as an hour, though none had passed.
  busy = replied("ann", 10, 24, day(1))
  failure = Entry { ..busy.entries[0], usage: Usage { hours: 1, failures: 1 }, since: day(1) }
  expect rank([Candidate { ..busy, entries: busy.entries + [failure] }], day(2))[0].likely_hours
    == 24
}

expect rank([], day(1)).is_empty()
