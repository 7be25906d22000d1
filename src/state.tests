import ./saved_rows { build_change, fix, hour, new_account, no_wake_row, report }

// These tests break each rule in `State.rules` on purpose. The mutations never do, so nothing else

// would notice if a rule were weakened or removed.

const anns_key: ReportKey = ("wake", "ann", "1")

fn threshold_set_by(lead_id: Str, at: Int = 100) -> ThresholdChange {
  ThresholdChange { threshold: 5, lead_id, at: hour(at) }
}

// Returns whether the rules let someone make this edit at hour 100. Ann reported the glitch "wake"
// at hour 10, and nobody has reported "sound". She reported "wifi" too, which was fixed at hour 20,
// and Cy has had it since, but is set aside. "fan" has a fix and no reports. Flo can vouch for a
// fix to "wake" or "wifi", or to "gone", which isn't saved. Gus and Eve installed the fix to "wifi"
// at hour 50, Hal has had it on an old build, and Ivy replied in an earlier release.
fn is_allowed(user_id: Str, role: Role, make_edit: fn(edit State)) -> Bool {
  var before = State {}, tx = saved_state.fake_tx(user_id, hour(100), role.rank())
  flo = new_account(edit tx, "flo")
  for id in ["wake", "wifi", "gone"] {
    before.reports.insert((id, flo, "1"), report(2, none, 10, by: flo))
  }

  for id in ["wake", "sound", "wifi", "fan"] { before.glitches.insert(id, no_wake_row) }
  before.reports.insert(anns_key, report(2, none, 10))
  before.reports.insert(("wifi", "ann", "1"), report(2, none, 10))
  before.fixes.insert(("wifi", 1), fix("eve", 20))
  before.reports.insert(("wifi", "cy", "1"), report(1, 20, 30, fix_number: 1, by: "cy"))
  for id in ["eve", "gus"] {
    before.build_changes.insert(("wifi", 1, id), build_change(1, true, 50, said_at: 60))
  }

  before.reports.insert(
    ("wifi", "hal", "1"),
    report(1, 20, 30, fix_number: 1, by: "hal", is_on_old_build: true),
  )
  before.reports.insert(("wifi", "ivy", "1"), report(0, 20, 30, fix_number: 1, by: "ivy"))
  before.fixes.insert(("fan", 1), fix("eve", 20))
  before.mailed_confirmations.insert(("fan", 1), MailedConfirmation {})
  before.set_aside.insert(("wifi", "cy"), SetAside {
    reason: "A slip",
    engineer_id: "dan",
    at: hour(40),
  })

  before.threshold_changes.insert("1", threshold_set_by("lee", at: 0))
  before.asks.insert(("wifi", "ann"), Ask { engineer_id: "eve", at: hour(76) + 1ms })
  var after = copy before
  make_edit(edit after)
  saved_state.run_rules(before, after, edit tx)
  tx.broken_rule is none
}

test "only engineers can set someone else's name" {
  expect is_allowed("ann", :tester, db => db.names.put("ann", "Ann"))
  expect not is_allowed("bo", :tester, db => db.names.put("ann", "Ann"))
  expect is_allowed("eve", :engineer, db => db.names.put("ann", "Ann"))
}

test "only engineers add, edit or delete glitches" (role: Role) {
  renamed = Glitch { ..no_wake_row, title: "Dark screen" }
  is_engineer = role is not :tester
  expect is_allowed("eve", role, db => db.glitches.put(each("wake", "new"), renamed)) == is_engineer
  expect is_allowed("eve", role, db => db.glitches.remove("sound")) == is_engineer
}

test "only testers enter hours, and only their own" (role: Role) {
  user_id = each("ann", "bo")
  is_ann = user_id == "ann" and role is :tester
  expect is_allowed(user_id, role, db => db.reports.put(("wake", "ann", "2"), report(0, 10, 100)))
    == is_ann
  expect is_allowed(user_id, role, db => db.reports.put(anns_key, report(3, none, 10))) == is_ann
  expect is_allowed(user_id, role, db => db.reports.remove(anns_key)) == is_ann
}

test "a report's note belongs to its tester" {
  expect not is_allowed(
    "ann",
    :tester,
    db => db.reports.put(anns_key, report(2, none, 10, by: "bo")),
  )
  expect not is_allowed(
    "ann",
    :tester,
    db => db.reports.put(("wake", "ann", "2"), report(0, 10, 100, by: "bo")),
  )
}

test "no hour is reported twice" {
  overlapping = each(report(0, 9, 100), report(0, none, 100), report(0, 10, 101))
  expect not is_allowed("ann", :tester, db => db.reports.put(("wake", "ann", "2"), overlapping))
  expect not is_allowed("ann", :tester, db => db.reports.put(anns_key, report(2, none, 100)))
}

test "a correction can't move either end of its period" {
  (since, at) = each((some(20), 30), (some(10), 30), (some(21), 30), (none, 30), (some(20), 40))
  moved = report(1, since, at, fix_number: 1, by: "cy")
  expect is_allowed("cy", :tester, db => db.reports.put(("wifi", "cy", "1"), moved))
    == (since == 20 and at == 30)
}

test "one change can't add two reports on the same hours" {
  expect not is_allowed("ann", :tester, db => {
    for id in ["2", "3"] { db.reports.put(("wake", "ann", id), report(0, 10, 100)) }
  })
}

test "a tester's reports don't pile up" {
  (saved, at) = each((23, 99), (24, 99), (24, 77), (24, 76))
  sudden = report(1, none, 100, hours: 1)
  var before = State {}
  before.glitches.insert("wake", no_wake_row)
  for id in 0..saved {
    before.reports.insert(("wake", "ann", "{id}"), Report {
      ..sudden,
      since: hour(at),
      at: hour(at),
    })
  }

  var after = copy before, tx = saved_state.fake_tx("ann", hour(100), Role.tester.rank())
  after.reports.insert(("wake", "ann", "new"), Report { ..sudden, since: hour(100) - 59m })
  saved_state.run_rules(before, after, edit tx)
  expect (tx.broken_rule is none) == (saved == 23 or at == 76)
}

test "a glitch that has reports or fixes isn't deleted" {
  expect not is_allowed("eve", :engineer, db => db.glitches.remove(each("wake", "fan")))
}

test "a new report or fix is about a saved glitch" {
  id = each("wake", "gone")
  first = report(2, none, 100, by: "bo")
  expect is_allowed("bo", :tester, db => db.reports.put((id, "bo", "1"), first)) == (id == "wake")
  expect is_allowed("eve", :engineer, db => db.fixes.put((id, 1), fix("eve", 100)))
    == (id == "wake")
}

test "only engineers announce fixes, and none is ever changed" (role: Role) {
  expect is_allowed("eve", role, db => db.fixes.put(("wake", 1), fix("eve", 100)))
    == (role is not :tester)
  expect not is_allowed(
    "eve",
    role,
    db => db.fixes.put(("wake", 1), each(fix("dan", 100), fix("eve", 50))),
  )
  expect not is_allowed("eve", role, db => db.fixes.put(("wifi", 1), fix("eve", 100)))
  expect not is_allowed("eve", role, db => db.fixes.remove(("wifi", 1)))
}

test "a new fix has a tester who can vouch for it" (role: Role) {
  (failures, is_set_aside, is_disabled) = (each(0, 1), each(false, true), each(false, true))
  var before = State {}, tx = saved_state.fake_tx("eve", hour(100), Role.engineer.rank())
  ann = new_account(edit tx, "ann")
  members.set_role(edit tx, ann, role.rank(), members.allowed_by_app(), database)
  if is_disabled {
    members.disable(edit tx, ann, members.allowed_by_app(), database)
  }

  before.glitches.insert("wake", no_wake_row)
  before.reports.insert(("wake", ann, "1"), report(failures, none, 10, by: ann))
  doubt = SetAside { reason: "A slip", engineer_id: "eve", at: hour(40) }
  if is_set_aside { before.set_aside.insert(("wake", ann), doubt) }

  var after = copy before
  after.fixes.insert(("wake", 1), fix("eve", 100))
  saved_state.run_rules(before, after, edit tx)
  expect (tx.broken_rule is none)
    == (failures > 0 and role is :tester and not is_set_aside and not is_disabled)
}

test "a glitch's fixes are numbered in order" {
  number = each(0, 2, 3)
  expect is_allowed("eve", :engineer, db => db.fixes.put(("wifi", number), fix("eve", 100)))
    == (number == 2)
}

test "the reports from before a fix are closed" {
  closed: ReportKey = ("wifi", "ann", "1")
  expect not is_allowed("ann", :tester, db => db.reports.remove(closed))
  expect not is_allowed(
    "ann",
    :tester,
    db => db.reports.put(closed, report(0, none, 10, fix_number: each(0, 1))),
  )
  expect not is_allowed(
    "bo",
    :tester,
    db => db.reports.put(("wifi", "bo", "2"), report(9, none, 100, by: "bo")),
  )
  expect not is_allowed(
    "ann",
    :tester,
    db => db.reports.put(("wake", "ann", "2"), report(0, 10, 100, fix_number: 1)),
  )
}

test "hours from before a fix never count toward it" {
  since = each(19, 20)
  reply = report(0, since, 100, fix_number: 1, is_on_old_build: true)
  expect is_allowed("ann", :tester, db => db.reports.put(("wifi", "ann", "2"), reply))
    == (since == 20)

  // A newcomer has no earlier report, so only the fix bounds their period.
  first = report(1, each(some(19), none), 100, fix_number: 1, by: "di", is_on_old_build: true)
  expect not is_allowed("di", :tester, db => db.reports.put(("wifi", "di", "1"), first))
}

test "a report can't count toward a fix that isn't saved" {
  // The second fix stands alone, so counting gives 1 for the latest.
  var before = State {}
  before.glitches.insert("wake", no_wake_row)
  before.fixes.insert(("wake", 2), fix("eve", 20))
  var after = copy before, tx = saved_state.fake_tx("ann", hour(100), Role.tester.rank())
  after.reports.insert(anns_key, report(1, none, 100, fix_number: 1))
  saved_state.run_rules(before, after, edit tx)
  expect tx.broken_rule?.text() == "hours from before a fix never count toward it"
}

test "nobody vouches for their own fix" {
  (id, failures) = (each("eve", "gus"), each(0, 1))
  reply = report(failures, 50, 100, fix_number: 1, by: id)
  expect is_allowed(id, :tester, db => db.reports.put(("wifi", id, "1"), reply))
    == (id == "gus" or failures == 1)
}

test "nobody corrects a report into quiet hours during their own fix" {
  (announcer, failures) = (each("ann", "eve"), each(0, 2))
  var before = State {}
  before.fixes.insert(("wake", 1), fix(announcer, 20))
  before.reports.insert(anns_key, report(1, 20, 30, fix_number: 1, is_on_old_build: true))
  var after = copy before, tx = saved_state.fake_tx("ann", hour(100), Role.tester.rank())
  after.reports.put(anns_key, report(failures, 20, 30, fix_number: 1, is_on_old_build: true))
  saved_state.run_rules(before, after, edit tx)
  expect (tx.broken_rule is none) == (announcer == "eve" or failures == 2)
}

test "a recurrence is never taken back" {
  key: ReportKey = ("wifi", "cy", "1")
  expect is_allowed(
    "cy",
    :tester,
    db => db.reports.put(key, report(2, 20, 30, fix_number: 1, by: "cy")),
  )
  expect not is_allowed(
    "cy",
    :tester,
    db => db.reports.put(key, report(0, 20, 30, fix_number: 1, by: "cy")),
  )
  expect not is_allowed("cy", :tester, db => {
    db.build_changes.put(("wifi", 1, "cy"), build_change(1, true, 20, said_at: 20))
    db.reports.remove(key)
  })

  expect is_allowed("hal", :tester, db => db.reports.remove(("wifi", "hal", "1")))
}

test "only a tester says which build they're on" (role: Role) {
  user_id = each("ann", "bo")
  expect is_allowed(
    user_id,
    role,
    db => db.build_changes.put(("wifi", 1, "ann"), build_change(1, true, 90)),
  ) == (user_id == "ann" and role is :tester)
}

test "a change of build comes after the fix, the last report and the last change, and by now" {
  (id, number, earliest, previous) =
    each(("ann", 1, 20, none), ("cy", 2, 30, some(20)), ("gus", 2, 50, some(50)))
  at = each(earliest - 1, earliest, 100, 101)
  change = build_change(number, number == 1, at, previous: previous)
  expect is_allowed(id, :tester, db => db.build_changes.put(("wifi", 1, id), change))
    == (earliest <= at <= 100)
}

test "a change of build is the next one on the latest fix, and is never removed" {
  key: BuildKey = ("wifi", 1, "gus")
  wrong = each(
    build_change(1, false, 90, previous: 50),
    build_change(2, true, 90, previous: 50),
    build_change(2, false, 90, said_at: 90, previous: 50),
    build_change(2, false, 90, previous: 49),
    build_change(2, false, 90),
    build_change(2, false, 80, previous: 50).corrected_to(hour(90)),
  )
  expect not is_allowed("gus", :tester, db => db.build_changes.put(key, wrong))
  expect not is_allowed("gus", :tester, db => db.build_changes.remove(key))
  for (glitch_id, number) in [("wake", 0), ("wifi", 0), ("wifi", 2)] {
    expect not is_allowed(
      "ann",
      :tester,
      db => db.build_changes.put((glitch_id, number, "ann"), build_change(1, true, 90)),
    )
  }
}

test "only a tester corrects their own install" (role: Role) {
  user_id = each("gus", "bo")
  corrected = build_change(1, true, 50, said_at: 60).corrected_to(hour(40))
  expect is_allowed(user_id, role, db => db.build_changes.put(("wifi", 1, "gus"), corrected))
    == (user_id == "gus" and role is :tester)
}

// Returns whether the rules let Ann replace one change with another at hour 100. They're on the
// first fix, which was at hour 20.
fn may_replace(
  saved: BuildChange,
  change: BuildChange,
  reported: Report? = none,
  fix_count: Int = 1,
) -> Bool {
  var before = State {}, tx = saved_state.fake_tx("ann", hour(100), Role.tester.rank())
  for number in 1..=fix_count { before.fixes.insert(("wake", number), fix("eve", 20)) }
  if reported is some(row) { before.reports.insert(anns_key, row) }
  before.build_changes.insert(("wake", 1, "ann"), saved)
  var after = copy before
  after.build_changes.put(("wake", 1, "ann"), change)
  saved_state.run_rules(before, after, edit tx)
  tx.broken_rule is none
}

test "a corrected install comes after the fix and the change before it, and by now" {
  (saved, earliest) = each(
    (build_change(1, true, 50), 20),
    (build_change(3, true, 50, previous: 30), 30),
    (build_change(3, true, 50), 50),
    (build_change(3, true, 50).corrected_to(hour(70)), 50),
  )
  at = each(earliest - 1, earliest, 100, 101)
  expect may_replace(saved, saved.corrected_to(hour(at))) == (earliest <= at <= 100)
}

test "a corrected install leaves each report on its own side" {
  (saved, at) = (build_change(1, true, 50), each(39, 40, 60, 61, 80))
  (change, reply) = (saved.corrected_to(hour(at)), report(0, 60, 70, fix_number: 1))
  on_old_build = report(0, 30, 40, fix_number: 1, is_on_old_build: true)
  expect may_replace(saved, change, reported: on_old_build) == (at >= 40)
  expect may_replace(saved, change, reported: reply) == (at <= 60)
}

test "a correction changes just the time, and only of an install of the latest fix" {
  saved = build_change(3, true, 50, said_at: 60, previous: 30)
  change = saved.corrected_to(hour(40))
  expect may_replace(saved, change) and not may_replace(saved, change, fix_count: 2)
  expect not may_replace(
    saved,
    each(
      BuildChange { ..change, said_at: hour(100) },
      BuildChange { ..change, is_running: false },
      BuildChange { ..change, previous_at: hour(20) },
      BuildChange { ..change, first_given: none },
    ),
  )

  gone_back = build_change(2, false, 50, previous: 30)
  expect not may_replace(gone_back, gone_back.corrected_to(hour(40)))
}

test "a new report is on its tester's build, and begins after their last change" {
  (id, since, is_on_old_build) = (each("ann", "gus", "ivy"), each(49, 50), each(false, true))
  added = report(0, since, 100, fix_number: 1, by: id, is_on_old_build: is_on_old_build)
  expect is_allowed(id, :tester, db => db.reports.put(("wifi", id, "2"), added))
    == (is_on_old_build == (id == "ann") and (id != "gus" or since == 50))
}

test "a report that comes with a change ends at it, and says when it was sent" {
  (at, sent_later) = (each(79, 80, 100), each(some(hour(100)), some(hour(90)), none))
  added = Report { ..report(0, 50, at, fix_number: 1, by: "gus"), sent_later }
  expect is_allowed("gus", :tester, db => {
    db.reports.put(("wifi", "gus", "1"), added)
    db.build_changes.put(("wifi", 1, "gus"), build_change(2, false, 80, previous: 50))
  }) == (at == 80 and sent_later == hour(100))
}

test "a saved report never moves to another build" {
  (id, is_on_old_build) = (each("cy", "hal"), each(false, true))
  edited = report(2, 20, 30, fix_number: 1, by: id, is_on_old_build: is_on_old_build)
  expect is_allowed(id, :tester, db => db.reports.put(("wifi", id, "1"), edited))
    == (is_on_old_build == (id == "hal"))
}

test "withdrawing a reply doesn't change a build" {
  is_saved = each(false, true)
  expect is_allowed("ivy", :tester, db => {
    if is_saved {
      db.build_changes.put(("wifi", 1, "ivy"), build_change(1, true, 20, said_at: 20))
    }

    db.reports.remove(("wifi", "ivy", "1"))
  }) == is_saved
}

test "only a lead changes the threshold, and on the record" (role: Role) {
  expect is_allowed("lee", role, db => db.threshold_changes.put("2", threshold_set_by("lee")))
    == (role is :lead)
  expect not is_allowed("lee", role, db => db.threshold_changes.put("2", threshold_set_by("kim")))
  expect not is_allowed("kim", role, db => db.threshold_changes.put("1", threshold_set_by("kim")))
  expect not is_allowed("lee", role, db => db.threshold_changes.remove("1"))
  backdated = threshold_set_by("lee", at: 99)
  expect not is_allowed("lee", role, db => db.threshold_changes.put("2", backdated))
}

test "only engineers set hours aside or put them back" (role: Role) {
  doubt = SetAside { reason: "A slip", engineer_id: "eve", at: hour(100) }
  expect is_allowed("eve", role, db => db.set_aside.put(("wake", "ann"), doubt))
    == (role is not :tester)
  expect is_allowed("eve", role, db => db.set_aside.remove(("wifi", "cy"))) == (role is not :tester)
  expect not is_allowed("dan", role, db => db.set_aside.put(("wake", "ann"), doubt))
}

test "only engineers ask a tester, and at most once a day" (role: Role) {
  ask = Ask { engineer_id: "eve", at: hour(100) }
  expect is_allowed("eve", role, db => db.asks.put(("wifi", "cy"), ask)) == (role is not :tester)
  expect not is_allowed("eve", role, db => db.asks.put(("wifi", "ann"), ask))
  expect not is_allowed("eve", role, db => db.asks.remove(("wifi", "ann")))
  expect not is_allowed("dan", role, db => db.asks.put(("wifi", "cy"), ask))

  // If an ask could be backdated, the next could follow at once.
  expect not is_allowed("eve", role, db => db.asks.put(("wifi", "cy"), Ask { ..ask, at: hour(76) }))
}

test "no user changes the record of what was mailed" (role: Role) {
  (user_id, told) = (each("", "eve"), MailedConfirmation { taken_back_from: ["eve"] })
  for id in ["wifi", "fan"] {
    expect is_allowed(user_id, role, db => db.mailed_confirmations.put((id, 1), told))
      == (user_id == "")
  }

  expect is_allowed(user_id, role, db => db.mailed_confirmations.remove(("fan", 1)))
    == (user_id == "")
}
