// These tests break each rule in `State.rules` on purpose. The mutations never do, so nothing else
// would notice if a rule were weakened or removed.

const no_wake = Glitch { title: "No wake", area: :sleep, symptoms: "", opened_at: Moment.epoch() }

// Returns whether the rules let someone make this edit to a State that has one glitch.
fn is_allowed(user_id: Str, role: Role, make_edit: fn(edit State)) -> Bool {
  var before = State {}
  before.glitches.insert("wake", no_wake)
  var after = copy before, tx = saved_state.fake_tx(user_id, Moment.epoch(), role.rank())
  make_edit(edit after)
  saved_state.run_rules(before, after, edit tx)
  tx.broken_rule is none
}

test "only engineers can set someone else's name" {
  expect is_allowed("ann", :tester, db => db.names.put("ann", "Ann"))
  expect not is_allowed("bo", :tester, db => db.names.put("ann", "Ann"))
  expect is_allowed("eve", :engineer, db => db.names.put("ann", "Ann"))
}

test "only engineers add, edit or delete glitches" (role: Role) {
  renamed = Glitch { ..no_wake, title: "Dark screen" }
  is_engineer = role is not :tester
  expect is_allowed("eve", role, db => db.glitches.put(each("wake", "new"), renamed)) == is_engineer
  expect is_allowed("eve", role, db => db.glitches.remove("wake")) == is_engineer
}
