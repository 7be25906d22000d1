// What earlier releases saved still means the same.
import calls { Seen }
import server/backend
import server/saved_state
import server/scenarios
import ../share/ago { Ago, Count }
import ../share/usage { Failures, Hours }
import ./builds
import ./reports { Basis, WrittenReport }
import ./saved_rows { build_change, fix, hour, report, state_with_fix }
import ./state { State }
import ./survey
import ./team { answer, just_now }

// The rows that an earlier release saved when this tester had replied to the fix at hour 100.
fn saved_earlier(tester_id: Str, failures: Failures, hours: Hours) -> State {
  var db = state_with_fix()
  reply = report(failures, 0, 100, hours: hours, fix_number: 1, by: tester_id)
  db.reports.insert(("wake", tester_id, "2"), reply)
  db
}

test "whoever replied in an earlier release has run the fix since its announcement" {
  var db = saved_earlier("ann", 0, 100)
  found = survey.latest(db, "wake")
  expect found.verdict.status is :watching and found.verdict.expected == 2
  expect ["ann", "bo"].map(id => found.running_since(db, id)) == [hour(0), none]
  expect ["ann", "bo"].map(id => db.is_running("wake", id)) == [true, false]

  // That's about the fix that she replied to, and no later one.
  db.fixes.insert(("wake", 2), fix("eve", 200))
  expect not db.is_running("wake", "ann")
  expect survey.of_fix(db, "wake", 1).running_since(db, "ann") == hour(0)

  reopened = saved_earlier("bo", 1, 20)
  expect survey.latest(reopened, "wake").verdict.status is :reopened
}

test "they're still running it if they withdraw that reply, and can go back" {
  before = saved_earlier("ann", 0, 100)
  var db = copy before, tx = saved_state.fake_tx("ann", hour(200), 0)
  (ann, is_withdrawing) = (backend.fake_user("ann"), each(true, false))
  if is_withdrawing {
    reports.withdraw(ann, edit db, edit tx, Seen.of(WrittenReport {
      id: "2",
      glitch_id: "wake",
      answer: answer(0, 100),
    }))
  } else {
    builds.change(
      ann,
      edit db,
      edit tx,
      "wake",
      Basis { fix_number: 1, build_changes: 1 },
      false,
      just_now,
      answer(0, 50),
    )
  }

  saved_state.run_rules(before, db, edit tx)
  expect tx.broken_rule is none and db.is_running("wake", "ann") == is_withdrawing
  expect survey.latest(db, "wake").verdict.expected == if is_withdrawing { 0 } else { 3 }
}

// Corrects Ann's install at hour 200, and expects the rules to allow whatever is saved.
fn correct_saved(edit db: State, hours_ago: Count) {
  var tx = saved_state.fake_tx("ann", hour(200), 0)
  (before, basis) = (copy db, reports.current_basis(db, "wake", "ann"))
  ago = Ago { count: hours_ago, unit: :hour }
  builds.correct_install(backend.fake_user("ann"), edit db, edit tx, "wake", basis, ago)
  saved_state.run_rules(before, db, edit tx)
  expect tx.broken_rule is none
}

test "an install that only a reply shows can't be moved past that reply's start" {
  var db = saved_earlier("ann", 0, 100)
  expect correct_saved(edit db, 199) fails calls.CallError(e)
    and e.message.contains("latest that you can say is 200")
  correct_saved(edit db, 200)
  expect db.last_change("wake", "ann")?.running_since() == hour(0)
}

test "an install from before corrections can be put earlier, unless its tester had gone back" {
  var db = saved_earlier("bo", 0, 100)
  number = each(1, 3)
  db.build_changes.insert(("wake", 1, "ann"), build_change(number, true, 150, said_at: 150))
  for hours_ago in [0, 10, 50] { correct_saved(edit db, hours_ago) }
  if number == 1 {
    correct_saved(edit db, 200)
  } else {
    expect correct_saved(edit db, 51) fails calls.CallError(e)
      and e.message.contains("no record of when you went back")
  }

  expect db.unreported_since("wake", "ann") == hour(if number == 1 { 0 } else { 150 })
}
