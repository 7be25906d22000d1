// What an earlier release saved or queued still works.
import calls { Seen }
import json
import server/backend
import server/jobs { Queue }
import server/rules
import server/saved_state
import server/scenarios { checkpoint, start }
import ../share/ago { Ago, Count }
import ../share/usage { Failures, Hours }
import ./account { signed_in }
import ./builds
import ./letters
import ./main { scene_settings, serve }
import ./notices { Notice, Requests }
import ./people { id_of }
import ./reports { Basis, WrittenReport }
import ./saved_rows { build_change, fix, hour, report, state_with_fix }
import ./state { State, database }
import ./survey
import ./team { answer, confirmed, just_now, set_threshold, subjects, taken_back, team_with_fix }

// ## Data from before testers gave their build

// The rows that an earlier release saved when this tester had replied to the fix at hour 100.
fn saved_earlier(tester_id: Str, failures: Failures, hours: Hours) -> State {
  var db = state_with_fix()
  reply = report(failures, 0, 100, hours: hours, fix_number: 1, by: tester_id)
  db.reports.insert(("wake", tester_id, "2"), reply)
  db
}

test "whoever replied in an earlier release has run the fix since its announcement" {
  var db = saved_earlier("ann", 0, 100)
  found = survey.latest(db, "wake")
  expect found.verdict.status is :watching and found.verdict.expected == 2
  expect ["ann", "bo"].map(id => found.running_since(db, id)) == [hour(0), none]
  expect ["ann", "bo"].map(id => db.is_running("wake", id)) == [true, false]

  // That's about the fix that she replied to, and no later one.
  db.fixes.insert(("wake", 2), fix("eve", 200))
  expect not db.is_running("wake", "ann")
  expect survey.of_fix(db, "wake", 1).running_since(db, "ann") == hour(0)

  reopened = saved_earlier("bo", 1, 20)
  expect survey.latest(reopened, "wake").verdict.status is :reopened
}

test "they're still running it if they withdraw that reply, and can go back" {
  before = saved_earlier("ann", 0, 100)
  var db = copy before, tx = saved_state.fake_tx("ann", hour(200), 0)
  (ann, is_withdrawing) = (backend.fake_user("ann"), each(true, false))
  if is_withdrawing {
    reports.withdraw(ann, edit db, edit tx, Seen.of(WrittenReport {
      id: "2",
      glitch_id: "wake",
      answer: answer(0, 100),
    }))
  } else {
    builds.change(
      ann,
      edit db,
      edit tx,
      "wake",
      Basis { fix_number: 1, build_changes: 1 },
      false,
      just_now,
      answer(0, 50),
    )
  }

  saved_state.run_rules(before, db, edit tx)
  expect tx.broken_rule is none and db.is_running("wake", "ann") == is_withdrawing
  expect survey.latest(db, "wake").verdict.expected == if is_withdrawing { 0 } else { 3 }
}

// Corrects Ann's install at hour 200, and expects the rules to allow whatever is saved.
fn correct_saved(edit db: State, hours_ago: Count) {
  var tx = saved_state.fake_tx("ann", hour(200), 0)
  (before, basis) = (copy db, reports.current_basis(db, "wake", "ann"))
  ago = Ago { count: hours_ago, unit: :hour }
  builds.correct_install(backend.fake_user("ann"), edit db, edit tx, "wake", basis, ago)
  saved_state.run_rules(before, db, edit tx)
  expect tx.broken_rule is none
}

test "an install that only a reply shows can't be moved past that reply's start" {
  var db = saved_earlier("ann", 0, 100)
  expect correct_saved(edit db, 199) fails calls.CallError(e)
    and e.message.contains("latest that you can say is 200")
  correct_saved(edit db, 200)
  expect db.last_change("wake", "ann")?.running_since() == hour(0)
}

test "an install from before corrections can be put earlier, unless its tester had gone back" {
  var db = saved_earlier("bo", 0, 100)
  number = each(1, 3)
  db.build_changes.insert(("wake", 1, "ann"), build_change(number, true, 150, said_at: 150))
  for hours_ago in [0, 10, 50] { correct_saved(edit db, hours_ago) }
  if number == 1 {
    correct_saved(edit db, 200)
  } else {
    expect correct_saved(edit db, 51) fails calls.CallError(e)
      and e.message.contains("no record of when you went back")
  }

  expect db.unreported_since("wake", "ann") == hour(if number == 1 { 0 } else { 150 })
}

// ## Mail that was left waiting

// An earlier release took a rate as it was reported, so it saved these rows and queued this notice.
test "a fix that was confirmed on 3 hours is watched again, and its waiting mail is dropped" {
  var db = state_with_fix()
  db.reports.insert(("wake", "cy", "1"), report(1, 0, 0, hours: 1, fix_number: 1, by: "cy"))
  db.fixes.insert(("wake", 2), fix("eve", 0))
  db.reports.insert(("wake", "cy", "2"), report(0, 0, 3, hours: 3, fix_number: 2, by: "cy"))
  verdict = survey.latest(db, "wake").verdict
  expect verdict.status is :watching and verdict.expected == 0.06 and verdict.hours == 3
  expect letters.confirmation(
    db,
    Notice { kind: :confirmed, user_id: "eve", glitch_id: "wake", fix_number: 2 },
    is_passed_on: false,
  ) is none
}

// Earlier releases had just one queue.
fn queue_as_earlier_release(waiting: Str) {
  notice = json.decode<Notice>(waiting)
  with saved_state.Store = database.open(state.store_options) {
    database.change(
      rules.no_caller(),
      (_, tx) => Requests {}.add(edit tx, notice.glitch_id, notice),
    )
  }
}

// Serves as usual, after queueing any notice that's in the setting WAITING.
fn serve_after_earlier_release() -> u8 {
  if Env.get("WAITING") is some(waiting) {
    queue_as_earlier_release(waiting) catch _ { return 1 }
  }

  serve()
}

test "a confirmation that an earlier release left among the requests is mailed and taken back"
    with scenarios {
  settings = scene_settings()
  scenarios.run(serve_after_earlier_release, settings: settings.map(it => it[..]), () => {
    (team, admin) = (team_with_fix(), signed_in("admin"))
    team.report(team.ann, 0, 100)
    set_threshold(admin, 2)  // This confirms it, and queues no mail.
    (eve, since) = (id_of(admin, "eve"), checkpoint())
    waiting = json.fill(
      `{"kind": "confirmed", "user_id": ?, "glitch_id": ?, "fix_number": 1}`,
      eve,
      team.glitch,
    )
    start(["WAITING={waiting}"])
    expect subjects(since, "eve") == [confirmed]
    set_threshold(admin, 3)
    expect subjects(since, "eve") == [confirmed, taken_back]
  })
}
