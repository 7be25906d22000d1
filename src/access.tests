import calls { Edit }
import server/access_test { Customer }
import server/scenarios { Reply, TestClient, anonymous, move_clock }
import server/two_worlds
import ../share/ago { Ago }
import ./account { joined, signed_in }
import ./builds
import ./glitches { no_wake }
import ./main { play }
import ./people { invited }
import ./reports { Basis }
import ./set_aside
import ./state { Reason }
import ./asks
import ./team {
  Team, another_glitch, answer, before_any_fix, new_team, on_first_fix, team_with_fix,
}
import ./threshold
import ./testers

// This fails if a user can see or change what's another's, or use what's only for staff. It finds
// each export by itself. What the app is meant to share is listed here.
test "each route keeps users apart" with scenarios {
  set_time_limit(5m)
  access_test.run(play, set_up_users, [
    :shared("/_calls/account/join"),
    :shared("/_calls/reset/*"),
    :shared("/_calls/overview/list"),
    :shared("/_calls/glitches/one"),
    :shared("/_calls/fixes/list"),
    :shared("/_calls/results/*"),
    :shared("/_calls/threshold/setting"),
    :shared("/_calls/testers/forecast"),  // Every tester gets none.
    // Any tester may ask about any glitch, but what they get or change has to be their own.
    :shared_input("/_calls/reports/*", "glitch_id"),
    :shared_input("/_calls/builds/*", "glitch_id"),
    :shared_input("/_calls/testers/list", "glitch_id"),
  ])
}

// The test above lets a `:shared` route send anything. This one plays a scene twice, changing only
// a secret, and fails if any route then sends an outsider something different. So do the others.
test "only engineers can tell what a tester's email address is" with scenarios {
  set_time_limit(5m)
  two_worlds.run(play, worlds => {
    (admin, (bo, _)) = (signed_in("admin"), invited("bo"))
    _ = worlds.secretly_either(
      owner: admin,
      outsiders: [bo, anonymous()],
      () => admin.post_call(Server.people.invite("Ann", "ann@example.com", :tester)),
      () => admin.post_call(Server.people.invite("Ann", "amy@example.com", :tester)),
    )
    try_other_calls([bo, anonymous()], "glitch", "tester")
  })
}

test "a tester can't tell what another's note says" with scenarios {
  set_time_limit(5m)
  two_worlds.run(play, worlds => {
    team = team_with_fix()
    _ = worlds.secretly_either(
      owner: team.ann,
      outsiders: [copy team.bo, anonymous()],
      () => team.ann.post_call(
        Server.reports.add(team.glitch, on_first_fix, answer(0, 20, "In hospital"))
      ),
      () => team.ann.post_call(
        Server.reports.add(team.glitch, on_first_fix, answer(0, 20, "On holiday"))
      ),
    )
    try_other_calls([copy team.bo, anonymous()], team.glitch, team.id_of(team.ann))
  })
}

test "a tester can't tell which of the others has replied" with scenarios {
  set_time_limit(5m)
  two_worlds.run(play, worlds => {
    (team, cy) = (new_team(), joined("cy"))
    for tester in [copy team.ann, copy team.bo, copy cy] { team.report(tester, 4, 200) }
    team.roll_out("24.1")
    team.install(cy)
    move_clock(200h)
    reply = Server.reports.add(team.glitch, on_first_fix, answer(0, 20))
    _ = worlds.secretly_either(
      owner: team.eve,
      outsiders: [copy team.bo, anonymous()],
      () => team.ann.post_call(reply),
      () => cy.post_call(reply),
    )
    try_other_calls([copy team.bo, anonymous()], team.glitch, team.id_of(team.ann))
  })
}

test "a tester can't tell which of the others is running the fix, or since when" with scenarios {
  set_time_limit(5m)
  two_worlds.run(play, worlds => {
    (team, cy) = (new_team(), joined("cy"))
    for tester in [copy team.ann, copy team.bo, copy cy] { team.report(tester, 4, 200) }
    team.announce("24.1")
    move_clock(200h)
    team.install(team.bo, hours_ago: 200)
    basis = team.basis(team.ann)
    _ = worlds.secretly_either(
      owner: team.eve,
      outsiders: [copy team.bo, anonymous()],
      () => team.ann.post_call(
        Server.builds.change(team.glitch, basis, true, Ago { count: 1, unit: :day }, answer(1, 20))
      ),
      () => cy.post_call(
        Server.builds.change(team.glitch, basis, true, Ago { count: 3, unit: :day }, answer(1, 20))
      ),
    )
    try_other_calls([copy team.bo, anonymous()], team.glitch, team.id_of(team.ann))
  })
}

test "a tester can't tell who corrected their install, or to when" with scenarios {
  set_time_limit(5m)
  two_worlds.run(play, worlds => {
    (team, cy) = (new_team(), joined("cy"))
    for tester in [copy team.ann, copy team.bo, copy cy] { team.report(tester, 4, 200) }
    team.announce("24.1")
    move_clock(200h)
    team.install(team.bo, hours_ago: 200)
    for tester in [copy team.ann, copy cy] { team.install(tester) }
    _ = worlds.secretly_either(
      owner: team.eve,
      outsiders: [copy team.bo, anonymous()],
      () => team.ann.post_call(Server.builds.correct_install(team.glitch, on_first_fix, Ago {
        count: 1,
        unit: :day,
      })),
      () => cy.post_call(Server.builds.correct_install(team.glitch, on_first_fix, Ago {
        count: 4,
        unit: :day,
      })),
    )
    try_other_calls([copy team.bo, anonymous()], team.glitch, team.id_of(team.ann))
  })
}

test "a tester can't tell which of the others has had the glitch" with scenarios {
  set_time_limit(5m)
  two_worlds.run(play, worlds => {
    (team, (cy, cy_id)) = (new_team(), invited("cy"))
    team.report(team.bo, 3, 300)
    report = Server.reports.add(team.glitch, before_any_fix, answer(4, 200))
    _ = worlds.secretly_either(
      owner: team.eve,
      outsiders: [copy team.bo, anonymous()],
      () => team.ann.post_call(report),
      () => cy.post_call(report),
    )
    try_other_calls([copy team.bo, anonymous()], team.glitch, cy_id)

    // A build can only be changed once there's a fix.
    fixed = another_glitch(team, "Hiss")
    fixed.announce("24.1")
    fixed.install(team.bo)
    fixed.correct_install(team.bo, 0)
  })
}

test "a tester can't tell which of the others was asked or set aside, or why" with scenarios {
  set_time_limit(5m)
  is_asking = each(true, false)
  two_worlds.run(play, worlds => {
    (team, cy) = (new_team(), joined("cy"))
    for tester in [copy team.ann, copy team.bo, copy cy] { team.report(tester, 4, 200) }
    team.announce("24.1")
    (ann_id, cy_id) = (team.id_of(team.ann), team.id_of(cy))
    _ = worlds.secretly_either(
      owner: team.eve,
      outsiders: [copy team.bo, anonymous()],
      () => single_out(team, ann_id, is_asking, "A different laptop"),
      () => single_out(team, cy_id, is_asking, "Made up"),
    )
    try_other_calls([copy team.bo, anonymous()], team.glitch, ann_id)
  })
}

fn single_out(team: Team, tester_id: Str, is_asking: Bool, reason: Reason) -> Reply {
  if is_asking {
    return team.eve.post_call(Server.asks.send(team.glitch, tester_id))
  }

  team.eve.post_call(Server.set_aside.add(team.glitch, tester_id, reason))
}

// two_worlds can't make up arguments for these, so the scene sends them.
fn try_other_calls(outsiders: [TestClient], glitch_id: Str, tester_id: Str) {
  for outsider in outsiders {
    expect outsider.send(Server.asks.send(glitch_id, tester_id)) fails _
    expect outsider.send(Server.set_aside.add(glitch_id, tester_id, "A slip")) fails _
    expect outsider.send(Server.set_aside.undo(glitch_id, tester_id)) fails _
    expect outsider.send(Server.threshold.change(Edit.of(3, 1))) fails _
    for (fix_number, build_changes) in [(0, 0), (1, 0), (1, 1)] {
      (basis, ago) = (Basis { fix_number, build_changes }, Ago { count: 0, unit: :hour })
      _ = outsider.post_call(Server.builds.correct_install(glitch_id, basis, ago))
      _ = outsider.post_call(Server.builds.change(glitch_id, basis, build_changes == 0, ago, none))
    }
  }
}

// List what a lower role may use after `except`, so that a route that's added later is refused too.
const only_for_leads = """
  /_calls/threshold/change
  /_calls/people/* except /_calls/people/list /_calls/people/invite /_calls/people/withdraw
  /_calls/people/set_disabled
  """

const needs_an_account = """
  /_calls/* except /_calls/account/join /_calls/account/sign_in /_calls/reset/* /_calls/sign_out
  """

// This is called for each of two users, on one server. If the test can't make an export work, it
// prints a line to add here, and a release waits for that.
fn set_up_users(name: Str) -> Customer {
  (user, signed_out, admin) = (joined(name), joined("old-{name}"), signed_in("admin"))
  expect signed_out.post("/_calls/sign_out", "").status() == 204
  ((clerk, _), (leaver, leaver_id)) =
    (invited("clerk-{name}", :engineer), invited("left-{name}", :engineer))
  (disabled, disabled_id) = invited("gone-{name}", :engineer)
  admin.send(Server.people.set_disabled(disabled_id, true))
  glitch = leaver.send(Server.glitches.add(no_wake))
  user.send(Server.reports.add(glitch, before_any_fix, answer(4, 200)))
  first = copy user.send(Server.reports.list(glitch))[0].written
  with_note = Edit.of(first.answer, answer(4, 200, "{name} was on a train"))
  _ = user.send(Server.reports.correct(glitch, first.id, with_note))
  fixed = Team {
    eve: copy clerk,
    ann: copy user,
    bo: copy user,
    glitch: clerk.send(Server.glitches.add(no_wake)),
  }

  fixed.report(user, 4, 200)
  fixed.announce("24.1")
  fixed.install(user)
  fixed.correct_install(user, 0)
  _ = user.send(Server.testers.list(fixed.glitch, 1))
  Customer {
    people: [user],
    staff: [copy admin, copy clerk],  // They may see every user's data.
    staff_only: [
      "/_calls/people/*", "/_calls/glitches/add", "/_calls/glitches/update",
      "/_calls/glitches/delete", "/_calls/fixes/announce", "/_calls/asks/*", "/_calls/set_aside/*",
      "/_calls/threshold/change",
    ],
    refused: [
      (signed_out, needs_an_account),
      (disabled, needs_an_account),
      (clerk, only_for_leads),
    ],
    leavers: [(leaver, admin.new_call(Server.people.set_disabled(leaver_id, true)))],
  }
}
