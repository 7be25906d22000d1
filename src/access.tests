import calls { Edit }
import server/access_test { Customer }
import server/scenarios { anonymous }
import server/two_worlds
import ./account { joined, signed_in }
import ./glitches { no_wake }
import ./main { play }
import ./people { invited }
import ./team { answer }
import ./reports

// This fails if a user can see or change what's another's, or use what's only for staff. It finds
// each export by itself. What the app is meant to share is listed here.
test "each route keeps users apart" with scenarios {
  set_time_limit(5m)
  access_test.run(play, set_up_users, [
    :shared("/_calls/account/join"),
    :shared("/_calls/reset/*"),
    :shared("/_calls/overview/list"),
    :shared("/_calls/glitches/one"),
    :shared("/_calls/fixes/list"),
    :shared("/_calls/results/*"),
    :shared("/_calls/threshold/setting"),
    // Any tester may ask about any glitch, but what they get or change has to be their own.
    :shared_input("/_calls/reports/*", "glitch_id"),
    :shared_input("/_calls/testers/list", "glitch_id"),
  ])
}

// The test above lets a `:shared` route send anything. This one plays a scene twice, changing only
// a secret, and fails if any route then sends an outsider something different. Copy it for each
// thing that your app hides, such as a private title or a bid.
test "only staff can tell what a member's email address is" with scenarios {
  set_time_limit(5m)
  two_worlds.run(play, worlds => {
    (admin, (bo, _)) = (signed_in("admin"), invited("bo"))
    _ = worlds.secretly_either(
      owner: admin,
      outsiders: [bo, anonymous()],
      () => admin.post_call(Server.people.invite("Ann", "ann@example.com", :tester)),
      () => admin.post_call(Server.people.invite("Ann", "amy@example.com", :tester)),
    )
  })
}

// List what a lower role may use after `except`, so that a route that's added later is refused too.
const only_for_leads = """
  /_calls/threshold/change
  /_calls/people/* except /_calls/people/list /_calls/people/invite /_calls/people/withdraw
  /_calls/people/set_disabled
  """

// This is called for each of two users, on one server. If the test can't make an export work, it
// prints a line to add here, and a release waits for that.
fn set_up_users(name: Str) -> Customer {
  (user, signed_out, admin) = (joined(name), joined("old-{name}"), signed_in("admin"))
  expect signed_out.post("/_calls/sign_out", "").status() == 204
  ((clerk, _), (leaver, leaver_id)) =
    (invited("clerk-{name}", :engineer), invited("left-{name}", :engineer))
  glitch = clerk.send(Server.glitches.add(no_wake))
  user.send(Server.reports.add(glitch, 0, answer(4, 200)))
  first = copy user.send(Server.reports.list(glitch))[0].written
  with_note = Edit.of(first.answer, answer(4, 200, "{name} was on a train"))
  _ = user.send(Server.reports.correct(glitch, first.id, with_note))
  Customer {
    people: [user],
    staff: [copy admin, copy clerk],  // They may see every user's data.
    staff_only: [
      "/_calls/people/*", "/_calls/glitches/add", "/_calls/glitches/update",
      "/_calls/glitches/delete", "/_calls/fixes/announce", "/_calls/asks/*", "/_calls/set_aside/*",
      "/_calls/threshold/change",
    ],
    refused: [(signed_out, "/_calls/account/me"), (clerk, only_for_leads)],
    leavers: [(leaver, admin.new_call(Server.people.set_disabled(leaver_id, true)))],
  }
}
