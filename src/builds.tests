import server/scenarios { move_clock }
import ./account { joined, signed_in }
import ./main { play }
import ./team { Team, another_glitch, new_team }

// Ann has had the glitch once every 50 hours and Bo once every 100. Eve has just announced a fix.
pub fn just_announced() -> Team {
  team = new_team()
  team.report(team.ann, 4, 200)
  team.report(team.bo, 3, 300)
  team.announce("24.1")
  team
}

const just_now = Ago { count: 0, unit: :hour }

test "any tester can install a fix, go back and install it again, for that glitch alone"
    with scenarios {
  play(() => {
    team = just_announced()
    hiss = another_glitch(team, "Hiss")
    hiss.announce("24.2")
    tester = if each(true, false) { copy team.ann } else { joined("cy") }
    expect not team.is_running(tester)
    team.install(tester)
    expect team.is_running(tester) and not team.is_running(team.bo) and not hiss.is_running(tester)
    expect team.install(tester) fails e and e.message == "That's the build that you're already on."
    team.go_back(tester)
    expect not team.is_running(tester)
    team.install(tester)
    expect team.is_running(tester)
    team.announce("24.3")
    expect not team.is_running(tester)
  })
}

test "nobody installs a fix that isn't the latest, and an engineer has no build" with scenarios {
  play(() => {
    team = new_team()
    team.report(team.ann, 4, 200)
    expect team.install(team.ann) fails e and e.message == "There's no fix to install yet."
    team.announce("24.1")
    late = Server.builds.change(team.glitch, team.basis(team.ann), true, just_now)
    team.announce("24.2")
    expect team.ann.send(late) fails e and e.message.contains("A fix was announced")
    for staff in [copy team.eve, signed_in("admin")] {
      expect team.install(staff) fails e and e.kind is :forbidden
    }
  })
}

test "a change can't be before the fix, the last report or the last change" with scenarios {
  play(() => {
    team = just_announced()
    expect team.install(team.bo, hours_ago: 1) fails e
      and e.message
        == "The earliest that you can say is now, since it can't be before the fix was announced."
    move_clock(100h)
    expect team.install(team.bo, hours_ago: each(101, Int.max_value())) fails e
      and e.message.starts_with("The earliest that you can say is 100 hours ago")
    team.install(team.bo, hours_ago: 60)
    expect team.go_back(team.bo, hours_ago: 61) fails e
      and e.message.ends_with("60 hours ago, since it can't be before your last change of build.")
    team.report(team.bo, 0, 10)
    move_clock(1h)
    expect team.go_back(team.bo, hours_ago: 2) fails e
      and e.message.ends_with("1 hour ago, since it can't be before the end of your last report.")
    team.go_back(team.bo, hours_ago: 1)
  })
}

test "a day ago is 24 hours ago, and the next report has to fit in the time since" with scenarios {
  play(() => {
    team = just_announced()
    move_clock(119h)
    basis = team.basis(team.bo)
    too_early = Ago { count: each(5, Int.max_value()), unit: :day }
    expect team.bo.send(Server.builds.change(team.glitch, basis, true, too_early)) fails e
      and e.message.contains("119 hours ago")
    team.bo.send(Server.builds.change(team.glitch, basis, true, Ago { count: 4, unit: :day }))
    expect team.report(team.bo, 0, 97) fails e and e.message.contains("at most 96 hours")
    team.report(team.bo, 0, 96)
  })
}

test "a change that arrives late doesn't undo a newer one" with scenarios {
  play(() => {
    team = just_announced()
    late = Server.builds.change(team.glitch, team.basis(team.ann), true, just_now)
    team.install(team.ann)
    team.go_back(team.ann)
    expect team.ann.send(late) fails e and e.message.contains("Your build changed")
    expect not team.is_running(team.ann)
  })
}

test "if the server's clock is set back, a tester can still install a fix and reopen it"
    with scenarios {
  play(() => {
    team = just_announced()
    move_clock(-50h)
    expect team.install(team.ann, hours_ago: 1) fails e and e.kind is :invalid
    team.install(team.ann)
    team.report(team.ann, 1, 1)
    expect team.verdict().status is :reopened
  })
}
