import server/scenarios { checkpoint, move_clock }
import ./account { joined, signed_in }
import ./main { play }
import ./team {
  another_glitch, answer, correct_to, just_announced, just_now, new_team, subjects, withdraw_report,
}

test "any tester can install a fix, go back and install it again, for that glitch alone"
    with scenarios {
  play(() => {
    team = just_announced()
    hiss = another_glitch(team, "Hiss")
    hiss.announce("24.2")
    tester = if each(true, false) { copy team.ann } else { joined("cy") }
    expect not team.is_running(tester)
    team.install(tester)
    expect team.is_running(tester) and not team.is_running(team.bo) and not hiss.is_running(tester)
    expect team.install(tester) fails e and e.message == "That's the build that you're already on."
    team.go_back(tester)
    expect not team.is_running(tester)
    team.install(tester)
    expect team.is_running(tester)
    team.announce("24.3")
    expect not team.is_running(tester)
  })
}

test "nobody installs a fix that isn't the latest, and an engineer has no build" with scenarios {
  play(() => {
    team = new_team()
    team.report(team.ann, 4, 200)
    expect team.install(team.ann) fails e and e.message == "There's no fix to install yet."
    team.announce("24.1")
    late = Server.builds.change(team.glitch, team.basis(team.ann), true, just_now, none)
    team.announce("24.2")
    expect team.ann.send(late) fails e and e.message.contains("A fix was announced")
    for staff in [copy team.eve, signed_in("admin")] {
      expect team.install(staff) fails e and e.kind is :forbidden
    }
  })
}

test "a change can't be before the fix, the last report or the last change" with scenarios {
  play(() => {
    team = just_announced()
    expect team.install(team.bo, hours_ago: 1) fails e
      and e.message
        == "The earliest that you can say is now, since it can't be before the fix was announced."
    move_clock(100h)
    expect team.install(team.bo, hours_ago: each(101, Int.max_value())) fails e
      and e.message.starts_with("The earliest that you can say is 100 hours ago")
    team.install(team.bo, hours_ago: 60)
    expect team.go_back(team.bo, hours_ago: 61) fails e
      and e.message.ends_with("60 hours ago, since it can't be before your last change of build.")
    team.report(team.bo, 0, 10)
    move_clock(1h)
    expect team.go_back(team.bo, hours_ago: 2) fails e
      and e.message.ends_with("1 hour ago, since it can't be before the end of your last report.")
    team.go_back(team.bo, hours_ago: 1)
  })
}

test "if bounds tie, a refusal names the fix before a change, and a change before a report"
    with scenarios {
  play(() => {
    team = just_announced()
    move_clock(-1h)  // So these are all saved at the very moment of the announcement.
    team.install(team.bo)
    team.go_back(team.bo, after: answer(1, 1))
    team.install(team.bo)
    the_fix = "it can't be before the fix was announced."
    expect team.go_back(team.bo, hours_ago: 1) fails e and e.message.ends_with(the_fix)
    expect team.correct_install(team.bo, 1) fails e and e.message.ends_with(the_fix)

    move_clock(12h)
    team.go_back(team.bo, after: answer(0, 10))
    expect team.install(team.bo, hours_ago: 1) fails e
      and e.message.ends_with("it can't be before your last change of build.")
  })
}

test "a day ago is 24 hours ago, and the next report has to fit in the time since" with scenarios {
  play(() => {
    team = just_announced()
    move_clock(119h)
    basis = team.basis(team.bo)
    too_early = Ago { count: each(5, Int.max_value()), unit: :day }
    expect team.bo.send(Server.builds.change(team.glitch, basis, true, too_early, none)) fails e
      and e.message.contains("119 hours ago")
    team.bo.send(Server.builds.change(team.glitch, basis, true, Ago { count: 4, unit: :day }, none))
    expect team.report(team.bo, 0, 97) fails e and e.message.contains("at most 96 hours")
    team.report(team.bo, 0, 96)
  })
}

test "a change that arrives late doesn't undo a newer one" with scenarios {
  play(() => {
    team = just_announced()
    late = Server.builds.change(team.glitch, team.basis(team.ann), true, just_now, none)
    team.install(team.ann)
    team.go_back(team.ann)
    expect team.ann.send(late) fails e and e.message.contains("Your build changed")
    expect not team.is_running(team.ann)
  })
}

test "if the server's clock is set back, a tester can still install a fix and reopen it"
    with scenarios {
  play(() => {
    team = just_announced()
    move_clock(-50h)
    expect team.install(team.ann, hours_ago: 1) fails e and e.kind is :invalid
    team.install(team.ann)
    team.report(team.ann, 1, 1)
    expect team.verdict().status is :reopened
  })
}

// ## The report that comes with a change

test "a change and its report are saved together, and that report joins the next fix's rate"
    with scenarios {
  play(() => {
    team = just_announced()
    move_clock(100h)
    expect team.install(team.bo, hours_ago: 101, after: answer(1, 1)) fails e
      and e.message.contains("100 hours ago")
    expect team.install(team.bo, hours_ago: 60, after: answer(2, 41)) fails e
      and e.message
        == "This can cover at most 40 hours, which is the time left to report before your change of build."
    expect not team.is_running(team.bo) and team.newest_report(team.bo).answer == answer(3, 300)

    team.install(team.bo, hours_ago: 60, after: answer(2, 40))
    on_old_build = team.newest_report(team.bo)
    team.report(team.bo, 0, 60)
    expect team.verdict().status is :watching and team.verdict().expected == 0.60

    team.announce("24.2")
    expect not team.is_running(team.ann) and not team.is_running(team.bo)
    expect withdraw_report(team.bo, on_old_build) fails e and e.message.contains("A later fix")
    team.install(team.bo)
    move_clock(80h)
    team.report(team.bo, 0, 80)
    expect team.verdict().expected == 1  // His rate is 5 in 400.
  })
}

test "with under an hour before a change, only a failure can be reported, as 1 hour"
    with scenarios {
  play(() => {
    team = just_announced()
    team.install(team.ann)
    move_clock(100h)
    too_soon = "Less than an hour is left to report before your change of build."
    expect team.install(team.bo, hours_ago: 100, after: answer(0, 1)) fails e
      and e.message == "{too_soon} There's no need to report it."
    expect team.install(team.bo, hours_ago: 100, after: answer(1, 2)) fails e
      and e.message == "{too_soon} Report it as 1 hour."
    team.install(team.bo, hours_ago: 100, after: answer(1, 1))
    total = team.summary().old_build
    expect (total.failures, total.hours) == (1, 1)
  })
}

test "the hours on a fix add up across a spell on an old build" with scenarios {
  play(() => {
    (team, failures) = (just_announced(), each(0, 1))
    team.install(team.ann)
    move_clock(100h)
    since = checkpoint()
    team.go_back(team.ann, hours_ago: 40, after: answer(failures, 50))
    team.report_on_old_build(team.ann, 1, 30)
    expect team.verdict().status == if failures == 0 { :watching } else { :reopened }
    expect team.verdict().expected == 1 and team.verdict().observed == failures

    move_clock(20h)
    expect team.install(team.ann, hours_ago: 21) fails e and e.message.contains("20 hours ago")
    team.install(team.ann, hours_ago: 20)
    move_clock(100h)
    team.report(team.ann, 0, 100)
    expect team.verdict().status == if failures == 0 { :confirmed } else { :reopened }
    expect team.verdict().expected == 3
    expect subjects(since, "eve") == [
      if failures == 0 {
        "Your fix is confirmed: No wake"
      } else {
        "It has happened again: No wake"
      },
    ]
  })
}

test "time before a change can't be reported later, even if its report is withdrawn"
    with scenarios {
  play(() => {
    team = just_announced()
    team.install(team.ann)
    move_clock(200h)
    team.go_back(team.ann, hours_ago: 10, after: answer(0, 150))
    expect team.verdict().status is :confirmed
    team.withdraw_newest(team.ann)
    expect not team.is_running(team.ann)
    expect team.report_on_old_build(team.ann, 0, 11) fails e
      and e.message.contains("at most 10 hours")
  })
}

test "a corrected report stays on its own build, whichever its tester is on now" with scenarios {
  play(() => {
    team = just_announced()
    move_clock(100h)
    team.install(team.ann, hours_ago: 60, after: answer(0, 40))
    team.correct_newest(team.ann, answer(3, 40))
    expect team.verdict().status is :watching and team.verdict().hours == 0

    team.go_back(team.ann, hours_ago: 10, after: answer(0, 50))
    reply = team.newest_report(team.ann)
    expect correct_to(team.ann, reply, answer(1, 51)) fails e
      and e.message.contains("at most 50 hours")
    correct_to(team.ann, reply, answer(1, 50))
    expect team.verdict().status is :reopened
  })
}

test "backdated changes don't get a tester past the daily limit" with scenarios {
  play(() => {
    team = just_announced()
    move_clock(100h)
    for _ in 0..24 {
      team.install(team.bo, hours_ago: 100, after: answer(1, 1))
      team.go_back(team.bo, hours_ago: 100)
    }

    expect team.install(team.bo, hours_ago: 100, after: answer(1, 1)) fails e
      and e.message.contains("in the last day")
    team.install(team.bo, hours_ago: 100)
  })
}
