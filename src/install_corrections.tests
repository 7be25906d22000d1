// Correcting the time of an install, on the server. build_forms.tests does it through the page.
import server/scenarios { checkpoint, kill, move_clock, start }
import ../share/ago { Ago, Unit }
import ./account { signed_in }
import ./builds
import ./main { play }
import ./reports
import ./team { answer, just_announced, just_now, subjects, team_with_fix }

test "an install that's corrected to be earlier gives back its hours, and isn't a reply"
    with scenarios {
  play(() => {
    team = just_announced()
    move_clock(160h)
    _ = subjects(checkpoint(), "ann")  // This lets the announcement go out.
    since = checkpoint()
    team.install(team.ann)
    expect team.report(team.ann, 0, 150) fails e and e.message.contains("Less than an hour")
    team.correct_install(team.ann, 150)
    summary = team.summary()
    expect summary.verdict.status is :watching and summary.verdict.expected == 0
    expect (summary.running, summary.replied, summary.baseline.testers) == (1, 0, 2)
    expect ["ann", "bo", "eve", "admin"].all(name => subjects(since, name).is_empty())

    expect team.report(team.ann, 0, 151) fails e and e.message.contains("at most 150 hours")
    team.report(team.ann, 0, 150)
    expect team.verdict().status is :confirmed and team.verdict().expected == 3
  })
}

test "an install that's corrected to be later leaves fewer hours to report" with scenarios {
  play(() => {
    team = just_announced()
    move_clock(100h)
    team.install(team.bo, hours_ago: 96)
    team.correct_install(team.bo, 4)
    expect team.report(team.bo, 0, 5) fails e and e.message.contains("at most 4 hours")
    team.report(team.bo, 0, 4)
    expect team.verdict().expected == 0.04
  })
}

test "an install can be corrected again and again, but not to before the fix" with scenarios {
  play(() => {
    team = just_announced()
    move_clock(100h)
    team.install(team.bo)
    basis = team.basis(team.bo)
    for (count, unit) in [(101, Unit.hour), (5, :day), (Int.max_value(), Unit.day)] {
      expect team.bo.send(Server.builds.correct_install(team.glitch, basis, Ago {
        count,
        unit,
      })) fails e
        and e.message
          == "The earliest that you can say is 100 hours ago, since it can't be before the fix was announced."
    }

    expect team.install_hour(team.bo) == 100
    team.bo.send(Server.builds.correct_install(team.glitch, basis, Ago { count: 4, unit: :day }))
    expect team.install_hour(team.bo) == 4
    team.correct_install(team.bo, 100)
    kill()
    start([])
    expect team.install_hour(team.bo) == 0
  })
}

test "only a tester who is running the latest fix has an install to correct" with scenarios {
  play(() => {
    team = just_announced()
    move_clock(50h)
    team.install(team.ann)
    expect team.correct_install(team.bo, 0) fails e and e.message.contains("no install to correct")
    for staff in [copy team.eve, signed_in("admin")] {
      expect team.correct_install(staff, 10) fails e and e.kind is :forbidden
    }

    expect team.install_hour(team.ann) == 50 and not team.is_running(team.bo)
    if each(true, false) { team.go_back(team.ann) } else { team.announce("24.2") }
    expect team.correct_install(team.ann, 0) fails e and e.message.contains("no install to correct")
  })
}

test "a correction that arrives after a new fix, or a change there and back, is refused"
    with scenarios {
  play(() => {
    (team, is_new_fix) = (team_with_fix(), each(true, false))
    late = Server.builds.correct_install(team.glitch, team.basis(team.ann), just_now)
    if is_new_fix { team.announce("24.2") } else { team.go_back(team.ann) }
    team.install(team.ann)
    move_clock(10h)
    expect team.ann.send(late) fails e
      and e.message.starts_with(
        if is_new_fix { "A new fix was announced" } else { "Your build changed" }
      )
    expect team.install_hour(team.ann) == if is_new_fix { 0 } else { 200 }
  })
}

test "an install can be corrected whatever the verdict, and that changes no verdict"
    with scenarios {
  play(() => {
    team = team_with_fix()
    team.report(team.ann, each(0, 1), 150)
    verdict = team.verdict()
    team.correct_install(team.bo, 20)
    expect verdict.status is :confirmed | :reopened and team.verdict() == verdict
    expect team.install_hour(team.bo) == 180 and team.install_hour(team.ann) == 0
  })
}

test "a correction can't put a report from an old build on the fix" with scenarios {
  play(() => {
    team = just_announced()
    move_clock(100h)
    team.install(team.bo, hours_ago: 60, after: answer(2, 40))
    team.correct_install(team.bo, 0)
    expect team.correct_install(team.bo, 61) fails e
      and e.message.contains(
        "60 hours ago, since it can't be before the end of your last report on an old"
      )
    team.correct_install(team.bo, 60)
    team.withdraw_newest(team.bo)
    team.correct_install(team.bo, 100)
    expect team.install_hour(team.bo) == 0
  })
}

test "a correction can't leave a reply on time before the install" with scenarios {
  play(() => {
    (team, failures) = (just_announced(), each(0, 1))
    move_clock(200h)
    team.install(team.ann, hours_ago: 150)
    team.report(team.ann, failures, 150)
    move_clock(10h)
    verdict = team.verdict()
    expect team.correct_install(team.ann, each(0, 10, 159)) fails e
      and e.message.starts_with("The latest that you can say is 160 hours ago")
    expect team.install_hour(team.ann) == 50 and team.verdict() == verdict
    if failures > 0 { return }

    team.withdraw_newest(team.ann)
    team.correct_install(team.ann, 10)
    expect team.verdict().status is :watching and team.install_hour(team.ann) == 200
  })
}

test "a reply keeps its period when the install is put earlier, and that can be undone exactly"
    with scenarios {
  play(() => {
    team = just_announced()
    move_clock(160h)
    team.install(team.ann)
    first_given = team.ann.send(Server.reports.question(team.glitch)).running_since
    move_clock(10h)
    team.report(team.ann, 0, 10)
    move_clock(30m)
    team.correct_install(team.ann, 150)
    expect team.report(team.ann, 0, 1) fails e and e.message.contains("Less than an hour")
    team.correct_install(team.ann, 10)
    expect team.ann.send(Server.reports.question(team.glitch)).running_since == first_given

    // This is how she gets the earlier hours.
    team.correct_install(team.ann, 150)
    team.withdraw_newest(team.ann)
    team.report(team.ann, 0, 150)
    expect team.verdict().status is :confirmed and team.verdict().hours == 150
  })
}

test "a recurrence just after an install holds that install in place" with scenarios {
  play(() => {
    team = just_announced()
    team.install(team.ann)
    team.report(team.ann, 1, 1)
    move_clock(5h)
    expect team.correct_install(team.ann, 4) fails e
      and e.message.contains("latest that you can say is 5 hours")
  })
}

test "a second install can be put back to when its tester went back, and no further"
    with scenarios {
  play(() => {
    team = team_with_fix()
    team.go_back(
      team.ann,
      hours_ago: 100,
      after: if each(true, false) { answer(0, 50) } else { none },
    )
    team.install(team.ann, hours_ago: 50)
    team.correct_install(team.ann, 0)
    expect team.correct_install(team.ann, 101) fails e
      and e.message.ends_with(
        "100 hours ago, since it can't be before you went back to an old build."
      )
    team.correct_install(team.ann, 100)
    expect team.go_back(team.ann, hours_ago: 101) fails e and e.message.contains("100 hours ago")
    team.go_back(team.ann, hours_ago: 100)
  })
}

test "if the server's clock is set back, a correction to now still isn't before the fix"
    with scenarios {
  play(() => {
    team = just_announced()
    move_clock(10h)
    team.install(team.ann)
    move_clock(-50h)
    expect team.correct_install(team.ann, 1) fails e and e.kind is :invalid
    team.correct_install(team.ann, 0)
    expect team.install_hour(team.ann) == 0
  })
}
