import calls { Seen }
import test_tabs { BrowserTab, becomes_true, css }
import server/backend
import server/saved_state
import server/scenarios { checkpoint, kill, move_clock, start }
import ../share/ago { Count, Unit }
import ../share/usage { Failures, Hours }
import ./account { joined, signed_in }
import ./main { play }
import ./overview
import ./reports { WrittenReport }
import ./results
import ./saved_rows { build_change, fix, hour, report, state_with_fix }
import ./state { Fix, Report }
import ./survey
import ./team {
  another_glitch, answer, correct_to, figures, headline, just_announced, new_team, subjects,
  team_with_fix, withdraw_report,
}

const just_now = Ago { count: 0, unit: :hour }

test "any tester can install a fix, go back and install it again, for that glitch alone"
    with scenarios {
  play(() => {
    team = just_announced()
    hiss = another_glitch(team, "Hiss")
    hiss.announce("24.2")
    tester = if each(true, false) { copy team.ann } else { joined("cy") }
    expect not team.is_running(tester)
    team.install(tester)
    expect team.is_running(tester) and not team.is_running(team.bo) and not hiss.is_running(tester)
    expect team.install(tester) fails e and e.message == "That's the build that you're already on."
    team.go_back(tester)
    expect not team.is_running(tester)
    team.install(tester)
    expect team.is_running(tester)
    team.announce("24.3")
    expect not team.is_running(tester)
  })
}

test "nobody installs a fix that isn't the latest, and an engineer has no build" with scenarios {
  play(() => {
    team = new_team()
    team.report(team.ann, 4, 200)
    expect team.install(team.ann) fails e and e.message == "There's no fix to install yet."
    team.announce("24.1")
    late = Server.builds.change(team.glitch, team.basis(team.ann), true, just_now, none)
    team.announce("24.2")
    expect team.ann.send(late) fails e and e.message.contains("A fix was announced")
    for staff in [copy team.eve, signed_in("admin")] {
      expect team.install(staff) fails e and e.kind is :forbidden
    }
  })
}

test "a change can't be before the fix, the last report or the last change" with scenarios {
  play(() => {
    team = just_announced()
    expect team.install(team.bo, hours_ago: 1) fails e
      and e.message
        == "The earliest that you can say is now, since it can't be before the fix was announced."
    move_clock(100h)
    expect team.install(team.bo, hours_ago: each(101, Int.max_value())) fails e
      and e.message.starts_with("The earliest that you can say is 100 hours ago")
    team.install(team.bo, hours_ago: 60)
    expect team.go_back(team.bo, hours_ago: 61) fails e
      and e.message.ends_with("60 hours ago, since it can't be before your last change of build.")
    team.report(team.bo, 0, 10)
    move_clock(1h)
    expect team.go_back(team.bo, hours_ago: 2) fails e
      and e.message.ends_with("1 hour ago, since it can't be before the end of your last report.")
    team.go_back(team.bo, hours_ago: 1)
  })
}

test "if bounds tie, a refusal names the fix before a change, and a change before a report"
    with scenarios {
  play(() => {
    team = just_announced()
    move_clock(-1h)  // So these are all saved at the very moment of the announcement.
    team.install(team.bo)
    team.go_back(team.bo, after: answer(1, 1))
    team.install(team.bo)
    the_fix = "it can't be before the fix was announced."
    expect team.go_back(team.bo, hours_ago: 1) fails e and e.message.ends_with(the_fix)
    expect team.correct_install(team.bo, 1) fails e and e.message.ends_with(the_fix)

    move_clock(12h)
    team.go_back(team.bo, after: answer(0, 10))
    expect team.install(team.bo, hours_ago: 1) fails e
      and e.message.ends_with("it can't be before your last change of build.")
  })
}

test "a day ago is 24 hours ago, and the next report has to fit in the time since" with scenarios {
  play(() => {
    team = just_announced()
    move_clock(119h)
    basis = team.basis(team.bo)
    too_early = Ago { count: each(5, Int.max_value()), unit: :day }
    expect team.bo.send(Server.builds.change(team.glitch, basis, true, too_early, none)) fails e
      and e.message.contains("119 hours ago")
    team.bo.send(Server.builds.change(team.glitch, basis, true, Ago { count: 4, unit: :day }, none))
    expect team.report(team.bo, 0, 97) fails e and e.message.contains("at most 96 hours")
    team.report(team.bo, 0, 96)
  })
}

test "a change that arrives late doesn't undo a newer one" with scenarios {
  play(() => {
    team = just_announced()
    late = Server.builds.change(team.glitch, team.basis(team.ann), true, just_now, none)
    team.install(team.ann)
    team.go_back(team.ann)
    expect team.ann.send(late) fails e and e.message.contains("Your build changed")
    expect not team.is_running(team.ann)
  })
}

test "if the server's clock is set back, a tester can still install a fix and reopen it"
    with scenarios {
  play(() => {
    team = just_announced()
    move_clock(-50h)
    expect team.install(team.ann, hours_ago: 1) fails e and e.kind is :invalid
    team.install(team.ann)
    team.report(team.ann, 1, 1)
    expect team.verdict().status is :reopened
  })
}

// ## The report that comes with a change

test "a change and its report are saved together, and that report joins the next fix's rate"
    with scenarios {
  play(() => {
    team = just_announced()
    move_clock(100h)
    expect team.install(team.bo, hours_ago: 101, after: answer(1, 1)) fails e
      and e.message.contains("100 hours ago")
    expect team.install(team.bo, hours_ago: 60, after: answer(2, 41)) fails e
      and e.message
        == "This can cover at most 40 hours, which is the time left to report before your change of build."
    expect not team.is_running(team.bo) and team.newest_report(team.bo).answer == answer(3, 300)

    team.install(team.bo, hours_ago: 60, after: answer(2, 40))
    on_old_build = team.newest_report(team.bo)
    team.report(team.bo, 0, 60)
    expect team.verdict().status is :watching and team.verdict().expected == 0.60

    team.announce("24.2")
    expect not team.is_running(team.ann) and not team.is_running(team.bo)
    expect withdraw_report(team.bo, on_old_build) fails e and e.message.contains("A later fix")
    team.install(team.bo)
    move_clock(80h)
    team.report(team.bo, 0, 80)
    expect team.verdict().expected == 1  // His rate is 5 in 400.
  })
}

test "with under an hour before a change, only a failure can be reported, as 1 hour"
    with scenarios {
  play(() => {
    team = just_announced()
    team.install(team.ann)
    move_clock(100h)
    too_soon = "Less than an hour is left to report before your change of build."
    expect team.install(team.bo, hours_ago: 100, after: answer(0, 1)) fails e
      and e.message == "{too_soon} There's no need to report it."
    expect team.install(team.bo, hours_ago: 100, after: answer(1, 2)) fails e
      and e.message == "{too_soon} Report it as 1 hour."
    team.install(team.bo, hours_ago: 100, after: answer(1, 1))
    total = team.summary().old_build
    expect (total.failures, total.hours) == (1, 1)
  })
}

test "the hours on a fix add up across a spell on an old build" with scenarios {
  play(() => {
    (team, failures) = (just_announced(), each(0, 1))
    team.install(team.ann)
    move_clock(100h)
    since = checkpoint()
    team.go_back(team.ann, hours_ago: 40, after: answer(failures, 50))
    team.report_on_old_build(team.ann, 1, 30)
    expect team.verdict().status == if failures == 0 { :watching } else { :reopened }
    expect team.verdict().expected == 1 and team.verdict().observed == failures

    move_clock(20h)
    expect team.install(team.ann, hours_ago: 21) fails e and e.message.contains("20 hours ago")
    team.install(team.ann, hours_ago: 20)
    move_clock(100h)
    team.report(team.ann, 0, 100)
    expect team.verdict().status == if failures == 0 { :confirmed } else { :reopened }
    expect team.verdict().expected == 3
    expect subjects(since, "eve") == [
      if failures == 0 {
        "Your fix is confirmed: No wake"
      } else {
        "It has happened again: No wake"
      },
    ]
  })
}

test "time before a change can't be reported later, even if its report is withdrawn"
    with scenarios {
  play(() => {
    team = just_announced()
    team.install(team.ann)
    move_clock(200h)
    team.go_back(team.ann, hours_ago: 10, after: answer(0, 150))
    expect team.verdict().status is :confirmed
    team.withdraw_newest(team.ann)
    expect not team.is_running(team.ann)
    expect team.report_on_old_build(team.ann, 0, 11) fails e
      and e.message.contains("at most 10 hours")
  })
}

test "a corrected report stays on its own build, whichever its tester is on now" with scenarios {
  play(() => {
    team = just_announced()
    move_clock(100h)
    team.install(team.ann, hours_ago: 60, after: answer(0, 40))
    team.correct_newest(team.ann, answer(3, 40))
    expect team.verdict().status is :watching and team.verdict().hours == 0

    team.go_back(team.ann, hours_ago: 10, after: answer(0, 50))
    reply = team.newest_report(team.ann)
    expect correct_to(team.ann, reply, answer(1, 51)) fails e
      and e.message.contains("at most 50 hours")
    correct_to(team.ann, reply, answer(1, 50))
    expect team.verdict().status is :reopened
  })
}

test "backdated changes don't get a tester past the daily limit" with scenarios {
  play(() => {
    team = just_announced()
    move_clock(100h)
    for _ in 0..24 {
      team.install(team.bo, hours_ago: 100, after: answer(1, 1))
      team.go_back(team.bo, hours_ago: 100)
    }

    expect team.install(team.bo, hours_ago: 100, after: answer(1, 1)) fails e
      and e.message.contains("in the last day")
    team.install(team.bo, hours_ago: 100)
  })
}

// ## Reports on an old build

test "a failure on an old build has its own totals, and only one on the fix reopens it"
    with scenarios, test_tabs {
  play(() => {
    team = just_announced()
    move_clock(30h)
    _ = subjects(checkpoint(), "ann")  // This lets the announcement go out.
    since = checkpoint()
    team.report_on_old_build(team.bo, 1, 20)
    expect team.verdict().status is :watching
    tab = team.open(team.ann)
    expect figures(tab)
      == ["0.00 of 3 needed", "0 on the fix", "0 on the fix", "0 of 2 affected", "0 of 2 affected"]
    expect tab.texts(css(".old-build-total"))
      == ["On old builds: 1 failure in 20 hours, which this verdict leaves out."]
    expect tab.count(css(".plot")) == 0
    expect ["ann", "bo", "eve", "admin"].all(name => subjects(since, name).is_empty())

    move_clock(170h)
    team.install(team.ann, hours_ago: 150)
    expect team.report(team.ann, 0, 151) fails e and e.message.contains("at most 150 hours")
    team.report(team.ann, 0, 150)
    expect team.verdict().status is :confirmed and team.verdict().expected == 3
    team.report_on_old_build(team.bo, 1, 100)
    expect team.verdict().status is :confirmed
    expect subjects(since, "eve") == ["Your fix is confirmed: No wake"]

    team.install(team.bo)
    team.report(team.bo, 1, 1)
    expect team.verdict().status is :reopened
    expect subjects(since, "eve")[1..] == ["It has happened again: No wake"]
    office = team.open(team.eve)
    expect office.texts(css(".report-source"))[..3] == [
      "bo bo@example.com · on fix 1",
      "bo bo@example.com · on an old build, not on fix 1",
      "ann ann@example.com · on fix 1",
    ]
    expect office.texts(css(".report-usage.danger")) == ["1 failure in 1 hour"]

    // The totals and the count stay with their own fix.
    team.announce("24.2")
    tab.reload()
    expect figures(tab)[4] == "0 of 2 affected"
      and tab.is_visible("There are no hours on an old build that count.")
    tab.click("Fix 1")
    expect figures(tab)[4] == "2 of 2 affected"
      and tab.has_text(css(".old-build-total"), "2 failures in 120 hours")
  })
}

test "a recurrence that was put on an old build by mistake can be withdrawn and sent again"
    with scenarios {
  play(() => {
    team = just_announced()
    move_clock(30h)
    team.report_on_old_build(team.bo, 1, 20)
    expect team.install(team.bo, hours_ago: 30) fails e and e.message.contains("your last report")
    team.withdraw_newest(team.bo)
    team.install(team.bo, hours_ago: 30)
    team.report(team.bo, 1, 20)
    expect team.verdict().status is :reopened

    expect team.withdraw_newest(team.bo) fails e and e.message.contains("can't be taken back")
    team.go_back(team.bo)
    expect team.withdraw_newest(team.bo) fails e and e.message.contains("can't be taken back")
    expect team.verdict().status is :reopened
  })
}

test "a failure on an old build can be corrected away, unless it's a newcomer's first"
    with scenarios {
  play(() => {
    (team, dee) = (just_announced(), joined("dee"))
    move_clock(30h)
    expect team.report_on_old_build(dee, 0, 20) fails e
      and e.message.contains("hasn't affected you")
    for tester in [copy team.bo, copy dee] { team.report_on_old_build(tester, 1, 20) }
    team.correct_newest(team.bo, answer(0, 20))
    expect team.correct_newest(dee, answer(0, 20)) fails e and e.message.contains("withdraw this")
    team.withdraw_newest(dee)
  })
}

test "a day's worth of failures on an old build doesn't keep out a recurrence" with scenarios {
  play(() => {
    team = just_announced()
    for _ in 0..24 { team.report_on_old_build(team.bo, 1, 1) }
    expect team.report_on_old_build(team.bo, 1, 1) fails e and e.message.contains("in the last day")
    team.install(team.bo)
    team.report(team.bo, 1, 1)
    expect team.verdict().status is :reopened
  })
}

test "a newcomer on an old build has no rate for this fix, and can vouch for the next"
    with scenarios, test_tabs {
  play(() => {
    team = just_announced()
    move_clock(50h)
    dee = joined("dee")
    team.report_on_old_build(dee, 5, 50)
    team.install(dee)
    move_clock(100h)
    team.report(dee, 0, 100)
    expect team.verdict().status is :watching
    expect figures(team.open(dee)) == [
      "0.00 of 3 needed", "0 on the fix", "100 on the fix", "0 of 2 affected", "0 of 2 affected",
    ]
    expect dee.send(Server.overview.list())[0].affected == 3

    for tester in [copy team.ann, copy team.bo] { team.disable(tester) }

    expect team.open(team.eve).is_visible("Announce a new fix")
    team.announce("24.2")
    team.install(dee)
    move_clock(30h)
    team.report(dee, 0, 30)
    expect team.verdict().expected == 1  // Her rate is 5 in 150.
  })
}

test "the old builds' totals leave out a tester who is set aside" with scenarios {
  play(() => {
    team = just_announced()
    move_clock(30h)
    team.report_on_old_build(team.ann, 2, 30)
    team.report_on_old_build(team.bo, 1, 20)
    team.set_aside(team.ann)
    total = team.bo.send(Server.results.summary(team.glitch, none)).old_build
    expect (total.failures, total.hours) == (1, 20) and team.verdict().status is :watching
  })
}

// ## Correcting an install

test "an install that's corrected to be earlier gives back its hours, and isn't a reply"
    with scenarios {
  play(() => {
    team = just_announced()
    move_clock(160h)
    _ = subjects(checkpoint(), "ann")  // This lets the announcement go out.
    since = checkpoint()
    team.install(team.ann)
    expect team.report(team.ann, 0, 150) fails e and e.message.contains("Less than an hour")
    team.correct_install(team.ann, 150)
    summary = team.summary()
    expect summary.verdict.status is :watching and summary.verdict.expected == 0
    expect (summary.running, summary.replied, summary.baseline.testers) == (1, 0, 2)
    expect ["ann", "bo", "eve", "admin"].all(name => subjects(since, name).is_empty())

    expect team.report(team.ann, 0, 151) fails e and e.message.contains("at most 150 hours")
    team.report(team.ann, 0, 150)
    expect team.verdict().status is :confirmed and team.verdict().expected == 3
  })
}

test "an install that's corrected to be later leaves fewer hours to report" with scenarios {
  play(() => {
    team = just_announced()
    move_clock(100h)
    team.install(team.bo, hours_ago: 96)
    team.correct_install(team.bo, 4)
    expect team.report(team.bo, 0, 5) fails e and e.message.contains("at most 4 hours")
    team.report(team.bo, 0, 4)
    expect team.verdict().expected == 0.04
  })
}

test "an install can be corrected again and again, but not to before the fix" with scenarios {
  play(() => {
    team = just_announced()
    move_clock(100h)
    team.install(team.bo)
    basis = team.basis(team.bo)
    for (count, unit) in [(101, Unit.hour), (5, :day), (Int.max_value(), Unit.day)] {
      expect team.bo.send(Server.builds.correct_install(team.glitch, basis, Ago {
        count,
        unit,
      })) fails e
        and e.message
          == "The earliest that you can say is 100 hours ago, since it can't be before the fix was announced."
    }

    expect team.install_hour(team.bo) == 100
    team.bo.send(Server.builds.correct_install(team.glitch, basis, Ago { count: 4, unit: :day }))
    expect team.install_hour(team.bo) == 4
    team.correct_install(team.bo, 100)
    kill()
    start([])
    expect team.install_hour(team.bo) == 0
  })
}

test "only a tester who is running the latest fix has an install to correct" with scenarios {
  play(() => {
    team = just_announced()
    move_clock(50h)
    team.install(team.ann)
    expect team.correct_install(team.bo, 0) fails e and e.message.contains("no install to correct")
    for staff in [copy team.eve, signed_in("admin")] {
      expect team.correct_install(staff, 10) fails e and e.kind is :forbidden
    }

    expect team.install_hour(team.ann) == 50 and not team.is_running(team.bo)
    if each(true, false) { team.go_back(team.ann) } else { team.announce("24.2") }
    expect team.correct_install(team.ann, 0) fails e and e.message.contains("no install to correct")
  })
}

test "a correction that arrives after a new fix, or a change there and back, is refused"
    with scenarios {
  play(() => {
    (team, is_new_fix) = (team_with_fix(), each(true, false))
    late = Server.builds.correct_install(team.glitch, team.basis(team.ann), just_now)
    if is_new_fix { team.announce("24.2") } else { team.go_back(team.ann) }
    team.install(team.ann)
    move_clock(10h)
    expect team.ann.send(late) fails e
      and e.message.starts_with(
        if is_new_fix { "A new fix was announced" } else { "Your build changed" }
      )
    expect team.install_hour(team.ann) == if is_new_fix { 0 } else { 200 }
  })
}

test "an install can be corrected whatever the verdict, and that changes no verdict"
    with scenarios {
  play(() => {
    team = team_with_fix()
    team.report(team.ann, each(0, 1), 150)
    verdict = team.verdict()
    team.correct_install(team.bo, 20)
    expect verdict.status is :confirmed | :reopened and team.verdict() == verdict
    expect team.install_hour(team.bo) == 180 and team.install_hour(team.ann) == 0
  })
}

test "a correction can't put a report from an old build on the fix" with scenarios {
  play(() => {
    team = just_announced()
    move_clock(100h)
    team.install(team.bo, hours_ago: 60, after: answer(2, 40))
    team.correct_install(team.bo, 0)
    expect team.correct_install(team.bo, 61) fails e
      and e.message.contains(
        "60 hours ago, since it can't be before the end of your last report on an old"
      )
    team.correct_install(team.bo, 60)
    team.withdraw_newest(team.bo)
    team.correct_install(team.bo, 100)
    expect team.install_hour(team.bo) == 0
  })
}

test "a correction can't leave a reply on time before the install" with scenarios {
  play(() => {
    (team, failures) = (just_announced(), each(0, 1))
    move_clock(200h)
    team.install(team.ann, hours_ago: 150)
    team.report(team.ann, failures, 150)
    move_clock(10h)
    verdict = team.verdict()
    expect team.correct_install(team.ann, each(0, 10, 159)) fails e
      and e.message.starts_with("The latest that you can say is 160 hours ago")
    expect team.install_hour(team.ann) == 50 and team.verdict() == verdict
    if failures > 0 { return }

    team.withdraw_newest(team.ann)
    team.correct_install(team.ann, 10)
    expect team.verdict().status is :watching and team.install_hour(team.ann) == 200
  })
}

test "a reply keeps its period when the install is put earlier, and that can be undone exactly"
    with scenarios {
  play(() => {
    team = just_announced()
    move_clock(160h)
    team.install(team.ann)
    first_given = team.ann.send(Server.reports.question(team.glitch)).running_since
    move_clock(10h)
    team.report(team.ann, 0, 10)
    move_clock(30m)
    team.correct_install(team.ann, 150)
    expect team.report(team.ann, 0, 1) fails e and e.message.contains("Less than an hour")
    team.correct_install(team.ann, 10)
    expect team.ann.send(Server.reports.question(team.glitch)).running_since == first_given

    // This is how she gets the earlier hours.
    team.correct_install(team.ann, 150)
    team.withdraw_newest(team.ann)
    team.report(team.ann, 0, 150)
    expect team.verdict().status is :confirmed and team.verdict().hours == 150
  })
}

test "a recurrence just after an install holds that install in place" with scenarios {
  play(() => {
    team = just_announced()
    team.install(team.ann)
    team.report(team.ann, 1, 1)
    move_clock(5h)
    expect team.correct_install(team.ann, 4) fails e
      and e.message.contains("latest that you can say is 5 hours")
  })
}

test "a second install can be put back to when its tester went back, and no further"
    with scenarios {
  play(() => {
    team = team_with_fix()
    team.go_back(
      team.ann,
      hours_ago: 100,
      after: if each(true, false) { answer(0, 50) } else { none },
    )
    team.install(team.ann, hours_ago: 50)
    team.correct_install(team.ann, 0)
    expect team.correct_install(team.ann, 101) fails e
      and e.message.ends_with(
        "100 hours ago, since it can't be before you went back to an old build."
      )
    team.correct_install(team.ann, 100)
    expect team.go_back(team.ann, hours_ago: 101) fails e and e.message.contains("100 hours ago")
    team.go_back(team.ann, hours_ago: 100)
  })
}

test "if the server's clock is set back, a correction to now still isn't before the fix"
    with scenarios {
  play(() => {
    team = just_announced()
    move_clock(10h)
    team.install(team.ann)
    move_clock(-50h)
    expect team.correct_install(team.ann, 1) fails e and e.kind is :invalid
    team.correct_install(team.ann, 0)
    expect team.install_hour(team.ann) == 0
  })
}

// ## Through the page

fn type_failures(tab: BrowserTab, failures: Int, hours: Int) {
  tab.type("Times it happened", "{failures}")
  tab.type("Hours of use", "{hours}")
}

fn asks_whether_installed(tab: BrowserTab) -> Bool {
  tab.is_visible("Have you installed 24.1?")
    and not tab.is_checked("Yes, I have")
    and not tab.is_checked("No, I'm on an old build")
    and not tab.is_visible("Hours of use")
}

test "before each report on an old build, a tester has to say that they haven't installed the fix"
    with scenarios, test_tabs {
  play(() => {
    team = just_announced()
    move_clock(30h)
    tab = team.open(team.bo)
    expect asks_whether_installed(tab)
    tab.click("No, I'm on an old build")
    expect tab.has_text(css(".period"), "Count only your use on an old build since Mar 1, 2027")
    tab.click("Yes, it has")
    type_failures(tab, 1, 20)
    tab.click("Send report")
    expect tab.texts(css(".report-source"))[0] == "bo · on an old build, not on fix 1"
    expect headline(tab) == "Quiet so far, but it's too soon to tell."
      and asks_whether_installed(tab)

    tab.click("Correct the report of 20 hours")
    tab.type("Failures", "0")
    tab.click("Save")
    tab.click("Correct the report of 20 hours")
    tab.type("Failures", "2")
    expect not tab.has_text(css("dialog"), "reopens the fix")
    tab.click("Save")
    tab.click("Withdraw the report of 20 hours")
    tab.click(css("dialog button", text: "Withdraw"))
    expect tab.is_visible("There are no hours on an old build that count.")
  })
}

test "a tester says when they installed a fix, and what happened until then"
    with scenarios, test_tabs {
  play(() => {
    team = just_announced()
    move_clock(100h)
    tab = team.open(team.bo)
    tab.click("Yes, I have")
    expect tab.has_text(css("form"), "can't be reported later")
    tab.click("Save my install")
    expect not team.is_running(team.bo)

    tab.click("Days ago")
    tab.type("How many days ago", "5")
    tab.click("Save my install")
    expect tab.has_text(css(".field-error"), "The earliest that you can say is 100 hours ago")
    tab.click("Hours ago")
    tab.type("How many hours ago", "60")
    tab.click("Yes, it did")
    type_failures(tab, 2, 41)
    tab.click("Save my install")
    expect tab.has_text(css(".field-error"), "at most 40 hours") and not team.is_running(team.bo)

    tab.type("Hours of use", "40")
    tab.click("Save my install")
    expect tab.has_text(css(".running"), "You've been running 24.1 since Mar 3, 2027")
    expect tab.has_text(css(".period"), "on 24.1 since Mar 3, 2027")
      and tab.value("Hours of use") == ""
    expect tab.has_text(css(".old-build-total"), "2 failures in 40 hours")
    expect figures(tab)[4] == "1 of 2 affected" and tab.count(css(".outdated")) == 0
  })
}

test "the report that comes with an install can be left out, even once it's begun"
    with scenarios, test_tabs {
  play(() => {
    team = just_announced()
    tester = if each(true, false) { copy team.bo } else { joined("cy") }
    tab = team.open(tester)
    tab.click("Yes, I have")
    tab.click("Just now")
    if each(true, false) {
      tab.click("Yes, it did")
      type_failures(tab, 1, 1)
      tab.click("Skip this")
    }

    tab.click("Save my install")
    expect team.is_running(tester)
      and tab.is_visible("There are no hours on an old build that count.")
  })
}

test "a tester goes back, and a recurrence until then is only sent once they're sure"
    with scenarios, test_tabs {
  play(() => {
    (team, has_recurred) = (team_with_fix(), each(true, false))
    tab = team.open(team.ann)
    tab.click("I've gone back to an old build")
    expect tab.is_visible("Until then, did it happen on 24.1?")
    tab.click("Days ago")
    tab.type("How many days ago", "2")
    tab.click(if has_recurred { "Yes, it did" } else { "No, it didn't" })
    tab.type(css("dialog [name=hours]"), "50")
    if has_recurred { tab.type("Times it happened", "1") }
    tab.click("Save my change")
    if has_recurred {
      expect tab.is_visible("Did it happen on 24.1?") and team.is_running(team.ann)
      tab.click("Yes, report it")
    }

    expect asks_whether_installed(tab)
    expect team.verdict().expected == 1 and (team.verdict().status is :reopened) == has_recurred
  })
}

test "a report that was begun on one build isn't filed under the other" with scenarios, test_tabs {
  play(() => {
    team = just_announced()
    move_clock(50h)
    tab = team.open(team.ann)
    tab.click("No, I'm on an old build")
    tab.click("Yes, it has")
    type_failures(tab, 1, 1)
    is_told = each(true, false)
    if not is_told { tab.set_network(:offline) }
    team.install(team.ann)
    if each(true, false) { team.go_back(team.ann) }
    if is_told {
      expect becomes_true(10s, () => tab.count(css(".outdated")) == 1)
    }

    tab.set_network(:ok)

    tab.click("Send report")
    expect tab.has_text(css("form"), "Your build changed while you were answering")
    expect tab.value("Hours of use") == "1"
    expect team.ann.send(Server.reports.list(team.glitch)).size == 1

    expect becomes_true(1m, () => tab.is_visible("Start again"))
    tab.click("Start again")
    expect if team.is_running(team.ann) {
      tab.value("Hours of use") == ""
    } else {
      asks_whether_installed(tab)
    }
  })
}

test "a reload brings back what was typed, unless the build has changed since"
    with scenarios, test_tabs {
  play(() => {
    (team, has_changed) = (team_with_fix(), each(true, false))
    tab = team.open(team.ann)
    tab.click("No, all quiet")
    tab.type("Hours of use", "150")
    if has_changed {
      team.go_back(team.ann, hours_ago: 190)
      team.install(team.ann, hours_ago: 180)
    }

    tab.reload()
    expect tab.value("Hours of use") == if has_changed { "" } else { "150" }
  })
}

test "a tester corrects their install on the page, and then sends the report that was refused"
    with scenarios, test_tabs {
  play(() => {
    team = just_announced()
    move_clock(160h)
    tab = team.open(team.ann)
    expect not tab.is_visible("Correct this time")
    for label in ["Yes, I have", "Just now", "Save my install", "No, all quiet"] {
      tab.click(label)
    }

    tab.type("Hours of use", "150")
    tab.click("Send report")
    expect tab.has_text(css(".field-error"), "Less than an hour")

    tab.click("Correct this time")
    expect tab.has_text(css("dialog"), "You said Mar 8, 2027, 1:00")
      and tab.has_text(css(".bounds"), "It can't be before Mar 1, 2027, 9:00")
    tab.click("Save the time")
    expect tab.count(css("dialog .field-error")) == 1  // No time is preselected.
    tab.click("Days ago")
    tab.type("How many days ago", "7")
    tab.click("Save the time")
    expect tab.has_text(
      css("dialog .field-error"),
      "The earliest that you can say is 160 hours ago",
    )
    tab.click("Hours ago")
    tab.type("How many hours ago", "150")
    tab.click("Save the time")
    expect tab.count(css(".bounds")) == 0 and tab.count(css(".outdated")) == 0
    expect tab.has_text(css(".running"), "You've been running 24.1 since Mar 1, 2027, 7:00")
      and tab.has_text(css(".period"), "on 24.1 since Mar 1, 2027, 7:00")

    tab.click("Send report")
    expect headline(tab) == "Fixed. It would have happened by now."

    tab.click("Correct this time")
    expect tab.has_text(css(".bounds"), "or after Mar 1, 2027, 7:00")
    tab.click("Just now")
    tab.click("Save the time")
    expect tab.has_text(css("dialog"), "The latest that you can say is 150 hours ago")
      and not tab.has_text(css("dialog"), "Count:")
    tab.click("Cancel")
    expect tab.count(css(".bounds")) == 0 and team.install_hour(team.ann) == 10
  })
}

test "a correction that's open stays to say why it's refused, if the build or the fix changes"
    with scenarios, test_tabs {
  play(() => {
    team = just_announced()
    move_clock(50h)
    team.install(team.ann)
    tab = team.open(team.ann)
    tab.click("Correct this time")
    tab.click("Hours ago")
    tab.type("How many hours ago", "30")
    (is_told, is_new_fix) = (each(true, false), each(true, false))
    if not is_told { tab.set_network(:offline) }
    if is_new_fix { team.announce("24.2") } else { team.go_back(team.ann) }
    if is_told {
      expect becomes_true(10s, () => tab.count(css(".running")) == 0)
    }

    tab.set_network(:ok)

    tab.click("Save the time")
    expect tab.has_text(
      css("dialog"),
      if is_new_fix { "A new fix was announced" } else { "Your build changed" },
    )
    expect not team.is_running(team.ann)
    tab.click("Cancel")
    expect becomes_true(1m, () => tab.is_visible("Yes, I have"))
    expect not tab.is_visible("Correct this time")
  })
}

// ## Data from before testers gave their build

// The rows that an earlier release saved when this tester had replied to the fix at hour 100.
fn saved_earlier(tester_id: Str, failures: Failures, hours: Hours) -> State {
  var db = state_with_fix()
  reply = report(failures, 0, 100, hours: hours, fix_number: 1, by: tester_id)
  db.reports.insert(("wake", tester_id, "2"), reply)
  db
}

test "whoever replied in an earlier release has run the fix since its announcement" {
  var db = saved_earlier("ann", 0, 100)
  found = survey.latest(db, "wake")
  expect found.verdict.status is :watching and found.verdict.expected == 2
  expect ["ann", "bo"].map(id => found.running_since(db, id)) == [hour(0), none]
  expect ["ann", "bo"].map(id => db.is_running("wake", id)) == [true, false]

  // That's about the fix that she replied to, and no later one.
  db.fixes.insert(("wake", 2), fix("eve", 200))
  expect not db.is_running("wake", "ann")
  expect survey.of_fix(db, "wake", 1).running_since(db, "ann") == hour(0)

  reopened = saved_earlier("bo", 1, 20)
  expect survey.latest(reopened, "wake").verdict.status is :reopened
}

test "they're still running it if they withdraw that reply, and can go back" {
  before = saved_earlier("ann", 0, 100)
  var db = copy before, tx = saved_state.fake_tx("ann", hour(200), 0)
  (ann, is_withdrawing) = (backend.fake_user("ann"), each(true, false))
  if is_withdrawing {
    reports.withdraw(ann, edit db, edit tx, Seen.of(WrittenReport {
      id: "2",
      glitch_id: "wake",
      answer: answer(0, 100),
    }))
  } else {
    change(
      ann,
      edit db,
      edit tx,
      "wake",
      Basis { fix_number: 1, build_changes: 1 },
      false,
      just_now,
      answer(0, 50),
    )
  }

  saved_state.run_rules(before, db, edit tx)
  expect tx.broken_rule is none and db.is_running("wake", "ann") == is_withdrawing
  expect survey.latest(db, "wake").verdict.expected == if is_withdrawing { 0 } else { 3 }
}

// Corrects Ann's install at hour 200, and expects the rules to allow whatever is saved.
fn correct_saved(edit db: State, hours_ago: Count) {
  var tx = saved_state.fake_tx("ann", hour(200), 0)
  (before, basis) = (copy db, reports.current_basis(db, "wake", "ann"))
  ago = Ago { count: hours_ago, unit: :hour }
  correct_install(backend.fake_user("ann"), edit db, edit tx, "wake", basis, ago)
  saved_state.run_rules(before, db, edit tx)
  expect tx.broken_rule is none
}

test "an install that only a reply shows can't be moved past that reply's start" {
  var db = saved_earlier("ann", 0, 100)
  expect correct_saved(edit db, 199) fails calls.CallError(e)
    and e.message.contains("latest that you can say is 200")
  correct_saved(edit db, 200)
  expect db.last_change("wake", "ann")?.running_since() == hour(0)
}

test "an install from before corrections can be put earlier, unless its tester had gone back" {
  var db = saved_earlier("bo", 0, 100)
  number = each(1, 3)
  db.build_changes.insert(("wake", 1, "ann"), build_change(number, true, 150, said_at: 150))
  for hours_ago in [0, 10, 50] { correct_saved(edit db, hours_ago) }
  if number == 1 {
    correct_saved(edit db, 200)
  } else {
    expect correct_saved(edit db, 51) fails calls.CallError(e)
      and e.message.contains("no record of when you went back")
  }

  expect db.unreported_since("wake", "ann") == hour(if number == 1 { 0 } else { 150 })
}

test "a tester is advised to withdraw their replies on an install only if they all can be"
    with scenarios, test_tabs {
  (first, second, is_reinstalled) = (each(0, 1), each(0, 1), each(false, true))
  play(() => {
    team = team_with_fix()
    team.report(team.ann, first, 100)
    if is_reinstalled {
      team.go_back(team.ann)
      team.install(team.ann)
    }

    move_clock(10h)
    team.report(team.ann, second, 10)
    tab = team.open(team.ann)
    tab.click("Correct this time")
    is_final = second > 0 or (first > 0 and not is_reinstalled)
    expect tab.has_text(css(".bounds"), "earlier hours can't be counted") == is_final
    expect tab.has_text(css(".bounds"), "withdraw them and report again") == not is_final
  })
}
