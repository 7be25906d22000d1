// Reports from a tester who isn't running the latest fix.
import test_tabs { css }
import server/scenarios { checkpoint, move_clock }
import ./account { joined }
import ./main { play }
import ./overview
import ./results
import ./team { answer, figures, just_announced, subjects }

test "a failure on an old build has its own totals, and only one on the fix reopens it"
    with scenarios, test_tabs {
  play(() => {
    team = just_announced()
    move_clock(30h)
    _ = subjects(checkpoint(), "ann")  // This lets the announcement go out.
    since = checkpoint()
    team.report_on_old_build(team.bo, 1, 20)
    expect team.verdict().status is :watching
    tab = team.open(team.ann)
    expect figures(tab)
      == ["0.00 of 3 needed", "0 on the fix", "0 on the fix", "0 of 2 affected", "0 of 2 affected"]
    expect tab.texts(css(".old-build-total"))
      == ["On old builds: 1 failure in 20 hours, which this verdict leaves out."]
    expect tab.count(css(".plot")) == 0
    expect ["ann", "bo", "eve", "admin"].all(name => subjects(since, name).is_empty())

    move_clock(170h)
    team.install(team.ann, hours_ago: 150)
    expect team.report(team.ann, 0, 151) fails e and e.message.contains("at most 150 hours")
    team.report(team.ann, 0, 150)
    expect team.verdict().status is :confirmed and team.verdict().expected == 3
    team.report_on_old_build(team.bo, 1, 100)
    expect team.verdict().status is :confirmed
    expect subjects(since, "eve") == ["Your fix is confirmed: No wake"]

    team.install(team.bo)
    team.report(team.bo, 1, 1)
    expect team.verdict().status is :reopened
    expect subjects(since, "eve")[1..] == ["It has happened again: No wake"]
    office = team.open(team.eve)
    expect office.texts(css(".report-source"))[..3] == [
      "bo bo@example.com · on fix 1",
      "bo bo@example.com · on an old build, not on fix 1",
      "ann ann@example.com · on fix 1",
    ]
    expect office.texts(css(".report-usage.danger")) == ["1 failure in 1 hour"]

    // The totals and the count stay with their own fix.
    team.announce("24.2")
    tab.reload()
    expect figures(tab)[4] == "0 of 2 affected"
      and tab.is_visible("There are no hours on an old build that count.")
    tab.click("Fix 1")
    expect figures(tab)[4] == "2 of 2 affected"
      and tab.has_text(css(".old-build-total"), "2 failures in 120 hours")
  })
}

test "a recurrence that was put on an old build by mistake can be withdrawn and sent again"
    with scenarios {
  play(() => {
    team = just_announced()
    move_clock(30h)
    team.report_on_old_build(team.bo, 1, 20)
    expect team.install(team.bo, hours_ago: 30) fails e and e.message.contains("your last report")
    team.withdraw_newest(team.bo)
    team.install(team.bo, hours_ago: 30)
    team.report(team.bo, 1, 20)
    expect team.verdict().status is :reopened

    expect team.withdraw_newest(team.bo) fails e and e.message.contains("can't be taken back")
    team.go_back(team.bo)
    expect team.withdraw_newest(team.bo) fails e and e.message.contains("can't be taken back")
    expect team.verdict().status is :reopened
  })
}

test "a failure on an old build can be corrected away, unless it's a newcomer's first"
    with scenarios {
  play(() => {
    (team, dee) = (just_announced(), joined("dee"))
    move_clock(30h)
    expect team.report_on_old_build(dee, 0, 20) fails e
      and e.message.contains("hasn't affected you")
    for tester in [copy team.bo, copy dee] { team.report_on_old_build(tester, 1, 20) }
    team.correct_newest(team.bo, answer(0, 20))
    expect team.correct_newest(dee, answer(0, 20)) fails e and e.message.contains("withdraw this")
    team.withdraw_newest(dee)
  })
}

test "a day's worth of failures on an old build doesn't keep out a recurrence" with scenarios {
  play(() => {
    team = just_announced()
    for _ in 0..24 { team.report_on_old_build(team.bo, 1, 1) }
    expect team.report_on_old_build(team.bo, 1, 1) fails e and e.message.contains("in the last day")
    team.install(team.bo)
    team.report(team.bo, 1, 1)
    expect team.verdict().status is :reopened
  })
}

test "a newcomer on an old build has no rate for this fix, and can vouch for the next"
    with scenarios, test_tabs {
  play(() => {
    team = just_announced()
    move_clock(50h)
    dee = joined("dee")
    team.report_on_old_build(dee, 5, 50)
    team.install(dee)
    move_clock(100h)
    team.report(dee, 0, 100)
    expect team.verdict().status is :watching
    expect figures(team.open(dee)) == [
      "0.00 of 3 needed", "0 on the fix", "100 on the fix", "0 of 2 affected", "0 of 2 affected",
    ]
    expect dee.send(Server.overview.list())[0].affected == 3

    for tester in [copy team.ann, copy team.bo] { team.disable(tester) }

    expect team.open(team.eve).is_visible("Announce a new fix")
    team.announce("24.2")
    team.install(dee)
    move_clock(30h)
    team.report(dee, 0, 30)
    expect team.verdict().expected == 1  // Her rate is 5 in 150.
  })
}

test "the old builds' totals leave out a tester who is set aside" with scenarios {
  play(() => {
    team = just_announced()
    move_clock(30h)
    team.report_on_old_build(team.ann, 2, 30)
    team.report_on_old_build(team.bo, 1, 20)
    team.set_aside(team.ann)
    total = team.bo.send(Server.results.summary(team.glitch, none)).old_build
    expect (total.failures, total.hours) == (1, 20) and team.verdict().status is :watching
  })
}
