import test_tabs { css }
import server/scenarios { checkpoint, move_clock }
import ./account { joined }
import ./main { play }
import ./glitches { no_wake }
import ./team {
  Team, confirmed, figures, headline, just_installed, last_body, new_team, subjects, team_with_fix,
}
import ./testers

test "before a fix, the screen shows the testers' combined rate" with scenarios, test_tabs {
  play(() => {
    team = new_team()
    tab = team.open(team.ann)
    expect headline(tab) == "No report of it counts yet."
    team.report(team.ann, 4, 200)
    team.report(team.bo, 3, 300)
    tab.reload()
    expect headline(tab) == "It happens once every 71 hours."
    expect figures(tab) == ["2 affected", "7 reported", "500 of use"]
    expect tab.has_text(css(".explanation"), "about 215 hours")  // 3 × 500 / 7, rounded up
  })
}

test "a fix is watched, confirmed at the threshold, and reopened by one failure"
    with scenarios, test_tabs {
  play(() => {
    team = team_with_fix()
    tab = team.open(team.eve)
    expect tab.is_visible("There are no hours on the fix that count.")

    team.report(team.ann, 0, 70)
    tab.reload()
    expect headline(tab) == "Quiet so far, but it's too soon to tell."
    expect figures(tab)
      == ["1.40 of 3 needed", "0 on the fix", "70 on the fix", "1 of 2 affected", "2 of 2 affected"]
    expect tab.has_text(css(".explanation"), "without a working fix is 25%")
    fills =
      [1, 2, 3].map(n => tab.attribute(css(".meter > :nth-child({n}) > span"), "style") else "")
    expect fills == ["width: 100%;", "width: 40%;", "width: 0%;"]

    team.report(team.bo, 0, 160)
    tab.reload()
    expect headline(tab) == "Fixed. It would have happened by now."
    expect figures(tab) == [
      "3.00 of 3 needed", "0 on the fix", "230 on the fix", "2 of 2 affected", "2 of 2 affected",
    ]
    expect not tab.is_visible("Announce a new fix")
    expect team.announce("24.2") fails e and e.message.contains("has been confirmed")

    team.report(team.bo, 1, 1)
    tab.reload()
    expect headline(tab) == "It has happened again."
    expect figures(tab)[1] == "1 on the fix"
  })
}

test "a second fix starts from nothing, and the first can still be looked at"
    with scenarios, test_tabs {
  play(() => {
    team = team_with_fix()
    team.report(team.ann, 1, 100)
    team.roll_out("24.2")
    move_clock(90h)
    team.report(team.ann, 0, 90)

    // Ann's rate is now 5 in 300 hours.
    tab = team.open(team.bo)
    expect figures(tab)
      == ["1.50 of 3 needed", "0 on the fix", "90 on the fix", "1 of 2 affected", "2 of 2 affected"]
    tab.click("Fix 1")
    expect tab.texts(css(".fix-build")) == ["24.1"]
    expect figures(tab) == [
      "2.00 without a fix", "1 on the fix", "100 on the fix", "1 of 2 affected", "2 of 2 affected",
    ]
    tab.visit("/glitches/{team.glitch}?fix=3")
    expect tab.is_visible("There's no such fix.")
  })
}

test "the chart climbs at each reply, and marks a recurrence" with scenarios, test_tabs {
  play(() => {
    team = team_with_fix()
    expect team.open(team.bo).count(css(".plot")) == 0
    team.report(team.bo, 0, 75)
    move_clock(100h)
    team.report(team.ann, 1, 75)
    move_clock(100h)

    // It spans 400 hours and 3.75 failures. The replies bring the total to 0.75 and then 2.25.
    tab = team.open(team.bo)
    expect tab.attribute(css(".plot .line"), "d") == "M0 100 H50 V80 H75 V40 H100"
    expect tab.attribute(css(".goal"), "style") == "top: 20%;"
    expect tab.attribute(css(".dot.recurrence"), "data-tip") == "Mar 13: 1 failure in 75 hours"
    expect tab.attribute(css(".dot.recurrence"), "style") == "left: 75%; top: 40%;"

    // Once the fix is replaced, its chart stops growing.
    team.announce("24.2")
    move_clock(100h)
    tab.visit("/glitches/{team.glitch}?fix=1")
    expect tab.attribute(css(".plot .line"), "d") == "M0 100 H50 V80 H75 V40 H100"
  })
}

test "whatever a dot on the chart says to a mouse can be read without one"
    with scenarios, test_tabs {
  play(() => {
    team = team_with_fix()
    team.report(team.ann, 0, 75)
    move_clock(100h)
    team.report(team.ann, 2, 30)
    tab = team.open(team.bo)
    tab.press_in(css("summary", text: "List the replies"), "enter")
    tips = [1, 2].map(n => tab.attribute(css(".dot:nth-of-type({n})"), "data-tip") else "")
    expect tips == ["Mar 9: No failures in 75 hours", "Mar 13: 2 failures in 30 hours"]
    expect tips.all(tip => tab.is_visible(tip))
  })
}

test "the verdict says when its evidence is thin" with scenarios, test_tabs {
  play(() => {
    team = just_installed(anns: (1, 50), bos: (5, 50))
    move_clock(100h)
    team.report(team.ann, 0, 75)
    expect team.open(team.eve).count(css(".caution")) == 2
    team.report(team.bo, 0, 5)
    expect team.open(team.eve).texts(css(".caution")).map(it => it.starts_with("Over half"))
      == [true]
    move_clock(10h)
    team.report(team.bo, 0, 10)
    expect team.open(team.eve).count(css(".caution")) == 0
  })
}

test "a newcomer's one failure in one hour doesn't let three quiet hours confirm a fix"
    with scenarios {
  play(() => {
    (team, cy) = (team_with_fix(), joined("cy"))
    team.install(cy)
    team.report(cy, 1, 1)
    team.announce("24.2")
    team.install(cy)
    move_clock(3h)
    since = checkpoint()
    team.report(cy, 0, 3)
    expect team.verdict().status is :watching and team.verdict().expected == 0.06
    expect cy.send(Server.testers.list(team.glitch, none))[0].outlook?.hours_to_confirm == 147

    move_clock(146h)
    team.report(cy, 0, 146)
    expect team.verdict().status is :watching and team.verdict().expected == 2.98
    expect subjects(since, "eve").is_empty()

    move_clock(1h)
    team.report(cy, 0, 1)
    expect team.verdict().status is :confirmed and team.verdict().expected == 3
    expect subjects(since, "eve") == ["Your fix is confirmed: No wake"]
  })
}

test "before a fix, the hours that it will need follow the rates that count"
    with scenarios, test_tabs {
  play(() => {
    (team, cy) = (new_team(), joined("cy"))
    team.report(cy, 1, 1)
    tab = team.open(team.eve)
    expect headline(tab) == "It happens once every 50 hours."
    expect tab.has_text(css(".explanation"), "about 150 hours")
    expect tab.is_visible("A tester's rate is taken over at least 50 hours.")
    expect figures(tab) == ["1 affected", "1 reported", "1 of use"]

    // The 50 hours are each tester's, so that's 5 failures in 150 hours and not in 101.
    team.report(team.ann, 4, 100)
    tab.reload()
    expect tab.has_text(css(".explanation"), "about 90 hours")
    expect figures(tab) == ["2 affected", "5 reported", "101 of use"]

    team.roll_out("24.1")
    team.install(cy)
    move_clock(48h)
    tab.reload()
    expect tab.texts(css(".prospect")) == ["ann", "cy"]
    expect tab.texts(css(".gain")) == ["+0.48 from about 12 hours", "+0.24 from about 12 hours"]
  })
}

type FewHours = Int where 1 <= it < 50
type FewFailures = Int where 1 <= it <= 4

// Each figure on a glitch's screen that rests on a rate, as the engineer and Ann see it.
fn rated_figures(team: Team) -> List<Text> {
  (office, own) = (team.open(team.eve), team.open(team.ann))
  shown = office.texts(css(".verdict h2, .explanation, .caution, .prospect, .gain, .forecast"))
    + office.texts(css(".testers td:nth-child(2) span, .testers td:nth-child(4)"))
  steps = team.summary().timeline?.steps else []
  advice = own.texts(css(".own-part p")).map(it => Text(it.cut_text("About").1 else ""))
  shown + advice + steps.map(it => it.expected.to_fixed(6))
}

test "under 50 earlier hours give every figure that 50 would" (
  failures: FewFailures,
  hours: FewHours,
  quiet: FewHours,
) with scenarios, test_tabs {
  set_time_limit(5m)
  play(() => {
    short = new_team()
    full = Team { ..short, glitch: short.eve.send(Server.glitches.add(no_wake)) }
    short.report(short.ann, failures, hours)
    full.report(full.ann, failures, 50)
    for team in [copy short, copy full] { team.report(team.bo, 3, 60) }
    expect rated_figures(short) == rated_figures(full)

    for team in [copy short, copy full] { team.roll_out("24.1") }
    move_clock(50h)
    for team in [copy short, copy full] { team.report(team.ann, 0, quiet) }
    move_clock(100h)
    expect rated_figures(short) == rated_figures(full)
  })
}

test "thousands of expected failures have a comma, on every screen and in the mail"
    with scenarios, test_tabs {
  play(() => {
    team = new_team()
    team.report(team.ann, 1_000, 50)
    team.roll_out("24.1")
    move_clock(400h)
    since = checkpoint()
    for has_replied in [false, true] {
      if has_replied { team.report(team.ann, 0, 100) }
      for tab in [team.open(team.eve), team.open(team.ann), team.ann.open_tab("/")] {
        expect not tab.has_text(css("main"), "2000") and tab.count(css(`[aria-label*="2000"]`)) == 0
      }

      expect team.open(team.eve).has_text(css("main"), "2,000.00")
      expect team.ann.open_tab("/").has_text(css("main"), "2,000.00")
    }

    expect last_body(since, "eve").contains("2,000.00")
  })
}

test "a rate that rounds to 1 is once an hour" with scenarios, test_tabs {
  (failures, rate) = each(
    (47, "once every 1.1 hours"),
    (48, "once an hour"),
    (49, "once an hour"),
    (50, "once an hour"),
    (52, "once an hour"),
    (53, "1.1 times an hour"),
  )
  play(() => {
    team = new_team()
    team.report(team.ann, failures, 50)
    expect headline(team.open(team.eve)) == "It happens {rate}."
  })
}

test "the chance of such luck is given down to 0.1%" with scenarios, test_tabs {
  play(() => {
    team = team_with_fix()
    move_clock(200h)
    team.report(team.ann, 0, 345)
    tab = team.open(team.eve)
    expect team.verdict().expected == 6.90
    expect tab.has_text(css(".explanation"), "without a working fix is 0.1%.")
    move_clock(1h)
    team.report(team.ann, 0, 1)
    tab.reload()
    expect team.verdict().expected == 6.92
    expect tab.has_text(css(".explanation"), "without a working fix is under 0.1%.")
  })
}
