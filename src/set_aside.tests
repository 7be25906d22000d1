import calls { Seen }
import test_tabs { css }
import server/scenarios { TestClient, move_clock }
import ../share/verdict { Status, Verdict }
import ./account { joined }
import ./glitches { no_wake }
import ./main { play }
import ./team { Team, another_glitch, figures, headline, new_team, team_with_fix }

test "hours that are set aside stop counting, until they're put back" with scenarios, test_tabs {
  play(() => {
    team = team_with_fix()
    team.report(team.ann, 0, 140)
    team.report(team.bo, 0, 30)
    tab = team.open(team.eve)
    tab.click("Set ann (ann@example.com) aside")
    tab.type("Why", "A different laptop")
    tab.click(css("dialog button", text: "Set aside"))
    expect figures(tab)
      == ["0.30 of 3 needed", "0 on the fix", "30 on the fix", "1 of 1 affected", "1 of 1 affected"]
    expect tab.texts(css(".testers td:nth-child(4)")) == ["0.30", "0.00"]
    expect tab.texts(css(".prospect")) == ["bo"]
    expect team.open(team.ann).has_text(css(".own-part"), "A different laptop")
    expect not team.open(team.bo).has_text(css("main"), "A different laptop")

    tab.click("Count ann (ann@example.com) again")
    expect headline(tab) == "Fixed. It would have happened by now."
  })
}

test "setting a tester aside doesn't hide their recurrence, and no tester can do it"
    with scenarios, test_tabs {
  play(() => {
    team = team_with_fix()
    expect team.set_aside(team.ann, by: team.bo) fails e and e.kind is :forbidden
    team.set_aside(team.ann)
    expect team.set_aside(team.ann) fails e and e.message.contains("already")
    expect team.put_back(team.ann, by: team.ann) fails e and e.kind is :forbidden

    team.report(team.ann, 1, 10)
    expect headline(team.open(team.eve)) == "It has happened again."
  })
}

test "a tester who is set aside on one glitch still counts on another" with scenarios {
  play(() => {
    team = team_with_fix()
    hiss = another_glitch(team, "Hiss")
    hiss.roll_out("24.2")
    move_clock(40h)
    team.report(team.ann, 0, 150)
    hiss.report(team.ann, 0, 40)
    team.set_aside(team.ann)
    expect team.verdict().expected == 0 and hiss.verdict().expected == 4

    hiss.set_aside(team.ann)
    team.put_back(team.ann)
    expect team.verdict().expected == 3 and hiss.verdict().expected == 0
  })
}

test "deleting a glitch doesn't put back the hours that are set aside on another" with scenarios {
  play(() => {
    team = team_with_fix()
    team.report(team.ann, 0, 150)
    team.set_aside(team.ann)
    unused = team.eve.send(Server.glitches.add(no_wake))
    team.eve.send(Server.glitches.delete(Seen.of(team.eve.send(Server.glitches.one(unused)))))
    expect team.verdict().expected == 0
  })
}

test "hours that are set aside stop counting for a fix that was replaced" with scenarios {
  play(() => {
    team = team_with_fix()
    team.report(team.ann, 0, 100)
    team.report(team.bo, 0, 30)
    team.announce("24.2")
    team.set_aside(team.ann)
    expect team.verdict(fix_number: 1)
      == Verdict { status: :watching, expected: 0.30, threshold: 3, hours: 30, observed: 0 }
  })
}

test "a newcomer who is set aside after a recurrence sees why" with scenarios, test_tabs {
  play(() => {
    (team, cy) = (team_with_fix(), joined("cy"))
    team.install(cy, hours_ago: 4)
    team.report(cy, 1, 4)
    team.set_aside(cy, reason: "That was a flat battery")
    expect team.open(cy).has_text(css("main"), "That was a flat battery")
  })
}

test "a tester sees why they're set aside, whatever happens next, until they're put back"
    with scenarios, test_tabs {
  play(() => {
    team = new_team()
    team.report(team.bo, 50, 50)
    team.report(team.ann, 200, 4)
    team.set_aside(team.ann, reason: "Swapped numbers")
    if each(false, true) { team.withdraw_newest(team.ann) }

    for status in Status.all {
      move_clock(3h)
      match status {
        :open => {}
        :watching => team.roll_out("24.1")
        :confirmed => team.report(team.bo, 0, 3)
        :reopened => team.report(team.ann, 1, 1)
      }

      expect team.verdict().status == status
      expect team.open(team.ann).has_text(css("main"), "Swapped numbers")
    }

    team.put_back(team.ann)
    expect not team.open(team.ann).has_text(css("main"), "Swapped numbers")
  })
}

const no_reports = "No report of it counts yet."
const no_hours_on_fix = "There are no hours on the fix that count."
const no_hours_on_old_build = "There are no hours on an old build that count."

// What the verdict's card says in words.
fn sentences(team: Team, reader: TestClient) -> List<Text> {
  team.open(reader).texts(css(".verdict h2, .explanation, .old-build-total"))
}

test "a screen doesn't deny the reports of its only reporter, who is set aside"
    with scenarios, test_tabs {
  has_fix = each(false, true)
  play(() => {
    team = if has_fix { team_with_fix() } else { new_team() }
    with_no_reports = sentences(team, team.bo)
    if has_fix {
      team.report(team.ann, 0, 100)
      team.go_back(team.ann)
      move_clock(10h)
      team.report_on_old_build(team.ann, 2, 10)
    } else {
      team.report(team.ann, 4, 200)
    }

    team.set_aside(team.ann)
    office = team.open(team.eve)
    expect office.count(css(".report-usage")) == if has_fix { 4 } else { 1 }
    if has_fix {
      expect sentences(team, team.eve)
        == ["Quiet so far, but it's too soon to tell.", no_hours_on_fix, no_hours_on_old_build]
    } else {
      expect sentences(team, team.eve) == [
        no_reports,
        "A fix can only be checked against reports from before it, so those come first.",
      ]
      expect figures(office) == ["0 affected", "0 that count", "0 of use"]
    }

    expect sentences(team, team.bo) == with_no_reports
  })
}

test "whatever is set aside, every reader is told only that nothing counts"
    with scenarios, test_tabs {
  set_time_limit(5m)
  (on_fix, on_old_build) = (each(false, true), each(none, some(0), some(2)))
  play(() => {
    team = new_team()
    readers = [copy team.eve, copy team.ann, copy team.bo]
    team.report(team.ann, 4, 200)
    team.set_aside(team.ann)
    for reader in readers { expect sentences(team, reader)[0] == no_reports }

    team.report(team.bo, 3, 300)
    team.roll_out("24.1")
    move_clock(10h)
    if on_fix { team.report(team.ann, 0, 10) }
    team.go_back(team.ann)
    move_clock(10h)
    if on_old_build is some(failures) { team.report_on_old_build(team.ann, failures, 10) }
    for reader in readers {
      expect sentences(team, reader)[1..] == [no_hours_on_fix, no_hours_on_old_build]
    }
  })
}
