import test_tabs { css }
import server/scenarios { kill, move_clock, start }
import ../share/verdict { Verdict }
import ./account { signed_in }
import ./main { play }
import ./team { Team, confirmed, headline, set_threshold, team_with_fix }

test "a lead sees what a new threshold would do, and then it does" with scenarios, test_tabs {
  play(() => {
    team = team_with_fix()
    team.report(team.ann, 0, 175)  // This is worth 3.5.
    tab = signed_in("admin").open_tab("/threshold")
    expect tab.texts(css(".luck")) == ["5%"]
    tab.type("New threshold", "4.6")
    expect tab.texts(css(".preview p")) == [
      "A useless fix's chance of passing would be 1%.",
      "“No wake” would go back to being watched.",
    ]
    tab.click("Save")
    expect tab.texts(css(".threshold")) == ["4.6 expected failures"]
    expect headline(team.open(team.bo)) == "Quiet so far, but it's too soon to tell."

    tab.type("New threshold", "3.5")
    expect tab.is_visible("“No wake” would be confirmed.")
    tab.click("Save")
    expect headline(team.open(team.bo)) == "Fixed. It would have happened by now."
    expect tab.texts(css(".changes li"))
      == ["Team lead set it to 3.5 on Mar 9, 2027", "Team lead set it to 4.6 on Mar 9, 2027"]

    tab.type("New threshold", "0")
    tab.click("Save")
    expect tab.is_visible("Choose a number from 1 to 20.")
  })
}

test "the preview leaves out a fix that would stay confirmed, or stay reopened"
    with scenarios, test_tabs {
  play(() => {
    team = team_with_fix()
    team.report(team.ann, each(0, 1), 175)  // This is worth 3.5.
    tab = signed_in("admin").open_tab("/threshold")
    tab.type("New threshold", "3.5")
    expect tab.texts(css(".preview p")) == ["A useless fix's chance of passing would be 3%."]
  })
}

test "only a lead can change the threshold, and not from a stale screen" with scenarios, test_tabs {
  play(() => {
    (team, lead) = (team_with_fix(), signed_in("admin"))
    for person in [copy team.ann, copy team.eve] {
      expect person.open_tab("/threshold").is_visible("Only a lead can change it.")
      expect person.send(Server.threshold.change(Edit.of(3, 1))) fails e
        and e.message == "Only a lead can change the team's threshold."
    }

    _ = lead.send(Server.threshold.change(Edit.of(3, 5)))
    expect lead.send(Server.threshold.change(Edit.of(3, 2))) fails e
      and e.message.contains("changed")
  })
}

test "a fix that was replaced is judged against today's threshold" with scenarios {
  play(() => {
    team = team_with_fix()
    team.report(team.ann, 0, 100)
    team.announce("24.2")
    set_threshold(signed_in("admin"), 2)
    expect team.verdict(fix_number: 1)
      == Verdict { status: :confirmed, expected: 2, threshold: 2, hours: 100, observed: 0 }
  })
}

test "the last threshold to be saved applies, even after a restart with the clock set back"
    with scenarios {
  play(() => {
    (team, lead) = (team_with_fix(), signed_in("admin"))
    _ = lead.send(Server.threshold.change(Edit.of(3, 5)))
    kill()
    move_clock(-50h)
    start([])
    _ = lead.send(Server.threshold.change(Edit.of(5, 4)))
    expect team.verdict().threshold == 4
  })
}
