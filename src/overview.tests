import test_tabs { css, wait }
import server/scenarios { move_clock }
import ./main { play }
import ./team { another_glitch, team_with_fix }

test "the first screen shows where each glitch stands, latest news first"
    with scenarios, test_tabs {
  play(() => {
    team = team_with_fix()
    (hiss, flicker) = (another_glitch(team, "Hiss"), another_glitch(team, "Flicker"))
    hiss.roll_out("24.2")
    flicker.roll_out("24.3")
    move_clock(40h)
    hiss.report(team.ann, 0, 35)
    flicker.report(team.bo, 2, 5)
    team.report(team.ann, 0, 70)
    _ = (another_glitch(team, "Lag"), another_glitch(team, "Drain"))

    tab = team.eve.open_tab("/")
    expect tab.texts(css(".counts dd")) == ["2", "1", "1", "1"]
    expect tab.texts(css(".glitch-title")) == ["Drain", "Lag", "No wake", "Flicker", "Hiss"]
    expect tab.texts(css(".status-badge"))
      == ["No fix yet", "No fix yet", "Watching", "Reopened", "Confirmed"]
    expect tab.texts(css(".evidence-cell"))[2..]
      == ["1.40 of 3", "2 failures since the fix", "3.50 of 3"]
    expect tab.texts(css("tbody td:nth-child(4)")) == ["1", "1", "2", "2", "1"]
    expect tab.texts(css("tbody td:nth-child(5)")) == ["", "", "bo", "", ""]
    move_clock(1h)
    flicker.announce("24.3.1")
    tab.reload()
    expect tab.texts(css(".glitch-title"))[0] == "Flicker"
    tab.type(css("input[type=search]"), "24.3")
    wait(1s)
    expect tab.texts(css(".glitch-title")) == ["Flicker"]
  })
}

test "a tester is shown the replies that they owe, most valuable first" with scenarios, test_tabs {
  play(() => {
    team = team_with_fix()
    hiss = another_glitch(team, "Hiss")
    hiss.roll_out("24.2")
    tab = team.ann.open_tab("/")
    expect tab.texts(css(".due h3")) == ["No wake", "Hiss"]
    expect tab.texts(css(".worth"))[1].starts_with("The fix is in 24.2.")

    move_clock(80h)
    team.report(team.ann, 0, 20)
    tab.reload()
    expect tab.texts(css(".worth"))
      == ["About 20 hours of quiet use would add 2.00 to the 0.00 so far."]
    move_clock(24h)
    tab.reload()
    expect tab.texts(css(".due h3")) == ["Hiss", "No wake"]
    expect tab.count(css(".due .badge")) == 1 and not tab.is_visible("Best to ask")
    expect team.ann.send(Server.overview.list()).all(it => it.best_to_ask is none)
    expect team.bo.open_tab("/").texts(css(".due h3")) == ["No wake"]
  })
}

test "a tester is left in peace for a day after a reply, and an engineer owes none" with scenarios {
  play(() => {
    team = team_with_fix()
    team.report(team.ann, 0, 20)
    move_clock(23h + 59m)
    expect team.ann.send(Server.overview.list())[0].my_outlook is none
    move_clock(1m)
    expect team.ann.send(Server.overview.list())[0].my_outlook is not none
    expect team.eve.send(Server.overview.list())[0].my_outlook is none
  })
}
