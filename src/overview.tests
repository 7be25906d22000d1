import test_tabs { css, wait }
import server/scenarios { move_clock }
import ./account { joined }
import ./asks
import ./main { play }
import ./team { another_glitch, answer, just_announced, team_with_fix }

test "the first screen shows where each glitch stands, latest news first"
    with scenarios, test_tabs {
  play(() => {
    team = team_with_fix()
    (hiss, flicker) = (another_glitch(team, "Hiss"), another_glitch(team, "Flicker"))
    hiss.roll_out("24.2")
    flicker.roll_out("24.3")
    move_clock(40h)
    hiss.report(team.ann, 0, 35)
    flicker.report(team.bo, 2, 5)
    team.report(team.ann, 0, 70)
    _ = (another_glitch(team, "Lag"), another_glitch(team, "Drain"))

    tab = team.eve.open_tab("/")
    expect tab.texts(css(".counts dd")) == ["2", "1", "1", "1"]
    expect tab.texts(css(".glitch-title")) == ["Drain", "Lag", "No wake", "Flicker", "Hiss"]
    expect tab.texts(css(".status-badge"))
      == ["No fix yet", "No fix yet", "Watching", "Reopened", "Confirmed"]
    expect tab.texts(css(".evidence-cell"))[2..]
      == ["1.40 of 3", "2 failures on the fix", "3.50 of 3"]
    expect tab.texts(css("tbody td:nth-child(4)")) == ["1", "1", "2", "2", "1"]
    expect tab.texts(css("tbody td:nth-child(5)")) == ["", "", "bo bo@example.com", "", ""]
    move_clock(1h)
    flicker.announce("24.3.1")
    tab.reload()
    expect tab.texts(css(".glitch-title"))[0] == "Flicker"
    tab.type(css("input[type=search]"), "24.3")
    wait(1s)
    expect tab.texts(css(".glitch-title")) == ["Flicker"]
  })
}

test "a tester is shown the replies that they owe, most valuable first" with scenarios, test_tabs {
  play(() => {
    team = team_with_fix()
    hiss = another_glitch(team, "Hiss")
    hiss.roll_out("24.2")
    tab = team.ann.open_tab("/")
    expect tab.texts(css(".due h3")) == ["No wake", "Hiss"]
    expect tab.texts(css(".worth"))[1].starts_with("The fix is in 24.2.")

    move_clock(80h)
    team.report(team.ann, 0, 20)
    tab.reload()
    expect tab.texts(css(".worth"))
      == ["About 20 hours of quiet use would add 2.00 to the 0.00 so far."]
    move_clock(24h)
    tab.reload()
    expect tab.texts(css(".due h3")) == ["Hiss", "No wake"]
    expect tab.count(css(".due .badge")) == 1 and not tab.is_visible("Best to ask")
    expect team.ann.send(Server.overview.list()).all(it => it.best_to_ask is none)
    expect team.bo.open_tab("/").texts(css(".due h3")) == ["No wake"]
  })
}

test "a tester is left in peace for a day after a reply, and an engineer owes none" with scenarios {
  play(() => {
    team = team_with_fix()
    team.report(team.ann, 0, 20)
    move_clock(23h + 59m)
    expect team.ann.send(Server.overview.list())[0].my_outlook is none
    move_clock(1m)
    expect team.ann.send(Server.overview.list())[0].my_outlook is not none
    expect team.eve.send(Server.overview.list())[0].my_outlook is none
  })
}

test "an affected tester is asked to install a fix for as long as they aren't running it"
    with scenarios, test_tabs {
  play(() => {
    team = just_announced()
    expect joined("cy").open_tab("/").count(css(".due li")) == 0
    tab = team.ann.open_tab("/")
    expect tab.texts(css(".to-install p"))
      == ["The fix is in 24.1. Please install it, and then say so."]
    expect not tab.is_visible("Waiting for your reply")

    // A report on the old build doesn't answer the engineer.
    move_clock(30h)
    team.eve.send(Server.asks.send(team.glitch, team.id_of(team.ann)))
    team.report_on_old_build(team.ann, 1, 20)
    tab.reload()
    expect tab.texts(css(".to-install .asked")) == ["eve asked you"]

    // Nor is it a reply, after which she'd be left in peace.
    tab.click("Say if you've installed the fix for No wake")
    for label in ["Yes, I have", "Just now", "Save my install"] { tab.click(label) }
    tab.visit("/")
    expect tab.is_visible("Waiting for your reply") and tab.count(css(".to-install, .asked")) == 0

    move_clock(2h)
    team.go_back(team.ann, after: answer(0, 2))
    tab.reload()
    expect tab.count(css(".to-install li")) == 1 and not tab.is_visible("Waiting for your reply")
  })
}

test "the best to ask is someone who is running the fix" with scenarios {
  play(() => {
    team = just_announced()
    move_clock(96h)
    expect team.eve.send(Server.overview.list())[0].best_to_ask is none
    team.install(team.bo, hours_ago: 96)
    team.install(team.ann, hours_ago: 24)
    expect team.eve.send(Server.overview.list())[0].best_to_ask
      == Contact { name: "bo", email: "bo@example.com" }
    team.go_back(team.bo)
    expect team.eve.send(Server.overview.list())[0].best_to_ask?.name == "ann"
  })
}

test "a reply that came with a change is news, and earns a rest, from when it was sent"
    with scenarios {
  play(() => {
    team = team_with_fix()
    earlier = team.eve.send(Server.overview.list())[0].updated_at
    team.go_back(team.ann, hours_ago: 100, after: answer(0, 20))
    team.install(team.ann, hours_ago: 50)
    listed = copy team.ann.send(Server.overview.list())[0]
    expect listed.updated_at - earlier >= 200h and listed.my_outlook is none

    // A later report on an old build doesn't make that rest any longer.
    move_clock(24h)
    team.go_back(team.ann, hours_ago: 10)
    team.install(team.ann, after: answer(0, 10))
    expect team.ann.send(Server.overview.list())[0].my_outlook is not none
  })
}
