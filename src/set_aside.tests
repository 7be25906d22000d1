import test_tabs { css }
import server/scenarios
import ./main { play }
import ./results { headline }
import ./team { team_with_fix }

test "hours that are set aside stop counting, until they're put back" with scenarios, test_tabs {
  play(() => {
    team = team_with_fix()
    team.report(team.ann, 0, 140)
    team.report(team.bo, 0, 30)
    tab = team.open(team.eve)
    tab.click("Set ann aside")
    tab.type("Why", "A different laptop")
    tab.click(css("dialog button", text: "Set aside"))
    expect tab.texts(css(".figures dd"))
      == ["0.30 of 3 needed", "0 since the fix", "30 since the fix", "1 of 1 affected"]
    expect tab.texts(css(".testers td:nth-child(4)")) == ["0.30", "0.00"]
    expect tab.texts(css(".prospect")) == ["bo"]
    expect team.open(team.ann).has_text(css(".own-part"), "A different laptop")
    expect not team.open(team.bo).has_text(css("main"), "A different laptop")

    tab.click("Count ann again")
    expect headline(tab) == "Fixed. It would have happened by now."
  })
}

test "setting a tester aside doesn't hide their recurrence, and no tester can do it"
    with scenarios, test_tabs {
  play(() => {
    team = team_with_fix()
    setting_aside = Server.set_aside.add(team.glitch, team.id_of(team.ann), "Doubtful")
    expect team.bo.send(setting_aside) fails e and e.kind is :forbidden
    team.eve.send(setting_aside)
    expect team.eve.send(setting_aside) fails e and e.message.contains("already")
    expect team.ann.send(Server.set_aside.undo(team.glitch, team.id_of(team.ann))) fails e
      and e.kind is :forbidden

    team.report(team.ann, 1, 10)
    expect headline(team.open(team.eve)) == "It has happened again."
  })
}
