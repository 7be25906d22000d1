import test_tabs { css }
import server/scenarios { checkpoint, move_clock, wait }
import ./account { joined, signed_in }
import ./main { play }
import ./overview
import ./team {
  Team, after_outage, answer, figures, just_announced, last_body, move_to, subjects, team_with_fix,
  team_with_reports,
}

test "an engineer asks a tester, at most once a day, until they reply" with scenarios, test_tabs {
  play(() => {
    team = team_with_fix()
    team.report(team.bo, 0, 10)
    move_clock(2h)
    wait(30s)
    (office, home, since) = (team.open(team.eve), team.bo.open_tab("/"), checkpoint())
    expect home.count(css(".due li")) == 0
    office.click("Ask bo (bo@example.com)")
    expect subjects(since, "bo") == ["Has it happened again? No wake"]
    expect home.texts(css(".due .asked")) == ["eve asked you"]
    expect not office.is_visible("Ask bo (bo@example.com)")
    expect office.is_visible("Ask ann (ann@example.com)")

    asking = Server.asks.send(team.glitch, team.id_of(team.bo))
    expect team.eve.send(asking) fails e and e.message == "eve asked them less than a day ago."
    team.report(team.bo, 0, 1)
    home.reload()
    expect home.count(css(".due li")) == 0
    move_clock(24h)
    team.eve.send(asking)
  })
}

test "nobody is asked by a tester, or when their reply couldn't help" with scenarios {
  play(() => {
    team = team_with_fix()
    asking = Server.asks.send(team.glitch, team.id_of(team.bo))
    expect team.ann.send(asking) fails e and e.message == "Only engineers can ask for a reply."
    expect team.eve.send(Server.asks.send(team.glitch, "nobody")) fails e
      and e.message.contains("can't add")
    team.report(team.ann, each(0, 1), 150)
    expect team.eve.send(asking) fails e and e.message == "This glitch isn't waiting for replies."
  })
}

fn lose_bo_each_way(team: Team) {
  lead = signed_in("admin")
  match each(0..3) {
    0 => team.disable(team.bo, by: lead)
    1 => move_to(lead, "bo", :engineer)
    else => team.set_aside(team.bo, by: lead)
  }
}

test "a tester who is disabled, promoted or set aside can't be asked" with scenarios {
  play(() => {
    team = team_with_fix()
    id = team.id_of(team.bo)
    lose_bo_each_way(team)
    expect team.eve.send(Server.asks.send(team.glitch, id)) fails e
      and e.message.contains("can't add")
  })
}

// ## Testers who aren't running the fix

test "only those who run the fix are ranked, and the others can be asked to install it"
    with scenarios, test_tabs {
  play(() => {
    (team, cy) = (team_with_reports(), joined("cy"))
    team.report(cy, 10, 100)
    team.announce("24.1")
    office = team.open(team.eve)
    expect office.is_visible("Nobody who could reply is running this fix.")
    expect office.texts(css(".not-running .typed")) == ["cy", "ann", "bo"]

    wait(30s)
    move_clock(96h)
    team.install(team.bo, hours_ago: 96)
    team.install(team.ann, hours_ago: 24)
    office.reload()
    expect figures(office)[4] == "2 of 3 affected"
    expect office.texts(css(".prospect")) == ["bo", "ann"]
    expect office.texts(css(".gain")) == ["+0.24 from about 24 hours", "+0.12 from about 6 hours"]
    expect office.texts(css(".not-running .typed, .not-running small"))
      == ["cy", "cy@example.com", "Had it once every 10 hours"]
    expect office.texts(css(".testers td:nth-child(6)")).sorted()
      == ["1 day ago", "4 days ago", "Not running it"]

    since = checkpoint()
    office.click("Ask cy (cy@example.com) to install")
    expect subjects(since, "cy") == ["Please install a fix: No wake"]
    expect last_body(since, "cy").contains("Please install 24.1, and say so")

    move_clock(1h)
    team.install(cy)
    office.reload()
    expect office.texts(css(".prospect")) == ["bo", "ann", "cy"]
      and office.count(css(".not-running")) == 0
    asking = Server.asks.send(team.glitch, team.id_of(cy))
    move_clock(22h)
    expect team.eve.send(asking) fails e and e.message.contains("less than a day ago")
    move_clock(1h)
    team.eve.send(asking)
    expect subjects(since, "cy")[1..] == ["Has it happened again? No wake"]
  })
}

test "those who aren't running the fix are listed by the rate that counts, while they can reply"
    with scenarios, test_tabs {
  play(() => {
    (team, cy) = (team_with_reports(anns: (1, 1), bos: (4, 100)), joined("cy"))
    team.report(cy, 1, 60)
    team.announce("24.1")
    office = team.open(team.eve)
    expect office.texts(css(".not-running .typed")) == ["bo", "ann", "cy"]
    expect office.texts(css(".not-running .rate"))
      == [25, 50, 60].map(hours => "Had it once every {hours} hours")

    for tester in [copy team.ann, copy team.bo, copy cy] { team.disable(tester) }

    office.reload()
    expect not office.is_visible("Not running the fix") and office.count(css(".not-running")) == 0
    expect office.is_visible("None of the affected testers can reply any more.")
  })
}

test "a request to install that was held up is dropped once they have, whenever they say that was"
    with scenarios {
  play(() => {
    team = just_announced()
    wait(30s)
    move_clock(96h)
    changes = each(0, 1, 2)
    since = after_outage(() => {
      team.eve.send(Server.asks.send(team.glitch, team.id_of(team.bo)))
      move_clock(1h)
      if changes == 0 { team.report_on_old_build(team.bo, each(0, 1), 20) }
      if changes > 0 { team.install(team.bo, hours_ago: each(0, 48)) }
      if changes > 1 { team.go_back(team.bo) }
    })

    expect subjects(since, "bo").size == if changes == 0 { 1 } else { 0 }
  })
}

test "a request for a reply that was held up is dropped if they've gone back" with scenarios {
  play(() => {
    team = team_with_fix()
    since = after_outage(() => {
      team.eve.send(Server.asks.send(team.glitch, team.id_of(team.bo)))
      team.go_back(team.bo, hours_ago: 100, after: each(none, some(answer(0, 10))))
    })

    expect subjects(since, "bo").is_empty()
  })
}

test "an announcement that was held up doesn't ask for an install that has been made"
    with scenarios {
  play(() => {
    team = team_with_fix()
    since = after_outage(() => {
      team.announce("24.2")
      team.install(team.ann)
      team.report_on_old_build(team.bo, 1, 1)
    })

    expect last_body(since, "ann").starts_with("There's a fix in 24.2, which you've installed.")
    expect last_body(since, "bo").contains("Please install it and say so")
  })
}

test "a tester who is disabled, promoted or set aside isn't listed to install a fix"
    with scenarios, test_tabs {
  play(() => {
    team = just_announced()
    lose_bo_each_way(team)
    expect team.open(team.eve).texts(css(".not-running .typed")) == ["ann"]
  })
}

test "an ask still stands when its tester corrects their install" with scenarios, test_tabs {
  play(() => {
    team = just_announced()
    team.install(team.ann)
    move_clock(50h)
    asking = Server.asks.send(team.glitch, team.id_of(team.ann))
    team.eve.send(asking)
    move_clock(1h)
    team.correct_install(team.ann, each(30, 0))
    expect team.ann.open_tab("/").texts(css(".due .asked")) == ["eve asked you"]
    move_clock(22h + 59m)
    expect team.eve.send(asking) fails e and e.message == "eve asked them less than a day ago."
    move_clock(1m)
    team.eve.send(asking)
  })
}

test "an ask that an install answered stays answered when that's put earlier" with scenarios {
  play(() => {
    team = just_announced()
    move_clock(50h)
    team.eve.send(Server.asks.send(team.glitch, team.id_of(team.ann)))
    move_clock(1h)
    team.install(team.ann)
    team.correct_install(team.ann, 30)
    outlook = team.ann.send(Server.overview.list())[0].my_outlook
    expect outlook is some(own) and own.asking.asked_by is none
  })
}
