import test_tabs { css }
import server/scenarios { checkpoint, move_clock, wait }
import ./account { signed_in }
import ./main { play }
import ./notices { subjects }
import ./team { team_with_fix }
import ./people
import ./set_aside

test "an engineer asks a tester, at most once a day, until they reply" with scenarios, test_tabs {
  play(() => {
    team = team_with_fix()
    team.report(team.bo, 0, 10)
    move_clock(2h)
    wait(30s)
    (office, home, since) = (team.open(team.eve), team.bo.open_tab("/"), checkpoint())
    expect home.count(css(".due li")) == 0
    office.click("Ask bo (bo@example.com)")
    expect subjects(since, "bo") == ["Has it happened again? No wake"]
    expect home.texts(css(".due .asked")) == ["eve asked you"]
    expect not office.is_visible("Ask bo (bo@example.com)")
    expect office.is_visible("Ask ann (ann@example.com)")

    asking = Server.asks.send(team.glitch, team.id_of(team.bo))
    expect team.eve.send(asking) fails e and e.message == "eve asked them less than a day ago."
    team.report(team.bo, 0, 1)
    home.reload()
    expect home.count(css(".due li")) == 0
    move_clock(24h)
    team.eve.send(asking)
  })
}

test "nobody is asked by a tester, or when their reply couldn't help" with scenarios {
  play(() => {
    team = team_with_fix()
    asking = Server.asks.send(team.glitch, team.id_of(team.bo))
    expect team.ann.send(asking) fails e and e.message == "Only engineers can ask for a reply."
    expect team.eve.send(Server.asks.send(team.glitch, "nobody")) fails e
      and e.message.contains("can't add")
    team.report(team.ann, each(0, 1), 150)
    expect team.eve.send(asking) fails e and e.message == "This glitch isn't waiting for replies."
  })
}

test "a tester who is disabled, promoted or set aside can't be asked" with scenarios {
  play(() => {
    (team, lead) = (team_with_fix(), signed_in("admin"))
    id = team.id_of(team.bo)
    lead.send(
      each(
        Server.people.set_disabled(id, true),
        Server.people.set_role(id, :engineer),
        Server.set_aside.add(team.glitch, id, "A slip"),
      )
    )
    expect team.eve.send(Server.asks.send(team.glitch, id)) fails e
      and e.message.contains("can't add")
  })
}
