import test_tabs { css }
import server/scenarios { checkpoint, kill, last_as_reply, move_clock, start, wait }
import ./account { joined, signed_in }
import ./asks
import ./glitches { Description, no_wake }
import ./main { play }
import ./overview
import ./people
import ./team {
  Team, after_outage, all_mail, just_installed, last_body, move_to, new_team, subjects,
  team_with_fix,
}

test "the mail warns of a confirmation that rests on one tester's one failure" with scenarios {
  play(() => {
    (team, cy) = (team_with_fix(), joined("cy"))
    team.install(cy)
    team.report(cy, 1, 1)
    team.announce("24.2")
    team.install(cy)
    move_clock(150h)
    since = checkpoint()
    team.report(cy, 0, 150)
    body = last_body(since, "eve")
    expect body.contains("Over three quarters of this evidence comes from one tester.")
    expect body.contains("Over half of this evidence comes from testers who had it only once")
  })
}

test "a confirmation's mail has just the warnings that the page has" with scenarios, test_tabs {
  play(() => {
    // Between them, these give each warning alone, both and neither.
    (failures, anns_hours) = (each(1, 2), each(75, 150))
    team = just_installed(anns: (failures, 50 * failures), bos: (failures, 50 * failures))
    move_clock(150h)
    since = checkpoint()
    team.report(team.bo, 0, max(150 - anns_hours, 1))
    team.report(team.ann, 0, anns_hours)

    // The first line has the figures, and the last is the link.
    lines = last_body(since, "eve").lines().filter(it => not it.is_blank()).map(it => Text(it))
    expect lines[1..lines.size - 1] == team.open(team.eve).texts(css(".caution"))
  })
}

test "a line break in a title doesn't stop the mail, or add a header to it" with scenarios {
  play(() => {
    people = new_team()
    odd = Description { ..no_wake, title: "No wake\r\nBcc: bo@example.com" }
    team = Team { ..people, glitch: people.eve.send(Server.glitches.add(odd)) }
    team.report(team.ann, 4, 200)
    since = checkpoint()
    team.announce("24.1")
    expect subjects(since, "ann").size == 1 and subjects(since, "bo").is_empty()
    expect not last_as_reply(since.outgoing_calls("MAIL ann@example.com")).contains("\nBcc:")
  })
}

test "mail outlasts an outage and a restart, unless it's out of date by then" with scenarios {
  play(() => {
    team = team_with_fix()
    since = after_outage(() => {
      team.announce("24.2")
      team.announce("24.3")
      wait(1m)
      kill()
      start([])
    })

    expect subjects(since, "ann") == ["Please try a fix: No wake"]
    expect last_as_reply(since.outgoing_calls("MAIL ann@example.com")).body.contains("24.3")
  })
}

test "a confirmation isn't mailed once the fix has been reopened" with scenarios {
  play(() => {
    team = team_with_fix()
    since = after_outage(() => {
      team.report(team.ann, 0, 150)
      team.report(team.bo, 1, 1)
      wait(1m)
    })

    expect subjects(since, "eve") == ["It has happened again: No wake"]
  })
}

test "a request that was held up isn't mailed to a tester who has since replied or been set aside"
    with scenarios {
  play(() => {
    team = team_with_fix()
    since = after_outage(() => {
      team.eve.send(Server.asks.send(team.glitch, team.id_of(team.ann)))
      team.eve.send(Server.asks.send(team.glitch, team.id_of(team.bo)))
      team.report(team.ann, 0, 10)
      team.set_aside(team.bo)
      wait(1m)
    })

    expect subjects(since, "ann") + subjects(since, "bo") == []
  })
}

test "a request that was held up is mailed only if the tester's first screen still makes it"
    with scenarios {
  play(() => {
    (team, lead) = (team_with_fix(), signed_in("admin"))
    since = after_outage(() => {
      if each(true, false) {
        team.roll_out("24.2")
      } else {
        team.eve.send(Server.asks.send(team.glitch, team.id_of(team.ann)))
      }

      move_clock(2h)
      tester = each(copy team.ann, copy team.bo)
      match each(0..4) {
        0 => team.report(tester, 0, 1)
        1 => team.report(tester, 1, 1)
        2 => team.set_aside(tester, by: lead)
        else => lead.send(Server.people.set_role(team.id_of(tester), :engineer))
      }
    })

    is_wanted = team.ann.send(Server.overview.list())[0].my_outlook is not none
    expect subjects(since, "ann").size == if is_wanted { 1 } else { 0 }
  })
}

test "a confirmation isn't passed on to the leads once the fix has been reopened" with scenarios {
  play(() => {
    team = team_with_fix()
    move_to(signed_in("admin"), "eve", :tester)
    since = after_outage(() => {
      team.report(team.ann, 0, 150)
      team.report(team.bo, 1, 1)
      wait(1m)
    })

    expect all_mail(since) == ["admin@example.com: It has happened again: No wake"]
  })
}

test "an ask, a confirmation and a reopening each begin by saying what they're about"
    with scenarios {
  play(() => {
    team = new_team()
    team.report(team.ann, 1, 400)
    team.roll_out("24.1")
    wait(30s)
    move_clock(1_200h)
    (eve, ann, since) = (signed_in("eve"), signed_in("ann"), checkpoint())
    eve.send(Server.asks.send(team.glitch, team.id_of(ann)))
    expect last_body(since, "ann")
      .starts_with("Your reply would help us decide whether 24.1 has fixed it.")
    team.report(ann, 0, 1_200)
    expect last_body(since, "eve").starts_with(
      "Testers have had 1,200 quiet hours on 24.1, in which 3.00 failures would have been expected."
    )
    team.report(ann, 1, 1)
    expect last_body(since, "eve")
      .starts_with("A tester has seen it on 24.1, so the fix is reopened.")
  })
}
