import test_tabs { css }
import server/scenarios { TestClient, checkpoint, move_clock }
import ./account { signed_in }
import ./asks
import ./main { play }
import ./people
import ./reports { Basis }
import ./team { Team, answer, before_any_fix, new_team, subjects, team_with_fix, team_with_reports }
import ./testers

const patch = Announcement { build: "24.2", summary: "" }

test "an engineer announces a fix, once someone has reported the glitch" with scenarios, test_tabs {
  play(() => {
    team = new_team()
    expect team.announce("24.1") fails e and e.message.contains("Nobody has reported this glitch")
    team.report(team.ann, 4, 200)
    tab = team.open(team.eve)
    tab.click("Announce a fix")
    tab.click("Announce")
    expect tab.is_visible("Name the build, in up to 60 characters.")
    tab.type("Build", "24.1")
    tab.click("Announce")
    expect tab.texts(css(".fix-build")) == ["24.1"]
  })
}

test "a fix isn't announced while everyone who had the glitch is set aside"
    with scenarios, test_tabs {
  play(() => {
    team = new_team()
    team.report(team.ann, 200, 4)
    if each(false, true) { team.roll_out("24.0") }
    team.set_aside(team.ann)
    expect team.announce("24.1") fails e and e.message.contains("set aside")
    expect not team.open(team.eve).has_text(css(".glitch-header"), "Announce")

    team.report(team.bo, 1, 1)
    expect team.open(team.eve).has_text(css(".glitch-header"), "Announce")
    team.announce("24.1")
  })
}

test "a fix isn't announced once the only affected tester has left or become an engineer"
    with scenarios, test_tabs {
  play(() => {
    team = new_team()
    team.report(team.ann, 4, 200)
    ann = team.id_of(team.ann)
    signed_in("admin")
      .send(each(Server.people.set_disabled(ann, true), Server.people.set_role(ann, :engineer)))
    expect team.announce("24.1") fails e and e.message.contains("disabled or no longer a tester")

    expect team.open(team.eve).has_text(css(".glitch-header"), "A fix needs an affected tester")

    // The reports weren't closed.
    team.bo.send(Server.reports.add(team.glitch, before_any_fix, answer(3, 300)))
    team.announce("24.1")
  })
}

test "a fix stands when its last tester leaves, and only someone else can bring on the next"
    with scenarios, test_tabs {
  play(() => {
    team = new_team()
    team.report(team.ann, 4, 200)
    team.announce("24.1")
    team.disable(team.ann)
    expect team.verdict().status is :watching
    expect not team.open(team.eve).is_visible("Announce a new fix")
    expect team.announce("24.2") fails e and e.kind is :invalid

    team.install(team.bo)
    team.report(team.bo, 1, 1)
    expect team.open(team.eve).is_visible("Announce a new fix")
    team.announce("24.2")
  })
}

type Fate = stays | withdraws | is_set_aside | is_disabled | is_promoted | comes_back

fn meet(team: Team, tester: TestClient, fate: Fate) {
  (lead, id) = (signed_in("admin"), team.id_of(tester))
  match fate {
    :stays => {}
    :withdraws => team.withdraw_newest(tester)
    :is_set_aside => team.set_aside(tester, by: lead)
    :is_disabled => lead.send(Server.people.set_disabled(id, true))
    :is_promoted => lead.send(Server.people.set_role(id, :lead))
    :comes_back => for is_disabled in [true, false] {
      lead.send(Server.people.set_disabled(id, is_disabled))
    }
  }
}

test "a fix is offered and accepted exactly when one tester is left who could vouch for it"
    with scenarios, test_tabs {
  set_time_limit(5m)
  (anns_fate, bos_fate) = (each(Fate.all), each(Fate.all))
  play(() => {
    team = team_with_reports()
    meet(team, team.ann, anns_fate)
    meet(team, team.bo, bos_fate)
    is_left = [anns_fate, bos_fate].any(it => it is :stays | :comes_back)
    expect team.open(team.eve).is_visible("Announce a fix") == is_left
    if is_left { return team.announce("24.1") }
    expect team.announce("24.1") fails e and e.kind is :invalid
  })
}

test "a tester can't announce a fix" with scenarios, test_tabs {
  play(() => {
    team = team_with_fix()
    expect not team.open(team.ann).is_visible("Announce a new fix")
    expect team.ann.send(Server.fixes.announce(team.stage(), patch)) fails e
      and e.message == "Only engineers can announce a fix."
  })
}

test "a fix isn't announced over one that the engineer hasn't seen" with scenarios {
  play(() => {
    team = team_with_fix()
    seen = team.stage()
    team.announce("24.1.1")
    expect team.eve.send(Server.fixes.announce(seen, patch)) fails e
      and e.message == "Someone else has just announced a fix for this."
  })
}

test "an answer that was begun before a fix isn't saved after it" with scenarios {
  play(() => {
    team = team_with_fix()
    stale = Basis { fix_number: each(0, 2), build_changes: each(0, 1) }
    late = Server.reports.add(team.glitch, stale, answer(each(0, 1), 5))
    expect team.ann.send(late) fails e and e.message.contains("A fix was announced")
  })
}

test "the hours between a tester's report and the fix can't be claimed for it" with scenarios {
  play(() => {
    team = new_team()
    team.report(team.ann, 4, 200)
    move_clock(100h)
    team.roll_out("24.1")
    move_clock(10h)
    expect team.report(team.ann, 0, 11) fails e and e.message.contains("at most 10 hours")
    team.report(team.ann, 0, 10)
  })
}

test "whoever announced a fix can reopen it as a tester, but can't help to confirm it"
    with scenarios {
  play(() => {
    (team, lead) = (team_with_reports(), signed_in("admin"))
    (ann, since) = (team.id_of(team.ann), checkpoint())
    lead.send(Server.people.set_role(ann, :engineer))
    team.ann.send(Server.fixes.announce(team.stage(), patch))
    lead.send(Server.people.set_role(ann, :tester))
    move_clock(10h)
    expect team.report_on_old_build(team.ann, 0, 10) fails e
      and e.message.contains("You announced this fix")
    team.install(team.ann)
    move_clock(200h)
    expect team.report(team.ann, 0, 150) fails e and e.message.contains("You announced this fix")

    // So she isn't asked for those hours either.
    expect team.ann.send(Server.testers.list(team.glitch, none))[0].outlook is none
    expect team.eve.send(Server.asks.send(team.glitch, ann)) fails e
      and e.message.contains("can't add")
    expect subjects(since, "ann").is_empty()

    team.report(team.ann, 1, 50)
    expect team.verdict().status is :reopened
    team.roll_out("24.3")
    move_clock(200h)
    team.report(team.ann, 0, 150)
    expect team.verdict().status is :confirmed
  })
}

test "whoever announced a fix can't correct a failure on an old build into quiet hours"
    with scenarios {
  play(() => {
    (team, lead) = (team_with_reports(), signed_in("admin"))
    ann = team.id_of(team.ann)
    lead.send(Server.people.set_role(ann, :engineer))
    team.ann.send(Server.fixes.announce(team.stage(), patch))
    lead.send(Server.people.set_role(ann, :tester))
    move_clock(100h)
    team.report_on_old_build(team.ann, 1, 100)
    expect team.correct_newest(team.ann, answer(0, 100)) fails e
      and e.message.contains("You announced this fix")
    total = team.summary().old_build
    expect (total.failures, total.hours) == (1, 100)
    team.correct_newest(team.ann, answer(2, 90))
    team.withdraw_newest(team.ann)

    team.report_on_old_build(team.bo, 1, 100)
    team.correct_newest(team.bo, answer(0, 100))
  })
}
