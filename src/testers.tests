import random { Rng }
import test_tabs { BrowserTab, css }
import time
import server/saved_state
import server/scenarios { move_clock }
import ../share/usage { Failures, Hours }
import ../share/verdict { Status }
import ./account { joined, signed_in }
import ./main { play }
import ./people
import ./saved_rows { build_change, fix, hour, new_account, report }
import ./state { Fix }
import ./overview
import ./team {
  Team, headline, just_announced, just_installed, new_team, rename, team_with_fix,
  team_with_reports,
}

test "an engineer sees whose reply would add the most, as replies come in"
    with scenarios, test_tabs {
  play(() => {
    // At 6 hours a day, each has probably had 50 of the 200 hours.
    team = team_with_fix()
    tab = team.open(team.eve)
    expect tab.texts(css(".prospect")) == ["ann", "bo"]
    expect tab.texts(css(".gain")) == ["+1.00 from about 50 hours", "+0.50 from about 50 hours"]
    expect tab.has_text(css(".forecast"), "about 1.50, so it needs more time too.")

    // Ann turns out to use hers half the time, so she has 20 of the next 40 hours, and Bo 60
    // of 240.
    team.report(team.ann, 0, 100)
    move_clock(40h)
    tab.reload()
    expect tab.texts(css(".prospect")) == ["bo", "ann"]
    expect tab.texts(css(".gain")) == ["+0.60 from about 60 hours", "+0.40 from about 20 hours"]
    expect tab.has_text(css(".forecast"), "about 3.00, which is enough.")

    team.report(team.bo, each(0, 1), 100)
    tab.reload()
    expect tab.count(css(".prospects")) == 0
  })
}

test "a tester sees their own place, and nobody else's" with scenarios, test_tabs {
  play(() => {
    team = team_with_fix()
    expect team.open(team.ann).is_visible("Your reply would add the most")
    team.report(team.bo, 0, 40)
    tab = team.open(team.bo)
    expect tab.texts(css(".own-part h2")) == ["Your part"]
    expect tab.texts(css(".own-part p")) == [
      "The rate that you reported is once every 100 hours. You've added 0.40 to the evidence, with 40 hours. About 260 hours more without trouble would confirm it.",
    ]
    expect team.bo.send(Server.testers.list(team.glitch, none)).map(it => it.name) == ["bo"]
  })
}

test "the hours that a tester is told would confirm a fix do, and one fewer doesn't"
    with scenarios {
  play(() => {
    team = new_team()
    team.report(team.ann, 7, 100)
    team.roll_out("24.1")
    move_clock(100h)
    expect team.ann.send(Server.testers.list(team.glitch, none))[0].outlook?.hours_to_confirm == 43
    hours = each(42, 43)
    team.report(team.ann, 0, hours)
    expect (team.verdict().status is :confirmed) == (hours == 43)
  })
}

test "a tester who has left or become an engineer isn't waited for, but their hours stay"
    with scenarios {
  play(() => {
    team = team_with_fix()
    team.report(team.ann, 0, 50)
    move_clock(500h)
    id = team.id_of(team.ann)
    lead = signed_in("admin")
    if each(true, false) {
      lead.send(Server.people.set_disabled(id, true))
    } else {
      lead.send(Server.people.set_role(id, :engineer))
    }

    shown = lead.send(Server.testers.list(team.glitch, none)).sorted_by(it => copy it.name)
    expect shown.map(it => it.outlook?.place) == [none, 1]
    expect shown[0].evidence == 1
  })
}

test "an engineer compares each tester's hours with their rate" with scenarios, test_tabs {
  play(() => {
    team = team_with_fix()
    team.report(team.ann, 0, 35)
    team.report(team.bo, 0, 120)
    cy = joined("cy")
    team.install(cy, hours_ago: 9)
    team.report(cy, 2, 9)
    tab = team.open(team.eve)
    shown = [1, 2, 3, 4, 5].map(n => tab.texts(css(".testers td:nth-child({n})")).join(" | "))
    expect shown == [
      "cy cy@example.com | bo bo@example.com | ann ann@example.com",
      "none | once every 100 hours 3 in 300 hours | once every 50 hours 4 in 200 hours",
      "9 | 120 | 35",
      "0.00 | 1.20 | 0.70",
      "2 | 0 | 0",
    ]
    expect team.open(team.ann).count(css(".testers")) == 0
  })
}

test "a rate is taken over 50 hours if fewer were reported, and the screen says so"
    with scenarios, test_tabs {
  play(() => {
    (team, cy) = (new_team(), joined("cy"))
    reported = [(copy team.ann, 49), (copy team.bo, 50), (cy, 51)]
    for (tester, hours) in reported { team.report(tester, 2, hours) }
    team.roll_out("24.1")
    team.install(cy)
    move_clock(25h)
    for (tester, _) in reported { team.report(tester, 0, 25) }
    expect team.verdict().status is :watching and team.verdict().expected == 2.98

    tab = team.open(team.eve)
    expect tab.texts(css(".testers td:nth-child(4)")) == ["1.00", "1.00", "0.98"]
    expect tab.texts(css(".testers td:nth-child(2)")) == [
      "once every 25 hours 2 in 49 hours, taken over the minimum of 50",
      "once every 25 hours 2 in 50 hours",
      "once every 26 hours 2 in 51 hours",
    ]

    own = team.open(team.ann)
    expect own.texts(css(".own-part p"))[0].starts_with(
      "You reported 2 failures in 49 hours. A tester's rate is taken over at least 50 hours. So yours counts as once every 25 hours."
    )
    expect own.texts(css(".report-usage")) == ["No failures in 25 hours", "2 failures in 49 hours"]
    expect team.open(team.bo).has_text(css(".own-part"), "you reported is once every 25 hours.")
  })
}

test "testers are sorted by the rate that counts" with scenarios, test_tabs {
  play(() => {
    team = team_with_reports(anns: (1, 1), bos: (4, 100))
    expect team.open(team.eve).texts(css(".testers td:nth-child(2) span"))
      == ["once every 25 hours", "once every 50 hours"]
    team.roll_out("24.1")
    expect team.open(team.eve).texts(css(".prospect")) == ["bo", "ann"]
  })
}

test "a fix that was replaced waits for nobody, and shows only what came before"
    with scenarios, test_tabs {
  play(() => {
    team = team_with_fix()
    team.roll_out("24.2")
    move_clock(100h)
    team.report(team.ann, 0, 50)
    anns = copy team.ann.send(Server.testers.list(team.glitch, 1))[0]
    expect anns.outlook is none and time.date(anns.last_report).day == 1
    tab = team.open(team.ann)
    tab.click("Fix 1")
    expect headline(tab) == "This fix was replaced before we could tell."
    expect not tab.is_visible("Send report")
  })
}

test "an engineer who looks back at a fix sees each tester's hours on that fix"
    with scenarios, test_tabs {
  play(() => {
    team = team_with_fix()
    team.report(team.ann, 0, 35)
    team.report(team.bo, 0, 120)
    team.announce("24.2")
    tab = team.open(team.eve)
    expect tab.texts(css(".testers td:nth-child(3)")) == ["0", "0"]
    tab.click("Fix 1")
    expect tab.texts(css(".testers td:nth-child(3)")) == ["120", "35"]
  })
}

test "long lists of testers and reports can be opened in full" with scenarios, test_tabs {
  play(() => {
    team = new_team()
    testers = List.filled_by(9, i => joined("t{i + 1}"))
    for i, tester in testers { team.report(tester, i + 1, 100) }
    team.announce("24.1")
    waiting = team.open(team.eve)
    expect waiting.texts(css(".not-running .typed")) == ["t9", "t8", "t7", "t6", "t5"]
    waiting.click("Show all 9 who aren't running it")
    expect waiting.count(css(".not-running li")) == 9

    for tester in testers { team.install(tester) }
    tab = team.open(team.eve)
    expect tab.texts(css(".prospect")) == ["t9", "t8", "t7", "t6", "t5"]
    expect tab.texts(css(".gain"))[0] == "No new hours to report yet"
    expect tab.count(css(".report-usage")) == 8
    tab.click("Show all 9 testers")
    tab.click("Show all 9")
    expect tab.count(css(".prospect")) == 9 and tab.count(css(".report-usage")) == 9
  })
}

fn show_all_buttons(tab: BrowserTab) -> List<Text> {
  tab.texts(css("button")).filter(it => it.starts_with("Show all"))
}

test "a list isn't cut short until it has more than five testers or eight reports"
    with scenarios, test_tabs {
  play(() => {
    team = new_team()
    testers = List.filled_by(5, i => joined("t{i + 1}"))
    for tester in testers { team.report(tester, 1, 100) }
    team.announce("24.1")
    tab = team.open(team.eve)
    expect tab.count(css(".not-running li")) == 5 and show_all_buttons(tab).is_empty()

    for tester in testers { team.install(tester) }
    move_clock(10h)
    for tester in testers[..3] { team.report(tester, 0, 10) }
    tab.reload()
    expect tab.count(css(".prospect")) == 5 and tab.count(css(".report-usage")) == 8
    expect show_all_buttons(tab).is_empty()

    team.report(testers[3], 0, 10)
    tab.reload()
    expect tab.count(css(".report-usage")) == 8 and show_all_buttons(tab) == ["Show all 9"]
  })
}

test "an engineer tells two testers with one name apart by their addresses"
    with scenarios, test_tabs {
  play(() => {
    team = team_with_fix()
    rename(team.bo, "ann")
    team.report(team.bo, 0, 10)
    tab = team.open(team.eve)
    expect tab.texts(css(".prospects .email")) == ["ann@example.com", "bo@example.com"]
    expect tab.texts(css(".testers .email")) == ["bo@example.com", "ann@example.com"]
    expect tab.texts(css(".reports .email"))
      == ["bo@example.com", "bo@example.com", "ann@example.com"]

    tab.click("Set ann (bo@example.com) aside")
    expect tab.texts(css("dialog .email")) == ["bo@example.com"]
    tab.type("Why", "A different laptop")
    tab.click(css("dialog button", text: "Set aside"))
    expect team.open(team.bo).has_text(css("main"), "A different laptop")

    anns = team.open(team.ann)
    expect anns.received_text().contains("No wake")
    expect not anns.received_text().contains("bo@example.com")
  })
}

// Every tester is called Twin. That has to be followed by an address, whether it's seen or heard.
fn expect_addresses(tab: BrowserTab, within: Str) {
  parts = tab.texts(css(within)).join(" ").split_text("Twin").list()
  expect parts.size > 1
  for after_name in parts[1..] {
    expect ["ann", "bo", "cy", "di"].any(
      name => after_name.trim().starts_with("{name}@example.com")
    )
  }

  spoken = `[aria-label*="Twin"]:not([aria-hidden="true"])`
  expect tab.count(css(spoken)) == tab.count(css(spoken + `[aria-label*="@example.com"]`))
}

test "engineers and leads never see a tester's name on a glitch's screen without their address"
    with scenarios, test_tabs {
  play(() => {
    (team, cy, di) = (new_team(), joined("cy"), joined("di"))
    viewer = if each(true, false) { copy team.eve } else { signed_in("admin") }
    for tester in [copy team.ann, copy team.bo, copy cy, copy di] { rename(tester, "Twin") }
    team.report(team.ann, 4, 200)
    team.report(team.bo, 3, 300)
    team.report(di, 2, 100)
    team.set_aside(team.bo)
    for status in Status.all {
      move_clock(150h)
      match status {
        :open => {}
        :watching => {
          team.announce("24.1")
          team.install(team.ann)
        }
        :confirmed => team.report(team.ann, 0, 150)
        :reopened => team.report(team.ann, 1, 1)
      }

      tab = team.open(viewer)
      expect_addresses(tab, "main")
      tab.click("Set Twin (ann@example.com) aside")
      expect_addresses(tab, "dialog")
    }

    // Cy's report is listed under the first fix too, where Cy has no row in the table.
    team.announce("24.2")
    team.install(cy)
    team.report(cy, 1, 1)
    team.disable(cy)
    tab = team.open(viewer)
    tab.click("Fix 1")
    expect_addresses(tab, "main")
  })
}

// At this size, code that goes through every report once for each tester runs out of time.
test "a public beta's testers are ranked without comparing each with all the rest" {
  count = 40_000
  var db = State {}, tx = saved_state.fake_tx("eve", hour(0))
  db.fixes.insert(("wake", 1), fix("eve", 0))
  for number in 1..=count {
    id = new_account(edit tx, "t{number}")
    db.reports.insert(("wake", id, "1"), report(1_000, none, 0, hours: number.ceil_div(2), by: id))
    db.build_changes.insert(("wake", 1, id), build_change(1, true, 0, said_at: 0))
  }

  // Each pair has the same rate, so the last two share a place.
  last = backend.fake_user(tx.members.by_name("t{count}")?.id else panic("they were added"))
  shown = standings(db, tx.members, last, survey.latest(db, "wake"), hour(24))
  expect shown.map(it => it.outlook?.place) == [count - 1]
  expect forecast_for(db, tx.members, survey.latest(db, "wake"), hour(24))?.hours == 6 * count
}

test "the ranking, and the time that engineers see, follow a corrected install"
    with scenarios, test_tabs {
  play(() => {
    team = just_announced()
    move_clock(96h)
    team.install(team.ann, hours_ago: 24)
    team.install(team.bo)
    tab = team.open(team.eve)
    expect tab.texts(css(".prospect")) == ["ann", "bo"]
    expect tab.texts(css(".gain"))[0] == "+0.12 from about 6 hours"

    team.correct_install(team.bo, 96)
    tab.reload()
    expect tab.texts(css(".prospect")) == ["bo", "ann"]
    expect tab.texts(css(".gain")) == ["+0.24 from about 24 hours", "+0.12 from about 6 hours"]
    expect tab.texts(css(".testers td:nth-child(6)")) == ["1 day ago", "4 days ago"]
    expect team.eve.send(Server.overview.list())[0].best_to_ask?.name == "bo"
  })
}

// ## What's still needed

test "the forecast is rounded once, and not row by row" with scenarios, test_tabs {
  play(() => {
    team = just_installed(anns: (1, 75), bos: (1, 60))
    move_clock(396h)
    tab = team.open(team.eve)
    expect tab.has_text(css(".forecast"), "about 2.97, so it needs more time too.")
    move_clock(4h)
    tab.reload()
    expect tab.texts(css(".gain")) == ["+1.66 from about 100 hours", "+1.33 from about 100 hours"]
    expect tab.has_text(css(".forecast"), "about 3.00, which is enough.")
  })
}

test "many small replies add up in the forecast" with scenarios, test_tabs {
  set_time_limit(5m)
  play(() => {
    team = new_team()
    testers = List.filled_by(200, i => joined("t{i}"))
    for tester in testers { team.report(tester, 1, 1_000) }
    team.announce("24.1")
    for tester in testers { team.install(tester) }
    move_clock(72h)
    expect team.open(team.eve).has_text(css(".forecast"), "about 3.60, which is enough.")
  })
}

test "near the threshold, a tester is told the fewest hours that would confirm the fix"
    with scenarios, test_tabs {
  play(() => {
    team = just_installed(anns: (10, 501), bos: (1, 1_000))
    move_clock(200h)
    team.report(team.ann, 0, 150)
    expect team.verdict().expected == 2.99
    expect team.open(team.bo).has_text(css(".own-part"), "About 6 hours more")
    team.report(team.bo, 0, 5)
    expect team.verdict().status is :watching
    expect team.open(team.bo).has_text(css(".own-part"), "About 1 hour more")
  })
}

// Sessions end, so everyone signs in again.
fn hours_later(team: Team, hours: Int) -> Team {
  move_clock(1h * hours)
  Team { ..team, eve: signed_in("eve"), ann: signed_in("ann"), bo: signed_in("bo") }
}

// Their rates seldom give whole hundredths. Ann has replied with too few hours to confirm the fix,
// and may be set aside.
fn drawn_team(edit rng: Rng) -> Team {
  anns: (Failures, Hours) = (1 + rng.below(9), 1 + rng.below(900))
  installed = just_installed(anns: anns, bos: (1 + rng.below(3), 1 + rng.below(900)))
  quiet = 1 + rng.below(3 * max(anns.1, 50) / anns.0 - 1)
  team = hours_later(installed, 2 * quiet)
  team.report(team.ann, 0, quiet)
  if rng.below(4) == 0 { team.set_aside(team.ann) }

  team
}

test "the forecast is just what the listed replies then give" (seed: u32)
    with scenarios, test_tabs {
  set_time_limit(5m)
  play(() => {
    var rng = random.new(seed)
    var team = drawn_team(edit rng)
    team = hours_later(team, rng.below(200))
    shown = team.open(team.eve).texts(css(".forecast")).join("")
    for standing in team.eve.send(Server.testers.list(team.glitch, none)) {
      hours = standing.outlook?.likely_hours else 0
      if hours > 0 { team.report(signed_in(standing.name), 0, hours) }
    }

    verdict = team.verdict()
    ending = if verdict.status is :confirmed {
      "which is enough"
    } else {
      "so it needs more time too"
    }

    expect shown.ends_with("about {verdict.expected}, {ending}.")
  })
}

test "whatever the rates, the hours that a tester is told confirm the fix, and one fewer doesn't" (
  seed: u32,
) with scenarios {
  set_time_limit(5m)
  play(() => {
    var rng = random.new(seed)
    var team = drawn_team(edit rng)
    told = team.bo.send(Server.testers.list(team.glitch, none))[0].outlook?.hours_to_confirm
      else panic("his reply is wanted")
    team = hours_later(team, told)
    if told > 1 { team.report(team.bo, 0, told - 1) }
    expect team.verdict().status is :watching
    move_clock(1h)
    team.report(team.bo, 0, 1)
    expect team.verdict().status is :confirmed
  })
}

test "only engineers get the forecast, which counts no more hours than a reply can have"
    with scenarios {
  play(() => {
    team = hours_later(just_installed(anns: (1, 50_000), bos: (1, 50_000)), 400_000)
    expect team.eve.send(Server.testers.forecast(team.glitch))?.expected == 2
    expect team.ann.send(Server.testers.forecast(team.glitch)) is none
  })
}
