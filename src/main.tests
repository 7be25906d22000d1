// Scenes run the real main on a simulated network, disk and clock.
import tasks
import test_tabs { becomes_true, css, open_tab }
import server/scenarios
import ../share/ago { Ago }
import ../share/verdict { Verdict }

// `joined` is here so that stet eval has it.
import ./account { join_by_form, joined, sign_in_by_form, signed_in }
import ./builds
import ./fixes { Announcement }
import ./reports
import ./team {
  answer, confirmed, headline, just_announced, new_team, on_first_fix, subjects, team_with_fix,
}

// Starts the server and runs a scene.
pub fn play(scene: fn()) {
  settings = scene_settings()
  scenarios.run(main, settings: settings.map(it => it[..]), scene)
}

// Put any settings that the server needs here, as in "LIMIT=5".
pub fn scene_settings() -> List<Text> {
  [
    "ADMIN_EMAIL=admin@example.com",
    "ADMIN_PASSWORD=a-password",
    "SMTP={scenarios.mail_relay_address("smtp")}",
    "MAIL_FROM=app@example.com",
    "SITE_URL=https://app.example",
  ]
}

// For a scene that does something else before the server starts.
pub fn serve() -> u8 { main() }

test "README.md's example confirms a fix in an hour, step by step" with scenarios, test_tabs {
  play(() => {
    (office, home) = (open_tab("/"), open_tab("/", browser: "private"))
    sign_in_by_form(office, "admin", "a-password")
    office.click("Add a glitch")
    office.type("Title", "No wake")
    office.click("Add")

    join_by_form(home, "ann")
    home.click("No wake")
    home.type("Times it happened", "150")
    home.type("Hours of use", "50")
    home.click("Send report")
    expect home.is_visible("Is it really 150 failures in 50 hours?")
    home.click("Yes, report it")

    expect becomes_true(10s, () => office.is_visible("Announce a fix"))
    office.click("Announce a fix")
    office.type("Build", "24.1")
    office.click("Announce")

    expect becomes_true(10s, () => home.is_visible("Have you installed 24.1?"))
    for label in ["Yes, I have", "Just now", "Save my install"] { home.click(label) }

    scenarios.wait(1h, jumps: 10)
    since = scenarios.checkpoint()
    home.click("No, all quiet")
    home.type("Hours of use", "1")
    home.click("Send report")
    expect subjects(since, "admin") == [confirmed]
    expect [office, home].all(tab => headline(tab) == "Fixed. It would have happened by now.")
  })
}

// ## What happens between people

test "a reply and a new fix at the same time never count toward the new fix" with scenarios {
  simulate(only: [], () => play(() => {
    team = team_with_fix()
    announcing = Server.fixes.announce(team.stage(), Announcement { build: "24.2", summary: "" })
    (replied, announced) = tasks.all(
      () => team.ann.post_call(Server.reports.add(team.glitch, on_first_fix, answer(0, 100))),
      () => team.eve.post_call(announcing),
    )

    expect announced.status() == 200 and team.verdict().hours == 0
    first_fix = team.verdict(fix_number: 1)
    expect first_fix.hours == if replied.status() == 200 { 100 } else { 0 }
  }))
}

test "a recurrence wins over the reply that would have confirmed the fix" with scenarios {
  simulate(only: [], () => play(() => {
    team = team_with_fix()
    _ = tasks.all(
      () => team.ann.post_call(Server.reports.add(team.glitch, on_first_fix, answer(0, 200))),
      () => team.bo.post_call(Server.reports.add(team.glitch, on_first_fix, answer(1, 10))),
    )

    expect team.verdict()
      == Verdict { status: :reopened, expected: 4.10, threshold: 3, hours: 210, observed: 1 }
  }))
}

test "the same hours from two devices, or one fix from two engineers, are saved once"
    with scenarios {
  simulate(only: [], () => play(() => {
    team = team_with_fix()
    _ = tasks.map_index(
      3,
      _ => team.ann.post_call(Server.reports.add(team.glitch, on_first_fix, answer(0, 60))),
    )
    expect team.verdict().hours == 60

    engineers = [copy team.eve, signed_in("admin")]
    announcing = Server.fixes.announce(team.stage(), Announcement { build: "24.2", summary: "" })
    _ = tasks.map_index(2, i => engineers[i].post_call(announcing))
    expect team.eve.send(Server.fixes.list(team.glitch)).size == 2
  }))
}

test "a report and an install at the same time never put that report on the fix" with scenarios {
  simulate(only: [], () => play(() => {
    team = just_announced()
    scenarios.move_clock(30h)
    basis = team.basis(team.bo)
    installing =
      Server.builds.change(team.glitch, basis, true, Ago { count: 20, unit: :hour }, answer(2, 10))
    replies = tasks.map_index(3, i => if i == 0 {
      team.bo.post_call(Server.reports.add(team.glitch, basis, answer(1, 30)))
    } else {
      team.bo.post_call(installing)
    })

    // Whichever comes first leaves no room for the others.
    expect replies.count(it => it.status() == 200) == 1
    summary = team.summary()
    expect summary.verdict.status is :watching and summary.verdict.hours == 0
    expect (summary.running, summary.old_build.hours)
      == if replies[0].status() == 200 { (0, 30) } else { (1, 10) }
  }))
}

test "a reply and a later install at the same time never count hours from before it"
    with scenarios {
  simulate(only: [], () => play(() => {
    team = team_with_fix()
    correcting =
      Server.builds.correct_install(team.glitch, on_first_fix, Ago { count: 4, unit: :hour })
    (replied, corrected) = tasks.all(
      () => team.ann.post_call(Server.reports.add(team.glitch, on_first_fix, answer(0, 150))),
      () => team.ann.post_call(correcting),
    )

    expect (replied.status() == 200) != (corrected.status() == 200)
    expect (team.verdict().hours, team.install_hour(team.ann))
      == if replied.status() == 200 { (150, some(0)) } else { (0, some(196)) }
  }))
}

test "an install whose answer is lost is saved once with its report, and outlasts a power cut"
    with scenarios, test_tabs {
  play(() => {
    team = just_announced()
    tab = team.open(team.ann)
    for label in ["Yes, I have", "Just now", "Yes, it did"] { tab.click(label) }
    tab.type("Times it happened", "1")
    tab.type("Hours of use", "1")
    tab.set_network(:lost_reply(1))
    tab.click("Save my install")
    scenarios.wait(20s)
    expect tab.count(css(".running")) == 1 and tab.count(css(".outdated")) == 0
    scenarios.power_loss()
    scenarios.start([])
    summary = team.summary()
    expect summary.running == 1 and summary.old_build.failures == 1
  })
}

test "a recurrence whose answer is lost is saved once, and outlasts a power cut"
    with scenarios, test_tabs {
  play(() => {
    team = team_with_fix()
    tab = team.open(team.ann)
    tab.click("Yes, it has")
    tab.type("Times it happened", "1")
    tab.type("Hours of use", "1")
    tab.click("Send report")
    tab.set_network(:lost_reply(1))
    tab.click("Yes, report it")
    scenarios.wait(20s)
    expect headline(tab) == "It has happened again."
    scenarios.power_loss()
    scenarios.start([])
    expect team.verdict().observed == 1
  })
}

test "open screens follow a fix from its announcement to its confirmation"
    with scenarios, test_tabs {
  play(() => {
    team = new_team()
    team.report(team.ann, 50, 50)
    (screen, list) = (team.open(team.eve), team.bo.open_tab("/"))
    team.roll_out("24.1")
    scenarios.wait(3h + 1m, jumps: 10)
    team.report(team.ann, 0, 3)
    scenarios.wait(1m)
    expect headline(screen) == "Fixed. It would have happened by now."
    expect screen.texts(css(".testers td:nth-child(4)")) == ["3.00"]
    expect list.texts(css(".status-badge")) == ["Confirmed"]
  })
}

test "if the server's clock is set back, a recurrence can still be reported" with scenarios {
  play(() => {
    team = team_with_fix()
    team.report(team.ann, 0, 100)
    scenarios.move_clock(-50h)
    expect team.report(team.ann, 0, 1) fails e and e.kind is :invalid
    team.report(team.ann, 1, 1)
    expect team.verdict().status is :reopened
  })
}
