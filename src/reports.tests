import test_tabs { BrowserTab, css }
import server/scenarios { move_clock }
import ./main { play }
import ./glitches
import ./team {
  answer, before_any_fix, correct_to, headline, new_team, team_with_fix, withdraw_report,
}

test "a tester sees only their own reports, and an engineer sees everyone's" with scenarios {
  play(() => {
    team = new_team()
    team.ann.send(Server.reports.add(team.glitch, before_any_fix, answer(4, 200, "On the train")))
    team.report(team.bo, 1, 100)
    listing = Server.reports.list(team.glitch)
    expect team.bo.send(listing).map(it => it.written.answer) == [answer(1, 100)]
    expect team.eve.send(listing).map(it => it.tester) == ["bo", "ann"]
    expect team.eve.send(listing)[1].written.answer == answer(4, 200, "On the train")
  })
}

test "an engineer can't enter hours, or delete a glitch that has some" with scenarios {
  play(() => {
    team = new_team()
    expect team.report(team.eve, 1, 10) fails e and e.message == "Only testers can enter hours."
    seen = calls.Seen.of(team.eve.send(Server.glitches.one(team.glitch)))
    team.report(team.ann, 1, 10)
    expect team.eve.send(Server.glitches.delete(seen)) fails e
      and e.message == "Testers have reported this glitch, so it can't be deleted."
  })
}

test "a first report needs a failure, and later ones need time to have passed" with scenarios {
  play(() => {
    team = new_team()
    expect team.report(team.ann, 0, 50) fails e and e.message.contains("hasn't affected you")
    team.report(team.ann, 2, 50)
    expect team.report(team.ann, 0, 1) fails e and e.message.contains("Less than an hour")
    move_clock(10h)
    expect team.report(team.ann, 0, 11) fails e and e.message.contains("at most 10 hours")
    team.report(team.ann, 0, 10)
    expect team.report(team.ann, 1, 2) fails e and e.message.ends_with("Report it as 1 hour.")
    team.report(team.ann, 1, 1)
    expect team.ann.send(Server.reports.list(team.glitch)).size == 3
  })
}

test "too many hours are refused with what they're counted from" with scenarios {
  (has_fix, start) =
    each((false, "your last report"), (true, "the fix, your last report or your change of build"))
  play(() => {
    team = new_team()
    team.report(team.ann, 2, 50)
    if has_fix { team.roll_out("24.1") }
    too_soon: Text = "Less than an hour has passed since {start}."
    expect team.report(team.ann, 0, 1) fails e
      and e.message == "{too_soon} Come back when you've used it for a while."
    expect team.report(team.ann, 1, 2) fails e and e.message == "{too_soon} Report it as 1 hour."
    move_clock(1h)
    expect team.report(team.ann, 0, 2) fails e
      and e.message == "This can cover at most 1 hour, which is the time since {start}."
  })
}

test "one tester can't bury a glitch in reports, and can still reopen its next fix" with scenarios {
  play(() => {
    team = if each(false, true) { team_with_fix() } else { new_team() }
    for _ in 0..24 { team.report(team.ann, 1, 1) }
    expect team.report(team.ann, 1, 1) fails e and e.message.contains("correct your last report")
    team.correct_newest(team.ann, answer(2, 1))
    team.report(team.bo, 1, 1)
    team.roll_out("24.2")
    team.report(team.ann, 1, 1)
    expect team.verdict().status is :reopened
  })
}

test "a tester can report a failure every hour for days" with scenarios {
  play(() => {
    team = team_with_fix()
    for _ in 0..60 {
      team.report(team.ann, 1, 1)
      move_clock(1h)
    }

    expect team.verdict().observed == 60
  })
}

// ## Through the page

fn send_quiet_hours(tab: BrowserTab, hours: Int) {
  tab.click("No, all quiet")
  tab.type("Hours of use", "{hours}")
  tab.click("Send report")
}

test "a tester says how often it happens, and an engineer reads that" with scenarios, test_tabs {
  play(() => {
    team = new_team()
    tab = team.open(team.ann)
    tab.type("Times it happened", "0")
    tab.type("Hours of use", "1.5")
    tab.click("Send report")
    expect tab.texts(css(".field-error"))
      == ["Enter how many times, from 1 to 1,000.", "Enter a whole number."]
    tab.type("Times it happened", "4")
    tab.type("Hours of use", "1200")
    tab.type("Note (optional)", "Only on battery")
    tab.click("Send report")
    expect tab.is_visible("Has it happened again?") and tab.value("Hours of use") == ""

    office = team.open(team.eve)
    expect office.texts(css(".report-usage")) == ["4 failures in 1,200 hours"]
    expect office.texts(css(".report-source")) == ["ann ann@example.com · before any fix"]
    expect office.is_visible("Only on battery") and not office.is_visible("Send report")
    expect not team.open(team.bo).has_text(css("main"), "Only on battery")
  })
}

test "a tester is asked about numbers that look swapped" with scenarios, test_tabs {
  play(() => {
    team = new_team()
    tab = team.open(team.ann)
    tab.type("Times it happened", "200")
    tab.type("Hours of use", "4")
    tab.click("Send report")
    expect tab.is_visible("Is it really 200 failures in 4 hours?")
    tab.click("Yes, report it")
    expect headline(tab) == "It happens 4 times an hour."
  })
}

test "a tester replies with quiet hours, but no more than have passed" with scenarios, test_tabs {
  play(() => {
    team = team_with_fix()
    tab = team.open(team.ann)
    expect tab.has_text(css(".period"), "Count only your use on 24.1 since Mar 1, 2027")
    send_quiet_hours(tab, 201)
    expect tab.has_text(css("form"), "This can cover at most 200 hours")
    send_quiet_hours(tab, 150)
    expect headline(tab) == "Fixed. It would have happened by now."
    expect tab.texts(css(".report-usage"))
      == ["No failures in 150 hours", "4 failures in 200 hours"]
    expect tab.has_text(css(".period"), "since Mar 9, 2027")
  })
}

test "a recurrence is only sent once the tester is sure of it" with scenarios, test_tabs {
  play(() => {
    team = team_with_fix()
    tab = team.open(team.ann)
    tab.click("Yes, it has")
    tab.type("Times it happened", "1")
    tab.type("Hours of use", "30")
    tab.click("Send report")
    tab.click("Cancel")
    expect headline(tab) == "Quiet so far, but it's too soon to tell."
      and tab.value("Hours of use") == "30"
    tab.click("Send report")
    tab.click("Yes, report it")
    expect headline(tab) == "It has happened again."
    expect not tab.is_visible("Times it happened")
  })
}

test "a failure is never sent as quiet hours, whatever the form has been through"
    with scenarios, test_tabs {
  play(() => {
    team = team_with_fix()
    tab = team.open(team.ann)
    tab.click("Yes, it has")
    tab.type("Times it happened", "2")
    tab.type("Hours of use", "180")
    tab.reload()
    expect tab.is_checked("Yes, it has") == tab.is_visible("Times it happened")
    tab.click("Send report")
    expect headline(tab) == "Quiet so far, but it's too soon to tell."
  })
}

test "a failure with no count isn't sent as quiet hours" with scenarios, test_tabs {
  play(() => {
    team = team_with_fix()
    tab = team.open(team.ann)
    tab.click("Yes, it has")
    tab.type("Times it happened", each("", " ", "0"))
    tab.type("Hours of use", "180")
    tab.click("Send report")
    expect team.verdict().hours == 0 and tab.value("Hours of use") == "180"
  })
}

test "what was typed before a fix is cleared when it's announced" with scenarios, test_tabs {
  play(() => {
    team = team_with_fix()
    tab = team.open(team.ann)
    tab.click("No, all quiet")
    tab.type("Hours of use", "150")
    team.roll_out("24.2")
    expect test_tabs.becomes_true(10s, () => tab.has_text(css(".period"), "on 24.2"))
    expect tab.value("Hours of use") == ""
  })
}

// ## Mistakes

test "correcting or withdrawing quiet hours takes back a confirmation" with scenarios, test_tabs {
  play(() => {
    team = team_with_fix()
    team.report(team.ann, 0, 150)
    tab = team.open(team.ann)
    tab.click("Correct the report of 150 hours")
    tab.type("Hours", "201")
    tab.click("Save")
    expect tab.has_text(css("dialog"), "at most 200 hours")
    tab.type("Failures", "1")
    expect tab.is_visible("One recurrence reopens the fix, and it can't be taken back.")
    tab.type("Failures", "0")
    tab.type("Hours", "15")
    tab.click("Save")
    expect headline(tab) == "Quiet so far, but it's too soon to tell."
    expect tab.has_text(css(".reports"), "corrected")

    tab.click("Withdraw the report of 15 hours")
    tab.click(css("dialog button", text: "Withdraw"))
    expect tab.is_visible("There are no hours on the fix that count.")
    send_quiet_hours(tab, 200)
    expect headline(tab) == "Fixed. It would have happened by now."
  })
}

test "a correction has to fit the report's own period, however long ago that was" with scenarios {
  play(() => {
    team = team_with_fix()
    team.report(team.ann, 0, 100)
    reply = team.newest_report(team.ann)
    move_clock(100h)
    failures = each(0, 1)
    expect correct_to(team.ann, reply, answer(failures, 201)) fails e
      and e.kind is :invalid
      and e.message.contains("at most 200 hours")
    correct_to(team.ann, reply, answer(failures, 200))
    expect team.verdict().hours == 200

    // The hours since that reply are still hers to report.
    team.report(team.ann, 0, 100)
  })
}

test "a tester can take back what their note said" with scenarios {
  play(() => {
    team = new_team()
    team.ann.send(Server.reports.add(team.glitch, before_any_fix, answer(4, 200, "In hospital")))
    team.correct_newest(team.ann, answer(4, 200))
    expect team.newest_report(team.eve).answer == answer(4, 200)
  })
}

test "a report isn't corrected or withdrawn from a stale screen" with scenarios {
  play(() => {
    team = team_with_fix()
    team.report(team.ann, 0, 100)
    stale = team.newest_report(team.ann)
    correct_to(team.ann, stale, answer(0, 90))
    expect correct_to(team.ann, stale, answer(0, 80)) fails e and e.message.contains("changed")
    expect withdraw_report(team.ann, stale) fails e and e.message.contains("changed")
    expect team.verdict().hours == 90
  })
}

test "nobody can change someone else's report" with scenarios {
  play(() => {
    team = new_team()
    team.report(team.ann, 4, 200)
    anns = team.newest_report(team.ann)
    expect not team.eve.send(Server.reports.list(team.glitch))[0].may_correct
    for (other, kind) in [
      (copy team.bo, calls.CallErrorKind.not_found),
      (copy team.eve, calls.CallErrorKind.forbidden),
    ] {
      expect correct_to(other, anns, answer(40, 200)) fails e and e.kind == kind
      expect withdraw_report(other, anns) fails e and e.kind == kind
    }

    expect correct_to(team.ann, anns, answer(0, 200)) fails e
      and e.message.contains("withdraw this")
    expect team.newest_report(team.ann) == anns
  })
}

test "a rate can't be changed after the fix, nor a recurrence taken back"
    with scenarios, test_tabs {
  play(() => {
    team = team_with_fix()
    baseline = team.newest_report(team.ann)
    expect correct_to(team.ann, baseline, answer(40, 200)) fails e
      and e.message.contains("A later fix")
    expect withdraw_report(team.ann, baseline) fails e and e.message.contains("A later fix")

    team.report(team.ann, 11, 30)
    recurrence = team.newest_report(team.ann)
    expect team.open(team.ann).name_of(css(".reports button")) == "Correct the report of 30 hours"
    expect correct_to(team.ann, recurrence, answer(0, 30)) fails e
      and e.message == refusals.recurrence_is_final().message
    expect withdraw_report(team.ann, recurrence) fails e
      and e.message == refusals.recurrence_is_final().message
    correct_to(team.ann, recurrence, answer(1, 30))
  })
}

fn send_correction(tab: BrowserTab, was_hours: Int, failures: Int, hours: Int) {
  tab.click("Correct the report of {was_hours} hours")
  tab.type("Failures", "{failures}")
  tab.type("Hours", "{hours}")
  tab.click("Save")
}

test "a correction is asked about numbers that look swapped" with scenarios, test_tabs {
  play(() => {
    team = new_team()
    team.report(team.ann, 4, 200)
    tab = team.open(team.ann)
    send_correction(tab, 200, 200, 4)
    expect tab.is_visible("Is it really 200 failures in 4 hours?")
    tab.press("escape")
    expect team.newest_report(team.ann).answer == answer(4, 200) and tab.value("Hours") == "4"
    tab.click("Save")
    tab.click("Yes, report it")
    expect team.newest_report(team.ann).answer == answer(200, 4)

    tab.click("Correct the report of 4 hours")
    tab.type("Note", "On battery")
    tab.click("Save")
    expect team.newest_report(team.ann).answer == answer(200, 4, "On battery")
    send_correction(tab, 4, 4, 4)
    expect team.newest_report(team.ann).answer == answer(4, 4, "On battery")
  })
}

type Period = before_fix | on_fix | on_old_build

test "whatever the report, new numbers are questioned just when they're over one failure an hour"
    with scenarios, test_tabs {
  set_time_limit(5m)
  (period, was_failures) = (each(Period.all), each(0, 5))
  (failures, hours) = each((3, 4), (4, 4), (5, 4), (5, 3))
  play(() => {
    team = new_team()
    team.report(team.ann, 4, 200)
    if period is not :before_fix { team.announce("24.1") }
    if period is :on_fix { team.install(team.ann) }
    move_clock(10h)
    (was, typed) = (answer(was_failures, 4), answer(failures, hours))
    team.ann.send(Server.reports.add(team.glitch, team.basis(team.ann), was))
    tab = team.open(team.ann)
    send_correction(tab, 4, failures, hours)
    if failures > hours and typed != was {
      expect tab.is_visible("Is it really {failures} failures in {hours} hours?")
      expect team.newest_report(team.ann).answer == was
      tab.click("Yes, report it")
    }

    expect team.newest_report(team.ann).answer == typed and not tab.is_visible("Save")
  })
}
