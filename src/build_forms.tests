// Changing build, and correcting an install, through the page.
import test_tabs { BrowserTab, becomes_true, css }
import server/scenarios { move_clock }
import ./account { joined }
import ./main { play }
import ./reports
import ./team { figures, headline, just_announced, team_with_fix }

fn type_failures(tab: BrowserTab, failures: Int, hours: Int) {
  tab.type("Times it happened", "{failures}")
  tab.type("Hours of use", "{hours}")
}

fn asks_whether_installed(tab: BrowserTab) -> Bool {
  tab.is_visible("Have you installed 24.1?")
    and not tab.is_checked("Yes, I have")
    and not tab.is_checked("No, I'm on an old build")
    and not tab.is_visible("Hours of use")
}

test "before each report on an old build, a tester has to say that they haven't installed the fix"
    with scenarios, test_tabs {
  play(() => {
    team = just_announced()
    move_clock(30h)
    tab = team.open(team.bo)
    expect asks_whether_installed(tab)
    tab.click("No, I'm on an old build")
    expect tab.has_text(css(".period"), "Count only your use on an old build since Mar 1, 2027")
    tab.click("Yes, it has")
    type_failures(tab, 1, 20)
    tab.click("Send report")
    expect tab.texts(css(".report-source"))[0] == "bo · on an old build, not on fix 1"
    expect headline(tab) == "Quiet so far, but it's too soon to tell."
      and asks_whether_installed(tab)

    tab.click("Correct the report of 20 hours")
    tab.type("Failures", "0")
    tab.click("Save")
    tab.click("Correct the report of 20 hours")
    tab.type("Failures", "2")
    expect not tab.has_text(css("dialog"), "reopens the fix")
    tab.click("Save")
    tab.click("Withdraw the report of 20 hours")
    tab.click(css("dialog button", text: "Withdraw"))
    expect tab.is_visible("There are no hours on an old build that count.")
  })
}

test "a tester says when they installed a fix, and what happened until then"
    with scenarios, test_tabs {
  play(() => {
    team = just_announced()
    move_clock(100h)
    tab = team.open(team.bo)
    tab.click("Yes, I have")
    expect tab.has_text(css("form"), "can't be reported later")
    tab.click("Save my install")
    expect not team.is_running(team.bo)

    tab.click("Days ago")
    tab.type("How many days ago", "5")
    tab.click("Save my install")
    expect tab.has_text(css(".field-error"), "The earliest that you can say is 100 hours ago")
    tab.click("Hours ago")
    tab.type("How many hours ago", "60")
    tab.click("Yes, it did")
    type_failures(tab, 2, 41)
    tab.click("Save my install")
    expect tab.has_text(css(".field-error"), "at most 40 hours") and not team.is_running(team.bo)

    tab.type("Hours of use", "40")
    tab.click("Save my install")
    expect tab.has_text(css(".running"), "You've been running 24.1 since Mar 3, 2027")
    expect tab.has_text(css(".period"), "on 24.1 since Mar 3, 2027")
      and tab.value("Hours of use") == ""
    expect tab.has_text(css(".old-build-total"), "2 failures in 40 hours")
    expect figures(tab)[4] == "1 of 2 affected" and tab.count(css(".outdated")) == 0
  })
}

test "the report that comes with an install can be left out, even once it's begun"
    with scenarios, test_tabs {
  play(() => {
    team = just_announced()
    tester = if each(true, false) { copy team.bo } else { joined("cy") }
    tab = team.open(tester)
    tab.click("Yes, I have")
    tab.click("Just now")
    if each(true, false) {
      tab.click("Yes, it did")
      type_failures(tab, 1, 1)
      tab.click("Skip this")
    }

    tab.click("Save my install")
    expect team.is_running(tester)
      and tab.is_visible("There are no hours on an old build that count.")
  })
}

test "a tester goes back, and a recurrence until then is only sent once they're sure"
    with scenarios, test_tabs {
  play(() => {
    (team, has_recurred) = (team_with_fix(), each(true, false))
    tab = team.open(team.ann)
    tab.click("I've gone back to an old build")
    expect tab.is_visible("Until then, did it happen on 24.1?")
    tab.click("Days ago")
    tab.type("How many days ago", "2")
    tab.click(if has_recurred { "Yes, it did" } else { "No, it didn't" })
    tab.type(css("dialog [name=hours]"), "50")
    if has_recurred { tab.type("Times it happened", "1") }
    tab.click("Save my change")
    if has_recurred {
      expect tab.is_visible("Did it happen on 24.1?") and team.is_running(team.ann)
      tab.click("Yes, report it")
    }

    expect asks_whether_installed(tab)
    expect team.verdict().expected == 1 and (team.verdict().status is :reopened) == has_recurred
  })
}

test "a report that was begun on one build isn't filed under the other" with scenarios, test_tabs {
  play(() => {
    team = just_announced()
    move_clock(50h)
    tab = team.open(team.ann)
    tab.click("No, I'm on an old build")
    tab.click("Yes, it has")
    type_failures(tab, 1, 1)
    is_told = each(true, false)
    if not is_told { tab.set_network(:offline) }
    team.install(team.ann)
    if each(true, false) { team.go_back(team.ann) }
    if is_told {
      expect becomes_true(10s, () => tab.count(css(".outdated")) == 1)
    }

    tab.set_network(:ok)

    tab.click("Send report")
    expect tab.has_text(css("form"), "Your build changed while you were answering")
    expect tab.value("Hours of use") == "1"
    expect team.ann.send(Server.reports.list(team.glitch)).size == 1

    expect becomes_true(1m, () => tab.is_visible("Start again"))
    tab.click("Start again")
    expect if team.is_running(team.ann) {
      tab.value("Hours of use") == ""
    } else {
      asks_whether_installed(tab)
    }
  })
}

test "a reload brings back what was typed, unless the build has changed since"
    with scenarios, test_tabs {
  play(() => {
    (team, has_changed) = (team_with_fix(), each(true, false))
    tab = team.open(team.ann)
    tab.click("No, all quiet")
    tab.type("Hours of use", "150")
    if has_changed {
      team.go_back(team.ann, hours_ago: 190)
      team.install(team.ann, hours_ago: 180)
    }

    tab.reload()
    expect tab.value("Hours of use") == if has_changed { "" } else { "150" }
  })
}

test "a tester corrects their install on the page, and then sends the report that was refused"
    with scenarios, test_tabs {
  play(() => {
    team = just_announced()
    move_clock(160h)
    tab = team.open(team.ann)
    expect not tab.is_visible("Correct this time")
    for label in ["Yes, I have", "Just now", "Save my install", "No, all quiet"] {
      tab.click(label)
    }

    tab.type("Hours of use", "150")
    tab.click("Send report")
    expect tab.has_text(css(".field-error"), "Less than an hour")

    tab.click("Correct this time")
    expect tab.has_text(css("dialog"), "You said Mar 8, 2027, 1:00")
      and tab.has_text(css(".bounds"), "It can't be before Mar 1, 2027, 9:00")
    tab.click("Save the time")
    expect tab.count(css("dialog .field-error")) == 1  // No time is preselected.
    tab.click("Days ago")
    tab.type("How many days ago", "7")
    tab.click("Save the time")
    expect tab.has_text(
      css("dialog .field-error"),
      "The earliest that you can say is 160 hours ago",
    )
    tab.click("Hours ago")
    tab.type("How many hours ago", "150")
    tab.click("Save the time")
    expect tab.count(css(".bounds")) == 0 and tab.count(css(".outdated")) == 0
    expect tab.has_text(css(".running"), "You've been running 24.1 since Mar 1, 2027, 7:00")
      and tab.has_text(css(".period"), "on 24.1 since Mar 1, 2027, 7:00")

    tab.click("Send report")
    expect headline(tab) == "Fixed. It would have happened by now."

    tab.click("Correct this time")
    expect tab.has_text(css(".bounds"), "or after Mar 1, 2027, 7:00")
    tab.click("Just now")
    tab.click("Save the time")
    expect tab.has_text(css("dialog"), "The latest that you can say is 150 hours ago")
      and not tab.has_text(css("dialog"), "Count:")
    tab.click("Cancel")
    expect tab.count(css(".bounds")) == 0 and team.install_hour(team.ann) == 10
  })
}

test "a correction that's open stays to say why it's refused, if the build or the fix changes"
    with scenarios, test_tabs {
  play(() => {
    team = just_announced()
    move_clock(50h)
    team.install(team.ann)
    tab = team.open(team.ann)
    tab.click("Correct this time")
    tab.click("Hours ago")
    tab.type("How many hours ago", "30")
    (is_told, is_new_fix) = (each(true, false), each(true, false))
    if not is_told { tab.set_network(:offline) }
    if is_new_fix { team.announce("24.2") } else { team.go_back(team.ann) }
    if is_told {
      expect becomes_true(10s, () => tab.count(css(".running")) == 0)
    }

    tab.set_network(:ok)

    tab.click("Save the time")
    expect tab.has_text(
      css("dialog"),
      if is_new_fix { "A new fix was announced" } else { "Your build changed" },
    )
    expect not team.is_running(team.ann)
    tab.click("Cancel")
    expect becomes_true(1m, () => tab.is_visible("Yes, I have"))
    expect not tab.is_visible("Correct this time")
  })
}

test "a tester is advised to withdraw their replies on an install only if they all can be"
    with scenarios, test_tabs {
  (first, second, is_reinstalled) = (each(0, 1), each(0, 1), each(false, true))
  play(() => {
    team = team_with_fix()
    team.report(team.ann, first, 100)
    if is_reinstalled {
      team.go_back(team.ann)
      team.install(team.ann)
    }

    move_clock(10h)
    team.report(team.ann, second, 10)
    tab = team.open(team.ann)
    tab.click("Correct this time")
    is_final = second > 0 or (first > 0 and not is_reinstalled)
    expect tab.has_text(css(".bounds"), "earlier hours can't be counted") == is_final
    expect tab.has_text(css(".bounds"), "withdraw them and report again") == not is_final
  })
}
