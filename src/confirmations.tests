import random { Rng }
import tasks
import server/scenarios { TestClient, checkpoint, kill, move_clock, set_peer, start, wait }
import ./account { signed_in }
import ./main { play }
import ./people { invited }
import ./set_aside
import ./team {
  Team, after_outage, all_mail, another_glitch, confirmed, last_body, move_to, rename, set_mailbox,
  set_threshold, subjects, taken_back, team_with_fix, withdraw_report,
}

// Ann's 150 quiet hours have confirmed the fix, and Eve has been mailed.
fn team_told_of_confirmation() -> Team {
  team = team_with_fix()
  since = checkpoint()
  team.report(team.ann, 0, 150)
  expect subjects(since, "eve") == [confirmed]
  team
}

test "a mailed confirmation is taken back, even after a restart, and no tester is named"
    with scenarios {
  set_time_limit(5m)
  (cause, is_eve_gone) = (each(0..4), each(false, true))
  play(() => {
    (team, admin) = (team_told_of_confirmation(), signed_in("admin"))
    rename(team.ann, "Annabel")
    kill()
    start([])
    if is_eve_gone { move_to(admin, "eve", :gone) }
    since = checkpoint()
    match cause {
      0 => team.correct_hours(team.ann, 15)
      1 => team.withdraw_newest(team.ann)
      2 => team.set_aside(team.ann, reason: "Annabel's slip", by: admin)
      else => set_threshold(admin, 4)
    }

    reader = if is_eve_gone { "admin" } else { "eve" }
    expect all_mail(since) == ["{reader}@example.com: {taken_back}"]
    body = last_body(since, reader)
    expect body.contains("24.1") and body.contains(["0.30", "0.00", "0.00", "3.00"][cause])
    expect not body.contains("Annabel") and not body.contains("ann@")
    expect body.contains("The leads are being told") == is_eve_gone
  })
}

test "each confirmation that was mailed is taken back once, and no other is" with scenarios {
  play(() => {
    team = team_told_of_confirmation()
    since = checkpoint()
    for (pause, hours) in [(2h, 15), (1h, 150), (1h, 15)] {
      wait(pause, jumps: 10)
      team.correct_hours(team.ann, hours)
    }

    expect subjects(since, "eve") == [taken_back]
    wait(21h, jumps: 10)
    team.correct_hours(team.ann, 150)
    wait(10m)
    team.correct_hours(team.ann, 15)
    expect subjects(since, "eve") == [taken_back, confirmed, taken_back]
  })
}

test "a confirmation that never got out isn't taken back" with scenarios {
  play(() => {
    team = team_with_fix()
    since = after_outage(fault: each(:down, :status(451), :status(550)), () => {
      team.report(team.ann, 0, 150)
      wait(each(0s, 1m))
      team.correct_hours(team.ann, 15)
      wait(1m)
    })

    expect all_mail(since).is_empty()
  })
}

test "a confirmed fix that's reopened isn't also said to be no longer confirmed" with scenarios {
  play(() => {
    team = team_told_of_confirmation()
    since = checkpoint()
    team.report(team.bo, 1, 1)
    team.correct_hours(team.ann, 15)
    expect all_mail(since) == ["eve@example.com: It has happened again: No wake"]
  })
}

type Turn = correct | withdraw | set_aside | put_back | new_threshold | restart | next_day

fn take_turn(team: Team, lead: TestClient, edit rng: Rng) {
  newest = team.newest_report(team.ann)
  (has_replied, hours) = (newest.answer.usage.failures == 0, [15, 150, 200][rng.below(3)])
  match if rng.below(3) == 0 { Turn.correct } else { Turn.all[rng.below(Turn.all.size)] } {
    :correct => if has_replied {
      team.correct_hours(team.ann, hours)
    } else {
      team.report(team.ann, 0, hours)
    }
    :withdraw => if has_replied { withdraw_report(team.ann, newest) }
    :set_aside => team.set_aside(team.ann, by: lead) catch _ {}  // She may be already.
    :put_back => team.put_back(team.ann, by: lead)
    :new_threshold => set_threshold(lead, if rng.below(2) == 0 { 3 } else { 4.5 })
    :restart => {
      kill()
      start([])
    }
    :next_day => wait(24h, jumps: 10)
  }
}

test "whatever happens, a fix isn't left being watched while its last mail says that it's confirmed" (
  seed: u32,
) with scenarios {
  set_time_limit(5m)
  play(() => {
    (team, lead) = (team_told_of_confirmation(), signed_in("admin"))
    var rng = random.new(seed), believes_it = true
    for _ in 0..15 {
      since = checkpoint()
      if rng.below(3) == 0 {
        set_peer("smtp", :down, optional: true)
        for _ in 0..3 { take_turn(team, lead, edit rng) }
        set_peer("smtp", :ok)
        wait(20m, jumps: 20)
      } else {
        take_turn(team, lead, edit rng)
      }

      mailed = subjects(since, "eve")
      if team.verdict().status is :watching {
        expect mailed.join(", ") == if believes_it { taken_back } else { "" }
        believes_it = false
      } else if not mailed.is_empty() {
        expect mailed == [confirmed]
        believes_it = true
      }
    }
  })
}

test "a confirmation is taken back if it was on its way, even when the server was killed"
    with scenarios {
  is_killed = each(false, true)
  play(() => {
    team = team_with_fix()
    wait(30s)
    set_peer("smtp", :slow(10s))
    since = checkpoint()
    team.report(team.ann, 0, 150)
    wait(5s)
    team.correct_hours(team.ann, 15)
    if is_killed {
      kill()
      wait(10s)
    }

    set_peer("smtp", :ok)
    if is_killed { start([]) }
    wait(2m)
    expect subjects(since, "eve") == [confirmed, taken_back]
  })
}

test "several people who undo a confirmation at once cause one mail" with scenarios {
  simulate(only: [], () => play(() => {
    (team, lead) = (team_told_of_confirmation(), signed_in("admin"))
    (ann, since) = (team.id_of(team.ann), checkpoint())
    _ = tasks.all(
      () => team.correct_hours(team.ann, 15),
      () => team.eve.send(Server.set_aside.add(team.glitch, ann, "A slip")),
      () => set_threshold(lead, 4),
    )

    expect all_mail(since) == ["eve@example.com: {taken_back}"]
  }))
}

test "a confirmation is still taken back once its fix has been replaced" with scenarios {
  play(() => {
    team = team_told_of_confirmation()
    since = after_outage(() => {
      team.correct_hours(team.ann, 15)
      team.announce("24.2")
      wait(1m)
    })

    expect subjects(since, "eve") == [taken_back]
    body = last_body(since, "eve")
    expect body.contains("24.1") and body.contains("0.30")
  })
}

test "a new threshold takes back each confirmation that it undoes, and no other" with scenarios {
  play(() => {
    team = team_told_of_confirmation()
    for (title, hours) in [("Hiss", 30), ("Flicker", 40)] {
      other = another_glitch(team, title)
      other.roll_out("24.2")
      move_clock(40h)
      other.report(team.ann, 0, hours)
    }

    wait(30s)
    since = checkpoint()
    set_threshold(signed_in("admin"), 4)
    expect subjects(since, "eve").sorted() == ["No longer confirmed: Hiss", taken_back]
  })
}

test "each lead has a confirmation taken back once, though another's mail waits over a restart"
    with scenarios {
  play(() => {
    (team, admin) = (team_with_fix(), signed_in("admin"))
    _ = invited("kim", :lead)
    move_to(admin, "eve", :gone)
    wait(30s)
    set_mailbox("kim", :status(451))
    since = checkpoint()
    team.report(team.ann, 0, 150)
    wait(1m)
    team.correct_hours(team.ann, 15)
    wait(1m)
    kill()
    start([])
    set_mailbox("kim", :ok)
    wait(20m)
    expect subjects(since, "admin") == ["A fix is confirmed: No wake", taken_back]
    expect subjects(since, "kim") == [taken_back]
  })
}

test "a confirmation is taken back if the relay took it, and said so late or never" with scenarios {
  play(() => {
    team = team_with_fix()
    wait(30s)
    since = checkpoint()
    _ = after_outage(fault: each(:stall, :drop, :slow(2m)), recovery: 30m, () => {
      team.report(team.ann, 0, 150)
      wait(20s)
      team.correct_hours(team.ann, 15)
      wait(15m)
    })

    // Any mail that the relay doesn't acknowledge is sent again.
    var mailed = subjects(since, "eve")
    mailed.dedup()
    expect mailed == [confirmed, taken_back]
  })
}

test "a confirmation that has been taken back isn't taken back again from the leads"
    with scenarios {
  play(() => {
    team = team_told_of_confirmation()
    correcting = checkpoint()
    team.correct_hours(team.ann, 15)
    expect all_mail(correcting) == ["eve@example.com: {taken_back}"]

    move_to(signed_in("admin"), "eve", :gone)
    withdrawing = checkpoint()
    team.withdraw_newest(team.ann)
    expect all_mail(withdrawing).is_empty()
  })
}

test "a confirmation that the leads got is taken back from its engineer alone, once she returns"
    with scenarios {
  play(() => {
    (team, admin) = (team_with_fix(), signed_in("admin"))
    move_to(admin, "eve", :gone)
    wait(30s)
    confirming = checkpoint()
    team.report(team.ann, 0, 150)
    expect all_mail(confirming) == ["admin@example.com: A fix is confirmed: No wake"]

    move_to(admin, "eve", :engineer)
    correcting = checkpoint()
    team.correct_hours(team.ann, 15)
    expect all_mail(correcting) == ["eve@example.com: {taken_back}"]
  })
}

test "a confirmation that a lower threshold brings isn't mailed, and so isn't taken back"
    with scenarios {
  play(() => {
    (team, lead) = (team_with_fix(), signed_in("admin"))
    team.report(team.ann, 0, 100)
    wait(30s)
    since = checkpoint()
    set_threshold(lead, 2)
    expect team.verdict().status is :confirmed and team.verdict().expected == 2
    wait(1m)
    set_threshold(lead, 3)
    expect team.verdict().status is :watching and all_mail(since).is_empty()
  })
}
