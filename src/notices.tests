import calls
import random { Rng }
import tasks
import test_tabs { css }
import server/rules
import server/saved_state
import server/scenarios {
  Behavior, PeerResponse, TestClient, checkpoint, kill, last_as_reply, move_clock, set_peer,
  set_peer_behavior, start, wait,
}
import server/scenarios
import ../share/usage { Hours }
import ./account { joined, signed_in }
import ./asks
import ./glitches { Description, no_wake }
import ./letters
import ./main { play, scene_settings, serve }
import ./overview
import ./people { id_of, invited }
import ./saved_rows { fix, report, state_with_fix }
import ./set_aside
import ./state { database }
import ./team {
  Post, Team, after_outage, all_mail, another_glitch, answer, correct_to, just_installed, last_body,
  move_to, new_team, rename, set_threshold, subjects, team_with_fix, withdraw_report,
}

test "a fix is mailed to the affected testers, with a link to their survey" with scenarios {
  play(() => {
    team = new_team()
    team.report(team.ann, 4, 200)
    since = checkpoint()
    team.announce("24.1")
    expect subjects(since, "ann") == ["Please try a fix: No wake"]
    expect subjects(since, "bo").is_empty()
    body = last_as_reply(since.outgoing_calls("MAIL ann@example.com")).body
    expect body.contains("Please install it and say so")
    expect body.contains("24.1") and body.contains("https://app.example/glitches/{team.glitch}")
  })
}

test "the engineer hears once that their fix is confirmed, and once that it's reopened"
    with scenarios {
  play(() => {
    team = team_with_fix()
    since = checkpoint()
    team.report(team.ann, 0, 150)
    team.report(team.bo, 0, 10)
    expect subjects(since, "eve") == ["Your fix is confirmed: No wake"]
    team.report(team.bo, 1, 1)
    team.report(team.ann, 1, 1)
    expect subjects(since, "eve")[1..] == ["It has happened again: No wake"]
  })
}

test "the mail warns of a confirmation that rests on one tester's one failure" with scenarios {
  play(() => {
    (team, cy) = (team_with_fix(), joined("cy"))
    team.install(cy)
    team.report(cy, 1, 1)
    team.announce("24.2")
    team.install(cy)
    move_clock(150h)
    since = checkpoint()
    team.report(cy, 0, 150)
    body = last_body(since, "eve")
    expect body.contains("Over three quarters of this evidence comes from one tester.")
    expect body.contains("Over half of this evidence comes from testers who had it only once")
  })
}

test "a confirmation's mail has just the warnings that the page has" with scenarios, test_tabs {
  play(() => {
    // Between them, these give each warning alone, both and neither.
    (failures, anns_hours) = (each(1, 2), each(75, 150))
    team = just_installed(anns: (failures, 50 * failures), bos: (failures, 50 * failures))
    move_clock(150h)
    since = checkpoint()
    team.report(team.bo, 0, max(150 - anns_hours, 1))
    team.report(team.ann, 0, anns_hours)

    // The first line has the figures, and the last is the link.
    lines = last_body(since, "eve").lines().filter(it => not it.is_blank()).map(it => Text(it))
    expect lines[1..lines.size - 1] == team.open(team.eve).texts(css(".caution"))
  })
}

test "a line break in a title doesn't stop the mail, or add a header to it" with scenarios {
  play(() => {
    people = new_team()
    odd = Description { ..no_wake, title: "No wake\r\nBcc: bo@example.com" }
    team = Team { ..people, glitch: people.eve.send(Server.glitches.add(odd)) }
    team.report(team.ann, 4, 200)
    since = checkpoint()
    team.announce("24.1")
    expect subjects(since, "ann").size == 1 and subjects(since, "bo").is_empty()
    expect not last_as_reply(since.outgoing_calls("MAIL ann@example.com")).contains("\nBcc:")
  })
}

test "mail outlasts an outage and a restart, unless it's out of date by then" with scenarios {
  play(() => {
    team = team_with_fix()
    since = after_outage(() => {
      team.announce("24.2")
      team.announce("24.3")
      wait(1m)
      kill()
      start([])
    })

    expect subjects(since, "ann") == ["Please try a fix: No wake"]
    expect last_as_reply(since.outgoing_calls("MAIL ann@example.com")).body.contains("24.3")
  })
}

test "a tester who has been disabled isn't mailed" with scenarios {
  play(() => {
    team = team_with_fix()
    team.disable(team.ann)
    wait(30s)
    since = checkpoint()
    team.announce("24.2")
    expect subjects(since, "ann").is_empty() and subjects(since, "bo").size == 1
  })
}

test "a tester who has become an engineer isn't asked to try a fix" with scenarios {
  play(() => {
    team = team_with_fix()
    signed_in("admin").send(Server.people.set_role(team.id_of(team.ann), :engineer))
    wait(30s)
    since = checkpoint()
    team.announce("24.2")
    expect subjects(since, "ann").is_empty() and subjects(since, "bo").size == 1
  })
}

test "a tester who is set aside isn't asked to try a fix" with scenarios {
  play(() => {
    team = team_with_fix()
    team.set_aside(team.ann)
    wait(30s)
    since = checkpoint()
    team.announce("24.2")
    expect subjects(since, "ann").is_empty() and subjects(since, "bo").size == 1
  })
}

test "the engineer hears of a correction that reopens their fix" with scenarios {
  play(() => {
    team = team_with_fix()
    team.report(team.ann, 0, 10)
    since = checkpoint()
    team.correct_newest(team.ann, answer(1, 10))
    expect subjects(since, "eve") == ["It has happened again: No wake"]
  })
}

test "a confirmation isn't mailed once the fix has been reopened" with scenarios {
  play(() => {
    team = team_with_fix()
    since = after_outage(() => {
      team.report(team.ann, 0, 150)
      team.report(team.bo, 1, 1)
      wait(1m)
    })

    expect subjects(since, "eve") == ["It has happened again: No wake"]
  })
}

test "a tester who keeps correcting a report can't fill the engineer's inbox" with scenarios {
  play(() => {
    team = team_with_fix()
    since = checkpoint()
    team.report(team.ann, 0, 150)
    for _ in 0..5 {
      for hours in [1, 150] { team.correct_newest(team.ann, answer(0, hours)) }

      wait(1m)
    }

    correct_anns_hours(team, 1)
    expect subjects(since, "eve") == [confirmed, taken_back]
  })
}

test "however a reply comes and goes, the engineer hears of each verdict once that day" (seed: u32)
    with scenarios {
  play(() => {
    team = team_with_fix()
    since = checkpoint()
    var rng = random.new(seed)
    team.report(team.ann, 0, 150)
    for _ in 0..10 {
      (reply, hours) = (team.newest_report(team.ann), 148 + rng.below(4))
      if rng.below(2) == 0 {
        correct_to(team.ann, reply, answer(0, hours))
      } else {
        withdraw_report(team.ann, reply)
        team.report(team.ann, 0, hours)
      }

      wait(1s * rng.below(3))
    }

    team.correct_newest(team.ann, answer(0, 150))
    wait(30s)
    correct_anns_hours(team, 149)
    wait(30s)
    team.report(team.bo, 1, 1)
    expect subjects(since, "eve") == [confirmed, taken_back, "It has happened again: No wake"]
  })
}

test "each fix's confirmation is mailed, even after an outage" with scenarios {
  play(() => {
    team = team_with_fix()
    hiss = another_glitch(team, "Hiss")
    hiss.roll_out("24.2")
    move_clock(30h)
    since = after_outage(() => {
      team.report(team.ann, 0, 150)
      hiss.report(team.ann, 0, 30)
      wait(1m)
    })

    expect subjects(since, "eve").sorted()
      == ["Your fix is confirmed: Hiss", "Your fix is confirmed: No wake"]

    team.report(team.ann, 1_000, 1)
    team.roll_out("24.3")
    move_clock(2h)
    team.report(team.ann, 0, 2)
    expect subjects(since, "eve").count(it => it == "Your fix is confirmed: No wake") == 2
  })
}

test "a request that was held up isn't mailed to a tester who has since replied or been set aside"
    with scenarios {
  play(() => {
    team = team_with_fix()
    since = after_outage(() => {
      team.eve.send(Server.asks.send(team.glitch, team.id_of(team.ann)))
      team.eve.send(Server.asks.send(team.glitch, team.id_of(team.bo)))
      team.report(team.ann, 0, 10)
      team.set_aside(team.bo)
      wait(1m)
    })

    expect subjects(since, "ann") + subjects(since, "bo") == []
  })
}

test "a request that was held up is mailed only if the tester's first screen still makes it"
    with scenarios {
  play(() => {
    (team, lead) = (team_with_fix(), signed_in("admin"))
    since = after_outage(() => {
      if each(true, false) {
        team.roll_out("24.2")
      } else {
        team.eve.send(Server.asks.send(team.glitch, team.id_of(team.ann)))
      }

      move_clock(2h)
      tester = each(copy team.ann, copy team.bo)
      match each(0..4) {
        0 => team.report(tester, 0, 1)
        1 => team.report(tester, 1, 1)
        2 => team.set_aside(tester, by: lead)
        else => lead.send(Server.people.set_role(team.id_of(tester), :engineer))
      }
    })

    is_wanted = team.ann.send(Server.overview.list())[0].my_outlook is not none
    expect subjects(since, "ann").size == if is_wanted { 1 } else { 0 }
  })
}

test "the leads hear of a reopening once its engineer is disabled or a tester" with scenarios {
  play(() => {
    (team, admin) = (team_with_fix(), signed_in("admin"))
    (_, (_, kim)) = (invited("lee", :lead), invited("kim", :lead))
    admin.send(Server.people.set_disabled(kim, true))
    wait(30s)
    confirming = checkpoint()
    team.report(team.ann, 0, 150)
    expect all_mail(confirming) == ["eve@example.com: Your fix is confirmed: No wake"]

    eve = id_of(admin, "eve")
    admin.send(each(Server.people.set_disabled(eve, true), Server.people.set_role(eve, :tester)))
    reopening = checkpoint()
    team.report(team.bo, 1, 20)
    expect all_mail(reopening) == [
      "admin@example.com: It has happened again: No wake",
      "lee@example.com: It has happened again: No wake",
    ]
  })
}

test "a verdict reaches its engineer, or else each lead, as things stand when the mail goes out"
    with scenarios {
  set_time_limit(5m)
  (failures, eve_before, eve_after) = (each(0, 1), each(Post.engineer, Post.gone), each(Post.all))
  play(() => {
    (team, admin) = (team_with_fix(), signed_in("admin"))
    _ = (invited("lee", :lead), invited("kim", :lead), invited("dan", :engineer))
    admin.send(Server.people.invite("pat", "pat@example.com", :lead))  // Pat never accepts.
    move_to(admin, "eve", eve_before)
    since = after_outage(recovery: 2m, () => {
      team.report(team.ann, failures, 150)
      wait(10s)
      for (name, post) in [("eve", eve_after), ("lee", :gone), ("kim", :engineer), ("dan", :lead)] {
        move_to(admin, name, post)
      }
    })

    is_her_job = eve_after is :engineer | :lead
    readers: List<Text> = if is_her_job { ["eve"] } else { ["admin", "dan"] }
    news = if failures > 0 {
      "It has happened again"
    } else if is_her_job {
      "Your fix is confirmed"
    } else {
      "A fix is confirmed"
    }

    expect all_mail(since) == readers.map(name => "{name}@example.com: {news}: No wake")
  })
}

test "each lead gets a confirmation once a day, with its warnings" with scenarios {
  play(() => {
    (team, admin) = (team_with_fix(), signed_in("admin"))
    _ = invited("lee", :lead)
    team.report(team.ann, 0, 150)
    wait(30s)
    move_to(admin, "eve", :gone)

    // That Eve has had it today doesn't use up their turn. On the first day, hers is taken back
    // too.
    for day in 0..2 {
      var news: List<Text> = ["A fix is confirmed: No wake", taken_back]
      if day == 0 { news.push(taken_back) }
      both = ["admin", "lee"].flat_map(name => news.map(it => "{name}@example.com: {it}"))
      since = checkpoint()
      for hours in [1, 150, 1, 150, 1, 150] {
        team.correct_newest(team.ann, answer(0, hours))
        wait(10s)
      }

      expect all_mail(since) == both
      to_lee = since.outgoing_calls("MAIL lee@example.com")
      body = last_as_reply(to_lee[..to_lee.size - 1]).body
      expect body.contains("comes from one tester") and body.contains("The leads are being told")
      wait(24h, jumps: 10)
    }
  })
}

fn set_mailbox(name: Str, response: PeerResponse) {
  set_peer_behavior("smtp", Behavior { path: "{name}@example.com", response })
}

test "one lead's mailbox doesn't lose or repeat the mail to another" with scenarios {
  play(() => {
    (team, admin) = (team_with_fix(), signed_in("admin"))
    _ = (invited("kim", :lead), invited("lee", :lead))
    move_to(admin, "eve", :gone)
    wait(30s)

    // The first is refused for good, and the second is only put off.
    set_mailbox("admin", :status(550))
    set_mailbox("kim", :status(451))
    since = checkpoint()
    team.report(team.ann, each(0, 1), 150)
    wait(1m)
    expect ["admin", "kim", "lee"].map(name => subjects(since, name).size) == [0, 0, 1]
    set_mailbox("kim", :ok)
    wait(20m)
    expect ["admin", "kim", "lee"].map(name => subjects(since, name).size) == [0, 1, 1]
  })
}

test "a confirmation isn't passed on to the leads once the fix has been reopened" with scenarios {
  play(() => {
    team = team_with_fix()
    move_to(signed_in("admin"), "eve", :tester)
    since = after_outage(() => {
      team.report(team.ann, 0, 150)
      team.report(team.bo, 1, 1)
      wait(1m)
    })

    expect all_mail(since) == ["admin@example.com: It has happened again: No wake"]
  })
}

// An earlier release took a rate as it was reported, so it saved these rows and queued this notice.
test "a fix that was confirmed on 3 hours is watched again, and its waiting mail is dropped" {
  var db = state_with_fix()
  db.reports.insert(("wake", "cy", "1"), report(1, 0, 0, hours: 1, fix_number: 1, by: "cy"))
  db.fixes.insert(("wake", 2), fix("eve", 0))
  db.reports.insert(("wake", "cy", "2"), report(0, 0, 3, hours: 3, fix_number: 2, by: "cy"))
  verdict = survey.latest(db, "wake").verdict
  expect verdict.status is :watching and verdict.expected == 0.06 and verdict.hours == 3
  expect letters.confirmation(
    db,
    Notice { kind: :confirmed, user_id: "eve", glitch_id: "wake", fix_number: 2 },
    is_passed_on: false,
  ) is none
}

// Earlier releases had just one queue.
fn queue_as_earlier_release(waiting: Str) {
  notice = json.decode<Notice>(waiting)
  with saved_state.Store = database.open(state.store_options) {
    database.change(
      rules.no_caller(),
      (_, tx) => Requests {}.add(edit tx, notice.glitch_id, notice),
    )
  }
}

// Serves as usual, after queueing any notice that's in the setting WAITING.
fn serve_after_earlier_release() -> u8 {
  if Env.get("WAITING") is some(waiting) {
    queue_as_earlier_release(waiting) catch _ { return 1 }
  }

  serve()
}

test "a confirmation that an earlier release left among the requests is mailed and taken back"
    with scenarios {
  settings = scene_settings()
  scenarios.run(serve_after_earlier_release, settings: settings.map(it => it[..]), () => {
    (team, admin) = (team_with_fix(), signed_in("admin"))
    team.report(team.ann, 0, 100)
    set_threshold(admin, 2)  // This confirms it, and queues no mail.
    (eve, since) = (id_of(admin, "eve"), checkpoint())
    waiting = json.fill(
      `{"kind": "confirmed", "user_id": ?, "glitch_id": ?, "fix_number": 1}`,
      eve,
      team.glitch,
    )
    start(["WAITING={waiting}"])
    expect subjects(since, "eve") == [confirmed]
    set_threshold(admin, 3)
    expect subjects(since, "eve") == [confirmed, taken_back]
  })
}

// ## Taking a confirmation back

const confirmed = "Your fix is confirmed: No wake"
const taken_back = "No longer confirmed: No wake"

fn correct_anns_hours(team: Team, hours: Hours) { team.correct_newest(team.ann, answer(0, hours)) }

// Ann's 150 quiet hours have confirmed the fix, and Eve has been mailed.
fn team_told_of_confirmation() -> Team {
  team = team_with_fix()
  since = checkpoint()
  team.report(team.ann, 0, 150)
  expect subjects(since, "eve") == [confirmed]
  team
}

test "a mailed confirmation is taken back, even after a restart, and no tester is named"
    with scenarios {
  set_time_limit(5m)
  (cause, is_eve_gone) = (each(0..4), each(false, true))
  play(() => {
    (team, admin) = (team_told_of_confirmation(), signed_in("admin"))
    rename(team.ann, "Annabel")
    kill()
    start([])
    if is_eve_gone { move_to(admin, "eve", :gone) }
    since = checkpoint()
    match cause {
      0 => correct_anns_hours(team, 15)
      1 => team.withdraw_newest(team.ann)
      2 => team.set_aside(team.ann, reason: "Annabel's slip", by: admin)
      else => set_threshold(admin, 4)
    }

    reader = if is_eve_gone { "admin" } else { "eve" }
    expect all_mail(since) == ["{reader}@example.com: {taken_back}"]
    body = last_body(since, reader)
    expect body.contains("24.1") and body.contains(["0.30", "0.00", "0.00", "3.00"][cause])
    expect not body.contains("Annabel") and not body.contains("ann@")
    expect body.contains("The leads are being told") == is_eve_gone
  })
}

test "each confirmation that was mailed is taken back once, and no other is" with scenarios {
  play(() => {
    team = team_told_of_confirmation()
    since = checkpoint()
    for (pause, hours) in [(2h, 15), (1h, 150), (1h, 15)] {
      wait(pause, jumps: 10)
      correct_anns_hours(team, hours)
    }

    expect subjects(since, "eve") == [taken_back]
    wait(21h, jumps: 10)
    correct_anns_hours(team, 150)
    wait(10m)
    correct_anns_hours(team, 15)
    expect subjects(since, "eve") == [taken_back, confirmed, taken_back]
  })
}

test "a confirmation that never got out isn't taken back" with scenarios {
  play(() => {
    team = team_with_fix()
    since = after_outage(fault: each(:down, :status(451), :status(550)), () => {
      team.report(team.ann, 0, 150)
      wait(each(0s, 1m))
      correct_anns_hours(team, 15)
      wait(1m)
    })

    expect all_mail(since).is_empty()
  })
}

test "a confirmed fix that's reopened isn't also said to be no longer confirmed" with scenarios {
  play(() => {
    team = team_told_of_confirmation()
    since = checkpoint()
    team.report(team.bo, 1, 1)
    correct_anns_hours(team, 15)
    expect all_mail(since) == ["eve@example.com: It has happened again: No wake"]
  })
}

type Turn = correct | withdraw | set_aside | put_back | new_threshold | restart | next_day

fn take_turn(team: Team, lead: TestClient, edit rng: Rng) {
  newest = team.newest_report(team.ann)
  (has_replied, hours) = (newest.answer.usage.failures == 0, [15, 150, 200][rng.below(3)])
  match if rng.below(3) == 0 { Turn.correct } else { Turn.all[rng.below(Turn.all.size)] } {
    :correct => if has_replied {
      correct_anns_hours(team, hours)
    } else {
      team.report(team.ann, 0, hours)
    }
    :withdraw => if has_replied { withdraw_report(team.ann, newest) }
    :set_aside => team.set_aside(team.ann, by: lead) catch _ {}  // She may be already.
    :put_back => team.put_back(team.ann, by: lead)
    :new_threshold => set_threshold(lead, if rng.below(2) == 0 { 3 } else { 4.5 })
    :restart => {
      kill()
      start([])
    }
    :next_day => wait(24h, jumps: 10)
  }
}

test "whatever happens, a fix isn't left being watched while its last mail says that it's confirmed" (
  seed: u32,
) with scenarios {
  set_time_limit(5m)
  play(() => {
    (team, lead) = (team_told_of_confirmation(), signed_in("admin"))
    var rng = random.new(seed), believes_it = true
    for _ in 0..15 {
      since = checkpoint()
      if rng.below(3) == 0 {
        set_peer("smtp", :down, optional: true)
        for _ in 0..3 { take_turn(team, lead, edit rng) }
        set_peer("smtp", :ok)
        wait(20m, jumps: 20)
      } else {
        take_turn(team, lead, edit rng)
      }

      mailed = subjects(since, "eve")
      if team.verdict().status is :watching {
        expect mailed.join(", ") == if believes_it { taken_back } else { "" }
        believes_it = false
      } else if not mailed.is_empty() {
        expect mailed == [confirmed]
        believes_it = true
      }
    }
  })
}

test "a confirmation is taken back if it was on its way, even when the server was killed"
    with scenarios {
  is_killed = each(false, true)
  play(() => {
    team = team_with_fix()
    wait(30s)
    set_peer("smtp", :slow(10s))
    since = checkpoint()
    team.report(team.ann, 0, 150)
    wait(5s)
    correct_anns_hours(team, 15)
    if is_killed {
      kill()
      wait(10s)
    }

    set_peer("smtp", :ok)
    if is_killed { start([]) }
    wait(2m)
    expect subjects(since, "eve") == [confirmed, taken_back]
  })
}

test "several people who undo a confirmation at once cause one mail" with scenarios {
  simulate(only: [], () => play(() => {
    (team, lead) = (team_told_of_confirmation(), signed_in("admin"))
    (ann, since) = (team.id_of(team.ann), checkpoint())
    _ = tasks.all(
      () => correct_anns_hours(team, 15),
      () => team.eve.send(Server.set_aside.add(team.glitch, ann, "A slip")),
      () => set_threshold(lead, 4),
    )

    expect all_mail(since) == ["eve@example.com: {taken_back}"]
  }))
}

test "a confirmation is still taken back once its fix has been replaced" with scenarios {
  play(() => {
    team = team_told_of_confirmation()
    since = after_outage(() => {
      correct_anns_hours(team, 15)
      team.announce("24.2")
      wait(1m)
    })

    expect subjects(since, "eve") == [taken_back]
    body = last_body(since, "eve")
    expect body.contains("24.1") and body.contains("0.30")
  })
}

test "a new threshold takes back each confirmation that it undoes, and no other" with scenarios {
  play(() => {
    team = team_told_of_confirmation()
    for (title, hours) in [("Hiss", 30), ("Flicker", 40)] {
      other = another_glitch(team, title)
      other.roll_out("24.2")
      move_clock(40h)
      other.report(team.ann, 0, hours)
    }

    wait(30s)
    since = checkpoint()
    set_threshold(signed_in("admin"), 4)
    expect subjects(since, "eve").sorted() == ["No longer confirmed: Hiss", taken_back]
  })
}

test "each lead has a confirmation taken back once, though another's mail waits over a restart"
    with scenarios {
  play(() => {
    (team, admin) = (team_with_fix(), signed_in("admin"))
    _ = invited("kim", :lead)
    move_to(admin, "eve", :gone)
    wait(30s)
    set_mailbox("kim", :status(451))
    since = checkpoint()
    team.report(team.ann, 0, 150)
    wait(1m)
    correct_anns_hours(team, 15)
    wait(1m)
    kill()
    start([])
    set_mailbox("kim", :ok)
    wait(20m)
    expect subjects(since, "admin") == ["A fix is confirmed: No wake", taken_back]
    expect subjects(since, "kim") == [taken_back]
  })
}

test "a confirmation is taken back if the relay took it, and said so late or never" with scenarios {
  play(() => {
    team = team_with_fix()
    wait(30s)
    since = checkpoint()
    _ = after_outage(fault: each(:stall, :drop, :slow(2m)), recovery: 30m, () => {
      team.report(team.ann, 0, 150)
      wait(20s)
      correct_anns_hours(team, 15)
      wait(15m)
    })

    // Any mail that the relay doesn't acknowledge is sent again.
    var mailed = subjects(since, "eve")
    mailed.dedup()
    expect mailed == [confirmed, taken_back]
  })
}

test "a confirmation that has been taken back isn't taken back again from the leads"
    with scenarios {
  play(() => {
    team = team_told_of_confirmation()
    correcting = checkpoint()
    correct_anns_hours(team, 15)
    expect all_mail(correcting) == ["eve@example.com: {taken_back}"]

    move_to(signed_in("admin"), "eve", :gone)
    withdrawing = checkpoint()
    team.withdraw_newest(team.ann)
    expect all_mail(withdrawing).is_empty()
  })
}

test "a confirmation that the leads got is taken back from its engineer alone, once she returns"
    with scenarios {
  play(() => {
    (team, admin) = (team_with_fix(), signed_in("admin"))
    move_to(admin, "eve", :gone)
    wait(30s)
    confirming = checkpoint()
    team.report(team.ann, 0, 150)
    expect all_mail(confirming) == ["admin@example.com: A fix is confirmed: No wake"]

    move_to(admin, "eve", :engineer)
    correcting = checkpoint()
    correct_anns_hours(team, 15)
    expect all_mail(correcting) == ["eve@example.com: {taken_back}"]
  })
}

test "a confirmation that a lower threshold brings isn't mailed, and so isn't taken back"
    with scenarios {
  play(() => {
    (team, lead) = (team_with_fix(), signed_in("admin"))
    team.report(team.ann, 0, 100)
    wait(30s)
    since = checkpoint()
    set_threshold(lead, 2)
    expect team.verdict().status is :confirmed and team.verdict().expected == 2
    wait(1m)
    set_threshold(lead, 3)
    expect team.verdict().status is :watching and all_mail(since).is_empty()
  })
}

test "an ask, a confirmation and a reopening each begin by saying what they're about"
    with scenarios {
  play(() => {
    team = new_team()
    team.report(team.ann, 1, 400)
    team.roll_out("24.1")
    wait(30s)
    move_clock(1_200h)
    (eve, ann, since) = (signed_in("eve"), signed_in("ann"), checkpoint())
    eve.send(Server.asks.send(team.glitch, team.id_of(ann)))
    expect last_body(since, "ann")
      .starts_with("Your reply would help us decide whether 24.1 has fixed it.")
    team.report(ann, 0, 1_200)
    expect last_body(since, "eve").starts_with(
      "Testers have had 1,200 quiet hours on 24.1, in which 3.00 failures would have been expected."
    )
    team.report(ann, 1, 1)
    expect last_body(since, "eve")
      .starts_with("A tester has seen it on 24.1, so the fix is reopened.")
  })
}
