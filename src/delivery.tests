import random
import server/scenarios { checkpoint, last_as_reply, move_clock, wait }
import ./account { signed_in }
import ./main { play }
import ./people { id_of, invited }
import ./team {
  Post, after_outage, all_mail, another_glitch, answer, confirmed, correct_to, move_to, set_mailbox,
  subjects, taken_back, team_with_fix, withdraw_report,
}

test "a tester who has been disabled isn't mailed" with scenarios {
  play(() => {
    team = team_with_fix()
    team.disable(team.ann)
    wait(30s)
    since = checkpoint()
    team.announce("24.2")
    expect subjects(since, "ann").is_empty() and subjects(since, "bo").size == 1
  })
}

test "a tester who has become an engineer isn't asked to try a fix" with scenarios {
  play(() => {
    team = team_with_fix()
    signed_in("admin").send(Server.people.set_role(team.id_of(team.ann), :engineer))
    wait(30s)
    since = checkpoint()
    team.announce("24.2")
    expect subjects(since, "ann").is_empty() and subjects(since, "bo").size == 1
  })
}

test "a tester who keeps correcting a report can't fill the engineer's inbox" with scenarios {
  play(() => {
    team = team_with_fix()
    since = checkpoint()
    team.report(team.ann, 0, 150)
    for _ in 0..5 {
      for hours in [1, 150] { team.correct_hours(team.ann, hours) }

      wait(1m)
    }

    team.correct_hours(team.ann, 1)
    expect subjects(since, "eve") == [confirmed, taken_back]
  })
}

test "however a reply comes and goes, the engineer hears of each verdict once that day" (seed: u32)
    with scenarios {
  play(() => {
    team = team_with_fix()
    since = checkpoint()
    var rng = random.new(seed)
    team.report(team.ann, 0, 150)
    for _ in 0..10 {
      (reply, hours) = (team.newest_report(team.ann), 148 + rng.below(4))
      if rng.below(2) == 0 {
        correct_to(team.ann, reply, answer(0, hours))
      } else {
        withdraw_report(team.ann, reply)
        team.report(team.ann, 0, hours)
      }

      wait(1s * rng.below(3))
    }

    team.correct_hours(team.ann, 150)
    wait(30s)
    team.correct_hours(team.ann, 149)
    wait(30s)
    team.report(team.bo, 1, 1)
    expect subjects(since, "eve") == [confirmed, taken_back, "It has happened again: No wake"]
  })
}

test "each fix's confirmation is mailed, even after an outage" with scenarios {
  play(() => {
    team = team_with_fix()
    hiss = another_glitch(team, "Hiss")
    hiss.roll_out("24.2")
    move_clock(30h)
    since = after_outage(() => {
      team.report(team.ann, 0, 150)
      hiss.report(team.ann, 0, 30)
      wait(1m)
    })

    expect subjects(since, "eve").sorted()
      == ["Your fix is confirmed: Hiss", "Your fix is confirmed: No wake"]

    team.report(team.ann, 1_000, 1)
    team.roll_out("24.3")
    move_clock(2h)
    team.report(team.ann, 0, 2)
    expect subjects(since, "eve").count(it => it == "Your fix is confirmed: No wake") == 2
  })
}

test "the leads hear of a reopening once its engineer is disabled or a tester" with scenarios {
  play(() => {
    (team, admin) = (team_with_fix(), signed_in("admin"))
    (_, (_, kim)) = (invited("lee", :lead), invited("kim", :lead))
    admin.send(Server.people.set_disabled(kim, true))
    wait(30s)
    confirming = checkpoint()
    team.report(team.ann, 0, 150)
    expect all_mail(confirming) == ["eve@example.com: Your fix is confirmed: No wake"]

    eve = id_of(admin, "eve")
    admin.send(each(Server.people.set_disabled(eve, true), Server.people.set_role(eve, :tester)))
    reopening = checkpoint()
    team.report(team.bo, 1, 20)
    expect all_mail(reopening) == [
      "admin@example.com: It has happened again: No wake",
      "lee@example.com: It has happened again: No wake",
    ]
  })
}

test "a verdict reaches its engineer, or else each lead, as things stand when the mail goes out"
    with scenarios {
  set_time_limit(5m)
  (failures, eve_before, eve_after) = (each(0, 1), each(Post.engineer, Post.gone), each(Post.all))
  play(() => {
    (team, admin) = (team_with_fix(), signed_in("admin"))
    _ = (invited("lee", :lead), invited("kim", :lead), invited("dan", :engineer))
    admin.send(Server.people.invite("pat", "pat@example.com", :lead))  // Pat never accepts.
    move_to(admin, "eve", eve_before)
    since = after_outage(recovery: 2m, () => {
      team.report(team.ann, failures, 150)
      wait(10s)
      for (name, post) in [("eve", eve_after), ("lee", :gone), ("kim", :engineer), ("dan", :lead)] {
        move_to(admin, name, post)
      }
    })

    is_her_job = eve_after is :engineer | :lead
    readers: List<Text> = if is_her_job { ["eve"] } else { ["admin", "dan"] }
    news = if failures > 0 {
      "It has happened again"
    } else if is_her_job {
      "Your fix is confirmed"
    } else {
      "A fix is confirmed"
    }

    expect all_mail(since) == readers.map(name => "{name}@example.com: {news}: No wake")
  })
}

test "each lead gets a confirmation once a day, with its warnings" with scenarios {
  play(() => {
    (team, admin) = (team_with_fix(), signed_in("admin"))
    _ = invited("lee", :lead)
    team.report(team.ann, 0, 150)
    wait(30s)
    move_to(admin, "eve", :gone)

    // That Eve has had it today doesn't use up their turn. On the first day, hers is taken back
    // too.
    for day in 0..2 {
      var news: List<Text> = ["A fix is confirmed: No wake", taken_back]
      if day == 0 { news.push(taken_back) }
      both = ["admin", "lee"].flat_map(name => news.map(it => "{name}@example.com: {it}"))
      since = checkpoint()
      for hours in [1, 150, 1, 150, 1, 150] {
        team.correct_hours(team.ann, hours)
        wait(10s)
      }

      expect all_mail(since) == both
      to_lee = since.outgoing_calls("MAIL lee@example.com")
      body = last_as_reply(to_lee[..to_lee.size - 1]).body
      expect body.contains("comes from one tester") and body.contains("The leads are being told")
      wait(24h, jumps: 10)
    }
  })
}

test "one lead's mailbox doesn't lose or repeat the mail to another" with scenarios {
  play(() => {
    (team, admin) = (team_with_fix(), signed_in("admin"))
    _ = (invited("kim", :lead), invited("lee", :lead))
    move_to(admin, "eve", :gone)
    wait(30s)

    // The first is refused for good, and the second is only put off.
    set_mailbox("admin", :status(550))
    set_mailbox("kim", :status(451))
    since = checkpoint()
    team.report(team.ann, each(0, 1), 150)
    wait(1m)
    expect ["admin", "kim", "lee"].map(name => subjects(since, name).size) == [0, 0, 1]
    set_mailbox("kim", :ok)
    wait(20m)
    expect ["admin", "kim", "lee"].map(name => subjects(since, name).size) == [0, 1, 1]
  })
}
