import server/scenarios { move_clock }
import ./main { play }
import ./team { answer, new_team }
import ./glitches

test "a tester sees only their own reports, and an engineer sees everyone's" with scenarios {
  play(() => {
    team = new_team()
    team.ann.send(Server.reports.add(team.glitch, 0, answer(4, 200, "On the train")))
    team.report(team.bo, 1, 100)
    listing = Server.reports.list(team.glitch)
    expect team.bo.send(listing).map(it => it.answer) == [answer(1, 100)]
    expect team.eve.send(listing).map(it => it.tester) == ["bo", "ann"]
    expect team.eve.send(listing)[1].answer == answer(4, 200, "On the train")
  })
}

test "an engineer can't enter hours, or delete a glitch that has some" with scenarios {
  play(() => {
    team = new_team()
    expect team.report(team.eve, 1, 10) fails e and e.message == "Only testers can enter hours."
    seen = calls.Seen.of(team.eve.send(Server.glitches.one(team.glitch)))
    team.report(team.ann, 1, 10)
    expect team.eve.send(Server.glitches.delete(seen)) fails e
      and e.message == "Testers have reported this glitch, so it can't be deleted."
  })
}

test "a first report needs a failure, and later ones need time to have passed" with scenarios {
  play(() => {
    team = new_team()
    expect team.report(team.ann, 0, 50) fails e and e.message.contains("hasn't affected you")
    team.report(team.ann, 2, 50)
    expect team.report(team.ann, 0, 1) fails e and e.message.contains("Less than an hour")
    move_clock(10h)
    expect team.report(team.ann, 0, 11) fails e and e.message.contains("at most 10 hours")
    team.report(team.ann, 0, 10)
    team.report(team.ann, 1, 1)
    expect team.ann.send(Server.reports.list(team.glitch)).size == 3
  })
}
