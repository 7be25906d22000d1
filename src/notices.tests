import server/scenarios { checkpoint, last_as_reply, wait }
import ./main { play }
import ./team { answer, new_team, subjects, team_with_fix }

test "a fix is mailed to the affected testers, with a link to their survey" with scenarios {
  play(() => {
    team = new_team()
    team.report(team.ann, 4, 200)
    since = checkpoint()
    team.announce("24.1")
    expect subjects(since, "ann") == ["Please try a fix: No wake"]
    expect subjects(since, "bo").is_empty()
    body = last_as_reply(since.outgoing_calls("MAIL ann@example.com")).body
    expect body.contains("Please install it and say so")
    expect body.contains("24.1") and body.contains("https://app.example/glitches/{team.glitch}")
  })
}

test "the engineer hears once that their fix is confirmed, and once that it's reopened"
    with scenarios {
  play(() => {
    team = team_with_fix()
    since = checkpoint()
    team.report(team.ann, 0, 150)
    team.report(team.bo, 0, 10)
    expect subjects(since, "eve") == ["Your fix is confirmed: No wake"]
    team.report(team.bo, 1, 1)
    team.report(team.ann, 1, 1)
    expect subjects(since, "eve")[1..] == ["It has happened again: No wake"]
  })
}

test "a tester who is set aside isn't asked to try a fix" with scenarios {
  play(() => {
    team = team_with_fix()
    team.set_aside(team.ann)
    wait(30s)
    since = checkpoint()
    team.announce("24.2")
    expect subjects(since, "ann").is_empty() and subjects(since, "bo").size == 1
  })
}

test "the engineer hears of a correction that reopens their fix" with scenarios {
  play(() => {
    team = team_with_fix()
    team.report(team.ann, 0, 10)
    since = checkpoint()
    team.correct_newest(team.ann, answer(1, 10))
    expect subjects(since, "eve") == ["It has happened again: No wake"]
  })
}
