// Where every glitch stands, for the first screen.
import server/backend { Now, Request, User }
import ../share/areas { Area }
import ../share/verdict { Verdict }
import ./access
import ./roles { Role }
import ./state { Glitch, State, database }
import ./survey { Survey }
import ./testers { Outlook, Standing }

// `best_to_ask` is only for engineers, and `my_outlook` only for a tester whose reply is due.
pub data ListedGlitch {
  key id: Text,
  title: Text,
  area: Area,
  verdict: Verdict,
  build: Text?,
  affected: Int,
  updated_at: Moment,
  best_to_ask: Text?,
  my_outlook: Outlook?,
}

// A tester who has just replied is left in peace for this long, unless they're asked.
const rest_after_reply = 24h

export query list(user: User, request: Request, now: Now) -> List<ListedGlitch> {
  accounts = database.members()
  database.read(request, db => db.glitches.all().to_list().map(((id, glitch)) => {
    latest = survey.latest(db, id)
    standings = if latest.is_waiting(db) {
      testers.standings(db, accounts, user, latest, now)
    } else {
      []
    }

    listed(user, glitch, latest, standings, now)
  }))
}

fn listed(
  user: User,
  glitch: Glitch,
  latest: Survey,
  standings: [Standing],
  now: Moment,
) -> ListedGlitch {
  claim result.id == latest.glitch_id and result.verdict == latest.verdict
  claim if user.role < Role.engineer.rank() { result.best_to_ask is none }

  best = standings.first_where(it => it.outlook?.place == 1)
  due = standings.first_where(it => it.id == user.id and is_due(it, now))
  last_report = latest.entries.map(it => it.at).max() else glitch.opened_at
  ListedGlitch {
    id: latest.glitch_id,
    title: glitch.title,
    area: glitch.area,
    verdict: latest.verdict,
    build: latest.fix?.build,
    affected: latest.tallies.count((_, it) => it.has_had_glitch()),
    updated_at: max(last_report, latest.fix?.announced_at else last_report),
    best_to_ask: if access.sees_every_tester(user) { best?.name } else { none },
    my_outlook: due?.outlook,
  }
}

fn is_due(standing: Standing, now: Moment) -> Bool {
  standing.outlook?.asking.asked_by is not none
    or standing.tally.since_fix.hours == 0
    or now - standing.last_report >= rest_after_reply
}
