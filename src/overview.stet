// Where every glitch stands, for the first screen.
import server/backend { Now, Request, User }
import ../share/areas { Area }
import ../share/verdict { Verdict }
import ./access
import ./roles { Role }
import ./state { Glitch, State, database }
import ./survey { Survey }
import ./testers { Asking, Outlook, Standing }

pub data Contact { name: Text, email: Text? }

// `best_to_ask` is only for engineers. `my_outlook` is only for a tester whose reply is due, and
// `my_install` for one who has to install the fix first.
pub data ListedGlitch {
  key id: Text,
  title: Text,
  area: Area,
  verdict: Verdict,
  build: Text?,
  affected: Int,
  updated_at: Moment,
  best_to_ask: Contact?,
  my_outlook: Outlook?,
  my_install: Asking?,
}

// A tester who has just replied is left in peace for this long, unless they're asked.
const rest_after_reply = 24h

export query list(user: User, request: Request, now: Now) -> List<ListedGlitch> {
  accounts = database.members()
  database.read(request, db => db.glitches.all().to_list().map(((id, glitch)) => {
    latest = survey.latest(db, id)
    standings = if latest.is_waiting(db) {
      testers.standings(db, accounts, user, latest, now)
    } else {
      []
    }

    listed(user, glitch, latest, standings, now)
  }))
}

fn listed(
  user: User,
  glitch: Glitch,
  latest: Survey,
  standings: [Standing],
  now: Moment,
) -> ListedGlitch {
  claim result.id == latest.glitch_id and result.verdict == latest.verdict
  claim if user.role < Role.engineer.rank() { result.best_to_ask is none }

  best = standings.first_where(it => it.outlook?.place == 1)
  own = standings.first_where(it => it.id == user.id)
  last_report = latest.entries.map(it => it.sent_at()).max() else glitch.opened_at
  ListedGlitch {
    id: latest.glitch_id,
    title: glitch.title,
    area: glitch.area,
    verdict: latest.verdict,
    build: latest.fix?.build,
    affected: latest.tallies.count((_, it) => it.has_had_glitch()),
    updated_at: max(last_report, latest.fix?.announced_at else last_report),
    best_to_ask: if access.sees_every_tester(user) {
      best.map(it => Contact { name: it.name, email: it.email })
    } else {
      none
    },
    my_outlook: if own is some(standing) and is_due(standing, latest, now) {
      standing.outlook
    } else {
      none
    },
    my_install: own?.to_install,
  }
}

fn is_due(standing: Standing, latest: Survey, now: Moment) -> Bool {
  standing.outlook?.asking.asked_by is not none
    or not latest.entries.any(
      it => it.tester_id == standing.id
        and it.is_reply_to(latest.fix_number)
        and now - it.sent_at() < rest_after_reply
    )
}
