// Each tester's part in the evidence, and what their next reply could add to it.
import server/backend { Now, Request, User }
import server/members { Members }
import ../share/totals { Tally, Total }
import ../share/usage { Usage, max_hours }
import ../share/verdict { Expected, Verdict }
import ./access
import ./account
import ./evidence
import ./ranking
import ./results
import ./roles { Role }
import ./state { State, database }
import ./survey { Survey }
import ./tally { Entry }

// `asked_by` is an engineer who is still waiting for this tester.
pub data Asking { asked_by: Text?, may_be_asked: Bool }

// `place` is 1 for the reply that would add the most. `hours_to_confirm` is the quiet use with
// which this tester alone would take the fix to the threshold. That takes a sum over all the
// testers, so it's only worked out for the one who is reading.
pub data Outlook {
  place: Int,
  likely_hours: Int,
  would_add: Expected,
  hours_to_confirm: Int?,
  asking: Asking,
}

// While a reply from a tester is wanted, they have an `outlook` if they're running the fix, and
// otherwise `to_install`. `email` is only for engineers.
pub data Standing {
  key id: Text,
  name: Text,
  email: Text?,
  tally: Tally,
  evidence: Expected,
  last_report: Moment,
  set_aside_because: Text?,
  can_reply: Bool,
  running_since: Moment?,
  outlook: Outlook?,
  to_install: Asking?,
}

// Gives the testers whom the user may see.
export query list(
  user: User,
  request: Request,
  now: Now,
  glitch_id: Text,
  fix_number: Int?,
) -> List<Standing> {
  accounts = database.members()
  database.read(request, db => {
    standings(db, accounts, user, results.chosen_survey(db, glitch_id, fix_number), now)
  })
}

pub fn standings(
  db: State,
  accounts: Members,
  user: User,
  survey: Survey,
  now: Moment,
) -> List<Standing> {
  claim every standing in result {
    (standing.id == user.id or user.role >= Role.engineer.rank())
      and survey.tallies.get(standing.id) == standing.tally
      and standing.set_aside_because == db.set_aside.row((survey.glitch_id, standing.id))?.reason
  }

  // An engineer is sent each tester's own address, and a tester is sent nobody's.
  claim every standing in result {
    standing.email
      == if user.role >= Role.engineer.rank() { accounts.get(standing.id)?.name } else { none }
  }

  claim every standing in result {
    standing.running_since == survey.running_since(db, standing.id)
  }

  wanted = ranking.of(db, accounts, survey, now)
  (places, last_reports) = (wanted.places(), survey.last_reports())
  access.tallies(user, survey).map(((id, tally)) => Standing {
    id,
    name: account.name_of(db, id),
    email: access.email(user, accounts.get(id)),
    tally,
    evidence: if survey.set_aside.has(id) { 0 } else { evidence.expected_failures([tally]) },
    set_aside_because: db.set_aside.get((survey.glitch_id, id))?.reason,
    can_reply: access.can_reply(accounts.get(id)),
    last_report: last_reports.get(id) else panic("a tally has a report"),
    running_since: survey.running_since(db, id),
    outlook: places.get(id).map(placed => Outlook {
      place: placed.place,
      likely_hours: placed.likely_hours,
      would_add: placed.would_add,
      hours_to_confirm: if id == user.id { hours_to_confirm(survey, tally.earlier) } else { none },
      asking: asking(db, survey, id, now),
    }),
    to_install: if wanted.not_running.has(id) { asking(db, survey, id, now) } else { none },
  })
}

fn hours_to_confirm(survey: Survey, earlier: Total) -> Int {
  // A tester with no hours on the fix adds nothing to the exact sum, but would lengthen its
  // denominator. Leaving them out keeps this quick while few of many have replied.
  replied = survey.panel().values().filter(it => it.on_fix.hours > 0)
  evidence.hours_to_confirm(replied, earlier, survey.verdict.threshold)
}

fn asking(db: State, survey: Survey, tester_id: Str, now: Moment) -> Asking {
  Asking {
    asked_by: db.unanswered_ask(survey.glitch_id, tester_id)
      .map(ask => account.name_of(db, ask.engineer_id)),
    may_be_asked: db.asks.get((survey.glitch_id, tester_id))?.is_recent(now) != true,
  }
}

// The latest fix's verdict if each ranked tester replied now with their likely hours, all quiet.
// It's only for engineers, since it shows something of when the others installed the fix.
export query forecast(user: User, request: Request, now: Now, glitch_id: Text) -> Verdict? {
  if not access.sees_every_tester(user) { return none }
  accounts = database.members()
  database.read(request, db => {
    forecast_for(db, accounts, results.chosen_survey(db, glitch_id, none), now)
  })
}

// Gives none unless the fix is being watched.
fn forecast_for(db: State, accounts: Members, survey: Survey, now: Moment) -> Verdict? {
  if not survey.is_waiting(db) { return none }
  ranked = ranking.of(db, accounts, survey, now).ranked
  replies = ranked.filter(it => it.likely_hours > 0).map(it => Entry {
    tester_id: it.tester_id,
    fix_number: survey.fix_number,
    usage: Usage { hours: min(it.likely_hours, max_hours), failures: 0 },  // No reply has more.
    since: none,
    at: now,
  })

  counted = evidence.counted(survey.entries + replies, survey.set_aside, survey.fix_number)
  evidence.judge(counted, survey.fix_number, db.threshold())
}
