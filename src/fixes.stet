// Announcing a fix, which closes the earlier reports and starts a new count.
import calls { Seen }
import server/backend { Tx, User }
import ./access
import ./account
import ./notices
import ./state { Build, Fix, LongText, ReportKey, State }
import ./survey

pub data Announcement { build: Build, summary: LongText }

pub data ShownFix {
  key number: Int,
  build: Text,
  summary: Text,
  engineer: Text,
  announced_at: Moment,
}

// How far a glitch had got when an engineer chose to announce a fix.
pub data Stage { glitch_id: Text, fix_count: Int }

// Gives the oldest first.
export query list(_user: User, db: State, glitch_id: Text) -> List<ShownFix> {
  db.fixes.all().under(glitch_id).to_list().map((((_, number), fix)) => ShownFix {
    number,
    build: fix.build,
    summary: fix.summary,
    engineer: account.name_of(db, fix.engineer_id),
    announced_at: fix.announced_at,
  })
}

export mutation announce(
  _user: User,
  edit db: State,
  edit tx: Tx,
  seen: Seen<Stage>,
  announcement: Announcement,
) {
  spec glitch = seen.value.glitch_id
  spec count = (old db).fix_count(glitch)
  claim if succeeds {
    count == seen.value.fix_count
      and survey.latest(old db, glitch).verdict.status is not :confirmed
      and db.fixes.differs_only_at(old db.fixes, (glitch, count + 1))
      and db.fixes.row((glitch, count + 1))?.build == announcement.build
  }

  // The harm would be a fix with no rate to compare it with, which could never be confirmed.
  claim if succeeds {
    any key: ReportKey {
      key.0 == glitch
        and (db.reports.row(key)?.usage.failures else 0) > 0
        and db.set_aside.row((glitch, key.1)) is none
    }
  }

  access.permit(tx, :announce_fix)
  glitch_id = seen.value.glitch_id
  _ = access.glitch(db, glitch_id)
  fix_count = db.fix_count(glitch_id)
  seen.check_unchanged(
    Stage { glitch_id, fix_count },
    message: "Someone else has just announced a fix for this.",
  )
  latest = survey.latest(db, glitch_id)
  affected =
    latest.entries.filter(it => it.usage.failures > 0 and not latest.set_aside.has(it.tester_id))
  if affected.is_empty() {
    fail calls.invalid(
      "Nobody has reported this glitch yet, or they're all set aside, so there'd be no rate to compare a fix with."
    )
  }

  if latest.verdict.status is :confirmed {
    fail calls.invalid("The last fix has been confirmed, so this doesn't need another.")
  }

  if not affected.any(it => access.can_reply(tx.members.get(it.tester_id))) {
    fail calls.invalid(
      "Everyone who has had this glitch is set aside, disabled or no longer a tester, so nobody could confirm a fix."
    )
  }

  Announcement { build, summary } = announcement
  fix = Fix { build, summary, engineer_id: tx.user_id, announced_at: tx.now }
  db.fixes.insert((glitch_id, fix_count + 1), fix)
  started = survey.latest(db, glitch_id)
  for tester_id, _ in started.testers_to_ask() {
    notices.add(edit tx, :announced, tester_id, started)
  }
}
