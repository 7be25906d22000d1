// Queues the mail that keeps a survey moving, in the change that causes it. delivery.stet sends it.
import json { Json }
import server/backend { Tx }
import server/jobs
import ./state { State }
import ./survey { Survey }

pub type Kind = announced | asked | confirmed | reopened | asked_to_install | unconfirmed

// `user_id` is the tester whom a request is for, or the engineer whose fix a verdict is about.
pub data Notice { kind: Kind, user_id: Text, glitch_id: Text, fix_number: Int }

Notice is Json { is_saved = true }

// What testers are asked to do.
pub data Requests {}

pub Requests is jobs.Queue {
  name = "notices"  // Waiting mail is saved under this name, which is from when it had everything.
  Value = Notice
}

// What engineers are told about their fixes.
pub data Verdicts {}

pub Verdicts is jobs.Queue {
  name = "verdicts"
  Value = Notice
}

pub fn add(edit tx: Tx, kind: Kind, user_id: Str, about: Survey) {
  notice = Notice { kind, user_id, glitch_id: about.glitch_id, fix_number: about.fix_number }
  match kind {
    :announced | :asked | :asked_to_install => Requests {}.add(edit tx, about.glitch_id, notice)
    :confirmed | :reopened | :unconfirmed => Verdicts {}.add(edit tx, about.glitch_id, notice)
  }
}

// Tells a fix's engineer if a report has just decided it. `before` is the survey without that
// report.
pub fn add_if_decided(db: State, edit tx: Tx, before: Survey) {
  fix = before.fix else return
  status = survey.latest(db, before.glitch_id).verdict.status
  if status == before.verdict.status { return }
  if status is :confirmed { add(edit tx, :confirmed, fix.engineer_id, before) }
  if status is :reopened { add(edit tx, :reopened, fix.engineer_id, before) }
}
