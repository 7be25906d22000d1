// The record of which confirmations were mailed, by which each is taken back just once. A record is
// made by `try_confirming`, found by `take_back_if_undone`, and used up by `take_back`.
import tasks
import server/backend { Tx }
import server/members { Member }
import server/rules
import ./notices { Notice }
import ./postbox { Outcome }
import ./state { MailedConfirmation, State, database }
import ./survey

// A confirmation is recorded before it's sent, so that not even a crash can let one out that would
// never be taken back. The record is undone only if it's certain that the mail didn't go.
pub fn try_confirming(notice: Notice, attempt: fn() -> Outcome) -> Outcome {
  earlier = record_of(notice)
  database.change(rules.no_caller(), (db, tx) => {
    db.mailed_confirmations.put(key_of(notice), MailedConfirmation {})

    // The fix may have gone back to being watched since this mail was written.
    take_back_if_undone(db, edit tx, notice.glitch_id)
  })

  outcome = attempt()
  if outcome is not (:done(_) | :outcome_unknown(_)) { save_record(notice, earlier) }
  outcome
}

// Queues a notice for each of a glitch's mailed confirmations whose fix is being watched again.
// Call this in any change that can lessen the evidence or raise the threshold.
pub fn take_back_if_undone(db: State, edit tx: Tx, glitch_id: Str) {
  for (_, fix_number) in db.mailed_confirmations.all().under(glitch_id).keys() {
    about = survey.of_fix(db, glitch_id, fix_number)
    if about.verdict.status is :watching and about.fix is some(fix) {
      notices.add(edit tx, :unconfirmed, fix.engineer_id, about)
    }
  }
}

// Tells each reader who hasn't heard. If any of them misses it, this fails and keeps the record.
pub fn take_back(notice: Notice, readers: [Member], attempt: fn(Member) -> Outcome) {
  postbox.send_to_each(readers, reader => {
    var record = try record_of(notice)
    if record.taken_back_from.has(reader.id) { return none }
    outcome = attempt(reader)
    if outcome is :done(_) {
      record.taken_back_from.push(reader.id)
      save_record(notice, record)
    }

    outcome
  })

  save_record(notice, none)
}

fn key_of(notice: Notice) -> (Text, Int) { (notice.glitch_id, notice.fix_number) }

fn record_of(notice: Notice) -> MailedConfirmation? {
  database.state().mailed_confirmations.get(key_of(notice))
}

// This goes on even if the try has run out of time, or the server is stopping.
fn save_record(notice: Notice, record: MailedConfirmation?) {
  tasks.uncanceled(10s, () => database.change(rules.no_caller(), (db, _) => {
    if record is some(row) {
      db.mailed_confirmations.put(key_of(notice), row)
    } else {
      db.mailed_confirmations.remove(key_of(notice))
    }
  }))
}
