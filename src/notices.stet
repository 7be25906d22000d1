// The mail that keeps a survey moving. A notice is queued in the change that causes it, and its
// text is written when it's sent, so one that's out of date by then is dropped.
import error
import json { Json }
import smtp
import tasks
import server/backend { Tx }
import server/jobs
import server/mail
import server/members { Member, Members }
import server/rate
import server/rules
import ../share/verdict { Status, with_commas }
import ./access
import ./mail_settings { Mailer }
import ./results
import ./state { MailedConfirmation, State, database }
import ./survey { Survey }

pub table Kind     | subject: Str             | is_news_while: Status {
  announced        | "Please try a fix:"      | :watching
  asked            | "Has it happened again?" | :watching
  confirmed        | "Your fix is confirmed:" | :confirmed
  reopened         | "It has happened again:" | :reopened
  asked_to_install | "Please install a fix:"  | :watching
  unconfirmed      | "No longer confirmed:"   | :watching
}

fn Kind.is_for_tester(self) -> Bool { self is :announced | :asked | :asked_to_install }

data Notice { kind: Kind, user_id: Text, glitch_id: Text, fix_number: Int }

Notice is Json { is_saved = true }

fn Notice.fix_key(self) -> (Text, Int) { (@glitch_id, @fix_number) }

// The requests to testers. Earlier releases put verdicts here too.
data Notices {}

Notices is jobs.Queue {
  name = "notices"
  Value = Notice
}

data Verdicts {}

Verdicts is jobs.Queue {
  name = "verdicts"
  Value = Notice
}

pub fn add(edit tx: Tx, kind: Kind, user_id: Str, about: Survey) {
  notice = Notice { kind, user_id, glitch_id: about.glitch_id, fix_number: about.fix_number }
  if kind.is_for_tester() {
    Notices {}.add(edit tx, about.glitch_id, notice)
  } else {
    Verdicts {}.add(edit tx, about.glitch_id, notice)
  }
}

// Tells a fix's engineer if a report has just decided it. `before` is the survey without that
// report.
pub fn add_if_decided(db: State, edit tx: Tx, before: Survey) {
  fix = before.fix else return
  status = survey.latest(db, before.glitch_id).verdict.status
  if status == before.verdict.status { return }
  if status is :confirmed { add(edit tx, :confirmed, fix.engineer_id, before) }
  if status is :reopened { add(edit tx, :reopened, fix.engineer_id, before) }
}

// Takes back each of a glitch's mailed confirmations whose fix is being watched again. Call this in
// any change that can lessen the evidence or raise the threshold.
pub fn add_if_unconfirmed(db: State, edit tx: Tx, glitch_id: Str) {
  for (_, fix_number) in db.mailed_confirmations.all().under(glitch_id).keys() {
    about = survey.of_fix(db, glitch_id, fix_number)
    if about.verdict.status is :watching and about.fix is some(fix) {
      add(edit tx, :unconfirmed, fix.engineer_id, about)
    }
  }
}

// Runs until the server stops. account_mail logs what's wrong with the settings, if anything is.
pub fn send_requests() {
  (mailer, site_url) = (mail_settings.mailer(), mail_settings.site_url()) catch _ { return }
  Notices {}.run_calls(database, :one_peer, job => send(mailer, site_url, job.value))
}

// A glitch's verdicts go one at a time, so that a confirmation and the mail that takes it back
// can't overtake each other.
pub fn send_verdicts() {
  (mailer, site_url) = (mail_settings.mailer(), mail_settings.site_url()) catch _ { return }
  Verdicts {}.run_calls(
    database,
    :one_peer,
    job => send(mailer, site_url, job.value),
    options: jobs.Options { max_concurrent_per_owner: 1 },
  )
}

fn send(mailer: Mailer, site_url: Href, notice: Notice) {
  readers = readers_of(notice, database.members())
  if readers.is_empty() { return }
  is_passed_on = readers.any(it => it.id != notice.user_id)
  (subject, text) = letter(database.state(), notice, is_passed_on) else return
  link: Href = "{site_url}/glitches/{notice.glitch_id}"
  var outcomes = List<Outcome>()
  for reader in readers {
    if try_send_once(mailer, notice, reader, subject, "{text}\n\n{link}\n") is some(outcome) {
      outcomes.push(outcome)
    }
  }

  // A mailbox that's refused for good mustn't end the retries for another.
  for outcome in outcomes.sorted_by(it => it is :give_up(_, _)) { jobs.require_sent(outcome) }
  if notice.kind is :unconfirmed { save_record(notice, none) }
}

// This is asked at each try, since people come and go while mail is held up.
fn readers_of(notice: Notice, accounts: Members) -> List<Member> {
  member = accounts.get(notice.user_id)
  if notice.kind.is_for_tester() {
    return if member is some(tester) and access.can_reply(member) { [copy tester] } else { [] }
  }

  if member is some(engineer) and access.is_working_as(engineer, :engineer) {
    return [copy engineer]
  }

  accounts.list().items.filter(it => access.is_working_as(it, :lead))
}

type Outcome = error.Verdict<Text>

// By correcting a report, a tester can confirm a fix again as often as they like. And a notice is
// tried again if any of its readers missed it.
const verdict_mails = rate.Rate { name: "verdict_mails", n: 1, per: 24h, burst: 1 }

// Gives none if this reader has been told the same verdict in the last day, or has already had this
// confirmation taken back.
fn try_send_once(
  mailer: Mailer,
  notice: Notice,
  reader: Member,
  subject: Str,
  text: Str,
) -> Outcome? {
  if notice.kind.is_for_tester() { return try_send(mailer, reader, subject, text) }
  if notice.kind is :unconfirmed {
    return try_taking_back(notice, reader, () => try_send(mailer, reader, subject, text))
  }

  key = "{notice.glitch_id}/{notice.fix_number}/{notice.kind.name}/{reader.id}"
  turn = try rate.try_charge(verdict_mails, key, 1)
  outcome = if notice.kind is :confirmed {
    try_confirming(notice, () => try_send(mailer, reader, subject, text)) catch e { :retry(e) }
  } else {
    try_send(mailer, reader, subject, text)
  }

  if outcome is :done(_) { rate.commit(take turn) } else { rate.refund(verdict_mails, take turn) }
  outcome
}

// A confirmation is recorded before it's sent, so that not even a crash can let one out that would
// never be taken back. The record is undone only if it's certain that the mail didn't go.
fn try_confirming(notice: Notice, attempt: fn() -> Outcome) -> Outcome {
  earlier = record_of(notice)
  database.change(rules.no_caller(), (db, tx) => {
    db.mailed_confirmations.put(notice.fix_key(), MailedConfirmation {})

    // The fix may have gone back to being watched since this mail was written.
    add_if_unconfirmed(db, edit tx, notice.glitch_id)
  })

  outcome = attempt()
  if outcome is not (:done(_) | :outcome_unknown(_)) { save_record(notice, earlier) }
  outcome
}

fn try_taking_back(notice: Notice, reader: Member, attempt: fn() -> Outcome) -> Outcome? {
  var record = try record_of(notice)
  if record.taken_back_from.has(reader.id) { return none }
  outcome = attempt()
  if outcome is :done(_) {
    record.taken_back_from.push(reader.id)
    save_record(notice, record)
  }

  outcome
}

fn record_of(notice: Notice) -> MailedConfirmation? {
  database.state().mailed_confirmations.get(notice.fix_key())
}

// This goes on even if the try has run out of time, or the server is stopping.
fn save_record(notice: Notice, record: MailedConfirmation?) {
  tasks.uncanceled(10s, () => database.change(rules.no_caller(), (db, _) => {
    if record is some(row) {
      db.mailed_confirmations.put(notice.fix_key(), row)
    } else {
      db.mailed_confirmations.remove(notice.fix_key())
    }
  }))
}

fn try_send(mailer: Mailer, reader: Member, subject: Str, text: Str) -> Outcome {
  address = smtp.Address.parse_international(reader.name)
    else return :give_up(error.other("bad address"), none)
  mail.try_send_smtp(mailer.relay, "", smtp.Mail {
    sender: smtp.Mailbox { name: "Has It Happened Again", address: mailer.sender },
    to: [smtp.Mailbox { name: "", address }],
    subject,
    text,
  })
}

// Gives the subject and the text, or none if the notice is out of date. One that `is_passed_on`
// goes to the leads, in place of the fix's engineer.
fn letter(db: State, notice: Notice, is_passed_on: Bool) -> (Text, Text)? {
  glitch = try db.glitches.get(notice.glitch_id)

  // A build that has been replaced could still be shipped on the strength of its confirmation.
  is_replaced = notice.fix_number != db.fix_count(notice.glitch_id)
  if is_replaced and notice.kind is not :unconfirmed { return none }
  about = survey.of_fix(db, notice.glitch_id, notice.fix_number)
  Survey { fix, verdict, .. } = about
  if verdict.status != notice.kind.is_news_while { return none }
  if notice.kind.is_for_tester() and not is_still_wanted(db, about, notice) { return none }
  build = try fix?.build
  text: Text = match notice.kind {
    :announced if db.is_running(notice.glitch_id, notice.user_id) => "There's a fix in {build}, which you've installed. Please use your laptop as usual, and tell us whether it happens again."
    :announced => "There's a fix in {build}. Please install it and say so at the link below. Then use your laptop as usual, and tell us whether it happens again."
    :asked_to_install => "Your use of {build} would help us decide whether it has fixed this. Please install {build}, and say so at the link below."
    :asked => "Your reply would help us decide whether {build} has fixed it. Please tell us how many hours you've used it for, even if nothing has gone wrong."
    :confirmed => "Testers have had {verdict.hours.with_commas()} quiet hours on {build}, in which {with_commas(verdict.expected)} failures would have been expected.{warnings(about)}"
    :reopened => "A tester has seen it on {build}, so the fix is reopened."
    :unconfirmed => "The fix in {build} is no longer confirmed, since the evidence or the threshold has changed. Its expected failures now come to {with_commas(verdict.expected)}, which is short of the team's threshold."
  }

  if not is_passed_on { return ("{notice.kind.subject} {glitch.title}", text) }
  subject = if notice.kind is :confirmed { "A fix is confirmed:" } else { notice.kind.subject }
  why =
    "The leads are being told, since whoever announced this fix is disabled or has become a tester."
  ("{subject} {glitch.title}", "{text}\n\n{why}")
}

// Each is a paragraph of its own.
fn warnings(about: Survey) -> Text {
  results.cautions(about.panel().values(), about.verdict).map(it => "\n\n{it.warning}").join("")
}

fn is_still_wanted(db: State, latest: Survey, notice: Notice) -> Bool {
  tally = latest.testers_to_ask().get(notice.user_id) else return false
  is_running = db.is_running(notice.glitch_id, notice.user_id)
  is_asked = db.unanswered_ask(notice.glitch_id, notice.user_id) is not none
  if notice.kind is :asked_to_install { return is_asked and not is_running }
  if notice.kind is :asked and not is_running { return false }
  tally.since_fix.hours == 0 or is_asked
}
