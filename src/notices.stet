// The mail that keeps a survey moving. A notice is queued in the change that causes it, and its
// text is written when it's sent, so one that's out of date by then is dropped.
import error
import json { Json }
import smtp
import server/backend { Tx }
import server/jobs
import server/mail
import server/rate
import ../share/verdict { Status }
import ./access
import ./mail_settings { Mailer }
import ./results
import ./state { State, database }
import ./survey { Survey }

pub table Kind | subject: Str             | is_news_while: Status {
  announced    | "Please try a fix:"      | :watching
  asked        | "Has it happened again?" | :watching
  confirmed    | "Your fix is confirmed:" | :confirmed
  reopened     | "It has happened again:" | :reopened
}

data Notice { kind: Kind, user_id: Text, glitch_id: Text, fix_number: Int }

Notice is Json { is_saved = true }

data Notices {}

Notices is jobs.Queue {
  name = "notices"
  Value = Notice
}

pub fn add(edit tx: Tx, kind: Kind, user_id: Str, about: Survey) {
  notice = Notice { kind, user_id, glitch_id: about.glitch_id, fix_number: about.fix_number }
  Notices {}.add(edit tx, about.glitch_id, notice)
}

// Tells a fix's engineer if a report has just decided it. `before` is the survey without that
// report.
pub fn add_if_decided(db: State, edit tx: Tx, before: Survey) {
  fix = before.fix else return
  status = survey.latest(db, before.glitch_id).verdict.status
  if status == before.verdict.status { return }
  if status is :confirmed { add(edit tx, :confirmed, fix.engineer_id, before) }
  if status is :reopened { add(edit tx, :reopened, fix.engineer_id, before) }
}

// Runs until the server stops. account_mail logs what's wrong with the settings, if anything is.
pub fn send_all() {
  (mailer, site_url) = (mail_settings.mailer(), mail_settings.site_url()) catch _ { return }
  Notices {}.run_calls(database, :one_peer, job => send(mailer, site_url, job.value))
}

fn send(mailer: Mailer, site_url: Href, notice: Notice) {
  member = database.members().get(notice.user_id) else return
  if member.disabled { return }
  if notice.kind is :announced | :asked and not access.can_reply(member) { return }
  (subject, text) = letter(database.state(), notice) else return
  address =
    smtp.Address.parse_international(member.name) else fail jobs.give_up(error.other("bad address"))
  link: Href = "{site_url}/glitches/{notice.glitch_id}"
  message = smtp.Mail {
    sender: smtp.Mailbox { name: "Has It Happened Again", address: mailer.sender },
    to: [smtp.Mailbox { name: "", address }],
    subject,
    text: "{text}\n\n{link}\n",
  }

  if notice.kind is :confirmed { return send_confirmation(mailer, notice, message) }
  jobs.require_sent(mail.try_send_smtp(mailer.relay, "", message))
}

// By correcting a report, a tester can confirm a fix again as often as they like.
const confirmations = rate.Rate { name: "confirmations", n: 1, per: 24h, burst: 1 }

fn send_confirmation(mailer: Mailer, notice: Notice, take message: smtp.Mail) {
  turn = rate.try_charge(confirmations, "{notice.glitch_id}/{notice.fix_number}", 1) else return
  jobs.require_sent(mail.try_send_smtp(mailer.relay, "", message)) catch e {
    rate.refund(confirmations, take turn)
    fail e
  }

  rate.commit(take turn)
}

// Gives the subject and the text, or none if the notice is out of date.
fn letter(db: State, notice: Notice) -> (Text, Text)? {
  glitch = try db.glitches.get(notice.glitch_id)
  latest = survey.latest(db, notice.glitch_id)
  Survey { fix_number, fix, verdict, .. } = latest
  if fix_number != notice.fix_number or verdict.status != notice.kind.is_news_while { return none }
  if notice.kind is :announced | :asked and not is_reply_wanted(db, latest, notice) { return none }
  build = try fix?.build
  text: Text = match notice.kind {
    :announced => "There's a fix in {build}. Please install it, use your laptop as usual, and tell us whether it happens again."
    :asked => "Your reply would help us decide whether {build} has fixed it. Please tell us how many hours you've used it for, even if nothing has gone wrong."
    :confirmed => "Testers have had {verdict.hours} quiet hours on {build}, in which {verdict.expected} failures would have been expected.{warnings(latest)}"
    :reopened => "A tester has seen it on {build}, so the fix is reopened."
  }

  ("{notice.kind.subject} {glitch.title}", text)
}

// Each is a paragraph of its own.
fn warnings(about: Survey) -> Text {
  results.cautions(about.panel().values(), about.verdict).map(it => "\n\n{it.warning}").join("")
}

fn is_reply_wanted(db: State, latest: Survey, notice: Notice) -> Bool {
  tally = latest.testers_to_ask().get(notice.user_id) else return false
  tally.since_fix.hours == 0 or db.unanswered_ask(notice.glitch_id, notice.user_id) is not none
}
