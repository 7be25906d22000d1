// Hands a letter to the mail relay.
import error
import smtp
import server/jobs
import server/mail
import server/members { Member }
import ./letters { Letter }
import ./mail_settings { Mailer }

pub type Postbox { mailer: Mailer, site_url: Href }

// Gives none if mail can't be sent. account_mail logs what's wrong with the settings.
pub fn open() -> Postbox? {
  (mailer, site_url) = (mail_settings.mailer(), mail_settings.site_url()) catch _ { return none }
  Postbox { mailer, site_url }
}

pub type Outcome = error.Verdict<Text>

pub fn Postbox.try_send(self, reader: Member, letter: Letter) -> Outcome {
  address = smtp.Address.parse_international(reader.name)
    else return :give_up(error.other("bad address"), none)
  link: Href = "{@site_url}/glitches/{letter.glitch_id}"
  mail.try_send_smtp(@mailer.relay, "", smtp.Mail {
    sender: smtp.Mailbox { name: "Has It Happened Again", address: @mailer.sender },
    to: [smtp.Mailbox { name: "", address }],
    subject: letter.subject,
    text: "{letter.text}\n\n{link}\n",
  })
}

// Tries every reader, and then fails the job if any of them missed it. `attempt` gives none for a
// reader who isn't to have it.
pub fn send_to_each<E>(readers: [Member], attempt: fn(Member) -> Outcome? fails E) {
  var outcomes = List<Outcome>()
  for reader in readers {
    if attempt(reader) is some(outcome) { outcomes.push(outcome) }
  }

  // A mailbox that's refused for good mustn't end the retries for another.
  for outcome in outcomes.sorted_by(it => it is :give_up(_, _)) { jobs.require_sent(outcome) }
}
