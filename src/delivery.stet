// Sends the notices that are queued, and says who reads each and how often. Readers are picked at
// each try, since people come and go while mail is held up.
import server/jobs { Queue }
import server/members { Member }
import server/rate
import ./access
import ./confirmations
import ./letters { Letter }
import ./notices { Notice, Requests, Verdicts }
import ./postbox { Outcome, Postbox }
import ./state { State, database }

// Runs until the server stops.
pub fn send_requests() {
  post = postbox.open() else return
  Requests {}.run_calls(database, :one_peer, job => send(post, job.value))
}

// A glitch's verdicts go one at a time, so that a confirmation and the mail that takes it back
// can't overtake each other.
pub fn send_verdicts() {
  post = postbox.open() else return
  Verdicts {}.run_calls(database, :one_peer, job => send(post, job.value), options: jobs.Options {
    max_concurrent_per_owner: 1,
  })
}

// This goes by the kind and not the queue, since an earlier release may have left a verdict among
// the requests.
fn send(post: Postbox, notice: Notice) {
  match notice.kind {
    :announced => send_request(post, notice, letters.announcement)
    :asked => send_request(post, notice, letters.ask_for_reply)
    :asked_to_install => send_request(post, notice, letters.ask_to_install)
    :confirmed => send_confirmation(post, notice)
    :reopened => send_reopening(post, notice)
    :unconfirmed => send_retraction(post, notice)
  }
}

fn send_request(post: Postbox, notice: Notice, write: fn(State, Notice) -> Letter?) {
  tester = database.members().get(notice.user_id) else return
  if not access.can_reply(tester) { return }
  letter = write(database.state(), notice) else return
  jobs.require_sent(post.try_send(tester, letter))
}

fn send_confirmation(post: Postbox, notice: Notice) {
  (readers, letter) = addressed(notice, letters.confirmation) else return
  postbox.send_to_each(readers, reader => try_once_a_day(notice, reader, () => {
    confirmations.try_confirming(notice, () => post.try_send(reader, letter)) catch e { :retry(e) }
  }))
}

fn send_reopening(post: Postbox, notice: Notice) {
  (readers, letter) = addressed(notice, letters.reopening) else return
  postbox.send_to_each(readers, reader => {
    try_once_a_day(notice, reader, () => post.try_send(reader, letter))
  })
}

fn send_retraction(post: Postbox, notice: Notice) {
  (readers, letter) = addressed(notice, letters.retraction) else return
  confirmations.take_back(notice, readers, reader => post.try_send(reader, letter))
}

// A verdict's readers and its letter. It goes to the fix's engineer, or else to the leads.
fn addressed(notice: Notice, write: fn(State, Notice, Bool) -> Letter?) -> (List<Member>, Letter)? {
  accounts = database.members()
  if accounts.get(notice.user_id) is some(engineer) and access.is_working_as(engineer, :engineer) {
    return ([copy engineer], try write(database.state(), notice, false))
  }

  leads = accounts.list().items.filter(it => access.is_working_as(it, :lead))
  if leads.is_empty() { return none }
  (leads, try write(database.state(), notice, true))
}

// By correcting a report, a tester can confirm a fix again as often as they like. And a notice is
// tried again if any of its readers missed it.
const verdict_mails = rate.Rate { name: "verdict_mails", n: 1, per: 24h, burst: 1 }

// Gives none if this reader has been told the same verdict in the last day.
fn try_once_a_day(notice: Notice, reader: Member, attempt: fn() -> Outcome) -> Outcome? {
  key = "{notice.glitch_id}/{notice.fix_number}/{notice.kind.name}/{reader.id}"
  turn = try rate.try_charge(verdict_mails, key, 1)
  outcome = attempt()
  if outcome is :done(_) { rate.commit(take turn) } else { rate.refund(verdict_mails, take turn) }
  outcome
}
