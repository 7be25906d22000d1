// An engineer can ask a tester for a reply, or to install the fix if they aren't running it. That
// goes by mail and on their first screen.
import calls
import server/backend { Tx, User }
import ./access
import ./account
import ./notices
import ./state { Ask, State }
import ./survey

export mutation send(_user: User, edit db: State, edit tx: Tx, glitch_id: Text, tester_id: Text) {
  access.permit(tx, :ask_testers)
  latest = survey.latest(db, glitch_id)
  if not latest.is_waiting(db) { fail calls.invalid("This glitch isn't waiting for replies.") }
  if not latest.testers_to_ask().has(tester_id) or not access.can_reply(tx.members.get(tester_id)) {
    fail calls.invalid("That tester can't add to the evidence.")
  }

  if db.asks.get((glitch_id, tester_id)) is some(last) and last.is_recent(tx.now) {
    fail calls.invalid("{account.name_of(db, last.engineer_id)} asked them less than a day ago.")
  }

  db.asks.put((glitch_id, tester_id), Ask { engineer_id: tx.user_id, at: tx.now })
  is_running = db.is_running(glitch_id, tester_id)
  notices.add(edit tx, if is_running { :asked } else { :asked_to_install }, tester_id, latest)
}
