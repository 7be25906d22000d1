// An engineer can't change a tester's hours, but can leave them out of the evidence, as when a rate
// is plainly a slip or the tester has changed laptops.
import calls
import server/backend { Tx, User }
import ./access
import ./confirmations
import ./state { Reason, SetAside, State }

export mutation add(
  _user: User,
  edit db: State,
  edit tx: Tx,
  glitch_id: Text,
  tester_id: Text,
  reason: Reason,
) {
  claim if succeeds {
    db.set_aside.differs_only_at(old db.set_aside, (glitch_id, tester_id))
      and db.set_aside.row((glitch_id, tester_id))?.reason == reason
  }

  access.permit(tx, :set_aside)
  if db.reports.count_under((glitch_id, tester_id)) == 0 {
    fail calls.not_found("That tester has no reports on this glitch.")
  }

  if db.set_aside.has((glitch_id, tester_id)) {
    fail calls.invalid("Someone has already set their hours aside.")
  }

  db.set_aside.insert((glitch_id, tester_id), SetAside {
    reason,
    engineer_id: tx.user_id,
    at: tx.now,
  })

  confirmations.take_back_if_undone(db, edit tx, glitch_id)
}

export mutation undo(_user: User, edit db: State, edit tx: Tx, glitch_id: Text, tester_id: Text) {
  claim if succeeds {
    db.set_aside.differs_only_at(old db.set_aside, (glitch_id, tester_id))
      and db.set_aside.row((glitch_id, tester_id)) is none
  }

  access.permit(tx, :set_aside)
  db.set_aside.remove((glitch_id, tester_id))
}
