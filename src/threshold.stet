// How many expected failures the team wants before it believes a fix.
import calls { Edit }
import server/backend { Tx, User }
import ../share/verdict { Expected, Threshold }
import ./access
import ./account
import ./confirmations
import ./state { State, ThresholdChange }

pub data ShownChange { key id: Text, threshold: Expected, lead: Text, at: Moment }

// The newest change comes first.
pub data Setting { threshold: Threshold, changes: List<ShownChange> }

export query setting(_user: User, db: State) -> Setting {
  changes = db.threshold_changes.all().reversed().to_list().map(((id, change)) => {
    ShownChange {
      id,
      threshold: change.threshold,
      lead: account.name_of(db, change.lead_id),
      at: change.at,
    }
  })

  Setting { threshold: db.threshold(), changes }
}

export mutation change(
  _user: User,
  edit db: State,
  edit tx: Tx,
  typed: Edit<Threshold>,
) -> Threshold {
  access.permit(tx, :change_threshold)
  threshold = typed.over(db.threshold())
  if threshold != db.threshold() {
    id = tx.new_id()
    db.threshold_changes.insert(id, ThresholdChange { threshold, lead_id: tx.user_id, at: tx.now })
    for glitch_id in db.glitches.all().keys() {
      confirmations.take_back_if_undone(db, edit tx, glitch_id)
    }
  }

  threshold
}
