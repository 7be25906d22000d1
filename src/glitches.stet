// The glitches that the team tracks.
import server/backend { Tx, User }
import ../share/areas { Area }
import ./access
import ./state { Glitch, LongText, State, Title }

// What an engineer writes about a glitch.
pub data Description { title: Title, area: Area, symptoms: LongText }

pub data ListedGlitch { key id: Text, title: Text, area: Area }

// Gives the newest first.
export query list(_user: User, db: State) -> List<ListedGlitch> {
  db.glitches.all()
    .reversed()
    .to_list()
    .map(((id, glitch)) => { ListedGlitch { id, title: glitch.title, area: glitch.area } })
}

// Returns the new glitch's id.
export mutation add(_user: User, edit db: State, edit tx: Tx, description: Description) -> Text {
  access.permit(tx, :manage_glitches)
  Description { title, area, symptoms } = description
  id = tx.new_id()
  db.glitches.insert(id, Glitch { title, area, symptoms, opened_at: tx.now })
  id
}
