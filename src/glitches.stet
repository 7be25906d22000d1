// The glitches that the team tracks.
import calls { Edit, Seen }
import server/backend { Tx, User }
import ../share/areas { Area }
import ./access
import ./state { Glitch, LongText, State, Title }

// What an engineer writes about a glitch.
pub data Description { title: Title, area: Area, symptoms: LongText }

pub data DescribedGlitch { key id: Text, description: Description }

fn described(id: Str, glitch: Glitch) -> DescribedGlitch {
  Glitch { title, area, symptoms, .. } = glitch
  DescribedGlitch { id, description: Description { title, area, symptoms } }
}

export query one(_user: User, db: State, id: Text) -> DescribedGlitch {
  described(id, access.glitch(db, id))
}

// Returns the new glitch's id.
export mutation add(_user: User, edit db: State, edit tx: Tx, description: Description) -> Text {
  access.permit(tx, :manage_glitches)
  Description { title, area, symptoms } = description
  id = tx.new_id()
  db.glitches.insert(id, Glitch { title, area, symptoms, opened_at: tx.now })
  id
}

export mutation update(
  _user: User,
  edit db: State,
  edit tx: Tx,
  id: Text,
  change: Edit<Description>,
) -> Description {
  access.permit(tx, :manage_glitches)
  saved = access.glitch(db, id)
  typed = change.over(described(id, saved).description)
  db.glitches.put(id, Glitch {
    ..saved,
    title: typed.title,
    area: typed.area,
    symptoms: typed.symptoms,
  })

  typed
}

export mutation delete(_user: User, edit db: State, edit tx: Tx, seen: Seen<DescribedGlitch>) {
  access.permit(tx, :manage_glitches)
  id = seen.value.id
  saved = db.glitches.get(id) else return
  seen.check_unchanged(described(id, saved))
  if db.reports.count_under(id) > 0 or db.fix_count(id) > 0 {
    fail calls.invalid("Testers have reported this glitch, so it can't be deleted.")
  }

  for key in db.set_aside.all().under(id).keys() { db.set_aside.remove(key) }
  db.glitches.remove(id)
}
