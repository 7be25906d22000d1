// What the server saves, and the rules that it follows. Rows are held in memory, and each change is
// synced to a log on disk before the reply is sent.
import server/members
import server/saved_state
import server/store
import ../share/areas { Area }
import ./roles { Role }

// A form shows the message that follows each `where`.
pub type UserName = Text
  where not it.is_blank() and it.char_count() <= 100, "Enter a name of up to 100 characters."

pub type Title = Text
  where not it.is_blank() and it.char_count() <= 120, "Enter a title of up to 120 characters."

pub type LongText = Text where it.char_count() <= 2_000, "Keep this to 2,000 characters."

// `symptoms` tells testers what does and doesn't count as this glitch.
pub data Glitch { title: Title, area: Area, symptoms: LongText, opened_at: Moment }

pub type State {
  // By user id. Show these to others, and not email addresses.
  pub names: store.Table<Text, UserName> = store.Table(),
  pub glitches: store.Table<Text, Glitch> = store.Table(),  // by id
}

pub State is store.Tables

pub const database = saved_state.Database<State>.new()

// Users sign in with an email address that they've shown is theirs. Their session is in a cookie.
pub const store_options: saved_state.Options = saved_state.Options {
  members: members.Options {
    token_transport: :cookie,
    names: :confirmed_emails,
    // So that a lead who leaves can be removed by another.
    top_role: Role.lead.rank(),
  },
}

pub State is saved_state.Stored {
  keeps_members = true
  keeps_jobs = true
  staff_role = Role.engineer.rank()  // The lowest rank for an export that takes `Staff`.

  // This runs after every change, and nothing is saved if a rule is broken. Each `proved require`
  // has `stet prove` show that no mutation can break its rule.
  fn rules(before: State, after: State, edit tx: saved_state.Tx) {
    State { names, glitches } = after
    is_engineer = tx.role >= Role.engineer.rank()

    only_own_name = names.all_changes(before.names, (member_id, _, _) => member_id == tx.user_id)
    tx.guard_rule("only engineers can set someone else's name", only_own_name or is_engineer)

    by_engineer = glitches.all_changes(before.glitches, (_, _, _) => is_engineer)
    kept_glitches = tx.keeps_rule("only engineers add, edit or delete glitches", by_engineer)
    proved require kept_glitches
  }
}
