// What the server saves. Rows are held in memory, and each change is synced to a log on disk before
// the reply is sent.
part rules

import server/members
import server/private_rows { Private }
import server/saved_state { Tx }
import server/store
import ../share/areas { Area }
import ../share/usage { Usage }
import ./roles { Role }

// A form shows the message that follows each `where`.
pub type UserName = Text
  where not it.is_blank() and it.char_count() <= 100, "Enter a name of up to 100 characters."

pub type Title = Text
  where not it.is_blank() and it.char_count() <= 120, "Enter a title of up to 120 characters."

pub type LongText = Text where it.char_count() <= 2_000, "Keep this to 2,000 characters."

pub type Note = Text where it.char_count() <= 500, "Keep the note to 500 characters."

// `symptoms` tells testers what does and doesn't count as this glitch.
pub data Glitch { title: Title, area: Area, symptoms: LongText, opened_at: Moment }

// A tester's use of their laptop between `since` and `at`. Their first report looks back as far as
// they can remember, so it has no `since`.
pub data Report { usage: Usage, since: Moment?, at: Moment, note: Private<Note> }
  where since is not some(start) or usage.fits_between(start, at)

// The ids of the glitch, the tester and the report.
pub type ReportKey = (Text, Text, Text)

pub type State {
  // By user id. Show these to others, and not email addresses.
  pub names: store.Table<Text, UserName> = store.Table(),
  pub glitches: store.Table<Text, Glitch> = store.Table(),  // by id
  pub reports: store.Table<ReportKey, Report> = store.Table(),
}

pub State is store.Tables

pub const database = saved_state.Database<State>.new()

// Users sign in with an email address that they've shown is theirs. Their session is in a cookie.
pub const store_options: saved_state.Options = saved_state.Options {
  members: members.Options {
    token_transport: :cookie,
    names: :confirmed_emails,
    // So that a lead who leaves can be removed by another.
    top_role: Role.lead.rank(),
  },
}

pub fn State.reports_by(self, glitch_id: Str, tester_id: Str) -> List<Report> {
  @reports.all().under((glitch_id, tester_id)).values()
}

pub fn State.is_affected(self, glitch_id: Str, tester_id: Str) -> Bool {
  @reports_by(glitch_id, tester_id).any(report => report.usage.failures > 0)
}

// When the hours that a tester can still report begin.
pub fn State.unreported_since(self, glitch_id: Str, tester_id: Str) -> Moment? {
  @reports_by(glitch_id, tester_id).map(report => report.at).max()
}
