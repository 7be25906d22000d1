// What the server saves. Rows are held in memory, and each change is synced to a log on disk before
// the reply is sent.
part rules

import server/members
import server/private_rows { Private }
import server/saved_state { Tx }
import server/store
import ../share/areas { Area }
import ../share/usage { Usage }
import ../share/verdict { Threshold }
import ./roles { Role }

// A form shows the message that follows each `where`.
pub type UserName = Text
  where not it.is_blank() and it.char_count() <= 100, "Enter a name of up to 100 characters."

pub type Title = Text
  where not it.is_blank() and it.char_count() <= 120, "Enter a title of up to 120 characters."

pub type LongText = Text where it.char_count() <= 2_000, "Keep this to 2,000 characters."

pub type Build = Text
  where not it.is_blank() and it.char_count() <= 60, "Name the build, in up to 60 characters."

pub type Reason = Text
  where not it.is_blank() and it.char_count() <= 200, "Say why, in up to 200 characters."

pub type Note = Text where it.char_count() <= 500, "Keep the note to 500 characters."

// `symptoms` tells testers what does and doesn't count as this glitch.
pub data Glitch { title: Title, area: Area, symptoms: LongText, opened_at: Moment }

pub data Fix { build: Build, summary: LongText, engineer_id: Text, announced_at: Moment }

// A tester's use of their laptop between `since` and `at`. A first report from before any fix looks
// back as far as they can remember, so it has no `since`. `fix_number` is the latest fix when the
// report was made, or 0 if there was none. One that `is_on_old_build` is about time when they
// weren't running that fix. One that ends at a change of build may have been `sent_later`.
pub data Report {
  fix_number: Int,
  usage: Usage,
  since: Moment?,
  at: Moment,
  note: Private<Note>,
  is_corrected: Bool = false,
  is_on_old_build: Bool = false,
  sent_later: Moment? = none,
} where since is not some(start) or usage.fits_between(start, at)

pub fn Report.sent_at(self) -> Moment { @sent_later else @at }

pub fn Report.is_reply(self) -> Bool { @fix_number > 0 and not @is_on_old_build }

pub fn Report.is_recurrence(self) -> Bool { @is_reply() and @usage.failures > 0 }

pub fn Report.is_reply_since(self, installed_at: Moment) -> Bool {
  @is_reply() and @since is some(start) and installed_at <= start
}

// The ids of the glitch, the tester and the report.
pub type ReportKey = (Text, Text, Text)

// The last time that a tester installed a fix, or went back from it to an old build. That happened
// `at` one time, and they may have said so later. Their changes on a fix are numbered from 1.
// `previous_at` is the time of the one before, which earlier releases didn't keep. An install whose
// time has been corrected was `first_given` another.
pub data BuildChange {
  number: Int,
  is_running: Bool,
  at: Moment,
  said_at: Moment,
  previous_at: Moment? = none,
  first_given: Moment? = none,
}

pub fn BuildChange.running_since(self) -> Moment? {
  if @is_running { @at } else { none }
}

// The change before this one was no later than this time, if there was one. Where that wasn't kept,
// all that's known is that it came before the time that was first given for this one.
pub fn BuildChange.previous_by(self) -> Moment? {
  claim (result is none) == (@number == 1)
  claim if @number != 1 and @previous_at is not none { result == @previous_at }

  if @number == 1 { return none }
  @previous_at else (@first_given else @at)
}

// It keeps its number and `said_at`, since a correction isn't a change of build and answers no ask.
pub fn BuildChange.corrected_to(self, at: Moment) -> BuildChange {
  BuildChange { ..self, at, first_given: @first_given else @at }
}

// What can keep a tester from giving an earlier time for a change of build.
pub type Event =
  | announcement
  | last_change
  | last_report
  | going_back
  | time_first_given
  | report_before_install

// The earliest time that's allowed, and what happened then.
pub data Bound { at: Moment, event: Event }

// Moves on to an event that came later. In a tie, the one that was given first stays.
fn Bound.or_later(self, at: Moment?, event: Event) -> Bound {
  if at is some(time) and time > @at { Bound { at: time, event } } else { self }
}

// The times that an install can be corrected to. There's a `latest` once it has a reply.
pub data InstallBounds { earliest: Bound, latest: Moment? }
  where latest is not some(last) or earliest.at <= last

// The glitch's id, the fix's number and the tester's id.
pub type BuildKey = (Text, Int, Text)

// The last time that a tester was asked for a reply about a glitch, or to install its fix.
pub data Ask { engineer_id: Text, at: Moment }

pub fn Ask.is_recent(self, now: Moment) -> Bool { now - @at < 24h }

pub data SetAside { reason: Reason, engineer_id: Text, at: Moment }

pub data ThresholdChange { threshold: Threshold, lead_id: Text, at: Moment }

// A fix's confirmation that was mailed, or may have been, and hasn't been taken back from everyone
// who should hear. `taken_back_from` has the ids of those who have.
pub data MailedConfirmation { taken_back_from: List<Text> = [] }

pub type State {
  // By user id. Show these to testers, and not email addresses.
  pub names: store.Table<Text, UserName> = store.Table(),
  pub glitches: store.Table<Text, Glitch> = store.Table(),   // by id
  pub fixes: store.Table<(Text, Int), Fix> = store.Table(),  // by glitch and number
  pub reports: store.Table<ReportKey, Report> = store.Table(),
  pub build_changes: store.Table<BuildKey, BuildChange> = store.Table(),  // Read by `change_on`.
  pub asks: store.Table<(Text, Text), Ask> = store.Table(),  // by glitch and tester
  pub set_aside: store.Table<(Text, Text), SetAside> = store.Table(),  // by glitch and tester
  pub threshold_changes: store.Table<Text, ThresholdChange> = store.Table(),  // oldest first
  // By glitch and fix number.
  pub mailed_confirmations: store.Table<(Text, Int), MailedConfirmation> = store.Table(),
}

pub State is store.Tables

pub const database = saved_state.Database<State>.new()

// Users sign in with an email address that they've shown is theirs. Their session is in a cookie.
pub const store_options: saved_state.Options = saved_state.Options {
  members: members.Options {
    token_transport: :cookie,
    names: :confirmed_emails,
    // So that a lead who leaves can be removed by another.
    top_role: Role.lead.rank(),
  },
}

// With 3 failures expected, a useless fix stays quiet just under 5% of the time.
const first_threshold: Threshold = 3

pub fn State.threshold(self) -> Threshold {
  @threshold_changes.all().reversed().limit(1).values().first()?.threshold else first_threshold
}

pub fn State.reports_on(self, glitch_id: Str) -> List<(ReportKey, Report)> {
  claim every (key, report) in result {
    key.0 == glitch_id and identical(@reports.row(key), some(report))
  }

  claim every key: ReportKey {
    if key.0 == glitch_id and @reports.row(key) is not none { result.any(row => row.0 == key) }
  }

  claim every i in 0..result.size {
    every j in 0..i { result[i].0 != result[j].0 }
  }

  @reports.all().under(glitch_id).to_list()
}

pub fn State.set_aside_on(self, glitch_id: Str) -> List<Text> {
  claim every id in result { @set_aside.row((glitch_id, id)) is not none }
  claim every id: Text {
    if @set_aside.row((glitch_id, id)) is not none { result.has(id) }
  }

  keys = @set_aside.all().under(glitch_id).keys()
  prove every key in keys { key.0 == glitch_id }
  keys.map(((_, tester_id)) => copy tester_id)
}

pub fn State.reports_by(self, glitch_id: Str, tester_id: Str) -> List<Report> {
  claim every report in result {
    any key: ReportKey {
      key.0 == glitch_id and key.1 == tester_id and identical(@reports.row(key), some(report))
    }
  }

  @reports.all().under((glitch_id, tester_id)).values()
}

pub fn State.is_affected(self, glitch_id: Str, tester_id: Str) -> Bool {
  claim result == any key: ReportKey {
    key.0 == glitch_id and key.1 == tester_id and (@reports.row(key)?.usage.failures else 0) > 0
  }

  @reports_by(glitch_id, tester_id).any(report => report.usage.failures > 0)
}

// A failure doesn't have to wait for an hour to pass, so without a limit one tester could save
// reports without end. This one allows a report every hour, and counts the two builds separately.
const max_daily_failure_reports = 24

pub fn State.is_at_daily_limit(
  self,
  glitch_id: Str,
  tester_id: Str,
  is_on_old_build: Bool,
  now: Moment,
) -> Bool {
  // The harm would be for the limit to keep out the recurrence that reopens a fix.
  claim if result {
    any key: ReportKey {
      key.0 == glitch_id
        and key.1 == tester_id
        and @reports.row(key) is some(report)
        and report.fix_number == @fix_count(glitch_id)
        and report.is_on_old_build == is_on_old_build
        and report.usage.failures > 0
    }
  }

  latest = @fix_count(glitch_id)
  recent = @reports_by(glitch_id, tester_id).count(
    it => it.fix_number == latest
      and it.is_on_old_build == is_on_old_build
      and it.usage.failures > 0
      and now - it.sent_at() < 24h
  )
  recent >= max_daily_failure_reports
}

// A glitch's fixes are numbered from 1, so this is also the latest one's number.
pub fn State.fix_count(self, glitch_id: Str) -> Int { @fixes.count_under(glitch_id) }

pub fn State.latest_fix(self, glitch_id: Str) -> Fix? {
  number = @fix_count(glitch_id)
  fix = @fixes.get((glitch_id, number))
  if fix is none and number > 0 { panic("a glitch's fixes are numbered with no gap") }
  fix
}

// A tester's last change of build on any fix. Earlier releases saved none, so someone who
// `has_replied` and has no change counts as having installed the fix at its announcement.
pub fn State.change_on(self, key: BuildKey, has_replied: Bool) -> BuildChange? {
  at = try @fixes.get((key.0, key.1))?.announced_at
  if @build_changes.get(key) is some(saved) { return saved }
  if not has_replied { return none }
  BuildChange { number: 1, is_running: true, at, said_at: at }
}

// A tester's last change of build on the latest fix.
pub fn State.last_change(self, glitch_id: Str, tester_id: Str) -> BuildChange? {
  latest = @fix_count(glitch_id)
  has_replied =
    @reports_by(glitch_id, tester_id).any(it => it.fix_number == latest and it.is_reply())
  @change_on((glitch_id, latest, tester_id), has_replied)
}

pub fn State.is_running(self, glitch_id: Str, tester_id: Str) -> Bool {
  // It's what they last said about the latest fix. If they've said nothing, only a reply shows it.
  spec latest = @fix_count(glitch_id)
  spec has_replied = any key: ReportKey {
    key.0 == glitch_id
      and key.1 == tester_id
      and @reports.row(key) is some(report)
      and report.fix_number == latest
      and report.is_reply()
  }

  claim result
    == (@fixes.row((glitch_id, latest)) is not none
      and (@build_changes.row((glitch_id, latest, tester_id))?.is_running else has_replied))

  @last_change(glitch_id, tester_id)?.is_running == true
}

// Before any fix there's just one build, which isn't called old.
pub fn State.is_on_old_build(self, glitch_id: Str, tester_id: Str) -> Bool {
  @fix_count(glitch_id) > 0 and not @is_running(glitch_id, tester_id)
}

// The hours that a tester can still report begin at their last report, their last change of build
// or the latest fix, whichever came last.
pub fn State.unreported_since(self, glitch_id: Str, tester_id: Str) -> Moment? {
  claim every key: ReportKey {
    if key.0 == glitch_id and key.1 == tester_id and @reports.row(key) is some(report) {
      result is some(start) and report.at <= start
    }
  }

  claim if @latest_fix(glitch_id) is some(announced) {
    changed = @build_changes.row((glitch_id, @fix_count(glitch_id), tester_id))
    result is some(start) and announced.announced_at <= start and (changed?.at else start) <= start
  }

  // If it were any later than it has to be, a tester's hours would be lost.
  claim if result is some(start) {
    @latest_fix(glitch_id)?.announced_at == start
      or @build_changes.row((glitch_id, @fix_count(glitch_id), tester_id))?.at == start
      or any key: ReportKey {
        key.0 == glitch_id and key.1 == tester_id and @reports.row(key)?.at == start
      }
  }

  @unreported_bound(glitch_id, tester_id)?.at
}

// The same time, with which of those it was.
pub fn State.unreported_bound(self, glitch_id: Str, tester_id: Str) -> Bound? {
  last_report = @reports_by(glitch_id, tester_id).map(report => report.at).max()
  fix = @latest_fix(glitch_id) else return Bound { at: try last_report, event: :last_report }
  changed_at = @build_changes.get((glitch_id, @fix_count(glitch_id), tester_id))?.at
  Bound { at: fix.announced_at, event: :announcement }
    .or_later(changed_at, :last_change)
    .or_later(last_report, :last_report)
}

// An install can't be moved past the change before it, or into any of its tester's reports. This is
// none unless they're running the latest fix.
pub fn State.install_bounds(self, glitch_id: Str, tester_id: Str) -> InstallBounds? {
  claim (result is not none) == @is_running(glitch_id, tester_id)

  claim if result is some(bounds) and @last_change(glitch_id, tester_id) is some(change) {
    @latest_fix(glitch_id) is some(fix)
      and fix.announced_at <= bounds.earliest.at
      and (change.previous_by() else bounds.earliest.at) <= bounds.earliest.at
      and every key: ReportKey {
        if key.0 == glitch_id and key.1 == tester_id and @reports.row(key) is some(report) {
          if report.is_reply_since(change.at) {
            bounds.latest is some(latest) and report.is_reply_since(latest)
          } else {
            report.at <= bounds.earliest.at
          }
        }
      }
  }

  // If they were any narrower than they have to be, a true time would be refused.
  claim if result is some(bounds) and @last_change(glitch_id, tester_id) is some(change) {
    own_reports = @reports_by(glitch_id, tester_id)
    (@latest_fix(glitch_id)?.announced_at == bounds.earliest.at
        or change.previous_by() == bounds.earliest.at
        or own_reports.any(it => not it.is_reply_since(change.at) and it.at == bounds.earliest.at))
      and (bounds.latest is none
        or own_reports.any(it => it.is_reply_since(change.at) and it.since == bounds.latest))
  }

  install = try @last_change(glitch_id, tester_id)
  installed_at = try install.running_since()
  announced_at = try @latest_fix(glitch_id)?.announced_at
  own = @reports_by(glitch_id, tester_id)
  last_before = own.filter(it => not it.is_reply_since(installed_at)).map(it => it.at).max()
  went_back: Event = if install.previous_at is none { :time_first_given } else { :going_back }
  InstallBounds {
    earliest: Bound { at: announced_at, event: :announcement }
      .or_later(install.previous_by(), went_back)
      .or_later(last_before, :report_before_install),
    latest: own.filter(it => it.is_reply_since(installed_at)).filter_map(it => it.since).min(),
  }
}

// A reply or a change of build settles an ask, even if it's about an earlier time. A report on an
// old build doesn't.
pub fn State.unanswered_ask(self, glitch_id: Str, tester_id: Str) -> Ask? {
  ask = try @asks.get((glitch_id, tester_id))
  fix = try @latest_fix(glitch_id)
  since = @last_change(glitch_id, tester_id)?.said_at else fix.announced_at
  has_replied =
    @reports_by(glitch_id, tester_id).any(it => it.is_reply() and it.sent_at() >= ask.at)
  if ask.at > since and not has_replied { ask } else { none }
}
