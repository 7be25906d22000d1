// The words with which a tester's report, change of build or correction is refused.
import calls { CallError }
import ../share/usage { Usage }
import ./state { Event }

// ## Whether it can be reported at all

pub fn not_affected() -> CallError {
  calls.invalid(
    "Your quiet hours can't tell us anything, since this glitch hasn't affected you. Report it if it does."
  )
}

pub fn own_fix() -> CallError {
  calls.invalid(
    "You announced this fix, so your quiet hours can't count toward it. Report it if it happens again."
  )
}

pub fn daily_limit() -> CallError {
  calls.invalid(
    "You've reported this many times in the last day. To add more failures, correct your last report."
  )
}

// ## Changing a saved report

pub fn closed_by_later_fix() -> CallError {
  calls.invalid("A later fix is being measured against this report, so it can't be changed.")
}

pub fn recurrence_is_final() -> CallError {
  calls.invalid(
    "A recurrence can't be taken back. If it was a false alarm, ask an engineer to announce the fix again."
  )
}

pub fn first_needs_failure() -> CallError {
  calls.invalid("If it hasn't happened to you, withdraw this report.")
}

// ## What changed while they were writing

pub type Activity = answering | correcting_install

pub fn new_fix(activity: Activity) -> CallError {
  calls.invalid(match activity {
    :answering => "A fix was announced while you were answering, so this wasn't saved. Only use since that fix can count now."
    :correcting_install =>
      "A new fix was announced while you were correcting this, so it wasn't saved."
  })
}

pub fn new_build(activity: Activity) -> CallError {
  calls.invalid(match activity {
    :answering => "Your build changed while you were answering, so this wasn't saved. A report has to be about just one build."
    :correcting_install => "Your build changed while you were correcting this, so it wasn't saved."
  })
}

// ## Too many hours

// The time that a report is about. It ends when it's sent, unless it comes with a change of build.
pub type Period = before_any_fix | during_fix | before_change

// `passed` is the whole hours in the period.
pub fn too_many_hours(usage: Usage, passed: Int, period: Period) -> CallError {
  why: Text = if passed > 0 {
    "This can cover at most {hours(passed)}, which is {time_in(period)}."
  } else {
    "Less than an hour {is_all_of(period)}. {advice(period, usage.failures > 0)}"
  }

  calls.invalid(why, field: "hours")
}

table time_in(period: Period) -> Str {
  :before_any_fix => "the time since your last report"
  :during_fix     => "the time since the fix, your last report or your change of build"
  :before_change  => "the time left to report before your change of build"
}

table is_all_of(period: Period) -> Str {
  :before_any_fix => "has passed since your last report"
  :during_fix     => "has passed since the fix, your last report or your change of build"
  :before_change  => "is left to report before your change of build"
}

table advice(period: Period, has_failed: Bool) -> Str {
  _              | true  => "Report it as 1 hour."
  :before_change | false => "There's no need to report it."
  _              | false => "Come back when you've used it for a while."
}

// ## Builds

pub fn no_fix_to_install() -> CallError { calls.invalid("There's no fix to install yet.") }

pub fn same_build() -> CallError { calls.invalid("That's the build that you're already on.") }

pub fn no_install_to_correct() -> CallError {
  calls.invalid("You aren't running the latest fix, so there's no install to correct.")
}

// `event` was that many whole hours ago.
pub fn too_early(hours_ago: Int, event: Event) -> CallError {
  calls.invalid(
    "The earliest that you can say is {ago(hours_ago)}, since it can't be before {describe(event)}.",
    field: "count",
  )
}

// This names no field, since "Just now" has no count beside it.
pub fn too_late(hours_ago: Int) -> CallError {
  calls.invalid(
    "The latest that you can say is {ago(hours_ago)}, since you've reported on this fix from then on. If that report was all quiet, you can withdraw it first."
  )
}

table describe(event: Event) -> Str {
  :announcement          => "the fix was announced"
  :last_change           => "your last change of build"
  :last_report           => "the end of your last report"
  :going_back            => "you went back to an old build"
  :time_first_given      => "the time that you first gave, as there's no record of when you went back"
  :report_before_install => "the end of your last report on an old build, unless you withdraw that"
}

fn hours(count: Int) -> Text { count.with_noun("hour", "hours") }

fn ago(count: Int) -> Text {
  if count == 0 { "now" } else { "{hours(count)} ago" }
}
