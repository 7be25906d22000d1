// What each of the survey's mails says. A letter is written when it's sent, so each of these gives
// none if its notice is out of date by then.
import ../share/verdict { Status }
import ./notices { Notice }
import ./results
import ./state { State }
import ./survey { Survey }

// It's sent with a link to its glitch.
pub data Letter { glitch_id: Text, subject: Text, text: Text }

// ## Requests to a tester

pub fn announcement(db: State, notice: Notice) -> Letter? {
  topic = try request_topic(db, notice)
  if not owes_reply(db, topic.survey, notice.user_id) { return none }
  text: Text = if db.is_running(notice.glitch_id, notice.user_id) {
    "There's a fix in {topic.build}, which you've installed. Please use your laptop as usual, and tell us whether it happens again."
  } else {
    "There's a fix in {topic.build}. Please install it and say so at the link below. Then use your laptop as usual, and tell us whether it happens again."
  }

  topic.letter("Please try a fix:", text)
}

pub fn ask_for_reply(db: State, notice: Notice) -> Letter? {
  topic = try request_topic(db, notice)
  is_running = db.is_running(notice.glitch_id, notice.user_id)
  if not is_running or not owes_reply(db, topic.survey, notice.user_id) { return none }
  topic.letter(
    "Has it happened again?",
    "Your reply would help us decide whether {topic.build} has fixed it. Please tell us how many hours you've used it for, even if nothing has gone wrong.",
  )
}

pub fn ask_to_install(db: State, notice: Notice) -> Letter? {
  topic = try request_topic(db, notice)
  is_running = db.is_running(notice.glitch_id, notice.user_id)
  if is_running or db.unanswered_ask(notice.glitch_id, notice.user_id) is none { return none }
  topic.letter(
    "Please install a fix:",
    "Your use of {topic.build} would help us decide whether it has fixed this. Please install {topic.build}, and say so at the link below.",
  )
}

// Gives none unless the fix is still being watched, and this tester's hours would count.
fn request_topic(db: State, notice: Notice) -> Topic? {
  topic = try latest_topic(db, notice, :watching)
  if topic.survey.testers_to_ask().has(notice.user_id) { topic } else { none }
}

fn owes_reply(db: State, about: Survey, tester_id: Str) -> Bool {
  about.tallies.get(tester_id)?.on_fix.hours == 0
    or db.unanswered_ask(about.glitch_id, tester_id) is not none
}

// ## Verdicts
// One that `is_passed_on` goes to the leads, in place of the fix's engineer.

pub fn confirmation(db: State, notice: Notice, is_passed_on: Bool) -> Letter? {
  topic = try latest_topic(db, notice, :confirmed)
  verdict = topic.survey.verdict
  topic.letter(
    if is_passed_on { "A fix is confirmed:" } else { "Your fix is confirmed:" },
    "Testers have had {verdict.hours.with_commas()} quiet hours on {topic.build}, in which {verdict.expected.with_commas()} failures would have been expected.{warnings(topic.survey)}{postscript(is_passed_on)}",
  )
}

pub fn reopening(db: State, notice: Notice, is_passed_on: Bool) -> Letter? {
  topic = try latest_topic(db, notice, :reopened)
  topic.letter(
    "It has happened again:",
    "A tester has seen it on {topic.build}, so the fix is reopened.{postscript(is_passed_on)}",
  )
}

// This goes even if the fix has been replaced, since its build could still be shipped on the
// strength of its confirmation.
pub fn retraction(db: State, notice: Notice, is_passed_on: Bool) -> Letter? {
  topic = try any_topic(db, notice, :watching)
  topic.letter(
    "No longer confirmed:",
    "The fix in {topic.build} is no longer confirmed, since the evidence or the threshold has changed. Its expected failures now come to {topic.survey.verdict.expected.with_commas()}, which is short of the team's threshold.{postscript(is_passed_on)}",
  )
}

// Each is a paragraph of its own.
fn warnings(about: Survey) -> Text {
  results.cautions(about.panel().values(), about.verdict).map(it => "\n\n{it.warning}").join("")
}

fn postscript(is_passed_on: Bool) -> Str {
  if not is_passed_on { return "" }
  "\n\nThe leads are being told, since whoever announced this fix is disabled or has become a tester."
}

// ## The fix that a letter is about

data Topic { title: Text, build: Text, survey: Survey }

fn Topic.letter(self, heading: Str, text: Str) -> Letter {
  Letter { glitch_id: @survey.glitch_id, subject: "{heading} {@title}", text }
}

// Gives none unless the notice's fix has this status.
fn any_topic(db: State, notice: Notice, status: Status) -> Topic? {
  title = try db.glitches.get(notice.glitch_id)?.title
  about = survey.of_fix(db, notice.glitch_id, notice.fix_number)
  if about.verdict.status != status { return none }
  build = copy try about.fix?.build
  Topic { title, build, survey: about }
}

// Gives none if the fix has been replaced, too.
fn latest_topic(db: State, notice: Notice, status: Status) -> Topic? {
  if notice.fix_number != db.fix_count(notice.glitch_id) { return none }
  any_topic(db, notice, status)
}
