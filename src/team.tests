// The helpers that scenes share: the people and the glitch that most start with, what they do, and
// what they're shown and mailed.
import calls { Edit, Seen }
import test_tabs { BrowserTab, css }
import server/scenarios {
  Behavior, Checkpoint, PeerResponse, TestClient, checkpoint, last_as_reply, move_clock, set_peer,
  set_peer_behavior, wait,
}
import ../share/ago { Ago, Count }
import ../share/usage { Failures, Hours, Usage }
import ../share/verdict { Threshold, Verdict }
import ./account { joined }
import ./builds
import ./fixes { Announcement, Stage }
import ./glitches { Description, no_wake }
import ./people { invited }
import ./reports { Answer, Basis, WrittenReport }
import ./results { Summary }
import ./roles { Role }
import ./set_aside
import ./state { Build, Reason, Title, UserName }
import ./testers
import ./threshold

// ## Where a scene starts
// Each of the first five goes one step further than the one before.

// Eve is an engineer, and Ann and Bo are testers.
pub data Team { eve: TestClient, ann: TestClient, bo: TestClient, glitch: Text }

pub fn new_team() -> Team {
  (eve, _) = invited("eve", :engineer)
  glitch = eve.send(Server.glitches.add(no_wake))
  Team { eve, ann: joined("ann"), bo: joined("bo"), glitch }
}

// Unless a scene gives others, Ann has had the glitch once every 50 hours and Bo once every 100.
type FirstReport = (Failures, Hours)

const anns_usual: FirstReport = (4, 200)
const bos_usual: FirstReport = (3, 300)

pub fn team_with_reports(anns: FirstReport = anns_usual, bos: FirstReport = bos_usual) -> Team {
  team = new_team()
  team.report(team.ann, anns.0, anns.1)
  team.report(team.bo, bos.0, bos.1)
  team
}

pub fn just_announced(anns: FirstReport = anns_usual, bos: FirstReport = bos_usual) -> Team {
  team = team_with_reports(anns: anns, bos: bos)
  team.announce("24.1")
  team
}

pub fn just_installed(anns: FirstReport = anns_usual, bos: FirstReport = bos_usual) -> Team {
  team = just_announced(anns: anns, bos: bos)
  team.install(team.ann)
  team.install(team.bo)
  team
}

// Both have been running the fix for 200 hours.
pub fn team_with_fix() -> Team {
  team = just_installed()
  move_clock(200h)
  team
}

// The same people, with another glitch that Ann has had once every 10 hours.
pub fn another_glitch(team: Team, title: Title) -> Team {
  move_clock(1h)
  glitch = team.eve.send(Server.glitches.add(Description { ..no_wake, title }))
  other = Team { ..team, glitch }
  other.report(team.ann, 5, 50)
  other
}

// ## What testers do

pub fn rename(person: TestClient, name: UserName) {
  _ = person.send(Server.account.rename(Edit.of(person.send(Server.account.me()).name, name)))
}

pub fn answer(failures: Failures, hours: Hours, note: Str = "") -> Answer {
  Answer { usage: Usage { hours, failures }, note }
}

pub const just_now = Ago { count: 0, unit: :hour }
pub const before_any_fix = Basis { fix_number: 0, build_changes: 0 }
pub const on_first_fix = Basis { fix_number: 1, build_changes: 1 }

pub fn Team.install(self, tester: TestClient, hours_ago: Count = 0, after: Answer? = none) {
  ago = Ago { count: hours_ago, unit: :hour }
  tester.send(Server.builds.change(@glitch, @basis(tester), true, ago, after))
}

pub fn Team.go_back(self, tester: TestClient, hours_ago: Count = 0, after: Answer? = none) {
  ago = Ago { count: hours_ago, unit: :hour }
  tester.send(Server.builds.change(@glitch, @basis(tester), false, ago, after))
}

pub fn Team.correct_install(self, tester: TestClient, hours_ago: Count) {
  ago = Ago { count: hours_ago, unit: :hour }
  tester.send(Server.builds.correct_install(@glitch, @basis(tester), ago))
}

// Once there's a fix, this is for a tester who is running it.
pub fn Team.report(self, tester: TestClient, failures: Failures, hours: Hours) {
  question = tester.send(Server.reports.question(@glitch))
  expect question.basis.fix_number == 0 or question.running_since is not none
  tester.send(Server.reports.add(@glitch, question.basis, answer(failures, hours)))
}

pub fn Team.report_on_old_build(self, tester: TestClient, failures: Failures, hours: Hours) {
  expect not @is_running(tester)
  tester.send(Server.reports.add(@glitch, @basis(tester), answer(failures, hours)))
}

pub fn correct_to(tester: TestClient, report: WrittenReport, corrected: Answer) {
  _ = tester.send(
    Server.reports.correct(report.glitch_id, report.id, Edit.of(report.answer, corrected))
  )
}

pub fn Team.correct_newest(self, tester: TestClient, corrected: Answer) {
  correct_to(tester, @newest_report(tester), corrected)
}

// The same, to so many quiet hours.
pub fn Team.correct_hours(self, tester: TestClient, hours: Hours) {
  @correct_newest(tester, answer(0, hours))
}

pub fn withdraw_report(tester: TestClient, report: WrittenReport) {
  tester.send(Server.reports.withdraw(Seen.of(report)))
}

pub fn Team.withdraw_newest(self, tester: TestClient) {
  withdraw_report(tester, @newest_report(tester))
}

// ## What engineers and leads do
// Eve does it, unless it's `by` someone else.

pub fn Team.announce(self, build: Build) {
  @eve.send(Server.fixes.announce(@stage(), Announcement { build, summary: "" }))
}

// Eve announces a fix, and Ann and Bo install it at once.
pub fn Team.roll_out(self, build: Build) {
  @announce(build)
  @install(@ann)
  @install(@bo)
}

pub fn Team.set_aside(self, tester: TestClient, reason: Reason = "A slip", by: TestClient? = none) {
  (by else @eve).send(Server.set_aside.add(@glitch, @id_of(tester), reason))
}

pub fn Team.put_back(self, tester: TestClient, by: TestClient? = none) {
  (by else @eve).send(Server.set_aside.undo(@glitch, @id_of(tester)))
}

pub fn Team.disable(self, tester: TestClient, by: TestClient? = none) {
  (by else @eve).send(Server.people.set_disabled(@id_of(tester), true))
}

// Someone who is `gone` is disabled.
pub type Post = engineer | lead | tester | gone

pub fn move_to(admin: TestClient, name: Str, post: Post) {
  id = people.id_of(admin, name)
  admin.send(Server.people.set_disabled(id, post is :gone))
  if Role.from_name(post.name) is some(role) { admin.send(Server.people.set_role(id, role)) }
}

pub fn set_threshold(lead: TestClient, typed: Threshold) {
  saved = lead.send(Server.threshold.setting()).threshold
  _ = lead.send(Server.threshold.change(Edit.of(saved, typed)))
}

// ## What the server says

pub fn Team.basis(self, tester: TestClient) -> Basis {
  tester.send(Server.reports.question(@glitch)).basis
}

pub fn Team.is_running(self, tester: TestClient) -> Bool {
  tester.send(Server.reports.question(@glitch)).running_since is not none
}

// The whole hours from the latest fix's announcement to this tester's install.
pub fn Team.install_hour(self, tester: TestClient) -> Int? {
  installed = try tester.send(Server.reports.question(@glitch)).running_since
  announced = try tester.send(Server.fixes.list(@glitch)).last()?.announced_at
  (installed - announced) / 1h
}

pub fn Team.newest_report(self, reader: TestClient) -> WrittenReport {
  copy reader.send(Server.reports.list(@glitch))[0].written
}

// This works for a tester who has reported the glitch.
pub fn Team.id_of(self, tester: TestClient) -> Text {
  copy tester.send(Server.testers.list(@glitch, none))[0].id
}

// With no `fix_number`, this is the latest fix's.
pub fn Team.summary(self, fix_number: Int? = none) -> Summary {
  @eve.send(Server.results.summary(@glitch, fix_number))
}

pub fn Team.verdict(self, fix_number: Int? = none) -> Verdict {
  @summary(fix_number: fix_number).verdict
}

pub fn Team.stage(self) -> Seen<Stage> {
  Seen.of(Stage { glitch_id: @glitch, fix_count: @eve.send(Server.fixes.list(@glitch)).size })
}

// ## A glitch's screen

pub fn Team.open(self, person: TestClient) -> BrowserTab { person.open_tab("/glitches/{@glitch}") }

pub fn headline(tab: BrowserTab) -> Text { tab.texts(css(".verdict h2")).join("") }

pub fn figures(tab: BrowserTab) -> List<Text> { tab.texts(css(".figures dd")) }

// ## The mail

pub const confirmed = "Your fix is confirmed: No wake"
pub const taken_back = "No longer confirmed: No wake"

// Waits for the mail to go out, and gives the subjects of what this person was sent.
pub fn subjects(since: Checkpoint, name: Str) -> List<Text> {
  wait(30s)
  since.outgoing_calls("MAIL {name}@example.com")
    .map(call => last_as_reply([copy call]).header("subject"))
}

pub fn last_body(since: Checkpoint, name: Str) -> Text {
  wait(30s)
  copy last_as_reply(since.outgoing_calls("MAIL {name}@example.com")).body
}

// Waits for the mail to go out, and gives whom each was sent to, with its subject.
pub fn all_mail(since: Checkpoint) -> List<Text> {
  wait(30s)
  since.outgoing_calls("MAIL")
    .map(call => "{call.text.words().list()[1]}: {last_as_reply([copy call]).header("subject")}")
    .sorted()
}

// Lets the mail so far go out, and has the relay fail during `meanwhile`. Then it lets the server
// catch up, and gives the point at which the relay came back.
pub fn after_outage(
  fault: PeerResponse = :down,
  recovery: Duration = 20m,
  meanwhile: fn(),
) -> Checkpoint {
  wait(30s)
  set_peer("smtp", fault)
  meanwhile()
  since = checkpoint()
  set_peer("smtp", :ok)
  wait(recovery)
  since
}

pub fn set_mailbox(name: Str, response: PeerResponse) {
  set_peer_behavior("smtp", Behavior { path: "{name}@example.com", response })
}
