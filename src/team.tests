// The people and the glitch that most scenes start with.
import calls { Edit, Seen }
import test_tabs { BrowserTab }
import server/scenarios { TestClient, move_clock }
import ../share/ago { Ago, Count }
import ../share/usage { Failures, Hours, Usage }
import ../share/verdict { Verdict }
import ./account { joined }
import ./builds
import ./fixes { Announcement, Stage }
import ./glitches { Description, no_wake }
import ./people { invited }
import ./reports { Answer, Basis }
import ./results
import ./state { Build, Title, UserName }
import ./testers

// Eve is an engineer, and Ann and Bo are testers.
pub data Team { eve: TestClient, ann: TestClient, bo: TestClient, glitch: Text }

pub fn new_team() -> Team {
  (eve, _) = invited("eve", :engineer)
  glitch = eve.send(Server.glitches.add(no_wake))
  Team { eve, ann: joined("ann"), bo: joined("bo"), glitch }
}

pub fn rename(person: TestClient, name: UserName) {
  _ = person.send(Server.account.rename(Edit.of(person.send(Server.account.me()).name, name)))
}

pub fn answer(failures: Failures, hours: Hours, note: Str = "") -> Answer {
  Answer { usage: Usage { hours, failures }, note }
}

pub const before_any_fix = Basis { fix_number: 0, build_changes: 0 }
pub const on_first_fix = Basis { fix_number: 1, build_changes: 1 }

pub fn Team.basis(self, tester: TestClient) -> Basis {
  tester.send(Server.reports.question(@glitch)).basis
}

pub fn Team.is_running(self, tester: TestClient) -> Bool {
  tester.send(Server.reports.question(@glitch)).running_since is not none
}

// The whole hours from the latest fix's announcement to this tester's install.
pub fn Team.install_hour(self, tester: TestClient) -> Int? {
  installed = try tester.send(Server.reports.question(@glitch)).running_since
  announced = try tester.send(Server.fixes.list(@glitch)).last()?.announced_at
  (installed - announced) / 1h
}

pub fn Team.install(self, tester: TestClient, hours_ago: Count = 0, after: Answer? = none) {
  ago = Ago { count: hours_ago, unit: :hour }
  tester.send(Server.builds.change(@glitch, @basis(tester), true, ago, after))
}

pub fn Team.go_back(self, tester: TestClient, hours_ago: Count = 0, after: Answer? = none) {
  ago = Ago { count: hours_ago, unit: :hour }
  tester.send(Server.builds.change(@glitch, @basis(tester), false, ago, after))
}

pub fn Team.correct_install(self, tester: TestClient, hours_ago: Count) {
  ago = Ago { count: hours_ago, unit: :hour }
  tester.send(Server.builds.correct_install(@glitch, @basis(tester), ago))
}

// Once there's a fix, this is for a tester who is running it.
pub fn Team.report(self, tester: TestClient, failures: Failures, hours: Hours) {
  question = tester.send(Server.reports.question(@glitch))
  expect question.basis.fix_number == 0 or question.running_since is not none
  tester.send(Server.reports.add(@glitch, question.basis, answer(failures, hours)))
}

pub fn Team.report_on_old_build(self, tester: TestClient, failures: Failures, hours: Hours) {
  expect not @is_running(tester)
  tester.send(Server.reports.add(@glitch, @basis(tester), answer(failures, hours)))
}

pub fn Team.open(self, person: TestClient) -> BrowserTab { person.open_tab("/glitches/{@glitch}") }

// This works for a tester who has reported the glitch.
pub fn Team.id_of(self, tester: TestClient) -> Text {
  copy tester.send(Server.testers.list(@glitch, none))[0].id
}

// With no `fix_number`, this is the latest fix's.
pub fn Team.verdict(self, fix_number: Int? = none) -> Verdict {
  @eve.send(Server.results.summary(@glitch, fix_number)).verdict
}

pub fn Team.stage(self) -> Seen<Stage> {
  Seen.of(Stage { glitch_id: @glitch, fix_count: @eve.send(Server.fixes.list(@glitch)).size })
}

pub fn Team.announce(self, build: Build) {
  @eve.send(Server.fixes.announce(@stage(), Announcement { build, summary: "" }))
}

// Eve announces a fix, and Ann and Bo install it at once.
pub fn Team.roll_out(self, build: Build) {
  @announce(build)
  @install(@ann)
  @install(@bo)
}

// Ann has had the glitch once every 50 hours and Bo once every 100. Eve then announced a fix, which
// both installed, and that was 200 hours ago.
pub fn team_with_fix() -> Team {
  team = new_team()
  team.report(team.ann, 4, 200)
  team.report(team.bo, 3, 300)
  team.roll_out("24.1")
  move_clock(200h)
  team
}

// The same people, with another glitch that Ann has had once every 10 hours.
pub fn another_glitch(team: Team, title: Title) -> Team {
  move_clock(1h)
  glitch = team.eve.send(Server.glitches.add(Description { ..no_wake, title }))
  other = Team { ..team, glitch }
  other.report(team.ann, 5, 50)
  other
}
