// The people and the glitch that most scenes start with.
import server/scenarios { TestClient, move_clock }
import ../share/usage { Failures, Hours, Usage }
import ./account { joined }
import ./glitches { no_wake }
import ./people { invited }
import ./reports { Answer }

// Eve is an engineer, and Ann and Bo are testers.
pub data Team { eve: TestClient, ann: TestClient, bo: TestClient, glitch: Text }

pub fn new_team() -> Team {
  (eve, _) = invited("eve", :engineer)
  glitch = eve.send(Server.glitches.add(no_wake))
  Team { eve, ann: joined("ann"), bo: joined("bo"), glitch }
}

pub fn answer(failures: Failures, hours: Hours, note: Str = "") -> Answer {
  Answer { usage: Usage { hours, failures }, note }
}

pub fn Team.report(self, tester: TestClient, failures: Failures, hours: Hours) {
  tester.send(Server.reports.add(@glitch, answer(failures, hours)))
}
