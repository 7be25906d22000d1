// Rows for the tests that build a State by hand, as an earlier release or a wrong mutation would
// have saved it. Times are in whole hours.
import server/members
import server/private_rows { Private }
import server/saved_state { Tx }
import ../share/usage { Failures, Hours, Usage }
import ./state { BuildChange, Fix, Glitch, Report, State, database }

pub fn hour(number: Int) -> Moment { Moment.epoch() + 1h * number }

pub const no_wake_row = Glitch { title: "No wake", area: :sleep, symptoms: "", opened_at: hour(0) }

pub fn report(
  failures: Failures,
  since: Int?,
  at: Int,
  hours: Hours = 5,
  fix_number: Int = 0,
  by: Str = "ann",
  is_on_old_build: Bool = false,
) -> Report {
  Report {
    fix_number,
    usage: Usage { hours, failures },
    since: since.map(number => hour(number)),
    at: hour(at),
    note: Private(by, ""),
    is_on_old_build,
  }
}

pub fn fix(engineer_id: Str, at: Int) -> Fix {
  Fix { build: "24.1", summary: "", engineer_id, announced_at: hour(at) }
}

pub fn build_change(
  number: Int,
  is_running: Bool,
  at: Int,
  said_at: Int = 100,
  previous: Int? = none,
) -> BuildChange {
  BuildChange {
    number,
    is_running,
    at: hour(at),
    said_at: hour(said_at),
    previous_at: previous.map(it => hour(it)),
  }
}

// Adds a tester, and returns their id.
pub fn new_account(edit tx: Tx, name: Str) -> Text {
  copy members.add_account(edit tx, name, members.no_password(), database).id
}

// Ann has had the glitch "wake" once every 50 hours, and Bo once every 100. Eve announced a fix at
// hour 0, and nobody has said which build they're on.
pub fn state_with_fix() -> State {
  var db = State {}
  db.glitches.insert("wake", no_wake_row)
  db.reports.insert(("wake", "ann", "1"), report(4, none, 0, hours: 200))
  db.reports.insert(("wake", "bo", "1"), report(3, none, 0, hours: 300, by: "bo"))
  db.fixes.insert(("wake", 1), fix("eve", 0))
  db
}
