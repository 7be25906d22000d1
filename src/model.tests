// Plays long random histories on the server and on a plain model of NOTES.md, and compares them
// after each step. The model calls none of the server's code, so that a slip can't change both.
import calls { CallError, Edit }
import random { Rng }
import server/scenarios { TestClient, move_clock }
import ../share/ago { Ago }
import ../share/totals { Rate }
import ../share/usage { Failures, Hours }
import ../share/verdict { Expected, Status, Threshold, Verdict }
import ./account { signed_in }
import ./asks
import ./builds
import ./glitches { no_wake }
import ./main { play }
import ./overview
import ./people { invited }
import ./reports { WrittenReport }
import ./results { Baseline }
import ./set_aside
import ./team { Team, answer, correct_to, withdraw_report }
import ./threshold
import ./testers

// ## The model
// Testers are numbered from 0, and times are whole hours.

const tester_count = 3

// `spell` is how many moves its tester had made on that fix.
data Row {
  tester: Int,
  fix: Int,
  spell: Int,
  is_old: Bool,
  failures: Failures,
  hours: Hours,
  since: Int?,
  at: Int,
  sent: Int,
}

// A tester installed a fix, or went back from it.
data Move { tester: Int, fix: Int, at: Int }

// One glitch. `rows` and `fix_times` have the oldest first. `announcer` is the tester who announced
// the latest fix, unless Eve did.
data Model {
  rows: List<Row> = [],
  fix_times: List<Int> = [],
  announcer: Int? = none,
  moves: List<Move> = [],
  set_aside: Set<Int> = Set(),
  asked_at: Map<Int, Int> = Map(),
}

fn Model.earlier(self, tester: Int, fix: Int) -> List<Row> {
  @rows.filter(it => it.tester == tester and it.fix < fix)
}

fn Model.has_rate(self, tester: Int, fix: Int) -> Bool {
  not @set_aside.has(tester) and @earlier(tester, fix).any(it => it.failures > 0)
}

fn Model.rate_hours(self, tester: Int, fix: Int) -> Int {
  reported = @earlier(tester, fix).sum(it => it.hours)
  if reported < 50 { 50 } else { reported }
}

fn Model.move_times(self, tester: Int, fix: Int) -> List<Int> {
  @moves.filter(it => it.tester == tester and it.fix == fix).map(it => it.at)
}

fn Model.is_running(self, tester: Int, fix: Int) -> Bool { @move_times(tester, fix).size % 2 == 1 }

// The first and last hours to which a tester's last move could be put, with all that they've said
// still in order.
fn Model.room_for_move(self, tester: Int, now: Int) -> (Int, Int) {
  times = @move_times(tester, @fix_times.size)
  var first = max(@fix_times.last() else 0, times.get(times.size - 2) else 0), last = now
  for row in @rows.filter(it => it.tester == tester and it.fix == @fix_times.size) {
    if row.spell < times.size {
      first = max(first, row.at)
    } else {
      last = min(last, row.since else last)
    }
  }

  (first, last)
}

fn Model.replies(self, fix: Int) -> List<Row> {
  @rows.filter(
    it => it.fix == fix and not it.is_old and (it.failures > 0 or not @set_aside.has(it.tester))
  )
}

fn Model.expected(self, testers: [Int], fix: Int) -> Expected {
  var top = 0, bottom = 1
  for tester in testers.filter(it => @has_rate(it, fix)) {
    earlier = @earlier(tester, fix)
    hours = @rows
      .filter(it => it.tester == tester and it.fix == fix and not it.is_old)
      .sum(it => it.hours)
    top = top * @rate_hours(tester, fix) + bottom * hours * earlier.sum(it => it.failures)
    bottom *= @rate_hours(tester, fix)
  }

  Expected.units(100 * top / bottom)
}

fn Model.verdict(self, fix: Int, threshold: Threshold) -> Verdict {
  replies = @replies(fix)
  (expected, observed) = (@expected(everyone(), fix), replies.sum(it => it.failures))
  var status = Status.watching
  if expected >= threshold { status = :confirmed }
  if observed > 0 { status = :reopened }
  if @fix_times.is_empty() { status = :open }
  Verdict { status, expected, threshold, hours: replies.sum(it => it.hours), observed }
}

fn Model.latest(self, threshold: Threshold) -> Verdict {
  @verdict(max(@fix_times.size, 1), threshold)
}

// What the latest fix's verdict would be if each of these testers replied with so many quiet hours.
fn Model.after_replies(self, replies: [(Int, Int)], threshold: Threshold) -> Verdict {
  added = replies
    .filter(((_, hours)) => hours > 0)
    .map(((tester, hours)) => Row { ..@next_row(tester, 0, 0), hours })
  Model { ..self, rows: @rows + added }.latest(threshold)
}

fn Model.next_since(self, tester: Int) -> Int? {
  moved = @moves.filter(it => it.tester == tester).map(it => it.at)
  (@rows.filter(it => it.tester == tester).map(it => it.at) + moved + @fix_times).max()
}

// A tester's next report, if it ended at this time.
fn Model.next_row(self, tester: Int, at: Int, sent: Int) -> Row {
  fix = @fix_times.size
  is_old = fix > 0 and not @is_running(tester, fix)
  spell = @move_times(tester, fix).size
  Row { tester, fix, spell, is_old, failures: 0, hours: 1, since: @next_since(tester), at, sent }
}

fn Model.accepts(self, row: Row) -> Bool {
  own = @rows.filter(it => it.tester == row.tester)
  failed_today = own.count(
    it => it.fix == row.fix
      and it.is_old == row.is_old
      and it.failures > 0
      and row.sent - it.sent < 24
  )
  if row.failures == 0 and @announcer == row.tester { return false }
  row.fits() and if row.failures > 0 { failed_today < 24 } else { own.any(it => it.failures > 0) }
}

fn everyone() -> List<Int> { List.filled_by(tester_count, tester => tester) }

fn Row.fits(self) -> Bool {
  since = @since else return true
  @hours <= @at - since or (@failures > 0 and @hours == 1)
}

// ## Taking a step in both

type Step =
  | wait
  | report
  | change_build
  | correct_install
  | correct
  | withdraw
  | announce
  | toggle_set_aside
  | ask
  | change_threshold

// Waiting, installing and reporting come up most, or few fixes would gather any evidence.
const likely_steps: List<Step> =
  Step.all + [:wait, :wait, :change_build, :change_build, :report, :report, :report, :report]

// `teams` and `models` have an item for each glitch.
data World {
  lead: TestClient,
  testers: List<(TestClient, Text)>,
  teams: List<Team>,
  models: List<Model> = [Model {}, Model {}],
  threshold: Threshold = 3,
  now: Int = 0,
}

// A refusal has to be in words, so a panic or a broken rule fails the test.
fn is_accepted(call: fn() fails CallError) -> Bool {
  call() catch e {
    expect e.kind is :invalid | :not_found
    return false
  }

  true
}

// Usually the hours are at the limit, or next to it.
fn with_drawn_usage(row: Row, edit rng: Rng) -> Row {
  limit = row.at - (row.since else row.at - 1 - rng.below(60))
  hours = [1, limit / 2, limit - 1, limit, limit, limit + 1][rng.below(6)]
  fails_now = rng.below(if row.fix == 0 or row.is_old { 3 } else { 12 }) < 2
  Row { ..row, hours: max(hours, 1), failures: if fails_now { 1 + rng.below(4) } else { 0 } }
}

fn World.written(self, glitch: Int, row_index: Int) -> WrittenReport {
  newest_first = @lead.send(Server.reports.list(@teams[glitch].glitch))
  copy newest_first[newest_first.size - 1 - row_index].written
}

// The tester whose turn it is, and the glitch that they're on.
data Actor { glitch: Int, team: Team, tester: Int, client: TestClient, tester_id: Text }

fn World.take_step(edit self, edit rng: Rng) {
  (glitch, tester) = (rng.below(@teams.size), rng.below(tester_count))
  (client, tester_id) = copy @testers[tester]
  actor = Actor { glitch, team: @teams[glitch], tester, client, tester_id }
  var model = copy @models[glitch]
  match likely_steps[rng.below(likely_steps.size)] {
    :wait => @wait(edit rng)
    :report => @report(actor, edit model, edit rng)
    :change_build => @change_build(actor, edit model, edit rng)
    :correct_install => @correct_install(actor, edit model, edit rng)
    :correct => @correct(actor, edit model, edit rng)
    :withdraw => @withdraw(actor, edit model, edit rng)
    :announce => @announce(actor, edit model, edit rng)
    :toggle_set_aside => toggle_set_aside(actor, edit model)
    :ask => @ask(actor, edit model)
    :change_threshold => @change_threshold(edit rng)
  }

  @models[glitch] = model
}

fn World.wait(edit self, edit rng: Rng) {
  hours = [1, 5, 23, 24][rng.below(4)]
  move_clock(1h * hours)
  @now += hours
}

fn World.report(self, actor: Actor, edit model: Model, edit rng: Rng) {
  Actor { team, tester, client, .. } = actor
  row = with_drawn_usage(model.next_row(tester, @now, @now), edit rng)
  is_valid = model.accepts(row)
  adding = Server.reports.add(team.glitch, team.basis(client), answer(row.failures, row.hours))
  expect is_accepted(() => client.send(adding)) == is_valid
  if is_valid { model.rows.push(row) }
}

fn World.change_build(self, actor: Actor, edit model: Model, edit rng: Rng) {
  Actor { team, tester, client, .. } = actor
  fix = model.fix_times.size
  limit = @now - (model.next_since(tester) else @now)
  hours_ago = [0, limit / 2, limit, limit, limit + 1][rng.below(5)]
  is_running = model.is_running(tester, fix)
  row = with_drawn_usage(model.next_row(tester, @now - hours_ago, @now), edit rng)
  given = if rng.below(2) == 0 { some(answer(row.failures, row.hours)) } else { none }
  is_valid = fix > 0 and hours_ago <= limit and (given is none or model.accepts(row))
  ago = Ago { count: hours_ago, unit: :hour }
  changing = Server.builds.change(team.glitch, team.basis(client), not is_running, ago, given)
  expect is_accepted(() => client.send(changing)) == is_valid
  if is_valid { model.moves.push(Move { tester, fix, at: @now - hours_ago }) }
  if is_valid and given is not none { model.rows.push(row) }
}

fn World.correct_install(self, actor: Actor, edit model: Model, edit rng: Rng) {
  Actor { team, tester, client, .. } = actor
  fix = model.fix_times.size
  (first, last) = model.room_for_move(tester, @now)
  at = min([first - 1, first, (first + last) / 2, last, last + 1][rng.below(5)], @now)
  is_valid = model.is_running(tester, fix) and first <= at <= last
  expect is_accepted(() => team.correct_install(client, @now - at)) == is_valid
  if is_valid {
    index = model.moves.find_last_where(it => it.tester == tester) else panic("it's running")
    model.moves[index].at = at
  }
}

fn World.correct(self, actor: Actor, edit model: Model, edit rng: Rng) {
  Actor { glitch, tester, client, .. } = actor
  fix = model.fix_times.size
  index = recent_row(model, tester, edit rng) else return
  (was, shown) = (copy model.rows[index], @written(glitch, index))
  row = with_drawn_usage(was, edit rng)
  is_first = model.rows.find_where(it => it.tester == tester) == index
  needs_failure = was.since is none
    or model.announcer == tester
    or (was.fix > 0 and was.failures > 0 and (is_first or not was.is_old))
  is_valid = was.fix == fix and row.fits() and (row.failures > 0 or not needs_failure)
  expect is_accepted(() => correct_to(client, shown, answer(row.failures, row.hours))) == is_valid
  if is_valid { model.rows[index] = row }
}

fn World.withdraw(self, actor: Actor, edit model: Model, edit rng: Rng) {
  Actor { glitch, tester, client, .. } = actor
  fix = model.fix_times.size
  index = recent_row(model, tester, edit rng) else return
  shown = @written(glitch, index)
  is_valid = model.rows[index].fix == fix
    and (fix == 0 or model.rows[index].is_old or model.rows[index].failures == 0)
  expect is_accepted(() => withdraw_report(client, shown)) == is_valid
  if is_valid { model.rows.remove(index) }
}

fn World.announce(self, actor: Actor, edit model: Model, edit rng: Rng) {
  Actor { team, tester, client, tester_id, .. } = actor
  fix = model.fix_times.size

  // Half of the time, one of the testers is an engineer just then, and may be the one to
  // announce it.
  is_away = rng.below(2) == 0
  if is_away { @lead.send(Server.people.set_role(tester_id, :engineer)) }
  is_valid = everyone().any(it => model.has_rate(it, fix + 1) and not (is_away and it == tester))
    and model.latest(@threshold).status is not :confirmed
  is_own = is_away and rng.below(2) == 0
  announcing = if is_own { Team { ..team, eve: client } } else { copy team }
  expect is_accepted(() => announcing.announce("24.{fix}")) == is_valid
  if is_valid {
    model.fix_times.push(@now)
    model.announcer = if is_own { tester } else { none }
  }

  if is_away { @lead.send(Server.people.set_role(tester_id, :tester)) }

  // Some install it at once, so that a history still has plenty of replies.
  for number, (installer, _) in @testers {
    if not is_valid or rng.below(2) == 0 { continue }
    team.install(installer)
    model.moves.push(Move { tester: number, fix: fix + 1, at: @now })
  }
}

fn toggle_set_aside(actor: Actor, edit model: Model) {
  Actor { team, tester, tester_id, .. } = actor
  if model.set_aside.has(tester) {
    team.eve.send(Server.set_aside.undo(team.glitch, tester_id))
    _ = model.set_aside.swap_remove(tester)
  } else {
    is_valid = model.rows.any(it => it.tester == tester)
    expect is_accepted(() => team.eve.send(Server.set_aside.add(team.glitch, tester_id, "A slip")))
      == is_valid
    if is_valid { model.set_aside.add(tester) }
  }
}

fn World.ask(self, actor: Actor, edit model: Model) {
  Actor { team, tester, tester_id, .. } = actor
  fix = model.fix_times.size
  is_rested = model.asked_at.get(tester) is not some(last) or @now - last >= 24
  is_valid = model.latest(@threshold).status is :watching
    and model.has_rate(tester, fix)
    and model.announcer != tester
    and is_rested
  expect is_accepted(() => team.eve.send(Server.asks.send(team.glitch, tester_id))) == is_valid
  if is_valid { model.asked_at[tester] = @now }
}

fn World.change_threshold(edit self, edit rng: Rng) {
  typed: Threshold = Expected.units(100 + 50 * rng.below(8))
  _ = @lead.send(Server.threshold.change(Edit.of(@threshold, typed)))
  @threshold = typed
}

// The position of one of this tester's last two reports.
fn recent_row(model: Model, tester: Int, edit rng: Rng) -> Int? {
  own = List.filled_by(model.rows.size, i => i).filter(i => model.rows[i].tester == tester)
  own.get(own.size - 1 - rng.below(2))
}

// ## Comparing them

fn World.expect_agreement(self, viewer: Int) {
  (client, viewer_id) = @testers[viewer]
  listed = client.send(Server.overview.list())
  for glitch, model in @models {
    id = @teams[glitch].glitch
    expect listed.first_where(it => it.id == id)?.verdict == model.latest(@threshold)
    expect client.send(Server.reports.list(id))
        .map(it => (copy it.written.answer, it.is_reply))
        .reversed()
      == model.rows
        .filter(it => it.tester == viewer)
        .map(it => (answer(it.failures, it.hours), it.fix > 0 and not it.is_old))
    expect @teams[glitch].is_running(client) == model.is_running(viewer, model.fix_times.size)
    if @teams[glitch].install_hour(client) is some(hour) {
      expect model.move_times(viewer, model.fix_times.size).last()
        == (model.fix_times.last() else 0) + hour
    }

    ranked = @lead.send(Server.testers.list(id, none))
    likely = everyone().map(tester => {
      (tester, ranked.first_where(it => it.id == @testers[tester].1)?.outlook?.likely_hours else 0)
    })

    is_watched = model.latest(@threshold).status is :watching
    expect @lead.send(Server.testers.forecast(id))
      == if is_watched { some(model.after_replies(likely, @threshold)) } else { none }

    for fix in 1..=model.fix_times.size {
      summary = client.send(Server.results.summary(id, fix))
      expect summary.verdict == model.verdict(fix, @threshold)

      panel = everyone().filter(it => model.has_rate(it, fix))
      earlier = panel.flat_map(it => model.earlier(it, fix))
      expect summary.baseline == Baseline {
        testers: panel.size,
        rate: Rate {
          failures: earlier.sum(it => it.failures),
          hours: panel.sum(it => model.rate_hours(it, fix)),
          reported_hours: earlier.sum(it => it.hours),
        },
      }

      expect summary.replied
        == panel.count(tester => model.replies(fix).any(it => it.tester == tester))

      expect summary.running == panel.count(it => model.is_running(it, fix))

      on_old =
        model.rows.filter(it => it.fix == fix and it.is_old and not model.set_aside.has(it.tester))
      expect summary.old_build.hours == on_old.sum(it => it.hours)
      expect summary.old_build.failures == on_old.sum(it => it.failures)

      steps = summary.timeline?.steps else []
      expect steps.map(it => it.usage.hours).sorted()
        == model.replies(fix).map(it => it.hours).sorted()
      expect ((steps.last()?.expected else 0.0) - F64(summary.verdict.expected) - 0.005).abs()
        < 0.0051

      own = client.send(Server.testers.list(id, fix))
      expect own.all(it => it.id == viewer_id and it.evidence == model.expected([viewer], fix))
      is_awaited = fix == model.fix_times.size
        and summary.verdict.status is :watching
        and panel.has(viewer)
        and model.announcer != viewer
      for standing in own {
        is_running = model.is_running(viewer, fix)
        expect (standing.running_since is not none) == is_running
        expect (standing.outlook is not none) == (is_awaited and is_running)
        expect (standing.to_install is not none) == (is_awaited and not is_running)
        if standing.outlook is some(outlook) {
          needed = outlook.hours_to_confirm else panic("it's their own")
          expect model.after_replies([(viewer, needed)], @threshold).status is :confirmed
          expect model.after_replies([(viewer, needed - 1)], @threshold).status is :watching
        }
      }

      expect own.is_empty() == not model.rows.any(it => it.tester == viewer and it.fix <= fix)
    }
  }
}

test "the server agrees with a plain model of the rules" (seed: u32) with scenarios {
  set_time_limit(5m)
  play(() => {
    (eve, _) = invited("eve", :engineer)
    testers = everyone().map(number => invited("t{number}"))
    teams = [0, 1].map(_ => Team {
      eve,
      ann: testers[0].0,
      bo: testers[1].0,
      glitch: eve.send(Server.glitches.add(no_wake)),
    })

    var world = World { lead: signed_in("admin"), testers, teams }, rng = random.new(seed)
    for step in 0..110 {
      world.take_step(edit rng)
      world.expect_agreement(step % tester_count)
    }
  })
}
