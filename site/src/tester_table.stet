// Each tester's rate beside their use of the fix, for engineers.
import fields
import extra/data_table
import widgets/relative_time { RelativeTime }
import ../../share/totals { Rate }
import ../../share/verdict { Expected, Status }
import ../../src/testers { Standing }
import ./set_aside_form { SetAsideButton }
import ./tester_name { Email }
import ./words

// The table sorts by these fields, so `rate` is in failures per hour.
data Row {
  id: Text,
  name: Text,
  email: Text?,
  rate: F64,
  earlier: Rate,
  hours: Int,
  expected: Expected,
  observed: Int,
  running_since: Moment?,
  last_report: Moment,
  set_aside_because: Text?,
}

Row is fields.Fields

fn row(standing: Standing) -> Row {
  Standing { id, name, email, tally, evidence, running_since, last_report, set_aside_because, .. } =
    standing
  earlier = tally.earlier.rate()
  Row {
    id,
    name,
    email,
    rate: earlier.per_hour(),
    earlier,
    hours: tally.on_fix.hours,
    expected: evidence,
    observed: tally.on_fix.failures,
    running_since,
    last_report,
    set_aside_because,
  }
}

fn columns(has_fix: Bool) -> List<data_table.Column> {
  [
    data_table.column("name", "Tester"),
    data_table.column("rate", if has_fix { "Earlier rate" } else { "Rate" }),
    data_table.column("hours", "Hours on fix", hidden: not has_fix),
    data_table.column("expected", "Expected", hidden: not has_fix),
    data_table.column("observed", "Observed", hidden: not has_fix),
    data_table.column("running_since", "Installed", hidden: not has_fix),
    data_table.column("last_report", "Last report"),
    data_table.actions_column("Actions", width: 130),
  ]
}

table most_telling_first(status: Status) -> Str {
  :open                   => "-rate"
  :watching or :confirmed => "-expected"
  :reopened               => "-observed,-expected"
}

pub view TesterTable(glitch_id: Text, standings: List<Standing>, status: Status) {
  live table = data_table.table(
    standings.map(row),
    it => it.id,
    columns(status is not :open),
    default_sort: most_telling_first(status),
  )

  <section class="testers">
    <h2>"Testers"</h2>
    <data_table.Table table={@table} label="Testers">
      view cell(tester, field) {
        match field {
          "name" => <NameCell tester={tester}/>
          "rate" => <RateCell rate={tester.earlier}/>
          "hours" => "{tester.hours.with_commas()}"
          "expected" => "{tester.expected.with_commas()}"
          "observed" => <span class.danger={tester.observed > 0}>"{tester.observed}"</span>
          "running_since" => if tester.running_since is some(since) {
            <RelativeTime at={since} is_past={true}/>
          } else {
            <span class="muted">"Not running it"</span>
          }
          "last_report" => <RelativeTime at={tester.last_report} is_past={true}/>
          else => <SetAsideButton
            glitch_id={glitch_id}
            tester_id={tester.id}
            name={tester.name}
            email={tester.email}
            is_set_aside={tester.set_aside_because is not none}
          />
        }
      }
    </data_table.Table>
    if @table.page_count > 1 { <data_table.Footer table={@table}/> }
  </section>
}

view NameCell(tester: Row) {
  <div class="two-lines">
    <strong class="typed">{tester.name}</strong>
    <Email email={tester.email}/>
    if tester.set_aside_because is some(reason) {
      <small class="warning typed">"Set aside: {reason}"</small>
    }
  </div>
}

view RateCell(rate: Rate) {
  if rate.reported_hours == 0 {
    <span class="muted">"none"</span>
  } else {
    <div class="two-lines">
      <span>{words.rate(rate)}</span>
      " "
      <small class="muted">
        "{rate.failures} in {words.hours(rate.reported_hours)}"
        if not rate.is_as_reported() { ", taken over the minimum of {rate.hours}" }
      </small>
    </div>
  }
}
