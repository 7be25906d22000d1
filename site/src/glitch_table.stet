// Every glitch, in a table to search, sort and filter.
import fields
import extra/data_table { FilterOption }
import widgets/relative_time { RelativeTime }
import ../../share/areas { Area }
import ../../share/verdict { Status, Verdict }
import ../../src/overview { ListedGlitch }
import ./area_icon { AreaIcon }
import ./meter { Meter, StatusBadge }
import ./tester_name { Email }
import ./words

// The table sorts and searches by these fields.
data Row {
  id: Text,
  title: Text,
  area: Area,
  build: Text,
  status: Status,
  verdict: Verdict,
  affected: Int,
  best_to_ask: Text,
  best_email: Text?,
  updated_at: Moment,
}

Row is fields.Fields

fn row(glitch: ListedGlitch) -> Row {
  ListedGlitch { id, title, area, verdict, build, affected, updated_at, best_to_ask, .. } = glitch
  Row {
    id,
    title,
    area,
    build: build else "",
    status: verdict.status,
    verdict,
    affected,
    best_to_ask: best_to_ask?.name else "",
    best_email: best_to_ask?.email,
    updated_at,
  }
}

fn columns(names_testers: Bool) -> List<data_table.Column> {
  statuses = Status.all.map(it => FilterOption { value: it.name, label: it.label })
  var all: List<data_table.Column> = [
    data_table.column("title", "Glitch", also_shows: ["build"]),
    data_table.column("status", "Status", filter: true, options: statuses),
    data_table.column("verdict.expected", "Evidence", searchable: false),
    data_table.column("affected", "Affected", numeric: true, searchable: false),
  ]

  if names_testers {
    all.push(data_table.column("best_to_ask", "Best to ask", also_shows: ["best_email"]))
  }

  all.push(data_table.column("updated_at", "Updated", searchable: false))
  all
}

pub view GlitchTable(glitches: List<ListedGlitch>, names_testers: Bool) {
  live table = data_table.table(
    glitches.map(row),
    it => it.id,
    columns(names_testers),
    default_sort: "-updated_at",
  )

  <data_table.Toolbar table={@table}/>
  <data_table.Table table={@table} label="Glitches">
    view cell(glitch, field) {
      match field {
        "title" => <TitleCell glitch={glitch}/>
        "status" => <StatusBadge status={glitch.status}/>
        "verdict.expected" => <EvidenceCell verdict={glitch.verdict}/>
        "best_to_ask" => <div class="typed">
          {glitch.best_to_ask}<Email email={glitch.best_email}/>
        </div>
        "updated_at" => <RelativeTime at={glitch.updated_at} is_past={true}/>
        else => "{@table.cell_text(glitch, field)}"
      }
    }
  </data_table.Table>
  if @table.page_count > 1 { <data_table.Footer table={@table}/> }
}

view TitleCell(glitch: Row) {
  <div class="title-cell">
    <span class="area" data-tip={glitch.area.label}><AreaIcon area={glitch.area}/></span>
    <div>
      <a class="row-link glitch-title" href="/glitches/{glitch.id}">{glitch.title}</a>
      <small class="muted">
        if glitch.build.is_empty() { {glitch.area.label} } else { "Fix in {glitch.build}" }
      </small>
    </div>
  </div>
}

view EvidenceCell(verdict: Verdict) {
  <div class="evidence-cell">
    match verdict.status {
      :open => <small class="muted">"Collecting rates"</small>
      :reopened => <small class="danger">"{words.failures(verdict.observed)} on the fix"</small>
      :watching | :confirmed => {
        <Meter verdict={verdict}/>
        <small>"{verdict.expected.with_commas()} of {words.threshold(verdict.threshold)}"</small>
      }
    }
  </div>
}
