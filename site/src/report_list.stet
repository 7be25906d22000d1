// The reports on a glitch, one by one. A tester gets only their own.
import avatar { Avatar }
import widgets/relative_time { RelativeTime }
import ../../src/reports { ShownReport }
import ./report_actions { ReportActions }
import ./short_list { ShowAllButton, first_rows }
import ./tester_name { Email }
import ./words

const shown_at_first = 8

pub view ReportList(title: Str, reports: List<ShownReport>) {
  live rows = first_rows(reports.size, shown_at_first)

  <section class="reports">
    <h2>{title}</h2>
    <ul class="list">
      for i, report in reports if i < @rows.shown key report.written.id {
        <ReportRow report={report}/>
      }
    </ul>
    <ShowAllButton class="show-all" rows={@rows}>"Show all {reports.size}"</ShowAllButton>
  </section>
}

view ReportRow(report: ShownReport) {
  live answer = report.written.answer
  live usage = @answer.usage

  <li tabindex="-1">
    <Avatar name={report.tester} aria-hidden="true"/>
    <div>
      <p class="report-usage" class.danger={report.is_reply and @usage.failures > 0}>
        {words.usage(@usage)}
      </p>
      if not @answer.note.is_blank() { <p class="typed">{@answer.note}</p> }
      <small>
        <span class="report-source">
          {report.tester} <Email email={report.email}/> " · "
          if report.is_reply {
            "on fix {report.fix_number}"
          } else if report.fix_number > 0 {
            <strong>"on an old build"</strong> ", not on fix {report.fix_number}"
          } else {
            "before any fix"
          }
        </span>
        " · " <RelativeTime at={report.at} is_past={true}/>
        if report.is_corrected { " · corrected" }
      </small>
    </div>
    <ReportActions report={report}/>
  </li>
}
