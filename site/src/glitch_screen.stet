// Everything about one glitch.
import widgets/tabs
import ../../src/account
import ../../src/fixes
import ../../src/glitches
import ../../src/reports
import ../../src/results
import ./fix_form { AnnounceButton }
import ./glitch_header { GlitchHeader }
import ./layout { Shell }
import ./report_form { ReportForm }
import ./report_list { ReportList }
import ./verdict_card { BaselineCard, VerdictCard }

// `fix` chooses an earlier fix to look back at.
view GlitchScreen(id: Text, edit fix: Int? = none) at "/glitches/{id}" in Shell {
  live me = await Server.account.me()
  live glitch = await Server.glitches.one(id)
  live announced = await Server.fixes.list(id)
  live summary = await Server.results.summary(id, @fix)
  live question = await Server.reports.question(id)
  live reported = await Server.reports.list(id)
  live is_tester = @me.may.has(:enter_hours)
  live is_latest = @summary.fix_number >= @announced.size
  live may_announce = @me.may.has(:announce_fix)
    and @is_latest
    and @summary.baseline.testers > 0
    and @summary.verdict.status is not :confirmed

  <title>{@glitch.description.title}</title>
  <GlitchHeader glitch={@glitch} me={@me}>
    if @may_announce {
      <AnnounceButton glitch_id={id} fix_count={@announced.size}/>
    }
  </GlitchHeader>
  if @announced.size > 1 {
    <tabs.Tabs
      id="fixes"
      aria-label="Fixes"
      items={@announced.map(it => it.number).reversed()}
      selected={@summary.fix_number}
      on.select={@fix = if value == @announced.size { none } else { value }}
    >
      view label(number) {
        if number == @announced.size { "Fix {number} (latest)" } else { "Fix {number}" }
      }
    </tabs.Tabs>
  }
  <tabs.Panel id="fixes" class="glitch-body">
    if @announced.first_where(it => it.number == @summary.fix_number) is some(shown) {
      <VerdictCard summary={@summary} fix={shown} is_latest={@is_latest}/>
    } else {
      <BaselineCard baseline={@summary.baseline} verdict={@summary.verdict}/>
    }
    if @is_tester and @is_latest {
      <ReportForm
        key={@question.fix_number}
        glitch_id={id}
        question={@question}
        build={@announced.last()?.build}
      />
    }
  </tabs.Panel>
  if not @reported.is_empty() {
    <ReportList title={if @is_tester { "Your reports" } else { "Reports" }} reports={@reported}/>
  }
}
