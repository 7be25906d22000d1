// Everything about one glitch.
import widgets/tabs
import ../../src/account
import ../../src/fixes
import ../../src/glitches
import ../../src/reports
import ../../src/results
import ../../src/testers { Standing }
import ./fix_form { AnnounceButton }
import ./glitch_header { GlitchHeader }
import ./install_dialog { Install, InstallDialog }
import ./layout { Shell }
import ./own_part { OwnPart, SetAsideNotice }
import ./prospects_card { ProspectsCard }
import ./report_list { ReportList }
import ./survey_forms { SurveyForms }
import ./tester_table { TesterTable }
import ./verdict_card { BaselineCard, VerdictCard }

// `fix` chooses an earlier fix to look back at.
view GlitchScreen(id: Text, edit fix: Int? = none) at "/glitches/{id}" in Shell {
  live me = await Server.account.me()
  live glitch = await Server.glitches.one(id)
  live announced = await Server.fixes.list(id)
  live summary = await Server.results.summary(id, @fix)
  live standings = await Server.testers.list(id, @fix)
  live forecast = await Server.testers.forecast(id)
  live question = await Server.reports.question(id)
  live reported = await Server.reports.list(id)

  var correcting: Install? = none

  live status = @summary.verdict.status
  live is_tester = @me.may.has(:enter_hours)
  live is_latest = @summary.fix_number >= @announced.size
  live needs_fix = @is_latest and @status is not :confirmed

  <title>{@glitch.description.title}</title>
  <GlitchHeader
    glitch={@glitch}
    me={@me}
    is_unused={@reported.is_empty() and @announced.is_empty()}
  >
    if @needs_fix and @me.may.has(:announce_fix) {
      if @standings.any(could_vouch) {
        <AnnounceButton glitch_id={id} fix_count={@announced.size}/>
      } else if not @standings.is_empty() {
        <small class="muted">
          "A fix needs an affected tester who can reply and isn't set aside."
        </small>
      }
    }
  </GlitchHeader>
  if @announced.size > 1 {
    <FixTabs count={@announced.size} selected={@summary.fix_number} on.select={@fix = value}/>
  }
  <Body has_tabs={@announced.size > 1}>
    if @announced.first_where(it => it.number == @summary.fix_number) is some(shown) {
      <VerdictCard summary={@summary} fix={shown} is_latest={@is_latest}/>
    } else {
      <BaselineCard baseline={@summary.baseline} verdict={@summary.verdict}/>
    }
    if @is_latest and @is_tester {
      <div class="stack survey">
        <SurveyForms
          key={@question.basis.fix_number}
          glitch_id={id}
          question={@question}
          build={@announced.last()?.build}
          on.correct={@correcting = value}
        />
        if @question.set_aside_because is some(reason) {
          <SetAsideNotice reason={reason}/>
        } else if @standings.first_where(it => it.tally.earlier.failures > 0) is some(own) {
          <OwnPart standing={own}/>
        }
      </div>
    } else if @is_latest and @forecast is some(forecast) {
      <ProspectsCard glitch_id={id} standings={@standings} forecast={forecast}/>
    }
  </Body>

  // A new fix starts the forms above afresh. This stays open, so that the server can say why it's
  // refused.
  if @correcting is some(install) {
    <InstallDialog glitch_id={id} install={install} on.close={@correcting = none}/>
  }
  if not @is_tester and not @standings.is_empty() {
    <TesterTable glitch_id={id} standings={@standings} status={@status}/>
  }
  if not @reported.is_empty() {
    <ReportList title={if @is_tester { "Your reports" } else { "Reports" }} reports={@reported}/>
  }
}

// Whether this tester's quiet hours could count toward a new fix.
fn could_vouch(standing: Standing) -> Bool {
  standing.can_reply and standing.set_aside_because is none and standing.tally.has_had_glitch()
}

view Body(has_tabs: Bool, children: view()) {
  if has_tabs {
    <tabs.Panel id="fixes" class="glitch-body">children()</tabs.Panel>
  } else {
    <div class="glitch-body">children()</div>
  }
}

// The latest fix is selected as none, so that the screen follows when there's a newer one.
view FixTabs(count: Int, selected: Int, on.select: Int?) {
  <tabs.Tabs
    id="fixes"
    aria-label="Fixes"
    items={List.filled_by(count, i => count - i)}
    selected={selected}
    on.select={on.select(if value == count { none } else { value })}
  >
    view label(number) {
      if number == count { "Fix {number} (latest)" } else { "Fix {number}" }
    }
  </tabs.Tabs>
}
