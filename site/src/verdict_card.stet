// The answer to "has the fix worked?", and the figures that it rests on. Those leave out testers
// who are set aside, so an empty total doesn't show that nothing was reported.
import widgets/relative_time { RelativeTime }
import ../../share/totals { Total }
import ../../share/verdict { Verdict }
import ../../src/fixes { ShownFix }
import ../../src/results { Baseline, Summary }
import ./chart { Chart }
import ./meter { Meter, StatusBadge }
import ./words

pub view VerdictCard(summary: Summary, fix: ShownFix, is_latest: Bool) {
  live verdict = summary.verdict

  <article class="card stack verdict is-{@verdict.status.name}" aria-label="Verdict">
    <hgroup>
      <StatusBadge status={@verdict.status}/>
      <h2>{headline(@verdict, is_latest)}</h2>
      <p class="explanation">{explanation(@verdict)}</p>
    </hgroup>
    if @verdict.status is not :reopened { <Meter verdict={@verdict}/> }
    <dl class="figures">
      <Figure
        label="Expected"
        value={@verdict.expected.with_commas()}
        note={
          if @verdict.status is :reopened {
            "without a fix"
          } else {
            "of {words.threshold(@verdict.threshold)} needed"
          }
        }
      />
      <Figure label="Observed" value="{@verdict.observed}" note="on the fix"/>
      <Figure label="Hours" value={@verdict.hours.with_commas()} note="on the fix"/>
      <Figure
        label="Replied"
        value="{summary.replied}"
        note="of {summary.baseline.testers} affected"
      />
      <Figure
        label="Running it"
        value="{summary.running}"
        note="of {summary.baseline.testers} affected"
      />
    </dl>
    <p class="muted old-build-total">{on_old_builds(summary.old_build)}</p>
    for caution in summary.cautions key caution {
      <p class="alert warning caution">{caution.warning}</p>
    }
    if summary.timeline is some(timeline) and not timeline.steps.is_empty() {
      <Chart timeline={timeline} threshold={@verdict.threshold}/>
    }
    <div class="about-fix">
      <p>
        "Fix {fix.number}, in "
        <strong class="fix-build">{fix.build}</strong>
        ", was announced by {fix.engineer} "
        <RelativeTime at={fix.announced_at} is_past={true}/> "."
      </p>
      if not fix.summary.is_blank() { <p class="muted typed">{fix.summary}</p> }
    </div>
  </article>
}

fn headline(verdict: Verdict, is_latest: Bool) -> Str {
  match verdict.status {
    :confirmed => "Fixed. It would have happened by now."
    :reopened => "It has happened again."
    else => if is_latest {
      "Quiet so far, but it's too soon to tell."
    } else {
      "This fix was replaced before we could tell."
    }
  }
}

fn explanation(verdict: Verdict) -> Text {
  Verdict { status, expected, hours, observed, .. } = verdict
  if status is :reopened {
    return "Testers have seen {words.failures(observed)} on the fix. One is enough to reopen it."
  }

  if hours == 0 { return "There are no hours on the fix that count." }
  "At the testers' earlier rates, {words.hours(hours)} would have brought {expected.with_commas()} failures. They saw none, and the chance of that without a working fix is {words.luck(expected)}."
}

fn on_old_builds(total: Total) -> Text {
  if total.hours == 0 { return "There are no hours on an old build that count." }
  "On old builds: {words.failures(total.failures)} in {words.hours(total.hours)}, which this verdict leaves out."
}

// Takes the verdict's place until there's a fix.
pub view BaselineCard(baseline: Baseline, verdict: Verdict) {
  live rate = baseline.rate

  <article class="card stack verdict is-open" aria-label="Verdict">
    <hgroup>
      <StatusBadge status={:open}/>
      if @rate.failures == 0 {
        <h2>"No report of it counts yet."</h2>
        <p class="explanation">
          "A fix can only be checked against reports from before it, so those come first."
        </p>
      } else {
        <h2>"It happens {words.rate(@rate)}."</h2>
        <p class="explanation">
          "At that rate, a fix will need about {words.hours(@rate.hours_to_expect(verdict.threshold))} of trouble-free use to be confirmed."
        </p>
        if not @rate.is_as_reported() {
          <p>{words.rate_rule()}</p>
        }
      }
    </hgroup>
    <dl class="figures">
      <Figure label="Testers" value="{baseline.testers}" note="affected"/>
      <Figure
        label="Failures"
        value={@rate.failures.with_commas()}
        note={if @rate.failures == 0 { "that count" } else { "reported" }}
      />
      <Figure label="Hours" value={@rate.reported_hours.with_commas()} note="of use"/>
    </dl>
  </article>
}

view Figure(label: Str, value: Str, note: Str) {
  <div><dt>{label}</dt><dd><strong>{value}</strong>" "<small>{note}</small></dd></div>
}
