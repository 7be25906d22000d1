// The survey itself, which a tester answers before a fix and again after it.
import locale
import widgets/toasts
import ../../share/usage { Hours }
import ../../src/reports { Answer, Question }
import ../../src/state { Note }
import ./choices { Choice, Choices }
import ./double_check
import ./usage_fields { Outcome, Times, UsageFields }

// `build` is the latest fix's, if the tester is running it.
pub view ReportForm(glitch_id: Text, question: Question, build: Text?, on.saved) {
  var has_happened = false
  live asks_how_often = @has_happened or not question.is_affected

  // Returns whether the answer was saved.
  fn send(outcome: Outcome?, failures: Times?, hours: Hours, note: Note) -> Bool {
    basis = copy question.basis
    usage = usage_fields.read_usage(outcome, failures, hours)
    if not await double_check.is_sure(usage, build) { return false }
    await Server.reports.add(glitch_id, basis, Answer { usage, note })
    toasts.show("Thank you. Your report is in.", kind: :success)
    true
  }

  // allow(unchecked-edit): It starts blank, and only adds a report.
  <form
    class="card"
    aria-label="Your report"
    key={question.basis}
    on.submit={
      if await send(form) {
        form.reset()
        @has_happened = false
        await on.saved()
      }
    }
  >
    <hgroup>
      <h2>{heading(question)}</h2>
      <p class="period">{period(question, build)}</p>
    </hgroup>
    if question.is_affected {
      <Choices name="outcome" aria-label="Has it happened?">
        <Choice
          label="No, all quiet"
          name="outcome"
          value="quiet"
          required
          on.change={@has_happened = false}
        />
        <Choice label="Yes, it has" name="outcome" value="failed" on.change={@has_happened = true}/>
      </Choices>
    }
    <UsageFields asks_how_often={@asks_how_often}/>
    <button class="primary">"Send report"</button>
  </form>
}

fn heading(question: Question) -> Str {
  if question.is_affected { "Has it happened again?" } else { "Does this happen to you?" }
}

fn period(question: Question, build: Text?) -> Text {
  since =
    question.since else return "Think back as far as you can. A fix will be measured against this."
  on_build: Text = if build is some(name) {
    " on {name}"
  } else if question.basis.fix_number > 0 {
    " on an old build"
  } else {
    ""
  }

  if not question.is_affected {
    return "If it has happened{on_build}, say so. Count only your use since {locale.date_time(since)}."
  }

  "Count only your use{on_build} since {locale.date_time(since)}."
}
