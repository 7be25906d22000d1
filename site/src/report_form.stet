// The survey itself, which a tester answers before a fix and again after it.
import calls
import locale
import widgets/dialog
import widgets/toasts
import ../../share/usage { Hours, Usage }
import ../../src/reports { Answer, Question }
import ../../src/state { Note }
import ./layout { Field }
import ./words

type Outcome = quiet | failed
type Times = Int where 1 <= it <= 1_000, "Enter how many times, from 1 to 1,000."

// `build` is the latest fix's, if there is one. Give this view the fix's number as its key, so that
// an answer that was typed before a fix can't be sent after it.
pub view ReportForm(glitch_id: Text, question: Question, build: Text?) {
  var has_happened = false
  live asks_how_often = @has_happened or not question.is_affected

  // Returns whether the answer was saved.
  fn send(outcome: Outcome?, failures: Times?, hours: Hours, note: Note) -> Bool {
    if outcome != :quiet and failures is none {
      fail calls.invalid("Say how many times it happened.")
    }

    basis = copy question.basis
    usage = Usage { hours, failures: failures else 0 }
    if not await is_sure(usage, build) { return false }
    await Server.reports.add(glitch_id, basis, Answer { usage, note })
    toasts.show("Thank you. Your report is in.", kind: :success)
    true
  }

  <form
    class="card"
    aria-label="Your report"
    key={question.basis.fix_number}
    on.submit={
      if await send(form) {
        form.reset()
        @has_happened = false
      }
    }
  >
    <hgroup>
      <h2>{heading(question)}</h2>
      <p class="period">{period(question, build)}</p>
    </hgroup>
    if question.is_affected {
      <fieldset class="choices" name="outcome" aria-label="Has it happened?">
        <label>
          <input
            type="radio"
            name="outcome"
            value="quiet"
            required
            on.change={@has_happened = false}
          />
          "No, all quiet"
        </label>
        <label>
          <input type="radio" name="outcome" value="failed" on.change={@has_happened = true}/>
          "Yes, it has"
        </label>
      </fieldset>
    }
    if @asks_how_often {
      <Field
        label="Times it happened"
        name="failures"
        inputmode="numeric"
        autocomplete="off"
        required
      />
    }
    <Field
      label="Hours of use"
      hint="A fair estimate will do. Leave out time when it was off."
      name="hours"
      inputmode="numeric"
      autocomplete="off"
      required
    />
    <div>
      <label>"Note (optional)" <textarea name="note" rows="2"></textarea></label>
      <small class="muted">"Other testers won't see your name or your note."</small>
    </div>
    <button class="primary">"Send report"</button>
  </form>
}

// Asks about the two answers that would cost most if they were slips.
fn is_sure(usage: Usage, build: Text?) -> Bool {
  if usage.failures > 0 and build is some(name) {
    return await dialog.confirm(
      "Did it happen on {name}?",
      detail: "You're reporting {words.usage(usage)}. One recurrence reopens the fix, and it can't be taken back.",
      accept: "Yes, report it",
      is_destructive: true,
    )
  }

  // If the two numbers are swapped, a few quiet minutes would seem to prove a fix.
  usage.failures <= usage.hours
    or await dialog.confirm(
      "Is it really {words.usage(usage)}?",
      detail: "That's more than once an hour.",
      accept: "Yes, report it",
    )
}

fn heading(question: Question) -> Str {
  if question.is_affected { "Has it happened again?" } else { "Does this happen to you?" }
}

fn period(question: Question, build: Text?) -> Text {
  since =
    question.since else return "Think back as far as you can. A fix will be measured against this."
  on_build = if build is some(name) { " on {name}" } else { "" }
  if not question.is_affected {
    return "If it has happened{on_build}, say so. Count only your use since {locale.date_time(since)}."
  }

  "Count only your use{on_build} since {locale.date_time(since)}."
}
