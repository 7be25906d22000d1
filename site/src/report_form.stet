// The survey itself, which a tester answers before a fix and again after it.
import calls
import locale
import widgets/dialog
import widgets/toasts
import ../../share/usage { Hours, Usage }
import ../../src/reports { Answer, Question }
import ../../src/state { Note }
import ./layout { Field }
import ./words

// Only the report that comes with a change of build can be `skipped`.
pub type Outcome = quiet | failed | skipped
pub type Times = Int where 1 <= it <= 1_000, "Enter how many times, from 1 to 1,000."

// `build` is the latest fix's, if the tester is running it.
pub view ReportForm(glitch_id: Text, question: Question, build: Text?, on.saved) {
  var has_happened = false
  live asks_how_often = @has_happened or not question.is_affected

  // Returns whether the answer was saved.
  fn send(outcome: Outcome?, failures: Times?, hours: Hours, note: Note) -> Bool {
    basis = copy question.basis
    usage = read_usage(outcome, failures, hours)
    if not await is_sure(usage, build) { return false }
    await Server.reports.add(glitch_id, basis, Answer { usage, note })
    toasts.show("Thank you. Your report is in.", kind: :success)
    true
  }

  // allow(unchecked-edit): It starts blank, and only adds a report.
  <form
    class="card"
    aria-label="Your report"
    key={question.basis}
    on.submit={
      if await send(form) {
        form.reset()
        @has_happened = false
        await on.saved()
      }
    }
  >
    <hgroup>
      <h2>{heading(question)}</h2>
      <p class="period">{period(question, build)}</p>
    </hgroup>
    if question.is_affected {
      <Choices name="outcome" aria-label="Has it happened?">
        <Choice
          label="No, all quiet"
          name="outcome"
          value="quiet"
          required
          on.change={@has_happened = false}
        />
        <Choice label="Yes, it has" name="outcome" value="failed" on.change={@has_happened = true}/>
      </Choices>
    }
    <UsageFields asks_how_often={@asks_how_often}/>
    <button class="primary">"Send report"</button>
  </form>
}

pub view Choices(children: view(), ...fieldset) {
  <fieldset class="choices" ...>children()</fieldset>
}

// A radio button that's easy to hit with a thumb.
pub view Choice(label: Str, ...input) {
  <label class="choice"><input type="radio" .../>{label}</label>
}

pub view UsageFields(asks_how_often: Bool) {
  if asks_how_often {
    <Field
      label="Times it happened"
      name="failures"
      inputmode="numeric"
      autocomplete="off"
      required
    />
  }
  <Field
    label="Hours of use"
    hint="A fair estimate will do. Leave out time when it was off."
    name="hours"
    inputmode="numeric"
    autocomplete="off"
    required
  />
  <div>
    <label>"Note (optional)" <textarea name="note" rows="2"></textarea></label>
    <small class="muted">"Other testers won't see your name or your note."</small>
  </div>
}

pub fn read_usage(outcome: Outcome?, failures: Times?, hours: Hours) -> Usage {
  if outcome != :quiet and failures is none {
    fail calls.invalid("Say how many times it happened.")
  }

  Usage { hours, failures: failures else 0 }
}

// Asks about the two answers that would cost most if they were slips. `build` is the fix's, if the
// report is on that.
pub fn is_sure(usage: Usage, build: Text?) -> Bool {
  if usage.failures > 0 and build is some(name) {
    return await dialog.confirm(
      "Did it happen on {name}?",
      detail: "You're reporting {words.usage(usage)}. One recurrence reopens the fix, and it can't be taken back.",
      accept: "Yes, report it",
      is_destructive: true,
    )
  }

  await is_sure_of_numbers(usage)
}

// If the two numbers are swapped, a few quiet minutes would seem to prove a fix.
pub fn is_sure_of_numbers(usage: Usage) -> Bool {
  usage.failures <= usage.hours
    or await dialog.confirm(
      "Is it really {words.usage(usage)}?",
      detail: "That's more than once an hour.",
      accept: "Yes, report it",
    )
}

fn heading(question: Question) -> Str {
  if question.is_affected { "Has it happened again?" } else { "Does this happen to you?" }
}

fn period(question: Question, build: Text?) -> Text {
  since =
    question.since else return "Think back as far as you can. A fix will be measured against this."
  on_build: Text = if build is some(name) {
    " on {name}"
  } else if question.basis.fix_number > 0 {
    " on an old build"
  } else {
    ""
  }

  if not question.is_affected {
    return "If it has happened{on_build}, say so. Count only your use since {locale.date_time(since)}."
  }

  "Count only your use{on_build} since {locale.date_time(since)}."
}
