// Where a tester says when they installed a fix or went back, and how it went until then.
import calls
import locale
import widgets/toasts
import ../../share/ago { Count }
import ../../share/usage { Hours }
import ../../src/builds
import ../../src/reports { Answer, Question }
import ../../src/state { Note }
import ./choices { Choice, Choices }
import ./double_check
import ./usage_fields { Outcome, Times, UsageFields }
import ./when_fields { When, WhenFields }

// `build` is the latest fix's. `children` are any other buttons.
pub view BuildForm(
  glitch_id: Text,
  question: Question,
  build: Text,
  on.saved,
  children: view(),
  ...form,
) {
  var chosen_outcome = Outcome.skipped
  live is_installing = question.running_since is none
  live left_build: Text = if @is_installing { "the old build" } else { build }

  // Returns whether the change was saved.
  fn send(
    when: When,
    count: Count?,
    outcome: Outcome?,
    failures: Times?,
    hours: Hours?,
    note: Note?,
  ) -> Bool {
    (basis, is_running, ago) =
      (copy question.basis, @is_installing, when_fields.read_ago(when, count))
    var answer: Answer? = none
    if outcome is some(:quiet | :failed) {
      used = hours else fail calls.invalid("Say how many hours you used it for.", field: "hours")
      usage = usage_fields.read_usage(outcome, failures, used)
      if not await double_check.is_sure(usage, if is_running { none } else { build }) {
        return false
      }

      answer = Answer { usage, note: note else "" }
    }

    await Server.builds.change(glitch_id, basis, is_running, ago, answer)
    toasts.show(
      if is_running { "You're now on {build}." } else { "You're now on an old build." },
      kind: :success,
    )
    true
  }

  // allow(unchecked-edit): It starts blank, and the server refuses it if its basis is out of date.
  <form
    aria-label="Your change of build"
    key={question.basis}
    on.submit={if await send(form) { await on.saved() }}
    ...
  >
    <hgroup>
      <h2 class="typed">
        if @is_installing { "When did you install {build}?" } else { "When did you go back?" }
      </h2>
      if question.since is some(earliest) {
        <p>"It can't be before {locale.date_time(earliest)}."</p>
      }
    </hgroup>
    <WhenFields/>
    <hgroup>
      <h3 class="typed">"Until then, did it happen on {@left_build}?"</h3>
      <p>"This is optional, but time that you leave unreported now can't be reported later."</p>
    </hgroup>
    <Choices name="outcome" aria-label="Did it happen until then?">
      if question.is_affected {
        <Choice
          label="No, it didn't"
          name="outcome"
          value="quiet"
          on.change={@chosen_outcome = :quiet}
        />
      }
      <Choice
        label="Yes, it did"
        name="outcome"
        value="failed"
        on.change={@chosen_outcome = :failed}
      />
      <Choice
        label="Skip this"
        name="outcome"
        value="skipped"
        on.change={@chosen_outcome = :skipped}
      />
    </Choices>
    if @chosen_outcome is not :skipped {
      <UsageFields asks_how_often={@chosen_outcome is :failed}/>
    }
    <footer>
      children()
      <button class="primary">
        if @is_installing { "Save my install" } else { "Save my change" }
      </button>
    </footer>
  </form>
}
