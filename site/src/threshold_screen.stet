// Explains how a fix is confirmed, and lets a lead change the threshold.
import editing { Draft }
import locale
import widgets/toasts
import ../../share/totals { least_rate_hours }
import ../../share/verdict { Threshold }
import ../../src/account
import ../../src/overview { ListedGlitch }
import ../../src/threshold
import ./layout { Field, Shell }
import ./words

view ThresholdScreen() at "/threshold" in Shell {
  live me = await Server.account.me()
  live setting = await Server.threshold.setting()
  live glitches = await Server.overview.list()

  <title>"Threshold"</title>
  <hgroup>
    <h1>"When do we believe a fix?"</h1>
    <p>"Quiet only means something once the glitch has had enough chances to strike."</p>
  </hgroup>
  <div class="columns">
    <div class="wide"><Method threshold={@setting.threshold}/></div>
    <div class="card stack">
      <h2>"The team's threshold"</h2>
      <p class="threshold">
        <strong>{words.threshold(@setting.threshold)}</strong>" expected failures"
      </p>
      if @me.may.has(:change_threshold) {
        <ThresholdForm threshold={@setting.threshold} glitches={@glitches}/>
      } else {
        <p class="muted">"Only a lead can change it."</p>
      }
      if not @setting.changes.is_empty() {
        <ul class="list changes">
          for change in @setting.changes {
            <li>
              <small>
                "{change.lead} set it to {words.threshold(change.threshold)} on {locale.moment_date(change.at)}"
              </small>
            </li>
          }
        </ul>
      }
    </div>
  </div>
}

view Method(threshold: Threshold) {
  <ol class="method">
    <li>
      <h2>"Each tester has their own rate"</h2>
      <p>
        "It's all their failures over all their hours before the fix. Four failures in 200 hours is once every 50. "
        "A rate is taken over at least {least_rate_hours} hours, so one failure in 1 hour counts as once every {least_rate_hours}."
      </p>
    </li>
    <li>
      <h2>"Quiet hours become expected failures"</h2>
      <p>
        "If that tester then has 100 quiet hours on the fix, we'd have expected 2 failures. We add this up for everyone. Use from before the fix never counts."
      </p>
    </li>
    <li>
      <h2>"At {words.threshold(threshold)}, with none seen, the fix is confirmed"</h2>
      <p>
        "The chance that a useless fix stays quiet for that long is "
        <strong class="luck">{words.luck(threshold)}</strong>
        ", if the earlier rates are right and failures come at random."
      </p>
    </li>
    <li>
      <h2>"One recurrence reopens it"</h2>
      <p>
        "That holds at any time, even after it was confirmed. The next fix starts again from zero."
      </p>
    </li>
  </ol>
}

view ThresholdForm(threshold: Threshold, glitches: List<ListedGlitch>) {
  var draft = Draft.of(threshold)

  <form
    edits={edit @draft}
    key="threshold"
    on.submit={
      await Server.threshold.change(form)
      toasts.show("The threshold is saved.", kind: :success)
    }
  >
    <Field
      label="New threshold"
      hint="It applies to every fix at once."
      value={edit @draft}
      inputmode="decimal"
    />
    if @draft.value() is some(typed) and typed != threshold {
      <Preview threshold={typed} glitches={glitches}/>
    }
    <button class="primary">"Save"</button>
  </form>
}

view Preview(threshold: Threshold, glitches: List<ListedGlitch>) {
  live gained =
    glitches.filter(it => it.verdict.status is :watching and it.verdict.expected >= threshold)
  live lost =
    glitches.filter(it => it.verdict.status is :confirmed and it.verdict.expected < threshold)

  <div class="preview" role="status">
    <p>"A useless fix's chance of passing would be {words.luck(threshold)}."</p>
    for glitch in @gained {
      <p class="success typed">"“{glitch.title}” would be confirmed."</p>
    }
    for glitch in @lost {
      <p class="warning typed">"“{glitch.title}” would go back to being watched."</p>
    }
  </div>
}
