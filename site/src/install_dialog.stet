// Where a tester corrects when they installed the fix that they're running.
import locale
import widgets/dialog
import widgets/toasts
import ../../share/ago { Count }
import ../../src/builds
import ../../src/reports { Question }
import ./when_fields { When, WhenFields }

// What a tester was shown when they began to correct it.
pub data Install { build: Text, question: Question }

pub view InstallDialog(glitch_id: Text, install: Install, on.close) {
  fn send(when: When, count: Count?) {
    ago = when_fields.read_ago(when, count)
    await Server.builds.correct_install(glitch_id, install.question.basis, ago)
    toasts.show("The time of your install is corrected.", kind: :success)
  }

  <dialog.Dialog aria-label="Correct your install" on.close={on.close()}>
    <form
      key={install.question.basis}
      on.submit={
        await send(form)
        await on.close()
      }
    >
      <hgroup>
        <h2 class="typed">"When did you install {install.build}?"</h2>
        if install.question.running_since is some(since) {
          <p>"You said {locale.date_time(since)}."</p>
        }
      </hgroup>
      <WhenFields/>
      if install.question.install_bounds is some(bounds) {
        <p class="muted bounds">
          "It can't be before {locale.date_time(bounds.earliest.at)}"
          if bounds.latest is some(latest) {
            ", or after {locale.date_time(latest)}, when your reports on it begin. "
            if install.question.has_recurred {
              "One of those is a recurrence, which can't be withdrawn, so earlier hours can't be counted"
            } else {
              "Those stay as they are, so to count earlier hours, withdraw them and report again"
            }
          }
          "."
        </p>
      }
      <footer>
        <button type="button" on.click={on.close()}>"Cancel"</button>
        <button class="primary">"Save the time"</button>
      </footer>
    </form>
  </dialog.Dialog>
}
