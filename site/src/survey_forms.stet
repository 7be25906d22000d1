// Asks a tester which build they're on, and gives them the form that goes with it.
import locale
import widgets/dialog
import ../../src/reports { Question }
import ./build_form { BuildForm }
import ./choices { Choice, Choices }
import ./install_dialog { Install }
import ./report_form { ReportForm }

// `build` is the latest fix's, if there is one. Give this view the fix's number as its key, so that
// an answer that was typed before a fix can't be sent after it.
pub view SurveyForms(glitch_id: Text, question: Question, build: Text?, on.correct: Install) {
  var begun_on: Question? = none
  var has_installed: Bool? = none
  var is_going_back = false

  // If their build changes elsewhere, what they've begun stays as it was, and the server refuses
  // it. Following the change would file it under the wrong build.
  live is_outdated = @begun_on is some(begun) and begun.basis != question.basis
  live asked = if @is_outdated { @begun_on else question } else { question }

  fn start_again() {
    @begun_on = none
    @has_installed = none
    @is_going_back = false
  }

  <div class="stack" on.input={if @begun_on is none { @begun_on = question }}>
    if build is some(name) and @asked.running_since is none {
      <div class="card stack">
        <hgroup>
          <h2 class="typed">"Have you installed {name}?"</h2>
          <p>"Only your use of it can show whether it works."</p>
        </hgroup>
        <Choices aria-label="Have you installed it?">
          <Choice
            label="Yes, I have"
            name="installed"
            checked={@has_installed == true}
            on.change={@has_installed = true}
          />
          <Choice
            label="No, I'm on an old build"
            name="installed"
            checked={@has_installed == false}
            on.change={@has_installed = false}
          />
        </Choices>
      </div>
      if @has_installed == true {
        <BuildForm
          class="card"
          glitch_id={glitch_id}
          question={@asked}
          build={name}
          on.saved={start_again()}
        />
      } else if @has_installed == false {
        <ReportForm glitch_id={glitch_id} question={@asked} build={none} on.saved={start_again()}/>
      }
    } else {
      <ReportForm
        key={@asked.basis}
        glitch_id={glitch_id}
        question={@asked}
        build={build}
        on.saved={start_again()}
      />
    }
    if @is_outdated {
      <div class="alert warning outdated" role="alert">
        <p>"Your build has changed since you began this, so it can't be saved."</p>
        <button on.click={start_again()}>"Start again"</button>
      </div>
    }
    if build is some(name) and @asked.running_since is some(since) {
      <div class="card stack">
        <p class="typed running">"You've been running {name} since {locale.date_time(since)}."</p>
        <button on.click={on.correct(Install { build: name, question: @asked })}>
          "Correct this time"
        </button>
        <button on.click={@is_going_back = true}>"I've gone back to an old build"</button>
      </div>
      if @is_going_back {
        <dialog.Dialog aria-label="Going back" on.close={@is_going_back = false}>
          <BuildForm glitch_id={glitch_id} question={@asked} build={name} on.saved={start_again()}>
            <button type="button" on.click={@is_going_back = false}>"Cancel"</button>
          </BuildForm>
        </dialog.Dialog>
      }
    }
  </div>
}
