// Where an engineer leaves a doubtful tester's hours out of the evidence, or puts them back.
import widgets/dialog
import ../../src/set_aside
import ./layout { Field }
import ./tester_name { Email }

pub view SetAsideButton(
  glitch_id: Text,
  tester_id: Text,
  name: Text,
  email: Text?,
  is_set_aside: Bool,
) {
  live who = tester_name.spoken(name, email)
  var is_open = false

  if is_set_aside {
    <button
      class="ghost small"
      aria-label="Count {@who} again"
      on.click={await Server.set_aside.undo(glitch_id, tester_id)}
    >
      "Count again"
    </button>
  } else {
    <button class="ghost small" aria-label="Set {@who} aside" on.click={@is_open = true}>
      "Set aside"
    </button>
  }
  if @is_open {
    <dialog.Dialog aria-label="Set hours aside" on.close={@is_open = false}>
      <form
        on.submit={
          await Server.set_aside.add(glitch_id, tester_id, form)
          @is_open = false
        }
      >
        <h2>"Set aside this tester's hours?"</h2>
        <p><strong class="typed">{name}</strong><Email email={email}/></p>
        <p class="muted">
          "Their quiet hours will stop counting for this glitch. A recurrence that they report always counts."
        </p>
        <Field
          label="Why"
          hint="They'll see this."
          name="reason"
          placeholder="Now uses a different laptop"
          autofocus
        />
        <footer>
          <button type="button" on.click={@is_open = false}>"Cancel"</button>
          <button class="primary">"Set aside"</button>
        </footer>
      </form>
    </dialog.Dialog>
  }
}
