// Where an engineer announces a fix.
import calls
import icons { Icon }
import widgets/dialog
import widgets/toasts
import ../../src/fixes { Stage }
import ./layout { Field }

pub view AnnounceButton(glitch_id: Text, fix_count: Int) {
  live decision = calls.deciding_on(Stage { glitch_id, fix_count })
  var is_open = false

  <button class="primary" on.click={@is_open = true}>
    <Icon name={icons.megaphone}/>
    if fix_count == 0 { "Announce a fix" } else { "Announce a new fix" }
  </button>
  if @is_open {
    <dialog.Dialog aria-label="New fix" on.close={@is_open = false}>
      <form
        on.submit={
          await Server.fixes.announce(@decision.seen, form)
          @is_open = false
          toasts.show("The fix is announced.", kind: :success)
        }
      >
        <h2>"New fix"</h2>
        <p class="muted">
          "Announce it once testers can install it. The count starts from zero, and the reports so far are closed and become their earlier rates. This can't be undone."
        </p>
        <Field label="Build" name="build" placeholder="24.3 beta 2" autocomplete="off" autofocus/>
        <div><label>"What changed" <textarea name="summary" rows="3"></textarea></label></div>
        <footer>
          <button type="button" on.click={@is_open = false}>"Cancel"</button>
          <button class="primary">"Announce"</button>
        </footer>
      </form>
    </dialog.Dialog>
  }
}
