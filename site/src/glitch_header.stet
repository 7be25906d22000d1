// A glitch's title and symptoms, with the buttons that engineers have for it.
import calls
import icons { Icon }
import router
import widgets/dialog
import widgets/menus
import ../../src/account { Profile }
import ../../src/glitches { DescribedGlitch }
import ./area_icon { AreaIcon }
import ./glitch_forms { EditGlitchDialog }

pub view GlitchHeader(glitch: DescribedGlitch, me: Profile, is_unused: Bool, children: view()) {
  live description = glitch.description

  <header class="glitch-header">
    <hgroup>
      <p class="eyebrow"><AreaIcon area={@description.area}/>{@description.area.label}</p>
      <h1 class="typed">{@description.title}</h1>
      if not @description.symptoms.is_blank() { <p class="typed">{@description.symptoms}</p> }
    </hgroup>
    <div class="row">
      children()
      if me.may.has(:manage_glitches) { <GlitchMenu glitch={glitch} may_delete={is_unused}/> }
    </div>
  </header>
}

view GlitchMenu(glitch: DescribedGlitch, may_delete: Bool) {
  live decision = calls.deciding_on(glitch)
  var is_editing = false

  action delete() {
    skip if running

    if await dialog.confirm("Delete this glitch?", accept: "Delete it", is_destructive: true) {
      await Server.glitches.delete(@decision.seen)
      router.push("/")
    }
  }

  <menus.Menu class="icon" aria-label="More">
    view label() { <Icon name={icons.ellipsis}/> }
    <menus.MenuItem on.click={@is_editing = true}>"Edit"</menus.MenuItem>
    if may_delete {
      <menus.MenuItem on.click={delete()}>"Delete"</menus.MenuItem>
    }
  </menus.Menu>
  if @is_editing {
    <EditGlitchDialog glitch={glitch} on.close={@is_editing = false}/>
  }
}
