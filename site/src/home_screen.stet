// The first screen, which lists every glitch.
import icons { Icon }
import ../../src/account
import ../../src/glitches
import ./glitch_forms { NewGlitchDialog }
import ./layout { Shell }

view HomeScreen() at "/" in Shell {
  live me = await Server.account.me()
  live listed = await Server.glitches.list()
  var is_adding = false

  <header>
    <hgroup>
      <h1>"Glitches"</h1>
      <p>"A fix is believed only after enough trouble-free use."</p>
    </hgroup>
    if @me.may.has(:manage_glitches) {
      <button class="primary" on.click={@is_adding = true}>
        <Icon name={icons.plus}/>
        "Add a glitch"
      </button>
    }
  </header>
  if @listed.is_empty() {
    <div class="empty">
      <Icon name={icons.moon_star}/>
      <h2>"No glitches yet"</h2>
      <p>"When an engineer adds one, testers can say how often it happens to them."</p>
    </div>
  } else {
    <ul class="list">
      for glitch in @listed {
        <li><a class="glitch-title" href="/glitches/{glitch.id}">{glitch.title}</a></li>
      }
    </ul>
  }
  if @is_adding { <NewGlitchDialog on.close={@is_adding = false}/> }
}
