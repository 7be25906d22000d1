// Everything about one glitch.
import ../../src/account
import ../../src/fixes
import ../../src/glitches
import ./fix_form { AnnounceButton }
import ./glitch_header { GlitchHeader }
import ./layout { Shell }

view GlitchScreen(id: Text) at "/glitches/{id}" in Shell {
  live me = await Server.account.me()
  live glitch = await Server.glitches.one(id)
  live announced = await Server.fixes.list(id)

  <title>{@glitch.description.title}</title>
  <GlitchHeader glitch={@glitch} me={@me}>
    if @me.may.has(:announce_fix) {
      <AnnounceButton glitch_id={id} fix_count={@announced.size}/>
    }
  </GlitchHeader>
  for fix in @announced { <p class="fix-build">{fix.build}</p> }
}
