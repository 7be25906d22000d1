// Everything about one glitch.
import ../../src/account
import ../../src/glitches
import ./glitch_header { GlitchHeader }
import ./layout { Shell }

view GlitchScreen(id: Text) at "/glitches/{id}" in Shell {
  live me = await Server.account.me()
  live glitch = await Server.glitches.one(id)

  <title>{@glitch.description.title}</title>
  <GlitchHeader glitch={@glitch} me={@me}/>
}
