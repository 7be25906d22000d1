// The first screen: the replies and installs that a tester owes, and where every glitch stands.
import icons { Icon }
import ../../share/verdict { Status }
import ../../src/account
import ../../src/overview { ListedGlitch }
import ./glitch_forms { NewGlitchDialog }
import ./glitch_table { GlitchTable }
import ./layout { Shell }
import ./meter { Meter }
import ./words

view HomeScreen() at "/" in Shell {
  live me = await Server.account.me()
  live listed = await Server.overview.list()
  live due = @listed
    .filter(it => it.my_outlook is not none)
    .sorted_by(it => -(it.my_outlook?.would_add.units else 0))
  live to_install = @listed.filter(it => it.my_install is not none)
  var is_adding = false

  <header>
    <hgroup>
      <h1>"Glitches"</h1>
      <p>"A fix is believed only after enough trouble-free use."</p>
    </hgroup>
    if @me.may.has(:manage_glitches) {
      <button class="primary" on.click={@is_adding = true}>
        <Icon name={icons.plus}/>
        "Add a glitch"
      </button>
    }
  </header>
  if not @due.is_empty() {
    <div class="stack">
      <h2>"Waiting for your reply"</h2>
      <ul class="due">
        for glitch in @due { <DueCard glitch={glitch}/> }
      </ul>
    </div>
  }
  if not @to_install.is_empty() {
    <div class="stack">
      <h2>"Fixes to install"</h2>
      <ul class="due to-install">
        for glitch in @to_install { <InstallCard glitch={glitch}/> }
      </ul>
    </div>
  }
  if @listed.is_empty() {
    <div class="empty">
      <Icon name={icons.moon_star}/>
      <h2>"No glitches yet"</h2>
      <p>"When an engineer adds one, testers can say how often it happens to them."</p>
    </div>
  } else {
    <dl class="counts">
      for status in Status.all {
        <div class="is-{status.name}">
          <dt>{status.label}</dt>
          <dd>"{@listed.count(it => it.verdict.status == status)}"</dd>
        </div>
      }
    </dl>
    <div class="stack">
      <GlitchTable glitches={@listed} names_testers={not @me.may.has(:enter_hours)}/>
    </div>
  }
  if @is_adding { <NewGlitchDialog on.close={@is_adding = false}/> }
}

view DueCard(glitch: ListedGlitch) {
  outlook = glitch.my_outlook else return

  <li class="card">
    <div class="about">
      <div class="row">
        <h3 class="typed">{glitch.title}</h3>
        if outlook.asking.asked_by is some(engineer) {
          <span class="badge warning asked">"{engineer} asked you"</span>
        }
        if outlook.place == 1 {
          <span class="badge primary">"Yours would add the most"</span>
        }
      </div>
      <p class="muted worth">
        if outlook.likely_hours == 0 {
          "The fix is in {glitch.build else ""}. Use it for a while, and then tell us how it went."
        } else {
          "About {words.hours(outlook.likely_hours)} of quiet use would add {outlook.would_add.with_commas()} to the {glitch.verdict.expected.with_commas()} so far."
        }
      </p>
    </div>
    <Meter verdict={glitch.verdict}/>
    <a class="button primary" href="/glitches/{glitch.id}" aria-label="Reply about {glitch.title}">
      "Reply"
    </a>
  </li>
}

view InstallCard(glitch: ListedGlitch) {
  <li class="card">
    <div class="about">
      <div class="row">
        <h3 class="typed">{glitch.title}</h3>
        if glitch.my_install?.asked_by is some(engineer) {
          <span class="badge warning asked">"{engineer} asked you"</span>
        }
      </div>
      <p class="muted typed">
        "The fix is in {glitch.build else ""}. Please install it, and then say so."
      </p>
    </div>
    <a
      class="button primary"
      href="/glitches/{glitch.id}"
      aria-label="Say if you've installed the fix for {glitch.title}"
    >
      "Say if you've installed it"
    </a>
  </li>
}
