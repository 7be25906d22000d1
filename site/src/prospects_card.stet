// For engineers: whose reply would add the most evidence, and who has yet to install the fix.
import avatar { Avatar }
import ../../share/verdict { Verdict }
import ../../src/asks
import ../../src/testers { Asking, Outlook, Standing }
import ./short_list { ShowAllButton, first_rows }
import ./tester_name { Email }
import ./words

const shown_at_first = 5

pub view ProspectsCard(glitch_id: Text, standings: List<Standing>, forecast: Verdict) {
  live ranked = standings
    .filter_map(it => it.outlook.map(outlook => (copy it, copy outlook)))
    .sorted_by(((_, outlook)) => outlook.place)
  live rows = first_rows(@ranked.size, shown_at_first)

  <aside class="card stack prospects">
    <hgroup>
      <h2>"Whose reply would add the most"</h2>
      <p>"By each tester's rate, and the hours that they've probably not reported."</p>
    </hgroup>
    if @ranked.is_empty() {
      <p class="empty">
        if standings.any(it => it.to_install is not none) {
          "Nobody who could reply is running this fix."
        } else {
          "None of the affected testers can reply any more."
        }
      </p>
    } else {
      <ol class="list">
        for i, (standing, outlook) in @ranked if i < @rows.shown key standing.id {
          <ProspectRow glitch_id={glitch_id} standing={standing} outlook={outlook}/>
        }
      </ol>
      <ShowAllButton rows={@rows}>"Show all {@ranked.size} testers"</ShowAllButton>
      <p class="muted forecast">
        "If everyone here replied now, all quiet, that would make about {forecast.expected.with_commas()}, "
        if forecast.status is :confirmed {
          "which is enough."
        } else {
          "so it needs more time too."
        }
      </p>
    }
    <NotRunningList glitch_id={glitch_id} standings={standings}/>
  </aside>
}

view NotRunningList(glitch_id: Text, standings: List<Standing>) {
  live waiting = standings
    .filter_map(it => it.to_install.map(asking => (copy it, copy asking)))
    .sorted_by(((standing, _)) => -standing.tally.earlier.rate().per_hour())
  live rows = first_rows(@waiting.size, shown_at_first)

  if not @waiting.is_empty() {
    <hgroup>
      <h2>"Not running the fix"</h2>
      <p>"The highest rate comes first."</p>
    </hgroup>
    <ol class="list not-running">
      for i, (standing, asking) in @waiting if i < @rows.shown key standing.id {
        <li tabindex="-1">
          <Avatar name={standing.name} aria-hidden="true"/>
          <div>
            <span class="typed">{standing.name}</span>
            <Email email={standing.email}/>
            <small class="rate">"Had it {words.rate(standing.tally.earlier.rate())}"</small>
          </div>
          <AskButton
            glitch_id={glitch_id}
            standing={standing}
            asking={asking}
            purpose=" to install"
          />
        </li>
      }
    </ol>
    <ShowAllButton rows={@rows}>"Show all {@waiting.size} who aren't running it"</ShowAllButton>
  }
}

view ProspectRow(glitch_id: Text, standing: Standing, outlook: Outlook) {
  <li tabindex="-1">
    <Avatar name={standing.name} aria-hidden="true"/>
    <div>
      <span class="prospect">{standing.name}</span>
      <Email email={standing.email}/>
      <small class="gain">
        if outlook.likely_hours == 0 {
          "No new hours to report yet"
        } else {
          <strong>"+{outlook.would_add.with_commas()}"</strong>
          " from about {words.hours(outlook.likely_hours)}"
        }
      </small>
    </div>
    <AskButton glitch_id={glitch_id} standing={standing} asking={outlook.asking}/>
  </li>
}

view AskButton(glitch_id: Text, standing: Standing, asking: Asking, purpose: Str = "") {
  if asking.may_be_asked {
    <button
      class="small"
      aria-label="Ask {tester_name.spoken(standing.name, standing.email)}{purpose}"
      on.click={await Server.asks.send(glitch_id, standing.id)}
    >
      "Ask{purpose}"
    </button>
  } else {
    <span class="badge">"Asked"</span>
  }
}
