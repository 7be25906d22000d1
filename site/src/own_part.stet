// What a tester is told about their own part in the evidence.
import icons { Icon }
import ../../src/testers { Outlook, Standing }
import ./words

pub view OwnPart(standing: Standing) {
  live rate = standing.tally.earlier.rate()

  <aside class="card stack own-part">
    <h2><Icon name={icons.sparkles}/>{heading(standing.outlook)}</h2>
    <p>
      if @rate.is_as_reported() {
        "The rate that you reported is {words.rate(@rate)}. "
      } else {
        "You reported {words.failures(@rate.failures)} in {words.hours(@rate.reported_hours)}. "
        "{words.rate_rule()} So yours counts as {words.rate(@rate)}. "
      }
      if standing.tally.on_fix.hours > 0 {
        "You've added {standing.evidence.with_commas()} to the evidence, with {words.hours(standing.tally.on_fix.hours)}. "
      }
      if standing.outlook?.hours_to_confirm is some(needed) {
        "About {words.hours(needed)} more without trouble would confirm it."
      }
    </p>
  </aside>
}

pub view SetAsideNotice(reason: Str) {
  <aside class="card stack own-part">
    <h2><Icon name={icons.info}/>"Your part"</h2>
    <p class="typed">
      "An engineer has set your hours aside (“{reason}”). If it happens again, that still counts."
    </p>
  </aside>
}

fn heading(outlook: Outlook?) -> Str {
  if outlook?.place == 1 { "Your reply would add the most" } else { "Your part" }
}
