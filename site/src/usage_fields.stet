// The fields of a report, and how they're read.
import calls
import ../../share/usage { Hours, Usage }
import ./layout { Field }

// Only the report that comes with a change of build can be `skipped`.
pub type Outcome = quiet | failed | skipped
pub type Times = Int where 1 <= it <= 1_000, "Enter how many times, from 1 to 1,000."

pub view UsageFields(asks_how_often: Bool) {
  if asks_how_often {
    <Field
      label="Times it happened"
      name="failures"
      inputmode="numeric"
      autocomplete="off"
      required
    />
  }
  <Field
    label="Hours of use"
    hint="A fair estimate will do. Leave out time when it was off."
    name="hours"
    inputmode="numeric"
    autocomplete="off"
    required
  />
  <div>
    <label>"Note (optional)" <textarea name="note" rows="2"></textarea></label>
    <small class="muted">"Other testers won't see your name or your note."</small>
  </div>
}

pub fn read_usage(outcome: Outcome?, failures: Times?, hours: Hours) -> Usage {
  if outcome != :quiet and failures is none {
    fail calls.invalid("Say how many times it happened.")
  }

  Usage { hours, failures: failures else 0 }
}
