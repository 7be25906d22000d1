// The fields in which a tester says how long ago they changed build, and how they're read.
import calls
import ../../share/ago { Ago, Count }
import ./choices { Choice, Choices }
import ./layout { Field }

pub type When = now | hours | days

pub view WhenFields() {
  var chosen_time = When.now

  <Choices name="when" aria-label="When">
    <Choice label="Just now" name="when" value="now" required on.change={@chosen_time = :now}/>
    <Choice label="Hours ago" name="when" value="hours" on.change={@chosen_time = :hours}/>
    <Choice label="Days ago" name="when" value="days" on.change={@chosen_time = :days}/>
  </Choices>
  if @chosen_time is not :now {
    <Field
      label="How many {@chosen_time.name} ago"
      name="count"
      inputmode="numeric"
      autocomplete="off"
      required
    />
  }
}

pub fn read_ago(when: When, count: Count?) -> Ago {
  if when is :now { return Ago { count: 0, unit: :hour } }
  given = count else fail calls.invalid("Say how many {when.name} ago.", field: "count")
  Ago { count: given, unit: if when is :days { :day } else { :hour } }
}
