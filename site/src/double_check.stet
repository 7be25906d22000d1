// The questions that a tester is asked before a report is sent.
import widgets/dialog
import ../../share/usage { Usage }
import ./words

// Asks about the two answers that would cost most if they were slips. `build` is the fix's, if the
// report is on that.
pub fn is_sure(usage: Usage, build: Text?) -> Bool {
  if usage.failures > 0 and build is some(name) {
    return await dialog.confirm(
      "Did it happen on {name}?",
      detail: "You're reporting {words.usage(usage)}. One recurrence reopens the fix, and it can't be taken back.",
      accept: "Yes, report it",
      is_destructive: true,
    )
  }

  await is_sure_of_numbers(usage)
}

// If the two numbers are swapped, a few quiet minutes would seem to prove a fix.
pub fn is_sure_of_numbers(usage: Usage) -> Bool {
  usage.failures <= usage.hours
    or await dialog.confirm(
      "Is it really {words.usage(usage)}?",
      detail: "That's more than once an hour.",
      accept: "Yes, report it",
    )
}
