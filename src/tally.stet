// Sorts each tester's reports into those from before a fix, those that count toward it, and those
// from since then on an old build.
import ../share/totals { Tally, Total }
import ../share/usage { Usage }

// What the arithmetic needs of a report.
pub data Entry {
  tester_id: Text,
  fix_number: Int,
  usage: Usage,
  since: Moment?,
  at: Moment,
  is_on_old_build: Bool = false,
  sent_later: Moment? = none,
}

pub fn Entry.sent_at(self) -> Moment { @sent_later else @at }

pub fn Entry.is_reply_to(self, fix_number: Int) -> Bool {
  @fix_number == fix_number and not @is_on_old_build
}

// Gives a tally for each tester, by id. Reports on later fixes are left out.
pub fn by_tester(entries: [Entry], fix_number: Int) -> Map<Text, Tally> {
  claim every id: Text {
    is_tally_of(result.get(id) else Tally {}, entries, id, fix_number)
  }

  claim every id, tally in result { has_sources(tally, entries, id, fix_number) }

  var tallies = Map<Text, Tally>()
  for done, entry in entries {
    invariant every id: Text {
      is_tally_of(tallies.get(id) else Tally {}, entries[..done], id, fix_number)
    }

    invariant every id, tally in tallies { has_sources(tally, entries, id, fix_number) }

    if entry.fix_number > fix_number { continue }
    var tally = tallies.get(entry.tester_id) else Tally {}
    if entry.fix_number < fix_number {
      tally.earlier = tally.earlier.plus(entry.usage)
    } else if entry.is_on_old_build {
      tally.old_build = tally.old_build.plus(entry.usage)
    } else {
      tally.on_fix = tally.on_fix.plus(entry.usage)
    }

    tallies[entry.tester_id] = tally
  }

  tallies
}

spec fn is_tally_of(tally: Tally, entries: [Entry], id: Str, fix_number: Int) -> Bool {
  earlier = entries.filter(it => it.tester_id == id and it.fix_number < fix_number)
  on_fix = entries.filter(
    it => it.tester_id == id and it.fix_number == fix_number and not it.is_on_old_build
  )
  old_build =
    entries.filter(it => it.tester_id == id and it.fix_number == fix_number and it.is_on_old_build)
  is_total_of(tally.earlier, earlier)
    and is_total_of(tally.on_fix, on_fix)
    and is_total_of(tally.old_build, old_build)
}

spec fn is_total_of(total: Total, entries: [Entry]) -> Bool {
  total.hours == entries.sum(it => it.usage.hours)
    and total.failures == entries.sum(it => it.usage.failures)
}

// This follows from `is_tally_of`, but stating it saves the verdict's proof a long search.
spec fn has_sources(tally: Tally, entries: [Entry], id: Str, fix_number: Int) -> Bool {
  (tally.on_fix.hours == 0 or entries.any(it => it.tester_id == id and it.is_reply_to(fix_number)))
    and (tally.earlier.failures == 0
      or entries.any(
        it => it.tester_id == id and it.fix_number < fix_number and it.usage.failures > 0
      ))
}
