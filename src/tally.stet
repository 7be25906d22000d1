// Sorts each tester's reports into those from before a fix and those that count toward it.
import ../share/usage { Usage }

// What the arithmetic needs of a report.
pub data Entry { tester_id: Text, fix_number: Int, usage: Usage, since: Moment?, at: Moment }

pub data Total { hours: Size = 0, failures: Size = 0 }

fn Total.plus(self, usage: Usage) -> Total {
  Total { hours: @hours + usage.hours, failures: @failures + usage.failures }
}

// One tester's totals on each side of a fix.
pub data Tally { earlier: Total = Total {}, since_fix: Total = Total {} }

// Gives a tally for each tester, by id. Reports on later fixes are left out.
pub fn by_tester(entries: [Entry], fix_number: Int) -> Map<Text, Tally> {
  claim every id: Text {
    is_tally_of(result.get(id) else Tally {}, entries, id, fix_number)
  }

  var tallies = Map<Text, Tally>()
  for done, entry in entries {
    invariant every id: Text {
      is_tally_of(tallies.get(id) else Tally {}, entries[..done], id, fix_number)
    }

    if entry.fix_number > fix_number { continue }
    var tally = tallies.get(entry.tester_id) else Tally {}
    if entry.fix_number < fix_number {
      tally.earlier = tally.earlier.plus(entry.usage)
    } else {
      tally.since_fix = tally.since_fix.plus(entry.usage)
    }

    tallies[entry.tester_id] = tally
  }

  tallies
}

spec fn is_tally_of(tally: Tally, entries: [Entry], id: Str, fix: Int) -> Bool {
  tally.earlier.hours == entries.sum(it => if it.tester_id == id and it.fix_number < fix {
    it.usage.hours
  } else {
    0
  })
    and tally.earlier.failures == entries.sum(it => if it.tester_id == id and it.fix_number < fix {
      it.usage.failures
    } else {
      0
    })
    and tally.since_fix.hours == entries.sum(it => if it.tester_id == id and it.fix_number == fix {
      it.usage.hours
    } else {
      0
    })
    and tally.since_fix.failures
      == entries.sum(it => if it.tester_id == id and it.fix_number == fix {
        it.usage.failures
      } else {
        0
      })
}
