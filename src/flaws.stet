// Looks for signs that the charges file is wrong. They may be innocent, so they're only warned of.
import ./bill { Bill }
import ./ledger { Day, Split }
import ./rate { DayCount }

// Returns how many of the bill's last days have no charge at all, not even one of 0.00.
pub fn missing_days(bill: Bill, days: DayCount) -> Size {
  require days <= bill.last_day - bill.first_day + 1
  claim result
    == range_list(bill.last_day - days + 1, bill.last_day + 1).count(day => is_missing(day, bill))

  first = bill.last_day - days + 1
  var missing = 0
  for day in first..bill.last_day + 1 {
    invariant missing == range_list(first, day).count(seen => is_missing(seen, bill))

    if bill.count_before(day) == bill.count_before(day + 1) { missing += 1 }
  }

  missing
}

spec fn is_missing(day: Int, bill: Bill) -> Bool {
  every split in bill.actual.splits { split.charge.first_day != day }
}

pub data Repeats { count: Size, earliest: Day }

// It costs something, and an earlier charge has its day, project, service and amount.
spec fn is_repeat(at: Int, splits: [Split]) -> Bool {
  splits.get(at) is some(split)
    and split.charge.amount > 0
    and any earlier in splits[..at] { earlier.charge == split.charge }
}

// They're all the repeats among the first `end` charges.
spec fn are_repeats_in(found: Repeats?, splits: [Split], end: Int) -> Bool {
  (found?.count else 0) == range_list(0, end).count(at => is_repeat(at, splits))
    and every at in 0..end {
      if is_repeat(at, splits) {
        found is some(some_found) and some_found.earliest <= splits[at].charge.first_day
      }
    }
    and (found is none or any at in 0..end {
      is_repeat(at, splits) and splits[at].charge.first_day == found?.earliest
    })
}

// Returns none if no charge repeats another.
pub fn repeats(bill: Bill) -> Repeats? {
  claim are_repeats_in(result, bill.actual.splits, bill.actual.splits.size)

  splits = bill.actual.splits
  var found: Repeats? = none
  for at, split in splits {
    invariant are_repeats_in(found, splits, at)

    // The bill is sorted, so equal charges are side by side.
    if at > 0 and split.charge.amount > 0 and split.charge == splits[at - 1].charge {
      found = Repeats {
        count: (found?.count else 0) + 1,
        earliest: found?.earliest else split.charge.first_day,
      }
    }
  }

  found
}
