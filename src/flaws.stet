// Looks for signs that the charges file is wrong. They may be innocent, so they're only warned of.
import ./bill { Bill }
import ./rate { DayCount }

// Returns how many of the bill's last days have no charge at all, not even one of 0.00.
pub fn missing_days(bill: Bill, days: DayCount) -> Size {
  require days <= bill.last_day - bill.first_day + 1
  claim result
    == range_list(bill.last_day - days + 1, bill.last_day + 1).count(day => is_missing(day, bill))

  first = bill.last_day - days + 1
  var missing = 0
  for day in first..bill.last_day + 1 {
    invariant missing == range_list(first, day).count(seen => is_missing(seen, bill))

    if bill.count_before(day) == bill.count_through(day) { missing += 1 }
  }

  missing
}

spec fn is_missing(day: Int, bill: Bill) -> Bool {
  every split in bill.actual.splits { split.charge.first_day != day }
}
