// The changes to the forecast that the treasurer knows of.
import time
import ./ledger { Cents, Day, Item }

// A use costs `amount` on each of these days, in place of its recent average.
pub data Daily { amount: Cents, first_day: Day, last_day: Day } where first_day <= last_day

pub type Change = daily(Daily) | fee(amount: Cents, day: Day) | close(from: Day)

// A row of the plan. A close has no service, since it's for them all.
pub data Planned { project: Size, service: Size?, changes: List<Change> }

pub fn Planned.item(self) -> Item? { Item { project: @project, service: try @service } }

// The changes of the rows for this item, and the close of its project.
pub spec fn changes_for(item: Item, rows: [Planned]) -> [Change] {
  rows
    .filter(
      row => row.project == item.project and (row.service is none or row.service == item.service)
    )
    .flat_map(row => row.changes)
}

pub fn changes_to(item: Item, rows: [Planned]) -> List<Change> {
  claim result == changes_for(item, rows)

  rows
    .filter(row => row.project == item.project and (row.service else item.service) == item.service)
    .flat_map(row => row.changes)
}

// It has the first day's date, so many months on, or else the last day of a month without that
// date.
spec fn is_months_after(day: Day, from: Day, months: Int) -> Bool {
  (date, first) = (time.Date.from_day_number(day), time.Date.from_day_number(from))
  date.year * 12 + date.month == first.year * 12 + first.month + months
    and date.day == min(first.day, time.days_in_month(date.year, date.month))
}

// Returns `from`, and the same date every so many months, up to and including `to`.
pub fn fee_days(from: Day, to: Day, months_apart: Int) -> List<Day> {
  require months_apart >= 1
  claim every at, day in result { day <= to and is_months_after(day, from, at * months_apart) }
  claim every day: Day {
    if is_months_after(day, from, result.size * months_apart) { day > to }
  }

  // Each is counted from the first, so that a short month doesn't move the ones after it.
  first = time.Date.from_day_number(from)
  var days = List<Day>()
  while first.plus_months(days.size * months_apart) is some(date) and date.day_number() <= to {
    days.push(date.day_number())
  }

  days
}
