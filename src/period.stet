// The days of the accounts, which a report's amounts cover. Any that are after the bill's last are
// projected.
import time
import ./bill { Bill }
import ./ledger { Day, Extent, last_calendar_day }

// Both days are included. Without `from`, there's no first day.
pub data Period { from: Day?, until: Day } where (from else until) <= until

pub type Refusal =
  | from_after_bill(last_billed: Day)
  | until_before_from
  | until_before_bill(first_billed: Day)

pub fn Refusal.message(self) -> LogLine {
  match self {
    :from_after_bill(day) => {
      "--from is after the bill's last day, {time.Date.from_day_number(day)}"
    }
    :until_before_from => "--until is before --from"
    :until_before_bill(day) => {
      "--until is before the oldest charge, {time.Date.from_day_number(day)}"
    }
  }
}

// Makes the period that the treasurer asked for, or fails with a Refusal.
pub fn Period.new(bill: Bill, from: Day? = none, until: Day? = none) -> Period {
  claim fails
    == ((from is some(first) and first > min(bill.last_day, until else first))
      or (until is some(last) and last < bill.first_day))
  claim if succeeds {
    result.from == from and result.until == (until else usual_end(bill.last_day))
  }

  if from is some(first) and first > bill.last_day { fail Refusal.from_after_bill(bill.last_day) }
  last = until else usual_end(bill.last_day)
  if from is some(first) and last < first { fail Refusal.until_before_from }
  if last < bill.first_day { fail Refusal.until_before_bill(bill.first_day) }
  Period { from, until: last }
}

// A period ends a year after the bill does, unless the treasurer chooses another day.
fn usual_end(last_billed: Day) -> Day {
  spec from = time.Date.from_day_number(last_billed)
  claim if from.year == 9999 {
    result == last_calendar_day
  } else {
    time.Date.of(
      from.year + 1,
      from.month,
      if from.month == 2 { min(from.day, 28) } else { from.day },
    ) is some(date) and result == date.day_number()
  }

  time.Date.from_day_number(last_billed).plus_months(12)?.day_number() else last_calendar_day
}

// Finds the actual charges of the period. The bill has paid the earlier and the later ones too, so
// that no credit is spent twice.
pub fn Period.extent_in(self, bill: Bill) -> Extent {
  claim result.end <= bill.actual.splits.size
  claim every at, split in bill.actual.splits {
    (at < result.start) == (@from is some(day) and split.charge.first_day < day)
      and (at < result.end) == (split.charge.first_day <= @until)
  }

  start = if @from is some(day) { bill.count_before(day) } else { 0 }
  Extent { start, end: bill.count_before(@until + 1) }
}
