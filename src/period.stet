// The days that a report's amounts cover. Any that are after the bill's last are projected.
import time
import ./ledger { Day, last_calendar_day }

// A period ends a year after the bill does, unless the treasurer chooses another day.
pub fn usual_end(last_billed: Day) -> Day {
  spec from = time.Date.from_day_number(last_billed)
  claim if from.year == 9999 {
    result == last_calendar_day
  } else {
    time.Date.of(
      from.year + 1,
      from.month,
      if from.month == 2 { min(from.day, 28) } else { from.day },
    ) is some(date) and result == date.day_number()
  }

  time.Date.from_day_number(last_billed).plus_months(12)?.day_number() else last_calendar_day
}
