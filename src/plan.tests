import ./fixtures { date_text, day }

fn fee_dates(from: Str, to: Str, months_apart: Int) -> List<Text> {
  fee_days(day(from), day(to), months_apart).map(due => date_text(due))
}

test "a month without the fee's date takes its last day, and the next has the date again" {
  expect fee_dates("2026-12-31", "2027-04-30", 1)
    == ["2026-12-31", "2027-01-31", "2027-02-28", "2027-03-31", "2027-04-30"]
  expect fee_dates("2028-02-29", "2032-02-29", 12)
    == ["2028-02-29", "2029-02-28", "2030-02-28", "2031-02-28", "2032-02-29"]
}

test "fees stop at the last day, or with the calendar" {
  expect fee_dates("2027-01-15", each("2027-01-15", "2027-02-14"), 1) == ["2027-01-15"]
  expect fee_dates("9999-11-30", "9999-12-31", 1) == ["9999-11-30", "9999-12-30"]
}
