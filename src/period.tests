import ./fixtures { day }

test "the period ends a year after the bill, on the same date if there is one" {
  (last_billed, end) = each(
    ("2026-12-31", "2027-12-31"),
    ("2027-02-28", "2028-02-28"),
    ("2027-03-01", "2028-03-01"),
    ("2028-02-29", "2029-02-28"),
    ("9998-12-30", "9999-12-30"),
    ("9999-01-01", "9999-12-31"),
    ("9999-12-31", "9999-12-31"),
  )
  expect usual_end(day(last_billed)) == day(end)
}
