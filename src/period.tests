import ./fixtures { day, small_bill }

test "the period ends a year after the bill, on the same date if there is one" {
  (last_billed, end) = each(
    ("2026-12-31", "2027-12-31"),
    ("2027-02-28", "2028-02-28"),
    ("2027-03-01", "2028-03-01"),
    ("2028-02-29", "2029-02-28"),
    ("9998-12-30", "9999-12-30"),
    ("9999-01-01", "9999-12-31"),
    ("9999-12-31", "9999-12-31"),
  )
  expect usual_end(day(last_billed)) == day(end)
}

// The bill has three charges on each of 1 to 3 January.
test "a period may be just the bill's first day, or just its last" {
  (date, start) = each(("2027-01-01", 0), ("2027-01-03", 6))
  period = Period.new(small_bill(), day(date), day(date))
  expect period.extent_in(small_bill()) == Extent { start, end: start + 3 }
}

test "dates are refused for the first thing that's wrong with them" {
  early = day("2026-12-31")
  expect Period.new(small_bill(), day("2027-01-04"), early) fails :from_after_bill(_)
  expect Period.new(small_bill(), day("2027-01-01"), early) fails :until_before_from
  expect Period.new(small_bill(), early, early) fails :until_before_bill(_)
}
