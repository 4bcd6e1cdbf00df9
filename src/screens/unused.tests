// The credit that expires unused.
import /src/fixtures { bill_of, december, gift, small_bill, two_months, with_used_before }
import ./bills { expired_gift, three_year_bill }
import ./helpers { row, screen_of }

test "every page says how much credit goes unused" {
  expect row(screen_of(small_bill(), each("", "\r")), "Credit expired")
    == "Credit expired unused: 0.00 Still to expire unused: ~50.00"
}

test "only the rest of a grant expires unused" {
  (used, unused) = each(("450.00", "50.00"), ("500.00", "0.00"))
  screen = screen_of(bill_of(["{expired_gift},{used}"], december, with_used_before), "g")
  expect screen.contains("Credit expired unused: {unused} ")
  expect row(screen, "1. Gift").starts_with("1. Gift 0.00 ~0.00 {unused} ")
}

test "what expires unused is the same, whether the period ends before the grant or after" {
  (until, amounts) =
    each<(Str?, Str)>((none, "~3,650.00 ~0.00"), ("2029-12-31", "~7,310.00 ~3,650.00"))
  screen = screen_of(bill_of(["Gift,1,10000,2026-12-01,2028-12-31,web"], december), until: until)
  expect row(screen, "Site") == "Site 310.00 0.00 {amounts} ~2029-01-01"
  expect screen.contains("Still to expire unused: ~2,380.00")
}

test "credit that was spent before the first day doesn't expire unused" {
  bill = bill_of(["Gift,1,500,2026-11-01,2026-11-30,web"], two_months)
  screen = screen_of(bill, "g", from: "2026-12-01")
  expect row(screen, "1. Gift").starts_with("1. Gift 0.00 ~0.00 200.00 ")
  expect screen_of(bill, "g", from: "2026-11-30").contains("Credit expired unused: 200.00 ")
}

test "the heading doesn't count credit that expired before the year, but its row does" {
  early = "Early,2,900,2026-11-01,2026-11-10,web"
  bill = bill_of([gift, early], two_months)
  screen = screen_of(bill, "g", from: "2026-12-01")
  expect screen.contains("Credit expired unused: 0.00 ")
  expect row(screen, "2. Early").starts_with("2. Early 0.00 ~0.00 800.00 ")
}

test "the heading counts credit that expired on its first or last day, and none outside them" {
  (from, until, expired) = each<(Str?, Str?, Str)>(
    ("2026-01-01", "2026-12-31", "0.00"),
    ("2025-12-31", none, "2,860.00"),
    (none, "2025-12-31", "2,860.00"),
    (none, none, "2,860.00"),
    ("2026-01-01", none, "0.00"),
    (none, "2025-12-30", "0.00"),
  )
  screen = screen_of(three_year_bill(), "g", from: from, until: until)
  expect screen.contains("Credit expired unused: {expired}  Still to expire unused: ~0.00")
  expect row(screen, "1. Old").contains(" 2,860.00 2025-12-31 ")
}

test "a first day before the oldest charge still decides which expired credit is counted" {
  (from, expired) = each(("2026-06-30", "500.00"), ("2026-07-01", "0.00"))
  expect screen_of(bill_of([expired_gift], december), from: from)
    .contains("Credit expired unused: {expired} ")
}
