// The amounts and dates in a table of projects, services or grants.
import /src/fixtures { bill_of, daily_charges, december, small_bill, two_months, with_used_before }
import ./bills { june_gift, sample_bill }
import ./helpers { row, screen_of }

test "the first screen has each project's credit and cash, and when it will cost cash" {
  screen = screen_of(small_bill())
  expect screen.contains("Actual to 2027-01-03")
  expect screen.contains("~ marks what's projected to 2028-01-03, from the last 3 days of use")
  expect row(screen, "Blog") == "Blog 6.00 0.00 ~20.00 ~710.00 ~2027-01-14"
  expect row(screen, "Shop") == "Shop 3.00 0.30 ~9.00 ~392.50 ~2027-01-13, some now"
  expect row(screen, "Total") == "Total 9.00 0.30 ~29.00 ~1,102.50 ~2027-01-13, some now"
}

test "the bill can be grouped by service or by grant" {
  expect row(screen_of(small_bill(), "s"), "hosting")
    == "hosting 9.00 0.00 ~29.00 ~1,066.00 ~2027-01-13"
  expect row(screen_of(small_bill(), "s"), "domain")
    == "domain 0.00 0.30 ~0.00 ~36.50 since 2027-01-01"
  screen = screen_of(small_bill(), "g")
  expect row(screen, "1. Seed") == "1. Seed 4.00 ~0.00 0.00 2027-12-31 ~2027-01-13"
  expect row(screen, "2. Main") == "2. Main 5.00 ~29.00 ~0.00 2027-01-31 ~2027-01-13"
  expect row(screen, "3. Spare") == "3. Spare 0.00 ~0.00 ~50.00 2027-01-20 no recent use"
  expect row(screen, "Cash") == "Cash 0.30 ~1,102.50 ~2027-01-13, some now"
  expect row(screen, "Total") == "Total 9.30 ~1,131.50 ~2027-01-13, some now"
}

test "the samples give the rows that README.md shows" {
  screen = screen_of(sample_bill())
  expect screen.lines()[5..11] == [
    "                 Actual  Actual  Projected  Projected  Costs cash",
    "Project          credit    cash     credit       cash  from",
    "Donations        440.74    0.00  ~1,397.26  ~1,286.94  ~2027-07-10",
    "Food bank map    159.62   27.66    ~498.87    ~632.01  ~2027-07-10, some now",
    "Oral history     759.08    0.00  ~2,351.42  ~2,218.13  ~2027-07-01",
    "Website          289.17    0.00    ~877.67    ~835.87  ~2027-07-01",
  ]
}

test "a finished year of the samples has its own total, but the same date and unused credit" {
  (from, until, amounts) = each<(Str?, Str?, Str)>(
    (none, none, "1,648.61 27.66 ~5,125.22 ~4,972.95"),
    ("2025-12-01", "2026-11-30", "806.99 12.99 ~0.00 ~0.00"),
  )
  screen = screen_of(sample_bill(), from: from, until: until)
  expect row(screen, "Total") == "Total {amounts} ~2027-07-01, some now"
  expect row(screen, "Credit expired")
    == "Credit expired unused: 505.99 Still to expire unused: ~2,320.18"
}

test "only the rest of a grant pays charges, and its earlier use is in no row" {
  (used, site, paid) = each(
    ("", "310.00 0.00 ~690.00 ~2,960.00 ~2027-03-11", "310.00"),
    ("0.00", "310.00 0.00 ~690.00 ~2,960.00 ~2027-03-11", "310.00"),
    ("600.00", "310.00 0.00 ~90.00 ~3,560.00 ~2027-01-10", "310.00"),
    ("800.00", "200.00 110.00 ~0.00 ~3,650.00 since 2026-12-21", "200.00"),
  )
  grant = "{june_gift},{used}"
  expect row(screen_of(bill_of([grant], december, with_used_before)), "Site") == "Site {site}"
  expect row(screen_of(bill_of([grant], december, with_used_before), "g"), "1. Gift")
    .starts_with("1. Gift {paid} ~")
}

test "a grant's service may have a comma, even if its only charge is before the first day" {
  bill = bill_of(
    [`Gift,1,1000.00,2026-12-01,2027-11-30,"web;db, eu"`],
    two_months + [`2026-11-10,Site,"db, eu",5.00`],
  )
  expect row(screen_of(bill, "g", from: "2026-12-01"), "1. Gift").starts_with("1. Gift 310.00 ~")
}

test "an amount may have an exponent, or a third decimal that's zero" {
  bill = bill_of(["Gift,1,1e3,2026-12-01,2027-11-30,web"], daily_charges("Site,web,1.500"))
  screen = screen_of(bill)
  expect row(screen, "Site") == "Site 46.50 45.00 ~501.00 ~46.50 ~2027-12-01"
  expect screen.contains("Still to expire unused: ~452.50")
}
