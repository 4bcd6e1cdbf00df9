// The list of charges.
import /src/fixtures { bill_of, december, small_bill }
import ./bills { lasting_gift, usual_bill }
import ./helpers { down, end, row, screen_of, up }

test "a project's charges are listed with their payers, and have two totals" {
  screen = screen_of(small_bill(), "\rc")
  expect screen.contains("All › Blog, each charge")
  expect row(screen, "2027-01-02") == "2027-01-02 1 hosting 2.00 2.00 0.00 1. Seed + 2. Main"
  expect row(screen, "~2027-01-04") == "~2027-01-04 9 hosting ~18.00 ~18.00 ~0.00 2. Main"
  expect row(screen, "Actual 6") == "Actual 6.00 6.00 0.00"
  expect row(screen, "~Projected") == "~Projected ~730.00 ~20.00 ~710.00"
}

test "projected charges are listed by date, even if one costs only a cent a month" {
  bill = bill_of(
    ["Gift,1,100,2027-01-01,2027-03-31,web"],
    ["2027-01-01,Art,web,0.01", "2027-01-30,Blog,web,30"],
  )
  lines = screen_of(bill, "c").lines().filter(text => text.starts_with("~2027"))
  expect lines.map(text => text.first_bytes(11))
    == ["~2027-01-31", "~2027-03-01", "~2027-04-01", "~2027-04-30"]
}

test "the list opens at the latest actual charge, and says how the selected one divides" {
  expect screen_of(small_bill(), "\rc").contains("Blog › hosting: actual charge for 2027-01-03")
  expect screen_of(small_bill(), "\rc{up}").contains("2.00 = 1. Seed 1.00 + 2. Main 1.00")
  screen = screen_of(small_bill(), "\rc{down}")
  expect screen.contains("Blog › hosting: projected charge for ~2027-01-04 to ~2027-01-12")
  expect screen.contains("~18.00 = 2. Main ~18.00")
  expect screen.contains("Costs cash: ~2027-01-14")
}

test "descending ends at the charges that one grant paid, with its share of each" {
  screen = screen_of(small_bill(), "\r\r\r\r")
  expect screen.contains("All › Blog › hosting › 1. Seed, each charge")
  expect row(screen, "2027-01-02") == "2027-01-02 1 2.00 1.00 1. Seed + 2. Main ~2027-01-14"
  expect row(screen, "Actual 3") == "Actual 3.00"
  expect not screen.lines().any(text => text.starts_with("2027-01-03"))
}

test "the list of charges starts on the first day" {
  screen = screen_of(usual_bill(), "c", from: "2026-12-01", size: (80, 80))
  listed = screen.lines().filter(text => text.starts_with("2026-"))
  expect listed.size == 31 and listed[0].starts_with("2026-12-01")
  expect row(screen, "Actual 3") == "Actual 310.00 310.00 0.00"
}

test "a stretch of projected charges stops at the period's end" {
  screen = screen_of(bill_of([lasting_gift], december), "c{end}", until: "2027-01-31")
  expect screen.lines().count(text => text.starts_with("~2027")) == 1
  expect row(screen, "~2027").starts_with("~2027-01-01 31 Site web ~310.00")
  expect row(screen, "~Projected") == "~Projected ~310.00 ~310.00 ~0.00"
  expect screen.contains("projected charge for ~2027-01-01 to ~2027-01-31")
  expect screen.contains("Costs cash: ~2027-03-11")
}

test "the list of a year that has ended stops on its last day, with nothing projected" {
  screen = screen_of(usual_bill(), "c", from: "2025-12-01", until: "2026-11-30", size: (80, 80))
  listed = screen.lines().filter(text => text.starts_with("20") or text.starts_with("~20"))
  expect listed.size == 30 and listed.all(text => text.starts_with("2026-11-"))
  expect row(screen, "Actual 3") == "Actual 300.00 0.00 300.00"
  expect row(screen, "~Projected") == "~Projected ~0.00 ~0.00 ~0.00"
}
