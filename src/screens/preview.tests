// Excluding a project.
import /src/fixtures { bill_of, daily_charges, december, gift, small_bill, two_months }
import ./helpers { down, row, screen_of, unwrapped }

test "excluding a project shows how the date moves for the others" {
  screen = screen_of(small_bill(), "{down}x")
  expect screen.contains("Preview (u ends it) without Shop")
  expect row(screen, "Blog") == "Blog 6.00 0.00 ~29.00 ~701.00 ~2027-01-18 ~+4 days"
  expect row(screen, "Shop") == "Shop 3.00 0.30 ~0.00 ~0.00 excluded"
  expect row(screen, "Total") == "Total 9.00 0.30 ~29.00 ~701.00 ~2027-01-18 ~+5 days"
  expect screen.contains("Costs cash, without the preview: ~2027-01-13, some now")
}

test "the date can't move past the grant's expiry, and the rest of the credit goes unused" {
  screen = screen_of(small_bill(), "x")
  expect row(screen, "Shop").ends_with("~2027-02-01, some now ~+19 days")
  expect screen.contains("Still to expire unused: ~51.00, was ~50.00")
}

test "the preview holds on every page" {
  expect row(screen_of(small_bill(), "{down}xs"), "domain")
    == "domain 0.00 0.30 ~0.00 ~0.00 excluded"
  expect row(screen_of(small_bill(), "xs"), "domain").ends_with("since 2027-01-01 same")
  charges = screen_of(small_bill(), "\rcx")
  expect row(charges, "~Projected") == "~Projected ~0.00 ~0.00 ~0.00"
  expect charges.contains("Costs cash: excluded")
}

test "a project is put back by x, and all of them by u" {
  expect screen_of(small_bill(), "x{down}x").contains("without Blog, Shop")
  expect screen_of(small_bill(), "xx") == screen_of(small_bill())
  expect screen_of(small_bill(), "x{down}xu") == screen_of(small_bill(), down)
}

test "x does nothing where no project is selected" {
  expect screen_of(small_bill(), "sx") == screen_of(small_bill(), "s")
}

test "a preview can give credit to a project that's costing cash, or end its cash for good" {
  charges: List<Text> = ["2027-01-01,Blog,web,1", "2027-01-01,Shop,web,1"]
  brief = bill_of(["Gift,1,1,2027-01-02,2027-01-31,web"], charges)
  expect row(screen_of(brief, "x"), "Shop").ends_with("~2027-01-03 ~later")
  lasting = bill_of(["Gift,1,3000000,2027-01-01,9999-12-31,web"], charges)
  expect row(screen_of(lasting, "x"), "Shop").ends_with("~never ~gone")
}

test "a preview that puts off a row's cash doesn't say that its date has come closer" {
  bill = bill_of(
    ["Gift,1,1,2027-01-02,2027-01-31,web", "Post,2,99,2027-01-01,2027-01-31,mail"],
    ["2027-01-01,Blog,web,1", "2027-01-01,Shop,web,1", "2027-01-01,Shop,mail,1"],
  )
  expect row(screen_of(bill), "Shop").ends_with("~2027-02-01, some now")
  expect row(screen_of(bill, "x"), "Shop").ends_with("~2027-01-03 ~later")
}

test "a preview doesn't change the day since which a row has cost cash" {
  bill = bill_of([], ["2027-01-01,Blog,dns,1", "2027-01-09,Blog,dns,1", "2027-01-09,Shop,dns,1"])
  expect row(screen_of(bill, "s"), "dns").ends_with("since 2027-01-01")
  expect row(screen_of(bill, "xs"), "dns").ends_with("since 2027-01-01 same")
}

test "a preview that ends all of a row's cash doesn't say that its date is the same" {
  bill = bill_of(
    ["Gift,1,3000000,2027-01-01,9999-12-31,web"],
    ["2027-01-01,Blog,dns,1", "2027-01-01,Shop,web,1"],
  )
  expect row(screen_of(bill), "Total").ends_with("since 2027-01-01")
  expect row(screen_of(bill, "x"), "Total").ends_with("~never ~gone")
}

test "the heading of a preview has all of its amounts, though they're too long for one line" {
  bill = bill_of(
    ["Old,1,2000,2027-01-01,2027-01-01,web", "Gift,2,25000,2027-01-01,2027-12-31,web"],
    ["2027-01-01,Blog,web,10", "2027-01-01,Shop,web,10"],
  )
  expect unwrapped(screen_of(bill, "x"))
    .contains("Credit expired unused: 1,980.00 Still to expire unused: ~21,360.00, was ~17,720.00")
}

test "a preview's amounts cover the period, and its date can move beyond it" {
  bill = bill_of([gift], daily_charges("Blog,web,10", "2026-12-01") + december)
  expect row(screen_of(bill, each("", "xu"), until: "2027-01-31"), "Site")
    == "Site 310.00 0.00 ~190.00 ~120.00 ~2027-01-20"
  expect row(screen_of(bill, "x", until: "2027-01-31"), "Site")
    == "Site 310.00 0.00 ~310.00 ~0.00 ~2027-02-08 ~+19 days"
}

test "a preview moves the dates of a year that has ended, and none of its amounts" {
  bill = bill_of([gift], two_months + daily_charges("Blog,web,10"))
  (keys, dates) = each(("", "~2027-01-20"), ("x", "~2027-02-08 ~+19 days"))
  screen = screen_of(bill, keys, from: "2026-11-16", until: "2026-12-10", size: (100, 24))
  expect row(screen, "Site") == "Site 100.00 150.00 ~0.00 ~0.00 {dates}"
}
