// The days that amounts cover, which `--from` and `--until` choose.
import /src/fixtures { bill_of, daily_charges, december, gift, two_months }
import ./bills { lasting_gift, three_year_bill, usual_bill }
import ./helpers { described, down, every_page, row, screen_of, unwrapped }

test "projected amounts cover a year, however long a grant lasts" {
  screen = screen_of(bill_of([lasting_gift], december))
  expect screen.contains("projected to 2027-12-31")
  expect row(screen, "Site") == "Site 310.00 0.00 ~690.00 ~2,960.00 ~2027-03-11"
  expect row(screen, "Projected:") == "Projected: 1. Gift ~690.00 · Cash ~2,960.00"
}

test "a period includes its last day, and a cash date may be beyond it" {
  (until, amounts) = each(("2027-01-31", "~310.00 ~0.00"), ("2027-03-11", "~690.00 ~10.00"))
  screen = screen_of(bill_of([lasting_gift], december), until: until)
  expect screen.contains("projected to {until}")
  expect row(screen, "Site") == "Site 310.00 0.00 {amounts} ~2027-03-11"
}

test "a grant may be used up beyond the period" {
  screen = screen_of(bill_of([lasting_gift], december), "g", until: "2027-01-31")
  expect row(screen, "1. Gift") == "1. Gift 310.00 ~310.00 ~0.00 9999-12-31 ~2027-03-11"
  expect screen.contains("690.00 is left, and will be used up on ~2027-03-10.")
}

test "the accounts start on the first day, and the forecast stays as it was" {
  whole = screen_of(usual_bill())
  expect row(whole, "Site") == "Site 310.00 300.00 ~690.00 ~2,960.00 ~2027-03-11"
  expect whole.contains("Actual to 2026-12-31")
  expect row(screen_of(usual_bill(), from: "2026-12-01"), "Site")
    == "Site 310.00 0.00 ~690.00 ~2,960.00 ~2027-03-11"
  grants = screen_of(usual_bill(), "g", from: "2026-12-01")
  expect row(grants, "1. Gift").starts_with("1. Gift 310.00 ~")
  expect row(grants, "Cash").starts_with("Cash 0.00 ~")
}

test "every page gives the first day, as it was asked for" {
  from = each("2026-12-01", "2020-01-01")
  keys = each(every_page) + each("", "w")
  expect screen_of(usual_bill(plan: []), keys, from: from).contains("Actual {from} to 2026-12-31")
}

test "the first day's own charges stay, and a day before the oldest leaves nothing out" {
  (from, cash) = each(("2026-11-30", "10.00"), ("2026-11-01", "300.00"), ("2020-01-01", "300.00"))
  expect row(screen_of(usual_bill(), from: from), "Site")
    == "Site 310.00 {cash} ~690.00 ~2,960.00 ~2027-03-11"
}

test "recent use is averaged over days before the first, too" {
  charges = daily_charges("Site,web,1.00", "2026-12-01", "2026-12-29")
    + daily_charges("Site,web,16.00", "2026-12-30")
  (days, cash) = each((30, "~730.00"), (2, "~5,840.00"))
  screen = screen_of(bill_of([], charges), from: "2026-12-31", recent_days: days)
  expect row(screen, "Site") == "Site 0.00 16.00 ~0.00 {cash} since 2026-12-31"
  expect screen.contains("from the last {days} days of use")
}

test "a name whose charges are all left out keeps its row, and is still in the bill" {
  plan = each<List<Text>?>(none, ["close,Old,,,2027-01-01,"])
  bill = bill_of([gift], two_months + ["2026-11-10,Old,web,5.00"], plan: plan)
  screen = screen_of(bill, from: "2026-12-01")
  expect row(screen, "Old") == "Old 0.00 0.00 ~0.00 ~0.00 no recent use"
  expect described(screen).starts_with("Old\nActual:")
  expect row(screen_of(bill, "\rc", from: "2026-12-01"), "Actual 0") == "Actual 0.00 0.00 0.00"
}

test "a grant's service has charges, even if they're all left out" {
  bill = bill_of(["{gift};dns"], ["2026-11-10,Site,dns,1", "2026-12-01,Site,web,1"])
  expect screen_of(bill, "g", from: "2026-12-01").contains("It may pay for web, dns.")
}

test "a use whose charges are all left out doesn't cost cash already" {
  bill = bill_of([], ["2026-12-30,Art,dns,2", "2026-12-31,Site,dns,2"])
  expect row(screen_of(bill, from: "2026-12-31"), "Art")
    == "Art 0.00 0.00 ~0.00 ~365.00 ~2027-01-01"
}

test "the first day works with a period and a preview" {
  bill = bill_of([gift], two_months + daily_charges("Map,maps,2"))
  screen = screen_of(bill, from: "2026-12-01", until: "2027-03-31")
  expect row(screen, "Map") == "Map 0.00 62.00 ~0.00 ~180.00 since 2026-12-01"
  expect row(screen, "Site") == "Site 310.00 0.00 ~690.00 ~210.00 ~2027-03-11"
  preview = screen_of(bill, "{down}x", from: "2026-12-01", until: "2027-03-31")
  expect preview.contains("without Site")
  expect row(preview, "Total").starts_with("Total 310.00 62.00 ")
}

// Gift pays 300.00 in November, and then runs out on 20 December.
test "credit that was spent before the first day isn't spent again" {
  bill = bill_of(["Gift,1,500,2026-11-01,2027-10-31,web"], two_months)
  expect row(screen_of(bill, from: "2026-12-01"), "Site")
    == "Site 200.00 110.00 ~0.00 ~3,650.00 since 2026-12-21"
}

test "a grant may have been used up before the first day" {
  bill = bill_of(["Gift,1,50,2026-11-01,2027-10-31,web"], two_months)
  expect screen_of(bill, "g", from: "2026-12-01").contains("It was used up on 2026-11-05.")
  expect row(screen_of(bill, from: "2026-12-01"), "Site")
    == "Site 0.00 310.00 ~0.00 ~3,650.00 since 2026-12-01"
}

test "a year that has ended has none of the next year's charges, and keeps its cash date" {
  expect row(screen_of(usual_bill(), from: "2025-12-01", until: "2026-11-30"), "Site")
    == "Site 0.00 300.00 ~0.00 ~0.00 ~2027-03-11"
  planned = usual_bill(plan: ["once,Site,web,50.00,2027-01-05,"])
  expect row(screen_of(planned, from: "2025-12-01", until: "2026-11-30"), "Site")
    == "Site 0.00 300.00 ~0.00 ~0.00 ~2027-03-06"
}

test "every page of a year that has ended gives its last day, and the bill's" {
  (from, until, days) = each<(Str?, Str, Str)>(
    ("2025-12-01", "2026-11-30", "Actual 2025-12-01 to 2026-11-30"),
    (none, "2026-11-30", "Actual to 2026-11-30"),
    (none, "2026-12-31", "Actual to 2026-12-31"),
  )
  keys = each(every_page) + each("", "w")
  screen = screen_of(usual_bill(plan: []), keys, from, until, size: each((80, 24), (40, 16)))
  expect screen.contains(days) and screen.contains("Bill ends on 2026-12-31.")
  expect not unwrapped(screen).contains("projected to")
}

test "the last day's own charges stay, whether it's actual or projected" {
  (from, until, amounts) = each<(Str?, Str, Str)>(
    (none, "2026-12-10", "100.00 300.00 ~0.00 ~0.00"),
    ("2026-12-10", "2026-12-10", "10.00 0.00 ~0.00 ~0.00"),
    (none, "2026-12-31", "310.00 300.00 ~0.00 ~0.00"),
    (none, "2027-01-01", "310.00 300.00 ~10.00 ~0.00"),
  )
  expect row(screen_of(usual_bill(), from: from, until: until), "Site")
    == "Site {amounts} ~2027-03-11"
}

test "a year in the middle of the bill has its own charges, and a since date may be after it" {
  expect row(screen_of(three_year_bill(), from: "2026-01-01", until: "2026-12-31"), "Site")
    == "Site 3,000.00 650.00 ~0.00 ~0.00 since 2026-10-28"
  expect row(screen_of(three_year_bill(), until: "2025-12-31"), "Site")
    == "Site 2,140.00 0.00 ~0.00 ~0.00 since 2026-10-28"
}
