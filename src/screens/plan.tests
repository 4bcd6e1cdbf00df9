// What a plan does to the screen.
import /src/bill { Bill }
import /src/fixtures { bill_of, daily_charges, december, gift, small_bill }
import ./bills { june_gift, launch, usual_bill }
import ./helpers { described, down, end, every_page, row, screen_of }

fn planned_bill(plan: [Text]) -> Bill { bill_of([gift], december, plan: plan) }

test "a daily amount replaces a new project's average, until w sets the plan aside" {
  charges =
    daily_charges("Site,web,1.00", "2026-12-01") + daily_charges("New,web,30.00", "2026-12-27")
  bill = bill_of([gift], charges, plan: ["daily,New,web,30.00,2027-01-01,"])
  planned = screen_of(bill)
  expect row(planned, "New") == "New 150.00 0.00 ~793.00 ~10,157.00 ~2027-01-27"
  expect row(planned, "Site") == "Site 31.00 0.00 ~26.00 ~339.00 ~2027-01-27"
  for screen in [
    screen_of(bill, "w"),
    screen_of(bill_of([gift], charges)),
    screen_of(bill_of([gift], charges, plan: [])),
  ] {
    expect row(screen, "New") == "New 150.00 0.00 ~683.00 ~1,142.00 ~2027-05-17"
  }

  expect screen_of(bill, "ww") == planned
}

test "a yearly fee stays in the average too, until a daily row replaces that" {
  charges = daily_charges("Site,web,1.00", "2026-12-01") + ["2026-12-15,Site,web,300.00"]
  yearly = "yearly,Site,web,300.00,2026-12-15,2030-12-31"
  both = screen_of(bill_of([gift], charges, plan: [yearly, "daily,Site,web,1.00,2026-12-01,"]))
  expect row(both, "Site") == "Site 331.00 0.00 ~334.00 ~331.00 ~2027-12-01"
  expect both.contains("Still to expire unused: ~335.00")
  expect row(screen_of(bill_of([gift], charges, plan: [yearly])), "Site")
    == "Site 331.00 0.00 ~669.00 ~3,646.00 ~2027-03-02"
}

test "on other days, the average charges the cents that it would with no plan" {
  charges: List<Text> = ["2026-12-29,Site,web,1.00", "2026-12-31,Site,web,0.00"]
  bill = bill_of([gift], charges, plan: ["daily,Site,web,5.00,2027-01-02,2027-01-02"])
  (until, credit) = each(("01", "0.33"), ("02", "5.33"), ("03", "5.67"), ("04", "6.00"))
  expect row(screen_of(bill, until: "2027-01-{until}"), "Site")
    == "Site 1.00 0.00 ~{credit} ~0.00 ~2027-12-01"
}

test "a misspelled service adds to the cost that it was meant to replace" {
  bill = usual_bill(plan: ["daily,Site,wbe,12.00,2027-01-01,"])
  expect row(screen_of(bill), "Site") == "Site 310.00 300.00 ~690.00 ~7,340.00 ~2027-01-01"
  opened = screen_of(bill, "\r")
  expect row(opened, "wbe") == "wbe 0.00 0.00 ~0.00 ~4,380.00 ~2027-01-01"
  expect row(opened, "web") == "web 310.00 300.00 ~690.00 ~2,960.00 ~2027-03-11"
}

test "a project that only the plan names has a row, and can be excluded" {
  screen = screen_of(planned_bill([launch]))
  expect row(screen, "App") == "App 0.00 0.00 ~260.00 ~6,420.00 ~2027-02-14"
  expect row(screen, "Site") == "Site 310.00 0.00 ~430.00 ~3,220.00 ~2027-02-13"
  expect row(screen_of(planned_bill([launch]), "x"), "Site")
    == "Site 310.00 0.00 ~690.00 ~2,960.00 ~2027-03-11 ~+26 days"
  expect row(screen_of(planned_bill([launch]), "xuw"), "App")
    == "App 0.00 0.00 ~0.00 ~0.00 no recent use"
}

test "w keeps the page and the preview" {
  screen = screen_of(planned_bill([launch]), "x{down}\rw")
  expect screen.contains("All › Site, by service") and screen.contains("without App")
  expect row(screen, "web") == "web 310.00 0.00 ~690.00 ~2,960.00 ~2027-03-11 same"
}

test "a planned fee gives its row a date beyond the period and every grant" {
  plan: List<Text> = ["yearly,Site,dns,15.00,2028-02-29,2032-02-29"]
  (until, cash) =
    each<(Str?, Str)>((none, "~0.00"), ("2032-02-28", "~60.00"), ("2032-02-29", "~75.00"))
  expect row(screen_of(planned_bill(plan), "s", until: until), "dns")
    == "dns 0.00 0.00 ~0.00 {cash} ~2028-02-29"
  listed = screen_of(planned_bill(plan), "s\rc", until: "2032-02-28")
    .lines()
    .map(text => text.first_bytes(11))
  expect listed.filter(text => text.starts_with("~20"))
    == ["~2028-02-29", "~2029-02-28", "~2030-02-28", "~2031-02-28"]
}

test "every page says whether the plan applies, and with no plan w does nothing" {
  keys = each(every_page)
  expect screen_of(planned_bill([]), keys).contains("Plan applies")
  aside = screen_of(planned_bill([launch]), "{keys}w")
  expect aside.contains("Plan set aside") and not aside.contains("Plan applies")
  expect aside.contains("w plan  ? help  q quit")
  expect screen_of(small_bill(), "{keys}w") == screen_of(small_bill(), keys)
  expect not screen_of(small_bill(), keys).lower_ascii().contains("plan")
}

// Old has no charge after 21 December, and a planned fee after it closes.
fn closing_bill(from: Str) -> Bill {
  charges = daily_charges("Site,web,1.00", "2026-12-01")
    + daily_charges("Old,web,30.00", "2026-12-01", "2026-12-21")
  plan: List<Text> = ["close,Old,,,{from},", "once,Old,web,99.00,2027-02-01,"]
  bill_of([gift], charges, plan: plan)
}

test "a project that has closed has none planned, whatever other rows say" {
  screen = screen_of(closing_bill("2026-12-22"))
  expect row(screen, "Old") == "Old 630.00 0.00 ~0.00 ~0.00 none planned"
  expect row(screen, "Site") == "Site 31.00 0.00 ~334.00 ~31.00 ~2027-12-01"
  expect screen.contains("Still to expire unused: ~5.00")
  expect row(screen_of(closing_bill("2026-12-22"), "g\r"), "Old").ends_with("none planned")
  expect screen_of(closing_bill("2026-12-22"), "x").contains("without the preview: none planned")
  charges = screen_of(closing_bill("2026-12-22"), "\r\rc")
  expect charges.contains("Costs cash: none planned")
  expect row(charges, "2026-12-21").contains("none planned")
}

test "a project that closes before it costs cash never does" {
  screen = screen_of(closing_bill("2027-01-06"))
  expect row(screen, "Old") == "Old 630.00 0.00 ~100.00 ~0.00 ~never"
  expect row(screen, "Site").ends_with("~2027-08-28")
}

test "a close applies though the bill has later charges, and no row reopens the project" {
  bill = usual_bill(plan: ["close,Site,,,2026-06-01,", "daily,Site,web,10.00,2027-04-01,"])
  screen = screen_of(bill)
  expect row(screen, "Site") == "Site 310.00 300.00 ~0.00 ~0.00 none planned"
  expect screen.contains("Still to expire unused: ~690.00")
}

test "a use with nothing to carry forward doesn't say that the plan ended it" {
  expect row(screen_of(planned_bill(["once,App,web,1,2026-12-31,"])), "App")
    .ends_with("no recent use")
  last = bill_of([], ["9999-12-31,Site,web,1"], plan: ["once,Site,web,1,9999-12-31,"])
  expect row(screen_of(last), "Site").ends_with("no recent use")
}

test "a project or a service that only the plan names says so, even with the plan aside" {
  plan: List<Text> = ["daily,App,web,20.00,2027-02-01,", "once,Site,dns,1,2027-02-01,"]
  aside = each("", "w")
  (keys, title) = each<(Text, Text)>(
    ("", "App: only in the plan"),
    (down, "Site"),
    ("s", "dns: only in the plan"),
    ("s{down}", "web"),
    ("g\r", "App: only in the plan"),
    ("{down}\r", "dns: only in the plan"),
    ("\r\r{end}", "Cash"),
  )
  expect described(screen_of(planned_bill(plan), aside + keys)).starts_with("{title}\n")
}

test "a name of 60 columns leaves room to say that it's only in the plan" {
  name = "n".repeat(60)
  bill = bill_of([june_gift], december, plan: ["once,{name},web,1,2027-02-01,"])
  expect described(screen_of(bill, each("", "g\r"))).starts_with("{name}: only in the plan\n")
}

test "a grant's service has no charges until the bill has one" {
  bill = bill_of(["{gift};dns"], december, plan: ["once,Site,dns,1,2027-02-01,"])
  expect screen_of(bill, "g").contains("It may pay for dns (no charges), web.")
}

const monthly_fee = "monthly,Site,web,100.00,2026-12-31,2027-04-30"

test "each day with a fee is listed alone, and its description speaks of the plan" {
  expect row(screen_of(planned_bill([monthly_fee])), "Site")
    == "Site 310.00 0.00 ~690.00 ~3,360.00 ~2027-02-28"
  (presses, day, paid) = each(
    (2, "~2027-01-31", "1. Gift ~110.00"),
    (4, "~2027-02-28", "1. Gift ~10.00 + Cash ~100.00"),
    (6, "~2027-03-31", "Cash ~110.00"),
    (8, "~2027-04-30", "Cash ~110.00"),
  )
  screen = screen_of(planned_bill([monthly_fee]), "c{down.repeat(presses)}")
  expect row(screen, day).starts_with("{day} 1 Site web ~110.00 ")
  expect described(screen).lines() == [
    "Site › web: projected charge for {day}",
    "~110.00 = {paid}",
    "Costs cash: ~2027-02-28",
    "The plan adds ~100.00 in fees.",
  ]
}

test "a charge that the plan didn't change doesn't speak of it" {
  expect row(screen_of(planned_bill([monthly_fee]), "c"), "2026-12-31").contains(" web 10.00 ")
  keys = each<Text>("c", "c{down}", "c{down}{down}w")
  expect not described(screen_of(planned_bill([monthly_fee]), keys)).contains("plan")
}

test "a charge's description says if the plan set its daily amount" {
  plan: List<Text> = [monthly_fee, "daily,Site,web,2,2027-01-01,", "once,Site,web,3,2027-01-31,"]
  expect described(screen_of(planned_bill(plan), "c{down}")).contains("The plan sets ~2.00 a day.")
  expect described(screen_of(planned_bill(plan), "c{down}{down}"))
    .contains("The plan sets ~2.00 a day and adds ~103.00 in fees.")
}

test "the largest bill and the largest plan can be added up to the end of the calendar" {
  plan: List<Text> = [
    "daily,B,web,9000000000,0000-01-01,", "yearly,A,web,1000000000,9880-12-31,9999-12-31",
  ]
  bill = bill_of([], ["0000-01-01,A,web,10000000000"], plan: plan)
  expect row(screen_of(bill, until: "9999-12-31", size: (160, 80)), "Total")
    .contains(" ~69,396,176,000,000,000.00 ")
}
