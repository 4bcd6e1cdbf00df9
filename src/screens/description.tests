// The description below the table.
import extra/term_ui as ui
import /src/fixtures { bill_of, daily_charges, december, small_bill, two_months, with_used_before }
import ./bills { expired_gift, june_gift, lasting_gift, usual_bill }
import ./helpers { app_of, described, down, end, keys_for, press, row, screen_of, unwrapped }

test "the selected row says which grants cover it" {
  screen = screen_of(small_bill(), down)
  expect row(screen, "Actual:") == "Actual: 1. Seed 1.00 · 2. Main 2.00 · Cash 0.30"
  expect row(screen, "Projected:") == "Projected: 2. Main ~9.00 · Cash ~392.50"
  expect screen.contains("Part has cost cash since 2027-01-01. More of it will from ~2027-01-13.")
}

test "the description tells apart two projects that look alike in the table" {
  (east, west) =
    ("charity-website-production-europe-east", "charity-website-production-europe-west")
  bill = bill_of(
    [lasting_gift],
    [east, west].flat_map(name => daily_charges("{name},web,10", "2026-12-01")),
  )
  expect described(screen_of(bill)).starts_with("{east}\nActual:")
  expect described(screen_of(bill, down)).starts_with("{west}\nActual:")
}

test "a row within a grant is named, and so is the row for cash" {
  expect described(screen_of(small_bill(), "g\r{down}")).starts_with("Shop\nSeed gave 4.00")
  expect described(screen_of(small_bill(), "g\rs")).starts_with("hosting\nSeed gave 4.00")
  expect described(screen_of(small_bill(), "g{end}")).starts_with("Cash\nActual:")
}

// Each is two columns wide, if a tab or a line break is drawn as a space.
const name_parts: List<(Text, Text)> = [
  ("ab", "ab"),
  ("c-", "c-"),
  (" d", " d"),
  ("日", "日"),
  ("\te", " e"),
  ("\nf", " f"),
]

test "whatever is pressed, the description has the chosen row's name of 60 columns" (
  choices: [u8; 8],
  parts: [u8; 29],
) {
  written = parts[..].map(part => name_parts[part % name_parts.size].0).join("")
  drawn = parts[..].map(part => name_parts[part % name_parts.size].1).join("")
  bill = bill_of(
    [
      "\"G{written}1\",1,5,2026-01-01,2027-03-01,\"S{written}1\",",
      "\"G{written}2\",2,9000000000,2026-01-01,2027-03-01,\"S{written}1\",1000000000",
    ],
    [
      "2027-01-01,\"P{written}1\",\"S{written}1\",9",
      "2027-01-01,\"P{written}2\",\"S{written}1\",9",
      "2027-01-01,\"P{written}2\",\"S{written}2\",9",
    ],
    with_used_before,
  )
  var app = app_of(bill), session = ui.Session.new((80, 24))
  for choice in choices {
    frame = press(edit app, edit session, keys_for([choice]))
    scope = app.selected_row()?.scope else continue
    name = match (app.place.listing, scope.project, scope.service, scope.grant()) {
      (:by(:project), some(at), _, _) => "P{drawn}{at + 1}"
      (:by(:service), _, some(at), _) => "S{drawn}{at + 1}"
      (:by(:grant), _, _, some(at)) => "G{drawn}{at + 1}"
      else => "Cash"
    }

    expect described(frame.text()).starts_with(name)
  }
}

test "the selected grant says what its terms are, and what becomes of it" {
  expect screen_of(small_bill(), "g").contains("Seed gave 4.00 for 2027-01-01 to 2027-12-31.")
  expect screen_of(small_bill(), "g").contains("It was used up on 2027-01-02.")
  expect screen_of(small_bill(), "g{down}")
    .contains("29.00 is left, and will be used up on ~2027-01-13.")
  spare = screen_of(small_bill(), "g{down}{down}")
  expect spare.contains("50.00 is left, of which ~50.00 will expire unused.")
  expect spare.contains("It may pay for video (no charges).")
}

test "a long name leaves room for the rest of a grant's description" {
  name = "n".repeat(60)
  (used, words) = each(("", "Fill in used_before"), ("600", "(600.00 used before the bill)"))
  screen = screen_of(
    bill_of(["{name},1,1000,2026-06-01,2027-05-31,web,{used}"], december, with_used_before),
    each("g", "g\r"),
  )
  text = unwrapped(described(screen))
  expect text.contains("{name} gave 1,000.00") and text.contains(words)
  expect text.contains("is left, and will be used up on") and text.contains("It may pay for web.")
}

test "a grant's description gives its earlier use beside the whole gift" {
  part = screen_of(bill_of(["{expired_gift},450"], december, with_used_before), "g")
  expect part.contains(
    "Gift gave 500.00 (450.00 used before the bill) for 2026-01-01 to 2026-06-30."
  )
  expect part.contains("50.00 of it went unused.") and not part.contains("used up")
  whole = screen_of(bill_of(["{expired_gift},500"], december, with_used_before), "g")
  expect whole.contains("It was used up before the bill.") and not whole.contains("went unused")
}

test "a grant's description gives what it paid before the first day, beside the gift" {
  (used, from, earlier) = each(
    ("", "2026-12-01", "(300.00 used before 2026-12-01) "),
    ("200", "2026-12-01", "(200.00 used before the bill, 300.00 more before 2026-12-01) "),
    ("200", "2026-11-01", "(200.00 used before the bill) "),
    ("", "2026-11-01", ""),
  )
  bill = bill_of(["{june_gift},{used}"], two_months, with_used_before)
  text = unwrapped(described(screen_of(bill, "g", from: from)))
  expect text.starts_with("Gift gave 1,000.00 {earlier}for 2026-06-01 to 2027-05-31.")
  expect text.contains("{if used.is_empty() { "390.00" } else { "190.00" }} is left")
}

test "a grant's description gives what it paid after the last day, so that its figures add up" {
  screen = screen_of(usual_bill(), "g", from: "2025-12-01", until: "2026-11-30")
  expect row(screen, "1. Gift").starts_with("1. Gift 0.00 ~0.00 ~0.00 ")
  expect unwrapped(screen)
    .contains("Gift gave 1,000.00 (310.00 paid after 2026-11-30) for 2026-12-01 to ")
  expect screen.contains("690.00 is left, and will be used up on ~2027-03-10.")
  expect not screen_of(usual_bill(), "g", until: each("2026-12-31", "2027-01-31")).contains("after")
}

test "a grant's description has room for what it paid on both sides of the year" {
  (used, earlier) = each(("", "300.00 used"), ("200", "200.00 used before the bill, 300.00 more"))
  bill = bill_of(["{june_gift},{used}"], two_months, with_used_before)
  expect unwrapped(screen_of(bill, "g", from: "2026-12-01", until: "2026-12-10")).contains(
    "({earlier} before 2026-12-01, 210.00 paid after 2026-12-10) for 2026-06-01 to 2027-05-31."
  )
}

test "a misspelled service isn't cut off a long list" {
  names = List.filled_by(30, at => "service-{(at + 1).zero_pad(2)}")
  bill = bill_of(
    ["Gift,1,1000,{each("2026-06-01", "2026-12-01")},2027-11-30,{names.join(";")};stroage"],
    names.map(name => "2026-12-01,Site,{name},10"),
  )
  expect screen_of(bill, "g").contains("It may pay for stroage (no charges), service-01, ")
}

test "a grant's services otherwise stay in the order of its file" {
  bill = bill_of(
    ["Gift,1,9,2027-01-01,2027-11-30,web;zip;dns;art"],
    ["2027-01-01,Site,dns,1", "2027-01-01,Site,web,1"],
  )
  expect screen_of(bill, "g").contains("zip (no charges), art (no charges), web, dns.")
}
