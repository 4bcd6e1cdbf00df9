// The warnings of unknown earlier use, of missing days and of repeated rows.
import extra/term_ui as ui
import /src/app { App }
import /src/bill { Bill }
import /src/fixtures {
  bill_of, blog, date_text, december, gift, period_of, small_bill, two_months, with_used_before,
}
import /src/ledger { Day }
import /src/rate { DayCount }
import ./bills { june_gift, lasting_gift, sample_bill, usual_bill, wordy_bill }
import ./helpers {
  Height, Width, app_of, down, every_page, frame_of, keys_for, press, row, screen_of, unwrapped,
}

test "a grant that began before the bill comes with a warning" {
  bill = bill_of(["Old,1,5,2026-12-01,2027-01-01,web"], ["2027-01-01,Blog,web,1"])
  screen = screen_of(bill, "g")
  expect screen.contains("4.00 of it went unused.")
  expect screen.contains(
    "Fill in used_before. It began before the bill, so earlier use isn't counted."
  )
  expect not screen_of(small_bill(), "g").contains("It began before")
}

test "every page warns of a grant whose earlier use isn't known" {
  keys = each(every_page)
  without_column = screen_of(bill_of([june_gift], december), keys)
  expect without_column.contains(
    "Credit may be overstated for 1 grant whose use before the bill isn't known."
  )
  expect screen_of(bill_of(["{june_gift},"], december, with_used_before), keys) == without_column
}

test "any amount ends both warnings, and a grant that starts with the bill needs none" {
  grant = each("{june_gift},0.00", "{june_gift},600", "{lasting_gift},")
  screen = screen_of(bill_of([grant], december, with_used_before), each(every_page))
  expect not screen.contains("overstated") and not screen.contains("used_before")
}

test "the warning counts just the grants that need an amount, and their descriptions ask for it" {
  grants: List<Text> = [
    "Expired,1,5,2026-01-01,2026-01-31,mail,",
    "Known,2,5,2026-01-01,2027-12-31,web,0",
    "Just before,3,5,2026-11-30,2027-12-31,web,",
    "First day,4,5,2026-12-01,2027-12-31,web,",
  ]
  at = each(0..4)
  screen = screen_of(bill_of(grants, december, with_used_before), "g{down.repeat(at)}")
  expect screen.contains("Credit may be overstated for 2 grants ")
  expect screen.contains("used_before") == (at is 0 | 2)
}

test "the warning is still about the file's first day" {
  (starts, warns) = each(("2026-10-31", true), ("2026-11-01", false))
  bill = bill_of(["Gift,1,500,{starts},2027-10-31,web"], two_months)
  expect screen_of(bill, "g", from: each("2026-12-01", "2020-01-01")).contains("overstated")
    == warns
}

// The charges of November and December, without those of 2 to 21 December.
fn with_gap() -> List<Text> { two_months[..31] + two_months[51..] }

test "every page warns of recent days that have no row, and they still count as free" {
  bill = bill_of([gift], with_gap(), plan: [])
  expect row(screen_of(bill), "Site") == "Site 110.00 300.00 ~890.00 ~326.66 ~2027-09-25"
  (from, until) = (each<Str?>(none, "2026-12-25"), each<Str?>(none, "2026-12-31"))
  keys = each(every_page) + each("", "w")
  expect screen_of(bill, keys, from, until).contains("20 of the last 30 days have no charges")
}

test "the warning counts just the days that are averaged, and a row of 0.00 is a row" {
  (charges, recent_days, warning) = each<(List<Text>, DayCount, Str)>(
    (with_gap(), 11, "1 of the last 11 days has"),
    (with_gap() + ["2026-12-02,Map,maps,0.00"], 30, "19 of the last 30 days have"),
    (two_months + ["2027-12-31,Site,web,10"], 30, "29 of the last 30 days have"),
    (["2026-12-27,Site,web,10", "2026-12-31,Site,web,10"], 30, "3 of the last 5 days have"),
  )
  screen = screen_of(bill_of([gift], charges), recent_days: recent_days)
  expect screen.contains("\n{warning} no charges")
  expect not screen_of(bill_of([gift], with_gap()), recent_days: 10).contains("no charges")
}

test "every page warns of repeated rows, and they still count" {
  bill = bill_of([gift], two_months + december, plan: [])
  expect row(screen_of(bill), "Site") == "Site 620.00 300.00 ~380.00 ~6,920.00 ~2027-01-20"
  (from, until) = each<(Str?, Str?)>((none, none), (none, "2026-11-30"), ("2026-12-25", none))
  keys = each(every_page) + each("", "w")
  expect screen_of(bill, keys, from: from, until: until)
    .contains("\n31 repeated rows, the earliest on 2026-12-01,")
}

test "a row is a repeat however it's spelled, unless its amount differs or is 0.00" {
  alike = ["Site,web,9.99", "SITE,web,10", "Site,web,10.00"].map(charge => "2026-11-05,{charge}")
  expect screen_of(bill_of([gift], two_months + alike))
    .contains("\n2 repeated rows, the earliest on 2026-11-05,")
  free: List<Text> = ["2026-11-05,Site,web,0.00", "2026-11-05,Site,web,0.00"]
  expect not screen_of(bill_of([gift], two_months + free)).contains("repeated")
}

test "a sound export has no warning about its rows" {
  for screen in [screen_of(sample_bill()), screen_of(usual_bill())] {
    expect not screen.contains("repeated") and not screen.contains("no charges")
  }
}

// It has few choices, so that days are often missing and rows often alike.
type Few = Int where 0 <= it <= 2
type DrawnDay = Int where 0 <= it <= 7

data DrawnRow { day: DrawnDay, is_blog: Bool, is_dns: Bool, is_upper: Bool, cents: Few }

data Export {
  first: DrawnRow,
  rest: [DrawnRow?; 12],
  recent: DrawnDay,
  from: DrawnDay?,
  until: DrawnDay?,
  choices: [u8; 4],
}

fn Export.rows(self) -> List<DrawnRow> { @rest.filter_map(each => each) + [@first] }

fn DrawnRow.text(self) -> Text {
  use = "{if @is_blog { "blog" } else { "site" }},{if @is_dns { "dns" } else { "web" }}"
  "{date_text(@day)},{if @is_upper { use.upper_ascii() } else { use }},0.0{@cents}"
}

// Its dates are moved to ones that the program accepts.
fn Export.screen(self) -> Text {
  plan: List<Text> = ["daily,App,web,0.01,1970-01-01,"]
  bill = bill_of([], @rows().map(each => each.text()), plan: plan)
  from = @from.map(first => min(first, bill.last_day))
  until = @until.map(last => max(last, max(bill.first_day, from else 0)))
  keys = keys_for(@choices)
  frame_of(App.new(bill, @recent + 1, period_of(bill, from, until)), keys).text()
}

test "whatever is loaded and pressed, the page counts the averaged days that have no row" (
  export: Export,
) {
  days = export.rows().map(each => each.day).sorted()
  averaged = List
    .filled_by(export.recent + 1, back_by => days[days.size - 1] - back_by)
    .filter(each => each >= days[0])
  missing = averaged.count(each => not days.has(each))
  screen = export.screen()
  expect screen.contains("no charges") == (missing > 0)
  if missing > 0 {
    expect screen.contains("\n{missing} of the last {averaged.size} days ha")
  }
}

test "whatever is loaded and pressed, the page counts the rows that repeat an earlier one" (
  export: Export,
) {
  var seen = Set<Text>(), days = List<Day>()
  for drawn in export.rows() {
    if not seen.add(drawn.text().lower_ascii()) and drawn.cents > 0 { days.push(drawn.day) }
  }

  screen = export.screen()
  expect screen.contains("repeated") == not days.is_empty()
  earliest = date_text(days.min() else return)
  expect screen.contains("\n{days.size.with_noun("repeated row")}, the earliest on {earliest},")
}

const overstated = "Credit may be overstated for 1 grant whose use before the bill isn't known."
const too_low = "so the projection may be too low."

fn bill_with_three_warnings() -> Bill {
  bill_of([june_gift], with_gap() + ["2026-12-31,Site,web,10"], plan: [])
}

test "a screen of 80 by 24 has all three warnings whole" {
  keys = each(every_page)
  expect screen_of(bill_with_three_warnings(), keys).lines()[3..6] == [
    overstated,
    "20 of the last 30 days have no charges, {too_low}",
    "1 repeated row, the earliest on 2026-12-31, may be counted twice.",
  ]
}

test "the smallest screen says that there are three warnings, and still has a row" {
  bill = bill_with_three_warnings()
  screen = screen_of(bill, "wx", from: "2026-12-01", until: "2026-12-30", size: (40, 16))
  expect row(screen, "3 warnings") == "3 warnings: Credit may be overstated …"
  expect row(screen, "Site") == "Site 0.00 excluded"
  expect screen.contains("Actual 2026-12-01 to 2026-12-30") and screen.contains("Plan set aside")
  expect screen.contains("Bill ends on 2026-12-31.")
}

test "whatever is pressed, on a screen of any size, the warnings leave room for a row" (
  choices: [u8; 8],
  width: Width,
  height: Height,
) {
  has_plan = each(false, true)
  (from, days) = each<(Str?, Str)>(
    (none, "Actual to 2027-01-17"),
    ("2027-01-02", "Actual 2027-01-02 to 2027-01-17"),
  )
  (recent_days, count, whole) = each<(DayCount, Str, Text)>(
    (1, "1 warning", overstated),
    (30, "2 warnings", "{overstated} 15 of the last 17 days have no charges, {too_low}"),
  )
  var app = app_of(wordy_bill(has_plan), from: from, recent_days: recent_days)
  var session = ui.Session.new(each((40, 16), (40, 21), (width, height)))
  for choice in choices {
    frame = press(edit app, edit session, keys_for([choice]))
    is_counted = frame.text().contains("\n{count}: Credit may be overstated ")
    expect unwrapped(frame.text()).contains(whole)
      or (is_counted and frame.text().lines().size < 28)
    expect frame.text().contains(days)
    status = if app.report.plan_applies { "Plan applies" } else { "Plan set aside" }
    expect frame.text().contains(status) == has_plan
    has_rows = app.page.rows.size + app.page.entries.size > 0
    expect ui.highlighted_text(frame).is_blank() != has_rows
  }
}
