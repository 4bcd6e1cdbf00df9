import time
import ./bill { Bill }
import ./fixtures { bill_of, december, gift, small_bill }
import ./rate { DayCount }
import ./report { Row }
import ./screens/bills { launch, usual_bill, wordy_bill }
import ./screens/helpers {
  Height, Width, app_of, back, described, down, end, frame_of, home, keys_for, page_down, page_up,
  press, right, row, screen_of, steps,
}

test "Enter descends from a project to a service to its grants" {
  screen = screen_of(small_bill(), "{down}\r{down}\r")
  expect screen.contains("All › Shop › hosting, by grant")
  expect row(screen, "1. Seed") == "1. Seed 1.00 ~0.00 0.00 2027-12-31 ~2027-01-13"
}

test "a grant opens to show what it paid for each project" {
  screen = screen_of(small_bill(), "g\r")
  expect screen.contains("All › 1. Seed, by project")
  expect row(screen, "Blog") == "Blog 3.00 ~0.00 ~2027-01-14"
}

test "going back returns to the row that was opened, and stops at the top" {
  key = each(back, "\x7f", "\x1b", "{back}{back}")
  expect ui.highlighted_text(frame_of(app_of(small_bill()), "{down}\r{key}")).starts_with("Shop")
}

test "one project can't be grouped by project" {
  expect screen_of(small_bill(), "\rp") == screen_of(small_bill(), "\r")
}

test "a page with no rows has nothing to open" {
  expect screen_of(small_bill(), "g{down}{down}\r\r").contains("All › 3. Spare, by project")
}

test "going back from the charges returns to the rows" {
  expect screen_of(small_bill(), "{down}c{back}") == screen_of(small_bill(), down)
  expect screen_of(small_bill(), "\rcg{back}") == screen_of(small_bill())
}

test "the help says what goes beyond the period, and all of it fits on the screen" {
  screen = screen_of(small_bill(), "?")
  expect screen.contains("may be beyond it") and help.lines().all(text => screen.contains(text))
}

test "? shows the help, which takes the keys until it's closed" {
  expect screen_of(small_bill(), "?").contains("put every project back")
  expect screen_of(small_bill(), each("?x?", "?g\x1b")) == screen_of(small_bill())
}

// Its actual amounts are all whole, and the dates in its files all end in 1 or 7. So a figure that
// isn't like that can only be projected.
fn round_bill() -> Bill {
  bill_of(
    [
      "Short,1,90,2027-01-01,2027-03-01,web",
      "Long,2,900,2027-01-01,2027-05-01,web;mail",
      "Later,3,20,2027-06-01,2027-07-17,mail",
    ],
    [
      "2027-01-01,Blog,web,10",
      "2027-01-01,Shop,web,3",
      "2027-01-07,Shop,mail,2",
      "2027-01-07,Shop,dns,1",
    ],
    plan: ["daily,App,mail,0.15,2027-01-09,", "once,App,mail,0.25,2027-01-12,"],
  )
}

test "whatever is pressed, on a screen of any size, a projected figure is marked" (
  choices: [u8; 12],
  width: u8,
  height: u8,
) {
  var app = app_of(round_bill()), session = ui.Session.new((width, height % 40))
  for choice in choices {
    frame = press(edit app, edit session, keys_for([choice]))
    for word in frame.text().words() {
      figure = word.trim_chars(ascii_set(".,"))
      if figure.to_float() is not none and figure.contains(".") { expect figure.ends_with(".00") }
      if time.Date.parse(figure) is some(shown) { expect shown.day % 10 is 1 | 7 }
    }
  }
}

// Every item has a charge on the last day, and few of its totals are alike.
fn uneven_bill() -> Bill {
  bill_of(
    [
      "Short,1,11.13,2027-01-01,2027-03-01,web",
      "Long,2,907.51,2027-01-02,2027-05-01,web;mail",
      "Past,0,5.55,2027-01-01,2027-01-01,mail",
    ],
    [
      "2027-01-01,Blog,web,10.07",
      "2027-01-01,Shop,web,3.19",
      "2027-01-01,Shop,mail,0.83",
      "2027-01-07,Blog,web,4.01",
      "2027-01-07,Shop,web,6.47",
      "2027-01-07,Shop,mail,2.29",
      "2027-01-07,Shop,dns,1.61",
    ],
    plan: ["daily,Shop,mail,1.37,2027-01-08,", "once,Blog,web,7.77,2027-01-08,"],
  )
}

// The screen is tall enough that no list scrolls.
const tall = 80

fn written(basis: Basis, cents: Int) -> Text {
  mark = if basis is :projected { "~" } else { "" }
  "{mark}{(cents / 100).with_commas()}.{(cents % 100).zero_pad(2)}"
}

// An amount that belongs under a heading of two lines.
data Figure { heading: (Text, Text), text: Text }

fn row_figures(shown: Row) -> List<Figure> {
  [
    ("Actual", Basis.actual, shown.actual),
    ("Projected", Basis.projected, shown.projected),
  ].flat_map(((title, basis, totals)) => {
    credit = totals.by_grant.sum()
    [("credit", credit), ("cash", totals.cash), ("paid", credit + totals.cash)].map(
      ((word, cents)) => Figure { heading: (title, word), text: written(basis, cents) }
    )
  })
}

fn charge_figures(entry: Entry, app: App) -> List<Figure> {
  split = app.report.split(entry)
  share = match app.place.scope.payer {
    some(:grant(at)) => split.credits.filter(each => each.grant == at).sum(each => each.amount)
    else => split.cash
  }

  [
    ("Whole", "charge", split.charge.amount),
    ("", "Credit", split.credits.sum(each => each.amount)),
    ("", "Cash", split.cash),
    ("Its", "share", share),
  ].map(((top, word, cents)) => Figure { heading: (top, word), text: written(entry.basis, cents) })
}

// The table's heading is below the line that says where the treasurer is.
fn heading_line(lines: [Str]) -> Size {
  (lines.find_where(text => text.starts_with("All")) else panic("it doesn't say where")) + 1
}

// Amounts end where their headings do. Returns how many of them have a column on this screen.
fn expect_under_headings(amounts: [Figure], text: Str, lines: [Str]) -> Size {
  amounts.count(figure => {
    for edge in 1..=text.size {
      top = lines[heading_line(lines)].pad_end(edge).first_bytes(edge)
      bottom = lines[heading_line(lines) + 1].pad_end(edge).first_bytes(edge)
      if top.ends_with(" {figure.heading.0}") and bottom.ends_with(" {figure.heading.1}") {
        expect text.first_bytes(edge).ends_with(" {figure.text}")
        return true
      }
    }

    false
  })
}

test "a name isn't shortened because another has a tab" {
  bill = bill_of([], ["2027-01-01,A\tB,dns,1", "2027-01-01,Archives,dns,1"])
  expect row(screen_of(bill, "c"), "2027-01-01 1 Arch").contains("Archives")
}

test "a tab in a name doesn't move a charge's amounts from under their headings" {
  var app = app_of(bill_of([], ["2027-01-01,Web\tshop,dns,1.23"]))
  var session = ui.Session.new((80, tall))
  lines = press(edit app, edit session, "c").text().lines()
  amounts = charge_figures(app.page.entries[0], app)
  expect expect_under_headings(amounts, lines[heading_line(lines) + 2], lines) == 3
}

test "whatever is pressed, each amount is in its own row and under its own heading" (
  choices: [u8; 8],
  width: Width,
) {
  var app = app_of(uneven_bill()), session = ui.Session.new((width, tall))
  lines = press(edit app, edit session, keys_for(choices)).text().lines()
  table = lines[heading_line(lines) + 2..]
  rows = app.page.rows.map(shown => row_figures(shown))
    + app.page.entries.map(entry => charge_figures(entry, app))
  has_one_payer = app.place.scope.payer is not none or app.place.listing is :by(:grant)
  amount_columns = if has_one_payer { 2 } else if app.place.listing is :charges { 3 } else { 4 }
  for at, amounts in rows {
    found = expect_under_headings(amounts, table[at], lines)
    if width >= 120 { expect found == amount_columns }
  }

  if app.place.listing is :by(_) {
    total = table.first_where(text => text.starts_with("Total")) else panic("it has no total")
    _ = expect_under_headings(row_figures(app.page.total), total, lines)
  }
}

fn unmarked_amounts(choices: [u8], recent_days: DayCount) -> List<Text> {
  keys = keys_for(choices, steps.filter(key => key != end))
  screen_of(uneven_bill(), keys, recent_days: recent_days, size: (160, tall))
    .words()
    .map(word => word.trim_chars(ascii_set(".,")).replace(",", ""))
    .filter(word => word.contains(".") and word.to_float() is not none)
}

// End is left out, since it would choose a different charge in lists of different lengths.
test "whatever is pressed, another projection changes no amount that's unmarked" (
  choices: [u8; 8],
) {
  amounts = unmarked_amounts(choices, 30)
  expect not amounts.is_empty() and amounts == unmarked_amounts(choices, 1)
}

test "whatever is pressed, no number is cut short anywhere on the screen" (
  choices: [u8; 8],
  width: Width,
  height: Height,
) {
  (from, until) =
    each<(Str?, Str?)>((none, none), ("2027-01-02", none), ("2027-01-01", "2027-01-02"))
  var app = app_of(wordy_bill(each(false, true)), from, until)
  var session = ui.Session.new((width, height))
  for choice in choices {
    frame = press(edit app, edit session, keys_for([choice]))
    for word in frame.text().words().filter(word => word.ends_with("…")) {
      // One digit may be the number in a grant's name, and names may be shortened.
      expect not word.starts_with("~") and word.bytes.count(byte => byte.is_digit()) <= 1
    }
  }
}

test "the help gives the plan's key and its wordings" {
  words = each("set the plan aside", "~never", "none planned", "only in the plan")
  expect screen_of(bill_of([gift], december, plan: []), "?").contains(words)
}

test "a narrow screen has both dates, the plan's status and a row" {
  bill = usual_bill(plan: [launch])
  screen = screen_of(bill, "w", from: "2026-12-01", size: (each(40, 72, 73), 16))
  expect screen.contains("Actual 2026-12-01 to 2026-12-31") and screen.contains("Plan set aside")
  expect screen.contains("When the Credits Run Out")
  expect row(screen, "Site").ends_with("~2027-03-11")
}

test "the tallest heading leaves the smallest screen room for a charge" {
  app = app_of(wordy_bill(true), "2027-01-02", each<Str?>(none, "2027-01-17"))
  frame = frame_of(app, "{down}{down}{down}xwc", (40, each(16..=24)))
  expect frame.text().contains("Preview") and ui.highlighted_text(frame).starts_with("2027-01-17")
}

test "a screen of 21 rows has a description, and one of 20 has just the rule" {
  expect described(screen_of(usual_bill(), size: (80, 21))).trim_end().lines() == [
    "Site",
    "Actual:    1. Gift 310.00 · Cash 300.00",
    "Projected: 1. Gift ~690.00 · Cash ~2,960.00",
  ]
  lines = screen_of(usual_bill(), size: (80, 20)).lines()
  expect lines[17].starts_with("Total") and lines[18] == "─".repeat(80)
  expect lines[19].starts_with("Enter open")
}

test "Right opens a row as Enter does, and Page Down and Page Up move by a page" {
  opened = screen_of(usual_bill(), right)
  expect opened.contains("All › Site, by service")
  expect opened == screen_of(usual_bill(), "\r")
  (keys, chosen) = each((page_down, "2026-11-09"), ("{page_down}{page_up}", "2026-11-01"))
  expect ui.highlighted_text(frame_of(app_of(usual_bill()), "{right}c{home}{keys}"))
    .starts_with(chosen)
}
