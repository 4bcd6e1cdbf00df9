// Each amount is under its own heading, and a projected one is marked.
import time
import extra/term_ui as ui
import /src/app { App }
import /src/bill { Bill }
import /src/fixtures { bill_of }
import /src/ledger { Basis }
import /src/rate { DayCount }
import /src/report { Entry, Row }
import ./helpers { Width, app_of, end, keys_for, press, row, screen_of, steps }

// Its actual amounts are all whole, and the dates in its files all end in 1 or 7. So a figure that
// isn't like that can only be projected.
fn round_bill() -> Bill {
  bill_of(
    [
      "Short,1,90,2027-01-01,2027-03-01,web",
      "Long,2,900,2027-01-01,2027-05-01,web;mail",
      "Later,3,20,2027-06-01,2027-07-17,mail",
    ],
    [
      "2027-01-01,Blog,web,10",
      "2027-01-01,Shop,web,3",
      "2027-01-07,Shop,mail,2",
      "2027-01-07,Shop,dns,1",
    ],
    plan: ["daily,App,mail,0.15,2027-01-09,", "once,App,mail,0.25,2027-01-12,"],
  )
}

test "whatever is pressed, on a screen of any size, a projected figure is marked" (
  choices: [u8; 12],
  width: u8,
  height: u8,
) {
  var app = app_of(round_bill()), session = ui.Session.new((width, height % 40))
  for choice in choices {
    frame = press(edit app, edit session, keys_for([choice]))
    for word in frame.text().words() {
      figure = word.trim_chars(ascii_set(".,"))
      if figure.to_float() is not none and figure.contains(".") { expect figure.ends_with(".00") }
      if time.Date.parse(figure) is some(shown) { expect shown.day % 10 is 1 | 7 }
    }
  }
}

// Every item has a charge on the last day, and few of its totals are alike.
fn uneven_bill() -> Bill {
  bill_of(
    [
      "Short,1,11.13,2027-01-01,2027-03-01,web",
      "Long,2,907.51,2027-01-02,2027-05-01,web;mail",
      "Past,0,5.55,2027-01-01,2027-01-01,mail",
    ],
    [
      "2027-01-01,Blog,web,10.07",
      "2027-01-01,Shop,web,3.19",
      "2027-01-01,Shop,mail,0.83",
      "2027-01-07,Blog,web,4.01",
      "2027-01-07,Shop,web,6.47",
      "2027-01-07,Shop,mail,2.29",
      "2027-01-07,Shop,dns,1.61",
    ],
    plan: ["daily,Shop,mail,1.37,2027-01-08,", "once,Blog,web,7.77,2027-01-08,"],
  )
}

// The screen is tall enough that no list scrolls.
const tall = 80

fn written(basis: Basis, cents: Int) -> Text {
  mark = if basis is :projected { "~" } else { "" }
  "{mark}{(cents / 100).with_commas()}.{(cents % 100).zero_pad(2)}"
}

// An amount that belongs under a heading of two lines.
data Figure { heading: (Text, Text), text: Text }

fn row_figures(shown: Row) -> List<Figure> {
  [
    ("Actual", Basis.actual, shown.actual),
    ("Projected", Basis.projected, shown.projected),
  ].flat_map(((title, basis, totals)) => {
    credit = totals.by_grant.sum()
    [("credit", credit), ("cash", totals.cash), ("paid", credit + totals.cash)].map(
      ((word, cents)) => Figure { heading: (title, word), text: written(basis, cents) }
    )
  })
}

fn charge_figures(entry: Entry, app: App) -> List<Figure> {
  split = app.report.split(entry)
  share = match app.place.scope.payer {
    some(:grant(at)) => split.credits.filter(each => each.grant == at).sum(each => each.amount)
    else => split.cash
  }

  [
    ("Whole", "charge", split.charge.amount),
    ("", "Credit", split.credits.sum(each => each.amount)),
    ("", "Cash", split.cash),
    ("Its", "share", share),
  ].map(((top, word, cents)) => Figure { heading: (top, word), text: written(entry.basis, cents) })
}

// The table's heading is below the line that says where the treasurer is.
fn heading_line(lines: [Str]) -> Size {
  (lines.find_where(text => text.starts_with("All")) else panic("it doesn't say where")) + 1
}

// Amounts end where their headings do. Returns how many of them have a column on this screen.
fn expect_under_headings(amounts: [Figure], text: Str, lines: [Str]) -> Size {
  amounts.count(figure => {
    for edge in 1..=text.size {
      top = lines[heading_line(lines)].pad_end(edge).first_bytes(edge)
      bottom = lines[heading_line(lines) + 1].pad_end(edge).first_bytes(edge)
      if top.ends_with(" {figure.heading.0}") and bottom.ends_with(" {figure.heading.1}") {
        expect text.first_bytes(edge).ends_with(" {figure.text}")
        return true
      }
    }

    false
  })
}

test "a name isn't shortened because another has a tab" {
  bill = bill_of([], ["2027-01-01,A\tB,dns,1", "2027-01-01,Archives,dns,1"])
  expect row(screen_of(bill, "c"), "2027-01-01 1 Arch").contains("Archives")
}

test "a tab in a name doesn't move a charge's amounts from under their headings" {
  var app = app_of(bill_of([], ["2027-01-01,Web\tshop,dns,1.23"]))
  var session = ui.Session.new((80, tall))
  lines = press(edit app, edit session, "c").text().lines()
  amounts = charge_figures(app.page.entries[0], app)
  expect expect_under_headings(amounts, lines[heading_line(lines) + 2], lines) == 3
}

test "whatever is pressed, each amount is in its own row and under its own heading" (
  choices: [u8; 8],
  width: Width,
) {
  var app = app_of(uneven_bill()), session = ui.Session.new((width, tall))
  lines = press(edit app, edit session, keys_for(choices)).text().lines()
  table = lines[heading_line(lines) + 2..]
  rows = app.page.rows.map(shown => row_figures(shown))
    + app.page.entries.map(entry => charge_figures(entry, app))
  has_one_payer = app.place.scope.payer is not none or app.place.listing is :by(:grant)
  amount_columns = if has_one_payer { 2 } else if app.place.listing is :charges { 3 } else { 4 }
  for at, amounts in rows {
    found = expect_under_headings(amounts, table[at], lines)
    if width >= 120 { expect found == amount_columns }
  }

  if app.place.listing is :by(_) {
    total = table.first_where(text => text.starts_with("Total")) else panic("it has no total")
    _ = expect_under_headings(row_figures(app.page.total), total, lines)
  }
}

fn unmarked_amounts(choices: [u8], recent_days: DayCount) -> List<Text> {
  keys = keys_for(choices, steps.filter(key => key != end))
  screen_of(uneven_bill(), keys, recent_days: recent_days, size: (160, tall))
    .words()
    .map(word => word.trim_chars(ascii_set(".,")).replace(",", ""))
    .filter(word => word.contains(".") and word.to_float() is not none)
}

// End is left out, since it would choose a different charge in lists of different lengths.
test "whatever is pressed, another projection changes no amount that's unmarked" (
  choices: [u8; 8],
) {
  amounts = unmarked_amounts(choices, 30)
  expect not amounts.is_empty() and amounts == unmarked_amounts(choices, 1)
}
