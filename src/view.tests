// Moving from page to page, and the help. What the pages show is tested in screens/, by subject.
import ./fixtures { bill_of, december, gift, small_bill }
import ./screens/bills { usual_bill }
import ./screens/helpers {
  app_of, back, down, frame_of, home, page_down, page_up, right, row, screen_of,
}

test "Enter descends from a project to a service to its grants" {
  screen = screen_of(small_bill(), "{down}\r{down}\r")
  expect screen.contains("All › Shop › hosting, by grant")
  expect row(screen, "1. Seed") == "1. Seed 1.00 ~0.00 0.00 2027-12-31 ~2027-01-13"
}

test "a grant opens to show what it paid for each project" {
  screen = screen_of(small_bill(), "g\r")
  expect screen.contains("All › 1. Seed, by project")
  expect row(screen, "Blog") == "Blog 3.00 ~0.00 ~2027-01-14"
}

test "Right opens a row as Enter does, and Page Down and Page Up move by a page" {
  opened = screen_of(usual_bill(), right)
  expect opened.contains("All › Site, by service")
  expect opened == screen_of(usual_bill(), "\r")
  (keys, chosen) = each((page_down, "2026-11-09"), ("{page_down}{page_up}", "2026-11-01"))
  expect ui.highlighted_text(frame_of(app_of(usual_bill()), "{right}c{home}{keys}"))
    .starts_with(chosen)
}

test "going back returns to the row that was opened, and stops at the top" {
  key = each(back, "\x7f", "\x1b", "{back}{back}")
  expect ui.highlighted_text(frame_of(app_of(small_bill()), "{down}\r{key}")).starts_with("Shop")
}

test "going back from the charges returns to the rows" {
  expect screen_of(small_bill(), "{down}c{back}") == screen_of(small_bill(), down)
  expect screen_of(small_bill(), "\rcg{back}") == screen_of(small_bill())
}

test "one project can't be grouped by project" {
  expect screen_of(small_bill(), "\rp") == screen_of(small_bill(), "\r")
}

test "a page with no rows has nothing to open" {
  expect screen_of(small_bill(), "g{down}{down}\r\r").contains("All › 3. Spare, by project")
}

test "? shows the help, which takes the keys until it's closed" {
  expect screen_of(small_bill(), "?").contains("put every project back")
  expect screen_of(small_bill(), each("?x?", "?g\x1b")) == screen_of(small_bill())
}

test "the help says what goes beyond the period, and all of it fits on the screen" {
  screen = screen_of(small_bill(), "?")
  expect screen.contains("may be beyond it") and help.lines().all(text => screen.contains(text))
}

test "the help gives the plan's key and its wordings" {
  words = each("set the plan aside", "~never", "none planned", "only in the plan")
  expect screen_of(bill_of([gift], december, plan: []), "?").contains(words)
}
