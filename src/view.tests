// A Session runs the view with no terminal.
import ./fixtures { small_bill }

fn screen_after(keys: Str) -> Text {
  var app = App.new(small_bill()), session = ui.Session.new((80, 24))
  session.send_keys(keys)
  frame = session.render((edit provider) => with ui.View = edit provider { show(edit app) })
  frame.text()
}

// Returns the first line that starts with these words, with one space between its cells.
fn row(screen: Str, start: Str) -> Text {
  lines = screen.lines().map(text => text.words().list().join(" "))
  lines.first_where(text => text.starts_with(start)) else panic("no {start} in\n{screen}")
}

test "the first screen has each project's credit and cash" {
  screen = screen_after("")
  expect screen.contains("Actual to 2027-01-03")
  expect row(screen, "Blog") == "Blog 6.00 0.00"
  expect row(screen, "Shop") == "Shop 3.00 0.30"
  expect row(screen, "Total") == "Total 9.00 0.30"
}
