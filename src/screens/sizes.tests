// What small screens have room for.
import extra/term_ui as ui
import ./bills { launch, usual_bill, wordy_bill }
import ./helpers {
  Height, Width, app_of, described, down, frame_of, keys_for, press, row, screen_of,
}

test "a screen of 21 rows has a description, and one of 20 has just the rule" {
  expect described(screen_of(usual_bill(), size: (80, 21))).trim_end().lines() == [
    "Site",
    "Actual:    1. Gift 310.00 · Cash 300.00",
    "Projected: 1. Gift ~690.00 · Cash ~2,960.00",
  ]
  lines = screen_of(usual_bill(), size: (80, 20)).lines()
  expect lines[17].starts_with("Total") and lines[18] == "─".repeat(80)
  expect lines[19].starts_with("Enter open")
}

test "a narrow screen has both dates, the plan's status and a row" {
  bill = usual_bill(plan: [launch])
  screen = screen_of(bill, "w", from: "2026-12-01", size: (each(40, 72, 73), 16))
  expect screen.contains("Actual 2026-12-01 to 2026-12-31") and screen.contains("Plan set aside")
  expect screen.contains("When the Credits Run Out")
  expect row(screen, "Site").ends_with("~2027-03-11")
}

test "the tallest heading leaves the smallest screen room for a charge" {
  app = app_of(wordy_bill(true), "2027-01-02", each<Str?>(none, "2027-01-17"))
  frame = frame_of(app, "{down}{down}{down}xwc", (40, each(16..=24)))
  expect frame.text().contains("Preview") and ui.highlighted_text(frame).starts_with("2027-01-17")
}

test "whatever is pressed, no number is cut short anywhere on the screen" (
  choices: [u8; 8],
  width: Width,
  height: Height,
) {
  (from, until) =
    each<(Str?, Str?)>((none, none), ("2027-01-02", none), ("2027-01-01", "2027-01-02"))
  var app = app_of(wordy_bill(each(false, true)), from, until)
  var session = ui.Session.new((width, height))
  for choice in choices {
    frame = press(edit app, edit session, keys_for([choice]))
    for word in frame.text().words().filter(word => word.ends_with("…")) {
      // One digit may be the number in a grant's name, and names may be shortened.
      expect not word.starts_with("~") and word.bytes.count(byte => byte.is_digit()) <= 1
    }
  }
}
