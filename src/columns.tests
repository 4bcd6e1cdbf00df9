import time

// The date in a row's "Costs cash from" cell, read back from its text.
fn day_shown(cash_date: CashDate) -> Int? {
  words = cash_from(cash_date).text.words().list()
  dates = words.filter_map(word => time.Date.parse(word.trim_chars(ascii_set("~,"))))
  dates.first()?.day_number()
}

test "whatever a preview does to a row's date, the next column agrees with the dates shown" {
  (since, still_since) = each<(Int?, Int?)>((none, none), (1, none), (1, 1))
  baseline = CashDate { is_in_use: true, since, begins: each<Int?>(none, 5, 9) }
  previewed = CashDate { is_in_use: true, since: still_since, begins: each<Int?>(none, 5, 9) }
  moves = movement(baseline, previewed).text
  expect (moves == "same") == (day_shown(baseline) == day_shown(previewed))
  if moves == "~gone" { expect previewed.begins is none }
  if moves.contains("days") {
    expect day_shown(baseline) is some(before)
      and day_shown(previewed) is some(after)
      and moves == "~+{after - before} days"
  }
}
