// Words the warnings that every page has, and fits them to the screen.
import extra/tui { Run }
import ./figures { date, warning }
import ./prose
import ./report { Report }

// Gives each warning whole if `height` allows. Otherwise one line says how many there are.
pub fn lines(report: Report, width: Size, height: Size) -> List<List<Run>> {
  texts = [overstated_credit(report), missing_days(report), repeated_rows(report)].filter_map(
    text => text
  )
  whole = texts.flat_map(text => prose.wrap([warning(text)], width))
  if whole.size <= height { return whole }

  counted = "{texts.size.with_noun("warning", "warnings")}: {texts.join(" ")}"
  prose.fit([[warning(counted)]], width, 1)
}

fn overstated_credit(report: Report) -> Text? {
  count = report.bill.actual.grants.count(grant => report.bill.may_overstate(grant))
  if count == 0 { return none }
  "Credit may be overstated for {count.with_noun("grant", "grants")} "
    + "whose use before the bill isn't known."
}

fn missing_days(report: Report) -> Text? {
  count = report.missing_days
  if count == 0 { return none }
  "{count.with_commas()} of the last {report.recent.days.with_noun("day", "days")} "
    + "{if count == 1 { "has" } else { "have" }} no charges, so the projection may be too low."
}

fn repeated_rows(report: Report) -> Text? {
  repeats = try report.repeats
  earliest = date(:actual, repeats.earliest).text
  "{repeats.count.with_noun("repeated row")}, the earliest on {earliest}, may be counted twice."
}
