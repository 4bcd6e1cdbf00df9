// Writes amounts and dates. Each needs its basis, so that a projected one can't go unmarked.
import time
import extra/tui { Run, Style }
import ./ledger { Basis, Cents, Day }

type Money = Decimal(2)

pub spec fn is_marked(run: Run) -> Bool { run.text.starts_with("~") }

pub fn money(basis: Basis, amount: Cents) -> Run {
  marked(basis, Money.units(amount).text().with_commas())
}

pub fn date(basis: Basis, day: Day) -> Run { marked(basis, "{time.Date.from_day_number(day)}") }

// The color is only a help. The mark is what's left when there's no color, or the text is copied.
pub fn marked(basis: Basis, text: Str) -> Run {
  claim if basis == :projected { result.text.starts_with("~") } else { result.text == text }

  Run { text: if basis is :projected { "~{text}" } else { text }, style: style_of(basis) }
}

pub table style_of(basis: Basis) -> Style {
  :actual    => Style {}
  :projected => Style { color: :cyan }
}

pub fn plain(text: Str) -> Run { Run { text } }

pub fn warning(text: Str) -> Run { Run { text, style: Style { color: :yellow } } }

pub fn preview(text: Str) -> Run { Run { text, style: Style { color: :magenta, bold: true } } }

pub fn aside(text: Str) -> Run { Run { text, style: Style { dim: true } } }

expect money(:actual, 123_456_705).text == "1,234,567.05"
expect money(:projected, 0).text == "~0.00"
expect date(:projected, 31).text == "~1970-02-01"
