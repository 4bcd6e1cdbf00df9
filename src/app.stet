// The state of the interface, and what the treasurer can do to it. It knows nothing of the screen.
import ./bill { Bill }
import ./scope { Scope }
import ./summary { Summary, Totals }

pub data Row { scope: Scope, actual: Totals }

pub data Page { rows: List<Row>, total: Row }

// The state is copied at each key, so whatever is large is Frozen.
pub type App {
  pub readonly bill: Frozen<Bill>,
  pub readonly page: Frozen<Page>,
  pub readonly selected: Size = 0,
}

pub fn App.new(take bill: Bill) -> App {
  actual = Summary.new(bill.actual)
  rows = Scope {}.parts(:project, bill).map(scope => Row { scope, actual: actual.totals(scope) })
  total = Row { scope: Scope {}, actual: actual.totals(Scope {}) }
  App { bill: Frozen.of(bill), page: Frozen.of(Page { rows, total }) }
}

pub fn App.select(edit self, row: Size) { @selected = row }
