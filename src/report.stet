// Works out the figures for a page.
import ./bill { Bill }
import ./scope { Grouping, Scope }
import ./summary { Summary, Totals }

pub data Row { scope: Scope, actual: Totals }

pub data Page { rows: List<Row>, total: Row }

pub type Report { pub readonly bill: Bill, actual: Summary }

pub fn Report.new(take bill: Bill) -> Report {
  actual = Summary.new(bill.actual)
  Report { bill, actual }
}

pub fn Report.page(self, scope: Scope, grouping: Grouping) -> Page {
  Page { rows: scope.parts(grouping, @bill).map(part => @row(part)), total: @row(scope) }
}

fn Report.row(self, scope: Scope) -> Row { Row { scope, actual: @actual.totals(scope) } }
