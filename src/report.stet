// Works out the figures for a page.
import ./bill { Bill }
import ./cash_dates { CashDate, CashDates }
import ./fates { Fate }
import ./forecast { DayCount, Usage }
import ./ledger { Basis, Cents }
import ./scope { Grouping, Scope }
import ./summary { Summary, Totals }

pub data Row {
  scope: Scope,
  actual: Totals,
  projected: Totals,
  cash_date: CashDate,
  // What becomes of the whole grant, if the scope is within one.
  fate: Fate?,
}

pub fn Row.totals(self, basis: Basis) -> read Totals {
  if basis is :actual { @actual } else { @projected }
}

pub data Page { rows: List<Row>, total: Row }

// What follows from carrying the usage forward.
type Outlook { summary: Summary, cash_dates: CashDates, fates: List<Fate> }

fn Outlook.new(bill: Bill, usage: Usage) -> Outlook {
  projected = forecast.project(bill, usage, Set())
  Outlook {
    summary: Summary.new(projected),
    cash_dates: CashDates.new(bill.actual, projected),
    fates: fates.of_grants(bill, projected),
  }
}

pub type Report {
  pub readonly bill: Bill,
  pub readonly usage: Usage,
  actual: Summary,
  outlook: Outlook,
}

pub fn Report.new(take bill: Bill, recent_days: DayCount) -> Report {
  usage = forecast.recent_usage(bill, recent_days)
  actual = Summary.new(bill.actual)
  outlook = Outlook.new(bill, usage)
  Report { bill, usage, actual, outlook }
}

pub fn Report.total_unused(self, basis: Basis) -> Cents {
  fates.total_unused(@outlook.fates, basis)
}

pub fn Report.page(self, scope: Scope, grouping: Grouping) -> Page {
  Page { rows: scope.parts(grouping, @bill).map(part => @row(part)), total: @row(scope) }
}

fn Report.row(self, scope: Scope) -> Row {
  Row {
    scope,
    actual: @actual.totals(scope),
    projected: @outlook.summary.totals(scope),
    cash_date: @outlook.cash_dates.of(scope),
    fate: scope.grant().map(at => @outlook.fates[at]),
  }
}
