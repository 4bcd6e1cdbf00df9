// Works out the figures for a page.
import ./bill { Bill }
import ./cash_dates { CashDate, CashDates }
import ./fates { Fate }
import ./forecast { DayCount, Usage }
import ./ledger { Basis, Cents, Item, Ledger, Split }
import ./scope { Grouping, Scope }
import ./summary { Summary, Totals }

pub data Row {
  scope: Scope,
  actual: Totals,
  projected: Totals,
  cash_date: CashDate,
  // What becomes of the whole grant, if the scope is within one.
  fate: Fate?,
}

pub fn Row.totals(self, basis: Basis) -> read Totals {
  if basis is :actual { @actual } else { @projected }
}

// A charge, by its position in the actual or the projected ledger.
pub data Entry { basis: Basis, at: Size }

pub type Listing = by(Grouping) | charges

// A page has rows or entries, as its listing says.
pub data Page {
  rows: List<Row> = [],
  entries: List<Entry> = [],
  // These two help to size the columns. A charge with several payers empties a grant, so they're
  // few.
  largest_charge: Cents = 0,
  divided: List<Entry> = [],
  total: Row,
}

// What follows from carrying the usage forward.
type Outlook { ledger: Ledger, summary: Summary, cash_dates: CashDates, fates: List<Fate> }

fn Outlook.new(bill: Bill, usage: Usage) -> Outlook {
  projected = forecast.project(bill, usage, Set())
  Outlook {
    ledger: projected,
    summary: Summary.new(projected),
    cash_dates: CashDates.new(bill.actual, projected),
    fates: fates.of_grants(bill, projected),
  }
}

pub type Report {
  pub readonly bill: Bill,
  pub readonly usage: Usage,
  actual: Summary,
  outlook: Outlook,
}

pub fn Report.new(take bill: Bill, recent_days: DayCount) -> Report {
  usage = forecast.recent_usage(bill, recent_days)
  actual = Summary.new(bill.actual)
  outlook = Outlook.new(bill, usage)
  Report { bill, usage, actual, outlook }
}

pub fn Report.total_unused(self, basis: Basis) -> Cents {
  fates.total_unused(@outlook.fates, basis)
}

pub fn Report.page(self, scope: Scope, listing: Listing) -> Page {
  var page = Page { total: @row(scope) }
  match listing {
    :by(grouping) => page.rows = scope.parts(grouping, @bill).map(part => @row(part))
    :charges => for basis in Basis.all {
      for at, split in @ledger(basis).splits {
        if not scope.has_split(split, @bill.actual.grants) { continue }
        page.entries.push(Entry { basis, at })
        page.largest_charge = max(page.largest_charge, split.charge.amount)
        if split.is_divided() { page.divided.push(Entry { basis, at }) }
      }
    }
  }

  page
}

fn Report.ledger(self, basis: Basis) -> read Ledger {
  if basis is :actual { @bill.actual } else { @outlook.ledger }
}

pub fn Report.split(self, entry: Entry) -> read Split { @ledger(entry.basis).splits[entry.at] }

pub fn Report.cash_date_of(self, item: Item) -> CashDate { @outlook.cash_dates.of_item(item) }

fn Report.row(self, scope: Scope) -> Row {
  Row {
    scope,
    actual: @actual.totals(scope),
    projected: @outlook.summary.totals(scope),
    cash_date: @outlook.cash_dates.of(scope),
    fate: scope.grant().map(at => @outlook.fates[at]),
  }
}
