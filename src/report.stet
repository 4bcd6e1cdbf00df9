// Works out the figures for a page.
import ./bill { Bill }
import ./cash_dates { CashDate, CashDates }
import ./fates { Fate }
import ./forecast { DayCount, Usage, is_usage_of }
import ./ledger { Basis, Cents, Item, Ledger, Split }
import ./scope { Grouping, Scope }
import ./summary { Summary, Totals }

pub data Row {
  scope: Scope,
  actual: Totals,
  projected: Totals,
  // It's none if the preview excludes all of the scope's use.
  cash_date: CashDate?,
  // The date with every project, which a preview is compared with.
  baseline: CashDate,
  // What becomes of the whole grant, if the scope is within one.
  fate: Fate?,
}

pub fn Row.totals(self, basis: Basis) -> read Totals {
  if basis is :actual { @actual } else { @projected }
}

// A charge, by its position in the actual or the projected ledger.
pub data Entry { basis: Basis, at: Size }

pub type Listing = by(Grouping) | charges

// A page has rows or entries, as its listing says.
pub data Page {
  rows: List<Row> = [],
  entries: List<Entry> = [],
  // These two help to size the columns. A charge with several payers empties a grant, so they're
  // few.
  largest_charge: Cents = 0,
  divided: List<Entry> = [],
  total: Row,
}

// What follows from carrying the usage forward.
type Outlook { ledger: Ledger, summary: Summary, cash_dates: CashDates, fates: List<Fate> }

fn Outlook.new(bill: Bill, usage: Usage, excluded: Set<Size>) -> Outlook {
  proved require is_usage_of(usage, bill)

  projected = forecast.project(bill, usage, excluded)
  Outlook {
    ledger: projected,
    summary: Summary.new(projected),
    cash_dates: CashDates.new(bill.actual, projected),
    fates: fates.of_grants(bill, projected),
  }
}

// A report is copied at each key, so whatever is large is Frozen.
pub type Report {
  pub readonly bill: Frozen<Bill>,
  pub readonly usage: Frozen<Usage>,
  // The projects that the preview leaves out. There's no preview if it's empty.
  pub readonly excluded: Set<Size>,
  actual: Frozen<Summary>,
  // The outlook with every project, and the one that's shown.
  baseline: Frozen<Outlook>,
  outlook: Frozen<Outlook>,
}
  claim is_usage_of(@usage, @bill)

pub fn Report.new(take bill: Bill, recent_days: DayCount) -> Report {
  usage = Frozen.of(forecast.recent_usage(bill, recent_days))
  actual = Frozen.of(Summary.new(bill.actual))
  baseline = Frozen.of(Outlook.new(bill, usage, Set()))
  Report { bill: Frozen.of(bill), usage, excluded: Set(), actual, baseline, outlook: baseline }
}

pub fn Report.preview_without(edit self, take projects: Set<Size>) {
  // A preview changes nothing but the projection that's shown.
  claim identical(self, Report { ..old self, excluded: @excluded, outlook: @outlook })

  @outlook = if projects.is_empty() {
    @baseline
  } else {
    Frozen.of(Outlook.new(@bill, @usage, projects))
  }

  @excluded = projects
}

pub fn Report.is_preview(self) -> Bool { not @excluded.is_empty() }

pub fn Report.excludes(self, project: Size?) -> Bool { project is some(at) and @excluded.has(at) }

pub fn Report.total_unused(self, basis: Basis) -> Cents {
  fates.total_unused(@outlook.fates, basis)
}

pub fn Report.unused_without_preview(self) -> Cents {
  fates.total_unused(@baseline.fates, :projected)
}

pub fn Report.page(self, scope: Scope, listing: Listing) -> Page {
  var page = Page { total: @row(scope) }
  match listing {
    :by(grouping) => page.rows = scope.parts(grouping, @bill).map(part => @row(part))
    :charges => for basis in Basis.all {
      for at, split in @ledger(basis).splits {
        if not scope.has_split(split, @bill.actual.grants) { continue }
        page.entries.push(Entry { basis, at })
        page.largest_charge = max(page.largest_charge, split.charge.amount)
        if split.is_divided() { page.divided.push(Entry { basis, at }) }
      }
    }
  }

  page
}

fn Report.ledger(self, basis: Basis) -> read Ledger {
  if basis is :actual { @bill.actual } else { @outlook.ledger }
}

pub fn Report.split(self, entry: Entry) -> read Split { @ledger(entry.basis).splits[entry.at] }

// Returns none if the item's project is excluded.
pub fn Report.cash_date_of(self, item: Item) -> CashDate? {
  if @excludes(item.project) { none } else { @outlook.cash_dates.of_item(item) }
}

fn Report.row(self, scope: Scope) -> Row {
  cash_date = @outlook.cash_dates.of(scope)
  baseline = @baseline.cash_dates.of(scope)
  is_excluded = @excludes(scope.project) or (baseline.is_in_use and not cash_date.is_in_use)
  Row {
    scope,
    actual: @actual.totals(scope),
    projected: @outlook.summary.totals(scope),
    cash_date: if is_excluded { none } else { cash_date },
    baseline,
    fate: scope.grant().map(at => @outlook.fates[at]),
  }
}
