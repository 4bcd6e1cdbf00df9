// Builds a page: its rows or its list of charges, and its total.
part of report

import /src/cash_dates { CashDate, date_of, is_date_of, is_no_sooner }
import /src/fates { Fate, is_fate_of }
import /src/forecast { scenario_of }
import /src/ledger { Basis, Cents, Charge, Item, Ledger }
import /src/proofs/preview
import /src/schedule { Terms }
import /src/scope { Grouping, Scope, is_divided_into, is_listed_in }
import /src/summary { Totals, are_totals_of }

pub data Row {
  scope: Scope,
  actual: Totals,
  projected: Totals,
  // It's none if the preview excludes all of the scope's use.
  cash_date: CashDate?,
  // The date with every project, which a preview is compared with.
  baseline: CashDate,
  // Whether it has recent use, which the plan leaves with no projected charge.
  is_ended_by_plan: Bool,
  // What becomes of the whole grant, if the scope is within one.
  fate: Fate?,
}

pub fn Row.totals(self, basis: Basis) -> read Totals {
  claim result == match basis {
    :actual => @actual
    :projected => @projected
  }

  if basis is :actual { @actual } else { @projected }
}

// A charge, by its position in the actual or the projected ledger.
pub data Entry { basis: Basis, at: Size }

pub type Listing = by(Grouping) | charges

// A page has rows or entries, as its listing says.
pub data Page {
  rows: List<Row> = [],
  entries: List<Entry> = [],
  // These two help to size the columns. A charge with several payers empties a grant, so they're
  // few.
  largest_charge: Cents = 0,
  divided: List<Entry> = [],
  total: Row,
}

// The shown projection decides all of the date but the day in `since`, which is in the past.
spec fn Report.is_shown_date(self, date: CashDate, scope: Scope) -> Bool {
  any own: CashDate {
    is_date_of(own, scope, @history(), @shown.outlook.ledger)
      and own.is_in_use == date.is_in_use
      and own.begins == date.begins
      and (own.since is none) == (date.since is none)
  }
}

// The row's actual and projected amounts are the period's, and its dates and fate are the
// outlook's.
spec fn Report.is_row(self, row: Row) -> Bool {
  actual = @bill.actual
  all_projected = Extent { start: 0, end: @shown.budget.ledger.splits.size }
  are_totals_of(row.actual, row.scope, actual, @extent)
    and are_totals_of(row.projected, row.scope, @shown.budget.ledger, all_projected)
    and is_date_of(row.baseline, row.scope, @history(), @baseline.outlook.ledger)
    and match row.cash_date {
      some(date) => @is_shown_date(date, row.scope) and is_no_sooner(date, row.baseline)
      none => (row.scope.project is some(project) and @excluded.has(project))
        or (row.baseline.is_in_use
          and is_date_of(CashDate {}, row.scope, @history(), @shown.outlook.ledger))
    }
    // A preview may end a row's cash, but it never gives it a different past.
    and (row.cash_date?.since is not some(day) or row.baseline.since == day)
    and match row.scope.payer {
      some(:grant(at)) => at < actual.grants.size
        and row.fate is some(fate)
        and is_fate_of(fate, at, @bill, @shown.outlook.ledger)
      else => row.fate is none
    }
}

spec fn Report.splits(self, basis: Basis) -> [Split] {
  match basis {
    :actual => @bill.actual.splits
    :projected => @shown.budget.ledger.splits
  }
}

// It's one of the scope's charges, and isn't an actual one that's dated outside the period.
spec fn Report.is_listed(self, entry: Entry, scope: Scope) -> Bool {
  @splits(entry.basis).get(entry.at) is some(split)
    and is_listed_in(scope, split)
    and not (entry.basis == :actual and @period.from is some(day) and split.charge.first_day < day)
    and not (entry.basis == :actual and split.charge.first_day > @period.until)
}

// The entries are the scope's charges up to a place in one ledger, once each, with the actual ones
// first.
spec fn Report.are_charges_before(
  self,
  entries: [Entry],
  scope: Scope,
  basis: Basis,
  end: Int,
) -> Bool {
  entries.strictly_sorted((a, b) => is_before(a, b.basis, b.at)) and every entry: Entry {
    entries.has(entry) == (is_before(entry, basis, end) and @is_listed(entry, scope))
  }
}

spec fn is_before(entry: Entry, basis: Basis, at: Int) -> Bool {
  if entry.basis == basis { entry.at < at } else { entry.basis == :actual }
}

// It has each of the scope's charges once, with the actual ones first, and then by date.
spec fn Report.is_charge_list(self, entries: [Entry], scope: Scope) -> Bool {
  every entry: Entry { entries.has(entry) == @is_listed(entry, scope) }
    and entries.strictly_sorted((a, b) => @is_listed_before(a, b))
}

// Those that begin on the same day stay in the order that they're paid.
spec fn Report.is_listed_before(self, a: Entry, b: Entry) -> Bool {
  day_a = @splits(a.basis).get(a.at)?.charge.first_day else 0
  day_b = @splits(b.basis).get(b.at)?.charge.first_day else 0
  if a.basis == b.basis and day_a != day_b { day_a < day_b } else { is_before(a, b.basis, b.at) }
}

// Its rows divide the scope between them, or else it lists each of the scope's charges once.
pub spec fn Report.is_page(self, page: Page, scope: Scope, listing: Listing) -> Bool {
  page.total.scope == scope
    and @is_row(page.total)
    and every row in page.rows { @is_row(row) }
    and match listing {
      :by(grouping) => scope.is_within_one(grouping)
        or is_divided_into(scope, page.rows.map(row => row.scope), @bill)
      :charges => @is_charge_list(page.entries, scope)
    }
}

pub fn Report.page(self, scope: Scope, listing: Listing) -> Page {
  claim @is_page(result, scope, listing)

  var page = Page { total: @row(scope) }
  match listing {
    :by(grouping) => page.rows = scope.parts(grouping, @bill).map(part => @row(part))
    :charges => {
      @list_charges(edit page, scope, :actual)
      @list_charges(edit page, scope, :projected)
      page.entries = @by_date(page.entries)
    }
  }

  page
}

fn Report.list_charges(self, edit page: Page, scope: Scope, basis: Basis) {
  proved require @are_charges_before(page.entries, scope, basis, 0)
  claim @are_charges_before(page.entries, scope, basis, @splits(basis).size)

  for at, split in @ledger(basis).splits {
    invariant @are_charges_before(page.entries, scope, basis, at)

    if basis is :actual and not @extent.start <= at < @extent.end { continue }
    if not scope.has_split(split, @bill.actual.grants) { continue }
    page.entries.push(Entry { basis, at })
    page.largest_charge = max(page.largest_charge, split.charge.amount)
    if split.is_divided() { page.divided.push(Entry { basis, at }) }
  }
}

// A projected ledger isn't quite in order of date, since a rate of under a cent a day costs nothing
// on the first days of a stretch.
fn Report.by_date(self, entries: [Entry]) -> List<Entry> {
  proved require every entry in entries { entry.at < @splits(entry.basis).size }
  proved require entries.strictly_sorted((a, b) => is_before(a, b.basis, b.at))
  claim every entry: Entry { result.has(entry) == entries.has(entry) }
  claim result.strictly_sorted((a, b) => @is_listed_before(a, b))

  entries.sorted_by(entry => (entry.basis is :projected, @split(entry).charge.first_day, entry.at))
}

fn Report.ledger(self, basis: Basis) -> read Ledger {
  if basis is :actual { @bill.actual } else { @shown.budget.ledger }
}

pub fn Report.split(self, entry: Entry) -> read Split {
  claim result == @splits(entry.basis)[entry.at]

  @ledger(entry.basis).splits[entry.at]
}

// Returns what the plan says of each day of a projected charge.
pub fn Report.terms_of(self, charge: Charge) -> Terms {
  rate = @baseline.usage.rates.first_where(each => each.item == charge.item)
    else panic("it was projected")
  rate.span_on(charge.first_day).terms
}

// Returns none if the item's project is excluded.
pub fn Report.cash_date_of(self, item: Item) -> CashDate? {
  claim result
    == if @excluded.has(item.project) {
      none
    } else {
      date_of(item, @history(), @shown.outlook.ledger.splits)
    }

  if @excludes(item.project) { none } else { @shown.outlook.cash_dates.of_item(item) }
}

pub fn Report.is_item_ended_by_plan(self, item: Item) -> Bool {
  scope = Scope { project: item.project, service: item.service }
  @is_ended_by_plan(scope, @baseline.outlook.cash_dates.of_item(item))
}

// `baseline` is the scope's date with every project. An average may come to nothing before the
// calendar ends, and that isn't the plan's doing.
fn Report.is_ended_by_plan(self, scope: Scope, baseline: CashDate) -> Bool {
  @plan_applies and not baseline.is_in_use and @recent.rates.any(rate => {
    scope.has_item(rate.item, @bill.actual.grants) and rate.average.has_any_cost()
  })
}

fn Report.row(self, scope: Scope) -> Row {
  claim result.scope == scope and @is_row(result)

  cash_date = @shown.outlook.cash_dates.of(scope)
  baseline = @baseline.outlook.cash_dates.of(scope)
  proof preview.scope_is_no_sooner(
    cash_date,
    baseline,
    scope,
    @history(),
    @baseline.outlook.ledger,
    @shown.outlook.ledger,
    scenario_of(@bill, @baseline.usage),
    @excluded,
    @baseline.usage.horizon,
  )
  is_excluded = @excludes(scope.project) or (baseline.is_in_use and not cash_date.is_in_use)

  // The cash that an excluded project has paid stays paid, so it still counts toward `since`.
  shown = CashDate {
    ..cash_date,
    since: if cash_date.since is none { none } else { baseline.since },
  }

  Row {
    scope,
    actual: @actual.totals(scope),
    projected: @shown.budget.summary.totals(scope),
    cash_date: if is_excluded { none } else { shown },
    baseline,
    is_ended_by_plan: @is_ended_by_plan(scope, baseline),
    fate: scope.grant().map(at => @shown.outlook.fates[at]),
  }
}
