// Works out the figures for a page.
import ./bill { Bill }
import ./cash_dates { CashDate, CashDates, date_of, is_date_of, is_no_sooner }
import ./daily { Scenario, balances, fees_on, is_carried, is_closed_on, is_projection }
import ./fates { Fate, is_fate_of }
import ./flaws { Repeats }
import ./forecast { Usage, is_under, is_usage_of, scenario_of }
import ./ledger { Basis, Cents, Charge, Day, Extent, Item, Ledger, Split, paid_by }
import ./period { Period }
import ./plan { Planned, changes_for }
import ./proofs/planning
import ./proofs/preview
import ./rate { DayCount }
import ./schedule { Terms }
import ./scope { Grouping, Scope, is_divided_into, is_listed_in }
import ./summary { Summary, Totals, are_totals_of }

pub data Row {
  scope: Scope,
  actual: Totals,
  projected: Totals,
  // It's none if the preview excludes all of the scope's use.
  cash_date: CashDate?,
  // The date with every project, which a preview is compared with.
  baseline: CashDate,
  // Whether it has recent use, which the plan leaves with no projected charge.
  is_ended_by_plan: Bool,
  // What becomes of the whole grant, if the scope is within one.
  fate: Fate?,
}

pub fn Row.totals(self, basis: Basis) -> read Totals {
  claim result == match basis {
    :actual => @actual
    :projected => @projected
  }

  if basis is :actual { @actual } else { @projected }
}

// A charge, by its position in the actual or the projected ledger.
pub data Entry { basis: Basis, at: Size }

pub type Listing = by(Grouping) | charges

// A page has rows or entries, as its listing says.
pub data Page {
  rows: List<Row> = [],
  entries: List<Entry> = [],
  // These two help to size the columns. A charge with several payers empties a grant, so they're
  // few.
  largest_charge: Cents = 0,
  divided: List<Entry> = [],
  total: Row,
}

spec fn is_ledger_of(ledger: Ledger, scenario: Scenario, bill: Bill, through: Int) -> Bool {
  ledger.basis == :projected
    and ledger.grants == bill.actual.grants
    and ledger.opening == bill.actual.left
    and is_projection(ledger.splits, scenario, through)
    and ledger.left == balances(scenario, through + 1, 0)
}

// What follows from carrying the usage forward to the horizon. The period plays no part in it.
type Outlook { ledger: ProofOnly<Ledger>, cash_dates: CashDates, fates: List<Fate> }

// Its ledger is the scenario's projection, and all its figures are that ledger's. Its cash dates
// look back at just the actual charges in `history`.
spec fn is_outlook_of(
  outlook: Outlook,
  scenario: Scenario,
  bill: Bill,
  history: [Split],
  horizon: Int,
) -> Bool {
  ledger = outlook.ledger
  is_ledger_of(ledger, scenario, bill, horizon)
    and outlook.cash_dates.actual == history
    and identical(outlook.cash_dates.projected, ledger)
    and outlook.fates.size == bill.actual.grants.size
    and every at, fate in outlook.fates { is_fate_of(fate, at, bill, ledger) }
}

fn Outlook.new(bill: Bill, usage: Usage, excluded: Set<Size>, history: [Split]) -> Outlook {
  proved require is_usage_of(usage, bill)
  claim is_outlook_of(
    result,
    scenario_of(bill, usage).without(excluded),
    bill,
    history,
    usage.horizon,
  )

  projected = forecast.project(bill, usage, excluded, usage.horizon)
  Outlook {
    ledger: proof_only(projected),
    cash_dates: CashDates.new(history, projected),
    fates: fates.of_grants(bill, projected),
  }
}

// The projected charges of the period, and their totals.
type Budget { ledger: Ledger, summary: Summary }

spec fn is_budget_of(budget: Budget, scenario: Scenario, bill: Bill, until: Int) -> Bool {
  is_ledger_of(budget.ledger, scenario, bill, until)
    and identical(budget.summary.source, budget.ledger)
    and budget.summary.extent == Extent { start: 0, end: budget.ledger.splits.size }
}

fn Budget.new(bill: Bill, usage: Usage, excluded: Set<Size>, until: Day) -> Budget {
  proved require is_usage_of(usage, bill)
  claim is_budget_of(result, scenario_of(bill, usage).without(excluded), bill, until)

  projected = forecast.project(bill, usage, excluded, until)
  whole = Extent { start: 0, end: projected.splits.size }
  Budget { ledger: projected, summary: Summary.new(projected, whole) }
}

// A report is copied at each key, so whatever is large is Frozen.
pub type Report {
  pub readonly bill: Frozen<Bill>,
  // The usage with no plan, and the one that's projected.
  pub readonly recent: Frozen<Usage>,
  pub readonly usage: Frozen<Usage>,
  // How many of the days that are averaged have no charge at all.
  pub readonly missing_days: Size,
  pub readonly repeats: Repeats?,
  // It's false if there's no plan, or it's set aside.
  pub readonly plan_applies: Bool,
  pub readonly period: Period,
  // Which of the bill's charges are in the period.
  extent: Extent,
  // The projects that the preview leaves out. There's no preview if it's empty.
  pub readonly excluded: Set<Size>,
  // The totals of the period's actual charges, and of those after it.
  actual: Frozen<Summary>,
  later: Frozen<Summary>,
  budget: Frozen<Budget>,
  // The outlook with every project, and the one that's shown.
  baseline: Frozen<Outlook>,
  outlook: Frozen<Outlook>,
}
  claim is_usage_of(@recent, @bill) and is_usage_of(@usage, @bill)
  claim every rate in @recent.rates { rate.changes.is_empty() }
  claim if @plan_applies {
    is_under(@usage, @recent, @bill.plan) and identical(@usage, @recent.under(@bill.plan))
  } else {
    identical(@usage, @recent)
  }
  claim @usage.days <= @bill.last_day - @bill.first_day + 1
  claim @missing_days == flaws.missing_days(@bill, @usage.days)
  claim @repeats == flaws.repeats(@bill)
  claim @extent == @period.extent_in(@bill)
  claim identical(@actual, Summary.new(@bill.actual, @extent))
  claim identical(@actual.source, @bill.actual) and @actual.extent == @extent
  claim identical(@later.source, @bill.actual)
    and @later.extent.start == @extent.end
    and @later.extent.end == @bill.actual.splits.size
  claim is_budget_of(@budget, scenario_of(@bill, @usage).without(@excluded), @bill, @period.until)
  claim is_outlook_of(
    @baseline,
    scenario_of(@bill, @usage),
    @bill,
    @bill.actual.splits[@extent.start..],
    @usage.horizon,
  )
  claim is_outlook_of(
    @outlook,
    scenario_of(@bill, @usage).without(@excluded),
    @bill,
    @bill.actual.splits[@extent.start..],
    @usage.horizon,
  )

  // Nothing else goes into a budget, so `from` doesn't.
  claim identical(@budget, Budget.new(@bill, @usage, @excluded, @period.until))

  // Nothing else goes into an outlook, so the period doesn't.
  claim identical(
    @baseline,
    Outlook.new(@bill, @usage, Set(), @bill.actual.splits[@extent.start..]),
  )
  claim if @excluded.is_empty() {
    identical(@outlook, @baseline)
  } else {
    identical(@outlook, Outlook.new(@bill, @usage, @excluded, @bill.actual.splits[@extent.start..]))
  }

// The actual charges that a "since" date looks back at: those of the period, and any later ones.
spec fn Report.history(self) -> [Split] { @bill.actual.splits[@extent.start..] }

// The shown projection decides all of the date but the day in `since`, which is in the past.
spec fn Report.is_shown_date(self, date: CashDate, scope: Scope) -> Bool {
  any own: CashDate {
    is_date_of(own, scope, @history(), @outlook.ledger)
      and own.is_in_use == date.is_in_use
      and own.begins == date.begins
      and (own.since is none) == (date.since is none)
  }
}

// The row's actual and projected amounts are the period's, and its dates and fate are the
// outlook's.
spec fn Report.is_row(self, row: Row) -> Bool {
  actual = @bill.actual
  all_projected = Extent { start: 0, end: @budget.ledger.splits.size }
  are_totals_of(row.actual, row.scope, actual, @extent)
    and are_totals_of(row.projected, row.scope, @budget.ledger, all_projected)
    and is_date_of(row.baseline, row.scope, @history(), @baseline.ledger)
    and match row.cash_date {
      some(date) => @is_shown_date(date, row.scope) and is_no_sooner(date, row.baseline)
      none => (row.scope.project is some(project) and @excluded.has(project))
        or (row.baseline.is_in_use
          and is_date_of(CashDate {}, row.scope, @history(), @outlook.ledger))
    }
    // A preview may end a row's cash, but it never gives it a different past.
    and (row.cash_date?.since is not some(day) or row.baseline.since == day)
    and match row.scope.payer {
      some(:grant(at)) => at < actual.grants.size
        and row.fate is some(fate)
        and is_fate_of(fate, at, @bill, @outlook.ledger)
      else => row.fate is none
    }
}

spec fn Report.splits(self, basis: Basis) -> [Split] {
  match basis {
    :actual => @bill.actual.splits
    :projected => @budget.ledger.splits
  }
}

// It's one of the scope's charges, and isn't an actual one that's dated outside the period.
spec fn Report.is_listed(self, entry: Entry, scope: Scope) -> Bool {
  @splits(entry.basis).get(entry.at) is some(split)
    and is_listed_in(scope, split)
    and not (entry.basis == :actual and @period.from is some(day) and split.charge.first_day < day)
    and not (entry.basis == :actual and split.charge.first_day > @period.until)
}

// The entries are the scope's charges up to a place in one ledger, once each, with the actual ones
// first.
spec fn Report.are_charges_before(
  self,
  entries: [Entry],
  scope: Scope,
  basis: Basis,
  end: Int,
) -> Bool {
  entries.strictly_sorted((a, b) => is_before(a, b.basis, b.at)) and every entry: Entry {
    entries.has(entry) == (is_before(entry, basis, end) and @is_listed(entry, scope))
  }
}

spec fn is_before(entry: Entry, basis: Basis, at: Int) -> Bool {
  if entry.basis == basis { entry.at < at } else { entry.basis == :actual }
}

// It has each of the scope's charges once, with the actual ones first, and then by date.
spec fn Report.is_charge_list(self, entries: [Entry], scope: Scope) -> Bool {
  every entry: Entry { entries.has(entry) == @is_listed(entry, scope) }
    and entries.strictly_sorted((a, b) => @is_listed_before(a, b))
}

// Those that begin on the same day stay in the order that they're paid.
spec fn Report.is_listed_before(self, a: Entry, b: Entry) -> Bool {
  day_a = @splits(a.basis).get(a.at)?.charge.first_day else 0
  day_b = @splits(b.basis).get(b.at)?.charge.first_day else 0
  if a.basis == b.basis and day_a != day_b { day_a < day_b } else { is_before(a, b.basis, b.at) }
}

// Its rows divide the scope between them, or else it lists each of the scope's charges once.
pub spec fn Report.is_page(self, page: Page, scope: Scope, listing: Listing) -> Bool {
  page.total.scope == scope
    and @is_row(page.total)
    and every row in page.rows { @is_row(row) }
    and match listing {
      :by(grouping) => scope.is_within_one(grouping)
        or is_divided_into(scope, page.rows.map(row => row.scope), @bill)
      :charges => @is_charge_list(page.entries, scope)
    }
}

pub fn Report.new(take bill: Bill, recent_days: DayCount, period: Period) -> Report {
  claim identical(result.bill, old bill) and result.excluded.is_empty()
  claim result.usage.days == min(recent_days, result.bill.last_day - result.bill.first_day + 1)
  claim identical(result.recent, forecast.recent_usage(result.bill, recent_days))
  claim result.plan_applies == result.bill.has_plan
  claim result.period == period

  recent = Frozen.of(forecast.recent_usage(bill, recent_days))
  usage = if bill.has_plan { Frozen.of(recent.under(bill.plan)) } else { recent }
  missing_days = flaws.missing_days(bill, recent.days)
  repeats = flaws.repeats(bill)
  extent = period.extent_in(bill)
  after = Extent { start: extent.end, end: bill.actual.splits.size }
  actual = Frozen.of(Summary.new(bill.actual, extent))
  later = Frozen.of(Summary.new(bill.actual, after))
  budget = Frozen.of(Budget.new(bill, usage, Set(), period.until))
  baseline = Frozen.of(Outlook.new(bill, usage, Set(), bill.actual.splits[extent.start..]))
  Report {
    bill: Frozen.of(bill),
    recent,
    usage,
    missing_days,
    repeats,
    plan_applies: bill.has_plan,
    period,
    extent,
    excluded: Set(),
    actual,
    later,
    budget,
    baseline,
    outlook: baseline,
  }
}

pub fn Report.preview_without(edit self, take projects: Set<Size>) {
  // A preview changes nothing but the projection that's shown.
  claim identical(self, Report {
    ..old self,
    excluded: @excluded,
    budget: @budget,
    outlook: @outlook,
  })

  claim identical(@excluded, old projects)

  @budget = Frozen.of(Budget.new(@bill, @usage, projects, @period.until))
  @outlook = if projects.is_empty() {
    @baseline
  } else {
    Frozen.of(Outlook.new(@bill, @usage, projects, @bill.actual.splits[@extent.start..]))
  }

  @excluded = projects
}

// Sets the plan aside, or brings it back.
pub fn Report.toggle_plan(edit self) {
  claim @plan_applies == if @bill.has_plan { not old @plan_applies } else { old @plan_applies }

  // It changes nothing but the projections.
  claim identical(self, Report {
    ..old self,
    usage: @usage,
    plan_applies: @plan_applies,
    budget: @budget,
    baseline: @baseline,
    outlook: @outlook,
  })

  if not @bill.has_plan { return }
  @plan_applies = not @plan_applies
  @usage = if @plan_applies { Frozen.of(@recent.under(@bill.plan)) } else { @recent }
  @budget = Frozen.of(Budget.new(@bill, @usage, @excluded, @period.until))
  @baseline = Frozen.of(Outlook.new(@bill, @usage, Set(), @bill.actual.splits[@extent.start..]))
  @outlook = if @excluded.is_empty() {
    @baseline
  } else {
    Frozen.of(Outlook.new(@bill, @usage, @excluded, @bill.actual.splits[@extent.start..]))
  }
}

// It holds of each item too, so one that costs cash already can't hide another that's made to
// sooner.
pub proof fn preview_is_never_sooner(report: Report, item: Item) {
  claim is_no_sooner(
    date_of(item, report.history(), report.outlook.ledger.splits),
    date_of(item, report.history(), report.baseline.ledger.splits),
  )

  preview.item_is_no_sooner(
    item,
    report.history(),
    report.baseline.ledger.splits,
    report.outlook.ledger.splits,
    scenario_of(report.bill, report.usage),
    report.excluded,
    report.usage.horizon,
  )
}

// No gift is spent twice, whether it's followed to the period's end or for as long as it lasts.
pub proof fn no_grant_is_overspent(report: Report, at: Size) {
  require at < report.bill.actual.grants.size

  spec grant = report.bill.actual.grants[at]
  claim every projected in [report.budget.ledger.splits, report.outlook.ledger.splits] {
    (grant.used_before else 0)
        + report.bill.actual.splits.sum(split => paid_by(at, split.credits))
        + projected.sum(split => paid_by(at, split.credits))
      <= grant.amount
  }
}

// Two reports that differ in their last days have the same cash dates and fates. If both reach the
// bill's end, they have the same actual figures too.
pub proof fn period_changes_only_amounts(a: Report, b: Report, scope: Scope, item: Item) {
  require identical(a.bill, b.bill), identical(a.recent, b.recent)
  require identical(a.excluded, b.excluded),
    a.plan_applies == b.plan_applies,
    a.period.from == b.period.from
  claim if a.row(scope) returns one and b.row(scope) returns other {
    one == Row { ..other, actual: one.actual, projected: one.projected }
      and (min(a.period.until, b.period.until) < a.bill.last_day or one.actual == other.actual)
  }

  claim a.cash_date_of(item) == b.cash_date_of(item)
  claim a.still_to_expire() == b.still_to_expire()
  claim min(a.period.until, b.period.until) < a.bill.last_day
    or a.expired_unused() == b.expired_unused()
  claim a.unused_without_preview() == b.unused_without_preview()

  // A period that reaches the bill's end has all of its charges.
  prove every each in [a, b] {
    each.period.until < each.bill.last_day or each.extent.end == each.bill.actual.splits.size
  }
}

// Two reports that differ in their first days project the same charges and amounts.
pub proof fn from_changes_no_projected_amount(a: Report, b: Report, scope: Scope) {
  require identical(a.bill, b.bill), identical(a.recent, b.recent), a.period.until == b.period.until
  require identical(a.excluded, b.excluded), a.plan_applies == b.plan_applies
  claim a.splits(:projected) == b.splits(:projected)
  claim if a.row(scope) returns one and b.row(scope) returns other {
    one.projected == other.projected
  }
}

// A first day on or before the oldest charge gives the same rows as none.
pub proof fn early_from_changes_nothing(a: Report, b: Report, scope: Scope) {
  require identical(a.bill, b.bill), identical(a.recent, b.recent), a.period.until == b.period.until
  require identical(a.excluded, b.excluded), a.plan_applies == b.plan_applies
  require a.period.from is some(day) and day <= a.bill.first_day, b.period.from is none
  claim if a.row(scope) returns one and b.row(scope) returns other { one == other }

  // Neither leaves a charge out.
  prove a.extent.start == 0 and b.extent.start == 0
}

// Leaving charges out gives no credit back, so none seems to last longer or to go unused.
pub proof fn from_changes_no_fate(
  bill: Bill,
  usage: Usage,
  excluded: Set<Size>,
  a: [Split],
  b: [Split],
) {
  require is_usage_of(usage, bill)
  claim if Outlook.new(bill, usage, excluded, a) returns one
      and Outlook.new(bill, usage, excluded, b) returns other {
    one.fates == other.fates
  }
}

pub proof fn since_is_never_before_from(report: Report, row: Row, item: Item, first: Day) {
  require report.period.from == first, report.is_row(row)
  claim every since in [
    row.baseline.since,
    row.cash_date?.since,
    report.cash_date_of(item)?.since,
  ] {
    since is not some(day) or day >= first
  }

  // A "since" date is the day of a charge in the history.
  prove every split in report.history() { split.charge.first_day >= first }
  prove every projected in [report.baseline.ledger.splits, report.outlook.ledger.splits] {
    every each: Item {
      date_of(each, report.history(), projected).since is not some(day) or day >= first
    }
  }
}

// Before a plan's earliest date, each day costs what it would with no plan, and is paid alike.
pub proof fn plan_changes_nothing_earlier(report: Report, day: Day) {
  require every row in report.bill.plan {
    every change in row.changes { day < planning.starts_on(change) }
  }

  spec shown = scenario_of(report.bill, report.usage).without(report.excluded)
  spec unplanned = scenario_of(report.bill, report.recent).without(report.excluded)
  claim planning.is_same_day(shown, unplanned, day)

  prove every rate in report.usage.rates {
    every change in rate.changes { day < planning.starts_on(change) }
  }

  planning.previews_are_alike(day + 1, report.usage.rates, report.recent.rates, report.excluded)
  planning.days_are_alike(day + 1, shown, unplanned, day)
}

// A day's fees for a use are in exactly one of the period's charges, if its project is still open.
pub proof fn each_fee_is_charged_once(report: Report, item: Item, day: Day) {
  require report.plan_applies, any row in report.bill.plan { row.item() == item }
  require not report.excluded.has(item.project), report.bill.last_day < day <= report.period.until

  spec changes = changes_for(item, report.bill.plan)

  require fees_on(changes, day) > 0, not is_closed_on(changes, day)

  claim any rate in report.usage.rates {
    rate.item == item
      and rate.changes == changes
      and planning.is_charged_once(report.budget.ledger.splits, rate, day)
  }

  shown = scenario_of(report.bill, report.usage).without(report.excluded)

  // A planned use has a rate, which the preview keeps.
  prove any rate in report.usage.rates { rate.item == item }
  prove any rate in shown.rates { rate.item == item }
  turn = shown.rates.find_where(rate => rate.item == item) else return
  planning.fees_are_charged(report.budget.ledger.splits, shown, report.period.until, turn, day)
}

// Whatever the plan's other rows say, a project is charged nothing from the day that it closes.
pub proof fn closed_project_is_charged_nothing(report: Report, row: Planned, from: Day) {
  require report.plan_applies, report.bill.plan.has(row)
  require row.service is none, row.changes.has(:close(from))
  claim every split in report.budget.ledger.splits {
    if split.charge.item.project == row.project { split.charge.last_day < from }
  } by {
    shown = scenario_of(report.bill, report.usage).without(report.excluded)
    if shown.rates.find_where(rate => rate.item == split.charge.item) is some(turn) {
      planning.ends_before_close(split, shown, turn)
      prove shown.rates[turn].changes == changes_for(split.charge.item, report.bill.plan)
      prove shown.rates[turn].changes.has(:close(from))
    }
  }
}

pub fn Report.last_actual_day(self) -> Day { min(@period.until, @bill.last_day) }

pub fn Report.is_preview(self) -> Bool { not @excluded.is_empty() }

pub fn Report.excludes(self, project: Size?) -> Bool { project is some(at) and @excluded.has(at) }

// What a ledger has left of the grants whose last days are from `first` to `last`.
spec fn unused_in(ledger: Ledger, first: Int?, last: Int?) -> Int {
  range_list(0, ledger.grants.size).sum(at => {
    expires = ledger.grants[at].expires
    if (first else expires) <= expires <= (last else expires) { ledger.left[at] } else { 0 }
  })
}

// The credit that expired unused on one of the period's actual days.
pub fn Report.expired_unused(self) -> Cents {
  claim result == unused_in(@bill.actual, @period.from, min(@period.until, @bill.last_day))

  var total = 0
  for at, grant in @bill.actual.grants {
    if @period.from is some(day) and grant.expires < day { continue }
    if grant.expires <= @last_actual_day() { total += @bill.actual.left[at] }
  }

  total
}

// The credit that will expire unused after the bill's last day, whatever the period.
pub fn Report.still_to_expire(self) -> Cents {
  claim result == unused_in(@outlook.ledger, @bill.last_day + 1, none)

  fates.still_to_expire(@outlook.fates)
}

pub fn Report.unused_without_preview(self) -> Cents {
  claim result == unused_in(@baseline.ledger, @bill.last_day + 1, none)

  fates.still_to_expire(@baseline.fates)
}

// What a grant paid of the charges that are before the period.
pub fn Report.credit_before_period(self, grant: Size) -> Cents {
  require grant < @bill.actual.grants.size
  claim result == @bill.actual.splits[..@extent.start].sum(split => paid_by(grant, split.credits))

  spent = @bill.actual.opening[grant] - @bill.actual.left[grant]
  within = @actual.totals(Scope {}).by_grant[grant]

  // Each charge is before the period, in it or after it.
  spec splits = @bill.actual.splits
  prove within == splits[@extent.start..@extent.end].sum(split => paid_by(grant, split.credits))
  proof payments_add_up(grant, splits, @extent)
  spent - within - @credit_after_period(grant)
}

proof fn payments_add_up(grant: Size, splits: [Split], extent: Extent) {
  require extent.end <= splits.size
  claim splits.sum(split => paid_by(grant, split.credits))
    == splits[..extent.start].sum(split => paid_by(grant, split.credits))
      + splits[extent.start..extent.end].sum(split => paid_by(grant, split.credits))
      + splits[extent.end..].sum(split => paid_by(grant, split.credits))
}

// What a grant paid of the actual charges that are after the period.
pub fn Report.credit_after_period(self, grant: Size) -> Cents {
  require grant < @bill.actual.grants.size
  claim result == @bill.actual.splits[@extent.end..].sum(split => paid_by(grant, split.credits))

  @later.totals(Scope {}).by_grant[grant]
}

pub fn Report.page(self, scope: Scope, listing: Listing) -> Page {
  claim @is_page(result, scope, listing)

  var page = Page { total: @row(scope) }
  match listing {
    :by(grouping) => page.rows = scope.parts(grouping, @bill).map(part => @row(part))
    :charges => {
      @list_charges(edit page, scope, :actual)
      @list_charges(edit page, scope, :projected)
      page.entries = @by_date(page.entries)
    }
  }

  page
}

fn Report.list_charges(self, edit page: Page, scope: Scope, basis: Basis) {
  proved require @are_charges_before(page.entries, scope, basis, 0)
  claim @are_charges_before(page.entries, scope, basis, @splits(basis).size)

  for at, split in @ledger(basis).splits {
    invariant @are_charges_before(page.entries, scope, basis, at)

    if basis is :actual and not @extent.start <= at < @extent.end { continue }
    if not scope.has_split(split, @bill.actual.grants) { continue }
    page.entries.push(Entry { basis, at })
    page.largest_charge = max(page.largest_charge, split.charge.amount)
    if split.is_divided() { page.divided.push(Entry { basis, at }) }
  }
}

// A projected ledger isn't quite in order of date, since a rate of under a cent a day costs nothing
// on the first days of a stretch.
fn Report.by_date(self, entries: [Entry]) -> List<Entry> {
  proved require every entry in entries { entry.at < @splits(entry.basis).size }
  proved require entries.strictly_sorted((a, b) => is_before(a, b.basis, b.at))
  claim every entry: Entry { result.has(entry) == entries.has(entry) }
  claim result.strictly_sorted((a, b) => @is_listed_before(a, b))

  entries.sorted_by(entry => (entry.basis is :projected, @split(entry).charge.first_day, entry.at))
}

fn Report.ledger(self, basis: Basis) -> read Ledger {
  if basis is :actual { @bill.actual } else { @budget.ledger }
}

pub fn Report.split(self, entry: Entry) -> read Split {
  claim result == @splits(entry.basis)[entry.at]

  @ledger(entry.basis).splits[entry.at]
}

// Returns what the plan says of each day of a projected charge.
pub fn Report.terms_of(self, charge: Charge) -> Terms {
  rate = @usage.rates.first_where(each => each.item == charge.item) else panic("it was projected")
  rate.span_on(charge.first_day).terms
}

// Returns none if the item's project is excluded.
pub fn Report.cash_date_of(self, item: Item) -> CashDate? {
  claim result
    == if @excluded.has(item.project) {
      none
    } else {
      date_of(item, @history(), @outlook.ledger.splits)
    }

  if @excludes(item.project) { none } else { @outlook.cash_dates.of_item(item) }
}

pub fn Report.is_ended_by_plan(self, item: Item) -> Bool {
  @plan_applies
    and not @baseline.cash_dates.of_item(item).is_in_use
    and @is_in_use_without_plan(Scope { project: item.project, service: item.service })
}

// An average may come to nothing before the calendar ends, and that isn't the plan's doing.
fn Report.is_in_use_without_plan(self, scope: Scope) -> Bool {
  @recent.rates.any(rate => {
    scope.has_item(rate.item, @bill.actual.grants) and rate.average.has_any_cost()
  })
}

fn Report.row(self, scope: Scope) -> Row {
  claim result.scope == scope and @is_row(result)

  cash_date = @outlook.cash_dates.of(scope)
  baseline = @baseline.cash_dates.of(scope)
  proof preview.scope_is_no_sooner(
    cash_date,
    baseline,
    scope,
    @history(),
    @baseline.ledger,
    @outlook.ledger,
    scenario_of(@bill, @usage),
    @excluded,
    @usage.horizon,
  )
  is_excluded = @excludes(scope.project) or (baseline.is_in_use and not cash_date.is_in_use)

  // The cash that an excluded project has paid stays paid, so it still counts toward `since`.
  shown = CashDate {
    ..cash_date,
    since: if cash_date.since is none { none } else { baseline.since },
  }

  Row {
    scope,
    actual: @actual.totals(scope),
    projected: @budget.summary.totals(scope),
    cash_date: if is_excluded { none } else { shown },
    baseline,
    is_ended_by_plan: @plan_applies and not baseline.is_in_use and @is_in_use_without_plan(scope),
    fate: scope.grant().map(at => @outlook.fates[at]),
  }
}
