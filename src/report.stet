// The bill and its projections, kept in step with the preview and the plan. Its parts work out the
// figures that are shown.
part report/pages, report/credit, proofs/report

import ./bill { Bill }
import ./cash_dates { CashDate, date_of, is_date_of, is_no_sooner }
import ./daily { fees_on, is_closed_on }
import ./fates { Fate, is_fate_of }
import ./flaws { Repeats }
import ./forecast { Usage, is_under, is_usage_of, scenario_of }
import ./ledger { Basis, Cents, Charge, Day, Extent, Item, Ledger, Split, paid_by }
import ./period { Period }
import ./plan { Planned, changes_for }
import ./projection { Budget, Outlook, is_budget_of, is_outlook_of }
import ./proofs/planning
import ./proofs/preview
import ./rate { DayCount }
import ./schedule { Terms }
import ./scope { Grouping, Scope, is_divided_into, is_listed_in }
import ./summary { Summary, Totals, are_totals_of }

// A report is copied at each key, so whatever is large is Frozen.
pub type Report {
  pub readonly bill: Frozen<Bill>,
  // The usage with no plan, and the one that's projected.
  pub readonly recent: Frozen<Usage>,
  pub readonly usage: Frozen<Usage>,
  // How many of the days that are averaged have no charge at all.
  pub readonly missing_days: Size,
  pub readonly repeats: Repeats?,
  // It's false if there's no plan, or it's set aside.
  pub readonly plan_applies: Bool,
  pub readonly period: Period,
  // Which of the bill's charges are in the period.
  extent: Extent,
  // The projects that the preview leaves out. There's no preview if it's empty.
  pub readonly excluded: Set<Size>,
  // The totals of the period's actual charges, and of those after it.
  actual: Frozen<Summary>,
  later: Frozen<Summary>,
  budget: Frozen<Budget>,
  // The outlook with every project, and the one that's shown.
  baseline: Frozen<Outlook>,
  outlook: Frozen<Outlook>,
}
  claim is_usage_of(@recent, @bill) and is_usage_of(@usage, @bill)
  claim every rate in @recent.rates { rate.changes.is_empty() }
  claim if @plan_applies {
    is_under(@usage, @recent, @bill.plan) and identical(@usage, @recent.under(@bill.plan))
  } else {
    identical(@usage, @recent)
  }
  claim @usage.days <= @bill.last_day - @bill.first_day + 1
  claim @missing_days == flaws.missing_days(@bill, @usage.days)
  claim @repeats == flaws.repeats(@bill)
  claim @extent == @period.extent_in(@bill)
  claim identical(@actual, Summary.new(@bill.actual, @extent))
  claim identical(@actual.source, @bill.actual) and @actual.extent == @extent
  claim identical(@later.source, @bill.actual)
    and @later.extent.start == @extent.end
    and @later.extent.end == @bill.actual.splits.size
  claim is_budget_of(@budget, scenario_of(@bill, @usage).without(@excluded), @bill, @period.until)
  claim is_outlook_of(
    @baseline,
    scenario_of(@bill, @usage),
    @bill,
    @bill.actual.splits[@extent.start..],
    @usage.horizon,
  )
  claim is_outlook_of(
    @outlook,
    scenario_of(@bill, @usage).without(@excluded),
    @bill,
    @bill.actual.splits[@extent.start..],
    @usage.horizon,
  )

  // Nothing else goes into a budget, so `from` doesn't.
  claim identical(@budget, Budget.new(@bill, @usage, @excluded, @period.until))

  // Nothing else goes into an outlook, so the period doesn't.
  claim identical(
    @baseline,
    Outlook.new(@bill, @usage, Set(), @bill.actual.splits[@extent.start..]),
  )
  claim if @excluded.is_empty() {
    identical(@outlook, @baseline)
  } else {
    identical(@outlook, Outlook.new(@bill, @usage, @excluded, @bill.actual.splits[@extent.start..]))
  }

// The actual charges that a "since" date looks back at: those of the period, and any later ones.
spec fn Report.history(self) -> [Split] { @bill.actual.splits[@extent.start..] }

pub fn Report.new(take bill: Bill, recent_days: DayCount, period: Period) -> Report {
  claim identical(result.bill, old bill) and result.excluded.is_empty()
  claim result.usage.days == min(recent_days, result.bill.last_day - result.bill.first_day + 1)
  claim identical(result.recent, forecast.recent_usage(result.bill, recent_days))
  claim result.plan_applies == result.bill.has_plan
  claim result.period == period

  recent = Frozen.of(forecast.recent_usage(bill, recent_days))
  usage = if bill.has_plan { Frozen.of(recent.under(bill.plan)) } else { recent }
  missing_days = flaws.missing_days(bill, recent.days)
  repeats = flaws.repeats(bill)
  extent = period.extent_in(bill)
  after = Extent { start: extent.end, end: bill.actual.splits.size }
  actual = Frozen.of(Summary.new(bill.actual, extent))
  later = Frozen.of(Summary.new(bill.actual, after))
  budget = Frozen.of(Budget.new(bill, usage, Set(), period.until))
  baseline = Frozen.of(Outlook.new(bill, usage, Set(), bill.actual.splits[extent.start..]))
  Report {
    bill: Frozen.of(bill),
    recent,
    usage,
    missing_days,
    repeats,
    plan_applies: bill.has_plan,
    period,
    extent,
    excluded: Set(),
    actual,
    later,
    budget,
    baseline,
    outlook: baseline,
  }
}

pub fn Report.preview_without(edit self, take projects: Set<Size>) {
  // A preview changes nothing but the projection that's shown.
  claim identical(self, Report {
    ..old self,
    excluded: @excluded,
    budget: @budget,
    outlook: @outlook,
  })

  claim identical(@excluded, old projects)

  @budget = Frozen.of(Budget.new(@bill, @usage, projects, @period.until))
  @outlook = if projects.is_empty() {
    @baseline
  } else {
    Frozen.of(Outlook.new(@bill, @usage, projects, @bill.actual.splits[@extent.start..]))
  }

  @excluded = projects
}

// Sets the plan aside, or brings it back.
pub fn Report.toggle_plan(edit self) {
  claim @plan_applies == if @bill.has_plan { not old @plan_applies } else { old @plan_applies }

  // It changes nothing but the projections.
  claim identical(self, Report {
    ..old self,
    usage: @usage,
    plan_applies: @plan_applies,
    budget: @budget,
    baseline: @baseline,
    outlook: @outlook,
  })

  if not @bill.has_plan { return }
  @plan_applies = not @plan_applies
  @usage = if @plan_applies { Frozen.of(@recent.under(@bill.plan)) } else { @recent }
  @budget = Frozen.of(Budget.new(@bill, @usage, @excluded, @period.until))
  @baseline = Frozen.of(Outlook.new(@bill, @usage, Set(), @bill.actual.splits[@extent.start..]))
  @outlook = if @excluded.is_empty() {
    @baseline
  } else {
    Frozen.of(Outlook.new(@bill, @usage, @excluded, @bill.actual.splits[@extent.start..]))
  }
}

pub fn Report.last_actual_day(self) -> Day { min(@period.until, @bill.last_day) }

pub fn Report.is_preview(self) -> Bool { not @excluded.is_empty() }

pub fn Report.excludes(self, project: Size?) -> Bool { project is some(at) and @excluded.has(at) }
