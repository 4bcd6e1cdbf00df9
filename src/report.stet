// The bill and its projections, kept in step with the preview and the plan. Its parts work out the
// figures that are shown.
part report/pages, report/credit, proofs/report

import ./bill { Bill }
import ./flaws { Repeats }
import ./forecast { Usage, is_usage_of }
import ./ledger { Day, Extent, Split }
import ./period { Period }
import ./projection { Baseline, Projection, is_baseline_of, is_projection_of }
import ./rate { DayCount }
import ./summary { Summary }

// A report is copied at each key, so whatever is large is Frozen.
pub type Report {
  pub readonly bill: Frozen<Bill>,
  // The usage with no plan.
  pub readonly recent: Frozen<Usage>,
  // How many of the days that are averaged have no charge at all.
  pub readonly missing_days: Size,
  pub readonly repeats: Repeats?,
  // It's false if there's no plan, or it's set aside.
  pub readonly plan_applies: Bool,
  pub readonly period: Period,
  // Which of the bill's charges are in the period.
  extent: Extent,
  // The projects that the preview leaves out. There's no preview if it's empty.
  pub readonly excluded: Set<Size>,
  // The totals of the period's actual charges, and of those after it.
  actual: Frozen<Summary>,
  later: Frozen<Summary>,
  baseline: Baseline,
  shown: Projection,
}
  claim is_usage_of(@recent, @bill)
  claim every rate in @recent.rates { rate.changes.is_empty() }
  claim @recent.days <= @bill.last_day - @bill.first_day + 1
  claim @missing_days == flaws.missing_days(@bill, @recent.days)
  claim @repeats == flaws.repeats(@bill)
  claim @extent == @period.extent_in(@bill)
  claim identical(@actual, Summary.new(@bill.actual, @extent))
  claim identical(@actual.source, @bill.actual) and @actual.extent == @extent
  claim identical(@later.source, @bill.actual)
    and @later.extent.start == @extent.end
    and @later.extent.end == @bill.actual.splits.size
  claim is_baseline_of(@baseline, @bill, @recent, @plan_applies, history_of(@bill, @extent))
  claim is_projection_of(
    @shown,
    @bill,
    @baseline,
    @excluded,
    history_of(@bill, @extent),
    @period.until,
  )

// The actual charges that a "since" date looks back at: those of the period, and any later ones.
fn history_of(bill: Bill, extent: Extent) -> [Split] { bill.actual.splits[extent.start..] }

// The claims about pages use this in place of `history_of`, so that a slip there is noticed.
spec fn Report.history(self) -> [Split] { @bill.actual.splits[@extent.start..] }

pub fn Report.new(take bill: Bill, recent_days: DayCount, period: Period) -> Report {
  claim identical(result.bill, old bill) and result.excluded.is_empty()
  claim result.recent.days == min(recent_days, result.bill.last_day - result.bill.first_day + 1)
  claim identical(result.recent, forecast.recent_usage(result.bill, recent_days))
  claim result.plan_applies == result.bill.has_plan
  claim result.period == period

  recent = Frozen.of(forecast.recent_usage(bill, recent_days))
  extent = period.extent_in(bill)
  after = Extent { start: extent.end, end: bill.actual.splits.size }
  baseline = Baseline.new(bill, recent, bill.has_plan, history_of(bill, extent))
  Report {
    recent,
    missing_days: flaws.missing_days(bill, recent.days),
    repeats: flaws.repeats(bill),
    plan_applies: bill.has_plan,
    period,
    extent,
    excluded: Set(),
    actual: Frozen.of(Summary.new(bill.actual, extent)),
    later: Frozen.of(Summary.new(bill.actual, after)),
    baseline,
    shown: Projection.new(bill, baseline, Set(), history_of(bill, extent), period.until),
    bill: Frozen.of(bill),  // It comes last, so that it's moved and not copied.
  }
}

pub fn Report.preview_without(edit self, take projects: Set<Size>) {
  // A preview changes nothing but the projection that's shown.
  claim identical(self, Report { ..old self, excluded: @excluded, shown: @shown })
  claim identical(@excluded, old projects)

  @excluded = projects
  @shown = Projection.new(@bill, @baseline, @excluded, history_of(@bill, @extent), @period.until)
}

// Sets the plan aside, or brings it back.
pub fn Report.toggle_plan(edit self) {
  claim @plan_applies == if @bill.has_plan { not old @plan_applies } else { old @plan_applies }

  // It changes nothing but the projections.
  claim identical(self, Report {
    ..old self,
    plan_applies: @plan_applies,
    baseline: @baseline,
    shown: @shown,
  })

  if not @bill.has_plan { return }
  @plan_applies = not @plan_applies
  @baseline = Baseline.new(@bill, @recent, @plan_applies, history_of(@bill, @extent))
  @shown = Projection.new(@bill, @baseline, @excluded, history_of(@bill, @extent), @period.until)
}

pub fn Report.last_actual_day(self) -> Day { min(@period.until, @bill.last_day) }

pub fn Report.is_preview(self) -> Bool { not @excluded.is_empty() }

pub fn Report.excludes(self, project: Size?) -> Bool { project is some(at) and @excluded.has(at) }
