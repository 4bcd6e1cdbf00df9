// What holds of every report, and what a preview, the period and a plan can never change.
part of report

import /src/cash_dates { date_of, is_no_sooner }
import /src/daily { fees_on, is_closed_on }
import /src/forecast { scenario_of }
import /src/ledger { Item, paid_by }
import /src/plan { Planned, changes_for }
import /src/scope { Scope }
import ./planning
import ./preview

// It holds of each item too, so one that costs cash already can't hide another that's made to
// sooner.
pub proof fn preview_is_never_sooner(report: Report, item: Item) {
  claim is_no_sooner(
    date_of(item, report.history(), report.shown.outlook.ledger.splits),
    date_of(item, report.history(), report.baseline.outlook.ledger.splits),
  )

  preview.item_is_no_sooner(
    item,
    report.history(),
    report.baseline.outlook.ledger.splits,
    report.shown.outlook.ledger.splits,
    scenario_of(report.bill, report.baseline.usage),
    report.excluded,
    report.baseline.usage.horizon,
  )
}

// No gift is spent twice, whether it's followed to the period's end or for as long as it lasts.
pub proof fn no_grant_is_overspent(report: Report, at: Size) {
  require at < report.bill.actual.grants.size

  spec grant = report.bill.actual.grants[at]
  claim every projected in [report.shown.budget.ledger.splits, report.shown.outlook.ledger.splits] {
    (grant.used_before else 0)
        + report.bill.actual.splits.sum(split => paid_by(at, split.credits))
        + projected.sum(split => paid_by(at, split.credits))
      <= grant.amount
  }
}

// Two reports that differ in their last days have the same cash dates and fates. If both reach the
// bill's end, they have the same actual figures too.
pub proof fn period_changes_only_amounts(a: Report, b: Report, scope: Scope, item: Item) {
  require identical(a.bill, b.bill), identical(a.recent, b.recent)
  require identical(a.excluded, b.excluded),
    a.plan_applies == b.plan_applies,
    a.period.from == b.period.from
  claim if a.row(scope) returns one and b.row(scope) returns other {
    one == Row { ..other, actual: one.actual, projected: one.projected }
      and (min(a.period.until, b.period.until) < a.bill.last_day or one.actual == other.actual)
  }

  claim a.cash_date_of(item) == b.cash_date_of(item)
  claim a.still_to_expire() == b.still_to_expire()
  claim min(a.period.until, b.period.until) < a.bill.last_day
    or a.expired_unused() == b.expired_unused()
  claim a.still_to_expire_without_preview() == b.still_to_expire_without_preview()

  // A period that reaches the bill's end has all of its charges.
  prove every each in [a, b] {
    each.period.until < each.bill.last_day or each.extent.end == each.bill.actual.splits.size
  }
}

// Two reports that differ in their first days project the same charges and amounts.
pub proof fn from_changes_no_projected_amount(a: Report, b: Report, scope: Scope) {
  require identical(a.bill, b.bill), identical(a.recent, b.recent), a.period.until == b.period.until
  require identical(a.excluded, b.excluded), a.plan_applies == b.plan_applies
  claim a.splits(:projected) == b.splits(:projected)
  claim if a.row(scope) returns one and b.row(scope) returns other {
    one.projected == other.projected
  }
}

// A first day on or before the oldest charge gives the same rows as none.
pub proof fn early_from_changes_nothing(a: Report, b: Report, scope: Scope) {
  require identical(a.bill, b.bill), identical(a.recent, b.recent), a.period.until == b.period.until
  require identical(a.excluded, b.excluded), a.plan_applies == b.plan_applies
  require a.period.from is some(day) and day <= a.bill.first_day, b.period.from is none
  claim if a.row(scope) returns one and b.row(scope) returns other { one == other }

  // Neither leaves a charge out.
  prove a.extent.start == 0 and b.extent.start == 0
}

pub proof fn since_is_never_before_from(report: Report, row: Row, item: Item, first: Day) {
  require report.period.from == first, report.is_row(row)
  claim every since in [
    row.baseline.since,
    row.cash_date?.since,
    report.cash_date_of(item)?.since,
  ] {
    since is not some(day) or day >= first
  }

  // A "since" date is the day of a charge in the history.
  prove every split in report.history() { split.charge.first_day >= first }
  prove every projected in [
    report.baseline.outlook.ledger.splits,
    report.shown.outlook.ledger.splits,
  ] {
    every each: Item {
      date_of(each, report.history(), projected).since is not some(day) or day >= first
    }
  }
}

// Before a plan's earliest date, each day costs what it would with no plan, and is paid alike.
pub proof fn plan_changes_nothing_earlier(report: Report, day: Day) {
  require every row in report.bill.plan {
    every change in row.changes { day < planning.starts_on(change) }
  }

  spec shown = scenario_of(report.bill, report.baseline.usage).without(report.excluded)
  spec unplanned = scenario_of(report.bill, report.recent).without(report.excluded)
  claim planning.is_same_day(shown, unplanned, day)

  prove every rate in report.baseline.usage.rates {
    every change in rate.changes { day < planning.starts_on(change) }
  }

  planning.previews_are_alike(
    day + 1,
    report.baseline.usage.rates,
    report.recent.rates,
    report.excluded,
  )
  planning.days_are_alike(day + 1, shown, unplanned, day)
}

// A day's fees for a use are in exactly one of the period's charges, if its project is still open.
pub proof fn each_fee_is_charged_once(report: Report, item: Item, day: Day) {
  require report.plan_applies, any row in report.bill.plan { row.item() == item }
  require not report.excluded.has(item.project), report.bill.last_day < day <= report.period.until

  spec changes = changes_for(item, report.bill.plan)

  require fees_on(changes, day) > 0, not is_closed_on(changes, day)

  claim any rate in report.baseline.usage.rates {
    rate.item == item
      and rate.changes == changes
      and planning.is_charged_once(report.shown.budget.ledger.splits, rate, day)
  }

  shown = scenario_of(report.bill, report.baseline.usage).without(report.excluded)

  // A planned use has a rate.
  prove any rate in report.baseline.usage.rates { rate.item == item }

  // The preview keeps it.
  prove any rate in shown.rates { rate.item == item }
  turn = shown.rates.find_where(rate => rate.item == item) else return
  planning.fees_are_charged(
    report.shown.budget.ledger.splits, shown, report.period.until, turn, day,
  )
}

// Whatever the plan's other rows say, a project is charged nothing from the day that it closes.
pub proof fn closed_project_is_charged_nothing(report: Report, row: Planned, from: Day) {
  require report.plan_applies, report.bill.plan.has(row)
  require row.service is none, row.changes.has(:close(from))
  claim every split in report.shown.budget.ledger.splits {
    if split.charge.item.project == row.project { split.charge.last_day < from }
  } by {
    shown = scenario_of(report.bill, report.baseline.usage).without(report.excluded)
    if shown.rates.find_where(rate => rate.item == split.charge.item) is some(turn) {
      planning.ends_before_close(split, shown, turn)
      prove shown.rates[turn].changes == changes_for(split.charge.item, report.bill.plan)
      prove shown.rates[turn].changes.has(:close(from))
    }
  }
}
