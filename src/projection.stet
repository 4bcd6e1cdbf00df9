// Projects a bill for a report, in two stages. A Baseline follows the plan or leaves it aside, and
// a Projection then applies the preview and the period.
import ./bill { Bill }
import ./cash_dates { CashDates }
import ./daily { Scenario, balances, is_projection }
import ./fates { Fate, is_fate_of }
import ./forecast { Usage, is_under, is_usage_of, scenario_of }
import ./ledger { Day, Extent, Ledger, Split }
import ./summary { Summary }

spec fn is_ledger_of(ledger: Ledger, scenario: Scenario, bill: Bill, through: Int) -> Bool {
  ledger.basis == :projected
    and ledger.grants == bill.actual.grants
    and ledger.opening == bill.actual.left
    and is_projection(ledger.splits, scenario, through)
    and ledger.left == balances(scenario, through + 1, 0)
}

// What follows from carrying the usage forward to the horizon. The period plays no part in it.
pub data Outlook { ledger: ProofOnly<Ledger>, cash_dates: CashDates, fates: List<Fate> }

// Its ledger is the scenario's projection, and all its figures are that ledger's. Its cash dates
// look back at just the actual charges in `history`.
spec fn is_outlook_of(
  outlook: Outlook,
  scenario: Scenario,
  bill: Bill,
  history: [Split],
  horizon: Int,
) -> Bool {
  ledger = outlook.ledger
  is_ledger_of(ledger, scenario, bill, horizon)
    and outlook.cash_dates.actual == history
    and identical(outlook.cash_dates.projected, ledger)
    and outlook.fates.size == bill.actual.grants.size
    and every at, fate in outlook.fates { is_fate_of(fate, at, bill, ledger) }
}

fn Outlook.new(bill: Bill, usage: Usage, excluded: Set<Size>, history: [Split]) -> Outlook {
  proved require is_usage_of(usage, bill)
  claim is_outlook_of(
    result,
    scenario_of(bill, usage).without(excluded),
    bill,
    history,
    usage.horizon,
  )

  projected = forecast.project(bill, usage, excluded, usage.horizon)
  Outlook {
    ledger: proof_only(projected),
    cash_dates: CashDates.new(history, projected),
    fates: fates.of_grants(bill, projected),
  }
}

// Leaving charges out gives no credit back, so none seems to last longer or to go unused.
pub proof fn from_changes_no_fate(
  bill: Bill,
  usage: Usage,
  excluded: Set<Size>,
  a: [Split],
  b: [Split],
) {
  require is_usage_of(usage, bill)
  claim if Outlook.new(bill, usage, excluded, a) returns one
      and Outlook.new(bill, usage, excluded, b) returns other {
    one.fates == other.fates
  }
}

// The projected charges of the period, and their totals.
pub data Budget { ledger: Ledger, summary: Summary }

spec fn is_budget_of(budget: Budget, scenario: Scenario, bill: Bill, until: Int) -> Bool {
  is_ledger_of(budget.ledger, scenario, bill, until)
    and identical(budget.summary.source, budget.ledger)
    and budget.summary.extent == Extent { start: 0, end: budget.ledger.splits.size }
}

fn Budget.new(bill: Bill, usage: Usage, excluded: Set<Size>, until: Day) -> Budget {
  proved require is_usage_of(usage, bill)
  claim is_budget_of(result, scenario_of(bill, usage).without(excluded), bill, until)

  projected = forecast.project(bill, usage, excluded, until)
  whole = Extent { start: 0, end: projected.splits.size }
  Budget { ledger: projected, summary: Summary.new(projected, whole) }
}

// The usage that's projected, and its outlook with every project. A preview is compared with it,
// and leaves it as it is.
pub data Baseline { usage: Frozen<Usage>, outlook: Frozen<Outlook> }

pub spec fn is_baseline_of(
  baseline: Baseline,
  bill: Bill,
  recent: Usage,
  plan_applies: Bool,
  history: [Split],
) -> Bool {
  usage = baseline.usage
  is_usage_of(usage, bill)
    and if plan_applies {
      is_under(usage, recent, bill.plan) and identical(usage, recent.under(bill.plan))
    } else {
      identical(usage, recent)
    }
    and is_outlook_of(baseline.outlook, scenario_of(bill, usage), bill, history, usage.horizon)
    // Nothing else goes into an outlook, so the period's end doesn't.
    and identical(baseline.outlook, Outlook.new(bill, usage, Set(), history))
}

pub fn Baseline.new(
  bill: Bill,
  recent: Frozen<Usage>,
  plan_applies: Bool,
  history: [Split],
) -> Baseline {
  proved require is_usage_of(recent, bill)
  claim is_baseline_of(result, bill, recent, plan_applies, history)

  usage = if plan_applies { Frozen.of(recent.under(bill.plan)) } else { recent }
  Baseline { usage, outlook: Frozen.of(Outlook.new(bill, usage, Set(), history)) }
}

// What's projected without the excluded projects, if there are any.
pub data Projection { budget: Frozen<Budget>, outlook: Frozen<Outlook> }

pub spec fn is_projection_of(
  projection: Projection,
  bill: Bill,
  baseline: Baseline,
  excluded: Set<Size>,
  history: [Split],
  until: Day,
) -> Bool {
  usage = baseline.usage
  scenario = scenario_of(bill, usage).without(excluded)
  is_usage_of(usage, bill)
    and is_budget_of(projection.budget, scenario, bill, until)
    and is_outlook_of(projection.outlook, scenario, bill, history, usage.horizon)
    // Nothing else goes into them, so the history changes no budget, and `until` no outlook.
    and identical(projection.budget, Budget.new(bill, usage, excluded, until))
    and if excluded.is_empty() {
      identical(projection.outlook, baseline.outlook)
    } else {
      identical(projection.outlook, Outlook.new(bill, usage, excluded, history))
    }
}

pub fn Projection.new(
  bill: Bill,
  baseline: Baseline,
  excluded: Set<Size>,
  history: [Split],
  until: Day,
) -> Projection {
  spec usage = baseline.usage
  proved require is_usage_of(usage, bill)
  proved require is_outlook_of(
    baseline.outlook,
    scenario_of(bill, usage),
    bill,
    history,
    usage.horizon,
  )
  claim is_projection_of(result, bill, baseline, excluded, history, until)

  budget = Frozen.of(Budget.new(bill, baseline.usage, excluded, until))
  if excluded.is_empty() { return Projection { budget, outlook: baseline.outlook } }
  Projection { budget, outlook: Frozen.of(Outlook.new(bill, baseline.usage, excluded, history)) }
}
