// The two projections that a report needs: one to the period's end, and one to the horizon.
import ./bill { Bill }
import ./cash_dates { CashDates }
import ./daily { Scenario, balances, is_projection }
import ./fates { Fate, is_fate_of }
import ./forecast { Usage, is_usage_of, scenario_of }
import ./ledger { Day, Extent, Ledger, Split }
import ./summary { Summary }

spec fn is_ledger_of(ledger: Ledger, scenario: Scenario, bill: Bill, through: Int) -> Bool {
  ledger.basis == :projected
    and ledger.grants == bill.actual.grants
    and ledger.opening == bill.actual.left
    and is_projection(ledger.splits, scenario, through)
    and ledger.left == balances(scenario, through + 1, 0)
}

// What follows from carrying the usage forward to the horizon. The period plays no part in it.
pub data Outlook { ledger: ProofOnly<Ledger>, cash_dates: CashDates, fates: List<Fate> }

// Its ledger is the scenario's projection, and all its figures are that ledger's. Its cash dates
// look back at just the actual charges in `history`.
pub spec fn is_outlook_of(
  outlook: Outlook,
  scenario: Scenario,
  bill: Bill,
  history: [Split],
  horizon: Int,
) -> Bool {
  ledger = outlook.ledger
  is_ledger_of(ledger, scenario, bill, horizon)
    and outlook.cash_dates.actual == history
    and identical(outlook.cash_dates.projected, ledger)
    and outlook.fates.size == bill.actual.grants.size
    and every at, fate in outlook.fates { is_fate_of(fate, at, bill, ledger) }
}

pub fn Outlook.new(bill: Bill, usage: Usage, excluded: Set<Size>, history: [Split]) -> Outlook {
  proved require is_usage_of(usage, bill)
  claim is_outlook_of(
    result,
    scenario_of(bill, usage).without(excluded),
    bill,
    history,
    usage.horizon,
  )

  projected = forecast.project(bill, usage, excluded, usage.horizon)
  Outlook {
    ledger: proof_only(projected),
    cash_dates: CashDates.new(history, projected),
    fates: fates.of_grants(bill, projected),
  }
}

// The projected charges of the period, and their totals.
pub data Budget { ledger: Ledger, summary: Summary }

pub spec fn is_budget_of(budget: Budget, scenario: Scenario, bill: Bill, until: Int) -> Bool {
  is_ledger_of(budget.ledger, scenario, bill, until)
    and identical(budget.summary.source, budget.ledger)
    and budget.summary.extent == Extent { start: 0, end: budget.ledger.splits.size }
}

pub fn Budget.new(bill: Bill, usage: Usage, excluded: Set<Size>, until: Day) -> Budget {
  proved require is_usage_of(usage, bill)
  claim is_budget_of(result, scenario_of(bill, usage).without(excluded), bill, until)

  projected = forecast.project(bill, usage, excluded, until)
  whole = Extent { start: 0, end: projected.splits.size }
  Budget { ledger: projected, summary: Summary.new(projected, whole) }
}
