// Why leaving projects out never costs the others cash sooner. After each charge, every grant has
// at least as much left as it would have had, so no more of the next charge falls through to cash.
import /src/cash_dates { CashDate, date_of, first_cash, is_date_of, is_no_later, is_no_sooner }
import /src/daily {
  Scenario, able_on, after_paying, balances, cost_on, is_carried, is_paid_daily, is_projection,
  paid_on,
}
import /src/ledger { Item, Ledger, Split, unpaid_at }
import /src/scope { Scope }
import ./stretch { is_sound }

spec fn is_at_most(poorer: [Int], richer: [Int]) -> Bool {
  poorer.size == richer.size and every at, balance in poorer { 0 <= balance <= richer[at] }
}

proof fn less_is_unpaid(payer: Int, amount: Int, able: [Bool], poorer: [Int], richer: [Int]) {
  require is_at_most(poorer, richer)
  decreases max(payer, 0)
  claim unpaid_at(payer, amount, able, richer) <= unpaid_at(payer, amount, able, poorer)

  if payer > 0 { less_is_unpaid(payer - 1, amount, able, poorer, richer) }
}

proof fn balance_after(at: Int, amount: Int, able: [Bool], left: [Int]) {
  require able.size == left.size,
    0 <= at < left.size,
    amount >= 0,
    every balance in left { balance >= 0 }
  claim after_paying(amount, able, left)[at]
    == if able[at] { max(left[at] - unpaid_at(at, amount, able, left), 0) } else { left[at] }
  claim unpaid_at(at, amount, able, left) >= 0
}

// The richer stays so, whether or not it pays the charge too.
proof fn stays_richer(amount: Int, able: [Bool], poorer: [Int], richer: [Int]) {
  require is_at_most(poorer, richer), able.size == poorer.size, amount >= 0
  claim is_at_most(after_paying(amount, able, poorer), after_paying(amount, able, richer))
  claim is_at_most(after_paying(amount, able, poorer), richer)

  // No more of the charge reaches each of the richer's grants, and each had no less to begin with.
  prove every at in 0..poorer.size {
    0
      <= after_paying(amount, able, poorer)[at]
      <= after_paying(amount, able, richer)[at]
      <= richer[at]
  } by {
    // Each balance falls by what's still unpaid at its turn.
    balance_after(at, amount, able, poorer)
    balance_after(at, amount, able, richer)

    // That is no more for the richer.
    less_is_unpaid(at, amount, able, poorer, richer)
  }
}

// How many turns the preview has had, when the whole scenario has had `turn`.
spec fn turn_in_preview(scenario: Scenario, excluded: Set<Size>, turn: Int) -> Int {
  require 0 <= turn <= scenario.rates.size
  claim 0 <= result <= scenario.without(excluded).rates.size

  scenario.rates[..turn].filter(rate => not excluded.has(rate.item.project)).size
}

proof fn turns_line_up(scenario: Scenario, excluded: Set<Size>, turn: Int) {
  require 0 <= turn < scenario.rates.size

  spec own = turn_in_preview(scenario, excluded, turn)
  spec next = turn_in_preview(scenario, excluded, turn + 1)
  claim if excluded.has(scenario.rates[turn].item.project) {
    next == own
  } else {
    next == own + 1 and scenario.without(excluded).rates[own] == scenario.rates[turn]
  }
}

proof fn preview_is_richer(scenario: Scenario, excluded: Set<Size>, day: Int, turn: Int) {
  require is_sound(scenario), 0 <= turn <= scenario.rates.size
  decreases (max(day - scenario.after, 0), turn)
  claim is_at_most(
    balances(scenario, day, turn),
    balances(scenario.without(excluded), day, turn_in_preview(scenario, excluded, turn)),
  )

  preview = scenario.without(excluded)
  if turn > 0 {
    preview_is_richer(scenario, excluded, day, turn - 1)
    rate = scenario.rates[turn - 1]
    stays_richer(
      cost_on(rate, day),
      able_on(scenario.grants, rate, day),
      balances(scenario, day, turn - 1),
      balances(preview, day, turn_in_preview(scenario, excluded, turn - 1)),
    )
  } else if day > scenario.after + 1 {
    preview_is_richer(scenario, excluded, day - 1, scenario.rates.size)
  }
}

// On no day does a rate that's kept cost more cash than it would have.
proof fn no_more_cash(scenario: Scenario, excluded: Set<Size>, day: Int, turn: Int) {
  require is_sound(scenario),
    0 <= turn < scenario.rates.size,
    not excluded.has(scenario.rates[turn].item.project)

  spec own = turn_in_preview(scenario, excluded, turn)
  claim own < scenario.without(excluded).rates.size
  claim paid_on(scenario.without(excluded), day, own, scenario.grants.size)
    <= paid_on(scenario, day, turn, scenario.grants.size)

  turns_line_up(scenario, excluded, turn)
  preview_is_richer(scenario, excluded, day, turn)

  // With no less in each grant, no more of the day's charge is left for cash.
  less_is_unpaid(
    scenario.grants.size,
    cost_on(scenario.rates[turn], day),
    able_on(scenario.grants, scenario.rates[turn], day),
    balances(scenario, day, turn),
    balances(scenario.without(excluded), day, own),
  )
}

// A charge costs cash if its first day does, and if any of its days does.
proof fn cash_of_days(split: Split, scenario: Scenario, turn: Int, day: Int) {
  require 0 <= turn < scenario.rates.size, is_paid_daily(split, scenario, turn)
  require split.charge.first_day <= day <= split.charge.last_day
  claim cost_on(scenario.rates[turn], split.charge.first_day) > 0
  claim if cost_on(scenario.rates[turn], day) > 0 {
    (split.cash > 0) == (paid_on(scenario, day, turn, scenario.grants.size) > 0)
  }
}

// Where a charge of one projection begins, another projection of that rate has a charge too.
proof fn is_matched(
  split: Split,
  own_splits: [Split],
  own_scenario: Scenario,
  own: Int,
  splits: [Split],
  scenario: Scenario,
  turn: Int,
  horizon: Int,
) {
  require 0 <= own < own_scenario.rates.size, 0 <= turn < scenario.rates.size
  require own_scenario.rates[own] == scenario.rates[turn], own_scenario.after == scenario.after
  require is_carried(own_splits, own_scenario, own, horizon),
    is_carried(splits, scenario, turn, horizon)
  require own_splits.has(split), split.charge.item == scenario.rates[turn].item
  claim is_paid_daily(split, own_scenario, own)
  claim any other in splits {
    other.charge.item == split.charge.item
      and other.charge.first_day <= split.charge.first_day <= other.charge.last_day
      and is_paid_daily(other, scenario, turn)
  }
}

pub proof fn item_is_no_sooner(
  item: Item,
  actual: [Split],
  whole: [Split],
  previewed: [Split],
  scenario: Scenario,
  excluded: Set<Size>,
  horizon: Int,
) {
  require is_sound(scenario),
    is_projection(whole, scenario, horizon),
    is_projection(previewed, scenario.without(excluded), horizon)
  claim is_no_sooner(date_of(item, actual, previewed), date_of(item, actual, whole))

  preview = scenario.without(excluded)
  next = previewed.find_where(split => split.charge.item == item) else return
  prove not excluded.has(item.project) and any rate in scenario.rates { rate.item == item }
  turn = scenario.rates.find_where(rate => rate.item == item) else return
  own = turn_in_preview(scenario, excluded, turn)
  turns_line_up(scenario, excluded, turn)
  prove is_carried(whole, scenario, turn, horizon) and is_carried(previewed, preview, own, horizon)

  // Each charge of the preview that costs cash begins within one of the whole scenario that does.
  prove every split in previewed {
    if split.charge.item == item {
      any other in whole {
        other.charge.item == item
          and other.charge.first_day <= split.charge.first_day <= other.charge.last_day
          and (split.cash == 0 or other.cash > 0)
      }
    }
  } by {
    day = split.charge.first_day
    is_matched(split, previewed, preview, own, whole, scenario, turn, horizon)
    cash_of_days(split, preview, own, day)
    no_more_cash(scenario, excluded, day, turn)
    prove every other in whole {
      if other.charge.first_day <= day <= other.charge.last_day
          and is_paid_daily(other, scenario, turn) {
        split.cash == 0 or other.cash > 0
      }
    } by {
      cash_of_days(other, scenario, turn, day)
    }
  }

  // Both have their first charge on the same day.
  first = whole.find_where(split => split.charge.item == item) else return
  is_matched(whole[first], whole, scenario, turn, previewed, preview, own, horizon)
  prove previewed[next].charge.first_day <= whole[first].charge.first_day
  prove is_no_later(first_cash(item, whole), first_cash(item, previewed))
}

pub proof fn scope_is_no_sooner(
  previewed_date: CashDate,
  whole_date: CashDate,
  scope: Scope,
  actual: [Split],
  whole: Ledger,
  previewed: Ledger,
  scenario: Scenario,
  excluded: Set<Size>,
  horizon: Int,
) {
  require is_sound(scenario),
    is_projection(whole.splits, scenario, horizon),
    is_projection(previewed.splits, scenario.without(excluded), horizon)
  require previewed.grants == whole.grants
  require is_date_of(previewed_date, scope, actual, previewed),
    is_date_of(whole_date, scope, actual, whole)
  claim is_no_sooner(previewed_date, whole_date)

  prove every item: Item {
    is_no_sooner(date_of(item, actual, previewed.splits), date_of(item, actual, whole.splits))
  } by {
    item_is_no_sooner(item, actual, whole.splits, previewed.splits, scenario, excluded, horizon)
  }
}
