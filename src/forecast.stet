// Carries recent usage forward, and pays for it from the credit that's left.
//
// A grant that never expires may be dated 9999, so this doesn't go a day at a time. It goes by
// stretches of days in which no item changes its payer, and there are only a few for each grant.
import ./bill { Bill, comes_before }
import ./daily { Scenario, able_on, balances, is_projection }
import ./ledger { Cents, Day, Item, Ledger, Split, last_calendar_day }
import ./plan { Planned }
import ./proofs/stretch
import ./rate { DayCount, Pace, Rate }

pub data Usage {
  // How many of the bill's last days it was measured over.
  days: DayCount,
  // There's one for each item that cost anything then or is in the plan, in the order that they're
  // paid.
  rates: List<Rate>,
  // How far to project in order to find every cash date, and what becomes of each grant.
  horizon: Day,
}

spec fn used_after(day: Int, item: Item, splits: [Split]) -> Int {
  splits.sum(split => {
    if split.charge.item == item and split.charge.first_day > day { split.charge.amount } else { 0 }
  })
}

// Each item that cost anything in the bill's last days has one rate, whose average is what it cost
// then. So does each item in the plan.
pub spec fn is_usage_of(usage: Usage, bill: Bill) -> Bool {
  start = bill.last_day - usage.days
  usage.rates.strictly_sorted((a, b) => comes_before(a.item, b.item))
    and every rate in usage.rates {
      rate.average.days == usage.days
        and rate.average.after == bill.last_day
        and rate.average.amount == used_after(start, rate.item, bill.actual.splits)
    }
    and every item in bill.items {
      if used_after(start, item, bill.actual.splits) > 0 {
        any rate in usage.rates { rate.item == item }
      }
    }
    and every row in bill.plan {
      row.service is none or any rate in usage.rates { row.item() == rate.item }
    }
    and outlasts_credit(usage.horizon, usage.days, bill)
}

// The projection outlasts each grant that has credit left, unless the calendar ends first.
spec fn outlasts_credit(last_day: Int, days: Int, bill: Bill) -> Bool {
  last_day >= min(bill.last_day + days, last_calendar_day)
    and every at, grant in bill.actual.grants {
      if bill.actual.left[at] > 0 { last_day >= min(grant.expires + days, last_calendar_day) }
    }
}

// Returns the usage with no plan.
pub fn recent_usage(bill: Bill, recent_days: DayCount) -> Usage {
  claim result.days == min(recent_days, bill.last_day - bill.first_day + 1)
  claim is_usage_of(result, bill)
  claim every rate in result.rates { rate.changes.is_empty() }

  days: DayCount = min(recent_days, bill.last_day - bill.first_day + 1)
  var amounts = Map<Item, Cents>()
  for at, split in bill.actual.splits {
    invariant every item: Item {
      (amounts.get(item) else 0) == used_after(bill.last_day - days, item, bill.actual.splits[..at])
    }

    charge = split.charge
    if charge.first_day > bill.last_day - days and charge.amount > 0 {
      amounts.get_or_insert(charge.item, 0) += charge.amount
    }
  }

  for at, row in bill.plan {
    invariant every item: Item {
      (amounts.get(item) else 0) == used_after(bill.last_day - days, item, bill.actual.splits)
    }

    invariant every seen in bill.plan[..at] {
      if seen.item() is some(item) { amounts.has(item) }
    }

    if row.item() is some(item) { _ = amounts.get_or_insert(item, 0) }
  }

  rates = bill.items.filter_map(item => {
    amounts.get(item).map(amount => Rate.new(item, Pace { amount, days, after: bill.last_day }, []))
  })

  Usage { days, rates, horizon: horizon(bill, days) }
}

// Every rate has a charge within `days` of the last expiry, so by then each has cost cash.
fn horizon(bill: Bill, days: DayCount) -> Day {
  claim outlasts_credit(result, days, bill)

  var last_expiry = bill.last_day
  for at, grant in bill.actual.grants {
    if bill.actual.left[at] > 0 { last_expiry = max(last_expiry, grant.expires) }
  }

  min(last_expiry + days, last_calendar_day)
}

pub spec fn is_under(usage: Usage, recent: Usage, rows: [Planned]) -> Bool {
  usage.days == recent.days
    and usage.horizon == last_calendar_day
    and usage.rates.size == recent.rates.size
    and every at, rate in usage.rates {
      rate.item == recent.rates[at].item
        and rate.average == recent.rates[at].average
        and rate.changes == plan.changes_for(rate.item, rows)
    }
}

// Returns the same averages, with the plan's changes. A plan may start or stop a use on any day, so
// it's followed to the end of the calendar, which takes few more stretches.
pub fn Usage.under(self, rows: [Planned]) -> Usage {
  claim is_under(result, self, rows)

  rates = @rates.map(rate => Rate.new(rate.item, rate.average, plan.changes_to(rate.item, rows)))
  Usage { days: @days, rates, horizon: last_calendar_day }
}

pub spec fn scenario_of(bill: Bill, usage: Usage) -> Scenario {
  Scenario {
    grants: bill.actual.grants,
    opening: bill.actual.left,
    rates: usage.rates,
    after: bill.last_day,
  }
}

// Returns the projected charges of all but the excluded projects, up to and including `through`.
// There are none if the bill reaches that day.
pub fn project(bill: Bill, usage: Usage, excluded: Set<Size>, through: Day) -> Ledger {
  proved require is_usage_of(usage, bill)
  spec scenario = scenario_of(bill, usage).without(excluded)

  // It has each day's use once, up to the last, and pays it as if it went a day at a time.
  claim is_projection(result.splits, scenario, through)
  claim result.left == balances(scenario, through + 1, 0)
  claim terminates

  // It spends only the credit that the actual charges left.
  claim result.basis == :projected
  claim result.grants == bill.actual.grants and result.opening == bill.actual.left

  // No projected charge falls on a day that the bill covers, or belongs to an excluded project.
  claim every split in result.splits {
    split.charge.first_day > bill.last_day and not excluded.has(split.charge.item.project)
  }

  rates = usage.rates.filter(rate => not excluded.has(rate.item.project))
  prove scenario.rates == rates
  prove stretch.is_sound(scenario)
  prove every rate in rates { rate.average.after == scenario.after }
  var projected = bill.actual.carry_forward(), done = bill.last_day
  while done < through {
    invariant bill.last_day <= done <= max(through, bill.last_day)
    invariant projected.basis == :projected
      and projected.grants == bill.actual.grants
      and projected.opening == bill.actual.left
    invariant is_projection(projected.splits, scenario, done)
    invariant projected.left == balances(scenario, done + 1, 0)

    first_day = done + 1
    last_day = stretch_end(projected, rates, first_day, through)
    pay_stretch(edit projected, rates, first_day, last_day, proof_only(scenario))
    done = last_day
  }

  projected
}

// Pays each rate's charges for the whole stretch, one rate after another.
fn pay_stretch(
  edit ledger: Ledger,
  rates: [Rate],
  first_day: Day,
  last_day: Day,
  scenario: ProofOnly<Scenario>,
) {
  proved require scenario.rates == rates and scenario.grants == ledger.grants
  proved require every rate in rates { rate.average.after == scenario.after }
  proved require stretch.is_stretch(scenario, first_day, last_day)
  proved require is_projection(ledger.splits, scenario, first_day - 1)
    and ledger.left == balances(scenario, first_day, 0)
  claim is_projection(ledger.splits, scenario, last_day)
    and ledger.left == balances(scenario, last_day + 1, 0)
  claim ledger.basis == old ledger.basis
    and ledger.grants == old ledger.grants
    and ledger.opening == old ledger.opening

  // The stretch starts from the balances that going a day at a time gives.
  proof stretch.stretch_begins(scenario, first_day, last_day)
  for turn, rate in rates {
    // Each grant has paid for just its own rates, among those that have had their turn.
    invariant stretch.is_midway(ledger.left, scenario, first_day, last_day, turn)

    // Those rates have been charged to the stretch's end, and the rest to its start.
    invariant stretch.are_carried(ledger.splits, scenario, first_day, last_day, turn, first_day - 1)

    proof stretch.stretch_goes_on(ledger.left, scenario, first_day, last_day, turn)
    pay_rate(edit ledger, rate, first_day, last_day, scenario, proof_only(turn))
  }

  proof stretch.stretch_ends(ledger.left, scenario, first_day, last_day)
}

// It has a charge for each span of the plan, so one use's fees don't cut another's stretches.
fn pay_rate(
  edit ledger: Ledger,
  rate: Rate,
  first_day: Day,
  last_day: Day,
  scenario: ProofOnly<Scenario>,
  turn: ProofOnly<Int>,
) {
  proved require 0 <= turn < scenario.rates.size and identical(scenario.rates[turn], rate)
  proved require scenario.grants == ledger.grants and rate.average.after == scenario.after
  proved require stretch.is_stretch(scenario, first_day, last_day)
  proved require stretch.is_midway(ledger.left, scenario, first_day, last_day, turn)
  proved require stretch.are_carried(
    ledger.splits,
    scenario,
    first_day,
    last_day,
    turn,
    first_day - 1,
  )
  claim ledger.left == stretch.left_through(old ledger.left, scenario, first_day, turn, last_day)
  claim stretch.are_carried(ledger.splits, scenario, first_day, last_day, turn, last_day)
  claim ledger.basis == old ledger.basis
    and ledger.grants == old ledger.grants
    and ledger.opening == old ledger.opening

  spec start = ledger.left
  spec able = able_on(scenario.grants, rate, first_day)
  proof stretch.nothing_is_paid(able, start)
  var done = first_day - 1
  while done < last_day {
    invariant ledger.left == stretch.left_through(start, scenario, first_day, turn, done)

    // This rate has been charged for each day through `done`, and the others are as they were.
    invariant stretch.are_carried(ledger.splits, scenario, first_day, last_day, turn, done)

    through = min(rate.span_on(done + 1).last_day, last_day)
    spec before = ledger
    spec part = stretch.Part { first_day, last_day, done, through }
    proof stretch.parts_add_up(start, scenario, part, turn)
    if rate.charge(done + 1, through) is some(charge) {
      proof stretch.able_throughout(scenario, part, rate, charge)
      ledger.pay(charge)
      spec split = ledger.splits[ledger.splits.size - 1]
      proof stretch.split_is_paid_daily(split, start, scenario, part, turn)
      proof stretch.split_is_carried(before.splits, split, scenario, part, turn)
    } else {
      proof stretch.free_days_are_carried(ledger.splits, scenario, part, turn)
    }

    done = through
  }
}

// Returns the last day of the stretch that begins on `first_day`. The day on which a grant falls
// short is a stretch by itself, since that day's charges are divided.
fn stretch_end(ledger: Ledger, rates: [Rate], first_day: Day, horizon: Day) -> Day {
  require first_day <= horizon
  proved require every rate in rates { rate.average.after < first_day }
  claim first_day <= result <= horizon
  claim result == first_day
    or stretch.is_steady(rates, ledger.grants, ledger.left, first_day, result)

  var last_day = horizon
  for at, grant in ledger.grants {
    invariant every seen in ledger.grants[..at] {
      not first_day < seen.starts <= last_day and not first_day <= seen.expires < last_day
    }

    if grant.starts > first_day { last_day = min(last_day, grant.starts - 1) }
    if grant.expires >= first_day { last_day = min(last_day, grant.expires) }
  }

  var drawing_on = List.filled(ledger.grants.size, List<Rate>())
  for turn, rate in rates {
    invariant every at, its_rates in drawing_on {
      its_rates == rates[..turn].filter(
        each => stretch.payer_of(each, ledger.grants, ledger.left, first_day) == at
      )
    }

    prove (next_grant(ledger, rate.item.service, first_day) else ledger.grants.size)
      == stretch.payer_of(rate, ledger.grants, ledger.left, first_day)
    if next_grant(ledger, rate.item.service, first_day) is some(at) { drawing_on[at].push(rate) }
  }

  spec unchanged_until = last_day
  for at, its_rates in drawing_on {
    invariant first_day <= last_day <= unchanged_until
    invariant every seen in 0..at {
      stretch.is_covered(drawing_on[seen], ledger.left[seen], first_day, last_day)
    }

    spec longer = last_day
    last_day = last_day_covered(its_rates, ledger.left[at], first_day, last_day)
    prove every seen in 0..at {
      stretch.is_covered(drawing_on[seen], ledger.left[seen], first_day, last_day)
    } by {
      stretch.fewer_days_are_covered(
        drawing_on[seen],
        ledger.left[seen],
        first_day,
        last_day,
        longer,
      )
    }
  }

  prove every at in 0..drawing_on.size {
    last_day == first_day
      or stretch.load(at, rates, ledger.grants, ledger.left, first_day, last_day) <= ledger.left[at]
  } by {
    stretch.load_of_own_rates(at, rates, ledger.grants, ledger.left, first_day, last_day)
  }

  last_day
}

fn next_grant(ledger: Ledger, service: Size, day: Day) -> Size? {
  claim if result is some(at) { at < ledger.grants.size }

  for at, grant in ledger.grants {
    if ledger.left[at] > 0 and grant.may_pay(service, day, day) { return at }
  }

  none
}

// Searches for the last day that `balance` pays in full. Returns `first_day` if there's none.
fn last_day_covered(rates: [Rate], balance: Cents, first_day: Day, last_day: Day) -> Day {
  require first_day <= last_day
  proved require every rate in rates { rate.average.after < first_day }
  claim first_day <= result <= last_day
  claim stretch.is_covered(rates, balance, first_day, result)

  var low = first_day, high = last_day
  while low < high {
    // The days through `low` are always covered.
    invariant first_day <= low <= high <= last_day
      and stretch.is_covered(rates, balance, first_day, low)

    middle = high - (high - low) / 2
    if total_cost(rates, first_day, middle) <= balance { low = middle } else { high = middle - 1 }
  }

  low
}

fn total_cost(rates: [Rate], first_day: Day, last_day: Day) -> Cents {
  proved require first_day <= last_day and every rate in rates { rate.average.after < first_day }
  claim result == stretch.cost_of(rates, first_day, last_day)

  var total = 0
  for rate in rates { total += rate.cost(first_day, last_day) }

  total
}
