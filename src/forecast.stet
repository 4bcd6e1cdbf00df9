// Carries recent usage forward, and pays for it from the credit that's left.
//
// A grant that never expires may be dated 9999, so this doesn't go a day at a time. It goes by
// stretches of days in which no item changes its payer, and there are only a few for each grant.
import ./bill { Bill, comes_before }
import ./ledger { Cents, Charge, Day, Item, Ledger, Split }

pub type DayCount = Int where it >= 1

const last_calendar_day = 2_932_896  // 9999-12-31

// An item that goes on costing `amount` in every `days` days, from the day after `after`.
pub data Rate { item: Item, amount: Cents, days: DayCount, after: Day } where amount > 0

pub data Usage {
  // How many of the bill's last days it was measured over.
  days: DayCount,
  // There's one for each item that cost anything then, in the order that they're paid.
  rates: List<Rate>,
  // The last day to project.
  horizon: Day,
}

spec fn used_after(day: Int, item: Item, splits: [Split]) -> Int {
  splits.sum(split => {
    if split.charge.item == item and split.charge.first_day > day { split.charge.amount } else { 0 }
  })
}

// Each item that cost anything in the bill's last days has one rate, which is what it cost then.
pub spec fn is_usage_of(usage: Usage, bill: Bill) -> Bool {
  start = bill.last_day - usage.days
  usage.rates.strictly_sorted((a, b) => comes_before(a.item, b.item))
    and every rate in usage.rates {
      rate.days == usage.days
        and rate.after == bill.last_day
        and rate.amount == used_after(start, rate.item, bill.actual.splits)
    }
    and every item in bill.items {
      if used_after(start, item, bill.actual.splits) > 0 {
        any rate in usage.rates { rate.item == item }
      }
    }
    and usage.horizon >= bill.last_day
}

pub fn recent_usage(bill: Bill, recent_days: DayCount) -> Usage {
  claim result.days == min(recent_days, bill.last_day - bill.first_day + 1)
  claim is_usage_of(result, bill)

  // The projection outlasts each grant that has credit left, unless the calendar ends first.
  claim result.horizon >= min(bill.last_day + result.days, last_calendar_day)
  claim every at, grant in bill.actual.grants {
    if bill.actual.left[at] > 0 {
      result.horizon >= min(grant.expires + result.days, last_calendar_day)
    }
  }

  days: DayCount = min(recent_days, bill.last_day - bill.first_day + 1)
  var amounts = Map<Item, Cents>()
  for at, split in bill.actual.splits {
    invariant every item: Item {
      (amounts.get(item) else 0) == used_after(bill.last_day - days, item, bill.actual.splits[..at])
    }

    charge = split.charge
    if charge.first_day > bill.last_day - days and charge.amount > 0 {
      amounts.get_or_insert(charge.item, 0) += charge.amount
    }
  }

  rates = bill.items.filter_map(item => {
    amounts.get(item).map(amount => Rate { item, amount, days, after: bill.last_day })
  })

  Usage { days, rates, horizon: horizon(bill, days) }
}

// Every rate has a charge within `days` of the last expiry, so by then each has cost cash.
fn horizon(bill: Bill, days: DayCount) -> Day {
  var last_expiry = bill.last_day
  for at, grant in bill.actual.grants {
    if bill.actual.left[at] > 0 { last_expiry = max(last_expiry, grant.expires) }
  }

  min(last_expiry + days, last_calendar_day)
}

// Rounding the running total, and not each day, loses no cents as the days add up.
fn Rate.cost_through(self, day: Int) -> Int { @amount * (day - @after) / @days }

fn Rate.cost(self, first_day: Day, last_day: Day) -> Cents {
  @cost_through(last_day) - @cost_through(first_day - 1)
}

// The first day through which the cost comes to `total`.
fn Rate.day_reaching(self, total: Int) -> Day { @after + (total * @days).ceil_div(@amount) }

// A rate of under a cent a day has days that cost nothing. A charge leaves those off its ends, so
// that something is really paid on its first day and on its last.
fn Rate.charge(self, first_day: Day, last_day: Day) -> Charge? {
  amount = @cost(first_day, last_day)
  if amount == 0 { return none }
  Charge {
    item: @item,
    first_day: @day_reaching(@cost_through(first_day - 1) + 1),
    last_day: @day_reaching(@cost_through(last_day)),
    amount,
  }
}

// Returns the projected charges of all but the excluded projects.
pub fn project(bill: Bill, usage: Usage, excluded: Set<Size>) -> Ledger {
  // It spends only the credit that the actual charges left.
  claim result.basis == :projected
  claim result.grants == bill.actual.grants and result.opening == bill.actual.left

  // No projected charge falls on a day that the bill covers, or belongs to an excluded project.
  claim every split in result.splits {
    split.charge.first_day > bill.last_day and not excluded.has(split.charge.item.project)
  }

  rates = usage.rates.filter(rate => not excluded.has(rate.item.project))
  var projected = bill.actual.carry_forward(), done = bill.last_day
  while done < usage.horizon {
    first_day = done + 1
    last_day = stretch_end(projected, rates, first_day, usage.horizon)
    for rate in rates {
      if rate.charge(first_day, last_day) is some(charge) { projected.pay(charge) }
    }

    done = last_day
  }

  projected
}

// Returns the last day of the stretch that begins on `first_day`. The day on which a grant falls
// short is a stretch by itself, since that day's charges are divided.
fn stretch_end(ledger: Ledger, rates: [Rate], first_day: Day, horizon: Day) -> Day {
  require first_day <= horizon
  claim first_day <= result <= horizon

  var last_day = horizon
  for grant in ledger.grants {
    if grant.starts > first_day { last_day = min(last_day, grant.starts - 1) }
    if grant.expires >= first_day { last_day = min(last_day, grant.expires) }
  }

  var drawing_on = List.filled(ledger.grants.size, List<Rate>())
  for rate in rates {
    if next_grant(ledger, rate.item.service, first_day) is some(at) { drawing_on[at].push(rate) }
  }

  for at, its_rates in drawing_on {
    last_day = last_day_covered(its_rates, ledger.left[at], first_day, last_day)
  }

  last_day
}

fn next_grant(ledger: Ledger, service: Size, day: Day) -> Size? {
  for at, grant in ledger.grants {
    if ledger.left[at] > 0 and grant.may_pay(service, day, day) { return at }
  }

  none
}

// Searches for the last day that `balance` pays in full. Returns `first_day` if there's none.
fn last_day_covered(rates: [Rate], balance: Cents, first_day: Day, last_day: Day) -> Day {
  require first_day <= last_day
  claim first_day <= result <= last_day

  var low = first_day, high = last_day
  while low < high {
    middle = high - (high - low) / 2
    if rates.sum(rate => rate.cost(first_day, middle)) <= balance {
      low = middle
    } else {
      high = middle - 1
    }
  }

  low
}
