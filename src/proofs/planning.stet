// Why a plan changes nothing before its earliest date, and charges each of its fees once.
import /src/daily {
  Scenario, balances, cost_on, daily_amount_on, due_on, fees_on, has_fee_on, is_carried,
  is_closed_on, is_paid_daily, is_projection, paid_on, reached,
}
import /src/ledger { Split }
import /src/plan { Change }
import /src/rate { Rate }

pub spec fn starts_on(change: Change) -> Int {
  match change {
    :daily(daily) => daily.first_day
    :fee(_, day) => day
    :close(from) => from
  }
}

// They differ only in their changes, and none of those starts before `earliest`.
pub spec fn are_alike_before(earliest: Int, a: [Rate], b: [Rate]) -> Bool {
  a.size == b.size and every at, rate in a {
    rate.item == b[at].item
      and rate.average == b[at].average
      and every change in rate.changes { starts_on(change) >= earliest }
      and every change in b[at].changes { starts_on(change) >= earliest }
  }
}

pub proof fn previews_are_alike(earliest: Int, a: [Rate], b: [Rate], excluded: Set<Size>) {
  require are_alike_before(earliest, a, b)
  decreases a.size
  claim are_alike_before(
    earliest,
    a.filter(rate => not excluded.has(rate.item.project)),
    b.filter(rate => not excluded.has(rate.item.project)),
  )

  if a.size > 0 {
    previews_are_alike(earliest, a[..a.size - 1], b[..b.size - 1], excluded)
  }
}

proof fn costs_its_average(rate: Rate, day: Int) {
  require every change in rate.changes { starts_on(change) > day }
  claim cost_on(rate, day) == reached(rate.average, day) - reached(rate.average, day - 1)
}

proof fn balances_are_alike(earliest: Int, a: Scenario, b: Scenario, day: Int, turn: Int) {
  require are_alike_before(earliest, a.rates, b.rates), day < earliest, 0 <= turn <= a.rates.size
  require a.grants == b.grants, a.opening == b.opening, a.after == b.after
  decreases (max(day - a.after, 0), turn)
  claim balances(a, day, turn) == balances(b, day, turn)

  if turn > 0 {
    balances_are_alike(earliest, a, b, day, turn - 1)
    costs_its_average(a.rates[turn - 1], day)
    costs_its_average(b.rates[turn - 1], day)  // So both pay the same charge.
  } else if day > a.after + 1 {
    balances_are_alike(earliest, a, b, day - 1, a.rates.size)
  }
}

// On that day each use costs the same in both, and each grant, and cash, pays the same of it.
pub spec fn is_same_day(a: Scenario, b: Scenario, day: Int) -> Bool {
  a.rates.size == b.rates.size and every turn, rate in a.rates {
    rate.item == b.rates[turn].item
      and cost_on(rate, day) == cost_on(b.rates[turn], day)
      and every payer in 0..a.grants.size + 1 {
        paid_on(a, day, turn, payer) == paid_on(b, day, turn, payer)
      }
  }
}

pub proof fn days_are_alike(earliest: Int, a: Scenario, b: Scenario, day: Int) {
  require are_alike_before(earliest, a.rates, b.rates), day < earliest
  require a.grants == b.grants, a.opening == b.opening, a.after == b.after
  claim is_same_day(a, b, day)

  prove every turn in 0..a.rates.size {
    cost_on(a.rates[turn], day) == cost_on(b.rates[turn], day)
      and balances(a, day, turn) == balances(b, day, turn)
  } by {
    balances_are_alike(earliest, a, b, day, turn)
    costs_its_average(a.rates[turn], day)
    costs_its_average(b.rates[turn], day)  // So both pay the same charge.
  }
}

// Just one of the rate's charges has that day. It has no other, and it's for the day's use and
// fees.
pub spec fn is_charged_once(splits: [Split], rate: Rate, day: Int) -> Bool {
  usual = reached(rate.average, day) - reached(rate.average, day - 1)
  any at, split in splits {
    split.charge.item == rate.item
      and split.charge.first_day == day
      and split.charge.last_day == day
      and split.charge.amount
        == (daily_amount_on(rate.changes, day) else usual) + fees_on(rate.changes, day)
      and every place, other in splits {
        if other.charge.item == rate.item
            and other.charge.first_day <= day <= other.charge.last_day {
          place == at
        }
      }
  }
}

pub proof fn fees_are_charged(splits: [Split], scenario: Scenario, end: Int, turn: Int, day: Int) {
  require is_projection(splits, scenario, end), 0 <= turn < scenario.rates.size

  spec rate = scenario.rates[turn]

  require rate.average.after == scenario.after, scenario.after < day <= end
  require fees_on(rate.changes, day) > 0, not is_closed_on(rate.changes, day)

  claim is_charged_once(splits, rate, day)

  prove has_fee_on(rate.changes, day)
  prove cost_on(rate, day) == due_on(rate.average, rate.changes, day)
  prove cost_on(rate, day) > 0
  prove is_carried(splits, scenario, turn, end)
}

pub proof fn ends_before_close(split: Split, scenario: Scenario, turn: Int) {
  require 0 <= turn < scenario.rates.size, is_paid_daily(split, scenario, turn)
  claim not is_closed_on(scenario.rates[turn].changes, split.charge.last_day)
}
