// What a projection means: each day's charges are paid in turn, one day after another. It's all for
// claims, and none of it runs. Keep it independent of forecast's code, which is proved against it.
import ./ledger { Charge, Grant, Split, due_from, part_paid }
import ./plan { Change }
import ./rate { Pace, Rate }

// The rates begin on the day after `after`, when the grants have their `opening` balances. A rate's
// position is its turn in each day.
pub spec data Scenario { grants: [Grant], opening: [Int], rates: [Rate], after: Int }

pub spec fn Scenario.without(self, projects: Set<Size>) -> Scenario {
  Scenario { ..self, rates: @rates.filter(rate => not projects.has(rate.item.project)) }
}

// The whole cents that a pace has come to by the end of a day.
pub spec fn reached(pace: Pace, day: Int) -> Int {
  opaque
  pace.amount * max(day - pace.after, 0) / pace.days
}

pub spec fn is_closed_on(changes: [Change], day: Int) -> Bool {
  any change in changes { change is :close(from) and from <= day }
}

pub spec fn daily_amount_on(changes: [Change], day: Int) -> Int? {
  at = try changes.find_where(
    change => change is :daily(daily) and daily.first_day <= day <= daily.last_day
  )
  if changes[at] is :daily(daily) { daily.amount } else { none }
}

pub spec fn has_fee_on(changes: [Change], day: Int) -> Bool {
  any change in changes { change is :fee(_, due) and due == day }
}

pub spec fn fees_on(changes: [Change], day: Int) -> Int {
  changes.sum(change => if change is :fee(amount, due) and due == day { amount } else { 0 })
}

// What a use costs on a day after the bill: its daily amount or else its average, and each of that
// day's fees once. It costs nothing once its project has closed.
pub spec fn due_on(average: Pace, changes: [Change], day: Int) -> Int {
  opaque

  claim result >= 0

  if is_closed_on(changes, day) { return 0 }
  usual = reached(average, day) - reached(average, day - 1)
  (daily_amount_on(changes, day) else usual) + fees_on(changes, day)
}

pub spec fn due_through(average: Pace, changes: [Change], day: Int) -> Int {
  opaque

  decreases max(day - average.after, 0)

  if day <= average.after { return 0 }
  due_through(average, changes, day - 1) + due_on(average, changes, day)
}

pub spec fn accrued(rate: Rate, day: Int) -> Int {
  opaque
  due_through(rate.average, rate.changes, day)
}

pub spec fn cost_on(rate: Rate, day: Int) -> Int { accrued(rate, day) - accrued(rate, day - 1) }

// The charge is for one day, or else its days have no fee and one daily rate.
pub spec fn has_one_rate(charge: Charge, changes: [Change]) -> Bool {
  opaque
  charge.first_day == charge.last_day or every day in charge.first_day..charge.last_day + 1 {
    not has_fee_on(changes, day)
      and daily_amount_on(changes, day) == daily_amount_on(changes, charge.first_day)
  }
}

pub spec fn able_on(grants: [Grant], rate: Rate, day: Int) -> [Bool] {
  grants.map(
    grant => grant.services.has(rate.item.service) and grant.starts <= day <= grant.expires
  )
}

// The balances once `turn` of that day's charges have been paid.
pub spec fn balances(scenario: Scenario, day: Int, turn: Int) -> [Int] {
  opaque

  require 0 <= turn <= scenario.rates.size
  decreases (max(day - scenario.after, 0), turn)
  claim result.size == scenario.opening.size

  if turn == 0 {
    return if day <= scenario.after + 1 {
      scenario.opening
    } else {
      balances(scenario, day - 1, scenario.rates.size)
    }
  }

  rate = scenario.rates[turn - 1]
  after_paying(
    cost_on(rate, day),
    able_on(scenario.grants, rate, day),
    balances(scenario, day, turn - 1),
  )
}

pub spec fn after_paying(amount: Int, able: [Bool], left: [Int]) -> [Int] {
  range_list(0, left.size).map(at => left[at] - due_from(at, amount, able, left))
}

// What a grant, or cash after the last grant, pays of one day's charge.
pub spec fn paid_on(scenario: Scenario, day: Int, turn: Int, payer: Int) -> Int {
  require 0 <= turn < scenario.rates.size

  rate = scenario.rates[turn]
  due_from(
    payer,
    cost_on(rate, day),
    able_on(scenario.grants, rate, day),
    balances(scenario, day, turn),
  )
}

// The charge is what its days cost, and it's paid as they would be. If there are several, one payer
// pays for them all.
pub spec fn is_paid_daily(split: Split, scenario: Scenario, turn: Int) -> Bool {
  opaque

  require 0 <= turn < scenario.rates.size

  rate = scenario.rates[turn]
  charge = split.charge
  charge.amount == accrued(rate, charge.last_day) - accrued(rate, charge.first_day - 1)
    and cost_on(rate, charge.first_day) > 0
    and cost_on(rate, charge.last_day) > 0
    and has_one_rate(charge, rate.changes)
    and every payer in 0..scenario.grants.size + 1 {
      part = part_paid(payer, split, scenario.grants.size)
      if charge.first_day == charge.last_day {
        part == paid_on(scenario, charge.first_day, turn, payer)
      } else {
        (part == 0 or part == charge.amount)
          and every day in charge.first_day..charge.last_day + 1 {
            paid_on(scenario, day, turn, payer) == if part == 0 { 0 } else { cost_on(rate, day) }
          }
      }
    }
}

// The rate's charges are paid daily, and leave out no day up to `through` that costs anything.
pub spec fn is_carried(splits: [Split], scenario: Scenario, turn: Int, through: Int) -> Bool {
  opaque

  require 0 <= turn < scenario.rates.size

  rate = scenario.rates[turn]
  every split in splits {
    if split.charge.item == rate.item {
      scenario.after < split.charge.first_day
        and split.charge.last_day <= through
        and is_paid_daily(split, scenario, turn)
    }
  }
    and every day in scenario.after + 1..through + 1 {
      if cost_on(rate, day) > 0 {
        any split in splits {
          split.charge.item == rate.item and split.charge.first_day <= day <= split.charge.last_day
        }
      }
    }
}

// Each of an item's charges begins after the one before it ends.
pub spec fn repeats_no_day(splits: [Split]) -> Bool {
  every at, later in splits {
    every earlier in splits[..at] {
      if earlier.charge.item == later.charge.item {
        earlier.charge.last_day < later.charge.first_day
      }
    }
  }
}

pub spec fn is_projection(splits: [Split], scenario: Scenario, horizon: Int) -> Bool {
  repeats_no_day(splits)
    and every split in splits {
      any rate in scenario.rates { rate.item == split.charge.item }
    }
    and every turn in 0..scenario.rates.size { is_carried(splits, scenario, turn, horizon) }
}
