// Why a stretch of days can be paid all at once. No rate changes its payer within one, so each
// grant's balance just falls by what its own rates have cost.
import /src/bill { comes_before }
import /src/daily {
  Scenario, able_on, accrued, after_paying, balances, cost_on, has_one_rate, is_paid_daily,
  is_carried, paid_on, repeats_no_day,
}
import /src/ledger { Charge, Grant, Split, able_to_pay, due_from, part_paid }
import /src/rate { Rate }

pub spec fn is_sound(scenario: Scenario) -> Bool {
  scenario.opening.size == scenario.grants.size
    and every balance in scenario.opening { balance >= 0 }
    and scenario.rates.strictly_sorted((a, b) => comes_before(a.item, b.item))
}

pub proof fn accrues(rate: Rate, earlier: Int, later: Int) {
  require earlier <= later
  decreases later - earlier
  claim accrued(rate, earlier) <= accrued(rate, later)

  if earlier < later { accrues(rate, earlier, later - 1) }
}

// The first grant that can pay anything, or else cash.
pub spec fn first_payer(able: [Bool], left: [Int]) -> Int {
  opaque

  require able.size == left.size
  claim 0 <= result <= able.size
  claim result == able.size or (able[result] and left[result] > 0)
  claim every at in 0..result { not able[at] or left[at] <= 0 }

  range_list(0, able.size).find_where(at => able[at] and left[at] > 0) else able.size
}

// Nothing before `only` can pay, and it has enough.
spec fn can_pay_all(only: Int, amount: Int, able: [Bool], left: [Int]) -> Bool {
  able.size == left.size
    and amount >= 0
    and 0 <= only <= able.size
    and every balance in left { balance >= 0 }
    and every at in 0..only { not able[at] or left[at] == 0 }
    and (only == able.size or (able[only] and amount <= left[only]))
}

proof fn one_pays_all(only: Int, amount: Int, able: [Bool], left: [Int]) {
  require can_pay_all(only, amount, able, left)
  claim every payer in 0..able.size + 1 {
    due_from(payer, amount, able, left) == if payer == only { amount } else { 0 }
  }
}

pub spec fn payer_of(rate: Rate, grants: [Grant], left: [Int], first_day: Int) -> Int {
  require grants.size == left.size

  first_payer(able_on(grants, rate, first_day), left)
}

// What some rates cost a payer from `first_day` through `day`, if each keeps the payer that it has
// at first.
pub spec fn load(
  payer: Int,
  rates: [Rate],
  grants: [Grant],
  left: [Int],
  first_day: Int,
  day: Int,
) -> Int {
  require grants.size == left.size

  rates.sum(rate => if payer_of(rate, grants, left, first_day) == payer {
    accrued(rate, day) - accrued(rate, first_day - 1)
  } else {
    0
  })
}

// No grant starts, expires or falls short within these days.
pub spec fn is_steady(
  rates: [Rate],
  grants: [Grant],
  left: [Int],
  first_day: Int,
  last_day: Int,
) -> Bool {
  grants.size == left.size and every at, grant in grants {
    not first_day < grant.starts <= last_day
      and not first_day <= grant.expires < last_day
      and load(at, rates, grants, left, first_day, last_day) <= left[at]
  }
}

// The same, for a scenario's first rates.
spec fn drawn(scenario: Scenario, payer: Int, first_day: Int, day: Int, turn: Int) -> Int {
  opaque

  require scenario.opening.size == scenario.grants.size, 0 <= turn <= scenario.rates.size
  decreases turn

  if turn == 0 { return 0 }
  rate = scenario.rates[turn - 1]
  drawn(scenario, payer, first_day, day, turn - 1)
    + if payer_in(scenario, first_day, turn - 1) == payer {
      accrued(rate, day) - accrued(rate, first_day - 1)
    } else {
      0
    }
}

spec fn payer_in(scenario: Scenario, first_day: Int, turn: Int) -> Int {
  require scenario.opening.size == scenario.grants.size, 0 <= turn < scenario.rates.size

  payer_of(scenario.rates[turn], scenario.grants, balances(scenario, first_day, 0), first_day)
}

proof fn drawn_is_load(scenario: Scenario, payer: Int, first_day: Int, day: Int, turn: Int) {
  require scenario.opening.size == scenario.grants.size, 0 <= turn <= scenario.rates.size
  decreases turn
  claim drawn(scenario, payer, first_day, day, turn) == load(
    payer,
    scenario.rates[..turn],
    scenario.grants,
    balances(scenario, first_day, 0),
    first_day,
    day,
  )

  if turn > 0 { drawn_is_load(scenario, payer, first_day, day, turn - 1) }
}

// More rates, or more days, draw more.
proof fn drawn_grows(
  scenario: Scenario,
  payer: Int,
  first_day: Int,
  day: Int,
  later: Int,
  from: Int,
  to: Int,
) {
  require scenario.opening.size == scenario.grants.size, 0 <= from <= to <= scenario.rates.size
  require first_day - 1 <= day <= later
  decreases to
  claim 0
    <= drawn(scenario, payer, first_day, day, to) - drawn(scenario, payer, first_day, day, from)
    <= drawn(scenario, payer, first_day, later, to) - drawn(scenario, payer, first_day, later, from)
  claim if day == first_day - 1 {
    drawn(scenario, payer, first_day, day, to) == drawn(scenario, payer, first_day, day, from)
  }

  if to > from {
    drawn_grows(scenario, payer, first_day, day, later, from, to - 1)
  }
}

spec fn is_steady_in(scenario: Scenario, first_day: Int, last_day: Int) -> Bool {
  is_sound(scenario)
    and scenario.after < first_day <= last_day
    and is_steady(
      scenario.rates,
      scenario.grants,
      balances(scenario, first_day, 0),
      first_day,
      last_day,
    )
}

// What the stretch has drawn, once `turn` of the rates have been paid through `day`, and the rest
// through `earlier`.
spec fn is_drawn_down(
  left: [Int],
  scenario: Scenario,
  first_day: Int,
  earlier: Int,
  day: Int,
  turn: Int,
) -> Bool {
  require scenario.opening.size == scenario.grants.size, 0 <= turn <= scenario.rates.size

  left.size == scenario.grants.size and every at, balance in left {
    balance
      == balances(scenario, first_day, 0)[at] - drawn(scenario, at, first_day, day, turn) - (
        drawn(scenario, at, first_day, earlier, scenario.rates.size)
          - drawn(scenario, at, first_day, earlier, turn)
      )
  }
}

// Paying one more rate, for one day of the stretch or for all of it, takes it all from its first
// payer.
proof fn next_is_covered(
  left: [Int],
  scenario: Scenario,
  first_day: Int,
  last_day: Int,
  earlier: Int,
  day: Int,
  turn: Int,
) {
  require is_steady_in(scenario, first_day, last_day), 0 <= turn < scenario.rates.size
  require first_day - 1 <= earlier < day <= last_day
  require is_drawn_down(left, scenario, first_day, earlier, day, turn)

  spec rate = scenario.rates[turn]
  spec amount = accrued(rate, day) - accrued(rate, earlier)
  spec able = able_on(scenario.grants, rate, first_day)
  spec only = payer_in(scenario, first_day, turn)
  claim every payer in 0..scenario.grants.size + 1 {
    due_from(payer, amount, able, left) == if payer == only { amount } else { 0 }
  }

  claim can_pay_all(only, amount, able, left)
  claim is_drawn_down(after_paying(amount, able, left), scenario, first_day, earlier, day, turn + 1)

  count = scenario.rates.size
  start = balances(scenario, first_day, 0)
  prove every at in 0..left.size {
    (if at == only { amount } else { 0 }) <= left[at] <= start[at]
  } by {
    drawn_is_load(scenario, at, first_day, last_day, count)
    drawn_grows(scenario, at, first_day, day, last_day, 0, turn + 1)
    drawn_grows(scenario, at, first_day, earlier, last_day, turn + 1, count)
    drawn_grows(scenario, at, first_day, day, day, 0, turn)
    drawn_grows(scenario, at, first_day, earlier, earlier, turn, count)
  }

  one_pays_all(only, amount, able, left)
}

proof fn days_draw_down(scenario: Scenario, first_day: Int, last_day: Int, day: Int, turn: Int) {
  require is_steady_in(scenario, first_day, last_day),
    0 <= turn <= scenario.rates.size,
    first_day <= day <= last_day
  decreases (day - first_day, turn)
  claim is_drawn_down(balances(scenario, day, turn), scenario, first_day, day - 1, day, turn)

  if turn > 0 {
    days_draw_down(scenario, first_day, last_day, day, turn - 1)
    next_is_covered(
      balances(scenario, day, turn - 1),
      scenario,
      first_day,
      last_day,
      day - 1,
      day,
      turn - 1,
    )
  } else if day > first_day {
    days_draw_down(scenario, first_day, last_day, day - 1, scenario.rates.size)
  }
}

proof fn days_have_one_payer(
  scenario: Scenario,
  first_day: Int,
  last_day: Int,
  day: Int,
  turn: Int,
) {
  require is_steady_in(scenario, first_day, last_day),
    0 <= turn < scenario.rates.size,
    first_day <= day <= last_day
  claim every payer in 0..scenario.grants.size + 1 {
    paid_on(scenario, day, turn, payer)
      == if payer == payer_in(scenario, first_day, turn) {
        cost_on(scenario.rates[turn], day)
      } else {
        0
      }
  }

  days_draw_down(scenario, first_day, last_day, day, turn)
  next_is_covered(balances(scenario, day, turn), scenario, first_day, last_day, day - 1, day, turn)
}

pub spec fn is_stretch(scenario: Scenario, first_day: Int, last_day: Int) -> Bool {
  is_sound(scenario)
    and scenario.after < first_day <= last_day
    and (first_day == last_day or is_steady_in(scenario, first_day, last_day))
}

// The balances once `turn` of the rates have been paid for the whole stretch.
pub spec fn is_midway(
  left: [Int],
  scenario: Scenario,
  first_day: Int,
  last_day: Int,
  turn: Int,
) -> Bool {
  opaque
  is_stretch(scenario, first_day, last_day)
    and 0 <= turn <= scenario.rates.size
    and if first_day == last_day {
      left == balances(scenario, first_day, turn)
    } else {
      is_drawn_down(left, scenario, first_day, first_day - 1, last_day, turn)
    }
}

pub proof fn stretch_begins(scenario: Scenario, first_day: Int, last_day: Int) {
  require is_stretch(scenario, first_day, last_day)
  claim is_midway(balances(scenario, first_day, 0), scenario, first_day, last_day, 0)
}

pub proof fn stretch_ends(left: [Int], scenario: Scenario, first_day: Int, last_day: Int) {
  require is_midway(left, scenario, first_day, last_day, scenario.rates.size)
  claim left == balances(scenario, last_day + 1, 0)

  if first_day < last_day {
    days_draw_down(scenario, first_day, last_day, last_day, scenario.rates.size)
  }
}

pub proof fn stretch_goes_on(
  left: [Int],
  scenario: Scenario,
  first_day: Int,
  last_day: Int,
  turn: Int,
) {
  require is_midway(left, scenario, first_day, last_day, turn), 0 <= turn < scenario.rates.size

  spec rate = scenario.rates[turn]
  spec amount = accrued(rate, last_day) - accrued(rate, first_day - 1)
  claim is_midway(
    after_paying(amount, able_on(scenario.grants, rate, first_day), left),
    scenario,
    first_day,
    last_day,
    turn + 1,
  )

  if first_day < last_day {
    next_is_covered(left, scenario, first_day, last_day, first_day - 1, last_day, turn)
  }
}

pub proof fn nothing_is_paid(able: [Bool], left: [Int]) {
  require every balance in left { balance >= 0 }
  claim after_paying(0, able, left) == left
}

// It's the rate's charge for these days, without those at its ends that cost nothing.
pub spec fn is_charge_for(charge: Charge, rate: Rate, first_day: Int, last_day: Int) -> Bool {
  charge.item == rate.item
    and first_day <= charge.first_day
    and charge.last_day <= last_day
    and charge.amount == accrued(rate, last_day) - accrued(rate, first_day - 1)
    and accrued(rate, charge.first_day - 1) == accrued(rate, first_day - 1)
    and accrued(rate, charge.last_day) == accrued(rate, last_day)
    and cost_on(rate, charge.first_day) > 0
    and cost_on(rate, charge.last_day) > 0
    and has_one_rate(charge, rate.changes)
}

// Some days of a stretch, from the day after `done` to `through`. A rate is paid in such parts,
// one for each span of the plan.
pub spec data Part { first_day: Int, last_day: Int, done: Int, through: Int }

pub spec fn Part.is_within(self) -> Bool { @first_day - 1 <= @done < @through <= @last_day }

// The balances once a rate has been paid from the stretch's start through `day`.
pub spec fn left_through(
  start: [Int],
  scenario: Scenario,
  first_day: Int,
  turn: Int,
  day: Int,
) -> [Int] {
  require 0 <= turn < scenario.rates.size

  rate = scenario.rates[turn]
  amount = accrued(rate, day) - accrued(rate, first_day - 1)
  after_paying(amount, able_on(scenario.grants, rate, first_day), start)
}

proof fn one_pays_each_part(
  only: Int,
  paid: Int,
  next: Int,
  whole: Int,
  able: [Bool],
  left: [Int],
) {
  require can_pay_all(only, whole, able, left), paid >= 0, next >= 0, paid + next <= whole

  spec between = after_paying(paid, able, left)
  claim can_pay_all(only, next, able, between)
  claim after_paying(next, able, between) == after_paying(paid + next, able, left)

  one_pays_all(only, paid, able, left)
  one_pays_all(only, next, able, between)
  one_pays_all(only, paid + next, able, left)
}

// Paying a rate in parts leaves what paying it at once would. If the stretch has several days, its
// first payer pays each part.
pub proof fn parts_add_up(start: [Int], scenario: Scenario, part: Part, turn: Int) {
  require is_midway(start, scenario, part.first_day, part.last_day, turn), part.is_within()
  require 0 <= turn < scenario.rates.size, every balance in start { balance >= 0 }

  spec rate = scenario.rates[turn]
  spec amount = accrued(rate, part.through) - accrued(rate, part.done)
  spec able = able_on(scenario.grants, rate, part.first_day)
  spec left = left_through(start, scenario, part.first_day, turn, part.done)
  claim after_paying(amount, able, left)
    == left_through(start, scenario, part.first_day, turn, part.through)
  claim if part.first_day == part.last_day {
    left == balances(scenario, part.first_day, turn)
  } else {
    can_pay_all(payer_in(scenario, part.first_day, turn), amount, able, left)
  }

  before = part.first_day - 1
  if part.first_day == part.last_day {
    nothing_is_paid(able, start)
  } else {
    next_is_covered(start, scenario, part.first_day, part.last_day, before, part.last_day, turn)
    one_pays_each_part(
      payer_in(scenario, part.first_day, turn),
      accrued(rate, part.done) - accrued(rate, before),
      amount,
      accrued(rate, part.last_day) - accrued(rate, before),
      able,
      start,
    )
  }
}

pub proof fn able_throughout(scenario: Scenario, part: Part, rate: Rate, charge: Charge) {
  require is_stretch(scenario, part.first_day, part.last_day), part.is_within()
  require is_charge_for(charge, rate, part.done + 1, part.through)
  claim able_to_pay(scenario.grants, charge) == able_on(scenario.grants, rate, part.first_day)
}

pub proof fn split_is_paid_daily(
  split: Split,
  start: [Int],
  scenario: Scenario,
  part: Part,
  turn: Int,
) {
  require is_midway(start, scenario, part.first_day, part.last_day, turn), part.is_within()
  require 0 <= turn < scenario.rates.size, every balance in start { balance >= 0 }
  require is_charge_for(split.charge, scenario.rates[turn], part.done + 1, part.through)

  spec able = able_on(scenario.grants, scenario.rates[turn], part.first_day)
  spec left = left_through(start, scenario, part.first_day, turn, part.done)

  require every payer in 0..scenario.grants.size + 1 {
    part_paid(payer, split, scenario.grants.size)
      == due_from(payer, split.charge.amount, able, left)
  }

  claim is_paid_daily(split, scenario, turn)

  parts_add_up(start, scenario, part, turn)
  if part.first_day < part.last_day {
    only = payer_in(scenario, part.first_day, turn)
    one_pays_all(only, split.charge.amount, able, left)

    prove every day in part.first_day..part.last_day + 1 {
      every payer in 0..scenario.grants.size + 1 {
        paid_on(scenario, day, turn, payer)
          == if payer == only { cost_on(scenario.rates[turn], day) } else { 0 }
      }
    } by {
      days_have_one_payer(scenario, part.first_day, part.last_day, day, turn)
    }
  }
}

// `turn` of the rates have been carried to the stretch's end, the next through `done`, and the rest
// to its start.
pub spec fn are_carried(
  splits: [Split],
  scenario: Scenario,
  first_day: Int,
  last_day: Int,
  turn: Int,
  done: Int,
) -> Bool {
  repeats_no_day(splits)
    and every split in splits {
      any rate in scenario.rates { rate.item == split.charge.item }
    }
    and every each in 0..scenario.rates.size {
      through = if each < turn { last_day } else if each == turn { done } else { first_day - 1 }
      is_carried(splits, scenario, each, through)
    }
}

proof fn costs_nothing(rate: Rate, first_day: Int, last_day: Int) {
  require accrued(rate, last_day) == accrued(rate, first_day - 1)
  claim every day in first_day..last_day + 1 { cost_on(rate, day) == 0 }
}

pub proof fn free_days_are_carried(splits: [Split], scenario: Scenario, part: Part, turn: Int) {
  require 0 <= turn < scenario.rates.size, part.is_within()
  require are_carried(splits, scenario, part.first_day, part.last_day, turn, part.done)
  require accrued(scenario.rates[turn], part.through) == accrued(scenario.rates[turn], part.done)
  claim are_carried(splits, scenario, part.first_day, part.last_day, turn, part.through)

  costs_nothing(scenario.rates[turn], part.done + 1, part.through)
}

proof fn own_is_carried(
  splits: [Split],
  split: Split,
  scenario: Scenario,
  first_day: Int,
  last_day: Int,
  turn: Int,
) {
  require 0 <= turn < scenario.rates.size,
    scenario.after < first_day,
    is_carried(splits, scenario, turn, first_day - 1)
  require is_charge_for(split.charge, scenario.rates[turn], first_day, last_day),
    is_paid_daily(split, scenario, turn)
  claim is_carried(splits + [split], scenario, turn, last_day)

  costs_nothing(scenario.rates[turn], first_day, split.charge.first_day - 1)
  costs_nothing(scenario.rates[turn], split.charge.last_day + 1, last_day)
}

pub proof fn split_is_carried(
  splits: [Split],
  split: Split,
  scenario: Scenario,
  part: Part,
  turn: Int,
) {
  require is_sound(scenario), 0 <= turn < scenario.rates.size
  require scenario.after < part.first_day, part.is_within()
  require are_carried(splits, scenario, part.first_day, part.last_day, turn, part.done)
  require is_charge_for(split.charge, scenario.rates[turn], part.done + 1, part.through),
    is_paid_daily(split, scenario, turn)
  claim are_carried(splits + [split], scenario, part.first_day, part.last_day, turn, part.through)

  own_is_carried(splits, split, scenario, part.done + 1, part.through, turn)
}

pub spec fn cost_of(rates: [Rate], first_day: Int, last_day: Int) -> Int {
  rates.sum(rate => accrued(rate, last_day) - accrued(rate, first_day - 1))
}

// A single day needn't be paid in full, since it's paid as a day.
pub spec fn is_covered(rates: [Rate], balance: Int, first_day: Int, last_day: Int) -> Bool {
  last_day == first_day or cost_of(rates, first_day, last_day) <= balance
}

pub proof fn fewer_days_are_covered(
  rates: [Rate],
  balance: Int,
  first_day: Int,
  last_day: Int,
  later: Int,
) {
  require first_day <= last_day <= later, is_covered(rates, balance, first_day, later)
  claim is_covered(rates, balance, first_day, last_day)

  prove every rate in rates { accrued(rate, last_day) <= accrued(rate, later) }
}

pub proof fn load_of_own_rates(
  payer: Int,
  rates: [Rate],
  grants: [Grant],
  left: [Int],
  first_day: Int,
  day: Int,
) {
  require grants.size == left.size
  claim load(payer, rates, grants, left, first_day, day) == cost_of(
    rates.filter(rate => payer_of(rate, grants, left, first_day) == payer),
    first_day,
    day,
  )
}
