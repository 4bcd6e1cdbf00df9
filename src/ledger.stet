// Divides charges between grants and cash. Actual and projected charges are both paid here, each
// in a ledger of their own, so the rules below hold for both.
import time

pub type Cents = Int where it >= 0
pub type Day = time.DayNumber

pub const last_calendar_day = 2_932_896  // 9999-12-31

// Projects, services and grants are known by their positions in the bill's lists of them.
pub data Grant {
  name: Text,
  amount: Cents,
  // What it paid before the bill's first day, if that's known.
  used_before: Cents? = none,
  starts: Day,
  expires: Day,
  services: List<Size>,
} where (used_before else 0) <= amount

// One project's use of one service. The screen, the pages and many comments just say "a use".
pub data Item { project: Size, service: Size }

// An actual charge is for one day. A projected one may be for several in a row.
pub data Charge { item: Item, first_day: Day, last_day: Day, amount: Cents }
  where first_day <= last_day

pub data Credit { grant: Size, amount: Cents }

// A charge, and how it was paid.
pub data Split { charge: Charge, credits: List<Credit>, cash: Cents }

pub fn Split.is_divided(self) -> Bool { @credits.size + min(@cash, 1) > 1 }

// Some of a ledger's charges, by their positions: from `start` up to but not including `end`.
pub data Extent { start: Size, end: Size } where start <= end

pub type Basis = actual | projected

pub fn Grant.may_pay(self, service: Size, first_day: Day, last_day: Day) -> Bool {
  @starts <= first_day and last_day <= @expires and @services.has(service)
}

// The claims use this in place of `may_pay`, so that a slip there can't pass unnoticed.
pub spec fn is_allowed(grant: Grant, charge: Charge) -> Bool {
  grant.services.has(charge.item.service)
    and grant.starts <= charge.first_day <= grant.expires
    and grant.starts <= charge.last_day <= grant.expires
}

pub spec fn paid_by(grant: Int, credits: [Credit]) -> Int {
  credits.sum(credit => if credit.grant == grant { credit.amount } else { 0 })
}

// Whether every grant before `payer` that may pay the last of these charges had paid out all that
// it began with by then. Cash comes after the last grant.
pub spec fn are_spent_before(
  payer: Int,
  grants: [Grant],
  opening: [Cents],
  splits: [Split],
) -> Bool {
  latest = splits.last() else return true
  every at, grant in grants {
    if at < payer and is_allowed(grant, latest.charge) {
      opening.get(at) == splits.sum(split => paid_by(at, split.credits))
    }
  }
}

// The donor's rule, as arithmetic: each grant that's `able` takes what it can of the amount, in
// turn. This is what's still unpaid when it comes to `payer`.
pub spec fn unpaid_at(payer: Int, amount: Int, able: [Bool], left: [Int]) -> Int {
  opaque
  if payer <= 0 { return amount }
  unpaid = unpaid_at(payer - 1, amount, able, left)
  if able.get(payer - 1) == true and left.get(payer - 1) is some(balance) {
    max(unpaid - balance, 0)
  } else {
    unpaid
  }
}

// What `payer` pays by that rule. Cash comes after the last grant, and pays the rest.
pub spec fn due_from(payer: Int, amount: Int, able: [Bool], left: [Int]) -> Int {
  unpaid_at(payer, amount, able, left)
    - if payer < able.size { unpaid_at(payer + 1, amount, able, left) } else { 0 }
}

pub spec fn part_paid(payer: Int, split: Split, grant_count: Int) -> Int {
  if payer < grant_count { paid_by(payer, split.credits) } else { split.cash }
}

pub spec fn able_to_pay(grants: [Grant], charge: Charge) -> [Bool] {
  grants.map(grant => is_allowed(grant, charge))
}

pub type Ledger {
  pub readonly basis: Basis,
  // These are in the donor's order, and `opening` and `left` have a balance for each.
  pub readonly grants: List<Grant>,
  pub readonly opening: List<Cents>,
  pub readonly left: List<Cents>,
  pub readonly splits: List<Split>,
}
  claim @opening.size == @grants.size and @left.size == @grants.size

  // Every charge divides exactly between credits and cash.
  claim every split in @splits {
    split.credits.sum(credit => credit.amount) + split.cash == split.charge.amount
  }

  // No credit pays for a service that isn't on its list, or for a day outside its dates.
  claim every split in @splits {
    every credit in split.credits {
      credit.grant < @grants.size and is_allowed(@grants[credit.grant], split.charge)
    }
  }

  // What a grant has paid and what it has left add up to what it began with. No balance is
  // negative, so none is overdrawn.
  claim every grant in 0..@grants.size {
    @splits.sum(split => paid_by(grant, split.credits)) + @left[grant] == @opening[grant]
  }

  // No grant or cash has ever paid while an earlier grant could have.
  claim every at, split in @splits {
    every credit in split.credits {
      are_spent_before(credit.grant, @grants, @opening, @splits[..at + 1])
    }
  }

  claim every at, split in @splits {
    if split.cash > 0 {
      are_spent_before(@grants.size, @grants, @opening, @splits[..at + 1])
    }
  }

// Each grant begins with what was donated, less what it's known to have used before the bill.
pub spec fn is_opening_of(opening: [Cents], grants: [Grant]) -> Bool {
  every at, grant in grants { opening.get(at) == grant.amount - (grant.used_before else 0) }
}

// Starts a ledger for actual charges.
pub fn Ledger.new(take grants: List<Grant>) -> Ledger {
  claim result.basis == :actual and result.grants == old grants and result.splits.is_empty()
  claim is_opening_of(result.opening, result.grants)

  opening: List<Cents> = grants.map(grant => grant.amount - (grant.used_before else 0))
  Ledger { basis: :actual, grants, opening, left: opening, splits: [] }
}

// Starts a ledger for projected charges, with the credit that this one has left.
pub fn Ledger.carry_forward(self) -> Ledger {
  claim result.basis == :projected and result.grants == @grants and result.splits.is_empty()
  claim result.opening == @left

  Ledger { basis: :projected, grants: @grants, opening: @left, left: @left, splits: [] }
}

pub fn Ledger.pay(edit self, charge: Charge) {
  // The charge is recorded once, and no earlier one changes.
  claim @splits.size == (old @splits).size + 1 and @splits[..@splits.size - 1] == old @splits
  claim @splits[@splits.size - 1].charge == charge
  claim @basis == old @basis and @grants == old @grants and @opening == old @opening

  // Each grant, and cash, pays exactly what the donor's rule gives it.
  claim every payer in 0..@grants.size + 1 {
    part_paid(payer, @splits[@splits.size - 1], @grants.size)
      == due_from(payer, charge.amount, able_to_pay(@grants, charge), old @left)
  }

  claim every at, balance in @left {
    balance
      == (old @left)[at] - due_from(at, charge.amount, able_to_pay(@grants, charge), old @left)
  }

  // A grant pays only once every earlier one that could pay is empty.
  claim every credit in @splits[@splits.size - 1].credits {
    every earlier in 0..credit.grant {
      if is_allowed(@grants[earlier], charge) { @left[earlier] == 0 }
    }
  }

  // No cash is paid while a credit could pay.
  claim if @splits[@splits.size - 1].cash > 0 {
    every at, grant in @grants {
      if is_allowed(grant, charge) { @left[at] == 0 }
    }
  }

  @splits.push(draw(@grants, edit @left, charge))
}

// Takes as much of the charge as it can from each grant in turn.
fn draw(grants: [Grant], edit left: List<Cents>, charge: Charge) -> Split {
  require left.size == grants.size
  spec able = able_to_pay(grants, charge)
  claim result.charge == charge
    and result.cash == unpaid_at(grants.size, charge.amount, able, old left)

  var credits = List<Credit>(), unpaid = charge.amount
  for at, grant in grants {
    invariant unpaid == unpaid_at(at, charge.amount, able, old left)
    invariant every each in 0..grants.size {
      paid_by(each, credits)
        == if each < at { due_from(each, charge.amount, able, old left) } else { 0 }
    }

    // Each cent of the charge is either paid or still unpaid.
    invariant credits.sum(credit => credit.amount) + unpaid == charge.amount

    // Each cent of a grant is either paid out or still there.
    invariant every each in 0..grants.size {
      left[each] + paid_by(each, credits) == (old left)[each]
    }

    invariant every credit in credits {
      credit.grant < at and is_allowed(grants[credit.grant], charge)
    }

    // A grant has paid only if those before it couldn't.
    invariant every credit in credits {
      every earlier in 0..credit.grant {
        if is_allowed(grants[earlier], charge) { left[earlier] == 0 }
      }
    }

    invariant if unpaid > 0 {
      every earlier in 0..at {
        if is_allowed(grants[earlier], charge) { left[earlier] == 0 }
      }
    }

    prove unpaid >= 0
    amount = min(unpaid, left[at])
    if amount > 0 and grant.may_pay(charge.item.service, charge.first_day, charge.last_day) {
      credits.push(Credit { grant: at, amount })
      left[at] -= amount
      unpaid -= amount
    }
  }

  Split { charge, credits, cash: unpaid }
}
