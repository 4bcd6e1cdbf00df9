// Says what becomes of each grant: it's used up, or it expires with credit unused.
import ./bill { Bill }
import ./ledger { Basis, Cents, Day, Ledger, Split }

// The basis is actual if it has happened by the bill's last day.
pub type Fate = used_up_before_bill | used_up(Basis, Day) | unused(Basis, Cents)

spec fn is_last_payment(day: Day?, grant: Int, splits: [Split]) -> Bool {
  every split in splits {
    if split.credits.any(credit => credit.grant == grant) {
      day is some(last) and split.charge.last_day <= last
    }
  }
    and (day is none or any split in splits {
      split.charge.last_day == day and split.credits.any(credit => credit.grant == grant)
    })
}

// A fate is actual once the grant is empty or has expired, and then only the actual ledger decides
// it.
pub spec fn is_fate_of(fate: Fate, grant: Int, bill: Bill, projected: Ledger) -> Bool {
  require 0 <= grant < bill.actual.grants.size

  is_over = bill.actual.left[grant] == 0 or bill.actual.grants[grant].expires <= bill.last_day
  ledger = if is_over { bill.actual } else { projected }
  terms = bill.actual.grants[grant]
  is_all_used_before = terms.amount > 0 and terms.used_before == terms.amount
  (fate is :used_up_before_bill) == is_all_used_before and match fate {
    :used_up_before_bill => bill.actual.left[grant] == 0
    :used_up(basis, day) => basis == ledger.basis
      and ledger.left.get(grant) == 0
      and is_last_payment(day, grant, ledger.splits)
    :unused(basis, amount) => basis == ledger.basis
      and ledger.left.get(grant) == amount
      and (amount > 0 or is_last_payment(none, grant, ledger.splits))
  }
}

// Returns a fate for each grant, in their order.
pub fn of_grants(bill: Bill, projected: Ledger) -> List<Fate> {
  proved require projected.basis == :projected and projected.grants == bill.actual.grants
  claim result.size == bill.actual.grants.size
  claim every at, fate in result { is_fate_of(fate, at, bill, projected) }

  last_actual = last_payments(bill.actual)
  last_projected = last_payments(projected)
  List.filled_by(projected.grants.size, at => {
    if bill.actual.opening[at] == 0 and projected.grants[at].amount > 0 {
      :used_up_before_bill
    } else if bill.actual.left[at] == 0 or projected.grants[at].expires <= bill.last_day {
      fate(:actual, bill.actual.left[at], last_actual[at])
    } else {
      fate(:projected, projected.left[at], last_projected[at])
    }
  })
}

fn fate(basis: Basis, left: Cents, last_payment: Day?) -> Fate {
  if left == 0 and last_payment is some(day) { :used_up(basis, day) } else { :unused(basis, left) }
}

fn last_payments(ledger: Ledger) -> List<Day?> {
  claim result.size == ledger.grants.size
  claim every grant, day in result { is_last_payment(day, grant, ledger.splits) }

  var days = List<Day?>.filled(ledger.grants.size, none)
  for at, split in ledger.splits {
    // Each grant has the day of its last payment so far.
    invariant every grant, last in days { is_last_payment(last, grant, ledger.splits[..at]) }

    day = split.charge.last_day
    spec before = days
    for taken, credit in split.credits {
      invariant every grant, last in days {
        last
          == if split.credits[..taken].any(done => done.grant == grant) {
            max(day, before[grant] else day)
          } else {
            before[grant]
          }
      }

      days[credit.grant] = max(day, days[credit.grant] else day)
    }
  }

  days
}

// The credit that's projected to expire unused.
pub fn still_to_expire(fates: [Fate]) -> Cents {
  fates.sum(fate => if fate is :unused(:projected, amount) { amount } else { 0 })
}
