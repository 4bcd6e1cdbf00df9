// Says what becomes of each grant: it's used up, or it expires with credit unused.
import ./bill { Bill }
import ./ledger { Basis, Cents, Day, Ledger }

// The basis is actual if it has happened by the bill's last day.
pub type Fate = used_up(Basis, Day) | unused(Basis, Cents)

// Returns a fate for each grant, in their order.
pub fn of_grants(bill: Bill, projected: Ledger) -> List<Fate> {
  last_actual = last_payments(bill.actual)
  last_projected = last_payments(projected)
  List.filled_by(projected.grants.size, at => {
    if bill.actual.left[at] == 0 or projected.grants[at].expires <= bill.last_day {
      fate(:actual, bill.actual.left[at], last_actual[at])
    } else {
      fate(:projected, projected.left[at], last_projected[at])
    }
  })
}

fn fate(basis: Basis, left: Cents, last_payment: Day?) -> Fate {
  if left == 0 and last_payment is some(day) { :used_up(basis, day) } else { :unused(basis, left) }
}

fn last_payments(ledger: Ledger) -> List<Day?> {
  var days = List<Day?>.filled(ledger.grants.size, none)
  for split in ledger.splits {
    day = split.charge.last_day
    for credit in split.credits { days[credit.grant] = max(day, days[credit.grant] else day) }
  }

  days
}

// The credit that has expired unused, or that's projected to.
pub fn total_unused(fates: [Fate], basis: Basis) -> Cents {
  fates.sum(fate => if fate is :unused(when, amount) and when == basis { amount } else { 0 })
}
