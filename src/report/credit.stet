// Adds up the credit that's in no row's amounts: what expires unused, and what was spent outside
// the period.
part of report

import /src/fates
import /src/ledger { Cents, Ledger, paid_by }
import /src/scope { Scope }

// What a ledger has left of the grants whose last days are from `first` to `last`.
spec fn unused_in(ledger: Ledger, first: Int?, last: Int?) -> Int {
  range_list(0, ledger.grants.size).sum(at => {
    expires = ledger.grants[at].expires
    if (first else expires) <= expires <= (last else expires) { ledger.left[at] } else { 0 }
  })
}

// The credit that expired unused on one of the period's actual days.
pub fn Report.expired_unused(self) -> Cents {
  claim result == unused_in(@bill.actual, @period.from, min(@period.until, @bill.last_day))

  var total = 0
  for at, grant in @bill.actual.grants {
    if @period.from is some(day) and grant.expires < day { continue }
    if grant.expires <= @last_actual_day() { total += @bill.actual.left[at] }
  }

  total
}

// The credit that will expire unused after the bill's last day, whatever the period.
pub fn Report.still_to_expire(self) -> Cents {
  claim result == unused_in(@shown.outlook.ledger, @bill.last_day + 1, none)

  fates.still_to_expire(@shown.outlook.fates)
}

pub fn Report.still_to_expire_without_preview(self) -> Cents {
  claim result == unused_in(@baseline.outlook.ledger, @bill.last_day + 1, none)

  fates.still_to_expire(@baseline.outlook.fates)
}

// What a grant paid of the charges that are before the period.
pub fn Report.credit_before_period(self, grant: Size) -> Cents {
  require grant < @bill.actual.grants.size
  claim result == @bill.actual.splits[..@extent.start].sum(split => paid_by(grant, split.credits))

  spent = @bill.actual.opening[grant] - @bill.actual.left[grant]
  within = @actual.totals(Scope {}).by_grant[grant]

  // Each charge is before the period, in it or after it.
  spec splits = @bill.actual.splits
  prove within == splits[@extent.start..@extent.end].sum(split => paid_by(grant, split.credits))
  proof payments_add_up(grant, splits, @extent)
  spent - within - @credit_after_period(grant)
}

proof fn payments_add_up(grant: Size, splits: [Split], extent: Extent) {
  require extent.end <= splits.size
  claim splits.sum(split => paid_by(grant, split.credits))
    == splits[..extent.start].sum(split => paid_by(grant, split.credits))
      + splits[extent.start..extent.end].sum(split => paid_by(grant, split.credits))
      + splits[extent.end..].sum(split => paid_by(grant, split.credits))
}

// What a grant paid of the actual charges that are after the period.
pub fn Report.credit_after_period(self, grant: Size) -> Cents {
  require grant < @bill.actual.grants.size
  claim result == @bill.actual.splits[@extent.end..].sum(split => paid_by(grant, split.credits))

  @later.totals(Scope {}).by_grant[grant]
}
