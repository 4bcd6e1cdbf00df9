// Finds when each part of the bill begins costing cash.
import ./ledger { Day, Grant, Item, Ledger, Split }
import ./scope { Scope, is_item_in }

// A scope's items that already cost cash are kept apart from those that will. Otherwise one small
// service that no grant lists would hide the day when the rest of its project runs out of credit.
pub data CashDate {
  // Whether anything in the scope has a projected charge.
  is_in_use: Bool = false,
  // The actual day since which something in it has been costing cash, and still is.
  since: Day? = none,
  // The first projected day on which something else in it costs cash.
  begins: Day? = none,
}

pub spec fn first_cash(item: Item, splits: [Split]) -> Day? {
  splits[
    try splits.find_where(split => split.charge.item == item and split.cash > 0)
  ].charge.first_day
}

// The first cash after the last charge that credit paid in full.
spec fn cash_since(item: Item, splits: [Split]) -> Day? {
  covered = splits.find_last_where(
    split => split.charge.item == item and split.cash == 0 and split.charge.amount > 0
  )
  first_cash(item, if covered is some(at) { splits[at + 1..] } else { splits })
}

// An item costs cash already if both its latest charge and its next projected one do.
pub spec fn date_of(item: Item, actual: [Split], projected: [Split]) -> CashDate {
  opaque

  claim result.is_in_use or result == CashDate {}

  next = projected.find_where(split => split.charge.item == item) else return CashDate {}
  if projected[next].cash > 0 and cash_since(item, actual) is some(day) {
    CashDate { is_in_use: true, since: day }
  } else {
    CashDate { is_in_use: true, begins: first_cash(item, projected) }
  }
}

// Whether `a` has come by the time that `b` has. None is never.
pub spec fn is_no_later(a: Day?, b: Day?) -> Bool {
  b is not some(second) or (a is some(first) and first <= second)
}

// Whatever costs cash in a preview would have done so by then without it, or does already.
pub spec fn is_no_sooner(previewed: CashDate, baseline: CashDate) -> Bool {
  (baseline.is_in_use or not previewed.is_in_use)
    and is_no_later(baseline.since, previewed.since)
    and (baseline.since is not none or is_no_later(baseline.begins, previewed.begins))
}

// Each of a scope's two dates is the earliest among its items.
pub spec fn is_date_of(date: CashDate, scope: Scope, actual: [Split], projected: Ledger) -> Bool {
  every item: Item {
    own = date_of(item, actual, projected.splits)
    if is_item_in(scope, item, projected.grants) and own.is_in_use {
      date.is_in_use and is_no_later(date.since, own.since) and is_no_later(date.begins, own.begins)
    }
  }
    and (not date.is_in_use or any item: Item {
      is_item_in(scope, item, projected.grants)
        and date_of(item, actual, projected.splits).is_in_use
    })
    and (date.since is none or any item: Item {
      is_item_in(scope, item, projected.grants)
        and date_of(item, actual, projected.splits).since == date.since
    })
    and (date.begins is none or any item: Item {
      is_item_in(scope, item, projected.grants)
        and date_of(item, actual, projected.splits).begins == date.begins
    })
}

// Has a date for each item with a projected charge.
pub type CashDates {
  grants: List<Grant>,
  by_item: Map<Item, CashDate>,
  pub readonly actual: ProofOnly<List<Split>>,
  pub readonly projected: ProofOnly<Ledger>,
}
  claim @grants == @projected.grants
  claim has_dates_of(@by_item, @actual, @projected.splits)

spec fn has_dates_of(by_item: Map<Item, CashDate>, actual: [Split], projected: [Split]) -> Bool {
  every item: Item {
    date = date_of(item, actual, projected)
    by_item.get(item) == if date.is_in_use { date } else { none }
  }
}

pub fn CashDates.new(actual: [Split], projected: Ledger) -> CashDates {
  claim result.actual == actual and identical(result.projected, projected)

  paying = paying_since(actual)
  var by_item = Map<Item, CashDate>()
  for at, split in projected.splits {
    invariant has_dates_of(by_item, actual, projected.splits[..at])

    item = split.charge.item
    is_first = not by_item.has(item)
    edit date = by_item.get_or_insert(item, CashDate { is_in_use: true })
    if split.cash == 0 or date.since is not none or date.begins is not none { continue }
    if is_first and paying.get(item) is some(day) {
      date.since = day
    } else {
      date.begins = split.charge.first_day
    }
  }

  CashDates {
    grants: projected.grants,
    by_item,
    actual: proof_only(actual),
    projected: proof_only(projected),
  }
}

// For each item whose latest charge cost cash, returns the day when that run of charges began.
fn paying_since(actual: [Split]) -> Map<Item, Day> {
  claim every item: Item { result.get(item) == cash_since(item, actual) }

  var since = Map<Item, Day>()
  for at, split in actual {
    invariant every item: Item { since.get(item) == cash_since(item, actual[..at]) }

    if split.cash > 0 {
      _ = since.get_or_insert(split.charge.item, split.charge.first_day)
    } else if split.charge.amount > 0 {
      _ = since.swap_remove(split.charge.item)
    }
  }

  since
}

pub fn CashDates.of_item(self, item: Item) -> CashDate {
  claim result == date_of(item, @actual, @projected.splits)

  @by_item.get(item) else CashDate {}
}

pub fn CashDates.of(self, scope: Scope) -> CashDate {
  claim is_date_of(result, scope, @actual, @projected)

  var all = CashDate {}
  for item, date in @by_item {
    invariant every seen, own in @by_item {
      if not _rest.has(seen) and is_item_in(scope, seen, @grants) {
        all.is_in_use and is_no_later(all.since, own.since) and is_no_later(all.begins, own.begins)
      }
    }

    invariant not all.is_in_use or any seen, _ in @by_item { is_item_in(scope, seen, @grants) }
    invariant all.since is none
      or any seen, own in @by_item { is_item_in(scope, seen, @grants) and own.since == all.since }
    invariant all.begins is none or any seen, own in @by_item {
      is_item_in(scope, seen, @grants) and own.begins == all.begins
    }

    if scope.has_item(item, @grants) {
      all = CashDate {
        is_in_use: true,
        since: earlier(all.since, date.since),
        begins: earlier(all.begins, date.begins),
      }
    }
  }

  prove every seen, own in @by_item {
    own == date_of(seen, @actual, @projected.splits) and own.is_in_use
  }

  all
}

fn earlier(a: Day?, b: Day?) -> Day? {
  if a is some(first) and b is some(second) { min(first, second) } else { a else b }
}
