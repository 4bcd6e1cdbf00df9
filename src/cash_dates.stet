// Finds when each part of the bill begins costing cash.
import ./ledger { Day, Grant, Item, Ledger }
import ./scope { Scope }

// A scope's items that already cost cash are kept apart from those that will. Otherwise one small
// service that no grant lists would hide the day when the rest of its project runs out of credit.
pub data CashDate {
  // Whether anything in the scope has a projected charge.
  is_in_use: Bool = false,
  // The actual day since which something in it has been costing cash, and still is.
  since: Day? = none,
  // The first projected day on which something else in it costs cash.
  begins: Day? = none,
}

// Has a date for each item with a projected charge.
pub type CashDates { grants: List<Grant>, by_item: Map<Item, CashDate> }

pub fn CashDates.new(actual: Ledger, projected: Ledger) -> CashDates {
  paying = paying_since(actual)
  var by_item = Map<Item, CashDate>()
  for split in projected.splits {
    item = split.charge.item
    is_first = not by_item.has(item)
    edit date = by_item.get_or_insert(item, CashDate { is_in_use: true })
    if split.cash == 0 or date.since is not none or date.begins is not none { continue }
    if is_first and paying.get(item) is some(day) {
      date.since = day
    } else {
      date.begins = split.charge.first_day
    }
  }

  CashDates { grants: actual.grants, by_item }
}

// For each item whose latest charge cost cash, returns the day when that run of charges began.
fn paying_since(actual: Ledger) -> Map<Item, Day> {
  var since = Map<Item, Day>()
  for split in actual.splits {
    if split.cash > 0 {
      _ = since.get_or_insert(split.charge.item, split.charge.first_day)
    } else if split.charge.amount > 0 {
      _ = since.swap_remove(split.charge.item)
    }
  }

  since
}

pub fn CashDates.of_item(self, item: Item) -> CashDate { @by_item.get(item) else CashDate {} }

pub fn CashDates.of(self, scope: Scope) -> CashDate {
  var all = CashDate {}
  for item, date in @by_item {
    if scope.has_item(item, @grants) {
      all = CashDate {
        is_in_use: true,
        since: earlier(all.since, date.since),
        begins: earlier(all.begins, date.begins),
      }
    }
  }

  all
}

fn earlier(a: Day?, b: Day?) -> Day? {
  if a is some(first) and b is some(second) { min(first, second) } else { a else b }
}
