// A part of the bill, and the ways to break one down. Each row on the screen stands for a scope.
import ./bill { Bill }
import ./ledger { Cents, Grant, Item, Split, is_allowed, paid_by }

pub type Payer = grant(Size) | cash

pub spec fn share_of(payer: Payer, split: Split) -> Int {
  match payer {
    :grant(at) => paid_by(at, split.credits)
    :cash => split.cash
  }
}

// Returns who paid part of a charge, and how much.
pub fn Payer.of_split(split: Split) -> List<(Payer, Cents)> {
  claim every payer: Payer {
    result.sum(payment => if payment.0 == payer { payment.1 } else { 0 }) == share_of(payer, split)
  }

  var payments = split.credits.map(credit => (Payer.grant(credit.grant), credit.amount))
  if split.cash > 0 { payments.push((:cash, split.cash)) }
  payments
}

// A field that's none leaves nothing out, so `Scope {}` is the whole bill.
pub data Scope { project: Size? = none, service: Size? = none, payer: Payer? = none }

// The claims use this in place of `has_item` and `has_payer`, so that a slip there is noticed.
pub spec fn is_in(scope: Scope, item: Item, payer: Payer) -> Bool {
  (scope.project is none or scope.project == item.project)
    and (scope.service is none or scope.service == item.service)
    and (scope.payer is none or scope.payer == payer)
}

// A grant's row has the date of all the use that it lists.
pub spec fn is_item_in(scope: Scope, item: Item, grants: [Grant]) -> Bool {
  (scope.project is none or scope.project == item.project)
    and (scope.service is none or scope.service == item.service)
    and (scope.payer is not some(:grant(at))
      or (grants.get(at) is some(grant) and grant.services.has(item.service)))
}

pub type Grouping = project | service | grant

pub fn Scope.grant(self) -> Size? {
  if @payer is some(:grant(at)) { at } else { none }
}

// A grant's scope has the items that it could pay for, whether or not it gets to.
pub fn Scope.has_item(self, item: Item, grants: [Grant]) -> Bool {
  if @project is some(project) and project != item.project { return false }
  if @service is some(service) and service != item.service { return false }
  if @grant() is some(at) { grants[at].services.has(item.service) } else { true }
}

pub fn Scope.has_payer(self, payer: Payer) -> Bool { @payer is none or @payer == payer }

// Without a payer, a scope also has the charges of nothing, which nobody pays.
pub spec fn is_listed_in(scope: Scope, split: Split) -> Bool {
  match scope.payer {
    some(:grant(at)) => is_in(scope, split.charge.item, :grant(at))
      and split.credits.any(credit => credit.grant == at)
    some(:cash) => is_in(scope, split.charge.item, :cash) and split.cash > 0
    none => is_in(scope, split.charge.item, :cash)
  }
}

pub fn Scope.has_split(self, split: Split, grants: [Grant]) -> Bool {
  claim if every credit in split.credits {
    grants.get(credit.grant) is some(grant) and is_allowed(grant, split.charge)
  } {
    result == is_listed_in(self, split)
  }

  @has_item(split.charge.item, grants)
    and (@payer is none or Payer.of_split(split).any(((payer, _)) => @payer == payer))
}

// Whether the bill has a charge for the scope's project and service, whoever could pay it.
pub fn Scope.is_billed(self, bill: Bill) -> Bool {
  bill.charged.any(item => Scope { ..self, payer: none }.has_item(item, bill.actual.grants))
}

pub fn Scope.is_within_one(self, grouping: Grouping) -> Bool {
  match grouping {
    :project => @project is not none
    :service => @service is not none
    :grant => @payer is not none
  }
}

// Returns the name of the scope's project, service or payer, if it has just one.
pub fn Scope.name(self, grouping: Grouping, bill: Bill) -> Text? {
  match grouping {
    :project => bill.projects[try @project]
    :service => bill.services[try @service]
    :grant => (try @payer).name(bill)
  }
}

// A grant is numbered by its place in the order, which also tells one called Cash from cash.
pub fn Payer.name(self, bill: Bill) -> Text {
  match self {
    :grant(at) => "{at + 1}. {bill.actual.grants[at].name}"
    :cash => "Cash"
  }
}

// Whatever could be paid in the scope is in one of the parts, and nothing is in two.
pub spec fn is_divided_into(scope: Scope, parts: [Scope], bill: Bill) -> Bool {
  every item in bill.items {
    every payer: Payer {
      if is_in(scope, item, payer) and is_item_in(Scope { payer }, item, bill.actual.grants) {
        any part in parts { is_in(part, item, payer) }
      }
    }
  }
    and every item: Item {
      every payer: Payer {
        every at, part in parts {
          if is_in(part, item, payer) {
            is_in(scope, item, payer)
              and every other in parts[..at] { not is_in(other, item, payer) }
          }
        }
      }
    }
}

// Returns the scopes that this one divides into. They don't depend on who paid what, so a preview
// has the same rows.
pub fn Scope.parts(self, grouping: Grouping, bill: Bill) -> List<Scope> {
  claim if not @is_within_one(grouping) { is_divided_into(self, result, bill) }

  grants = bill.actual.grants
  items = bill.items.filter(item => @has_item(item, grants))

  // They include every item that could be paid in this scope.
  prove every item in bill.items {
    every payer: Payer {
      if is_in(self, item, payer) and is_item_in(Scope { payer }, item, grants) { items.has(item) }
    }
  }

  match grouping {
    :project => @by_project(items)
    :service => @by_service(items)
    :grant => @by_payer(items, grants)
  }
}

fn Scope.by_project(self, items: [Item]) -> List<Scope> {
  claim every item in items { result.has(Scope { ..self, project: item.project }) }

  each_once(items.map(item => item.project)).map(project => Scope { ..self, project })
}

fn Scope.by_service(self, items: [Item]) -> List<Scope> {
  claim every item in items { result.has(Scope { ..self, service: item.service }) }

  each_once(items.map(item => item.service)).map(service => Scope { ..self, service })
}

fn Scope.by_payer(self, items: [Item], grants: [Grant]) -> List<Scope> {
  claim every item in items {
    every payer: Payer {
      if is_item_in(Scope { ..self, payer }, item, grants) { result.has(Scope { ..self, payer }) }
    }
  }

  var parts = List<Scope>()
  for at in 0..grants.size {
    invariant every listed, part in parts {
      part.project == @project
        and part.service == @service
        and part.grant() is some(grant)
        and grant < at
        and every other in parts[..listed] { other.payer != part.payer }
    }

    // Each grant so far that could pay for one of the items has a part.
    invariant every grant in 0..at {
      every item in items {
        if is_item_in(Scope { ..self, payer: :grant(grant) }, item, grants) {
          parts.has(Scope { ..self, payer: :grant(grant) })
        }
      }
    }

    part = Scope { ..self, payer: :grant(at) }

    // The whole bill also lists a grant that nothing uses, since that one is about to be lost.
    if self == Scope {} or items.any(item => part.has_item(item, grants)) { parts.push(part) }
  }

  parts.push(Scope { ..self, payer: :cash })
  parts
}

fn each_once(positions: [Size]) -> List<Size> {
  claim every position: Size { result.has(position) == positions.has(position) }
  claim result.strictly_sorted((a, b) => a < b)

  Set.of(positions).keys().sorted()
}
