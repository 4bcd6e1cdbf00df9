// A part of the bill, and the ways to break one down. Each row on the screen stands for a scope.
import ./bill { Bill }
import ./ledger { Cents, Grant, Item, Split, paid_by }

pub type Payer = grant(Size) | cash

pub spec fn share_of(payer: Payer, split: Split) -> Int {
  match payer {
    :grant(at) => paid_by(at, split.credits)
    :cash => split.cash
  }
}

// Returns who paid part of a charge, and how much.
pub fn Payer.of_split(split: Split) -> List<(Payer, Cents)> {
  claim every payer: Payer {
    result.sum(payment => if payment.0 == payer { payment.1 } else { 0 }) == share_of(payer, split)
  }

  var payments = split.credits.map(credit => (Payer.grant(credit.grant), credit.amount))
  if split.cash > 0 { payments.push((:cash, split.cash)) }
  payments
}

// A field that's none leaves nothing out, so `Scope {}` is the whole bill.
pub data Scope { project: Size? = none, service: Size? = none, payer: Payer? = none }

// The claims use this in place of `has_item` and `has_payer`, so that a slip there is noticed.
pub spec fn is_in(scope: Scope, item: Item, payer: Payer) -> Bool {
  (scope.project is none or scope.project == item.project)
    and (scope.service is none or scope.service == item.service)
    and (scope.payer is none or scope.payer == payer)
}

// A grant's row has the date of all the use that it lists.
pub spec fn is_use_in(scope: Scope, item: Item, grants: [Grant]) -> Bool {
  (scope.project is none or scope.project == item.project)
    and (scope.service is none or scope.service == item.service)
    and (scope.payer is not some(:grant(at))
      or (grants.get(at) is some(grant) and grant.services.has(item.service)))
}

pub type Grouping = project | service | grant

pub fn Scope.grant(self) -> Size? {
  if @payer is some(:grant(at)) { at } else { none }
}

// A grant's scope has the items that it could pay for, whether or not it gets to.
pub fn Scope.has_item(self, item: Item, grants: [Grant]) -> Bool {
  if @project is some(project) and project != item.project { return false }
  if @service is some(service) and service != item.service { return false }
  if @grant() is some(at) { grants[at].services.has(item.service) } else { true }
}

pub fn Scope.has_payer(self, payer: Payer) -> Bool { @payer is none or @payer == payer }

pub fn Scope.has_split(self, split: Split, grants: [Grant]) -> Bool {
  @has_item(split.charge.item, grants)
    and (@payer is none or Payer.of_split(split).any(((payer, _)) => @payer == payer))
}

pub fn Scope.is_within_one(self, grouping: Grouping) -> Bool {
  match grouping {
    :project => @project is not none
    :service => @service is not none
    :grant => @payer is not none
  }
}

// Returns the name of the scope's project, service or payer, if it has just one.
pub fn Scope.name(self, grouping: Grouping, bill: Bill) -> Text? {
  match grouping {
    :project => bill.projects[try @project]
    :service => bill.services[try @service]
    :grant => (try @payer).name(bill)
  }
}

// A grant is numbered by its place in the order, which also tells one called Cash from cash.
pub fn Payer.name(self, bill: Bill) -> Text {
  match self {
    :grant(at) => "{at + 1}. {bill.actual.grants[at].name}"
    :cash => "Cash"
  }
}

// Returns the scopes that this one divides into. They don't depend on who paid what, so a preview
// has the same rows.
pub fn Scope.parts(self, grouping: Grouping, bill: Bill) -> List<Scope> {
  grants = bill.actual.grants
  items = bill.items.filter(item => @has_item(item, grants))
  match grouping {
    :project => each_once(items.map(item => item.project)).map(project => Scope { ..self, project })
    :service => each_once(items.map(item => item.service)).map(service => Scope { ..self, service })
    :grant => {
      var parts = List<Scope>()
      for at in 0..grants.size {
        part = Scope { ..self, payer: :grant(at) }

        // The whole bill also lists a grant that nothing uses, since that one is about to be lost.
        if self == Scope {} or items.any(item => part.has_item(item, grants)) { parts.push(part) }
      }

      parts.push(Scope { ..self, payer: :cash })
      parts
    }
  }
}

fn each_once(positions: [Size]) -> List<Size> { Set.of(positions).keys().sorted() }
