// Adds up a ledger. A total comes from one ledger and keeps its basis, and there's no way to add
// two together, so actual and projected amounts stay apart.
import ./ledger { Basis, Cents, Grant, Item, Ledger }
import ./scope { Payer, Scope }

// What each payer paid for each item, so that a screen needn't go through every charge.
pub type Summary { pub readonly basis: Basis, grants: List<Grant>, paid: Map<(Item, Payer), Cents> }

pub type Totals {
  pub readonly basis: Basis,
  pub readonly by_grant: List<Cents>,
  pub readonly cash: Cents,
}

pub fn Totals.credit(self) -> Cents { @by_grant.sum() }

pub fn Summary.new(ledger: Ledger) -> Summary {
  claim result.basis == ledger.basis

  // It has every cent of the ledger's charges, and no other.
  claim result.paid.values().sum() == ledger.splits.sum(split => split.charge.amount)

  var paid = Map<(Item, Payer), Cents>()
  for at, split in ledger.splits {
    invariant paid.values().sum() == ledger.splits[..at].sum(done => done.charge.amount)

    item = split.charge.item
    spec before = paid.values().sum()
    for taken, credit in split.credits {
      invariant paid.values().sum() == before + split.credits[..taken].sum(done => done.amount)

      paid.get_or_insert((item, :grant(credit.grant)), 0) += credit.amount
    }

    if split.cash > 0 { paid.get_or_insert((item, :cash), 0) += split.cash }
  }

  Summary { basis: ledger.basis, grants: ledger.grants, paid }
}

pub fn Summary.totals(self, scope: Scope) -> Totals {
  claim result.basis == @basis

  var by_grant = List<Cents>.filled(@grants.size, 0), cash = 0
  for (item, payer), amount in @paid {
    if not (scope.has_payer(payer) and scope.has_item(item, @grants)) { continue }
    match payer {
      :grant(grant) => by_grant[grant] += amount
      :cash => cash += amount
    }
  }

  Totals { basis: @basis, by_grant, cash }
}
