// Adds up a ledger. A total comes from one ledger and keeps its basis, and there's no way to add
// two together, so actual and projected amounts stay apart.
import ./ledger { Basis, Cents, Extent, Grant, Item, Ledger, Split, paid_by }
import ./scope { Payer, Scope, is_in, share_of }

// What each payer paid for each item, so that a screen needn't go through every charge.
pub type Summary {
  pub readonly basis: Basis,
  grants: List<Grant>,
  paid: Map<(Item, Payer), Cents>,
  pub readonly source: ProofOnly<Ledger>,
  // Which of the ledger's charges it has.
  pub readonly extent: ProofOnly<Extent>,
}
  claim @extent.end <= @source.splits.size
  claim @basis == @source.basis and @grants == @source.grants
  claim every scope: Scope {
    every payer: Payer {
      summed(@paid.entry_list(), scope, payer)
        == paid_in(scope, payer, @source.splits[@extent.start..@extent.end])
    }
  }

  claim are_listed(@paid, @grants)

// What one payer paid of the charges in a scope.
pub spec fn paid_in(scope: Scope, payer: Payer, splits: [Split]) -> Int {
  splits.sum(split => if is_in(scope, split.charge.item, payer) {
    share_of(payer, split)
  } else {
    0
  })
}

spec fn summed(paid: [MapEntry<(Item, Payer), Cents>], scope: Scope, payer: Payer) -> Int {
  paid.sum(entry => if entry.key.1 == payer and is_in(scope, entry.key.0, payer) {
    entry.value
  } else {
    0
  })
}

spec fn are_listed(paid: Map<(Item, Payer), Cents>, grants: [Grant]) -> Bool {
  every key, _ in paid {
    if key.1 is :grant(at) { at < grants.size and grants[at].services.has(key.0.service) }
  }
}

pub type Totals {
  pub readonly basis: Basis,
  pub readonly by_grant: List<Cents>,
  pub readonly cash: Cents,
}

// They have each payment of that scope in that ledger once, under its own payer, and nothing else.
// Only the charges in the extent count.
pub spec fn are_totals_of(totals: Totals, scope: Scope, ledger: Ledger, extent: Extent) -> Bool {
  require extent.end <= ledger.splits.size

  splits = ledger.splits[extent.start..extent.end]
  totals.basis == ledger.basis
    and totals.cash == paid_in(scope, :cash, splits)
    and totals.by_grant.size == ledger.grants.size
    and every at, paid in totals.by_grant { paid == paid_in(scope, :grant(at), splits) }
}

pub fn Totals.credit(self) -> Cents { @by_grant.sum() }

pub fn Summary.new(ledger: Ledger, extent: Extent) -> Summary {
  require extent.end <= ledger.splits.size
  claim result.basis == ledger.basis and identical(result.source, ledger)
  claim result.extent == extent

  // It has every cent of those charges, and no other.
  claim result.paid.values().sum()
    == ledger.splits[extent.start..extent.end].sum(split => split.charge.amount)

  splits = ledger.splits[extent.start..extent.end]
  var paid = Map<(Item, Payer), Cents>()
  for at, split in splits {
    invariant paid.values().sum() == splits[..at].sum(done => done.charge.amount)
    invariant are_listed(paid, ledger.grants)
    invariant every scope: Scope {
      every payer: Payer {
        summed(paid.entry_list(), scope, payer) == paid_in(scope, payer, splits[..at])
      }
    }

    item = split.charge.item
    spec before = paid.values().sum()
    for taken, credit in split.credits {
      invariant paid.values().sum() == before + split.credits[..taken].sum(done => done.amount)
      invariant are_listed(paid, ledger.grants)
      invariant every scope: Scope {
        every payer: Payer {
          summed(paid.entry_list(), scope, payer)
            == paid_in(scope, payer, splits[..at])
              + if payer is :grant(grant) and is_in(scope, item, payer) {
                paid_by(grant, split.credits[..taken])
              } else {
                0
              }
        }
      }

      paid.get_or_insert((item, :grant(credit.grant)), 0) += credit.amount
    }

    if split.cash > 0 { paid.get_or_insert((item, :cash), 0) += split.cash }
  }

  Summary {
    basis: ledger.basis,
    grants: ledger.grants,
    paid,
    source: proof_only(ledger),
    extent: proof_only(extent),
  }
}

pub fn Summary.totals(self, scope: Scope) -> Totals {
  claim result.basis == @basis
  claim are_totals_of(result, scope, @source, @extent)

  var by_grant = List<Cents>.filled(@grants.size, 0), cash = 0
  for (item, payer), amount in @paid {
    invariant by_grant.size == @grants.size
    invariant cash + summed(_rest.entry_list(), scope, :cash)
      == summed(@paid.entry_list(), scope, :cash)
    invariant every at, paid in by_grant {
      paid + summed(_rest.entry_list(), scope, :grant(at))
        == summed(@paid.entry_list(), scope, :grant(at))
    }

    if not (scope.has_payer(payer) and scope.has_item(item, @grants)) { continue }
    match payer {
      :grant(grant) => by_grant[grant] += amount
      :cash => cash += amount
    }
  }

  Totals { basis: @basis, by_grant, cash }
}
