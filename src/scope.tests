import ./fixtures { blog, domain, hosting, main_grant, seed, shop, small_bill, spare }

fn payers(scope: Scope) -> List<Payer?> {
  scope.parts(:grant, small_bill()).map(part => part.payer)
}

test "a project divides into the services that it uses" {
  expect Scope { project: blog }.parts(:service, small_bill())
    == [Scope { project: blog, service: hosting }]
  expect Scope { project: shop }.parts(:service, small_bill()).size == 2
}

test "a grant divides into what it could pay for" {
  expect Scope { payer: :grant(seed) }.parts(:service, small_bill())
    == [Scope { service: hosting, payer: :grant(seed) }]
  expect Scope { payer: :grant(spare) }.parts(:project, small_bill()).is_empty()
}

test "the whole bill has every grant, and a part has those that could pay for it" {
  expect payers(Scope {}) == [:grant(seed), :grant(main_grant), :grant(spare), :cash]
  expect payers(Scope { project: shop }) == [:grant(seed), :grant(main_grant), :cash]
  expect payers(Scope { service: domain }) == [:cash]
}
