import ./fixtures { blog, hosting, seed, shop, small_bill }

fn paid(scope: Scope) -> (List<Cents>, Cents) {
  actual = small_bill().actual
  totals = Summary.new(actual, Extent { start: 0, end: actual.splits.size }).totals(scope)
  (totals.by_grant, totals.cash)
}

test "a total has just the payments in its scope" {
  expect paid(Scope {}) == ([400, 500, 0], 30)
  expect paid(Scope { project: blog }) == ([300, 300, 0], 0)
  expect paid(Scope { project: shop, service: hosting }) == ([100, 200, 0], 0)
  expect paid(Scope { project: shop, payer: :grant(seed) }) == ([100, 0, 0], 0)
  expect paid(Scope { payer: :cash }) == ([0, 0, 0], 30)
}
