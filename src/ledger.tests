const compute = 0
const storage = 1

fn grant_of(amount: Cents, take services: List<Size>) -> Grant {
  Grant { name: "Gift", amount, starts: 10, expires: 20, services }
}

// Pays a charge, and returns what each grant paid and then the cash.
fn Ledger.paid_for(
  edit self,
  amount: Cents,
  service: Size = compute,
  days: (Day, Day) = (15, 15),
) -> (List<(Size, Cents)>, Cents) {
  @pay(Charge { item: Item { project: 0, service }, first_day: days.0, last_day: days.1, amount })
  split = @splits[@splits.size - 1]
  (split.credits.map(credit => (credit.grant, credit.amount)), split.cash)
}

test "a charge runs through the grants in order, and the rest is cash" {
  var ledger = Ledger.new([grant_of(100, [compute]), grant_of(50, [compute])])
  expect ledger.paid_for(99) == ([(0, 99)], 0)
  expect ledger.paid_for(60) == ([(0, 1), (1, 50)], 9)
  expect ledger.paid_for(1) == ([], 1)
  expect ledger.left == [0, 0]
}

test "a grant is passed over for a service that it doesn't list" {
  var ledger = Ledger.new([grant_of(100, [compute]), grant_of(5, [compute, storage])])
  expect ledger.paid_for(7, service: storage) == ([(1, 5)], 2)
}

test "a grant pays on its first and last days, and not a day outside them" {
  var ledger = Ledger.new([grant_of(100, [compute])])
  expect ledger.paid_for(1, days: each((10, 10), (20, 20), (10, 20))) == ([(0, 1)], 0)
  expect ledger.paid_for(1, days: each((9, 9), (21, 21), (9, 10), (20, 21))) == ([], 1)
}

test "a charge of nothing uses no credit" {
  var ledger = Ledger.new([grant_of(100, [compute])])
  expect ledger.paid_for(0) == ([], 0)
}

test "a projection starts from what's left, and leaves the actual ledger alone" {
  var actual = Ledger.new([grant_of(100, [compute])])
  _ = actual.paid_for(70)
  var projected = actual.carry_forward()
  expect projected.paid_for(40) == ([(0, 30)], 10)
  expect actual.left == [30] and actual.splits.size == 1
}
