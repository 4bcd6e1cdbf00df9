import ./bill { Bill }
import ./fixtures { bill_of, blog, day, shop, small_bill }
import ./forecast
import ./rate { DayCount }

fn cash_date(bill: Bill, scope: Scope = Scope {}, recent_days: DayCount = 30) -> CashDate {
  usage = forecast.recent_usage(bill, recent_days)
  projected = forecast.project(bill, usage, Set(), usage.horizon)
  CashDates.new(bill.actual.splits, projected).of(scope)
}

fn beginning(date: Str) -> CashDate { CashDate { is_in_use: true, begins: day(date) } }

test "cash begins on the first day that credit falls short, by even a cent" {
  (amount, date) = each(("3.00", "2027-01-04"), ("2.99", "2027-01-03"), ("99", "2027-02-01"))
  bill = bill_of(["Gift,1,{amount},2027-01-01,2027-01-31,web"], ["2027-01-01,Blog,web,1"])
  expect cash_date(bill) == beginning(date)
}

test "a service that already costs cash doesn't hide when the others will" {
  expect cash_date(small_bill(), Scope { project: blog }) == beginning("2027-01-14")
  expect cash_date(small_bill(), Scope { project: shop })
    == CashDate { ..beginning("2027-01-13"), since: day("2027-01-01") }
}

test "cash that was paid before a grant began is over" {
  starts = each("2027-01-02", "2027-01-03")
  bill = bill_of(
    ["Gift,1,99,{starts},2027-01-31,web"],
    ["2027-01-01,Blog,web,1", "2027-01-02,Blog,web,1"],
  )
  expect cash_date(bill) == beginning("2027-02-01")
}

test "since is the start of the latest run of cash, which a free day doesn't end" {
  bill = bill_of(
    ["Gift,1,1,2027-01-02,2027-01-31,web"],
    [
      "2027-01-01,Blog,web,1",
      "2027-01-02,Blog,web,1",
      "2027-01-03,Blog,web,1",
      "2027-01-04,Blog,web,0",
    ],
  )
  expect cash_date(bill) == CashDate { is_in_use: true, since: day("2027-01-03") }
}

test "a gap between two grants costs cash" {
  bill = bill_of(
    ["Old,1,99,2027-01-01,2027-01-10,web", "New,2,99,2027-01-12,2027-01-31,web"],
    ["2027-01-01,Blog,web,1"],
  )
  expect cash_date(bill) == beginning("2027-01-11")
}

test "a project with no recent use has no date" {
  bill = bill_of([], ["2027-01-01,Blog,web,1", "2027-01-09,Shop,web,1"])
  expect cash_date(bill, Scope { project: blog }, recent_days: 8) == CashDate {}
}
