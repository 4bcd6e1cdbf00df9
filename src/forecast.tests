import ./fixtures { bill_of, blog, day, small_bill }
import ./figures { date }

// Describes each projected charge by its days, what each grant paid and the cash.
fn projected(bill: Bill, excluded: [Size] = []) -> List<Text> {
  recent = recent_usage(bill, 30)
  usage = if bill.has_plan { recent.under(bill.plan) } else { recent }
  project(bill, usage, Set.of(excluded), usage.horizon).splits.map(split => {
    first = date(:actual, split.charge.first_day).text
    last = date(:actual, split.charge.last_day).text
    "{first} {last} {split.credits.map(credit => credit.amount)} {split.cash}"
  })
}

test "usage is measured over the bill's last days, counting those with no charge" {
  bill = bill_of([], ["2027-01-01,Old,web,9", "2027-01-08,New,web,1", "2027-01-10,New,web,2"])
  expect recent_usage(bill, 3).rates.map(rate => (rate.average.amount, rate.average.days))
    == [(300, 3)]
  expect recent_usage(bill, 2).rates.map(rate => (rate.average.amount, rate.average.days))
    == [(200, 2)]
  expect recent_usage(bill, Int.max_value()).days == 10
}

test "a grant pays until it runs out, and that day's charge is divided" {
  bill = bill_of(["Gift,1,3.50,2027-01-01,2027-01-31,web"], ["2027-01-01,Blog,web,1"])
  expect projected(bill) == [
    "2027-01-02 2027-01-03 [200] 0",
    "2027-01-04 2027-01-04 [50] 50",
    "2027-01-05 2027-01-31 [] 2700",
    "2027-02-01 2027-02-01 [] 100",
  ]
}

test "a grant pays only between its dates" {
  bill = bill_of(["Gift,1,99,2027-01-05,2027-01-06,web"], ["2027-01-01,Blog,web,1"])
  expect projected(bill) == [
    "2027-01-02 2027-01-04 [] 300",
    "2027-01-05 2027-01-06 [200] 0",
    "2027-01-07 2027-01-07 [] 100",
  ]
}

test "a cent a month is carried forward, and not rounded away" {
  bill = bill_of([], ["2027-01-01,Blog,web,0.01", "2027-01-30,Blog,web,0"])
  expect projected(bill) == ["2027-03-01 2027-03-01 [] 1"]
}

test "an excluded project leaves its share to the others" {
  bill = small_bill()
  usage = recent_usage(bill, 30)
  expect project(bill, usage, Set(), usage.horizon).left == [0, 0, 5000]
  expect project(bill, usage, Set.of([blog]), usage.horizon).left == [0, 100, 5000]
}

test "the largest charge can be carried across the whole calendar" {
  bill = bill_of(["Gift,1,1,9999-12-31,9999-12-31,web"], ["0000-01-01,Blog,web,10000000000"])
  expect projected(bill)
    == ["0000-01-02 9999-12-30 [] 3652423000000000000", "9999-12-31 9999-12-31 [100] 999999999900"]
}

test "a bill that ends with the calendar has nothing to project" {
  bill = bill_of([], ["9999-12-31,Blog,web,1"])
  expect recent_usage(bill, 30).horizon == day("9999-12-31") and projected(bill).is_empty()
}

test "a fee is one charge with its day's use, and cuts no other use's stretch" {
  bill = bill_of(
    ["Gift,1,99,2027-01-01,2027-01-09,web"],
    ["2027-01-01,Blog,web,1", "2027-01-01,Shop,web,2"],
    plan: ["once,Blog,web,5,2027-01-04,", "close,Blog,,,2027-01-07,", "close,Shop,,,2027-01-11,"],
  )
  expect projected(bill) == [
    "2027-01-02 2027-01-03 [200] 0",
    "2027-01-04 2027-01-04 [600] 0",
    "2027-01-05 2027-01-06 [200] 0",
    "2027-01-02 2027-01-09 [1600] 0",
    "2027-01-10 2027-01-10 [] 200",
  ]
}

test "the largest plan can be carried across the whole calendar, beside the largest charge" {
  bill = bill_of(
    ["Gift,1,1,0000-01-01,9999-12-31,dns"],
    ["0000-01-01,Blog,web,10000000000"],
    plan: ["daily,Shop,web,10000000000,0000-01-01,"],
  )
  expect projected(bill) == List.filled(2, "0000-01-02 9999-12-31 [] 3652424000000000000")
}
