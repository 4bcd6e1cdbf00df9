import ./fixtures { bill_of, day, small_bill, with_used_before }
import ./forecast

fn fates_in(bill: Bill) -> List<Fate> {
  usage = forecast.recent_usage(bill, 30)
  of_grants(bill, forecast.project(bill, usage, Set(), usage.horizon))
}

test "a grant is used up, or will be, or will expire unused" {
  expect fates_in(small_bill()) == [
    :used_up(:actual, day("2027-01-02")),
    :used_up(:projected, day("2027-01-13")),
    :unused(:projected, 5000),
  ]
}

test "credit that has expired is kept apart from credit that will" {
  fates = fates_in(
    bill_of(
      [
        "Today,1,5,2027-01-01,2027-01-01,web",
        "Tomorrow,2,3,2027-01-01,2027-01-02,web",
        "Empty,3,0,2027-01-01,2027-01-09,web",
      ],
      ["2027-01-01,Blog,web,1"],
    )
  )
  expect fates == [:unused(:actual, 400), :unused(:projected, 200), :unused(:actual, 0)]
  expect still_to_expire(fates) == 200
}

test "a grant is used up on the day of its last cent, however slowly it's spent" {
  bill = bill_of(
    ["Gift,1,0.02,2027-01-01,2027-12-31,web"],
    ["2027-01-01,Blog,web,0.01", "2027-01-10,Blog,web,0"],
  )
  expect fates_in(bill) == [:used_up(:projected, day("2027-01-20"))]
}

test "a grant was used up before the bill only if there was a gift, and all of it was used" {
  bill = bill_of(
    [
      "All,1,5,2026-01-01,2027-12-31,web,5",
      "Nearly,2,5,2026-01-01,2027-12-31,web,4.99",
      "Empty,3,0,2026-01-01,2027-12-31,web,0",
    ],
    ["2027-01-01,Blog,web,1"],
    with_used_before,
  )
  expect fates_in(bill)
    == [:used_up_before_bill, :used_up(:actual, day("2027-01-01")), :unused(:actual, 0)]
}
