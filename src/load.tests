import ./fixtures { charge_columns, plan_columns, with_used_before }

// The bill has one project, Site, and its first day is 5 January.
fn read_with(grants: Str = "", plan: Str = "") -> Bill {
  charges = "2027-01-09,Site,b,1\n2027-01-05,Site,b,0\n2027-01-07,Site,b,1"
  read_bill(true, file => match file {
    :grants => "{with_used_before}\n{grants}"
    :charges => "{charge_columns}\n{charges}"
    :plan => "{plan_columns}\n{plan}"
  })
}

test "only a grant that starts before the bill's first day can have been used by then" {
  fine = "A,1,5,2027-01-04,2027-01-31,b,5\n\nB,1,5,2027-01-05,2027-01-31,b,0\n"
  expect read_with(fine) succeeds
  late = "C,0,5,{each("2027-01-05", "2027-01-06", "2027-01-31")},2027-01-31,b,0.01"
  expect read_with(fine + late) fails Mistake {
    file: :grants,
    line: 5,
    problem: :used_before_start(_),
  }
}

test "a project can be closed only if the bill or another row has it" {
  expect read_with(plan: "close,SITE,,,2027-01-01,") succeeds
  expect read_with(plan: "close,app,,,2027-01-01,\nonce,App,web,1,2020-01-01,") succeeds
  expect read_with(plan: "once,App,web,1,2027-01-01,\nclose,Stie,,,2027-01-01,") fails Mistake {
    file: :plan,
    line: 3,
    problem,
  } and "{problem.message()}" == "it closes a project that neither the bill nor another row has"
}
