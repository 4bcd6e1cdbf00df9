import ./fixtures { bill_of, day }

fn cash_paid(bill: Bill) -> List<Int> { bill.actual.splits.map(split => split.cash) }

test "grants are used in their stated order, and not by row or expiry" {
  bill = bill_of(
    [
      "Last,10,1,2027-01-01,2027-01-02,web",
      "Tied Z,2,1,2027-01-01,2027-12-31,web",
      "Tied A,2,1,2027-01-01,2027-06-30,web",
    ],
    ["2027-01-01,Shop,web,1.50"],
  )
  expect bill.actual.grants.map(grant => grant.name) == ["Tied Z", "Tied A", "Last"]
  expect bill.actual.left == [0, 50, 100]
}

test "charges are paid by date and then by name, however the file is sorted" {
  var charges: List<Text> = [
    "2027-01-02,Art,web,1", "2027-01-01,Zoo,web,1", "2027-01-01,blog,web,1",
  ]
  if each(false, true) { charges.reverse() }
  bill = bill_of(["Gift,1,1.25,2027-01-01,2027-12-31,web"], charges)
  expect bill.projects == ["Art", "blog", "Zoo"]
  expect bill.actual.splits.map(split => split.charge.item.project) == [1, 2, 0]
  expect cash_paid(bill) == [0, 75, 100]
  expect (bill.first_day, bill.last_day) == (day("2027-01-01"), day("2027-01-02"))
}

test "names that differ only in case are the same" {
  bill = bill_of(
    ["Gift,1,9,2027-01-01,2027-12-31,WEB;Mail;web"],
    ["2027-01-01,Café,Web,1", "2027-01-02,CAFÉ,web,1"],
  )
  expect bill.projects == ["Café"] and bill.services == ["Mail", "Web"]
  expect bill.items == [Item { project: 0, service: 1 }]
  expect cash_paid(bill) == [0, 0]
}

test "a service isn't covered because its name resembles a listed one" {
  bill = bill_of(["Gift,1,9,2027-01-01,2027-12-31,web"], ["2027-01-01,Shop,web support,1"])
  expect cash_paid(bill) == [100]
}

test "two rows that are alike are two charges" {
  expect cash_paid(bill_of([], ["2027-01-01,Shop,web,1", "2027-01-01,Shop,web,1"])) == [100, 100]
}

test "a plan's names take their places among the bill's, which keep their spelling" {
  bill = bill_of(["Gift,1,9,2027-01-01,2027-12-31,Mail"], ["2027-01-01,Site,web,1"], plan: [
    "close,SITE,,,2027-02-01,", "once,App,MAIL,1,2020-01-01,", "daily,site,WEB,1,2027-01-01,",
  ])
  expect bill.projects == ["App", "Site"] and bill.services == ["Mail", "web"]
  expect bill.plan.map(row => (row.project, row.service)) == [(1, none), (0, 0), (1, 1)]
  expect bill.items == [Item { project: 0, service: 0 }, Item { project: 1, service: 1 }]
  expect bill.charged == [Item { project: 1, service: 1 }]
  expect (bill.first_day, bill.last_day) == (day("2027-01-01"), day("2027-01-01"))
}
