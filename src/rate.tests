import ./plan { Daily }

// It averages a third of 1.00 a day, from day 1.
fn third(changes: [Change]) -> Rate {
  Rate.new(Item { project: 0, service: 0 }, Pace { amount: 100, days: 3, after: 0 }, changes)
}

fn costs(rate: Rate) -> List<Int> { List.filled_by(6, at => rate.cost(at + 1, at + 1)) }

test "around a daily amount, the average charges the cents that it would with no plan" {
  expect costs(third([])) == [33, 33, 34, 33, 33, 34]
  rate = third([:daily(Daily { amount: 500, first_day: 2, last_day: 2 })])
  expect costs(rate) == [33, 500, 34, 33, 33, 34] and rate.cost(1, 4) == 600
}

test "fees come on top, from the day after the bill to the day before the close" {
  rate = third([:fee(1, 0), :fee(100, 3), :fee(200, 3), :fee(400, 5), :close(5)])
  expect costs(rate) == [33, 33, 334, 33, 0, 0] and rate.cost(1, last_calendar_day) == 433
}
