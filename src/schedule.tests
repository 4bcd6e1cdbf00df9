// Describes each span from day 10 on by its last day, its daily amount and its fees.
fn spans(changes: [Change]) -> List<(Int, Int?, Int?)> {
  schedule = Schedule.new(changes)
  var found = List<(Int, Int?, Int?)>(), day = 10
  while day <= last_calendar_day {
    span = schedule.span_from(day)
    expect span.first_day == day
    found.push((span.last_day, span.terms.daily, span.terms.fees))
    day = span.last_day + 1
  }

  found
}

fn daily(amount: Cents, first_day: Day, last_day: Day) -> Change {
  :daily(Daily { amount, first_day, last_day })
}

test "changes that are over leave the whole calendar to the average" {
  expect spans([]) == [(last_calendar_day, none, none)]
  expect spans([daily(5, 0, 9), :fee(7, 9)]) == spans([])
}

test "a daily amount holds on both of its dates, in whatever order the rows are" {
  expect spans([daily(6, 21, 21), daily(0, 30, last_calendar_day), daily(5, 0, 20)])
    == [(20, 5, none), (21, 6, none), (29, none, none), (last_calendar_day, 0, none)]
}

test "a day with fees is a span by itself, and they add up" {
  expect spans([:fee(1, 13), :fee(0, 14), daily(5, 12, 15), :fee(2, 13), :fee(4, 10)]) == [
    (10, none, 4),
    (11, none, none),
    (12, 5, none),
    (13, 5, 3),
    (14, 5, 0),
    (15, 5, none),
    (last_calendar_day, none, none),
  ]
}

test "a close ends everything from its own day on" {
  expect spans([:fee(1, 20), :close(20), daily(5, 15, 30)])
    == [(14, none, none), (19, 5, none), (last_calendar_day, 0, none)]
  expect spans([:fee(1, 20), :close(each(0, 10))]) == [(last_calendar_day, 0, none)]
}
