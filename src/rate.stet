// What one project's use of one service is projected to cost: its recent average, as the plan
// changes it.
import ./daily { accrued }
import ./ledger { Cents, Charge, Day, Item }
import ./period { last_calendar_day }
import ./plan { Change }
import ./proofs/stretch
import ./schedule { Schedule, Span, Terms }

pub type DayCount = Int where it >= 1

// A cost of `amount` in every `days` days, from the day after `after`.
pub data Pace { amount: Cents, days: DayCount, after: Day }

// Rounding the running total, and not each day, loses no cents as the days add up.
fn Pace.cost_through(self, day: Int) -> Int { @amount * (day - @after) / @days }

pub fn Pace.cost(self, first_day: Day, last_day: Day) -> Cents {
  @cost_through(last_day) - @cost_through(first_day - 1)
}

pub fn Pace.has_any_cost(self) -> Bool { @cost_through(last_calendar_day) > 0 }

// The first day through which the cost comes to `total`.
fn Pace.day_reaching(self, total: Int) -> Day { @after + (total * @days).ceil_div(@amount) }

// The pace within a span. The average keeps its own start, so that it rounds as with no plan.
fn pace_in(span: Span, average: Pace) -> Pace {
  if span.terms == Terms {} { return average }
  use = span.terms.daily else average.cost(span.first_day, span.first_day)
  Pace { amount: use + (span.terms.fees else 0), days: 1, after: span.first_day - 1 }
}

// Within its span, a rate's running total is its pace's plus `offset`.
type Leg { span: Span, pace: Pace, offset: Int }

pub type Rate {
  pub readonly item: Item,
  pub readonly average: Pace,
  pub readonly changes: ProofOnly<List<Change>>,
  // They run from the day after the bill's last to the end of the calendar.
  legs: Frozen<List<Leg>>,
}

pub fn Rate.new(item: Item, average: Pace, changes: [Change]) -> Rate {
  schedule = Schedule.new(changes)
  var legs = List<Leg>(), done = average.after, total = 0
  while done < last_calendar_day {
    span = schedule.span_from(done + 1)
    pace = pace_in(span, average)
    legs.push(Leg { span, pace, offset: total - pace.cost_through(done) })
    total += pace.cost(span.first_day, span.last_day)
    done = span.last_day
  }

  Rate { item, average, changes: proof_only(changes), legs: Frozen.of(legs) }
}

fn Rate.leg_on(self, day: Day) -> read Leg {
  @legs[@legs.partition_point(leg => leg.span.last_day < day)]
}

pub fn Rate.span_on(self, day: Day) -> Span { @leg_on(day).span }

pub fn Rate.cost(self, first_day: Day, last_day: Day) -> Cents {
  first = @leg_on(first_day)
  last = @leg_on(last_day)
  before = first.offset + first.pace.cost_through(first_day - 1)
  last.offset + last.pace.cost_through(last_day) - before
}

// Returns the charge for some days of one span. A pace of under a cent a day has days that cost
// nothing. A charge leaves those off its ends, so that something is really paid on its first day
// and on its last.
pub fn Rate.charge(self, first_day: Day, last_day: Day) -> Charge? {
  proved require @average.after < first_day <= last_day
  claim match result {
    some(charge) => stretch.is_charge_for(charge, self, first_day, last_day)
    none => accrued(self, last_day) == accrued(self, first_day - 1)
  }

  pace = @leg_on(first_day).pace
  amount = pace.cost(first_day, last_day)
  if amount == 0 { return none }
  first_paid = pace.day_reaching(pace.cost_through(first_day - 1) + 1)
  last_paid = pace.day_reaching(pace.cost_through(last_day))
  Charge { item: @item, first_day: first_paid, last_day: last_paid, amount }
}
