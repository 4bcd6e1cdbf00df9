// What one project's use of one service is projected to cost: its recent average, as the plan
// changes it.
import ./daily { accrued, due_through, reached }
import ./ledger { Cents, Charge, Day, Item, last_calendar_day }
import ./plan { Change }
import ./proofs/stretch
import ./schedule { Schedule, Span, Terms, is_span_of }

pub type DayCount = Int where it >= 1

// A cost of `amount` in every `days` days, from the day after `after`.
pub data Pace { amount: Cents, days: DayCount, after: Day }

// Rounding the running total, and not each day, loses no cents as the days add up.
fn Pace.cost_through(self, day: Int) -> Int {
  claim if day >= @after { result == reached(self, day) }

  @amount * (day - @after) / @days
}

pub fn Pace.cost(self, first_day: Day, last_day: Day) -> Cents {
  @cost_through(last_day) - @cost_through(first_day - 1)
}

pub fn Pace.has_any_cost(self) -> Bool { @cost_through(last_calendar_day) > 0 }

// The first day through which the cost comes to `total`.
fn Pace.day_reaching(self, total: Int) -> Day {
  claim if total > 0 and @amount > 0 { reached(self, result - 1) < total <= reached(self, result) }

  @after + (total * @days).ceil_div(@amount)
}

spec fn is_pace_in(pace: Pace, span: Span, average: Pace) -> Bool {
  pace.after < span.first_day and every day in span.first_day..span.last_day + 1 {
    usual = reached(average, day) - reached(average, day - 1)
    reached(pace, day) - reached(pace, day - 1)
      == (span.terms.daily else usual) + (span.terms.fees else 0)
  }
}

// The pace within a span. The average keeps its own start, so that it rounds as with no plan.
fn pace_in(span: Span, average: Pace) -> Pace {
  proved require average.after < span.first_day
  claim is_pace_in(result, span, average)

  if span.terms == Terms {} { return average }
  before_fees = span.terms.daily else average.cost(span.first_day, span.first_day)
  Pace { amount: before_fees + (span.terms.fees else 0), days: 1, after: span.first_day - 1 }
}

// Within its span, a rate's running total is its pace's plus `offset`.
type Leg { span: Span, pace: Pace, offset: Int }

spec fn is_leg_of(leg: Leg, average: Pace, changes: [Change]) -> Bool {
  opaque
  is_span_of(leg.span, changes)
    and is_pace_in(leg.pace, leg.span, average)
    and every day in leg.span.first_day - 1..leg.span.last_day + 1 {
      due_through(average, changes, day) == leg.offset + reached(leg.pace, day)
    }
}

// Each begins on the day after the one before it ends.
spec fn run_between(legs: [Leg], after: Int, last_day: Int) -> Bool {
  (legs.last()?.span.last_day else after) == last_day and every at, leg in legs {
    leg.span.first_day == 1 + if at == 0 { after } else { legs[at - 1].span.last_day }
  }
}

pub type Rate {
  pub readonly item: Item,
  pub readonly average: Pace,
  pub readonly changes: ProofOnly<List<Change>>,
  // They run from the day after the bill's last to the end of the calendar.
  legs: Frozen<List<Leg>>,
}
  claim run_between(@legs, @average.after, last_calendar_day)
  claim every leg in @legs { is_leg_of(leg, @average, @changes) }

pub fn Rate.new(item: Item, average: Pace, changes: [Change]) -> Rate {
  claim result.item == item and result.average == average and result.changes == changes

  schedule = Schedule.new(changes)
  var legs = List<Leg>(), done = average.after, total = 0
  while done < last_calendar_day {
    invariant average.after <= done and run_between(legs, average.after, done)
    invariant total == due_through(average, changes, done)
    invariant every leg in legs { is_leg_of(leg, average, changes) }

    span = schedule.span_from(done + 1)
    pace = pace_in(span, average)
    proof keeps_pace(span, pace, average, changes)
    legs.push(Leg { span, pace, offset: total - pace.cost_through(done) })
    total += pace.cost(span.first_day, span.last_day)
    done = span.last_day
  }

  Rate { item, average, changes: proof_only(changes), legs: Frozen.of(legs) }
}

// What's due grows just as the pace does, on each day of the span.
proof fn keeps_pace(span: Span, pace: Pace, average: Pace, changes: [Change]) {
  require average.after < span.first_day, is_span_of(span, changes), is_pace_in(pace, span, average)
  claim every day in span.first_day - 1..span.last_day + 1 {
    due_through(average, changes, day) - reached(pace, day)
      == due_through(average, changes, span.first_day - 1) - reached(pace, span.first_day - 1)
  }
}

fn Rate.leg_on(self, day: Day) -> read Leg {
  claim is_leg_of(result, @average, @changes)
  claim if day > @average.after { result.span.first_day <= day <= result.span.last_day }

  @legs[@legs.partition_point(leg => leg.span.last_day < day)]
}

pub fn Rate.span_on(self, day: Day) -> Span {
  claim is_span_of(result, @changes)
  claim if day > @average.after { result.first_day <= day <= result.last_day }

  @leg_on(day).span
}

pub fn Rate.cost(self, first_day: Day, last_day: Day) -> Cents {
  claim if @average.after < first_day <= last_day {
    result == accrued(self, last_day) - accrued(self, first_day - 1)
  }

  first = @leg_on(first_day)
  last = @leg_on(last_day)
  before = first.offset + first.pace.cost_through(first_day - 1)
  last.offset + last.pace.cost_through(last_day) - before
}

// Returns the charge for some days of one span. A pace of under a cent a day has days that cost
// nothing. A charge leaves those off its ends, so that something is really paid on its first day
// and on its last.
pub fn Rate.charge(self, first_day: Day, last_day: Day) -> Charge? {
  require last_day <= @span_on(first_day).last_day
  proved require @average.after < first_day <= last_day
  claim match result {
    some(charge) => stretch.is_charge_for(charge, self, first_day, last_day)
    none => accrued(self, last_day) == accrued(self, first_day - 1)
  }

  pace = @leg_on(first_day).pace
  amount = pace.cost(first_day, last_day)
  if amount == 0 { return none }
  first_paid = pace.day_reaching(pace.cost_through(first_day - 1) + 1)
  last_paid = pace.day_reaching(pace.cost_through(last_day))
  prove reached(pace, first_day - 1) >= 0
  prove last_paid <= last_day
  Charge { item: @item, first_day: first_paid, last_day: last_paid, amount }
}
