// Divides the calendar into spans of days on which the plan treats one use alike.
import ./daily { daily_amount_on, fees_on, has_fee_on, is_closed_on }
import ./ledger { Cents, Day, last_calendar_day }
import ./plan { Change, Daily }

// What the plan says of a use on a day. Where it says nothing, the recent average goes on.
pub data Terms { daily: Cents? = none, fees: Cents? = none }

// A day with a fee is a span by itself.
pub data Span { first_day: Day, last_day: Day, terms: Terms }
  where first_day <= last_day and (terms.fees is none or first_day == last_day)

pub spec fn are_terms_on(terms: Terms, changes: [Change], day: Int) -> Bool {
  if is_closed_on(changes, day) { return terms.daily == 0 and terms.fees is none }
  terms.daily == daily_amount_on(changes, day)
    and (terms.fees is not none) == has_fee_on(changes, day)
    and (terms.fees else 0) == fees_on(changes, day)
}

pub spec fn is_span_of(span: Span, changes: [Change]) -> Bool {
  opaque
  every day in span.first_day..span.last_day + 1 { are_terms_on(span.terms, changes, day) }
}

pub type Schedule {
  // These two are in order of date.
  dailies: List<Daily>,
  fee_days: List<Day>,
  // The total of each day's fees.
  fees: Map<Day, Cents>,
  closes: Day?,
  pub readonly changes: ProofOnly<List<Change>>,
}
  claim are_dailies_of(@dailies, @changes)
  claim @dailies.strictly_sorted((a, b) => a.last_day < b.first_day)
  claim are_fees_of(@fees, @changes)
  claim every day: Day { @fee_days.has(day) == @fees.has(day) }
  claim @fee_days.strictly_sorted((a, b) => a < b)
  claim is_close_of(@closes, @changes)

spec fn are_dailies_of(dailies: [Daily], changes: [Change]) -> Bool {
  every daily in dailies { changes.has(:daily(daily)) } and every change in changes {
    if change is :daily(daily) { dailies.has(daily) }
  }
}

spec fn are_fees_of(fees: Map<Day, Cents>, changes: [Change]) -> Bool {
  every day: Day {
    fees.has(day) == has_fee_on(changes, day) and (fees.get(day) else 0) == fees_on(changes, day)
  }
}

spec fn is_close_of(closes: Day?, changes: [Change]) -> Bool {
  every day: Day {
    is_closed_on(changes, day) == (closes is some(from) and from <= day)
  }
}

// No two of the daily changes may share a day.
pub fn Schedule.new(changes: [Change]) -> Schedule {
  claim result.changes == changes

  var dailies = List<Daily>(), fees = Map<Day, Cents>()
  var closes: Day? = none
  for at, change in changes {
    invariant are_dailies_of(dailies, changes[..at])
    invariant are_fees_of(fees, changes[..at])
    invariant is_close_of(closes, changes[..at])

    match change {
      :daily(daily) => dailies.push(daily)
      :fee(amount, day) => fees.get_or_insert(day, 0) += amount
      :close(from) => closes = min(from, closes else from)
    }
  }

  dailies.sort_by(daily => daily.first_day)
  for at in 1..dailies.size {
    invariant every later in 0..min(at, dailies.size) {
      every earlier in 0..later { dailies[earlier].last_day < dailies[later].first_day }
    }

    if dailies[at].first_day <= dailies[at - 1].last_day { panic("they were refused when read") }
  }

  Schedule { dailies, fee_days: fees.keys().sorted(), fees, closes, changes: proof_only(changes) }
}

// Returns the span that runs from this day to the next change.
pub fn Schedule.span_from(self, day: Day) -> Span {
  claim result.first_day == day and is_span_of(result, @changes)

  var last_day: Day = last_calendar_day
  if @closes is some(from) {
    if from <= day {
      return Span { first_day: day, last_day, terms: Terms { daily: 0 } }
    }

    last_day = from - 1
  }

  var terms = Terms { fees: @fees.get(day) }
  if @fee_days.get(@fee_days.partition_point(due => due < day)) is some(due) {
    last_day = min(last_day, max(due - 1, day))
  }

  if @dailies.get(@dailies.partition_point(daily => daily.last_day < day)) is some(next) {
    if next.first_day <= day {
      terms.daily = next.amount
      last_day = min(last_day, next.last_day)
    } else {
      last_day = min(last_day, next.first_day - 1)
    }
  }

  Span { first_day: day, last_day, terms }
}
