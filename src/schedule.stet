// Divides the calendar into spans of days on which the plan treats one use alike.
import ./ledger { Cents, Day }
import ./period { last_calendar_day }
import ./plan { Change, Daily }

// What the plan says of a use on a day. Where it says nothing, the recent average goes on.
pub data Terms { daily: Cents? = none, fees: Cents? = none }

// A day with a fee is a span by itself.
pub data Span { first_day: Day, last_day: Day, terms: Terms }
  where first_day <= last_day and (terms.fees is none or first_day == last_day)

pub type Schedule {
  // These two are in order of date.
  dailies: List<Daily>,
  fee_days: List<Day>,
  // The total of each day's fees.
  fees: Map<Day, Cents>,
  closes: Day?,
}

// No two of the daily changes may share a day.
pub fn Schedule.new(changes: [Change]) -> Schedule {
  var dailies = List<Daily>(), fees = Map<Day, Cents>()
  var closes: Day? = none
  for change in changes {
    match change {
      :daily(daily) => dailies.push(daily)
      :fee(amount, day) => fees.get_or_insert(day, 0) += amount
      :close(from) => closes = min(from, closes else from)
    }
  }

  dailies.sort_by(daily => daily.first_day)
  for at in 1..dailies.size {
    if dailies[at].first_day <= dailies[at - 1].last_day { panic("they were refused when read") }
  }

  Schedule { dailies, fee_days: fees.keys().sorted(), fees, closes }
}

// Returns the span that runs from this day to the next change.
pub fn Schedule.span_from(self, day: Day) -> Span {
  var last_day: Day = last_calendar_day
  if @closes is some(from) {
    if from <= day {
      return Span { first_day: day, last_day, terms: Terms { daily: 0 } }
    }

    last_day = from - 1
  }

  var terms = Terms { fees: @fees.get(day) }
  if @fee_days.get(@fee_days.partition_point(due => due < day)) is some(due) {
    last_day = min(last_day, max(due - 1, day))
  }

  if @dailies.get(@dailies.partition_point(daily => daily.last_day < day)) is some(next) {
    if next.first_day <= day {
      terms.daily = next.amount
      last_day = min(last_day, next.last_day)
    } else {
      last_day = min(last_day, next.first_day - 1)
    }
  }

  Span { first_day: day, last_day, terms }
}
