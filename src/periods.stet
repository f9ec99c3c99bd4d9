// Turns a quarter, a month, a day, a block or an hour into the real hours that it has.
import ./calendar { BlockEnd, Day, LocalHour, Period }
import ./clock_table { ClockTable, Hour, Span }
import ./hour_names
import ./refusals { Refusal }

// The span runs from the midnight that begins `first` to the one that ends `last`.
pub spec fn is_span_of(span: Span, first: Int, last: Int, clock: ClockTable) -> Bool {
  (every hour: Int { (hour >= span.start) == (clock.shows(hour) >= 24 * first) })
    and every hour: Int { (hour >= span.end) == (clock.shows(hour) >= 24 * (last + 1)) }
}

// Returns none if the table doesn't cover all of these days.
fn days(first: Day, end: Day, clock: ClockTable) -> Span? {
  claim (result is none) == not (clock.is_covered(first) and clock.is_covered(end - 1))
  claim if result is some(span) {
    every hour: Int {
      (span.start <= hour < span.end) == (24 * first <= clock.shows(hour) < 24 * end)
    }
  }

  claim if result is some(span) and end == first + 1 { 23 <= span.end - span.start <= 25 }

  if not (clock.covers(first) and clock.covers(end - 1)) { return none }
  start = clock.first_hour_from(calendar.midnight(first))
  proof clock_table.at_most_one_change(clock, start, start + 25)
  Span { start, end: clock.first_hour_from(calendar.midnight(end)) }
}

// Returns the hours of a day on which something is traded or scheduled, or between two such days.
pub fn hours_of(day: Day, clock: ClockTable) -> Span {
  claim is_span_of(result, day, day, clock)

  days(day, day + 1, clock) else panic("the table covers every hour that has been read")
}

// The clock shows this time or a later one as `hour` begins, where A comes before B.
pub spec fn has_reached(local: LocalHour, hour: Int, clock: ClockTable) -> Bool {
  clock.shows(hour) >= Int(local.wall)
    and not (clock.shows(hour) == Int(local.wall)
      and hour_names.mark_for(hour, clock) == :first
      and local.mark == :second)
}

// Every hour from the named one on has reached it, and no earlier hour has.
pub proof fn reached_from(clock: ClockTable, local: LocalHour, named: Hour) {
  require hour_names.is_named(named, local, clock)
  claim every hour: Int { has_reached(local, hour, clock) == (hour >= named) } by {
    if hour >= named {
      clock_table.never_runs_backward(clock, named, hour)
    } else {
      clock_table.never_runs_backward(clock, hour, named)
    }
  }
}

pub spec fn is_hour_of(period: Period, hour: Int, clock: ClockTable) -> Bool {
  match period {
    :days(first, end) => 24 * first <= clock.shows(hour) < 24 * end
    :hour(local) => hour_names.is_named(hour, local, clock)
    :block(start, end) => has_reached(start, hour, clock) and match end {
      :before(local) => not has_reached(local, hour, clock)
      :end_of_day => clock.shows(hour) < 24 * (start.wall.day() + 1)
    }
  }
}

// The table covers all of the period and knows each hour that it names, and a block isn't empty.
pub spec fn knows(period: Period, clock: ClockTable) -> Bool {
  match period {
    :days(first, end) => clock.is_covered(first) and clock.is_covered(end - 1)
    :hour(local) => hour_names.knows_hour(local, clock)
    :block(start, :end_of_day) => hour_names.knows_hour(start, clock)
    :block(start, :before(end)) => hour_names.knows_hour(start, clock)
      and hour_names.knows_hour(end, clock)
      and (start.wall < end.wall
        or (start.wall == end.wall and start.mark == :first and end.mark == :second))
  }
}

// A block's start and end are never guessed, just as a single hour isn't.
fn block(start: LocalHour, end: BlockEnd, text: Str, clock: ClockTable) -> Span {
  claim succeeds == knows(:block(start, end), clock)
  claim if succeeds {
    every hour: Hour {
      result.has(hour) == is_hour_of(:block(start, end), hour, clock)
    }
  }

  // A time with no mark is only accepted if the clock shows it just once.
  claim if succeeds and start.mark is none {
    every hour: Int {
      (clock.shows(hour) == Int(start.wall)) == (hour == result.start)
    }
  }

  claim if succeeds and end is :before(local) and local.mark is none {
    every hour: Int {
      (clock.shows(hour) == Int(local.wall)) == (hour == result.end)
    }
  }

  span = Span {
    start: hour_names.resolve(start, clock),
    end: match end {
      :before(local) => hour_names.resolve(local, clock)
      :end_of_day => clock.first_hour_from(calendar.midnight(start.wall.day() + 1))
    },
  }

  proof reached_from(clock, start, span.start)
  if end is :before(local) {
    proof reached_from(clock, local, span.end)
  }

  if span.end <= span.start {
    fail Refusal { message: "{text} doesn't end after it starts, and a block can't pass midnight" }
  }

  span
}

// `text` is the period as it was written, for a refusal to quote.
fn span(period: Period, text: Str, clock: ClockTable) -> Span {
  claim succeeds == knows(period, clock)
  claim if succeeds {
    every hour: Hour { result.has(hour) == is_hour_of(period, hour, clock) }
  }

  // No hour depends on what the clock did before the table begins, or after it ends.
  claim if succeeds {
    every hour in result.start..result.end { clock.is_between_changes(hour) }
  }

  match period {
    :days(first, end) => days(first, end, clock) else fail clock_table.not_covered(text)
    :block(start, end) => block(start, end, text, clock)
    :hour(local) => {
      start = hour_names.resolve(local, clock)
      Span { start, end: start + 1 }
    }
  }
}

pub fn read(text: Str, clock: ClockTable) -> Span {
  claim any calendar.read_period(asked) returned answer {
    asked == text
      and if answer is some(named) and knows(named, clock) {
        succeeds and every hour: Hour { result.has(hour) == is_hour_of(named, hour, clock) }
      } else {
        fails
      }
  }

  period = calendar.read_period(text) else fail Refusal {
    message: "\"{text}\" isn't a period such as 2027-Q4, 2027-10, 2027-10-31, "
      + "2027-10-31 08:00-12:00 or 2027-10-31 14:00",
  }

  span(period, text, clock)
}
