// Names real hours by the local clock, and finds the hour that a name stands for.
import ./calendar { LocalHour, Mark }
import ./clock_table { ClockTable, Hour }
import ./refusals { Refusal }

// An hour has a mark exactly when the clock shows the same for its neighbor.
pub spec fn mark_for(hour: Int, clock: ClockTable) -> Mark? {
  if clock.shows(hour + 1) == clock.shows(hour) { return :first }
  if clock.shows(hour - 1) == clock.shows(hour) { :second } else { none }
}

pub spec fn is_named(hour: Int, local: LocalHour, clock: ClockTable) -> Bool {
  clock.shows(hour) == Int(local.wall) and mark_for(hour, clock) == local.mark
}

// The table covers the hour, which exists and has the right mark.
pub spec fn knows_hour(local: LocalHour, clock: ClockTable) -> Bool {
  clock.is_covered(local.wall.day()) and any hour: Hour { is_named(hour, local, clock) }
}

// A refusal names the hour, which in a block tells the start from the end.
fn refusal(local: LocalHour, reason: Str) -> Refusal {
  Refusal { message: "{local.text()} {reason}" }
}

// Returns the one hour that has this name.
pub fn resolve(local: LocalHour, clock: ClockTable) -> Hour {
  spec wall = Int(local.wall)
  claim if succeeds {
    clock.shows(result) == wall and mark_for(result, clock) == local.mark
  }

  // With no mark, no other hour could have been meant.
  claim if succeeds and local.mark is none {
    every other: Int { other == result or clock.shows(other) != wall }
  }

  // Every hour that the table covers can be named.
  claim every hour: Int {
    if clock.is_covered(local.wall.day())
        and clock.shows(hour) == wall
        and mark_for(hour, clock) == local.mark {
      succeeds and result == hour
    }
  }

  if not clock.covers(local.wall.day()) { fail clock_table.not_covered(local.text()) }
  hour = clock.first_hour_from(local.wall)
  if clock.wall(hour) != local.wall {
    fail refusal(local, "doesn't exist, as the clocks go forward")
  }

  is_repeated = clock.wall(hour + 1) == local.wall

  // Only this hour and the next can show that time.
  prove every other: Int {
    if other >= hour + 2 { clock.shows(other) > clock.shows(hour) }
  } by {
    if other >= hour { clock_table.never_runs_backward(clock, hour, other) }
  }

  mark = local.mark else {
    if not is_repeated { return hour }
    fail refusal(
      local,
      "comes twice, as the clocks go back: add A for the first or B for the second",
    )
  }

  if not is_repeated {
    fail refusal(local, "has a mark, but that hour comes only once")
  }

  if mark is :first { hour } else { hour + 1 }
}

pub fn read(text: Str, clock: ClockTable) -> Hour {
  claim any calendar.read_local_hour(asked) returned answer {
    asked == text
      and if answer is some(named) and knows_hour(named, clock) {
        succeeds and every hour: Hour { (hour == result) == is_named(hour, named, clock) }
      } else {
        fails
      }
  }

  local = calendar.read_local_hour(text)
    else fail Refusal { message: "\"{text}\" isn't an hour such as 2027-10-31 14:00" }
  resolve(local, clock)
}

// Returns the hour as a user writes it, with a mark if it needs one.
fn name(hour: Hour, clock: ClockTable) -> LocalHour {
  claim Int(result.wall) == clock.shows(hour) and result.mark == mark_for(hour, clock)

  wall = clock.wall(hour)
  if clock.wall(hour + 1) == wall { return LocalHour { wall, mark: :first } }
  if clock.wall(hour - 1) == wall { return LocalHour { wall, mark: :second } }
  LocalHour { wall }
}

pub fn write(hour: Hour, clock: ClockTable) -> Text { name(hour, clock).text() }
