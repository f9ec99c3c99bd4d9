import ./periods
import ./samples { germany }

test "every hour of a quarter reads back as it's written" {
  clock = germany()
  quarter = periods.read(each("2027-Q1", "2027-Q4"), clock)
  for hour in quarter.start..quarter.end { expect read(write(hour, clock), clock) == hour }
}
