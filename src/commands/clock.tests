// What the commands make of the clock table, and the hours and blocks that they refuse.
import server/scenarios { CommandResult, write_file }
import /src/main { powerhours, refusal, run_against, with_trades, write_schedule }
import /src/samples { german_changes, german_rows }

fn write_clock(rows: [Text]) { write_file("clock", "utc,offset\n" + rows.join("\n")) }

fn lost_rows(line: Int) -> CommandResult {
  refusal(
    "clock: line {line}: a change must come at most 366 days after the one above, "
      + "so rows may be missing"
  )
}

test "a table of several whole years gives the long day its repeated hour" with scenarios {
  with_trades("Q1,Nord,buy,2027-Q4,base,22090000", () => {
    write_clock(german_rows)
    expect run_against("check --period '2027-10-31 02:00B'", "Nord,2027-10-31 02:00B,10000")
      == CommandResult { stdout: "Nord: the schedule agrees\n" }
  })
}

test "a clock table that has lost a year is refused" with scenarios {
  with_trades("Q1,Nord,buy,2027-Q4,base,22090000", () => {
    write_file(
      "clock",
      """
        utc,offset
        2026-10-25 01:00,+01:00
        2028-03-26 01:00,+02:00
        2028-10-29 01:00,+01:00
        """,
    )

    expect powerhours("net trades") == lost_rows(3)
  })
}

test "every command refuses a lost year, even if nothing lies in it" with scenarios {
  with_trades("H1,Nord,buy,2027-01-15 10:00,base,7", () => {
    write_schedule("Nord,2027-01-15 10:00,7")
    write_file("clock", "{german_changes}\n2029-10-28 01:00,+01:00\n2030-03-31 01:00,+02:00")
    command = each(
      "hours trades",
      "net trades",
      "position trades",
      "check trades schedule",
      "check trades schedule --period 2027-01-15",
      "explain trades schedule",
    )

    expect powerhours(command) == lost_rows(6)
  })
}

test "the row after a lost year is named, before any trade is looked at" with scenarios {
  (first_lost, period, command, line) = each(
    (1, "2027-10-31 02:00", "check trades schedule", 3),
    (2, "2027-10-31", "position trades", 4),
    (3, "2027-01-15 10:00", "hours trades", 5),
  )

  with_trades("1,Nord,buy,{period},base,500", () => {
    write_schedule("Nord,2027-10-31 02:00,500")
    write_clock(german_rows[..first_lost] + german_rows[first_lost + 2..])
    expect powerhours(command) == lost_rows(line)
  })
}

test "explain refuses a repeated hour with no mark" with scenarios {
  with_trades("H1,Nordkraft,buy,2027-10-31 02:00A,base,4000", () => {
    expect run_against("explain", "Nordkraft,2027-10-31 02:00,4000") == refusal(
      "schedule: line 2: 2027-10-31 02:00 comes twice, as the clocks go back: "
        + "add A for the first or B for the second"
    )
  })
}

test "a block that can't be delivered as written is refused" with scenarios {
  (product, complaint) = each(
    (
      "2027-10-05 22:00-06:00,base",
      "2027-10-05 22:00-06:00 doesn't end after it starts, and a block can't pass midnight",
    ),
    (
      "2027-10-05 08:00-11:30,base",
      "\"2027-10-05 08:00-11:30\" isn't a period such as 2027-Q4, 2027-10, 2027-10-31, "
        + "2027-10-31 08:00-12:00 or 2027-10-31 14:00",
    ),
    ("2027-10-05 20:00-24:00,peak", "2027-10-05 20:00-24:00 has no peak hours"),
    ("2027-03-28 02:00-03:00,base", "2027-03-28 02:00 doesn't exist, as the clocks go forward"),
  )

  trades = "B1,Nordkraft,buy,2027-10-05 08:00-12:00,base,4000\nB2,Nordkraft,buy,{product},8000"
  with_trades(trades, () => {
    expect powerhours("hours trades") == refusal("trades: line 3: {complaint}")
    expect powerhours("position trades") == refusal("trades: line 3: {complaint}")
  })
}

test "a block may start at a marked hour, but not end at the same one unmarked" with scenarios {
  trades = """
    B1,Nord,buy,2027-10-31 02:00B-06:00,base,50
    B2,Nord,buy,2027-10-31 00:00-02:00,base,20
    """
  with_trades(trades, () => {
    expect powerhours("hours trades") == refusal(
      "trades: line 3: 2027-10-31 02:00 comes twice, as the clocks go back: "
        + "add A for the first or B for the second"
    )
  })
}

test "--period refuses a block that ends at a repeated hour with no mark" with scenarios {
  with_trades("", () => {
    expect run_against("explain --period '2027-10-31 00:00-02:00'", "") == refusal(
      "--period: 2027-10-31 02:00 comes twice, as the clocks go back: "
        + "add A for the first or B for the second"
    )
  })
}

test "a schedule's row can't be a block, even of one hour" with scenarios {
  block = each("2027-10-05 08:00-10:00", "2027-10-05 08:00-09:00")
  with_trades("B1,Nordkraft,buy,{block},base,2000", () => {
    expect run_against("check", "Nordkraft,{block},1000")
      == refusal("schedule: line 2: \"{block}\" isn't an hour such as 2027-10-31 14:00")
  })
}
