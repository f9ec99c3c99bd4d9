// What `check` and `explain` compare, and when there's nothing to compare.
import server/scenarios { CommandResult, write_file }
import /src/main { hourly_trades, powerhours, refusal, run_against, with_trades, write_schedule }

fn nothing_to_compare() -> CommandResult {
  refusal("nothing to compare: no trade and no schedule has any of the compared hours")
}

test "our own net is a schedule that agrees" with scenarios {
  with_trades(hourly_trades, () => {
    write_file("net", powerhours("net trades").stdout)
    expect powerhours("check trades net")
      == CommandResult { stdout: "Nord: the schedule agrees\nSüd: the schedule agrees\n" }
    expect powerhours("check trades net net")
      == refusal("net: line 2: Nord's schedule already has 2027-10-31 02:00A")
    expect powerhours("check trades").exit_code == 2
  })
}

test "a name that needs quotes survives net, and each schedule may have a file" with scenarios {
  with_trades("{hourly_trades}\n6,\"West, \"\"W\"\"\",buy,2027-10-31 03:00,base,9", () => {
    net = powerhours("net trades").stdout
    for index, row in net.lines()[1..] { write_schedule(row, "s{index}") }
    expect powerhours("check trades s0 s1 s2 s3 s4") == CommandResult {
      stdout: """
        Nord: the schedule agrees
        Süd: the schedule agrees
        West, "W": the schedule agrees

        """,
    }
  })
}

test "--period compares a short schedule with part of a long trade" with scenarios {
  with_trades("Q1,Nord,buy,2027-Q4,base,22090", () => {
    expect run_against("check", "Nord,2027-10-31 02:00B,10\nNord,2027-11-01 00:00,3").stdout
      .starts_with("Nord: the schedule differs in 2208 hours\n")
    expect powerhours("check trades schedule --period '2027-10-31 02:00B'")
      == CommandResult { stdout: "Nord: the schedule agrees\n" }
    expect powerhours("check trades schedule --period 2027-10-31").stdout
      .starts_with("Nord: the schedule differs in 24 hours\n")
    expect powerhours("check trades schedule --period 2029-01")
      == refusal("--period: 2029-01 isn't between the first and the last change in the clock table")
  })
}

test "the largest trade can be compared with the largest opposite schedule" with scenarios {
  most = "1000000000000000000"
  with_trades("1,Nord,buy,2027-06-01 00:00,base,{most}", () => {
    result = run_against("check", "Nord,2027-06-01 00:00,-{most}")
    expect result.exit_code == 1
    expect result.stdout.contains("1  {most}  -{most}  -2000000000000000000\n")
  })
}

test "a period with nothing in it is refused" with scenarios {
  (trade, schedule, period) = each(
    (
      "H1,Nordkraft,buy,2027-10-31 14:00,base,4000",
      "Nordkraft,2027-10-31 14:00,3000",
      "2026-10-31",
    ),
    ("P1,Nordkraft,buy,2027-10,peak,252000", "Nordkraft,2027-10-04 00:00,1000", "2027-10-03"),
  )

  with_trades(trade, () => {
    expect run_against("{each("check", "explain")} --period {period}", schedule)
      == nothing_to_compare()
  })
}

test "files with no rows have nothing to compare, unless something else is wrong" with scenarios {
  with_trades("", () => {
    expect run_against("check", "") == nothing_to_compare()
    expect run_against("explain", "") == nothing_to_compare()
    expect powerhours("check trades schedule lost") == refusal("lost: no such file or folder")
  })
}

test "anyone's row of 0 kWh is something to compare" with scenarios {
  with_trades("H1,Nordkraft,buy,2027-10-31 14:00,base,4000", () => {
    rows = "Nordkraft,2027-10-31 14:00,3000\nStadtwerke,2027-10-05 23:00,0"
    expect run_against("{each("check", "explain")} --period 2027-10-05", rows) == CommandResult {
      stdout: "Nordkraft: the schedule agrees\nStadtwerke: the schedule agrees\n",
    }
  })
}

test "trades that cancel, or a trade's share of 0 kWh, are something to compare" with scenarios {
  trades = each(
    "1,Nord,buy,2027-10-05,base,24\n2,Nord,sell,2027-10-05,base,24",
    "1,Nord,buy,2027-10,base,1",
  )

  with_trades(trades, () => {
    expect run_against("explain --period 2027-10-05", "")
      == CommandResult { stdout: "Nord: no schedule, and nothing is due\n" }
  })
}
