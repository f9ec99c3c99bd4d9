// These tests run the real main on a simulated machine, with the real C code.
import server/scenarios { CommandResult, run_command, write_file }
import ./samples { german_changes, german_rows, schedule_header, trades_header, weekday_peak }

const hourly_trades = """
  1,Nord,buy,2027-10-31 02:00B,base,50
  2,Süd,sell,2027-10-31 02:00B,base,20
  3,Nord,sell,2027-10-31 02:00B,base,5
  4,Nord,buy,2027-10-31 02:00A,base,7
  5,Süd,sell,2027-10-31 02:00A,base,7
  """

fn with_trades(trades: Str, scene: fn()) {
  scenarios.run(main, autostart: false, () => {
    write_file("clock", german_changes)
    write_file("peak", weekday_peak)
    write_file("trades", trades_header + trades)
    scene()
  })
}

fn powerhours(arguments: Str) -> CommandResult {
  run_command("{arguments} --clock clock --peak peak")
}

fn write_schedule(rows: Str, file: Str = "schedule") { write_file(file, schedule_header + rows) }

// Runs `check` or `explain`, with any options, against a schedule that has these rows.
fn run_against(command: Str, rows: Str) -> CommandResult {
  write_schedule(rows)
  powerhours("{command} trades schedule")
}

// A schedule's rows for the whole hours from `first` up to `end`, on a day.
fn flat_rows(day: Str, first: Int, end: Int, kwh: Int) -> Text {
  List.filled_by(end - first, i => "Nordkraft,{day} {(first + i).zero_pad(2)}:00,{kwh}").join("\n")
}

fn differences(report: Str) -> CommandResult {
  CommandResult { exit_code: 1, stdout: "{report}\n" }
}

fn refusal(message: Str) -> CommandResult {
  CommandResult { exit_code: 2, stderr: "powerhours: {message}\n" }
}

test "hours lists the long day, and gives the remainder to its first hours" with scenarios {
  with_trades("D1,\"Nord, AG\",sell,2027-10-31,base,253", () => {
    lines = powerhours("hours trades").stdout.lines().map(line => "{line}")
    expect lines.size == 1 + 25
    expect lines[..6].join("\n") == """
      id,counterparty,hour,kwh
      D1,"Nord, AG",2027-10-31 00:00,-11
      D1,"Nord, AG",2027-10-31 01:00,-11
      D1,"Nord, AG",2027-10-31 02:00A,-11
      D1,"Nord, AG",2027-10-31 02:00B,-10
      D1,"Nord, AG",2027-10-31 03:00,-10
      """
  })
}

test "a refusal names its file and line, and prints no hours" with scenarios {
  with_trades("D1,Nord,buy,2027-10-31,base,250\nH1,Nord,buy,2027-10-31 02:00,base,5", () => {
    expect powerhours("hours trades") == refusal(
      "trades: line 3: 2027-10-31 02:00 comes twice, as the clocks go back: "
        + "add A for the first or B for the second"
    )
    expect powerhours("hours lost") == refusal("lost: no such file or folder")
    expect powerhours("hours peak") == refusal("peak: the first line has no column named id")
    expect run_command("hours trades").exit_code == 2
  })
}

fn lost_rows(line: Int) -> CommandResult {
  refusal(
    "clock: line {line}: a change must come at most 366 days after the one above, "
      + "so rows may be missing"
  )
}

test "a clock table that has lost a year is refused" with scenarios {
  with_trades("Q1,Nord,buy,2027-Q4,base,22090000", () => {
    write_file(
      "clock",
      """
        utc,offset
        2026-10-25 01:00,+01:00
        2028-03-26 01:00,+02:00
        2028-10-29 01:00,+01:00
        """,
    )

    expect powerhours("net trades") == lost_rows(3)
  })
}

test "every command refuses a lost year, even if nothing lies in it" with scenarios {
  with_trades("H1,Nord,buy,2027-01-15 10:00,base,7", () => {
    write_schedule("Nord,2027-01-15 10:00,7")
    write_file("clock", "{german_changes}\n2029-10-28 01:00,+01:00\n2030-03-31 01:00,+02:00")
    command = each(
      "hours trades",
      "net trades",
      "position trades",
      "check trades schedule",
      "check trades schedule --period 2027-01-15",
      "explain trades schedule",
    )

    expect powerhours(command) == lost_rows(6)
  })
}

fn write_clock(rows: [Text]) { write_file("clock", "utc,offset\n" + rows.join("\n")) }

test "the row after a lost year is named, before any trade is looked at" with scenarios {
  (first_lost, period, command, line) = each(
    (1, "2027-10-31 02:00", "check trades schedule", 3),
    (2, "2027-10-31", "position trades", 4),
    (3, "2027-01-15 10:00", "hours trades", 5),
  )

  with_trades("1,Nord,buy,{period},base,500", () => {
    write_schedule("Nord,2027-10-31 02:00,500")
    write_clock(german_rows[..first_lost] + german_rows[first_lost + 2..])
    expect powerhours(command) == lost_rows(line)
  })
}

test "a table of several whole years gives the long day its repeated hour" with scenarios {
  with_trades("Q1,Nord,buy,2027-Q4,base,22090000", () => {
    write_clock(german_rows)
    expect run_against("check --period '2027-10-31 02:00B'", "Nord,2027-10-31 02:00B,10000")
      == CommandResult { stdout: "Nord: the schedule agrees\n" }
  })
}

test "net keeps counterparties apart, and position adds them up" with scenarios {
  with_trades(hourly_trades, () => {
    expect powerhours("net trades").stdout == """
      counterparty,hour,kwh
      Nord,2027-10-31 02:00A,7
      Nord,2027-10-31 02:00B,45
      Süd,2027-10-31 02:00A,-7
      Süd,2027-10-31 02:00B,-20

      """
    expect powerhours("position trades")
      == CommandResult { stdout: "hour,kwh\n2027-10-31 02:00A,0\n2027-10-31 02:00B,25\n" }
  })
}

test "our own net is a schedule that agrees" with scenarios {
  with_trades(hourly_trades, () => {
    write_file("net", powerhours("net trades").stdout)
    expect powerhours("check trades net")
      == CommandResult { stdout: "Nord: the schedule agrees\nSüd: the schedule agrees\n" }
    expect powerhours("check trades net net")
      == refusal("net: line 2: Nord's schedule already has 2027-10-31 02:00A")
    expect powerhours("check trades").exit_code == 2
  })
}

test "a name that needs quotes survives net, and each schedule may have a file" with scenarios {
  with_trades("{hourly_trades}\n6,\"West, \"\"W\"\"\",buy,2027-10-31 03:00,base,9", () => {
    net = powerhours("net trades").stdout
    for index, row in net.lines()[1..] { write_schedule(row, "s{index}") }
    expect powerhours("check trades s0 s1 s2 s3 s4") == CommandResult {
      stdout: """
        Nord: the schedule agrees
        Süd: the schedule agrees
        West, "W": the schedule agrees

        """,
    }
  })
}

test "check reports runs, a missing schedule and a stranger's" with scenarios {
  with_trades("{hourly_trades}\n6,West,buy,2027-Q1,base,9\n7,West,sell,2027-Q1,base,9", () => {
    schedule = """
      Nord,2027-10-31 02:00A,8
      Nord,2027-10-31 02:00B,46
      Ost,2027-01-01 00:00,-3
      """
    result = run_against("check", schedule)
    expect result.exit_code == 1
    expect result.stdout == """
      Nord: the schedule differs in 2 hours
        first hour         last hour          hours  our kWh  their kWh  each hour
        2027-10-31 02:00A  2027-10-31 02:00B      2       52         54         +1
        No shifted hour or single omitted trade explains this.
      Ost: the schedule differs in 1 hour
        first hour        last hour         hours  our kWh  their kWh  each hour
        2027-01-01 00:00  2027-01-01 00:00      1        0         -3         -3
        No shifted hour or single omitted trade explains this.
      Süd: no schedule, but power is due in 2 hours
        first hour         last hour          hours  our kWh  their kWh  each hour
        2027-10-31 02:00A  2027-10-31 02:00A      1       -7          0         +7
        2027-10-31 02:00B  2027-10-31 02:00B      1      -20          0        +20
        No shifted hour or single omitted trade explains this.
      West: no schedule, and nothing is due

      """
  })
}

test "--period compares a short schedule with part of a long trade" with scenarios {
  with_trades("Q1,Nord,buy,2027-Q4,base,22090", () => {
    expect run_against("check", "Nord,2027-10-31 02:00B,10\nNord,2027-11-01 00:00,3").stdout
      .starts_with("Nord: the schedule differs in 2208 hours\n")
    expect powerhours("check trades schedule --period '2027-10-31 02:00B'")
      == CommandResult { stdout: "Nord: the schedule agrees\n" }
    expect powerhours("check trades schedule --period 2027-10-31").stdout
      .starts_with("Nord: the schedule differs in 24 hours\n")
    expect powerhours("check trades schedule --period 2029-01")
      == refusal("--period: 2029-01 isn't between the first and the last change in the clock table")
  })
}

test "an option that's given twice is refused" with scenarios {
  with_trades("1,Nord,buy,2027-10-31,base,25", () => {
    (extra, option) = each(
      ("--period 2027-10-31 --period 2027-11-01", "--period"),
      ("--peak peak", "--peak"),
      ("--clock clock", "--clock"),
    )

    expect run_against("check {extra}", "") == refusal("{option} was given twice (see --help)")
  })
}

test "check names each trade that would explain the differences" with scenarios {
  with_trades("{hourly_trades}\n6,Süd,sell,2027-10-31 02:00A,base,7", () => {
    schedule = """
      Nord,2027-10-31 02:00B,52
      Süd,2027-10-31 02:00A,-7
      Süd,2027-10-31 02:00B,-20
      """
    result = run_against("check", schedule)
    expect result.stdout == """
      Nord: the schedule differs in 2 hours
        first hour         last hour          hours  our kWh  their kWh  each hour
        2027-10-31 02:00A  2027-10-31 02:00A      1        7          0         -7
        2027-10-31 02:00B  2027-10-31 02:00B      1       45         52         +7
        Explained by a shifted hour: they have trade 4 one hour late.
        Or by a shifted hour: they have moved all of 2027-10-31 02:00A one hour late.
      Süd: the schedule differs in 1 hour
        first hour         last hour          hours  our kWh  their kWh  each hour
        2027-10-31 02:00A  2027-10-31 02:00A      1      -14         -7         +7
        Explained by an omitted trade: they have left out trade 5.
        Or by an omitted trade: they have left out trade 6.

      """
  })
}

test "check says when everything is an hour late" with scenarios {
  with_trades("1,Nord,buy,2027-10-31 02:00A,base,5\n2,Nord,buy,2027-10-31 02:00B,base,8", () => {
    result = run_against("check", "Nord,2027-10-31 02:00B,5\nNord,2027-10-31 03:00,8")
    expect result.exit_code == 1
    expect result.stdout.lines().last()
      == "  Explained by a shifted hour: "
        + "from 2027-10-31 02:00A to 2027-10-31 03:00 they have everything one hour late."
  })
}

test "check says when an hour has been put on top of the one before it" with scenarios {
  with_trades("Q,Nord,buy,2027-Q4,base,22090\nM,Nord,sell,2027-10,base,745", () => {
    net = powerhours("net trades").stdout
    write_file("schedule", net.replace("02:00A,9", "02:00A,18").replace("02:00B,9", "02:00B,0"))
    result = powerhours("check trades schedule")
    expect result.exit_code == 1
    expect result.stdout == """
      Nord: the schedule differs in 2 hours
        first hour         last hour          hours  our kWh  their kWh  each hour
        2027-10-31 02:00A  2027-10-31 02:00A      1        9         18         +9
        2027-10-31 02:00B  2027-10-31 02:00B      1        9          0         -9
        Explained by a shifted hour: they have moved all of 2027-10-31 02:00B one hour early.

      """
  })
}

test "the largest trade can be compared with the largest opposite schedule" with scenarios {
  most = "1000000000000000000"
  with_trades("1,Nord,buy,2027-06-01 00:00,base,{most}", () => {
    result = run_against("check", "Nord,2027-06-01 00:00,-{most}")
    expect result.exit_code == 1
    expect result.stdout.contains("1  {most}  -{most}  -2000000000000000000\n")
  })
}

test "explain says no more of a schedule that agrees or is missing" with scenarios {
  with_trades(hourly_trades, () => {
    nord = "Nord,2027-10-31 02:00A,7\nNord,2027-10-31 02:00B,45"
    expect run_against("explain --period '2027-10-31 02:00A'", nord)
      == differences("Nord: the schedule agrees\nSüd: no schedule, but power is due in 1 hour")
    expect run_against("explain --period 2027-11", "{nord}\nNord,2027-11-01 00:00,0")
      == CommandResult {
        stdout: "Nord: the schedule agrees\nSüd: no schedule, and nothing is due\n",
      }
  })
}

test "explain refuses a repeated hour with no mark" with scenarios {
  with_trades("H1,Nordkraft,buy,2027-10-31 02:00A,base,4000", () => {
    expect run_against("explain", "Nordkraft,2027-10-31 02:00,4000") == refusal(
      "schedule: line 2: 2027-10-31 02:00 comes twice, as the clocks go back: "
        + "add A for the first or B for the second"
    )
  })
}

test "explain prints three lines at most, in the order of the trades' rows" with scenarios {
  three = """
    Z9,Nordkraft,sell,2027-10-05 09:00,base,1000
    B1,Nordkraft,buy,2027-10-05 09:00,base,500
    A1,Nordkraft,buy,2027-10-05 09:00,base,1000
    """
  lines = """
    Nordkraft: the schedule differs in 1 hour
      Explained by 1 mistake: they have trade Z9 twice.
      Or by 1 mistake: they have trade B1 on the wrong side.
      Or by 1 mistake: they have left out trade A1.
    """
  (trades, kwh, expected) = each(
    (three, -500, lines),
    ("{three}\nA2,Nordkraft,buy,2027-10-05 09:00,base,1000", 500, "{lines}\n  Others fit too."),
  )

  with_trades(trades, () => {
    expect run_against("explain", "Nordkraft,2027-10-05 09:00,{kwh}") == differences(expected)
  })
}

test "explain counts a stretch or a move as one mistake, and names it last" with scenarios {
  trades = """
    Q1,Nordkraft,buy,2027-Q4,base,22090000
    H1,Nordkraft,sell,2027-10-31 02:00B,base,1500
    S1,Stadtwerke,sell,2027-10-31 10:00,base,300
    S2,Stadtwerke,sell,2027-10-31 10:00,base,450
    S3,Stadtwerke,sell,2027-10-31 11:00,base,2000
    """
  schedule = """
    {flat_rows("2027-10-31", 0, 2, 10000)}
    Nordkraft,2027-10-31 02:00A,8500
    Nordkraft,2027-10-31 02:00B,10000
    {flat_rows("2027-10-31", 3, 24, 10000)}
    Stadtwerke,2027-10-31 11:00,-2750
    """
  with_trades(trades, () => {
    expect run_against("explain --period 2027-10-31", schedule) == differences("""
      Nordkraft: the schedule differs in 2 hours
        Explained by 1 mistake: they have trade H1 one hour early.
        Or by 1 mistake: from 2027-10-31 02:00A to 2027-10-31 02:00B they have everything one hour early.
      Stadtwerke: the schedule differs in 2 hours
        Explained by 1 mistake: they have moved all of 2027-10-31 10:00 one hour late.
      """)
  })
}

test "explain names two omitted trades, weeks apart" with scenarios {
  trades = """
    H1,Nordkraft,buy,2027-10-05 09:00,base,4000
    H2,Nordkraft,sell,2027-10-20 12:00,base,700
    H3,Nordkraft,sell,2027-11-30 17:00,base,2500
    A1,Alpenstrom,buy,2027-10-05 09:00,base,300
    S1,Stadtwerke,sell,2027-10-31,base,2500
    """
  with_trades(trades, () => {
    schedule = "Nordkraft,2027-10-20 12:00,-700\nAlpenstrom,2027-10-05 09:00,300"
    expect run_against("explain", schedule) == differences("""
      Alpenstrom: the schedule agrees
      Nordkraft: the schedule differs in 2 hours
        Explained by 2 mistakes: they have left out trade H1; they have left out trade H3.
      Stadtwerke: no schedule, but power is due in 25 hours
      """)
  })
}

test "explain names three mistakes that overlap, and cancel in one hour" with scenarios {
  trades = """
    Q1,Nordkraft,buy,2027-Q4,base,22090000
    H2,Nordkraft,sell,2027-10-31 02:00B,base,250
    D1,Nordkraft,sell,2027-10-31,base,12500
    H1,Nordkraft,buy,2027-10-31 14:00,base,1300
    """
  schedule = """
    {flat_rows("2027-10-31", 0, 2, 9000)}
    Nordkraft,2027-10-31 02:00A,9000
    Nordkraft,2027-10-31 02:00B,9250
    {flat_rows("2027-10-31", 3, 15, 9000)}
    Nordkraft,2027-10-31 15:00,10300
    {flat_rows("2027-10-31", 16, 24, 9000)}
    """
  with_trades(trades, () => {
    expect run_against("explain --period 2027-10-31", schedule) == differences("""
      Nordkraft: the schedule differs in 24 hours
        Explained by 3 mistakes: they have trade H2 on the wrong side; they have trade D1 twice; they have trade H1 one hour late.
      """)
  })
}

test "explain orders lines by their first mistake, and then their second" with scenarios {
  trades = """
    S1,Stadtwerke,buy,2027-10-05 09:00,base,1000
    S2,Stadtwerke,buy,2027-10-05 11:00,base,70
    S3,Stadtwerke,buy,2027-10-05 09:00,base,1000
    S4,Stadtwerke,buy,2027-10-05 11:00,base,5000
    """
  with_trades(trades, () => {
    schedule = "Stadtwerke,2027-10-05 09:00,1000\nStadtwerke,2027-10-05 11:00,5000"
    expect run_against("explain", schedule) == differences("""
      Stadtwerke: the schedule differs in 2 hours
        Explained by 2 mistakes: they have left out trade S1; they have left out trade S2.
        Or by 2 mistakes: they have left out trade S2; they have left out trade S3.
      """)
  })
}

test "explain finds mistakes in the largest trades" with scenarios {
  trades = """
    1,Nord,buy,2027-06-01 00:00,base,500000000000000001
    2,Nord,buy,2027-06-01 00:00,base,499999999999999992
    3,Nord,buy,2027-06-01 00:00,base,7
    """
  with_trades(trades, () => {
    expect run_against("explain", "Nord,2027-06-01 00:00,-1000000000000000000") == differences("""
      Nord: the schedule differs in 1 hour
        Explained by 3 mistakes: they have trade 1 on the wrong side; they have trade 2 on the wrong side; they have trade 3 on the wrong side.
      """)
  })
}

test "explain never names a trade that only they have booked" with scenarios {
  with_trades("H1,Nordkraft,buy,2027-10-05 09:00,base,4000", () => {
    schedule = "{flat_rows("2027-10-05", 9, 11, 4000)}\nStadtwerke,2027-10-05 09:00,-100"
    expect run_against("explain --period 2027-10-05", schedule) == differences("""
      Nordkraft: the schedule differs in 1 hour
        No explanation fits all of these hours.
      Stadtwerke: the schedule differs in 1 hour
        No explanation fits all of these hours.
      """)
  })
}

test "explain goes on day by day, and groups days with the same lines" with scenarios {
  trades = """
    M1,Nordkraft,buy,2027-10,base,7450000
    H1,Nordkraft,sell,2027-10-15 09:00,base,700
    H2,Nordkraft,sell,2027-11-01 00:00,base,900
    """
  schedule = """
    Nordkraft,2027-10-15 09:00,700
    Nordkraft,2027-10-20 12:00,333
    Nordkraft,2027-10-21 12:00,333
    {flat_rows("2027-10-25", 0, 24, 10000)}
    """
  with_trades(trades, () => {
    expect run_against("explain --period 2027-10", schedule) == differences("""
      Nordkraft: the schedule differs in 721 hours
        No explanation fits all of these hours.
        2027-10-01 to 2027-10-14: differs in 336 hours
          Explained by 1 mistake: they have left out trade M1.
        2027-10-15: differs in 24 hours
          Explained by 2 mistakes: they have left out trade M1; they have trade H1 on the wrong side.
        2027-10-16 to 2027-10-19: differs in 96 hours
          Explained by 1 mistake: they have left out trade M1.
        2027-10-20 to 2027-10-21: differs in 48 hours
          No explanation fits all of these hours.
        2027-10-22 to 2027-10-24: differs in 72 hours
          Explained by 1 mistake: they have left out trade M1.
        2027-10-26 to 2027-10-31: differs in 145 hours
          Explained by 1 mistake: they have left out trade M1.
      """)
  })
}

test "explain finds four mistakes only day by day, judging each by its own hours" with scenarios {
  trades = """
    D1,Nordkraft,buy,2027-03-28,base,2300
    H1,Nordkraft,sell,2027-03-29 23:00,base,700
    P1,Nordkraft,buy,2027-04-01,peak,60000
    H2,Nordkraft,buy,2027-04-03 06:00,base,45
    """
  with_trades(trades, () => {
    schedule = "Nordkraft,2027-03-30 00:00,-700\nNordkraft,2027-04-03 06:00,90"
    expect run_against("explain", schedule) == differences("""
      Nordkraft: the schedule differs in 38 hours
        No explanation fits all of these hours.
        2027-03-28: differs in 23 hours
          Explained by 1 mistake: they have left out trade D1.
        2027-03-29: differs in 1 hour
          Explained by 1 mistake: they have left out trade H1.
          Or by 1 mistake: they have trade H1 one hour late.
        2027-03-30: differs in 1 hour
          Explained by 1 mistake: they have trade H1 one hour late.
        2027-04-01: differs in 12 hours
          Explained by 1 mistake: they have left out trade P1.
        2027-04-03: differs in 1 hour
          Explained by 1 mistake: they have trade H2 twice.
      """)
  })
}

test "explain lists no days for an hour, a block or a day, even the long one" with scenarios {
  (period, days) = each(
    ("'2027-10-31 02:00B'", ""),
    ("'2027-10-31 00:00-24:00'", ""),
    ("2027-10-31", ""),
    ("2027-10", "\n  2027-10-31: differs in 1 hour\n    No explanation fits all of these hours."),
  )

  with_trades("", () => {
    expect run_against("explain --period {period}", "Nord,2027-10-31 02:00B,1") == differences(
      "Nord: the schedule differs in 1 hour\n  No explanation fits all of these hours.{days}"
    )
  })
}

test "explain can list the first and the last day that the clock table covers" with scenarios {
  with_trades("", () => {
    expect run_against("explain", "Nord,2026-10-26 00:00,1\nNord,2028-03-25 23:00,1")
      == differences("""
        Nord: the schedule differs in 2 hours
          No explanation fits all of these hours.
          2026-10-26: differs in 1 hour
            No explanation fits all of these hours.
          2028-03-25: differs in 1 hour
            No explanation fits all of these hours.
        """)
  })
}

test "a block's earliest hours get the odd kilowatt-hours" with scenarios {
  trades = """
    B1,Nordkraft,buy,2027-10-05 08:00-12:00,base,4002
    B2,Nordkraft,sell,2027-12-31 22:00-24:00,base,501
    B3,Stadtwerke,buy,2027-10-06 00:00-01:00,base,7
    """
  with_trades(trades, () => {
    expect powerhours("hours trades") == CommandResult {
      stdout: """
        id,counterparty,hour,kwh
        B1,Nordkraft,2027-10-05 08:00,1001
        B1,Nordkraft,2027-10-05 09:00,1001
        B1,Nordkraft,2027-10-05 10:00,1000
        B1,Nordkraft,2027-10-05 11:00,1000
        B2,Nordkraft,2027-12-31 22:00,-251
        B2,Nordkraft,2027-12-31 23:00,-250
        B3,Stadtwerke,2027-10-06 00:00,7

        """,
    }
  })
}

test "peak and offpeak pick from a block's hours" with scenarios {
  trades = """
    P1,Nordkraft,buy,2027-10-05 06:00-10:00,peak,600
    O1,Nordkraft,sell,2027-10-05 07:00-21:00,offpeak,101
    H1,Nordkraft,sell,2027-10-05 09:00,base,100
    """
  with_trades(trades, () => {
    expect powerhours("net trades") == CommandResult {
      stdout: """
        counterparty,hour,kwh
        Nordkraft,2027-10-05 07:00,-51
        Nordkraft,2027-10-05 08:00,300
        Nordkraft,2027-10-05 09:00,200
        Nordkraft,2027-10-05 20:00,-50

        """,
    }
  })
}

test "a block that's left out is one omitted trade" with scenarios {
  trades = """
    B1,Nordkraft,buy,2027-10-05 08:00-12:00,base,4000
    B2,Nordkraft,buy,2027-10-05 10:00-13:00,base,900
    """
  with_trades(trades, () => {
    expect run_against("check", flat_rows("2027-10-05", 10, 13, 300)) == differences("""
      Nordkraft: the schedule differs in 4 hours
        first hour        last hour         hours  our kWh  their kWh  each hour
        2027-10-05 08:00  2027-10-05 11:00      4     4600        600      -1000
        Explained by an omitted trade: they have left out trade B1.
      """)
  })
}

test "--period takes a block, and explain then lists no days" with scenarios {
  trades = """
    B1,Nordkraft,buy,2027-10-05 16:00-18:00,base,2000
    B2,Nordkraft,sell,2027-10-05 18:00-22:00,base,1200
    B3,Stadtwerke,buy,2027-10-05 17:00-19:00,base,800
    """
  schedule = """
    {flat_rows("2027-10-05", 16, 18, 2000)}
    {flat_rows("2027-10-05", 18, 20, 300)}
    Stadtwerke,2027-10-05 17:00,400
    Stadtwerke,2027-10-05 18:00,417
    Stadtwerke,2027-10-05 20:00,9
    """
  with_trades(trades, () => {
    expect run_against("explain --period '2027-10-05 16:00-20:00'", schedule) == differences("""
      Nordkraft: the schedule differs in 4 hours
        Explained by 2 mistakes: they have trade B1 twice; they have trade B2 on the wrong side.
      Stadtwerke: the schedule differs in 1 hour
        No explanation fits all of these hours.
      """)
  })
}

test "a block that can't be delivered as written is refused" with scenarios {
  (product, complaint) = each(
    (
      "2027-10-05 22:00-06:00,base",
      "2027-10-05 22:00-06:00 doesn't end after it starts, and a block can't pass midnight",
    ),
    (
      "2027-10-05 08:00-11:30,base",
      "\"2027-10-05 08:00-11:30\" isn't a period such as 2027-Q4, 2027-10, 2027-10-31, "
        + "2027-10-31 08:00-12:00 or 2027-10-31 14:00",
    ),
    ("2027-10-05 20:00-24:00,peak", "2027-10-05 20:00-24:00 has no peak hours"),
    ("2027-03-28 02:00-03:00,base", "2027-03-28 02:00 doesn't exist, as the clocks go forward"),
  )

  trades = "B1,Nordkraft,buy,2027-10-05 08:00-12:00,base,4000\nB2,Nordkraft,buy,{product},8000"
  with_trades(trades, () => {
    expect powerhours("hours trades") == refusal("trades: line 3: {complaint}")
    expect powerhours("position trades") == refusal("trades: line 3: {complaint}")
  })
}

test "--period refuses a block that ends at a repeated hour with no mark" with scenarios {
  with_trades("", () => {
    expect run_against("explain --period '2027-10-31 00:00-02:00'", "") == refusal(
      "--period: 2027-10-31 02:00 comes twice, as the clocks go back: "
        + "add A for the first or B for the second"
    )
  })
}

test "a schedule's row can't be a block, even of one hour" with scenarios {
  block = each("2027-10-05 08:00-10:00", "2027-10-05 08:00-09:00")
  with_trades("B1,Nordkraft,buy,{block},base,2000", () => {
    expect run_against("check", "Nordkraft,{block},1000")
      == refusal("schedule: line 2: \"{block}\" isn't an hour such as 2027-10-31 14:00")
  })
}

test "a period with nothing in it is refused" with scenarios {
  (trade, schedule, period) = each(
    (
      "H1,Nordkraft,buy,2027-10-31 14:00,base,4000",
      "Nordkraft,2027-10-31 14:00,3000",
      "2026-10-31",
    ),
    ("P1,Nordkraft,buy,2027-10,peak,252000", "Nordkraft,2027-10-04 00:00,1000", "2027-10-03"),
  )

  with_trades(trade, () => {
    expect run_against("{each("check", "explain")} --period {period}", schedule)
      == nothing_to_compare()
  })
}

fn nothing_to_compare() -> CommandResult {
  refusal("nothing to compare: no trade and no schedule has any of the compared hours")
}

test "files with no rows have nothing to compare, unless something else is wrong" with scenarios {
  with_trades("", () => {
    expect run_against("check", "") == nothing_to_compare()
    expect run_against("explain", "") == nothing_to_compare()
    expect powerhours("check trades schedule lost") == refusal("lost: no such file or folder")
  })
}

test "anyone's row of 0 kWh is something to compare" with scenarios {
  with_trades("H1,Nordkraft,buy,2027-10-31 14:00,base,4000", () => {
    rows = "Nordkraft,2027-10-31 14:00,3000\nStadtwerke,2027-10-05 23:00,0"
    expect run_against("{each("check", "explain")} --period 2027-10-05", rows) == CommandResult {
      stdout: "Nordkraft: the schedule agrees\nStadtwerke: the schedule agrees\n",
    }
  })
}

test "trades that cancel, or a trade's share of 0 kWh, are something to compare" with scenarios {
  trades = each(
    "1,Nord,buy,2027-10-05,base,24\n2,Nord,sell,2027-10-05,base,24",
    "1,Nord,buy,2027-10,base,1",
  )

  with_trades(trades, () => {
    expect run_against("explain --period 2027-10-05", "")
      == CommandResult { stdout: "Nord: no schedule, and nothing is due\n" }
  })
}

fn hides_rows(file: Str, line: Int) -> CommandResult {
  refusal(
    "{file}: line {line}: a cell has both a line break and a comma, "
      + "so a stray quote may be hiding rows"
  )
}

test "ditto marks can't hide a trade" with scenarios {
  with_trades("", () => {
    write_file(
      "trades",
      """
        id,counterparty,side,period,load,kwh,note
        A,Nordkraft,buy,2027-10-05 08:00,base,100,spot
        B,Nordkraft,buy,2027-10-05 08:00,base,200,"
        C,Nordkraft,buy,2027-10-05 08:00,base,400,"
        """,
    )

    expect powerhours("net trades") == hides_rows("trades", 3)
  })
}

test "ditto marks can't hide a row of a schedule, peak hours or a clock table" with scenarios {
  (file, text) = each(
    (
      "schedule",
      "counterparty,note,hour,kwh\nNord,\",2027-10-31 13:00,900\nNord,\",2027-10-31 14:00,4000",
    ),
    ("peak", "days,from,to,note\nMon-Fri,08:00,20:00,\"\nSat,08:00,12:00,\""),
    ("clock", "utc,offset,note\n2027-03-28 01:00,+02:00,\"\n2027-10-31 01:00,+01:00,\""),
  )

  with_trades("H1,Nord,buy,2027-10-31 14:00,base,4000", () => {
    write_file(file, text)
    expect powerhours("check trades schedule") == hides_rows(file, 2)
  })
}

test "two spellings of a name are one, printed and ordered in the composed form" with scenarios {
  trades = """
    A,M\u{fc}nchen,buy,2027-10-05 08:00,base,1000
    B,Mu\u{308}nchen,sell,2027-10-05 08:00,base,400
    Su\u{308}d-1,Mu\u{308}nchen,sell,2027-10-05 12:00,base,70
    C,Mvv,buy,2027-10-05 08:00,base,5
    """
  with_trades(trades, () => {
    expect powerhours("net trades").stdout.lines()[1] == "M\u{fc}nchen,2027-10-05 08:00,600"
    expect run_against("explain", "Mu\u{308}nchen,2027-10-05 08:00,600\nMvv,2027-10-05 08:00,5")
      == differences("""
        Mvv: the schedule agrees
        M\u{fc}nchen: the schedule differs in 1 hour
          Explained by 1 mistake: they have left out trade S\u{fc}d-1.
        """)
  })
}

test "a second spelling of an id is already used" with scenarios {
  trades = """
    S\u{fc}d-1,Nordkraft,buy,2027-10-05 08:00,base,100
    Su\u{308}d-1,Nordkraft,buy,2027-10-05 09:00,base,100
    """
  with_trades(trades, () => {
    expect powerhours("hours trades")
      == refusal("trades: line 3: there's already a trade with the id S\u{fc}d-1")
  })
}

test "names that only look alike stay apart" with scenarios {
  (one, other) =
    each(("S\u{fc}d", "Sud"), ("Nord", "nord"), ("\u{fb01}x", "fix"), ("A B", "A\u{a0}B"))
  with_trades(
    "{one},{one},buy,2027-10-05 08:00,base,5\n{other},{other},buy,2027-10-05 08:00,base,7",
    () => {
      expect powerhours("net trades").stdout
        == "counterparty,hour,kwh\n{one},2027-10-05 08:00,5\n{other},2027-10-05 08:00,7\n"
    },
  )
}

// The two spellings in each row are equal in Unicode.
table Name     | composed: Str    | other: Str {
  umlaut       | "M\u{fc}"        | "Mu\u{308}"
  plain        | "Mv"             | "Mv"
  angstrom     | "\u{c5}s"        | "\u{212b}s"
  two_marks    | "\u{1ec7}"       | "e\u{302}\u{323}"
  hangul       | "\u{d55c}"       | "\u{1112}\u{1161}\u{11ab}"
  never_joined | "\u{915}\u{93c}" | "\u{958}"
}

data Spelling { name: Name, is_composed: Bool }

fn Spelling.text(self, compose: Bool) -> Text {
  if compose or @is_composed { @name.composed } else { @name.other }
}

type Few<T> = List<T> where it.size <= 3

test "how a name is spelled never changes an answer" (
  deals: Few<(Spelling, Spelling)>,
  listed: Few<Spelling>,
) with scenarios {
  with_trades("", () => {
    var answers = List<List<CommandResult>>()
    for compose in [true, false] {
      trades = deals.map(((id, name)) => {
        "{id.text(compose)},{name.text(compose)},buy,2027-10-05 08:00,base,5\n"
      })

      rows = listed.map(name => "{name.text(compose)},2027-10-05 08:00,10\n")
      write_file("trades", trades_header + trades.join(""))
      answers.push([
        powerhours("hours trades"),
        powerhours("net trades"),
        run_against("check", rows.join("")),
        run_against("explain", rows.join("")),
      ])
    }

    expect answers[0] == answers[1]
  })
}

test "two extra columns may have one name" with scenarios {
  with_trades("", () => {
    write_file(
      "trades",
      """
        note,id,counterparty,side,period,load,kwh,note
        "spot, by phone",A,Nordkraft,buy,2027-10-05 08:00,base,100,"two
        lines"
        ,B,Nordkraft,sell,2027-10-05 08:00,base,30,x
        """,
    )

    expect powerhours("net trades")
      == CommandResult { stdout: "counterparty,hour,kwh\nNordkraft,2027-10-05 08:00,70\n" }
  })
}

table InputFile | text: Str {
  clock         | german_changes
  peak          | weekday_peak
  trades        | trades_header + "M,A,buy,2027-10,peak,9\nH,A,sell,2027-10-31 02:00B,base,5"
  schedule      | schedule_header + "A,2027-10-31 02:00A,-5"
}

// Changes one byte of a valid file, or cuts the file off there.
test "damaged input gets a report or a refusal" (damaged: InputFile, position: u8, new_byte: u8?)
    with scenarios {
  with_trades("", () => {
    for file in InputFile.all { write_file(file.name, file.text) }
    var bytes = copy damaged.text.bytes
    index = Int(position) % bytes.size
    if new_byte is some(byte) { bytes[index] = byte } else { bytes.truncate(index) }
    write_file(damaged.name, bytes)

    result = powerhours("check trades schedule")
    explained = powerhours("explain trades schedule")
    expect explained.exit_code == result.exit_code and explained.stderr == result.stderr
    if result.exit_code == 2 {
      expect result.stdout == "" and result.stderr.starts_with("powerhours: ")
      expect explained.stdout == ""
    } else {
      expect result.exit_code == 1 and result.stderr == ""
    }
  })
}
