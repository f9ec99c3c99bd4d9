// The report of `check`.
import server/scenarios { write_file }
import /src/main {
  differences, flat_rows, hourly_trades, powerhours, run_against, with_trades, write_schedule,
}

test "check reports runs, a missing schedule and a stranger's" with scenarios {
  with_trades("{hourly_trades}\n6,West,buy,2027-Q1,base,9\n7,West,sell,2027-Q1,base,9", () => {
    schedule = """
      Nord,2027-10-31 02:00A,8
      Nord,2027-10-31 02:00B,46
      Ost,2027-01-01 00:00,-3
      """
    result = run_against("check", schedule)
    expect result.exit_code == 1
    expect result.stdout == """
      Nord: the schedule differs in 2 hours
        first hour         last hour          hours  our kWh  their kWh  each hour
        2027-10-31 02:00A  2027-10-31 02:00B      2       52         54         +1
        No shifted hour or single omitted trade explains this.
      Ost: the schedule differs in 1 hour
        first hour        last hour         hours  our kWh  their kWh  each hour
        2027-01-01 00:00  2027-01-01 00:00      1        0         -3         -3
        No shifted hour or single omitted trade explains this.
      Süd: no schedule, but power is due in 2 hours
        first hour         last hour          hours  our kWh  their kWh  each hour
        2027-10-31 02:00A  2027-10-31 02:00A      1       -7          0         +7
        2027-10-31 02:00B  2027-10-31 02:00B      1      -20          0        +20
        No shifted hour or single omitted trade explains this.
      West: no schedule, and nothing is due

      """
  })
}

test "check names each trade that would explain the differences" with scenarios {
  with_trades("{hourly_trades}\n6,Süd,sell,2027-10-31 02:00A,base,7", () => {
    schedule = """
      Nord,2027-10-31 02:00B,52
      Süd,2027-10-31 02:00A,-7
      Süd,2027-10-31 02:00B,-20
      """
    result = run_against("check", schedule)
    expect result.stdout == """
      Nord: the schedule differs in 2 hours
        first hour         last hour          hours  our kWh  their kWh  each hour
        2027-10-31 02:00A  2027-10-31 02:00A      1        7          0         -7
        2027-10-31 02:00B  2027-10-31 02:00B      1       45         52         +7
        Explained by a shifted hour: they have trade 4 one hour late.
        Or by a shifted hour: they have moved all of 2027-10-31 02:00A one hour late.
      Süd: the schedule differs in 1 hour
        first hour         last hour          hours  our kWh  their kWh  each hour
        2027-10-31 02:00A  2027-10-31 02:00A      1      -14         -7         +7
        Explained by an omitted trade: they have left out trade 5.
        Or by an omitted trade: they have left out trade 6.

      """
  })
}

test "a block that's left out is one omitted trade" with scenarios {
  trades = """
    B1,Nordkraft,buy,2027-10-05 08:00-12:00,base,4000
    B2,Nordkraft,buy,2027-10-05 10:00-13:00,base,900
    """
  with_trades(trades, () => {
    expect run_against("check", flat_rows("2027-10-05", 10, 13, 300)) == differences("""
      Nordkraft: the schedule differs in 4 hours
        first hour        last hour         hours  our kWh  their kWh  each hour
        2027-10-05 08:00  2027-10-05 11:00      4     4600        600      -1000
        Explained by an omitted trade: they have left out trade B1.
      """)
  })
}

test "check may blame the only trade of someone who has no schedule" with scenarios {
  trades = """
    Q1,Alpenstrom,buy,2027-Q4,base,22090
    B1,Nord,sell,2027-10-05 08:00-10:00,base,4000
    """
  with_trades(trades, () => {
    schedule = "Nord,2027-10-05 08:00,0\nNord,2027-10-05 09:00,0\nOst,2027-10-05 08:00,3"
    expect run_against("check", schedule) == differences("""
      Alpenstrom: no schedule, but power is due in 2209 hours
        first hour        last hour         hours  our kWh  their kWh  each hour
        2027-10-01 00:00  2027-12-31 23:00   2209    22090          0        -10
        Explained by an omitted trade: they have left out trade Q1.
      Nord: the schedule differs in 2 hours
        first hour        last hour         hours  our kWh  their kWh  each hour
        2027-10-05 08:00  2027-10-05 09:00      2    -4000          0      +2000
        Explained by an omitted trade: they have left out trade B1.
      Ost: the schedule differs in 1 hour
        first hour        last hour         hours  our kWh  their kWh  each hour
        2027-10-05 08:00  2027-10-05 08:00      1        0          3         +3
        No shifted hour or single omitted trade explains this.
      """)
  })
}

test "check says when everything is an hour late" with scenarios {
  with_trades("1,Nord,buy,2027-10-31 02:00A,base,5\n2,Nord,buy,2027-10-31 02:00B,base,8", () => {
    result = run_against("check", "Nord,2027-10-31 02:00B,5\nNord,2027-10-31 03:00,8")
    expect result.exit_code == 1
    expect result.stdout.lines().last()
      == "  Explained by a shifted hour: "
        + "from 2027-10-31 02:00A to 2027-10-31 03:00 they have everything one hour late."
  })
}

test "check says when an hour has been put on top of the one before it" with scenarios {
  with_trades("Q,Nord,buy,2027-Q4,base,22090\nM,Nord,sell,2027-10,base,745", () => {
    net = powerhours("net trades").stdout
    write_file("schedule", net.replace("02:00A,9", "02:00A,18").replace("02:00B,9", "02:00B,0"))
    result = powerhours("check trades schedule")
    expect result.exit_code == 1
    expect result.stdout == """
      Nord: the schedule differs in 2 hours
        first hour         last hour          hours  our kWh  their kWh  each hour
        2027-10-31 02:00A  2027-10-31 02:00A      1        9         18         +9
        2027-10-31 02:00B  2027-10-31 02:00B      1        9          0         -9
        Explained by a shifted hour: they have moved all of 2027-10-31 02:00B one hour early.

      """
  })
}

test "check tells a late trade, a move and a shifted stretch apart" with scenarios {
  trades = """
    H1,Nord,buy,2027-10-31 02:00A,base,70
    H2,Nord,buy,2027-10-31 02:00B,base,450
    W1,West,sell,2027-10-05 08:00,base,50
    W2,West,sell,2027-10-05 09:00,base,80
    """
  with_trades(trades, () => {
    write_schedule("Nord,2027-10-31 02:00B,520", "nord")
    write_schedule("West,2027-10-05 07:00,-50\nWest,2027-10-05 08:00,-80", "west")
    expect powerhours("check trades nord west") == differences("""
      Nord: the schedule differs in 2 hours
        first hour         last hour          hours  our kWh  their kWh  each hour
        2027-10-31 02:00A  2027-10-31 02:00A      1       70          0        -70
        2027-10-31 02:00B  2027-10-31 02:00B      1      450        520        +70
        Explained by a shifted hour: they have trade H1 one hour late.
        Or by a shifted hour: they have moved all of 2027-10-31 02:00A one hour late.
      West: the schedule differs in 3 hours
        first hour        last hour         hours  our kWh  their kWh  each hour
        2027-10-05 07:00  2027-10-05 07:00      1        0        -50        -50
        2027-10-05 08:00  2027-10-05 08:00      1      -50        -80        -30
        2027-10-05 09:00  2027-10-05 09:00      1      -80          0        +80
        Explained by a shifted hour: from 2027-10-05 07:00 to 2027-10-05 09:00 they have everything one hour early.
      """)
  })
}
