// The report of `explain`.
import server/scenarios { CommandResult }
import /src/main { differences, flat_rows, hourly_trades, run_against, with_trades }

test "explain says no more of a schedule that agrees or is missing" with scenarios {
  with_trades(hourly_trades, () => {
    nord = "Nord,2027-10-31 02:00A,7\nNord,2027-10-31 02:00B,45"
    expect run_against("explain --period '2027-10-31 02:00A'", nord)
      == differences("Nord: the schedule agrees\nSüd: no schedule, but power is due in 1 hour")
    expect run_against("explain --period 2027-11", "{nord}\nNord,2027-11-01 00:00,0")
      == CommandResult {
        stdout: "Nord: the schedule agrees\nSüd: no schedule, and nothing is due\n",
      }
  })
}

test "explain names two omitted trades, weeks apart" with scenarios {
  trades = """
    H1,Nordkraft,buy,2027-10-05 09:00,base,4000
    H2,Nordkraft,sell,2027-10-20 12:00,base,700
    H3,Nordkraft,sell,2027-11-30 17:00,base,2500
    A1,Alpenstrom,buy,2027-10-05 09:00,base,300
    S1,Stadtwerke,sell,2027-10-31,base,2500
    """
  with_trades(trades, () => {
    schedule = "Nordkraft,2027-10-20 12:00,-700\nAlpenstrom,2027-10-05 09:00,300"
    expect run_against("explain", schedule) == differences("""
      Alpenstrom: the schedule agrees
      Nordkraft: the schedule differs in 2 hours
        Explained by 2 mistakes: they have left out trade H1; they have left out trade H3.
      Stadtwerke: no schedule, but power is due in 25 hours
      """)
  })
}

test "explain names three mistakes that overlap, and cancel in one hour" with scenarios {
  trades = """
    Q1,Nordkraft,buy,2027-Q4,base,22090000
    H2,Nordkraft,sell,2027-10-31 02:00B,base,250
    D1,Nordkraft,sell,2027-10-31,base,12500
    H1,Nordkraft,buy,2027-10-31 14:00,base,1300
    """
  schedule = """
    {flat_rows("2027-10-31", 0, 2, 9000)}
    Nordkraft,2027-10-31 02:00A,9000
    Nordkraft,2027-10-31 02:00B,9250
    {flat_rows("2027-10-31", 3, 15, 9000)}
    Nordkraft,2027-10-31 15:00,10300
    {flat_rows("2027-10-31", 16, 24, 9000)}
    """
  with_trades(trades, () => {
    expect run_against("explain --period 2027-10-31", schedule) == differences("""
      Nordkraft: the schedule differs in 24 hours
        Explained by 3 mistakes: they have trade H2 on the wrong side; they have trade D1 twice; they have trade H1 one hour late.
      """)
  })
}

test "explain counts a stretch or a move as one mistake, and names it last" with scenarios {
  trades = """
    Q1,Nordkraft,buy,2027-Q4,base,22090000
    H1,Nordkraft,sell,2027-10-31 02:00B,base,1500
    S1,Stadtwerke,sell,2027-10-31 10:00,base,300
    S2,Stadtwerke,sell,2027-10-31 10:00,base,450
    S3,Stadtwerke,sell,2027-10-31 11:00,base,2000
    """
  schedule = """
    {flat_rows("2027-10-31", 0, 2, 10000)}
    Nordkraft,2027-10-31 02:00A,8500
    Nordkraft,2027-10-31 02:00B,10000
    {flat_rows("2027-10-31", 3, 24, 10000)}
    Stadtwerke,2027-10-31 11:00,-2750
    """
  with_trades(trades, () => {
    expect run_against("explain --period 2027-10-31", schedule) == differences("""
      Nordkraft: the schedule differs in 2 hours
        Explained by 1 mistake: they have trade H1 one hour early.
        Or by 1 mistake: from 2027-10-31 02:00A to 2027-10-31 02:00B they have everything one hour early.
      Stadtwerke: the schedule differs in 2 hours
        Explained by 1 mistake: they have moved all of 2027-10-31 10:00 one hour late.
      """)
  })
}

test "explain finds mistakes in the largest trades" with scenarios {
  trades = """
    1,Nord,buy,2027-06-01 00:00,base,500000000000000001
    2,Nord,buy,2027-06-01 00:00,base,499999999999999992
    3,Nord,buy,2027-06-01 00:00,base,7
    """
  with_trades(trades, () => {
    expect run_against("explain", "Nord,2027-06-01 00:00,-1000000000000000000") == differences("""
      Nord: the schedule differs in 1 hour
        Explained by 3 mistakes: they have trade 1 on the wrong side; they have trade 2 on the wrong side; they have trade 3 on the wrong side.
      """)
  })
}

test "explain never names a trade that only they have booked" with scenarios {
  with_trades("H1,Nordkraft,buy,2027-10-05 09:00,base,4000", () => {
    schedule = "{flat_rows("2027-10-05", 9, 11, 4000)}\nStadtwerke,2027-10-05 09:00,-100"
    expect run_against("explain --period 2027-10-05", schedule) == differences("""
      Nordkraft: the schedule differs in 1 hour
        No explanation fits all of these hours.
      Stadtwerke: the schedule differs in 1 hour
        No explanation fits all of these hours.
      """)
  })
}

test "explain names a flat load as late only if its trades begin with the period" with scenarios {
  trades = """
    Q1,Nord,buy,2027-Q4,base,22090
    D1,Ost,buy,2027-10-05,base,240
    D2,West,buy,2027-10-05,base,168
    D3,West,buy,2027-10-05,base,72
    """
  late = flat_rows("2027-10-05", 1, 24, 10)
  schedule = ["Nord", "Ost", "West"].map(name => late.replace("Nordkraft", name)).join("\n")
  with_trades(trades, () => {
    expect run_against("explain --period 2027-10-05", schedule) == differences("""
      Nord: the schedule differs in 1 hour
        No explanation fits all of these hours.
      Ost: the schedule differs in 1 hour
        Explained by 1 mistake: they have trade D1 one hour late.
      West: the schedule differs in 1 hour
        Explained by 2 mistakes: they have trade D2 one hour late; they have trade D3 one hour late.
      """)
  })
}

test "explain prints three lines at most, in the order of the trades' rows" with scenarios {
  three = """
    Z9,Nordkraft,sell,2027-10-05 09:00,base,1000
    B1,Nordkraft,buy,2027-10-05 09:00,base,500
    A1,Nordkraft,buy,2027-10-05 09:00,base,1000
    """
  lines = """
    Nordkraft: the schedule differs in 1 hour
      Explained by 1 mistake: they have trade Z9 twice.
      Or by 1 mistake: they have trade B1 on the wrong side.
      Or by 1 mistake: they have left out trade A1.
    """
  (trades, kwh, expected) = each(
    (three, -500, lines),
    ("{three}\nA2,Nordkraft,buy,2027-10-05 09:00,base,1000", 500, "{lines}\n  Others fit too."),
  )

  with_trades(trades, () => {
    expect run_against("explain", "Nordkraft,2027-10-05 09:00,{kwh}") == differences(expected)
  })
}

test "explain orders lines by their first mistake, and then their second" with scenarios {
  trades = """
    S1,Stadtwerke,buy,2027-10-05 09:00,base,1000
    S2,Stadtwerke,buy,2027-10-05 11:00,base,70
    S3,Stadtwerke,buy,2027-10-05 09:00,base,1000
    S4,Stadtwerke,buy,2027-10-05 11:00,base,5000
    """
  with_trades(trades, () => {
    schedule = "Stadtwerke,2027-10-05 09:00,1000\nStadtwerke,2027-10-05 11:00,5000"
    expect run_against("explain", schedule) == differences("""
      Stadtwerke: the schedule differs in 2 hours
        Explained by 2 mistakes: they have left out trade S1; they have left out trade S2.
        Or by 2 mistakes: they have left out trade S2; they have left out trade S3.
      """)
  })
}

test "explain goes on day by day, and groups days with the same lines" with scenarios {
  trades = """
    M1,Nordkraft,buy,2027-10,base,7450000
    H1,Nordkraft,sell,2027-10-15 09:00,base,700
    H2,Nordkraft,sell,2027-11-01 00:00,base,900
    """
  schedule = """
    Nordkraft,2027-10-15 09:00,700
    Nordkraft,2027-10-20 12:00,333
    Nordkraft,2027-10-21 12:00,333
    {flat_rows("2027-10-25", 0, 24, 10000)}
    """
  with_trades(trades, () => {
    expect run_against("explain --period 2027-10", schedule) == differences("""
      Nordkraft: the schedule differs in 721 hours
        No explanation fits all of these hours.
        2027-10-01 to 2027-10-14: differs in 336 hours
          Explained by 1 mistake: they have left out trade M1.
        2027-10-15: differs in 24 hours
          Explained by 2 mistakes: they have left out trade M1; they have trade H1 on the wrong side.
        2027-10-16 to 2027-10-19: differs in 96 hours
          Explained by 1 mistake: they have left out trade M1.
        2027-10-20 to 2027-10-21: differs in 48 hours
          No explanation fits all of these hours.
        2027-10-22 to 2027-10-24: differs in 72 hours
          Explained by 1 mistake: they have left out trade M1.
        2027-10-26 to 2027-10-31: differs in 145 hours
          Explained by 1 mistake: they have left out trade M1.
      """)
  })
}

test "explain finds four mistakes only day by day, judging each by its own hours" with scenarios {
  trades = """
    D1,Nordkraft,buy,2027-03-28,base,2300
    H1,Nordkraft,sell,2027-03-29 23:00,base,700
    P1,Nordkraft,buy,2027-04-01,peak,60000
    H2,Nordkraft,buy,2027-04-03 06:00,base,45
    """
  with_trades(trades, () => {
    schedule = "Nordkraft,2027-03-30 00:00,-700\nNordkraft,2027-04-03 06:00,90"
    expect run_against("explain", schedule) == differences("""
      Nordkraft: the schedule differs in 38 hours
        No explanation fits all of these hours.
        2027-03-28: differs in 23 hours
          Explained by 1 mistake: they have left out trade D1.
        2027-03-29: differs in 1 hour
          Explained by 1 mistake: they have left out trade H1.
          Or by 1 mistake: they have trade H1 one hour late.
        2027-03-30: differs in 1 hour
          Explained by 1 mistake: they have trade H1 one hour late.
        2027-04-01: differs in 12 hours
          Explained by 1 mistake: they have left out trade P1.
        2027-04-03: differs in 1 hour
          Explained by 1 mistake: they have trade H2 twice.
      """)
  })
}

test "explain can list the first and the last day that the clock table covers" with scenarios {
  with_trades("", () => {
    expect run_against("explain", "Nord,2026-10-26 00:00,1\nNord,2028-03-25 23:00,1")
      == differences("""
        Nord: the schedule differs in 2 hours
          No explanation fits all of these hours.
          2026-10-26: differs in 1 hour
            No explanation fits all of these hours.
          2028-03-25: differs in 1 hour
            No explanation fits all of these hours.
        """)
  })
}

test "explain lists no days for an hour, a block or a day, even the long one" with scenarios {
  (period, days) = each(
    ("'2027-10-31 02:00B'", ""),
    ("'2027-10-31 00:00-24:00'", ""),
    ("2027-10-31", ""),
    ("2027-10", "\n  2027-10-31: differs in 1 hour\n    No explanation fits all of these hours."),
  )

  with_trades("", () => {
    expect run_against("explain --period {period}", "Nord,2027-10-31 02:00B,1") == differences(
      "Nord: the schedule differs in 1 hour\n  No explanation fits all of these hours.{days}"
    )
  })
}

test "--period takes a block, and explain then lists no days" with scenarios {
  trades = """
    B1,Nordkraft,buy,2027-10-05 16:00-18:00,base,2000
    B2,Nordkraft,sell,2027-10-05 18:00-22:00,base,1200
    B3,Stadtwerke,buy,2027-10-05 17:00-19:00,base,800
    """
  schedule = """
    {flat_rows("2027-10-05", 16, 18, 2000)}
    {flat_rows("2027-10-05", 18, 20, 300)}
    Stadtwerke,2027-10-05 17:00,400
    Stadtwerke,2027-10-05 18:00,417
    Stadtwerke,2027-10-05 20:00,9
    """
  with_trades(trades, () => {
    expect run_against("explain --period '2027-10-05 16:00-20:00'", schedule) == differences("""
      Nordkraft: the schedule differs in 4 hours
        Explained by 2 mistakes: they have trade B1 twice; they have trade B2 on the wrong side.
      Stadtwerke: the schedule differs in 1 hour
        No explanation fits all of these hours.
      """)
  })
}
