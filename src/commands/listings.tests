// `hours`, `net` and `position`.
import server/scenarios { CommandResult }
import /src/main { hourly_trades, powerhours, with_trades }

test "hours lists the long day, and gives the remainder to its first hours" with scenarios {
  with_trades("D1,\"Nord, AG\",sell,2027-10-31,base,253", () => {
    lines = powerhours("hours trades").stdout.lines().map(line => "{line}")
    expect lines.size == 1 + 25
    expect lines[..6].join("\n") == """
      id,counterparty,hour,kwh
      D1,"Nord, AG",2027-10-31 00:00,-11
      D1,"Nord, AG",2027-10-31 01:00,-11
      D1,"Nord, AG",2027-10-31 02:00A,-11
      D1,"Nord, AG",2027-10-31 02:00B,-10
      D1,"Nord, AG",2027-10-31 03:00,-10
      """
  })
}

test "a block's earliest hours get the odd kilowatt-hours" with scenarios {
  trades = """
    B1,Nordkraft,buy,2027-10-05 08:00-12:00,base,4002
    B2,Nordkraft,sell,2027-12-31 22:00-24:00,base,501
    B3,Stadtwerke,buy,2027-10-06 00:00-01:00,base,7
    """
  with_trades(trades, () => {
    expect powerhours("hours trades") == CommandResult {
      stdout: """
        id,counterparty,hour,kwh
        B1,Nordkraft,2027-10-05 08:00,1001
        B1,Nordkraft,2027-10-05 09:00,1001
        B1,Nordkraft,2027-10-05 10:00,1000
        B1,Nordkraft,2027-10-05 11:00,1000
        B2,Nordkraft,2027-12-31 22:00,-251
        B2,Nordkraft,2027-12-31 23:00,-250
        B3,Stadtwerke,2027-10-06 00:00,7

        """,
    }
  })
}

test "peak and offpeak pick from a block's hours" with scenarios {
  trades = """
    P1,Nordkraft,buy,2027-10-05 06:00-10:00,peak,600
    O1,Nordkraft,sell,2027-10-05 07:00-21:00,offpeak,101
    H1,Nordkraft,sell,2027-10-05 09:00,base,100
    """
  with_trades(trades, () => {
    expect powerhours("net trades") == CommandResult {
      stdout: """
        counterparty,hour,kwh
        Nordkraft,2027-10-05 07:00,-51
        Nordkraft,2027-10-05 08:00,300
        Nordkraft,2027-10-05 09:00,200
        Nordkraft,2027-10-05 20:00,-50

        """,
    }
  })
}

test "net keeps counterparties apart, and position adds them up" with scenarios {
  with_trades(hourly_trades, () => {
    expect powerhours("net trades").stdout == """
      counterparty,hour,kwh
      Nord,2027-10-31 02:00A,7
      Nord,2027-10-31 02:00B,45
      Süd,2027-10-31 02:00A,-7
      Süd,2027-10-31 02:00B,-20

      """
    expect powerhours("position trades")
      == CommandResult { stdout: "hour,kwh\n2027-10-31 02:00A,0\n2027-10-31 02:00B,25\n" }
  })
}

test "net lists counterparties by their first trade, and position by the hour" with scenarios {
  trades = """
    S1,Stadtwerke,sell,2027-10-31 01:00-04:00,base,402
    N1,"Nord, AG",buy,2027-10-31 02:00B,base,100
    N2,"Nord, AG",buy,2027-03-28 01:00-04:00,base,15
    S2,Stadtwerke,buy,2027-10-31 03:00,base,100
    """
  with_trades(trades, () => {
    expect powerhours("net trades") == CommandResult {
      stdout: """
        counterparty,hour,kwh
        Stadtwerke,2027-10-31 01:00,-101
        Stadtwerke,2027-10-31 02:00A,-101
        Stadtwerke,2027-10-31 02:00B,-100
        Stadtwerke,2027-10-31 03:00,0
        "Nord, AG",2027-03-28 01:00,8
        "Nord, AG",2027-03-28 03:00,7
        "Nord, AG",2027-10-31 02:00B,100

        """,
    }

    expect powerhours("position trades") == CommandResult {
      stdout: """
        hour,kwh
        2027-03-28 01:00,8
        2027-03-28 03:00,7
        2027-10-31 01:00,-101
        2027-10-31 02:00A,-101
        2027-10-31 02:00B,0
        2027-10-31 03:00,0

        """,
    }
  })
}
