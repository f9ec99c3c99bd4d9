// These tests run the real main on a simulated machine, with the real C code.
import server/scenarios { CommandResult, run_command, write_file }
import ./samples { german_changes, trades_header, weekday_peak }

fn with_trades(trades: Str, scene: fn()) {
  scenarios.run(main, autostart: false, () => {
    write_file("clock", german_changes)
    write_file("peak", weekday_peak)
    write_file("trades", trades_header + trades)
    scene()
  })
}

fn powerhours(arguments: Str) -> CommandResult {
  run_command("{arguments} --clock clock --peak peak")
}

fn refusal(message: Str) -> CommandResult {
  CommandResult { exit_code: 2, stderr: "powerhours: {message}\n" }
}

test "hours lists the long day, and gives the remainder to its first hours" with scenarios {
  with_trades("D1,\"Nord, AG\",sell,2027-10-31,base,253", () => {
    lines = powerhours("hours trades").stdout.lines().map(line => "{line}")
    expect lines.size == 1 + 25
    expect lines[..6].join("\n") == """
      id,counterparty,hour,kwh
      D1,"Nord, AG",2027-10-31 00:00,-11
      D1,"Nord, AG",2027-10-31 01:00,-11
      D1,"Nord, AG",2027-10-31 02:00A,-11
      D1,"Nord, AG",2027-10-31 02:00B,-10
      D1,"Nord, AG",2027-10-31 03:00,-10
      """
  })
}

test "a refusal names its file and line, and prints no hours" with scenarios {
  with_trades("D1,Nord,buy,2027-10-31,base,250\nH1,Nord,buy,2027-10-31 02:00,base,5", () => {
    expect powerhours("hours trades") == refusal(
      "trades: line 3: 2027-10-31 02:00 comes twice, as the clocks go back: "
        + "add A for the first or B for the second"
    )
    expect powerhours("hours lost") == refusal("lost: no such file or folder")
    expect powerhours("hours peak") == refusal("peak: the first line has no column named id")
    expect run_command("hours trades").exit_code == 2
  })
}

const hourly_trades = """
  1,Nord,buy,2027-10-31 02:00B,base,50
  2,Süd,sell,2027-10-31 02:00B,base,20
  3,Nord,sell,2027-10-31 02:00B,base,5
  4,Nord,buy,2027-10-31 02:00A,base,7
  5,Süd,sell,2027-10-31 02:00A,base,7
  """

test "net keeps counterparties apart, and position adds them up" with scenarios {
  with_trades(hourly_trades, () => {
    expect powerhours("net trades").stdout == """
      counterparty,hour,kwh
      Nord,2027-10-31 02:00A,7
      Nord,2027-10-31 02:00B,45
      Süd,2027-10-31 02:00A,-7
      Süd,2027-10-31 02:00B,-20

      """
    expect powerhours("position trades")
      == CommandResult { stdout: "hour,kwh\n2027-10-31 02:00A,0\n2027-10-31 02:00B,25\n" }
  })
}
