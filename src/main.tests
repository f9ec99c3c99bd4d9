// Helpers for the tests in commands/, which run the real main on a simulated machine, with the real
// C code.
import server/scenarios { CommandResult, run_command, write_file }
import ./samples { german_changes, schedule_header, trades_header, weekday_peak }

pub const hourly_trades = """
  1,Nord,buy,2027-10-31 02:00B,base,50
  2,Süd,sell,2027-10-31 02:00B,base,20
  3,Nord,sell,2027-10-31 02:00B,base,5
  4,Nord,buy,2027-10-31 02:00A,base,7
  5,Süd,sell,2027-10-31 02:00A,base,7
  """

pub fn with_trades(trades: Str, scene: fn()) {
  scenarios.run(main, autostart: false, () => {
    write_file("clock", german_changes)
    write_file("peak", weekday_peak)
    write_file("trades", trades_header + trades)
    scene()
  })
}

pub fn powerhours(arguments: Str) -> CommandResult {
  run_command("{arguments} --clock clock --peak peak")
}

pub fn write_schedule(rows: Str, file: Str = "schedule") {
  write_file(file, schedule_header + rows)
}

// Runs `check` or `explain`, with any options, against a schedule that has these rows.
pub fn run_against(command: Str, rows: Str) -> CommandResult {
  write_schedule(rows)
  powerhours("{command} trades schedule")
}

// A schedule's rows for the whole hours from `first` up to `end`, on a day.
pub fn flat_rows(day: Str, first: Int, end: Int, kwh: Int) -> Text {
  List.filled_by(end - first, i => "Nordkraft,{day} {(first + i).zero_pad(2)}:00,{kwh}").join("\n")
}

pub fn differences(report: Str) -> CommandResult {
  CommandResult { exit_code: 1, stdout: "{report}\n" }
}

pub fn refusal(message: Str) -> CommandResult {
  CommandResult { exit_code: 2, stderr: "powerhours: {message}\n" }
}
