// The command line. Only this module reads files and prints.
import cli
import io
import system
import ./book
import ./clock_table { ClockTable, Span }
import ./findings { Finding }
import ./listings
import ./peak
import ./periods
import ./refusals { Refusal }
import ./report
import ./schedules { Schedules }
import ./trade { Trade }

// Expands electricity trades into delivery hours, and finds where a schedule disagrees.
data Options {
  clock: cli.File,  // the table of clock changes
  peak: cli.File?,  // the peak hours, for peak and offpeak trades
  command: Command,
}

type Command =
  | hours(trades: cli.File)  // list each trade's delivery hours
  | net(trades: cli.File)  // list the net with each counterparty, by the hour
  | position(trades: cli.File)  // list the net of all trades, by the hour
  | check(trades: cli.File, schedules: Files, Check)  // compare the net with the schedules
  | explain(trades: cli.File, schedules: Files, Check)  // name the mistakes in the schedules

data Check {
  period: Text?,  // compare only this quarter, month, day, block or hour
}

Check is cli.Cli { period as "--period PERIOD" }

type Files = List<cli.File> where it.size > 0, "needs at least one file"

Options is cli.Cli { command as "COMMAND" }

const differs: u8 = 1
const refused: u8 = 2

// Passes a file's text to `parse`, and adds the file's name to any complaint.
fn read_file<T: Owned>(file: cli.File, parse: fn(Str) -> T fails Refusal) -> T {
  text = io.read_text(file.path()) catch e { fail Refusal { message: "{e.unquoted()}" } }
  parse(text) catch refusal { fail Refusal { message: "{file.text()}: {refusal.message}" } }
}

fn compared_period(options: Check, clock: ClockTable) -> Span {
  some(period) = options.period else return clock_table.all_time
  periods.read(period, clock) catch refusal {
    fail Refusal { message: "--period: {refusal.message}" }
  }
}

// Does the work of `check` and `explain`, which differ only in how they describe a finding.
fn check(
  trades: [Trade],
  files: [cli.File],
  period: Span,
  clock: ClockTable,
  describe: fn(Finding) -> Text,
) -> u8 {
  // The exit code is 0 if every finding agrees, and otherwise 1.
  claim if succeeds {
    any findings.compare_all(compared, _, hours, _) returned all {
      compared == trades
        and hours == period
        and result
          == if every finding in all { finding.comparison.runs.is_empty() } { 0 } else { 1 }
    }
  }

  // There's never an all-clear, or any other report, if there was nothing to compare.
  claim before findings.compare_all(compared, schedules, hours, _) {
    findings.has_something(hours, compared, schedules)
  }

  // No file of schedules is passed over.
  claim if succeeds {
    every file in files { read_file(file, _) returned _ }
  }

  var received = Schedules.new()
  for file in files { read_file(file, text => received.read(text, clock)) }
  findings.refuse_if_empty(period, trades, received.by_counterparty)
  found = findings.compare_all(trades, received.by_counterparty, period, clock)
  io.with_stdout(add => for finding in found { add(describe(finding)) })
  if found.all(finding => finding.comparison.agrees()) { 0 } else { differs }
}

// All input is read before anything is printed, so a refusal never leaves half an answer.
fn run(options: Options) -> u8 {
  claim if succeeds and options.command is :check(_, files, _) | :explain(_, files, _) {
    any check(_, checked, _, _, _) returned code { checked == files and result == code }
  }

  clock = read_file(options.clock, text => clock_table.read(text))
  peak_hours = options.peak.map(file => read_file(file, text => peak.read(text)))
  trades_file = match options.command {
    :hours(file) | :net(file) | :position(file) | :check(file, _, _) | :explain(file, _, _) => file
  }

  trades = read_file(trades_file, text => book.read(text, clock, peak_hours))
  match options.command {
    :hours(_) => io.with_stdout(add => listings.write_hours(trades, clock, add))
    :net(_) => io.with_stdout(add => listings.write_net(trades, clock, add))
    :position(_) => io.with_stdout(add => listings.write_position(trades, clock, add))
    :check(_, files, limits) => {
      period = compared_period(limits, clock)
      return check(trades, files, period, clock, finding => report.describe(finding, clock))
    }
    :explain(_, files, limits) => {
      period = compared_period(limits, clock)
      return check(trades, files, period, clock, finding => report.explain(finding, clock))
    }
  }

  0
}

fn main() -> u8 {
  // Only a run that finishes can exit with 0 or 1, and it chooses which.
  claim every run(_) returned code { result == code }
  claim if result <= 1 { run returned _ }

  options = cli.read<Options>("powerhours", reject_repeats: true) catch e { return cli.report(e) }
  run(options) catch e {
    match e {
      Refusal(refusal) => io.report(refused, "powerhours: {system.unquoted_line(refusal.message)}")
      io.Error(error) => io.report(101, "powerhours: the output is incomplete: {error}")
    }
  }
}
