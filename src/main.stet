// The command line. Only this module reads files and prints.
import cli
import io
import system
import ./book
import ./check_search
import ./clock_table { ClockTable, Span }
import ./diagnoses
import ./findings { Finding }
import ./listings
import ./peak
import ./periods
import ./refusals { Refusal }
import ./report
import ./schedules { Schedules }
import ./trade { Trade }

// Expands electricity trades into delivery hours, and finds where a schedule disagrees.
data Options {
  clock: cli.File,  // the table of clock changes
  peak: cli.File?,  // the peak hours, for peak and offpeak trades
  command: Command,
}

type Command =
  | hours(trades: cli.File)  // list each trade's delivery hours
  | net(trades: cli.File)  // list the net with each counterparty, by the hour
  | position(trades: cli.File)  // list the net of all trades, by the hour
  | check(trades: cli.File, schedules: Files, Scope)  // compare the net with the schedules
  | explain(trades: cli.File, schedules: Files, Scope)  // name the mistakes in the schedules

data Scope {
  period: Text?,  // compare only this quarter, month, day, block or hour
}

Scope is cli.Cli { period as "--period PERIOD" }

type Files = List<cli.File> where it.size > 0, "needs at least one file"

Options is cli.Cli { command as "COMMAND" }

const differs: u8 = 1
const refused: u8 = 2

// Passes a file's text to `parse`, and adds the file's name to any complaint.
fn read_file<T: Owned>(file: cli.File, parse: fn(Str) -> T fails Refusal) -> T {
  text = io.read_text(file.path()) catch e { fail Refusal { message: "{e.unquoted()}" } }
  parse(text) catch refusal { fail Refusal { message: "{file.text()}: {refusal.message}" } }
}

fn compared_period(scope: Scope, clock: ClockTable) -> Span {
  some(period) = scope.period else return clock_table.all_time
  periods.read(period, clock) catch refusal {
    fail Refusal { message: "--period: {refusal.message}" }
  }
}

// Reads the schedules, and compares them with the trades.
fn compare(
  take trades: List<Trade>,
  files: [cli.File],
  period: Span,
  clock: ClockTable,
) -> List<Finding> {
  claim if succeeds {
    any findings.compare_all(compared, _, hours) returned all {
      compared == old trades and hours == period and identical(result, all)
    }
  }

  // There's never an all-clear, or any other report, if there was nothing to compare.
  claim before findings.compare_all(compared, schedules, hours) {
    findings.has_something(hours, compared, schedules)
  }

  // No file of schedules is passed over.
  claim if succeeds {
    every file in files { read_file(file, _) returned _ }
  }

  var received = Schedules.new()
  for file in files { read_file(file, text => received.read(text, clock)) }
  findings.refuse_if_empty(period, trades, received.by_counterparty)
  findings.compare_all(trades, received.by_counterparty, period)
}

fn print_check(found: [Finding], clock: ClockTable) {
  claim before report.for_check(finding, given, _) {
    check_search.are_right(given, finding.trades, finding.comparison, clock)
  }

  io.with_stdout(
    add => for finding in found {
      explanations = check_search.find(finding.trades, finding.comparison, clock)
      add(report.for_check(finding, explanations, clock))
    }
  )
}

fn print_explain(found: [Finding], clock: ClockTable) {
  io.with_stdout(
    add => for finding in found {
      add(report.for_explain(finding, diagnoses.diagnose(finding, clock), clock))
    }
  )
}

fn exit_code(found: [Finding]) -> u8 {
  if found.all(finding => finding.comparison.agrees()) { 0 } else { differs }
}

// All input is read before anything is printed, so a refusal never leaves half an answer.
fn run(options: Options) -> u8 {
  // The exit code is 0 if every finding agrees, and otherwise 1.
  claim if succeeds and options.command is :check(_, files, _) | :explain(_, files, _) {
    any compare(_, compared, _, _) returned all {
      compared == files
        and result
          == if every finding in all { finding.comparison.runs.is_empty() } { 0 } else { 1 }
    }
  }

  clock = read_file(options.clock, text => clock_table.read(text))
  peak_hours = options.peak.map(file => read_file(file, text => peak.read(text)))
  trades_file = match options.command {
    :hours(file) | :net(file) | :position(file) | :check(file, _, _) | :explain(file, _, _) => file
  }

  trades = read_file(trades_file, text => book.read(text, clock, peak_hours))
  match options.command {
    :hours(_) => io.with_stdout(add => listings.write_hours(trades, clock, add))
    :net(_) => io.with_stdout(add => listings.write_net(trades, clock, add))
    :position(_) => io.with_stdout(add => listings.write_position(trades, clock, add))
    :check(_, files, scope) => {
      found = compare(trades, files, compared_period(scope, clock), clock)
      print_check(found, clock)
      return exit_code(found)
    }
    :explain(_, files, scope) => {
      found = compare(trades, files, compared_period(scope, clock), clock)
      print_explain(found, clock)
      return exit_code(found)
    }
  }

  0
}

fn main() -> u8 {
  // Only a run that finishes can exit with 0 or 1, and it chooses which.
  claim every run(_) returned code { result == code }
  claim if result <= 1 { run returned _ }

  options = cli.read<Options>("powerhours", reject_repeats: true) catch e { return cli.report(e) }
  run(options) catch e {
    match e {
      Refusal(refusal) => io.report(refused, "powerhours: {system.unquoted_line(refusal.message)}")
      io.Error(error) => io.report(101, "powerhours: the output is incomplete: {error}")
    }
  }
}
