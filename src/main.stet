// The command line. Only this module reads files and prints.
import cli
import io
import system
import ./book
import ./clock_table
import ./listings
import ./peak
import ./rows { Refusal }

// Expands electricity trades into delivery hours, and finds where a schedule disagrees.
data Options {
  clock: cli.File,  // the table of clock changes
  peak: cli.File?,  // the peak hours, for peak and offpeak trades
  command: Command,
}

type Command =
  | hours(trades: cli.File)     // list each trade's delivery hours
  | net(trades: cli.File)       // list the net with each counterparty, by the hour
  | position(trades: cli.File)  // list the net of all trades, by the hour

Options is cli.Cli { command as "COMMAND" }

const refused: u8 = 2

// Passes a file's text to `parse`, and adds the file's name to any complaint.
fn read_file<T: Owned>(file: cli.File, parse: fn(Str) -> T fails Refusal) -> T {
  text = io.read_text(file.path()) catch e { fail Refusal { message: "{e.unquoted()}" } }
  parse(text) catch refusal { fail Refusal { message: "{file.text()}: {refusal.message}" } }
}

// All input is read before anything is printed, so a refusal never leaves half an answer.
fn run(options: Options) -> u8 {
  clock = read_file(options.clock, text => clock_table.read(text))
  peak_hours = options.peak.map(file => read_file(file, text => peak.read(text)))
  :hours(trades_file) | :net(trades_file) | :position(trades_file) = options.command
  trades = read_file(trades_file, text => book.read(text, clock, peak_hours))
  io.with_stdout(add => match options.command {
    :hours(_) => listings.write_hours(trades, clock, add)
    :net(_) => listings.write_net(trades, clock, add)
    :position(_) => listings.write_position(trades, clock, add)
  })

  0
}

fn main() -> u8 {
  options = cli.read<Options>("powerhours") catch e { return cli.report(e) }
  run(options) catch e {
    match e {
      Refusal(refusal) => io.report(refused, "powerhours: {system.unquoted_line(refusal.message)}")
      io.Error(error) => io.report(101, "powerhours: the output is incomplete: {error}")
    }
  }
}
