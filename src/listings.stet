// Writes hourly quantities as CSV.
import csv
import io
import ./clock_table { ClockTable }
import ./hour_names
import ./profile
import ./trade { Trade }

pub fn write_hours(trades: [Trade], clock: ClockTable, add: fn([u8]) fails io.Error) {
  add("id,counterparty,hour,kwh\n")
  var writer = csv.Writer.for_programs(',', line_ending: :lf)
  for trade in trades {
    for delivery in trade.deliveries() {
      hour = hour_names.write(delivery.hour, clock)
      writer.write_row([trade.id, trade.counterparty, hour, "{delivery.kwh}"])
    }

    add(writer.take_text())
  }
}

// This has the columns of a schedule, so it shows what each counterparty should send.
pub fn write_net(trades: [Trade], clock: ClockTable, add: fn([u8]) fails io.Error) {
  add("counterparty,hour,kwh\n")
  var writer = csv.Writer.for_programs(',', line_ending: :lf)
  for counterparty, shared_trades in trades.group_by(trade => trade.counterparty) {
    net = profile.net(shared_trades)
    for hour in net.kwh.keys().sorted() {
      writer.write_row([counterparty, hour_names.write(hour, clock), "{net.at(hour)}"])
    }

    add(writer.take_text())
  }
}

pub fn write_position(trades: [Trade], clock: ClockTable, add: fn([u8]) fails io.Error) {
  add("hour,kwh\n")
  net = profile.net(trades)
  for hour in net.kwh.keys().sorted() { add("{hour_names.write(hour, clock)},{net.at(hour)}\n") }
}
