// Writes hourly quantities as CSV.
import csv
import io
import ./clock_table { ClockTable }
import ./trade { Trade }

pub fn write_hours(trades: [Trade], clock: ClockTable, add: fn([u8]) fails io.Error) {
  add("id,counterparty,hour,kwh\n")
  var writer = csv.Writer.for_programs(',', line_ending: :lf)
  for trade in trades {
    for delivery in trade.deliveries() {
      hour = clock.local(delivery.hour).text()
      writer.write_row([trade.id, trade.counterparty, hour, "{delivery.kwh}"])
    }

    add(writer.take_text())
  }
}
