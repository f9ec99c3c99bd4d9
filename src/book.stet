// Reads the file of trades.
import csv
import unicode
import ./calendar { BlockEnd, LocalHour, Period }
import ./clock_table { ClockTable, Hour }
import ./hour_names
import ./peak { PeakHours }
import ./periods
import ./refusals { Refusal }
import ./rows
import ./trade { Hours, Side, Total, Trade, max_kwh }

type Load = base | peak | offpeak

data Row { id: Text, counterparty: Text, side: Side, period: Text, load: Load, kwh: Text }
Row is csv.Csv

spec fn is_delivered(
  hour: Int,
  period: Period,
  load: Load,
  clock: ClockTable,
  peak_hours: PeakHours?,
) -> Bool {
  periods.is_hour_of(period, hour, clock) and match load {
    :base => true
    :peak => peak_hours is some(defined) and defined.is_peak(clock.shows(hour))
    :offpeak => peak_hours is some(defined) and not defined.is_peak(clock.shows(hour))
  }
}

// Base load has all of a period's hours. Peak and offpeak together have each of them once.
pub proof fn peak_and_offpeak_split_base(
  hour: Hour,
  period: Period,
  clock: ClockTable,
  peak_hours: PeakHours,
) {
  spec in_base = is_delivered(hour, period, :base, clock, peak_hours)
  spec in_peak = is_delivered(hour, period, :peak, clock, peak_hours)
  spec in_offpeak = is_delivered(hour, period, :offpeak, clock, peak_hours)
  claim in_base == periods.is_hour_of(period, hour, clock)
  claim in_base == (in_peak or in_offpeak) and not (in_peak and in_offpeak)
}

// Whatever its load, a block trade delivers nothing before its start, or from its end on.
pub proof fn block_keeps_to_its_hours(
  trade: Trade,
  start: LocalHour,
  end: BlockEnd,
  load: Load,
  clock: ClockTable,
  peak_hours: PeakHours?,
  edge: Hour,
  hour: Hour,
) {
  require every each in trade.hours {
    is_delivered(each, :block(start, end), load, clock, peak_hours)
  }

  claim if hour_names.is_named(edge, start, clock) and hour < edge { trade.delivers(hour) == 0 }
  claim if end is :before(local) and hour_names.is_named(edge, local, clock) and hour >= edge {
    trade.delivers(hour) == 0
  }

  claim if end is :end_of_day and clock.shows(hour) >= 24 * (start.wall.day() + 1) {
    trade.delivers(hour) == 0
  }

  if hour_names.is_named(edge, start, clock) { periods.reached_from(clock, start, edge) }
  if end is :before(local) and hour_names.is_named(edge, local, clock) {
    periods.reached_from(clock, local, edge)
  }
}

fn delivery_hours(period: Str, load: Load, clock: ClockTable, peak_hours: PeakHours?) -> Hours {
  claim any calendar.read_period(asked) returned answer {
    asked == period
      and if answer is some(named) and periods.knows(named, clock) {
        every hour: Hour {
          (succeeds and result.has(hour)) == is_delivered(hour, named, load, clock, peak_hours)
        }
      } else {
        fails
      }
  }

  span = periods.read(period, clock)
  var hours = List<Hour>()
  for hour in span.start..span.end { hours.push(hour) }
  if load is not :base {
    some(defined) = peak_hours
      else fail Refusal { message: "{load.name} load needs the peak hours, from --peak" }
    hours.retain(hour => defined.has(clock.wall(hour)) == (load is :peak))
  }

  if hours.is_empty() {
    fail Refusal { message: "{period} has no {load.name} hours" }
  }

  hours
}

fn read_total(text: Str) -> Total? { Total.of(try text.to_int()) }

// What has been read so far. Each product's hours are worked out once, for its first trade.
data Book {
  trades: List<Trade> = [],
  ids: Set<Text> = Set(),
  volume: Int = 0,
  products: Map<(Text, Load), Frozen<Hours>> = Map(),
}

spec fn is_trade_of(trade: Trade, row: Row, book: Book) -> Bool {
  trade.id == unicode.nfc_spec(row.id)
    and trade.counterparty == unicode.nfc_spec(row.counterparty)
    and trade.side == row.side
    and row.kwh.to_int() == Int(trade.total)
    and book.products.get((row.period, row.load)) == trade.hours
}

fn Book.add(edit self, row: Row, clock: ClockTable, peak_hours: PeakHours?) {
  spec count = old @trades.size
  claim if succeeds {
    @trades.size == count + 1
      and @trades[..count] == old @trades
      and is_trade_of(@trades[count], row, self)
  }

  // A product only ever has the hours that were worked out for its own period and load.
  claim every product, hours in @products {
    (old @products).get(product) == hours or any delivery_hours(period, load, _, _) returned found {
      product == (period, load) and hours[..] == found[..]
    }
  }

  id = rows.name("id", row.id)
  if @ids.has(id) {
    fail Refusal { message: "there's already a trade with the id {id}" }
  }

  @ids.add(id)

  counterparty = rows.name("counterparty", row.counterparty)
  total = read_total(row.kwh)
    else fail Refusal { message: "\"{row.kwh}\" isn't a whole number of kWh from 1 to 10^18" }

  // This keeps any net of the trades from overflowing.
  @volume += total
  if @volume > max_kwh {
    fail Refusal { message: "the trades add up to more than 10^18 kWh" }
  }

  hours = @products.get_or_insert_by(
    (row.period, row.load),
    () => Frozen.of(delivery_hours(row.period, row.load, clock, peak_hours)),
  )
  @trades.push(Trade { id, counterparty, side: row.side, total, hours })
}

pub fn read(text: Str, clock: ClockTable, peak_hours: PeakHours?) -> List<Trade> {
  var book = Book {}
  rows.for_each<Row>(text, row => book.add(row, clock, peak_hours))
  book.trades
}
