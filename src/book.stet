// Reads the file of trades.
import csv
import ./calendar { Period }
import ./clock_table { ClockTable, Hour }
import ./peak { PeakHours }
import ./rows { Refusal }
import ./trade { Hours, Side, Total, Trade, max_kwh }

type Load = base | peak | offpeak

data Row { id: Text, counterparty: Text, side: Side, period: Text, load: Load, kwh: Text }
Row is csv.Csv

spec fn is_delivered(
  hour: Int,
  period: Period,
  load: Load,
  clock: ClockTable,
  peak_hours: PeakHours?,
) -> Bool {
  clock.is_hour_of(period, hour) and match load {
    :base => true
    :peak => peak_hours is some(defined) and defined.is_peak(clock.shows(hour))
    :offpeak => peak_hours is some(defined) and not defined.is_peak(clock.shows(hour))
  }
}

// Base load has all of a period's hours. Peak and offpeak together have each of them once.
pub proof fn peak_and_offpeak_split_base(
  hour: Hour,
  period: Period,
  clock: ClockTable,
  peak_hours: PeakHours,
) {
  spec in_base = is_delivered(hour, period, :base, clock, peak_hours)
  spec in_peak = is_delivered(hour, period, :peak, clock, peak_hours)
  spec in_offpeak = is_delivered(hour, period, :offpeak, clock, peak_hours)
  claim in_base == clock.is_hour_of(period, hour)
  claim in_base == (in_peak or in_offpeak) and not (in_peak and in_offpeak)
}

fn delivery_hours(period: Str, load: Load, clock: ClockTable, peak_hours: PeakHours?) -> Hours {
  claim any calendar.read_period(asked) returned answer {
    asked == period
      and if answer is some(named) and clock.knows(named) {
        every hour: Hour {
          (succeeds and result.has(hour)) == is_delivered(hour, named, load, clock, peak_hours)
        }
      } else {
        fails
      }
  }

  span = clock.read_period(period)
  var hours = List<Hour>()
  for hour in span.start..span.end { hours.push(hour) }
  if load is not :base {
    some(defined) = peak_hours
      else fail Refusal { message: "{load.name} load needs the peak hours, from --peak" }
    hours.retain(hour => defined.has(clock.wall(hour)) == (load is :peak))
  }

  if hours.is_empty() {
    fail Refusal { message: "{period} has no {load.name} hours" }
  }

  hours
}

fn read_total(text: Str) -> Total? { Total.of(try text.to_int()) }

pub fn read(text: Str, clock: ClockTable, peak_hours: PeakHours?) -> List<Trade> {
  var trades = List<Trade>(), ids = Set<Text>(), volume = 0
  var products = Map<(Text, Load), Frozen<Hours>>()
  rows.for_each<Row>(text, row => {
    id = rows.name("id", row.id)
    if ids.has(id) {
      fail Refusal { message: "there's already a trade with the id {id}" }
    }

    ids.add(id)

    counterparty = rows.name("counterparty", row.counterparty)
    total = read_total(row.kwh)
      else fail Refusal { message: "\"{row.kwh}\" isn't a whole number of kWh from 1 to 10^18" }

    // This keeps any net of the trades from overflowing.
    volume += total
    if volume > max_kwh {
      fail Refusal { message: "the trades add up to more than 10^18 kWh" }
    }

    hours = products.get_or_insert_by(
      (row.period, row.load),
      () => Frozen.of(delivery_hours(row.period, row.load, clock, peak_hours)),
    )
    trades.push(Trade { id, counterparty, side: row.side, total, hours })
  })

  trades
}
