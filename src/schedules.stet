// Reads the counterparties' schedules, from one file or several.
import csv
import unicode
import ./clock_table { ClockTable, Hour }
import ./hour_names
import ./profile { Profile }
import ./refusals { Refusal }
import ./rows
import ./trade { max_kwh }

pub type Schedules { pub readonly by_counterparty: Map<Text, Profile>, volume: Int }

pub fn Schedules.new() -> Schedules { Schedules { by_counterparty: Map(), volume: 0 } }

data Row { counterparty: Text, hour: Text, kwh: Text }
Row is csv.Csv

type Quantity = Int where -max_kwh <= it <= max_kwh

fn read_quantity(text: Str) -> Quantity? { Quantity.of(try text.to_int()) }

spec fn Schedules.listed(self, counterparty: Str, hour: Hour) -> Int? {
  (try @by_counterparty.get(counterparty)).kwh.get(hour)
}

fn Schedules.add(edit self, row: Row, clock: ClockTable) {
  spec composed = unicode.nfc(row.counterparty)

  // A row fills one hour of its own counterparty's schedule, and never replaces another row.
  claim if succeeds {
    any hour_names.read(text, _) returned named {
      text == row.hour and (old self).listed(composed, named) is none and every name: Text {
        every hour: Hour {
          @listed(name, hour)
            == if name == composed and hour == named {
              row.kwh.to_int()
            } else {
              (old self).listed(name, hour)
            }
        }
      }
    }
  }

  counterparty = rows.name("counterparty", row.counterparty)
  hour = hour_names.read(row.hour, clock)
  kwh = read_quantity(row.kwh)
    else fail Refusal { message: "\"{row.kwh}\" isn't a whole number of kWh within ±10^18" }

  // This keeps a run's total from overflowing.
  @volume += kwh.abs()
  if @volume > max_kwh {
    fail Refusal { message: "the schedules add up to more than 10^18 kWh" }
  }

  edit schedule = @by_counterparty.get_or_insert(counterparty, Profile {})
  if schedule.kwh.has(hour) {
    fail Refusal { message: "{counterparty}'s schedule already has {row.hour}" }
  }

  schedule.kwh[hour] = kwh
}

pub fn Schedules.read(edit self, text: Str, clock: ClockTable) {
  rows.for_each<Row>(text, row => @add(row, clock))
}
