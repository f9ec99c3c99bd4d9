import ./samples { germany, trades, trades_header }

fn hour_count(period: Str, load: Str) -> Int { trades("T,A,buy,{period},{load},1")[0].hours.size }

// The last quarter of 2027 has 66 weekdays, and March has 23, each with 12 peak hours.
test hour_count {
  "2027-Q4", "base"                   => 2209
  "2027-Q4", "peak"                   => 792
  "2027-Q4", "offpeak"                => 1417
  "2027-03", "offpeak"                => 467
  "2027-10-31", "offpeak"             => 25
  "2027-10-29 08:00", "peak"          => 1
  "2027-10-29 06:00-11:00", "peak"    => 3
  "2027-10-29 06:00-21:00", "offpeak" => 3
}

test "peak hours follow the local clock across a change" {
  hours = trades("T,A,buy,2027-03,peak,1")[0].hours
  expect hour_names.write(hours[0], germany()) == "2027-03-01 08:00"
  expect hour_names.write(hours[hours.size - 1], germany()) == "2027-03-31 19:00"
}

test "trades for one period keep their own loads" {
  found = trades("1,A,buy,2027-03-01,peak,1\n2,A,buy,2027-03-01,base,1\n3,B,sell,2027-03-01,peak,1")
  expect found.map(trade => trade.hours.size) == [12, 24, 12]
}

test "a trade that can't be delivered as written is refused" {
  (row, complaint) = each(
    ("T,A,buy,2027-10-31 02:00,base,1", "line 2: 2027-10-31 02:00 comes twice"),
    ("T,A,buy,2027-10-31,peak,1", "2027-10-31 has no peak hours"),
    ("T,A,buy,2027-10-29 08:00,offpeak,1", "has no offpeak hours"),
    ("T,A,buy,October,base,1", "isn't a period"),
    ("T,A,buy,2027-10,base,1.500", "isn't a whole number"),
    ("T,A,buy,2027-10,base,0", "isn't a whole number"),
    ("T,A,buy,2027-10,base,-5", "isn't a whole number"),
    ("T,A,buy,2027-10,base,99999999999999999999", "isn't a whole number"),
    ("T,A,buy,2027-10,base,{max_kwh}\nU,A,buy,2027-10,base,1", "line 3: the trades add up"),
    ("T,A,sell,2027-10,base,{max_kwh}\nU,A,sell,2027-10,base,1", "line 3: the trades add up"),
    ("T,A,buy,2027-10,base,1\nT,B,buy,2027-11,base,1", "line 3: there's already a trade"),
    ("T,A,lend,2027-10,base,1", "side"),
    ("T,A,buy,2027-10,night,1", "load"),
    (" ,A,buy,2027-10,base,1", "the id is blank"),
    ("T,\"A\nB\",buy,2027-10,base,1", "the counterparty has a control character"),
  )

  expect trades(row) fails Refusal { message } and message.contains(complaint)
}

test "only base load can do without peak hours" {
  expect read("{trades_header}T,A,buy,2027-10,base,1", germany(), none).size == 1
  expect read(
    "{trades_header}T,A,buy,2027-10,{each("peak", "offpeak")},1",
    germany(),
    none,
  ) fails Refusal { message } and message.contains("--peak")
}
