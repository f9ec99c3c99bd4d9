fn spread(side: Side, total: Total) -> List<Int> {
  trade = Trade { id: "T", counterparty: "A", side, total, hours: Frozen.of([3, 4, 9]) }
  trade.deliveries().map(delivery => delivery.kwh)
}

test spread {
  :buy, 30  => [10, 10, 10]
  :buy, 32  => [11, 11, 10]
  :sell, 32 => [-11, -11, -10]
  :buy, 1   => [1, 0, 0]
}
