import ./mistakes { against_one_trade, one_trade }
import ./periods
import ./profile
import ./samples { germany, trades }

test "no trade is blamed for two mistakes" {
  // These would be the trade twice and twice again, twice and late, and early and late and twice.
  comparison = against_one_trade(each([0, 15, 0], [0, 5, 5], [5, 0, 5]))
  ours = trades(one_trade)
  search = Search(ours, comparison)
  expect search.singles(9) == [] and search.pairs(9) == [] and search.triples(9) == []
}

test "a trade is only blamed from outside the period if it's an hour away" {
  ours = trades("""
    Far,A,buy,2027-05-31 22:00,base,5
    Before,A,buy,2027-05-31 23:00,base,5
    After,A,buy,2027-06-02 00:00,base,7
    """)
  theirs = trades("1,A,buy,2027-06-01 00:00,base,5\n2,A,buy,2027-06-01 23:00,base,7")
  day = periods.read("2027-06-01", germany())
  comparison = Comparison(profile.net(ours), profile.net(theirs), day)
  expect Search(ours, comparison).pairs(9)
    == [[Mistake { row: 1, slip: :shifted(:late) }, Mistake { row: 2, slip: :shifted(:early) }]]
}
