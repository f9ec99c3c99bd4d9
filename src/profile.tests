import ./hour_names
import ./samples { germany, trades }

test "a quarter that's bought is netted against a month, a day and an hour that are sold" {
  profile = net(trades("""
    Q,A,buy,2027-Q4,base,2209000
    M,A,sell,2027-10,base,149000
    D,A,sell,2027-10-31,base,750
    H,A,sell,2027-10-31 02:00B,base,4
    """))

  (hour, kwh) = each(
    ("2027-09-30 23:00", 0),
    ("2027-10-01 00:00", 800),
    ("2027-10-31 02:00A", 770),
    ("2027-10-31 02:00B", 766),
    ("2027-11-01 00:00", 1000),
    ("2028-01-01 00:00", 0),
  )

  expect profile.at(hour_names.read(hour, germany())) == kwh
  expect profile.kwh.values().sum() == 2209000 - 149000 - 750 - 4
}
