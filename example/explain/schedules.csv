counterparty,hour,kwh
Nordkraft,2027-10-05 08:00,1000
Nordkraft,2027-10-05 09:00,1000
Nordkraft,2027-10-05 10:00,1000
Nordkraft,2027-10-05 11:00,1000
Nordkraft,2027-10-05 14:00,1500
Stadtwerke,2027-10-06 18:00,-600
Stadtwerke,2027-10-06 19:00,-580
