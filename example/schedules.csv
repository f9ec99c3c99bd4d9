counterparty,hour,kwh
Nordkraft,2027-10-31 00:00,10000
Nordkraft,2027-10-31 01:00,10000
Nordkraft,2027-10-31 02:00A,8500
Nordkraft,2027-10-31 02:00B,10000
Nordkraft,2027-10-31 03:00,10000
Nordkraft,2027-10-31 04:00,10000
Nordkraft,2027-10-31 05:00,10000
Nordkraft,2027-10-31 06:00,10000
Nordkraft,2027-10-31 07:00,10000
Nordkraft,2027-10-31 08:00,10000
Nordkraft,2027-10-31 09:00,10000
Nordkraft,2027-10-31 10:00,10000
Nordkraft,2027-10-31 11:00,10000
Nordkraft,2027-10-31 12:00,10000
Nordkraft,2027-10-31 13:00,10000
Nordkraft,2027-10-31 14:00,10000
Nordkraft,2027-10-31 15:00,10000
Nordkraft,2027-10-31 16:00,10000
Nordkraft,2027-10-31 17:00,10000
Nordkraft,2027-10-31 18:00,10000
Nordkraft,2027-10-31 19:00,10000
Nordkraft,2027-10-31 20:00,10000
Nordkraft,2027-10-31 21:00,10000
Nordkraft,2027-10-31 22:00,10000
Nordkraft,2027-10-31 23:00,10000
Stadtwerke,2027-10-31 00:00,-4000
Stadtwerke,2027-10-31 01:00,-4000
Stadtwerke,2027-10-31 02:00A,-4000
Stadtwerke,2027-10-31 02:00B,-4000
Stadtwerke,2027-10-31 03:00,-4000
Stadtwerke,2027-10-31 04:00,-4000
Stadtwerke,2027-10-31 05:00,-4000
Stadtwerke,2027-10-31 06:00,-4000
Stadtwerke,2027-10-31 07:00,-4000
Stadtwerke,2027-10-31 08:00,-4000
Stadtwerke,2027-10-31 09:00,-4000
Stadtwerke,2027-10-31 10:00,-4000
Stadtwerke,2027-10-31 11:00,-4000
Stadtwerke,2027-10-31 12:00,-4000
Stadtwerke,2027-10-31 13:00,-4000
Stadtwerke,2027-10-31 14:00,-4000
Stadtwerke,2027-10-31 15:00,-4000
Stadtwerke,2027-10-31 16:00,-4000
Stadtwerke,2027-10-31 17:00,-4000
Stadtwerke,2027-10-31 18:00,-4000
Stadtwerke,2027-10-31 19:00,-4000
Stadtwerke,2027-10-31 20:00,-4000
Stadtwerke,2027-10-31 21:00,-4000
Stadtwerke,2027-10-31 22:00,-4000
Stadtwerke,2027-10-31 23:00,-4000
