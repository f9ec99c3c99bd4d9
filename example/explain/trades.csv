id,counterparty,side,period,load,kwh
B1,Nordkraft,buy,2027-10-05 08:00-12:00,base,4000
H1,Nordkraft,sell,2027-10-05 09:00,base,300
H2,Nordkraft,buy,2027-10-05 14:00,base,750
B2,Stadtwerke,sell,2027-10-05 18:00-20:00,base,1000
B3,Stadtwerke,sell,2027-10-06 18:00-20:00,base,1200
