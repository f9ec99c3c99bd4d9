id,counterparty,side,period,load,kwh
Q1,Nordkraft,buy,2027-Q4,base,22090000
H1,Nordkraft,sell,2027-10-31 02:00B,base,1500
M1,Stadtwerke,sell,2027-10,base,2980000
M2,Stadtwerke,sell,2027-10,peak,504000
D1,Stadtwerke,sell,2027-10-31,base,12510
