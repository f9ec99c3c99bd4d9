days,from,to
Mon-Fri,08:00,20:00
