entity,time,orders,spend
ann,2026-03-01T00:00:00Z,3,120.50
bob,2026-03-01T00:00:00Z,1,15.00
