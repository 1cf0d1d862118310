entity,time,orders,spend
ann,2026-03-08T00:00:00Z,4,180.00
bob,2026-03-08T00:00:00Z,0,0.00
cy,2026-03-08T00:00:00Z,2,42.00
