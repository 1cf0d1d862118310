entity,time,n
ann,2026-03-09T23:00:00Z,2
bob,2026-03-09T00:00:00Z,7
bob,2026-03-10T00:00:00Z,8
