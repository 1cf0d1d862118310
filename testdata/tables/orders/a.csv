entity,time,n
ann,2026-03-01T00:00:00Z,3
ann,2026-03-08T00:00:00Z,4
bob,2026-03-01T00:00:00Z,1
