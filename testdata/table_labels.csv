entity,time
ann,2026-03-10T00:00:00Z
bob,2026-03-10T00:00:00Z
