entity,time,churned
bob,2026-03-07T23:59:59Z,yes
ann,2026-03-08T00:00:00Z,no
cy,2026-03-05T12:00:00Z,no
ann,2026-03-02T09:30:00+01:00,no
