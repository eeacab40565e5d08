lake,first_day,last_day
Mirror Lake,2026-05-01,2026-06-30
Otter Pond,2026-05-16,2026-06-30
