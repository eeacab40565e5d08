Mirror Lake: 2026-05-01 to 2026-06-30, 61 days
Holidays counted as weekend days: 2026-05-25

Group             Days
2026-05 weekdays    20
2026-05 weekends    11
2026-06 weekdays    22
2026-06 weekends     8

Otter Pond: 2026-05-16 to 2026-06-30, 46 days
Holidays counted as weekend days: 2026-05-25

Group             Days
2026-05 weekdays     9
2026-05 weekends     7
2026-06 weekdays    22
2026-06 weekends     8
