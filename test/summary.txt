Mirror Lake: 2026-05-01 to 2026-06-30, 61 days
Holidays counted as weekend days: 2026-05-25

Season        Estimate  Std. error  95% margin  Days covered
Hours fished  10,114.3       414.9    ±1,015.2        all 61

Group             Days  Sampled  Counts  Interviews  No catch  Interview hours
2026-05 weekdays    20        3       6           4         2             16.0
2026-05 weekends    11        3       6           7         2             42.8
2026-06 weekdays    22        3       6           3         0             15.0
2026-06 weekends     8        2       6           4         1             23.0

Otter Pond: 2026-05-16 to 2026-06-30, 46 days
Holidays counted as weekend days: 2026-05-25

Season        Estimate      Std. error  95% margin   Days covered
Hours fished   1,692.0  at least 163.2     unknown  only 37 of 46

Group             Days  Sampled  Counts  Interviews  No catch  Interview hours
2026-05 weekdays     9        0       0           0         0              0.0
2026-05 weekends     7        1       2           1         0              4.0
2026-06 weekdays    22        2       4           0         0              0.0
2026-06 weekends     8        2       4           3         1              9.5

* 2026-05 weekdays: unestimated, since no day was sampled. The totals leave it out.
* 2026-05 weekends: only one day was sampled, so its error is unknown.
