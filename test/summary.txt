Mirror Lake: 2026-05-01 to 2026-06-30, 61 days
Holidays counted as weekend days: 2026-05-25

Season                  Estimate  Std. error  95% margin  Days covered
Hours fished            10,114.3       414.9    ±1,015.2        all 61
Kept: all species        3,557.0       747.9    ±2,076.2        all 61
Kept: Walleye            1,101.5       219.9      ±610.4        all 61
Kept: Yellow Perch       2,455.5       876.0    ±2,787.5        all 61
Released: all species    2,396.9       519.6    ±1,653.5        all 61
Released: Walleye        1,027.5       393.9    ±1,253.4        all 61
Released: Yellow Perch   1,369.5       695.4    ±2,992.4        all 61

Group             Days  Sampled  Counts  Interviews  No catch  Interview hours
2026-05 weekdays    20        3       6           4         2             16.0
2026-05 weekends    11        3       6           7         2             42.8
2026-06 weekdays    22        3       6           3         0             15.0
2026-06 weekends     8        2       6           4         1             23.0

* 2026-05 weekdays: 1 shift had too little interviewing, and used the group's catch rate.

Otter Pond: 2026-05-16 to 2026-06-30, 46 days
Holidays counted as weekend days: 2026-05-25

Season                 Estimate      Std. error  95% margin   Days covered
Hours fished            1,692.0  at least 163.2     unknown  only 37 of 46
Kept: all species       1,052.0   at least 16.0     unknown  only 15 of 46
Kept: Bluegill          1,052.0   at least 16.0     unknown  only 15 of 46
Released: all species   1,500.7  at least 426.7     unknown  only 15 of 46
Released: Bluegill      1,500.7  at least 426.7     unknown  only 15 of 46

Group             Days  Sampled  Counts  Interviews  No catch  Interview hours
2026-05 weekdays     9        0       0           0         0              0.0
2026-05 weekends     7        1       2           1         0              4.0
2026-06 weekdays    22        2       4           0         0              0.0
2026-06 weekends     8        2       4           3         1              9.5

* 2026-05 weekdays: unestimated, since no day was sampled. The totals leave it out.
* 2026-05 weekends: only one day was sampled, so its error is unknown.
* 2026-06 weekdays: catch is unestimated, since nobody was interviewed. Catch totals leave it out.
