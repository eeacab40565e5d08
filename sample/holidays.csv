date,name
2026-05-25,Memorial Day
2026-07-03,Independence Day (observed)
