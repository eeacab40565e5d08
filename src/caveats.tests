import ./fixtures { june_lake }

test "groups with no sampled day, or just one, are named" {
  expect for_lake(june_lake(["01,AM,07:00,2"])) == [
    "2026-06 weekdays: only one day was sampled, so its error is unknown.",
    "2026-06 weekends: unestimated, since no day was sampled. The totals leave it out.",
  ]
}

test "days that happen to agree aren't taken for certainty" {
  expect for_lake(june_lake([
    "01,AM,07:00,0", "02,AM,07:00,0", "06,AM,07:00,0", "07,AM,07:00,1",
  ]))[0] == "2026-06 weekdays: its sampled days gave the same hours, so its error is understated."
}
