import ./fixtures { june_lake }

test "groups with no sampled day, or just one, are named" {
  expect for_lake(june_lake(["01,AM,07:00,2"], ["01,AM,a,1,2,finished"])) == [
    "2026-06 weekdays: only one day was sampled, so its error is unknown.",
    "2026-06 weekends: unestimated, since no day was sampled. The totals leave it out.",
  ]
}

test "days that happen to agree aren't taken for certainty" {
  expect for_lake(june_lake([
    "01,AM,07:00,0", "02,AM,07:00,0", "06,AM,07:00,0", "07,AM,07:00,1",
  ]))[0] == "2026-06 weekdays: its sampled days gave the same hours, so its error is understated."
}

test "missing interviews are named" {
  counts: [Str] = ["01,AM,07:00,1", "02,AM,07:00,2", "06,AM,07:00,1", "07,AM,07:00,2"]
  expect for_lake(june_lake(counts, ["01,AM,a,1,2,finished"])) == [
    "2026-06 weekdays: all of its interviews are from one day, so its catch's error is unknown.",
    "2026-06 weekdays: 1 shift had too little interviewing, and used the group's catch rate.",
    "2026-06 weekends: catch is unestimated, since nobody was interviewed. Catch totals leave it out.",
  ]
}

test "anglers whom the counts missed are named" {
  expect for_lake(june_lake(["01,AM,07:00,0"], ["01,AM,a,1,2,finished"]))
    .has("2026-06 weekdays: 1 shift had interviews but counted nobody, and added no hours or fish.")
}
