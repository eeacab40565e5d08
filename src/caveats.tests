import ./fixtures { Sketch, june_lake }
import ./report
import ./results { LakeResults }
import ./survey { Lake }

fn notes(lake: Lake) -> List<Text> { report.notes_on_groups(LakeResults(lake)) }

test "groups with no sampled day, or just one, are named" {
  expect notes(june_lake(["06-01,AM,07:00,2"], ["06-01,AM,a,1,2,finished"])) == [
    "2026-06 weekdays: only one day was sampled, so its error is unknown.",
    "2026-06 weekends: unestimated, since no day was sampled. The totals leave it out.",
  ]
}

test "days that happen to agree aren't taken for certainty" {
  expect notes(june_lake([
    "06-01,AM,07:00,0", "06-02,AM,07:00,0", "06-06,AM,07:00,0", "06-07,AM,07:00,1",
  ]))[0] == "2026-06 weekdays: its sampled days gave the same hours, so its error is understated."
}

test "missing interviews are named" {
  counts: List<Text> = [
    "06-01,AM,07:00,1", "06-02,AM,07:00,2", "06-06,AM,07:00,1", "06-07,AM,07:00,2",
  ]
  expect notes(june_lake(counts, ["06-01,AM,a,1,2,finished"])) == [
    "2026-06 weekdays: all of its interviews are from one day, so its catch's error is unknown.",
    "2026-06 weekdays: 1 shift had too little interviewing, and used the group's catch rate.",
    "2026-06 weekends: catch is unestimated, since nobody was interviewed. Catch totals leave it out.",
  ]
}

test "anglers whom the counts missed are named" {
  expect notes(june_lake(["06-01,AM,07:00,0"], ["06-01,AM,a,1,2,finished"]))
    .has("2026-06 weekdays: 1 shift had interviews but counted nobody, and added no hours or fish.")
}

test "a shift is named for borrowing a rate only if it had anglers and under an hour of interviews" {
  counts: List<Text> = ["06-01,AM,07:00,1", "06-02,AM,07:00,2", "06-03,AM,07:00,0"]
  borrowed: List<Text> = [
    "2026-06 weekdays: 1 shift had too little interviewing, and used the group's catch rate.",
  ]
  (trip, expected) = each(
    ("1,finished", List<Text>()),
    ("0.5,unfinished", List<Text>()),
    ("0.9999,finished", borrowed),
    ("0.4999,unfinished", borrowed),
  )
  expect notes(june_lake(counts, ["06-01,AM,a,1,2,finished", "06-02,AM,a,1,{trip}"]))
      .filter(line => line.contains("weekdays"))
    == expected
}

test "days that differ only a little aren't said to agree" {
  pond = Sketch {
    shifts: [",,Dawn,06:00,06:01,1"],
    counts: ["06-06,Dawn,06:00,1", "06-07,Dawn,06:00,2"],
  }

  expect not notes(pond.lake()).any(line => line.contains("same hours"))
}
