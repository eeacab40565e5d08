import ./caveats
import ./expansion { fish_caught, hours_fished }
import ./fixtures { Sketch, expect_estimate }
import ./rates { Target }
import ./survey { Lake }

// June has 2 of these weekdays, and July has 3.
const lone_days = Sketch {
  first_day: "06-29",
  last_day: "07-03",
  counts: ["06-29,Day,10:00,2", "07-02,Day,10:00,4"],
}

// Merges the weekdays of a season that opens on June 29.
fn both_months(lake: Lake) -> Group {
  months = lake.strata.map((key, stratum) => Group(key, stratum))
  var group = copy months[0]
  group.merge(months[1])
  group
}

test "each sampled day of a merged group stands for its own month" {
  lake = lone_days.lake()
  group = both_months(lake)
  expect group.label() == "2026-06+2026-07 weekdays"
  expect_estimate(hours_fished(group), 160.0, 50.0, 1)
}

test "each sampled day keeps its own month's shifts and probabilities" {
  lake = Sketch {
    ..lone_days,
    shifts: ["6,,Day,08:00,12:00,0.33", "6,,Late,12:00,18:00,0.66", "7,,Day,08:00,18:00,1"],
  }.lake()

  expect_estimate(hours_fished(both_months(lake)), 2.0 * 24.0 + 3.0 * 40.0, 40.0, 1)
}

test "a borrowed rate pools the interviews of both months, without their weights" {
  lake = Sketch {
    ..lone_days,
    counts: ["06-29,Day,10:00,2", "06-30,Day,10:00,2", "07-02,Day,10:00,4"],
    interviews: ["06-29,Day,1,1,2,finished", "07-02,Day,1,1,2,finished"],
    catches: ["07-02,1,Bass,2,0"],
  }.lake()

  // June 30 borrows half a fish an hour. Without each day in turn, the totals are 175, 150 and 0.
  squares = 175.0 * 175.0 + 150.0 * 150.0 - 325.0 * 325.0 / 3.0
  kept = fish_caught(both_months(lake), Target { fate: :kept, species: none })
  expect_estimate(kept, 10.0 + 3.0 * 40.0, (squares * 2.0 / 3.0).sqrt(), 2)
}

test "two lone days that agree get the notes of one group" {
  lake = Sketch { ..lone_days, counts: ["06-29,Day,10:00,2", "07-02,Day,10:00,2"] }.lake()
  expect caveats.for_group(both_months(lake)).map(caveat => caveat.kind)
    == [:merged, :same_hours, :no_interviews]
}

test "a night that any of the months shortens is named once" {
  (june, july, expected) = each(
    ("Night,20:00,08:00", "NIGHT,20:00,07:00", "Night"),
    ("Night,20:00,07:00", "Night,20:00,07:00", "Night"),
    ("Night,20:00,08:00", "Night,20:00,06:00", "Night"),
    ("Night,20:00,08:00", "Dark,20:00,07:00", "Night Dark"),
    ("Night,20:00,07:00", "Night,20:00,06:00", ""),
  )
  lake = Sketch {
    first_day: "06-29",
    last_day: "08-01",
    shifts: ["6,,{june},1", "7,,{july},0.5", "7,,Day,07:00,20:00,0.5", "8,,Day,06:00,20:00,1"],
    counts: ["06-29,Night,22:00,2", "07-02,Day,10:00,4"],
  }.lake()

  nights = caveats.for_group(both_months(lake)).filter(caveat => caveat.kind == :night_shortened)
  expect nights.map(caveat => "{caveat.sentence.cut(' ').0}").join(" ") == expected
}
