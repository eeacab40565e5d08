import ./caveats
import ./estimate { Estimate }
import ./expansion { fish_caught, hours_fished }
import ./fixtures { pond }
import ./intake
import ./rates { Target }
import ./survey { Lake }

// Merges the weekdays of a season that opens on June 29. June has 2 of them, and July 1 to 3 has 3.
fn both_months(lake: Lake) -> Group {
  months = lake.groups.map((key, month) => Group(key, month))
  var group = copy months[0]
  group.merge(months[1])
  group
}

fn expect_estimate(found: Estimate, value: F64, standard_error: F64, degrees_of_freedom: Int) {
  :measured(measured) = found else panic("it has no error")
  expect measured.value.is_near(value, 1e-9)
  expect measured.variance.sqrt().is_near(standard_error, 1e-9)
  expect measured.degrees_of_freedom == degrees_of_freedom
}

test "each sampled day of a merged group stands for its own month" {
  lakes = intake.read_survey(pond("06-29", "07-03", ["06-29,Day,10:00,2", "07-02,Day,10:00,4"]))
  group = both_months(lakes[0])
  expect group.label() == "2026-06+2026-07 weekdays"
  expect_estimate(hours_fished(group), 160.0, 50.0, 1)
}

test "each sampled day keeps its own month's shifts and probabilities" {
  lakes = intake.read_survey(
    pond("06-29", "07-03", ["06-29,Day,10:00,2", "07-02,Day,10:00,4"], shifts: [
      "6,Day,08:00,12:00,0.33", "6,Late,12:00,18:00,0.66", "7,Day,08:00,18:00,1",
    ])
  )
  expect_estimate(hours_fished(both_months(lakes[0])), 2.0 * 24.0 + 3.0 * 40.0, 40.0, 1)
}

test "a borrowed rate pools the interviews of both months, without their weights" {
  lakes = intake.read_survey(
    pond(
      "06-29",
      "07-03",
      ["06-29,Day,10:00,2", "06-30,Day,10:00,2", "07-02,Day,10:00,4"],
      ["06-29,Day,1,1,2,finished", "07-02,Day,1,1,2,finished"],
      ["07-02,1,Bass,2,0"],
    )
  )

  // June 30 borrows half a fish an hour. Without each day in turn, the totals are 175, 150 and 0.
  squares = 175.0 * 175.0 + 150.0 * 150.0 - 325.0 * 325.0 / 3.0
  kept = fish_caught(both_months(lakes[0]), Target { fate: :kept, species: none })
  expect_estimate(kept, 10.0 + 3.0 * 40.0, (squares * 2.0 / 3.0).sqrt(), 2)
}

test "two lone days that agree get the notes of one group" {
  lakes = intake.read_survey(pond("06-29", "07-03", ["06-29,Day,10:00,2", "07-02,Day,10:00,2"]))
  expect caveats.for_group(both_months(lakes[0])).map(caveat => caveat.kind)
    == [:merged, :same_hours, :no_interviews]
}

test "a night that any of the months shortens is named once" {
  (june, july, expected) = each(
    ("Night,20:00,08:00", "NIGHT,20:00,07:00", "Night"),
    ("Night,20:00,07:00", "Night,20:00,07:00", "Night"),
    ("Night,20:00,08:00", "Night,20:00,06:00", "Night"),
    ("Night,20:00,08:00", "Dark,20:00,07:00", "Night Dark"),
    ("Night,20:00,07:00", "Night,20:00,06:00", ""),
  )
  shifts: List<Text> = [
    "6,{june},1",
    "7,{july},0.5",
    "7,Day,07:00,20:00,0.5",
    "8,Day,06:00,20:00,1",
  ]
  lakes = intake.read_survey(
    pond(
      "06-29",
      "08-01",
      ["06-29,Night,22:00,2", "07-02,Day,10:00,4"],
      shifts: shifts.map(row => row[..]),
    )
  )
  nights =
    caveats.for_group(both_months(lakes[0])).filter(caveat => caveat.kind == :night_shortened)
  expect nights.map(caveat => "{caveat.sentence.cut(' ').0}").join(" ") == expected
}
