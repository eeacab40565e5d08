import ./fixtures { june_lake }
import ./survey { Catch, Interview, PartySize, Trip, TripHours }

fn weekdays(counts: [Str], interviews: [Str] = [], catches: [Str] = []) -> Group {
  june_lake(counts, interviews, catches).groups.values()[0]
}

fn is_about(found: Estimate, value: F64, standard_error: F64) -> Bool {
  found is :measured(measured)
    and measured.value.is_near(value, 1e-6)
    and measured.variance.sqrt().is_near(standard_error, 1e-6)
}

test "a shift's mean count is expanded by its length and its chance" {
  expect hours_fished(weekdays(["01,AM,07:00,2", "01,AM,09:00,4"])) == :error_unknown(22.0 * 96.0)
}

test "a day whose shifts were all worked is their sum, and is still one day" {
  expect hours_fished(weekdays(["01,AM,07:00,2", "01,PM,15:00,9"])) == :error_unknown(22.0 * 88.0)
}

test "a count of nobody is a sample, and a weekend's count isn't a weekday's" {
  expect is_about(hours_fished(weekdays(["01,AM,07:00,3", "02,PM,15:00,0"])), 1056.0, 1056.0)
  expect hours_fished(weekdays(["06,AM,07:00,3"])) == :unestimated
}

test "over the draw of the shift, the estimate averages to the truth" (morning: u8, evening: u8) {
  if_morning = hours_fished(weekdays(["01,AM,07:00,{morning}"])).value() else panic("it's sampled")
  if_evening = hours_fished(weekdays(["01,PM,15:00,{evening}"])).value() else panic("it's sampled")
  truth = 22.0 * 8.0 * (F64(morning) + F64(evening))
  expect (0.25 * if_morning + 0.75 * if_evening).is_near(truth, 1e-6)
}

const all_kept = Target { fate: :kept, species: none }

// These days come to 96, 32 and 64 hours.
const three_days: [Str] = ["01,AM,07:00,3", "02,PM,15:00,3", "03,AM,07:00,2"]

test "each day's hours are multiplied by its own rate" {
  group = weekdays(
    three_days[..2],
    ["01,AM,a,1,4,finished", "02,PM,a,2,2,unfinished"],
    ["01,a,Pike,1,0", "02,a,Pike,6,0"],
  )
  expect is_about(fish_caught(group, all_kept), 22.0 * (24.0 + 48.0) / 2.0, 22.0 * 12.0)
}

test "a shift with no interviews borrows the group's rate, and its error" {
  group = weekdays(three_days, ["01,AM,a,1,4,finished", "02,PM,a,1,4,finished"], ["01,a,Pike,4,0"])

  // Without each day in turn, the daily means are 0, 80 and 48.
  squares = 80.0 * 80.0 + 48.0 * 48.0 - 128.0 * 128.0 / 3.0
  expect is_about(
    fish_caught(group, all_kept),
    22.0 * (96.0 + 32.0) / 3.0,
    22.0 * (squares * 2.0 / 3.0).sqrt(),
  )
}

test "a rate that rests on one day has an unknown error" {
  group = weekdays(three_days, ["01,AM,a,1,4,finished"], ["01,a,Pike,2,0"])
  expect fish_caught(group, all_kept) == :error_unknown(22.0 * 32.0)
}

test "with no interviews, catch is unestimated unless nobody was fishing" {
  expect fish_caught(weekdays(three_days), all_kept) == :unestimated
  expect fish_caught(weekdays(["01,AM,07:00,0"]), all_kept) == :error_unknown(0.0)
}

test "one fish in a few minutes doesn't set a whole shift's rate" {
  group = weekdays(
    three_days[..2],
    ["01,AM,a,1,0.05,unfinished", "02,PM,a,1,9.9,finished"],
    ["01,a,Pike,1,0"],
  )

  // The trip counts as 2 fish in 0.1 hours, and the other 0.9 are at the group's rate of 0.2.
  expect fish_caught(group, all_kept).value() is some(fish)
    and fish.is_near(22.0 * 96.0 * 2.18 / 2.0, 1e-6)
}

type DayIndex = Int where 0 <= it < 3
type Thousandths = Int where 1 <= it <= 3000
data Party { day: DayIndex, anglers: PartySize, length: Thousandths, trip: Trip }

fn Party.join(self, edit group: Group, id: Str, kept: u8) {
  edit day = group.sampled_days.get(group.dates[@day]) else panic("the first three are sampled")
  for _, edit worked in day.shifts {
    hours: TripHours = survey.Hours.units(10 * @length)
    catches: List<Catch> = if kept == 0 {
      []
    } else {
      [Catch { species: "Pike", kept, released: 0 }]
    }

    worked.interviews[id] = Interview { anglers: @anglers, hours, trip: @trip, catches }
  }
}

test "an interview with no catch never raises the estimate" (
  others: List<(Party, u8)>,
  unlucky: Party,
) {
  var group = weekdays(three_days)
  for id, (party, kept) in others { party.join(edit group, "{id}", kept) }
  before = fish_caught(group, all_kept).value() else 0.0
  unlucky.join(edit group, "unlucky", 0)
  after = fish_caught(group, all_kept).value() else panic("there's an interview")
  expect after <= before * (1.0 + 1e-12)
}
