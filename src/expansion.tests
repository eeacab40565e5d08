import ./fixtures { Sketch, expect_estimate, june_lake }
import ./merging { Grouping }
import ./survey { Catch, Interview, Lake, PartySize, Trip, TripHours }

fn weekday_hours(lake: Lake) -> Estimate { hours_fished(Grouping(lake).groups[0]) }

fn weekday_catch(lake: Lake) -> Estimate {
  fish_caught(Grouping(lake).groups[0], Target { fate: :kept, species: none })
}

test "a shift's mean count is expanded by its length and its chance" {
  expect weekday_hours(june_lake(["06-01,AM,07:00,2", "06-01,AM,09:00,4"]))
    == :error_unknown(22.0 * 96.0)
}

test "a day whose shifts were all worked is their sum, and is still one day" {
  expect weekday_hours(june_lake(["06-01,AM,07:00,2", "06-01,PM,15:00,9"]))
    == :error_unknown(22.0 * 88.0)
}

test "a count of nobody is a sample, and a weekend's count isn't a weekday's" {
  lake = june_lake(["06-01,AM,07:00,3", "06-02,PM,15:00,0"])
  expect_estimate(weekday_hours(lake), 1056.0, 1056.0, 1)
  expect weekday_hours(june_lake(["06-06,AM,07:00,3"])) == :unestimated
}

test "over the draw of the shift, the estimate averages to the truth" (morning: u8, evening: u8) {
  if_morning =
    weekday_hours(june_lake(["06-01,AM,07:00,{morning}"])).value() else panic("it's sampled")
  if_evening =
    weekday_hours(june_lake(["06-01,PM,15:00,{evening}"])).value() else panic("it's sampled")
  truth = 22.0 * 8.0 * (F64(morning) + F64(evening))
  expect (0.25 * if_morning + 0.75 * if_evening).is_near(truth, 1e-6)
}

// Hours fished and fish kept on an average weekday.
fn daily_totals(pond: Sketch) -> (F64, F64) {
  lake = pond.lake()
  hours = weekday_hours(lake).value() else panic("it's sampled")
  fish = weekday_catch(lake).value() else panic("there are interviews")
  (hours / 22.0, fish / 22.0)
}

test "a shift lasts to the minute, and may run past midnight" {
  (start, end, length) = each(
    ("06:00", "13:30", 7.5),
    ("06:45", "13:00", 6.25),
    ("06:00", "06:01", 1.0 / 60.0),
    ("22:00", "04:00", 6.0),
    ("23:50", "00:20", 0.5),
    ("18:00", "00:00", 6.0),
    ("18:00", "24:00", 6.0),
    ("24:00", "05:00", 5.0),
    ("00:00", "24:00", 24.0),
  )
  (hours, fish) = daily_totals(Sketch {
    shifts: [",,Only,{start},{end},1"],
    counts: ["06-01,Only,{start},3"],
    interviews: ["06-01,Only,a,1,2,finished"],
    catches: ["06-01,a,Pike,1,0"],
  })

  expect hours.is_near(3.0 * length, 1e-9)
  expect fish.is_near(1.5 * length, 1e-9)
}

// The files can't show that slip, and README.md warns of it.
test "a night is one sampled day only if its counts have the date on which it started" {
  night = Sketch {
    shifts: [",,Night,22:00,04:00,1"],
    counts: ["06-01,Night,23:00,4", "06-01,Night,01:00,2"],
  }

  expect weekday_hours(night.lake()) == :error_unknown(22.0 * 18.0)

  misdated = Sketch { ..night, counts: ["06-01,Night,23:00,4", "06-02,Night,01:00,2"] }
  expect_estimate(weekday_hours(misdated.lake()), 22.0 * 18.0, 22.0 * 6.0, 1)
}

// A day's shifts, with the anglers who fish all through each and the fish that each keeps an hour.
table Period | times: Str    | length: F64 | anglers: Int | rate: Int {
  dawn       | "04:30,09:00" | 4.5         | 7            | 3
  noon       | "09:00,15:15" | 6.25        | 2            | 0
  dusk       | "15:15,21:00" | 5.75        | 11           | 1
  night      | "21:00,02:00" | 5.0         | 5            | 2
}

// Estimates a day that has one shift for each probability, from those that were worked.
fn day_from(worked: [Period], probabilities: [F64]) -> (F64, F64) {
  daily_totals(Sketch {
    shifts: Period.all[..probabilities.size].map(
      period => ",,{period.name},{period.times},{probabilities[Int(period)]}"
    ),
    counts: worked.map(period => "06-01,{period.name},{period.times[..5]},{period.anglers}"),
    interviews: worked.map(period => "06-01,{period.name},{period.name},1,1,finished"),
    catches: worked.map(period => "06-01,{period.name},Pike,{period.rate},0"),
  })
}

test "two shifts out of three stand for the whole day" {
  (hours, fish) = day_from([:dawn, :dusk], [0.2, 0.5, 0.3])
  expect hours.is_near((31.5 + 63.25) * 2.0, 1e-9)
  expect fish.is_near((94.5 + 63.25) * 2.0, 1e-9)
}

test "probabilities that were rounded are scaled to add up to 1" {
  third = each(0.33, 0.333333, 0.336)
  expect day_from([:dawn], [third, third, third]).0.is_near(3.0 * 31.5, 1e-9)
  expect day_from([:dawn], [third, third, third]).1.is_near(3.0 * 94.5, 1e-9)
  expect day_from([:dawn, :noon, :dusk], [third, third, third]).0.is_near(107.25, 1e-9)
}

// Lists every way to choose `count` of the periods.
fn choices(periods: [Period], count: Int) -> List<List<Period>> {
  if count == 0 { return [[]] }
  first = periods.first() else return []
  choices(periods[1..], count - 1).map(rest => rest + [first]) + choices(periods[1..], count)
}

const schedules: List<List<F64>> = [
  [0.2, 0.5, 0.3],
  [0.33, 0.33, 0.33],
  [0.01, 0.1, 0.9],
  [0.1, 0.2, 0.3, 0.4],
]

// The first shift is drawn by its probability and the rest with equal chances, as in README.md.
test "over every draw of some of a day's shifts, the estimates average to the truth" {
  probabilities = schedules[each(0..schedules.size)]
  periods = Period.all[..probabilities.size]
  for others in 0..periods.size {
    var hours = 0.0, fish = 0.0
    for first in periods {
      draws = choices(periods.filter(period => period != first), others)
      chance = probabilities[Int(first)] / probabilities.sum() / F64(draws.size)
      for rest in draws {
        found = day_from(rest + [first], probabilities)
        hours += chance * found.0
        fish += chance * found.1
      }
    }

    expect hours.is_near(periods.sum(period => period.length * F64(period.anglers)), 1e-9)
    expect fish.is_near(
      periods.sum(period => period.length * F64(period.anglers * period.rate)),
      1e-9,
    )
  }
}

// These days come to 96, 32 and 64 hours.
const three_days: List<Text> = ["06-01,AM,07:00,3", "06-02,PM,15:00,3", "06-03,AM,07:00,2"]

test "each day's hours are multiplied by its own rate" {
  lake = june_lake(
    three_days[..2],
    ["06-01,AM,a,1,4,finished", "06-02,PM,a,2,2,unfinished"],
    ["06-01,a,Pike,1,0", "06-02,a,Pike,6,0"],
  )
  expect_estimate(weekday_catch(lake), 22.0 * (24.0 + 48.0) / 2.0, 22.0 * 12.0, 1)
}

test "a shift with no interviews borrows the group's rate, and its error" {
  lake = june_lake(
    three_days,
    ["06-01,AM,a,1,4,finished", "06-02,PM,a,1,4,finished"],
    ["06-01,a,Pike,4,0"],
  )

  // Without each day in turn, the daily means are 0, 80 and 48.
  squares = 80.0 * 80.0 + 48.0 * 48.0 - 128.0 * 128.0 / 3.0
  expect_estimate(
    weekday_catch(lake),
    22.0 * (96.0 + 32.0) / 3.0,
    22.0 * (squares * 2.0 / 3.0).sqrt(),
    2,
  )
}

test "a rate that rests on one day has an unknown error" {
  lake = june_lake(three_days, ["06-01,AM,a,1,4,finished"], ["06-01,a,Pike,2,0"])
  expect weekday_catch(lake) == :error_unknown(22.0 * 32.0)
}

test "with no interviews, catch is unestimated unless nobody was fishing" {
  expect weekday_catch(june_lake(three_days)) == :unestimated
  expect weekday_catch(june_lake(["06-01,AM,07:00,0"])) == :error_unknown(0.0)
}

test "one fish in a few minutes doesn't set a whole shift's rate" {
  lake = june_lake(
    three_days[..2],
    ["06-01,AM,a,1,0.05,unfinished", "06-02,PM,a,1,9.9,finished"],
    ["06-01,a,Pike,1,0"],
  )

  // The trip counts as 2 fish in 0.1 hours, and the other 0.9 are at the group's rate of 0.2.
  expect weekday_catch(lake).value() is some(fish) and fish.is_near(22.0 * 96.0 * 2.18 / 2.0, 1e-6)
}

type DayIndex = Int where 0 <= it < 3
type Thousandths = Int where 1 <= it <= 3000
data Party { day: DayIndex, anglers: PartySize, length: Thousandths, trip: Trip }

fn Party.join(self, edit lake: Lake, id: Str, kept: u8) {
  edit stratum = lake.stratum(lake.strata.keys()[0]) else panic("June has weekdays")
  edit day = stratum.sampled_days.get(stratum.dates[@day]) else panic("the first three are sampled")
  for _, edit worked in day.shifts {
    hours: TripHours = survey.Hours.units(10 * @length)
    catches: List<Catch> = if kept == 0 {
      []
    } else {
      [Catch { species: "Pike", kept, released: 0 }]
    }

    worked.interviews[id] = Interview { anglers: @anglers, hours, trip: @trip, catches }
  }
}

test "an interview with no catch never raises the estimate" (
  others: List<(Party, u8)>,
  unlucky: Party,
) {
  var lake = june_lake(three_days)
  for id, (party, kept) in others { party.join(edit lake, "{id}", kept) }
  before = weekday_catch(lake).value() else 0.0
  unlucky.join(edit lake, "unlucky", 0)
  after = weekday_catch(lake).value() else panic("there's an interview")
  expect after <= before * (1.0 + 1e-12)
}
