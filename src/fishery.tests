// Surveys a made-up month of fishing many times over. Its true totals are known, so this checks the
// method itself, which a model of the same formulas can't.
import random
import time { Date }
import ./fixtures { Sketch }
import ./merging { Grouping }
import ./results
import ./total { Total }

// One angler's trip. Times are in minutes since midnight.
data Outing { start: Int, end: Int, fish_times: List<Int> }

// Half of the trips are three times as long and catch twice as fast. They're the ones that a clerk
// mostly meets, so dividing all fish by all hours would come out about a sixth too high.
fn draw_outing(edit rng: random.Rng) -> Outing {
  (minutes, minutes_per_fish) = if rng.below(2) == 0 { (120, 120) } else { (360, 60) }
  latest = 22 * 60 - minutes
  start = max(6 * 60 + rng.below(latest - 6 * 60), 6 * 60 + rng.below(latest - 6 * 60))
  var fish_times = List<Int>()
  for minute in start..start + minutes {
    if rng.below(minutes_per_fish) == 0 { fish_times.push(minute) }
  }

  Outing { start, end: start + minutes, fish_times }
}

// June 2026 begins on a Monday.
fn is_weekend(day: Int) -> Bool { day % 7 >= 5 }

fn draw_month(edit rng: random.Rng) -> List<List<Outing>> {
  List.filled_by(30, day => {
    anglers = (10 + rng.below(40)) * if is_weekend(day) { 2 } else { 1 }
    List.filled_by(anglers, _ => draw_outing(edit rng))
  })
}

// Whom a clerk interviews: anglers who are seen at a count, those who leave in the shift, or both.
type Asked = fishing | leaving | both

const two_shifts: List<Text> = [",,AM,06:00,14:00,0.25", ",,PM,14:00,22:00,0.75"]

// A clerk counts twice in one of those shifts, and asks half of those met.
fn Sketch.visit(edit self, date: Str, outings: [Outing], asked: Asked, edit rng: random.Rng) {
  (shift, shift_start) = if rng.below(4) == 0 { ("AM", 6 * 60) } else { ("PM", 14 * 60) }
  first_count = shift_start + rng.below(240)
  var met = List<(Outing, Int, Str)>()
  for now in [first_count, first_count + 240] {
    present = outings.filter(outing => outing.start < now <= outing.end)
    @counts.push("{date},{shift},{now / 60}:{(now % 60).zero_pad(2)},{present.size}")
    if asked != :leaving { met += present.map(outing => (outing, now, "unfinished")) }
  }

  leaving = outings.filter(outing => shift_start < outing.end <= shift_start + 480)
  if asked != :fishing {
    met += leaving.map(outing => (outing, outing.end, "finished"))
  }

  for (outing, now, trip) in met {
    if rng.below(2) == 0 { continue }
    id = @interviews.size
    @interviews.push("{date},{shift},{id},1,{F64(now - outing.start) / 60.0},{trip}")
    fish = outing.fish_times.count(minute => minute < now)
    if fish > 0 { @catches.push("{date},{id},Pike,{fish},0") }
  }
}

// Samples three days of each type. Returns the season's hours fished and fish kept.
fn survey_once(month: [List<Outing>], asked: Asked, edit rng: random.Rng) -> (Total, Total) {
  var days = List.filled_by(30, day => day)
  rng.shuffle(edit days)
  sampled = days.filter(day => is_weekend(day))[..3] + days.filter(day => not is_weekend(day))[..3]

  var pond = Sketch { shifts: two_shifts }
  for day in sampled {
    pond.visit("06-{(day + 1).zero_pad(2)}", month[day], asked, edit rng)
  }

  lake = pond.lake()
  figures = results.figures(Grouping(lake))
  (figures[0].season, figures[1].season)
}

// Hours should center on the truth, and catch on `expected_fish`. Margins should reach the truth.
fn expect_honest_surveys(
  month: [List<Outing>],
  asked: Asked,
  expected_fish: F64,
  edit rng: random.Rng,
) {
  surveys = List.filled_by(1000, _ => survey_once(month, asked, edit rng))
  hours = F64(month.flat_map(day => day).sum(outing => outing.end - outing.start)) / 60.0
  expect_honest(surveys.map(pair => pair.0), hours, hours)
  expect_honest(surveys.map(pair => pair.1), true_fish(month), expected_fish)
}

fn true_fish(month: [List<Outing>]) -> F64 {
  F64(month.flat_map(day => day).sum(outing => outing.fish_times.size))
}

fn expect_honest(totals: [Total], truth: F64, center: F64) {
  var sum = 0.0, hits = 0
  for found in totals {
    value = found.value else panic("both groups were sampled")
    sum += value
    if found.error is :measured(_, margin) and value.is_near(truth, margin) { hits += 1 }
  }

  surveys = F64(totals.size)
  expect (sum / surveys).is_near(center, 0.04 * center)
  expect F64(hits) / surveys >= 0.93
}

test "estimates center on the truth, and their margins nearly always reach it" {
  set_time_limit(120s)
  asked = each(Asked.fishing, Asked.both)
  var rng = random.new(each(1, 2, 3))
  month = draw_month(edit rng)
  expect_honest_surveys(month, asked, true_fish(month), edit rng)
}

// Moves a trip that spans 14:00 to start then, so that it's all in one shift.
fn within_one_shift(outing: Outing) -> Outing {
  delay = if outing.start < 14 * 60 < outing.end { 14 * 60 - outing.start } else { 0 }
  Outing {
    start: outing.start + delay,
    end: outing.end + delay,
    fish_times: outing.fish_times.map(minute => minute + delay),
  }
}

// The mean of these anglers' own rates would come out about a seventh too low.
test "finished trips alone center on the truth, if none spans two shifts" {
  set_time_limit(120s)
  var rng = random.new(each(1, 2, 3))
  month = draw_month(edit rng).map(day => day.map(outing => within_one_shift(outing)))
  expect_honest_surveys(month, :leaving, true_fish(month), edit rng)
}

// A shift's hours all get the rate of those who left in it, and the long trips that catch faster
// mostly leave in the evening. So even a census would come out low. README.md warns of this.
test "finished trips alone run low, if the better trips end in a later shift" {
  set_time_limit(120s)
  var rng = random.new(each(1, 2, 3))
  month = draw_month(edit rng)
  var census = 0.0
  for day in month {
    for start in [6 * 60, 14 * 60] {
      fished = day.sum(outing => max(0, min(outing.end, start + 480) - max(outing.start, start)))
      left = day.filter(outing => start < outing.end <= start + 480)
      fish = left.sum(outing => outing.fish_times.size)
      if fish > 0 {
        census += F64(fished * fish) / F64(left.sum(outing => outing.end - outing.start))
      }
    }
  }

  expect 0.94 < census / true_fish(month) < 0.96
  expect_honest_surveys(month, :leaving, census, edit rng)
}

// Leaves a third of the fish that were caught from 14:00 on.
fn with_slow_afternoon(outing: Outing) -> Outing {
  fish_times = outing.fish_times.filter(minute => minute < 14 * 60 or minute % 3 == 0)
  Outing { ..outing, fish_times }
}

// An angler who's met in the afternoon reports the morning's fish too, and they raise the rate of
// the afternoon's hours. README.md warns of this.
test "unfinished trips run high, if fish bite best early in the day" {
  set_time_limit(120s)
  var rng = random.new(each(1, 2, 3))
  month = draw_month(edit rng).map(day => day.map(outing => with_slow_afternoon(outing)))
  surveys = List.filled_by(1000, _ => survey_once(month, :fishing, edit rng))
  fish = surveys.sum(pair => pair.1.value else panic("both groups were sampled")) / 1000.0
  expect 1.15 < fish / true_fish(month) < 1.25
}

// From May to September: the most anglers on a weekday, and how many of every six bites are landed.
table Summer | busiest: [Int; 5]    | landed: [Int; 5] {
  steady     | [50, 50, 50, 50, 50] | [6, 6, 6, 6, 6]
  fading     | [60, 50, 30, 20, 10] | [6, 5, 4, 3, 2]
}

data FishingDay { date: Date, outings: List<Outing> }

// Returns the days of each month and type of day.
fn draw_summer(summer: Summer, edit rng: random.Rng) -> List<List<FishingDay>> {
  opening = Date.of(2026, 5, 1) else panic("that's a date")
  closing = Date.of(2026, 9, 30) else panic("that's a date")
  days = opening.through(closing).map(date => {
    busiest = summer.busiest[date.month - 5] * if date.weekday() > 5 { 2 } else { 1 }
    outings = List.filled_by(busiest / 5 + rng.below(busiest * 4 / 5), _ => {
      var outing = draw_outing(edit rng)
      outing.fish_times.retain(minute => minute % 6 < summer.landed[date.month - 5])
      outing
    })

    FishingDay { date, outings }
  })

  days.group_by(day => (day.date.month, day.date.weekday() > 5)).values()
}

// Plans two days in each group, and loses a tenth of the visits.
fn survey_summer(groups: [List<FishingDay>], edit rng: random.Rng) -> Sketch {
  var pond = Sketch { first_day: "05-01", last_day: "09-30", shifts: two_shifts }
  for days in groups {
    var order = List.filled_by(days.size, position => position)
    rng.shuffle(edit order)
    for position in order[..2] {
      day = days[position]
      if rng.below(10) > 0 { pond.visit("{day.date}"[5..], day.outings, :both, edit rng) }
    }
  }

  pond
}

// For each total that's complete and has a margin, whether that reaches the truth.
fn margins_reached(totals: [Total], truth: F64) -> List<Bool> {
  totals.filter(found => found.days_covered == found.days).filter_map(found => {
    :measured(_, margin) = found.error else return none
    some((try found.value).is_near(truth, margin))
  })
}

test "merging restores the margins that lost visits cost, and they nearly always reach the truth" {
  set_time_limit(120s)
  var rng = random.new(each(1, 2, 3))
  groups = draw_summer(each(Summer.all), edit rng)
  var unmerged_fish = List<Total>(), hours = List<Total>(), fish = List<Total>()
  for _ in 0..400 {
    lake = survey_summer(groups, edit rng).lake()
    unmerged_fish.push(results.figures(Grouping(lake))[1].season)
    merged = results.figures(Grouping(lake, merges_thin: true))
    hours.push(merged[0].season)
    fish.push(merged[1].season)
  }

  days = groups.flat_map(group => group.map(day => day.outings))
  true_hours = F64(days.flat_map(day => day).sum(outing => outing.end - outing.start)) / 60.0
  expect 25 <= margins_reached(unmerged_fish, true_fish(days)).size <= 55
  for reached in [margins_reached(hours, true_hours), margins_reached(fish, true_fish(days))] {
    expect reached.size > 350
    expect 0.96 <= F64(reached.count(is_hit => is_hit)) / F64(reached.size) <= 0.99
  }
}

// A gamma distribution, whose standard deviation is half its mean.
fn draw_anglers(mean: F64, edit rng: random.Rng) -> Int {
  anglers = List.filled_by(4, _ => -(1.0 - rng.float()).ln() * mean / 4.0).sum()
  anglers.round().to_int() else panic("it's finite")
}

// Merges one weekday of a busy June with some of a July that's half as busy, in 2,000 summers.
// Returns the share of margins that reach the weekdays' true hours.
fn share_reached(july_days: Int, edit rng: random.Rng) -> F64 {
  opening = Date.of(2026, 6, 1) else panic("that's a date")
  closing = Date.of(2026, 7, 31) else panic("that's a date")
  months = opening.through(closing).filter(date => date.weekday() <= 5).group_by(date => date.month)
  var hits = 0
  for _ in 0..2000 {
    var counts = List<Text>(), truth = 0.0
    for month, dates in months {
      (mean, sampled) = if month == 6 { (20.0, 1) } else { (10.0, july_days) }
      for position, date in dates {
        anglers = draw_anglers(mean, edit rng)
        truth += 10.0 * F64(anglers)
        if position < sampled { counts.push("{"{date}"[5..]},Day,10:00,{anglers}") }
      }
    }

    lake = Sketch { last_day: "07-31", counts }.lake()
    found = results.figures(Grouping(lake, merges_thin: true))[0].season
    :measured(_, margin) = found.error else panic("two days were sampled")
    if found.value is some(value) and value.is_near(truth, margin) { hits += 1 }
  }

  F64(hits) / 2000.0
}

// These fall short of 95%, and README.md gives them.
test "a merged margin mostly reaches the truth, however unevenly its months were sampled" {
  set_time_limit(120s)
  (july_days, share) = each((2, 0.92), (4, 0.93), (8, 0.91), (23, 0.87))
  var rng = random.new(1)
  expect share_reached(july_days, edit rng).is_near(share, 0.02)
}

// Five weekdays have 10 anglers in each of two 6-hour shifts, who keep 1.5 fish an hour in the
// morning and 0.5 after it, or 600 in all. Four are sampled. Returns the mean estimate over every
// draw of their shifts, and of which visits get no interview, that gives one.
fn mean_catch(morning_chance: F64, missed_chance: F64) -> F64 {
  shifts = [",,AM,06:00,12:00,{morning_chance}", ",,PM,12:00,18:00,{1.0 - morning_chance}"]
  var sum = 0.0, chances = 0.0
  for draw in 0..4.pow(4) {
    var pond = Sketch { last_day: "06-05", shifts }, chance = 1.0
    for day in 0..4 {
      visit = draw / 4.pow(day) % 4
      (is_morning, is_missed) = (visit % 2 == 0, visit >= 2)
      date = "06-0{day + 1}"
      (shift, kept) = if is_morning { ("AM", 3) } else { ("PM", 1) }
      chance *= if is_morning { morning_chance } else { 1.0 - morning_chance }
      chance *= if is_missed { missed_chance } else { 1.0 - missed_chance }
      pond.counts.push("{date},{shift},12:00,10")
      if is_missed { continue }
      pond.interviews.push("{date},{shift},1,1,2,finished")
      pond.catches.push("{date},1,Pike,{kept},0")
    }

    lake = pond.lake()
    fish = results.figures(Grouping(lake))[1].season.value else continue
    sum += chance * fish
    chances += chance
  }

  sum / chances
}

// This is the exception to rule 5 in NOTES.md, and README.md warns of it.
test "a borrowed rate leans toward the shift that's drawn most often" {
  (morning_chance, with_borrowing) = each((0.2, 547.0), (0.5, 600.0), (0.8, 653.0))
  expect mean_catch(morning_chance, missed_chance: 0.3).is_near(with_borrowing, 0.5)
  expect mean_catch(morning_chance, missed_chance: 0.0).is_near(600.0, 1e-6)
}
