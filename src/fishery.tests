// Surveys a made-up month of fishing many times over. Its true totals are known, so this checks the
// method itself, which a model of the same formulas can't.
import random
import ./fixtures { june_lake }
import ./grouping { Grouping }
import ./results
import ./total { Total }

// One angler's trip. Times are in minutes since midnight.
data Outing { start: Int, end: Int, fish_times: List<Int> }

// Half of the trips are three times as long and catch twice as fast. They're the ones that a clerk
// mostly meets, so dividing all fish by all hours would come out about a sixth too high.
fn draw_outing(edit rng: random.Rng) -> Outing {
  (minutes, minutes_per_fish) = if rng.below(2) == 0 { (120, 120) } else { (360, 60) }
  latest = 22 * 60 - minutes
  start = max(6 * 60 + rng.below(latest - 6 * 60), 6 * 60 + rng.below(latest - 6 * 60))
  var fish_times = List<Int>()
  for minute in start..start + minutes {
    if rng.below(minutes_per_fish) == 0 { fish_times.push(minute) }
  }

  Outing { start, end: start + minutes, fish_times }
}

// June 2026 begins on a Monday.
fn is_weekend(day: Int) -> Bool { day % 7 >= 5 }

fn draw_month(edit rng: random.Rng) -> List<List<Outing>> {
  List.filled_by(30, day => {
    anglers = (10 + rng.below(40)) * if is_weekend(day) { 2 } else { 1 }
    List.filled_by(anglers, _ => draw_outing(edit rng))
  })
}

// Whom a clerk interviews: anglers who are seen at a count, those who leave in the shift, or both.
type Asked = fishing | leaving | both

// Samples three days of each type. A clerk counts twice in the shift, and asks half of those met.
// Returns the season's hours fished and fish kept.
fn survey_once(month: [List<Outing>], asked: Asked, edit rng: random.Rng) -> (Total, Total) {
  var days = List.filled_by(30, day => day)
  rng.shuffle(edit days)
  sampled = days.filter(day => is_weekend(day))[..3] + days.filter(day => not is_weekend(day))[..3]

  var counts = List<Text>(), interviews = List<Text>(), catches = List<Text>()
  for day in sampled {
    date = (day + 1).zero_pad(2)
    (shift, shift_start) = if rng.below(4) == 0 { ("AM", 6 * 60) } else { ("PM", 14 * 60) }
    first_count = shift_start + rng.below(240)
    var met = List<(Outing, Int, Str)>()
    for now in [first_count, first_count + 240] {
      present = month[day].filter(outing => outing.start < now <= outing.end)
      counts.push("{date},{shift},{now / 60}:{(now % 60).zero_pad(2)},{present.size}")
      if asked != :leaving { met += present.map(outing => (outing, now, "unfinished")) }
    }

    leaving = month[day].filter(outing => shift_start < outing.end <= shift_start + 480)
    if asked != :fishing {
      met += leaving.map(outing => (outing, outing.end, "finished"))
    }

    for (outing, now, trip) in met {
      if rng.below(2) == 0 { continue }
      id = interviews.size
      interviews.push("{date},{shift},{id},1,{F64(now - outing.start) / 60.0},{trip}")
      fish = outing.fish_times.count(minute => minute < now)
      if fish > 0 { catches.push("{date},{id},Pike,{fish},0") }
    }
  }

  lake = june_lake(
    counts.map(row => row[..]),
    interviews.map(row => row[..]),
    catches.map(row => row[..]),
  )
  figures = results.figures(Grouping(lake))
  (figures[0].season, figures[1].season)
}

// Hours should center on the truth, and catch on `expected_fish`. Margins should reach the truth.
fn expect_honest_surveys(
  month: [List<Outing>],
  asked: Asked,
  expected_fish: F64,
  edit rng: random.Rng,
) {
  surveys = List.filled_by(1000, _ => survey_once(month, asked, edit rng))
  hours = F64(month.flat_map(day => day).sum(outing => outing.end - outing.start)) / 60.0
  expect_honest(surveys.map(pair => pair.0), hours, hours)
  expect_honest(surveys.map(pair => pair.1), true_fish(month), expected_fish)
}

fn true_fish(month: [List<Outing>]) -> F64 {
  F64(month.flat_map(day => day).sum(outing => outing.fish_times.size))
}

fn expect_honest(totals: [Total], truth: F64, center: F64) {
  var sum = 0.0, hits = 0
  for found in totals {
    value = found.value else panic("both groups were sampled")
    sum += value
    if found.error is :measured(_, margin) and value.is_near(truth, margin) { hits += 1 }
  }

  surveys = F64(totals.size)
  expect (sum / surveys).is_near(center, 0.04 * center)
  expect F64(hits) / surveys >= 0.93
}

test "estimates center on the truth, and their margins nearly always reach it" {
  set_time_limit(120s)
  asked = each(Asked.fishing, Asked.both)
  var rng = random.new(each(1, 2, 3))
  month = draw_month(edit rng)
  expect_honest_surveys(month, asked, true_fish(month), edit rng)
}

// Moves a trip that spans 14:00 to start then, so that it's all in one shift.
fn within_one_shift(outing: Outing) -> Outing {
  delay = if outing.start < 14 * 60 < outing.end { 14 * 60 - outing.start } else { 0 }
  Outing {
    start: outing.start + delay,
    end: outing.end + delay,
    fish_times: outing.fish_times.map(minute => minute + delay),
  }
}

// The mean of these anglers' own rates would come out about a seventh too low.
test "finished trips alone center on the truth, if none spans two shifts" {
  set_time_limit(120s)
  var rng = random.new(each(1, 2, 3))
  month = draw_month(edit rng).map(day => day.map(outing => within_one_shift(outing)))
  expect_honest_surveys(month, :leaving, true_fish(month), edit rng)
}

// A shift's hours all get the rate of those who left in it, and the long trips that catch faster
// mostly leave in the evening. So even a census would come out low. README.md warns of this.
test "finished trips alone run low, if the better trips end in a later shift" {
  set_time_limit(120s)
  var rng = random.new(each(1, 2, 3))
  month = draw_month(edit rng)
  var census = 0.0
  for day in month {
    for start in [6 * 60, 14 * 60] {
      fished = day.sum(outing => max(0, min(outing.end, start + 480) - max(outing.start, start)))
      left = day.filter(outing => start < outing.end <= start + 480)
      fish = left.sum(outing => outing.fish_times.size)
      if fish > 0 {
        census += F64(fished * fish) / F64(left.sum(outing => outing.end - outing.start))
      }
    }
  }

  expect 0.94 < census / true_fish(month) < 0.96
  expect_honest_surveys(month, :leaving, census, edit rng)
}

// Leaves a third of the fish that were caught from 14:00 on.
fn with_slow_afternoon(outing: Outing) -> Outing {
  fish_times = outing.fish_times.filter(minute => minute < 14 * 60 or minute % 3 == 0)
  Outing { ..outing, fish_times }
}

// An angler who's met in the afternoon reports the morning's fish too, and they raise the rate of
// the afternoon's hours. README.md warns of this.
test "unfinished trips run high, if fish bite best early in the day" {
  set_time_limit(120s)
  var rng = random.new(each(1, 2, 3))
  month = draw_month(edit rng).map(day => day.map(outing => with_slow_afternoon(outing)))
  surveys = List.filled_by(1000, _ => survey_once(month, :fishing, edit rng))
  fish = surveys.sum(pair => pair.1.value else panic("both groups were sampled")) / 1000.0
  expect 1.15 < fish / true_fish(month) < 1.25
}
