// Surveys a made-up month of fishing many times over. Its true totals are known, so this checks the
// method itself, which a model of the same formulas can't.
import random
import ./fixtures { june_lake }
import ./results
import ./total { Total }

// One angler's trip. Times are in minutes since midnight.
data Outing { start: Int, end: Int, fish_times: List<Int> }

// Half of the trips are three times as long and catch twice as fast. They're the ones that a clerk
// mostly meets, so dividing all fish by all hours would come out about a sixth too high.
fn draw_outing(edit rng: random.Rng) -> Outing {
  (minutes, minutes_per_fish) = if rng.below(2) == 0 { (120, 120) } else { (360, 60) }
  latest = 22 * 60 - minutes
  start = max(6 * 60 + rng.below(latest - 6 * 60), 6 * 60 + rng.below(latest - 6 * 60))
  var fish_times = List<Int>()
  for minute in start..start + minutes {
    if rng.below(minutes_per_fish) == 0 { fish_times.push(minute) }
  }

  Outing { start, end: start + minutes, fish_times }
}

// June 2026 begins on a Monday.
fn is_weekend(day: Int) -> Bool { day % 7 >= 5 }

fn draw_month(edit rng: random.Rng) -> List<List<Outing>> {
  List.filled_by(30, day => {
    anglers = (10 + rng.below(40)) * if is_weekend(day) { 2 } else { 1 }
    List.filled_by(anglers, _ => draw_outing(edit rng))
  })
}

// Samples three days of each type. A clerk counts twice in the shift, and asks half of those seen.
// Returns the season's hours fished and fish kept.
fn survey_once(month: [List<Outing>], edit rng: random.Rng) -> (Total, Total) {
  var days = List.filled_by(30, day => day)
  rng.shuffle(edit days)
  sampled = days.filter(day => is_weekend(day))[..3] + days.filter(day => not is_weekend(day))[..3]

  var counts = List<Text>(), interviews = List<Text>(), catches = List<Text>()
  for day in sampled {
    date = (day + 1).zero_pad(2)
    (shift, shift_start) = if rng.below(4) == 0 { ("AM", 6 * 60) } else { ("PM", 14 * 60) }
    first_count = shift_start + rng.below(240)
    for now in [first_count, first_count + 240] {
      present = month[day].filter(outing => outing.start < now <= outing.end)
      counts.push("{date},{shift},{now / 60}:{(now % 60).zero_pad(2)},{present.size}")
      for outing in present {
        if rng.below(2) == 0 { continue }
        id = interviews.size
        interviews.push("{date},{shift},{id},1,{F64(now - outing.start) / 60.0},unfinished")
        fish = outing.fish_times.count(minute => minute < now)
        if fish > 0 { catches.push("{date},{id},Pike,{fish},0") }
      }
    }
  }

  figures = results.figures(
    june_lake(
      counts.map(row => row[..]),
      interviews.map(row => row[..]),
      catches.map(row => row[..]),
    )
  )
  (figures[0].season, figures[1].season)
}

fn expect_honest(totals: [Total], truth: F64) {
  var sum = 0.0, hits = 0
  for found in totals {
    value = found.value else panic("both groups were sampled")
    sum += value
    if found.error is :measured(_, margin) and value.is_near(truth, margin) { hits += 1 }
  }

  surveys = F64(totals.size)
  expect (sum / surveys).is_near(truth, 0.04 * truth)
  expect F64(hits) / surveys >= 0.93
}

test "estimates center on the truth, and their margins nearly always reach it" {
  set_time_limit(120s)
  var rng = random.new(each(1, 2, 3))
  month = draw_month(edit rng)
  surveys = List.filled_by(1000, _ => survey_once(month, edit rng))

  outings = month.flat_map(day => day)
  expect_honest(
    surveys.map(pair => pair.0),
    F64(outings.sum(outing => outing.end - outing.start)) / 60.0,
  )
  expect_honest(surveys.map(pair => pair.1), F64(outings.sum(outing => outing.fish_times.size)))
}
