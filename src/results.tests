// Compares every figure of random surveys with the plain model's.
import ./draws
import ./intake
import ./model { Answer, Measure, agrees }

fn measure_of(quantity: Quantity) -> Measure {
  match quantity {
    :hours => Measure { name: "hours" }
    :fish(target) => Measure { name: target.fate.name, species: target.species else "" }
  }
}

fn expect_answer(found: Total, expected: Answer) {
  (error, margin, bound): (F64?, F64?, F64?) = match found.error {
    :unknown => (none, none, none)
    :at_least(bound) => (none, none, bound)
    :measured(error, margin) => (error, margin, none)
  }

  expect (found.days, found.days_covered) == (expected.days, expected.days_covered)
  expect agrees(found.value, expected.value, 0.0)
  expect agrees(error, expected.standard_error, 0.0)
  expect agrees(bound, expected.lower_bound, 0.0)
  expect expected.has_margin(margin, 0.0)
}

test "every figure matches the model" (seed: u32) {
  merges_thin = each(false, true)
  survey = draws.survey(seed, is_long: merges_thin)
  lakes = intake.read_survey(survey.files())
  expect lakes.map(lake => lake.name) == survey.sites.map(site => site.name)
  for number, site in survey.sites {
    found = figures(Grouping(lakes[number], merges_thin))
    groups = model.groups(site, merges_thin)
    expect found.map(figure => measure_of(figure.quantity)) == model.measures(site)
    for figure in found {
      measure = measure_of(figure.quantity)
      expect_answer(figure.season, model.answer(groups, measure))
      expect figure.by_group.size == groups.size
      for position, months in groups {
        expect_answer(figure.by_group[position], model.answer([months], measure))
      }
    }
  }
}

data Party { others: u8, minutes: u8, is_finished: Bool }

test "an interview with no catch never raises any figure, and leaves hours alone" (
  seed: u32,
  choice: u16,
  unlucky: Party,
) {
  var survey = draws.survey(seed)
  before = figures(Grouping(intake.read_survey(survey.files())[0]))
  edit stratum =
    survey.sites[0].strata.first_where(found => not found.visits.is_empty()) else return
  edit visit = stratum.visits[Int(choice) % stratum.visits.size]
  visit.parties.push(draws.Party {
    anglers: 1 + Int(unlucky.others),
    hours: (1.0 + F64(unlucky.minutes)) / 60.0,
    is_finished: unlucky.is_finished,
    hauls: [],
  })

  after = figures(Grouping(intake.read_survey(survey.files())[0]))
  expect after[0] == before[0]
  for position, found in after {
    value = found.season.value else panic("there's an interview")
    expect value <= (before[position].season.value else 0.0) * (1.0 + 1e-12)
  }
}

test "the random surveys have every kind of season" {
  seasons = List
    .filled_by(40, seed => draws.survey(u32(seed)))
    .flat_map(survey => survey.sites.filter(site => site.strata.size > 2))
    .map(site => model.answer(model.groups(site), Measure { name: "kept" }))
  expect seasons.any(season => season.value is none)
  expect seasons.any(season => season.lower_bound is not none)
  expect seasons.any(season => season.value is not none and season.days_covered < season.days)
  expect seasons.any(season => season.degrees_of_freedom > 2 and season.days_covered == season.days)
}

// Friday's night runs to 08:00, and Saturday's day starts at 04:00.
const friday_and_saturday = intake.Files {
  lakes: "lake,first_day,last_day\nMirror,2026-06-05,2026-06-06\n",
  holidays: none,
  shifts: """
    day_type,shift,start,end,probability
    weekday,Day,08:00,20:00,0.5
    weekday,Night,20:00,08:00,0.5
    weekend,Day,04:00,16:00,0.5
    weekend,Night,16:00,04:00,0.5
    """,
  counts: """
    lake,date,shift,time,anglers
    Mirror,2026-06-05,Day,12:00,10
    Mirror,2026-06-05,Night,23:00,10
    Mirror,2026-06-06,Day,12:00,10
    Mirror,2026-06-06,Night,23:00,10
    """,
  interviews: "lake,date,shift,interview,anglers,hours,trip\n",
  catches: "lake,date,interview,species,kept,released\n",
}

test "a night that runs into another group's morning isn't counted twice" {
  hours = figures(Grouping(intake.read_survey(friday_and_saturday)[0]))[0]

  // There are 44 hours from 08:00 on Friday to 04:00 on Sunday.
  expect hours.season.value == 440.0
}

// Lays every day's shifts out on the calendar, and counts the minutes that are in any of them.
fn minutes_in_shifts(site: draws.Site) -> Int {
  var is_in_shift = List.filled(1440 * (site.first_day.through(site.last_day).size + 1), false)
  for stratum in site.strata {
    for date in stratum.dates {
      midnight = 1440 * (date.day_number() - site.first_day.day_number())
      for slot in stratum.slots {
        for minute in 0..slot.minutes { is_in_shift[midnight + slot.start + minute] = true }
      }
    }
  }

  is_in_shift.count(is_in => is_in)
}

test "an angler who never leaves is credited with each minute that's in a shift, once" (seed: u32) {
  hauls: List<draws.Haul> = [draws.Haul { species: "pike", kept: 2, released: 0 }]
  party = draws.Party { anglers: 1, hours: 1.0, is_finished: true, hauls }
  var survey = draws.survey(seed)
  for edit site in survey.sites {
    for edit stratum in site.strata {
      date = stratum.dates[0]
      stratum.visits =
        stratum.slots.map(slot => draws.Visit { date, slot, counts: [1], parties: [party] })
    }
  }

  for number, lake in intake.read_survey(survey.files()) {
    hours = F64(minutes_in_shifts(survey.sites[number])) / 60.0
    found = figures(Grouping(lake))
    expect agrees(found[0].season.value, hours, 0.0)
    expect agrees(found[1].season.value, 2.0 * hours, 0.0)
  }
}
