// Compares every figure of random surveys with the plain model's.
import ./all_lakes
import ./draws
import ./fixtures { Sketch }
import ./intake
import ./model { Answer, Measure, agrees }

fn measure_of(quantity: Quantity) -> Measure {
  match quantity {
    :hours => Measure { name: "hours" }
    :fish(target) => Measure { name: target.fate.name, species: target.species else "" }
  }
}

fn expect_answer(found: Total, expected: Answer) {
  (error, margin, bound): (F64?, F64?, F64?) = match found.error {
    :unknown => (none, none, none)
    :at_least(bound) => (none, none, bound)
    :measured(error, margin) => (error, margin, none)
  }

  expect (found.days, found.days_covered) == (expected.days, expected.days_covered)
  expect agrees(found.value, expected.value, 0.0)
  expect agrees(error, expected.standard_error, 0.0)
  expect agrees(bound, expected.lower_bound, 0.0)
  expect expected.has_margin(margin, 0.0)
}

test "every figure matches the model" (seed: u32) {
  merges_thin = each(false, true)
  survey = draws.survey(seed, is_long: merges_thin)
  lakes = intake.read_survey(survey.files())
  expect lakes.map(lake => lake.name) == survey.sites.map(site => site.name)
  for number, site in survey.sites {
    found = figures(Grouping(lakes[number], merges_thin))
    groups = model.groups(site, merges_thin)
    expect found.map(figure => measure_of(figure.quantity)) == model.measures([site])
    for figure in found {
      measure = measure_of(figure.quantity)
      expect_answer(figure.season, model.answer(groups, measure))
      expect figure.parts.size == groups.size
      for position, months in groups {
        expect_answer(figure.group_total(position), model.answer([months], measure))
      }
    }
  }
}

test "every total for all lakes matches the model" (seed: u32) {
  merges_thin = each(false, true)
  survey = draws.chain(seed, is_long: merges_thin)
  lakes = intake.read_survey(survey.files())
  found = all_lakes.totals(for_lakes(lakes, merges_thin))
  groups = survey.sites.flat_map(site => model.groups(site, merges_thin))
  expect found.map(((quantity, _)) => measure_of(quantity)) == model.measures(survey.sites)
  for (quantity, sum) in found {
    expect_answer(sum, model.answer(groups, measure_of(quantity)))
  }
}

// What the model says of bass kept, for each of some random chains of two lakes or more.
fn bass_in_chains(merges_thin: Bool) -> List<Answer> {
  List
    .filled_by(100, seed => draws.chain(u32(seed), is_long: merges_thin).sites)
    .filter(sites => sites.size > 1)
    .map(sites => sites.flat_map(site => model.groups(site, merges_thin)))
    .map(groups => model.answer(groups, Measure { name: "kept", species: "bass" }))
}

test "the random chains have every kind of total" {
  sums = bass_in_chains(merges_thin: false)
  expect sums.any(sum => sum.value is none)
  expect sums.any(sum => sum.lower_bound is not none)
  expect sums.any(sum => sum.value is not none and sum.days_covered < sum.days)

  // Without merging, nearly every chain has a group too thin for a margin.
  expect bass_in_chains(merges_thin: true).count(sum => sum.degrees_of_freedom > 2) >= 20
}

data Party { others: u8, minutes: u8, is_finished: Bool }

fn Party.with_no_catch(self) -> draws.Party {
  draws.Party {
    anglers: 1 + Int(@others),
    hours: (1.0 + F64(@minutes)) / 60.0,
    is_finished: @is_finished,
    hauls: [],
  }
}

// The labels of the first lake's groups, and its figures.
fn first_lake_of(survey: draws.Survey, merges_thin: Bool) -> (List<Text>, List<Figure>) {
  lakes = intake.read_survey(survey.files())
  grouping = Grouping(lakes[0], merges_thin)
  (grouping.groups.map(group => group.label()), figures(grouping))
}

fn is_no_higher(after: Total, before: Total) -> Bool {
  (after.value else 0.0) <= (before.value else 0.0) * (1.0 + 1e-12)
}

// This is rule 2 in NOTES.md.
test "an interview with no catch raises no figure of the same groups, and leaves hours alone" (
  seed: u32,
  choices: (u16, u16),
  unlucky: Party,
) {
  merges_thin = each(false, true)
  var survey = draws.survey(seed, is_long: merges_thin)
  (groups_before, before) = first_lake_of(survey, merges_thin)

  edit strata = survey.sites[0].strata
  sampled = List.filled_by(strata.size, at => at).filter(at => not strata[at].visits.is_empty())
  if sampled.is_empty() { return }
  edit visits = strata[sampled[Int(choices.0) % sampled.size]].visits
  visits[Int(choices.1) % visits.size].parties.push(unlucky.with_no_catch())

  (groups_after, after) = first_lake_of(survey, merges_thin)
  for position, label in groups_after {
    position_before = groups_before.find(label) else continue
    for row, figure in after {
      expect is_no_higher(figure.group_total(position), before[row].group_total(position_before))
    }
  }

  if merges_thin and groups_after != groups_before { return }
  expect after[0] == before[0]
  for row, figure in after {
    expect figure.season.value is not none and is_no_higher(figure.season, before[row].season)
  }
}

fn kept_after_merging(interviews: [Text]) -> F64? {
  counts: List<Text> = [
    "06-26,Day,10:00,1", "06-29,Day,10:00,1", "06-30,Day,10:00,9", "07-01,Day,10:00,1",
    "07-02,Day,10:00,1",
  ]
  catches: List<Text> = ["06-26,1,Bass,6,0"]
  pond = Sketch { first_day: "06-26", last_day: "07-02", counts, interviews, catches }
  figures(Grouping(pond.lake(), merges_thin: true))[1].season.value
}

// Rule 2 in NOTES.md allows this, and README.md warns of it.
test "an interview with no catch can keep a month from borrowing a lower rate" {
  interviews: List<Text> = [
    "06-26,Day,1,1,2,finished", "07-01,Day,1,1,2,finished", "07-02,Day,1,1,2,finished",
    "06-29,Day,1,1,2,finished",
  ]
  expect agrees(kept_after_merging(interviews[..3]), 30.0 + 100.0 * 6.0 / 6.0, 0.0)
  expect agrees(kept_after_merging(interviews), 30.0 + 90.0 * 6.0 / 4.0, 0.0)
}

test "the random surveys have every kind of season" {
  seasons = List
    .filled_by(40, seed => draws.survey(u32(seed)))
    .flat_map(survey => survey.sites.filter(site => site.strata.size > 2))
    .map(site => model.answer(model.groups(site), Measure { name: "kept" }))
  expect seasons.any(season => season.value is none)
  expect seasons.any(season => season.lower_bound is not none)
  expect seasons.any(season => season.value is not none and season.days_covered < season.days)
  expect seasons.any(season => season.degrees_of_freedom > 2 and season.days_covered == season.days)
}

// Friday's night runs to 08:00, and Saturday's day starts at 04:00.
const friday_and_saturday = Sketch {
  first_day: "06-05",
  last_day: "06-06",
  shifts: [
    ",weekday,Day,08:00,20:00,0.5", ",weekday,Night,20:00,08:00,0.5",
    ",weekend,Day,04:00,16:00,0.5", ",weekend,Night,16:00,04:00,0.5",
  ],
  counts: [
    "06-05,Day,12:00,10", "06-05,Night,23:00,10", "06-06,Day,12:00,10", "06-06,Night,23:00,10",
  ],
}

test "a night that runs into another group's morning isn't counted twice" {
  hours = figures(Grouping(friday_and_saturday.lake()))[0]

  // There are 44 hours from 08:00 on Friday to 04:00 on Sunday.
  expect hours.season.value == 440.0
}

// Lays every day's shifts out on the calendar, and counts the minutes that are in any of them.
fn minutes_in_shifts(site: draws.Site) -> Int {
  var is_in_shift = List.filled(1440 * (site.first_day.through(site.last_day).size + 1), false)
  for stratum in site.strata {
    for date in stratum.dates {
      midnight = 1440 * (date.day_number() - site.first_day.day_number())
      for slot in stratum.slots {
        for minute in 0..slot.minutes { is_in_shift[midnight + slot.start + minute] = true }
      }
    }
  }

  is_in_shift.count(is_in => is_in)
}

test "an angler who never leaves is credited with each minute that's in a shift, once" (seed: u32) {
  hauls: List<draws.Haul> = [draws.Haul { species: "pike", kept: 2, released: 0 }]
  party = draws.Party { anglers: 1, hours: 1.0, is_finished: true, hauls }
  var survey = draws.survey(seed)
  for edit site in survey.sites {
    for edit stratum in site.strata {
      date = stratum.dates[0]
      stratum.visits =
        stratum.slots.map(slot => draws.Visit { date, slot, counts: [1], parties: [party] })
    }
  }

  for number, lake in intake.read_survey(survey.files()) {
    hours = F64(minutes_in_shifts(survey.sites[number])) / 60.0
    found = figures(Grouping(lake))
    expect agrees(found[0].season.value, hours, 0.0)
    expect agrees(found[1].season.value, 2.0 * hours, 0.0)
  }
}

test "merging changes neither a season's hours nor its days" (seed: u32) {
  for lake in intake.read_survey(draws.survey(seed, is_long: true).files()) {
    merged = Grouping(lake, merges_thin: true)
    expect merged.groups.flat_map(group => group.dates).sorted()
      == lake.season.first_day.through(lake.season.last_day)

    before = figures(Grouping(lake))[0].season
    after = figures(merged)[0].season
    expect agrees(after.value, before.value, 0.0)
    expect (after.days, after.days_covered) == (before.days, before.days_covered)
  }
}

fn has_two_days_of_each_type(site: draws.Site, counts: fn(draws.Visit) -> Bool) -> Bool {
  ["weekday", "weekend"].all(day_type => {
    visits = site.strata.filter(month => month.day_type == day_type).flat_map(month => month.visits)
    Set.of(visits.filter(counts).map(visit => visit.date)).size >= 2
  })
}

test "after merging, two days of each type are enough for a margin" (seed: u32) {
  survey = draws.survey(seed, is_long: each(false, true))
  for number, lake in intake.read_survey(survey.files()) {
    found = figures(Grouping(lake, merges_thin: true))
    if has_two_days_of_each_type(survey.sites[number], _ => true) {
      expect found[0].season.error is :measured(_, _)
    }

    if has_two_days_of_each_type(survey.sites[number], visit => not visit.parties.is_empty()) {
      expect found.all(figure => figure.season.error is :measured(_, _))
    }
  }
}
