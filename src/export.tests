import ./draws
import ./fixtures { june_lake }
import ./intake
import ./merging { Grouping }
import ./model { Answer, agrees }
import ./report
import ./survey { Lake }

fn csv_of(lakes: [Lake], merges_thin: Bool = false) -> Text {
  List.filled_by(lakes.size, at => for_lake(LakeResults(lakes[at], merges_thin), at == 0)).join("")
}

test "what isn't known is blank" {
  lake = june_lake(
    ["06-01,AM,07:00,3", "06-02,PM,15:00,3", "06-06,AM,07:00,1"],
    ["06-06,AM,a,1,2,finished"],
  )
  expect csv_of([lake]).lines()[1..] == [
    "Mirror,season,,,hours,,complete,1664.00,,,704.00,30,30,one_day",
    "Mirror,season,,,kept,,partial,0.00,,,,30,8,one_day no_interviews",
    "Mirror,season,,,released,,partial,0.00,,,,30,8,one_day no_interviews",
    "Mirror,group,2026-06,weekday,hours,,complete,1408.00,704.00,8945.02,,22,22,",
    "Mirror,group,2026-06,weekday,kept,,unestimated,,,,,22,0,no_interviews",
    "Mirror,group,2026-06,weekday,released,,unestimated,,,,,22,0,no_interviews",
    "Mirror,group,2026-06,weekend,hours,,complete,256.00,,,,8,8,one_day",
    "Mirror,group,2026-06,weekend,kept,,complete,0.00,,,,8,8,one_day",
    "Mirror,group,2026-06,weekend,released,,complete,0.00,,,,8,8,one_day",
  ]
}

test "an error is taken for zero if it's below 0.05, before it's rounded" {
  (error, expected) = each((0.0, "0.00 zero_error"), (0.0499, "0.05 zero_error"), (0.05, "0.05 "))
  sum = Total { days: 2, days_covered: 2, value: 1.0, error: :measured(error, 12.706 * error) }
  cells = row(:season(Grouping(june_lake([]))), :hours, sum, [])
  expect "{cells[8]} {cells[13]}" == expected
}

test "a warning that two shifts give is listed once" {
  sum = Total { days: 2, days_covered: 2, value: 1.0, error: :unknown }
  expect warnings(:hours, sum, [:night_shortened, :night_shortened, :one_day])
    == ["one_day", "night_shortened"]
}

test "a name can't run as a formula" {
  var lake = june_lake([])
  lake.name = "=1+1"
  expect csv.rows(csv_of([lake]), ',')[1][0] == "'=1+1"
}

fn number_in(cell: Str) -> F64? {
  if cell.is_empty() { return none }
  cell.to_float() else panic("a cell is blank or a number")
}

// Each line has these labels, and then this answer.
fn expect_rows(lines: [Text], expected: [(Text, Answer)]) {
  expect lines.size == expected.size
  for position, (labels, answer) in expected {
    cells = lines[position].split(',').list()
    status = if answer.days_covered == answer.days { "complete" } else { "partial" }
    expect cells[..6].join(",") == labels
    expect cells[6] == if answer.value is none { "unestimated" } else { status }
    expect agrees(number_in(cells[7]), answer.value, 0.005)
    expect agrees(number_in(cells[8]), answer.standard_error, 0.005)
    expect answer.has_margin(number_in(cells[9]), 0.005)
    expect agrees(number_in(cells[10]), answer.lower_bound, 0.005)
    expect cells[11..13].join(",") == "{answer.days},{answer.days_covered}"
    expect cells[13].count("zero_error") == if answer.has_zero_error() { 1 } else { 0 }
  }
}

test "every row matches the model" (seed: u32) {
  merges_thin = each(false, true)
  survey = draws.survey(seed, is_long: merges_thin)
  var expected = List<(Text, Answer)>()
  for site in survey.sites {
    measures = model.measures([site])
    groups = model.groups(site, merges_thin)
    for measure in measures {
      labels = "{site.name},season,,,{measure.name},{measure.species}"
      expected.push((labels, model.answer(groups, measure)))
    }

    for months in groups {
      place = "{site.name},group,{model.months_label(months)},{months[0].day_type}"
      for measure in measures {
        expected.push(("{place},{measure.name},{measure.species}", model.answer([months], measure)))
      }
    }
  }

  lines = csv_of(intake.read_survey(survey.files()), merges_thin).lines().map(line => "{line}")
  expect lines[0]
    == "lake,level,month,day_type,measure,species,status,estimate,"
      + "standard_error,margin_95,standard_error_at_least,days,days_covered,notes"
  expect_rows(lines[1..], expected)
}

test "every row for all lakes matches the model" (seed: u32) {
  merges_thin = each(false, true)
  survey = draws.chain(seed, is_long: merges_thin)
  groups = survey.sites.flat_map(site => model.groups(site, merges_thin))
  expected = model.measures(survey.sites).map(measure => {
    (",all_lakes,,,{measure.name},{measure.species}", model.answer(groups, measure))
  })

  rows = for_all_lakes(results.for_lakes(intake.read_survey(survey.files()), merges_thin))
  expect_rows(rows.lines().map(line => "{line}"), expected)
}

// The CSV's words in order, each with a phrase of its note in the text report.
table Word          | phrase: Str                         | is_on_hours: Bool {
  merged            | "merged, since"                     | true
  not_sampled       | "no day was sampled"                | true
  one_day           | "only one day was sampled"          | true
  same_hours        | "gave the same hours"               | true
  night_shortened   | "runs into the next day's shifts"   | true
  no_interviews     | "nobody was interviewed"            | false
  one_interview_day | "interviews are from one day"       | false
  borrowed_rate     | "used the group's catch rate"       | false
  uncounted_anglers | "had interviews but counted nobody" | true
}

// Each note that the text report gives a group, as the group's label and the note's word.
fn notes_in_text(lake: Lake, merges_thin: Bool) -> List<(Text, Word)> {
  text = report.for_lake(LakeResults(lake, merges_thin), is_first: true, shows_groups: true)
  text.lines().filter_map(line => {
    (label, note) = (try line.strip_prefix("* ")).cut(':')
    wording = try note
    word = Word.all.first_where(known => wording.contains(known.phrase))
      else panic("every note has a word")
    some(("{label}", word))
  })
}

test "each row has just the warnings that the text report gives its groups" (seed: u32) {
  merges_thin = each(false, true)
  survey = draws.survey(seed, is_long: merges_thin)
  for lake in intake.read_survey(survey.files()) {
    given = notes_in_text(lake, merges_thin)
    for cells in csv.rows(csv_of([lake], merges_thin), ',')[1..] {
      is_season = cells[1] == "season"
      expected = Word.all
        .filter(word => word.is_on_hours or cells[4] != "hours")
        .filter(word => given.any(((label, noted)) => {
          noted == word and (is_season or label == "{cells[2]} {cells[3]}s")
        }))

      expect cells.size == 14
      expect cells[13].split(' ').filter(word => word != "zero_error").join(" ")
        == expected.map(word => word.name).join(" ")
    }
  }
}

test "a row for all lakes has just the warnings that the text report gives any lake" (seed: u32) {
  merges_thin = each(false, true)
  lakes = intake.read_survey(draws.chain(seed, is_long: merges_thin).files())
  given = lakes.flat_map(lake => notes_in_text(lake, merges_thin)).map(((_, word)) => word)
  for cells in csv.rows(for_all_lakes(results.for_lakes(lakes, merges_thin)), ',') {
    expected =
      Word.all.filter(word => given.has(word) and (word.is_on_hours or cells[4] != "hours"))
    expect cells.size == 14
    expect cells[13].split(' ').filter(word => word != "zero_error").join(" ")
      == expected.map(word => word.name).join(" ")
  }
}

test "no error is shown as zero without a warning" (seed: u32) {
  merges_thin = each(false, true)
  survey = draws.survey(seed, is_long: merges_thin)
  lakes = intake.read_survey(survey.files())
  text = csv_of(lakes, merges_thin) + for_all_lakes(results.for_lakes(lakes, merges_thin))
  for cells in csv.rows(text, ',') {
    if cells[8..11].has("0.00") { expect cells[13].ends_with("zero_error") }
  }
}

test "the random surveys have every kind of note" {
  merges_thin = each(false, true)
  given = List
    .filled_by(40, seed => draws.survey(u32(seed), is_long: merges_thin))
    .flat_map(survey => intake.read_survey(survey.files()))
    .flat_map(lake => notes_in_text(lake, merges_thin))
  for word in Word.all {
    expect given.any(((_, noted)) => noted == word) == (merges_thin or word != :merged)
  }
}
