import ./draws
import ./fixtures { june_lake }
import ./intake
import ./model { Answer, agrees }

test "what isn't known is blank" {
  lake = june_lake(["01,AM,07:00,3", "02,PM,15:00,3", "06,AM,07:00,1"], ["06,AM,a,1,2,finished"])
  expect to_csv([lake]).lines()[1..] == [
    "Mirror,season,,,hours,,complete,1664.00,,,704.00,30,30",
    "Mirror,season,,,kept,,partial,0.00,,,,30,8",
    "Mirror,season,,,released,,partial,0.00,,,,30,8",
    "Mirror,group,2026-06,weekday,hours,,complete,1408.00,704.00,8945.02,,22,22",
    "Mirror,group,2026-06,weekday,kept,,unestimated,,,,,22,0",
    "Mirror,group,2026-06,weekday,released,,unestimated,,,,,22,0",
    "Mirror,group,2026-06,weekend,hours,,complete,256.00,,,,8,8",
    "Mirror,group,2026-06,weekend,kept,,complete,0.00,,,,8,8",
    "Mirror,group,2026-06,weekend,released,,complete,0.00,,,,8,8",
  ]
}

test "a name can't run as a formula" {
  var lake = june_lake([])
  lake.name = "=1+1"
  expect csv.rows(to_csv([lake]), ',')[1][0] == "'=1+1"
}

fn number_in(cell: Str) -> F64? {
  if cell.is_empty() { return none }
  cell.to_float() else panic("a cell is blank or a number")
}

test "every row matches the model" (seed: u32) {
  survey = draws.survey(seed)
  var expected = List<(Text, Answer)>()
  for site in survey.sites {
    measures = model.measures(site)
    for measure in measures {
      labels = "{site.name},season,,,{measure.name},{measure.species}"
      expected.push((labels, model.answer(site.strata, measure)))
    }

    for stratum in site.strata {
      place = "{site.name},group,{stratum.year}-{stratum.month.zero_pad(2)},{stratum.day_type}"
      for measure in measures {
        expected.push(
          ("{place},{measure.name},{measure.species}", model.answer([stratum], measure))
        )
      }
    }
  }

  lines = to_csv(intake.read_survey(survey.files())).lines().map(line => "{line}")
  expect lines[0]
    == "lake,level,month,day_type,measure,species,status,estimate,"
      + "standard_error,margin_95,standard_error_at_least,days,days_covered"
  expect lines.size == 1 + expected.size
  for position, (labels, answer) in expected {
    cells = lines[1 + position].split(',').list()
    status = if answer.days_covered == answer.days { "complete" } else { "partial" }
    expect cells[..6].join(",") == labels
    expect cells[6] == if answer.value is none { "unestimated" } else { status }
    expect agrees(number_in(cells[7]), answer.value, 0.005)
    expect agrees(number_in(cells[8]), answer.standard_error, 0.005)
    expect answer.has_margin(number_in(cells[9]), 0.005)
    expect agrees(number_in(cells[10]), answer.lower_bound, 0.005)
    expect cells[11..].join(",") == "{answer.days},{answer.days_covered}"
  }
}
