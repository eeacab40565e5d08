import ./draws { Site, Stratum }
import ./fixtures { june_lake }
import ./intake
import ./model { Answer, Measure, agrees }
import ./survey { Lake }

fn text_of(lake: Lake, shows_groups: Bool, merges_thin: Bool = false) -> Text {
  for_lake(LakeResults(lake, merges_thin), is_first: true, shows_groups: shows_groups)
}

// The report's lines, with single spaces between their words.
fn plain_lines(lake: Lake) -> List<Text> {
  text_of(lake, shows_groups: true).lines().map(line => line.words().list().join(" "))
}

test "a lake with no samples is reported, with no numbers" {
  expect plain_lines(june_lake([])).filter(line => line.starts_with("Hours fished")) == [
    "Hours fished unestimated - - none of 30",
    "Hours fished unestimated - - none of 22",
    "Hours fished unestimated - - none of 8",
  ]
}

test "a single day never shows zero error, even if nobody was fishing" {
  lake = june_lake(["06-01,AM,07:00,0", "06-06,AM,07:00,0", "06-07,AM,07:00,0"])
  expect plain_lines(lake).filter(line => line.starts_with("Hours fished")) == [
    "Hours fished 0.0 unknown unknown all 30",
    "Hours fished 0.0 unknown unknown all 22",
    "Hours fished 0.0 0.0 ±0.0 all 8",
  ]
  expect plain_lines(lake).has("* {zero_error_note}")
}

test "the summary warns of an error of zero only if it shows one" {
  weekend: List<Text> = ["06-06,AM,07:00,1", "06-07,AM,07:00,1"]
  expect text_of(june_lake(weekend, ["06-06,AM,a,1,2,finished", "06-07,AM,a,1,2,finished"]), false)
    .contains(zero_error_note)

  // The weekend's days agree, but a single weekday leaves the season's error unknown.
  lake = june_lake(
    ["06-01,AM,07:00,1", "06-06,AM,07:00,1", "06-07,AM,07:00,1"],
    ["06-01,AM,a,1,2,finished"],
  )
  expect not text_of(lake, shows_groups: false).contains(zero_error_note)
  expect text_of(lake, shows_groups: true).contains(zero_error_note)
}

test "an error is taken for zero just when it's shown as 0.0, even a hair from 0.05" {
  error = F64.from_bits(u64(Int(0.05.bits()) + each(-2..3)))
  sum = Total { days: 2, days_covered: 2, value: 1.0, error: :measured(error, 12.706 * error) }
  expect sum.has_zero_error() == (total_row(:hours, sum)[2] == "0.0")
}

// The cells of each row of the table that has this title.
fn table_in(report: Str, title: Str) -> List<List<Text>> {
  block = report.split_text("\n\n").first_where(part => part.starts_with("{title}  "))
    else panic("there's no table for {title}")
  block.lines()[1..].map(line => {
    line.split_text("  ").map(cell => "{cell.trim()}").filter(cell => not cell.is_empty())
  })
}

fn number_after(prefix: Str, cell: Str) -> F64? {
  (try cell.strip_prefix(prefix)).replace(",", "").to_float()
}

fn expect_row(cells: [Text], measure: Measure, answer: Answer) {
  species = if measure.species == "" { "all species" } else { measure.species }
  expect cells[0] == match measure.name {
    "hours" => "Hours fished"
    "kept" => "Kept: {species}"
    else => "Released: {species}"
  }

  if answer.value is none {
    expect cells[1..].join("|") == "unestimated|-|-|none of {answer.days}"
    return
  }

  expect agrees(number_after("", cells[1]), answer.value, 0.05)
  expect agrees(number_after("", cells[2]), answer.standard_error, 0.05)
  expect agrees(number_after("at least ", cells[2]), answer.lower_bound, 0.05)
  expect (cells[2] == "unknown") == (answer.standard_error is none and answer.lower_bound is none)
  expect answer.has_margin(number_after("±", cells[3]), 0.05)
  expect (cells[3] == "unknown") == (answer.standard_error is none)
  expect cells[4]
    == if answer.days_covered == answer.days {
      "all {answer.days}"
    } else {
      "only {answer.days_covered} of {answer.days}"
    }
}

fn expect_totals(rows: [List<Text>], sites: [Site], groups: [List<Stratum>]) {
  measures = model.measures(sites)
  expect rows.size == measures.size
  for position, measure in measures {
    expect_row(rows[position], measure, model.answer(groups, measure))
  }
}

fn expect_samples(cells: [Text], months: [Stratum]) {
  visits = months.flat_map(month => month.visits)
  parties = visits.flat_map(visit => visit.parties)
  expect cells[1..6].map(cell => cell.to_int() else panic("it's a count")) == [
    months.sum(month => month.dates.size),
    Set.of(visits.map(visit => visit.date)).size,
    visits.sum(visit => visit.counts.size),
    parties.size,
    parties.count(party => party.hauls.sum(haul => haul.kept + haul.released) == 0),
  ]
  hours = parties.sum(party => F64(party.anglers) * party.hours)
  expect agrees(number_after("", cells[6]), hours, 0.05)
}

test "every table matches the model, and each gap has its note" (seed: u32) {
  merges_thin = each(false, true)
  survey = draws.survey(seed, is_long: merges_thin)
  lakes = intake.read_survey(survey.files())
  for number, site in survey.sites {
    report = text_of(lakes[number], shows_groups: true, merges_thin: merges_thin)
    holidays = site.first_day.through(site.last_day).filter(date => survey.holidays.has(date))
    listed = if holidays.is_empty() { "none" } else { holidays.map(date => "{date}").join(", ") }
    expect report.lines()[1] == "Holidays counted as weekend days: {listed}"

    groups = model.groups(site, merges_thin)
    expect_totals(table_in(report, "Season"), [site], groups)
    samples = table_in(report, "Group")
    expect samples.size == groups.size
    for position, months in groups {
      title = "{model.months_label(months)} {months[0].day_type}s"
      expect_totals(table_in(report, title), [site], [months])
      expect samples[position][0] == title
      expect_samples(samples[position], months)

      sampled = Set.of(months.flat_map(month => month.visits).map(visit => visit.date)).size
      fish = model.answer([months], Measure { name: "kept" })
      expect report.contains("* {title}: unestimated") == (sampled == 0)
      expect report.contains("* {title}: only one day") == (sampled == 1)
      expect report.contains("* {title}: catch is unestimated")
        == (sampled > 0 and fish.value is none)
      expect report.contains("* {title}: all of its interviews are from one day")
        == (sampled > 1 and fish.value is not none and fish.standard_error is none)
      shortened = months.flat_map(month => month.slots.filter(slot => {
        month.next_slots.any(next => slot.start + slot.minutes > 1440 + next.start)
      }))

      for slot in months.flat_map(month => month.slots) {
        overruns = shortened.any(night => night.name == slot.name)
        expect report.contains("* {title}: {slot.name} runs into") == (sampled > 0 and overruns)
      }

      notes = report.lines().filter(line => line.starts_with("* {title}: "))
      expect notes.find_where(note => note.contains("merged, since"))
        == if months.size > 1 { some(0) } else { none }
      expect notes.all(note => report.count(note) == 1)
    }

    shows_zero = report.lines().any(line => line.words().list().join(" ").contains(" 0.0 ±"))
    expect report.contains(zero_error_note) == shows_zero
  }
}

test "the table of all lakes matches the model, and has no note but on a zero error" (seed: u32) {
  merges_thin = each(false, true)
  survey = draws.chain(seed, is_long: merges_thin)
  added = for_all_lakes(results.for_lakes(intake.read_survey(survey.files()), merges_thin))
  groups = survey.sites.flat_map(site => model.groups(site, merges_thin))
  expect added.starts_with("\nAll lakes  ")
  rows = table_in(added[1..], "All lakes")
  expect_totals(rows, survey.sites, groups)

  note = if rows.any(cells => cells[2] == "0.0") { "\n* {zero_error_note}" } else { "" }
  expect added.lines()[2 + rows.size..].join("\n") == note
}
