// Turns a survey's CSV files into lakes, and refuses every row that doesn't fit the others.
import csv
import time { Date }
import unicode
import ./calendar { DayType, StratumKey, Season }
import ./sheet { Refusal }
import ./shifts { ClockTime, Probability, Shift }
import ./survey { Catch, DayLog, Interview, Lake, PartySize, Stratum, Trip, TripHours, WorkedShift }

// The text of each file.
pub data Files {
  lakes: Text,
  holidays: Text?,
  shifts: Text,
  counts: Text,
  interviews: Text,
  catches: Text,
}

// Stops at the first file with mistakes, since the later ones refer to its rows.
pub fn read_survey(files: Files) -> List<Lake> {
  var holidays = Set<Date>()
  if files.holidays is some(text) {
    sheet.each_row<HolidayRow>("holidays.csv", text, [], row => { _ = holidays.add(row.date) })
  }

  var intake = Intake { holidays }
  sheet.each_row<LakeRow>("lakes.csv", files.lakes, [], row => intake.add_lake(row))
  if intake.lakes.is_empty() {
    fail sheet.Mistakes { messages: ["lakes.csv: there are no lakes"] }
  }

  intake.check_holidays()
  sheet.each_row<ShiftRow>(
    "shifts.csv",
    files.shifts,
    ["lake", "month", "day_type"],
    row => intake.add_shift(row),
  )
  intake.check_probabilities()

  // This comes before the counts, since a worked shift keeps a copy of its Shift.
  for _, edit lake in intake.lakes { lake.record_overruns() }
  sheet.each_row<CountRow>("counts.csv", files.counts, [], row => intake.add_count(row))
  sheet.each_row<InterviewRow>(
    "interviews.csv",
    files.interviews,
    [],
    row => intake.add_interview(row),
  )
  sheet.each_row<CatchRow>("catches.csv", files.catches, [], row => intake.add_catch(row))

  intake.lakes.values()
}

// Lakes and species are kept under the `unicode.name_key` of their names. A species is reported as
// it was first spelled.
type Intake {
  holidays: Set<Date>,
  lakes: Map<Text, Lake> = Map(),
  species: Map<Text, Text> = Map(),
}

type Name = Text where is_name(it), "must be one line of text, and not blank"

fn is_name(text: Str) -> Bool {
  not unicode.trim(text).is_empty() and not text.chars.any(char => char.is_unsafe_to_print())
}

data HolidayRow { date: Date }
HolidayRow is csv.Csv

data LakeRow { lake: Name, first_day: Date, last_day: Date }
LakeRow is csv.Csv

fn Intake.add_lake(edit self, row: LakeRow) {
  key = unicode.name_key(row.lake)
  if @lakes.has(key) { fail Refusal { reason: "{row.lake} is listed twice" } }
  if row.last_day < row.first_day { fail Refusal { reason: "the season ends before it begins" } }

  season = Season { first_day: row.first_day, last_day: row.last_day, holidays: @holidays }
  @lakes[key] = Lake(row.lake, season)
}

// A list that was left over from another year would make this year's holidays count as weekdays.
fn Intake.check_holidays(self) {
  has_current_date =
    @holidays.any(date => @lakes.any((_, lake) => lake.season.touches_year(date.year)))
  if not @holidays.is_empty() and not has_current_date {
    fail sheet.Mistakes {
      messages: ["holidays.csv: none of its dates is in the year of any lake's season"],
    }
  }
}

fn Intake.lake_named(self, name: Str) -> edit Lake fails Refusal {
  @lakes.get(unicode.name_key(name)) else fail Refusal { reason: "{name} isn't in lakes.csv" }
}

// A blank lake, month or type of day stands for all of them.
data ShiftRow {
  lake: Name?,
  month: time.Month?,
  day_type: DayType?,
  shift: Name,
  start: ClockTime,
  end: ClockTime,
  probability: F64,
}

ShiftRow is csv.Csv

fn ShiftRow.applies_to(self, key: StratumKey) -> Bool {
  (@month is none or @month == key.month.month) and (@day_type is none or @day_type == key.day_type)
}

fn Intake.add_shift(edit self, row: ShiftRow) {
  // Times that may have been typed on a 12-hour clock never make a shift of 12 hours or more.
  claim before schedule(_, scheduled, _) {
    if fits_12_hour_clock(scheduled.start) and fits_12_hour_clock(scheduled.end) {
      scheduled.minutes() < 12 * 60
    }
  }

  probability = read_probability(row.probability)
    else fail Refusal { reason: "probability: must be from 0.000001 to 1" }
  shift = Shift { name: row.shift, start: row.start, end: row.end, probability }
  if shift.minutes() == 0 { fail Refusal { reason: "the shift ends as it starts" } }
  if shift.suggests_12_hour_clock() {
    fail Refusal {
      reason: "the shift ends before it starts, so use the 24-hour clock, as in 18:00 for 6 pm",
    }
  }

  if row.lake is some(name) {
    schedule(edit @lake_named(name), shift, row)
  } else {
    for _, edit lake in @lakes { schedule(edit lake, shift, row) }
  }
}

// From 1:00 to 12:59.
spec fn fits_12_hour_clock(moment: ClockTime) -> Bool { 60 <= moment.minute < 13 * 60 }

fn read_probability(number: F64) -> Probability? {
  Probability.of(try shifts.Chance.from_float(number, :half_even))
}

fn schedule(edit lake: Lake, shift: Shift, row: ShiftRow) {
  shift_key = unicode.name_key(shift.name)
  for key in lake.strata.keys() {
    if not row.applies_to(key) { continue }
    place = "{lake.name} on {key.label()}"
    edit stratum = lake.stratum(key) else panic("it's one of the lake's keys")
    if stratum.shifts.has(shift_key) {
      fail Refusal { reason: "{shift.name} is listed twice for {place}" }
    }

    for _, other in stratum.shifts {
      if shift.overlaps(other) {
        fail Refusal { reason: "{shift.name} overlaps {other.name} for {place}" }
      }
    }

    stratum.shifts[shift_key] = shift
  }
}

// A stratum may have no shifts at all. It then can't have samples, and is reported as unestimated.
fn Intake.check_probabilities(self) {
  var messages = List<Text>()
  for _, lake in @lakes {
    for key, stratum in lake.strata {
      total = shifts.total_probability(stratum.shifts.values())
      if stratum.shifts.is_empty() or shifts.is_whole_day(total) { continue }
      messages.push(
        "shifts.csv: the probabilities for {lake.name} on {key.label()} add up to "
          + "{total.text().without_trailing_zeros()}, not 1"
      )
    }
  }

  if not messages.is_empty() { fail sheet.Mistakes { messages } }
}

fn Intake.stratum_on(self, lake_name: Str, date: Date) -> edit Stratum fails Refusal {
  edit lake = @lake_named(lake_name)
  if not lake.season.has(date) {
    fail Refusal { reason: "{date} is outside the season at {lake.name}" }
  }

  lake.stratum(lake.season.stratum_of(date)) else panic("every day of the season has a stratum")
}

data CountRow { lake: Name, date: Date, shift: Name, time: ClockTime, anglers: u32 }
CountRow is csv.Csv

fn Intake.add_count(edit self, row: CountRow) {
  // A count that isn't refused is in its own lake, stratum, day and shift, and replaces none.
  claim if succeeds {
    stored_count(old @lakes, row) is none and stored_count(@lakes, row) == row.anglers
  }

  edit stratum = @stratum_on(row.lake, row.date)
  prove stratum.dates.has(row.date)  // This keeps the proof of Lake's claims short.
  shift_key = unicode.name_key(row.shift)
  shift = stratum.shifts.get(shift_key)
    else fail Refusal { reason: "shifts.csv has no shift {row.shift} for {row.lake} on {row.date}" }
  if not shift.includes(row.time) {
    fail Refusal { reason: "{row.time} is outside {shift.name}, {shift.start} to {shift.end}" }
  }

  edit day = stratum.sampled_days.get_or_insert(row.date, DayLog {})
  edit worked = day.shifts.get_or_insert(shift_key, WorkedShift { shift })
  minute = worked.shift.minutes_into(row.time)
  if worked.counts.has(minute) {
    fail Refusal { reason: "that shift already has a count at {row.time}" }
  }

  worked.counts[minute] = row.anglers
}

spec fn stored_count(lakes: Map<Text, Lake>, row: CountRow) -> u32? {
  worked = try stored_shift(lakes, row.lake, row.date, row.shift)
  worked.counts.get(worked.shift.minutes_into(row.time))
}

spec fn stored_shift(lakes: Map<Text, Lake>, name: Str, date: Date, shift: Str) -> WorkedShift? {
  lake = try lakes.get(unicode.name_key(name))
  stratum = try lake.strata.get(lake.season.stratum_of(date))
  day = try stratum.sampled_days.get(date)
  day.shifts.get(unicode.name_key(shift))
}

// Catches have a file of their own, so an interview is complete without any.
data InterviewRow {
  lake: Name,
  date: Date,
  shift: Name,
  interview: Name,
  anglers: u32,
  hours: F64,
  trip: Trip,
}

InterviewRow is csv.Csv

fn Intake.add_interview(edit self, row: InterviewRow) {
  // An interview that isn't refused is in its own lake, stratum, day and shift, and replaces none.
  claim if succeeds { stored_interview(old @lakes, row) is none }
  claim if succeeds {
    stored_interview(@lakes, row) is some(stored)
      and stored.anglers == row.anglers
      and stored.trip == row.trip
      and survey.Hours.from_float(row.hours, :half_even) == survey.Hours(stored.hours)
  }

  // No trip of more than a day gets into the estimates.
  claim if succeeds {
    stored_interview(@lakes, row) is some(stored) and stored.hours <= 24
  }

  anglers = PartySize.of(row.anglers) else fail Refusal { reason: "anglers: must be at least 1" }
  rounded_hours = survey.Hours.from_float(row.hours, :half_even)
    else fail Refusal { reason: "hours: is out of range" }
  hours = TripHours.of(rounded_hours) else {
    limit = if rounded_hours > 0 { "at most 24" } else { "at least 0.0001" }
    fail Refusal { reason: "hours: must be {limit}" }
  }

  edit day = @stratum_on(row.lake, row.date).sampled_days.get(row.date)
    else fail Refusal { reason: "counts.csv has no count for {row.lake} on {row.date}" }
  id = unicode.name_key(row.interview)
  if day.interview(id) is not none {
    fail Refusal { reason: "{row.lake} already has an interview {row.interview} on {row.date}" }
  }

  edit worked = day.shifts.get(unicode.name_key(row.shift)) else fail Refusal {
    reason: "counts.csv has no count for {row.lake} in {row.shift} on {row.date}",
  }

  worked.interviews[id] = Interview { anglers, hours, trip: row.trip }
}

spec fn stored_interview(lakes: Map<Text, Lake>, row: InterviewRow) -> Interview? {
  worked = try stored_shift(lakes, row.lake, row.date, row.shift)
  worked.interviews.get(unicode.name_key(row.interview))
}

data CatchRow { lake: Name, date: Date, interview: Name, species: Name, kept: u32, released: u32 }
CatchRow is csv.Csv

fn Intake.add_catch(edit self, row: CatchRow) {
  species = copy @species.get_or_insert(unicode.name_key(row.species), row.species)
  edit day = @stratum_on(row.lake, row.date).sampled_days.get(row.date) else fail row.no_interview()
  edit interview = day.interview(unicode.name_key(row.interview)) else fail row.no_interview()
  if interview.catches.any(fish => fish.species == species) {
    fail Refusal { reason: "that interview already has a row for {species}" }
  }

  interview.catches.push(Catch { species, kept: row.kept, released: row.released })
  _ = @lake_named(row.lake).species.add(species)
}

fn CatchRow.no_interview(self) -> Refusal {
  Refusal { reason: "interviews.csv has no interview {@interview} for {@lake} on {@date}" }
}
