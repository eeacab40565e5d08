import random
import ./draws
import ./fixtures {
  catches_header, counts_header, csv_report, interviews_header, lakes_header, shifts_header,
}
import ./merging { Grouping }

// These tests are about the files' own text, so they write out whole rows in place of a Sketch.
const valid = Files {
  lakes: lakes_header + "Mirror,2026-06-01,2026-06-30\n",
  holidays: none,
  shifts: "shift,start,end,probability\nAM,06:00,14:00,0.4\nPM,14:00,22:00,0.6\n",
  counts: counts_header,
  interviews: interviews_header,
  catches: catches_header,
}

fn mistakes(files: Files) -> List<Text> {
  _ = read_survey(files) catch e { return e.messages }
  []
}

test "a file may be as a spreadsheet saves it" {
  lakes = "\u{feff}Last_Day, Lake ,county,first_day\r\n2026-06-30,\"Long, Upper\",Ash, 2026-06-01\r\n,,,\r\n"
  expect read_survey(Files { ..valid, lakes }).map(lake => lake.name) == ["Long, Upper"]
}

test "every mistake in lakes.csv is named, with its line" {
  lakes = valid.lakes + """
    MIRROR,2026-07-01,2026-07-31
    Long,2026-06-30,2026-06-01
    Round,2026-02-30,2026-06-01
    Red\u{1b}[31m,2026-06-01,2026-06-30
    Short,2026-06-01
    """
  expect mistakes(Files { ..valid, lakes }) == [
    "lakes.csv:3: MIRROR is listed twice",
    "lakes.csv:4: the season ends before it begins",
    "lakes.csv:5: first_day: must be a date, such as 2026-01-02",
    "lakes.csv:6: lake: must be one line of text, and not blank",
    "lakes.csv:7: a row has a different number of cells than the header",
  ]
}

test "a file needs its columns, and a survey needs a lake" {
  expect mistakes(Files { ..valid, holidays: "day\n" })
    == ["holidays.csv: there's no column named date"]
  expect mistakes(Files { ..valid, holidays: "" }) == ["holidays.csv: there's no column named date"]
  expect mistakes(Files { ..valid, lakes: lakes_header }) == ["lakes.csv: there are no lakes"]
}

test "a shift applies to the strata that its row matches" {
  lakes = valid.lakes + "Long,2026-06-01,2026-07-31\n"
  rows = shifts_header + """
    ,6,,AM,06:00,14:00,0.5
    ,6,weekday,PM,14:00,22:00,0.5
    ,6,weekend,Late,14:00,02:00,0.5
    long,7,weekend,Day,06:00,22:00,1
    """
  names = read_survey(Files { ..valid, lakes, shifts: rows })
    .map(lake => lake.strata.map((_, stratum) => stratum.shifts.keys().join("+")).join(","))
  expect names == ["am+pm,am+late", "am+pm,am+late,,day"]
}

test "any of the optional columns of shifts.csv may be left out" {
  optional = each("", "lake,") + each("", "month,") + each("", "day_type,")
  blanks = ",".repeat(optional.count(","))
  rows = optional + valid.shifts.lines().join("\n{blanks}")
  expect csv_report(Files { ..interviewed, shifts: rows }) == csv_report(interviewed)
}

test "every mistake in shifts.csv is named" {
  rows = shifts_header + """
    ,,,AM,06:00,14:00,0.5
    ,,weekend,am,14:00,15:00,0.5
    ,,,Night,22:00,06:01,0.5
    ,,,PM,14:00,14:00,0.5
    ,,,PM,14:00,22:00,0
    ,,,PM,14:00,22:00,50
    Long,,,PM,14:00,22:00,0.5
    ,,,PM,2 pm,22:00,0.5
    """
  expect mistakes(Files { ..valid, shifts: rows }) == [
    "shifts.csv:3: am is listed twice for Mirror on 2026-06 weekends",
    "shifts.csv:4: Night overlaps AM for Mirror on 2026-06 weekdays",
    "shifts.csv:5: the shift ends as it starts",
    "shifts.csv:6: probability: must be from 0.000001 to 1",
    "shifts.csv:7: probability: must be from 0.000001 to 1",
    "shifts.csv:8: Long isn't in lakes.csv",
    "shifts.csv:9: start: must be a time on the 24-hour clock, such as 14:30",
  ]
}

// The length that a lone shift is given, or none if it's refused.
fn minutes_of_shift(start: Str, end: Str) -> Int? {
  rows = shifts_header + ",,,Only,{start},{end},1"
  lakes = read_survey(Files { ..valid, shifts: rows }) catch _ { return none }
  lakes[0].strata.values()[0].shifts.values()[0].minutes()
}

fn on_12_hour_clock(minute: Int) -> Text {
  "{(minute / 60 + 11) % 12 + 1}:{(minute % 60).zero_pad(2)}"
}

test "no shift that's typed on a 12-hour clock is taken to be longer than it was" {
  for start in 0..1440 by 30 {
    for minutes in 30..1440 by 30 {
      found = minutes_of_shift(on_12_hour_clock(start), on_12_hour_clock(start + minutes))
      expect (found else 0) <= minutes
    }
  }
}

test "a shift that ends before it starts has to start from 13:00 on, or end at 00:00" {
  expect minutes_of_shift(each("00:02", "12:00", "12:59"), "00:01") is none
  expect minutes_of_shift("12:00", each("01:00", "11:59")) is none
  expect minutes_of_shift("13:00", "12:59") == 1439
  expect minutes_of_shift("00:01", each("00:00", "24:00")) == 1439
  expect minutes_of_shift("24:00", "06:00") == 360
}

test "a day's probabilities add up to 1, give or take rounding" {
  third = each("0.33", "0.333333333333333")
  thirds = ",,,A,06:00,10:00,{third}\n,,,B,10:00,14:00,{third}\n,,,C,14:00,18:00,{third}\n"
  expect mistakes(Files { ..valid, shifts: shifts_header + thirds }).is_empty()
  expect mistakes(Files { ..valid, shifts: shifts_header + ",,weekend,A,06:00,10:00,0.9" })
    == ["shifts.csv: the probabilities for Mirror on 2026-06 weekends add up to 0.9, not 1"]
}

test "every lake's probabilities must add up to between 0.99 and 1.01" {
  lakes = valid.lakes + "Long,2026-06-06,2026-06-07\n"
  rows =
    shifts_header + ",,,AM,06:00,14:00,0.5\nMirror,,,PM,14:00,22:00,0.5\nLong,,,PM,14:00,22:00,"
  expect mistakes(Files { ..valid, lakes, shifts: rows + each("0.49", "0.51") }).is_empty()

  (chance, total) = each(("0.489999", "0.989999"), ("0.510001", "1.010001"))
  expect mistakes(Files { ..valid, lakes, shifts: rows + chance })
    == ["shifts.csv: the probabilities for Long on 2026-06 weekends add up to {total}, not 1"]
}

test "shifts and holidays outside the season are allowed, and change nothing" {
  rows = shifts_header + ",,,AM,06:00,14:00,0.4\n,,,PM,14:00,22:00,0.6\n,7,,Day,06:00,22:00,1\n"
  holidays = "date\n2026-05-25\n2026-07-03\n2026-07-03\n"
  expect csv_report(Files { ..interviewed, shifts: rows, holidays }) == csv_report(interviewed)
}

const wrong_years = "holidays.csv: none of its dates is in the year of any lake's season"

test "one holiday in any year of any lake's season is enough, but not one between seasons" {
  lakes = valid.lakes + "Long,2028-12-31,2030-01-01\n"
  last_year = "date\n2025-05-26\n"
  expect mistakes(Files { ..valid, lakes, holidays: last_year + each("2026-07-04", "2029-07-04") })
    .is_empty()
  expect mistakes(Files { ..valid, lakes, holidays: last_year + "2027-07-04" }) == [wrong_years]
}

// Days from 2024-12-31, over about five years.
type Offset = Int where 0 <= it <= 1830

fn date_at(offset: Offset) -> Date {
  Date.of(2024, 12, 31)?.plus_days(offset) else panic("it's before 2031")
}

test "holidays are refused just when there are some, and no day of a season is in any's year" (
  first_season: (Offset, Offset),
  second_season: (Offset, Offset)?,
  offsets: List<Offset>,
) {
  var lakes = "{lakes_header}", years = Set<Int>()
  for number, season in [some(first_season), second_season] {
    (a, b) = season else continue
    (first_day, last_day) = (date_at(min(a, b)), date_at(max(a, b)))
    lakes.add("Lake {number},{first_day},{last_day}\n")
    for date in first_day.through(last_day) { years.add(date.year) }
  }

  dates = offsets.map(offset => date_at(offset))
  holidays = "date\n" + dates.map(date => "{date}\n").join("")
  found = mistakes(Files { ..valid, lakes, holidays })
  if dates.is_empty() or dates.any(date => years.has(date.year)) {
    expect found.is_empty()
  } else {
    expect found == [wrong_years]
  }
}

test "counts go to their own day's group, in any order" {
  counts = counts_header + """
    Mirror,2026-06-19,AM,07:00,0
    Mirror,2026-06-30,PM,14:00,4
    Mirror,2026-06-01,AM,07:00,2
    mirror,2026-06-30,am,14:00,3
    """
  lake = read_survey(Files { ..valid, counts, holidays: "date\n2026-06-19" })[0]
  groups = Grouping(lake).groups
  expect groups.map(group => (group.sampled_days.size, group.worked_shifts().size))
    == [(2, 3), (1, 1)]
}

test "every mistake in counts.csv is named" {
  counts = counts_header + """
    Mirror,2026-06-01,AM,07:00,2
    Mirror,2026-06-01,AM,7:00,3
    Mirror,2026-07-01,AM,07:00,2
    Mirror,2026-06-01,Night,07:00,2
    Mirror,2026-06-01,PM,02:30,2
    Mirror,2026-06-01,AM,08:00,-1
    Mirror,2026-06-01,AM,09:00,
    Mirror,2026-05-31,AM,07:00,2
    Long,2026-06-01,AM,07:00,2
    """
  expect mistakes(Files { ..valid, counts }) == [
    "counts.csv:3: that shift already has a count at 07:00",
    "counts.csv:4: 2026-07-01 is outside the season at Mirror",
    "counts.csv:5: shifts.csv has no shift Night for Mirror on 2026-06-01",
    "counts.csv:6: 02:30 is outside PM, 14:00 to 22:00",
    "counts.csv:7: anglers: must be from 0 to 4294967295",
    "counts.csv:8: anglers: is empty, but must be a whole number",
    "counts.csv:9: 2026-05-31 is outside the season at Mirror",
    "counts.csv:10: Long isn't in lakes.csv",
  ]
}

test "ditto marks in an ignored column don't swallow the rows between them" {
  counts = """
    lake,date,shift,time,anglers,weather
    Mirror,2026-06-01,AM,07:00,2,calm
    Mirror,2026-06-02,AM,07:00,3,"
    Mirror,2026-06-03,AM,07:00,40,"
    """
  expect mistakes(Files { ..valid, counts })
    == ["counts.csv:3: a quote takes in the rows below it, up to the next quote"]
}

test "a count at midnight can't be entered twice, as 24:00 and as 00:00" {
  counts = counts_header + "Mirror,2026-06-01,Long,24:00,2\nMirror,2026-06-01,Long,00:00,2\n"
  times = each("22:00,04:00", "18:00,24:00", "18:00,00:00", "00:00,06:00", "24:00,06:00")
  expect mistakes(Files { ..valid, shifts: shifts_header + ",,,Long,{times},1", counts })
    == ["counts.csv:3: that shift already has a count at 00:00"]

  // In a shift that lasts all day, they're its start and its end.
  expect mistakes(Files { ..valid, shifts: shifts_header + ",,,Long,00:00,24:00,1", counts })
    .is_empty()
}

const interviewed = Files {
  ..valid,
  counts: counts_header + """
    Mirror,2026-06-01,AM,07:00,2
    Mirror,2026-06-01,PM,15:00,2
    Mirror,2026-06-02,AM,07:00,2
    """,
  interviews: interviews_header + """
    Mirror,2026-06-01,AM,1,2,1.333333333,finished
    Mirror,2026-06-01,PM,2,1,0.1,unfinished
    Mirror,2026-06-02,AM,1,1,3,finished

    """,
}

test "a catch joins its own day's interview, and a species has one spelling" {
  catches = catches_header + "Mirror,2026-06-02,1,Pike,0,1\nMirror,2026-06-01,2,PIKE,2,0\n"
  lake = read_survey(Files { ..interviewed, catches })[0]
  weekdays = Grouping(lake).groups[0]
  expect lake.species.keys() == ["Pike"]
  expect weekdays.interviews().map(interview => interview.catches.map(fish => fish.kept))
    == [[], [2], [0]]
  expect weekdays.interviews().map(interview => interview.has_no_catch()) == [true, false, false]
}

test "names match whatever their case, in every file" {
  files = Files {
    ..valid,
    lakes: lakes_header + "Étang,2026-06-01,2026-06-30\n",
    shifts: shifts_header + "ÉTANG,,,Journée,06:00,22:00,1\n",
    counts: counts_header + "étang,2026-06-01,journée,07:00,2\n",
    interviews: interviews_header + "ÉTANG,2026-06-01,JOURNÉE,Ab,1,2,finished\n",
    catches: catches_header + "étang,2026-06-01,aB,Doré,3,0\n",
  }

  expect csv_report(files).contains("Étang,season,,,kept,Doré,partial,1056.00,")
  interviews = files.interviews + "Étang,2026-06-01,Journée,AB,1,2,finished\n"
  expect mistakes(Files { ..files, interviews })
    == ["interviews.csv:3: Étang already has an interview AB on 2026-06-01"]
}

fn in_any_case(text: Str, edit rng: random.Rng) -> Text {
  text.bytes.map(byte => if rng.below(2) == 0 { byte.upper_ascii() } else { byte }).utf8_lossy()
}

// Lakes and species are reported as lakes.csv and catches.csv spell them, so those are left alone.
test "no capital letter in shifts, counts or interviews changes the report" (seed: u32) {
  var rng = random.new(seed)
  files = draws.survey(seed).files()
  shifts = in_any_case(files.shifts, edit rng)
  counts = in_any_case(files.counts, edit rng)
  interviews = in_any_case(files.interviews, edit rng)
  expect csv_report(Files { ..files, shifts, counts, interviews }) == csv_report(files)
}

test "hours are rounded to four places" {
  interviews = interviews_header + "Mirror,2026-06-01,AM,1,1,1.66666,finished\n"
  lake = read_survey(Files { ..interviewed, interviews })[0]
  weekdays = Grouping(lake).groups[0]
  expect weekdays.interviews()[0].hours == 1.6667
}

test "the limit of 24 hours applies after rounding, to either kind of trip" {
  trip = each("finished", "unfinished")
  interviews = interviews_header + """
    Mirror,2026-06-01,AM,1,3,24,{trip}
    Mirror,2026-06-01,AM,2,1,24.00004,{trip}
    Mirror,2026-06-01,AM,3,1,24.00006,{trip}
    Mirror,2026-06-01,AM,4,1,900000000000000,{trip}
    """
  expect mistakes(Files { ..interviewed, interviews }) == [
    "interviews.csv:4: hours: must be at most 24",
    "interviews.csv:5: hours: must be at most 24",
  ]
}

type TripMinutes = Int where 1 <= it <= 2 * 1440

test "any interview is refused, by its line, just when it lasted more than a day" (
  seed: u32,
  choice: u16,
  minutes: TripMinutes,
) {
  files = draws.survey(seed).files()
  var rows = files.interviews.lines().map(line => line.split(',').map(cell => "{cell}"))
  if rows.size == 1 { return }
  changed = 1 + Int(choice) % (rows.size - 1)
  rows[changed][5] = "{F64(minutes) / 60.0}"

  found = mistakes(Files { ..files, interviews: rows.map(row => row.join(",")).join("\n") })
  if minutes > 1440 {
    expect found == ["interviews.csv:{changed + 1}: hours: must be at most 24"]
  } else {
    expect found.is_empty()
  }
}

test "every mistake in interviews.csv is named" {
  interviews = interviewed.interviews + """
    Mirror,2026-06-01,PM,1,1,1,finished
    Mirror,2026-06-03,AM,3,1,1,finished
    Mirror,2026-06-02,PM,3,1,1,finished
    Mirror,2026-06-01,AM,3,0,1,finished
    Mirror,2026-06-01,AM,3,1,0,finished
    Mirror,2026-06-01,AM,3,1,1e300,finished
    Mirror,2026-06-01,AM,3,1,1,yes
    """
  expect mistakes(Files { ..interviewed, interviews }) == [
    "interviews.csv:5: Mirror already has an interview 1 on 2026-06-01",
    "interviews.csv:6: counts.csv has no count for Mirror on 2026-06-03",
    "interviews.csv:7: counts.csv has no count for Mirror in PM on 2026-06-02",
    "interviews.csv:8: anglers: must be at least 1",
    "interviews.csv:9: hours: must be at least 0.0001",
    "interviews.csv:10: hours: is out of range",
    "interviews.csv:11: trip: must be one of the allowed values (finished, unfinished)",
  ]
}

test "every mistake in catches.csv is named" {
  catches = catches_header + """
    Mirror,2026-06-01,1,Pike,1,0
    Mirror,2026-06-01,1,pike,1,0
    Mirror,2026-06-02,2,Pike,1,0
    Mirror,2026-06-03,1,Pike,1,0
    """
  expect mistakes(Files { ..interviewed, catches }) == [
    "catches.csv:3: that interview already has a row for Pike",
    "catches.csv:4: interviews.csv has no interview 2 for Mirror on 2026-06-02",
    "catches.csv:5: interviews.csv has no interview 1 for Mirror on 2026-06-03",
  ]
}

type Sheet = lakes | shifts | counts | interviews | catches

fn Files.sheet(self, name: Sheet) -> edit Text {
  match name {
    :lakes => @lakes
    :shifts => @shifts
    :counts => @counts
    :interviews => @interviews
    :catches => @catches
  }
}

test "a damaged file is refused with a reason, or gives a report" (
  name: Sheet,
  position: u16,
  new_byte: u8?,
) {
  var files = Files { ..interviewed, catches: catches_header + "Mirror,2026-06-01,1,Pike,1,0\n" }
  var bytes = copy files.sheet(name).bytes

  // Positions tend to be small, so counting from the end gets past the header more often.
  index = bytes.size - 1 - Int(position) % bytes.size
  if new_byte is some(byte) { bytes[index] = byte } else { bytes.truncate(index) }
  edit damaged = files.sheet(name)
  damaged = bytes.utf8_lossy()

  report = csv_report(files) catch e {
    expect not e.messages.is_empty()
    return
  }

  expect not report.contains("NaN")
}
