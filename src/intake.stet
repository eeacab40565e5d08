// Turns a survey's CSV files into lakes, and refuses every row that doesn't fit the others.
import csv
import time { Date }
import unicode
import ./calendar { Season }
import ./sheet { Refusal }
import ./survey { Lake }

// The text of each file.
pub data Files { lakes: Text, holidays: Text? }

// Stops at the first file with mistakes, since the later ones refer to its rows.
pub fn read_survey(files: Files) -> List<Lake> {
  var holidays = Set<Date>()
  if files.holidays is some(text) {
    sheet.each_row<HolidayRow>("holidays.csv", text, [], row => { _ = holidays.add(row.date) })
  }

  var intake = Intake { holidays }
  sheet.each_row<LakeRow>("lakes.csv", files.lakes, [], row => intake.add_lake(row))
  if intake.lakes.is_empty() {
    fail sheet.Mistakes { messages: ["lakes.csv: there are no lakes"] }
  }

  intake.lakes.values()
}

// Lakes are kept under the `unicode.name_key` of their names.
type Intake { holidays: Set<Date>, lakes: Map<Text, Lake> = Map() }

type Name = Text where is_name(it), "must be one line of text, and not blank"

fn is_name(text: Str) -> Bool {
  not unicode.trim(text).is_empty() and not text.chars.any(char => char.is_unsafe_to_print())
}

data HolidayRow { date: Date }
HolidayRow is csv.Csv

data LakeRow { lake: Name, first_day: Date, last_day: Date }
LakeRow is csv.Csv

fn Intake.add_lake(edit self, row: LakeRow) {
  key = unicode.name_key(row.lake)
  if @lakes.has(key) { fail Refusal { reason: "{row.lake} is listed twice" } }
  if row.last_day < row.first_day { fail Refusal { reason: "the season ends before it begins" } }

  season = Season { first_day: row.first_day, last_day: row.last_day, holidays: @holidays }
  @lakes[key] = Lake(row.lake, season)
}
