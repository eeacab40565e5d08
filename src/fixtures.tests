// Builds small surveys for tests, and checks their estimates.
import ./estimate { Estimate }
import ./export
import ./intake { Files }
import ./results { LakeResults }
import ./survey { Lake }

pub const lakes_header = "lake,first_day,last_day\n"
pub const shifts_header = "lake,month,day_type,shift,start,end,probability\n"
pub const counts_header = "lake,date,shift,time,anglers\n"
pub const interviews_header = "lake,date,shift,interview,anglers,hours,trip\n"
pub const catches_header = "lake,date,interview,species,kept,released\n"

// One lake's survey in 2026. Each row is as it would be under its header, without the lake or the
// year.
pub data Sketch {
  name: Text = "Pond",
  first_day: Text = "06-01",
  last_day: Text = "06-30",
  shifts: List<Text> = [",,Day,08:00,18:00,1"],
  counts: List<Text> = [],
  interviews: List<Text> = [],
  catches: List<Text> = [],
}

pub fn files_of(lakes: [Sketch]) -> Files {
  var files = Files {
    lakes: lakes_header,
    holidays: none,
    shifts: shifts_header,
    counts: counts_header,
    interviews: interviews_header,
    catches: catches_header,
  }

  for lake in lakes {
    files.lakes.add("{lake.name},2026-{lake.first_day},2026-{lake.last_day}\n")
    for row in lake.shifts { files.shifts.add("{lake.name},{row}\n") }
    for row in lake.counts { files.counts.add("{lake.name},2026-{row}\n") }
    for row in lake.interviews { files.interviews.add("{lake.name},2026-{row}\n") }
    for row in lake.catches { files.catches.add("{lake.name},2026-{row}\n") }
  }

  files
}

pub fn Sketch.files(self) -> Files { files_of([self]) }

pub fn Sketch.lake(self) -> Lake { intake.read_survey(@files())[0] }

// The sketch that most worked examples share. June 2026 has 22 weekdays and 8 weekend days.
pub fn june_lake(
  take counts: List<Text>,
  take interviews: List<Text> = [],
  take catches: List<Text> = [],
) -> Lake {
  shifts: List<Text> = [",,AM,06:00,14:00,0.25", ",,PM,14:00,22:00,0.75"]
  Sketch { name: "Mirror", shifts, counts, interviews, catches }.lake()
}

// Five weekdays with one shift of ten hours, which give 150 hours and 25 bass.
pub const small_survey = Sketch {
  name: "L",
  last_day: "06-05",
  counts: ["06-01,Day,09:00,2", "06-02,Day,09:00,4"],
  interviews: ["06-01,Day,1,1,2,finished", "06-02,Day,1,1,2,finished"],
  catches: ["06-01,1,Bass,1,0"],
}

// Every lake's rows, without the header.
pub fn csv_report(files: Files) -> Text {
  intake.read_survey(files)
    .map(lake => export.for_lake(LakeResults(lake), is_first: false))
    .join("")
}

pub fn expect_estimate(found: Estimate, value: F64, standard_error: F64, degrees_of_freedom: Int) {
  :measured(measured) = found else panic("it has no error")
  expect measured.value.is_near(value, 1e-9)
  expect measured.variance.sqrt().is_near(standard_error, 1e-9)
  expect measured.degrees_of_freedom == degrees_of_freedom
}
