// Builds small surveys for tests.
import ./intake
import ./survey { Lake }

const eight_hour_shifts: [Str] = ["AM,06:00,14:00,0.25", "PM,14:00,22:00,0.75"]
const ten_hour_shift: [Str] = [",Day,08:00,18:00,1"]

// June 2026 has 22 weekdays and 8 weekend days.
pub fn june_lake(
  counts: [Str],
  interviews: [Str] = [],
  catches: [Str] = [],
  shifts: [Str] = eight_hour_shifts,
) -> Lake {
  files = intake.Files {
    lakes: "lake,first_day,last_day\nMirror,2026-06-01,2026-06-30\n",
    holidays: none,
    shifts: "shift,start,end,probability\n" + shifts.join("\n"),
    counts: in_june("lake,date,shift,time,anglers", counts),
    interviews: in_june("lake,date,shift,interview,anglers,hours,trip", interviews),
    catches: in_june("lake,date,interview,species,kept,released", catches),
  }

  intake.read_survey(files)[0]
}

// Each count, interview and catch begins with its month and day, and each shift with its month.
pub fn pond(
  first_day: Str,
  last_day: Str,
  counts: [Str],
  interviews: [Str] = [],
  catches: [Str] = [],
  shifts: [Str] = ten_hour_shift,
) -> intake.Files {
  intake.Files {
    lakes: "lake,first_day,last_day\nPond,2026-{first_day},2026-{last_day}\n",
    holidays: none,
    shifts: "month,shift,start,end,probability\n" + shifts.join("\n"),
    counts: at_pond("lake,date,shift,time,anglers", counts),
    interviews: at_pond("lake,date,shift,interview,anglers,hours,trip", interviews),
    catches: at_pond("lake,date,interview,species,kept,released", catches),
  }
}

// Several lakes with one shift of ten hours. Each row is as it would be in its file.
pub fn chain(lakes: [Str], counts: [Str], interviews: [Str], catches: [Str]) -> intake.Files {
  intake.Files {
    lakes: "lake,first_day,last_day\n" + lakes.join("\n"),
    holidays: none,
    shifts: "shift,start,end,probability\nDay,08:00,18:00,1\n",
    counts: "lake,date,shift,time,anglers\n" + counts.join("\n"),
    interviews: "lake,date,shift,interview,anglers,hours,trip\n" + interviews.join("\n"),
    catches: "lake,date,interview,species,kept,released\n" + catches.join("\n"),
  }
}

fn at_pond(header: Str, rows: [Str]) -> Text {
  "{header}\n" + rows.map(row => "Pond,2026-{row}\n").join("")
}

// Each row begins with its day of the month.
fn in_june(header: Str, rows: [Str]) -> Text {
  "{header}\n" + rows.map(row => "Mirror,2026-06-{row}\n").join("")
}
