// Builds small surveys for tests.
import ./intake
import ./survey { Lake }

const eight_hour_shifts: [Str] = ["AM,06:00,14:00,0.25", "PM,14:00,22:00,0.75"]

// June 2026 has 22 weekdays and 8 weekend days.
pub fn june_lake(
  counts: [Str],
  interviews: [Str] = [],
  catches: [Str] = [],
  shifts: [Str] = eight_hour_shifts,
) -> Lake {
  files = intake.Files {
    lakes: "lake,first_day,last_day\nMirror,2026-06-01,2026-06-30\n",
    holidays: none,
    shifts: "shift,start,end,probability\n" + shifts.join("\n"),
    counts: in_june("lake,date,shift,time,anglers", counts),
    interviews: in_june("lake,date,shift,interview,anglers,hours,trip", interviews),
    catches: in_june("lake,date,interview,species,kept,released", catches),
  }

  intake.read_survey(files)[0]
}

// Each row begins with its day of the month.
fn in_june(header: Str, rows: [Str]) -> Text {
  "{header}\n" + rows.map(row => "Mirror,2026-06-{row}\n").join("")
}
