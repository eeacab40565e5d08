// Builds small surveys for tests.
import ./intake
import ./survey { Lake }

// June 2026 has 22 weekdays and 8 weekend days. Both shifts last 8 hours.
pub fn june_lake(counts: [Str], interviews: [Str] = [], catches: [Str] = []) -> Lake {
  files = intake.Files {
    lakes: "lake,first_day,last_day\nMirror,2026-06-01,2026-06-30\n",
    holidays: none,
    shifts: "shift,start,end,probability\nAM,06:00,14:00,0.25\nPM,14:00,22:00,0.75\n",
    counts: in_june("lake,date,shift,time,anglers", counts),
    interviews: in_june("lake,date,shift,interview,anglers,hours,trip", interviews),
    catches: in_june("lake,date,interview,species,kept,released", catches),
  }

  intake.read_survey(files)[0]
}

// Each row begins with its day of the month.
fn in_june(header: Str, rows: [Str]) -> Text {
  "{header}\n" + rows.map(row => "Mirror,2026-06-{row}\n").join("")
}
