// These tests run the real main on a simulated machine.
import server/scenarios { CommandResult, run_command, start_command, write_file }

// Runs a test's commands on a machine that has the sample survey in the folder `survey`.
fn with_sample(scene: fn()) {
  scenarios.run(main, autostart: false, () => {
    for (name, contents) in sample { write_file("survey/{name}", contents) }
    scene()
  })
}

const sample: [(Str, [u8])] = embed "../sample/"
const sample_summary: Str = embed "../test/summary.txt"

test "the sample's summary" with scenarios {
  with_sample(() => {
    expect run_command("survey") == CommandResult { stdout: sample_summary }
  })
}

test "the other formats add each group's figures" with scenarios {
  with_sample(() => {
    groups = run_command("survey --format groups").stdout
    expect groups.count("Hours fished") == 10
    expect sample_summary.lines().all(line => groups.lines().has(line))
    expect run_command("survey --format csv").stdout
      .contains("Otter Pond,group,2026-05,weekday,hours,,unestimated,,,,,9,0\n")
  })
}

test "mistakes in the data exit with 1, and print no estimates" with scenarios {
  with_sample(() => {
    write_file("survey/lakes.csv", "lake,first_day\n")
    expect run_command("survey") == CommandResult {
      exit_code: 1,
      stderr: "creel: lakes.csv: there's no column named last_day\n",
    }
  })
}

test "a missing file or a wrong command line exits with 2" with scenarios {
  with_sample(() => {
    expect run_command("x")
      == CommandResult { exit_code: 2, stderr: "creel: \"x/lakes.csv\": no such file or folder\n" }
    expect run_command("").exit_code == 2
    expect run_command("--help").stdout.contains("usage")
  })
}

test "a reader that goes away ends the tool with 141" with scenarios {
  with_sample(() => {
    process = start_command("survey")
    process.close_output()
    expect process.wait_for_exit(1m) == 141
  })
}

test "without holidays.csv, no day is a holiday" with scenarios {
  with_sample(() => {
    for (name, contents) in sample {
      if name != "holidays.csv" { write_file("plain/{name}", contents) }
    }

    found = run_command("plain")
    expect found.exit_code == 0
      and found.stdout.count("Holidays counted as weekend days: none") == 2
  })
}

test "a holidays.csv that can't be read isn't taken for a missing one" with scenarios {
  with_sample(() => {
    write_file("survey/holidays.csv", concat(["date,name\n2026-06-24,F", [u8(0xea)], "te\n"]))
    found = run_command("survey")
    expect found.exit_code == 2 and found.stdout == "" and found.stderr.contains("holidays.csv")
  })
}

test "a holidays.csv that's named in capitals isn't passed over" with scenarios {
  with_sample(() => {
    for (name, contents) in sample {
      write_file("other/{name.replace("holidays", "Holidays")}", contents)
    }

    expect run_command("other") == CommandResult {
      exit_code: 2,
      stderr: "creel: \"other/holidays.csv\": no such file or folder\n",
    }
  })
}

// Five weekdays, of which two were sampled.
const pond = intake.Files {
  lakes: "lake,first_day,last_day\nPond,2026-06-01,2026-06-05\n",
  holidays: none,
  shifts: "day_type,shift,start,end,probability\n,Day,08:00,18:00,1\n",
  counts: """
    lake,date,shift,time,anglers
    Pond,2026-06-01,Day,10:00,2
    Pond,2026-06-03,Day,10:00,4
    """,
  interviews: """
    lake,date,shift,interview,anglers,hours,trip
    Pond,2026-06-01,Day,1,1,2,finished
    Pond,2026-06-03,Day,1,2,3,finished
    """,
  catches: "lake,date,interview,species,kept,released\nPond,2026-06-01,1,Bass,6,0\n",
}

// Expects this of a run on the files, with these options.
fn expect_run(files: intake.Files, options: Str, expected: CommandResult) {
  scenarios.run(main, autostart: false, () => {
    write_file("survey/lakes.csv", files.lakes)
    if files.holidays is some(text) { write_file("survey/holidays.csv", text) }
    write_file("survey/shifts.csv", files.shifts)
    write_file("survey/counts.csv", files.counts)
    write_file("survey/interviews.csv", files.interviews)
    write_file("survey/catches.csv", files.catches)
    expect run_command("survey {options}") == expected
  })
}

test "minutes that were typed as hours are refused" with scenarios {
  (trip, options) = each(("120,unfinished", ""), ("24.0001,finished", "--format csv"))
  interviews = pond.interviews.replace("2,finished", trip)
  expect_run(intake.Files { ..pond, interviews }, options, CommandResult {
    exit_code: 1,
    stderr: "creel: interviews.csv:2: hours: must be at most 24\n",
  })
}

fn expect_csv(files: intake.Files, rows: Str) {
  header = "lake,level,month,day_type,measure,species,status,estimate,"
    + "standard_error,margin_95,standard_error_at_least,days,days_covered,notes"
  expect_run(files, "--format csv", CommandResult { stdout: "{header}\n{rows}\n" })
}

test "the CSV warns of a catch of zero where a clerk saw fish" with scenarios {
  files = intake.Files {
    ..pond,
    counts: """
      lake,date,shift,time,anglers
      Pond,2026-06-01,Day,10:00,0
      Pond,2026-06-03,Day,10:00,0
      """,
    interviews: """
      lake,date,shift,interview,anglers,hours,trip
      Pond,2026-06-01,Day,1,2,3,finished
      """,
    catches: """
      lake,date,interview,species,kept,released
      Pond,2026-06-01,1,Bass,4,1
      """,
  }

  expect_csv(files, """
    Pond,season,,,hours,,complete,0.00,0.00,0.00,,5,5,same_hours uncounted_anglers zero_error
    Pond,season,,,kept,,complete,0.00,0.00,0.00,,5,5,same_hours uncounted_anglers zero_error
    Pond,season,,,kept,Bass,complete,0.00,0.00,0.00,,5,5,same_hours uncounted_anglers zero_error
    Pond,season,,,released,,complete,0.00,0.00,0.00,,5,5,same_hours uncounted_anglers zero_error
    Pond,season,,,released,Bass,complete,0.00,0.00,0.00,,5,5,same_hours uncounted_anglers zero_error
    Pond,group,2026-06,weekday,hours,,complete,0.00,0.00,0.00,,5,5,same_hours uncounted_anglers zero_error
    Pond,group,2026-06,weekday,kept,,complete,0.00,0.00,0.00,,5,5,same_hours uncounted_anglers zero_error
    Pond,group,2026-06,weekday,kept,Bass,complete,0.00,0.00,0.00,,5,5,same_hours uncounted_anglers zero_error
    Pond,group,2026-06,weekday,released,,complete,0.00,0.00,0.00,,5,5,same_hours uncounted_anglers zero_error
    Pond,group,2026-06,weekday,released,Bass,complete,0.00,0.00,0.00,,5,5,same_hours uncounted_anglers zero_error
    """)
}
