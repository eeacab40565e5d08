// Runs the real main on a simulated machine. The tests here are of its formats, its reading of the
// folder and its exit codes. Those in end_to_end/ share these helpers, and have a file for each
// topic.
import server/scenarios { CommandResult, run_command, start_command, write_file }
import ./intake { Files }

// Runs a test's commands on a machine that has the sample survey in the folder `survey`.
pub fn with_sample(scene: fn()) {
  scenarios.run(main, autostart: false, () => {
    for (name, contents) in sample { write_file("survey/{name}", contents) }
    scene()
  })
}

const sample: [(Str, [u8])] = embed "../sample/"
const sample_summary: Str = embed "../test/summary.txt"

// Expects this of a run on the files, with these options.
pub fn expect_run(files: Files, options: Str, expected: CommandResult) {
  scenarios.run(main, autostart: false, () => {
    write_file("survey/lakes.csv", files.lakes)
    if files.holidays is some(text) { write_file("survey/holidays.csv", text) }
    write_file("survey/shifts.csv", files.shifts)
    write_file("survey/counts.csv", files.counts)
    write_file("survey/interviews.csv", files.interviews)
    write_file("survey/catches.csv", files.catches)
    expect run_command("survey {options}") == expected
  })
}

pub fn expect_csv(files: Files, rows: Str, options: Str = "--format csv") {
  header = "lake,level,month,day_type,measure,species,status,estimate,"
    + "standard_error,margin_95,standard_error_at_least,days,days_covered,notes"
  expect_run(files, options, CommandResult { stdout: "{header}\n{rows}\n" })
}

pub fn expect_refusal(files: Files, message: Str) {
  expect_run(files, "--format csv", CommandResult { exit_code: 1, stderr: "creel: {message}\n" })
}

test "the sample's summary" with scenarios {
  with_sample(() => {
    expect run_command("survey") == CommandResult { stdout: sample_summary }
  })
}

test "the other formats add each group's figures" with scenarios {
  with_sample(() => {
    groups = run_command("survey --format groups").stdout
    expect groups.count("Hours fished") == 10
    expect sample_summary.lines().all(line => groups.lines().has(line))
    expect run_command("survey --format csv").stdout
      .contains("Otter Pond,group,2026-05,weekday,hours,,unestimated,,,,,9,0,not_sampled\n")
  })
}

test "mistakes in the data exit with 1, and print no estimates" with scenarios {
  with_sample(() => {
    write_file("survey/lakes.csv", "lake,first_day\n")
    expect run_command("survey") == CommandResult {
      exit_code: 1,
      stderr: "creel: lakes.csv: there's no column named last_day\n",
    }
  })
}

test "a missing file or a wrong command line exits with 2" with scenarios {
  with_sample(() => {
    expect run_command("x")
      == CommandResult { exit_code: 2, stderr: "creel: \"x/lakes.csv\": no such file or folder\n" }
    expect run_command("").exit_code == 2
    expect run_command("--help").stdout.contains("usage")
  })
}

test "a reader that goes away ends the tool with 141" with scenarios {
  with_sample(() => {
    process = start_command("survey")
    process.close_output()
    expect process.wait_for_exit(1m) == 141
  })
}

test "a missing catches.csv isn't taken for no catch" with scenarios {
  with_sample(() => {
    for (name, contents) in sample {
      if name != "catches.csv" { write_file("other/{name}", contents) }
    }

    expect run_command("other") == CommandResult {
      exit_code: 2,
      stderr: "creel: \"other/catches.csv\": no such file or folder\n",
    }
  })
}

test "without holidays.csv, no day is a holiday" with scenarios {
  with_sample(() => {
    for (name, contents) in sample {
      if name != "holidays.csv" { write_file("plain/{name}", contents) }
    }

    found = run_command("plain")
    expect found.exit_code == 0
      and found.stdout.count("Holidays counted as weekend days: none") == 2
  })
}

test "a holidays.csv that can't be read isn't taken for a missing one" with scenarios {
  with_sample(() => {
    write_file("survey/holidays.csv", concat(["date,name\n2026-06-24,F", [u8(0xea)], "te\n"]))
    found = run_command("survey")
    expect found.exit_code == 2 and found.stdout == "" and found.stderr.contains("holidays.csv")
  })
}

test "a holidays.csv that's named in capitals isn't passed over" with scenarios {
  with_sample(() => {
    for (name, contents) in sample {
      write_file("other/{name.replace("holidays", "Holidays")}", contents)
    }

    expect run_command("other") == CommandResult {
      exit_code: 2,
      stderr: "creel: \"other/holidays.csv\": no such file or folder\n",
    }
  })
}
