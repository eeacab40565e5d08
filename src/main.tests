// Runs the real main on a simulated machine. The tests here are of its formats, its reading of the
// folder and its exit codes. Those in end_to_end/ share these helpers, and have a file for each
// topic.
import server/scenarios { CommandResult, run_command, start_command, write_file }
import ./fixtures { Sketch, files_of }
import ./intake { Files }

// Runs a test's commands on a machine that has the sample survey in the folder `survey`.
pub fn with_sample(scene: fn()) {
  scenarios.run(main, autostart: false, () => {
    for (name, contents) in sample { write_file("survey/{name}", contents) }
    scene()
  })
}

const sample: [(Str, [u8])] = embed "../sample/"
const sample_summary: Str = embed "../test/summary.txt"

// Expects this of a run on the files, with these options.
pub fn expect_run(files: Files, options: Str, expected: CommandResult) {
  scenarios.run(main, autostart: false, () => {
    write_file("survey/lakes.csv", files.lakes)
    if files.holidays is some(text) { write_file("survey/holidays.csv", text) }
    write_file("survey/shifts.csv", files.shifts)
    write_file("survey/counts.csv", files.counts)
    write_file("survey/interviews.csv", files.interviews)
    write_file("survey/catches.csv", files.catches)
    expect run_command("survey {options}") == expected
  })
}

pub fn expect_csv(files: Files, rows: Str, options: Str = "--format csv") {
  header = "lake,level,month,day_type,measure,species,status,estimate,"
    + "standard_error,margin_95,standard_error_at_least,days,days_covered,notes"
  expect_run(files, options, CommandResult { stdout: "{header}\n{rows}\n" })
}

pub fn expect_refusal(files: Files, message: Str) {
  expect_run(files, "--format csv", CommandResult { exit_code: 1, stderr: "creel: {message}\n" })
}

test "the sample's summary" with scenarios {
  with_sample(() => {
    expect run_command("survey") == CommandResult { stdout: sample_summary }
  })
}

test "the other formats add each group's figures" with scenarios {
  with_sample(() => {
    groups = run_command("survey --format groups").stdout
    expect groups.count("Hours fished") == 10
    expect sample_summary.lines().all(line => groups.lines().has(line))
    expect run_command("survey --format csv").stdout
      .contains("Otter Pond,group,2026-05,weekday,hours,,unestimated,,,,,9,0,not_sampled\n")
  })
}

test "mistakes in the data exit with 1, and print no estimates" with scenarios {
  with_sample(() => {
    write_file("survey/lakes.csv", "lake,first_day\n")
    expect run_command("survey") == CommandResult {
      exit_code: 1,
      stderr: "creel: lakes.csv: there's no column named last_day\n",
    }
  })
}

test "a missing file or a wrong command line exits with 2" with scenarios {
  with_sample(() => {
    expect run_command("x")
      == CommandResult { exit_code: 2, stderr: "creel: \"x/lakes.csv\": no such file or folder\n" }
    expect run_command("").exit_code == 2
    expect run_command("--help").stdout.contains("usage")
  })
}

test "a reader that goes away ends the tool with 141" with scenarios {
  with_sample(() => {
    process = start_command("survey")
    process.close_output()
    expect process.wait_for_exit(1m) == 141
  })
}

test "without holidays.csv, no day is a holiday" with scenarios {
  with_sample(() => {
    for (name, contents) in sample {
      if name != "holidays.csv" { write_file("plain/{name}", contents) }
    }

    found = run_command("plain")
    expect found.exit_code == 0
      and found.stdout.count("Holidays counted as weekend days: none") == 2
  })
}

test "a holidays.csv that can't be read isn't taken for a missing one" with scenarios {
  with_sample(() => {
    write_file("survey/holidays.csv", concat(["date,name\n2026-06-24,F", [u8(0xea)], "te\n"]))
    found = run_command("survey")
    expect found.exit_code == 2 and found.stdout == "" and found.stderr.contains("holidays.csv")
  })
}

test "a holidays.csv that's named in capitals isn't passed over" with scenarios {
  with_sample(() => {
    for (name, contents) in sample {
      write_file("other/{name.replace("holidays", "Holidays")}", contents)
    }

    expect run_command("other") == CommandResult {
      exit_code: 2,
      stderr: "creel: \"other/holidays.csv\": no such file or folder\n",
    }
  })
}

fn expect_merged_csv(files: Files, rows: Str) {
  expect_csv(files, rows, "--format csv --merge-thin")
}

test "two lone days are merged, but only with --merge-thin" with scenarios {
  pond = Sketch {
    first_day: "06-29",
    last_day: "07-03",
    counts: ["06-29,Day,10:00,2", "07-02,Day,10:00,4"],
    interviews: ["06-29,Day,1,1,2,finished", "07-02,Day,1,1,4,finished"],
    catches: ["06-29,1,Bass,2,0", "07-02,1,Bass,3,4"],
  }

  expect_merged_csv(pond.files(), """
    Pond,season,,,hours,,complete,160.00,50.00,635.30,,5,5,merged
    Pond,season,,,kept,,complete,130.00,25.00,317.65,,5,5,merged
    Pond,season,,,kept,Bass,complete,130.00,25.00,317.65,,5,5,merged
    Pond,season,,,released,,complete,120.00,100.00,1270.60,,5,5,merged
    Pond,season,,,released,Bass,complete,120.00,100.00,1270.60,,5,5,merged
    Pond,group,2026-06+2026-07,weekday,hours,,complete,160.00,50.00,635.30,,5,5,merged
    Pond,group,2026-06+2026-07,weekday,kept,,complete,130.00,25.00,317.65,,5,5,merged
    Pond,group,2026-06+2026-07,weekday,kept,Bass,complete,130.00,25.00,317.65,,5,5,merged
    Pond,group,2026-06+2026-07,weekday,released,,complete,120.00,100.00,1270.60,,5,5,merged
    Pond,group,2026-06+2026-07,weekday,released,Bass,complete,120.00,100.00,1270.60,,5,5,merged
    """)
  expect_csv(pond.files(), """
    Pond,season,,,hours,,complete,160.00,,,,5,5,one_day
    Pond,season,,,kept,,complete,130.00,,,,5,5,one_day
    Pond,season,,,kept,Bass,complete,130.00,,,,5,5,one_day
    Pond,season,,,released,,complete,120.00,,,,5,5,one_day
    Pond,season,,,released,Bass,complete,120.00,,,,5,5,one_day
    Pond,group,2026-06,weekday,hours,,complete,40.00,,,,2,2,one_day
    Pond,group,2026-06,weekday,kept,,complete,40.00,,,,2,2,one_day
    Pond,group,2026-06,weekday,kept,Bass,complete,40.00,,,,2,2,one_day
    Pond,group,2026-06,weekday,released,,complete,0.00,,,,2,2,one_day
    Pond,group,2026-06,weekday,released,Bass,complete,0.00,,,,2,2,one_day
    Pond,group,2026-07,weekday,hours,,complete,120.00,,,,3,3,one_day
    Pond,group,2026-07,weekday,kept,,complete,90.00,,,,3,3,one_day
    Pond,group,2026-07,weekday,kept,Bass,complete,90.00,,,,3,3,one_day
    Pond,group,2026-07,weekday,released,,complete,120.00,,,,3,3,one_day
    Pond,group,2026-07,weekday,released,Bass,complete,120.00,,,,3,3,one_day
    """)
}

test "a busy opening weekend stands only for its own month" with scenarios {
  pond = Sketch {
    first_day: "04-25",
    last_day: "05-31",
    shifts: ["4,,AM,06:00,12:00,0.6", "4,,PM,12:00,18:00,0.4", "5,,Day,08:00,18:00,1"],
    counts: [
      "04-25,AM,09:00,30", "04-26,PM,14:00,20", "05-09,Day,10:00,4", "04-28,AM,09:00,3",
      "05-05,Day,10:00,1", "05-20,Day,10:00,2",
    ],
    interviews: [
      "04-25,AM,1,2,2,finished", "04-26,PM,1,1,2,finished", "05-09,Day,1,1,2,unfinished",
      "04-28,AM,1,1,2,finished", "05-05,Day,1,1,3,finished", "05-20,Day,1,1,1,finished",
    ],
    catches: ["04-25,1,Trout,4,0", "04-26,1,Trout,1,0", "04-28,1,Trout,1,0", "05-20,1,Trout,1,0"],
  }

  expect_merged_csv(pond.files(), """
    Pond,season,,,hours,,complete,1435.00,1895.05,8154.40,,37,37,merged
    Pond,season,,,kept,,complete,720.00,1652.52,7110.81,,37,37,merged
    Pond,season,,,kept,Trout,complete,720.00,1652.52,7110.81,,37,37,merged
    Pond,season,,,released,,complete,0.00,0.00,0.00,,37,37,merged zero_error
    Pond,season,,,released,Trout,complete,0.00,0.00,0.00,,37,37,merged zero_error
    Pond,group,2026-04+2026-05,weekday,hours,,complete,435.00,125.22,538.83,,25,25,merged
    Pond,group,2026-04+2026-05,weekday,kept,,complete,270.00,210.30,904.92,,25,25,merged
    Pond,group,2026-04+2026-05,weekday,kept,Trout,complete,270.00,210.30,904.92,,25,25,merged
    Pond,group,2026-04+2026-05,weekday,released,,complete,0.00,0.00,0.00,,25,25,merged zero_error
    Pond,group,2026-04+2026-05,weekday,released,Trout,complete,0.00,0.00,0.00,,25,25,merged zero_error
    Pond,group,2026-04+2026-05,weekend,hours,,complete,1000.00,1890.91,8136.58,,12,12,merged
    Pond,group,2026-04+2026-05,weekend,kept,,complete,450.00,1639.09,7053.00,,12,12,merged
    Pond,group,2026-04+2026-05,weekend,kept,Trout,complete,450.00,1639.09,7053.00,,12,12,merged
    Pond,group,2026-04+2026-05,weekend,released,,complete,0.00,0.00,0.00,,12,12,merged zero_error
    Pond,group,2026-04+2026-05,weekend,released,Trout,complete,0.00,0.00,0.00,,12,12,merged zero_error
    """)
}

test "a month with no interviews is merged with the next, and borrows its rate" with scenarios {
  pond = Sketch {
    first_day: "05-28",
    last_day: "07-03",
    counts: [
      "05-28,Day,10:00,1", "05-29,Day,10:00,3", "06-02,Day,10:00,2", "06-17,Day,10:00,4",
      "07-01,Day,10:00,5", "07-03,Day,10:00,3",
    ],
    interviews: [
      "05-28,Day,1,1,2,finished", "05-29,Day,1,1,2,finished", "07-01,Day,1,1,2,finished",
      "07-03,Day,1,2,3,finished",
    ],
    catches: ["05-28,1,Bass,2,0", "07-01,1,Bass,1,0", "07-03,1,Bass,1,0"],
  }

  expect_merged_csv(pond.files(), """
    Pond,season,,,hours,,partial,820.00,244.38,1051.55,,37,27,merged not_sampled
    Pond,season,,,kept,,partial,220.00,175.87,756.78,,37,27,merged not_sampled borrowed_rate
    Pond,season,,,kept,Bass,partial,220.00,175.87,756.78,,37,27,merged not_sampled borrowed_rate
    Pond,season,,,released,,partial,0.00,0.00,0.00,,37,27,merged not_sampled borrowed_rate zero_error
    Pond,season,,,released,Bass,partial,0.00,0.00,0.00,,37,27,merged not_sampled borrowed_rate zero_error
    Pond,group,2026-05,weekday,hours,,complete,40.00,20.00,254.12,,2,2,
    Pond,group,2026-05,weekday,kept,,complete,10.00,10.00,127.06,,2,2,
    Pond,group,2026-05,weekday,kept,Bass,complete,10.00,10.00,127.06,,2,2,
    Pond,group,2026-05,weekday,released,,complete,0.00,0.00,0.00,,2,2,zero_error
    Pond,group,2026-05,weekday,released,Bass,complete,0.00,0.00,0.00,,2,2,zero_error
    Pond,group,2026-05,weekend,hours,,unestimated,,,,,2,0,not_sampled
    Pond,group,2026-05,weekend,kept,,unestimated,,,,,2,0,not_sampled
    Pond,group,2026-05,weekend,kept,Bass,unestimated,,,,,2,0,not_sampled
    Pond,group,2026-05,weekend,released,,unestimated,,,,,2,0,not_sampled
    Pond,group,2026-05,weekend,released,Bass,unestimated,,,,,2,0,not_sampled
    Pond,group,2026-06+2026-07,weekday,hours,,complete,780.00,243.56,1048.02,,25,25,merged
    Pond,group,2026-06+2026-07,weekday,kept,,complete,210.00,175.59,755.55,,25,25,merged borrowed_rate
    Pond,group,2026-06+2026-07,weekday,kept,Bass,complete,210.00,175.59,755.55,,25,25,merged borrowed_rate
    Pond,group,2026-06+2026-07,weekday,released,,complete,0.00,0.00,0.00,,25,25,merged borrowed_rate zero_error
    Pond,group,2026-06+2026-07,weekday,released,Bass,complete,0.00,0.00,0.00,,25,25,merged borrowed_rate zero_error
    Pond,group,2026-06,weekend,hours,,unestimated,,,,,8,0,not_sampled
    Pond,group,2026-06,weekend,kept,,unestimated,,,,,8,0,not_sampled
    Pond,group,2026-06,weekend,kept,Bass,unestimated,,,,,8,0,not_sampled
    Pond,group,2026-06,weekend,released,,unestimated,,,,,8,0,not_sampled
    Pond,group,2026-06,weekend,released,Bass,unestimated,,,,,8,0,not_sampled
    """)
}

test "a season with no interviews isn't merged for the lack of them" with scenarios {
  pond = Sketch {
    first_day: "06-27",
    last_day: "07-03",
    counts: [
      "06-27,Day,10:00,6", "06-29,Day,10:00,2", "06-30,Day,10:00,4", "07-01,Day,10:00,1",
      "07-03,Day,10:00,5",
    ],
  }

  expect_merged_csv(pond.files(), """
    Pond,season,,,hours,,complete,270.00,,,63.25,7,7,one_day
    Pond,season,,,kept,,unestimated,,,,,7,0,one_day no_interviews
    Pond,season,,,released,,unestimated,,,,,7,0,one_day no_interviews
    Pond,group,2026-06,weekday,hours,,complete,60.00,20.00,254.12,,2,2,
    Pond,group,2026-06,weekday,kept,,unestimated,,,,,2,0,no_interviews
    Pond,group,2026-06,weekday,released,,unestimated,,,,,2,0,no_interviews
    Pond,group,2026-06,weekend,hours,,complete,120.00,,,,2,2,one_day
    Pond,group,2026-06,weekend,kept,,unestimated,,,,,2,0,one_day no_interviews
    Pond,group,2026-06,weekend,released,,unestimated,,,,,2,0,one_day no_interviews
    Pond,group,2026-07,weekday,hours,,complete,90.00,60.00,762.36,,3,3,
    Pond,group,2026-07,weekday,kept,,unestimated,,,,,3,0,no_interviews
    Pond,group,2026-07,weekday,released,,unestimated,,,,,3,0,no_interviews
    """)
}

test "a merged group that's still thin is merged again" with scenarios {
  pond = Sketch {
    first_day: "05-29",
    last_day: "07-01",
    counts: ["05-29,Day,10:00,3", "06-10,Day,10:00,2", "07-01,Day,10:00,5"],
    interviews: ["05-29,Day,1,1,2,finished", "07-01,Day,1,1,2,finished"],
    catches: ["05-29,1,Bass,1,0", "07-01,1,Bass,2,0"],
  }

  expect_merged_csv(pond.files(), """
    Pond,season,,,hours,,partial,520.00,306.32,1318.11,,34,24,merged not_sampled
    Pond,season,,,kept,,partial,395.00,308.76,1328.59,,34,24,merged not_sampled borrowed_rate
    Pond,season,,,kept,Bass,partial,395.00,308.76,1328.59,,34,24,merged not_sampled borrowed_rate
    Pond,season,,,released,,partial,0.00,0.00,0.00,,34,24,merged not_sampled borrowed_rate zero_error
    Pond,season,,,released,Bass,partial,0.00,0.00,0.00,,34,24,merged not_sampled borrowed_rate zero_error
    Pond,group,2026-05+2026-06+2026-07,weekday,hours,,complete,520.00,306.32,1318.11,,24,24,merged
    Pond,group,2026-05+2026-06+2026-07,weekday,kept,,complete,395.00,308.76,1328.59,,24,24,merged borrowed_rate
    Pond,group,2026-05+2026-06+2026-07,weekday,kept,Bass,complete,395.00,308.76,1328.59,,24,24,merged borrowed_rate
    Pond,group,2026-05+2026-06+2026-07,weekday,released,,complete,0.00,0.00,0.00,,24,24,merged borrowed_rate zero_error
    Pond,group,2026-05+2026-06+2026-07,weekday,released,Bass,complete,0.00,0.00,0.00,,24,24,merged borrowed_rate zero_error
    Pond,group,2026-05,weekend,hours,,unestimated,,,,,2,0,not_sampled
    Pond,group,2026-05,weekend,kept,,unestimated,,,,,2,0,not_sampled
    Pond,group,2026-05,weekend,kept,Bass,unestimated,,,,,2,0,not_sampled
    Pond,group,2026-05,weekend,released,,unestimated,,,,,2,0,not_sampled
    Pond,group,2026-05,weekend,released,Bass,unestimated,,,,,2,0,not_sampled
    Pond,group,2026-06,weekend,hours,,unestimated,,,,,8,0,not_sampled
    Pond,group,2026-06,weekend,kept,,unestimated,,,,,8,0,not_sampled
    Pond,group,2026-06,weekend,kept,Bass,unestimated,,,,,8,0,not_sampled
    Pond,group,2026-06,weekend,released,,unestimated,,,,,8,0,not_sampled
    Pond,group,2026-06,weekend,released,Bass,unestimated,,,,,8,0,not_sampled
    """)
}

test "a merge passes over an unsampled month, and stands where its first month stood"
    with scenarios {
  pond = Sketch {
    first_day: "05-28",
    last_day: "07-03",
    counts: ["05-28,Day,10:00,2", "07-02,Day,10:00,4", "05-30,Day,10:00,6", "06-06,Day,10:00,3"],
    interviews: [
      "05-28,Day,1,1,2,finished", "07-02,Day,1,1,4,finished", "07-02,Day,2,1,4,finished",
      "05-30,Day,1,1,2,finished", "06-06,Day,1,1,1,finished",
    ],
    catches: ["05-28,1,Bass,2,0", "07-02,1,Bass,1,4", "05-30,1,Bass,1,2", "06-06,1,Bass,2,0"],
  }

  report = """
    Pond: 2026-05-28 to 2026-07-03, 37 days
    Holidays counted as weekend days: none

    Season                 Estimate  Std. error  95% margin   Days covered
    Hours fished              520.0       158.1    ±2,009.0  only 15 of 37
    Kept: all species         595.0       154.6    ±1,964.6  only 15 of 37
    Kept: Bass                595.0       154.6    ±1,964.6  only 15 of 37
    Released: all species     180.0       304.1    ±3,864.4  only 15 of 37
    Released: Bass            180.0       304.1    ±3,864.4  only 15 of 37

    2026-05+2026-07 weekdays  Estimate  Std. error  95% margin  Days covered
    Hours fished                 160.0        50.0      ±635.3         all 5
    Kept: all species             55.0        37.5      ±476.5         all 5
    Kept: Bass                    55.0        37.5      ±476.5         all 5
    Released: all species         60.0        50.0      ±635.3         all 5
    Released: Bass                60.0        50.0      ±635.3         all 5

    2026-05+2026-06 weekends  Estimate  Std. error  95% margin  Days covered
    Hours fished                 360.0       150.0    ±1,905.9        all 10
    Kept: all species            540.0       150.0    ±1,905.9        all 10
    Kept: Bass                   540.0       150.0    ±1,905.9        all 10
    Released: all species        120.0       300.0    ±3,811.8        all 10
    Released: Bass               120.0       300.0    ±3,811.8        all 10

    2026-06 weekdays          Estimate  Std. error  95% margin  Days covered
    Hours fished           unestimated           -           -    none of 22
    Kept: all species      unestimated           -           -    none of 22
    Kept: Bass             unestimated           -           -    none of 22
    Released: all species  unestimated           -           -    none of 22
    Released: Bass         unestimated           -           -    none of 22

    Group                     Days  Sampled  Counts  Interviews  No catch  Interview hours
    2026-05+2026-07 weekdays     5        2       2           3         1             10.0
    2026-05+2026-06 weekends    10        2       2           2         0              3.0
    2026-06 weekdays            22        0       0           0         0              0.0

    * 2026-05+2026-07 weekdays: merged, since a month was too thin alone, so its error includes the difference between months.
    * 2026-05+2026-06 weekends: merged, since a month was too thin alone, so its error includes the difference between months.
    * 2026-06 weekdays: unestimated, since no day was sampled. The totals leave it out.

    """
  expect_run(pond.files(), "--merge-thin --format groups", CommandResult { stdout: report })
}

test "--merge-thin changes nothing if no month is thin" with scenarios {
  pond = Sketch {
    first_day: "06-29",
    last_day: "07-03",
    counts: ["06-29,Day,10:00,2", "06-30,Day,10:00,3", "07-01,Day,10:00,1", "07-02,Day,10:00,4"],
    interviews: [
      "06-29,Day,1,1,2,finished", "06-30,Day,1,1,2,finished", "07-01,Day,1,1,2,finished",
      "07-02,Day,1,1,4,finished",
    ],
    catches: ["06-29,1,Bass,2,0", "07-02,1,Bass,2,4"],
  }

  report = """
    Pond: 2026-06-29 to 2026-07-03, 5 days
    Holidays counted as weekend days: none

    Season                 Estimate  Std. error  95% margin  Days covered
    Hours fished              125.0        46.1      ±585.7         all 5
    Kept: all species          50.0        36.1      ±458.1         all 5
    Kept: Bass                 50.0        36.1      ±458.1         all 5
    Released: all species      60.0        60.0      ±762.4         all 5
    Released: Bass             60.0        60.0      ±762.4         all 5

    Group             Days  Sampled  Counts  Interviews  No catch  Interview hours
    2026-06 weekdays     2        2       2           2         1              4.0
    2026-07 weekdays     3        2       2           2         1              6.0

    """
  expect_run(pond.files(), "--merge-thin", CommandResult { stdout: report })
}

fn upper_and_lower() -> Files {
  upper = Sketch {
    name: "Upper",
    last_day: "06-05",
    counts: ["06-01,Day,10:00,2", "06-03,Day,10:00,8"],
    interviews: ["06-01,Day,1,1,2,finished", "06-03,Day,1,1,2,finished"],
    catches: ["06-01,1,Bass,2,1", "06-03,1,Bass,1,2"],
  }

  lower = Sketch {
    name: "Lower",
    last_day: "06-05",
    counts: ["06-02,Day,10:00,1", "06-04,Day,10:00,9"],
    interviews: ["06-02,Day,1,1,1,finished", "06-04,Day,1,1,3,finished"],
    catches: ["06-02,1,Bass,1,0", "06-04,1,Bass,2,1"],
  }

  files_of([upper, lower])
}

test "two lakes are added up, but only with --all-lakes" with scenarios {
  each_lake = """
    Upper,season,,,hours,,complete,250.00,150.00,1905.90,,5,5,
    Upper,season,,,kept,,complete,150.00,50.00,635.30,,5,5,
    Upper,season,,,kept,Bass,complete,150.00,50.00,635.30,,5,5,
    Upper,season,,,released,,complete,225.00,175.00,2223.55,,5,5,
    Upper,season,,,released,Bass,complete,225.00,175.00,2223.55,,5,5,
    Upper,group,2026-06,weekday,hours,,complete,250.00,150.00,1905.90,,5,5,
    Upper,group,2026-06,weekday,kept,,complete,150.00,50.00,635.30,,5,5,
    Upper,group,2026-06,weekday,kept,Bass,complete,150.00,50.00,635.30,,5,5,
    Upper,group,2026-06,weekday,released,,complete,225.00,175.00,2223.55,,5,5,
    Upper,group,2026-06,weekday,released,Bass,complete,225.00,175.00,2223.55,,5,5,
    Lower,season,,,hours,,complete,250.00,200.00,2541.20,,5,5,
    Lower,season,,,kept,,complete,175.00,125.00,1588.25,,5,5,
    Lower,season,,,kept,Bass,complete,175.00,125.00,1588.25,,5,5,
    Lower,season,,,released,,complete,75.00,75.00,952.95,,5,5,
    Lower,season,,,released,Bass,complete,75.00,75.00,952.95,,5,5,
    Lower,group,2026-06,weekday,hours,,complete,250.00,200.00,2541.20,,5,5,
    Lower,group,2026-06,weekday,kept,,complete,175.00,125.00,1588.25,,5,5,
    Lower,group,2026-06,weekday,kept,Bass,complete,175.00,125.00,1588.25,,5,5,
    Lower,group,2026-06,weekday,released,,complete,75.00,75.00,952.95,,5,5,
    Lower,group,2026-06,weekday,released,Bass,complete,75.00,75.00,952.95,,5,5,
    """
  all_lakes = """
    ,all_lakes,,,hours,,complete,500.00,250.00,3176.50,,10,10,
    ,all_lakes,,,kept,,complete,325.00,134.63,1710.60,,10,10,
    ,all_lakes,,,kept,Bass,complete,325.00,134.63,1710.60,,10,10,
    ,all_lakes,,,released,,complete,300.00,190.39,2419.15,,10,10,
    ,all_lakes,,,released,Bass,complete,300.00,190.39,2419.15,,10,10,
    """
  expect_csv(upper_and_lower(), each_lake)
  expect_csv(upper_and_lower(), "{each_lake}\n{all_lakes}", "--format csv --all-lakes")
}

test "a survey with a mistake gets no total for all lakes" with scenarios {
  var files = upper_and_lower()
  files.counts += "Lower,2026-06-08,Day,10:00,3\n"
  expect_run(files, "--all-lakes", CommandResult {
    exit_code: 1,
    stderr: "creel: counts.csv:6: 2026-06-08 is outside the season at Lower\n",
  })
}

test "all lakes have every species that any of them lists, however it's spelled" with scenarios {
  upper = Sketch {
    name: "Upper",
    last_day: "06-05",
    counts: ["06-01,Day,10:00,20", "06-03,Day,10:00,40", "06-04,Day,10:00,30"],
    interviews: [
      "06-01,Day,1,1,2,finished", "06-03,Day,1,1,2,finished", "06-04,Day,1,1,2,finished",
    ],
    catches: ["06-01,1,Walleye,2,1", "06-03,1,Walleye,3,2"],
  }

  lower = Sketch {
    name: "Lower",
    first_day: "06-09",
    last_day: "06-12",
    counts: ["06-09,Day,10:00,10", "06-10,Day,10:00,30", "06-12,Day,10:00,20"],
    interviews: [
      "06-09,Day,1,1,1,finished", "06-10,Day,1,1,2,finished", "06-12,Day,1,1,4,finished",
    ],
    catches: [
      "06-09,1,WALLEYE,1,0", "06-09,1,bluegill,4,1", "06-10,1,bluegill,2,3", "06-12,1,Walleye,1,2",
    ],
  }

  report = """
    Upper: 2026-06-01 to 2026-06-05, 5 days
    Holidays counted as weekend days: none

    Season                 Estimate  Std. error  95% margin  Days covered
    Hours fished            1,500.0       288.7    ±1,242.2         all 5
    Kept: all species       1,333.3       881.9    ±3,794.9         all 5
    Kept: Walleye           1,333.3       881.9    ±3,794.9         all 5
    Released: all species     833.3       600.9    ±2,585.8         all 5
    Released: Walleye         833.3       600.9    ±2,585.8         all 5

    Group             Days  Sampled  Counts  Interviews  No catch  Interview hours
    2026-06 weekdays     5        3       3           3         1              6.0

    Lower: 2026-06-09 to 2026-06-12, 4 days
    Holidays counted as weekend days: none

    Season                 Estimate  Std. error  95% margin  Days covered
    Hours fished              800.0       230.9      ±993.7         all 4
    Kept: all species       1,133.3       520.7    ±2,240.5         all 4
    Kept: bluegill            933.3       480.7    ±2,068.6         all 4
    Kept: Walleye             200.0       115.5      ±496.9         all 4
    Released: all species     866.7       466.7    ±2,008.1         all 4
    Released: bluegill        733.3       545.7    ±2,348.1         all 4
    Released: Walleye         133.3       133.3      ±573.7         all 4

    Group             Days  Sampled  Counts  Interviews  No catch  Interview hours
    2026-06 weekdays     4        3       3           3         0              7.0

    All lakes              Estimate  Std. error  95% margin  Days covered
    Hours fished            2,300.0       369.7    ±1,176.3         all 9
    Kept: all species       2,466.7     1,024.2    ±3,258.9         all 9
    Kept: bluegill            933.3       480.7    ±2,068.6         all 9
    Kept: Walleye           1,533.3       889.4    ±3,827.3         all 9
    Released: all species   1,700.0       760.8    ±2,421.0         all 9
    Released: bluegill        733.3       545.7    ±2,348.1         all 9
    Released: Walleye         966.7       615.5    ±2,648.7         all 9

    """
  expect_run(files_of([upper, lower]), "--all-lakes", CommandResult { stdout: report })
}

test "a single lake gets a total too, with its own note on an error of zero" with scenarios {
  pond = Sketch {
    last_day: "06-05",
    counts: ["06-01,Day,10:00,2", "06-03,Day,10:00,4"],
    interviews: ["06-01,Day,1,1,2,finished", "06-03,Day,1,1,2,finished"],
    catches: ["06-01,1,Bass,2,0", "06-03,1,Bass,3,0"],
  }

  report = """
    Pond: 2026-06-01 to 2026-06-05, 5 days
    Holidays counted as weekend days: none

    Season                 Estimate  Std. error  95% margin  Days covered
    Hours fished              150.0        50.0      ±635.3         all 5
    Kept: all species         200.0       100.0    ±1,270.6         all 5
    Kept: Bass                200.0       100.0    ±1,270.6         all 5
    Released: all species       0.0         0.0        ±0.0         all 5
    Released: Bass              0.0         0.0        ±0.0         all 5

    2026-06 weekdays       Estimate  Std. error  95% margin  Days covered
    Hours fished              150.0        50.0      ±635.3         all 5
    Kept: all species         200.0       100.0    ±1,270.6         all 5
    Kept: Bass                200.0       100.0    ±1,270.6         all 5
    Released: all species       0.0         0.0        ±0.0         all 5
    Released: Bass              0.0         0.0        ±0.0         all 5

    Group             Days  Sampled  Counts  Interviews  No catch  Interview hours
    2026-06 weekdays     5        2       2           2         0              4.0

    * An error of 0.0 only means that the sampled days agreed, as when no such fish was seen.

    All lakes              Estimate  Std. error  95% margin  Days covered
    Hours fished              150.0        50.0      ±635.3         all 5
    Kept: all species         200.0       100.0    ±1,270.6         all 5
    Kept: Bass                200.0       100.0    ±1,270.6         all 5
    Released: all species       0.0         0.0        ±0.0         all 5
    Released: Bass              0.0         0.0        ±0.0         all 5

    * An error of 0.0 only means that the sampled days agreed, as when no such fish was seen.

    """
  expect_run(pond.files(), "--all-lakes --format groups", CommandResult { stdout: report })
}

test "the margin for all lakes has degrees of freedom from all of their groups" with scenarios {
  north = Sketch {
    name: "North",
    last_day: "06-14",
    counts: [
      "06-01,Day,10:00,3", "06-09,Day,10:00,5", "06-11,Day,10:00,7", "06-06,Day,10:00,10",
      "06-14,Day,10:00,15",
    ],
    interviews: [
      "06-01,Day,1,1,2,finished", "06-09,Day,1,1,4,finished", "06-11,Day,1,1,2,finished",
      "06-06,Day,1,1,2,finished", "06-14,Day,1,1,3,finished",
    ],
    catches: [
      "06-01,1,Pike,1,1", "06-09,1,Pike,1,3", "06-11,1,Pike,2,0", "06-06,1,Pike,1,2",
      "06-14,1,Pike,3,1",
    ],
  }

  middle = Sketch {
    name: "Middle",
    last_day: "06-05",
    counts: ["06-01,Day,10:00,2", "06-02,Day,10:00,4", "06-03,Day,10:00,9", "06-05,Day,10:00,12"],
    interviews: [
      "06-01,Day,1,1,1,finished", "06-02,Day,1,1,2,finished", "06-03,Day,1,1,3,finished",
      "06-05,Day,1,1,2,finished",
    ],
    catches: ["06-01,1,Pike,1,1", "06-02,1,Pike,0,1", "06-03,1,Pike,2,1", "06-05,1,Pike,1,2"],
  }

  south = Sketch {
    name: "South",
    first_day: "06-06",
    last_day: "06-07",
    counts: ["06-06,Day,10:00,6", "06-07,Day,10:00,14"],
    interviews: ["06-06,Day,1,1,2,finished", "06-07,Day,1,1,3,finished"],
  }

  report = """
    North: 2026-06-01 to 2026-06-14, 14 days
    Holidays counted as weekend days: none

    Season                 Estimate  Std. error  95% margin  Days covered
    Hours fished            1,000.0       152.8      ±657.3        all 14
    Kept: all species         725.0       274.2    ±1,180.1        all 14
    Kept: Pike                725.0       274.2    ±1,180.1        all 14
    Released: all species     475.0       147.9      ±636.4        all 14
    Released: Pike            475.0       147.9      ±636.4        all 14

    Group             Days  Sampled  Counts  Interviews  No catch  Interview hours
    2026-06 weekdays    10        3       3           3         0              8.0
    2026-06 weekends     4        2       2           2         0              5.0

    Middle: 2026-06-01 to 2026-06-05, 5 days
    Holidays counted as weekend days: none

    Season                 Estimate  Std. error  95% margin  Days covered
    Hours fished              337.5       114.3      ±363.8         all 5
    Kept: all species         175.0        75.0      ±238.6         all 5
    Kept: Pike                175.0        75.0      ±238.6         all 5
    Released: all species     237.5       121.4      ±386.3         all 5
    Released: Pike            237.5       121.4      ±386.3         all 5

    Group             Days  Sampled  Counts  Interviews  No catch  Interview hours
    2026-06 weekdays     5        4       4           4         0              8.0

    South: 2026-06-06 to 2026-06-07, 2 days
    Holidays counted as weekend days: none

    Season                 Estimate  Std. error  95% margin  Days covered
    Hours fished              200.0        80.0    ±1,016.5         all 2
    Kept: all species           0.0         0.0        ±0.0         all 2
    Released: all species       0.0         0.0        ±0.0         all 2

    Group             Days  Sampled  Counts  Interviews  No catch  Interview hours
    2026-06 weekends     2        2       2           2         2              5.0

    * An error of 0.0 only means that the sampled days agreed, as when no such fish was seen.

    All lakes              Estimate  Std. error  95% margin  Days covered
    Hours fished            1,537.5       206.9      ±506.3        all 21
    Kept: all species         900.0       284.3    ±1,223.4        all 21
    Kept: Pike                900.0       284.3    ±1,223.4        all 21
    Released: all species     712.5       191.3      ±492.0        all 21
    Released: Pike            712.5       191.3      ±492.0        all 21

    """
  expect_run(files_of([north, middle, south]), "--all-lakes", CommandResult { stdout: report })
}

test "the rows for all lakes add up merged groups, and have every lake's warnings" with scenarios {
  pond = Sketch {
    first_day: "06-29",
    last_day: "07-03",
    counts: ["06-29,Day,10:00,2", "07-02,Day,10:00,4"],
    interviews: ["06-29,Day,1,1,2,finished", "07-02,Day,1,1,4,finished"],
    catches: ["06-29,1,Bass,2,0", "07-02,1,Bass,3,4"],
  }

  creek = Sketch {
    name: "Creek",
    last_day: "06-05",
    counts: ["06-01,Day,10:00,1", "06-02,Day,10:00,3", "06-04,Day,10:00,5"],
    interviews: ["06-01,Day,1,1,2,finished", "06-02,Day,1,1,2,finished"],
    catches: ["06-01,1,Trout,2,0", "06-02,1,Trout,1,0"],
  }

  rows = """
    Pond,season,,,hours,,complete,160.00,50.00,635.30,,5,5,merged
    Pond,season,,,kept,,complete,130.00,25.00,317.65,,5,5,merged
    Pond,season,,,kept,Bass,complete,130.00,25.00,317.65,,5,5,merged
    Pond,season,,,released,,complete,120.00,100.00,1270.60,,5,5,merged
    Pond,season,,,released,Bass,complete,120.00,100.00,1270.60,,5,5,merged
    Pond,group,2026-06+2026-07,weekday,hours,,complete,160.00,50.00,635.30,,5,5,merged
    Pond,group,2026-06+2026-07,weekday,kept,,complete,130.00,25.00,317.65,,5,5,merged
    Pond,group,2026-06+2026-07,weekday,kept,Bass,complete,130.00,25.00,317.65,,5,5,merged
    Pond,group,2026-06+2026-07,weekday,released,,complete,120.00,100.00,1270.60,,5,5,merged
    Pond,group,2026-06+2026-07,weekday,released,Bass,complete,120.00,100.00,1270.60,,5,5,merged
    Creek,season,,,hours,,complete,150.00,57.74,248.43,,5,5,
    Creek,season,,,kept,,complete,104.17,50.69,218.12,,5,5,borrowed_rate
    Creek,season,,,kept,Trout,complete,104.17,50.69,218.12,,5,5,borrowed_rate
    Creek,season,,,released,,complete,0.00,0.00,0.00,,5,5,borrowed_rate zero_error
    Creek,season,,,released,Trout,complete,0.00,0.00,0.00,,5,5,borrowed_rate zero_error
    Creek,group,2026-06,weekday,hours,,complete,150.00,57.74,248.43,,5,5,
    Creek,group,2026-06,weekday,kept,,complete,104.17,50.69,218.12,,5,5,borrowed_rate
    Creek,group,2026-06,weekday,kept,Trout,complete,104.17,50.69,218.12,,5,5,borrowed_rate
    Creek,group,2026-06,weekday,released,,complete,0.00,0.00,0.00,,5,5,borrowed_rate zero_error
    Creek,group,2026-06,weekday,released,Trout,complete,0.00,0.00,0.00,,5,5,borrowed_rate zero_error
    ,all_lakes,,,hours,,complete,310.00,76.38,328.65,,10,10,merged
    ,all_lakes,,,kept,,complete,234.17,56.52,243.20,,10,10,merged borrowed_rate
    ,all_lakes,,,kept,Bass,complete,130.00,25.00,317.65,,10,10,merged borrowed_rate
    ,all_lakes,,,kept,Trout,complete,104.17,50.69,218.12,,10,10,merged borrowed_rate
    ,all_lakes,,,released,,complete,120.00,100.00,1270.60,,10,10,merged borrowed_rate
    ,all_lakes,,,released,Bass,complete,120.00,100.00,1270.60,,10,10,merged borrowed_rate
    ,all_lakes,,,released,Trout,complete,0.00,0.00,0.00,,10,10,merged borrowed_rate zero_error
    """
  expect_csv(files_of([pond, creek]), rows, "--format csv --merge-thin --all-lakes")
}

test "--all-lakes only adds to a report, and follows its format and merging" with scenarios {
  format = each("summary", "groups", "csv")
  (merging, error) = each(("", "445.8"), ("--merge-thin", "448.4"))
  with_sample(() => {
    without = run_command("survey --format {format} {merging}").stdout
    found = run_command("survey --all-lakes --format {format} {merging}")
    added = found.stdout.strip_prefix(without) else panic("the report was changed")
    expect found.exit_code == 0 and added.contains(error)
    expect added.starts_with(if format == "csv" { ",all_lakes,,,hours," } else { "\nAll lakes  " })
  })
}

test "a lone day with half the weight leaves a merged group 2 degrees of freedom" with scenarios {
  lake_l = Sketch {
    name: "L",
    last_day: "07-31",
    counts: [
      "06-01,Day,09:00,20", "07-01,Day,09:00,5", "07-02,Day,09:00,15", "07-03,Day,09:00,5",
      "07-06,Day,09:00,15", "07-07,Day,09:00,5", "07-08,Day,09:00,15", "07-09,Day,09:00,5",
      "07-10,Day,09:00,15",
    ],
  }

  rows = """
    L,season,,,hours,,partial,6700.00,2128.78,9160.13,,61,45,merged not_sampled
    L,season,,,kept,,unestimated,,,,,61,0,merged not_sampled no_interviews
    L,season,,,released,,unestimated,,,,,61,0,merged not_sampled no_interviews
    L,group,2026-06+2026-07,weekday,hours,,complete,6700.00,2128.78,9160.13,,45,45,merged
    L,group,2026-06+2026-07,weekday,kept,,unestimated,,,,,45,0,merged no_interviews
    L,group,2026-06+2026-07,weekday,released,,unestimated,,,,,45,0,merged no_interviews
    L,group,2026-06,weekend,hours,,unestimated,,,,,8,0,not_sampled
    L,group,2026-06,weekend,kept,,unestimated,,,,,8,0,not_sampled
    L,group,2026-06,weekend,released,,unestimated,,,,,8,0,not_sampled
    L,group,2026-07,weekend,hours,,unestimated,,,,,8,0,not_sampled
    L,group,2026-07,weekend,kept,,unestimated,,,,,8,0,not_sampled
    L,group,2026-07,weekend,released,,unestimated,,,,,8,0,not_sampled
    ,all_lakes,,,hours,,partial,6700.00,2128.78,9160.13,,61,45,merged not_sampled
    ,all_lakes,,,kept,,unestimated,,,,,61,0,merged not_sampled no_interviews
    ,all_lakes,,,released,,unestimated,,,,,61,0,merged not_sampled no_interviews
    """
  expect_csv(lake_l.files(), rows, "--format csv --merge-thin --all-lakes")
}

test "equal weights keep their degrees of freedom, and unequal ones round down" with scenarios {
  lake_l = Sketch {
    name: "L",
    first_day: "06-29",
    last_day: "07-02",
    counts: ["06-29,Day,09:00,2", "06-30,Day,09:00,4", "07-01,Day,09:00,6", "07-02,Day,09:00,9"],
    interviews: ["07-01,Day,1,1,2,finished", "07-02,Day,1,1,2,finished"],
    catches: ["07-01,1,Bass,1,0"],
  }

  lake_m = Sketch {
    name: "M",
    first_day: "06-29",
    last_day: "07-09",
    counts: [
      "06-29,Day,09:00,8", "07-01,Day,09:00,1", "07-02,Day,09:00,2", "07-03,Day,09:00,3",
      "07-06,Day,09:00,4", "07-07,Day,09:00,5",
    ],
  }

  expect_merged_csv(files_of([lake_l, lake_m]), """
    L,season,,,hours,,complete,210.00,59.72,190.03,,4,4,merged
    L,season,,,kept,,complete,45.00,49.92,158.83,,4,4,merged borrowed_rate
    L,season,,,kept,Bass,complete,45.00,49.92,158.83,,4,4,merged borrowed_rate
    L,season,,,released,,complete,0.00,0.00,0.00,,4,4,merged borrowed_rate zero_error
    L,season,,,released,Bass,complete,0.00,0.00,0.00,,4,4,merged borrowed_rate zero_error
    L,group,2026-06+2026-07,weekday,hours,,complete,210.00,59.72,190.03,,4,4,merged
    L,group,2026-06+2026-07,weekday,kept,,complete,45.00,49.92,158.83,,4,4,merged borrowed_rate
    L,group,2026-06+2026-07,weekday,kept,Bass,complete,45.00,49.92,158.83,,4,4,merged borrowed_rate
    L,group,2026-06+2026-07,weekday,released,,complete,0.00,0.00,0.00,,4,4,merged borrowed_rate zero_error
    L,group,2026-06+2026-07,weekday,released,Bass,complete,0.00,0.00,0.00,,4,4,merged borrowed_rate zero_error
    M,season,,,hours,,partial,370.00,109.68,304.46,,11,9,merged not_sampled
    M,season,,,kept,,unestimated,,,,,11,0,merged not_sampled no_interviews
    M,season,,,released,,unestimated,,,,,11,0,merged not_sampled no_interviews
    M,group,2026-06+2026-07,weekday,hours,,complete,370.00,109.68,304.46,,9,9,merged
    M,group,2026-06+2026-07,weekday,kept,,unestimated,,,,,9,0,merged no_interviews
    M,group,2026-06+2026-07,weekday,released,,unestimated,,,,,9,0,merged no_interviews
    M,group,2026-07,weekend,hours,,unestimated,,,,,2,0,not_sampled
    M,group,2026-07,weekend,kept,,unestimated,,,,,2,0,not_sampled
    M,group,2026-07,weekend,released,,unestimated,,,,,2,0,not_sampled
    """)
}
