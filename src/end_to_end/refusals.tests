// The surveys that the command refuses, and the nearest ones that it accepts.
import server/scenarios { CommandResult }
import ../fixtures { Sketch, files_of, small_survey }
import ../intake { Files }
import ../main { expect_csv, expect_refusal, expect_run }

test "ditto marks beside a note of two lines don't swallow a count" with scenarios {
  counts = """
    lake,date,shift,time,anglers,notes,clerk
    L,2026-06-01,Day,09:00,2,,Ann
    L,2026-06-02,Day,09:00,4,"windy
    then calm","
    L,2026-06-03,Day,09:00,30,,"
    """
  expect_refusal(
    Files { ..small_survey.files(), counts },
    "counts.csv:3: a quote takes in the rows below it, up to the next quote",
  )
}

test "ditto marks beside a note of two lines don't swallow a catch" with scenarios {
  catches = """
    lake,date,interview,species,kept,released,notes,clerk
    L,2026-06-01,1,Bass,1,0,"windy
    then calm","
    L,2026-06-02,1,Bass,3,0,,"
    """
  expect_refusal(
    Files { ..small_survey.files(), catches },
    "catches.csv:2: a quote takes in the rows below it, up to the next quote",
  )
}

test "a quote in the header doesn't swallow the only catch, though it adds a column"
    with scenarios {
  catches = """
    lake,date,interview,species,kept,released,notes,"
    L,2026-06-01,1,Bass,1,0,",Ann
    """
  expect_refusal(
    Files { ..small_survey.files(), catches },
    "catches.csv:1: a quote takes in the rows below it, up to the next quote",
  )
}

test "a note may have any commas on one line, and too few for a row on two" with scenarios {
  counts = """
    lake,date,shift,time,anglers,notes,clerk
    L,2026-06-01,Day,09:00,2,,Ann
    L,2026-06-02,Day,09:00,4,"windy, cold, wet
    then calm, dry, warm, clear",Ann
    L,2026-06-03,Day,09:00,30,"a, b, c, d, e, f, g",Ann
    """
  expect_csv(Files { ..small_survey.files(), counts }, """
    L,season,,,hours,,complete,600.00,450.92,1940.33,,5,5,
    L,season,,,kept,,complete,141.67,258.74,1113.34,,5,5,borrowed_rate
    L,season,,,kept,Bass,complete,141.67,258.74,1113.34,,5,5,borrowed_rate
    L,season,,,released,,complete,0.00,0.00,0.00,,5,5,borrowed_rate zero_error
    L,season,,,released,Bass,complete,0.00,0.00,0.00,,5,5,borrowed_rate zero_error
    L,group,2026-06,weekday,hours,,complete,600.00,450.92,1940.33,,5,5,
    L,group,2026-06,weekday,kept,,complete,141.67,258.74,1113.34,,5,5,borrowed_rate
    L,group,2026-06,weekday,kept,Bass,complete,141.67,258.74,1113.34,,5,5,borrowed_rate
    L,group,2026-06,weekday,released,,complete,0.00,0.00,0.00,,5,5,borrowed_rate zero_error
    L,group,2026-06,weekday,released,Bass,complete,0.00,0.00,0.00,,5,5,borrowed_rate zero_error
    """)
}

test "words may be capitalized, and ignored columns may share a name" with scenarios {
  capitalized = Sketch {
    ..small_survey,
    shifts: [",Weekday,Day,08:00,18:00,1", ",WEEKEND,Day,06:00,18:00,1"],
    interviews: [
      "06-01,Day,1,1,2,Finished", "06-01,Day,2,1,3,UNFINISHED", "06-02,Day,1,1,2,finished",
    ],
  }

  counts = """
    lake,date,shift,time,anglers,notes,Notes
    L,2026-06-01,Day,09:00,2,rain,cold
    L,2026-06-02,Day,09:00,4,,
    """
  expect_csv(Files { ..capitalized.files(), counts }, """
    L,season,,,hours,,complete,150.00,50.00,635.30,,5,5,
    L,season,,,kept,,complete,16.67,16.67,211.77,,5,5,
    L,season,,,kept,Bass,complete,16.67,16.67,211.77,,5,5,
    L,season,,,released,,complete,0.00,0.00,0.00,,5,5,zero_error
    L,season,,,released,Bass,complete,0.00,0.00,0.00,,5,5,zero_error
    L,group,2026-06,weekday,hours,,complete,150.00,50.00,635.30,,5,5,
    L,group,2026-06,weekday,kept,,complete,16.67,16.67,211.77,,5,5,
    L,group,2026-06,weekday,kept,Bass,complete,16.67,16.67,211.77,,5,5,
    L,group,2026-06,weekday,released,,complete,0.00,0.00,0.00,,5,5,zero_error
    L,group,2026-06,weekday,released,Bass,complete,0.00,0.00,0.00,,5,5,zero_error
    """)
}

test "a column that's read can't appear twice" with scenarios {
  counts = """
    lake,date,shift,time,anglers,Anglers
    L,2026-06-01,Day,09:00,2,3
    L,2026-06-02,Day,09:00,4,5
    """
  expect_refusal(
    Files { ..small_survey.files(), counts },
    "counts.csv:1: two columns have the same name",
  )
}

test "a day shift that was typed on a 12-hour clock is refused" with scenarios {
  expect_refusal(
    Sketch { ..small_survey, shifts: [",,Day,8:00,6:00,1"] }.files(),
    "shifts.csv:2: the shift ends before it starts, so use the 24-hour clock, as in 18:00 for 6 pm",
  )
}

test "a shift may run past midnight from 13:00, or up to it from earlier" with scenarios {
  lake_l = Sketch {
    ..small_survey,
    shifts: [",,Day,13:00,03:00,1"],
    counts: ["06-01,Day,14:00,2", "06-02,Day,01:00,4"],
  }

  lake_m = Sketch {
    name: "M",
    last_day: "06-05",
    shifts: [",,Day,12:00,00:00,1"],
    counts: ["06-01,Day,14:00,1", "06-02,Day,23:00,3"],
  }

  expect_csv(files_of([lake_l, lake_m]), """
    L,season,,,hours,,complete,210.00,70.00,889.42,,5,5,
    L,season,,,kept,,complete,35.00,35.00,444.71,,5,5,
    L,season,,,kept,Bass,complete,35.00,35.00,444.71,,5,5,
    L,season,,,released,,complete,0.00,0.00,0.00,,5,5,zero_error
    L,season,,,released,Bass,complete,0.00,0.00,0.00,,5,5,zero_error
    L,group,2026-06,weekday,hours,,complete,210.00,70.00,889.42,,5,5,
    L,group,2026-06,weekday,kept,,complete,35.00,35.00,444.71,,5,5,
    L,group,2026-06,weekday,kept,Bass,complete,35.00,35.00,444.71,,5,5,
    L,group,2026-06,weekday,released,,complete,0.00,0.00,0.00,,5,5,zero_error
    L,group,2026-06,weekday,released,Bass,complete,0.00,0.00,0.00,,5,5,zero_error
    M,season,,,hours,,complete,120.00,60.00,762.36,,5,5,
    M,season,,,kept,,unestimated,,,,,5,0,no_interviews
    M,season,,,released,,unestimated,,,,,5,0,no_interviews
    M,group,2026-06,weekday,hours,,complete,120.00,60.00,762.36,,5,5,
    M,group,2026-06,weekday,kept,,unestimated,,,,,5,0,no_interviews
    M,group,2026-06,weekday,released,,unestimated,,,,,5,0,no_interviews
    """)
}

test "probabilities that add up to 0.9 are refused" with scenarios {
  short = Sketch { ..small_survey, shifts: [",,Day,08:00,18:00,0.5", ",,Late,18:00,20:00,0.4"] }
  expect_refusal(
    short.files(),
    "shifts.csv: the probabilities for L on 2026-06 weekdays add up to 0.9, not 1",
  )
}

test "counts at both 24:00 and 00:00 are refused" with scenarios {
  night = Sketch {
    ..small_survey,
    shifts: [",,Day,20:00,04:00,1"],
    counts: ["06-01,Day,24:00,2", "06-01,Day,00:00,2", "06-02,Day,22:00,4"],
  }

  expect_refusal(night.files(), "counts.csv:3: that shift already has a count at 00:00")
}

test "minutes that were typed as hours are refused" with scenarios {
  (trip, options) = each(("120,unfinished", ""), ("24.0001,finished", "--format csv"))
  var mistyped = copy small_survey
  mistyped.interviews[0] = "06-01,Day,1,1,{trip}"
  expect_run(mistyped.files(), options, CommandResult {
    exit_code: 1,
    stderr: "creel: interviews.csv:2: hours: must be at most 24\n",
  })
}

test "a trip of just 24 hours is used, and only the errors of zero have a warning" with scenarios {
  pond = Sketch {
    last_day: "06-05",
    counts: ["06-01,Day,10:00,2", "06-03,Day,10:00,4"],
    interviews: ["06-01,Day,1,1,24,finished", "06-03,Day,1,2,3,finished"],
    catches: ["06-01,1,Bass,6,0"],
  }

  expect_csv(Files { ..pond.files(), holidays: "date\n" }, """
    Pond,season,,,hours,,complete,150.00,50.00,635.30,,5,5,
    Pond,season,,,kept,,complete,12.50,12.50,158.82,,5,5,
    Pond,season,,,kept,Bass,complete,12.50,12.50,158.82,,5,5,
    Pond,season,,,released,,complete,0.00,0.00,0.00,,5,5,zero_error
    Pond,season,,,released,Bass,complete,0.00,0.00,0.00,,5,5,zero_error
    Pond,group,2026-06,weekday,hours,,complete,150.00,50.00,635.30,,5,5,
    Pond,group,2026-06,weekday,kept,,complete,12.50,12.50,158.82,,5,5,
    Pond,group,2026-06,weekday,kept,Bass,complete,12.50,12.50,158.82,,5,5,
    Pond,group,2026-06,weekday,released,,complete,0.00,0.00,0.00,,5,5,zero_error
    Pond,group,2026-06,weekday,released,Bass,complete,0.00,0.00,0.00,,5,5,zero_error
    """)
}

test "last year's holidays are refused" with scenarios {
  expect_run(
    Files { ..small_survey.files(), holidays: "date\n2025-05-26\n2025-07-04\n" },
    "",
    CommandResult {
      exit_code: 1,
      stderr: "creel: holidays.csv: none of its dates is in the year of any lake's season\n",
    },
  )
}

test "one holiday in a year that a season touches is enough, even outside it" with scenarios {
  pond = Sketch {
    last_day: "06-05",
    counts: ["06-01,Day,10:00,2", "06-03,Day,10:00,4"],
    interviews: ["06-01,Day,1,1,2,finished", "06-03,Day,1,2,3,finished"],
    catches: ["06-01,1,Bass,6,0"],
  }

  var files = Files { ..pond.files(), holidays: "date\n2025-05-26\n2028-07-04\n" }
  files.lakes += "Ice Lake,2027-12-31,2028-01-01\n"
  report = """
    Pond: 2026-06-01 to 2026-06-05, 5 days
    Holidays counted as weekend days: none

    Season                 Estimate  Std. error  95% margin  Days covered
    Hours fished              150.0        50.0      ±635.3         all 5
    Kept: all species         150.0       150.0    ±1,905.9         all 5
    Kept: Bass                150.0       150.0    ±1,905.9         all 5
    Released: all species       0.0         0.0        ±0.0         all 5
    Released: Bass              0.0         0.0        ±0.0         all 5

    Group             Days  Sampled  Counts  Interviews  No catch  Interview hours
    2026-06 weekdays     5        2       2           2         1              8.0

    * An error of 0.0 only means that the sampled days agreed, as when no such fish was seen.

    Ice Lake: 2027-12-31 to 2028-01-01, 2 days
    Holidays counted as weekend days: none

    Season                    Estimate  Std. error  95% margin  Days covered
    Hours fished           unestimated           -           -     none of 2
    Kept: all species      unestimated           -           -     none of 2
    Released: all species  unestimated           -           -     none of 2

    Group             Days  Sampled  Counts  Interviews  No catch  Interview hours
    2027-12 weekdays     1        0       0           0         0              0.0
    2028-01 weekends     1        0       0           0         0              0.0

    * 2027-12 weekdays: unestimated, since no day was sampled. The totals leave it out.
    * 2028-01 weekends: unestimated, since no day was sampled. The totals leave it out.

    """
  expect_run(files, "", CommandResult { stdout: report })
}
