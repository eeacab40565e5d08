// The reports with --all-lakes.
import server/scenarios { CommandResult, run_command }
import ../fixtures { Sketch, files_of, small_survey }
import ../intake { Files }
import ../main { expect_csv, expect_run, with_sample }

// It has one sampled weekday and no sampled weekend day, and lists no species.
const thin_lake = Sketch {
  name: "M",
  last_day: "06-07",
  counts: ["06-03,Day,09:00,3"],
  interviews: ["06-03,Day,1,1,2,finished"],
}

fn upper_and_lower() -> Files {
  upper = Sketch {
    name: "Upper",
    last_day: "06-05",
    counts: ["06-01,Day,10:00,2", "06-03,Day,10:00,8"],
    interviews: ["06-01,Day,1,1,2,finished", "06-03,Day,1,1,2,finished"],
    catches: ["06-01,1,Bass,2,1", "06-03,1,Bass,1,2"],
  }

  lower = Sketch {
    name: "Lower",
    last_day: "06-05",
    counts: ["06-02,Day,10:00,1", "06-04,Day,10:00,9"],
    interviews: ["06-02,Day,1,1,1,finished", "06-04,Day,1,1,3,finished"],
    catches: ["06-02,1,Bass,1,0", "06-04,1,Bass,2,1"],
  }

  files_of([upper, lower])
}

test "two lakes are added up, but only with --all-lakes" with scenarios {
  each_lake = """
    Upper,season,,,hours,,complete,250.00,150.00,1905.90,,5,5,
    Upper,season,,,kept,,complete,150.00,50.00,635.30,,5,5,
    Upper,season,,,kept,Bass,complete,150.00,50.00,635.30,,5,5,
    Upper,season,,,released,,complete,225.00,175.00,2223.55,,5,5,
    Upper,season,,,released,Bass,complete,225.00,175.00,2223.55,,5,5,
    Upper,group,2026-06,weekday,hours,,complete,250.00,150.00,1905.90,,5,5,
    Upper,group,2026-06,weekday,kept,,complete,150.00,50.00,635.30,,5,5,
    Upper,group,2026-06,weekday,kept,Bass,complete,150.00,50.00,635.30,,5,5,
    Upper,group,2026-06,weekday,released,,complete,225.00,175.00,2223.55,,5,5,
    Upper,group,2026-06,weekday,released,Bass,complete,225.00,175.00,2223.55,,5,5,
    Lower,season,,,hours,,complete,250.00,200.00,2541.20,,5,5,
    Lower,season,,,kept,,complete,175.00,125.00,1588.25,,5,5,
    Lower,season,,,kept,Bass,complete,175.00,125.00,1588.25,,5,5,
    Lower,season,,,released,,complete,75.00,75.00,952.95,,5,5,
    Lower,season,,,released,Bass,complete,75.00,75.00,952.95,,5,5,
    Lower,group,2026-06,weekday,hours,,complete,250.00,200.00,2541.20,,5,5,
    Lower,group,2026-06,weekday,kept,,complete,175.00,125.00,1588.25,,5,5,
    Lower,group,2026-06,weekday,kept,Bass,complete,175.00,125.00,1588.25,,5,5,
    Lower,group,2026-06,weekday,released,,complete,75.00,75.00,952.95,,5,5,
    Lower,group,2026-06,weekday,released,Bass,complete,75.00,75.00,952.95,,5,5,
    """
  all_lakes = """
    ,all_lakes,,,hours,,complete,500.00,250.00,3176.50,,10,10,
    ,all_lakes,,,kept,,complete,325.00,134.63,1710.60,,10,10,
    ,all_lakes,,,kept,Bass,complete,325.00,134.63,1710.60,,10,10,
    ,all_lakes,,,released,,complete,300.00,190.39,2419.15,,10,10,
    ,all_lakes,,,released,Bass,complete,300.00,190.39,2419.15,,10,10,
    """
  expect_csv(upper_and_lower(), each_lake)
  expect_csv(upper_and_lower(), "{each_lake}\n{all_lakes}", "--format csv --all-lakes")
}

test "--all-lakes only adds to a report, and follows its format and merging" with scenarios {
  format = each("summary", "groups", "csv")
  (merging, error) = each(("", "445.8"), ("--merge-thin", "448.4"))
  with_sample(() => {
    without = run_command("survey --format {format} {merging}").stdout
    found = run_command("survey --all-lakes --format {format} {merging}")
    added = found.stdout.strip_prefix(without) else panic("the report was changed")
    expect found.exit_code == 0 and added.contains(error)
    expect added.starts_with(if format == "csv" { ",all_lakes,,,hours," } else { "\nAll lakes  " })
  })
}

test "a survey with a mistake gets no total for all lakes" with scenarios {
  var files = upper_and_lower()
  files.counts += "Lower,2026-06-08,Day,10:00,3\n"
  expect_run(files, "--all-lakes", CommandResult {
    exit_code: 1,
    stderr: "creel: counts.csv:6: 2026-06-08 is outside the season at Lower\n",
  })
}

test "all lakes have every species that any of them lists, however it's spelled" with scenarios {
  upper = Sketch {
    name: "Upper",
    last_day: "06-05",
    counts: ["06-01,Day,10:00,20", "06-03,Day,10:00,40", "06-04,Day,10:00,30"],
    interviews: [
      "06-01,Day,1,1,2,finished", "06-03,Day,1,1,2,finished", "06-04,Day,1,1,2,finished",
    ],
    catches: ["06-01,1,Walleye,2,1", "06-03,1,Walleye,3,2"],
  }

  lower = Sketch {
    name: "Lower",
    first_day: "06-09",
    last_day: "06-12",
    counts: ["06-09,Day,10:00,10", "06-10,Day,10:00,30", "06-12,Day,10:00,20"],
    interviews: [
      "06-09,Day,1,1,1,finished", "06-10,Day,1,1,2,finished", "06-12,Day,1,1,4,finished",
    ],
    catches: [
      "06-09,1,WALLEYE,1,0", "06-09,1,bluegill,4,1", "06-10,1,bluegill,2,3", "06-12,1,Walleye,1,2",
    ],
  }

  report = """
    Upper: 2026-06-01 to 2026-06-05, 5 days
    Holidays counted as weekend days: none

    Season                 Estimate  Std. error  95% margin  Days covered
    Hours fished            1,500.0       288.7    ±1,242.2         all 5
    Kept: all species       1,333.3       881.9    ±3,794.9         all 5
    Kept: Walleye           1,333.3       881.9    ±3,794.9         all 5
    Released: all species     833.3       600.9    ±2,585.8         all 5
    Released: Walleye         833.3       600.9    ±2,585.8         all 5

    Group             Days  Sampled  Counts  Interviews  No catch  Interview hours
    2026-06 weekdays     5        3       3           3         1              6.0

    Lower: 2026-06-09 to 2026-06-12, 4 days
    Holidays counted as weekend days: none

    Season                 Estimate  Std. error  95% margin  Days covered
    Hours fished              800.0       230.9      ±993.7         all 4
    Kept: all species       1,133.3       520.7    ±2,240.5         all 4
    Kept: bluegill            933.3       480.7    ±2,068.6         all 4
    Kept: Walleye             200.0       115.5      ±496.9         all 4
    Released: all species     866.7       466.7    ±2,008.1         all 4
    Released: bluegill        733.3       545.7    ±2,348.1         all 4
    Released: Walleye         133.3       133.3      ±573.7         all 4

    Group             Days  Sampled  Counts  Interviews  No catch  Interview hours
    2026-06 weekdays     4        3       3           3         0              7.0

    All lakes              Estimate  Std. error  95% margin  Days covered
    Hours fished            2,300.0       369.7    ±1,176.3         all 9
    Kept: all species       2,466.7     1,024.2    ±3,258.9         all 9
    Kept: bluegill            933.3       480.7    ±2,068.6         all 9
    Kept: Walleye           1,533.3       889.4    ±3,827.3         all 9
    Released: all species   1,700.0       760.8    ±2,421.0         all 9
    Released: bluegill        733.3       545.7    ±2,348.1         all 9
    Released: Walleye         966.7       615.5    ±2,648.7         all 9

    """
  expect_run(files_of([upper, lower]), "--all-lakes", CommandResult { stdout: report })
}

test "a single lake gets a total too, with its own note on an error of zero" with scenarios {
  pond = Sketch {
    last_day: "06-05",
    counts: ["06-01,Day,10:00,2", "06-03,Day,10:00,4"],
    interviews: ["06-01,Day,1,1,2,finished", "06-03,Day,1,1,2,finished"],
    catches: ["06-01,1,Bass,2,0", "06-03,1,Bass,3,0"],
  }

  report = """
    Pond: 2026-06-01 to 2026-06-05, 5 days
    Holidays counted as weekend days: none

    Season                 Estimate  Std. error  95% margin  Days covered
    Hours fished              150.0        50.0      ±635.3         all 5
    Kept: all species         200.0       100.0    ±1,270.6         all 5
    Kept: Bass                200.0       100.0    ±1,270.6         all 5
    Released: all species       0.0         0.0        ±0.0         all 5
    Released: Bass              0.0         0.0        ±0.0         all 5

    2026-06 weekdays       Estimate  Std. error  95% margin  Days covered
    Hours fished              150.0        50.0      ±635.3         all 5
    Kept: all species         200.0       100.0    ±1,270.6         all 5
    Kept: Bass                200.0       100.0    ±1,270.6         all 5
    Released: all species       0.0         0.0        ±0.0         all 5
    Released: Bass              0.0         0.0        ±0.0         all 5

    Group             Days  Sampled  Counts  Interviews  No catch  Interview hours
    2026-06 weekdays     5        2       2           2         0              4.0

    * An error of 0.0 only means that the sampled days agreed, as when no such fish was seen.

    All lakes              Estimate  Std. error  95% margin  Days covered
    Hours fished              150.0        50.0      ±635.3         all 5
    Kept: all species         200.0       100.0    ±1,270.6         all 5
    Kept: Bass                200.0       100.0    ±1,270.6         all 5
    Released: all species       0.0         0.0        ±0.0         all 5
    Released: Bass              0.0         0.0        ±0.0         all 5

    * An error of 0.0 only means that the sampled days agreed, as when no such fish was seen.

    """
  expect_run(pond.files(), "--all-lakes --format groups", CommandResult { stdout: report })
}

test "the margin for all lakes has degrees of freedom from all of their groups" with scenarios {
  north = Sketch {
    name: "North",
    last_day: "06-14",
    counts: [
      "06-01,Day,10:00,3", "06-09,Day,10:00,5", "06-11,Day,10:00,7", "06-06,Day,10:00,10",
      "06-14,Day,10:00,15",
    ],
    interviews: [
      "06-01,Day,1,1,2,finished", "06-09,Day,1,1,4,finished", "06-11,Day,1,1,2,finished",
      "06-06,Day,1,1,2,finished", "06-14,Day,1,1,3,finished",
    ],
    catches: [
      "06-01,1,Pike,1,1", "06-09,1,Pike,1,3", "06-11,1,Pike,2,0", "06-06,1,Pike,1,2",
      "06-14,1,Pike,3,1",
    ],
  }

  middle = Sketch {
    name: "Middle",
    last_day: "06-05",
    counts: ["06-01,Day,10:00,2", "06-02,Day,10:00,4", "06-03,Day,10:00,9", "06-05,Day,10:00,12"],
    interviews: [
      "06-01,Day,1,1,1,finished", "06-02,Day,1,1,2,finished", "06-03,Day,1,1,3,finished",
      "06-05,Day,1,1,2,finished",
    ],
    catches: ["06-01,1,Pike,1,1", "06-02,1,Pike,0,1", "06-03,1,Pike,2,1", "06-05,1,Pike,1,2"],
  }

  south = Sketch {
    name: "South",
    first_day: "06-06",
    last_day: "06-07",
    counts: ["06-06,Day,10:00,6", "06-07,Day,10:00,14"],
    interviews: ["06-06,Day,1,1,2,finished", "06-07,Day,1,1,3,finished"],
  }

  report = """
    North: 2026-06-01 to 2026-06-14, 14 days
    Holidays counted as weekend days: none

    Season                 Estimate  Std. error  95% margin  Days covered
    Hours fished            1,000.0       152.8      ±657.3        all 14
    Kept: all species         725.0       274.2    ±1,180.1        all 14
    Kept: Pike                725.0       274.2    ±1,180.1        all 14
    Released: all species     475.0       147.9      ±636.4        all 14
    Released: Pike            475.0       147.9      ±636.4        all 14

    Group             Days  Sampled  Counts  Interviews  No catch  Interview hours
    2026-06 weekdays    10        3       3           3         0              8.0
    2026-06 weekends     4        2       2           2         0              5.0

    Middle: 2026-06-01 to 2026-06-05, 5 days
    Holidays counted as weekend days: none

    Season                 Estimate  Std. error  95% margin  Days covered
    Hours fished              337.5       114.3      ±363.8         all 5
    Kept: all species         175.0        75.0      ±238.6         all 5
    Kept: Pike                175.0        75.0      ±238.6         all 5
    Released: all species     237.5       121.4      ±386.3         all 5
    Released: Pike            237.5       121.4      ±386.3         all 5

    Group             Days  Sampled  Counts  Interviews  No catch  Interview hours
    2026-06 weekdays     5        4       4           4         0              8.0

    South: 2026-06-06 to 2026-06-07, 2 days
    Holidays counted as weekend days: none

    Season                 Estimate  Std. error  95% margin  Days covered
    Hours fished              200.0        80.0    ±1,016.5         all 2
    Kept: all species           0.0         0.0        ±0.0         all 2
    Released: all species       0.0         0.0        ±0.0         all 2

    Group             Days  Sampled  Counts  Interviews  No catch  Interview hours
    2026-06 weekends     2        2       2           2         2              5.0

    * An error of 0.0 only means that the sampled days agreed, as when no such fish was seen.

    All lakes              Estimate  Std. error  95% margin  Days covered
    Hours fished            1,537.5       206.9      ±506.3        all 21
    Kept: all species         900.0       284.3    ±1,223.4        all 21
    Kept: Pike                900.0       284.3    ±1,223.4        all 21
    Released: all species     712.5       191.3      ±492.0        all 21
    Released: Pike            712.5       191.3      ±492.0        all 21

    """
  expect_run(files_of([north, middle, south]), "--all-lakes", CommandResult { stdout: report })
}

test "the rows for all lakes add up merged groups, and have every lake's warnings" with scenarios {
  pond = Sketch {
    first_day: "06-29",
    last_day: "07-03",
    counts: ["06-29,Day,10:00,2", "07-02,Day,10:00,4"],
    interviews: ["06-29,Day,1,1,2,finished", "07-02,Day,1,1,4,finished"],
    catches: ["06-29,1,Bass,2,0", "07-02,1,Bass,3,4"],
  }

  creek = Sketch {
    name: "Creek",
    last_day: "06-05",
    counts: ["06-01,Day,10:00,1", "06-02,Day,10:00,3", "06-04,Day,10:00,5"],
    interviews: ["06-01,Day,1,1,2,finished", "06-02,Day,1,1,2,finished"],
    catches: ["06-01,1,Trout,2,0", "06-02,1,Trout,1,0"],
  }

  rows = """
    Pond,season,,,hours,,complete,160.00,50.00,635.30,,5,5,merged
    Pond,season,,,kept,,complete,130.00,25.00,317.65,,5,5,merged
    Pond,season,,,kept,Bass,complete,130.00,25.00,317.65,,5,5,merged
    Pond,season,,,released,,complete,120.00,100.00,1270.60,,5,5,merged
    Pond,season,,,released,Bass,complete,120.00,100.00,1270.60,,5,5,merged
    Pond,group,2026-06+2026-07,weekday,hours,,complete,160.00,50.00,635.30,,5,5,merged
    Pond,group,2026-06+2026-07,weekday,kept,,complete,130.00,25.00,317.65,,5,5,merged
    Pond,group,2026-06+2026-07,weekday,kept,Bass,complete,130.00,25.00,317.65,,5,5,merged
    Pond,group,2026-06+2026-07,weekday,released,,complete,120.00,100.00,1270.60,,5,5,merged
    Pond,group,2026-06+2026-07,weekday,released,Bass,complete,120.00,100.00,1270.60,,5,5,merged
    Creek,season,,,hours,,complete,150.00,57.74,248.43,,5,5,
    Creek,season,,,kept,,complete,104.17,50.69,218.12,,5,5,borrowed_rate
    Creek,season,,,kept,Trout,complete,104.17,50.69,218.12,,5,5,borrowed_rate
    Creek,season,,,released,,complete,0.00,0.00,0.00,,5,5,borrowed_rate zero_error
    Creek,season,,,released,Trout,complete,0.00,0.00,0.00,,5,5,borrowed_rate zero_error
    Creek,group,2026-06,weekday,hours,,complete,150.00,57.74,248.43,,5,5,
    Creek,group,2026-06,weekday,kept,,complete,104.17,50.69,218.12,,5,5,borrowed_rate
    Creek,group,2026-06,weekday,kept,Trout,complete,104.17,50.69,218.12,,5,5,borrowed_rate
    Creek,group,2026-06,weekday,released,,complete,0.00,0.00,0.00,,5,5,borrowed_rate zero_error
    Creek,group,2026-06,weekday,released,Trout,complete,0.00,0.00,0.00,,5,5,borrowed_rate zero_error
    ,all_lakes,,,hours,,complete,310.00,76.38,328.65,,10,10,merged
    ,all_lakes,,,kept,,complete,234.17,56.52,243.20,,10,10,merged borrowed_rate
    ,all_lakes,,,kept,Bass,complete,130.00,25.00,317.65,,10,10,merged borrowed_rate
    ,all_lakes,,,kept,Trout,complete,104.17,50.69,218.12,,10,10,merged borrowed_rate
    ,all_lakes,,,released,,complete,120.00,100.00,1270.60,,10,10,merged borrowed_rate
    ,all_lakes,,,released,Bass,complete,120.00,100.00,1270.60,,10,10,merged borrowed_rate
    ,all_lakes,,,released,Trout,complete,0.00,0.00,0.00,,10,10,merged borrowed_rate zero_error
    """
  expect_csv(files_of([pond, creek]), rows, "--format csv --merge-thin --all-lakes")
}

test "a lake's gaps and unknown error count for a species that it doesn't list" with scenarios {
  rows = """
    L,season,,,hours,,complete,150.00,50.00,635.30,,5,5,
    L,season,,,kept,,complete,25.00,25.00,317.65,,5,5,
    L,season,,,kept,Bass,complete,25.00,25.00,317.65,,5,5,
    L,season,,,released,,complete,0.00,0.00,0.00,,5,5,zero_error
    L,season,,,released,Bass,complete,0.00,0.00,0.00,,5,5,zero_error
    L,group,2026-06,weekday,hours,,complete,150.00,50.00,635.30,,5,5,
    L,group,2026-06,weekday,kept,,complete,25.00,25.00,317.65,,5,5,
    L,group,2026-06,weekday,kept,Bass,complete,25.00,25.00,317.65,,5,5,
    L,group,2026-06,weekday,released,,complete,0.00,0.00,0.00,,5,5,zero_error
    L,group,2026-06,weekday,released,Bass,complete,0.00,0.00,0.00,,5,5,zero_error
    M,season,,,hours,,partial,150.00,,,,7,5,not_sampled one_day
    M,season,,,kept,,partial,0.00,,,,7,5,not_sampled one_day
    M,season,,,released,,partial,0.00,,,,7,5,not_sampled one_day
    M,group,2026-06,weekday,hours,,complete,150.00,,,,5,5,one_day
    M,group,2026-06,weekday,kept,,complete,0.00,,,,5,5,one_day
    M,group,2026-06,weekday,released,,complete,0.00,,,,5,5,one_day
    M,group,2026-06,weekend,hours,,unestimated,,,,,2,0,not_sampled
    M,group,2026-06,weekend,kept,,unestimated,,,,,2,0,not_sampled
    M,group,2026-06,weekend,released,,unestimated,,,,,2,0,not_sampled
    ,all_lakes,,,hours,,partial,300.00,,,50.00,12,10,not_sampled one_day
    ,all_lakes,,,kept,,partial,25.00,,,25.00,12,10,not_sampled one_day
    ,all_lakes,,,kept,Bass,partial,25.00,,,25.00,12,10,not_sampled one_day
    ,all_lakes,,,released,,partial,0.00,,,,12,10,not_sampled one_day
    ,all_lakes,,,released,Bass,partial,0.00,,,,12,10,not_sampled one_day
    """
  expect_csv(files_of([small_survey, thin_lake]), rows, "--format csv --all-lakes")
}

test "the text report has those gaps too, and each lake's own holidays" with scenarios {
  var files = files_of([Sketch { ..small_survey, catches: ["06-01,1,Bass,2,0"] }, thin_lake])
  files.holidays = "date\n2026-06-06\n2026-07-03\n"
  report = """
    L: 2026-06-01 to 2026-06-05, 5 days
    Holidays counted as weekend days: none

    Season                 Estimate  Std. error  95% margin  Days covered
    Hours fished              150.0        50.0      ±635.3         all 5
    Kept: all species          50.0        50.0      ±635.3         all 5
    Kept: Bass                 50.0        50.0      ±635.3         all 5
    Released: all species       0.0         0.0        ±0.0         all 5
    Released: Bass              0.0         0.0        ±0.0         all 5

    Group             Days  Sampled  Counts  Interviews  No catch  Interview hours
    2026-06 weekdays     5        2       2           2         1              4.0

    * An error of 0.0 only means that the sampled days agreed, as when no such fish was seen.

    M: 2026-06-01 to 2026-06-07, 7 days
    Holidays counted as weekend days: 2026-06-06

    Season                 Estimate  Std. error  95% margin  Days covered
    Hours fished              150.0     unknown     unknown   only 5 of 7
    Kept: all species           0.0     unknown     unknown   only 5 of 7
    Released: all species       0.0     unknown     unknown   only 5 of 7

    Group             Days  Sampled  Counts  Interviews  No catch  Interview hours
    2026-06 weekdays     5        1       1           1         1              2.0
    2026-06 weekends     2        0       0           0         0              0.0

    * 2026-06 weekdays: only one day was sampled, so its error is unknown.
    * 2026-06 weekends: unestimated, since no day was sampled. The totals leave it out.

    All lakes              Estimate     Std. error  95% margin   Days covered
    Hours fished              300.0  at least 50.0     unknown  only 10 of 12
    Kept: all species          50.0  at least 50.0     unknown  only 10 of 12
    Kept: Bass                 50.0  at least 50.0     unknown  only 10 of 12
    Released: all species       0.0        unknown     unknown  only 10 of 12
    Released: Bass              0.0        unknown     unknown  only 10 of 12

    """
  expect_run(files, "--all-lakes", CommandResult { stdout: report })
}
