// The reports with --merge-thin.
import server/scenarios { CommandResult }
import ../fixtures { Sketch, files_of }
import ../intake { Files }
import ../main { expect_csv, expect_run }

fn expect_merged_csv(files: Files, rows: Str) {
  expect_csv(files, rows, "--format csv --merge-thin")
}

test "two lone days are merged, but only with --merge-thin" with scenarios {
  pond = Sketch {
    first_day: "06-29",
    last_day: "07-03",
    counts: ["06-29,Day,10:00,2", "07-02,Day,10:00,4"],
    interviews: ["06-29,Day,1,1,2,finished", "07-02,Day,1,1,4,finished"],
    catches: ["06-29,1,Bass,2,0", "07-02,1,Bass,3,4"],
  }

  expect_merged_csv(pond.files(), """
    Pond,season,,,hours,,complete,160.00,50.00,635.30,,5,5,merged
    Pond,season,,,kept,,complete,130.00,25.00,317.65,,5,5,merged
    Pond,season,,,kept,Bass,complete,130.00,25.00,317.65,,5,5,merged
    Pond,season,,,released,,complete,120.00,100.00,1270.60,,5,5,merged
    Pond,season,,,released,Bass,complete,120.00,100.00,1270.60,,5,5,merged
    Pond,group,2026-06+2026-07,weekday,hours,,complete,160.00,50.00,635.30,,5,5,merged
    Pond,group,2026-06+2026-07,weekday,kept,,complete,130.00,25.00,317.65,,5,5,merged
    Pond,group,2026-06+2026-07,weekday,kept,Bass,complete,130.00,25.00,317.65,,5,5,merged
    Pond,group,2026-06+2026-07,weekday,released,,complete,120.00,100.00,1270.60,,5,5,merged
    Pond,group,2026-06+2026-07,weekday,released,Bass,complete,120.00,100.00,1270.60,,5,5,merged
    """)
  expect_csv(pond.files(), """
    Pond,season,,,hours,,complete,160.00,,,,5,5,one_day
    Pond,season,,,kept,,complete,130.00,,,,5,5,one_day
    Pond,season,,,kept,Bass,complete,130.00,,,,5,5,one_day
    Pond,season,,,released,,complete,120.00,,,,5,5,one_day
    Pond,season,,,released,Bass,complete,120.00,,,,5,5,one_day
    Pond,group,2026-06,weekday,hours,,complete,40.00,,,,2,2,one_day
    Pond,group,2026-06,weekday,kept,,complete,40.00,,,,2,2,one_day
    Pond,group,2026-06,weekday,kept,Bass,complete,40.00,,,,2,2,one_day
    Pond,group,2026-06,weekday,released,,complete,0.00,,,,2,2,one_day
    Pond,group,2026-06,weekday,released,Bass,complete,0.00,,,,2,2,one_day
    Pond,group,2026-07,weekday,hours,,complete,120.00,,,,3,3,one_day
    Pond,group,2026-07,weekday,kept,,complete,90.00,,,,3,3,one_day
    Pond,group,2026-07,weekday,kept,Bass,complete,90.00,,,,3,3,one_day
    Pond,group,2026-07,weekday,released,,complete,120.00,,,,3,3,one_day
    Pond,group,2026-07,weekday,released,Bass,complete,120.00,,,,3,3,one_day
    """)
}

test "--merge-thin changes nothing if no month is thin" with scenarios {
  pond = Sketch {
    first_day: "06-29",
    last_day: "07-03",
    counts: ["06-29,Day,10:00,2", "06-30,Day,10:00,3", "07-01,Day,10:00,1", "07-02,Day,10:00,4"],
    interviews: [
      "06-29,Day,1,1,2,finished", "06-30,Day,1,1,2,finished", "07-01,Day,1,1,2,finished",
      "07-02,Day,1,1,4,finished",
    ],
    catches: ["06-29,1,Bass,2,0", "07-02,1,Bass,2,4"],
  }

  report = """
    Pond: 2026-06-29 to 2026-07-03, 5 days
    Holidays counted as weekend days: none

    Season                 Estimate  Std. error  95% margin  Days covered
    Hours fished              125.0        46.1      ±585.7         all 5
    Kept: all species          50.0        36.1      ±458.1         all 5
    Kept: Bass                 50.0        36.1      ±458.1         all 5
    Released: all species      60.0        60.0      ±762.4         all 5
    Released: Bass             60.0        60.0      ±762.4         all 5

    Group             Days  Sampled  Counts  Interviews  No catch  Interview hours
    2026-06 weekdays     2        2       2           2         1              4.0
    2026-07 weekdays     3        2       2           2         1              6.0

    """
  expect_run(pond.files(), "--merge-thin", CommandResult { stdout: report })
}

test "a busy opening weekend stands only for its own month" with scenarios {
  pond = Sketch {
    first_day: "04-25",
    last_day: "05-31",
    shifts: ["4,,AM,06:00,12:00,0.6", "4,,PM,12:00,18:00,0.4", "5,,Day,08:00,18:00,1"],
    counts: [
      "04-25,AM,09:00,30", "04-26,PM,14:00,20", "05-09,Day,10:00,4", "04-28,AM,09:00,3",
      "05-05,Day,10:00,1", "05-20,Day,10:00,2",
    ],
    interviews: [
      "04-25,AM,1,2,2,finished", "04-26,PM,1,1,2,finished", "05-09,Day,1,1,2,unfinished",
      "04-28,AM,1,1,2,finished", "05-05,Day,1,1,3,finished", "05-20,Day,1,1,1,finished",
    ],
    catches: ["04-25,1,Trout,4,0", "04-26,1,Trout,1,0", "04-28,1,Trout,1,0", "05-20,1,Trout,1,0"],
  }

  expect_merged_csv(pond.files(), """
    Pond,season,,,hours,,complete,1435.00,1895.05,8154.40,,37,37,merged
    Pond,season,,,kept,,complete,720.00,1652.52,7110.81,,37,37,merged
    Pond,season,,,kept,Trout,complete,720.00,1652.52,7110.81,,37,37,merged
    Pond,season,,,released,,complete,0.00,0.00,0.00,,37,37,merged zero_error
    Pond,season,,,released,Trout,complete,0.00,0.00,0.00,,37,37,merged zero_error
    Pond,group,2026-04+2026-05,weekday,hours,,complete,435.00,125.22,538.83,,25,25,merged
    Pond,group,2026-04+2026-05,weekday,kept,,complete,270.00,210.30,904.92,,25,25,merged
    Pond,group,2026-04+2026-05,weekday,kept,Trout,complete,270.00,210.30,904.92,,25,25,merged
    Pond,group,2026-04+2026-05,weekday,released,,complete,0.00,0.00,0.00,,25,25,merged zero_error
    Pond,group,2026-04+2026-05,weekday,released,Trout,complete,0.00,0.00,0.00,,25,25,merged zero_error
    Pond,group,2026-04+2026-05,weekend,hours,,complete,1000.00,1890.91,8136.58,,12,12,merged
    Pond,group,2026-04+2026-05,weekend,kept,,complete,450.00,1639.09,7053.00,,12,12,merged
    Pond,group,2026-04+2026-05,weekend,kept,Trout,complete,450.00,1639.09,7053.00,,12,12,merged
    Pond,group,2026-04+2026-05,weekend,released,,complete,0.00,0.00,0.00,,12,12,merged zero_error
    Pond,group,2026-04+2026-05,weekend,released,Trout,complete,0.00,0.00,0.00,,12,12,merged zero_error
    """)
}

test "a month with no interviews is merged with the next, and borrows its rate" with scenarios {
  pond = Sketch {
    first_day: "05-28",
    last_day: "07-03",
    counts: [
      "05-28,Day,10:00,1", "05-29,Day,10:00,3", "06-02,Day,10:00,2", "06-17,Day,10:00,4",
      "07-01,Day,10:00,5", "07-03,Day,10:00,3",
    ],
    interviews: [
      "05-28,Day,1,1,2,finished", "05-29,Day,1,1,2,finished", "07-01,Day,1,1,2,finished",
      "07-03,Day,1,2,3,finished",
    ],
    catches: ["05-28,1,Bass,2,0", "07-01,1,Bass,1,0", "07-03,1,Bass,1,0"],
  }

  expect_merged_csv(pond.files(), """
    Pond,season,,,hours,,partial,820.00,244.38,1051.55,,37,27,merged not_sampled
    Pond,season,,,kept,,partial,220.00,175.87,756.78,,37,27,merged not_sampled borrowed_rate
    Pond,season,,,kept,Bass,partial,220.00,175.87,756.78,,37,27,merged not_sampled borrowed_rate
    Pond,season,,,released,,partial,0.00,0.00,0.00,,37,27,merged not_sampled borrowed_rate zero_error
    Pond,season,,,released,Bass,partial,0.00,0.00,0.00,,37,27,merged not_sampled borrowed_rate zero_error
    Pond,group,2026-05,weekday,hours,,complete,40.00,20.00,254.12,,2,2,
    Pond,group,2026-05,weekday,kept,,complete,10.00,10.00,127.06,,2,2,
    Pond,group,2026-05,weekday,kept,Bass,complete,10.00,10.00,127.06,,2,2,
    Pond,group,2026-05,weekday,released,,complete,0.00,0.00,0.00,,2,2,zero_error
    Pond,group,2026-05,weekday,released,Bass,complete,0.00,0.00,0.00,,2,2,zero_error
    Pond,group,2026-05,weekend,hours,,unestimated,,,,,2,0,not_sampled
    Pond,group,2026-05,weekend,kept,,unestimated,,,,,2,0,not_sampled
    Pond,group,2026-05,weekend,kept,Bass,unestimated,,,,,2,0,not_sampled
    Pond,group,2026-05,weekend,released,,unestimated,,,,,2,0,not_sampled
    Pond,group,2026-05,weekend,released,Bass,unestimated,,,,,2,0,not_sampled
    Pond,group,2026-06+2026-07,weekday,hours,,complete,780.00,243.56,1048.02,,25,25,merged
    Pond,group,2026-06+2026-07,weekday,kept,,complete,210.00,175.59,755.55,,25,25,merged borrowed_rate
    Pond,group,2026-06+2026-07,weekday,kept,Bass,complete,210.00,175.59,755.55,,25,25,merged borrowed_rate
    Pond,group,2026-06+2026-07,weekday,released,,complete,0.00,0.00,0.00,,25,25,merged borrowed_rate zero_error
    Pond,group,2026-06+2026-07,weekday,released,Bass,complete,0.00,0.00,0.00,,25,25,merged borrowed_rate zero_error
    Pond,group,2026-06,weekend,hours,,unestimated,,,,,8,0,not_sampled
    Pond,group,2026-06,weekend,kept,,unestimated,,,,,8,0,not_sampled
    Pond,group,2026-06,weekend,kept,Bass,unestimated,,,,,8,0,not_sampled
    Pond,group,2026-06,weekend,released,,unestimated,,,,,8,0,not_sampled
    Pond,group,2026-06,weekend,released,Bass,unestimated,,,,,8,0,not_sampled
    """)
}

test "a season with no interviews isn't merged for the lack of them" with scenarios {
  pond = Sketch {
    first_day: "06-27",
    last_day: "07-03",
    counts: [
      "06-27,Day,10:00,6", "06-29,Day,10:00,2", "06-30,Day,10:00,4", "07-01,Day,10:00,1",
      "07-03,Day,10:00,5",
    ],
  }

  expect_merged_csv(pond.files(), """
    Pond,season,,,hours,,complete,270.00,,,63.25,7,7,one_day
    Pond,season,,,kept,,unestimated,,,,,7,0,one_day no_interviews
    Pond,season,,,released,,unestimated,,,,,7,0,one_day no_interviews
    Pond,group,2026-06,weekday,hours,,complete,60.00,20.00,254.12,,2,2,
    Pond,group,2026-06,weekday,kept,,unestimated,,,,,2,0,no_interviews
    Pond,group,2026-06,weekday,released,,unestimated,,,,,2,0,no_interviews
    Pond,group,2026-06,weekend,hours,,complete,120.00,,,,2,2,one_day
    Pond,group,2026-06,weekend,kept,,unestimated,,,,,2,0,one_day no_interviews
    Pond,group,2026-06,weekend,released,,unestimated,,,,,2,0,one_day no_interviews
    Pond,group,2026-07,weekday,hours,,complete,90.00,60.00,762.36,,3,3,
    Pond,group,2026-07,weekday,kept,,unestimated,,,,,3,0,no_interviews
    Pond,group,2026-07,weekday,released,,unestimated,,,,,3,0,no_interviews
    """)
}

test "a merged group that's still thin is merged again" with scenarios {
  pond = Sketch {
    first_day: "05-29",
    last_day: "07-01",
    counts: ["05-29,Day,10:00,3", "06-10,Day,10:00,2", "07-01,Day,10:00,5"],
    interviews: ["05-29,Day,1,1,2,finished", "07-01,Day,1,1,2,finished"],
    catches: ["05-29,1,Bass,1,0", "07-01,1,Bass,2,0"],
  }

  expect_merged_csv(pond.files(), """
    Pond,season,,,hours,,partial,520.00,306.32,1318.11,,34,24,merged not_sampled
    Pond,season,,,kept,,partial,395.00,308.76,1328.59,,34,24,merged not_sampled borrowed_rate
    Pond,season,,,kept,Bass,partial,395.00,308.76,1328.59,,34,24,merged not_sampled borrowed_rate
    Pond,season,,,released,,partial,0.00,0.00,0.00,,34,24,merged not_sampled borrowed_rate zero_error
    Pond,season,,,released,Bass,partial,0.00,0.00,0.00,,34,24,merged not_sampled borrowed_rate zero_error
    Pond,group,2026-05+2026-06+2026-07,weekday,hours,,complete,520.00,306.32,1318.11,,24,24,merged
    Pond,group,2026-05+2026-06+2026-07,weekday,kept,,complete,395.00,308.76,1328.59,,24,24,merged borrowed_rate
    Pond,group,2026-05+2026-06+2026-07,weekday,kept,Bass,complete,395.00,308.76,1328.59,,24,24,merged borrowed_rate
    Pond,group,2026-05+2026-06+2026-07,weekday,released,,complete,0.00,0.00,0.00,,24,24,merged borrowed_rate zero_error
    Pond,group,2026-05+2026-06+2026-07,weekday,released,Bass,complete,0.00,0.00,0.00,,24,24,merged borrowed_rate zero_error
    Pond,group,2026-05,weekend,hours,,unestimated,,,,,2,0,not_sampled
    Pond,group,2026-05,weekend,kept,,unestimated,,,,,2,0,not_sampled
    Pond,group,2026-05,weekend,kept,Bass,unestimated,,,,,2,0,not_sampled
    Pond,group,2026-05,weekend,released,,unestimated,,,,,2,0,not_sampled
    Pond,group,2026-05,weekend,released,Bass,unestimated,,,,,2,0,not_sampled
    Pond,group,2026-06,weekend,hours,,unestimated,,,,,8,0,not_sampled
    Pond,group,2026-06,weekend,kept,,unestimated,,,,,8,0,not_sampled
    Pond,group,2026-06,weekend,kept,Bass,unestimated,,,,,8,0,not_sampled
    Pond,group,2026-06,weekend,released,,unestimated,,,,,8,0,not_sampled
    Pond,group,2026-06,weekend,released,Bass,unestimated,,,,,8,0,not_sampled
    """)
}

test "a merge passes over an unsampled month, and stands where its first month stood"
    with scenarios {
  pond = Sketch {
    first_day: "05-28",
    last_day: "07-03",
    counts: ["05-28,Day,10:00,2", "07-02,Day,10:00,4", "05-30,Day,10:00,6", "06-06,Day,10:00,3"],
    interviews: [
      "05-28,Day,1,1,2,finished", "07-02,Day,1,1,4,finished", "07-02,Day,2,1,4,finished",
      "05-30,Day,1,1,2,finished", "06-06,Day,1,1,1,finished",
    ],
    catches: ["05-28,1,Bass,2,0", "07-02,1,Bass,1,4", "05-30,1,Bass,1,2", "06-06,1,Bass,2,0"],
  }

  report = """
    Pond: 2026-05-28 to 2026-07-03, 37 days
    Holidays counted as weekend days: none

    Season                 Estimate  Std. error  95% margin   Days covered
    Hours fished              520.0       158.1    ±2,009.0  only 15 of 37
    Kept: all species         595.0       154.6    ±1,964.6  only 15 of 37
    Kept: Bass                595.0       154.6    ±1,964.6  only 15 of 37
    Released: all species     180.0       304.1    ±3,864.4  only 15 of 37
    Released: Bass            180.0       304.1    ±3,864.4  only 15 of 37

    2026-05+2026-07 weekdays  Estimate  Std. error  95% margin  Days covered
    Hours fished                 160.0        50.0      ±635.3         all 5
    Kept: all species             55.0        37.5      ±476.5         all 5
    Kept: Bass                    55.0        37.5      ±476.5         all 5
    Released: all species         60.0        50.0      ±635.3         all 5
    Released: Bass                60.0        50.0      ±635.3         all 5

    2026-05+2026-06 weekends  Estimate  Std. error  95% margin  Days covered
    Hours fished                 360.0       150.0    ±1,905.9        all 10
    Kept: all species            540.0       150.0    ±1,905.9        all 10
    Kept: Bass                   540.0       150.0    ±1,905.9        all 10
    Released: all species        120.0       300.0    ±3,811.8        all 10
    Released: Bass               120.0       300.0    ±3,811.8        all 10

    2026-06 weekdays          Estimate  Std. error  95% margin  Days covered
    Hours fished           unestimated           -           -    none of 22
    Kept: all species      unestimated           -           -    none of 22
    Kept: Bass             unestimated           -           -    none of 22
    Released: all species  unestimated           -           -    none of 22
    Released: Bass         unestimated           -           -    none of 22

    Group                     Days  Sampled  Counts  Interviews  No catch  Interview hours
    2026-05+2026-07 weekdays     5        2       2           3         1             10.0
    2026-05+2026-06 weekends    10        2       2           2         0              3.0
    2026-06 weekdays            22        0       0           0         0              0.0

    * 2026-05+2026-07 weekdays: merged, since a month was too thin alone, so its error includes the difference between months.
    * 2026-05+2026-06 weekends: merged, since a month was too thin alone, so its error includes the difference between months.
    * 2026-06 weekdays: unestimated, since no day was sampled. The totals leave it out.

    """
  expect_run(pond.files(), "--merge-thin --format groups", CommandResult { stdout: report })
}

test "a lone day with half the weight leaves a merged group 2 degrees of freedom" with scenarios {
  lake_l = Sketch {
    name: "L",
    last_day: "07-31",
    counts: [
      "06-01,Day,09:00,20", "07-01,Day,09:00,5", "07-02,Day,09:00,15", "07-03,Day,09:00,5",
      "07-06,Day,09:00,15", "07-07,Day,09:00,5", "07-08,Day,09:00,15", "07-09,Day,09:00,5",
      "07-10,Day,09:00,15",
    ],
  }

  rows = """
    L,season,,,hours,,partial,6700.00,2128.78,9160.13,,61,45,merged not_sampled
    L,season,,,kept,,unestimated,,,,,61,0,merged not_sampled no_interviews
    L,season,,,released,,unestimated,,,,,61,0,merged not_sampled no_interviews
    L,group,2026-06+2026-07,weekday,hours,,complete,6700.00,2128.78,9160.13,,45,45,merged
    L,group,2026-06+2026-07,weekday,kept,,unestimated,,,,,45,0,merged no_interviews
    L,group,2026-06+2026-07,weekday,released,,unestimated,,,,,45,0,merged no_interviews
    L,group,2026-06,weekend,hours,,unestimated,,,,,8,0,not_sampled
    L,group,2026-06,weekend,kept,,unestimated,,,,,8,0,not_sampled
    L,group,2026-06,weekend,released,,unestimated,,,,,8,0,not_sampled
    L,group,2026-07,weekend,hours,,unestimated,,,,,8,0,not_sampled
    L,group,2026-07,weekend,kept,,unestimated,,,,,8,0,not_sampled
    L,group,2026-07,weekend,released,,unestimated,,,,,8,0,not_sampled
    ,all_lakes,,,hours,,partial,6700.00,2128.78,9160.13,,61,45,merged not_sampled
    ,all_lakes,,,kept,,unestimated,,,,,61,0,merged not_sampled no_interviews
    ,all_lakes,,,released,,unestimated,,,,,61,0,merged not_sampled no_interviews
    """
  expect_csv(lake_l.files(), rows, "--format csv --merge-thin --all-lakes")
}

test "equal weights keep their degrees of freedom, and unequal ones round down" with scenarios {
  lake_l = Sketch {
    name: "L",
    first_day: "06-29",
    last_day: "07-02",
    counts: ["06-29,Day,09:00,2", "06-30,Day,09:00,4", "07-01,Day,09:00,6", "07-02,Day,09:00,9"],
    interviews: ["07-01,Day,1,1,2,finished", "07-02,Day,1,1,2,finished"],
    catches: ["07-01,1,Bass,1,0"],
  }

  lake_m = Sketch {
    name: "M",
    first_day: "06-29",
    last_day: "07-09",
    counts: [
      "06-29,Day,09:00,8", "07-01,Day,09:00,1", "07-02,Day,09:00,2", "07-03,Day,09:00,3",
      "07-06,Day,09:00,4", "07-07,Day,09:00,5",
    ],
  }

  expect_merged_csv(files_of([lake_l, lake_m]), """
    L,season,,,hours,,complete,210.00,59.72,190.03,,4,4,merged
    L,season,,,kept,,complete,45.00,49.92,158.83,,4,4,merged borrowed_rate
    L,season,,,kept,Bass,complete,45.00,49.92,158.83,,4,4,merged borrowed_rate
    L,season,,,released,,complete,0.00,0.00,0.00,,4,4,merged borrowed_rate zero_error
    L,season,,,released,Bass,complete,0.00,0.00,0.00,,4,4,merged borrowed_rate zero_error
    L,group,2026-06+2026-07,weekday,hours,,complete,210.00,59.72,190.03,,4,4,merged
    L,group,2026-06+2026-07,weekday,kept,,complete,45.00,49.92,158.83,,4,4,merged borrowed_rate
    L,group,2026-06+2026-07,weekday,kept,Bass,complete,45.00,49.92,158.83,,4,4,merged borrowed_rate
    L,group,2026-06+2026-07,weekday,released,,complete,0.00,0.00,0.00,,4,4,merged borrowed_rate zero_error
    L,group,2026-06+2026-07,weekday,released,Bass,complete,0.00,0.00,0.00,,4,4,merged borrowed_rate zero_error
    M,season,,,hours,,partial,370.00,109.68,304.46,,11,9,merged not_sampled
    M,season,,,kept,,unestimated,,,,,11,0,merged not_sampled no_interviews
    M,season,,,released,,unestimated,,,,,11,0,merged not_sampled no_interviews
    M,group,2026-06+2026-07,weekday,hours,,complete,370.00,109.68,304.46,,9,9,merged
    M,group,2026-06+2026-07,weekday,kept,,unestimated,,,,,9,0,merged no_interviews
    M,group,2026-06+2026-07,weekday,released,,unestimated,,,,,9,0,merged no_interviews
    M,group,2026-07,weekend,hours,,unestimated,,,,,2,0,not_sampled
    M,group,2026-07,weekend,kept,,unestimated,,,,,2,0,not_sampled
    M,group,2026-07,weekend,released,,unestimated,,,,,2,0,not_sampled
    """)
}
