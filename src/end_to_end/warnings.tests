// The warnings in the CSV's last column.
import server/scenarios
import ../fixtures { Sketch, small_survey }
import ../intake { Files }
import ../main { expect_csv }

test "the CSV warns of a catch of zero where a clerk saw fish" with scenarios {
  pond = Sketch {
    last_day: "06-05",
    counts: ["06-01,Day,10:00,0", "06-03,Day,10:00,0"],
    interviews: ["06-01,Day,1,2,3,finished"],
    catches: ["06-01,1,Bass,4,1"],
  }

  expect_csv(pond.files(), """
    Pond,season,,,hours,,complete,0.00,0.00,0.00,,5,5,same_hours uncounted_anglers zero_error
    Pond,season,,,kept,,complete,0.00,0.00,0.00,,5,5,same_hours uncounted_anglers zero_error
    Pond,season,,,kept,Bass,complete,0.00,0.00,0.00,,5,5,same_hours uncounted_anglers zero_error
    Pond,season,,,released,,complete,0.00,0.00,0.00,,5,5,same_hours uncounted_anglers zero_error
    Pond,season,,,released,Bass,complete,0.00,0.00,0.00,,5,5,same_hours uncounted_anglers zero_error
    Pond,group,2026-06,weekday,hours,,complete,0.00,0.00,0.00,,5,5,same_hours uncounted_anglers zero_error
    Pond,group,2026-06,weekday,kept,,complete,0.00,0.00,0.00,,5,5,same_hours uncounted_anglers zero_error
    Pond,group,2026-06,weekday,kept,Bass,complete,0.00,0.00,0.00,,5,5,same_hours uncounted_anglers zero_error
    Pond,group,2026-06,weekday,released,,complete,0.00,0.00,0.00,,5,5,same_hours uncounted_anglers zero_error
    Pond,group,2026-06,weekday,released,Bass,complete,0.00,0.00,0.00,,5,5,same_hours uncounted_anglers zero_error
    """)
}

test "a season's row has its groups' warnings for the same measure" with scenarios {
  pond = Sketch {
    first_day: "05-25",
    last_day: "06-07",
    counts: [
      "05-30,Day,10:00,3", "06-01,Day,10:00,2", "06-03,Day,10:00,4", "06-06,Day,10:00,1",
      "06-07,Day,10:00,5",
    ],
    interviews: ["05-30,Day,1,1,2,finished", "06-01,Day,1,1,2,finished"],
    catches: ["05-30,1,Bass,2,0", "06-01,1,Bass,1,2"],
  }

  expect_csv(pond.files(), """
    Pond,season,,,hours,,partial,270.00,,,64.03,14,9,not_sampled one_day
    Pond,season,,,kept,,partial,135.00,,,,14,7,not_sampled one_day no_interviews one_interview_day borrowed_rate
    Pond,season,,,kept,Bass,partial,135.00,,,,14,7,not_sampled one_day no_interviews one_interview_day borrowed_rate
    Pond,season,,,released,,partial,150.00,,,,14,7,not_sampled one_day no_interviews one_interview_day borrowed_rate
    Pond,season,,,released,Bass,partial,150.00,,,,14,7,not_sampled one_day no_interviews one_interview_day borrowed_rate
    Pond,group,2026-05,weekday,hours,,unestimated,,,,,5,0,not_sampled
    Pond,group,2026-05,weekday,kept,,unestimated,,,,,5,0,not_sampled
    Pond,group,2026-05,weekday,kept,Bass,unestimated,,,,,5,0,not_sampled
    Pond,group,2026-05,weekday,released,,unestimated,,,,,5,0,not_sampled
    Pond,group,2026-05,weekday,released,Bass,unestimated,,,,,5,0,not_sampled
    Pond,group,2026-05,weekend,hours,,complete,60.00,,,,2,2,one_day
    Pond,group,2026-05,weekend,kept,,complete,60.00,,,,2,2,one_day
    Pond,group,2026-05,weekend,kept,Bass,complete,60.00,,,,2,2,one_day
    Pond,group,2026-05,weekend,released,,complete,0.00,,,,2,2,one_day
    Pond,group,2026-05,weekend,released,Bass,complete,0.00,,,,2,2,one_day
    Pond,group,2026-06,weekday,hours,,complete,150.00,50.00,635.30,,5,5,
    Pond,group,2026-06,weekday,kept,,complete,75.00,,,,5,5,one_interview_day borrowed_rate
    Pond,group,2026-06,weekday,kept,Bass,complete,75.00,,,,5,5,one_interview_day borrowed_rate
    Pond,group,2026-06,weekday,released,,complete,150.00,,,,5,5,one_interview_day borrowed_rate
    Pond,group,2026-06,weekday,released,Bass,complete,150.00,,,,5,5,one_interview_day borrowed_rate
    Pond,group,2026-06,weekend,hours,,complete,60.00,40.00,508.24,,2,2,
    Pond,group,2026-06,weekend,kept,,unestimated,,,,,2,0,no_interviews
    Pond,group,2026-06,weekend,kept,Bass,unestimated,,,,,2,0,no_interviews
    Pond,group,2026-06,weekend,released,,unestimated,,,,,2,0,no_interviews
    Pond,group,2026-06,weekend,released,Bass,unestimated,,,,,2,0,no_interviews
    """)
}

test "a season's row doesn't take zero_error from its groups" with scenarios {
  pond = Sketch {
    first_day: "06-04",
    last_day: "06-07",
    shifts: [",weekday,Night,20:00,08:00,1", ",weekend,Day,04:00,20:00,1"],
    counts: [
      "06-04,Night,22:00,1", "06-05,Night,22:00,3", "06-06,Day,10:00,0", "06-07,Day,10:00,0",
    ],
  }

  expect_csv(pond.files(), """
    Pond,season,,,hours,,complete,40.00,20.00,254.12,,4,4,same_hours night_shortened
    Pond,season,,,kept,,partial,0.00,0.00,0.00,,4,2,same_hours night_shortened no_interviews zero_error
    Pond,season,,,released,,partial,0.00,0.00,0.00,,4,2,same_hours night_shortened no_interviews zero_error
    Pond,group,2026-06,weekday,hours,,complete,40.00,20.00,254.12,,2,2,night_shortened
    Pond,group,2026-06,weekday,kept,,unestimated,,,,,2,0,night_shortened no_interviews
    Pond,group,2026-06,weekday,released,,unestimated,,,,,2,0,night_shortened no_interviews
    Pond,group,2026-06,weekend,hours,,complete,0.00,0.00,0.00,,2,2,same_hours zero_error
    Pond,group,2026-06,weekend,kept,,complete,0.00,0.00,0.00,,2,2,same_hours zero_error
    Pond,group,2026-06,weekend,released,,complete,0.00,0.00,0.00,,2,2,same_hours zero_error
    """)
}

test "one day's interviews give a catch an error if the other days counted nobody" with scenarios {
  quiet = Sketch {
    ..small_survey,
    counts: ["06-01,Day,09:00,2", "06-02,Day,09:00,0"],
    interviews: ["06-01,Day,1,1,2,finished"],
  }

  expect_csv(quiet.files(), """
    L,season,,,hours,,complete,50.00,50.00,635.30,,5,5,
    L,season,,,kept,,complete,25.00,25.00,317.65,,5,5,
    L,season,,,kept,Bass,complete,25.00,25.00,317.65,,5,5,
    L,season,,,released,,complete,0.00,0.00,0.00,,5,5,zero_error
    L,season,,,released,Bass,complete,0.00,0.00,0.00,,5,5,zero_error
    L,group,2026-06,weekday,hours,,complete,50.00,50.00,635.30,,5,5,
    L,group,2026-06,weekday,kept,,complete,25.00,25.00,317.65,,5,5,
    L,group,2026-06,weekday,kept,Bass,complete,25.00,25.00,317.65,,5,5,
    L,group,2026-06,weekday,released,,complete,0.00,0.00,0.00,,5,5,zero_error
    L,group,2026-06,weekday,released,Bass,complete,0.00,0.00,0.00,,5,5,zero_error
    """)
}

test "a short trip's shift borrows a rate, but hours in no shift have no warning" with scenarios {
  with_gap = Sketch {
    ..small_survey,
    shifts: [",,A,06:00,10:00,0.33", ",,B,10:00,14:00,0.33", ",,C,17:00,19:00,0.33"],
    counts: ["06-01,A,07:00,2", "06-01,A,09:00,4", "06-01,C,18:00,4", "06-02,B,11:00,5"],
    interviews: [
      "06-01,A,1,1,0.25,unfinished", "06-01,C,2,2,3,unfinished", "06-02,B,1,1,2.5,finished",
    ],
    catches: ["06-01,1,Bass,1,0", "06-02,1,Bass,3,1"],
  }

  expect_csv(with_gap.files(), """
    L,season,,,hours,,complete,225.00,75.00,952.95,,5,5,
    L,season,,,kept,,complete,292.50,72.00,914.83,,5,5,borrowed_rate
    L,season,,,kept,Bass,complete,292.50,72.00,914.83,,5,5,borrowed_rate
    L,season,,,released,,complete,64.50,60.00,762.36,,5,5,borrowed_rate
    L,season,,,released,Bass,complete,64.50,60.00,762.36,,5,5,borrowed_rate
    L,group,2026-06,weekday,hours,,complete,225.00,75.00,952.95,,5,5,
    L,group,2026-06,weekday,kept,,complete,292.50,72.00,914.83,,5,5,borrowed_rate
    L,group,2026-06,weekday,kept,Bass,complete,292.50,72.00,914.83,,5,5,borrowed_rate
    L,group,2026-06,weekday,released,,complete,64.50,60.00,762.36,,5,5,borrowed_rate
    L,group,2026-06,weekday,released,Bass,complete,64.50,60.00,762.36,,5,5,borrowed_rate
    """)
}

test "a sampled holiday leaves each type of day with one sample" with scenarios {
  expect_csv(Files { ..small_survey.files(), holidays: "date\n2026-06-02\n" }, """
    L,season,,,hours,,complete,120.00,,,,5,5,one_day
    L,season,,,kept,,complete,40.00,,,,5,5,one_day
    L,season,,,kept,Bass,complete,40.00,,,,5,5,one_day
    L,season,,,released,,complete,0.00,,,,5,5,one_day
    L,season,,,released,Bass,complete,0.00,,,,5,5,one_day
    L,group,2026-06,weekday,hours,,complete,80.00,,,,4,4,one_day
    L,group,2026-06,weekday,kept,,complete,40.00,,,,4,4,one_day
    L,group,2026-06,weekday,kept,Bass,complete,40.00,,,,4,4,one_day
    L,group,2026-06,weekday,released,,complete,0.00,,,,4,4,one_day
    L,group,2026-06,weekday,released,Bass,complete,0.00,,,,4,4,one_day
    L,group,2026-06,weekend,hours,,complete,40.00,,,,1,1,one_day
    L,group,2026-06,weekend,kept,,complete,0.00,,,,1,1,one_day
    L,group,2026-06,weekend,kept,Bass,complete,0.00,,,,1,1,one_day
    L,group,2026-06,weekend,released,,complete,0.00,,,,1,1,one_day
    L,group,2026-06,weekend,released,Bass,complete,0.00,,,,1,1,one_day
    """)
}
