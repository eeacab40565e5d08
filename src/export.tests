import ./fixtures { june_lake }

test "what isn't known is blank" {
  lake = june_lake(["01,AM,07:00,3", "02,PM,15:00,3", "06,AM,07:00,1"], ["06,AM,a,1,2,finished"])
  expect to_csv([lake]).lines()[1..] == [
    "Mirror,season,,,hours,,complete,1664.00,,,704.00,30,30",
    "Mirror,season,,,kept,,partial,0.00,,,,30,8",
    "Mirror,season,,,released,,partial,0.00,,,,30,8",
    "Mirror,group,2026-06,weekday,hours,,complete,1408.00,704.00,8945.02,,22,22",
    "Mirror,group,2026-06,weekday,kept,,unestimated,,,,,22,0",
    "Mirror,group,2026-06,weekday,released,,unestimated,,,,,22,0",
    "Mirror,group,2026-06,weekend,hours,,complete,256.00,,,,8,8",
    "Mirror,group,2026-06,weekend,kept,,complete,0.00,,,,8,8",
    "Mirror,group,2026-06,weekend,released,,complete,0.00,,,,8,8",
  ]
}

test "a name can't run as a formula" {
  lake = Lake { ..june_lake([]), name: "=1+1" }
  expect csv.rows(to_csv([lake]), ',')[1][0] == "'=1+1"
}
