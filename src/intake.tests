const valid = Files {
  lakes: "lake,first_day,last_day\nMirror,2026-06-01,2026-06-30\n",
  holidays: none,
  shifts: "shift,start,end,probability\nAM,06:00,14:00,0.4\nPM,14:00,22:00,0.6\n",
  counts: counts_header,
}

fn mistakes(files: Files) -> List<Text> {
  _ = read_survey(files) catch e { return e.messages }
  []
}

test "a file may be as a spreadsheet saves it" {
  lakes = "\u{feff}Last_Day, Lake ,county,first_day\r\n2026-06-30,\"Long, Upper\",Ash, 2026-06-01\r\n,,,\r\n"
  expect read_survey(Files { ..valid, lakes }).map(lake => lake.name) == ["Long, Upper"]
}

test "every mistake in lakes.csv is named, with its line" {
  lakes = valid.lakes + """
    MIRROR,2026-07-01,2026-07-31
    Long,2026-06-30,2026-06-01
    Round,2026-02-30,2026-06-01
    Red\u{1b}[31m,2026-06-01,2026-06-30
    Short,2026-06-01
    """
  expect mistakes(Files { ..valid, lakes }) == [
    "lakes.csv:3: MIRROR is listed twice",
    "lakes.csv:4: the season ends before it begins",
    "lakes.csv:5: first_day: must be a date, such as 2026-01-02",
    "lakes.csv:6: lake: must be one line of text, and not blank",
    "lakes.csv:7: a row has a different number of cells than the header",
  ]
}

test "a file needs its columns, and a survey needs a lake" {
  expect mistakes(Files { ..valid, holidays: "day\n" })
    == ["holidays.csv: there's no column named date"]
  expect mistakes(Files { ..valid, holidays: "" }) == ["holidays.csv: there's no column named date"]
  expect mistakes(Files { ..valid, lakes: "lake,first_day,last_day\n" })
    == ["lakes.csv: there are no lakes"]
}

const shifts_header = "lake,month,day_type,shift,start,end,probability\n"

test "a shift applies to the groups that its row matches" {
  lakes = valid.lakes + "Long,2026-06-01,2026-07-31\n"
  rows = shifts_header + """
    ,6,,AM,06:00,14:00,0.5
    ,6,weekday,PM,14:00,22:00,0.5
    ,6,weekend,Late,14:00,02:00,0.5
    long,7,weekend,Day,06:00,22:00,1
    """
  names = read_survey(Files { ..valid, lakes, shifts: rows })
    .map(lake => lake.groups.map((_, group) => group.shifts.keys().join("+")).join(","))
  expect names == ["am+pm,am+late", "am+pm,am+late,,day"]
}

test "every mistake in shifts.csv is named" {
  rows = shifts_header + """
    ,,,AM,06:00,14:00,0.5
    ,,weekend,am,14:00,15:00,0.5
    ,,,Night,22:00,06:01,0.5
    ,,,PM,14:00,14:00,0.5
    ,,,PM,14:00,22:00,0
    ,,,PM,14:00,22:00,50
    Long,,,PM,14:00,22:00,0.5
    ,,,PM,2 pm,22:00,0.5
    """
  expect mistakes(Files { ..valid, shifts: rows }) == [
    "shifts.csv:3: am is listed twice for Mirror on 2026-06 weekends",
    "shifts.csv:4: Night overlaps AM for Mirror on 2026-06 weekdays",
    "shifts.csv:5: the shift ends as it starts",
    "shifts.csv:6: probability: must be from 0.000001 to 1",
    "shifts.csv:7: probability: must be from 0.000001 to 1",
    "shifts.csv:8: Long isn't in lakes.csv",
    "shifts.csv:9: start: must be a time on the 24-hour clock, such as 14:30",
  ]
}

test "a day's probabilities add up to 1, give or take rounding" {
  third = each("0.33", "0.333333333333333")
  thirds = ",,,A,06:00,10:00,{third}\n,,,B,10:00,14:00,{third}\n,,,C,14:00,18:00,{third}\n"
  expect mistakes(Files { ..valid, shifts: shifts_header + thirds }).is_empty()
  expect mistakes(Files { ..valid, shifts: shifts_header + ",,weekend,A,06:00,10:00,0.9" })
    == ["shifts.csv: the probabilities for Mirror on 2026-06 weekends add up to 0.9, not 1"]
}

const counts_header = "lake,date,shift,time,anglers\n"

test "counts go to their own day's group, in any order" {
  counts = counts_header + """
    Mirror,2026-06-19,AM,07:00,0
    Mirror,2026-06-30,PM,14:00,4
    Mirror,2026-06-01,AM,07:00,2
    mirror,2026-06-30,am,14:00,3
    """
  groups = read_survey(Files { ..valid, counts, holidays: "date\n2026-06-19" })[0].groups.values()
  expect groups.map(group => (group.sampled_days.size, group.worked_shifts().size))
    == [(2, 3), (1, 1)]
}

test "every mistake in counts.csv is named" {
  counts = counts_header + """
    Mirror,2026-06-01,AM,07:00,2
    Mirror,2026-06-01,AM,7:00,3
    Mirror,2026-07-01,AM,07:00,2
    Mirror,2026-06-01,Night,07:00,2
    Mirror,2026-06-01,PM,02:30,2
    Mirror,2026-06-01,AM,08:00,-1
    Mirror,2026-06-01,AM,09:00,
    """
  expect mistakes(Files { ..valid, counts }) == [
    "counts.csv:3: that shift already has a count at 07:00",
    "counts.csv:4: 2026-07-01 is outside the season at Mirror",
    "counts.csv:5: shifts.csv has no shift Night for Mirror on 2026-06-01",
    "counts.csv:6: 02:30 is outside PM, 14:00 to 22:00",
    "counts.csv:7: anglers: must be from 0 to 4294967295",
    "counts.csv:8: anglers: is empty, but must be a whole number",
  ]
}
