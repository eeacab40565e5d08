const valid = Files {
  lakes: "lake,first_day,last_day\nMirror,2026-06-01,2026-06-30\n",
  holidays: none,
}

fn mistakes(files: Files) -> List<Text> {
  _ = read_survey(files) catch e { return e.messages }
  []
}

test "a file may be as a spreadsheet saves it" {
  lakes = "\u{feff}Last_Day, Lake ,county,first_day\r\n2026-06-30,\"Long, Upper\",Ash, 2026-06-01\r\n,,,\r\n"
  expect read_survey(Files { ..valid, lakes }).map(lake => lake.name) == ["Long, Upper"]
}

test "every mistake in lakes.csv is named, with its line" {
  lakes = valid.lakes + """
    MIRROR,2026-07-01,2026-07-31
    Long,2026-06-30,2026-06-01
    Round,2026-02-30,2026-06-01
    Red\u{1b}[31m,2026-06-01,2026-06-30
    Short,2026-06-01
    """
  expect mistakes(Files { ..valid, lakes }) == [
    "lakes.csv:3: MIRROR is listed twice",
    "lakes.csv:4: the season ends before it begins",
    "lakes.csv:5: first_day: must be a date, such as 2026-01-02",
    "lakes.csv:6: lake: must be one line of text, and not blank",
    "lakes.csv:7: a row has a different number of cells than the header",
  ]
}

test "a file needs its columns, and a survey needs a lake" {
  expect mistakes(Files { ..valid, holidays: "day\n" })
    == ["holidays.csv: there's no column named date"]
  expect mistakes(Files { ..valid, holidays: "" }) == ["holidays.csv: there's no column named date"]
  expect mistakes(Files { ..valid, lakes: "lake,first_day,last_day\n" })
    == ["lakes.csv: there are no lakes"]
}
