fn clock(text: Str) -> ClockTime { ClockTime.read(text) else panic("that isn't a time") }

fn shift(start: Str, end: Str) -> Shift {
  Shift { name: "any", start: clock(start), end: clock(end), probability: 1 }
}

test "times are read as people and spreadsheets write them" {
  expect clock(each("6:05", "06:05", "6:05:00")).minute == 365
  expect ClockTime.read(each("", "6", "6:5", "24:01", "12:60", "6:05 PM", "06:05:30")) is none
}

test "a time reads back as it's printed" (moment: ClockTime) {
  expect ClockTime.read("{moment}") == moment
}

test "a shift may run past midnight, or all day" {
  night = shift("22:00", "04:30")
  expect night.minutes() == 390
  expect night.includes(clock(each("22:00", "24:00", "00:00", "04:30")))
  expect not night.includes(clock(each("21:59", "04:31", "12:00")))
  expect shift("00:00", "24:00").minutes() == 1440
}

test "a shift runs into only the part of the next day's that it reaches" {
  night = shift(each("22:00", "24:00"), "06:00")
  expect night.minutes_run_into(shift("04:30", "12:00")) == 90
  expect night.minutes_run_into(shift("00:00", "02:00")) == 120
  expect night.minutes_run_into(shift(each("06:00", "22:00", "24:00"), "05:00")) == 0
  expect shift("00:00", "24:00").minutes_run_into(shift("00:00", "24:00")) == 0
}

type Hour = Int where 0 <= it < 24

fn hours_in(start: Int, end: Int) -> Set<Int> {
  var hours = Set<Int>(), hour = start
  while hour != end {
    _ = hours.add(hour)
    hour = (hour + 1) % 24
  }

  hours
}

test "shifts overlap just when they share an hour" (a: Hour, b: Hour, c: Hour, d: Hour) {
  if a == b or c == d { return }  // Such a shift is refused as it's read.
  expect shift("{a}:00", "{b}:00").overlaps(shift("{c}:00", "{d}:00"))
    == hours_in(a, b).has_any(hours_in(c, d))
}
