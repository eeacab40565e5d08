fn date(text: Str) -> Date { Date.parse(text) else panic("that isn't a date") }

fn stratum_sizes(first_day: Str, last_day: Str, holidays: [Str] = []) -> Text {
  season = Season {
    first_day: date(first_day),
    last_day: date(last_day),
    holidays: Set.of(holidays.map(text => date(text))),
  }

  season.strata().map((key, dates) => "{key.label()} {dates.size}").join(", ")
}

test "a holiday moves to the weekend stratum, once" {
  expect stratum_sizes("2026-05-01", "2026-05-31") == "2026-05 weekdays 21, 2026-05 weekends 10"
  expect stratum_sizes("2026-05-01", "2026-05-31", ["2026-05-25", "2026-05-30", "2026-07-03"])
    == "2026-05 weekdays 20, 2026-05 weekends 11"
}

test "a season may cross a new year, hold a leap day or last one day" {
  expect stratum_sizes("2027-12-31", "2028-01-01") == "2027-12 weekdays 1, 2028-01 weekends 1"
  expect stratum_sizes("2028-02-01", "2028-02-29") == "2028-02 weekdays 21, 2028-02 weekends 8"
  expect stratum_sizes("9999-12-31", "9999-12-31") == "9999-12 weekdays 1"
}

test "the strata's days add up to the season's" (first_day: Date, length: u8, days_off: List<u8>) {
  last_day = first_day.plus_days(2 * Int(length)) else return
  holidays = Set.of(days_off.filter_map(offset => first_day.plus_days(offset)))
  strata = Season { first_day, last_day, holidays }.strata()
  expect strata.values().sum(dates => dates.size) == 2 * Int(length) + 1
}
