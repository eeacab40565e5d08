// Divides a season into strata. A stratum is one type of day in one month, and is what days are
// drawn from. A group, in groups.stet, is what's estimated: one stratum, or several that were
// merged.
import time { Date, YearMonth }

// A holiday is a weekend day, since people fish then as they do on a Saturday.
pub type DayType = weekday | weekend

pub DayType is Shown {
  fn text(self) -> Text { "{@name}" }
}

pub DayType is FromText {
  misfit = "must be one of the allowed values (weekday, weekend)"

  fn read(text: Str) -> DayType? { DayType.from_name(text.lower_ascii()) }
}

pub data StratumKey { month: YearMonth, day_type: DayType }

pub fn StratumKey.label(self) -> Text { "{@month} {@day_type.name}s" }

// Includes both its first day and its last.
pub data Season { first_day: Date, last_day: Date, holidays: Set<Date> }

pub fn Season.has(self, date: Date) -> Bool {
  claim result == is_in_season(self, date)

  @first_day <= date <= @last_day
}

pub fn Season.touches_year(self, year: Int) -> Bool { @first_day.year <= year <= @last_day.year }

pub fn Season.stratum_of(self, date: Date) -> StratumKey {
  claim result.month.year == date.year and result.month.month == date.month
  claim (result.day_type == :weekday) == (date.weekday() <= 5 and not @holidays.has(date))

  is_day_off = date.weekday() is 6 | 7 or @holidays.has(date)
  StratumKey { month: date.year_month(), day_type: if is_day_off { :weekend } else { :weekday } }
}

// Returns the days of each stratum. One with no days in the season is left out.
pub fn Season.strata(self) -> Map<StratumKey, List<Date>> {
  // Every day of the season is in its own stratum.
  claim every date: Date {
    if is_in_season(self, date) {
      result.get(@stratum_of(date)) is some(dates) and dates.has(date)
    }
  }

  // A stratum has no other days, and none of them twice.
  claim every key, dates in result {
    every date in dates { is_in_season(self, date) and @stratum_of(date) == key }
  }

  claim every _, dates in result {
    every date in dates { dates.count_of(date) == 1 }
  }

  claim result.entry_list().sum(entry => entry.value.size) == season_length(self)

  dates = @first_day.through(@last_day)
  strata = dates.group_by(date => @stratum_of(date))
  proof sum_by_groups(dates, date => @stratum_of(date), strata, _ => 1)
  strata
}

pub spec fn season_length(season: Season) -> Int {
  max(0, season.last_day.day_number() - season.first_day.day_number() + 1)
}

pub spec fn is_in_season(season: Season, date: Date) -> Bool {
  season.first_day.day_number() <= date.day_number() <= season.last_day.day_number()
}
