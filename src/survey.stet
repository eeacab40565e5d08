// What the clerks recorded, arranged by lake and stratum.
import time { Date }
import ./calendar { StratumKey, Season, is_in_season, season_length }
import ./shifts { Shift }

pub type Lake {
  pub name: Text,
  pub readonly season: Season,
  pub readonly strata: Map<StratumKey, Stratum>,
  pub species: Set<Text> = Set(),
}
  // Every day of the season is in its own stratum.
  claim every date: Date {
    if is_in_season(@season, date) {
      @strata.get(@season.stratum_of(date)) is some(stratum) and stratum.dates.has(date)
    }
  }

  // A stratum has no other days, and none of them twice.
  claim every key, stratum in @strata {
    every date in stratum.dates {
      is_in_season(@season, date)
        and @season.stratum_of(date) == key
        and stratum.dates.count_of(date) == 1
    }
  }

  claim @strata.values().sum(stratum => stratum.dates.size) == season_length(@season)

  // A sample only stands for the stratum that its day is in.
  claim every _, stratum in @strata {
    every date, _ in stratum.sampled_days { stratum.dates.has(date) }
  }

pub fn Lake.stratum(self, key: StratumKey) -> edit Stratum? { @strata.get(key) }

// What was recorded for one type of day in one month.
pub data Stratum {
  dates: List<Date>,
  shifts: Map<Text, Shift> = Map(),  // by the `unicode.name_key` of their names
  sampled_days: Map<Date, DayLog> = Map(),
}

// What was recorded on one date. Its shifts have the same keys as its stratum's.
pub data DayLog { shifts: Map<Text, WorkedShift> = Map() }

pub fn DayLog.interview(self, id: Str) -> edit Interview? {
  for _, edit worked in @shifts {
    if worked.interviews.has(id) { return worked.interviews.get(id) }
  }

  none
}

// A shift becomes part of the sample with its first count, even a count of nobody.
pub data WorkedShift {
  shift: Shift,
  counts: Map<Int, u32> = Map(),             // by how many minutes into the shift they were made
  interviews: Map<Text, Interview> = Map(),  // by the `unicode.name_key` of their ids
}

pub fn WorkedShift.has_anglers(self) -> Bool { @counts.any((_, anglers) => anglers > 0) }

pub type Hours = Decimal(4)
pub type TripHours = Hours where 0 < it <= 24  // Any more is taken for minutes typed as hours.
pub type PartySize = u32 where it >= 1
pub type Trip = finished | unfinished

pub Trip is Shown {
  fn text(self) -> Text { "{@name}" }
}

pub Trip is FromText {
  misfit = "must be one of the allowed values (finished, unfinished)"

  fn read(text: Str) -> Trip? { Trip.from_name(text.lower_ascii()) }
}

// `hours` is how long the party had fished when it was asked, and `catches` is for the whole party.
pub data Interview { anglers: PartySize, hours: TripHours, trip: Trip, catches: List<Catch> = [] }

pub data Catch { species: Text, kept: u32, released: u32 }

pub fn Interview.has_no_catch(self) -> Bool {
  @catches.all(fish => fish.kept == 0 and fish.released == 0)
}

pub fn Interview.angler_hours(self) -> F64 { F64(@anglers) * F64(@hours) }

// Returns a lake with no samples yet. Its strata are in order of month, with weekdays first.
pub fn Lake.new(name: Str, take season: Season) -> Lake {
  claim identical(result.season, old season)
  claim every _, stratum in result.strata { stratum.sampled_days.is_empty() }

  unsorted = season.strata().entry_list()
  prove unsorted.all_distinct(entry => entry.key)
  calendar = unsorted.sorted_by(entry => (entry.key.month, Int(entry.key.day_type)))
  strata = Map.of(calendar, entry => (entry.key, Stratum { dates: entry.value }))
  prove calendar.sum(entry => entry.value.size) == season_length(season)
  prove calendar.all_distinct(entry => entry.key)
  prove strata.size == calendar.size
  prove strata.values().map(stratum => stratum.dates.size)
    == calendar.map(entry => entry.value.size)
  prove strata.values().sum(stratum => stratum.dates.size)
    == calendar.sum(entry => entry.value.size)
  Lake { name, season, strata: strata }
}

// The next day may be in a stratum whose shifts start before this stratum's night has ended. The
// minutes that they share are left to that day, or they'd be estimated twice.
pub fn Lake.record_overruns(edit self) {
  for key in @strata.keys() {
    stratum = @strata.get(key) else panic("it's one of the lake's keys")
    shifts = Map.of_pairs(stratum.shifts.map((name, shift) => {
      (name, Shift { ..shift, overrun: @mean_overrun(shift, stratum.dates) })
    }))

    edit changed = @stratum(key) else panic("it's one of the lake's keys")
    changed.shifts = shifts
  }
}

fn Lake.mean_overrun(self, shift: Shift, dates: [Date]) -> F64 {
  if not shift.runs_past_midnight() { return 0.0 }

  var minutes = 0
  for date in dates {
    if date == @season.last_day { continue }
    next_day = date.plus_days(1) else panic("the season has a later day")
    next =
      @strata.get(@season.stratum_of(next_day)) else panic("every day of the season has a stratum")
    for _, other in next.shifts { minutes += shift.minutes_run_into(other) }
  }

  F64(minutes) / F64(dates.size)
}
