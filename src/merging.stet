// Divides a lake's season into the groups that a report shows, and merges thin months if asked.
import time { Date }
import ./calendar { DayType, is_in_season, season_length }
import ./expansion { has_catch_error, has_interviews }
import ./groups { Group }
import ./survey { Lake }

pub type Grouping { pub readonly lake: read Lake, pub readonly groups: List<Group> }
  claim @groups.sum(group => group.dates.size) == season_length(@lake.season)

  // Every day of the season is in exactly one group, and no other day is in any.
  claim every date: Date {
    amount_in(@groups, :day(date)) == if is_in_season(@lake.season, date) { 1 } else { 0 }
  }

// What a merge must neither lose nor count twice.
pub type Counted =
  | days
  | day(Date)
  | days_covered
  | sampled_days(DayType)
  | interviewed_days(DayType)

pub spec fn amount(group: Group, what: Counted) -> Int {
  claim result >= 0

  match what {
    :days => group.dates.size
    :day(date) => group.dates.count_of(date)
    :days_covered => if group.sampled_days.is_empty() { 0 } else { group.dates.size }
    :sampled_days(day_type) => if group.day_type == day_type { group.sampled_days.size } else { 0 }
    :interviewed_days(day_type) => if group.day_type == day_type {
      group.sampled_days.count(day => has_interviews(day))
    } else {
      0
    }
  }
}

pub spec fn amount_in(groups: [Group], what: Counted) -> Int {
  groups.sum(group => amount(group, what))
}

// The groups are in order of their first months, with weekdays first.
pub fn Grouping.new(lake: Lake, merges_thin: Bool = false) -> Grouping {
  claim identical(result.lake, lake)
  claim if not merges_thin { identical(result.groups, months_of(lake)) }
  claim every what: Counted {
    amount_in(result.groups, what) == amount_in(months_of(lake), what)
  }

  claim if merges_thin {
    every group in result.groups { is_mended(group, months_of(lake)) }
  }

  months = months_of(lake)
  prove amount_in(months, :days) == season_length(lake.season)
  Grouping { lake, groups: if merges_thin { merge_thin(months) } else { months } }
}

pub fn months_of(lake: Lake) -> List<Group> {
  claim result.size == lake.strata.size
  claim every position, entry in lake.strata.entry_list() {
    identical(result[position], Group(entry.key, entry.value))
  }

  claim every date: Date {
    amount_in(result, :day(date)) == if is_in_season(lake.season, date) { 1 } else { 0 }
  }

  months = lake.strata.map((key, stratum) => Group(key, stratum))
  spec keys = lake.strata.keys()
  prove every date: Date {
    amount_in(months, :day(date)) == if is_in_season(lake.season, date) { 1 } else { 0 }
  } by {
    prove every at, key in keys {
      amount(months[at], :day(date))
        == if is_in_season(lake.season, date) and key == lake.season.stratum_of(date) {
          1
        } else {
          0
        }
    }

    prove amount_in(months, :day(date))
      == keys.sum(
        key => if is_in_season(lake.season, date) and key == lake.season.stratum_of(date) {
          1
        } else {
          0
        }
      )
  }

  months
}

// A sampled group has the errors that all of the season's days of its type are enough for.
pub spec fn is_mended(group: Group, season: [Group]) -> Bool {
  group.sampled_days.is_empty()
    or ((amount_in(season, :sampled_days(group.day_type)) < 2 or group.sampled_days.size >= 2)
      and (amount_in(season, :interviewed_days(group.day_type)) < 2 or has_catch_error(group)))
}

fn merge_thin(take months: List<Group>) -> List<Group> {
  claim every what: Counted { amount_in(result, what) == amount_in(old months, what) }
  claim every group in result { is_mended(group, old months) }

  unsampled = months.filter(month => month.sampled_days.is_empty())
  weekdays = months.filter(month => is_sampled(month, :weekday))
  weekends = months.filter(month => is_sampled(month, :weekend))
  prove has_all_samples(weekdays, months, :weekday) and has_all_samples(weekends, months, :weekend)
  groups = unsampled + merge_in_order(weekdays) + merge_in_order(weekends)
  prove every group in groups { is_mended(group, months) }
  groups.sorted_by(group => (group.months[0], Int(group.day_type)))
}

spec fn has_all_samples(part: [Group], season: [Group], day_type: DayType) -> Bool {
  amount_in(part, :sampled_days(day_type)) == amount_in(season, :sampled_days(day_type))
    and amount_in(part, :interviewed_days(day_type))
      == amount_in(season, :interviewed_days(day_type))
}

fn is_sampled(group: Group, day_type: DayType) -> Bool {
  group.day_type == day_type and not group.sampled_days.is_empty()
}

// Takes all of a lake's sampled months of one type.
fn merge_in_order(take months: List<Group>) -> List<Group> {
  proved require every month in months { is_sampled(month, months[0].day_type) }
  claim every group in result { is_sampled(group, (old months)[0].day_type) }
  claim every what: Counted { amount_in(result, what) == amount_in(old months, what) }
  claim every group in result { is_mended(group, old months) }

  // With interviews on fewer days than this, no merge could mend the lack of them.
  needs_interviews = months.sum(month => month.interviewed_days()) >= 2
  prove if not months.is_empty() {
    needs_interviews == (amount_in(months, :interviewed_days(months[0].day_type)) >= 2)
  }

  // A thin group takes in the next month.
  var merged = List<Group>()
  for done, month in take months {
    invariant merged.size <= done
    invariant every at in 0..merged.size - 1 { not is_thin(merged[at], needs_interviews) }
    invariant every group in merged { is_sampled(group, (old months)[0].day_type) }
    invariant every what: Counted {
      amount_in(merged, what) == amount_in((old months)[..done], what)
    }

    if merged.last() is some(last) and is_thin(last, needs_interviews) {
      merged[merged.size - 1].merge(month)
    } else {
      merged.push(month)
    }
  }

  // Now only the last can be thin, and it has no next.
  while merged.size > 1 and is_thin(merged[merged.size - 1], needs_interviews) {
    invariant merged.size <= (old months).size
    invariant every at in 0..merged.size - 1 { not is_thin(merged[at], needs_interviews) }
    invariant every group in merged { is_sampled(group, (old months)[0].day_type) }
    invariant every what: Counted { amount_in(merged, what) == amount_in(old months, what) }

    last = merged.remove(merged.size - 1)
    merged[merged.size - 1].merge(last)
  }

  merged
}

// Whether a sampled group gets the note `one_day` or, if it needs interviews, `no_interviews` or
// `one_interview_day`. Working out the notes themselves would take a jackknife after every merge.
fn is_thin(group: Group, needs_interviews: Bool) -> Bool {
  claim if not group.sampled_days.is_empty() {
    result == (group.sampled_days.size < 2 or (needs_interviews and not has_catch_error(group)))
  }

  group.sampled_days.size == 1 or (needs_interviews and group.lacks_interviews())
}
