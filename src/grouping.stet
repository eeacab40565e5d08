// Divides a lake's season into the groups that a report shows, and merges thin months if asked.
import ./calendar { DayType, season_length }
import ./groups { Group }
import ./survey { Lake }

pub type Grouping { pub readonly lake: read Lake, pub readonly groups: List<Group> }
  claim @groups.sum(group => group.dates.size) == season_length(@lake.season)

// The groups are in order of their first months, with weekdays first.
pub fn Grouping.new(lake: Lake, merges_thin: Bool = false) -> Grouping {
  months = lake.groups.map((key, month) => Group(key, month))
  Grouping { lake, groups: if merges_thin { merge_thin(months) } else { months } }
}

fn merge_thin(take months: List<Group>) -> List<Group> {
  unsampled = months.filter(month => month.sampled_days.is_empty())
  weekdays = merge_in_order(months.filter(month => is_sampled(month, :weekday)))
  weekends = merge_in_order(months.filter(month => is_sampled(month, :weekend)))
  (unsampled + weekdays + weekends).sorted_by(group => (group.months[0], Int(group.day_type)))
}

fn is_sampled(group: Group, day_type: DayType) -> Bool {
  group.day_type == day_type and not group.sampled_days.is_empty()
}

// Takes all of a lake's sampled months of one type.
fn merge_in_order(take months: List<Group>) -> List<Group> {
  // With interviews on fewer days than this, no merge could mend the lack of them.
  needs_interviews = months.sum(month => month.interviewed_days()) >= 2

  // A thin group takes in the next month.
  var merged = List<Group>()
  for month in take months {
    if merged.last() is some(last) and is_thin(last, needs_interviews) {
      merged[merged.size - 1].merge(month)
    } else {
      merged.push(month)
    }
  }

  // Now only the last can be thin, and it has no next.
  while merged.size > 1 and is_thin(merged[merged.size - 1], needs_interviews) {
    last = merged.remove(merged.size - 1)
    merged[merged.size - 1].merge(last)
  }

  merged
}

// Whether a sampled group gets the note `one_day` or, if it needs interviews, `no_interviews` or
// `one_interview_day`. Working out the notes themselves would take a jackknife after every merge.
fn is_thin(group: Group, needs_interviews: Bool) -> Bool {
  group.sampled_days.size == 1 or (needs_interviews and group.lacks_interviews())
}
