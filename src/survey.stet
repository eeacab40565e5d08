// What the clerks recorded, arranged by lake and sampling group.
import time { Date }
import ./calendar { GroupKey, Season }
import ./shifts { ClockTime, Shift }

pub data Lake { name: Text, season: Season, groups: Map<GroupKey, Group> }

pub data Group {
  dates: List<Date>,
  shifts: Map<Text, Shift> = Map(),  // by the `unicode.name_key` of their names
  sampled_days: Map<Date, SampledDay> = Map(),
}

// Its shifts have the same keys as its group's.
pub data SampledDay { shifts: Map<Text, WorkedShift> = Map() }

// A shift becomes part of the sample with its first count, even a count of nobody.
pub data WorkedShift { shift: Shift, counts: Map<ClockTime, u32> = Map() }

// Returns a lake with no samples yet. Its groups are in order of month, with weekdays first.
pub fn Lake.new(name: Str, take season: Season) -> Lake {
  calendar =
    season.groups().entry_list().sorted_by(entry => (entry.key.month, Int(entry.key.day_type)))
  Lake {
    name,
    season,
    groups: Map.of(calendar, entry => (entry.key, Group { dates: entry.value })),
  }
}

pub fn Group.worked_shifts(self) -> List<read WorkedShift> {
  var worked = List<read WorkedShift>()
  for _, day in @sampled_days {
    for _, shift in day.shifts { worked.push(shift) }
  }

  worked
}
