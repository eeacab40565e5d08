// What the clerks recorded, arranged by lake and sampling group.
import time { Date }
import ./calendar { GroupKey, Season }
import ./shifts { Shift }

pub data Lake { name: Text, season: Season, groups: Map<GroupKey, Group> }

pub data Group {
  dates: List<Date>,
  shifts: Map<Text, Shift> = Map(),  // by the `unicode.name_key` of their names
}

// Returns a lake with no samples yet. Its groups are in order of month, with weekdays first.
pub fn Lake.new(name: Str, take season: Season) -> Lake {
  calendar =
    season.groups().entry_list().sorted_by(entry => (entry.key.month, Int(entry.key.day_type)))
  Lake {
    name,
    season,
    groups: Map.of(calendar, entry => (entry.key, Group { dates: entry.value })),
  }
}
