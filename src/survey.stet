// What the clerks recorded, arranged by lake and sampling group.
import time { Date }
import ./calendar { GroupKey, Season }
import ./shifts { Shift }

pub data Lake {
  name: Text,
  season: Season,
  groups: Map<GroupKey, Group>,
  species: Set<Text> = Set(),
}

pub data Group {
  dates: List<Date>,
  shifts: Map<Text, Shift> = Map(),  // by the `unicode.name_key` of their names
  sampled_days: Map<Date, SampledDay> = Map(),
}

// Its shifts have the same keys as its group's.
pub data SampledDay { shifts: Map<Text, WorkedShift> = Map() }

pub fn SampledDay.interview(self, id: Str) -> edit Interview? {
  for _, edit worked in @shifts {
    if worked.interviews.has(id) { return worked.interviews.get(id) }
  }

  none
}

// A shift becomes part of the sample with its first count, even a count of nobody.
pub data WorkedShift {
  shift: Shift,
  counts: Map<Int, u32> = Map(),             // by how many minutes into the shift they were made
  interviews: Map<Text, Interview> = Map(),  // by the `unicode.name_key` of their ids
}

pub type Hours = Decimal(4)
pub type TripHours = Hours where it > 0
pub type PartySize = u32 where it >= 1
pub type Trip = finished | unfinished

// `hours` is how long the party had fished when it was asked, and `catches` is for the whole party.
pub data Interview { anglers: PartySize, hours: TripHours, trip: Trip, catches: List<Catch> = [] }

pub data Catch { species: Text, kept: u32, released: u32 }

pub fn Interview.has_no_catch(self) -> Bool {
  @catches.all(fish => fish.kept == 0 and fish.released == 0)
}

pub fn Interview.angler_hours(self) -> F64 { F64(@anglers) * F64(@hours) }

// Returns a lake with no samples yet. Its groups are in order of month, with weekdays first.
pub fn Lake.new(name: Str, take season: Season) -> Lake {
  calendar =
    season.groups().entry_list().sorted_by(entry => (entry.key.month, Int(entry.key.day_type)))
  Lake {
    name,
    season,
    groups: Map.of(calendar, entry => (entry.key, Group { dates: entry.value })),
  }
}

pub fn Group.worked_shifts(self) -> List<read WorkedShift> {
  var worked = List<read WorkedShift>()
  for _, day in @sampled_days {
    for _, shift in day.shifts { worked.push(shift) }
  }

  worked
}

pub fn Group.interviews(self) -> List<read Interview> {
  var interviews = List<read Interview>()
  for worked in @worked_shifts() {
    for _, interview in worked.interviews { interviews.push(interview) }
  }

  interviews
}
