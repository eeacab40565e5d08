// A group as it's estimated and reported: one stratum, or several of one type of day that were
// merged.
import time { Date, YearMonth }
import ./calendar { DayType, StratumKey }
import ./survey { Interview, Stratum, WorkedShift }

pub data Group {
  months: List<YearMonth>,
  day_type: DayType,
  dates: List<Date>,
  sampled_days: List<SampledDay>,
}

// A day's worked shifts, with the stratum that it was drawn from, since its group may have several.
pub data SampledDay { stratum: read Stratum, shifts: read Map<Text, WorkedShift> }

pub fn SampledDay.has_anglers(self) -> Bool { @shifts.any((_, worked) => worked.has_anglers()) }

pub fn SampledDay.has_interviews(self) -> Bool {
  @shifts.any((_, worked) => not worked.interviews.is_empty())
}

pub fn Group.new(key: StratumKey, stratum: Stratum) -> Group {
  from stratum
  claim result.months == [key.month] and result.day_type == key.day_type
  claim result.dates == stratum.dates and result.sampled_days.size == stratum.sampled_days.size
  claim every position, day in stratum.sampled_days.values() {
    identical(result.sampled_days[position].shifts, day.shifts)
  }

  Group {
    months: [key.month],
    day_type: key.day_type,
    dates: stratum.dates,
    sampled_days: stratum.sampled_days.map((_, day) => SampledDay { stratum, shifts: day.shifts }),
  }
}

pub fn Group.merge(edit self, take later: Group) {
  from later

  @months.extend(later.months)
  @dates.extend(later.dates)
  @sampled_days.extend(later.sampled_days)
}

pub fn Group.is_merged(self) -> Bool { @months.size > 1 }

pub fn Group.months_label(self) -> Text { @months.map(month => "{month}").join("+") }

pub fn Group.label(self) -> Text { "{@months_label()} {@day_type.name}s" }

pub fn Group.interviewed_days(self) -> Int { @sampled_days.count(day => day.has_interviews()) }

// Whether a day has to borrow its whole catch rate, and fewer than two days have one to lend.
pub fn Group.lacks_interviews(self) -> Bool {
  @interviewed_days() < 2
    and @sampled_days.any(day => day.has_anglers() and not day.has_interviews())
}

pub fn Group.worked_shifts(self) -> List<read WorkedShift> {
  var worked = List<read WorkedShift>()
  for day in @sampled_days {
    for _, shift in day.shifts { worked.push(shift) }
  }

  worked
}

pub fn Group.interviews(self) -> List<read Interview> {
  var interviews = List<read Interview>()
  for worked in @worked_shifts() {
    for _, interview in worked.interviews { interviews.push(interview) }
  }

  interviews
}
