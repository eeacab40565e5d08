// The shifts that a clerk can be sent on, and each one's chance of being drawn.
import time { TimeOfDay }

const minutes_per_day = 24 * 60

// Runs to 24:00, so that a shift can last the whole day.
pub data ClockTime { minute: Int } where 0 <= minute <= minutes_per_day

pub ClockTime is Shown {
  fn text(self) -> Text { "{(@minute / 60).zero_pad(2)}:{(@minute % 60).zero_pad(2)}" }
}

pub ClockTime is FromText {
  misfit = "must be a time on the 24-hour clock, such as 14:30"

  // Also reads 6:30 and 06:30:00, as spreadsheets write them.
  fn read(text: Str) -> ClockTime? {
    if text is "24:00" | "24:00:00" { return ClockTime { minute: minutes_per_day } }
    clock = try TimeOfDay.parse(if text.find(':') == 1 { "0{text}" } else { "{text}" })
    if clock.second > 0 or clock.ms > 0 { return none }
    ClockTime { minute: clock.hour * 60 + clock.minute }
  }
}

pub type Chance = Decimal(6)
pub type Probability = Chance where 0 < it <= 1

// A shift that ends before it starts runs past midnight.
pub data Shift {
  name: Text,
  start: ClockTime,
  end: ClockTime,
  probability: Probability,
  // its minutes that are in the next day's shifts, on its stratum's average day
  overrun: F64 = 0.0,
}

// Whether the shift takes in the minute that begins this long after midnight.
spec fn covers(shift: Shift, minute: Int) -> Bool {
  if shift.start.minute <= shift.end.minute {
    shift.start.minute <= minute < shift.end.minute
  } else {
    minute >= shift.start.minute or minute < shift.end.minute
  }
}

pub fn Shift.minutes(self) -> Int {
  // Its length is the time from its start forward to its end, and is a whole day only if it runs
  // from 00:00 to 24:00.
  claim 0 <= result <= 1440 and (@start.minute + result) % 1440 == @end.minute % 1440
  claim (result == 1440) == (@start.minute == 0 and @end.minute == 1440)

  @end.minute - @start.minute + if @runs_past_midnight() { minutes_per_day } else { 0 }
}

// A count may be made just as its shift starts or ends.
pub fn Shift.includes(self, moment: ClockTime) -> Bool { @minutes_until(moment) <= @minutes() }

// Midnight may be written as 24:00 or as 00:00. Those are one moment, except in a shift that lasts
// all day.
pub fn Shift.minutes_into(self, moment: ClockTime) -> Int {
  if moment == @end { @minutes() } else { @minutes_until(moment) }
}

// Hours that were in two shifts would be estimated twice.
pub fn Shift.overlaps(self, other: Shift) -> Bool {
  claim if @minutes() > 0 and other.minutes() > 0 {
    result == any minute in 0..1440 { covers(self, minute) and covers(other, minute) }
  }

  // If they share any minute, they share the first minute of one of them.
  spec own_first = @start.minute % 1440
  spec other_first = other.start.minute % 1440
  prove if @minutes() > 0 { covers(self, own_first) }
  prove if other.minutes() > 0 { covers(other, other_first) }
  @minutes_until(other.start) < @minutes() or other.minutes_until(@start) < other.minutes()
}

pub fn Shift.runs_past_midnight(self) -> Bool { @end.minute < @start.minute }

// 8:00 to 6:00 is far likelier to be a day than a night of 22 hours. That clock has no 00:00, and
// nothing from 13:00 on.
pub fn Shift.suggests_12_hour_clock(self) -> Bool {
  @runs_past_midnight() and @start.minute < 13 * 60 and @end.minute != 0
}

// How many of its minutes are also in this shift of the next day.
pub fn Shift.minutes_run_into(self, next: Shift) -> Int {
  next_start = minutes_per_day + next.start.minute
  max(0, min(@start.minute + @minutes(), next_start + next.minutes()) - next_start)
}

fn Shift.minutes_until(self, moment: ClockTime) -> Int {
  (moment.minute - @start.minute).floor_mod(minutes_per_day)
}

pub fn total_probability(shifts: [Shift]) -> Chance {
  shifts.sum(shift => Chance(shift.probability))
}

// Leaves room for rounding, as in three shifts of 0.33.
pub fn is_whole_day(total: Chance) -> Bool { 0.99 <= total <= 1.01 }
