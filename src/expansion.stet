// Expands a group's samples: from counts to a shift, from shifts to a day, and from days to the
// whole group.
import ./estimate { Estimate, Weighted, jackknife, mean, weighted_mean }
import ./groups { Group, SampledDay }
import ./rates { Tally, Target, any_fish, effort_of }
import ./shifts
import ./survey { WorkedShift }

// In angler-hours.
pub fn hours_fished(group: Group) -> Estimate {
  claim (result is :unestimated) == group.sampled_days.is_empty()
  claim if group.sampled_days.size == 1 { result is :error_unknown(_) }
  claim if group.sampled_days.size >= 2 { result is :measured(_) }

  days = group.sampled_days.map(day => Weighted {
    value: day_factor(day) * day.shifts.map((_, worked) => shift_hours(worked)).sum(),
    weight: day_weight(group, day),
  })

  jackknife(days, day => day.weight, kept => F64(group.dates.size) * weighted_mean(kept))
}

pub fn fish_caught(group: Group, target: Target) -> Estimate {
  claim (result is :unestimated) == not has_catch_data(group)
  claim (result is :measured(_)) == has_catch_error(group)
  claim if group.sampled_days.size == 1 { result is not :measured(_) }
  claim if group.sampled_days.count(day => has_interviews(day)) >= 2 { result is :measured(_) }

  // The rate that shifts borrow rests on every interview in the group.
  claim before jackknife<DayCatch>(days, _, _) {
    days.sum(day => day.interviews.effort) == group.sampled_days.sum(day => day_effort(day))
  }

  days = group.sampled_days.map(day => day_catch(group, day, target))
  expand_catch(days, group.dates.size)
}

fn expand_catch(days: [DayCatch], days_in_group: Int) -> Estimate {
  proved require every day in days { day.interviews.effort >= 0 }
  spec interviewed_days = days.count(day => day.interviews.effort > 0)
  claim (result is :unestimated)
    == (days.is_empty() or (interviewed_days == 0 and days.any(day => day.has_anglers)))
  claim (result is :measured(_))
    == (days.size >= 2
      and (interviewed_days >= 2
        or every day in days { day.interviews.effort > 0 or not day.has_anglers }))

  // With interviews on two days, some remain whichever day is left out.
  prove every left_out in 0..days.size {
    if interviewed_days >= 2 {
      (days[..left_out] + days[left_out + 1..]).sum(day => day.interviews.effort) > 0
    }
  }

  // With interviews on one day, leaving it out leaves any other day's anglers with no rate.
  spec lender = days.find_where(day => day.interviews.effort > 0) else 0
  prove if interviewed_days == 1
      and days.any(day => day.interviews.effort == 0 and day.has_anglers) {
    others = days[..lender] + days[lender + 1..]
    others.sum(day => day.interviews.effort) == 0 and others.any(day => day.has_anglers)
  }

  jackknife(days, day => day.weight, kept => F64(days_in_group) * try mean_daily_catch(kept))
}

// A sampled group's catch can be estimated if anyone was interviewed, or nobody was counted.
pub spec fn has_catch_data(group: Group) -> Bool {
  not group.sampled_days.is_empty()
    and ((any day in group.sampled_days { has_interviews(day) })
      or not any day in group.sampled_days { has_anglers(day) })
}

// Its error can be measured if that's still so whichever day is left out.
pub spec fn has_catch_error(group: Group) -> Bool {
  group.sampled_days.size >= 2
    and (group.sampled_days.count(day => has_interviews(day)) >= 2
      or every day in group.sampled_days { has_interviews(day) or not has_anglers(day) })
}

pub spec fn has_interviews(day: SampledDay) -> Bool {
  any _, worked in day.shifts { not worked.interviews.is_empty() }
}

spec fn has_anglers(day: SampledDay) -> Bool {
  any _, worked in day.shifts {
    any _, anglers in worked.counts { anglers > 0 }
  }
}

spec fn day_effort(day: SampledDay) -> Int {
  claim result >= 0 and (result > 0) == has_interviews(day)

  day.shifts.values().sum(worked => shift_effort(worked))
}

spec fn shift_effort(worked: WorkedShift) -> Int {
  claim result >= 0 and (result > 0) == not worked.interviews.is_empty()

  worked.interviews.values().sum(interview => effort_of(interview))
}

// A sampled day, expanded to all of its shifts. Its catch is `fish`, plus `borrowing_hours` of
// fishing at the group's rate. That's kept apart so that the rate is worked out afresh when a day
// is left out, and its error becomes part of the estimate's.
data DayCatch {
  weight: F64,
  fish: F64 = 0.0,
  borrowing_hours: F64 = 0.0,
  interviews: Tally = Tally {},
  has_anglers: Bool = false,
}

// A shift with fewer hours of interviews than this makes up the rest at its group's rate. Otherwise
// one lucky angler who had just arrived could set the rate for everyone.
const hours_for_own_rate = 1.0

pub fn borrows_rate(worked: WorkedShift) -> Bool {
  interviews = rates.tally(worked.interviews.values(), any_fish)
  shift_hours(worked) > 0.0 and interviews.hours() < hours_for_own_rate
}

fn day_catch(group: Group, day: SampledDay, target: Target) -> DayCatch {
  // Every interview of the day adds its effort, once.
  claim result.interviews.effort == day_effort(day)
  claim result.has_anglers == has_anglers(day)

  // A shift's own rate rests on all of its interviews.
  claim before rates.tally(interviews, asked) {
    asked == target
      and any _, worked in day.shifts { identical(interviews, worked.interviews.values()) }
  }

  factor = day_factor(day)
  var sum = DayCatch { weight: day_weight(group, day) }
  for _, worked in day.shifts {
    fished = factor * shift_hours(worked)
    interviews = rates.tally(worked.interviews.values(), target)
    basis = max(interviews.hours(), hours_for_own_rate)
    sum.fish += fished * interviews.fish / basis
    sum.borrowing_hours += fished * (basis - interviews.hours()) / basis
    sum.interviews = rates.pooled([sum.interviews, interviews])
    if worked.has_anglers() { sum.has_anglers = true }
  }

  sum
}

// Returns none if anglers were counted and nobody was interviewed.
fn mean_daily_catch(days: [DayCatch]) -> F64? {
  claim (result is none)
    == (days.any(day => day.has_anglers) and days.sum(day => day.interviews.effort) == 0)

  claim before rates.Tally.rate(pool) { pool.effort == days.sum(day => day.interviews.effort) }

  if not days.any(day => day.has_anglers) { return 0.0 }

  fish = weighted_mean(days.map(day => Weighted { value: day.fish, weight: day.weight }))
  borrowing_hours =
    weighted_mean(days.map(day => Weighted { value: day.borrowing_hours, weight: day.weight }))
  fish + borrowing_hours * try rates.pooled(days.map(day => day.interviews)).rate()
}

fn shift_hours(worked: WorkedShift) -> F64 {
  minutes = F64(worked.shift.minutes()) - worked.shift.overrun
  mean(worked.counts.map((_, anglers) => F64(anglers))) * minutes / 60.0
}

// Takes what was seen in a day's worked shifts up to the whole day. For one shift that's 1 over its
// probability, and if all were worked it's 1. Its month's total is used in place of 1 so that
// rounded probabilities, such as three of 0.33, don't add a bias.
fn day_factor(day: SampledDay) -> F64 {
  worked = day.shifts.map((_, worked) => worked.shift)
  F64(shifts.total_probability(day.stratum.shifts.values())) / F64(shifts.total_probability(worked))
}

// A sampled day stands for its share of its own month's days. Within one month those are equal, and
// a weight of 1 keeps the mean free of any further rounding.
fn day_weight(group: Group, day: SampledDay) -> F64 {
  if group.is_merged() {
    F64(day.stratum.dates.size) / F64(day.stratum.sampled_days.size)
  } else {
    1.0
  }
}
