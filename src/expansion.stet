// Expands a group's samples: from counts to a shift, from shifts to a day, and from days to the
// whole group.
import ./estimate { Estimate, jackknife, mean }
import ./shifts
import ./survey { Group, SampledDay, WorkedShift }

// In angler-hours.
pub fn hours_fished(group: Group) -> Estimate {
  claim (result is :unestimated) == group.sampled_days.is_empty()
  claim if group.sampled_days.size == 1 { result is :error_unknown(_) }
  claim if group.sampled_days.size >= 2 { result is :measured(_) }

  days = group.sampled_days.map((_, day) => {
    day_factor(group, day) * day.shifts.map((_, worked) => shift_hours(worked)).sum()
  })

  jackknife(days, kept => F64(group.dates.size) * mean(kept))
}

fn shift_hours(worked: WorkedShift) -> F64 {
  mean(worked.counts.map((_, anglers) => F64(anglers))) * F64(worked.shift.minutes()) / 60.0
}

// Takes what was seen in a day's worked shifts up to the whole day. For one shift that's 1 over its
// probability, and if all were worked it's 1. The group's total is used in place of 1 so that
// rounded probabilities, such as three of 0.33, don't add a bias.
fn day_factor(group: Group, day: SampledDay) -> F64 {
  worked = day.shifts.map((_, worked) => worked.shift)
  F64(shifts.total_probability(group.shifts.values())) / F64(shifts.total_probability(worked))
}
