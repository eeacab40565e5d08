// Says in words where a lake's samples were too thin.
import ./expansion
import ./rates { Target }
import ./survey { Group, Lake }

pub fn for_lake(lake: Lake) -> List<Text> {
  var lines = List<Text>()
  for key, group in lake.groups {
    for caveat in for_group(group) { lines.push("{key.label()}: {caveat}") }
  }

  lines
}

fn for_group(group: Group) -> List<Text> {
  if group.sampled_days.is_empty() {
    return ["unestimated, since no day was sampled. The totals leave it out."]
  }

  // Which estimates exist, and which have errors, is the same for every species and fate.
  hours = expansion.hours_fished(group)
  fish = expansion.fish_caught(group, Target { fate: :kept, species: none })
  var lines = List<Text>()
  if hours is :error_unknown(_) {
    lines.push("only one day was sampled, so its error is unknown.")
  }

  if hours is :measured(found) and found.variance.sqrt() < 0.05 {
    lines.push("its sampled days gave the same hours, so its error is understated.")
  }

  for _, shift in group.shifts {
    if shift.overrun > 0.0 {
      lines.push("{shift.name} runs into the next day's shifts, and leaves those hours to them.")
    }
  }

  if fish is :unestimated {
    lines.push("catch is unestimated, since nobody was interviewed. Catch totals leave it out.")
    return lines
  }

  if hours is :measured(_) and fish is :error_unknown(_) {
    lines.push("all of its interviews are from one day, so its catch's error is unknown.")
  }

  lines + for_shifts(group)
}

fn for_shifts(group: Group) -> List<Text> {
  worked_shifts = group.worked_shifts()
  var lines = List<Text>()
  thin = worked_shifts.count(worked => expansion.borrows_rate(worked))
  if thin > 0 {
    lines.push(
      "{thin.with_noun("shift", "shifts")} had too little interviewing, and used the group's catch rate."
    )
  }

  missed =
    worked_shifts.count(worked => not worked.has_anglers() and not worked.interviews.is_empty())
  if missed > 0 {
    lines.push(
      "{missed.with_noun("shift", "shifts")} had interviews but counted nobody, and added no hours or fish."
    )
  }

  lines
}
