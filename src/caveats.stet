// Says where a lake's samples were too thin: in sentences for the text report, and by kind for the
// CSV.
import ./estimate { is_too_small_to_show }
import ./expansion
import ./groups { Group }
import ./rates { any_fish }

// The CSV shows these names, in this order.
pub table Kind      | is_only_about_catch: Bool {
  merged            | false
  not_sampled       | false
  one_day           | false
  same_hours        | false
  night_shortened   | false
  no_interviews     | true
  one_interview_day | true
  borrowed_rate     | true
  uncounted_anglers | false
}

pub data Caveat { kind: Kind, sentence: Text }

fn Caveat.new(kind: Kind, take sentence: Text) -> Caveat { Caveat { kind, sentence } }

pub fn for_group(group: Group) -> List<Caveat> {
  if group.sampled_days.is_empty() {
    return [Caveat(:not_sampled, "unestimated, since no day was sampled. The totals leave it out.")]
  }

  hours = expansion.hours_fished(group)
  fish = expansion.fish_caught(group, any_fish)
  var caveats = List<Caveat>()
  if group.is_merged() {
    caveats.push(
      Caveat(
        :merged,
        "merged, since a month was too thin alone, so its error includes the difference between months.",
      )
    )
  }

  if hours is :error_unknown(_) {
    caveats.push(Caveat(:one_day, "only one day was sampled, so its error is unknown."))
  }

  if hours is :measured(found) and is_too_small_to_show(found.variance.sqrt()) {
    caveats.push(
      Caveat(:same_hours, "its sampled days gave the same hours, so its error is understated.")
    )
  }

  caveats += for_nights(group)
  if fish is :unestimated {
    caveats.push(
      Caveat(
        :no_interviews,
        "catch is unestimated, since nobody was interviewed. Catch totals leave it out.",
      )
    )
    return caveats
  }

  if hours is :measured(_) and fish is :error_unknown(_) {
    caveats.push(
      Caveat(
        :one_interview_day,
        "all of its interviews are from one day, so its catch's error is unknown.",
      )
    )
  }

  caveats + for_shifts(group)
}

// A shift is named once, however many of the group's months shorten it.
fn for_nights(group: Group) -> List<Caveat> {
  var shortened = Map<Text, Text>()
  for day in group.sampled_days {
    for key, shift in day.stratum.shifts {
      if shift.overrun > 0.0 and not shortened.has(key) { shortened[key] = shift.name }
    }
  }

  shortened.map((_, name) => {
    Caveat(
      :night_shortened,
      "{name} runs into the next day's shifts, and leaves those hours to them.",
    )
  })
}

fn for_shifts(group: Group) -> List<Caveat> {
  worked_shifts = group.worked_shifts()
  var caveats = List<Caveat>()
  thin = worked_shifts.count(worked => expansion.borrows_rate(worked))
  if thin > 0 {
    caveats.push(
      Caveat(
        :borrowed_rate,
        "{thin.with_noun("shift", "shifts")} had too little interviewing, and used the group's catch rate.",
      )
    )
  }

  missed =
    worked_shifts.count(worked => not worked.has_anglers() and not worked.interviews.is_empty())
  if missed > 0 {
    caveats.push(
      Caveat(
        :uncounted_anglers,
        "{missed.with_noun("shift", "shifts")} had interviews but counted nobody, and added no hours or fish.",
      )
    )
  }

  caveats
}
