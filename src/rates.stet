// Turns interviews into a catch rate, allowing for trips that weren't finished.
import ./survey { Hours, Interview }

pub type Fate = kept | released

// The fish that a figure is about. With no species, it's all of them.
pub data Target { fate: Fate, species: Text? }

// For questions whose answer is the same for every fate and species: how much fishing time the
// interviews give, and whether a group's catch has an estimate and an error.
pub const any_fish = Target { fate: :kept, species: none }

// Fish and the fishing time that caught them, with each interview scaled by the same weight in
// both. `effort` is in the units of Hours, and is exact.
pub data Tally { fish: F64 = 0.0, effort: i128 = 0 }

pub fn Tally.hours(self) -> F64 { F64(@effort) / F64(Hours(1).units) }

// Fish per angler-hour.
pub fn Tally.rate(self) -> F64? {
  if @effort == 0 { none } else { @fish / @hours() }
}

pub fn pooled(tallies: [Tally]) -> Tally {
  claim result.effort == tallies.sum(each_tally => each_tally.effort)

  Tally { fish: tallies.sum(part => part.fish), effort: tallies.sum(part => part.effort) }
}

pub fn tally(interviews: [Interview], target: Target) -> Tally {
  // Effort comes from every interview, whatever it caught and whichever fish are asked about.
  claim result.effort == interviews.sum(interview => effort_of(interview))

  Tally {
    fish: interviews.sum(interview => weighted_fish(interview, target)),
    effort: interviews.sum(
      interview => i128(interview.anglers) * i128(counted_hours(interview).units)
    ),
  }
}

pub spec fn effort_of(interview: Interview) -> Int {
  claim result > 0

  if interview.trip == :finished {
    interview.anglers * interview.hours.units
  } else {
    interview.anglers * min(2 * interview.hours.units, 10_000)
  }
}

// No interview is too short or too empty to add to effort.
pub proof fn every_interview_counts(
  others: [Interview],
  interview: Interview,
  more: [Interview],
  target: Target,
) {
  require more == others + [interview]
  claim tally(more, target).effort > tally(others, target).effort
}

// A finished trip counts for the hours that it took. A roving clerk is likelier to meet a long
// trip than a short one while it's going on, so an unfinished trip counts for one hour at its own
// rate, however long it has run. In its first half hour, when one fish would make a wild rate, it
// counts for less in proportion.
fn counted_hours(interview: Interview) -> Hours {
  match interview.trip {
    :finished => interview.hours
    :unfinished => if interview.hours < 0.5 { Hours(interview.hours) * 2 } else { 1 }
  }
}

fn weighted_fish(interview: Interview, target: Target) -> F64 {
  caught = interview.catches.sum(row => {
    if target.species is some(species) and row.species != species { return 0.0 }
    match target.fate {
      :kept => F64(row.kept)
      :released => F64(row.released)
    }
  })

  caught * F64(counted_hours(interview)) / F64(interview.hours)
}
