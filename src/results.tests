// Compares a lake's figures with a plain model of the method in README.md, which calls none of the
// code.
import ./fixtures { june_lake }

// Three weekdays and three weekend days.
table Day       | number: Str | is_weekend: Bool {
  first_monday  | "01"        | false
  first_tuesday | "02"        | false
  last_tuesday  | "30"        | false
  saturday      | "06"        | true
  sunday        | "07"        | true
  last_sunday   | "28"        | true
}

table Slot | label: Str | hour: Int | chance: F64 {
  morning  | "AM"       | 7         | 0.25
  evening  | "PM"       | 15        | 0.75
}

type Species = pike | perch
type Few = Int where 0 <= it <= 5
type Anglers = Int where 1 <= it <= 3
type Eighths = Int where 1 <= it <= 24
type Counts = List<Few> where 1 <= it.size <= 3
type Parties = List<Party> where it.size <= 3
type Visits = List<Visit> where it.size <= 16

data Party {
  anglers: Anglers,
  eighths: Eighths,
  is_finished: Bool,
  species: Species,
  kept: Few,
  released: Few,
}

data Visit { day: Day, slot: Slot, counts: Counts, parties: Parties }

fn lake_of(visits: [Visit]) -> Lake {
  var counts = List<Text>(), interviews = List<Text>(), catches = List<Text>()
  for visit in visits {
    place = "{visit.day.number},{visit.slot.label}"
    for later, anglers in visit.counts {
      counts.push("{place},{visit.slot.hour + later}:00,{anglers}")
    }

    for party in visit.parties {
      id = interviews.size
      trip = if party.is_finished { "finished" } else { "unfinished" }
      interviews.push("{place},{id},{party.anglers},{F64(party.eighths) / 8.0},{trip}")
      if party.kept + party.released > 0 {
        catches.push("{visit.day.number},{id},{party.species.name},{party.kept},{party.released}")
      }
    }
  }

  june_lake(counts.map(row => row[..]), interviews.map(row => row[..]), catches.map(row => row[..]))
}

fn Party.weight(self) -> F64 {
  hours = F64(@eighths) / 8.0
  F64(@anglers) * if @is_finished { hours } else { min(1.0, hours / 0.5) }
}

fn Party.rate(self, target: Target) -> F64 {
  if target.species is some(name) and name != @species.name { return 0.0 }
  F64(if target.fate == :kept { @kept } else { @released }) / (F64(@anglers * @eighths) / 8.0)
}

fn model_rate(parties: [Party], target: Target) -> F64 {
  parties.sum(party => party.weight() * party.rate(target)) / parties.sum(party => party.weight())
}

// The total for a group of `days` days, from all of its visits.
fn model_total(visits: [Visit], days: F64, quantity: Quantity) -> F64? {
  if visits.is_empty() { return none }
  everyone = visits.flat_map(visit => visit.parties)
  var sum = 0.0
  for visit in visits {
    chance = visits.filter(other => other.day == visit.day).sum(other => other.slot.chance)
    hours = 8.0 * visit.counts.sum(anglers => F64(anglers)) / F64(visit.counts.size) / chance
    :fish(target) = quantity else {
      sum += hours
      continue
    }

    if hours == 0.0 { continue }
    if everyone.is_empty() { return none }
    trust = min(1.0, visit.parties.sum(party => party.weight()))
    if trust > 0.0 { sum += hours * trust * model_rate(visit.parties, target) }
    sum += hours * (1.0 - trust) * model_rate(everyone, target)
  }

  days * sum / F64(Set.of(visits.map(visit => visit.day)).size)
}

fn model_variance(visits: [Visit], days: F64, quantity: Quantity) -> F64? {
  var totals = List<F64>()
  for day in Set.of(visits.map(visit => visit.day)) {
    totals.push(try model_total(visits.filter(visit => visit.day != day), days, quantity))
  }

  if totals.is_empty() { return none }
  n = F64(totals.size)
  (n - 1.0) / n * totals.sum(one => (one - totals.sum() / n).powi(2))
}

fn agrees(found: F64?, expected: F64?) -> Bool {
  if found is some(a) and expected is some(b) { a.is_near(b, 1e-6) } else { found == expected }
}

test "every figure matches the model" (drawn: Visits) {
  visits = Map.of(drawn, visit => ((visit.day, visit.slot), visit)).values()
  for found in figures(lake_of(visits)) {
    var season: F64? = none
    for position, (is_weekend, days) in [(false, 22.0), (true, 8.0)] {
      in_group = visits.filter(visit => visit.day.is_weekend == is_weekend)
      expected = model_total(in_group, days, found.quantity)
      group = found.by_group[position]
      expect agrees(group.value, expected)

      error = if group.error is :measured(standard_error, _) { some(standard_error) } else { none }
      expect agrees(
        error,
        model_variance(in_group, days, found.quantity).map(variance => variance.sqrt()),
      )
      if expected is some(value) { season = (season else 0.0) + value }
    }

    expect agrees(found.season.value, season)
  }
}
