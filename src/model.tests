// A plain model of the method in README.md, which calls none of the code.
import math { pi }
import time { Date }
import ./draws { Party, Site, Slot, Stratum, Visit }

// `name` is hours, kept or released. A blank `species` is all of them.
pub data Measure { name: Text, species: Text = "" }

// What a report should say of one measure, in a group or a season.
pub data Answer {
  days: Int,
  days_covered: Int,
  value: F64? = none,
  standard_error: F64? = none,
  degrees_of_freedom: Int = 1,
  lower_bound: F64? = none,
}

pub fn measures(sites: [Site]) -> List<Measure> {
  hauls = sites
    .flat_map(site => site.strata)
    .flat_map(stratum => stratum.visits)
    .flat_map(visit => visit.parties)
    .flat_map(party => party.hauls)
  var found: List<Measure> = [Measure { name: "hours" }]
  for name in ["kept", "released"] {
    found.push(Measure { name })
    for species in draws.species {
      if hauls.any(haul => haul.species == species) { found.push(Measure { name, species }) }
    }
  }

  found
}

fn weight(party: Party) -> F64 {
  F64(party.anglers) * if party.is_finished { party.hours } else { min(1.0, party.hours / 0.5) }
}

fn own_rate(party: Party, measure: Measure) -> F64 {
  fish = party.hauls
    .filter(haul => measure.species == "" or measure.species == haul.species)
    .sum(haul => if measure.name == "kept" { haul.kept } else { haul.released })
  F64(fish) / (F64(party.anglers) * party.hours)
}

fn rate(parties: [Party], measure: Measure) -> F64 {
  parties.sum(party => weight(party) * own_rate(party, measure))
    / parties.sum(party => weight(party))
}

// A shift's mean length in hours, without the time that's in the next day's shifts.
fn length(stratum: Stratum, slot: Slot) -> F64 {
  ends_next_day_at = slot.start + slot.minutes - 1440
  shared = stratum.next_slots.sum(next => (ends_next_day_at - next.start).clamp(0, next.minutes))
  F64(slot.minutes * stratum.dates.size - shared) / F64(60 * stratum.dates.size)
}

// The total for a group of one or more months, without any day that's `left_out`.
fn total(months: [Stratum], measure: Measure, left_out: Date? = none) -> F64? {
  visits = all_visits(months).filter(visit => visit.date != left_out)
  if visits.is_empty() { return none }
  everyone = visits.flat_map(visit => visit.parties)
  var sum = 0.0, weights = 0.0
  for stratum in months {
    own_visits = stratum.visits.filter(visit => visit.date != left_out)
    day_weight = F64(stratum.dates.size) / F64(sampled_days(stratum.visits))
    weights += day_weight * F64(sampled_days(own_visits))
    sum += day_weight * try sum_of_days(stratum, own_visits, everyone, measure)
  }

  F64(days_in(months)) * sum / weights
}

fn sum_of_days(stratum: Stratum, visits: [Visit], everyone: [Party], measure: Measure) -> F64? {
  var sum = 0.0
  for visit in visits {
    worked = visits.filter(other => other.date == visit.date).sum(other => other.slot.percent)
    chance = F64(worked) / F64(stratum.slots.sum(slot => slot.percent))
    anglers = F64(visit.counts.sum()) / F64(visit.counts.size)
    hours = anglers * length(stratum, visit.slot) / chance
    if measure.name == "hours" {
      sum += hours
      continue
    }

    if anglers == 0.0 { continue }
    if everyone.is_empty() { return none }
    trust = min(1.0, visit.parties.sum(party => weight(party)))
    if trust > 0.0 { sum += hours * trust * rate(visit.parties, measure) }
    sum += hours * (1.0 - trust) * rate(everyone, measure)
  }

  sum
}

fn all_visits(months: [Stratum]) -> List<Visit> { months.flat_map(stratum => stratum.visits) }

fn days_in(months: [Stratum]) -> Int { months.sum(stratum => stratum.dates.size) }

fn sampled_days(visits: [Visit]) -> Int { Set.of(visits.map(visit => visit.date)).size }

fn variance(months: [Stratum], measure: Measure) -> F64? {
  var totals = List<F64>()
  for date in Set.of(all_visits(months).map(visit => visit.date)) {
    totals.push(try total(months, measure, left_out: date))
  }

  n = F64(totals.size)
  (n - 1.0) / n * totals.sum(one => (one - totals.sum() / n).powi(2))
}

fn degrees_of_freedom(months: [Stratum]) -> Int {
  sampled = sampled_days(all_visits(months))
  if months.size == 1 or sampled == 2 { return sampled - 1 }

  // Scaling all the weights alike makes them whole, so nothing is rounded until the end.
  var scale = 1, sum = 0, squares = 0
  for stratum in months { scale *= sampled_days(stratum.visits) }
  for stratum in months {
    days = sampled_days(stratum.visits)
    day_weight = stratum.dates.size * scale / days
    sum += days * day_weight
    squares += days * day_weight * day_weight
  }

  max(sum * sum / squares - 1, 2)
}

// The months of each group that a report should show.
pub fn groups(site: Site, merges_thin: Bool = false) -> List<List<Stratum>> {
  var found: List<List<Stratum>> = site.strata.map(stratum => List.filled(1, stratum))
  while merges_thin and next_merge(site, found) is some((earlier, later)) {
    months = found.remove(later)
    found[earlier].extend(months)
  }

  found
}

// The positions of the earliest thin group that can be merged and of its partner, in order.
fn next_merge(site: Site, found: [List<Stratum>]) -> (Int, Int)? {
  for position, months in found {
    if not is_thin(site, months) { continue }
    partners = List.filled_by(found.size, other => other).filter(other => {
      found[other][0].day_type == months[0].day_type and not all_visits(found[other]).is_empty()
    })

    if partners.first_where(other => other > position) is some(next) { return (position, next) }
    if partners.last_where(other => other < position) is some(last) { return (last, position) }
  }

  none
}

fn is_thin(site: Site, months: [Stratum]) -> Bool {
  sampled = sampled_days(all_visits(months))
  if sampled < 2 { return sampled == 1 }

  season = all_visits(site.strata.filter(stratum => stratum.day_type == months[0].day_type))
  kept = Measure { name: "kept" }
  sampled_days(season.filter(visit => not visit.parties.is_empty())) >= 2
    and (total(months, kept) is none or variance(months, kept) is none)
}

pub fn months_label(months: [Stratum]) -> Text {
  months.map(stratum => "{stratum.year}-{stratum.month.zero_pad(2)}").join("+")
}

// Pass one group for its own answer, all of a lake's for the season's, or every lake's for theirs.
pub fn answer(added: [List<Stratum>], measure: Measure) -> Answer {
  var found = Answer { days: added.sum(months => days_in(months)), days_covered: 0 }
  var variances = 0.0, spread = 0.0, is_error_known = true
  for months in added {
    value = total(months, measure) else continue
    found.value = (found.value else 0.0) + value
    found.days_covered += days_in(months)
    if variance(months, measure) is some(part) {
      variances += part
      spread += part * part / F64(degrees_of_freedom(months))
    } else {
      is_error_known = false
    }
  }

  if found.value is not none and is_error_known {
    found.standard_error = variances.sqrt()
    if spread > 0.0 {
      degrees = (variances * variances / spread + 1e-9).floor()
      found.degrees_of_freedom = degrees.to_int() else panic("it's finite")
    }
  } else if variances.sqrt() >= 0.1 {
    found.lower_bound = variances.sqrt()
  }

  found
}

// The chance that Student's t is between -t and t (Abramowitz and Stegun, 26.7.3 and 26.7.4).
fn chance_within(t: F64, degrees: Int) -> F64 {
  angle = (t / F64(degrees).sqrt()).atan()
  var term = angle.cos().powi(degrees % 2), sum = 0.0
  for power in degrees % 2..degrees - 1 by 2 {
    sum += term
    term *= angle.cos().powi(2) * F64(power + 1) / F64(power + 2)
  }

  if degrees % 2 == 0 { angle.sin() * sum } else { 2.0 / pi * (angle + angle.sin() * sum) }
}

// Allows for the three places of a table of t, and for any `rounding` in what was printed.
pub fn Answer.has_margin(self, margin: F64?, rounding: F64) -> Bool {
  error = @standard_error else return margin is none
  var low = 1.9, high = 13.0
  for _ in 0..30 {
    middle = (low + high) / 2.0
    if chance_within(middle, @degrees_of_freedom) < 0.95 { low = middle } else { high = middle }
  }

  agrees(margin, low * error, rounding + 0.0005 * error)
}

pub fn Answer.has_zero_error(self) -> Bool { @standard_error is some(error) and error < 0.05 }

pub fn agrees(found: F64?, expected: F64?, rounding: F64) -> Bool {
  if found is some(a) and expected is some(b) {
    a.is_near(b, rounding + 1e-6)
  } else {
    found == expected
  }
}
