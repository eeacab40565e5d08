// Adds up every lake's season, as one fishery.
import ./calendar { season_length }
import ./expansion { has_catch_data }
import ./groups { Group }
import ./merging { Grouping }
import ./rates { Fate, Target, any_fish }
import ./results { Quantity, are_shares }
import ./survey { Lake }
import ./total { Part, Total }

// Has a season's rows, for every species that any lake lists. Each is a total of all the lakes'
// groups, since its margin needs their degrees of freedom.
pub fn totals(groupings: [Grouping]) -> List<(Quantity, Total)> {
  // No lake's species is missing.
  spec listed = result.map(found => found.0)
  claim listed.has(:hours)
  claim every grouping in groupings {
    every fate: Fate {
      results.lists_catch(listed, fate, grouping.lake.species.keys())
    }
  }

  claim every (quantity, sum) in result { adds_each_lake_once(sum, groupings, quantity) }
  claim every (quantity, sum) in result {
    results.is_honest_under(:all_lakes(groupings), sum, quantity)
  }

  var species = Set<Text>(), seasons = List<LakeSeason>()
  for done, grouping in groupings {
    invariant identical(seasons.map(season => season.grouping), groupings[..done])
    invariant every earlier in groupings[..done] {
      every name in earlier.lake.species.keys() { species.has(name) }
    }

    species.add_all(grouping.lake.species)
    seasons.push(LakeSeason(grouping))
  }

  quantities = results.quantities_for(species)
  prove every fate: Fate {
    every name in species { quantities.has(:fish(Target { fate, species: name })) }
  }

  found = quantities.map(quantity => (quantity, total_of(seasons, quantity)))
  prove found.map(one => one.0) == quantities
  prove identical(seasons.map(season => season.grouping), groupings)
  found
}

fn total_of(seasons: [LakeSeason], quantity: Quantity) -> Total {
  spec groupings = seasons.map(season => season.grouping)
  claim adds_each_lake_once(result, groupings, quantity)
  claim results.is_honest_under(:all_lakes(groupings), result, quantity)

  var parts = List<Part>()
  for done, season in seasons {
    invariant are_shares(parts, groupings[..done].flat_map(grouping => grouping.groups), quantity)
    invariant parts.sum(part => part.days)
      == groupings[..done].sum(grouping => season_length(grouping.lake.season))
    invariant identical(
      parts.filter_map(part => part.estimate.value()),
      groupings[..done].flat_map(grouping => estimates_at(grouping, quantity)),
    )

    parts.append(season.parts(quantity))
  }

  sum = total.add_up(parts)
  proof results.shares_add_up(parts, groupings.flat_map(grouping => grouping.groups), quantity, sum)
  sum
}

spec fn adds_each_lake_once(sum: Total, groupings: [Grouping], quantity: Quantity) -> Bool {
  sum.days == groupings.sum(grouping => season_length(grouping.lake.season))
    and if sum.value is some(value) {
      identical(value, groupings.flat_map(grouping => estimates_at(grouping, quantity)).sum())
    }
}

// The estimates that make up a lake's season, or zeros in their place if it doesn't list the
// species.
spec fn estimates_at(grouping: Grouping, quantity: Quantity) -> [F64] {
  grouping.groups.filter_map(group => share_of(grouping.lake, group, quantity))
}

spec fn share_of(lake: Lake, group: Group, quantity: Quantity) -> F64? {
  if quantity is :fish(target) and target.species is some(name) and not lake.species.has(name) {
    if has_catch_data(group) { 0.0 } else { none }
  } else {
    results.estimate_of(group, quantity).value()
  }
}

// A lake adds zero to a species that it doesn't list, but has the same gaps there as in the rest of
// its catch. `none_caught` is worked out once, since there may be many such species.
type LakeSeason { grouping: read Grouping, none_caught: List<Part> }
  claim are_zeros(@none_caught, @grouping.groups)

fn LakeSeason.new(grouping: Grouping) -> LakeSeason {
  claim identical(result.grouping, grouping)

  caught = results.parts_of(grouping.groups, :fish(any_fish))
  none_caught = caught.map(part => Part { ..part, estimate: part.estimate.zeroed() })
  LakeSeason { grouping, none_caught }
}

spec fn are_zeros(parts: [Part], groups: [Group]) -> Bool {
  (every target: Target { are_shares(parts, groups, :fish(target)) }) and every part in parts {
    if part.estimate.value() is some(value) { identical(value, 0.0) }
  }
}

fn LakeSeason.parts(self, quantity: Quantity) -> List<Part> {
  claim are_shares(result, @grouping.groups, quantity)
  claim result.sum(part => part.days) == season_length(@grouping.lake.season)
  claim identical(
    result.filter_map(part => part.estimate.value()),
    estimates_at(@grouping, quantity),
  )

  parts = if is_unlisted(quantity, @grouping.lake) {
    @none_caught
  } else {
    results.parts_of(@grouping.groups, quantity)
  }

  proof same_estimates(parts, @grouping.lake, @grouping.groups, quantity)
  parts
}

proof fn same_estimates(parts: [Part], lake: Lake, groups: [Group], quantity: Quantity) {
  require parts.size == groups.size
  require every at, group in groups {
    identical(parts[at].estimate.value(), share_of(lake, group, quantity))
  }

  claim identical(
    parts.filter_map(part => part.estimate.value()),
    groups.filter_map(group => share_of(lake, group, quantity)),
  )

  if not parts.is_empty() {
    same_estimates(parts[..parts.size - 1], lake, groups[..groups.size - 1], quantity)
  }
}

fn is_unlisted(quantity: Quantity, lake: Lake) -> Bool {
  quantity is :fish(target) and target.species is some(name) and not lake.species.has(name)
}
