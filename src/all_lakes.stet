// Adds up every lake's season, as one fishery.
import ./calendar { season_length }
import ./expansion { has_catch_data }
import ./groups { Group }
import ./merging { Grouping }
import ./rates { Fate, Target, any_fish }
import ./results { LakeResults, Quantity, are_shares }
import ./survey { Lake }
import ./total { Part, Total }

// Has a season's rows, for every species that any lake lists. Each is a total of all the lakes'
// groups, since its margin needs their degrees of freedom.
pub fn totals(lakes: [LakeResults]) -> List<(Quantity, Total)> {
  // No lake's species is missing.
  spec listed = result.map(found => found.0)
  claim listed.has(:hours)
  claim every lake in lakes {
    every fate: Fate {
      results.lists_catch(listed, fate, lake.grouping.lake.species.keys())
    }
  }

  claim every (quantity, sum) in result { adds_each_lake_once(sum, lakes, quantity) }
  claim every (quantity, sum) in result {
    results.is_honest_under(:all_lakes(lakes), sum, quantity)
  }

  var species = Set<Text>(), seasons = List<LakeSeason>()
  for done, lake in lakes {
    invariant identical(seasons.map(season => season.results), lakes[..done])
    invariant every earlier in lakes[..done] {
      every name in earlier.grouping.lake.species.keys() { species.has(name) }
    }

    species.add_all(lake.grouping.lake.species)
    seasons.push(LakeSeason(lake))
  }

  quantities = results.quantities_for(species)
  prove every fate: Fate {
    every name in species { quantities.has(:fish(Target { fate, species: name })) }
  }

  found = quantities.map(quantity => (quantity, total_of(seasons, quantity)))
  prove found.map(one => one.0) == quantities
  prove identical(seasons.map(season => season.results), lakes)
  found
}

fn total_of(seasons: [LakeSeason], quantity: Quantity) -> Total {
  spec lakes = seasons.map(season => season.results)
  claim adds_each_lake_once(result, lakes, quantity)
  claim results.is_honest_under(:all_lakes(lakes), result, quantity)

  var parts = List<Part>()
  for done, season in seasons {
    invariant are_shares(parts, lakes[..done].flat_map(lake => lake.grouping.groups), quantity)
    invariant parts.sum(part => part.days)
      == lakes[..done].sum(lake => season_length(lake.grouping.lake.season))
    invariant identical(
      parts.filter_map(part => part.estimate.value()),
      lakes[..done].flat_map(lake => estimates_at(lake.grouping, quantity)),
    )

    parts.append(season.parts(quantity))
  }

  sum = total.add_up(parts)
  proof results.shares_add_up(parts, lakes.flat_map(lake => lake.grouping.groups), quantity, sum)
  sum
}

spec fn adds_each_lake_once(sum: Total, lakes: [LakeResults], quantity: Quantity) -> Bool {
  sum.days == lakes.sum(lake => season_length(lake.grouping.lake.season))
    and if sum.value is some(value) {
      identical(value, lakes.flat_map(lake => estimates_at(lake.grouping, quantity)).sum())
    }
}

// The estimates that make up a lake's season, or zeros in their place if it doesn't list the
// species.
spec fn estimates_at(grouping: Grouping, quantity: Quantity) -> [F64] {
  grouping.groups.filter_map(group => share_of(grouping.lake, group, quantity))
}

spec fn share_of(lake: Lake, group: Group, quantity: Quantity) -> F64? {
  if quantity is :fish(target) and target.species is some(name) and not lake.species.has(name) {
    if has_catch_data(group) { 0.0 } else { none }
  } else {
    results.estimate_of(group, quantity).value()
  }
}

// A lake adds zero to a species that it doesn't list, but has the same gaps there as in the rest of
// its catch. `none_caught` is worked out once, since there may be many such species.
type LakeSeason { results: read LakeResults, none_caught: List<Part> }
  claim are_zeros(@none_caught, @results.grouping.groups)

fn LakeSeason.new(lake: LakeResults) -> LakeSeason {
  claim identical(result.results, lake)

  caught = parts_at(lake, :fish(any_fish))
  none_caught = caught.map(part => Part { ..part, estimate: part.estimate.zeroed() })
  LakeSeason { results: lake, none_caught }
}

fn parts_at(lake: LakeResults, quantity: Quantity) -> List<Part> {
  claim are_shares(result, lake.grouping.groups, quantity)
  claim every at, group in lake.grouping.groups {
    identical(result[at].estimate, results.estimate_of(group, quantity))
  }

  figure = lake.figures.first_where(found => found.quantity == quantity)
    else panic("a lake has every figure but those of species that it doesn't list")
  figure.parts
}

spec fn are_zeros(parts: [Part], groups: [Group]) -> Bool {
  (every target: Target { are_shares(parts, groups, :fish(target)) }) and every part in parts {
    if part.estimate.value() is some(value) { identical(value, 0.0) }
  }
}

fn LakeSeason.parts(self, quantity: Quantity) -> List<Part> {
  claim are_shares(result, @results.grouping.groups, quantity)
  claim result.sum(part => part.days) == season_length(@results.grouping.lake.season)
  claim identical(
    result.filter_map(part => part.estimate.value()),
    estimates_at(@results.grouping, quantity),
  )

  parts = if is_unlisted(quantity, @results.grouping.lake) {
    @none_caught
  } else {
    parts_at(@results, quantity)
  }

  proof same_estimates(parts, @results.grouping.lake, @results.grouping.groups, quantity)
  parts
}

proof fn same_estimates(parts: [Part], lake: Lake, groups: [Group], quantity: Quantity) {
  require parts.size == groups.size
  require every at, group in groups {
    identical(parts[at].estimate.value(), share_of(lake, group, quantity))
  }

  claim identical(
    parts.filter_map(part => part.estimate.value()),
    groups.filter_map(group => share_of(lake, group, quantity)),
  )

  if not parts.is_empty() {
    same_estimates(parts[..parts.size - 1], lake, groups[..groups.size - 1], quantity)
  }
}

fn is_unlisted(quantity: Quantity, lake: Lake) -> Bool {
  quantity is :fish(target) and target.species is some(name) and not lake.species.has(name)
}
