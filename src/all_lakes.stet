// Adds up every lake's season, as one fishery.
import ./grouping { Grouping }
import ./rates { Target }
import ./results { Quantity }
import ./survey { Lake }
import ./total { Part, Total }

// Has a season's rows, for every species that any lake lists. Each is a total of all the lakes'
// groups, since its margin needs their degrees of freedom.
pub fn totals(groupings: [Grouping]) -> List<(Quantity, Total)> {
  var species = Set<Text>()
  for grouping in groupings { species.add_all(grouping.lake.species) }

  seasons = groupings.map(grouping => LakeSeason(grouping))
  results.quantities_for(species).map(quantity => (quantity, total_of(seasons, quantity)))
}

fn total_of(seasons: [LakeSeason], quantity: Quantity) -> Total {
  total.add_up(seasons.flat_map(season => season.parts(quantity)))
}

// A lake adds zero to a species that it doesn't list, but has the same gaps there as in the rest of
// its catch. `none_caught` is worked out once, since there may be many such species.
type LakeSeason { grouping: read Grouping, none_caught: List<Part> }

fn LakeSeason.new(grouping: Grouping) -> LakeSeason {
  kept = results.parts_of(grouping, :fish(Target { fate: :kept, species: none }))
  LakeSeason {
    grouping,
    none_caught: kept.map(part => Part { ..part, estimate: part.estimate.zeroed() }),
  }
}

fn LakeSeason.parts(self, quantity: Quantity) -> List<Part> {
  if is_unlisted(quantity, @grouping.lake) { return @none_caught }
  results.parts_of(@grouping, quantity)
}

fn is_unlisted(quantity: Quantity, lake: Lake) -> Bool {
  quantity is :fish(target) and target.species is some(name) and not lake.species.has(name)
}
