// Works out all of a lake's figures, for any report to lay out.
import unicode
import ./estimate { Estimate }
import ./expansion
import ./rates { Fate, Target }
import ./survey { Group, Lake }
import ./total { Part, Total }

pub type Quantity = hours | fish(Target)

// `by_group` is in the order of the lake's groups.
pub data Figure { quantity: Quantity, season: Total, by_group: List<Total> }

// Lists hours, then fish kept, then fish released. The figure for all species is estimated on its
// own, because species are caught together and their variances don't add.
pub fn figures(lake: Lake) -> List<Figure> {
  species = lake.species.keys().sorted_by(name => unicode.name_key(name))
  var quantities: List<Quantity> = [:hours]
  for fate in Fate.all {
    quantities.push(:fish(Target { fate, species: none }))
    for name in species { quantities.push(:fish(Target { fate, species: name })) }
  }

  quantities.map(quantity => figure(lake, quantity))
}

fn figure(lake: Lake, take quantity: Quantity) -> Figure {
  parts = lake.groups.map((_, group) => Part {
    days: group.dates.size,
    estimate: estimate_of(group, quantity),
  })

  Figure {
    quantity,
    season: total.add_up(parts),
    by_group: parts.map(part => total.add_up([part])),
  }
}

fn estimate_of(group: Group, quantity: Quantity) -> Estimate {
  match quantity {
    :hours => expansion.hours_fished(group)
    :fish(target) => expansion.fish_caught(group, target)
  }
}
