// Works out all of a lake's figures, for any report to lay out.
import ./expansion
import ./survey { Lake }
import ./total { Part, Total }

pub type Quantity = hours

// `by_group` is in the order of the lake's groups.
pub data Figure { quantity: Quantity, season: Total, by_group: List<Total> }

pub fn figures(lake: Lake) -> List<Figure> { [figure(lake, :hours)] }

fn figure(lake: Lake, take quantity: Quantity) -> Figure {
  parts = lake.groups.map((_, group) => Part {
    days: group.dates.size,
    estimate: expansion.hours_fished(group),
  })

  Figure {
    quantity,
    season: total.add_up(parts),
    by_group: parts.map(part => total.add_up([part])),
  }
}
