// Divides a lake's season into the groups that a report shows.
import ./calendar { season_length }
import ./groups { Group }
import ./survey { Lake }

pub type Grouping { pub readonly lake: read Lake, pub readonly groups: List<Group> }
  claim @groups.sum(group => group.dates.size) == season_length(@lake.season)

pub fn Grouping.new(lake: Lake) -> Grouping {
  Grouping { lake, groups: lake.groups.map((key, month) => Group(key, month)) }
}
