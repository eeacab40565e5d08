// Says in words where a lake's samples were too thin.
import ./expansion
import ./survey { Group, Lake }

pub fn for_lake(lake: Lake) -> List<Text> {
  var lines = List<Text>()
  for key, group in lake.groups {
    for caveat in for_group(group) { lines.push("{key.label()}: {caveat}") }
  }

  lines
}

fn for_group(group: Group) -> List<Text> {
  match expansion.hours_fished(group) {
    :unestimated => ["unestimated, since no day was sampled. The totals leave it out."]
    :error_unknown(_) => ["only one day was sampled, so its error is unknown."]
    :measured(hours) if hours.variance.sqrt() < 0.05 => [
      "its sampled days gave the same hours, so its error is understated.",
    ]
    :measured(_) => []
  }
}
