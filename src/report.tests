import ./fixtures { june_lake }

// The report's lines, with single spaces between their words.
fn plain_lines(lake: Lake) -> List<Text> {
  text([lake], shows_groups: true).lines().map(line => line.words().list().join(" "))
}

test "a lake with no samples is reported, with no numbers" {
  expect plain_lines(june_lake([])).filter(line => line.starts_with("Hours fished")) == [
    "Hours fished unestimated - - none of 30",
    "Hours fished unestimated - - none of 22",
    "Hours fished unestimated - - none of 8",
  ]
}

test "a single day never shows zero error, even if nobody was fishing" {
  lake = june_lake(["01,AM,07:00,0", "06,AM,07:00,0", "07,AM,07:00,0"])
  expect plain_lines(lake).filter(line => line.starts_with("Hours fished")) == [
    "Hours fished 0.0 unknown unknown all 30",
    "Hours fished 0.0 unknown unknown all 22",
    "Hours fished 0.0 0.0 ±0.0 all 8",
  ]
  expect plain_lines(lake).has("* {zero_error_note}")
}
