import ./fixtures { Sketch }

// Each word is a month's sampled weekdays, from May on. A day is `i` if anglers were counted and
// interviewed, `a` if they were only counted, `u` if only interviewed, and `0` if neither. A month
// is `-` if no day was sampled. Returns the months of the weekday groups after merging.
fn merged_weekdays(months: Str) -> Text {
  first_mondays = [4, 1, 6, 3]
  var counts = List<Text>(), interviews = List<Text>()
  for position, days in months.words().list() {
    for offset, day in days.trim_prefix("-").bytes {
      date = "0{5 + position}-0{first_mondays[position] + offset}"
      counts.push("{date},Day,10:00,{if day is 'i' | 'a' { 1 } else { 0 }}")
      if day is 'i' | 'u' { interviews.push("{date},Day,1,1,2,finished") }
    }
  }

  pond = Sketch { first_day: "05-01", last_day: "08-31", counts, interviews }
  Grouping(pond.lake(), merges_thin: true).groups
    .filter(group => group.day_type == :weekday)
    .map(group => group.months.map(month => "{month.month}").join("+"))
    .join(" ")
}

test "a thin month joins the next sampled one, or else the one before" {
  expect merged_weekdays("ii ii ii ii") == "5 6 7 8"
  expect merged_weekdays("ii {each("i", "aa", "ia")} ii ii") == "5 6+7 8"
  expect merged_weekdays("ii i - ii") == "5 6+8 7"
  expect merged_weekdays("ii - i -") == "5+7 6 8"
  expect merged_weekdays("- i - -") == "5 6 7 8"
}

test "a merged group is judged afresh" {
  expect merged_weekdays("i i i i") == "5+6 7+8"
  expect merged_weekdays("i a i ii") == "5+6+7 8"
  expect merged_weekdays("ii i i i") == "5 6+7+8"
  expect merged_weekdays("ii 00 i0 a") == "5+6+7+8"
}

test "a day on which nobody was counted needs no interviews" {
  expect merged_weekdays("00 i0 ii ii") == "5 6 7 8"
  expect merged_weekdays("ua ii 0 0") == "5+6 7+8"
}

test "with interviews on fewer than two days, only lone days are merged" {
  expect merged_weekdays("ia aa a aa") == "5 6 7+8"
  expect merged_weekdays("ia aa u aa") == "5+6+7+8"
}
