import ./fixtures { june_lake }

fn weekdays(counts: [Str]) -> Group { june_lake(counts).groups.values()[0] }

fn is_about(found: Estimate, value: F64, standard_error: F64) -> Bool {
  found is :measured(measured)
    and measured.value.is_near(value, 1e-6)
    and measured.variance.sqrt().is_near(standard_error, 1e-6)
}

test "a shift's mean count is expanded by its length and its chance" {
  expect hours_fished(weekdays(["01,AM,07:00,2", "01,AM,09:00,4"])) == :error_unknown(22.0 * 96.0)
}

test "a day whose shifts were all worked is their sum, and is still one day" {
  expect hours_fished(weekdays(["01,AM,07:00,2", "01,PM,15:00,9"])) == :error_unknown(22.0 * 88.0)
}

test "a count of nobody is a sample, and a weekend's count isn't a weekday's" {
  expect is_about(hours_fished(weekdays(["01,AM,07:00,3", "02,PM,15:00,0"])), 1056.0, 1056.0)
  expect hours_fished(weekdays(["06,AM,07:00,3"])) == :unestimated
}

test "over the draw of the shift, the estimate averages to the truth" (morning: u8, evening: u8) {
  if_morning = hours_fished(weekdays(["01,AM,07:00,{morning}"])).value() else panic("it's sampled")
  if_evening = hours_fished(weekdays(["01,PM,15:00,{evening}"])).value() else panic("it's sampled")
  truth = 22.0 * 8.0 * (F64(morning) + F64(evening))
  expect (0.25 * if_morning + 0.75 * if_evening).is_near(truth, 1e-6)
}
