test "the largest run and number don't overflow" {
  most = Int.max_value()
  var wear = Wear.new(0.95, 0.8)
  for _ in 0..2 { wear.add_baseline(40.0) }
  wear.run = most
  wear.cleanings[0] = Cleaning { number: most, baseline: 40.0, mark: 40.0, is_poor: false, run: 0 }
  wear.count_sample()
  wear.add_baseline(39.0)
  expect wear.report(0) is some(report) and report.number == most and report.run == most
}
