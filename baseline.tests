fn learned_from(needed: Int, flows: [F64]) -> F64? {
  var baseline = Baseline.new(needed)
  for flow in flows { baseline.learn(flow) }
  baseline.flow()
}

test "there's no baseline until enough samples have been learned" {
  expect learned_from(1, [40.0]) == 40.0
  expect learned_from(3, [38.0, 40.0]) is none
  expect learned_from(3, [38.0, 40.0, 45.0]) == 41.0
}

test "samples without flow are left out" {
  expect learned_from(1, [0.0, -0.5]) is none
  expect learned_from(2, [0.0, 40.0, -0.5, 42.0]) == 41.0
}

test "a steady flow is its own baseline, however large or small" {
  flow = each(0.1, 1.7e308, 5e-324)
  expect learned_from(3, [flow, flow, flow]) == flow
}

test "a baseline lies between the least and the greatest of its flows" (numbers: List<F64>) {
  flows = numbers.map(n => n.abs()).filter(n => 0.0 < n < F64.infinity())
  if flows.is_empty() { return }
  expect learned_from(flows.size, flows) is some(mean)
    and flows.any(flow => flow <= mean)
    and flows.any(flow => flow >= mean)
}

// The first release had no clamp, so this also shows that the baselines it saved are still valid.
test "the clamp never changes a mean" (a: F64, b: F64) {
  largest = F64.max_value()
  mean = each(a.abs(), 5e-324, 1e-323, 1.5e-323, largest / 2.0, largest)
  flow = each(b.abs(), 5e-324, 1e-323, 1.5e-323, largest / 2.0, largest)
  if not (0.0 < mean < F64.infinity() and 0.0 < flow < F64.infinity()) { return }

  for learned in [1, 2, 1000, Int.max_value() - 1] {
    var baseline = Baseline { needed: learned + 1, learned, mean }
    baseline.learn(flow)
    expect baseline.flow() == mean + (flow - mean) / F64(learned + 1)
  }
}
