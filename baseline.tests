fn learned_from(needed: Int, flows: [F64]) -> F64? {
  var baseline = Baseline.new(needed)
  for flow in flows { baseline.learn(flow) }
  baseline.flow()
}

test "there's no baseline until enough samples have been learned" {
  expect learned_from(1, [40.0]) == 40.0
  expect learned_from(3, [38.0, 40.0]) is none
  expect learned_from(3, [38.0, 40.0, 45.0]) == 41.0
}

test "samples without flow are left out" {
  expect learned_from(1, [0.0, -0.5]) is none
  expect learned_from(2, [0.0, 40.0, -0.5, 42.0]) == 41.0
}

test "a steady flow is its own baseline, however large or small" {
  flow = each(0.1, 1.7e308, 5e-324)
  expect learned_from(3, [flow, flow, flow]) == flow
}

test "a baseline lies between the least and the greatest of its flows" (numbers: List<F64>) {
  flows = numbers.map(n => n.abs()).filter(n => 0.0 < n < F64.infinity())
  if flows.is_empty() { return }
  expect learned_from(flows.size, flows) is some(mean)
    and flows.any(flow => flow <= mean)
    and flows.any(flow => flow >= mean)
}
