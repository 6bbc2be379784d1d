// The original flow is the first baseline, unless a controller enters another.

import skidflow { BadOriginal, Monitor }
import ../fixtures { running, with_fractions }
import ./steps { after_baselines, clean_to, learn, restored }

test "the first baseline is the original, and later ones aren't" {
  var monitor = Monitor.new(with_fractions)
  _ = monitor.observe(running(38.0))
  expect monitor.original_flow() is none
  _ = monitor.observe(running(42.0))
  expect monitor.original_flow() == 40.0
  clean_to(edit monitor, [each(34.0, 44.0)])
  expect monitor.original_flow() == 40.0
}

test "an entered original outranks the first baseline, whenever it's entered" {
  var monitor = Monitor.new(with_fractions)
  entered_at = each(0..=2)
  for at in 0..=2 {
    if at == entered_at { monitor.enter_original_flow(50.0) }
    _ = monitor.observe(running(40.0))
  }

  expect monitor.original_flow() == 50.0 and monitor.baseline_flow() == 40.0
  monitor.enter_original_flow(48.0)
  expect monitor.original_flow() == 48.0
}

test "an entry that isn't finite and above zero is refused, and changes nothing" {
  var monitor = each(Monitor.new(with_fractions), after_baselines([40.0]))
  before = monitor.save()
  flow = each(0.0, -0.0, -1.0, F64.nan(), F64.infinity(), -F64.infinity())
  expect monitor.enter_original_flow(flow) fails BadOriginal {}
  expect monitor.save() == before
}

test "the tiniest original makes a share infinite, and brings no advice" {
  var monitor = after_baselines([40.0, 39.0])
  monitor.enter_original_flow(5e-324)
  expect monitor.recent_report(0) is some(report)
    and (report.number, report.share) == (1, F64.infinity())

  expect not monitor.is_replacement_advised()
}

test "a restart keeps an entered original" {
  var monitor = Monitor.new(with_fractions)
  monitor.enter_original_flow(50.0)
  monitor = restored(monitor.save())
  learn(edit monitor, 40.0)
  expect monitor.original_flow() == 50.0
}
