// What an operator and a skid do to a monitor.

import skidflow { Monitor, Report, Settings, reports_kept }
import ../fixtures { running, with_fractions }

// Gives a sample for each flow, whatever comes of it.
pub fn give(edit monitor: Monitor, flows: [F64]) {
  for flow in flows { _ = monitor.observe(running(flow)) }
}

// Completes a baseline that takes this many samples.
pub fn learn(edit monitor: Monitor, flow: F64, samples: Int = 2) {
  for _ in 0..samples { expect monitor.observe(running(flow)) == :learning(flow) }
  expect monitor.baseline_flow() == flow
}

pub fn clean_to(edit monitor: Monitor, baselines: [F64], samples: Int = 2) {
  for baseline in baselines {
    monitor.acknowledge_cleaning()
    learn(edit monitor, baseline, samples)
  }
}

// Returns a new monitor that has learned the first of these, and been cleaned to each of the rest.
pub fn after_baselines(baselines: [F64], settings: Settings = with_fractions) -> Monitor {
  var monitor = Monitor.new(settings)
  learn(edit monitor, baselines[0], settings.baseline_samples)
  clean_to(edit monitor, baselines[1..], settings.baseline_samples)
  monitor
}

pub fn restored(saved: [u8]) -> Monitor {
  Monitor.restore(saved) else panic("it doesn't read back")
}

// The newest is first.
pub fn reports(monitor: Monitor) -> List<Report> {
  var found = List<Report>()
  for age in 0..reports_kept { found.push(monitor.recent_report(age) else break) }
  found
}

// Gives a sample for each flow, and returns a dot for each that's normal, an L for each that's low
// and a ! for each request.
pub fn outcomes(edit monitor: Monitor, flows: [F64]) -> Text {
  var seen = ""
  for flow in flows {
    seen.add(match monitor.observe(running(flow)) {
      :normal(_) => "."
      :low(_) => "L"
      :cleaning_request(_) => "!"
      :learning(_) | :rejected(_) => panic("it wasn't compared with a baseline")
    })
  }

  seen
}

// Gives a sample for each flow while there's no baseline, and returns an O for each that leaves the
// baseline overdue, and a dot for each other.
pub fn overdue(edit monitor: Monitor, flows: [F64]) -> Text {
  var seen = ""
  for flow in flows {
    expect monitor.observe(running(flow)) == :learning(flow)
    seen.add(if monitor.is_baseline_overdue() { "O" } else { "." })
  }

  seen
}
