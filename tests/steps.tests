// What an operator and a skid do to a monitor that has `with_fractions`.

import skidflow { Monitor, Report, reports_kept }
import ../fixtures { running, with_fractions }

pub fn learn(edit monitor: Monitor, flow: F64) {
  for _ in 0..2 { expect monitor.observe(running(flow)) == :learning(flow) }
}

pub fn clean_to(edit monitor: Monitor, baselines: [F64]) {
  for baseline in baselines {
    monitor.acknowledge_cleaning()
    learn(edit monitor, baseline)
  }
}

// Returns a new monitor that has learned the first of these, and been cleaned to each of the rest.
pub fn after_baselines(baselines: [F64]) -> Monitor {
  var monitor = Monitor.new(with_fractions)
  learn(edit monitor, baselines[0])
  clean_to(edit monitor, baselines[1..])
  monitor
}

// The newest is first.
pub fn reports(monitor: Monitor) -> List<Report> {
  var found = List<Report>()
  for age in 0..reports_kept { found.push(monitor.recent_report(age) else break) }
  found
}

// Gives a sample for each flow, and returns a dot for each that's normal, an L for each that's low
// and a ! for each request.
pub fn outcomes(edit monitor: Monitor, flows: [F64]) -> Text {
  var seen = ""
  for flow in flows {
    seen.add(match monitor.observe(running(flow)) {
      :normal(_) => "."
      :low(_) => "L"
      :cleaning_request(_) => "!"
      :learning(_) | :rejected(_) => panic("it wasn't compared with a baseline")
    })
  }

  seen
}

// Gives a sample for each flow while there's no baseline, and returns an O for each that leaves the
// baseline overdue, and a dot for each other.
pub fn overdue(edit monitor: Monitor, flows: [F64]) -> Text {
  var seen = ""
  for flow in flows {
    expect monitor.observe(running(flow)) == :learning(flow)
    seen.add(if monitor.is_baseline_overdue() { "O" } else { "." })
  }

  seen
}
