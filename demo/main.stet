// Runs a simulated skid for half a year. Its membranes foul steadily while the water warms, so the
// raw flow keeps rising and only the normalized flow shows the decline.

import random
import skidflow { Monitor, Sample, ScreenedInterval, Settings }

// Pressures are in bar and flows in m³/h, and an interval is an hour.
const settings = Settings {
  reference_pressure: 10.0,
  osmotic_pressure: 2.0,
  least_driving_pressure: 5.0,
  greatest_flow: 100.0,
  greatest_pressure: 20.0,
  baseline_samples: 24,
  least_baseline_flow: 10.0,
  trip_fraction: 0.9,
  sustained_samples: 12,
  hysteresis_samples: 48,
}

// Stands in for the real sensors. The skid stops from 2:00 to 3:00 each night.
fn read_sensors(day: Int, hour: Int, days_of_fouling: Int, edit noise: random.Rng) -> Sample {
  celsius = 8.0 + 0.1 * F64(day)
  feed_pressure = if hour == 2 { 0.0 } else { 13.5 + noise.float() }
  concentrate_pressure = feed_pressure * 0.85
  driving_pressure = max((feed_pressure + concentrate_pressure) / 2.0 - 2.5, 0.0)
  permeability = 4.0 * 1.035.pow(celsius - 25.0) * (1.0 - 0.002 * F64(days_of_fouling))
  permeate_flow = permeability * driving_pressure * (0.99 + 0.02 * noise.float())
  Sample { feed_pressure, concentrate_pressure, permeate_pressure: 0.5, permeate_flow, celsius }
}

fn main() {
  // A fresh interval is started between a cleaning and the next reading.
  claim before ScreenedInterval.add {
    after Monitor.acknowledge_cleaning returned _ { Monitor.screened_interval called }
  }

  var monitor = Monitor.new(settings), interval = monitor.screened_interval(), noise = random.new(1)
  var cleaned_on = 0, left_out = 0
  for day in 0..180 {
    for hour in 0..24 {
      for _ in 0..60 {
        interval.add(read_sensors(day, hour, day - cleaned_on, edit noise))
      }

      average = interval.finish()
      left_out += average.left_out
      sample = average.sample else continue
      match monitor.observe(sample) {
        :rejected(reason) => Log.line("sample rejected: {reason}")
        :learning(_) | :normal(_) | :low(_) => {}
        :cleaning_request(flow) => report_request(day, sample.permeate_flow, flow)
      }

      if monitor.is_baseline_overdue() { Console.print("day {day}: the baseline is overdue") }
    }

    // The operator cleans on the next weekly visit.
    if day % 7 == 6 and monitor.needs_cleaning {
      Console.print("day {day}: cleaned")
      monitor.acknowledge_cleaning()
      interval = monitor.screened_interval()
      cleaned_on = day
    }
  }

  Console.print("{left_out} readings were left out while the skid was stopped")
}

fn report_request(day: Int, raw: F64, normalized: F64) {
  flows = "raw flow {raw.to_fixed(1)}, normalized {normalized.to_fixed(1)}"
  Console.print("day {day}: cleaning requested ({flows})")
}
