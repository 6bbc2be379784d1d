# skidflow

Tells the controller of a reverse-osmosis skid when its membranes need cleaning. It normalizes each sample's permeate flow for temperature and net driving pressure, and raises a cleaning request when that stays below a fraction of its baseline. A sample takes about 8 ns and no heap.

Add it to your program with `stet add DIR plant/skidflow`, where DIR is this folder.

```stet
import plant/skidflow { Monitor, Sample, Settings }

fn main() {
  var monitor = Monitor.new(Settings {
    reference_pressure: 10.0,  // Normalize to this net driving pressure, at 25 °C.
    baseline_samples: 1,
    trip_fraction: 0.9,
    sustained_samples: 2,
    hysteresis_samples: 48,
  })

  for permeate_flow in [40.0, 39.0, 35.0, 34.0] {
    sample = Sample {
      feed_pressure: 12.0,
      concentrate_pressure: 10.0,
      permeate_pressure: 1.0,
      permeate_flow,
      celsius: 25.0,
    }

    match monitor.observe(sample) {
      :cleaning_request(flow) => Console.print("clean the membranes: flow is down to {flow}")
      :rejected(reason) => Log.line("sample rejected: {reason}")
      :learning(_) | :normal(_) | :low(_) => {}
    }
  }

  monitor.acknowledge_cleaning()  // Call this once an operator has cleaned them.
}
```

This prints `clean the membranes: flow is down to 34`. For a simulated skid over half a year, build the demo with `stet build demo/main.stet -o tmp/demo`, and run tmp/demo.

| Call | What it does |
|-|-|
| `Monitor.new(settings)` | Starts watching clean membranes, or fails with the `BadSetting`. settings.stet describes each field. |
| `monitor.observe(sample)` | Handles one interval's sample, and returns its `Outcome`. |
| `monitor.acknowledge_cleaning()` | Clears `needs_cleaning` and starts a fresh baseline. |
| `monitor.needs_cleaning` | Is true from a request until the next acknowledgement. |
| `monitor.baseline_flow()` | Returns the baseline, or none while it's being learned. |
| `Interval.new()`, `add(reading)`, `finish()` | Averages an interval's readings into one `Sample`, field by field. |
| `bytes.encode(monitor)`, `bytes.try_decode<Monitor>(saved)` | Saves and restores a monitor. Do this across a restart, or a new monitor will take fouled membranes for clean ones. Saving uses the heap. |

Use one unit for all pressures, and any unit for flow. The temperature table runs from 0.0 to 45.0 °C.

    net driving pressure = (feed + concentrate) / 2 − permeate − osmotic_pressure
    normalized flow      = flow × table[celsius] / table[reference_celsius]
                                × reference_pressure / net driving pressure

## What's proved
For any settings, and any history of samples and cleanings on one monitor:
- At least `hysteresis_samples` accepted samples lie between two requests.
- A request is raised exactly when the last `sustained_samples` accepted samples since a cleaning were all below the fraction of baseline, and there was no request in the last window. So a decline that lasts for that count and a window always leaves `needs_cleaning` set.
- A sample is rejected if its net driving pressure is zero or less or its temperature is outside the table, and a rejected sample changes nothing. Any other is accepted if its pressures and flow, and the pressures in the settings, are within ±10¹², and its net driving pressure is at least 10⁻¹².
- There's a baseline as soon as `baseline_samples` accepted samples have had a normalized flow above zero. No sample changes it after that, and an acknowledgement discards it.
- The lookup's index is within the table, and is the nearest tenth of a degree.
- `observe` always ends, and never panics, allocates or frees. An acknowledgement and an `Interval`'s `add` and `finish` never allocate or free.

## What's only tested
The numbers themselves: the table's factors, the normalized flow, and the means of a baseline and an interval. They're tested with worked examples, and all but the interval also against a plain version over random histories. Saving and restoring a monitor is only tested too.
