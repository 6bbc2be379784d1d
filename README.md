# skidflow

Tells the controller of a reverse-osmosis skid when its membranes need cleaning. It normalizes each sample's permeate flow for temperature and net driving pressure, and raises a cleaning request when that stays below a fraction of its baseline. A sample takes under 30 ns and no heap.

Add it to your program with `stet add DIR plant/skidflow`, where DIR is this folder.

```stet
import plant/skidflow { Monitor, Sample, Settings }

fn main() {
  var monitor = Monitor.new(Settings {
    reference_pressure: 10.0,  // Normalize to this net driving pressure, at 25 °C.
    baseline_samples: 1,
    trip_fraction: 0.9,
    sustained_samples: 2,
    hysteresis_samples: 48,
  })

  for permeate_flow in [40.0, 39.0, 35.0, 34.0] {
    sample = Sample {
      feed_pressure: 12.0,
      concentrate_pressure: 10.0,
      permeate_pressure: 1.0,
      permeate_flow,
      celsius: 25.0,
    }

    match monitor.observe(sample) {
      :cleaning_request(flow) => Console.print("clean the membranes: flow is down to {flow}")
      :rejected(reason) => Log.line("sample rejected: {reason}")
      :learning(_) | :normal(_) | :low(_) => {}
    }
  }

  monitor.acknowledge_cleaning()  // Call this once an operator has cleaned them.
}
```

This prints `clean the membranes: flow is down to 34`. For a simulated skid over half a year, build the demo with `stet build demo/main.stet -o tmp/demo`, and run tmp/demo.

| Call | What it does |
|-|-|
| `Monitor.new(settings)` | Starts watching clean membranes, or fails with the `BadSetting`. settings.stet describes each field. |
| `monitor.observe(sample)` | Handles one interval's sample, and returns its `Outcome`. |
| `monitor.acknowledge_cleaning()` | Clears `needs_cleaning` and starts a fresh baseline. |
| `monitor.needs_cleaning` | Is true from a request until the next acknowledgement. |
| `monitor.baseline_flow()` | Returns the baseline, or none while it's being learned. |
| `Interval.new()`, `add(reading)`, `finish()` | Averages an interval's readings into one `Sample`, field by field. |
| `bytes.encode(monitor)`, `bytes.try_decode<Monitor>(saved)` | Saves and restores a monitor. Do this across a restart, or a new monitor will take fouled membranes for clean ones. Saving uses the heap. |

Only pass on readings that were taken while the skid was producing, and leave out those of a stop, a start or a flush, and of a sensor that's known to be faulty. A gauge that's slightly off gives a stopped skid some driving pressure, and an `Interval` averages whatever it's given. Either can raise a false request, or spoil the baseline until the next cleaning.

Save after each acknowledgement, and after each sample before you act on its outcome. An older save has forgotten what came after it, and so could repeat a request within the window. The bytes have no checksum, so keep them in storage that has one. If `try_decode` returns none, tell an operator, since a new monitor is only right for clean membranes.

Use one unit for all pressures, and any unit for flow. The temperature table runs from 0.0 to 45.0 °C.

    net driving pressure = (feed + concentrate) / 2 − permeate − osmotic_pressure
    normalized flow      = flow × table[celsius] / table[reference_celsius]
                                × reference_pressure / net driving pressure

## What's proved
These hold for any settings, for a new monitor or a restored one, and over any history of samples, cleanings and restarts. Once there's a baseline, a sample is low if its normalized flow is below the fraction of it, or is zero or less. Until then no sample is low, so a skid that passes no water after a cleaning raises no request.
- At least `hysteresis_samples` accepted samples lie between two requests.
- A request is raised exactly when the last `sustained_samples` accepted samples since a cleaning were all low, and there was no request in the last window. So a decline that lasts for that count and a window always leaves `needs_cleaning` set. That includes a skid that has driving pressure and stops passing water.
- `needs_cleaning` is true from a request until the next acknowledgement, and at no other time.
- A sample is rejected if its net driving pressure is zero or less or its temperature is outside the table, and a rejected sample changes nothing. Any other is accepted, unless its net driving pressure is too small to tell from rounding (a millionth or less of one of its pressures or the reference pressure, or under 10⁻¹²), or its flow or any pressure, including those in the settings, is beyond ±10¹².
- Pressures that cancel on the gauges, such as 0.4, 0.2 and 0.3, are rejected however they round. That's for pressures up to 10⁷ that are within 10⁻⁸ of what the gauges show, and a reference pressure of at least 0.1.
- The flow in an outcome is finite, and is the formula above, worked out in F64s for that sample. It equals the raw flow at the reference conditions, and less raw flow at the same conditions never makes it greater. The outcome is `:learning` while there's no baseline, and after that `:normal` exactly when the sample isn't low.
- There's a baseline as soon as `baseline_samples` accepted samples have had a normalized flow above zero. It's finite, above zero, and between the least and the greatest of those flows. No sample changes it after that, and an acknowledgement discards it.
- The lookup's index is within the table, and the factor is that of the nearest tenth of a degree. Within 10⁻⁷ °C of halfway, the proof allows either neighbor. Warmer rows have smaller factors.
- A saved monitor always reads back exactly as it was.
- An `Interval`'s mean is the sum of its readings over their count, field by field. The count stops at 2⁶³ − 1.
- No call of a `Monitor` or an `Interval` panics. `observe`, `add` and `finish` always end, and neither they nor an acknowledgement ever allocate or free.

## Where the proofs stop
- A restart in a history restores the very latest state. For a monitor that's restored from other bytes, the rules run from what those bytes say about its settings, baseline, low run and window.
- The no-heap claims are checked for a native build of this package, and of the program in test/importer.sh. To check your own build, put `claim never allocates` and `claim never frees` on your function that calls it. They aren't checked for JavaScript.

## What's checked at run time
Restoring refuses bytes that are cut short or hold a value that's out of range, such as a baseline that isn't finite and above zero. Damage that leaves each value in range isn't noticed, and can hide fouling or raise false requests.

## What's only tested
- That the table follows the membrane makers' curve. Each row is compared with a second formula, and four with published factors that were written from memory.
- That a baseline is the mean of its flows, which is compared with a plain version over random histories.
- That pressures which cancel are still rejected after they've been F32s, or been averaged by an `Interval`.
- That a temperature halfway between two tenths rounds up.
- Which reason is given for a rejected sample or a refused setting.
- That a monitor saved by the first release is still restored.
