# skidflow

Tells the controller of a reverse-osmosis skid when its membranes need cleaning, whether a cleaning worked, and when they're worn out. It normalizes each sample's permeate flow for temperature and net driving pressure, and raises a cleaning request when that stays below a fraction of its baseline. A sample takes under 30 ns and no heap.

Add it to your program with `stet add DIR plant/skidflow`, where DIR is this folder.

```stet
import plant/skidflow { Monitor, Sample, ScreenedInterval, Settings }

// Call this once for each cleaning or replacement, and then save.
fn acknowledge(edit monitor: Monitor, edit interval: ScreenedInterval, is_replacement: Bool) {
  if is_replacement { monitor.acknowledge_replacement() } else { monitor.acknowledge_cleaning() }
  interval = monitor.screened_interval()  // The open interval's readings are from before that.
}

fn main() {
  var monitor = Monitor.new(Settings {
    reference_pressure: 10.0,  // Normalize to this net driving pressure, at 25 °C.
    least_driving_pressure: 5.0,
    greatest_flow: 100.0,
    greatest_pressure: 20.0,
    baseline_samples: 1,
    least_baseline_flow: 10.0,
    trip_fraction: 0.9,
    sustained_samples: 2,
    hysteresis_samples: 48,
  })

  var interval = monitor.screened_interval()
  var saved = monitor.save()  // This stands in for storage that survives a restart.
  for permeate_flow in [40.0, 39.0, 35.0, 34.0] {
    reading = Sample {
      feed_pressure: 12.0,
      concentrate_pressure: 10.0,
      permeate_pressure: 1.0,
      permeate_flow,
      celsius: 25.0,
    }

    for _ in 0..59 { interval.add(reading) }
    interval.add(Sample { ..reading, celsius: 850.0 })  // This one is left out.
    average = interval.finish()
    if average.left_out > 0 { Log.line("readings left out: {average.left_out}") }
    sample = average.sample else continue

    outcome = monitor.observe(sample)
    saved = monitor.save()
    match outcome {
      :cleaning_request(flow) => Console.print("clean the membranes: flow is down to {flow}")
      :rejected(reason) => Log.line("sample rejected: {reason}")
      :learning(_) | :normal(_) | :low(_) => {}
    }

    if monitor.is_baseline_overdue() { Console.print("check the skid: it has no baseline") }
  }

  // After a restart, carry on from the save.
  monitor = Monitor.restore(saved) else {
    Console.print("check the skid: its save is damaged")
    return
  }

  // An operator has now cleaned the membranes.
  acknowledge(edit monitor, edit interval, is_replacement: false)
  saved = monitor.save()
}
```

This prints:

```text
clean the membranes: flow is down to 34
```

For a simulated skid over half a year, build the demo with `stet build demo/main.stet -o tmp/demo`, and run tmp/demo.

| Call | What it does |
|-|-|
| `Monitor.new(settings)` | Starts watching clean membranes, or fails with the `BadSetting`. settings.stet describes each field. |
| `monitor.observe(sample)` | Handles one interval's sample, and returns its `Outcome`. |
| `monitor.acknowledge_cleaning()` | Clears `needs_cleaning` and starts a fresh baseline. Call it once for each cleaning, and start a fresh interval. |
| `monitor.acknowledge_replacement()` | Does the same for new membranes, and forgets the original flow, the mark and the reports. |
| `monitor.needs_cleaning` | Is true from a request until the next acknowledgement. |
| `monitor.baseline_flow()` | Returns the baseline, or none while it's being learned. |
| `monitor.is_baseline_overdue()` | Is true while there's no baseline, and it has taken too many samples. Tell an operator. |
| `monitor.original_flow()` | Returns the flow of the membranes when they were new, or none until it's learned or entered. |
| `monitor.enter_original_flow(flow)` | Replaces the original flow, or fails with `BadOriginal` unless it's finite and above zero. |
| `monitor.recent_report(age)` | Returns one of the latest `reports_kept` (8) reports, or none. The newest has age 0. wear.stet describes each field of a `Report`. |
| `monitor.is_replacement_advised()` | Is true while the latest two reports' baselines are both below the replacement fraction of the original. |
| `monitor.alarm_settings()` | Returns the five settings that can be adjusted, as they're now in use. |
| `monitor.adjust(alarm_settings)` | Takes all five, or fails with the `BadSetting` and takes none. |
| `monitor.screened_interval()`, `add(reading)`, `finish()` | Averages the readings that this monitor would accept, field by field. `finish` returns their `sample`, which is none if none was kept, and how many were `left_out`. Make a new one for a monitor with other settings. An adjustment doesn't need one. |
| `Interval.new()`, `add(reading)`, `finish()` | Averages whatever it's given, so a stop or a faulty reading can spoil its `Sample`. |
| `monitor.save()`, `Monitor.restore(saved)` | Saves a monitor with a checksum, and restores it. Do this across a restart, or a new monitor will take fouled membranes for clean ones. Saving uses the heap. |

## Reports and replacement
Each cleaning starts a fresh baseline, so requests alone never show lasting loss. The first baseline of a set of membranes is their original flow, unless you enter one, and each later baseline makes a report.

```stet
import plant/skidflow { Monitor, Sample, Settings }

fn main() {
  var monitor = Monitor.new(Settings {
    reference_pressure: 10.0,
    least_driving_pressure: 5.0,
    baseline_samples: 1,
    least_baseline_flow: 10.0,
    trip_fraction: 0.9,
    sustained_samples: 2,
    hysteresis_samples: 48,
    recovery_fraction: 0.95,
    replacement_fraction: 0.8,
  })

  monitor.enter_original_flow(40.0)  // This is optional, and comes from commissioning records.
  for permeate_flow in [39.0, 38.0, 31.0, 30.0] {
    monitor.acknowledge_cleaning()  // Here an operator cleans before each sample.
    outcome = monitor.observe(Sample {
      feed_pressure: 12.0,
      concentrate_pressure: 10.0,
      permeate_pressure: 1.0,
      permeate_flow,
      celsius: 25.0,
    })

    // A report is made by the sample that completes a baseline.
    is_completed = outcome is :learning(_) and monitor.baseline_flow() is not none
    if is_completed and monitor.recent_report(0) is some(report) {
      verdict = if report.is_poor { "fell short of {report.mark}" } else { "worked" }
      Console.print("cleaning {report.number} {verdict}, at {report.share} of the original flow")
    }
  }

  if monitor.is_replacement_advised() { Console.print("replace the membranes") }

  // Call this once an operator has replaced them. Then start a fresh interval, and save.
  monitor.acknowledge_replacement()
}
```

This prints:

```text
cleaning 1 worked, at 0.95 of the original flow
cleaning 2 fell short of 38, at 0.775 of the original flow
cleaning 3 fell short of 38, at 0.75 of the original flow
replace the membranes
```

A report's mark is the flow that the cleaning should have won back, which is the baseline before it. But after the first poor cleaning against a mark, that mark stays for one more try. A report's run is how many accepted samples were compared with the baseline before it, so runs that get shorter mean faster fouling. Neither advice nor a poor cleaning raises a cleaning request or holds one back.

**Used membranes pass for new until an original is entered,** if you start a new monitor on them or restore an earlier release's save. Enter it normalized to the monitor's reference pressure and temperature, in the samples' unit of flow. For new membranes, enter it after acknowledging the replacement, which forgets any that's held.

## Adjusting a running monitor
The trip fraction, the sustained count, the hysteresis window, the recovery fraction and the replacement fraction can be adjusted at any time. The other settings need a new monitor. **Save after an adjustment,** or a restart will undo it.

**A new monitor has none of the old one's reports or advice,** even once the original is entered. So advice to replace takes two more reports to come back.

```stet
import plant/skidflow { AlarmSettings, Monitor, Sample, Settings }

fn store(_saved: [u8]) {}  // This stands in for storage that survives a restart.

fn main() {
  var monitor = Monitor.new(Settings {
    reference_pressure: 10.0,
    least_driving_pressure: 5.0,
    baseline_samples: 1,
    least_baseline_flow: 10.0,
    trip_fraction: 0.9,
    sustained_samples: 2,
    hysteresis_samples: 48,
  })

  reading = Sample {
    feed_pressure: 12.0,
    concentrate_pressure: 10.0,
    permeate_pressure: 1.0,
    permeate_flow: 40.0,
    celsius: 25.0,
  }

  _ = monitor.observe(reading)
  for trip_fraction in [85.0, 0.85] {  // An operator gives a percentage, and then corrects it.
    monitor.adjust(AlarmSettings { ..monitor.alarm_settings(), trip_fraction }) catch refused {
      Console.print("{refused}")
      continue
    }

    store(monitor.save())
  }

  if monitor.observe(Sample { ..reading, permeate_flow: 35.0 }) is :normal(flow) {
    Console.print("a flow of {flow} is now normal")
  }
}
```

This prints:

```text
trip_fraction has to be above 0 and at most 1
a flow of 35 is now normal
```

The baseline, the original, the mark and the reports are kept, and so is a request that stands. Giving the values already in use changes nothing, so a panel may send them before every sample. New values apply from the next sample:
- **The window** is measured from the last request, so a shorter one may be over already, and a longer one may hold requests back again.
- **The sustained count** is compared with the whole run of low samples so far.
- **The trip fraction** leaves that run going, unless one of its flows is no longer low. Then the run starts again.
- **The recovery fraction** judges each baseline that's completed from then on. Earlier verdicts stand.
- **The replacement fraction** changes the advice at once, without waiting for a sample.

## An overdue baseline
No request is raised without a baseline, and membranes that a cleaning has ruined give the same `:learning` as good ones. So ask after each sample whether the baseline is overdue, and tell an operator.

```stet
import plant/skidflow { Monitor, Sample, Settings }

fn main() {
  var monitor = Monitor.new(Settings {
    reference_pressure: 10.0,
    baseline_samples: 2,
    least_baseline_flow: 10.0,
    trip_fraction: 0.9,
    sustained_samples: 2,
    hysteresis_samples: 48,
  })

  for count in 1..=4 {
    _ = monitor.observe(Sample {
      feed_pressure: 12.0,
      concentrate_pressure: 10.0,
      permeate_pressure: 1.0,
      permeate_flow: 9.0,  // This is too little for a baseline.
      celsius: 25.0,
    })

    if monitor.is_baseline_overdue() {
      Console.print("no baseline after {count} samples: check the membranes, valve and panel")
    }
  }
}
```

This prints:

```text
no baseline after 4 samples: check the membranes, valve and panel
```

It's overdue while there's none, once the monitor has accepted `baseline_samples` plus `sustained_samples` samples since it last had one, or since it was new. An acknowledgement doesn't restart that count while there's no baseline, and rejected samples aren't counted. Being overdue changes no outcome, request, report or advice.

## Acknowledging
**Start a fresh interval at each acknowledgement,** of either kind, as the first example does, or with `Interval.new()` for a plain one. Drop any sample that's finished but not yet observed too. A sample doesn't say when it was read, so otherwise fouled readings get into the fresh baseline. A perfect cleaning can then be called poor, and a later decline normal.

**Acknowledge once for each cleaning or replacement,** and not for as long as a panel's button or flag is set. The monitor can't tell whether anyone really cleaned, and only an earlier save undoes a mistake.
- **A mistaken cleaning** clears any request and makes the fouled flow the baseline, so that fouling passes for normal. It makes a report too, and two of those can bring false advice to replace.
- **A mistaken replacement** does the same to the request and the baseline. It also erases the reports and any advice, and used membranes pass for new until the original is entered again.
- **A stuck acknowledgement** leaves the monitor blind. That shows as an overdue baseline only if none is completed between acknowledgements, so it may not show at all with `baseline_samples` at 1.

## Choosing the two fractions
Each is 0 unless it's set. You still get reports then, but no cleaning is poor and replacement is never advised.
- **`recovery_fraction`** says how much of its mark a cleaning has to win back. Set it above the trip fraction, or a cleaning that did nothing can pass. Keep it below 1 by more than baselines scatter, plus what a good cleaning usually leaves behind. With a trip fraction of 0.9, 0.95 is a fair start.
- **`replacement_fraction`** is the share of the original flow below which the membranes aren't worth keeping. Take it from their maker's guidance, or from the least flow that the plant can do with. 0.8 is a fair start. It's what catches a slow slide, in which no one cleaning is poor.

A report takes a complete baseline, so membranes that no longer pass `least_baseline_flow` get no report and no new advice.

## Choosing the two leasts
Each is 0 unless it's set, which lets a stop, a start or a shut valve fool the monitor.
- **`least_driving_pressure`** rejects the samples of a skid that's stopping or starting. Set it above what the gauges show then, and well below the lowest net driving pressure that the skid produces at. Half of the usual one is a fair start.
- **`least_baseline_flow`** keeps a shut valve's trickle out of a baseline. It's compared with the measured flow, so set it above any trickle, and well below what clean membranes pass in the coldest water at the lowest pressure. Once there's a baseline, it plays no part.

**A least that's set too high leaves the monitor blind.** It then rejects every sample, or never learns a baseline, and raises no request. So tell an operator if readings keep being left out while the skid runs, which is also how a failed sensor shows, or if the baseline is overdue.

**A valve that's shut under driving pressure for part of an interval still lowers its mean,** since low flow alone never leaves a reading out. That can spoil a baseline or count as low, so don't add readings while you know that the valve is shut.

**A screened interval's sample counts in full, even if only one reading was kept.** Only `left_out` shows that, so skip the sample if too few were kept for you to trust it.

## Choosing the two greatests
Each is infinite unless it's set, which lets one wild reading, such as a flow of 65535, condemn good membranes or hide fouled ones. A sample is rejected as `:beyond_greatest` if its measured flow, or any of its three pressures, is farther from zero than its greatest. Exactly the greatest is accepted.
- **`greatest_flow`** should be above what clean membranes pass in the warmest water at the highest pressure, and below what the flow meter gives for a fault. The top of the meter's range is a fair start.
- **`greatest_pressure`** should be above the highest feed pressure that the skid can run at, even when it's cold and fouled, and below what the gauges give for a fault. The pressure at which the skid shuts down, plus a margin, is a fair start.

**A greatest that's set too low leaves the monitor blind,** since it then rejects true readings. As with a least, tell an operator if readings keep being left out while the skid runs.

**A wrong reading within the greatests is still believed,** so set them no higher than they need to be. Use a screened interval too, since a plain `Interval` can average a wild reading into a sample that's within them.

## Saving
Save after each acknowledgement, adjustment or entry of an original, and after each sample before you act on its outcome. An earlier save has forgotten what came after it, and so could repeat a request within the window. If `restore` returns none, tell an operator, since a new monitor is only right for clean membranes.

**Set aside `greatest_save_size` bytes for a save, which is 667.** A save grows as reports are made, so don't go by the size of the first. **Store its length too,** and give `restore` just that many bytes, since a save with padding is refused. A later release may raise the constant.

`save` and `restore` take the place of `bytes.encode` and `bytes.try_decode`, which no longer take a `Monitor`. A controller with a saved record of its own keeps a save's bytes in it.

`restore` reads what every earlier release saved, and any of those can be adjusted. A save from before reports has both fractions at 0 until they're adjusted, and no reports. That save's baseline, or else the next that's completed, counts as the first, and its run is counted from the restore. So its used membranes pass for new until an original is entered. A save from before the checksum has both leasts at 0 too, and one from before the greatests has both of those infinite. To set any of the four, start a new monitor at the next cleaning, and enter the original in it. For a save from before the greatests, the count toward an overdue baseline starts at the restore. An earlier release can't read a new save.

A save from before adjustments doesn't hold its low flows, or when its last request was once the window has run out. The monitor assumes whatever can't raise a request too soon. So lowering its trip fraction starts its low run again, and lengthening its window can put off one request, by no more than the samples that were added. It also holds that run only up to the sustained count, so a higher count carries on from there.

## Normalizing
Use one unit for all pressures, and any unit for flow. The temperature table runs from 0.0 to 45.0 °C, and follows the usual curve for polyamide membranes, which NOTES.md gives. **Check it against your membrane's data sheet.**

    net driving pressure = (feed + concentrate) / 2 − permeate − osmotic_pressure
    normalized flow      = flow × table[celsius] / table[reference_celsius]
                                × reference_pressure / net driving pressure

## What's proved
These hold for any settings, and over any history of samples, cleanings, replacements, entered originals, adjustments and restarts from the latest save. A setting means its value at the time.

**Requests.** Only accepted samples count here, and a replacement counts as a cleaning. A sample is low if its normalized flow is below the trip fraction of the baseline, or is zero or less.
- At least `hysteresis_samples` samples lie between two requests, whatever happens between them. If the window is adjusted, it's the one in use at the second request.
- A request is raised exactly when the last `sustained_samples` samples since a cleaning were all low, and there was no request in the last window. There's one exception: if the trip fraction is lowered so that a flow in the run is no longer low, the next sample starts the run again.
- The samples behind a request are all low by the trip fraction in use when it's raised.
- A decline that lasts for the sustained count plus a window always leaves `needs_cleaning` set, even if the skid passes a trickle or nothing. That's if the count, the window and the trip fraction stay the same.
- Adjustments can't hide a decline. If its flows are all low by every trip fraction that's used, `needs_cleaning` is set within twice the greatest count plus the greatest window.
- `needs_cleaning` is true from a request until the next acknowledgement, and at no other time.

**Samples**
- A sample is rejected if its flow or a pressure is beyond its greatest, if its net driving pressure is zero or less or is below the least, or if its temperature is outside the table. A rejected sample changes nothing.
- Any other sample is accepted, with two possible exceptions. One is a net driving pressure that's too small to tell from rounding: a millionth or less of one of its pressures or of the reference pressure, or under 10⁻¹². The other is a flow or a pressure beyond ±10¹², in the sample or the settings.
- Pressures that cancel on the gauges, such as 0.4, 0.2 and 0.3, are rejected however they round. That's for pressures up to 10⁷ that are within 10⁻⁸ of what the gauges show, and a reference pressure of at least 0.1.
- The flow in an outcome is finite, and is the formula above, worked out in F64s. It equals the raw flow at the reference conditions, and less raw flow at the same conditions never makes it greater.
- An accepted sample is `:learning` while there's no baseline. After that, it's `:normal` exactly when it isn't low.
- The temperature lookup stays within the table, and gives the factor for the nearest tenth of a degree, or for either neighbor within 10⁻⁷ °C of halfway. Warmer rows have smaller factors.

**Baselines, reports and advice**
- There's a baseline as soon as `baseline_samples` accepted samples have had a normalized flow above zero and a measured flow of at least `least_baseline_flow`. It's finite, above zero, and between the least and the greatest of their normalized flows. No sample changes it after that, and an acknowledgement discards it.
- The baseline is overdue exactly while there's none, and at least `baseline_samples` plus `sustained_samples` samples have been accepted since there last was one, or since the monitor was new. So a monitor that keeps accepting samples soon has a baseline or says that it's overdue, however often it's acknowledged.
- The original is the first baseline that's completed, unless one has been entered. Only entering another or acknowledging a replacement changes it. An entry is refused exactly when it isn't finite and above zero, and then changes nothing.
- After the first baseline of a set of membranes, each one that's completed makes exactly one report. It has the next number, and the mark and run that are described above.
- A cleaning is poor exactly when its baseline is below the recovery fraction of its mark, by the fraction in use as that baseline is completed. So one that wins back the whole mark is never poor.
- A report is kept until eight newer ones are made or there's a replacement. Only its share can change, which is always its baseline over the original now held.
- Replacement is advised exactly when the last two reports since a replacement are both below the replacement fraction of the original now held. So it's never advised if the last cleaning won back the whole original.

**Adjustments**
- An adjustment is refused exactly when a new monitor would refuse one of its values. Otherwise all five are taken, and they stay until they're adjusted again.
- One that's refused, or that gives the values already in use, changes nothing.
- No adjustment changes the baseline, even one that's partly learned, the original, the mark, a report or `needs_cleaning`.

**Averages**
- An `Interval`'s mean is the sum of its readings over their count, field by field.
- A screened interval leaves out and counts exactly the readings that its monitor would reject. Its sample is the mean of the rest, so a reading beyond a greatest has no effect on it.
- That sample is never rejected for being beyond a greatest. If a field of the mean is finite but beyond one, as rounding can leave it, the sample has the greatest there.
- Nor is it ever below the least driving pressure. If the mean would be, the sample has the last kept reading's pressures instead.

**Saves, panics and the heap**
- A save that this release writes is always restored exactly as it was. It's refused if one byte is changed, if it's cut short, or if bytes are added at its end.
- No call of a `Monitor` or of either kind of interval panics, and `observe`, `add` and `finish` always end.
- `observe`, `add` and `finish` never allocate or free. Nor does an acknowledgement, entering an original, an adjustment, or reading the original, a report, the advice or the alarm settings, or asking whether the baseline is overdue.

## Where the proofs stop
- **A decline is only caught in accepted samples, once there's a baseline.** So there's no request while the water is above 45 °C. Nor is there one if a cleaning leaves the skid with no flow, or with less than `least_baseline_flow`, since it then learns no baseline. That baseline becomes overdue, but a monitor that rejects every sample gives no sign except its rejections.
- **The rules take readings within the greatests on trust.** A wrong one can hide a decline, or spoil a baseline and the original, and so lead to false requests and false advice.
- **The monitor can't tell when a sample was read, or whether anyone really cleaned.** Acknowledging once and starting a fresh interval are up to the controller. One that acknowledges as soon as each baseline is complete gets no request, and no overdue baseline either.
- **The rules carry across a restart only from the latest save, written by this release.** With any other save, they hold from the restore on, starting from whatever the monitor then holds. Reading an earlier release's save correctly is only tested.
- Counts, runs and report numbers stop at 2⁶³ − 1.
- The no-heap claims are checked for a native build of this package, and of the program in test/no_heap.sh. To check your own build, put `claim never allocates` and `claim never frees` on your function that calls it. They aren't checked for JavaScript.

## What's checked at run time
Restoring tests a save's size and CRC-32, which catch nearly all wider damage too, but not a forgery. It also refuses a value that's out of range, such as a baseline that isn't finite and above zero. A save from before the checksum has none, so damage that leaves its values in range isn't noticed, and can hide fouling or raise false requests.

## What's only tested
- That the table follows the membrane makers' curve. Each row is compared with a second formula, and four with published factors that were written from memory.
- That a baseline is the mean of its flows, which is compared with a plain version over random histories.
- That pressures which cancel are still rejected after they've been F32s, or been averaged by an `Interval`.
- That a temperature halfway between two tenths rounds up.
- Which reason is given for a rejected sample or a refused setting.
- That no save is larger than `greatest_save_size`. It's tried on generated monitors, and on one with eight reports and every count at its largest, which has exactly that size.
- That a save is refused if it's lost its start, or has a byte added before its end.
- That an earlier release's save is restored with its settings, baseline, low run, window and any reports, with no greatests, and with no samples counted toward being overdue. The same goes for what's assumed about its original, its low flows and its last request, as described under Saving.
