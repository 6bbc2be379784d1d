# skidflow

This package tells the controller of a reverse-osmosis skid when its membranes need cleaning, whether a cleaning worked, and when they're worn out. Handling a sample uses no heap. On one x86-64 server it took 10 to 17 ns for a steady skid, and 25 to 35 ns when flows were low at random.

## Watching a skid
Add the package to your program with `stet add DIR plant/skidflow`, where DIR is this folder. Then give a `Monitor` one sample for each interval.

```stet
import plant/skidflow { Monitor, Sample, ScreenedInterval, Settings }

// Call this once for each cleaning or replacement, and then save.
fn acknowledge(edit monitor: Monitor, edit interval: ScreenedInterval, is_replacement: Bool) {
  if is_replacement { monitor.acknowledge_replacement() } else { monitor.acknowledge_cleaning() }
  interval = monitor.screened_interval()  // The open interval's readings are from before that.
}

fn main() {
  var monitor = Monitor.new(Settings {
    reference_pressure: 10.0,  // Normalize to this net driving pressure, at 25 °C.
    least_driving_pressure: 5.0,
    greatest_flow: 100.0,
    greatest_pressure: 20.0,
    baseline_samples: 1,
    least_baseline_flow: 10.0,
    trip_fraction: 0.9,
    sustained_samples: 2,
    hysteresis_samples: 48,
  })

  var interval = monitor.screened_interval()
  var saved = monitor.save()  // This stands in for storage that survives a restart.
  for permeate_flow in [40.0, 39.0, 35.0, 34.0] {
    reading = Sample {
      feed_pressure: 12.0,
      concentrate_pressure: 10.0,
      permeate_pressure: 1.0,
      permeate_flow,
      celsius: 25.0,
    }

    for _ in 0..59 { interval.add(reading) }
    interval.add(Sample { ..reading, celsius: 850.0 })  // This one is left out.
    average = interval.finish()
    if average.left_out > 0 { Log.line("readings left out: {average.left_out}") }
    sample = average.sample else continue

    outcome = monitor.observe(sample)
    saved = monitor.save()
    match outcome {
      :cleaning_request(flow) => Console.print("clean the membranes: flow is down to {flow}")
      :rejected(reason) => Log.line("sample rejected: {reason}")
      :learning(_) | :normal(_) | :low(_) => {}
    }

    if monitor.is_baseline_overdue() { Console.print("check the skid: it has no baseline") }
  }

  // After a restart, carry on from the save.
  monitor = Monitor.restore(saved) else {
    Console.print("check the skid: its save is damaged")
    return
  }

  // An operator has now cleaned the membranes.
  acknowledge(edit monitor, edit interval, is_replacement: false)
  saved = monitor.save()
}
```

This prints:

```text
clean the membranes: flow is down to 34
```

For a simulated skid over half a year, build the demo with `stet build demo/main.stet -o tmp/demo`, and run tmp/demo. skidflow.stet describes every call.

A **screened interval** averages the readings that its monitor would accept, and counts those that it left out. Its sample is none if it kept no reading. `Interval.new()` makes a plain one, which averages whatever it's given, so a stop or a faulty reading can spoil its sample.

The monitor **normalizes** each sample's flow, so that temperature and pressure don't hide the trend. Use one unit for all pressures, and any unit for flow.

    net driving pressure = (feed + concentrate) / 2 − permeate − osmotic_pressure
    normalized flow      = flow × table[celsius] / table[reference_celsius]
                                × reference_pressure / net driving pressure

The table runs from 0.0 to 45.0 °C, and follows the usual curve for polyamide membranes, which NOTES.md gives. **Check it against your membrane's data sheet.**

The mean of the first few normalized flows after a start or an acknowledgement is the **baseline**, which `baseline_flow()` returns. After that, a sample is **low** if its normalized flow is below the trip fraction of the baseline, or is zero or less. Enough low samples in a row raise a **cleaning request**, which is repeated after each hysteresis window for as long as the decline lasts. `needs_cleaning` stays true until you acknowledge a cleaning or a replacement.

## Reports and replacement
Each cleaning starts a fresh baseline, so requests alone never show lasting loss. The monitor therefore keeps the membranes' **original flow**, which is their first baseline unless you enter another, and makes a **report** on each later baseline. It keeps the latest eight, and the newest has age 0. A report has these fields:
- Its `number` counts from 1 for each set of membranes.
- Its `share` is its `baseline` over the original flow.
- Its `mark` is the flow that the cleaning should have won back, which is the baseline before it. The cleaning `is_poor` if its baseline is below the recovery fraction of that. After the first poor cleaning against a mark, that mark stays for one more try.
- Its `run` is how many samples were compared with the baseline before it, so runs that get shorter mean faster fouling.

Replacement is advised while the latest two reports are both below the replacement fraction of the original. Acknowledging a replacement does all that acknowledging a cleaning does, and forgets the original, the mark and the reports.

```stet
import plant/skidflow { Monitor, Sample, Settings }

fn main() {
  var monitor = Monitor.new(Settings {
    reference_pressure: 10.0,
    least_driving_pressure: 5.0,
    baseline_samples: 1,
    least_baseline_flow: 10.0,
    trip_fraction: 0.9,
    sustained_samples: 2,
    hysteresis_samples: 48,
    recovery_fraction: 0.95,
    replacement_fraction: 0.8,
  })

  monitor.enter_original_flow(40.0)  // This is optional, and comes from commissioning records.
  for permeate_flow in [39.0, 38.0, 31.0, 30.0] {
    monitor.acknowledge_cleaning()  // Here an operator cleans before each sample.
    outcome = monitor.observe(Sample {
      feed_pressure: 12.0,
      concentrate_pressure: 10.0,
      permeate_pressure: 1.0,
      permeate_flow,
      celsius: 25.0,
    })

    // A report is made by the sample that completes a baseline.
    is_completed = outcome is :learning(_) and monitor.baseline_flow() is not none
    if is_completed and monitor.recent_report(0) is some(report) {
      verdict = if report.is_poor { "fell short of {report.mark}" } else { "worked" }
      Console.print("cleaning {report.number} {verdict}, at {report.share} of the original flow")
    }
  }

  if monitor.is_replacement_advised() { Console.print("replace the membranes") }

  // Call this once an operator has replaced them. Then start a fresh interval, and save.
  monitor.acknowledge_replacement()
}
```

This prints:

```text
cleaning 1 worked, at 0.95 of the original flow
cleaning 2 fell short of 38, at 0.775 of the original flow
cleaning 3 fell short of 38, at 0.75 of the original flow
replace the membranes
```

**Used membranes pass for new until an original is entered,** if you start a new monitor on them. Enter it normalized to the monitor's reference pressure and temperature, in the samples' unit of flow. For new membranes, enter it after acknowledging the replacement.

**A report takes a complete baseline,** so membranes that no longer pass `least_baseline_flow` get no report and no new advice.

## Choosing the settings
`Monitor.new` fails with a `BadSetting` that names any setting that's out of range. settings.stet gives the ranges.

| Setting | Default | How to choose it |
|-|-|-|
| `reference_pressure` | required | Flow is normalized to this net driving pressure. |
| `reference_celsius` | 25 | Flow is normalized to this temperature. |
| `osmotic_pressure` | 0 | This is the mean osmotic pressure across the membranes. |
| `least_driving_pressure` | 0 | A sample with less is rejected. Set it above what the gauges show during a stop or a start, and well below the lowest that the skid produces at. Half of the usual one is a fair start. |
| `greatest_flow` | infinite | A sample whose measured flow is farther from zero is rejected. Set it above what clean membranes pass in the warmest water at the highest pressure, and below what the meter gives for a fault. The top of the meter's range is a fair start. |
| `greatest_pressure` | infinite | This does the same for each pressure. Set it above the highest feed pressure of a cold and fouled skid, and below what the gauges give for a fault. The shutdown pressure plus a margin is a fair start. |
| `baseline_samples` | required | This many samples make a baseline. |
| `least_baseline_flow` | 0 | A sample with less measured flow is left out of a baseline, and is compared as usual once there is one. Set it above a shut valve's trickle, and well below what clean membranes pass in the coldest water at the lowest pressure. |
| `trip_fraction` | required | A flow below this fraction of the baseline is low. |
| `sustained_samples` | required | This many low samples in a row raise a request. |
| `hysteresis_samples` | required | This is the window: at least this many accepted samples lie between two requests. |
| `recovery_fraction` | 0 | Set it above the trip fraction, or a cleaning that did nothing can pass. Keep it below 1 by more than baselines scatter, plus what a good cleaning leaves behind. With a trip fraction of 0.9, 0.95 is a fair start. |
| `replacement_fraction` | 0 | This catches a slow slide in which no one cleaning is poor. Take it from the maker's guidance, or from the least flow that the plant can do with. 0.8 is a fair start. |

**Set both leasts, both greatests, and the recovery and replacement fractions.** Without the leasts, a stop, a start or a shut valve can fool the monitor. Without the greatests, one wild reading can condemn good membranes or hide fouled ones. Without the fractions, no cleaning is poor and replacement is never advised.

**A least that's too high, or a greatest that's too low, leaves the monitor blind.** It then rejects true readings or never learns a baseline, and raises no request. But a wrong reading within the greatests is believed, so set those no higher than they need to be.

The last five settings can be adjusted on a running monitor. The others need a new monitor and a new screened interval. **A new monitor has none of the old one's reports or advice,** even once the original is entered.

```stet
import plant/skidflow { AlarmSettings, Monitor, Sample, Settings }

fn store(_saved: [u8]) {}  // This stands in for storage that survives a restart.

fn main() {
  var monitor = Monitor.new(Settings {
    reference_pressure: 10.0,
    least_driving_pressure: 5.0,
    baseline_samples: 1,
    least_baseline_flow: 10.0,
    trip_fraction: 0.9,
    sustained_samples: 2,
    hysteresis_samples: 48,
  })

  reading = Sample {
    feed_pressure: 12.0,
    concentrate_pressure: 10.0,
    permeate_pressure: 1.0,
    permeate_flow: 40.0,
    celsius: 25.0,
  }

  _ = monitor.observe(reading)
  for trip_fraction in [85.0, 0.85] {  // An operator gives a percentage, and then corrects it.
    monitor.adjust(AlarmSettings { ..monitor.alarm_settings(), trip_fraction }) catch refused {
      Console.print("{refused}")
      continue
    }

    store(monitor.save())
  }

  if monitor.observe(Sample { ..reading, permeate_flow: 35.0 }) is :normal(flow) {
    Console.print("a flow of {flow} is now normal")
  }
}
```

This prints:

```text
trip_fraction has to be above 0 and at most 1
a flow of 35 is now normal
```

New values apply from the next sample, and to the advice at once. A new window is measured from the last request, and a new sustained count is compared with the whole run of low samples so far. Giving the values already in use changes nothing, so a panel may send them before every sample.

## What a controller has to do
**Tell an operator if the baseline is overdue.** No request is raised without a baseline, and membranes that a cleaning has ruined give the same `:learning` as good ones. So ask `is_baseline_overdue()` after each sample. Being overdue changes nothing else.

**Tell an operator if readings keep being left out or rejected while the skid runs.** That's the only sign of a failed sensor, of water above 45 °C, or of a least driving pressure or a greatest that's set wrongly.

**Use a screened interval, but know its limits.** A plain one can average a wild reading into a sample that's within the greatests. A screened interval's sample counts in full, even if only one reading was kept, and only `left_out` shows that. Nor does low flow alone leave a reading out, so don't add readings while you know that the permeate valve is shut. They could spoil a baseline or count as low.

**Start a fresh interval at each acknowledgement,** and drop any sample that's finished but not yet observed. Otherwise fouled readings get into the fresh baseline. A perfect cleaning can then be called poor, and a later decline normal.

**Acknowledge once for each cleaning or replacement,** and not for as long as a panel's button is held. The monitor can't tell whether anyone really cleaned, and only an earlier save undoes a mistake.
- A mistaken cleaning clears any request and makes the fouled flow the baseline. It makes a report too, and two of those can bring false advice to replace.
- A mistaken replacement does the same to the request and the baseline. It also erases the reports and any advice, and used membranes pass for new until the original is entered again.
- A stuck acknowledgement leaves the monitor blind. That shows as an overdue baseline, but it isn't noticed while baselines still complete, as they can with `baseline_samples` at 1.

**Save after each acknowledgement, adjustment or entry of an original, and after each sample before you act on its outcome.** An earlier save has forgotten what came after it, and so could repeat a request within the window. Saving uses the heap. Restore the save after a restart, or a new monitor will take fouled membranes for clean ones. If `restore` returns none, tell an operator.

**Set aside `greatest_save_size` bytes for a save, which is 667.** A save grows as reports are made, and a later release may raise the constant. Store the save's length too, since one with padding is refused.

## What's proved
These hold for any settings, and over any history of samples, acknowledgements, entered originals, adjustments and restarts from the latest save. A setting means its value at the time. The claims are beside the code and in the files that proved.stet lists, and `stet prove` checks them.

**Requests.** Only accepted samples count here.
- At least `hysteresis_samples` samples lie between two requests, by the window in use at the second.
- A request is raised exactly when the last `sustained_samples` samples since an acknowledgement were all low, and there was no request in the last window. But if the trip fraction is lowered so that a flow in the run is no longer low, the run starts again.
- A decline that lasts for the sustained count plus a window leaves `needs_cleaning` set. If the settings keep changing, that takes at most twice the greatest count plus the greatest window, so long as its flows are all low by every trip fraction that's used.
- `needs_cleaning` is true from a request until the next acknowledgement, and at no other time.

**Samples**
- A sample is rejected if its flow or a pressure is beyond its greatest, if its net driving pressure is zero or less or is below the least, or if its temperature is outside the table. It then changes nothing.
- Any other sample is accepted, unless its net driving pressure is too small to tell from rounding or is under 10⁻¹², or a flow or a pressure in it or the settings is beyond ±10¹². It's `:learning` while there's no baseline, and after that it's `:normal` exactly when it isn't low.
- Pressures that cancel on the gauges, such as 0.4, 0.2 and 0.3, are rejected however they round. That's for pressures up to 10⁷ that are within 10⁻⁸ of what the gauges show, and a reference pressure of at least 0.1.
- An outcome's flow is finite, and follows the formula above. The temperature lookup stays within the table, and uses the nearest tenth of a degree, or either neighbor within 10⁻⁷ °C of halfway.
- An interval's sample is the mean of its readings, field by field. A screened one leaves out exactly those that its monitor would reject, and rounding never takes its sample beyond a greatest or below the least driving pressure.

**Baselines, reports and advice**
- There's a baseline as soon as `baseline_samples` accepted samples have had a normalized flow above zero and a measured flow of at least `least_baseline_flow`. It lies between the least and the greatest of their normalized flows, and stays until an acknowledgement.
- The baseline is overdue exactly while there's none, and `baseline_samples` plus `sustained_samples` samples have been accepted since there last was one, or since the monitor was new. Acknowledging again doesn't restart that count.
- The original, the reports and the advice are exactly as described above. An entered original is refused exactly when it isn't finite and above zero, and then changes nothing.
- A cleaning is judged by the recovery fraction in use as its baseline is completed. After that, only its report's share can change.

**Adjustments, saves, panics and the heap**
- An adjustment is refused exactly when a new monitor would refuse one of its values, and then changes nothing. Otherwise all five values stay until they're adjusted again. No adjustment changes the baseline, the original, the mark, a report or `needs_cleaning`.
- A save that this release writes is restored exactly as it was. It's refused if one byte is changed, if it's cut short, or if bytes are added at its end.
- No call of a `Monitor` or an interval panics, and `observe`, `add` and `finish` always end.
- Those three never allocate or free. Nor does an acknowledgement, entering an original, an adjustment, or reading the original, a report, the advice, the alarm settings or whether the baseline is overdue.

## Where the proofs stop
- A decline is only caught in accepted samples, once there's a baseline. A cleaning that leaves no flow, or less than `least_baseline_flow`, brings an overdue baseline and no request.
- The rules take readings within the greatests on trust. A wrong one can hide a decline, or spoil a baseline and the original, and so lead to false requests and false advice. They take each acknowledgement on trust too.
- The rules carry across a restart only from the latest save, written by this release. With any other save, they hold from the restore on.
- Restoring checks a save's size and CRC-32 at run time. Those catch nearly all wider damage too, but not a forgery. It also refuses a value that's out of range.
- Counts, runs and report numbers stop at 2⁶³ − 1.
- The no-heap claims are checked for native builds of this package and of the program in test/no_heap.sh, and not for JavaScript. To check your own build, put `claim never allocates` and `claim never frees` on your function that calls the package.

## What's only tested
- The table follows the membrane makers' curve. Each row is compared with a second formula, and four with published factors that were written from memory.
- A baseline is the mean of its flows. It's compared with a plain version over random histories.
- Pressures that cancel are still rejected after they've been F32s, or been averaged by an `Interval`.
- A temperature halfway between two tenths rounds up.
- A rejected sample or a refused setting is given the right reason.
- No save is larger than `greatest_save_size`. That's tried on generated monitors, and on one with eight reports and every count at its largest, which has exactly that size.
- A save is refused if it's lost its start, or has a byte added before its end.
- Earlier releases' saves are restored as the next section and NOTES.md say.

## Saves from earlier releases
Skip this unless your controller has run an earlier release. `restore` reads every format that formats.stet lists, but an earlier release can't read a new save. `bytes.encode` and `bytes.try_decode` no longer take a `Monitor`, so keep a save's bytes in any record of your own.
- A setting that a save's release didn't have gets its default. You can adjust the two fractions. To set a least or a greatest, start a new monitor at the next cleaning, and enter the original in it.
- With a save from before reports, used membranes pass for new until an original is entered.
- With a save from before adjustments, lowering the trip fraction or raising the count or the window can put off one request.
- A save from before the checksum has none, so damage that leaves its values in range isn't noticed, and can hide fouling or raise false requests.
