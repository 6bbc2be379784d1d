// Tells the controller of a reverse-osmosis skid when its membranes need cleaning.
//
// Make a Monitor, pass one Sample to `observe` in each interval, and call `acknowledge_cleaning`
// when an operator has cleaned the membranes, or `acknowledge_replacement` when they're new.

pub module

must not panic

import bytes { Bytes }
import ./baseline { Baseline }
import ./count { Count, one_more }
import ./envelope
import ./normalizer { Normalizer }
import ./sample
import ./screened
import ./settings
import ./trip { Trip }
import ./wear { Flow, Wear }

part formats

pub type Sample = sample.Sample
pub type Interval = sample.Interval
pub type ScreenedInterval = screened.ScreenedInterval
pub type Average = screened.Average
pub type Settings = settings.Settings
pub type AlarmSettings = settings.AlarmSettings
pub type BadSetting = settings.BadSetting
pub type Rejection = normalizer.Rejection
pub type Report = wear.Report

pub const reports_kept = wear.reports_kept

// No save has more bytes than this. Store its length too, since one that's padded is refused.
pub const greatest_save_size = 667

// An original flow was entered that isn't finite and above zero.
pub type BadOriginal {}

pub BadOriginal is Shown {
  fn text(self) -> Text { "the original flow has to be finite and above 0" }
}

// What came of a sample. Each F64 is its normalized flow.
pub type Outcome =
  | rejected(Rejection)  // The monitor is just as it was before.
  | learning(F64)        // There was no baseline yet to compare it with.
  | normal(F64)
  | low(F64)  // It's below the trip fraction of the baseline, but raises no request.
  | cleaning_request(F64)

// Watches one skid. It holds only numbers, so it needs no heap.
pub type Monitor {
  // The rules in proved.stet read these.
  internal readonly normalizer: Normalizer,
  internal readonly baseline: Baseline,
  internal readonly least_baseline_flow: F64,
  internal readonly trip_fraction: F64,
  internal readonly trip: Trip,
  internal readonly wear: Wear,

  // How many samples have been accepted since there was last a baseline. Only completing one starts
  // this again, so that acknowledgements can't keep it low. The default is for saves from before
  // the greatests format.
  internal readonly waited: Count = 0,

  // True from a cleaning request until the next acknowledgement.
  pub readonly needs_cleaning: Bool,
} where 0.0 <= least_baseline_flow < F64.infinity(), 0.0 < trip_fraction <= 1.0
  // No baseline is complete without having been taken in.
  claim if @baseline.flow() is not none { @wear.mark is not none }
  claim if @baseline.flow() is not none { @waited == 0 }

// The membranes are taken to be clean, so the first samples become the baseline.
pub fn Monitor.new(chosen: Settings) -> Monitor fails BadSetting {
  claim never allocates
  claim never panics
  claim succeeds
    == (0.0 < chosen.reference_pressure < F64.infinity()
      and 0.0 <= chosen.reference_celsius <= 45.0
      and 0.0 <= chosen.osmotic_pressure < F64.infinity()
      and 0.0 <= chosen.least_driving_pressure < F64.infinity()
      and chosen.greatest_flow > 0.0
      and chosen.greatest_pressure > 0.0
      and chosen.baseline_samples >= 1
      and 0.0 <= chosen.least_baseline_flow < F64.infinity()
      and 0.0 < chosen.trip_fraction <= 1.0
      and chosen.sustained_samples >= 1
      and chosen.hysteresis_samples >= 0
      and 0.0 <= chosen.recovery_fraction <= 1.0
      and 0.0 <= chosen.replacement_fraction <= 1.0)

  // The rules in proved.stet start from any monitor, and this ties them to the chosen settings.
  claim if succeeds {
    result.normalizer.follows(chosen)
      and result.baseline.needed == chosen.baseline_samples
      and result.least_baseline_flow == chosen.least_baseline_flow
      and result.trip_fraction == chosen.trip_fraction
      and result.trip.sustained_samples == chosen.sustained_samples
      and result.trip.hysteresis_samples == chosen.hysteresis_samples
      and result.wear.recovery_fraction == chosen.recovery_fraction
      and result.wear.replacement_fraction == chosen.replacement_fraction
  }

  claim if succeeds {
    result.baseline.learned == 0
      and result.waited == 0
      and result.trip.low_run == 0
      and result.trip.highest_low == 0.0
      and result.trip.since_request == Int.max_value()
      and not result.needs_cleaning
      and result.original_flow() is none
  }

  flow_normalizer = Normalizer.new(chosen)
  if chosen.baseline_samples < 1 { fail :baseline_samples }
  if not (0.0 <= chosen.least_baseline_flow < F64.infinity()) { fail :least_baseline_flow }
  chosen.alarms().check()

  Monitor {
    normalizer: flow_normalizer,
    baseline: Baseline.new(chosen.baseline_samples),
    least_baseline_flow: chosen.least_baseline_flow,
    trip_fraction: chosen.trip_fraction,
    trip: Trip.new(chosen.sustained_samples, chosen.hysteresis_samples),
    wear: Wear.new(chosen.recovery_fraction, chosen.replacement_fraction),
    needs_cleaning: false,
  }
}

// Handles one interval's sample. A rejection is a result and not a failure, since it's expected
// while the skid is stopped.
pub fn Monitor.observe(edit self, reading: Sample) -> Outcome {
  claim never allocates
  claim never frees
  claim never panics
  claim terminates
  claim if result is :rejected(_) { identical(self, old self) }
  claim if (old self).baseline_flow() is not none {
    identical(@baseline_flow(), (old self).baseline_flow())
  }

  // Only a request sets `needs_cleaning`, and no sample clears it.
  claim @needs_cleaning == (old @needs_cleaning or result is :cleaning_request(_))

  // The flow in an outcome is this sample's, normalized.
  claim if result is :learning(flow) | :normal(flow) | :low(flow) | :cleaning_request(flow) {
    flow.is_finite() and @normalizer.normalizes(reading, flow)
  }

  // The outcome says how the flow compares with the baseline.
  spec known = (old self).baseline_flow()

  claim match result {
    :rejected(_) => true
    :learning(_) => known is none
    :normal(flow) => known is some(clean) and flow >= @trip_fraction * clean
    :low(flow) | :cleaning_request(flow) =>
      known is some(clean) and (flow < @trip_fraction * clean or flow <= 0.0)
  }

  // Membranes that pass no water are never called normal.
  claim if result is :normal(flow) { flow > 0.0 }

  flow = @normalizer.flow(reading) catch reason { return :rejected(reason) }
  clean_flow = @baseline_flow() else {
    @learn(flow, measured_flow: reading.permeate_flow)
    return :learning(flow)
  }

  @judge(flow, clean_flow)
}

// Takes in an accepted sample while there's no baseline. This and `judge` are inline because a call
// adds about a third to a sample's instructions.
inline fn Monitor.learn(edit self, flow: F64, measured_flow: F64) {
  proved require @baseline.flow() is none, flow.is_finite()

  @trip.count_not_low()

  // A shut valve can still pass a trickle, which would drag the baseline down and hide fouling.
  if measured_flow >= @least_baseline_flow { @baseline.learn(flow) }
  if @baseline.flow() is some(completed) {
    @wear.add_baseline(completed)
    @waited = 0
  } else {
    @waited = one_more(@waited)
  }
}

// Compares an accepted sample with the baseline, which is `clean_flow`.
inline fn Monitor.judge(edit self, flow: F64, clean_flow: F64) -> Outcome {
  proved require @baseline.flow() is not none, flow.is_finite()

  @wear.count_sample()
  match @trip.judge(flow, limit: @trip_fraction * clean_flow) {
    :normal => :normal(flow)
    :low => :low(flow)
    :request => {
      @needs_cleaning = true
      :cleaning_request(flow)
    }
  }
}

// Returns an empty interval that averages only the readings that this monitor would accept. It goes
// only by settings that can't be adjusted, so it can be kept for as long as the monitor is.
pub fn Monitor.screened_interval(self) -> ScreenedInterval {
  claim never allocates
  claim never panics

  ScreenedInterval.new(@normalizer)
}

// The five settings that `adjust` can change, as they're now in use.
pub fn Monitor.alarm_settings(self) -> AlarmSettings {
  claim never allocates
  claim never frees
  claim never panics

  AlarmSettings {
    trip_fraction: @trip_fraction,
    sustained_samples: @trip.sustained_samples,
    hysteresis_samples: @trip.hysteresis_samples,
    recovery_fraction: @wear.recovery_fraction,
    replacement_fraction: @wear.replacement_fraction,
  }
}

// Takes all five values, or none if one is refused. They apply from the next sample, and to the
// advice at once.
pub fn Monitor.adjust(edit self, chosen: AlarmSettings) fails BadSetting {
  claim never allocates
  claim never frees
  claim never panics
  claim succeeds
    == (0.0 < chosen.trip_fraction <= 1.0
      and chosen.sustained_samples >= 1
      and chosen.hysteresis_samples >= 0
      and 0.0 <= chosen.recovery_fraction <= 1.0
      and 0.0 <= chosen.replacement_fraction <= 1.0)

  claim if succeeds { identical(@alarm_settings(), chosen) }
  claim if fails or identical(chosen, (old self).alarm_settings()) { identical(self, old self) }

  // Nothing that's been learned or reported changes, and no request is raised or cleared.
  claim identical(@baseline, old @baseline) and @needs_cleaning == old @needs_cleaning
  claim identical(@original_flow(), (old self).original_flow())
  claim identical(@wear.mark, old @wear.mark)
  claim every age: Int {
    identical(@recent_report(age), (old self).recent_report(age))
  }

  chosen.check()
  @trip_fraction = chosen.trip_fraction
  @trip.adjust(chosen.sustained_samples, chosen.hysteresis_samples)
  @wear.adjust(chosen.recovery_fraction, chosen.replacement_fraction)
}

// Starts a fresh baseline, whether or not a cleaning was requested. Call it once for each cleaning,
// and start a fresh interval too, or the open one's fouled readings get into that baseline.
pub fn Monitor.acknowledge_cleaning(edit self) {
  claim never allocates
  claim never frees
  claim never panics
  claim @baseline_flow() is none and not @needs_cleaning

  @baseline = Baseline.new(@baseline.needed)
  @trip.forget_low_run()
  @needs_cleaning = false
}

// Starts again with new membranes. It does all that acknowledging a cleaning does, and forgets what
// was known of the old ones.
pub fn Monitor.acknowledge_replacement(edit self) {
  claim never allocates
  claim never frees
  claim never panics
  claim @baseline_flow() is none and not @needs_cleaning

  @acknowledge_cleaning()
  @wear = Wear.new(@wear.recovery_fraction, @wear.replacement_fraction)
}

// Returns the whole monitor, with its settings and a checksum. A controller that restores it after
// a restart doesn't learn a baseline from membranes that are already fouled.
pub fn Monitor.save(self) -> List<u8> {
  claim never panics
  tested claim result.size <= greatest_save_size

  envelope.wrap(bytes.encode(self))
}

// Returns the monitor that was saved, or none if the bytes are damaged. It reads every format that
// formats.stet lists.
pub fn Monitor.restore(saved: [u8]) -> Monitor? {
  claim never panics

  bytes.try_decode<Monitor>(try envelope.unwrap(saved))
}

// The normalized flow after the last cleaning, or none while that's being learned.
pub fn Monitor.baseline_flow(self) -> F64? {
  claim never panics
  claim if result is some(flow) { 0.0 < flow < F64.infinity() }

  @baseline.flow()
}

// True while there's no baseline, though enough samples have been accepted to learn one and then
// see a sustained decline. Tell an operator, since no request can be raised without one.
pub fn Monitor.is_baseline_overdue(self) -> Bool {
  claim never allocates
  claim never frees
  claim never panics
  claim if result { @baseline_flow() is none }

  // This needn't look at the baseline, since `waited` is 0 while there is one, as Monitor claims.
  // It subtracts because the sum of the two settings could overflow.
  @waited - @baseline.needed >= @trip.sustained_samples
}

// The normalized flow of the membranes when they were new. It's their first baseline, unless
// another has been entered, and is none until there's one or the other.
pub fn Monitor.original_flow(self) -> F64? {
  claim never allocates
  claim never frees
  claim never panics

  @wear.original
}

// Takes the original flow from commissioning records, in place of any that's held. It has to be
// normalized to this monitor's reference pressure and temperature.
pub fn Monitor.enter_original_flow(edit self, flow: F64) fails BadOriginal {
  claim never allocates
  claim never frees
  claim never panics
  claim succeeds == (0.0 < flow < F64.infinity())
  claim if fails { identical(self, old self) }
  claim identical(self, Monitor { ..old self, wear: @wear })

  @wear.enter_original(Flow.of(flow) else fail BadOriginal {})
}

// Returns the newest report for an age of 0, the one before it for 1, and so on, or none if there's
// no such report among the latest `reports_kept`.
pub fn Monitor.recent_report(self, age: Int) -> Report? {
  claim never allocates
  claim never frees
  claim never panics
  claim if result is some(report) {
    @original_flow() is some(original) and report.share == report.baseline / original
  }

  @wear.report(age)
}

// True while the latest two reports' baselines are both below the replacement fraction of the
// original flow. It has no bearing on cleaning requests.
pub fn Monitor.is_replacement_advised(self) -> Bool {
  claim never allocates
  claim never frees
  claim never panics

  // Membranes are never written off if their last cleaning won back all of their original flow.
  claim if result {
    (@recent_report(0), @original_flow()) is (some(latest), some(original))
      and latest.baseline < original
  }

  @wear.is_worn_out()
}
