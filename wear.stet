// Remembers what one set of membranes has passed, and judges each of their cleanings.

import bytes { Bytes }
import ./count { Count, one_more }

pub const reports_kept = 8

// A normalized flow that others can be measured against.
pub type Flow = F64 where 0.0 < it < F64.infinity()
pub type Fraction = F64 where 0.0 <= it <= 1.0

// How well a cleaning worked. Its flows are normalized.
pub data Report {
  number: Int,    // The first report on a set of membranes is 1.
  baseline: F64,  // The flow that was learned after the cleaning.
  share: F64,     // The baseline over the original flow that's now held.
  mark: F64,      // The flow that the cleaning should have won back.
  is_poor: Bool,  // The baseline is below the recovery fraction of the mark.
  run: Int,       // How many accepted samples were compared with the baseline before this one.
}

// What's kept of a report. Its share isn't, since the original may be corrected later.
pub data Cleaning { number: Count, baseline: Flow, mark: Flow, is_poor: Bool, run: Count }

pub type Wear {
  pub readonly recovery_fraction: Fraction,
  pub readonly replacement_fraction: Fraction,

  // What the membranes passed when they were new.
  pub readonly original: Flow? = none,

  // What the next cleaning should win back. It's none until the first baseline is complete.
  pub readonly mark: Flow? = none,

  // A cleaning has already been poor against this mark.
  pub readonly is_second_try: Bool = false,

  // How many samples have been compared with the latest complete baseline.
  pub readonly run: Count = 0,

  // The newest is first.
  pub readonly cleanings: [Cleaning?; reports_kept] = [none; reports_kept],
}
  // The first baseline comes before any report, and leaves an original for their shares.
  claim if @mark is none {
    not @is_second_try and @run == 0 and every cleaning in @cleanings { cleaning is none }
  } else {
    @original is not none
  }

pub Wear is Bytes

pub fn Wear.new(recovery_fraction: Fraction, replacement_fraction: Fraction) -> Wear {
  Wear { recovery_fraction, replacement_fraction }
}

pub fn Wear.adjust(edit self, recovery_fraction: Fraction, replacement_fraction: Fraction) {
  @recovery_fraction = recovery_fraction
  @replacement_fraction = replacement_fraction
}

pub fn Wear.enter_original(edit self, flow: Flow) { @original = flow }

// Counts a sample that was compared with the baseline.
pub fn Wear.count_sample(edit self) {
  proved require @mark is not none

  @run = one_more(@run)
}

// Takes in a baseline that's just been completed, and reports on it unless it's the first.
pub fn Wear.add_baseline(edit self, baseline: Flow) {
  // A cleaning that wins back its whole mark is never called poor, and one poor cleaning by itself
  // never lowers the standard.
  claim if old @mark is some(mark) and @cleanings[0] is some(newest) and newest.is_poor {
    baseline < mark and (old @is_second_try or @mark == mark)
  }

  run = replace(edit @run, 0)
  mark = @mark else {
    if @original is none { @original = baseline }
    @mark = baseline
    return
  }

  number = one_more(@cleanings[0]?.number else 0)
  is_poor = baseline < @recovery_fraction * mark
  @cleanings = with_newest(@cleanings, Cleaning { number, baseline, mark, is_poor, run })

  // Cleaning again is held to the same standard, but only once, since the loss may be lasting.
  @is_second_try = is_poor and not @is_second_try
  if not @is_second_try { @mark = baseline }
}

// The newest report's age is 0.
pub fn Wear.report(self, age: Int) -> Report? {
  Cleaning { number, baseline, mark, is_poor, run } = try (try @cleanings.get(age))
  Report { number, baseline, share: baseline / (try @original), mark, is_poor, run }
}

// One cleaning may just have been done badly, so it takes two in a row.
pub fn Wear.is_worn_out(self) -> Bool {
  (some(original), some(latest), some(previous)) =
    (@original, @cleanings[0], @cleanings[1]) else return false
  limit = @replacement_fraction * original
  latest.baseline < limit and previous.baseline < limit
}

// The oldest is dropped.
fn with_newest(earlier: [Cleaning?; reports_kept], newest: Cleaning) -> [Cleaning?; reports_kept] {
  var cleanings = [some(newest); reports_kept]
  for age in 1..reports_kept { cleanings[age] = earlier[age - 1] }
  cleanings
}
