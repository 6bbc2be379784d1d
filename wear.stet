// Remembers what one set of membranes has passed, across all of their cleanings.

import bytes { Bytes }

// A normalized flow that others can be measured against.
pub type Flow = F64 where 0.0 < it < F64.infinity()

pub type Wear {
  // What the membranes passed when they were new.
  pub readonly original: Flow? = none,
}

pub Wear is Bytes

pub fn Wear.new() -> Wear { Wear {} }

pub fn Wear.enter_original(edit self, flow: Flow) { @original = flow }

// Takes in a baseline that's just been completed.
pub fn Wear.add_baseline(edit self, baseline: Flow) {
  if @original is none { @original = baseline }
}
