// Tells the controller of a reverse-osmosis skid when its membranes need cleaning.

pub module

must only panic explicitly

import ./sample

pub type Sample = sample.Sample
pub type Interval = sample.Interval
