// A count that stops at its largest rather than overflow, so that no run of samples can panic.

pub type Count = Int where it >= 0

pub fn one_more(count: Count) -> Count {
  if count < Int.max_value() { count + 1 } else { count }
}
