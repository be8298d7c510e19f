// Says how far along a number is between two others, for any finite floats.

// A straight line that's 0 at one finite number and 1 at another.
pub data Ramp { from: F64, to: F64 }

pub fn Ramp.at(self, number: F64) -> F64 { @rise(@from, number) }

// Returns how much the line rises between two numbers that are within its ends.
pub fn Ramp.rise(self, start: F64, end: F64) -> F64 {
  if (@to - @from).is_finite() { return (end - start) / (@to - @from) }

  // Halving would round the smallest numbers, so it's kept for a ramp that's too long for a float.
  (end / 2.0 - start / 2.0) / (@to / 2.0 - @from / 2.0)
}
