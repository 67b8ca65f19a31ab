// How far a node's own clock can be trusted to measure a stretch of time.

pub const million = 1_000_000

// A reading of a node's clock, which counts its own idea of microseconds from when it booted.
pub type Ticks = Int where it >= 0

// How much too fast or slow a clock may run, in parts per million. The arithmetic needs a clock
// that can't stop, and no real one comes near this bound.
pub type Limit = Int where 0 <= it <= 500_000

// Says whether a clock that counted `ticks` during `elapsed` true microseconds kept to the limit.
// It may be out by one more tick, since a reading leaves out the fraction.
pub spec fn keeps_to(limit: Int, ticks: Int, elapsed: Int) -> Bool {
  elapsed * (million - limit) <= (ticks + 1) * million
    and (ticks - 1) * million <= elapsed * (million + limit)
    and elapsed >= 0
}

// Returns the most by which the true time that passed can differ from `ticks`.
pub fn allowance(limit: Limit, ticks: Ticks) -> Int {
  claim result > 0
  claim every elapsed: Int {
    if keeps_to(limit, ticks, elapsed) { ticks - result <= elapsed <= ticks + result }
  }

  // It's no more than the slowest clock needs, to the microsecond above.
  claim (ticks + result - 1) * (million - limit) < (ticks + 1) * million

  // The slowest clock is the worst case. This rounds up.
  slowest = i128(million - limit)
  Int((i128(ticks) * limit + million + slowest - 1) / slowest)
}

pub proof fn allowance_never_shrinks(limit: Limit, ticks: Ticks, more_ticks: Ticks) {
  require ticks <= more_ticks
  claim allowance(limit, ticks) <= allowance(limit, more_ticks)
}

test allowance {
  0, 0               => 1
  0, 1_000_000       => 1
  200, 0             => 2
  200, 1_000_000     => 202
  200, 3_600_000_000 => 720_146
  500_000, 1_000_000 => 1_000_002
}
