// A node's simulated clock, which starts from zero at boot and runs at a steady, wrong rate.
import /src/drift { Ticks, million }

// Parts per million. A positive error is a fast clock.
pub type RateError = Int where -500_000 <= it <= 500_000

pub data Oscillator { booted_at: Int, error: RateError }

pub spec fn Oscillator.ticks_at(self, true_time: Int) -> Int {
  (true_time - @booted_at) * (million + @error) / million
}

pub fn Oscillator.read(self, true_time: Int) -> Ticks {
  require @booted_at <= true_time
  claim result == @ticks_at(true_time)

  Int(i128(true_time - @booted_at) * (million + @error) / million)
}

// Returns the first true time at which the clock reads `ticks` or more.
pub fn Oscillator.reaches(self, ticks: Ticks) -> Int {
  claim result >= @booted_at
  claim every true_time: Int {
    if true_time >= @booted_at { (@ticks_at(true_time) >= ticks) == (true_time >= result) }
  }

  rate = i128(million + @error)
  @booted_at + Int((i128(ticks) * million + rate - 1) / rate)
}

pub spec fn Oscillator.is_within(self, limit: Int) -> Bool { -limit <= @error <= limit }

// This clock is one that the node's drift allowance covers.
pub proof fn stays_in_limit(clock: Oscillator, limit: drift.Limit, now: Int, later: Int) {
  require clock.is_within(limit), clock.booted_at <= now <= later
  claim clock.ticks_at(now) <= clock.ticks_at(later)
  claim drift.keeps_to(limit, clock.ticks_at(later) - clock.ticks_at(now), later - now)
}

test "a fast clock gains, and a slow one loses" {
  expect Oscillator { booted_at: 5, error: 100 }.read(1_000_005) == 1_000_100
  expect Oscillator { booted_at: 5, error: -100 }.read(1_000_005) == 999_900
}

test "an alarm is neither early nor late" (error: RateError, ticks: u32) {
  clock = Oscillator { booted_at: 7, error }
  due = clock.reaches(ticks)
  expect clock.read(due) >= ticks
  expect due == 7 or clock.read(due - 1) < ticks
}
