// Turns a server's reading into an interval, and carries an interval forward on a drifting clock.
import ./drift { Ticks }
import ./interval { Interval }

pub type Margin = Int where it >= 0

// What a server says: that the true time is within `margin` of `time`.
pub data Reading { time: Int, margin: Margin }

// The true time was in `span` when the node's clock read `as_of`.
pub data Estimate { span: Interval, as_of: Ticks }

pub spec fn Reading.is_true_at(self, true_time: Int) -> Bool {
  @time - @margin <= true_time <= @time + @margin
}

// Says whether it could be `true_now` when a clock that's within the limit reads `now`.
pub spec fn Estimate.allows(self, true_now: Int, now: Int, limit: Int) -> Bool {
  any true_then: Int {
    @span.has(true_then) and drift.keeps_to(limit, now - @as_of, true_now - true_then)
  }
}

// The server took its reading at some point in the round trip. Either leg may have had all of the
// delay, so the reading may be brand new, or as old as the whole trip.
pub fn of_reading(reading: Reading, sent: Ticks, received: Ticks, limit: drift.Limit) -> Estimate {
  require sent <= received
  claim result.as_of == received

  // An honest reading gives an interval that has the true time of its arrival.
  claim every true_sent: Int, true_read: Int, true_received: Int {
    if true_sent <= true_read <= true_received
        and reading.is_true_at(true_read)
        and drift.keeps_to(limit, received - sent, true_received - true_sent) {
      result.span.has(true_received)
    }
  }

  // It's widened for the round trip, and for nothing else.
  claim result.span.latest - result.span.earliest
    <= 2 * reading.margin + (received - sent) + drift.allowance(limit, received - sent)

  round_trip = received - sent
  longest_trip = round_trip + drift.allowance(limit, round_trip)
  span = Interval {
    earliest: reading.time - reading.margin,
    latest: reading.time + reading.margin + longest_trip,
  }

  Estimate { span, as_of: received }
}

// Returns the interval for when the node's clock reads `now`.
pub fn Estimate.at(self, now: Ticks, limit: drift.Limit) -> Interval {
  require @as_of <= now

  // An interval that had the true time still has it.
  claim every true_then: Int, true_now: Int {
    if @span.has(true_then) and drift.keeps_to(limit, now - @as_of, true_now - true_then) {
      result.has(true_now)
    }
  }

  // It's widened for drift, and for nothing else.
  claim result.latest - result.earliest
    <= @span.latest - @span.earliest + 2 * drift.allowance(limit, now - @as_of)

  // Both ends use the same allowance. Rounding each by itself could make the width dip.
  ticks = now - @as_of
  allowance = drift.allowance(limit, ticks)
  Interval {
    earliest: @span.earliest + ticks - allowance,
    latest: @span.latest + ticks + allowance,
  }
}

pub proof fn coasting_never_narrows(
  estimate: Estimate,
  limit: drift.Limit,
  now: Ticks,
  later: Ticks,
) {
  require estimate.as_of <= now <= later
  claim estimate.at(now, limit).width() <= estimate.at(later, limit).width()
}
