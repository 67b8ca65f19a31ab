// The times from `earliest` to `latest`, including both. Every time in this program is a whole
// number of microseconds.
pub data Interval { earliest: Int, latest: Int } where earliest <= latest

pub fn Interval.has(self, time: Int) -> Bool {
  // Every claim that an interval keeps the true time rests on this.
  claim result == not (time < @earliest or time > @latest)

  @earliest <= time <= @latest
}

pub fn Interval.width(self) -> Int { @latest - @earliest }

// Returns the distance between the nearest ends, which is negative if `other` is the earlier one.
pub fn Interval.gap_to(self, other: Interval) -> Int {
  claim (result == 0) == (max(@earliest, other.earliest) <= min(@latest, other.latest))
  claim if result > 0 { @latest + result == other.earliest }
  claim if result < 0 { @earliest + result == other.latest }

  if other.earliest > @latest { return other.earliest - @latest }
  if other.latest < @earliest { return other.latest - @earliest }
  0
}

test "intervals that share even one instant have no gap" {
  own = Interval { earliest: 10, latest: 20 }
  for (earliest, latest, gap) in [(0, 9, -1), (0, 10, 0), (0, 30, 0), (20, 30, 0), (23, 30, 3)] {
    expect own.gap_to(Interval { earliest, latest }) == gap
  }
}
