// The times from `earliest` to `latest`, including both. Every time in this program is a whole
// number of microseconds.
pub data Interval { earliest: Int, latest: Int } where earliest <= latest

pub fn Interval.has(self, time: Int) -> Bool {
  // Every claim that an interval keeps the true time rests on this.
  claim result == not (time < @earliest or time > @latest)

  @earliest <= time <= @latest
}

pub fn Interval.width(self) -> Int { @latest - @earliest }
