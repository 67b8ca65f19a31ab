// The times from `earliest` to `latest`, including both. Every time in this program is a whole
// number of microseconds.
pub data Interval { earliest: Int, latest: Int } where earliest <= latest

pub fn Interval.has(self, time: Int) -> Bool { @earliest <= time <= @latest }

pub fn Interval.width(self) -> Int { @latest - @earliest }
