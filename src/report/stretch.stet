// Finds when a node was wrong between two of its events.
import /src/interval { Interval }

// The times from `start` up to `end`, which is left out.
pub data Stretch { start: Int, end: Int }

pub fn Stretch.length(self) -> Int { @end - @start }

// Takes the node's interval at the start and at the end. Returns the part in which it was ahead of
// the true time, and the part in which it was behind. It may be both in turn, but never at once.
pub inline fn Stretch.missed_parts(self, first: Interval, last: Interval) -> [Stretch?; 2] {
  [
    @missed_part(first.earliest - @start, last.earliest - @end),
    @missed_part(@start - first.latest, @end - last.latest),
  ]
}

// Returns the part in which one end of an interval missed the true time, given by how much it
// missed at the start and at the end. It moves steadily between events, apart from rounding. The
// part is empty only if the whole stretch is.
fn Stretch.missed_part(self, first_miss: Int, last_miss: Int) -> Stretch? {
  if first_miss <= 0 and last_miss <= 0 { return none }
  if first_miss > 0 and last_miss > 0 { return self }

  // This is when it missed by just one microsecond.
  edge = @start + Int(i128(@end - @start) * (first_miss - 1) / (first_miss - last_miss))
  if first_miss > 0 {
    Stretch { ..self, end: edge + 1 }
  } else {
    Stretch { ..self, start: min(edge, @end - 1) }
  }
}
