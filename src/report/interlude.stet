// Follows each node from one of its events to the next, for both the timeline and the table.
import /src/interval { Interval }
import /src/sim/events { Event }
import ./stretch { Stretch }

// The time between two of a node's events, and the parts of it in which the node was wrong.
pub data Interlude { whole: Stretch, missed: [Stretch?; 2] }

// The time of a node's last event, and what it claimed just after that.
data Sighting { time: Int = 0, span: Interval? = none }

pub type Follower { last_seen: List<Sighting> }

pub fn Follower.new(nodes: Size) -> Follower {
  Follower { last_seen: List.filled(nodes, Sighting {}) }
}

// Takes each of a run's events in turn, and returns the interlude that it ends.
pub fn Follower.follow(edit self, event: Event) -> Interlude {
  edit seen = @last_seen[event.node]
  whole = Stretch { start: seen.time, end: event.time }
  missed: [Stretch?; 2] = if seen.span is some(first) and event.before.span() is some(last) {
    whole.missed_parts(first, last)
  } else {
    [none, none]
  }

  seen = Sighting { time: event.time, span: event.after.span() }
  Interlude { whole, missed }
}
