// Helpers for tests that build or read events.
import ./plans { second }

pub fn synced(earliest: Int, latest: Int) -> Status { :up(:synced(Interval { earliest, latest })) }

pub fn holdover(earliest: Int, latest: Int) -> Status {
  :up(:holdover(Interval { earliest, latest }))
}

// This doesn't call `Status.is_wrong_at`, so that one slip can't change both.
pub fn misses(status: Status, time: Int) -> Bool {
  status.span() is some(span) and (time < span.earliest or span.latest < time)
}

pub fn is_ever_wrong(seen: [Event]) -> Bool {
  seen.any(event => misses(event.before, event.time) or misses(event.after, event.time))
}

pub fn count_replies(seen: [Event], fate: ReplyFate) -> Int {
  seen.count(event => event.what is :received(_, given) and given == fate)
}

// Returns the seconds at which this happened to the first node.
pub fn times_of(seen: [Event], matches: fn(Happening) -> Bool) -> List<Int> {
  seen.filter(event => event.node == 0 and matches(event.what)).map(event => event.time / second)
}
