// Helpers for tests that build or read a node's status. They judge a miss for themselves, and don't
// call `Status.is_wrong_at`, so that one slip can't change both.

pub fn synced(earliest: Int, latest: Int) -> Status { :up(:synced(Interval { earliest, latest })) }

pub fn holdover(earliest: Int, latest: Int) -> Status {
  :up(:holdover(Interval { earliest, latest }))
}

pub fn misses(status: Status, time: Int) -> Bool {
  status.span() is some(span) and (time < span.earliest or span.latest < time)
}

pub fn is_ever_wrong(seen: [Event]) -> Bool {
  seen.any(event => misses(event.before, event.time) or misses(event.after, event.time))
}
