// Decides what a round's votes say about the time. There's one entry for each configured server,
// which is none if that server was silent.
part proofs/vote

import ./interval { Interval }

pub spec fn backs(vote: Interval?, time: Int) -> Bool {
  vote is some(span) and span.earliest <= time <= span.latest
}

// Says whether more than half of all the servers voted for an interval that has this time.
pub spec fn has_majority(votes: [Interval?], time: Int) -> Bool {
  2 * votes.count(vote => backs(vote, time)) > votes.size
}

// Says whether this time has a majority, or would have one if the silent servers backed it. That's
// so of the true time whenever most of the servers are honest.
pub spec fn could_have_majority(votes: [Interval?], time: Int) -> Bool {
  2 * votes.count(vote => vote is none or backs(vote, time)) > votes.size
}

// Returns the span to trust, or none if no time has a majority.
//
// The span covers every rival overlap, and every time that the silent servers could have tipped
// into a majority, since the node can't tell which of those the honest servers are behind.
pub fn decide(votes: [Interval?]) -> Interval? {
  claim (result is not none) == any time: Int { has_majority(votes, time) }

  // A minority can't talk the node out of the true time, whatever it says and whoever is silent.
  claim if result is some(span) {
    every time: Int {
      if could_have_majority(votes, time) { span.has(time) }
    }
  }

  // The span is no wider than that needs.
  claim if result is some(span) {
    could_have_majority(votes, span.earliest) and could_have_majority(votes, span.latest)
  }

  if not is_agreed(votes) { return none }
  Interval { earliest: earliest_contender(votes), latest: latest_contender(votes) }
}

// An overlap begins where one of its intervals begins, so those are the only times to try.
fn is_agreed(votes: [Interval?]) -> Bool {
  claim result == any time: Int { has_majority(votes, time) }

  prove every time: Int {
    if has_majority(votes, time) {
      any vote in votes { vote is some(span) and has_majority(votes, span.earliest) }
    }
  } by {
    overlap_has_a_start(votes, time)
  }

  votes.any(vote => vote is some(span) and is_majority_time(votes, span.earliest))
}

fn earliest_contender(votes: [Interval?]) -> Int {
  proved require any time: Int { has_majority(votes, time) }
  claim could_have_majority(votes, result)
  claim every time: Int {
    if could_have_majority(votes, time) { result <= time }
  }

  prove every time: Int {
    if could_have_majority(votes, time) {
      any vote in votes {
        vote is some(span) and span.earliest <= time and could_have_majority(votes, span.earliest)
      }
    }
  } by {
    contender_has_a_vote(votes, time)  // The silent servers can't carry a time by themselves.
    overlap_has_a_start(votes, time)
  }

  starts = votes.filter_map(vote => vote?.earliest)
  starts.filter(time => is_contender(votes, time)).min() else panic("an overlap has a start")
}

fn latest_contender(votes: [Interval?]) -> Int {
  proved require any time: Int { has_majority(votes, time) }
  claim could_have_majority(votes, result)
  claim every time: Int {
    if could_have_majority(votes, time) { time <= result }
  }

  prove every time: Int {
    if could_have_majority(votes, time) {
      any vote in votes {
        vote is some(span) and time <= span.latest and could_have_majority(votes, span.latest)
      }
    }
  } by {
    contender_has_a_vote(votes, time)  // The silent servers can't carry a time by themselves.
    overlap_has_an_end(votes, time)
  }

  ends = votes.filter_map(vote => vote?.latest)
  ends.filter(time => is_contender(votes, time)).max() else panic("an overlap has an end")
}

fn is_majority_time(votes: [Interval?], time: Int) -> Bool {
  claim result == has_majority(votes, time)

  votes.count(vote => vote is some(span) and span.has(time)) > votes.size / 2
}

fn is_contender(votes: [Interval?], time: Int) -> Bool {
  claim result == could_have_majority(votes, time)

  votes.count(vote => vote is not some(span) or span.has(time)) > votes.size / 2
}
