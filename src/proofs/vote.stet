// Why `decide` only has to try the times at which a vote starts or ends.
part of vote

// Of the votes that back this time, returns the one that starts last.
spec fn last_to_start(votes: [Interval?], time: Int) -> Interval? {
  claim result is none or (votes.has(result) and backs(result, time))
  claim every vote in votes {
    if vote is some(span) and backs(vote, time) {
      result is some(last) and span.earliest <= last.earliest
    }
  }

  if votes.size == 0 { return none }
  others = last_to_start(votes[1..], time)
  if not backs(votes[0], time) { return others }
  if votes[0] is some(a) and others is some(b) and a.earliest < b.earliest {
    others
  } else {
    votes[0]
  }
}

// Of the votes that back this time, returns the one that ends first.
spec fn first_to_end(votes: [Interval?], time: Int) -> Interval? {
  claim result is none or (votes.has(result) and backs(result, time))
  claim every vote in votes {
    if vote is some(span) and backs(vote, time) {
      result is some(first) and first.latest <= span.latest
    }
  }

  if votes.size == 0 { return none }
  others = first_to_end(votes[1..], time)
  if not backs(votes[0], time) { return others }
  if votes[0] is some(a) and others is some(b) and a.latest > b.latest { others } else { votes[0] }
}

proof fn same_backers_suffice(votes: [Interval?], time: Int, other: Int) {
  require every vote in votes {
    if backs(vote, time) { backs(vote, other) }
  }

  claim if has_majority(votes, time) { has_majority(votes, other) }
  claim if could_have_majority(votes, time) { could_have_majority(votes, other) }
}

proof fn overlap_has_a_start(votes: [Interval?], time: Int) {
  require any vote in votes { backs(vote, time) }
  claim last_to_start(votes, time) is some(last)
    and (not has_majority(votes, time) or has_majority(votes, last.earliest))
    and (not could_have_majority(votes, time) or could_have_majority(votes, last.earliest))

  if last_to_start(votes, time) is some(last) { same_backers_suffice(votes, time, last.earliest) }
}

proof fn overlap_has_an_end(votes: [Interval?], time: Int) {
  require any vote in votes { backs(vote, time) }
  claim first_to_end(votes, time) is some(first)
    and (not could_have_majority(votes, time) or could_have_majority(votes, first.latest))

  // Every vote that backs this time is still open when the first of them ends.
  if first_to_end(votes, time) is some(first) { same_backers_suffice(votes, time, first.latest) }
}

// Once some time has a majority, the silent servers are too few to make one by themselves.
proof fn contender_has_a_vote(votes: [Interval?], time: Int) {
  require any agreed: Int { has_majority(votes, agreed) }
  require could_have_majority(votes, time)
  claim any vote in votes { backs(vote, time) }

  prove every agreed: Int {
    if has_majority(votes, agreed) {
      any vote in votes { backs(vote, time) }
    }
  } by {
    // Two majorities share a server, and one that backs the agreed time isn't silent.
    counts_overlap(votes, vote => backs(vote, agreed), vote => vote is none or backs(vote, time))
  }
}

// A count of servers by their numbers carries over to a count of their votes.
pub proof fn count_by_server(votes: [Interval?], time: Int, is_chosen: fn(Int) -> Bool) {
  require every server, vote in votes {
    if is_chosen(server) { vote is none or backs(vote, time) }
  }

  spec chosen = range_list(0, votes.size).count(is_chosen)
  claim chosen <= votes.count(vote => vote is none or backs(vote, time))
  claim chosen <= votes.count(vote => backs(vote, time))
    or any server, vote in votes { is_chosen(server) and vote is none }

  if votes.size > 0 { count_by_server(votes[..votes.size - 1], time, is_chosen) }
}
