// One poll of all the servers, and the votes that have come back.
import ./disk { RoundId }
import ./drift { Ticks }
import ./estimate { Estimate, Reading }
import ./interval { Interval }
import ./vote

// Which of a round's requests to a server this is.
pub type Attempt = first | second

// A server's answer, which echoes the id and the attempt in the request. `server` counts from 0.
pub data Reply { round: RoundId, attempt: Attempt, server: Int, reading: Reading }

// What became of a reply. Only one that's `counted` has any effect.
pub type ReplyFate = counted | repeated | stale | unknown_server

pub type Round {
  pub readonly id: RoundId,
  pub readonly sent: Ticks,
  pub readonly resent: Ticks? = none,  // When the servers with no vote were asked again.
  pub readonly deadline: Ticks,
  pub readonly votes: List<Estimate?>,  // One for each configured server.
}
  // A round has one second asking at most.
  claim every method { old @resent is none or @resent == old @resent }
  // A vote that's been cast is never replaced, and no server is added or dropped.
  claim every method {
    @votes.size == (old @votes).size
      and every server, cast in old @votes { cast is none or @votes[server] == cast }
  }

pub fn Round.new(id: RoundId, servers: Size, sent: Ticks, deadline: Ticks) -> Round {
  claim result.id == id and result.sent == sent and result.deadline == deadline
  claim result.resent is none
  claim result.votes.size == servers and every cast in result.votes { cast is none }

  Round { id, sent, deadline, votes: List.filled(servers, none) }
}

pub fn Round.ask_again(edit self, now: Ticks) {
  proved require @resent is none

  @resent = now
}

// Returns none if no such request has gone out.
pub fn Round.sent_at(self, attempt: Attempt) -> Ticks? {
  // The claims on round trips call this, as the code does, so they wouldn't notice a slip in it.
  claim result == if attempt is :first { some(@sent) } else { @resent }

  match attempt {
    :first => @sent
    :second => @resent
  }
}

// A reply to the first request may come after the second was sent, with a reading from before it.
// So each round trip runs from the request that the reply answers, and not from the latest one.
pub fn Round.receive(edit self, reply: Reply, now: Ticks, limit: drift.Limit) -> ReplyFate {
  require @sent_at(reply.attempt) is not some(sent) or sent <= now
  claim (result is :counted)
    == (reply.round == @id
      and @sent_at(reply.attempt) is not none
      and now < @deadline
      and 0 <= reply.server < @votes.size
      and (old @votes)[reply.server] is none)
  claim if result is :counted {
    @sent_at(reply.attempt) is some(sent)
      and @votes == (old @votes).with_item_at(
        reply.server,
        estimate.of_reading(reply.reading, sent, now, limit),
      )
  } else {
    self == old self
  }

  if not (0 <= reply.server < @votes.size) { return :unknown_server }
  if reply.round != @id or now >= @deadline { return :stale }
  sent = @sent_at(reply.attempt) else return :stale
  if @votes[reply.server] is not none { return :repeated }
  @votes[reply.server] = estimate.of_reading(reply.reading, sent, now, limit)
  :counted
}

pub spec fn Round.has_voted(self, server: Int) -> Bool {
  0 <= server < @votes.size and @votes[server] is not none
}

// Says whether the server cast a vote that rules out its being `true_now` when the clock reads
// `now`.
pub spec fn Round.is_wrong(self, server: Int, true_now: Int, now: Int, limit: Int) -> Bool {
  @has_voted(server) and @votes[server] is some(known) and not known.allows(true_now, now, limit)
}

pub spec fn Round.most_are_right_or_silent(self, true_now: Int, now: Int, limit: Int) -> Bool {
  servers = range_list(0, @votes.size)
  2 * servers.count(server => not @is_wrong(server, true_now, now, limit)) > @votes.size
}

pub spec fn Round.most_are_right(self, true_now: Int, now: Int, limit: Int) -> Bool {
  right = range_list(0, @votes.size).count(server => {
    @has_voted(server) and not @is_wrong(server, true_now, now, limit)
  })

  2 * right > @votes.size
}

// The votes arrived at different times, so they're all carried forward to `now` to be compared.
pub fn Round.votes_at(self, now: Ticks, limit: drift.Limit) -> List<Interval?> {
  claim result.size == @votes.size
  claim every server, cast in @votes {
    if cast is some(known) {
      result[server] == known.at(now, limit)
    } else {
      result[server] is none
    }
  }

  // Carrying the votes forward loses the true time none of its backers.
  claim every true_now: Int {
    if @most_are_right_or_silent(true_now, now, limit) {
      vote.could_have_majority(result, true_now)
    }
  } by {
    vote.count_by_server(result, true_now, server => not @is_wrong(server, true_now, now, limit))
  }

  claim every true_now: Int {
    if @most_are_right(true_now, now, limit) { vote.has_majority(result, true_now) }
  } by {
    vote.count_by_server(result, true_now, server => {
      @has_voted(server) and not @is_wrong(server, true_now, now, limit)
    })
  }

  @votes.map(cast => cast?.at(now, limit))
}

pub fn Round.replies(self) -> Int { @votes.count(cast => cast is not none) }
