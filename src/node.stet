// The rules that a node follows. It knows only its own clock, its disk and the replies that it's
// given, and never the true time.
//
// Whoever runs a node calls `wake` when its clock reaches `alarm`, `ask_again` when it reaches
// `retry_alarm`, and `receive` for each reply. A crash drops the Node, and keeps its Disk.
import ./disk { Disk, RoundId }
import ./drift { Ticks }
import ./estimate { Estimate }
import ./interval { Interval }
import ./round { Reply, Round, ReplyFate }
import ./trust { Trust }
import ./vote

// How many offers a node refuses before it steps.
pub type Patience = Int where it >= 0

pub data Config {
  servers: Size,
  drift_limit: drift.Limit,
  poll_every: Ticks,           // From the start of one round to the start of the next.
  wait: Ticks,                 // How long a round stays open.
  patience: Patience? = none,  // With none, a node takes every offer whole.
  retry: Ticks? = none,        // How far into a round it asks the silent servers again, if it does.
} where 0 < wait <= poll_every, retry is not some(after) or 0 < after < wait

// What a node says when it's asked the time.
pub type Answer = unknown | synced(Interval) | holdover(Interval)

// What a node did when it was woken. After `polled` or `asked_again`, send the id to each server
// that it `awaits`.
pub type Step = polled(RoundId) | asked_again(RoundId, servers: Int) | closed(Outcome, replies: Int)

// How a round ended. A `gap` is from the node's interval to a majority's offer, and is positive if
// the offer was the later one.
pub type Outcome = agreed | no_majority | refused(gap: Int) | stepped(gap: Int)

// Says whether a majority made an offer that the node's interval ruled out.
pub fn Step.is_dispute(self) -> Bool { self is :closed(:refused(_) | :stepped(_), _) }

pub type Node {
  pub readonly config: Config,
  pub readonly open_round: Round? = none,
  pub readonly trusted: Trust? = none,
  pub readonly is_synced: Bool = false,  // Whether it accepted an offer in the last closed round.
  pub readonly refusals: Int = 0,  // How many offers it has refused since it last accepted one.
  next_poll: Ticks = 0,
}
  claim if @open_round is some(current) { current.votes.size == @config.servers }
  // A round's deadline and the next poll are both measured from the round's start.
  claim if @open_round is some(current) {
    current.deadline == current.sent + @config.wait
      and @next_poll == current.sent + @config.poll_every
  }
  claim 0 <= @refusals <= (@config.patience else 0)
  // Until it accepts another offer, a node keeps its trusted interval and its drift limit.
  claim every method {
    @config == old @config and (@is_synced or @trusted == old @trusted)
  }

pub fn Node.boot(config: Config) -> Node {
  claim result.config == config and result.trusted is none and result.open_round is none
  claim result.refusals == 0

  // Its first poll is due at once.
  claim result.alarm() == 0

  Node { config }
}

pub fn Node.time(self, now: Ticks) -> Answer {
  claim (result is :unknown) == (@trusted is none)
  claim (result is :synced(_)) == (@trusted is not none and @is_synced)
  claim if result is :synced(span) | :holdover(span) {
    @trusted is some(trusted) and span == trusted.at(now, @config.drift_limit)
  }

  trusted = @trusted else return :unknown
  span = trusted.at(now, @config.drift_limit)
  if @is_synced { :synced(span) } else { :holdover(span) }
}

// The two nodes are one node at two times, with no accepted offer between them.
pub proof fn holdover_never_narrows(before: Node, now: Ticks, after: Node, later: Ticks) {
  require before.config == after.config, before.trusted == after.trusted
  require before.trusted is some(trusted) and trusted.as_of() <= now <= later
  claim if before.time(now) is :synced(earlier) | :holdover(earlier)
      and after.time(later) is :holdover(span) {
    earlier.width() <= span.width()
  }
}

// The two nodes are one node at two times, with no accepted offer between them.
pub proof fn earliest_never_goes_back(before: Node, now: Ticks, after: Node, later: Ticks) {
  require before.config == after.config, before.trusted == after.trusted
  require before.trusted is some(trusted) and trusted.as_of() <= now <= later
  claim if before.time(now) is :synced(earlier) | :holdover(earlier)
      and after.time(later) is :synced(span) | :holdover(span) {
    earlier.earliest <= span.earliest
  }
}

// Returns the clock reading at which the node next closes a round or polls.
pub fn Node.alarm(self) -> Ticks { @open_round?.deadline else @next_poll }

// Returns the clock reading at which the open round's second asking is due, if it's still to come.
pub fn Node.retry_alarm(self) -> Ticks? {
  after = try @config.retry
  current = try @open_round
  if current.resent is none { current.sent + after } else { none }
}

// Says whether a round is open, and the server has no vote in it yet.
pub fn Node.awaits(self, server: Int) -> Bool {
  claim result == (@open_round is some(current) and not current.has_voted(server))

  @open_round is some(current) and current.votes[server] is none
}

pub fn Node.receive(edit self, reply: Reply, now: Ticks) -> ReplyFate {
  // A reply counts just when it's the server's first to the open round, and is in time.
  claim (result is :counted)
    == (old @open_round is some(current)
      and reply.round == current.id
      and current.sent_at(reply.attempt) is not none
      and now < current.deadline
      and 0 <= reply.server < @config.servers
      and current.votes[reply.server] is none)

  // It then becomes that server's vote, timed from the request that it answers. Any other reply
  // changes nothing.
  claim if result is :counted {
    old @open_round is some(before)
      and @open_round is some(after)
      and (after.id, after.sent, after.deadline) == (before.id, before.sent, before.deadline)
      and after.resent == before.resent
      and before.sent_at(reply.attempt) is some(sent)
      and after.votes == before.votes.with_item_at(
        reply.server,
        estimate.of_reading(reply.reading, sent, now, @config.drift_limit),
      )
  } else {
    self == old self
  }

  claim @knows_the_same_as(old self) and @is_synced == old @is_synced

  // No reply can put off the round's close, or the next poll.
  claim @alarm() == (old self).alarm()

  edit current = @open_round else return :stale
  current.receive(reply, now, @config.drift_limit)
}

// Returns none if there's nobody to ask, or it isn't the time to.
pub fn Node.ask_again(edit self, now: Ticks) -> Step? {
  // A node asks again once in a round, from `retry` after its start, if any server is silent.
  claim (result is :asked_again(_, _))
    == (old @open_round is some(current)
      and current.resent is none
      and @config.retry is some(after)
      and current.sent + after <= now < current.sent + @config.wait
      and any cast in current.votes { cast is none })

  // It notes when it did, and otherwise the round is as it was.
  claim if result is :asked_again(id, servers) {
    old @open_round is some(before)
      and @open_round is some(after)
      and after.resent == now
      and (after.id, after.sent, after.deadline) == (before.id, before.sent, before.deadline)
      and after.votes == before.votes
      and id == before.id
      and servers == before.votes.count(cast => cast is none)
  } else {
    result is none and self == old self
  }

  claim @knows_the_same_as(old self) and @is_synced == old @is_synced

  // Asking again moves neither the round's close nor the next poll.
  claim @alarm() == (old self).alarm() and @next_poll == old @next_poll

  due = @retry_alarm() else return none
  edit current = @open_round else return none
  silent = @config.servers - current.replies()
  if not (due <= now < current.deadline) or silent == 0 { return none }
  current.ask_again(now)
  :asked_again(current.id, silent)
}

// Returns none if the alarm isn't due yet.
pub fn Node.wake(edit self, now: Ticks, edit storage: Disk) -> Step? {
  spec limit = (old @config).drift_limit

  // Rhythm: a node does nothing until its alarm is due, and sets it at most one period ahead.
  claim (result is none) == (now < (old self).alarm())
  claim if result is none { self == old self } else { @alarm() <= now + @config.poll_every }

  // Between rounds, the alarm has it poll, under an id that it has never used in any life.
  claim (result is :polled(_)) == (old @open_round is none and now >= (old self).alarm())
  claim if result is :polled(id) {
    @has_just_polled(id, now) and storage.issued.has(id) and not (old storage).issued.has(id)
  }

  // A round closes once `wait` has passed, and nothing else changes what the node knows.
  claim if old @open_round is some(closed) and now >= closed.sent + @config.wait {
    result is :closed(outcome, _) and @has_just_closed(old self, closed, now, outcome)
  } else {
    (result is none | :polled(_)) and @knows_the_same_as(old self) and @is_synced == old @is_synced
  }

  // Voting: if most servers were right, there's an offer, and only a node that's wrong disputes it.
  claim every true_now: Int {
    if result is some(step)
        and old @open_round is some(closed)
        and closed.most_are_right(true_now, now, limit) {
      step is :closed(:agreed, _) or (step.is_dispute() and (old self).is_wrong(true_now, now))
    }
  }

  // That doesn't say that the offer is right. For that, most servers need only be right or silent.
  claim every true_now: Int {
    if result is :closed(:agreed | :stepped(_), _)
        and old @open_round is some(closed)
        and closed.most_are_right_or_silent(true_now, now, limit) {
      @new_ends_are_right(old self, true_now, now)
    }
  }

  // Patience: a node never steps early, and disputes nothing without patience.
  claim if result is :closed(:stepped(_), _) { old @refusals == @config.patience }
  claim if result is :closed(:refused(_), _) { @config.patience is not none }

  // With patience, only a step has it allow a time that its interval had just ruled out.
  claim if @config.patience is not none
      and result is not :closed(:stepped(_), _)
      and old @trusted is some(before)
      and before.as_of() <= now {
    @trusted is some(after) and every time: Int {
      if after.at(now, limit).has(time) { before.at(now, limit).has(time) }
    }
  }

  if now < @alarm() { return none }
  closed = @open_round.take() else {
    id = storage.issue_round_id()
    @open_round = Round.new(id, @config.servers, sent: now, deadline: now + @config.wait)
    @next_poll = now + @config.poll_every
    return :polled(id)
  }

  span = vote.decide(closed.votes_at(now, @config.drift_limit)) else {
    @is_synced = false
    return :closed(:no_majority, closed.replies())
  }

  :closed(@weigh(Estimate { span, as_of: now }), closed.replies())
}

// Holds a majority's offer against what the node already knows.
fn Node.weigh(edit self, offer: Estimate) -> Outcome {
  (some(patience), some(trusted)) = (@config.patience, @trusted) else {
    @accept(Trust.of(offer))
    return :agreed
  }

  limit = @config.drift_limit
  gap = trusted.at(offer.as_of, limit).gap_to(offer.at(offer.as_of, limit))
  if gap == 0 {
    @accept(trusted.narrowed_by(offer, limit))
    :agreed
  } else if @refusals < patience {
    @refusals += 1
    @is_synced = false
    :refused(gap)
  } else {
    @accept(Trust.of(offer))
    :stepped(gap)
  }
}

fn Node.accept(edit self, trusted: Trust) {
  @trusted = trusted
  @is_synced = true
  @refusals = 0
}

spec fn Node.knows_the_same_as(self, before: Node) -> Bool {
  @trusted == before.trusted and @refusals == before.refusals
}

// Says whether a round began at `now`, has no votes yet, and is due to close after `wait`.
spec fn Node.has_just_polled(self, id: RoundId, now: Ticks) -> Bool {
  opened = @open_round else return false
  (opened.id, opened.sent, opened.deadline) == (id, now, now + @config.wait)
    and @alarm() == opened.deadline
    and opened.resent is none
    and every cast in opened.votes { cast is none }
}

// Says whether this is the node `before`, once it has closed its round. The next poll is due a
// period after the last, and the vote alone decides whether there's an offer.
spec fn Node.has_just_closed(
  self,
  before: Node,
  closed: Round,
  now: Ticks,
  outcome: Outcome,
) -> Bool {
  @open_round is none
    and @alarm() == closed.sent + @config.poll_every
    and match vote.decide(closed.votes_at(now, @config.drift_limit)) {
      some(span) => @has_weighed(before, Estimate { span, as_of: now }, outcome)
      none => outcome is :no_majority and not @is_synced and @knows_the_same_as(before)
    }
}

// Says whether the node trusts an interval that rules out its being `true_now`.
spec fn Node.is_wrong(self, true_now: Int, now: Ticks) -> Bool {
  @trusted is some(trusted) and not trusted.allows(true_now, now, @config.drift_limit)
}

// Says whether each end of the node's interval was learned at `now` from a span that has the true
// time, apart from any end that its patience had it keep.
spec fn Node.new_ends_are_right(self, before: Node, true_now: Int, now: Ticks) -> Bool {
  @trusted is some(trusted) and every end in [trusted.early, trusted.late] {
    (end.as_of == now and end.span.has(true_now))
      or (@config.patience is not none
        and before.trusted is some(kept)
        and (end == kept.early or end == kept.late))
  }
}

// Says whether this is what the rules make of the node `before`, given a majority's offer.
spec fn Node.has_weighed(self, before: Node, offer: Estimate, outcome: Outcome) -> Bool {
  has_accepted = @is_synced and @refusals == 0
  (some(patience), some(trusted)) = (@config.patience, before.trusted)
    else return outcome is :agreed and has_accepted and @trusted == Trust.of(offer)

  own = trusted.at(offer.as_of, @config.drift_limit)
  offered = offer.at(offer.as_of, @config.drift_limit)
  do_share = max(own.earliest, offered.earliest) <= min(own.latest, offered.latest)
  match outcome {
    :agreed =>
      do_share and has_accepted and @trusted == trusted.narrowed_by(offer, @config.drift_limit)
    :refused(gap) => not do_share
      and gap == own.gap_to(offered)
      and before.refusals < patience
      and not @is_synced
      and @refusals == before.refusals + 1
      and @trusted == before.trusted
    :stepped(gap) => not do_share
      and gap == own.gap_to(offered)
      and before.refusals >= patience
      and has_accepted
      and @trusted == Trust.of(offer)
    :no_majority => false
  }
}
