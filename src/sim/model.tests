// A plain model of a node, written from SPEC.md and NOTES.md. It follows a run's events, and works
// out when each node had to wake, what it had to do and what it had to say. It calls none of the
// node's code, so that one slip can't change both.
import /src/disk { RoundId }
import /src/interval { Interval }
import /src/node { Config, Outcome }
import /src/round { Reply, ReplyFate }
import ./events { Event, Status }

const million = 1_000_000

// The time was from `low` to `high` when the node's clock read `ticks`.
data Belief { low: Int, high: Int, ticks: Int }

pub type Model {
  config: Config,
  booted_at: Int,
  clock_error: Int,
  last_poll: Int? = none,
  open_round: RoundId? = none,
  asked_again: Int? = none,  // When it did, in the open round.
  votes: Map<Int, Belief> = Map(),
  trusted: (Belief, Belief)? = none,  // Where the earliest time comes from, and the latest.
  is_synced: Bool = false,
  refusals: Int = 0,
}

pub fn check_run(config: Config, seen: [Event]) {
  var nodes = Map<Int, Model?>()
  for event in seen {
    check_event(edit nodes.get_or_insert(event.node, none), config, event)
  }
}

// Takes one node's events, and returns the node as each leaves it.
pub fn replay(config: Config, own: [Event]) -> List<Model?> {
  var running: Model? = none, states = List<Model?>()
  for event in own {
    check_event(edit running, config, event)
    states.push(running)
  }

  states
}

// Takes a node through one of its events. It's none while it's down.
fn check_event(edit running: Model?, config: Config, event: Event) {
  expect event.before == (running?.status(event.time) else :down)
  if event.what is :booted(clock_error) {
    running = Model { config, booted_at: event.time, clock_error }
  }

  if edit running is some(model) { model.follow(event) }
  if event.what is :crashed { running = none }
  expect event.after == (running?.status(event.time) else :down)
}

fn Model.follow(edit self, event: Event) {
  now = @clock(event.time)

  // The node hasn't slept through its alarm, and doesn't wake before it.
  expect event.time == @booted_at or @clock(event.time - 1) < @alarm()
  if event.what is :woke(_) { expect now >= @alarm() }

  match event.what {
    :woke(:polled(id)) => {
      expect @open_round is none
      @open_round = id
      @last_poll = now
      @asked_again = none
      @votes = Map()
    }
    :woke(:asked_again(id, asked)) => {
      expect @open_round == id and not @is_past_wait(now)
      expect asked == @config.servers - @votes.size
      @asked_again = now
    }
    :woke(:closed(outcome, replies)) => {
      expect @open_round is not none and @is_past_wait(now)
      expect replies == @votes.size
      expect outcome == @close_round(now)
    }
    :received(reply, fate) => expect fate == @receive(reply, now)
    :booted(_) | :crashed | :ended => {}
  }
}

fn Model.clock(self, time: Int) -> Int { (time - @booted_at) * (million + @clock_error) / million }

fn Model.alarm(self) -> Int {
  polled = @last_poll else return 0
  if @open_round is none { return polled + @config.poll_every }
  has_more_to_ask = @asked_again is none and @votes.size < @config.servers
  polled + if @config.retry is some(retry) and has_more_to_ask { retry } else { @config.wait }
}

fn Model.is_past_wait(self, now: Int) -> Bool {
  @last_poll is some(polled) and now - polled >= @config.wait
}

fn Model.receive(edit self, reply: Reply, now: Int) -> ReplyFate {
  polled = @last_poll else return :stale
  if @open_round != reply.round or now - polled >= @config.wait { return :stale }
  if @votes.has(reply.server) { return :repeated }
  asked = match reply.attempt {
    :first => polled
    :second => @asked_again else panic("a reply answers no request")
  }

  @votes[reply.server] = Belief {
    low: reply.reading.time - reply.reading.margin,
    high: reply.reading.time + reply.reading.margin + @longest(now - asked),
    ticks: now,
  }

  :counted
}

fn Model.close_round(edit self, now: Int) -> Outcome {
  spans = @votes.values().map(vote => @carry(vote, now))
  silent = @config.servers - spans.size
  needed = @config.servers / 2 + 1
  edges = spans.map(span => span.earliest) + spans.map(span => span.latest)
  @open_round = none
  @is_synced = edges.any(time => backers(spans, time) >= needed)
  if not @is_synced { return :no_majority }
  possible = edges.filter(time => backers(spans, time) + silent >= needed).sorted()
  offer = Belief { low: possible[0], high: possible[possible.size - 1], ticks: now }
  outcome = @consider(offer)
  @is_synced = outcome is not :refused(_)
  @refusals = if @is_synced { 0 } else { @refusals + 1 }
  outcome
}

fn Model.consider(edit self, offer: Belief) -> Outcome {
  (some(patience), some((low, high))) = (@config.patience, @trusted) else {
    @trusted = (offer, offer)
    return :agreed
  }

  offered = @carry(offer, offer.ticks)
  earliest = @carry(low, offer.ticks).earliest
  latest = @carry(high, offer.ticks).latest
  ahead = offered.earliest - latest
  behind = earliest - offered.latest
  if ahead <= 0 and behind <= 0 {
    @trusted = (
      if offered.earliest >= earliest { offer } else { low },
      if offered.latest <= latest { offer } else { high },
    )

    return :agreed
  }

  gap = if ahead > 0 { ahead } else { -behind }
  if @refusals != patience { return :refused(gap) }
  @trusted = (offer, offer)
  :stepped(gap)
}

fn backers(spans: [Interval], time: Int) -> Int {
  spans.count(span => span.earliest <= time <= span.latest)
}

// The most true time that can pass while the slowest allowed clock counts this many whole ticks.
fn Model.longest(self, ticks: Int) -> Int {
  ((ticks + 1) * million).ceil_div(million - @config.drift_limit)
}

fn Model.carry(self, belief: Belief, now: Int) -> Interval {
  ticks = now - belief.ticks
  doubt = @longest(ticks) - ticks
  Interval { earliest: belief.low + ticks - doubt, latest: belief.high + ticks + doubt }
}

pub fn Model.status(self, time: Int) -> Status {
  (low, high) = @trusted else return :up(:unknown)
  now = @clock(time)
  span = Interval { earliest: @carry(low, now).earliest, latest: @carry(high, now).latest }
  :up(if @is_synced { :synced(span) } else { :holdover(span) })
}
