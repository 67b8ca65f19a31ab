// The computer that a node runs on: its clock, its disk, and the node's memory while it's up. Here
// `now` is always the true time, and the node only sees what the clock makes of it.
part proofs/machine

import /src/disk { Disk, RoundId }
import /src/drift { million }
import /src/estimate { Estimate }
import /src/node { Config, Node, Step }
import /src/round { Attempt, Reply, Round, ReplyFate }
import ./events { Status }
import ./faults { Faults }
import ./oscillator { Oscillator, RateError }

pub type Machine {
  pub readonly clock: Oscillator,
  pub readonly storage: Disk,
  pub readonly running: Node? = none,  // The node's memory, which is none while it's down.
  pub readonly polled_at: ProofOnly<Int> = proof_only(0),  // The true time of the last poll.
  pub readonly retried_at: ProofOnly<Int> = proof_only(0),  // And of the last second asking.
}
  claim if @open_round() is some(current) { @storage.issued.has(current.id) }
  // Not even a crash makes the disk forget a round, or changes the clock's rate.
  claim every method {
    (old @storage).issued.is_prefix_of(@storage.issued) and @clock.error == old @clock.error
  }
  // A request that's been made stays made, so it can't be made afresh.
  claim every method {
    every id: RoundId, attempt: Attempt {
      if (old self).has_asked(id, attempt) { @has_asked(id, attempt) }
    }
  }
  // A reply that's on its way can never pass for an answer to a later poll, even after a restart.
  claim every method {
    every reply: Reply, faults: Faults, time: Int {
      if (old self).is_genuine(reply, faults, time) { @is_genuine(reply, faults, time) }
    }
  }

// The true time for which a round takes replies, on the slowest clock that's within the limit.
pub spec fn longest_round(config: Config) -> Int {
  config.wait * million / (million - config.drift_limit)
}

// Says whether the server tells no lie during a round that begins at `start`. It may be down.
pub spec fn is_honest_in_round(faults: Faults, config: Config, server: Int, start: Int) -> Bool {
  every time: Int {
    if start <= time <= start + longest_round(config) { not faults.is_lying(server, time) }
  }
}

pub spec fn honest_servers(faults: Faults, config: Config, start: Int) -> Int {
  range_list(0, config.servers).count(server => is_honest_in_round(faults, config, server, start))
}

// Says whether most servers are honest throughout a round, whenever it begins. They needn't be the
// same ones each time.
pub spec fn has_honest_majority(faults: Faults, config: Config) -> Bool {
  every start: Int { 2 * honest_servers(faults, config, start) > config.servers }
}

// Says whether the estimate had the true time, at an instant when the clock read its `as_of`.
pub spec fn was_right(known: Estimate, clock: Oscillator, now: Int) -> Bool {
  any then: Int {
    clock.booted_at <= then <= now and clock.ticks_at(then) == known.as_of and known.span.has(then)
  }
}

// Rule 6 of NOTES.md is proved by way of this. A machine that's sound never misses the true time,
// and nothing that happens to it makes it unsound.
pub spec fn Machine.is_sound(self, faults: Faults, config: Config, now: Int) -> Bool {
  if not @clock.is_within(config.drift_limit) { return false }
  running = @running else return true
  running.config == config
    and @clock.booted_at <= now
    and (running.trusted is not some(trusted)
      or (was_right(trusted.early, @clock, now) and was_right(trusted.late, @clock, now)))
    and (running.open_round is not some(current) or @is_round_sound(current, faults, config, now))
}

// Says whether the round began at the last poll, knows when it asked again, and each honest
// server's vote was right.
pub spec fn Machine.is_round_sound(
  self,
  current: Round,
  faults: Faults,
  config: Config,
  now: Int,
) -> Bool {
  @clock.booted_at <= @polled_at <= now
    and @clock.ticks_at(@polled_at) == current.sent
    and (current.resent is not some(resent)
      or (@polled_at <= @retried_at <= now and @clock.ticks_at(@retried_at) == resent))
    and every server, cast in current.votes {
      if cast is some(known) and is_honest_in_round(faults, config, server, @polled_at) {
        was_right(known, @clock, now)
      }
    }
}

pub spec fn Machine.open_round(self) -> Round? { @running?.open_round }

// Says whether most servers are honest in the open round, and have voted in it.
pub spec fn Machine.has_honest_quorum(self, faults: Faults, config: Config) -> Bool {
  current = @open_round() else return false
  voters = range_list(0, config.servers).count(server => {
    current.has_voted(server) and is_honest_in_round(faults, config, server, @polled_at)
  })

  2 * voters > config.servers
}

// Says whether the node has made this request, in one of its lives. Once a round is over, it no
// longer matters which attempts it had.
pub spec fn Machine.has_asked(self, id: RoundId, attempt: Attempt) -> Bool {
  @storage.issued.has(id)
    and not (@open_round() is some(current)
      and current.id == id
      and attempt is :second
      and current.resent is none)
}

// The true time at which the open round made this attempt.
pub spec fn Machine.asked_at(self, attempt: Attempt) -> Int {
  if attempt is :first { @polled_at } else { @retried_at }
}

// Says whether a server could have sent this reply by now. It answers a request that the node has
// made. If that's the open round's, the reading was taken since, and was either right or a lie.
pub spec fn Machine.is_genuine(self, reply: Reply, faults: Faults, now: Int) -> Bool {
  if not @has_asked(reply.round, reply.attempt) { return false }
  current = @open_round() else return true
  current.id != reply.round or any read_at: Int {
    @asked_at(reply.attempt) <= read_at <= now
      and (reply.reading.is_true_at(read_at) or faults.is_lying(reply.server, read_at))
  }
}

pub fn Machine.new(error: RateError) -> Machine {
  claim result.clock.error == error and result.running is none

  Machine { clock: Oscillator { booted_at: 0, error }, storage: Disk.new() }
}

pub fn Machine.boot(edit self, config: Config, now: Int) {
  claim @status(now) == :up(:unknown)
  claim every faults: Faults {
    if (old self).is_sound(faults, config, now) { @is_sound(faults, config, now) }
  }

  @clock.booted_at = now
  @running = Node.boot(config)
}

pub fn Machine.crash(edit self) {
  claim @running is none
  claim every faults: Faults, config: Config, now: Int {
    if (old self).is_sound(faults, config, now) { @is_sound(faults, config, now) }
  }

  @running = none
}

pub fn Machine.wake(edit self, now: Int) -> Step? {
  claim if result is :polled(id) {
    @storage.issued.has(id) and not (old @storage).issued.has(id)
  }

  // If most servers were honest, the span that a round's close trusts has the true time.
  claim every faults: Faults, config: Config {
    if (old self).is_sound(faults, config, now) and has_honest_majority(faults, config) {
      @is_sound(faults, config, now)
    }
  } by {
    honest_majority_carries(old self, faults, config, now)  // So the offer is right.
  }

  // The offer then shares the true time with the node's interval, so there's nothing to dispute.
  claim every faults: Faults, config: Config {
    if (old self).is_sound(faults, config, now) and has_honest_majority(faults, config) {
      result is not some(step) or not step.is_dispute()
    }
  } by {
    honest_majority_carries(old self, faults, config, now)
    trust_keeps_the_truth(old self, faults, config, now)
  }

  // A node can't stay right by never agreeing. Votes from a majority that's honest always do it.
  claim every faults: Faults, config: Config {
    if (old self).is_sound(faults, config, now) and (old self).has_honest_quorum(faults, config) {
      result is none | :closed(:agreed, _)
    }
  } by {
    honest_quorum_carries(old self, faults, config, now)
    trust_keeps_the_truth(old self, faults, config, now)  // So the offer isn't refused.
  }

  edit running = @running else return none
  step = running.wake(@clock.read(now), edit @storage)
  if step is :polled(_) { @polled_at = proof_only(now) }
  step
}

pub fn Machine.ask_again(edit self, now: Int) -> Step? {
  claim result is none or (result is :asked_again(id, _) and @has_asked(id, :second))

  // No round asks again twice, in any of the node's lives.
  claim if result is :asked_again(id, _) { not (old self).has_asked(id, :second) }
  claim every faults: Faults, config: Config {
    if (old self).is_sound(faults, config, now) { @is_sound(faults, config, now) }
  }

  edit running = @running else return none
  step = running.ask_again(@clock.read(now))
  if step is :asked_again(_, _) { @retried_at = proof_only(now) }
  step
}

// Returns none if the node is down.
pub fn Machine.receive(edit self, reply: Reply, now: Int) -> ReplyFate? {
  // An honest server's vote is right, however long its reply took and however often it's repeated.
  claim every faults: Faults, config: Config {
    if (old self).is_sound(faults, config, now) and (old self).is_genuine(reply, faults, now) {
      @is_sound(faults, config, now)
    }
  } by {
    if (old self).open_round() is some(current) {
      oscillator.stays_in_limit(@clock, config.drift_limit, @polled_at, now)
      if current.resent is not none {
        oscillator.stays_in_limit(@clock, config.drift_limit, @retried_at, now)
      }

      timely_is_within_round(config, @clock.ticks_at(now) - current.sent, now - @polled_at)
    }
  }

  edit running = @running else return none
  running.receive(reply, @clock.read(now))
}

// Returns the true time at which the node next closes a round or polls.
pub fn Machine.alarm(self) -> Int {
  running = @running else panic("only a running node has an alarm")
  @clock.reaches(running.alarm())
}

pub fn Machine.retry_alarm(self) -> Int? { @clock.reaches(try @running?.retry_alarm()) }

pub fn Machine.awaits(self, server: Int) -> Bool {
  @running is some(running) and running.awaits(server)
}

pub fn Machine.status(self, now: Int) -> Status {
  claim every faults: Faults, config: Config {
    if @is_sound(faults, config, now) and result is :up(:synced(span) | :holdover(span)) {
      span.earliest <= now <= span.latest
    }
  } by {
    if @running is some(up) and up.trusted is some(trusted) {
      coasting_keeps_the_truth(trusted.early, @clock, config.drift_limit, now)
      coasting_keeps_the_truth(trusted.late, @clock, config.drift_limit, now)
    }
  }

  running = @running else return :down
  :up(running.time(@clock.read(now)))
}
