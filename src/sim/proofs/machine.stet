// How the true time gets from a round's replies, through its close, to what the node says.
part of machine

proof fn coasting_keeps_the_truth(
  known: Estimate,
  clock: Oscillator,
  limit: drift.Limit,
  now: Int,
) {
  require clock.is_within(limit), was_right(known, clock, now)
  claim known.allows(now, clock.ticks_at(now), limit)
}

proof fn trust_keeps_the_truth(machine: Machine, faults: Faults, config: Config, now: Int) {
  require machine.is_sound(faults, config, now)
  claim if machine.running?.trusted is some(trusted) {
    trusted.allows(now, machine.clock.ticks_at(now), config.drift_limit)
  }
}

// A reply that's in time by the node's clock comes within the longest round, by the true time.
proof fn timely_is_within_round(config: Config, ticks: Int, elapsed: Int) {
  require drift.keeps_to(config.drift_limit, ticks, elapsed)
  claim if ticks < config.wait { elapsed <= longest_round(config) }
}

proof fn honest_votes_are_right(
  machine: Machine,
  closed: Round,
  faults: Faults,
  config: Config,
  now: Int,
) {
  require machine.clock.is_within(config.drift_limit)
  require machine.is_round_sound(closed, faults, config, now)
  claim every server in 0..closed.votes.size {
    if is_honest_in_round(faults, config, server, machine.polled_at) {
      not closed.is_wrong(server, now, machine.clock.ticks_at(now), config.drift_limit)
    }
  } by {
    // The vote was right when it arrived, and has only coasted since.
    if closed.votes[server] is some(known) {
      coasting_keeps_the_truth(known, machine.clock, config.drift_limit, now)
    }
  }
}

// There are at least as many servers that aren't wrong as there are honest ones.
proof fn honest_majority_carries(machine: Machine, faults: Faults, config: Config, now: Int) {
  require machine.is_sound(faults, config, now), has_honest_majority(faults, config)
  claim if machine.open_round() is some(closed) {
    closed.most_are_right_or_silent(now, machine.clock.ticks_at(now), config.drift_limit)
  }

  if machine.open_round() is some(closed) {
    honest = honest_servers(faults, config, machine.polled_at)
    honest_votes_are_right(machine, closed, faults, config, now)
    prove 2 * honest > config.servers
  }
}

proof fn honest_quorum_carries(machine: Machine, faults: Faults, config: Config, now: Int) {
  require machine.is_sound(faults, config, now), machine.has_honest_quorum(faults, config)
  claim machine.open_round() is some(closed)
    and closed.most_are_right(now, machine.clock.ticks_at(now), config.drift_limit)

  if machine.open_round() is some(closed) {
    honest_votes_are_right(machine, closed, faults, config, now)
  }
}
