// How the true time gets from a round's replies, through its close, to what the node says.
part of machine

proof fn coasting_keeps_the_truth(
  known: Estimate,
  clock: Oscillator,
  limit: drift.Limit,
  now: Int,
) {
  require clock.is_within(limit), was_right(known, clock, now)
  claim known.allows(now, clock.ticks_at(now), limit)

  prove every then: Int {
    if clock.booted_at <= then <= now {
      drift.keeps_to(limit, clock.ticks_at(now) - clock.ticks_at(then), now - then)
    }
  } by {
    oscillator.stays_in_limit(clock, limit, then, now)
  }
}

// A reply that's in time by the node's clock comes within the longest round, by the true time.
proof fn timely_is_within_round(config: Config, ticks: Int, elapsed: Int) {
  require drift.keeps_to(config.drift_limit, ticks, elapsed)
  claim if ticks < config.wait { elapsed <= longest_round(config) }
}

// Each honest server is silent or allows the true time, and those are the majority.
proof fn honest_majority_carries(
  machine: Machine,
  closed: Round,
  script: Faults,
  config: Config,
  now: Int,
) {
  require machine.clock.is_within(config.drift_limit), closed.votes.size == config.servers
  require machine.is_round_sound(closed, script, config, now), has_honest_majority(script, config)
  claim closed.is_mostly_right(now, machine.clock.ticks_at(now), config.drift_limit)

  ticks = machine.clock.ticks_at(now)
  prove every server, cast in closed.votes {
    if cast is some(known) and is_honest_in_round(script, config, server, machine.polled_at) {
      known.allows(now, ticks, config.drift_limit)
    }
  } by {
    if cast is some(known) {
      coasting_keeps_the_truth(known, machine.clock, config.drift_limit, now)
    }
  }

  servers = range_list(0, config.servers)
  honest = honest_servers(script, config, machine.polled_at)
  prove 2 * honest > config.servers
  prove honest
    <= servers.count(server => closed.is_right_or_silent(server, now, ticks, config.drift_limit))
}
