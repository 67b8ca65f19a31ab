test "each option goes to its own place in the plan" {
  windows = [1, 2, 3, 4].map(number => Window { first: number, last: number })
  lies = [Lie { window: windows[3], offset: 1s }]
  chosen = Options {
    nodes: 6,
    servers: 7,
    duration: 8us,
    seed: 9,
    poll: 11us,
    wait: 10us,
    retry: 5us,
    patience: 22,
    drift_limit: 12,
    drift: 13,
    margin: 14us,
    delay: 15us,
    loss: 16.0,
    repeat: 17.0,
    late: 18.0,
    late_delay: 19us,
    crash: [windows[0]],
    crash_every: 20us,
    downtime: 21us,
    cut: [windows[1]],
    outage: [windows[2]],
    lie: lies,
    verbose: false,
    quiet: false,
  }

  expect chosen.plan() == Plan {
    seed: 9,
    duration: 8,
    nodes: 6,
    config: Config {
      servers: 7,
      drift_limit: 12,
      poll_every: 11,
      wait: 10,
      patience: 22,
      retry: 5,
    },
    drift: 13,
    margin: 14,
    conditions: Conditions { loss: 16.0, repeat: 17.0, late: 18.0, delay: 15, late_delay: 19 },
    faults: Faults {
      crashes: [windows[0]],
      random_crashes: RandomCrashes { mean_uptime: 20, longest_downtime: 21 },
      cuts: [windows[1]],
      outages: [windows[2]],
      lies,
    },
  }
}
