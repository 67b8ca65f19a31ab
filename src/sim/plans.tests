// Builds and draws plans for tests, and runs them.
import random
import /src/drift { Ticks }
import /src/node { Config }
import ./cluster { Plan }
import ./events { Event }
import ./faults { Faults, Lie, RandomCrashes, Window }
import ./network { Conditions }

pub const second = 1_000_000

pub const calm = Plan {
  seed: 1,
  duration: 60 * second,
  nodes: 2,
  config: Config { servers: 3, drift_limit: 200, poll_every: 10 * second, wait: second },
  drift: 0,
  margin: 5000,
  conditions: Conditions { loss: 0.0, repeat: 0.0, late: 0.0, delay: 40_000, late_delay: 0 },
}

pub fn window(text: Str) -> Window { Window.read(text) else panic("a test's window is malformed") }

pub fn events_of(plan: Plan) -> List<Event> {
  var seen = List<Event>()
  _ = cluster.run(plan, event => seen.push(event))
  seen
}

// Draws a harsh plan with clocks in the limit. Some take only microseconds, where rounding and ties
// matter most.
pub fn harsh_plan(edit rng: random.Rng) -> Plan {
  unit = [1, 7, 1000, second][rng.below(4)]
  drift_limit = [0, 1, 200, 100_000, 500_000][rng.below(5)]
  wait = rng.between(1, 10) * unit
  Plan {
    seed: rng.below(1_000_000),
    duration: 300 * unit,
    nodes: rng.between(1, 3),
    config: Config {
      servers: rng.between(1, 6),
      drift_limit,
      poll_every: wait + rng.below(5) * unit,
      wait,
      retry: if rng.chance(0.5) { draw_retry(wait, edit rng) } else { none },
    },
    drift: drift_limit,
    margin: rng.below(3) * unit,
    conditions: Conditions {
      loss: F64(rng.below(4) * 10),
      repeat: F64(rng.below(3) * 30),
      late: F64(rng.below(3) * 15),
      delay: rng.below(4) * unit,
      late_delay: 40 * unit,
    },
    faults: Faults {
      random_crashes: RandomCrashes {
        mean_uptime: [5, 30, 300][rng.below(3)] * unit,
        longest_downtime: rng.below(4) * unit,
      },
    },
  }
}

// Often draws the soonest or the latest that's allowed. A wait of one tick has no room for any.
pub fn draw_retry(wait: Int, edit rng: random.Rng) -> Ticks? {
  if wait == 1 { return none }
  if rng.chance(0.3) { [1, wait - 1][rng.below(2)] } else { rng.between(1, wait - 1) }
}

// Makes the first servers lie by about a round trip, so that they often overlap the honest ones.
pub fn add_liars(edit plan: Plan, liars: Int, edit rng: random.Rng) {
  reach = 2 * (plan.margin + plan.conditions.delay) + 2
  shared_offset = rng.between(-reach, reach)
  for number in 1..=liars {
    offset = if rng.chance(0.7) { shared_offset } else { rng.between(-reach, reach) }
    plan.faults.lies.push(Lie {
      window: Window { first: number, last: number },
      offset: offset * 1us,
    })
  }
}

// Draws up to three windows, which may be empty, overlap or never end. Their edges are multiples of
// `step`, so that they often tie with each other, and with polls and deadlines.
fn draw_windows(members: Int, duration: Int, edit rng: random.Rng) -> List<Window> {
  step = duration / [6, 300][rng.below(2)]
  var windows = List<Window>()
  for _ in 0..rng.below(4) {
    first = rng.between(1, members)
    start = rng.below(duration / step) * step * 1us
    end = start + rng.between(0, duration / step / 2) * step * 1us
    last = rng.between(first, members)
    windows.push(Window { first, last, start, end: if rng.chance(0.9) { end } else { none } })
  }

  windows
}

// Draws a harsh plan with crashes, cuts and outages that come and go.
pub fn scripted_plan(edit rng: random.Rng) -> Plan {
  var plan = harsh_plan(edit rng)
  if rng.chance(0.5) { plan.faults.random_crashes = none }
  plan.faults.crashes = draw_windows(plan.nodes, plan.duration, edit rng)
  plan.faults.cuts = draw_windows(plan.nodes, plan.duration, edit rng)
  plan.faults.outages = draw_windows(plan.config.servers, plan.duration, edit rng)
  plan
}

// Gives some of the first servers lies that start and stop part way through the run.
pub fn add_passing_lies(edit plan: Plan, liars: Int, edit rng: random.Rng) {
  if liars == 0 { return }
  reach = (2 * (plan.margin + plan.conditions.delay) + 2) * [1, 20][rng.below(2)]
  for drawn in draw_windows(liars, plan.duration, edit rng) {
    plan.faults.lies.push(Lie { window: drawn, offset: rng.between(-reach, reach) * 1us })
  }
}

// Draws a plan whose nodes are often wrong, and may coast for long between polls.
pub fn misled_plan(edit rng: random.Rng) -> Plan {
  var plan = scripted_plan(edit rng)
  add_passing_lies(edit plan, plan.config.servers, edit rng)
  if rng.chance(0.5) { add_liars(edit plan, plan.config.servers, edit rng) }
  if rng.chance(0.5) { plan.drift = min(3 * plan.drift + 50, 500_000) }
  plan.config.poll_every *= [1, 5, 20][rng.below(3)]
  plan
}
