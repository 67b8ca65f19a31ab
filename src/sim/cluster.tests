import /src/round { Verdict }
import ./events { is_ever_wrong }
import ./faults { Lie, RandomCrashes, Window }
import ./plans { draw_retry, events_of, harsh_plan, misled_plan, scripted_plan }
import ./rules { check_rules }

const second = 1_000_000

const calm = Plan {
  seed: 1,
  duration: 60 * second,
  nodes: 2,
  config: Config { servers: 3, drift_limit: 200, poll_every: 10 * second, wait: second },
  drift: 0,
  margin: 5000,
  conditions: Conditions { loss: 0.0, repeat: 0.0, late: 0.0, delay: 40_000, late_delay: 0 },
}

fn count_replies(seen: [Event], verdict: Verdict) -> Int {
  seen.count(event => event.what is :received(_, given) and given == verdict)
}

test "on a calm network, every round of every node agrees" {
  seen = events_of(calm)
  check_rules(calm, seen)
  expect seen.count(event => event.what == :woke(:agreed(3))) == 12
  expect count_replies(seen, :counted) == 36 and not is_ever_wrong(seen)
}

test "a network that loses everything leaves the time unknown" {
  seen = events_of(Plan { ..calm, conditions: Conditions { ..calm.conditions, loss: 100.0 } })
  expect seen.all(event => event.after == :up(:unknown))
}

test "when every message is repeated, three replies in four get no vote" {
  seen = events_of(Plan { ..calm, conditions: Conditions { ..calm.conditions, repeat: 100.0 } })
  expect count_replies(seen, :counted) == 36 and count_replies(seen, :repeated) == 108
}

test "a seed always gives the same run" {
  expect events_of(calm) == events_of(calm)
  expect events_of(calm) != events_of(Plan { ..calm, seed: 2 })
}

test "a clock that breaks the drift limit is caught out" {
  expect is_ever_wrong(events_of(Plan { ..calm, drift: 100_000 }))
}

fn window(text: Str) -> Window { Window.read(text) else panic("a test's window is malformed") }

// Returns the seconds at which this happened to the first node.
fn times_of(seen: [Event], matches: fn(Happening) -> Bool) -> List<Int> {
  seen.filter(event => event.node == 0 and matches(event.what)).map(event => event.time / second)
}

test "replies to a poll from before a restart get no vote" {
  // The node restarts at once, with its first round's requests still on their way.
  plan = Plan {
    ..calm,
    duration: 2 * second,
    nodes: 1,
    faults: Faults { crashes: [window("1@1us..1us")] },
  }

  seen = events_of(plan)
  check_rules(plan, seen)
  expect count_replies(seen, :stale) == 3 and count_replies(seen, :counted) == 3
}

test "a node stays down until the last of its crashes ends, and then starts a new rhythm" {
  plan = Plan { ..calm, faults: Faults { crashes: [window("1@20s..33s"), window("1@15s..25s")] } }
  seen = events_of(plan)
  check_rules(plan, seen)
  expect times_of(seen, what => what is :crashed) == [15]
  expect times_of(seen, what => what is :booted(_)) == [0, 33]
  expect times_of(seen, what => what is :woke(:polled(_))) == [0, 10, 33, 43, 53]
  expect seen.all(event => event.node == 0 or event.after != :down)
}

test "a node stays down when one crash begins as another ends, whichever is given first" {
  windows = [window("1@10s..20s"), window("1@20s..30s")]
  first = each(0, 1)
  plan = Plan { ..calm, faults: Faults { crashes: [windows[first], windows[1 - first]] } }
  seen = events_of(plan)
  expect times_of(seen, what => what is :crashed) == [10]
  expect times_of(seen, what => what is :booted(_)) == [0, 30]
}

// Returns the start and end of each of a node's crashes. The run's end cuts the last one short.
fn downtimes_of(seen: [Event], node: Int) -> List<(Int, Int)> {
  own = seen.filter(event => event.node == node)
  var downtimes = List<(Int, Int)>()
  for at, event in own {
    if event.what is :crashed { downtimes.push((event.time, own[at + 1].time)) }
  }

  downtimes
}

// Joins the stretches that overlap or touch.
fn joined(stretches: [(Int, Int)]) -> List<(Int, Int)> {
  var whole = List<(Int, Int)>()
  for (start, end) in stretches.sorted() {
    if whole.last() is some((earlier_start, earlier_end)) and start <= earlier_end {
      whole[whole.size - 1] = (earlier_start, max(earlier_end, end))
    } else {
      whole.push((start, end))
    }
  }

  whole
}

test "crashes are one exactly when they overlap or touch, scripted or random" (seed: Int) {
  var rng = random.new(seed), plan = harsh_plan(edit rng)
  unscripted = events_of(plan)
  var crashes = List.filled_by(plan.nodes, node => downtimes_of(unscripted, node))

  // A script moves no random crash, so its windows can begin and end on their edges, or just off.
  edges = crashes.flat_map(own => own.map(crash => crash.0) + own.map(crash => crash.1)) + [0]
  times = edges.flat_map(edge => [edge - 1, edge, edge + 1]).filter(at => 0 <= at < plan.duration)
  for _ in 0..rng.between(1, 8) {
    node = rng.below(plan.nodes)
    end = times[rng.below(times.size)]
    start = min(times[rng.below(times.size)], end)
    crashes[node].push((start, end))
    plan.faults.crashes.push(window("{node + 1}@{start}us..{end}us"))
  }

  seen = events_of(plan)
  check_rules(plan, seen)
  for node, own in crashes { expect downtimes_of(seen, node) == joined(own) }
}

test "random crashes come at about the rate that was asked for" {
  random_crashes = RandomCrashes { mean_uptime: second / 2, longest_downtime: 0 }
  seen = events_of(Plan { ..calm, faults: Faults { random_crashes } })
  expect 100 < times_of(seen, what => what is :crashed).size < 140
}

fn distinct_sorted(numbers: [Int]) -> List<Int> { Set.of(numbers).keys().sorted() }

// A world that was kinder than its options say would make every other test pass too easily.
test "clocks, readings and random downtimes take every value that's allowed, and no other" {
  plan = Plan {
    ..calm,
    nodes: 50,
    drift: 2,
    margin: 2,
    conditions: Conditions { ..calm.conditions, delay: 0 },
    faults: Faults {
      random_crashes: RandomCrashes { mean_uptime: 9 * second, longest_downtime: 2 },
    },
  }

  var rates = List<Int>(), errors = List<Int>(), downtimes = List<Int>()
  var crashed_at = Map<Int, Int>()
  for event in events_of(plan) {
    match event.what {
      :crashed => crashed_at[event.node] = event.time
      :booted(rate) => {
        rates.push(rate)
        if crashed_at.get(event.node) is some(time) { downtimes.push(event.time - time) }
      }
      :received(reply, _) => errors.push(reply.reading.time - event.time)
      :woke(_) | :ended => {}
    }
  }

  expect distinct_sorted(rates) == [-2, -1, 0, 1, 2]
  expect distinct_sorted(errors) == [-2, -1, 0, 1, 2]
  expect distinct_sorted(downtimes) == [0, 1, 2]
}

test "a node holds over while it's cut off, or most servers are down" {
  faults =
    each(Faults { cuts: [window("1@15s..45s")] }, Faults { outages: [window("2-3@15s..45s")] })
  plan = Plan { ..calm, faults }
  seen = events_of(plan)
  check_rules(plan, seen)
  expect times_of(seen, what => what is :woke(:no_majority(_))) == [21, 31, 41]
  expect times_of(seen, what => what is :woke(:agreed(_))) == [1, 11, 51]
}

test "a cut stops a node's requests, and replies that are already on their way" {
  plan = Plan { ..calm, faults: Faults { cuts: [window(each("1@..1us", "1@1us..1s"))] } }
  expect times_of(events_of(plan), what => what is :woke(:no_majority(0))) == [1]
}

test "one liar in three is outvoted, and two that collude fool the nodes" {
  for (liars, is_fooled) in [("3", false), ("2-3", true)] {
    plan = Plan { ..calm, faults: Faults { lies: [Lie { window: window(liars), offset: 2s }] } }
    seen = events_of(plan)
    check_rules(plan, seen)
    expect seen.count(event => event.what == :woke(:agreed(3))) == 12
    expect is_ever_wrong(seen) == is_fooled
  }
}

test "liars that take turns within one round count together" {
  // Never more than one server is lying, but with this seed each is asked during its turn.
  lies = ["1@..20ms", "2@20ms..1s"].map(turn => Lie { window: window(turn), offset: 2s })
  plan = Plan { ..calm, seed: 1, nodes: 1, faults: Faults { lies } }
  seen = events_of(plan)
  check_rules(plan, seen)
  expect is_ever_wrong(seen)
}

test "servers that all disagree leave the time unknown" {
  lies = [Lie { window: window("2"), offset: 2s }, Lie { window: window("3"), offset: -2s }]
  seen = events_of(Plan { ..calm, faults: Faults { lies } })
  expect seen.all(event => event.after == :up(:unknown))
}

// Leaves out what the nodes claimed, and what they made of each majority.
fn world_of(plan: Plan) -> List<(Int, Int, Happening)> {
  events_of(plan).map(
    event => (
      event.time,
      event.node,
      match event.what {
        :woke(:refused(replies, _) | :stepped(replies, _)) => :woke(:agreed(replies))
        else => event.what
      },
    )
  )
}

test "patience changes no poll, message or crash" (seed: Int) {
  var rng = random.new(seed)
  plan = misled_plan(edit rng)
  patient = Plan { ..plan, config: Config { ..plan.config, patience: rng.below(4) } }
  expect world_of(patient) == world_of(plan)
  expect run(patient, _ => {}) == run(plan, _ => {})
}

fn with_retry(plan: Plan, retry: drift.Ticks?) -> Plan {
  Plan { ..plan, config: Config { ..plan.config, retry } }
}

test "asking again wins the votes that a short cut or outage cost" {
  faults = each(Faults { cuts: [window("1@..300ms")] }, Faults { outages: [window("2-3@..300ms")] })
  plan = with_retry(Plan { ..calm, faults }, 300_000)
  seen = events_of(plan)
  check_rules(plan, seen)
  expect times_of(seen, what => what is :woke(:asked_again(_, _))) == [0]
  expect seen.count(event => event.what == :woke(:agreed(3))) == 12
}

test "a run in which every server votes in time is the same with a retry" {
  plan = with_retry(calm, 100_000)
  expect events_of(plan) == events_of(calm) and run(plan, _ => {}) == run(calm, _ => {})
}

test "first replies that come after the second requests make no node wrong" {
  plan = with_retry(Plan { ..calm, nodes: 20, margin: 0 }, 40_000)
  seen = events_of(plan)
  check_rules(plan, seen)
  expect count_replies(seen, :repeated) > 100 and not is_ever_wrong(seen)
}

// Returns when the node began each round, and when it closed each.
fn rhythm_of(seen: [Event], node: Int) -> (List<Int>, List<Int>) {
  own = seen.filter(event => event.node == node and event.what is :woke(_))
  polls = own.filter(event => event.what is :woke(:polled(_)))
  closes = own.filter(event => event.what is not :woke(:polled(_) | :asked_again(_, _)))
  (polls.map(event => event.time), closes.map(event => event.time))
}

test "asking again moves no poll and no close" (seed: Int) {
  var rng = random.new(seed)
  plan = misled_plan(edit rng)
  once = events_of(with_retry(plan, none))
  twice = events_of(with_retry(plan, draw_retry(plan.config.wait, edit rng)))
  for node in 0..plan.nodes { expect rhythm_of(twice, node) == rhythm_of(once, node) }
  if not twice.any(event => event.what is :woke(:asked_again(_, _))) { expect twice == once }
}

test "a node polls once after two crashes at one instant, with or without a retry" {
  // With this seed, a random crash ties with the scripted one, and with an earlier life's alarm.
  plan = Plan {
    ..calm,
    seed: 325_592,
    duration: 51,
    nodes: 1,
    config: Config {
      servers: 1,
      drift_limit: 500_000,
      poll_every: 55,
      wait: 8,
      retry: each(none, 7),
    },
    drift: 500_000,
    faults: Faults {
      crashes: [window("1@50us..50us")],
      random_crashes: RandomCrashes { mean_uptime: 5, longest_downtime: 1 },
    },
  }

  expect rhythm_of(events_of(plan), 0).0.last_items(4) == [33, 41, 45, 50]
}

test "the messages are just the requests that a node logs, and their replies" (seed: Int) {
  var rng = random.new(seed), plan = scripted_plan(edit rng)
  plan.config.retry = draw_retry(plan.config.wait, edit rng)

  // Every reply that's sent then arrives, and is an event.
  plan.conditions = Conditions { ..calm.conditions, delay: 0 }
  plan.faults = Faults { cuts: plan.faults.cuts, outages: plan.faults.outages }
  expected = events_of(plan).sum(event => match event.what {
    :woke(_) if plan.faults.is_cut_off(event.node, event.time) => 0
    :woke(:polled(_)) => plan.config.servers
    :woke(:asked_again(_, asked)) => asked
    :received(_, _) => 1
    else => 0
  })

  expect run(plan, _ => {}).sent == expected
}

test "second requests are lost and repeated like any others" {
  var plan = with_retry(Plan { ..calm, nodes: 1, duration: 2 * second }, 300_000)
  plan.faults.cuts = [window("1@..300ms")]
  plan.conditions.repeat = 100.0
  expect run(plan, _ => {}) == Traffic { sent: 9, repeated: 9 }
  plan.conditions.loss = 100.0
  expect run(plan, _ => {}) == Traffic { sent: 3, lost: 3 }
}
