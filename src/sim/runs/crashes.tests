// Runs in which nodes crash and restart.
import random
import /src/node { Config }
import /src/sim/cluster { Plan }
import /src/sim/events { Event, count_replies, times_of }
import /src/sim/faults { Faults, RandomCrashes }
import /src/sim/plans { calm, events_of, harsh_plan, second, window }
import /src/sim/rules { check_rules }

test "replies to a poll from before a restart get no vote" {
  // The node restarts at once, with its first round's requests still on their way.
  plan = Plan {
    ..calm,
    duration: 2 * second,
    nodes: 1,
    faults: Faults { crashes: [window("1@1us..1us")] },
  }

  seen = events_of(plan)
  check_rules(plan, seen)
  expect count_replies(seen, :stale) == 3 and count_replies(seen, :counted) == 3
}

test "random crashes come at about the rate that was asked for" {
  random_crashes = RandomCrashes { mean_uptime: second / 2, longest_downtime: 0 }
  seen = events_of(Plan { ..calm, faults: Faults { random_crashes } })
  expect 100 < times_of(seen, what => what is :crashed).size < 140
}

test "a node stays down until the last of its crashes ends, and then starts a new rhythm" {
  plan = Plan { ..calm, faults: Faults { crashes: [window("1@20s..33s"), window("1@15s..25s")] } }
  seen = events_of(plan)
  check_rules(plan, seen)
  expect times_of(seen, what => what is :crashed) == [15]
  expect times_of(seen, what => what is :booted(_)) == [0, 33]
  expect times_of(seen, what => what is :woke(:polled(_))) == [0, 10, 33, 43, 53]
  expect seen.all(event => event.node == 0 or event.after != :down)
}

test "a node stays down when one crash begins as another ends, whichever is given first" {
  windows = [window("1@10s..20s"), window("1@20s..30s")]
  first = each(0, 1)
  plan = Plan { ..calm, faults: Faults { crashes: [windows[first], windows[1 - first]] } }
  seen = events_of(plan)
  expect times_of(seen, what => what is :crashed) == [10]
  expect times_of(seen, what => what is :booted(_)) == [0, 30]
}

test "a node polls once after two crashes at one instant, with or without a retry" {
  // With this seed, a random crash ties with the scripted one, and with an earlier life's alarm.
  plan = Plan {
    ..calm,
    seed: 325_592,
    duration: 51,
    nodes: 1,
    config: Config {
      servers: 1,
      drift_limit: 500_000,
      poll_every: 55,
      wait: 8,
      retry: each(none, 7),
    },
    drift: 500_000,
    faults: Faults {
      crashes: [window("1@50us..50us")],
      random_crashes: RandomCrashes { mean_uptime: 5, longest_downtime: 1 },
    },
  }

  polls = events_of(plan).filter(event => event.what is :woke(:polled(_)))
  expect polls.map(event => event.time).last_items(4) == [33, 41, 45, 50]
}

// Returns the start and end of each of a node's crashes. The run's end cuts the last one short.
fn downtimes_of(seen: [Event], node: Int) -> List<(Int, Int)> {
  own = seen.filter(event => event.node == node)
  var downtimes = List<(Int, Int)>()
  for at, event in own {
    if event.what is :crashed { downtimes.push((event.time, own[at + 1].time)) }
  }

  downtimes
}

// Joins the stretches that overlap or touch.
fn joined(stretches: [(Int, Int)]) -> List<(Int, Int)> {
  var whole = List<(Int, Int)>()
  for (start, end) in stretches.sorted() {
    if whole.last() is some((earlier_start, earlier_end)) and start <= earlier_end {
      whole[whole.size - 1] = (earlier_start, max(earlier_end, end))
    } else {
      whole.push((start, end))
    }
  }

  whole
}

test "crashes are one exactly when they overlap or touch, scripted or random" (seed: Int) {
  var rng = random.new(seed), plan = harsh_plan(edit rng)
  unscripted = events_of(plan)
  var crashes = List.filled_by(plan.nodes, node => downtimes_of(unscripted, node))

  // A script moves no random crash, so its windows can begin and end on their edges, or just off.
  edges = crashes.flat_map(own => own.map(crash => crash.0) + own.map(crash => crash.1)) + [0]
  times = edges.flat_map(edge => [edge - 1, edge, edge + 1]).filter(at => 0 <= at < plan.duration)
  for _ in 0..rng.between(1, 8) {
    node = rng.below(plan.nodes)
    end = times[rng.below(times.size)]
    start = min(times[rng.below(times.size)], end)
    crashes[node].push((start, end))
    plan.faults.crashes.push(window("{node + 1}@{start}us..{end}us"))
  }

  seen = events_of(plan)
  check_rules(plan, seen)
  for node, own in crashes { expect downtimes_of(seen, node) == joined(own) }
}
