// Runs in which nodes ask their silent servers again.
import random
import /src/drift
import /src/node { Config }
import /src/sim/cluster { Plan, run }
import /src/sim/events { Event, count_replies, is_ever_wrong, times_of }
import /src/sim/faults { Faults }
import /src/sim/network { Conditions, Traffic }
import /src/sim/plans { calm, draw_retry, events_of, misled_plan, scripted_plan, second, window }
import /src/sim/rules { check_rules }

fn with_retry(plan: Plan, retry: drift.Ticks?) -> Plan {
  Plan { ..plan, config: Config { ..plan.config, retry } }
}

test "asking again wins the votes that a short cut or outage cost" {
  faults = each(Faults { cuts: [window("1@..300ms")] }, Faults { outages: [window("2-3@..300ms")] })
  plan = with_retry(Plan { ..calm, faults }, 300_000)
  seen = events_of(plan)
  check_rules(plan, seen)
  expect times_of(seen, what => what is :woke(:asked_again(_, _))) == [0]
  expect seen.count(event => event.what == :woke(:closed(:agreed, 3))) == 12
}

test "a run in which every server votes in time is the same with a retry" {
  plan = with_retry(calm, 100_000)
  expect events_of(plan) == events_of(calm) and run(plan, _ => {}) == run(calm, _ => {})
}

test "first replies that come after the second requests make no node wrong" {
  plan = with_retry(Plan { ..calm, nodes: 20, margin: 0 }, 40_000)
  seen = events_of(plan)
  check_rules(plan, seen)
  expect count_replies(seen, :repeated) > 100 and not is_ever_wrong(seen)
}

// Returns when the node began each round, and when it closed each.
fn rhythm_of(seen: [Event], node: Int) -> (List<Int>, List<Int>) {
  own = seen.filter(event => event.node == node)
  polls = own.filter(event => event.what is :woke(:polled(_)))
  closes = own.filter(event => event.what is :woke(:closed(_, _)))
  (polls.map(event => event.time), closes.map(event => event.time))
}

test "asking again moves no poll and no close" (seed: Int) {
  var rng = random.new(seed)
  plan = misled_plan(edit rng)
  once = events_of(with_retry(plan, none))
  twice = events_of(with_retry(plan, draw_retry(plan.config.wait, edit rng)))
  for node in 0..plan.nodes { expect rhythm_of(twice, node) == rhythm_of(once, node) }
  if not twice.any(event => event.what is :woke(:asked_again(_, _))) { expect twice == once }
}

test "the messages are just the requests that a node logs, and their replies" (seed: Int) {
  var rng = random.new(seed), plan = scripted_plan(edit rng)
  plan.config.retry = draw_retry(plan.config.wait, edit rng)

  // Every reply that's sent then arrives, and is an event.
  plan.conditions = Conditions { ..calm.conditions, delay: 0 }
  plan.faults = Faults { cuts: plan.faults.cuts, outages: plan.faults.outages }
  expected = events_of(plan).sum(event => match event.what {
    :woke(_) if plan.faults.is_cut_off(event.node, event.time) => 0
    :woke(:polled(_)) => plan.config.servers
    :woke(:asked_again(_, asked)) => asked
    :received(_, _) => 1
    else => 0
  })

  expect run(plan, _ => {}).sent == expected
}

test "second requests are lost and repeated like any others" {
  var plan = with_retry(Plan { ..calm, nodes: 1, duration: 2 * second }, 300_000)
  plan.faults.cuts = [window("1@..300ms")]
  plan.conditions.repeat = 100.0
  expect run(plan, _ => {}) == Traffic { sent: 9, repeated: 9 }
  plan.conditions.loss = 100.0
  expect run(plan, _ => {}) == Traffic { sent: 3, lost: 3 }
}
