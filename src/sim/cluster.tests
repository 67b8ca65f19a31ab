import ./events { count_replies, is_ever_wrong, times_of }
import ./faults { Lie, RandomCrashes }
import ./plans { calm, draw_retry, events_of, misled_plan, scripted_plan, second, window }
import ./rules { check_rules }

test "on a calm network, every round of every node agrees" {
  seen = events_of(calm)
  check_rules(calm, seen)
  expect seen.count(event => event.what == :woke(:agreed(3))) == 12
  expect count_replies(seen, :counted) == 36 and not is_ever_wrong(seen)
}

test "a network that loses everything leaves the time unknown" {
  seen = events_of(Plan { ..calm, conditions: Conditions { ..calm.conditions, loss: 100.0 } })
  expect seen.all(event => event.after == :up(:unknown))
}

test "when every message is repeated, three replies in four get no vote" {
  seen = events_of(Plan { ..calm, conditions: Conditions { ..calm.conditions, repeat: 100.0 } })
  expect count_replies(seen, :counted) == 36 and count_replies(seen, :repeated) == 108
}

test "a seed always gives the same run" {
  expect events_of(calm) == events_of(calm)
  expect events_of(calm) != events_of(Plan { ..calm, seed: 2 })
}

test "a clock that breaks the drift limit is caught out" {
  expect is_ever_wrong(events_of(Plan { ..calm, drift: 100_000 }))
}

fn distinct_sorted(numbers: [Int]) -> List<Int> { Set.of(numbers).keys().sorted() }

// A world that was kinder than its options say would make every other test pass too easily.
test "clocks, readings and random downtimes take every value that's allowed, and no other" {
  plan = Plan {
    ..calm,
    nodes: 50,
    drift: 2,
    margin: 2,
    conditions: Conditions { ..calm.conditions, delay: 0 },
    faults: Faults {
      random_crashes: RandomCrashes { mean_uptime: 9 * second, longest_downtime: 2 },
    },
  }

  var rates = List<Int>(), errors = List<Int>(), downtimes = List<Int>()
  var crashed_at = Map<Int, Int>()
  for event in events_of(plan) {
    match event.what {
      :crashed => crashed_at[event.node] = event.time
      :booted(rate) => {
        rates.push(rate)
        if crashed_at.get(event.node) is some(time) { downtimes.push(event.time - time) }
      }
      :received(reply, _) => errors.push(reply.reading.time - event.time)
      :woke(_) | :ended => {}
    }
  }

  expect distinct_sorted(rates) == [-2, -1, 0, 1, 2]
  expect distinct_sorted(errors) == [-2, -1, 0, 1, 2]
  expect distinct_sorted(downtimes) == [0, 1, 2]
}

test "a node holds over while it's cut off, or most servers are down" {
  faults =
    each(Faults { cuts: [window("1@15s..45s")] }, Faults { outages: [window("2-3@15s..45s")] })
  plan = Plan { ..calm, faults }
  seen = events_of(plan)
  check_rules(plan, seen)
  expect times_of(seen, what => what is :woke(:no_majority(_))) == [21, 31, 41]
  expect times_of(seen, what => what is :woke(:agreed(_))) == [1, 11, 51]
}

test "a cut stops a node's requests, and replies that are already on their way" {
  plan = Plan { ..calm, faults: Faults { cuts: [window(each("1@..1us", "1@1us..1s"))] } }
  expect times_of(events_of(plan), what => what is :woke(:no_majority(0))) == [1]
}

test "one liar in three is outvoted, and two that collude fool the nodes" {
  for (liars, is_fooled) in [("3", false), ("2-3", true)] {
    plan = Plan { ..calm, faults: Faults { lies: [Lie { window: window(liars), offset: 2s }] } }
    seen = events_of(plan)
    check_rules(plan, seen)
    expect seen.count(event => event.what == :woke(:agreed(3))) == 12
    expect is_ever_wrong(seen) == is_fooled
  }
}

test "liars that take turns within one round count together" {
  // Never more than one server is lying, but with this seed each is asked during its turn.
  lies = ["1@..20ms", "2@20ms..1s"].map(turn => Lie { window: window(turn), offset: 2s })
  plan = Plan { ..calm, seed: 1, nodes: 1, faults: Faults { lies } }
  seen = events_of(plan)
  check_rules(plan, seen)
  expect is_ever_wrong(seen)
}

test "servers that all disagree leave the time unknown" {
  lies = [Lie { window: window("2"), offset: 2s }, Lie { window: window("3"), offset: -2s }]
  seen = events_of(Plan { ..calm, faults: Faults { lies } })
  expect seen.all(event => event.after == :up(:unknown))
}

// Leaves out what the nodes claimed, and what they made of each majority.
fn world_of(plan: Plan) -> List<(Int, Int, Happening)> {
  events_of(plan).map(
    event => (
      event.time,
      event.node,
      match event.what {
        :woke(:refused(replies, _) | :stepped(replies, _)) => :woke(:agreed(replies))
        else => event.what
      },
    )
  )
}

test "patience changes no poll, message or crash" (seed: Int) {
  var rng = random.new(seed)
  plan = misled_plan(edit rng)
  patient = Plan { ..plan, config: Config { ..plan.config, patience: rng.below(4) } }
  expect world_of(patient) == world_of(plan)
  expect run(patient, _ => {}) == run(plan, _ => {})
}

fn with_retry(plan: Plan, retry: drift.Ticks?) -> Plan {
  Plan { ..plan, config: Config { ..plan.config, retry } }
}

test "asking again wins the votes that a short cut or outage cost" {
  faults = each(Faults { cuts: [window("1@..300ms")] }, Faults { outages: [window("2-3@..300ms")] })
  plan = with_retry(Plan { ..calm, faults }, 300_000)
  seen = events_of(plan)
  check_rules(plan, seen)
  expect times_of(seen, what => what is :woke(:asked_again(_, _))) == [0]
  expect seen.count(event => event.what == :woke(:agreed(3))) == 12
}

test "a run in which every server votes in time is the same with a retry" {
  plan = with_retry(calm, 100_000)
  expect events_of(plan) == events_of(calm) and run(plan, _ => {}) == run(calm, _ => {})
}

test "first replies that come after the second requests make no node wrong" {
  plan = with_retry(Plan { ..calm, nodes: 20, margin: 0 }, 40_000)
  seen = events_of(plan)
  check_rules(plan, seen)
  expect count_replies(seen, :repeated) > 100 and not is_ever_wrong(seen)
}

// Returns when the node began each round, and when it closed each.
fn rhythm_of(seen: [Event], node: Int) -> (List<Int>, List<Int>) {
  own = seen.filter(event => event.node == node and event.what is :woke(_))
  polls = own.filter(event => event.what is :woke(:polled(_)))
  closes = own.filter(event => event.what is not :woke(:polled(_) | :asked_again(_, _)))
  (polls.map(event => event.time), closes.map(event => event.time))
}

test "asking again moves no poll and no close" (seed: Int) {
  var rng = random.new(seed)
  plan = misled_plan(edit rng)
  once = events_of(with_retry(plan, none))
  twice = events_of(with_retry(plan, draw_retry(plan.config.wait, edit rng)))
  for node in 0..plan.nodes { expect rhythm_of(twice, node) == rhythm_of(once, node) }
  if not twice.any(event => event.what is :woke(:asked_again(_, _))) { expect twice == once }
}

test "the messages are just the requests that a node logs, and their replies" (seed: Int) {
  var rng = random.new(seed), plan = scripted_plan(edit rng)
  plan.config.retry = draw_retry(plan.config.wait, edit rng)

  // Every reply that's sent then arrives, and is an event.
  plan.conditions = Conditions { ..calm.conditions, delay: 0 }
  plan.faults = Faults { cuts: plan.faults.cuts, outages: plan.faults.outages }
  expected = events_of(plan).sum(event => match event.what {
    :woke(_) if plan.faults.is_cut_off(event.node, event.time) => 0
    :woke(:polled(_)) => plan.config.servers
    :woke(:asked_again(_, asked)) => asked
    :received(_, _) => 1
    else => 0
  })

  expect run(plan, _ => {}).sent == expected
}

test "second requests are lost and repeated like any others" {
  var plan = with_retry(Plan { ..calm, nodes: 1, duration: 2 * second }, 300_000)
  plan.faults.cuts = [window("1@..300ms")]
  plan.conditions.repeat = 100.0
  expect run(plan, _ => {}) == Traffic { sent: 9, repeated: 9 }
  plan.conditions.loss = 100.0
  expect run(plan, _ => {}) == Traffic { sent: 3, lost: 3 }
}
