// Tests of the simulated world: its network, clocks and servers. Other subjects are in runs/.
import ./events { count_replies, is_ever_wrong, times_of }
import ./faults { RandomCrashes }
import ./plans { calm, events_of, second, window }
import ./rules { check_rules }

test "on a calm network, every round of every node agrees" {
  seen = events_of(calm)
  check_rules(calm, seen)
  expect seen.count(event => event.what == :woke(:closed(:agreed, 3))) == 12
  expect count_replies(seen, :counted) == 36 and not is_ever_wrong(seen)
}

test "a network that loses everything leaves the time unknown" {
  seen = events_of(Plan { ..calm, conditions: Conditions { ..calm.conditions, loss: 100.0 } })
  expect seen.all(event => event.after == :up(:unknown))
}

test "when every message is repeated, three replies in four get no vote" {
  seen = events_of(Plan { ..calm, conditions: Conditions { ..calm.conditions, repeat: 100.0 } })
  expect count_replies(seen, :counted) == 36 and count_replies(seen, :repeated) == 108
}

test "a node holds over while it's cut off, or most servers are down" {
  faults =
    each(Faults { cuts: [window("1@15s..45s")] }, Faults { outages: [window("2-3@15s..45s")] })
  plan = Plan { ..calm, faults }
  seen = events_of(plan)
  check_rules(plan, seen)
  expect times_of(seen, what => what is :woke(:closed(:no_majority, _))) == [21, 31, 41]
  expect times_of(seen, what => what is :woke(:closed(:agreed, _))) == [1, 11, 51]
}

test "a cut stops a node's requests, and replies that are already on their way" {
  plan = Plan { ..calm, faults: Faults { cuts: [window(each("1@..1us", "1@1us..1s"))] } }
  expect times_of(events_of(plan), what => what is :woke(:closed(:no_majority, 0))) == [1]
}

test "a seed always gives the same run" {
  expect events_of(calm) == events_of(calm)
  expect events_of(calm) != events_of(Plan { ..calm, seed: 2 })
}

test "a clock that breaks the drift limit is caught out" {
  expect is_ever_wrong(events_of(Plan { ..calm, drift: 100_000 }))
}

fn distinct_sorted(numbers: [Int]) -> List<Int> { Set.of(numbers).keys().sorted() }

// A world that was kinder than its options say would make every other test pass too easily.
test "clocks, readings and random downtimes take every value that's allowed, and no other" {
  plan = Plan {
    ..calm,
    nodes: 50,
    drift: 2,
    margin: 2,
    conditions: Conditions { ..calm.conditions, delay: 0 },
    faults: Faults {
      random_crashes: RandomCrashes { mean_uptime: 9 * second, longest_downtime: 2 },
    },
  }

  var rates = List<Int>(), errors = List<Int>(), downtimes = List<Int>()
  var crashed_at = Map<Int, Int>()
  for event in events_of(plan) {
    match event.what {
      :crashed => crashed_at[event.node] = event.time
      :booted(rate) => {
        rates.push(rate)
        if crashed_at.get(event.node) is some(time) { downtimes.push(event.time - time) }
      }
      :received(reply, _) => errors.push(reply.reading.time - event.time)
      :woke(_) | :ended => {}
    }
  }

  expect distinct_sorted(rates) == [-2, -1, 0, 1, 2]
  expect distinct_sorted(errors) == [-2, -1, 0, 1, 2]
  expect distinct_sorted(downtimes) == [0, 1, 2]
}
