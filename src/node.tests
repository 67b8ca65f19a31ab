import ./estimate { Reading }
import ./round { Attempt }

const config = Config { servers: 3, drift_limit: 100_000, poll_every: 1000, wait: 100 }

fn reply(round: Int, server: Int, time: Int, attempt: Attempt = :first) -> Reply {
  Reply { round: RoundId(round), attempt, server, reading: Reading { time, margin: 10 } }
}

// Runs the next round, in which the first servers reply at once with these times.
fn Node.run_round(edit self, edit storage: Disk, times: [Int]) -> Step? {
  now = @alarm()
  :polled(id) = @wake(now, edit storage) else panic("a round was already open")
  for server, time in times {
    expect @receive(reply(Int(id), server, time), now) == :counted
  }

  @wake(@alarm(), edit storage)
}

test "the time is unknown until a majority agrees" {
  var storage = Disk.new(), node = Node.boot(config)
  expect node.time(0) == :unknown
  expect node.run_round(edit storage, [5000]) == :closed(:no_majority, 1)
  expect node.run_round(edit storage, [5000, 6000, 7000]) == :closed(:no_majority, 3)
  expect node.time(1100) == :unknown
  expect node.run_round(edit storage, [5000, 5000, 7000]) == :closed(:agreed, 3)
  expect node.time(2100) == :synced(Interval { earliest: 5075, latest: 5127 })
}

test "a node polls at once, and then keeps its rhythm" {
  var storage = Disk.new(), node = Node.boot(config)
  expect node.wake(0, edit storage) == :polled(RoundId(1))
  expect node.wake(99, edit storage) == none
  expect node.wake(100, edit storage) == :closed(:no_majority, 0)
  expect node.wake(999, edit storage) == none
  expect node.wake(1000, edit storage) == :polled(RoundId(2))
}

test "a late close doesn't put off the next poll, and a late poll still gets its whole wait" {
  var storage = Disk.new(), node = Node.boot(config)
  _ = node.wake(0, edit storage)
  expect node.wake(700, edit storage) == :closed(:no_majority, 0) and node.alarm() == 1000
  expect node.wake(3500, edit storage) == :polled(RoundId(2)) and node.alarm() == 3600
  expect node.wake(3600, edit storage) == :closed(:no_majority, 0) and node.alarm() == 4500
}

test "holdover widens, ignores a lone precise server, and ends with the next majority" {
  var storage = Disk.new(), node = Node.boot(config)
  expect node.run_round(edit storage, [5000, 5000]) == :closed(:agreed, 2)
  expect node.run_round(edit storage, []) == :closed(:no_majority, 0)
  expect node.time(1100) == :holdover(Interval { earliest: 5964, latest: 6238 })
  expect node.run_round(edit storage, [7000]) == :closed(:no_majority, 1)
  expect node.time(2100) == :holdover(Interval { earliest: 6853, latest: 7349 })
  expect node.run_round(edit storage, [8000, 8000]) == :closed(:agreed, 2)
  expect node.time(3100) == :synced(Interval { earliest: 8075, latest: 8127 })
}

test "a majority overrules the interval that the node held" {
  var storage = Disk.new(), node = Node.boot(config)
  _ = node.run_round(edit storage, [5000, 5000])
  _ = node.run_round(edit storage, [1000, 1000])
  expect node.time(1100) == :synced(Interval { earliest: 1075, latest: 1127 })
}

test "one server can't make a majority by repeating itself" {
  var storage = Disk.new(), node = Node.boot(config)
  _ = node.wake(0, edit storage)
  expect node.receive(reply(1, 0, 5000), 1) == :counted
  expect node.receive(reply(1, 0, 5000), 2) == :repeated
  expect node.receive(reply(1, 0, 5001), 3) == :repeated
  expect node.wake(100, edit storage) == :closed(:no_majority, 1)
  expect node.receive(reply(1, 1, 5000), 101) == :stale
}

test "a restarted node has no time, and takes no reply to its last life's poll" {
  var storage = Disk.new(), node = Node.boot(config)
  _ = node.run_round(edit storage, [5000, 5000])
  expect node.wake(1000, edit storage) == :polled(RoundId(2))

  node = Node.boot(config)
  expect node.time(0) == :unknown
  expect node.receive(reply(2, 0, 6000), 0) == :stale
  expect node.wake(0, edit storage) == :polled(RoundId(3))
  for round in 1..=2 {
    for server in 0..3 { expect node.receive(reply(round, server, 6000), 1) == :stale }
  }

  expect node.wake(100, edit storage) == :closed(:no_majority, 0)
  expect node.time(100) == :unknown
}

fn patient_node(patience: Patience) -> Node { Node.boot(Config { ..config, patience }) }

test "a patient node claims just what an offer shares with its interval" {
  var storage = Disk.new(), node = patient_node(0)
  expect node.run_round(edit storage, [5000, 5000]) == :closed(:agreed, 2)
  expect node.time(1100) == :synced(Interval { earliest: 5964, latest: 6238 })

  // This offer is from 6238 to 6290.
  expect node.run_round(edit storage, [6163, 6163]) == :closed(:agreed, 2)
  expect node.time(1100) == :synced(Interval { earliest: 6238, latest: 6238 })
}

test "a patient node refuses that many offers, whatever rounds fail between, and then steps" {
  var storage = Disk.new(), node = patient_node(2)
  _ = node.run_round(edit storage, [5000, 5000])
  expect node.run_round(edit storage, [6164, 6164]) == :closed(:refused(1), 2)
  expect node.time(1100) == :holdover(Interval { earliest: 5964, latest: 6238 })
  expect node.run_round(edit storage, []) == :closed(:no_majority, 0)
  expect node.run_round(edit storage, [1000, 1000]) is :closed(:refused(_), 2)
  expect node.run_round(edit storage, []) == :closed(:no_majority, 0)
  expect node.run_round(edit storage, [1000, 1000]) is :closed(:stepped(_), 2)
  expect node.time(5100) == :synced(Interval { earliest: 1075, latest: 1127 })
}

test "sharing and stepping both give a node its patience back" {
  var storage = Disk.new(), node = patient_node(1)
  _ = node.run_round(edit storage, [5000, 5000])
  expect node.run_round(edit storage, [0, 0]) is :closed(:refused(_), _)
  expect node.run_round(edit storage, [7000, 7000]) == :closed(:agreed, 2)
  for _ in 0..2 {
    expect node.run_round(edit storage, [0, 0]) is :closed(:refused(_), _)
    expect node.run_round(edit storage, [0, 0]) is :closed(:stepped(_), _)
  }
}

fn retrying_node() -> Node { Node.boot(Config { ..config, retry: 40 }) }

test "a node asks its silent servers again once in each round, and keeps its rhythm" {
  var storage = Disk.new(), node = retrying_node()
  _ = node.wake(0, edit storage)
  _ = node.receive(reply(1, 1, 5000), 0)
  expect node.ask_again(39) == none
  expect node.ask_again(each(40, 99)) == :asked_again(RoundId(1), 2)
  expect [0, 1, 2].filter(server => node.awaits(server)) == [0, 2]
  expect node.ask_again(99) == none and node.alarm() == 100
  expect node.receive(reply(1, 2, 5099, :second), 99) == :counted
  expect node.wake(100, edit storage) == :closed(:agreed, 2) and node.alarm() == 1000
  expect node.wake(1000, edit storage) == :polled(RoundId(2)) and node.retry_alarm() == 1040
}

test "a node that has every vote asks nobody again" {
  var storage = Disk.new(), node = retrying_node()
  _ = node.wake(0, edit storage)
  for server in 0..3 { _ = node.receive(reply(1, server, 5000), 0) }
  expect node.ask_again(40) == none and node.alarm() == 100
}

test "a node that sleeps until the deadline closes its round without asking again" {
  var storage = Disk.new(), node = retrying_node()
  _ = node.wake(0, edit storage)
  expect node.ask_again(100) == none
  expect node.wake(100, edit storage) == :closed(:no_majority, 0) and node.alarm() == 1000
}
