import random
import /src/disk { RoundId }
import /src/estimate { Reading }
import /src/round { Reply }
import /src/sim/events { Happening, holdover, synced }
import /src/sim/faults { Window }
import /src/sim/model
import /src/sim/plans
import ./interlude { Follower }
import ./timeline { timeline_of }

fn event_at(time: Int, what: Happening, before: Status, after: Status) -> Event {
  Event { time, node: 0, what, before, after }
}

fn summary_of(seen: [Event], nodes: Size = 1) -> Summary {
  var follower = Follower.new(nodes), summary = Summary.new(nodes)
  for event in seen { summary.add(event, follower.follow(event)) }
  summary
}

test "each stretch of time and each reply goes in its own column" {
  var seen = List<Event>()
  reply = Reply {
    round: RoundId(1),
    attempt: :first,
    server: 0,
    reading: Reading { time: 0, margin: 0 },
  }

  seen.push(event_at(0, :booted(0), :down, :up(:unknown)))
  for _ in 0..4 {
    seen.push(event_at(1, :received(reply, :counted), :up(:unknown), :up(:unknown)))
  }

  for _ in 0..3 {
    seen.push(event_at(2, :received(reply, :repeated), :up(:unknown), :up(:unknown)))
  }

  for _ in 0..2 {
    seen.push(event_at(3, :received(reply, :stale), :up(:unknown), :up(:unknown)))
  }

  seen.push(event_at(100, :woke(:closed(:agreed, 4)), :up(:unknown), synced(90, 110)))
  seen.push(event_at(500, :woke(:closed(:no_majority, 0)), synced(480, 520), holdover(480, 520)))
  seen.push(event_at(800, :crashed, holdover(770, 830), :down))
  seen.push(event_at(1000, :ended, :down, :down))
  expect summary_of(seen).text(Traffic { sent: 9, lost: 3, repeated: 2, late: 1 }) == """
    node  synced  holdover  unknown   down  crashes  agreed  votes  repeated  stale    widest   typical  wrong
       1   40.0%     30.0%    10.0%  20.0%        1     1/2      4         3      2  ±0.030ms  ±0.015ms   0.0%

    Messages: 9 sent, 3 lost, 2 repeated, 1 held up.
    No node claimed an interval that missed the true time.

    """
}

test "the verdict names the first miss, even if that event mends it" {
  summary = summary_of([
    event_at(5000, :woke(:closed(:agreed, 3)), synced(0, 4999), synced(0, 5000)),
    event_at(9000, :ended, synced(9001, 9500), synced(9001, 9500)),
  ])

  expect summary.verdict()
    == "WRONG: node 1's interval missed the true time, first seen at 0:00:00.005000."
}

// Returns what the first node's row has under this heading.
fn Summary.cell(self, heading: Text) -> Text {
  @tallies[0].row(1)[headings.find(heading) else panic("there's no such column")]
}

fn typical_of(widths: [Int]) -> Text {
  var seen = List<Event>()
  seen.push(event_at(1, :woke(:closed(:no_majority, 0)), :up(:unknown), :up(:unknown)))
  for width in widths {
    seen.push(event_at(1, :woke(:closed(:no_majority, 0)), holdover(0, width), holdover(0, width)))
  }

  summary_of(seen).cell("typical")
}

test "typical rounds only the mean, and leaves out rounds that leave the time unknown" {
  expect typical_of([]) == "-"
  expect typical_of([1, 3]) == "±0.001ms"
  expect typical_of([2, 2, 3]) == "±0.002ms"
  expect typical_of([2_000_000, 2_000_001]) == "±1.001s"
}

test "typical is exact when the widths add up to more than 64 bits" {
  expect typical_of(List.filled(10_000, 6_000_000_000_000_000)) == "±3000000000.000s"
}

test "wrong adds up the time ahead and the time behind, between events too" {
  // This interval stands still. It's ahead for the first 20, and behind from 51 on.
  summary = summary_of([
    event_at(0, :woke(:closed(:agreed, 1)), :up(:unknown), synced(20, 50)),
    event_at(100, :ended, synced(20, 50), synced(20, 50)),
  ])

  expect summary.cell("wrong") == "69.0%" and summary.cell("synced") == "100.0%"
}

test "events at one instant add nothing to wrong" {
  summary = summary_of([
    event_at(0, :woke(:closed(:agreed, 1)), :up(:unknown), synced(20, 50)),
    event_at(0, :woke(:polled(RoundId(2))), synced(20, 50), synced(20, 50)),
    event_at(10, :ended, synced(30, 60), synced(30, 60)),
  ])

  expect summary.cell("wrong") == "100.0%"
}

test "wrong shows a miss of one microsecond that lasts no time" {
  summary = summary_of([
    event_at(5, :woke(:closed(:agreed, 1)), :up(:unknown), synced(6, 9)),
    event_at(5, :crashed, synced(6, 9), :down),
    event_at(10, :ended, :down, :down),
  ])

  expect summary.cell("wrong") == "<0.1%" and summary.cell("synced") == "0.0%"
}

test "wrong is the time for which the model of a node misses" (seed: Int) {
  // The run has to be short enough to ask the model about every microsecond.
  var rng = random.new(seed), plan = plans.misled_plan(edit rng)
  while plan.duration > 3000 { plan = plans.misled_plan(edit rng) }
  plan.config.patience = each(none, 1)
  own = plans.events_of(plan).filter(event => event.node == 0)

  // Rounding leaves it in doubt whether an end that's within 3 microseconds missed.
  nodes = model.replay(plan.config, own)
  var surely = 0, maybe = 0
  for at in 1..own.size {
    for time in own[at - 1].time..own[at].time {
      span = nodes[at - 1]?.status(time).span() else continue
      miss = max(span.earliest - time, time - span.latest)
      if miss > 3 { surely += 1 }
      if miss > -3 { maybe += 1 }
    }
  }

  expect surely <= summary_of(own).tallies[0].wrong <= maybe
}

test "the table, the timeline and the verdict agree on who missed" (seed: Int) {
  // The nodes go down for good, and the run may go on, so that their misses are shares of any size.
  var rng = random.new(seed), plan = plans.misled_plan(edit rng)
  plan.config.patience = each(none, 1)
  plan.faults.crashes.push(Window { first: 1, last: plan.nodes, start: (plan.duration - 1) * 1us })
  scale = each(1, 500, 1_000_000)
  plan.duration *= scale
  if edit plan.faults.random_crashes is some(crashes) { crashes.mean_uptime *= scale }

  seen = plans.events_of(plan)
  chart = timeline_of(seen, plan.nodes, plan.duration)
  report = summary_of(seen, plan.nodes).text(Traffic {})
  for node in 0..plan.nodes {
    has_missed = seen.any(event => event.node == node and event.is_wrong())
    expect report.lines()[node + 1].ends_with(" 0.0%") == not has_missed
    expect chart.text().lines()[node + 1].contains("!") == has_missed
  }

  expect report.contains("WRONG") == seen.any(event => event.is_wrong())
}
