import random
import /src/sim/cluster { Plan }
import /src/sim/events { synced }
import /src/sim/model
import /src/sim/plans
import ./interlude { Follower }

pub fn timeline_of(seen: [Event], nodes: Size, duration: Int) -> Timeline {
  var follower = Follower.new(nodes), timeline = Timeline.new(nodes, duration)
  for event in seen { timeline.add(event, follower.follow(event)) }
  timeline
}

// Returns the row for a node with these times, and its statuses before and after each.
fn drawn(duration: Int, steps: [(Int, Status, Status)]) -> Text {
  seen = steps.map(((time, before, after)) => Event { time, node: 0, what: :ended, before, after })
  timeline_of(seen, 1, duration).text().lines()[1].trim_prefix("   1  ")
}

test "a column shows the worst that happened in it" {
  right = synced(0, 600)
  expect drawn(600, [
    (0, :down, :up(:unknown)),
    (20, :up(:unknown), right),
    (45, right, :down),
    (46, :down, right),
    (600, right, right),
  ]) == "??==x" + "=".repeat(55)
}

test "a run that's shorter than the chart still fills it" {
  expect drawn(2, [(1, :down, :up(:unknown)), (2, :up(:unknown), :up(:unknown))])
    == "x".repeat(30) + "?".repeat(30)
}

test "a miss is drawn from when the interval leaves the true time until it comes back" {
  // This interval falls behind at 55, is replaced at 100, and is ahead from 200 until 255.
  expect drawn(600, [
    (0, :down, synced(-55, 55)),
    (100, synced(-55, 55), synced(100, 200)),
    (200, synced(100, 200), synced(255, 600)),
    (600, synced(255, 600), synced(255, 600)),
  ]) == "=====!!!!!==========!!!!!!" + "=".repeat(34)
}

test "a miss is drawn even if it's seen for only an instant" {
  expect drawn(600, [
    (0, :down, synced(0, 29)),
    (30, synced(0, 29), synced(0, 600)),
    (50, synced(0, 600), synced(700, 800)),
    (50, synced(700, 800), :down),
    (600, :down, :down),
  ]) == "==!==!" + "x".repeat(54)
}

// Clocks count whole microseconds, so an interval's end strays this far from a straight line.
const rounding = 3

// What the model of a node says of one column: its worst state, and the most by which its interval
// missed the true time. That's negative if it had room to spare.
data Truth { state: Int = 0, miss: Int? = none }

const states = ["=", "~", "?", "x"]

fn Truth.see(edit self, status: Status, time: Int) {
  @state = max(@state, match status {
    :up(:synced(_)) => 0
    :up(:holdover(_)) => 1
    :up(:unknown) => 2
    :down => 3
  })

  span = status.span() else return
  miss = max(span.earliest - time, time - span.latest)
  @miss = max(miss, @miss else miss)
}

// Asks the model at both ends of each part of a column that lies between two events.
fn true_columns(plan: Plan, own: [Event]) -> List<Truth> {
  width = plan.duration / 60
  nodes = model.replay(plan.config, own)
  var truths = List.filled(60, Truth {})
  for at in 1..own.size {
    var start = own[at - 1].time
    while start < own[at].time {
      end = min((start / width + 1) * width, own[at].time)
      for time in [start, end] {
        truths[start / width].see(nodes[at - 1]?.status(time) else :down, time)
      }

      start = end
    }
  }

  truths
}

test "each column shows the worst that was true of the node in it" (seed: Int) {
  var rng = random.new(seed), plan = plans.misled_plan(edit rng)
  plan.config.patience = each(none, 1)
  seen = plans.events_of(plan)
  timeline = timeline_of(seen, plan.nodes, plan.duration)
  for node in 0..plan.nodes {
    own = seen.filter(event => event.node == node)
    row = timeline.text().lines()[node + 1].last_bytes(60)
    expect row.contains("!") == own.any(event => event.is_wrong())
    for column, truth in true_columns(plan, own) {
      symbol = row[column..column + 1]
      if symbol == "!" {
        // A miss may last no time at all, if the node crashes just as it agrees.
        expect (truth.miss is some(miss) and miss > -rounding)
          or own.any(event => event.is_wrong() and event.time * 60 / plan.duration == column)
      } else {
        expect symbol == states[truth.state] and (truth.miss else 0) <= rounding
      }
    }
  }
}
