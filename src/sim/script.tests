// Checks a run against its scripted faults. This reads the windows for itself, and doesn't ask the
// simulator what they mean.
import /src/round { Attempt, Reply }
import ./cluster { Plan }
import ./events { Event }
import ./faults { Faults, Window }

// The true times from `first` to `last`, including both.
data Instants { first: Int, last: Int }

fn applies(window: Window, index: Int, time: Int) -> Bool {
  if window.end is some(end) and time * 1us >= end { return false }
  window.first - 1 <= index < window.last and time * 1us >= window.start
}

fn any_applies(windows: [Window], index: Int, time: Int) -> Bool {
  windows.any(window => applies(window, index, time))
}

// Nothing changes between the windows' edges, so these times stand for all of them.
fn Instants.samples(self, windows: [Window]) -> List<Int> {
  edges = windows.map(window => window.start) + windows.filter_map(window => window.end)
  edges.map(edge => edge.micros()).filter(time => @first < time <= @last) + [@first]
}

// Returns what the server adds to its readings at these instants, with none for being down.
fn offsets(faults: Faults, server: Int, during: Instants) -> List<Int?> {
  var found = List<Int?>()
  for time in during.samples(faults.outages + faults.lies.map(lie => lie.window)) {
    var offset: Int? = 0
    for lie in faults.lies {
      if applies(lie.window, server, time) { offset = lie.offset.micros() }
    }

    found.push(if any_applies(faults.outages, server, time) { none } else { offset })
  }

  found
}

pub fn check_run(plan: Plan, seen: [Event]) {
  for node in 0..plan.nodes {
    own = seen.filter(event => event.node == node)
    expect own.first()?.time == 0 and own.last()?.time == plan.duration
    for at in 1..own.size {
      check_downtime(plan.faults, own[at - 1], until: own[at].time)

      // It doesn't restart during a scripted crash, even for an instant.
      if own[at].what is :booted(_) {
        expect not any_applies(plan.faults.crashes, node, own[at].time)
      }
    }

    check_rounds(plan, own)
  }
}

// A node is down throughout its scripted crashes, and otherwise only for a random one.
fn check_downtime(faults: Faults, event: Event, until: Int) {
  if event.time == until { return }
  during = Instants { first: event.time, last: until - 1 }
  for time in during.samples(faults.crashes) {
    if any_applies(faults.crashes, event.node, time) {
      expect event.after == :down
    } else {
      expect event.after != :down or faults.random_crashes is not none
    }
  }
}

// Takes one node's events.
fn check_rounds(plan: Plan, own: [Event]) {
  is_in_limit = plan.drift <= plan.config.drift_limit
  var asked_at = Map<(Int, Attempt), Int>(), last_poll = 0, may_be_wrong = false
  for event in own {
    expect may_be_wrong or not event.before.is_wrong_at(event.time)
    this_round = Instants { first: last_poll, last: event.time }

    // It takes a wrong node or a wrong offer to make a dispute.
    if event.is_dispute() {
      expect event.before.is_wrong_at(event.time) or not is_good_round(plan, this_round)
    }

    match event.what {
      :woke(:polled(id)) => {
        asked_at[(Int(id), :first)] = event.time
        last_poll = event.time
      }
      :woke(:asked_again(id, _)) => asked_at[(Int(id), :second)] = event.time
      :received(reply, _) => {
        first = asked_at.get((Int(reply.round), reply.attempt)) else panic("nobody asked for this")
        check_reply(plan, event.node, reply, Instants { first, last: event.time })
      }
      // A node is only wrong after a round with too many liars, and the next good round mends it,
      // unless the node has patience and keeps a part of its interval.
      :woke(:closed(:agreed, _)) => {
        keeps_part = plan.config.patience is not none and event.before.span() is not none
        may_be_wrong = (keeps_part and may_be_wrong) or not is_good_round(plan, this_round)
      }
      :woke(:closed(:stepped(_), _)) => may_be_wrong = not is_good_round(plan, this_round)
      :woke(:closed(:no_majority, _)) => expect not (is_in_limit
        and loses_nothing(plan, event.node, this_round)
        and are_most(plan, this_round, told => told == 0))
      :woke(:closed(:refused(_), _)) | :booted(_) | :crashed | :ended => {}
    }

    expect may_be_wrong or not event.after.is_wrong_at(event.time)
  }
}

fn is_good_round(plan: Plan, during: Instants) -> Bool {
  plan.drift <= plan.config.drift_limit and are_most(plan, during, told => (told else 0) == 0)
}

// A reply crossed no cut, and holds what the script had its server say at some time in the trip.
fn check_reply(plan: Plan, node: Int, reply: Reply, trip: Instants) {
  expect not [trip.first, trip.last].any(time => any_applies(plan.faults.cuts, node, time))
  margin = reply.reading.margin
  expect plan.margin / 2 <= margin <= plan.margin
  expect offsets(plan.faults, reply.server, trip).any(told => {
    told is some(offset)
      and trip.first - margin <= reply.reading.time - offset <= trip.last + margin
  })
}

// Says whether most servers' offsets pass the test at all of these instants.
fn are_most(plan: Plan, during: Instants, passes: fn(Int?) -> Bool) -> Bool {
  servers = List.filled_by(plan.config.servers, server => offsets(plan.faults, server, during))
  2 * servers.count(told => told.all(passes)) > servers.size
}

// Says whether every request and reply of this round had to arrive in time, on the fastest clock.
fn loses_nothing(plan: Plan, node: Int, during: Instants) -> Bool {
  cuts = plan.faults.cuts
  longest_trip = (2 * plan.conditions.delay * (1_000_000 + plan.drift)).ceil_div(1_000_000)
  plan.conditions.loss == 0.0
    and plan.conditions.late == 0.0
    and longest_trip < plan.config.wait
    and not during.samples(cuts).any(time => any_applies(cuts, node, time))
}
