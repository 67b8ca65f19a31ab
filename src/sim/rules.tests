// Checks a run's events against the rules in NOTES.md.
import /src/disk { RoundId }
import ./cluster { Plan }
import ./events { Event, Status }
import ./model
import ./script

// What an observer knows of one node, from its events alone.
type Watch {
  polls: Set<Int> = Set(),
  current: RoundId? = none,
  voters: Set<Int> = Set(),
  early_voters: Map<Int, Set<Int>> = Map(),  // By round, who had voted when the node asked again.
  last: Status = :down,
  refusals: Int = 0,
}

// Checks rules 1 to 5, 7, 8 and 10 of NOTES.md, which have to hold however bad the servers and
// clocks are. A node that did nothing would keep those, so the run also has to match the model and
// the script.
pub fn check_rules(plan: Plan, seen: [Event]) {
  model.check_run(plan.config, seen)
  script.check_run(plan, seen)
  var watches = List.filled(plan.nodes, Watch {})
  expect seen.map(event => event.time).is_sorted()
  for event in seen {
    edit watch = watches[event.node]
    check_coasting(watch.last, event.before)
    if plan.config.patience is some(patience) { watch.check_patience(patience, event) }
    match event.what {
      :booted(_) => expect event.before == :down and event.after == :up(:unknown)
      :crashed => {
        expect event.before != :down and event.after == :down
        watch.current = none
      }
      :woke(:polled(id)) => {
        expect not watch.polls.has(Int(id)) and event.after == event.before
        watch.polls.add(Int(id))
        watch.current = id
        watch.voters = Set()
      }
      :woke(:asked_again(id, asked)) => {
        expect watch.current == id and not watch.early_voters.has(Int(id))
        expect asked > 0 and event.after == event.before
        watch.early_voters[Int(id)] = watch.voters
      }
      :received(reply, fate) => {
        expect event.after == event.before
        if reply.attempt is :second {
          expect watch.early_voters.get(Int(reply.round))?.has(reply.server) == false
        }

        if fate is :counted {
          expect watch.current == reply.round and not watch.voters.has(reply.server)
          watch.voters.add(reply.server)
        }
      }
      :woke(:closed(:agreed | :stepped(_), replies)) => {
        expect replies == watch.voters.size and 2 * replies > plan.config.servers
        expect event.after is :up(:synced(_))
        watch.current = none
      }
      :woke(:closed(:no_majority | :refused(_), replies)) => {
        expect replies == watch.voters.size and event.after.span() == event.before.span()
        expect event.after is :up(:holdover(_)) | :up(:unknown)
        watch.current = none
      }
      :ended => expect event.after == event.before
    }

    watch.last = event.after
  }
}

fn Watch.check_patience(edit self, patience: Int, event: Event) {
  if event.what is :woke(:closed(:stepped(_), _)) {
    expect @refusals == patience
  } else if event.what is not :crashed and event.before.span() is some(before) {
    expect event.after.span() is some(after)
      and before.earliest <= after.earliest
      and after.latest <= before.latest
  }

  if event.what is :woke(:closed(:refused(_), _)) { @refusals += 1 }
  if event.what is :woke(:closed(:agreed | :stepped(_), _)) | :crashed { @refusals = 0 }
}

// Between its events, a node neither gains nor loses an interval. It never narrows one, or
// moves one back.
fn check_coasting(earlier: Status, later: Status) {
  match (earlier, later) {
    (:up(:synced(a)), :up(:synced(b))) | (:up(:holdover(a)), :up(:holdover(b))) =>
      expect b.latest - b.earliest >= a.latest - a.earliest and b.earliest >= a.earliest
    else => expect earlier == later
  }
}
