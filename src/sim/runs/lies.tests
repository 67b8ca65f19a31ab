// Runs in which servers lie, to nodes with and without patience.
import random
import /src/node { Config }
import /src/sim/cluster { Plan, run }
import /src/sim/events { Happening, is_ever_wrong }
import /src/sim/faults { Faults, Lie }
import /src/sim/plans { calm, events_of, misled_plan, window }
import /src/sim/rules { check_rules }

test "one liar in three is outvoted, and two that collude fool the nodes" {
  for (liars, is_fooled) in [("3", false), ("2-3", true)] {
    plan = Plan { ..calm, faults: Faults { lies: [Lie { window: window(liars), offset: 2s }] } }
    seen = events_of(plan)
    check_rules(plan, seen)
    expect seen.count(event => event.what == :woke(:closed(:agreed, 3))) == 12
    expect is_ever_wrong(seen) == is_fooled
  }
}

test "liars that take turns within one round count together" {
  // Never more than one server is lying, but with this seed each is asked during its turn.
  lies = ["1@..20ms", "2@20ms..1s"].map(turn => Lie { window: window(turn), offset: 2s })
  plan = Plan { ..calm, seed: 1, nodes: 1, faults: Faults { lies } }
  seen = events_of(plan)
  check_rules(plan, seen)
  expect is_ever_wrong(seen)
}

test "servers that all disagree leave the time unknown" {
  lies = [Lie { window: window("2"), offset: 2s }, Lie { window: window("3"), offset: -2s }]
  seen = events_of(Plan { ..calm, faults: Faults { lies } })
  expect seen.all(event => event.after == :up(:unknown))
}

// Leaves out what the nodes claimed, and what they made of each majority.
fn world_of(plan: Plan) -> List<(Int, Int, Happening)> {
  events_of(plan).map(
    event => (
      event.time,
      event.node,
      match event.what {
        :woke(:closed(_, replies)) if event.is_dispute() => :woke(:closed(:agreed, replies))
        else => event.what
      },
    )
  )
}

test "patience changes no poll, message or crash" (seed: Int) {
  var rng = random.new(seed)
  plan = misled_plan(edit rng)
  patient = Plan { ..plan, config: Config { ..plan.config, patience: rng.below(4) } }
  expect world_of(patient) == world_of(plan)
  expect run(patient, _ => {}) == run(plan, _ => {})
}
