// Checks the rules on drawn runs. Each test says only what kind of run to draw.
import random
import /src/sim/cluster { Plan }
import /src/sim/events { is_ever_wrong }
import /src/sim/network { Conditions }
import /src/sim/plans { add_liars, add_passing_lies, events_of, harsh_plan, scripted_plan }
import /src/sim/rules { check_rules }

// How a kind of run differs from a `harsh_plan`.
data Recipe {
  is_scripted: Bool = false,  // Crashes, cuts and outages come and go.
  is_reliable: Bool = false,  // Every message arrives in time.
  is_patient: Bool = false,
  has_lasting_lies: Bool = false,
  passing_lies: Int = 0,  // How many batches of them to draw.
  all_may_lie: Bool = false,  // Otherwise only a minority may.
  wild_clocks: F64 = 0.0,  // The chance that clocks drift as much as any can, whatever the limit.
}

fn Recipe.draw(self, seed: Int) -> Plan {
  var rng = random.new(seed)
  var plan = if @is_scripted { scripted_plan(edit rng) } else { harsh_plan(edit rng) }
  if @is_reliable {
    delay = (plan.config.wait - 1) / 3
    plan.conditions = Conditions { ..plan.conditions, loss: 0.0, late: 0.0, delay }
  }

  liars = if @all_may_lie { plan.config.servers } else { (plan.config.servers - 1) / 2 }
  if @has_lasting_lies { add_liars(edit plan, liars, edit rng) }
  for _ in 0..@passing_lies { add_passing_lies(edit plan, liars, edit rng) }
  if @wild_clocks > 0.0 and rng.chance(@wild_clocks) { plan.drift = 500_000 }
  if @is_patient { plan.config.patience = rng.below(4) }
  plan
}

fn check_drawn_run(seed: Int, recipe: Recipe) {
  plan = recipe.draw(seed)
  seen = events_of(plan)
  check_rules(plan, seen)

  // Rule 6 of NOTES.md holds too, if most servers are honest and the clocks keep to the limit.
  if not recipe.all_may_lie and recipe.wild_clocks == 0.0 {
    expect not is_ever_wrong(seen)
    expect not seen.any(event => event.is_dispute())
  }
}

test "the rules hold, and no node is wrong, through any losses and crashes" (seed: Int) {
  check_drawn_run(seed, Recipe {})
}

test "a minority of liars never makes a node wrong" (seed: Int) {
  check_drawn_run(seed, Recipe { has_lasting_lies: true })
}

test "no script makes a node wrong, if only a minority ever lies" (seed: Int) {
  check_drawn_run(seed, Recipe { is_scripted: true, passing_lies: 1 })
}

test "a patient node is never wrong and disputes nothing, if only a minority lies" (seed: Int) {
  recipe = Recipe { is_scripted: true, is_patient: true, has_lasting_lies: true, passing_lies: 1 }
  check_drawn_run(seed, recipe)
}

const unfair = Recipe { is_scripted: true, passing_lies: 1, all_may_lie: true }

test "the other rules hold even if every server lies and the clocks break the limit" (seed: Int) {
  check_drawn_run(seed, Recipe { has_lasting_lies: true, all_may_lie: true, wild_clocks: 1.0 })
}

test "the other rules hold through any script, and a fooled node recovers" (seed: Int) {
  check_drawn_run(seed, Recipe { ..unfair, wild_clocks: 0.25 })
}

test "on a reliable network, a round only fails for a scripted fault" (seed: Int) {
  check_drawn_run(seed, Recipe { ..unfair, is_reliable: true })
}

test "a patient node keeps the other rules, whatever the servers and clocks do" (seed: Int) {
  check_drawn_run(seed, Recipe { ..unfair, is_patient: true, passing_lies: 3, wild_clocks: 0.25 })
}
