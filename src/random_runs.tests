// Plays random plans, and audits each run. The counts show that the runs reach what they're for.
import random
import ./audits { audit_refusals, audit_report, audit_run, audit_tears }
import ./herd { Cow }
import ./network { Conditions }
import ./plan { Action, Incident, Plan, Target }
import ./protocol { Machine }
import ./random_plan { Recipe }
import ./simulation { Entry, play_plan }

fn play_recipe(
  recipe: Recipe,
  conditions: Conditions,
  seed: Int,
  interval: Duration,
  at_once: Bool,
) -> List<Entry> {
  the_plan = random_plan.make(recipe, random.stream(seed, 0))
  play_plan(the_plan, conditions, random.stream(seed, 1), interval, at_once)
}

test "through many faults, no treated milk is kept, no cow is overmilked, and all are answered" {
  set_time_limit(120s)
  recipe = Recipe { herd_size: 30, length: 14h, orders: 20, crashes: 60, cuts: 60 }
  at_once = each(false, true)
  var survivals = 0
  for seed in 0..12 {
    conditions = Conditions { latency: 40ms * (seed % 4), loss: 15 * (seed % 3), repeats: 20 }
    entries = play_recipe(recipe, conditions, seed, 5s, at_once)
    audit_run(entries)
    survivals += audits.count_survivals(entries)
  }

  expect survivals >= 100
}

test "a short run that's crowded with faults keeps the rules too" (seed: Int, faults: u8) {
  recipe = Recipe { herd_size: 200, length: 5m, orders: 20, crashes: faults % 8, cuts: faults / 8 }
  conditions = Conditions { latency: 20ms, loss: 10, repeats: 10 }
  audit_run(play_recipe(recipe, conditions, seed, 2s, each(false, true)))
}

// What a script can say and a made-up plan doesn't: ties, faults that take no time or overlap, any
// node as a target, and orders that end at once.
fn scripted_incident(edit rng: random.Rng) -> Incident {
  cow = Cow(1 + 4 * rng.below(3))
  lasting = 1s * rng.below(4) * rng.below(8)
  target: Target = match rng.below(6) {
    0 => :primary
    1 => :standby
    2 => :node(:arbiter)
    else => :node(:controller(Machine(rng.below(3))))
  }

  action: Action = match rng.below(8) {
    0..=2 => :visit(cow)
    3 | 4 => :divert(cow, lasting)
    5 => :crash(target, lasting)
    6 => :crash_mid_copy(lasting)
    else => :cut(target, lasting)
  }

  Incident { at: plan.start + 1s * rng.below(40), action }
}

test "a script that's crowded with ties and odd faults keeps the rules too" {
  set_time_limit(120s)
  at_once = each(false, true)
  for seed in 0..1000 {
    var rng = random.new(seed)
    incidents = List.filled_by(rng.below(30), _ => scripted_incident(edit rng))
    conditions = Conditions { latency: 500ms * (seed % 2), loss: 10 * (seed % 3), repeats: 20 }
    the_plan = Plan { herd_size: 9, incidents, ends_at: plan.start + 40s }
    audit_run(play_plan(the_plan, conditions, random.stream(seed, 1), 2s, at_once))
  }
}

test "a made-up day with lifts keeps the rules too" {
  set_time_limit(120s)
  recipe = Recipe { herd_size: 30, length: 14h, orders: 40, lifts: 40, crashes: 60, cuts: 60 }
  at_once = each(false, true)
  for seed in 0..4 {
    conditions = Conditions { latency: 40ms * seed, loss: 15, repeats: 20 }
    audit_run(play_recipe(recipe, conditions, seed, 5s, at_once))
  }
}

test "lifts keep the rules when they tie with orders and visits, or overtake them" {
  set_time_limit(120s)
  at_once = each(false, true)
  var freed = 0
  for seed in 0..1000 {
    var rng = random.new(seed)
    var incidents = List.filled_by(rng.below(30), _ => scripted_incident(edit rng))
    for _ in 0..rng.below(30) {
      cow = Cow(1 + 4 * rng.below(3))
      action: Action = if rng.below(3) == 0 { :divert_until_lifted(cow) } else { :lift(cow) }
      incidents.push(Incident { at: plan.start + 1s * rng.below(20), action })
    }

    rng.shuffle(edit incidents)
    conditions = Conditions { latency: 500ms * (seed % 2), loss: 10 * (seed % 3), repeats: 20 }
    the_plan = Plan { herd_size: 9, incidents, ends_at: plan.start + 40s }
    entries = play_plan(the_plan, conditions, random.stream(seed, 1), 2s, at_once)
    audit_run(entries)
    freed += audits.count_freed(entries)
  }

  expect freed >= 300
}

test "each treated milking is reported once, and no other, as orders and lifts race the answers" {
  set_time_limit(120s)
  at_once = each(false, true)
  var treated = 0, freed = 0
  for seed in 0..2000 {
    var rng = random.new(seed)
    incidents = List.filled_by(rng.below(30), _ => {
      cow = Cow(rng.between(1, 4))
      action: Action = match rng.below(12) {
        0..=3 => :visit(cow)
        4 | 5 => :divert(cow, 1s * rng.below(4))
        6 => :divert_until_lifted(cow)
        7 => :crash(:primary, 1s)
        else => :lift(cow)
      }

      Incident { at: plan.start + 500ms * rng.below(20), action }
    })

    conditions = Conditions { latency: 200ms * (seed % 2), loss: 15 * (seed % 3), repeats: 30 }
    the_plan = Plan { herd_size: 4, incidents, ends_at: plan.start + 10s }
    entries = play_plan(the_plan, conditions, random.stream(seed, 1), 2s, at_once)
    audit_run(entries)
    count = audits.treated_milkings(entries).size
    treated += count
    freed += audits.count_freed(entries) - count
  }

  expect treated >= 100 and freed >= 100
}

test "each mid-copy crash strikes the primary, and tears its checkpoint" {
  set_time_limit(120s)
  var tears = 0
  for seed in 0..600 {
    var rng = random.new(seed)
    incidents = List
      .filled_by(30, _ => scripted_incident(edit rng))
      .filter(incident => incident.action is not :crash(_, _))
    conditions = Conditions {
      latency: 50ms * (seed % 4).pow(3),
      loss: 10 * (seed % 3),
      repeats: 20,
    }

    the_plan = Plan { herd_size: 9, incidents, ends_at: plan.start + 40s }
    entries = play_plan(the_plan, conditions, random.stream(seed, 1), 2s, at_once: false)
    audit_tears(entries)
    tears += entries.count(entry => entry.fact is :controller(_, :crashed))
  }

  expect tears >= 1000
}

test "the report is right even if the network is too bad for all to be answered" {
  recipe = Recipe { herd_size: 200, length: 10m, orders: 10, crashes: 4, cuts: 2 }
  conditions = Conditions { latency: 20ms, loss: each(70, 85, 95, 100), repeats: 10 }
  entries = play_recipe(recipe, conditions, each(1, 2), 2s, each(false, true))
  audit_refusals(entries)
  audit_report(entries)
}
