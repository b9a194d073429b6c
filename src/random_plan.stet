// Makes up a plan from a seed.
import random
import ./herd { Cow }
import ./plan { Action, Incident, Plan, Target }

pub data Recipe {
  herd_size: Cow,
  length: Duration,
  orders: Size,
  lifts: Size = 0,
  crashes: Size,
  cuts: Size,
} where length >= 0s

pub fn make(recipe: Recipe, seeded: random.Rng) -> Plan {
  var rng = copy seeded
  var incidents = List<Incident>()
  for cow in 1..=recipe.herd_size {
    var time = between(edit rng, 0s, 6h)
    while time < recipe.length {
      incidents.push(Incident { at: plan.start + time, action: :visit(cow) })
      time += between(edit rng, 2h, 8h)
    }
  }

  var orders = List<(Cow, Duration)>()
  for _ in 0..recipe.orders {
    cow = Cow(rng.between(1, recipe.herd_size))
    action = Action.divert(cow, 24h * rng.between(1, 4))
    time = between(edit rng, 0s, recipe.length)
    incidents.push(Incident { at: plan.start + time, action })
    orders.push((cow, time))
  }

  // A barn is idle most of the time, and a fault then would show nothing. So each one comes just
  // after a request.
  busy_times = incidents.map(incident => incident.at)
  for index in 0..recipe.crashes + recipe.cuts {
    busy_at = rng.choice(busy_times) else (plan.start + between(edit rng, 0s, recipe.length))
    action = if index < recipe.crashes { nth_crash(index, edit rng) } else { any_cut(edit rng) }
    incidents.push(Incident { at: busy_at + between(edit rng, 0s, 1s), action })
  }

  // Lifts are drawn last, so that the rest of the plan is the same with or without them.
  for _ in 0..recipe.lifts {
    (cow, ordered) = rng.choice(orders) else break
    time = between(edit rng, ordered, recipe.length)
    incidents.push(Incident { at: plan.start + time, action: :lift(cow) })
  }

  Plan { herd_size: recipe.herd_size, incidents, ends_at: plan.start + recipe.length }
}

// The kinds take turns, so that even a few crashes show them all.
fn nth_crash(index: Int, edit rng: random.Rng) -> Action {
  lasting = 1s * rng.between(30, 600)
  match index % 4 {
    2 => :crash(:standby, lasting)
    1 => :crash_mid_copy(lasting)
    else => :crash(:primary, lasting)
  }
}

fn any_cut(edit rng: random.Rng) -> Action {
  target: Target = match rng.below(4) {
    0 => :standby
    1 => :node(:arbiter)
    else => :primary
  }

  :cut(target, 1s * rng.between(1, 60))
}

fn between(edit rng: random.Rng, low: Duration, high: Duration) -> Duration {
  require low <= high

  1ms * rng.between(low.ms(), high.ms())
}
