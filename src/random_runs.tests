// Plays random plans, and judges each run only by what the barn asked and was told.
import random
import ./helpers { is_under }
import ./herd { Cow, Lift, Order, Request, Visit }
import ./network { Conditions, Network }
import ./plan { Action, Incident, Plan, Target }
import ./protocol { Machine }
import ./random_plan { Recipe }
import ./report_audit { audit_report, treated_milkings }
import ./simulation { Entry, play_plan }

fn play_recipe(
  recipe: Recipe,
  conditions: Conditions,
  seed: Int,
  interval: Duration,
  at_once: Bool,
) -> List<Entry> {
  the_plan = random_plan.make(recipe, random.stream(seed, 0))
  play_plan(the_plan, conditions, random.stream(seed, 1), interval, at_once)
}

// Every command answers something that was asked. Milk is drained only under an order that no lift
// had ended, of those acknowledged when she arrived. A cow is turned away only if the barn really
// did milk her. Here and below, an order goes by when it was sent, and not by the barn's date.
fn audit_refusals(entries: [Entry]) {
  var asked = Map<Request, Size>()  // how many lifts had been acknowledged by then
  var orders = List<Order>(), lifts = List<Lift>(), last_milked = Map<Cow, Moment>()
  for entry in entries {
    match entry.fact {
      :asked(request) => {
        asked[request] = lifts.size
        if request is :divert(order) { orders.push(Order { ..order, dated: entry.at }) }
      }
      :released(_, release) => {
        expect asked.has(release.command.request())
        if release.command is :confirm_lift(lift) { lifts.push(lift) }
        if release.command is :milk(visit, :drain) {
          expect orders.any(order => is_under(visit, order, lifts[..asked[:visit(visit)]]))
        }
      }
      :answered(:milk(visit, _), _) => last_milked[visit.cow] = visit.at
      :answered(:turn_away(visit), _) => {
        expect last_milked.get(visit.cow) is some(last) and last < visit.at < last + 6h
      }
      else => {}
    }
  }
}

// Returns how many times a cow was milked under an order that was older than the latest takeover.
fn audit(entries: [Entry]) -> Int {
  audit_refusals(entries)
  audit_report(entries)

  var acknowledged = List<(Moment, Order)>(), milked = List<Visit>()
  var sent_at = Map<Request, Moment>(), lifts = List<Lift>()
  var unanswered = 0, takeover_at = plan.start, survivals = 0
  for entry in entries {
    match entry.fact {
      :asked(request) => {
        unanswered += 1
        sent_at[request] = entry.at
        if request is :lift(lift) { lifts.push(lift) }
      }
      :answered(_, _) => unanswered -= 1
      :controller(_, :took_over(_, _, _)) => takeover_at = entry.at
      :released(_, release) => match release.command {
        :confirm(order) =>
          acknowledged.push((entry.at, Order { ..order, dated: sent_at[:divert(order)] }))
        :milk(visit, destination) => {
          for (since, order) in acknowledged {
            if is_under(visit, order, lifts) {
              expect destination == :drain
              if since <= visit.at and since < takeover_at { survivals += 1 }
            }
          }

          expect milked.all(
            other => other.cow != visit.cow or other == visit or (other.at - visit.at).abs() >= 6h
          )
          milked.push(visit)
        }
        :turn_away(_) | :confirm_lift(_) => {}
      }
      else => {}
    }
  }

  expect unanswered == 0
  survivals
}

test "through many faults, no treated milk is kept, no cow is overmilked, and all are answered" {
  set_time_limit(120s)
  recipe = Recipe { herd_size: 30, length: 14h, orders: 20, crashes: 60, cuts: 60 }
  at_once = each(false, true)
  var survivals = 0
  for seed in 0..12 {
    conditions = Conditions { latency: 40ms * (seed % 4), loss: 15 * (seed % 3), repeats: 20 }
    survivals += audit(play_recipe(recipe, conditions, seed, 5s, at_once))
  }

  expect survivals >= 100
}

test "a short run that's crowded with faults keeps the rules too" (seed: Int, faults: u8) {
  recipe = Recipe { herd_size: 200, length: 5m, orders: 20, crashes: faults % 8, cuts: faults / 8 }
  conditions = Conditions { latency: 20ms, loss: 10, repeats: 10 }
  _ = audit(play_recipe(recipe, conditions, seed, 2s, each(false, true)))
}

// What a script can say and a made-up plan doesn't: ties, faults that take no time or overlap, any
// node as a target, and orders that end at once.
fn scripted_incident(edit rng: random.Rng) -> Incident {
  cow = Cow(1 + 4 * rng.below(3))
  lasting = 1s * rng.below(4) * rng.below(8)
  target: Target = match rng.below(6) {
    0 => :primary
    1 => :standby
    2 => :node(:arbiter)
    else => :node(:controller(Machine(rng.below(3))))
  }

  action: Action = match rng.below(8) {
    0..=2 => :visit(cow)
    3 | 4 => :divert(cow, lasting)
    5 => :crash(target, lasting)
    6 => :crash_mid_copy(lasting)
    else => :cut(target, lasting)
  }

  Incident { at: plan.start + 1s * rng.below(40), action }
}

test "a script that's crowded with ties and odd faults keeps the rules too" {
  set_time_limit(120s)
  at_once = each(false, true)
  for seed in 0..1000 {
    var rng = random.new(seed)
    incidents = List.filled_by(rng.below(30), _ => scripted_incident(edit rng))
    conditions = Conditions { latency: 500ms * (seed % 2), loss: 10 * (seed % 3), repeats: 20 }
    the_plan = Plan { herd_size: 9, incidents, ends_at: plan.start + 40s }
    _ = audit(play_plan(the_plan, conditions, random.stream(seed, 1), 2s, at_once))
  }
}

test "a made-up day with lifts keeps the rules too" {
  set_time_limit(120s)
  recipe = Recipe { herd_size: 30, length: 14h, orders: 40, lifts: 40, crashes: 60, cuts: 60 }
  at_once = each(false, true)
  for seed in 0..4 {
    conditions = Conditions { latency: 40ms * seed, loss: 15, repeats: 20 }
    _ = audit(play_recipe(recipe, conditions, seed, 5s, at_once))
  }
}

// Counts the milk that went into the tank, though an order that was sent before it ran past it.
fn count_freed(entries: [Entry]) -> Int {
  var orders = List<Order>(), freed = 0
  for entry in entries {
    if entry.fact is :asked(:divert(order)) { orders.push(order) }
    if entry.fact is :answered(:milk(visit, :tank), _) {
      freed += Int(orders.any(order => is_under(visit, order, [])))
    }
  }

  freed
}

test "lifts keep the rules when they tie with orders and visits, or overtake them" {
  set_time_limit(120s)
  at_once = each(false, true)
  var freed = 0
  for seed in 0..1000 {
    var rng = random.new(seed)
    var incidents = List.filled_by(rng.below(30), _ => scripted_incident(edit rng))
    for _ in 0..rng.below(30) {
      cow = Cow(1 + 4 * rng.below(3))
      action: Action = if rng.below(3) == 0 { :divert_until_lifted(cow) } else { :lift(cow) }
      incidents.push(Incident { at: plan.start + 1s * rng.below(20), action })
    }

    rng.shuffle(edit incidents)
    conditions = Conditions { latency: 500ms * (seed % 2), loss: 10 * (seed % 3), repeats: 20 }
    the_plan = Plan { herd_size: 9, incidents, ends_at: plan.start + 40s }
    entries = play_plan(the_plan, conditions, random.stream(seed, 1), 2s, at_once)
    _ = audit(entries)
    freed += count_freed(entries)
  }

  expect freed >= 300
}

test "each treated milking is reported once, and no other, as orders and lifts race the answers" {
  set_time_limit(120s)
  at_once = each(false, true)
  var treated = 0, freed = 0
  for seed in 0..2000 {
    var rng = random.new(seed)
    incidents = List.filled_by(rng.below(30), _ => {
      cow = Cow(rng.between(1, 4))
      action: Action = match rng.below(12) {
        0..=3 => :visit(cow)
        4 | 5 => :divert(cow, 1s * rng.below(4))
        6 => :divert_until_lifted(cow)
        7 => :crash(:primary, 1s)
        else => :lift(cow)
      }

      Incident { at: plan.start + 500ms * rng.below(20), action }
    })

    conditions = Conditions { latency: 200ms * (seed % 2), loss: 15 * (seed % 3), repeats: 30 }
    the_plan = Plan { herd_size: 4, incidents, ends_at: plan.start + 10s }
    entries = play_plan(the_plan, conditions, random.stream(seed, 1), 2s, at_once)
    _ = audit(entries)
    count = treated_milkings(entries).size
    treated += count
    freed += count_freed(entries) - count
  }

  expect treated >= 100 and freed >= 100
}

// For a run whose crashes are all mid-copy. Returns how many there were.
fn audit_tears(entries: [Entry]) -> Int {
  var term = 0, leader: Machine? = 0, tears = 0
  for index, entry in entries {
    :controller(machine, event) = entry.fact else continue
    if event is :took_over(next_term, _, _) {
      term = next_term
      leader = machine
    }

    if event is not :crashed { continue }
    expect leader == machine
    leader = none
    tears += 1

    later = entries[index..].map(other => other.fact)
    expect later.any(fact => fact is :controller(_, :discarded_partial(id, _)) and id.term == term)
    expect not later.any(fact => fact is :controller(_, :saved(header)) and header.id.term == term)
  }

  tears
}

test "each mid-copy crash strikes the primary, and tears its checkpoint" {
  set_time_limit(120s)
  var tears = 0
  for seed in 0..600 {
    var rng = random.new(seed)
    incidents = List
      .filled_by(30, _ => scripted_incident(edit rng))
      .filter(incident => incident.action is not :crash(_, _))
    conditions = Conditions {
      latency: 50ms * (seed % 4).pow(3),
      loss: 10 * (seed % 3),
      repeats: 20,
    }

    the_plan = Plan { herd_size: 9, incidents, ends_at: plan.start + 40s }
    entries = play_plan(the_plan, conditions, random.stream(seed, 1), 2s, at_once: false)
    tears += audit_tears(entries)
  }

  expect tears >= 1000
}

test "the report is right even if the network is too bad for all to be answered" {
  recipe = Recipe { herd_size: 200, length: 10m, orders: 10, crashes: 4, cuts: 2 }
  conditions = Conditions { latency: 20ms, loss: each(70, 85, 95, 100), repeats: 10 }
  entries = play_recipe(recipe, conditions, each(1, 2), 2s, each(false, true))
  audit_refusals(entries)
  audit_report(entries)
}
