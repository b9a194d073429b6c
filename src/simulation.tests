import random
import ./helpers { at, lift, order, visit }
import ./herd { Cow }
import ./network { Conditions }
import ./plan { Incident }

const instant = Conditions { latency: 0s, loss: 0, repeats: 0 }

// Returns all that the run tells. The network draws its losses and delays from rng.
pub fn play_plan(
  the_plan: Plan,
  conditions: Conditions,
  rng: random.Rng,
  interval: Duration,
  at_once: Bool,
) -> List<Entry> {
  var entries = List<Entry>()
  wires = Network(conditions, rng)
  run(the_plan, wires, conditions.timing(interval), at_once, entry => entries.push(entry))
  entries
}

fn play(actions: [(Duration, Action)], conditions: Conditions = instant) -> List<Entry> {
  incidents = actions.map(((time, action)) => Incident { at: at(time), action })
  ends_at = incidents.map(incident => incident.at).max() else at(0s)
  play_plan(
    Plan { herd_size: 20, incidents, ends_at },
    conditions,
    random.new(1),
    2s,
    at_once: false,
  )
}

fn answers(entries: [Entry]) -> List<(Command, Duration)> {
  entries.filter_map(entry => if entry.fact is :answered(command, waited) {
    (command, waited)
  } else {
    none
  })
}

fn releases(entries: [Entry]) -> List<Command> {
  entries.filter_map(entry => if entry.fact is :released(_, sent) { sent.command } else { none })
}

fn has_fact(entries: [Entry], fact: Fact) -> Bool { entries.any(entry => entry.fact == fact) }

test "with no faults, a command waits for the next checkpoint" {
  expect answers(play([(2500ms, :visit(1)), (5900ms, :visit(1))])) == [
    (Command.milk(visit(1, 2500ms), :tank), 1500ms),
    (Command.turn_away(visit(1, 5900ms)), 100ms),
  ]
}

test "an acknowledged order outlives the primary, and a held one is asked for again" {
  entries = play([
    (1s, :divert(1, 1h)),
    (2500ms, :divert(2, 1h)),
    (3s, each(Action.crash(:primary, 1m), Action.crash_mid_copy(1m), Action.cut(:primary, 1m))),
    (20s, :visit(1)),
  ])
  expect has_fact(entries, :controller(0, :discarded_command(:confirm(order(2, 1h + 2500ms)))))
  expect has_fact(entries, :controller(1, :took_over(1, helpers.id(0, 2), 1)))
  expect answers(entries).map(answer => answer.0) == [
    Command.confirm(order(1, 1h + 1s)),
    Command.confirm(order(2, 1h + 2500ms)),
    Command.milk(visit(1, 20s), :drain),
  ]
}

test "the spare stands in for a crashed standby" {
  entries = play([(1s, :crash(:standby, 1h)), (1500ms, :visit(1))])
  expect has_fact(entries, :controller(0, :enlisted(2)))
  expect answers(entries) == [(Command.milk(visit(1, 1500ms), :tank), 5s)]
}

test "a primary with no standby releases nothing until one is back" {
  entries = play([
    (1s, :crash(:node(:controller(1)), 10m)),
    (1s, :crash(:node(:controller(2)), 10m)),
    (2s, :visit(1)),
    (5m, :visit(1)),
  ])
  [(_, waited)] = answers(entries) else panic("she arrived once, and is answered once")
  expect 10m - 1s <= waited <= 10m
}

test "nobody takes over while the arbiter is away" {
  entries = play([(1s, :crash(:node(:arbiter), 1m)), (1s, :crash(:primary, 1h))])
  [takeover] = entries.filter(entry => entry.fact is :controller(_, :took_over(_, _, _)))
    else panic("there's one takeover")
  expect at(61s) <= takeover.at <= at(62s)
}

test "an order outlives a crash of all three controllers" {
  var actions: List<(Duration, Action)> = [(1s, :divert(1, 1h)), (4s, :visit(1))]
  for machine in 0..3 { actions.push((3s, :crash(:node(:controller(machine)), 1m))) }
  expect answers(play(actions)).last()?.0 == Command.milk(visit(1, 4s), :drain)
}

test "the run ends even if the network loses everything" {
  entries = play([(1s, :visit(1))], Conditions { ..instant, loss: 100 })
  expect entries.map(entry => entry.fact) == [Fact.asked(:visit(visit(1, 1s))), Fact.ended]
}

test "the run waits for an ousted primary to find out, so that its discarded work is counted" {
  var actions: List<(Duration, Action)> = [(3s, :cut(:node(:controller(0)), 30s))]
  for cow in 1..=20 { actions.push((4s, :visit(cow))) }
  entries = play(actions, Conditions { ..instant, loss: each(20..40) })
  expect entries.any(entry => entry.fact is :controller(0, :discarded_command(_)))
}

test "a standby that's cut off partway through a checkpoint discards it, though nobody takes over" {
  var actions: List<(Duration, Action)> = [(4020ms, :cut(:standby, 1m))]
  for cow in [1, 9, 17] { actions.push((3s, :visit(cow))) }
  entries = play(actions, Conditions { ..instant, latency: 20ms })
  discards = entries.filter(entry => entry.fact is :controller(1, :discarded_partial(_, _)))
  expect discards is [discard] and at(8500ms) < discard.at < at(8520ms)
}

test "a mid-copy crash tears the checkpoint, however soon the primary is back" {
  entries = play([(3s, :visit(1)), (3s, :crash_mid_copy(0s))])
  expect has_fact(entries, :controller(1, :discarded_partial(helpers.id(0, 3), 0)))
  expect has_fact(entries, :controller(1, :took_over(1, helpers.id(0, 2), 0)))
}

test "a second mid-copy crash waits for the next primary" {
  entries =
    play([(3s, :visit(1)), (3s, :visit(9)), (3s, :crash_mid_copy(0s)), (3s, :crash_mid_copy(1m))])
  expect entries.map(entry => entry.fact).filter(fact => fact is :controller(_, :crashed))
    == [Fact.controller(0, :crashed), Fact.controller(1, :crashed)]
}

test "a fault for the standby spares a primary that crashed before it had one" {
  entries = play([(0s, :crash(:primary, 1m)), (0s, :crash(:standby, 1h))])
  expect entries.has(Entry { at: at(0s), fact: :controller(1, :crashed) })
  expect entries.has(Entry { at: at(1m), fact: :controller(0, :booted) })
}

test "an order recalls an answer that's already held for her" {
  entries = play([
    (1s, :crash(:node(:controller(1)), 10m)),
    (1s, :crash(:node(:controller(2)), 10m)),
    (1m, :visit(7)),
    (2m, :divert(7, 1h)),
  ])
  expect releases(entries) == [Command.confirm(order(7, 62m)), Command.milk(visit(7, 1m), :drain)]
}

test "a cow's wait at the gate counts toward her six hours" {
  entries = play([(0s, :crash(:primary, 6h)), (2s, :visit(7)), (6h + 10s, :visit(7))])
  expect releases(entries)
    == [Command.milk(visit(7, 2s), :tank), Command.milk(visit(7, 6h + 10s), :tank)]
}

test "the barn waits for a primary that crashed before a standby enlisted" {
  entries = play([(0s, :crash(:primary, 1h)), (1s, :visit(1))])
  expect answers(entries) is [(_, waited)] and 1h < waited < 1h + 10s
}

test "two lifts at one moment are one lift, and two waiting orders with one end are one order" {
  entries = play([
    (1s, :lift(7)),
    (1s, :lift(7)),
    (1s, :divert(7, 9s)),
    (1500ms, :lift(8)),
    (1500ms, :divert(7, 8500ms)),
  ])
  expect entries.count(entry => entry.fact is :asked(_)) == 3
  expect releases(entries) == [
    Command.confirm_lift(lift(7, 1s)),
    Command.confirm(order(7, 10s, dated: 1s)),
    Command.confirm_lift(lift(8, 1500ms)),
  ]
}

test "an order at the moment of a lift is a new order, whichever line comes first" {
  var actions: List<(Duration, Action)> = [
    (500ms, :divert_until_lifted(7)),
    (1s, :divert_until_lifted(7)),
    (1s, :lift(7)),
    (5s, :visit(7)),
  ]
  if each(false, true) { actions.reverse() }
  released = releases(play(actions))
  expect released.count(command => command is :confirm(_)) == 2
  expect released.last() == Command.milk(visit(7, 5s), :drain)
}

// Each request is due when it's sent, and then at this pace until it's answered. It has to go out
// just then, on a network that loses and doubles nothing. Returns how many repeats there were.
fn expect_pace(take simulation: Simulation, pace: Duration) -> Int {
  var due = Map<Request, Moment>(), repeats = 0
  while simulation.advance() is some(task) {
    count_before = agenda.count_added(simulation.agenda)
    simulation.perform(task)
    for fact in replace(edit simulation.facts, []) {
      if fact is :asked(request) { due[request] = simulation.now }
      if fact is :answered(command, _) { due.swap_remove(command.request()) }
    }

    expect due.all((_, time) => time >= simulation.now)
    for added in agenda.added_after(simulation.agenda, count_before) {
      if added is :bring_request(0, request) {
        expect due.get(request) == simulation.now
        due[request] = simulation.now + pace
        if task is not :act(_) { repeats += 1 }
      }
    }
  }

  repeats
}

test "the barn repeats each request at its own pace until it's answered, whatever came before" {
  set_time_limit(120s)
  var repeats = 0
  for seed in 0..500 {
    var rng = random.new(seed)
    incidents = List.filled_by(rng.below(40), _ => {
      time = 250ms * rng.below(120)
      cow = Cow(rng.between(1, 2))
      action: Action = match rng.below(12) {
        0 => :crash(:primary, 1s * rng.below(10))
        1 => :lift(cow)
        2 | 3 => :visit(cow)
        4..=7 => :divert(cow, 1h - time)
        else => :divert_until_lifted(cow)
      }

      Incident { at: at(time), action }
    })

    conditions = Conditions { latency: 20ms * rng.below(2), loss: 0, repeats: 0 }
    interval = 500ms * rng.between(1, 4)
    simulation = Simulation(
      Plan { herd_size: 2, incidents, ends_at: at(30s) },
      Network(conditions, rng),
      conditions.timing(interval),
      at_once: seed % 2 == 0,
    )
    repeats += expect_pace(simulation, interval + 500ms)
  }

  expect repeats >= 1000
}
