// An adversary takes the steps, with no regard for timers, and keeps old packets to deliver later.
import random
import ./helpers { at, is_under, lift, order, timing, visit }
import ./herd { Command, Lift, Order, Record }
import ./protocol { CheckpointId, Term }

const herd_size = 12

type Trial {
  cluster: Cluster,
  rng: random.Rng,
  now: Moment = Moment.epoch(),
  snapshots: Map<CheckpointId, Memory>,  // a primary's whole memory when it took each checkpoint
  released: List<Command> = [],
  released_before: Map<Request, Size> = Map(),  // how many commands, when each was first made
  leaders: List<Machine> = [0],                 // by term
  orders_heard: List<(Term, Order)> = [],       // by that term's primary
  lifts: List<Lift> = [],                       // that have reached any primary
  partials_discarded: Int = 0,
  recalls: Int = 0,
  answers_at_once: Int = 0,
}

fn Trial.new(seed: Int, at_once: Bool) -> Trial {
  Trial {
    cluster: Cluster(herd_size, at(0s), timing, at_once),
    rng: random.new(seed),
    snapshots: Map.of_pairs([(protocol.first_checkpoint, Memory.blank(herd_size))]),
  }
}

fn Trial.choose_step(edit self) -> Step {
  machine = Machine(@rng.below(3))
  cow = Cow(@rng.between(1, herd_size))
  roll = @rng.below(100)
  if roll < 2 { return :crash(machine) }
  if roll < 10 { return :boot(machine) }
  if roll < 16 {
    return :request(machine, :visit(visit(cow, 1h * @rng.below(100))))
  }

  if roll < 22 {
    return :request(machine, :divert(order(cow, 1h * @rng.below(100), dated: 10h * @rng.below(6))))
  }

  if roll >= 96 {
    return :request(machine, :lift(lift(cow, 10h * @rng.below(6))))
  }

  tickets = @cluster.in_flight.keys().sorted()
  if roll < 36 or tickets.is_empty() { return :wake(machine) }
  if roll < 42 { return :forget(tickets[@rng.below(tickets.size)]) }

  // Mostly a recent packet, so that the cluster gets somewhere.
  candidates = if roll < 55 { tickets[..] } else { tickets.last_items(5) }
  :deliver(candidates[@rng.below(candidates.size)])
}

// Written from the rules, apart from the claims' own `backs`.
fn remembers(memory: Memory, command: Command, lifts: [Lift]) -> Bool {
  cow = command.request().cow()
  record: Record = memory.pages[(cow - 1) / 8].value[(cow - 1) % 8]
  match command {
    :confirm(given) => {
      :at(own_end) = given.until else panic("the adversary's orders name their ends")
      ends = lifts.filter(sent => sent.cow == cow and sent.at > given.dated).map(sent => sent.at)
      record.diversion.covers(min(own_end, ends.min() else own_end) - 1us)
    }
    :confirm_lift(sent) =>
      record.diversion.end_of(Order { cow, dated: sent.at - 1us, until: :lifted }) == :at(sent.at)
    :milk(arrival, _) => record.last_milked is some(last) and last >= arrival.at
    :turn_away(arrival) => record.last_milked is some(last) and arrival.at < last + 6h
  }
}

fn Trial.all_held(self) -> List<Command> {
  var held = List<Command>()
  for node in @cluster.controllers {
    if node.role is :leading(leader) { held.append(leader.held.keys()) }
  }

  held
}

// What was held is still held, or was released or discarded. Only a request adds to it: its
// answer, and for an order, a drain in place of each answer that it recalls.
fn check_endings(before: [Command], step: Step, outcome: Outcome, after: [Command]) {
  var rest = after + outcome.released.map(release => release.command)
  for event in outcome.events {
    if event is :discarded_command(command) { rest.push(command) }
  }

  for command in before {
    rest.remove(rest.find(command) else panic("a held command vanished"))
  }

  if step is :request(_, asked) {
    for event in outcome.events {
      (:divert(given), :discarded_command(:milk(arrival, :tank))) =
        (asked, event) else panic("only an order recalls, and only milk for the tank")
      expect is_under(arrival, given, [])
      rest.remove(rest.find(:milk(arrival, :drain)) else panic("no drain took its place"))
    }
  }

  expect rest.is_empty()
    or (rest is [added] and step is :request(_, request) and added.request() == request)
}

fn Trial.check_release(edit self, command: Command) {
  if command is :milk(arrival, _) {
    for earlier in @released {
      if earlier is :milk(other, _) and other.cow == arrival.cow and other != arrival {
        expect (arrival.at - other.at).abs() >= 6h
      }
    }
  }

  // Only a lift that the keeper has saved can free milk from a confirmed order.
  saved = @cluster.controllers[@cluster.arbiter.keeper].standby.saved
  saved_lifts = @lifts.filter(sent => remembers(saved, :confirm_lift(sent), []))
  for earlier in @released[..@released_before[command.request()]] {
    if (earlier, command) is (:confirm(given), :milk(arrival, :tank)) and given.cow == arrival.cow {
      expect not is_under(arrival, given, saved_lifts)
    }

    if (earlier, command) is (:confirm_lift(sent), :milk(arrival, :drain)) {
      expect @orders_heard.any(((_, given)) => is_under(arrival, given, [sent]))
    }
  }

  @released.push(command)
}

// An order binds the primary that it reaches from that moment, whether or not it's ever confirmed.
fn Trial.check_orders_heard(edit self, step: Step, outcome: Outcome) {
  if step is :request(machine, :divert(given)) {
    node = @cluster.controllers[machine]
    if node.role is :leading(_) { @orders_heard.push((node.term, given)) }
  }

  if step is :request(machine, :lift(sent)) and @cluster.controllers[machine].role is :leading(_) {
    @lifts.push(sent)
  }

  :deliver(ticket) = step else return
  :controller(machine) = @cluster.packet(ticket).to else return
  for release in outcome.released {
    :milk(arrival, :tank) = release.command else continue
    for (term, given) in @orders_heard {
      if term == @cluster.controllers[machine].term and given.cow == arrival.cow {
        expect not is_under(arrival, given, @lifts)
      }
    }
  }
}

fn Trial.take_step(edit self) {
  step = @choose_step()
  @now += 1ms * @rng.below(600)
  @take_and_check(step)
}

// A quarter of a second with no faults: every packet arrives, and every timer fires when it's due.
fn Trial.run_calmly(edit self) {
  @now += 250ms
  for ticket in @cluster.in_flight.keys().sorted() {
    @take_and_check(:deliver(ticket))
    @take_and_check(:forget(ticket))
  }

  for machine in 0..3 {
    if @cluster.controllers[machine].wake_at() is some(due) and due <= @now {
      @take_and_check(:wake(machine))
    }
  }
}

fn Trial.take_and_check(edit self, step: Step) {
  if step is :request(_, request) { _ = @released_before.get_or_insert(request, @released.size) }
  held_before = @all_held()
  outcome = @cluster.step(step, @now)
  check_endings(held_before, step, outcome, @all_held())
  @check_orders_heard(step, outcome)
  for release in outcome.released {
    @check_release(release.command)
    :request(machine, _) = step else continue
    expect release.command is :turn_away(_) | :confirm(_)
    expect release.held_for == 0s and @cluster.arbiter.keeper != machine
    @answers_at_once += 1
  }

  for event in outcome.events {
    if event is :discarded_partial(_, _) { @partials_discarded += 1 }
    if event is :discarded_command(_) and step is :request(_, _) { @recalls += 1 }
    if event is :took_over(term, _, _) {
      expect term == @leaders.size and term == @cluster.arbiter.view.term
      @leaders.push(@cluster.arbiter.keeper)
    }
  }

  keeper = @cluster.controllers[@cluster.arbiter.keeper]
  expect @released.all(command => remembers(keeper.standby.saved, command, @lifts))
  for machine in @cluster.controllers {
    expect machine.standby.saved == @snapshots[machine.standby.saved_id]
    if machine.role is :leading(leader) {
      _ = @snapshots.get_or_insert(leader.latest, leader.memory)
      expect @leaders[machine.term] == machine.me
      if machine.term == @leaders.size - 1 {
        expect @released.all(command => remembers(leader.memory, command, @lifts))
      }
    }
  }
}

test "whatever the order of steps, nothing released is forgotten and no checkpoint is torn" {
  set_time_limit(120s)
  at_once = each(false, true)
  var released = 0, takeovers = 0, partials_discarded = 0, recalls = 0, answers_at_once = 0
  for seed in 0..200 {
    var trial = Trial(seed, at_once)
    for _ in 0..1000 { trial.take_step() }
    released += trial.released.size
    takeovers += trial.leaders.size - 1
    partials_discarded += trial.partials_discarded
    recalls += trial.recalls
    answers_at_once += trial.answers_at_once
  }

  // The trials are worth something only if they get this far.
  expect released >= 500 and takeovers >= 500 and partials_discarded >= 500 and recalls >= 50
  expect if at_once { answers_at_once >= 50 } else { answers_at_once == 0 }
}

test "from wherever the faults leave it, the cluster recovers and answers the barn" {
  set_time_limit(120s)
  wanted = order(1, 1000h)
  at_once = each(false, true)
  for seed in 0..600 {
    var trial = Trial(seed, at_once)
    for _ in 0..seed % 200 { trial.take_step() }
    for machine in 0..3 { trial.take_and_check(:boot(machine)) }

    // The barn asks every two seconds, for half a minute at most.
    for _ in 0..15 {
      if not trial.released.has(:confirm(wanted)) {
        for machine in 0..3 { trial.take_and_check(:request(machine, :divert(wanted))) }
      }

      for _ in 0..8 { trial.run_calmly() }
    }

    expect trial.released.has(:confirm(wanted)) and trial.all_held().is_empty()
    expect trial.cluster.controllers.count(node => node.role is :leading(_)) == 1
    expect trial.cluster.controllers.all(node => node.standby.partial is none)
  }
}

// Every other checkpoint's acknowledgments take as long as they may, so that takeovers can overtake
// them. Orders reach only primaries that hear of no visit, since a recall would prevent the race.
fn Trial.choose_timely_step(edit self, sent_at: [Moment]) -> Step {
  var ready = List<Ticket>()
  for ticket in @cluster.in_flight.keys().sorted() {
    if @now >= sent_at[ticket] + timing.longest_trip { return :deliver(ticket) }
    is_slow = @cluster.packet(ticket).message is :ack(id) and id.number % 2 == 0
    if not is_slow { ready.push(ticket) }
  }

  @now += 1ms
  machine = Machine(@rng.below(3))
  time = 6h * @now.ms()
  match @rng.below(100) {
    0 => :crash(machine)
    1..=9 => :boot(machine)
    10..=34 if @cluster.controllers[machine].term % 3 == 0 =>
      :request(machine, :visit(visit(1, time)))
    10..=34 => :request(machine, :divert(order(1, time - 6h * @rng.below(60))))
    35..=49 => :wake(machine)
    else => :deliver(@rng.choice(ready) else return :wake(machine))
  }
}

test "if no packet outlasts the longest trip, no milk for the tank follows its order's confirmation" {
  set_time_limit(120s)
  at_once = each(false, true)
  var late_milkings = 0, confirmations = 0
  for seed in 0..500 {
    var trial = Trial(seed, at_once)
    var sent_at = List<Moment>(), confirmed = List<Order>()
    for _ in 0..1000 {
      step = trial.choose_timely_step(sent_at)
      outcome = trial.cluster.step(step, trial.now)
      sent_at.grow_by(outcome.sent.size, trial.now)
      for release in outcome.released {
        if release.command is :confirm(given) { confirmed.push(given) }
        if release.command is :milk(arrival, :tank) {
          expect not confirmed.any(given => is_under(arrival, given, []))
        }
      }

      :deliver(ticket) = step else continue
      if trial.cluster.packet(ticket).message is :ack(id)
          and id.term < trial.cluster.arbiter.view.term {
        late_milkings += outcome.released.count(release => release.command is :milk(_, :tank))
      }

      _ = trial.cluster.step(:forget(ticket), trial.now)
    }

    confirmations += confirmed.size
  }

  // The trials are worth something only if ousted primaries do release milk for the tank.
  expect late_milkings >= 200 and confirmations >= 1000
}
