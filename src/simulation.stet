// Plays a plan against the cluster, on a simulated clock and network, and tells what happened.
import ./agenda { Agenda, Task }
import ./barn { Barn }
import ./cluster { Cluster, Step, Ticket }
import ./controller { Event }
import ./faults { Faults }
import ./herd { Command, Lift, Request, Visit }
import ./network { Network }
import ./plan { Action, Plan, Target }
import ./primary { Release }
import ./protocol { Machine, Node, Timing, machine_count }

pub data Entry { at: Moment, fact: Fact }

pub type Fact =
  | asked(Request)
  | released(Machine, Release)
  | answered(Command, waited: Duration)  // The barn acts on the first answer that reaches it.
  | treated_in_tank(Visit)               // That answer put treated milk into the tank.
  | controller(Machine, Event)
  | cut_off(Node, lasting: Duration)
  | ended

// The run wasn't over at plan.clock_end.
pub data OutOfTime {}

type Simulation {
  now: Moment = plan.start,
  agenda: Agenda,
  barn: Barn,
  cluster: Cluster,
  network: Network,
  faults: Faults,
  timing: Timing,
  facts: List<Fact> = [],  // those that haven't been told yet
}

pub fn run<E>(
  the_plan: Plan,
  network: Network,
  timing: Timing,
  at_once: Bool,
  tell: fn(Entry) fails E,
) {
  var simulation = Simulation(the_plan, network, timing, at_once)
  loop {
    next = simulation.advance()
    if simulation.now >= plan.clock_end { fail OutOfTime {} }
    task = next else break

    simulation.perform(task)
    for fact in simulation.facts { tell(Entry { at: simulation.now, fact }) }
    simulation.facts.clear()
  }

  tell(Entry { at: simulation.now, fact: :ended })
}

fn Simulation.new(the_plan: Plan, network: Network, timing: Timing, at_once: Bool) -> Simulation {
  Simulation {
    agenda: Agenda(the_plan.incidents),
    barn: Barn(the_plan.incidents),
    cluster: Cluster(the_plan.herd_size, plan.start, timing, at_once),
    network,
    faults: Faults(the_plan.ends_at),
    timing,
  }
}

// Moves the clock on to the next task, or returns none if the run is over.
fn Simulation.advance(edit self) -> Task? {
  // The last takeover gets time to finish. Unfinished work gets much longer, but not forever, since
  // the network may lose everything.
  stop_at = @faults.calm_from + @timing.patience * (if @has_unfinished_work() { 100 } else { 2 })

  var next_at = stop_at, sleeper: Machine? = none
  for machine, each_controller in @cluster.controllers {
    if each_controller.wake_at() is some(at) and at < next_at {
      next_at = at
      sleeper = machine
    }
  }

  if @agenda.next_due() is some(due) and due <= next_at and due < stop_at {
    @now = due
    return @agenda.pop()
  }

  @now = max(@now, next_at)
  :wake(try sleeper)
}

fn Simulation.has_unfinished_work(self) -> Bool {
  @barn.is_waiting()
    or @cluster.controllers.any(
      node => node.role is :leading(leader) and not leader.held.is_empty()
    )
}

fn Simulation.perform(edit self, task: Task) {
  match task {
    :act(action) => @act(action)
    :ask_again(request, first_sent) => if @barn.should_repeat(request, first_sent) {
      @ask(request, first_sent)
    }
    :bring_request(machine, request) => @step(:controller(machine), :request(machine, request))
    :bring_command(command) => @obey(command)
    :bring_packet(ticket, is_last_copy) => {
      @bring_packet(ticket)
      if is_last_copy { _ = @cluster.step(:forget(ticket), @now) }
    }
    :wake(machine) => @step(:controller(machine), :wake(machine))
    :boot(machine) => if not @faults.is_down(machine, @now) {
      @step(:controller(machine), :boot(machine))
    }
  }
}

fn Simulation.act(edit self, action: Action) {
  match action {
    :visit(cow) => @begin(:visit(Visit { cow, at: @now }))
    :divert(cow, lasting) => @begin(:divert(@barn.make_order(cow, :at(@now + lasting), @now)))
    :divert_until_lifted(cow) => @begin(:divert(@barn.make_order(cow, :lifted, @now)))
    :lift(cow) => @begin(:lift(Lift { cow, at: @now }))
    :crash(target, lasting) => @crash(@find(target), lasting)
    :crash_mid_copy(lasting) => @faults.add_mid_copy_crash(lasting)
    :cut(target, lasting) => @cut(@find(target), lasting)
  }
}

fn Simulation.begin(edit self, request: Request) {
  if not @barn.begin(request, @now) { return }
  @facts.push(:asked(request))
  @ask(request, @now)
}

// The barn doesn't know which controller leads, so it asks them all.
fn Simulation.ask(edit self, request: Request, first_sent: Moment) {
  for machine in 0..machine_count {
    for delay in @network.delays() { @agenda.add(@now + delay, :bring_request(machine, request)) }
  }

  @agenda.add(@now + @timing.ask_again, :ask_again(request, first_sent))
}

fn Simulation.obey(edit self, command: Command) {
  waited = @barn.obey(command, @now) else return
  @facts.push(:answered(command, waited))

  // Incidents go before other tasks, so this counts an order that's sent at this very moment.
  if command is :milk(visit, :tank) and @barn.is_treated(visit) {
    @facts.push(:treated_in_tank(visit))
  }
}

// Takes a step of the cluster, and sends on what the node sent or released.
fn Simulation.step(edit self, node: Node, step: Step) {
  outcome = @cluster.step(step, @now)
  for ticket in outcome.sent {
    // No fault ends early, so what's sure to be lost needn't crowd the agenda.
    var delays = @network.delays()
    delays.retain(delay => @can_arrive(ticket, @now + delay))
    if delays.is_empty() { _ = @cluster.step(:forget(ticket), @now) }
    for index, delay in delays {
      @agenda.add(@now + delay, :bring_packet(ticket, index == delays.size - 1))
    }
  }

  :controller(machine) = node else return
  for event in outcome.events { @facts.push(:controller(machine, event)) }
  for release in outcome.released {
    @facts.push(:released(machine, release))
    for delay in @network.delays() { @agenda.add(@now + delay, :bring_command(release.command)) }
  }
}

fn Simulation.can_arrive(self, ticket: Ticket, at: Moment) -> Bool {
  @faults.can_arrive(ticket, @cluster.packet(ticket), at)
}

fn Simulation.bring_packet(edit self, ticket: Ticket) {
  if not @can_arrive(ticket, @now) { return }

  from = @cluster.packet(ticket).from
  to = @cluster.packet(ticket).to
  @step(to, :deliver(ticket))
  if @is_mid_copy(from, to) and @faults.take_mid_copy_crash() is some(lasting) {
    @crash(from, lasting)
  }
}

// Whether the sender is the primary, and the receiver has just a part of its latest checkpoint.
fn Simulation.is_mid_copy(self, from: Node, to: Node) -> Bool {
  (from, to) is (:controller(sender), :controller(receiver))
    and sender == @cluster.arbiter.view.primary
    and @cluster.controllers[sender].role is :leading(leader)
    and @cluster.controllers[receiver].standby.partial?.id == leader.latest
}

fn Simulation.find(self, target: Target) -> Node {
  // A fault that's meant for the standby never strikes the primary.
  claim if target is :standby {
    result is :controller(machine) and machine != @cluster.arbiter.view.primary
  }

  leader = @cluster.arbiter.view.primary
  match target {
    :node(node) => node
    :primary => :controller(leader)
    :standby => match @cluster.controllers[leader].role {
      :leading(running) => :controller(running.standby)
      _ if @cluster.arbiter.keeper != leader => :controller(@cluster.arbiter.keeper)
      else => :controller(@cluster.arbiter.view.first_standby())
    }
  }
}

fn Simulation.crash(edit self, node: Node, lasting: Duration) {
  // All that the arbiter knows is on its disk, so its crash only makes it unreachable.
  :controller(machine) = node else return @cut(node, lasting)

  @faults.crash(machine, @now + lasting, @cluster.next_ticket)
  @step(node, :crash(machine))
  @agenda.add(@now + lasting, :boot(machine))
}

fn Simulation.cut(edit self, node: Node, lasting: Duration) {
  @faults.cut(node, @now + lasting)
  @facts.push(:cut_off(node, lasting))
}
