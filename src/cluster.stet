// The three controllers, the arbiter, and the packets between them. The caller chooses every step
// and its time, so packets may be lost, repeated or overtaken, timers may fire whenever they like,
// and any controller may crash between any two steps.
import ./arbiter { Arbiter }
import ./controller { Controller, Event, Input }
import ./herd { Command, Cow, Memory, Request, overmilks }
import ./primary { Release }
import ./protocol { Machine, Packet, Timing, machine_count }
import ./safety/drains { Drain }
import ./safety/fit { arbiter_fits, controller_fits, is_true_packet }
import ./safety/history { History }
import ./safety/orders { Arrival }
import ./safety/pending
import ./safety/requests { Requests }
import ./safety/steps { Turn }
import ./safety/transit { Transit, is_fresh, keeps_tank_clean }

// Numbers the packets in the order that they're sent. The caller can't make one up or alter one.
pub type Ticket = Int

pub type Cluster {
  pub readonly controllers: [Controller; machine_count],
  pub readonly arbiter: Arbiter,
  pub readonly in_flight: Map<Ticket, Packet> = Map(),
  pub readonly next_ticket: Ticket = 0,
  timing: Timing,
  past: ProofOnly<History>,
  released: ProofOnly<List<Command>> = proof_only([]),  // every command so far
  asked: ProofOnly<Requests> = proof_only(requests.no_requests()),
  arrivals: ProofOnly<List<Arrival>> = proof_only([]),  // every order that has reached a primary
  drained: ProofOnly<List<Drain>> = proof_only([]),     // every release of a drain so far

  // Whether every packet has come in time, and when each one has to.
  transit: ProofOnly<Transit>,
  deadlines: ProofOnly<SpecMap<Ticket, Moment>> = proof_only(SpecMap<Ticket, Moment>()),
}
  // The keeper's disk holds the state that caused each released command.
  claim every command in @released { @controllers[@arbiter.keeper].standby.saved.backs(command) }

  // So does the memory of the current term's primary, whoever released the command and when. For a
  // confirmed order, that means that it's in force until it ends, and for a lift, that it's kept.
  claim every node in @controllers {
    if node.role is :leading(leader) and node.term == @arbiter.view.term {
      every command in @released { leader.memory.backs(command) }
    }
  }

  // Each released drain was decided under an order that the barn sent, and the keeper's disk has
  // every order that it was under. Her milking and an earlier lift aren't enough.
  claim every command in @released {
    if command is :milk(visit, :drain) {
      any drain in @drained { drain.visit == visit }
    }
  }

  claim every drain in @drained {
    drain.has_an_order(@asked) and drain.has_orders_in(@controllers[@arbiter.keeper].standby.saved)
  }

  // So has the current term's primary.
  claim every node in @controllers {
    if node.role is :leading(leader) and node.term == @arbiter.view.term {
      every drain in @drained { drain.has_orders_in(leader.memory) }
    }
  }

  // The keeper's disk has every order, lift and milking of the checkpoints that are acknowledged.
  claim @controllers[@arbiter.keeper].standby.saved.includes(@past.safe())

  // Each disk holds exactly the whole memory that a primary had when it took that checkpoint.
  claim every node in @controllers {
    @past.taken.has(node.standby.saved_id)
      and node.standby.saved == @past.at(node.standby.saved_id).memory
  }

  // No term has two primaries.
  claim every first in @controllers {
    every second in @controllers {
      if first.role is :leading(_) and second.role is :leading(_) and first.term == second.term {
        first.me == second.me
      }
    }
  }

  // Each released command answers a request. Milk is drained only under an order that the barn
  // sent, and a cow is turned away only for another visit of hers. If an order that covers a visit
  // was confirmed before any controller heard of it, her milk doesn't go into the tank unless a
  // lift frees it. If a lift was confirmed by then, she isn't drained under an order that it ended.
  claim every command in @released { @asked.allows(command) }

  // Once an order has reached a primary, it holds none of that milk for the tank in that term,
  // unless a lift frees it.
  claim every arrival in @arrivals {
    every command: Command {
      node = @controllers[arrival.machine]
      not (node.holds(command) and arrival.forbids(@asked, node, command))
    }
  }

  // No cow is milked at two visits that are less than six hours apart, whoever decided them.
  claim every first in @released {
    every second in @released { not overmilks(first, second) }
  }

  // The claims above follow from these.
  claim @past.is_sound() and arbiter_fits(@past, @arbiter)
  claim every machine, node in @controllers { node.me == machine and controller_fits(@past, node) }
  claim every _, packet in @in_flight { is_true_packet(@past, packet) }
  claim @transit.longest_trip == @timing.longest_trip
  claim every ticket, packet in @in_flight {
    @deadlines.get(ticket) is some(deadline)
      and @transit.is_harmless(@past, @controllers, @released, packet.message, deadline)
  }
  claim every command in @released { @past.safe().backs(command) }
  claim every drain in @drained { drain.has_orders_in(@past.safe()) }
  claim every node in @controllers { drains.holds_ordered_drains(@asked, node) }
  claim @asked.is_within(@released) and @asked.explains_checkpoints(@past)
  claim every arrival in @arrivals { arrival.is_remembered(@controllers[arrival.machine]) }
  claim every node in @controllers { @asked.explains_primary(node) }
  claim pending.keeps_the_rules(@asked, @past, @controllers, @released)

pub type Step =
  | request(Machine, Request)
  | wake(Machine)
  | crash(Machine)
  | boot(Machine)
  | deliver(Ticket)  // The packet stays in flight, so it can be delivered again.
  | forget(Ticket)   // No more copies of the packet will arrive.

// What one controller, or the arbiter, did in a step.
pub data Outcome { sent: List<Ticket> = [], released: List<Release> = [], events: List<Event> = [] }

pub fn Cluster.new(herd_size: Cow, now: Moment, timing: Timing, at_once: Bool) -> Cluster {
  claim every node in result.controllers { node.at_once == at_once }
  claim result.transit == Transit { longest_trip: timing.longest_trip, now, is_timely: true }

  memory = Memory.blank(herd_size)
  controllers = [
    Controller(0, memory, now, timing, at_once),
    Controller(1, memory, now, timing, at_once),
    Controller(2, memory, now, timing, at_once),
  ]

  Cluster {
    controllers,
    arbiter: Arbiter(),
    timing,
    past: proof_only(steps.first_history(memory)),
    transit: proof_only(Transit { longest_trip: timing.longest_trip, now }),
  }
}

pub fn Cluster.step(edit self, step: Step, now: Moment) -> Outcome {
  claim @has_stepped(old self, result)
  claim if (old self).input_from(step) is some((machine, input)) {
    @has_run(old self, machine, input, now, result)
  } else {
    @has_run_no_controller(old self, result)
  }

  // Each request is recorded, and so is whether each packet came in time.
  claim @asked
    == if step is :request(_, request) {
      (old @asked).with_request(request, old @released)
    } else {
      old @asked
    }

  spec deadline = if step is :deliver(ticket) { (old @deadlines).get(ticket) } else { none }
  claim @transit == (old @transit).advanced(now, deadline)

  @transit = proof_only(@transit.advanced(now, deadline))
  proof transit.time_does_no_harm(old @transit, @transit, @past, @controllers, @released)
  match step {
    :request(machine, request) => {
      @asked = proof_only(@asked.with_request(request, @released))
      @run(machine, :request(request), now)
    }
    :wake(machine) => @run(machine, :wake, now)
    :crash(machine) => @run(machine, :crash, now)
    :boot(machine) => @run(machine, :boot, now)
    :deliver(ticket) => {
      packet = @packet(ticket)
      match packet.to {
        :controller(machine) => @run(machine, :message(packet.from, packet.message), now)
        :arbiter => @run_arbiter(packet)
      }
    }
    :forget(ticket) => {
      @in_flight.swap_remove(ticket)
      Outcome {}
    }
  }
}

pub fn Cluster.packet(self, ticket: Ticket) -> read Packet {
  @in_flight.get(ticket) else panic("a packet is forgotten only after its last copy has arrived")
}

fn Cluster.run_arbiter(edit self, packet: Packet) -> Outcome {
  proved require packet.to is :arbiter and is_true_packet(@past, packet)

  claim @has_stepped(old self, result) and @has_run_no_controller(old self, result)
  claim @asked == old @asked and @transit == old @transit

  :controller(from) = packet.from else panic("the arbiter sends nothing to itself")
  answer = @arbiter.receive(from, packet.message)
  @past = proof_only(steps.after_arbiter(@past, @arbiter))
  proof steps.others_still_agree(old @past, @past, :arbiter)
  proof pending.others_gain_nothing(old @past, @past, :arbiter)
  if answer is some(reply) { Outcome { sent: @send([reply]) } } else { Outcome {} }
}

// Gives one controller an input, and sends its packets.
fn Cluster.run(edit self, machine: Machine, input: Input, now: Moment) -> Outcome {
  proved require fit.is_true_input(@past, @controllers[machine], input)
  proved require if input is :request(request) { @asked.has(request) }
  proved require @transit.now == now
  proved require if input is :message(_, message) {
    @transit.is_harmless(@past, @controllers, @released, message, now)
  }

  claim @has_stepped(old self, result) and @has_run(old self, machine, input, now, result)
  claim @asked == old @asked and @transit == old @transit

  // Once an order has reached a primary, it releases none of that milk into the tank in that term,
  // unless a lift frees it.
  claim @arrivals == old @arrivals + orders.arriving(old @controllers[machine], input)
  claim every arrival in @arrivals {
    every release in result.released {
      not arrival.forbids(@asked, @controllers[machine], release.command)
    }
  }

  // Milk goes into the tank only once a checkpoint that lets it is acknowledged. So if that's
  // because of a lift, the keeper has the lift.
  claim every release in result.released {
    (old @controllers[machine]).answer_at_once(input, now) == release.command
      or pending.has_safe_cause(old @past, old @controllers[machine], release.command)
  }

  // Each release of a drain is recorded, with the memory that it was decided from.
  claim @drained == old @drained + drains.leaving(old @controllers[machine], result.released)

  // A primary's own disk never counts as the standby's.
  claim result.released.is_empty() or @arbiter.keeper != machine

  // A controller begins to lead only in a term that the arbiter has just given it, and only from
  // the checkpoint on its disk.
  claim if @controllers[machine].role is :leading(leader)
      and not ((old @controllers[machine]).role is :leading(_)
        and (old @controllers[machine]).term == @controllers[machine].term) {
    @arbiter.view.primary == machine
      and @arbiter.view.term == @controllers[machine].term
      and leader.memory == @controllers[machine].standby.saved
  }

  output = @controllers[machine].handle(input, now, @timing)

  // From here to the last line, it's all for the proof, whose records come first.
  spec past = @past
  spec nodes = old @controllers
  spec earlier = @released
  spec turn = Turn {
    before: nodes[machine],
    input,
    now,
    after: @controllers[machine],
    released: output.released,
  }

  @past = proof_only(steps.after_controller(past, turn.after))
  @released = proof_only(earlier + turn.commands())
  @arrivals = proof_only(@arrivals + orders.arriving(turn.before, input))
  @drained = proof_only(@drained + drains.leaving(turn.before, turn.released))

  // The keeper has each command's cause, each disk has a whole checkpoint, and a term has one
  // primary.
  proof steps.controller_keeps_sound(past, turn.before, turn.after)
  proof steps.others_still_agree(past, @past, :controller(machine))
  proof pending.releases_wait_for_their_cause(past, turn)

  // Each command answers a request and obeys what was confirmed before it, and no cow is
  // overmilked.
  proof requests.controller_invents_nothing(@asked, past, turn)
  proof pending.turn_keeps_the_rules(@asked, past, @past, nodes, @controllers, earlier, turn)

  // An order binds the primary that it has reached.
  proof orders.primary_forgets_no_order(@asked, turn)
  proof orders.remembered_orders_are_obeyed(@asked, turn.after)

  // Milk is drained only under an order, which the keeper and the current primary then keep.
  proof drains.new_drains_have_orders(@asked, turn)
  proof drains.drains_wait_for_their_orders(@asked, past, turn)
  proof drains.orders_are_kept(past.safe(), @past.safe())
  proof drains.safe_orders_are_known(@past, @controllers)

  // If packets come in time, no milk for the tank follows its order's confirmation.
  proof transit.harmless_input_keeps_tank_clean(@transit, @asked, past, nodes, earlier, turn)
  proof transit.moves_do_no_harm(@transit, past, @past, nodes, @controllers, earlier, turn)

  Outcome { sent: @send(output.packets), released: output.released, events: output.events }
}

fn Cluster.send(edit self, packets: [Packet]) -> List<Ticket> {
  proved require every packet in packets {
    is_true_packet(@past, packet) and is_fresh(@past, packet.message)
  }

  claim every ticket in result {
    @deadlines.get(ticket) == @transit.now + @timing.longest_trip
  }

  proof transit.fresh_messages_are_harmless(@transit, @past, @controllers, @released)
  var tickets = List<Ticket>()
  for packet in packets {
    @in_flight[@next_ticket] = packet
    @deadlines = proof_only(@deadlines.with_entry(@next_ticket, @transit.deadline()))
    tickets.push(@next_ticket)
    @next_ticket += 1
  }

  tickets
}

// What holds after any step. It has recorded what it released, and has kept all that's
// acknowledged.
spec fn Cluster.has_stepped(self, before: Cluster, outcome: Outcome) -> Bool {
  @released == before.released + outcome.commands()
    and @past.safe().includes(before.past.safe())
    and every machine, node in @controllers { node.at_once == before.controllers[machine].at_once }
    // Once an order's confirmation is released, no controller releases milk that it covers into the
    // tank, unless a lift frees it. This alone needs each packet to arrive within the longest trip.
    and if @transit.is_timely { keeps_tank_clean(@asked, before.released, outcome.released) }
}

// Whether the controller has held, released and discarded what this input called for.
spec fn Cluster.has_run(
  self,
  before: Cluster,
  machine: Machine,
  input: Input,
  now: Moment,
  outcome: Outcome,
) -> Bool {
  node = before.controllers[machine]

  // Unless it's given at once, a command is held from its decision until it's released or reported
  // as discarded, once.
  is_accounted_for = every command: Command {
    @holders(command) + controller.endings(outcome.released, outcome.events, command)
      == before.holders(command)
        + Int(node.begins_to_hold(input, now, command))
        + Int(node.answer_at_once(input, now) == command)
  }

  // Releasing nothing won't do. The next checkpoint covers all that a primary holds, and when its
  // acknowledgment is delivered, those commands leave.
  is_accounted_for and match input {
    :request(request) => outcome.answers_rightly(node, @controllers[machine], request, now)
    :wake => @controllers[machine].has_woken(node)
    :message(_, message) => every command: Command {
      if node.lets_go(message, now, command) { outcome.commands().has(command) }
    }
    :crash | :boot => true
  }
}

spec fn Cluster.has_run_no_controller(self, before: Cluster, outcome: Outcome) -> Bool {
  identical(@controllers, before.controllers)
    and outcome.released.is_empty()
    and outcome.events.is_empty()
}

// The controller that the step is for, if any, and what it's given.
spec fn Cluster.input_from(self, step: Step) -> (Machine, Input)? {
  match step {
    :request(machine, request) => (machine, :request(request))
    :wake(machine) => (machine, :wake)
    :crash(machine) => (machine, :crash)
    :boot(machine) => (machine, :boot)
    :deliver(ticket) => {
      packet = try @in_flight.get(ticket)
      :controller(machine) = packet.to else return none
      (machine, :message(packet.from, packet.message))
    }
    :forget(_) => none
  }
}

spec fn Outcome.commands(self) -> [Command] { @released.map(release => release.command) }

// Whether a request released just what it should. Without the switch that's nothing, and it's never
// a milking, a lift or an order that adds something. With the switch, an answer that the
// acknowledged memory has leaves with no delay, and changes no page and nothing that's held.
spec fn Outcome.answers_rightly(
  self,
  before: Controller,
  after: Controller,
  request: Request,
  now: Moment,
) -> Bool {
  answer = before.answer_at_once(:request(request), now) else return @released.is_empty()
  before.at_once
    and answer.request() == request
    and before.has_nothing_to_record(answer)
    and @released == [Release { command: answer, held_for: 0s }]
    and identical(after, before)
}

// An ousted primary may hold the same command as its successor.
spec fn Cluster.holders(self, command: Command) -> Int {
  Int(@controllers[0].holds(command))
    + Int(@controllers[1].holds(command))
    + Int(@controllers[2].holds(command))
}
