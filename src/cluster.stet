// The three controllers, the arbiter, and the packets between them. The caller chooses every step
// and its time, so packets may be lost, repeated or overtaken, timers may fire whenever they like,
// and any controller may crash between any two steps.
import ./arbiter { Arbiter }
import ./controller { Controller, Event, Input }
import ./herd { Cow, Memory, Request }
import ./primary { Release }
import ./protocol { Machine, Node, Packet, Timing, machine_count }

// Names a packet that has been sent. The caller can't make up a packet or alter one.
pub type Ticket = Int

pub type Cluster {
  pub readonly controllers: [Controller; machine_count],
  pub readonly arbiter: Arbiter,
  pub readonly in_flight: Map<Ticket, Packet> = Map(),
  next_ticket: Ticket = 0,
  timing: Timing,
}

pub type Step =
  | request(Machine, Request)
  | wake(Machine)
  | crash(Machine)
  | boot(Machine)
  | deliver(Ticket)  // The packet stays in flight, so it can be delivered again.
  | discard(Ticket)

// What one controller, or the arbiter, did in a step.
pub data Outcome { sent: List<Ticket> = [], released: List<Release> = [], events: List<Event> = [] }

pub fn Cluster.new(herd_size: Cow, now: Moment, timing: Timing) -> Cluster {
  memory = Memory.blank(herd_size)
  controllers = [
    Controller(0, memory, now, timing),
    Controller(1, memory, now, timing),
    Controller(2, memory, now, timing),
  ]

  Cluster { controllers, arbiter: Arbiter(), timing }
}

pub fn Cluster.step(edit self, step: Step, now: Moment) -> Outcome {
  match step {
    :request(machine, request) => @run(machine, :request(request), now)
    :wake(machine) => @run(machine, :wake, now)
    :crash(machine) => @run(machine, :crash, now)
    :boot(machine) => @run(machine, :boot, now)
    :deliver(ticket) => @deliver(@in_flight[ticket], now)
    :discard(ticket) => {
      @in_flight.swap_remove(ticket)
      Outcome {}
    }
  }
}

fn Cluster.deliver(edit self, packet: Packet, now: Moment) -> Outcome {
  if packet.to is :controller(machine) {
    return @run(machine, :message(packet.from, packet.message), now)
  }

  :controller(from) = packet.from else panic("the arbiter sends nothing to itself")
  answer = @arbiter.receive(from, packet.message) else return Outcome {}
  Outcome { sent: @send([answer]) }
}

fn Cluster.run(edit self, machine: Machine, input: Input, now: Moment) -> Outcome {
  output = @controllers[machine].handle(input, now, @timing)
  Outcome { sent: @send(output.packets), released: output.released, events: output.events }
}

fn Cluster.send(edit self, packets: [Packet]) -> List<Ticket> {
  var tickets = List<Ticket>()
  for packet in packets {
    @in_flight[@next_ticket] = packet
    tickets.push(@next_ticket)
    @next_ticket += 1
  }

  tickets
}
