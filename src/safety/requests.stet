// What the barn has asked, for the proof alone.
import ../controller { Controller }
import ../herd { Command, Cow, Lift, Memory, Order, Record, Request, Visit }
import ../primary { Primary }
import ../protocol { CheckpointId }
import ./fit { controller_fits, is_move }
import ./history { History }
import ./steps { Turn, after_controller }

pub spec data Released { commands: List<Command> }

// For each request, the commands that had been released when it first reached a controller.
pub spec data Requests { released_before: SpecMap<Request, Released> }

pub spec fn no_requests() -> Requests { Requests { released_before: SpecMap<Request, Released>() } }

pub spec fn Requests.has(self, request: Request) -> Bool { @released_before.has(request) }

// A repeat changes nothing.
pub spec fn Requests.with_request(self, request: Request, released: [Command]) -> Requests {
  if @has(request) { return self }
  Requests {
    released_before: @released_before.with_entry(request, Released { commands: released }),
  }
}

// Whether the command puts milk into the tank that the order covers, and that no lift frees.
pub spec fn Requests.taints_tank(self, order: Order, command: Command) -> Bool {
  opaque
  command is :milk(visit, :tank)
    and order.covers(visit)
    and not any lift: Lift { @has(:lift(lift)) and lift.frees(order, visit) }
}

// Whether the command drains milk, though the lift frees it from every order that covers it.
pub spec fn Requests.wastes_milk(self, lift: Lift, command: Command) -> Bool {
  opaque
  command is :milk(visit, :drain) and not any order: Order {
    @has(:divert(order)) and order.covers(visit) and not lift.frees(order, visit)
  }
}

pub spec fn Requests.obeys(self, earlier: Command, command: Command) -> Bool {
  match earlier {
    :confirm(order) => not @taints_tank(order, command)
    :confirm_lift(lift) => not @wastes_milk(lift, command)
    :milk(_, _) | :turn_away(_) => true
  }
}

// Whether the command answers a request, has a cause, and obeys each order and lift that was
// confirmed before that request came.
pub spec fn Requests.allows(self, command: Command) -> Bool {
  @released_before.get(command.request()) is some(before)
    and @gives_cause(command)
    and every earlier in before.commands { @obeys(earlier, command) }
}

pub spec fn Requests.is_within(self, released: [Command]) -> Bool {
  every request: Request {
    if @released_before.get(request) is some(before) {
      every earlier in before.commands { released.has(earlier) }
    }
  }
}

// Whether a request gave cause for the milk to be drained, or for the cow to be turned away.
pub spec fn Requests.gives_cause(self, command: Command) -> Bool {
  match command {
    :milk(visit, :drain) => any order: Order { @has(:divert(order)) and order.covers(visit) }
    :turn_away(visit) => any other: Visit {
      @has(:visit(other)) and other != visit and other.cow == visit.cow and visit.at - other.at < 6h
    }
    :milk(_, :tank) | :confirm(_) | :confirm_lift(_) => true
  }
}

// Whether each milking, lift and diversion in the memory is one that the barn asked for.
pub spec fn Requests.explains(self, memory: Memory) -> Bool {
  every cow: Cow { @explains_record(cow, memory.record(cow)) }
}

pub spec fn Requests.explains_record(self, cow: Cow, record: Record) -> Bool {
  (if record.last_milked is some(at) { @has(:visit(Visit { cow, at })) })
    and every at: Moment {
      if record.diversion.has_lift(at) { @has(:lift(Lift { cow, at })) }
    }
    and every date: Moment {
      every at: Moment {
        if record.diversion.covers_from(date, at) {
          any order: Order {
            @has(:divert(order))
              and order.dated >= date
              and order.covers(Visit { cow, at })
              and record.diversion.has_order(order)
              and record.diversion.applies(order, at)
          }
        }
      }
    }
}

pub spec fn Requests.explains_checkpoints(self, past: History) -> Bool {
  every id: CheckpointId {
    if past.taken.has(id) { @explains(past.at(id).memory) }
  }
}

pub spec fn Requests.explains_primary(self, node: Controller) -> Bool {
  if node.role is :leading(leader) { @explains(leader.memory) }
}

// Milk that a memory lets into the tank, though it has an order for it, is freed by a real lift.
pub proof fn uncovered_milk_is_clean(
  asked: Requests,
  memory: Memory,
  order: Order,
  command: Command,
) {
  require asked.explains(memory)

  claim if memory.backs(:confirm(order)) and memory.keeps_covered_milk_from_tank(command) {
    not asked.taints_tank(order, command)
  }

  if command is :milk(visit, :tank) and asked.taints_tank(order, command) {
    prove memory.record(order.cow).diversion.applies(order, visit.at)
  }
}

// Milk that a memory drains is under a real order, which none of its lifts has ended.
proof fn covered_visit_has_an_order(asked: Requests, memory: Memory, visit: Visit, lift: Lift) {
  require asked.explains(memory) and memory.backs(:confirm_lift(lift))
  require memory.record(visit.cow).diversion.covers(visit.at)

  claim not asked.wastes_milk(lift, :milk(visit, :drain))
}

proof fn primary_obeys_its_memory(
  asked: Requests,
  leader: Primary,
  request: Request,
  earlier: Command,
  command: Command,
) {
  require asked.explains(leader.memory) and asked.has(request)
  require leader.decides(request, command) and leader.memory.backs(earlier)

  claim asked.obeys(earlier, command)

  if earlier is :confirm(order) {
    uncovered_milk_is_clean(asked, leader.memory, order, command)
  }

  if earlier is :confirm_lift(lift) and command is :milk(visit, :drain) and request is :visit(_) {
    covered_visit_has_an_order(asked, leader.memory, visit, lift)
  }
}

pub proof fn decisions_are_allowed(
  asked: Requests,
  leader: Primary,
  request: Request,
  released: [Command],
) {
  require asked.explains(leader.memory) and asked.has(request) and asked.is_within(released)
  require every earlier in released { leader.memory.backs(earlier) }

  claim every command: Command {
    if leader.decides(request, command) and asked.has(command.request()) { asked.allows(command) }
  } by {
    prove every earlier in released { asked.obeys(earlier, command) } by {
      primary_obeys_its_memory(asked, leader, request, earlier, command)
    }
  }
}

proof fn noting_invents_nothing(asked: Requests, before: Memory, after: Memory, request: Request) {
  require asked.explains(before) and asked.has(request)
  require after.notes(before, before.decision(request))

  claim asked.explains(after)

  spec cow = request.cow()
  prove asked.explains_record(cow, before.record(cow))
  prove every order: Order {
    if before.record(cow).diversion.has_order(order) {
      after.record(cow).diversion.has_order(order)
    }
  }

  prove if request is :divert(order) { after.record(cow).diversion.has_order(order) }
  prove asked.explains_record(cow, after.record(cow)) by { cases request }
}

pub proof fn controller_invents_nothing(asked: Requests, past: History, turn: Turn) {
  require past.is_sound()
    and controller_fits(past, turn.before)
    and is_move(past, turn.before, turn.after)
  require turn.is_handled()
  require asked.explains_checkpoints(past) and asked.explains_primary(turn.before)
  require if turn.input is :request(request) { asked.has(request) }

  claim asked.explains_primary(turn.after)
    and asked.explains_checkpoints(after_controller(past, turn.after))

  if (turn.before.role, turn.after.role, turn.input)
        is (:leading(earlier), :leading(leader), :request(request))
      and turn.after.term == turn.before.term {
    noting_invents_nothing(asked, earlier.memory, leader.memory, request)
  }
}
