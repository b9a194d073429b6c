// Which orders each released drain was decided under, for the proof alone. A lift may end those
// orders before the drain leaves, so this goes by the memory that the primary had at the decision.
import ../controller { Controller }
import ../herd { Command, Memory, Order, Visit }
import ../primary { Release }
import ../protocol { CheckpointId }
import ./fit { controller_fits }
import ./history { History }
import ./requests { Requests }
import ./steps { Turn }

pub spec data Drain { visit: Visit, cause: Memory }

// Whether the primary had the order when it decided, and no lift that frees the visit from it.
pub spec fn Drain.is_under(self, order: Order) -> Bool {
  @cause.backs(:confirm(order)) and @cause.forbids(order, :milk(@visit, :tank))
}

// Whether it's under an order that the barn sent.
pub spec fn Drain.has_an_order(self, asked: Requests) -> Bool {
  opaque
  any order: Order { asked.has(:divert(order)) and @is_under(order) }
}

// Whether the memory has every order that it's under.
pub spec fn Drain.has_orders_in(self, memory: Memory) -> Bool {
  opaque
  every order: Order {
    if @is_under(order) { memory.backs(:confirm(order)) }
  }
}

pub spec fn held_drain(node: Controller, command: Command) -> Drain? {
  (:leading(leader), :milk(visit, :drain)) = (node.role, command) else return none
  Drain { visit, cause: (try leader.held.get(command)).cause }
}

// The drains among these releases, as the controller held them.
pub spec fn leaving(node: Controller, released: [Release]) -> [Drain] {
  released.filter_map(release => held_drain(node, release.command))
}

pub spec fn holds_ordered_drains(asked: Requests, node: Controller) -> Bool {
  opaque
  every command: Command {
    if held_drain(node, command) is some(drain) { drain.has_an_order(asked) }
  }
}

proof fn covered_drain_has_an_order(asked: Requests, drain: Drain) {
  require asked.explains(drain.cause)
    and drain.cause.drains_only_covered_milk(:milk(drain.visit, :drain))

  claim drain.has_an_order(asked)
}

pub proof fn new_drains_have_orders(asked: Requests, turn: Turn) {
  require holds_ordered_drains(asked, turn.before) and asked.explains_primary(turn.after)
  require turn.is_handled()

  claim holds_ordered_drains(asked, turn.after)

  prove every command: Command {
    if held_drain(turn.after, command) is some(drain) { drain.has_an_order(asked) }
  } by {
    if held_drain(turn.after, command) is some(drain) and not turn.before.holds(command) {
      covered_drain_has_an_order(asked, drain)
    }
  }
}

pub proof fn orders_are_kept(earlier: Memory, later: Memory) {
  claim if later.includes(earlier) {
    every drain: Drain {
      if drain.has_orders_in(earlier) { drain.has_orders_in(later) }
    }
  }
}

// The keeper's disk and the current term's primary have all that's safe.
pub spec fn knows_safe_orders(past: History, node: Controller) -> Bool {
  every drain: Drain {
    if drain.has_orders_in(past.safe()) {
      (if node.me == past.keeper() { drain.has_orders_in(node.standby.saved) })
        and if node.role is :leading(leader) and node.term >= past.term() {
          drain.has_orders_in(leader.memory)
        }
    }
  }
}

proof fn controller_knows_safe_orders(past: History, node: Controller) {
  require past.is_sound() and controller_fits(past, node)

  claim if node.role is :leading(leader) and node.term >= past.term() {
    leader.memory.includes(past.safe())
  }

  claim knows_safe_orders(past, node)
}

pub proof fn safe_orders_are_known(past: History, nodes: [Controller; 3]) {
  require past.is_sound() and every node in nodes { controller_fits(past, node) }

  claim every node in nodes { knows_safe_orders(past, node) } by {
    controller_knows_safe_orders(past, node)
  }
}

proof fn drain_waits_for_its_orders(
  past: History,
  node: Controller,
  id: CheckpointId,
  now: Moment,
  command: Command,
) {
  require past.is_sound() and controller_fits(past, node)
  require past.is_acked(id) and node.lets_go(:ack(id), now, command)

  claim if held_drain(node, command) is some(drain) { drain.has_orders_in(past.safe()) }

  if node.role is :leading(leader) and held_drain(node, command) is some(drain) {
    prove leader.checkpointed.includes(drain.cause)
    orders_are_kept(leader.checkpointed, past.safe())
  }
}

pub proof fn drains_wait_for_their_orders(asked: Requests, past: History, turn: Turn) {
  require turn.starts_from(past) and holds_ordered_drains(asked, turn.before)

  claim every release in turn.released {
    if release.command is :milk(visit, :drain) {
      any drain in leaving(turn.before, turn.released) { drain.visit == visit }
    }
  }

  claim every drain in leaving(turn.before, turn.released) {
    drain.has_an_order(asked) and drain.has_orders_in(past.safe())
  }

  prove every release in turn.released {
    if held_drain(turn.before, release.command) is some(drain) { drain.has_orders_in(past.safe()) }
  } by {
    if turn.input is :message(_, :ack(id)) {
      drain_waits_for_its_orders(past, turn.before, id, turn.now, release.command)
    }
  }
}
