// Which orders each released drain was decided under, for the proof alone. A lift may end those
// orders before the drain leaves, so this goes by the memory that the primary had at the decision.
import ../controller { Controller, Input }
import ../herd { Command, Memory, Order, Visit }
import ../primary { Release }
import ../protocol { CheckpointId }
import ./fit { controller_fits, is_true_input }
import ./history { History }
import ./requests { Requests }

pub spec data Drain { visit: Visit, cause: Memory }

// Whether the primary had the order when it decided, and no lift that frees the visit from it.
pub spec fn Drain.is_under(self, order: Order) -> Bool {
  @cause.backs(:confirm(order)) and @cause.forbids(order, :milk(@visit, :tank))
}

// Whether it's under an order that the barn sent.
pub spec fn Drain.has_an_order(self, asked: Requests) -> Bool {
  opaque
  any order: Order { asked.has(:divert(order)) and @is_under(order) }
}

// Whether the memory has every order that it's under.
pub spec fn Drain.has_orders_in(self, memory: Memory) -> Bool {
  opaque
  every order: Order {
    if @is_under(order) { memory.backs(:confirm(order)) }
  }
}

pub spec fn held_drain(node: Controller, command: Command) -> Drain? {
  (:leading(leader), :milk(visit, :drain)) = (node.role, command) else return none
  Drain { visit, cause: (try leader.held.get(command)).cause }
}

// The drains among these releases, as the controller held them.
pub spec fn leaving(node: Controller, released: [Release]) -> [Drain] {
  released.filter_map(release => held_drain(node, release.command))
}

pub spec fn holds_ordered_drains(asked: Requests, node: Controller) -> Bool {
  opaque
  every command: Command {
    if held_drain(node, command) is some(drain) { drain.has_an_order(asked) }
  }
}

proof fn covered_drain_has_an_order(asked: Requests, drain: Drain) {
  require asked.explains(drain.cause) and drain.cause.spares_drain(:milk(drain.visit, :drain))

  claim drain.has_an_order(asked)
}

pub proof fn new_drains_have_orders(
  asked: Requests,
  before: Controller,
  after: Controller,
  input: Input,
  now: Moment,
  released: [Release],
) {
  require holds_ordered_drains(asked, before) and asked.explains_primary(after)
  require after.has_handled(before, input, now, released)

  claim holds_ordered_drains(asked, after)

  prove every command: Command {
    if held_drain(after, command) is some(drain) { drain.has_an_order(asked) }
  } by {
    if held_drain(after, command) is some(drain) and not before.holds(command) {
      covered_drain_has_an_order(asked, drain)
    }
  }
}

pub proof fn orders_are_kept(earlier: Memory, later: Memory) {
  claim if later.includes(earlier) {
    every drain: Drain {
      if drain.has_orders_in(earlier) { drain.has_orders_in(later) }
    }
  }
}

// The keeper's disk and the current term's primary have all that's safe.
pub proof fn safe_orders_are_known(past: History, node: Controller) {
  require past.is_sound() and controller_fits(past, node)

  claim if node.role is :leading(leader) and node.term >= past.term() {
    leader.memory.includes(past.safe())
  }

  claim every drain: Drain {
    if drain.has_orders_in(past.safe()) {
      (if node.me == past.keeper() { drain.has_orders_in(node.standby.saved) })
        and if node.role is :leading(leader) and node.term >= past.term() {
          drain.has_orders_in(leader.memory)
        }
    }
  }
}

proof fn drain_waits_for_its_orders(
  past: History,
  node: Controller,
  id: CheckpointId,
  now: Moment,
  command: Command,
) {
  require past.is_sound() and controller_fits(past, node)
  require past.is_acked(id) and node.lets_go(:ack(id), now, command)

  claim if held_drain(node, command) is some(drain) { drain.has_orders_in(past.safe()) }

  if node.role is :leading(leader) and held_drain(node, command) is some(drain) {
    prove leader.checkpointed.includes(drain.cause)
    orders_are_kept(leader.checkpointed, past.safe())
  }
}

pub proof fn drains_wait_for_their_orders(
  asked: Requests,
  past: History,
  before: Controller,
  after: Controller,
  input: Input,
  now: Moment,
  released: [Release],
) {
  require past.is_sound() and controller_fits(past, before) and holds_ordered_drains(asked, before)
  require is_true_input(past, before, input) and after.has_handled(before, input, now, released)

  claim every release in released {
    if release.command is :milk(visit, :drain) {
      any drain in leaving(before, released) { drain.visit == visit }
    }
  }

  claim every drain in leaving(before, released) {
    drain.has_an_order(asked) and drain.has_orders_in(past.safe())
  }

  prove every release in released {
    if held_drain(before, release.command) is some(drain) { drain.has_orders_in(past.safe()) }
  } by {
    if input is :message(_, :ack(id)) {
      drain_waits_for_its_orders(past, before, id, now, release.command)
    }
  }
}
