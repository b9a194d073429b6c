// How long packets take, for the proof alone. An ousted primary releases milk only on its term's
// last acknowledgment, and while that may still arrive, nobody confirms an order that it lacks.
import ../controller { Controller }
import ../herd { Command, Order }
import ../primary { Release }
import ../protocol { CheckpointId, Node, Message }
import ./fit { controller_fits }
import ./history { History }
import ./requests { Requests }
import ./steps { Turn }

pub spec data Transit {
  longest_trip: Duration,
  now: Moment,
  is_timely: Bool = true,  // so far no step has gone back in time, and no packet has come late
}

// When a packet that's sent now has to arrive, if it ever does.
pub spec fn Transit.deadline(self) -> Moment { @now + @longest_trip }

// After a step at this time. If it delivers a packet, that has a deadline.
pub spec fn Transit.advanced(self, now: Moment, deadline: Moment?) -> Transit {
  Transit { ..self, now, is_timely: @is_timely and @now <= now <= (deadline else now) }
}

// Whether the checkpoint has every order that's confirmed so far, or can be by the deadline.
spec fn has_every_order(
  past: History,
  nodes: [Controller; 3],
  released: [Command],
  id: CheckpointId,
  deadline: Moment,
) -> Bool {
  memory = past.at(id).memory
  every command in released { command is not :confirm(_) or memory.backs(command) }
    and every term in 0..id.term { memory.includes(past.at(past.acked_in(term)).memory) }
    and every node in nodes {
      if node.role is :leading(leader) and node.term > id.term { not leader.may_confirm(deadline) }
    }
}

// Whether a message that arrives by the deadline can release no milk that's under a confirmed
// order.
pub spec fn Transit.is_harmless(
  self,
  past: History,
  nodes: [Controller; 3],
  released: [Command],
  message: Message,
  deadline: Moment,
) -> Bool {
  opaque
  if message is :ack(id) and @is_timely and @now <= deadline {
    deadline <= @deadline()
      and past.is_acked(id)
      and (id != past.acked_in(id.term) or has_every_order(past, nodes, released, id, deadline))
  }
}

// Whether no milk for the tank comes after the confirmation of an order that it's under.
pub spec fn keeps_tank_clean(asked: Requests, earlier: [Command], released: [Release]) -> Bool {
  opaque
  every order: Order {
    if earlier.has(:confirm(order)) or released.any(release => release.command == :confirm(order)) {
      every release in released { not asked.taints_tank(order, release.command) }
    }
  }
}

pub proof fn time_does_no_harm(
  earlier: Transit,
  later: Transit,
  past: History,
  nodes: [Controller; 3],
  released: [Command],
) {
  require later.longest_trip == earlier.longest_trip
  require if later.is_timely { earlier.is_timely and earlier.now <= later.now }

  claim every message: Message {
    every deadline: Moment {
      if earlier.is_harmless(past, nodes, released, message, deadline) {
        later.is_harmless(past, nodes, released, message, deadline)
          and if not later.is_timely or later.now <= deadline {
            later.is_harmless(past, nodes, released, message, later.now)
          }
      }
    }
  }
}

// Once a term is over, nobody acknowledges its last checkpoint again.
pub spec fn is_fresh(past: History, message: Message) -> Bool {
  if message is :ack(id) {
    past.is_acked(id) and (id.term == past.term() or id != past.acked_in(id.term))
  }
}

pub proof fn fresh_messages_are_harmless(
  transit: Transit,
  past: History,
  nodes: [Controller; 3],
  released: [Command],
) {
  require past.is_sound() and every node in nodes { controller_fits(past, node) }
  require every command in released { past.safe().backs(command) }

  claim every message: Message {
    if is_fresh(past, message) {
      transit.is_harmless(past, nodes, released, message, transit.deadline())
    }
  }
}

proof fn confirmations_wait(past: History, turn: Turn) {
  require turn.starts_from(past)

  claim every release in turn.released {
    if release.command is :confirm(_) {
      turn.before.role is :leading(leader)
        and leader.may_confirm(turn.now)
        and past.at(past.acked_in(turn.before.term)).memory.backs(release.command)
    }
  }
}

proof fn closed_terms_stay(past: History, next: History, mover: Node, term: Int) {
  require past.is_sound() and next.is_sound() and next.follows(past, mover)

  claim if 0 <= term <= past.term() {
    last = past.acked_in(term)
    last.term == term
      and next.acked_in(term).term == term
      and next.at(last) == past.at(last)
      and next.is_acked(last)
      and (term == past.term() or next.acked_in(term) == last)
  }
}

pub proof fn moves_do_no_harm(
  transit: Transit,
  past: History,
  next: History,
  nodes: [Controller; 3],
  moved: [Controller; 3],
  earlier: [Command],
  turn: Turn,
) {
  require turn.starts_from(past) and turn.changes(nodes, moved) and turn.now == transit.now
  require next.is_sound() and next.follows(past, :controller(turn.before.me))
  require turn.after.waits_to_confirm(turn.before, transit.deadline())

  spec all = earlier + turn.commands()
  claim every message: Message {
    every deadline: Moment {
      if transit.is_harmless(past, nodes, earlier, message, deadline) {
        transit.is_harmless(next, moved, all, message, deadline)
      }
    }
  } by {
    if message is :ack(id) and transit.is_timely and transit.now <= deadline {
      prove past.is_acked(id) and deadline <= transit.deadline()
      closed_terms_stay(past, next, :controller(turn.before.me), id.term)
      if id == next.acked_in(id.term) {
        prove has_every_order(past, nodes, earlier, id, deadline)
        prove has_every_order(next, moved, all, id, deadline)
      }
    }
  }

  confirmations_wait(past, turn)
}

pub proof fn harmless_input_keeps_tank_clean(
  transit: Transit,
  asked: Requests,
  past: History,
  nodes: [Controller; 3],
  earlier: [Command],
  turn: Turn,
) {
  require past.is_sound()
    and controller_fits(past, turn.before)
    and asked.explains_primary(turn.before)
  require turn.is_handled() and turn.now == transit.now
  require if turn.input is :message(_, message) {
    transit.is_harmless(past, nodes, earlier, message, transit.now)
  }

  claim if transit.is_timely { keeps_tank_clean(asked, earlier, turn.released) }

  if transit.is_timely
      and (turn.before.role, turn.input) is (:leading(leader), :message(_, :ack(id)))
      and id == leader.latest {
    prove past.is_acked(id)
    prove id == past.acked_in(id.term)
    prove has_every_order(past, nodes, earlier, id, transit.now)
    prove every order: Order {
      if earlier.has(:confirm(order))
          or turn.released.any(release => release.command == :confirm(order)) {
        leader.memory.backs(:confirm(order))
      }
    }

    prove every order: Order {
      every release in turn.released {
        not (leader.memory.backs(:confirm(order)) and asked.taints_tank(order, release.command))
      }
    } by {
      requests.uncovered_milk_is_clean(asked, leader.memory, order, release.command)
    }
  }
}
