// Which orders have reached which primaries, for the proof alone.
import ../controller { Controller, Input }
import ../herd { Command, Order }
import ../protocol { Machine, Term }
import ./requests { Requests }
import ./steps { Turn }

// The order reached this controller while it led this term.
pub spec data Arrival { order: Order, machine: Machine, term: Term }

pub spec fn arriving(node: Controller, input: Input) -> [Arrival] {
  (:leading(_), :request(:divert(order))) = (node.role, input) else return []
  [Arrival { order, machine: node.me, term: node.term }]
}

// Whether it's that controller in that term, and the command would put that milk into the tank
// with no lift to free it.
pub spec fn Arrival.forbids(self, asked: Requests, node: Controller, command: Command) -> Bool {
  node.me == @machine and node.term == @term and asked.taints_tank(@order, command)
}

// Whether the controller has the order in its memory, if it still leads that term.
pub spec fn Arrival.is_remembered(self, node: Controller) -> Bool {
  node.term >= @term
    and if node.term == @term and node.role is :leading(leader) {
      leader.memory.backs(:confirm(@order))
    }
}

pub proof fn remembered_orders_are_obeyed(asked: Requests, node: Controller) {
  require asked.explains_primary(node)

  claim every arrival: Arrival {
    every command: Command {
      if arrival.is_remembered(node) and node.holds(command) {
        not arrival.forbids(asked, node, command)
      }
    }
  } by {
    if node.role is :leading(leader) {
      requests.uncovered_milk_is_clean(asked, leader.memory, arrival.order, command)
    }
  }
}

pub proof fn primary_forgets_no_order(asked: Requests, turn: Turn) {
  require turn.after.term >= turn.before.term and turn.is_handled()
  require asked.explains_primary(turn.before)

  claim every arrival: Arrival {
    if arrival.is_remembered(turn.before) or arriving(turn.before, turn.input).has(arrival) {
      arrival.is_remembered(turn.after) and every release in turn.released {
        not arrival.forbids(asked, turn.after, release.command)
      }
    }
  }

  // An order that's confirmed at once was in its memory already, and any other is written down.
  prove if (turn.after.role, turn.input) is (:leading(leader), :request(:divert(order)))
      and turn.after.term == turn.before.term {
    leader.memory.backs(:confirm(order))
  }

  // Nothing that it writes down takes an order away.
  prove if (turn.before.role, turn.after.role) is (:leading(earlier), :leading(leader))
      and turn.after.term == turn.before.term {
    every order: Order {
      if earlier.memory.backs(:confirm(order)) { leader.memory.backs(:confirm(order)) }
    }
  }

  remembered_orders_are_obeyed(asked, turn.before)
}
