// Which orders have reached which primaries, for the proof alone.
import ../controller { Controller, Input }
import ../herd { Command, Order, taints_tank }
import ../protocol { Machine, Term }

// The order reached this controller while it led this term.
pub spec data Arrival { order: Order, machine: Machine, term: Term }

pub spec fn arriving(node: Controller, input: Input) -> [Arrival] {
  (:leading(_), :request(:divert(order))) = (node.role, input) else return []
  [Arrival { order, machine: node.me, term: node.term }]
}

// Whether it's that controller in that term, and the command would put that milk into the tank.
pub spec fn Arrival.forbids(self, node: Controller, command: Command) -> Bool {
  node.me == @machine and node.term == @term and taints_tank(:confirm(@order), command)
}
