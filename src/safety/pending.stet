// Which commands may yet reach the barn. An ousted primary goes on deciding from a stale memory, so
// the barn's rules hold only because none of those decisions can ever be released.
import ../controller { Controller, Input }
import ../herd { Command }
import ../primary { Release }
import ./fit { controller_fits, is_move, is_true_input }
import ./history { History }
import ./steps { after_controller }

// Whether the controller holds the command, and an acknowledgment could still let it go.
pub spec fn may_release(past: History, node: Controller, command: Command) -> Bool {
  node.role is :leading(leader)
    and leader.held.get(command) is some(hold)
    and (node.term == past.term()
      or (past.is_acked(leader.latest) and hold.checkpoint <= leader.latest.number))
}

// Whether the command has been released, or might be.
pub spec fn may_leave(
  past: History,
  nodes: [Controller; 3],
  released: [Command],
  command: Command,
) -> Bool {
  released.has(command)
    or may_release(past, nodes[0], command)
    or may_release(past, nodes[1], command)
    or may_release(past, nodes[2], command)
}

// The current term's primary knows of everything that any controller might release.
pub proof fn current_primary_knows(past: History, current: Controller, other: Controller) {
  require past.is_sound() and controller_fits(past, current) and controller_fits(past, other)
  require other.me != current.me or other == current

  claim if current.role is :leading(leader) and current.term == past.term() {
    every command: Command {
      if may_release(past, other, command) { leader.memory.backs(command) }
    }
  }
}

// Nothing becomes releasable when another node moves.
pub proof fn others_gain_nothing(past: History, next: History, mover: Int) {
  require past.is_sound() and next.is_sound() and next.follows(past, mover)

  claim every node: Controller {
    if controller_fits(past, node) {
      every command: Command {
        if may_release(next, node, command) { may_release(past, node, command) }
      }
    }
  }
}

// A command becomes releasable only when the current term's primary decides it.
pub proof fn mover_gains_only_a_decision(
  past: History,
  next: History,
  before: Controller,
  after: Controller,
  input: Input,
  now: Moment,
  released: [Release],
) {
  require past.is_sound() and next.is_sound() and next.follows(past, after.me)
  require controller_fits(past, before) and controller_fits(next, after)
  require is_true_input(past, before, input) and after.has_handled(before, input, now, released)

  claim every release in released { may_release(past, before, release.command) }
  claim every command: Command {
    if may_release(next, after, command) {
      may_release(past, before, command)
        or (before.term == past.term() and before.decides(input, command))
    }
  }
}
