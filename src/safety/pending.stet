// Which commands may yet reach the barn. An ousted primary goes on deciding from a stale memory, so
// the barn's rules hold only because none of those decisions can ever be released. It may still
// answer at once, since no later memory takes back what an acknowledged one says.
import ../controller { Controller, Input }
import ../herd { Command, overmilks }
import ../primary { Release }
import ../protocol { Node }
import ./fit { controller_fits, is_move, is_true_input }
import ./history { History }
import ./requests { Requests }
import ./steps { after_controller }

// Whether the controller holds the command, and an acknowledgment could still let it go.
pub spec fn may_release(past: History, node: Controller, command: Command) -> Bool {
  node.role is :leading(leader)
    and leader.held.get(command) is some(hold)
    and (node.term == past.term()
      or (past.is_acked(leader.latest) and hold.checkpoint <= leader.latest.number))
}

// Whether the command has been released, or might be.
pub spec fn may_leave(
  past: History,
  nodes: [Controller; 3],
  released: [Command],
  command: Command,
) -> Bool {
  released.has(command)
    or may_release(past, nodes[0], command)
    or may_release(past, nodes[1], command)
    or may_release(past, nodes[2], command)
}

// The current term's primary knows of everything that any controller might release.
pub proof fn current_primary_knows(past: History, current: Controller, other: Controller) {
  require past.is_sound() and controller_fits(past, current) and controller_fits(past, other)
  require other.me != current.me or other == current

  claim if current.role is :leading(leader) and current.term == past.term() {
    every command: Command {
      if may_release(past, other, command) { leader.memory.backs(command) }
    }
  }
}

// Whether the primary's latest checkpoint is safe, and has no order that covers milk for the tank.
pub spec fn has_safe_cause(past: History, node: Controller, command: Command) -> Bool {
  opaque
  node.role is :leading(leader)
    and past.safe().includes(leader.checkpointed)
    and leader.checkpointed.backs(command)
    and leader.checkpointed.spares_tank(command)
}

pub proof fn releases_wait_for_their_cause(
  past: History,
  before: Controller,
  after: Controller,
  input: Input,
  now: Moment,
  released: [Release],
) {
  require past.is_sound() and controller_fits(past, before)
  require is_true_input(past, before, input) and after.has_handled(before, input, now, released)

  claim every release in released {
    before.answer_at_once(input, now) == release.command
      or has_safe_cause(past, before, release.command)
  }
}

// Nothing becomes releasable when another node moves.
pub proof fn others_gain_nothing(past: History, next: History, mover: Node) {
  require past.is_sound() and next.is_sound() and next.follows(past, mover)

  claim every node: Controller {
    if controller_fits(past, node) {
      every command: Command {
        if may_release(next, node, command) { may_release(past, node, command) }
      }
    }
  }
}

// A command becomes releasable only when the current term's primary decides it.
pub proof fn mover_gains_only_a_decision(
  past: History,
  next: History,
  before: Controller,
  after: Controller,
  input: Input,
  now: Moment,
  released: [Release],
) {
  require past.is_sound() and next.is_sound() and next.follows(past, :controller(after.me))
  require controller_fits(past, before) and controller_fits(next, after)
  require is_true_input(past, before, input) and after.has_handled(before, input, now, released)

  claim every release in released {
    before.answer_at_once(input, now) == release.command
      or may_release(past, before, release.command)
  }

  claim every command: Command {
    if may_release(next, after, command) {
      may_release(past, before, command)
        or (before.term == past.term() and before.decides(input, now, command))
    }
  }
}

// Whether the command might leave already, or is about to be given at once, or the current term's
// primary is about to decide it.
pub spec fn may_leave_after(
  past: History,
  nodes: [Controller; 3],
  released: [Command],
  mover: Controller,
  input: Input,
  now: Moment,
  command: Command,
) -> Bool {
  opaque
  may_leave(past, nodes, released, command)
    or mover.answer_at_once(input, now) == command
    or (mover.term == past.term() and mover.decides(input, now, command))
}

proof fn answer_at_once_is_allowed(asked: Requests, node: Controller, input: Input, now: Moment) {
  require asked.explains_primary(node) and if input is :request(request) { asked.has(request) }

  claim if node.answer_at_once(input, now) is some(command) {
    asked.allows(command) and node.has_nothing_to_record(command)
  }

  if node.role is :leading(leader) and node.answer_at_once(input, now) is some(command) {
    prove leader.memory.backs(command)
  }
}

// An answer keeps the barn's rules because the primary knows of all that may leave. A drain keeps
// them because it's for the same visit as the answer that it replaces.
pub proof fn decisions_keep_the_rules(
  asked: Requests,
  past: History,
  nodes: [Controller; 3],
  released: [Command],
  mover: Controller,
  input: Input,
  now: Moment,
) {
  require past.is_sound() and nodes[mover.me] == mover
  require every machine, node in nodes { node.me == machine and controller_fits(past, node) }
  require controller_fits(past, mover) and asked.explains_primary(mover)
  require every command in released { past.safe().backs(command) }
  require asked.is_within(released) and if input is :request(request) { asked.has(request) }
  require every command: Command {
    if may_leave(past, nodes, released, command) { asked.allows(command) }
  }

  require every first: Command {
    every second: Command {
      if may_leave(past, nodes, released, first) and may_leave(past, nodes, released, second) {
        not overmilks(first, second)
      }
    }
  }

  claim every command: Command {
    if may_leave_after(past, nodes, released, mover, input, now, command) { asked.allows(command) }
  }

  claim every first: Command {
    every second: Command {
      if may_leave_after(past, nodes, released, mover, input, now, first)
          and may_leave_after(past, nodes, released, mover, input, now, second) {
        not overmilks(first, second)
      }
    }
  }

  answer_at_once_is_allowed(asked, mover, input, now)
  if mover.term == past.term() and mover.role is :leading(leader) and input is :request(request) {
    current_primary_knows(past, mover, nodes[0])
    current_primary_knows(past, mover, nodes[1])
    current_primary_knows(past, mover, nodes[2])
    prove every command: Command {
      if may_leave(past, nodes, released, command) { leader.memory.backs(command) }
    }

    spec answer = leader.memory.decision(request)
    requests.decisions_are_allowed(asked, leader, request, released)
    prove every other: Command {
      if leader.memory.backs(other) {
        not overmilks(answer, other) and not overmilks(other, answer)
      }
    }

    prove every command: Command {
      if mover.decides(input, now, command) {
        command == answer
          or (answer is :confirm(_)
            and command is :milk(visit, :drain)
            and may_leave(past, nodes, released, :milk(visit, :tank)))
      }
    }
  }
}
