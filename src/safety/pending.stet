// Which commands may yet reach the barn. An ousted primary goes on deciding from a stale memory, so
// the barn's rules hold only because none of those decisions can ever be released. It may still
// answer at once, since no later memory takes back what an acknowledged one says.
import ../controller { Controller, Input }
import ../herd { Command, overmilks }
import ../protocol { Node }
import ./fit { controller_fits }
import ./history { History }
import ./requests { Requests }
import ./steps { Turn }

// Whether the controller holds the command, and an acknowledgment could still let it go.
pub spec fn may_release(past: History, node: Controller, command: Command) -> Bool {
  node.role is :leading(leader)
    and leader.held.get(command) is some(hold)
    and (node.term == past.term()
      or (past.is_acked(leader.latest) and hold.checkpoint <= leader.latest.number))
}

// Whether the command has been released, or might be.
pub spec fn may_leave(
  past: History,
  nodes: [Controller; 3],
  released: [Command],
  command: Command,
) -> Bool {
  released.has(command)
    or may_release(past, nodes[0], command)
    or may_release(past, nodes[1], command)
    or may_release(past, nodes[2], command)
}

// Whether each command that may leave is allowed by the barn's requests, and no two overmilk a cow.
pub spec fn keeps_the_rules(
  asked: Requests,
  past: History,
  nodes: [Controller; 3],
  released: [Command],
) -> Bool {
  every command: Command {
    if may_leave(past, nodes, released, command) { asked.allows(command) }
  }
    and every first: Command {
      every second: Command {
        if may_leave(past, nodes, released, first) and may_leave(past, nodes, released, second) {
          not overmilks(first, second)
        }
      }
    }
}

// The current term's primary knows of everything that any controller might release.
pub proof fn current_primary_knows(past: History, current: Controller, other: Controller) {
  require past.is_sound() and controller_fits(past, current) and controller_fits(past, other)
  require other.me != current.me or other == current

  claim if current.role is :leading(leader) and current.term == past.term() {
    every command: Command {
      if may_release(past, other, command) { leader.memory.backs(command) }
    }
  }
}

// Whether the primary's latest checkpoint is safe, and has no order that covers milk for the tank.
pub spec fn has_safe_cause(past: History, node: Controller, command: Command) -> Bool {
  opaque
  node.role is :leading(leader)
    and past.safe().includes(leader.checkpointed)
    and leader.checkpointed.backs(command)
    and leader.checkpointed.keeps_covered_milk_from_tank(command)
}

pub proof fn releases_wait_for_their_cause(past: History, turn: Turn) {
  require turn.starts_from(past)

  claim every release in turn.released {
    turn.before.answer_at_once(turn.input, turn.now) == release.command
      or has_safe_cause(past, turn.before, release.command)
  }
}

// Nothing becomes releasable when another node moves.
pub proof fn others_gain_nothing(past: History, next: History, mover: Node) {
  require past.is_sound() and next.is_sound() and next.follows(past, mover)

  claim every node: Controller {
    if controller_fits(past, node) {
      every command: Command {
        if may_release(next, node, command) { may_release(past, node, command) }
      }
    }
  }
}

// A command becomes releasable only when the current term's primary decides it.
proof fn mover_gains_only_a_decision(past: History, next: History, turn: Turn) {
  require turn.starts_from(past) and controller_fits(next, turn.after)
  require next.is_sound() and next.follows(past, :controller(turn.after.me))

  claim every release in turn.released {
    turn.before.answer_at_once(turn.input, turn.now) == release.command
      or may_release(past, turn.before, release.command)
  }

  claim every command: Command {
    if may_release(next, turn.after, command) {
      may_release(past, turn.before, command)
        or (turn.before.term == past.term() and turn.before.decides(turn.input, turn.now, command))
    }
  }
}

// Whether the command might leave already, or is about to be given at once, or the current term's
// primary is about to decide it.
spec fn may_leave_after(
  past: History,
  nodes: [Controller; 3],
  released: [Command],
  mover: Controller,
  input: Input,
  now: Moment,
  command: Command,
) -> Bool {
  opaque
  may_leave(past, nodes, released, command)
    or mover.answer_at_once(input, now) == command
    or (mover.term == past.term() and mover.decides(input, now, command))
}

proof fn answer_at_once_is_allowed(asked: Requests, node: Controller, input: Input, now: Moment) {
  require asked.explains_primary(node) and if input is :request(request) { asked.has(request) }

  claim if node.answer_at_once(input, now) is some(command) {
    asked.allows(command) and node.has_nothing_to_record(command)
  }

  if node.role is :leading(leader) and node.answer_at_once(input, now) is some(command) {
    prove leader.memory.backs(command)
  }
}

// An answer keeps the barn's rules because the primary knows of all that may leave. A drain keeps
// them because it's for the same visit as the answer that it replaces.
proof fn decisions_keep_the_rules(
  asked: Requests,
  past: History,
  nodes: [Controller; 3],
  released: [Command],
  mover: Controller,
  input: Input,
  now: Moment,
) {
  require past.is_sound() and nodes[mover.me] == mover
  require every machine, node in nodes { node.me == machine and controller_fits(past, node) }
  require controller_fits(past, mover) and asked.explains_primary(mover)
  require every command in released { past.safe().backs(command) }
  require asked.is_within(released) and if input is :request(request) { asked.has(request) }
  require keeps_the_rules(asked, past, nodes, released)

  claim every command: Command {
    if may_leave_after(past, nodes, released, mover, input, now, command) { asked.allows(command) }
  }

  claim every first: Command {
    every second: Command {
      if may_leave_after(past, nodes, released, mover, input, now, first)
          and may_leave_after(past, nodes, released, mover, input, now, second) {
        not overmilks(first, second)
      }
    }
  }

  answer_at_once_is_allowed(asked, mover, input, now)
  if mover.term == past.term() and mover.role is :leading(leader) and input is :request(request) {
    current_primary_knows(past, mover, nodes[0])
    current_primary_knows(past, mover, nodes[1])
    current_primary_knows(past, mover, nodes[2])
    prove every command: Command {
      if may_leave(past, nodes, released, command) { leader.memory.backs(command) }
    }

    spec answer = leader.memory.decision(request)
    requests.decisions_are_allowed(asked, leader, request, released)
    prove every other: Command {
      if leader.memory.backs(other) {
        not overmilks(answer, other) and not overmilks(other, answer)
      }
    }

    prove every command: Command {
      if mover.decides(input, now, command) {
        command == answer
          or (answer is :confirm(_)
            and command is :milk(visit, :drain)
            and may_leave(past, nodes, released, :milk(visit, :tank)))
      }
    }
  }
}

// A turn adds only its own decisions to what may leave.
pub proof fn turn_keeps_the_rules(
  asked: Requests,
  past: History,
  next: History,
  nodes: [Controller; 3],
  moved: [Controller; 3],
  earlier: [Command],
  turn: Turn,
) {
  require turn.starts_from(past)
    and turn.changes(nodes, moved)
    and controller_fits(next, turn.after)
  require next.is_sound() and next.follows(past, :controller(turn.after.me))
  require every machine, node in nodes { node.me == machine and controller_fits(past, node) }
  require every command in earlier { past.safe().backs(command) }
  require asked.explains_primary(turn.before) and asked.is_within(earlier)
  require if turn.input is :request(request) { asked.has(request) }
  require keeps_the_rules(asked, past, nodes, earlier)

  claim keeps_the_rules(asked, next, moved, earlier + turn.commands())

  decisions_keep_the_rules(asked, past, nodes, earlier, turn.before, turn.input, turn.now)

  // Nothing else is newly able to leave, whether from another controller or from this one.
  others_gain_nothing(past, next, :controller(turn.after.me))
  mover_gains_only_a_decision(past, next, turn)
  prove every command: Command {
    if may_leave(next, moved, earlier + turn.commands(), command) {
      may_leave_after(past, nodes, earlier, turn.before, turn.input, turn.now, command)
    }
  }
}
