// Carries the History along with the real nodes, and shows that they go on agreeing with it.
import ../arbiter { Arbiter }
import ../controller { Controller, Input }
import ../herd { Command, Memory }
import ../primary { Release }
import ../protocol { CheckpointId, Node, Packet, first_checkpoint }
import ./fit { controller_fits, disk_of, is_move, is_true_packet, may_send }
import ./history { Disk, History, Snapshot }
import ./transit { is_fresh }

// What one controller did with one input.
pub spec data Turn {
  before: Controller,
  input: Input,
  now: Moment,
  after: Controller,
  released: List<Release>,
}

pub spec fn Turn.commands(self) -> [Command] { @released.map(release => release.command) }

pub spec fn Turn.is_handled(self) -> Bool { @after.has_handled(@before, @input, @now, @released) }

// Whether the controller and its input agreed with this history, and it did what that called for.
pub spec fn Turn.starts_from(self, past: History) -> Bool {
  past.is_sound()
    and controller_fits(past, @before)
    and fit.is_true_input(past, @before, @input)
    and @is_handled()
}

// Whether this turn is all that differs between the controllers as they were and as they are.
pub spec fn Turn.changes(self, nodes: [Controller; 3], moved: [Controller; 3]) -> Bool {
  identical(nodes[@before.me], @before) and every machine, node in moved {
    identical(node, if machine == @before.me { @after } else { nodes[machine] })
  }
}

pub spec fn first_history(memory: Memory) -> History {
  leader = protocol.first_view.primary
  disk = Disk { term: 0, saved: first_checkpoint }
  snapshot = Snapshot { memory, holder: leader, is_full: true }
  History {
    page_count: memory.pages.size,
    taken: SpecMap<CheckpointId, Snapshot>().with_entry(first_checkpoint, snapshot),
    leaders: [leader],
    acked: [first_checkpoint],
    keeper_since: first_checkpoint,
    disks: [disk, disk, disk],
  }
}

pub spec fn after_controller(past: History, node: Controller) -> History {
  :leading(leader) = node.role else return past.stored(node.me, disk_of(node))
  if past.taken.has(leader.latest) { return past }
  :copying(checkpoint) = leader.link else return past.begun(leader.latest)
  past.with_checkpoint(leader.latest, Snapshot {
    memory: leader.checkpointed,
    holder: leader.standby,
    is_full: checkpoint.header.is_full,
  })
}

pub proof fn controller_keeps_sound(past: History, before: Controller, after: Controller) {
  require past.is_sound() and controller_fits(past, before) and is_move(past, before, after)

  spec next = after_controller(past, after)
  claim next.is_sound()
    and next.follows(past, :controller(after.me))
    and next.has_same_arbiter(past)
  claim controller_fits(next, after)
  claim every packet: Packet {
    if may_send(past, after, packet) {
      is_true_packet(next, packet) and is_fresh(next, packet.message)
    }
  }

  if after.role is :leading(leader) {
    if after.term > before.term {
      history.beginning_is_sound(past, leader.latest)
    } else if not past.taken.has(leader.latest)
        and before.role is :leading(earlier)
        and leader.link is :copying(_) {
      history.checkpointing_is_sound(
        past,
        after.me,
        earlier.latest,
        leader.latest,
        next.at(leader.latest),
      )
    }
  } else {
    history.storing_is_sound(past, after.me, disk_of(after))
  }
}

pub spec fn after_arbiter(past: History, judge: Arbiter) -> History {
  if judge.view.term == past.leaders.size { return past.granted() }
  if judge.keeper_since == past.keeper_since { past } else { past.enlisted(judge.keeper_since) }
}

pub proof fn others_still_agree(past: History, next: History, mover: Node) {
  require past.is_sound() and next.is_sound() and next.follows(past, mover)

  claim every packet: Packet {
    if is_true_packet(past, packet) { is_true_packet(next, packet) }
  }

  claim every node: Controller {
    if mover != :controller(node.me) and controller_fits(past, node) { controller_fits(next, node) }
  }
}
