// What it means for the real nodes and packets to agree with a History.
import ../arbiter { Arbiter }
import ../controller { Controller, Input, Output }
import ../herd { Memory, Page }
import ../primary { Primary }
import ../protocol { CheckpointId, Header, Packet }
import ../standby { Partial, Standby }
import ./history { Disk, History }

pub spec fn is_true_header(past: History, header: Header) -> Bool {
  previous = CheckpointId { term: header.id.term, number: max(header.id.number - 1, 0) }
  header.id.number > 0
    and past.taken.has(header.id)
    and past.taken.has(previous)
    and header.is_full == past.at(header.id).is_full
    and header.lists_enough(past.at(previous).memory, past.at(header.id).memory)
}

pub spec fn is_true_page(past: History, id: CheckpointId, number: Int, page: Page) -> Bool {
  past.taken.has(id) and past.at(id).memory.pages.get(number) == page
}

pub spec fn is_true_packet(past: History, packet: Packet) -> Bool {
  match packet.message {
    :header(header) =>
      is_true_header(past, header) and packet.to == :controller(past.at(header.id).holder)
    :page(id, number, page) => id.number > 0
      and is_true_page(past, id, number, page)
      and packet.to == :controller(past.at(id).holder)
    :ack(id) => past.is_acked(id)
    :enlist(id) => packet.from is :controller(machine) and past.may_enlist(machine, id)
    :take_over(term, _) => packet.from is :controller(machine) and past.may_know(machine, term)
    :ask_view => true
    :view(view) => past.leads(view.primary, view.term)
  }
}

// The saved memory is exactly a checkpoint that a primary took.
pub spec fn standby_fits(past: History, follower: Standby) -> Bool {
  past.taken.has(follower.saved_id)
    and follower.saved == past.at(follower.saved_id).memory
    and if follower.partial is some(partial) { partial_fits(past, partial, follower.saved) }
}

// Each page has come, or is awaited, or is already right.
pub spec fn partial_fits(past: History, partial: Partial, saved: Memory) -> Bool {
  every number, page in partial.pages { is_true_page(past, partial.id, number, page) }
    and if partial.header is some(header) {
      header.id == partial.id
        and is_true_header(past, header)
        and every number, page in past.at(partial.id).memory.pages {
          partial.pages.has(number)
            or partial.awaited.has(number)
            or saved.pages.get(number) == page
        }
    }
}

pub spec fn primary_fits(past: History, leader: Primary) -> Bool {
  snapshot = past.at(leader.latest)
  past.leads(leader.me, leader.latest.term)
    and past.is_latest(leader.latest)
    and snapshot.memory == leader.checkpointed
    and past.is_acked(leader.acknowledged_id)
    and past.taken.has(leader.acknowledged_id)
    and past.at(leader.acknowledged_id).memory == leader.acknowledged
    and match leader.link {
      :new => true
      :copying(checkpoint) =>
        snapshot.holder == leader.standby and is_true_header(past, checkpoint.header)
      :caught_up => snapshot.holder == leader.standby and past.is_acked(leader.latest)
    }
}

pub spec fn disk_of(node: Controller) -> Disk {
  Disk { term: node.term, saved: node.standby.saved_id }
}

pub spec fn controller_fits(past: History, node: Controller) -> Bool {
  past.disk(node.me) == disk_of(node)
    and standby_fits(past, node.standby)
    and if node.role is :leading(leader) {
      leader.me == node.me and leader.latest.term == node.term and primary_fits(past, leader)
    }
}

pub spec fn arbiter_fits(past: History, judge: Arbiter) -> Bool {
  judge.view.term == past.leaders.size - 1
    and past.leads(judge.view.primary, judge.view.term)
    and judge.keeper == past.keeper()
    and judge.keeper_since == past.keeper_since
}

// Whether a controller's change is one of the History's moves, or no move at all.
pub spec fn is_move(past: History, before: Controller, after: Controller) -> Bool {
  after.me == before.me and standby_fits(past, after.standby) and match after.role {
    :off | :following(_) => past.may_store(after.me, disk_of(after))
    :leading(leader) => leader.me == after.me
      and leader.latest.term == after.term
      and after.standby.saved_id == before.standby.saved_id
      and if after.term == before.term {
        before.role is :leading(earlier)
          and (primary_fits(past, leader) or leader.has_next_checkpoint(earlier))
      } else {
        after.term > before.term
          and past.leads(after.me, after.term)
          and leader.latest.number == 0
          and leader.link is :new
          and leader.memory == after.standby.saved
          and leader.checkpointed == after.standby.saved
          and leader.acknowledged_id == leader.latest
          and leader.acknowledged == after.standby.saved
      }
  }
}

// Whether a controller that has just moved may send this packet.
pub spec fn may_send(past: History, node: Controller, packet: Packet) -> Bool {
  packet.from == :controller(node.me) and match packet.message {
    :header(_) | :page(_, _, _) => node.role is :leading(leader) and leader.is_sending(packet)
    :ack(id) => id == node.standby.saved_id
      and id.term == node.term
      and not past.at(id).is_full
      and past.at(id).holder == node.me
    :enlist(id) => id == node.standby.saved_id
      and id.number > 0
      and past.at(id).is_full
      and past.at(id).holder == node.me
    :take_over(term, _) => term == node.term
    :ask_view => true
    :view(_) => false
  }
}

pub spec fn is_true_input(past: History, node: Controller, input: Input) -> Bool {
  if input is :message(from, message) {
    is_true_packet(past, Packet { from, to: :controller(node.me), message })
  }
}

pub spec fn is_fair_output(past: History, node: Controller, output: Output) -> Bool {
  every packet in output.packets { may_send(past, node, packet) }
    and every release in output.released {
      past.safe().backs(release.command) and past.keeper() != node.me
    }
}
