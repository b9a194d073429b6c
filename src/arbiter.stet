// The arbiter knows which controller holds every checkpoint that has been acknowledged. That one is
// the keeper, and only the keeper may take over. All of this is on the arbiter's disk.
import ./protocol { CheckpointId, Machine, Message, Node, Packet, View }

pub type Arbiter {
  pub readonly view: View = protocol.first_view,

  // After a takeover the new primary stays the keeper until a standby enlists. If it crashes before
  // then, it has released nothing, and can start again from the same checkpoint.
  pub readonly keeper: Machine = protocol.first_view.primary,
  pub readonly keeper_since: CheckpointId = protocol.first_checkpoint,
}

pub fn Arbiter.new() -> Arbiter { Arbiter {} }

// Returns the arbiter's answer, if it has one.
pub fn Arbiter.receive(edit self, from: Machine, message: Message) -> Packet? {
  // A term ends only when its keeper asks, and then the keeper leads the next one.
  claim @view == old @view
    or (message is :take_over(term, _)
      and term == old @view.term
      and from == old @keeper
      and @view.term == term + 1
      and @view.primary == from)

  match message {
    :enlist(id) => {
      if id.term != @view.term or id.is_before(@keeper_since) { return none }
      @keeper = from
      @keeper_since = id
      packet_to(@view.primary, :ack(id))
    }
    :take_over(term, saved) => {
      // A spare asks too. If its request is delayed until it has enlisted, that's no reason to oust
      // the primary, and `saved` shows that the request is old.
      if term == @view.term and from == @keeper and not saved.is_before(@keeper_since) {
        @view = View { term: term + 1, primary: from, ousted: @view.primary }
      }

      packet_to(from, :view(@view))
    }
    :ask_view => packet_to(from, :view(@view))
    :header(_) | :page(_, _, _) | :ack(_) | :view(_) => none
  }
}

fn packet_to(machine: Machine, message: Message) -> Packet {
  Packet { from: :arbiter, to: :controller(machine), message }
}
