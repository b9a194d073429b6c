// The arbiter knows which controller holds every checkpoint that has been acknowledged. That one is
// the keeper, and only the keeper may take over. All of this is on the arbiter's disk.
import ./protocol { CheckpointId, Machine, Message, Node, Packet, Term, View }
import ./safety/fit { arbiter_fits, is_true_packet }
import ./safety/history { History }
import ./safety/steps { after_arbiter }

pub type Arbiter {
  pub readonly view: View = protocol.first_view,

  // After a takeover the new primary stays the keeper until a standby enlists. If it crashes before
  // then, it has released nothing, and can start again from the same checkpoint.
  pub readonly keeper: Machine = protocol.first_view.primary,
  pub readonly keeper_since: CheckpointId = protocol.first_checkpoint,
}

pub fn Arbiter.new() -> Arbiter { Arbiter {} }

// Returns the arbiter's answer, if it has one.
pub fn Arbiter.receive(edit self, from: Machine, message: Message) -> Packet? {
  // A term ends only when its keeper asks, and then the keeper leads the next one.
  claim @view == old @view
    or (message is :take_over(term, _)
      and term == old @view.term
      and from == old @keeper
      and @view.term == term + 1
      and @view.primary == from)

  // It acknowledges nothing for a term that has ended.
  claim if result?.message is some(:ack(id)) { id.term == @view.term }

  claim every past: History {
    if past.is_sound()
        and arbiter_fits(past, old self)
        and is_true_packet(past, Packet { from: :controller(from), to: :arbiter, message }) {
      next = after_arbiter(past, self)
      next.is_sound()
        and next.follows(past, :arbiter)
        and arbiter_fits(next, self)
        and if result is some(answer) { is_true_packet(next, answer) }
    }
  } by {
    if @view.term == past.leaders.size {
      history.granting_is_sound(past)
    } else if @keeper_since != past.keeper_since {
      history.enlisting_is_sound(past, from, @keeper_since)
    }
  }

  match message {
    :enlist(id) => {
      if id.term != @view.term or id.is_before(@keeper_since) { return none }
      @keeper = from
      @keeper_since = id
      packet_to(@view.primary, :ack(id))
    }
    :take_over(term, saved) => {
      // A spare asks too. If its request is delayed until it has enlisted, that's no reason to oust
      // the primary, and `saved` shows that the request is old.
      if term == @view.term and from == @keeper and not saved.is_before(@keeper_since) {
        next_term = Term.of(term + 1) else panic("no run has 2^56 terms")
        @view = View { term: next_term, primary: from, ousted: @view.primary }
      }

      packet_to(from, :view(@view))
    }
    :ask_view => packet_to(from, :view(@view))
    :header(_) | :page(_, _, _) | :ack(_) | :view(_) => none
  }
}

fn packet_to(machine: Machine, message: Message) -> Packet {
  Packet { from: :arbiter, to: :controller(machine), message }
}
