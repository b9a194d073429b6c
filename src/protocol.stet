// What the nodes say to each other, and how long they wait. Any packet may be lost, repeated or
// overtaken, but none is altered.
import ./herd { Memory, Page }

// There are three controllers: a primary, its standby and a spare.
pub const machine_count = 3

pub type Machine = Int where 0 <= it < machine_count
pub type Node = controller(Machine) | arbiter

// Each takeover begins a new term.
pub type Term = Size

// A term's checkpoints are numbered from 1. Number 0 is the memory that the term began with.
pub data CheckpointId { term: Term, number: Size }

// Lists a checkpoint's pages. A full checkpoint has them all, and any other has those that changed
// since the one before it. With no pages, it still shows the standby that the primary is alive.
pub data Header { id: CheckpointId, is_full: Bool, pages: List<Size> }

// The arbiter's latest decision: who leads this term, and who led the one before.
pub data View { term: Term, primary: Machine, ousted: Machine }

pub type Message =
  | header(Header)  // primary to standby
  | page(id: CheckpointId, number: Size, Page)  // primary to standby
  | ack(CheckpointId)  // to the primary, from the arbiter if it was full
  | enlist(CheckpointId)  // to the arbiter: I hold this full checkpoint
  | take_over(Term, saved: CheckpointId)  // to the arbiter: this term's primary has gone quiet
  | ask_view  // to the arbiter
  | view(View)  // from the arbiter

pub data Packet { from: Node, to: Node, message: Message }

pub data Timing {
  interval: Duration,      // between one checkpoint and the next
  resend: Duration,        // before a node sends an unanswered message again
  ask_again: Duration,     // before the barn repeats an unanswered request
  patience: Duration,      // before a silent controller is given up on
  longest_trip: Duration,  // that any copy of a packet can take
}

pub const first_view = View { term: 0, primary: 0, ousted: 2 }
pub const first_checkpoint = CheckpointId { term: 0, number: 0 }

pub fn Node.label(self) -> Str {
  match self {
    :controller(0) => "A"
    :controller(1) => "B"
    :controller(2) => "C"
    :arbiter => "arbiter"
  }
}

pub fn CheckpointId.next(self) -> CheckpointId {
  number = Size.of(@number + 1) else panic("no term has 2^56 checkpoints")
  CheckpointId { term: @term, number }
}

pub fn CheckpointId.is_before(self, other: CheckpointId) -> Bool {
  @term < other.term or (@term == other.term and @number < other.number)
}

// Whether the header lists every page that a standby needs, to get from one memory to the other.
pub spec fn Header.lists_enough(self, before: Memory, after: Memory) -> Bool {
  every number in 0..after.pages.size {
    @pages.has(number) or (not @is_full and before.pages.get(number) == after.pages[number])
  }
}

// A new primary first tries the controller that it didn't oust.
pub fn View.first_standby(self) -> Machine { other_than(@primary, @ousted) }

// Returns a controller that is neither of these two.
pub fn other_than(first: Machine, second: Machine) -> Machine {
  claim result != first and result != second

  next = (first + 1) % machine_count
  if next == second { (first + 2) % machine_count } else { next }
}
