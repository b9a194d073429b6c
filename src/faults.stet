// The crashes and cuts of a run so far, and the packets that they lose.
import ./cluster { Ticket }
import ./plan
import ./protocol { Machine, Node, Packet, machine_count }

pub type Faults {
  pub readonly calm_from: Moment,  // when the plan and all its faults are over
  down_until: [Moment; machine_count] = [plan.start; machine_count],
  lost_before: [Ticket; machine_count] = [0; machine_count],  // what it sent before its last crash
  cut_until: Map<Node, Moment> = Map(),

  // The lengths of the mid-copy crashes that are still waiting for a checkpoint to tear.
  mid_copy_crashes: Deque<Duration> = Deque(),
}

pub fn Faults.new(plan_ends_at: Moment) -> Faults { Faults { calm_from: plan_ends_at } }

// The machine loses each packet of its own that has an earlier ticket than next_ticket.
pub fn Faults.crash(edit self, machine: Machine, until: Moment, next_ticket: Ticket) {
  @down_until[machine] = max(@down_until[machine], until)
  @lost_before[machine] = next_ticket
  @calm_from = max(@calm_from, until)
}

pub fn Faults.cut(edit self, node: Node, until: Moment) {
  edit latest = @cut_until.get_or_insert(node, until)
  latest = max(latest, until)
  @calm_from = max(@calm_from, until)
}

pub fn Faults.add_mid_copy_crash(edit self, lasting: Duration) {
  @mid_copy_crashes.push_back(lasting)
}

pub fn Faults.take_mid_copy_crash(edit self) -> Duration? { @mid_copy_crashes.pop_front() }

pub fn Faults.is_down(self, machine: Machine, at: Moment) -> Bool { at < @down_until[machine] }

// A packet is lost if either end is unreachable when it's due, or if its sender has crashed since,
// however briefly. So a fault can tear a checkpoint.
pub fn Faults.can_arrive(self, ticket: Ticket, packet: Packet, due: Moment) -> Bool {
  if packet.from is :controller(sender) and ticket < @lost_before[sender] { return false }
  @is_reachable(packet.from, due) and @is_reachable(packet.to, due)
}

fn Faults.is_reachable(self, node: Node, at: Moment) -> Bool {
  if node is :controller(machine) and @is_down(machine, at) { return false }
  not (@cut_until.get(node) is some(until) and at < until)
}
