// The barn's side of a run: the requests that it makes, and which of them it's still waiting on.
import ./herd { Command, Cow, End, Lift, Order, Request, Visit }
import ./plan { Incident }
import ./treatments { Treatments }

pub type Barn {
  waiting: Map<Request, Moment> = Map(),  // when each unanswered request was first sent
  cows_at_gate: Set<Cow> = Set(),         // those whose visits are among them

  // The orders that it has sent, and all the lifts in the plan. An order's date has to allow for a
  // lift at the same moment, even if that's sent second. No lift frees a visit before its own time,
  // so it does no harm to know the later ones.
  treatments: Treatments,
}

pub fn Barn.new(incidents: [Incident]) -> Barn {
  var lifts = List<Lift>()
  for Incident { at, action } in incidents {
    if action is :lift(cow) { lifts.push(Lift { cow, at }) }
  }

  Barn { treatments: Treatments(lifts) }
}

pub fn Barn.make_order(self, cow: Cow, until: End, now: Moment) -> Order {
  Order { cow, dated: @treatments.order_date(cow, now), until }
}

// Begins to wait for an answer. Returns false if there's nothing to send, because the same request
// is waiting already, or the cow is still at the gate and so can't arrive again.
pub fn Barn.begin(edit self, request: Request, now: Moment) -> Bool {
  if @waiting.has(request) { return false }
  if request is :visit(visit) and not @cows_at_gate.add(visit.cow) { return false }

  @waiting[request] = now
  if request is :divert(order) { @treatments.add_order(order) }
  true
}

// Returns how long the barn waited, or none if it has acted on an earlier answer.
pub fn Barn.obey(edit self, command: Command, now: Moment) -> Duration? {
  first_sent = try @waiting.swap_remove(command.request())
  if command.request() is :visit(visit) { @cows_at_gate.swap_remove(visit.cow) }
  now - first_sent
}

// If the same order has been answered and sent anew, that one has its own repeats.
pub fn Barn.should_repeat(self, request: Request, first_sent: Moment) -> Bool {
  @waiting.get(request) == first_sent
}

pub fn Barn.is_waiting(self) -> Bool { not @waiting.is_empty() }

pub fn Barn.is_treated(self, visit: Visit) -> Bool { @treatments.covers(visit) }
