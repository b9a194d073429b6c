// Short ways to write the values that tests need.
import ./herd { Cow, Lift, Order, Visit }
import ./protocol { CheckpointId, Term, Timing }

pub const timing = Timing {
  interval: 2s,
  resend: 250ms,
  ask_again: 2500ms,
  patience: 5s,
  longest_trip: 100ms,
}

pub fn at(time: Duration) -> Moment { Moment.epoch() + time }

pub fn visit(cow: Cow, time: Duration) -> Visit { Visit { cow, at: at(time) } }

pub fn order(cow: Cow, until: Duration, dated: Duration = 0s) -> Order {
  Order { cow, dated: at(dated), until: :at(at(until)) }
}

pub fn lift(cow: Cow, time: Duration) -> Lift { Lift { cow, at: at(time) } }

// Whether the order's own end is after this time. It's written apart from the herd's rules.
pub fn runs_past(given: Order, time: Moment) -> Bool {
  not (given.until is :at(end) and end <= time)
}

// Whether the visit's milk is under the order, given these lifts.
pub fn is_under(arrival: Visit, given: Order, lifts: [Lift]) -> Bool {
  given.cow == arrival.cow
    and runs_past(given, arrival.at)
    and lifts.all(sent => sent.cow != given.cow or sent.at <= given.dated or sent.at > arrival.at)
}

pub fn id(term: Term, number: Size) -> CheckpointId { CheckpointId { term, number } }
