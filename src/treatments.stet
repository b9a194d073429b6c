// Which milk is treated, going by the barn's orders and lifts, whether or not a controller has
// them.
import ./diversion { Diversion }
import ./herd { Cow, Lift, Order, Request, Visit }
import ./plan

pub type Treatments { by_cow: Map<Cow, Diversion>, added: ProofOnly<List<Request>> }
  // Each cow has just the lifts and the orders that were added for her.
  claim every cow: Cow {
    every at: Moment { @of(cow).has_lift(at) == @has(:lift(Lift { cow, at })) }
  }

  claim every order: Order {
    if @has(:divert(order)) { @of(order.cow).has_order(order) }
  }

  claim every cow: Cow {
    every date: Moment {
      every at: Moment {
        if @of(cow).covers_from(date, at) {
          any order: Order {
            @has(:divert(order))
              and order.cow == cow
              and order.dated >= date
              and @of(cow).applies(order, at)
          }
        }
      }
    }
  }

pub fn Treatments.new(lifts: [Lift]) -> Treatments {
  claim every request: Request {
    result.has(request) == (request is :lift(lift) and lifts.has(lift))
  }

  var by_cow = Map<Cow, Diversion>()
  lift_times = times_by_cow(lifts)
  for cow, times in lift_times {
    invariant every lift: Lift {
      (by_cow.get(lift.cow) is some(hers) and hers.has_lift(lift.at))
        == (lifts.has(lift) and not _rest.has(lift.cow))
    }

    by_cow[cow] = Diversion.of_lifts(times)
  }

  Treatments { by_cow, added: proof_only(lifts.map(lift => Request.lift(lift))) }
}

fn times_by_cow(lifts: [Lift]) -> Map<Cow, List<Moment>> {
  claim every lift: Lift {
    lifts.has(lift) == (result.get(lift.cow) is some(times) and times.has(lift.at))
  }

  var by_cow = Map<Cow, List<Moment>>()
  for lift in lifts { by_cow.get_or_insert(lift.cow, []).push(lift.at) }
  by_cow
}

pub fn Treatments.add_order(edit self, order: Order) {
  claim every other: Request {
    @has(other) == (other == :divert(order) or (old self).has(other))
  }

  @by_cow.get_or_insert(order.cow, Diversion()).add_order(order)
  @added = proof_only(@added + [:divert(order)])
}

pub fn Treatments.covers(self, visit: Visit) -> Bool {
  claim result == any order: Order { @has(:divert(order)) and @is_under(visit, order) }

  prove every order: Order {
    @is_under(visit, order) == (order.cow == visit.cow and @of(visit.cow).applies(order, visit.at))
  }

  @by_cow.get(visit.cow) is some(hers) and hers.covers(visit.at)
}

// An order is dated back to the cow's latest lift, so that two orders with one end are the same
// request unless a lift comes between them.
pub fn Treatments.order_date(self, cow: Cow, sent: Moment) -> Moment {
  // The lifts that end it are just those that are sent after it.
  claim every at: Moment {
    if sent >= plan.start and @has(:lift(Lift { cow, at })) { (result < at) == (sent < at) }
  }

  @by_cow.get(cow)?.latest_lift(sent) else plan.start
}

pub spec fn Treatments.has(self, request: Request) -> Bool { @added.has(request) }

// Whether the order covers the visit, and no lift so far frees it.
pub spec fn Treatments.is_under(self, visit: Visit, order: Order) -> Bool {
  opaque
  order.covers(visit) and not any lift: Lift { @has(:lift(lift)) and lift.frees(order, visit) }
}

spec fn Treatments.of(self, cow: Cow) -> Diversion { @by_cow.get(cow) else Diversion() }
