// Which milk is treated, going by all that the barn has sent, whether or not a controller has it.
import ./diversion { Diversion }
import ./herd { Cow, Lift, Order, Request, Visit }

pub type Treatments {
  by_cow: Map<Cow, Diversion> = Map(),
  sent: ProofOnly<List<Request>> = proof_only([]),
}
  // Each cow has just the lifts and the orders that were sent for her.
  claim every cow: Cow {
    every at: Moment { @of(cow).has_lift(at) == @has(:lift(Lift { cow, at })) }
  }

  claim every order: Order {
    if @has(:divert(order)) { @of(order.cow).has_order(order) }
  }

  claim every cow: Cow {
    every date: Moment {
      every at: Moment {
        if @of(cow).covers_from(date, at) {
          any order: Order {
            @has(:divert(order))
              and order.cow == cow
              and order.dated >= date
              and @of(cow).applies(order, at)
          }
        }
      }
    }
  }

pub fn Treatments.new() -> Treatments {
  claim every request: Request { not result.has(request) }

  Treatments {}
}

pub fn Treatments.add(edit self, request: Request) {
  claim every other: Request { @has(other) == (other == request or (old self).has(other)) }

  match request {
    :divert(order) => @by_cow.get_or_insert(order.cow, Diversion()).add_order(order)
    :lift(lift) => @by_cow.get_or_insert(lift.cow, Diversion()).add_lift(lift.at)
    :visit(_) => {}
  }

  @sent = proof_only(@sent + [request])
}

pub fn Treatments.covers(self, visit: Visit) -> Bool {
  claim result == any order: Order { @has(:divert(order)) and @is_under(visit, order) }

  prove every order: Order {
    @is_under(visit, order) == (order.cow == visit.cow and @of(visit.cow).applies(order, visit.at))
  }

  @by_cow.get(visit.cow) is some(hers) and hers.covers(visit.at)
}

pub spec fn Treatments.has(self, request: Request) -> Bool { @sent.has(request) }

// Whether the order covers the visit, and no lift so far frees it.
pub spec fn Treatments.is_under(self, visit: Visit, order: Order) -> Bool {
  opaque
  order.covers(visit) and not any lift: Lift { @has(:lift(lift)) and lift.frees(order, visit) }
}

spec fn Treatments.of(self, cow: Cow) -> Diversion { @by_cow.get(cow) else Diversion() }
