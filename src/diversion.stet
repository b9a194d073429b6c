// One cow's orders and lifts. They may arrive in any sequence, and each order still ends at the
// first lift after its date, unless it ends sooner.
import ./herd { End, Order }
import ./time_set { TimeSet }

pub type Diversion {
  // Each is cut short at its lift. One is dropped when another makes it redundant.
  orders: List<Order> = [],

  // These are all kept, since an order from between any two of them may still be on its way.
  lifts: TimeSet = TimeSet(),
}
  claim every order in @orders {
    every lift: Moment {
      if @has_lift(lift) and order.dated < lift { not order.until.is_after(lift) }
    }
  }

pub fn Diversion.new() -> Diversion { Diversion {} }

pub fn Diversion.of_lifts(lifts: [Moment]) -> Diversion { Diversion { lifts: TimeSet.of(lifts) } }

// Whether a visit that begins at this time is under an order.
pub fn Diversion.covers(self, at: Moment) -> Bool {
  claim result == any date: Moment { @covers_from(date, at) }

  @orders.any(order => order.until.is_after(at))
}

// Returns when the order ends, given the lifts so far.
pub fn Diversion.end_of(self, order: Order) -> End {
  claim every at: Moment { result.is_after(at) == @applies(order, at) }

  lift = @lifts.first_after(order.dated) else return order.until
  if order.until.is_after(lift) { :at(lift) } else { order.until }
}

pub fn Diversion.latest_lift(self, up_to: Moment) -> Moment? { @lifts.last_up_to(up_to) }

// Whether it has an order that ends no sooner than this one, whatever lifts are to come.
pub fn Diversion.outlasts(self, order: Order) -> Bool {
  claim if result { @has_order(order) }
  claim if @has_order(order) and any at: Moment { @applies(order, at) } { result }

  shortened = Order { ..order, until: @end_of(order) }
  @orders.any(kept => makes_redundant(kept, shortened))
}

pub fn Diversion.add_order(edit self, order: Order) {
  claim @adds_order(old self, order)

  if @outlasts(order) { return }

  added = Order { ..order, until: @end_of(order) }
  @orders.retain(kept => not makes_redundant(added, kept))
  @orders.push(added)
}

pub fn Diversion.add_lift(edit self, lift: Moment) {
  claim @adds_lift(old self, lift)

  @lifts.add(lift)
  for edit order in @orders {
    if order.dated < lift and order.until.is_after(lift) { order.until = :at(lift) }
  }
}

// Whether the first order will last at least as long as the second, whatever lifts are to come.
fn makes_redundant(first: Order, second: Order) -> Bool {
  first.dated >= second.dated and not first.until.is_before(second.until)
}

pub spec fn Diversion.has_lift(self, lift: Moment) -> Bool { @lifts.has(lift) }

// Whether a visit at this time is under an order that has this date or a later one.
pub spec fn Diversion.covers_from(self, date: Moment, at: Moment) -> Bool {
  any order in @orders { order.dated >= date and order.until.is_after(at) }
}

// Whether a visit at this time begins before the order's own end, and before any lift that ends it.
pub spec fn Diversion.applies(self, order: Order, at: Moment) -> Bool {
  order.until.is_after(at) and not any lift: Moment { @has_lift(lift) and order.dated < lift <= at }
}

// Whether the order is in force for as long as it applies.
pub spec fn Diversion.has_order(self, order: Order) -> Bool {
  every at: Moment {
    if @applies(order, at) { @covers_from(order.dated, at) }
  }
}

// An order adds just the visits that it applies to.
pub spec fn Diversion.adds_order(self, before: Diversion, order: Order) -> Bool {
  every lift: Moment { @has_lift(lift) == before.has_lift(lift) } and every date: Moment {
    every at: Moment {
      @covers_from(date, at)
        == (before.covers_from(date, at) or (order.dated >= date and before.applies(order, at)))
    }
  }
}

// A lift leaves earlier visits alone. From then on, only the orders that aren't older count.
pub spec fn Diversion.adds_lift(self, before: Diversion, lift: Moment) -> Bool {
  every other: Moment {
    @has_lift(other) == (other == lift or before.has_lift(other))
  }
    and every date: Moment {
      every at: Moment {
        @covers_from(date, at)
          == before.covers_from(if date < lift <= at { lift } else { date }, at)
      }
    }
}
