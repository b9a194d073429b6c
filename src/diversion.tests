import ./helpers { at, order, runs_past }

test "a lift ends an older order, but not for a visit that had begun" {
  var diversion = Diversion()
  diversion.add_order(order(1, 96h))
  diversion.add_lift(at(2h))
  expect diversion.covers(at(2h - 1us)) and not diversion.covers(at(2h))

  diversion.add_order(order(1, 3h, dated: 2h))
  expect diversion.covers(at(3h - 1us)) and not diversion.covers(at(3h))
}

test "an order that arrives after several lifts ends at the first that followed it" {
  var diversion = Diversion()
  for time in [4h, 1h, 3h, 5h] { diversion.add_lift(at(time)) }
  diversion.add_order(order(1, 96h, dated: 1h))
  expect diversion.covers(at(3h - 1us)) and not diversion.covers(at(3h))
}

// There are few hours, so that there are many ties.
type Hour = Int where 0 <= it <= 9
type Piece = order(dated: Hour, until: Hour?) | lift(Hour)

test "it covers what a list of every order and lift would, in any sequence" (pieces: List<Piece>) {
  var diversion = Diversion(), orders = List<Order>(), lifts = List<Moment>()
  for piece in pieces {
    match piece {
      :order(dated, until) => {
        end: End = if until is some(hour) { :at(at(1h * hour)) } else { :lifted }
        given = Order { cow: 1, dated: at(1h * dated), until: end }
        orders.push(given)
        diversion.add_order(given)
      }
      :lift(hour) => {
        lifts.push(at(1h * hour))
        diversion.add_lift(at(1h * hour))
      }
    }

    for hour in -1..=10 {
      time = at(1h * hour)
      expect diversion.covers(time) == orders.any(
        given => runs_past(given, time) and lifts.all(lift => lift <= given.dated or lift > time)
      )
    }
  }
}

test "orders with no lift between them take the room of one" (ends: List<Hour>) {
  var diversion = Diversion()
  for end in ends { diversion.add_order(order(1, 1h * end)) }
  expect diversion.orders.size == min(ends.size, 1)
}
