import ./helpers { at, lift, order, visit }

test "a cow rests for six hours between milkings" {
  var memory = Memory.blank(9)
  expect memory.answer(:visit(visit(9, 0s))) == :milk(visit(9, 0s), :tank)
  expect memory.answer(:visit(visit(9, 6h - 1us))) == :turn_away(visit(9, 6h - 1us))
  expect memory.answer(:visit(visit(1, 1h))) == :milk(visit(1, 1h), :tank)
  expect memory.answer(:visit(visit(9, 6h))) == :milk(visit(9, 6h), :tank)
}

test "a repeated visit is allowed again, until she's been milked at a later one" {
  var memory = Memory.blank(1)
  _ = memory.answer(:visit(visit(1, 1h)))
  expect memory.answer(:visit(visit(1, 1h))) == :milk(visit(1, 1h), :tank)
  _ = memory.answer(:visit(visit(1, 8h)))
  expect memory.answer(:visit(visit(1, 1h))) == :turn_away(visit(1, 1h))
}

test "an order diverts her milk until it ends, and a shorter one doesn't cut it short" {
  var memory = Memory.blank(2)
  for each_order in [order(1, 24h), order(1, 1h), order(2, 24h)] {
    expect memory.answer(:divert(each_order)) == :confirm(each_order)
  }

  expect memory.diversions(at(2h)) == 2
  expect memory.answer(:visit(visit(1, 24h - 1us))) == :milk(visit(1, 24h - 1us), :drain)
  expect memory.answer(:visit(visit(2, 24h))) == :milk(visit(2, 24h), :tank)
  expect memory.diversions(at(24h)) == 0
}

test "a repeated visit obeys an order that came in the meantime" {
  var memory = Memory.blank(1)
  _ = memory.answer(:visit(visit(1, 1h)))
  _ = memory.answer(:divert(order(1, 24h)))
  expect memory.answer(:visit(visit(1, 1h))) == :milk(visit(1, 1h), :drain)
}

test "an order until lifted has no end of its own, whatever other orders she has" {
  var memory = Memory.blank(1)
  for each_order in [order(1, 1h), Order { cow: 1, dated: at(0s), until: :lifted }, order(1, 2h)] {
    expect memory.answer(:divert(each_order)) == :confirm(each_order)
  }

  far = 24h * 365 * 18_000
  expect memory.diversions(at(far)) == 1
  expect memory.answer(:visit(visit(1, far))) == :milk(visit(1, far), :drain)
}

test "a lift frees just its own cow, and doesn't shorten her rest" {
  var memory = Memory.blank(3)
  for cow in [1, 2] { _ = memory.answer(:divert(order(cow, 96h))) }
  _ = memory.answer(:visit(visit(1, 1h)))
  for cow in [1, 3] {
    expect memory.answer(:lift(lift(cow, 2h))) == :confirm_lift(lift(cow, 2h))
  }

  expect memory.diversions(at(2h)) == 1
  expect memory.answer(:visit(visit(1, 3h))) == :turn_away(visit(1, 3h))
  expect memory.answer(:visit(visit(1, 7h))) == :milk(visit(1, 7h), :tank)
  expect memory.answer(:visit(visit(2, 7h))) == :milk(visit(2, 7h), :drain)
}

test "it knows a visit's answer only if that turns her away, and never a lift's" {
  var memory = Memory.blank(2)
  for request in [Request.visit(visit(1, 1h)), Request.lift(lift(1, 2h))] {
    _ = memory.answer(request)
    expect memory.answer_at_once(request) is none
  }

  expect memory.answer_at_once(:visit(visit(1, 7h - 1us))) == :turn_away(visit(1, 7h - 1us))
  expect memory.answer_at_once(:visit(each(visit(1, 7h), visit(2, 2h)))) is none
}

test "an order adds nothing if one of hers ends no sooner, counting each up to its lift" {
  var memory = Memory.blank(2)
  _ = memory.answer(:divert(order(1, 24h)))
  expect memory.answer_at_once(:divert(order(1, 24h))) == :confirm(order(1, 24h))
  for adding in [order(1, 24h + 1us), order(2, 0s), order(1, 3h, dated: 2h)] {
    expect memory.answer_at_once(:divert(adding)) is none
  }

  _ = memory.answer(:lift(lift(1, 2h)))
  expect memory.answer_at_once(:divert(order(1, 96h))) == :confirm(order(1, 96h))
  expect memory.answer_at_once(:divert(order(1, 3h, dated: 2h))) is none
}
