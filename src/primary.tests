import ./helpers { at, id, lift, order, timing, visit }

// It has three pages, and has ousted nobody.
fn first_primary() -> Primary {
  Primary(0, 1, 0, Memory.blank(24), at(0s), confirms_after: none)
}

// A primary whose standby has acknowledged the first checkpoint.
fn caught_up() -> Primary {
  var primary = first_primary()
  _ = primary.wake(at(0s), timing)
  _ = primary.acknowledge(id(0, 1), at(10ms), timing)
  primary
}

fn header_in(packets: [Packet]) -> Header {
  :header(header) = packets[0].message else panic("the header is sent first")
  header
}

test "the first checkpoint has every page, and later ones only those that changed" {
  var primary = first_primary()
  first = primary.wake(at(0s), timing)
  expect header_in(first) == Header { id: id(0, 1), is_full: true, pages: [0, 1, 2] }
  expect first.size == 4 and first.all(packet => packet.to == :controller(1))

  _ = primary.acknowledge(id(0, 1), at(10ms), timing)
  expect primary.wake_at == at(2s)
  _ = primary.decide(:visit(visit(9, 1s)), at(1s))
  expect header_in(primary.wake(at(2s), timing))
    == Header { id: id(0, 2), is_full: false, pages: [1] }

  _ = primary.acknowledge(id(0, 2), at(2010ms), timing)
  expect header_in(primary.wake(at(4s), timing)).pages.is_empty()
}

test "a command waits for the checkpoint that was taken after it" {
  var primary = caught_up()
  _ = primary.decide(:divert(order(1, 24h)), at(1s))
  _ = primary.decide(:divert(order(1, 24h)), at(1500ms))
  expect primary.acknowledge(id(0, 1), at(1600ms), timing) is none

  _ = primary.wake(at(2s), timing)
  _ = primary.decide(:visit(visit(1, 2s)), at(2s))
  expect primary.acknowledge(each(id(0, 1), id(1, 2)), at(2100ms), timing) is none
  expect primary.acknowledge(id(0, 2), at(2100ms), timing)
    == [Release { command: :confirm(order(1, 24h)), held_for: 1100ms }]

  _ = primary.wake(at(4s), timing)
  expect primary.acknowledge(id(0, 3), at(4100ms), timing)
    == [Release { command: :milk(visit(1, 2s), :drain), held_for: 2100ms }]
}

test "a checkpoint is sent again as it was, though the memory has run ahead" {
  var primary = caught_up()
  _ = primary.decide(:visit(visit(1, 1s)), at(1s))
  sent = primary.wake(at(2s), timing)
  _ = primary.decide(:visit(visit(2, 2s)), at(2s))
  expect primary.wake(at(2250ms), timing) == sent
}

test "a silent standby is replaced by the spare, and the commands wait for that one" {
  var primary = caught_up()
  _ = primary.decide(:visit(visit(1, 1s)), at(1s))
  _ = primary.wake(at(2s), timing)
  expect primary.wake(at(7s), timing).map(packet => packet.message) == [Message.ask_view]
  expect primary.acknowledge(id(0, 2), at(7s), timing) is none

  packets = primary.wake(at(7s), timing)
  expect header_in(packets).is_full and packets.all(packet => packet.to == :controller(2))
  expect primary.acknowledge(id(0, 3), at(8s), timing)
    == [Release { command: :milk(visit(1, 1s), :tank), held_for: 7s }]
}

test "an order recalls each of her visits that it covers, and drains the earlier ones too" {
  var primary = caught_up()
  for time in [1h, 7h, 13h] { _ = primary.decide(:visit(visit(1, time)), at(time)) }
  expect primary.decide(:divert(order(1, 13h)), at(14h))
    == [Command.milk(visit(1, 1h), :tank), Command.milk(visit(1, 7h), :tank)]
  expect primary.decide(:divert(order(1, 13h)), at(15h)).is_empty()

  _ = primary.wake(at(16h), timing)
  expect primary.acknowledge(id(0, 2), at(16h), timing) == [
    Release { command: :milk(visit(1, 13h), :tank), held_for: 3h },
    Release { command: :confirm(order(1, 13h)), held_for: 2h },
    Release { command: :milk(visit(1, 1h), :drain), held_for: 2h },
    Release { command: :milk(visit(1, 7h), :drain), held_for: 2h },
  ]
}

fn Primary.released_by(edit self, number: Size) -> List<Command> {
  released = @acknowledge(id(0, number), at(1m), timing) else panic("it was waiting for that one")
  released.map(release => release.command)
}

test "a lift is obeyed at once, but that milk waits for the checkpoint that has the lift" {
  var primary = caught_up()
  _ = primary.decide(:divert(order(1, 24h)), at(1s))
  _ = primary.wake(at(2s), timing)
  _ = primary.decide(:lift(lift(1, 3s)), at(3s))
  _ = primary.decide(:visit(visit(1, 3s)), at(3s))
  expect primary.released_by(2) == [Command.confirm(order(1, 24h))]

  _ = primary.wake(at(1m), timing)
  expect primary.released_by(3)
    == [Command.confirm_lift(lift(1, 3s)), Command.milk(visit(1, 3s), :tank)]
}

test "a lift leaves a held drain alone, and a repeat goes into the tank only once that has left" {
  var primary = caught_up()
  asked = Request.visit(visit(1, 3s))
  for request in [Request.divert(order(1, 24h)), asked, Request.lift(lift(1, 2s)), asked] {
    expect primary.decide(request, at(4s)).is_empty()
  }

  _ = primary.wake(at(4s), timing)
  expect primary.released_by(2) == [
    Command.confirm(order(1, 24h)),
    Command.milk(visit(1, 3s), :drain),
    Command.confirm_lift(lift(1, 2s)),
  ]

  _ = primary.decide(asked, at(1m))
  expect primary.held.keys() == [Command.milk(visit(1, 3s), :tank)]
}

test "an order that arrives after its lift recalls only a visit that began before the lift" {
  var primary = caught_up()
  for time in [1h, 7h] { _ = primary.decide(:visit(visit(1, time)), at(time)) }
  _ = primary.wake(at(7h), timing)
  _ = primary.decide(:lift(lift(1, 7h)), at(7h))
  expect primary.decide(:divert(order(1, 24h)), at(7h)) == [Command.milk(visit(1, 1h), :tank)]
  expect primary.acknowledge(id(0, 2), at(7h), timing)
    == [Release { command: :milk(visit(1, 7h), :tank), held_for: 0s }]
}

test "an answer is safe only once the checkpoint with its cause is acknowledged" {
  (cause, answer) = each(
    (Request.visit(visit(1, 1s)), Command.turn_away(visit(1, 2s))),
    (Request.divert(order(1, 24h)), Command.confirm(order(1, 1h))),
    (Request.divert(order(1, 24h)), Command.confirm(order(1, 24h))),
  )
  var primary = caught_up()
  _ = primary.wake(at(2s), timing)
  _ = primary.decide(cause, at(2s))
  _ = primary.released_by(2)
  expect primary.answer_at_once(answer.request(), at(9s)) is none

  _ = primary.wake(at(1m), timing)
  expect primary.answer_at_once(answer.request(), at(9s)) is none
  _ = primary.released_by(3)
  expect primary.answer_at_once(answer.request(), at(9s)) == answer
}

test "an answer stays safe while her page changes, is copied, and goes to the spare" {
  var primary = caught_up()
  _ = primary.decide(:visit(visit(1, 1s)), at(1s))
  _ = primary.wake(at(2s), timing)
  _ = primary.released_by(2)
  for cow in [1, 2] { _ = primary.decide(:divert(order(cow, 24h)), at(1m)) }
  for time in [2m, 3m, 4m, 5m] {
    expect primary.answer_at_once(:visit(visit(1, time)), at(9s)) == :turn_away(visit(1, time))
    _ = primary.wake(at(time), timing)
  }
}

test "an order that adds nothing only because of a lift waits for that lift" {
  var primary = caught_up()
  _ = primary.decide(:divert(order(1, 1h)), at(1s))
  _ = primary.wake(at(2s), timing)
  _ = primary.released_by(2)
  _ = primary.decide(:lift(lift(1, 1m)), at(1m))
  expect primary.answer_at_once(:divert(order(1, 24h)), at(9s)) is none

  _ = primary.wake(at(1m), timing)
  _ = primary.released_by(3)
  expect primary.answer_at_once(:divert(order(1, 24h)), at(9s)) == :confirm(order(1, 24h))
}

test "a new primary has no safe answer until a standby has enlisted" {
  var memory = Memory.blank(24)
  _ = memory.answer(:visit(visit(1, 1s)))
  var primary = Primary(1, 2, 1, memory, at(9s), confirms_after: at(9s) + timing.longest_trip)
  _ = primary.wake(at(9s), timing)
  expect primary.answer_at_once(:visit(visit(1, 9s)), at(9s)) is none

  _ = primary.acknowledge(id(1, 1), at(10s), timing)
  expect primary.answer_at_once(:visit(visit(1, 9s)), at(9s)) == :turn_away(visit(1, 9s))
}
