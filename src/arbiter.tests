import ./helpers { id }

// In term 0, controller 0 is the primary, and controller 1 has enlisted with checkpoint 4.
fn with_standby() -> Arbiter {
  var arbiter = Arbiter()
  expect arbiter.receive(1, :enlist(id(0, 4))) == packet_to(0, :ack(id(0, 4)))
  arbiter
}

test "the keeper may take over, and asking twice begins only one term" {
  var arbiter = with_standby()
  granted = packet_to(1, :view(View { term: 1, primary: 1, ousted: 0 }))
  expect arbiter.receive(1, :take_over(0, id(0, 9))) == granted
  expect arbiter.receive(1, :take_over(0, id(0, 9))) == granted
}

test "nobody else may take over, however recent its checkpoint" {
  var arbiter = with_standby()
  machine: Machine = each(0, 2)
  expect arbiter.receive(machine, :take_over(0, id(0, 9)))
    == packet_to(machine, :view(protocol.first_view))
}

test "a request from before the keeper enlisted is refused" {
  var arbiter = with_standby()
  expect arbiter.receive(1, :take_over(0, id(0, 0))) == packet_to(1, :view(protocol.first_view))
}

test "a replaced standby can neither take over nor come back by an old message" {
  var arbiter = with_standby()
  _ = arbiter.receive(2, :enlist(id(0, 7)))
  expect arbiter.receive(1, :enlist(id(0, 4))) is none
  _ = arbiter.receive(1, :take_over(0, id(0, 6)))
  expect arbiter.keeper == 2 and arbiter.view.term == 0
}

test "an ousted primary can't get a new standby" {
  var arbiter = with_standby()
  _ = arbiter.receive(1, :take_over(0, id(0, 4)))
  expect arbiter.receive(2, :enlist(id(0, 7))) is none
  expect arbiter.keeper == 1
}
