import ./helpers { at, id, order, timing }

const granted = Message.view(View { term: 1, primary: 1, ousted: 0 })

fn start(me: Machine) -> Controller { Controller(me, Memory.blank(16), at(0s), timing) }

fn Controller.give(edit self, input: Input) -> Output { @handle(input, at(1s), timing) }

// Returns the answers to the packets.
fn Controller.deliver(edit self, packets: [Packet]) -> List<Packet> {
  packets.flat_map(packet => @give(:message(packet.from, packet.message)).packets)
}

// A primary and its standby, after the first checkpoint.
fn pair() -> (Controller, Controller) {
  var leader = start(0), follower = start(1)
  expect follower.deliver(leader.give(:wake).packets)
    == [follower.packet_to(:arbiter, :enlist(id(0, 1)))]
  expect leader.give(:message(:arbiter, :ack(id(0, 1)))).events == [Event.enlisted(1)]
  (leader, follower)
}

test "a standby resumes from its last complete checkpoint, and drops the partial one" {
  var (leader, follower) = pair()
  _ = leader.give(:request(:divert(order(1, 24h))))
  _ = leader.deliver(follower.deliver(leader.give(:wake).packets))
  for cow in [2, 9] { _ = leader.give(:request(:divert(order(cow, 24h)))) }
  packets = leader.give(:wake).packets
  expect follower.deliver(packets[..2]).is_empty()
  expect follower.give(:wake) == Output {
    packets: [follower.packet_to(:arbiter, :take_over(0, id(0, 2)))],
    events: [:dropped_partial(id(0, 3), 1)],
  }

  // The same pieces come again while it waits for the arbiter.
  expect follower.deliver(packets[..2]).is_empty()
  expect follower.give(:message(:arbiter, granted)).events
    == [Event.dropped_partial(id(0, 3), 1), Event.took_over(1, id(0, 2), 1)]
}

test "an ousted primary gets no acknowledgment, and drops what it holds when it finds out" {
  var (leader, follower) = pair()
  _ = follower.give(:message(:arbiter, granted))
  _ = leader.give(:request(:divert(order(1, 24h))))
  expect follower.deliver(leader.give(:wake).packets).is_empty()
  expect leader.give(:message(:arbiter, granted))
    == Output { events: [:stepped_down, :dropped_command(:confirm(order(1, 24h)))] }
}

test "a lost acknowledgment is sent again" {
  var (leader, follower) = pair()
  packets = leader.give(:wake).packets
  ack = follower.packet_to(:controller(0), :ack(id(0, 2)))
  expect follower.deliver(packets + packets) == [ack, ack]
}

test "after a crash, an old grant doesn't let it lead the same term again" {
  var (_, follower) = pair()
  _ = follower.give(:message(:arbiter, granted))
  _ = follower.give(:crash)
  expect follower.give(:wake) == Output {}
  _ = follower.give(:boot)
  expect follower.give(:message(:arbiter, granted)) == Output {}
  expect follower.role is :following(_) and follower.standby.saved_id == id(0, 1)
}
