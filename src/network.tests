fn send_many(loss: Percent, repeats: Percent) -> List<List<Duration>> {
  var network = Network(Conditions { latency: 20ms, loss, repeats }, random.new(1))
  List.filled_by(10_000, _ => network.delays())
}

test "a sound network delivers each packet once, at about its latency" {
  sent = send_many(0, 0)
  expect sent.all(delays => delays is [delay] and 10ms <= delay <= 30ms)
  expect not sent.is_sorted()
}

test "packets are lost and repeated at the given rates" {
  sent = send_many(20, 50)
  expect 1800 < sent.count(delays => delays.is_empty()) < 2200
  expect 3800 < sent.count(delays => delays.size == 2) < 4200
  expect sent.all(delays => delays.is_sorted())
  expect send_many(100, 100).all(delays => delays.is_empty())
}

test "a slow network gets longer waits" {
  expect Conditions { latency: 20ms, loss: 0, repeats: 0 }.timing(2s) == Timing {
    interval: 2s,
    resend: 250ms,
    ask_again: 2500ms,
    patience: 4500ms,
    longest_trip: 60ms,
  }

  expect Conditions { latency: 1s, loss: 0, repeats: 0 }.timing(2s)
    == Timing { interval: 2s, resend: 5s, ask_again: 12s, patience: 52s, longest_trip: 3s }
}
