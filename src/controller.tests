import random
import ./helpers { at, id, is_under, lift, order, timing, visit }
import ./herd { Cow, Lift, Order }

const granted = Message.view(View { term: 1, primary: 1, ousted: 0 })

fn start(me: Machine, at_once: Bool = false) -> Controller {
  Controller(me, Memory.blank(16), at(0s), timing, at_once)
}

fn Controller.give(edit self, input: Input) -> Output { @handle(input, at(1s), timing) }

// Returns the answers to the packets.
fn Controller.deliver(edit self, packets: [Packet]) -> List<Packet> {
  packets.flat_map(packet => @give(:message(packet.from, packet.message)).packets)
}

// A primary and its standby, after the first checkpoint.
fn pair() -> (Controller, Controller) {
  var leader = start(0), follower = start(1)
  expect follower.deliver(leader.give(:wake).packets)
    == [follower.packet_to(:arbiter, :enlist(id(0, 1)))]
  expect leader.give(:message(:arbiter, :ack(id(0, 1)))).events == [Event.enlisted(1)]
  (leader, follower)
}

test "a standby resumes from its last complete checkpoint, and discards the partial one" {
  var (leader, follower) = pair()
  _ = leader.give(:request(:divert(order(1, 24h))))
  _ = leader.deliver(follower.deliver(leader.give(:wake).packets))
  for cow in [2, 9] { _ = leader.give(:request(:divert(order(cow, 24h)))) }
  packets = leader.give(:wake).packets
  expect follower.deliver(packets[..2]).is_empty()
  expect follower.give(:wake) == Output {
    packets: [follower.packet_to(:arbiter, :take_over(0, id(0, 2)))],
    events: [:discarded_partial(id(0, 3), 1)],
  }

  // The same pieces come again while it waits for the arbiter.
  expect follower.deliver(packets[..2]).is_empty()
  expect follower.give(:message(:arbiter, granted)).events
    == [Event.discarded_partial(id(0, 3), 1), Event.took_over(1, id(0, 2), 1)]
}

test "an ousted primary gets no acknowledgment, and discards what it holds when it finds out" {
  var (leader, follower) = pair()
  _ = follower.give(:message(:arbiter, granted))
  _ = leader.give(:request(:divert(order(1, 24h))))
  expect follower.deliver(leader.give(:wake).packets).is_empty()
  expect leader.give(:message(:arbiter, granted))
    == Output { events: [:stepped_down, :discarded_command(:confirm(order(1, 24h)))] }
}

test "a lost acknowledgment is sent again" {
  var (leader, follower) = pair()
  packets = leader.give(:wake).packets
  ack = follower.packet_to(:controller(0), :ack(id(0, 2)))
  expect follower.deliver(packets + packets) == [ack, ack]
}

test "after a crash, an old grant doesn't let it lead the same term again" {
  var (_, follower) = pair()
  _ = follower.give(:message(:arbiter, granted))
  _ = follower.give(:crash)
  expect follower.give(:wake) == Output {}
  _ = follower.give(:boot)
  expect follower.give(:message(:arbiter, granted)) == Output {}
  expect follower.role is :following(_) and follower.standby.saved_id == id(0, 1)
}

test "a repeat is answered at once when that's safe, and its first answer stays held" {
  var leader = start(0, at_once: true)
  shorter = Release { command: :confirm(order(1, 1h)), held_for: 0s }
  _ = leader.give(:request(:divert(order(1, 24h))))
  _ = leader.give(:wake)
  expect leader.give(:request(:divert(order(1, 1h)))) == Output {}
  expect not leader.give(:message(:arbiter, :ack(id(0, 1)))).released.has(shorter)
  expect leader.give(:request(:divert(order(1, 1h)))).released == [shorter]

  _ = leader.give(:wake)
  expect leader.give(:message(:controller(1), :ack(id(0, 2)))).released == [shorter]
}

// A primary that took over at 1s.
fn successor() -> Controller {
  var leader = start(1)
  _ = leader.give(:message(:arbiter, granted))
  leader
}

const last_too_soon = at(1s) + timing.longest_trip

test "a new primary ignores an acknowledgment that would confirm an order too soon" {
  var leader = successor()
  _ = leader.give(:request(:divert(order(1, 24h))))
  _ = leader.give(:wake)
  ack = Input.message(:arbiter, :ack(id(1, 1)))
  expect leader.handle(ack, last_too_soon, timing) == Output {}
  expect leader.handle(ack, last_too_soon + 1us, timing) == Output {
    released: [Release { command: :confirm(order(1, 24h)), held_for: timing.longest_trip + 1us }],
    events: [:enlisted(2)],
  }
}

test "a new primary releases other answers as usual, but confirms no order at once too soon" {
  var ousted = successor(), leader = start(2, at_once: true)
  _ = ousted.give(:request(:divert(order(1, 24h))))
  _ = leader.deliver(ousted.give(:wake).packets)
  _ = leader.give(:message(:arbiter, :view(View { term: 2, primary: 2, ousted: 1 })))
  _ = leader.give(:request(:visit(visit(2, 0s))))
  _ = leader.give(:wake)
  _ = leader.give(:request(:divert(order(3, 24h))))
  expect leader.give(:message(:arbiter, :ack(id(2, 1)))).released
    == [Release { command: :milk(visit(2, 0s), :tank), held_for: 0s }]
  expect leader.give(:request(:visit(visit(2, 1s)))).released.size == 1

  repeat = Input.request(:divert(order(1, 24h)))
  expect leader.handle(repeat, last_too_soon, timing) == Output {}
  expect leader.handle(repeat, last_too_soon + 1us, timing).released.size == 1
}

// A slow model of what a primary holds: one list, in the order of the decisions.
data Waiting { command: Command, since: Moment, is_on_its_way: Bool = false }

type Model {
  memory: Memory,
  held: List<Waiting> = [],
  lifts: List<Lift> = [],
  answers: List<Command> = [],  // all that were written down
  copied: Size = 0,             // how many of those are in the latest checkpoint
  safe: Size = 0,               // and how many are acknowledged
}

fn end_among(answers: [Command], given: Order) -> Moment {
  :at(own_end) = given.until else panic("the model's orders name their ends")
  var end = own_end
  for answer in answers {
    if answer is :confirm_lift(sent) and sent.cow == given.cow and sent.at > given.dated {
      end = min(end, sent.at)
    }
  }

  end
}

fn Model.answer_at_once(self, request: Request) -> Command? {
  hers = @answers[..@safe].filter(answer => answer.request().cow() == request.cow())
  for answer in reverse hers {
    if (request, answer) is (:visit(arrival), :milk(last, _)) {
      return if arrival != last and arrival.at < last.at + 6h { :turn_away(arrival) } else { none }
    }

    if (request, answer) is (:divert(given), :confirm(had))
        and had.dated >= given.dated
        and end_among(hers, had) >= end_among(hers, given) {
      return :confirm(given)
    }
  }

  none
}

// Returns what's recalled.
fn Model.decide(edit self, request: Request, now: Moment) -> List<Command> {
  var recalled = List<Command>(), decided: List<Command> = [@memory.answer(request)]
  @answers.extend(decided)
  if request is :lift(sent) { @lifts.push(sent) }
  if decided is [:milk(arrival, :tank)]
      and @held.any(waiting => waiting.command == :milk(arrival, :drain)) {
    return []
  }

  for waiting in @held {
    (:divert(given), :milk(arrival, :tank)) = (request, waiting.command) else continue
    if is_under(arrival, given, @lifts) {
      recalled.push(waiting.command)
      decided.push(:milk(arrival, :drain))
    }
  }

  @held.retain(waiting => not recalled.has(waiting.command))
  for command in decided {
    if @held.all(waiting => waiting.command != command) {
      @held.push(Waiting { command, since: now })
    }
  }

  recalled
}

fn Model.acknowledge(edit self, now: Moment) -> List<Release> {
  @safe = @copied
  ready = @held.filter(waiting => waiting.is_on_its_way)
  @held.retain(waiting => not waiting.is_on_its_way)
  ready.map(waiting => Release { command: waiting.command, held_for: now - waiting.since })
}

fn Output.discards(self) -> List<Command> {
  @events.filter_map(event => if event is :discarded_command(command) { command } else { none })
}

test "a primary recalls, releases and discards what a plain list would, in the same order" {
  set_time_limit(120s)
  at_once = each(false, true)
  var double_recalls = 0, answers_at_once = 0
  for seed in 0..600 {
    var rng = random.new(seed)
    var leader = start(0, at_once)
    var model = Model { memory: Memory.blank(16) }
    var checkpoints = 0
    for step in 1..=100 {
      now = at(1s * step)
      cow = Cow(1 + 3 * rng.below(4))
      time = 3h * (step / 4 + rng.below(3))
      request: Request = if rng.below(4) == 0 {
        :divert(order(cow, time, dated: time - 3h * rng.below(8)))
      } else if seed >= 300 and rng.below(4) == 0 {
        :lift(lift(cow, time - 3h * rng.below(8)))
      } else {
        :visit(visit(cow, time))
      }

      output = leader.handle(:request(request), now, timing)
      if at_once and model.answer_at_once(request) is some(command) {
        expect output == Output { released: [Release { command, held_for: 0s }] }
        answers_at_once += 1
      } else {
        recalled = model.decide(request, now)
        expect output.discards() == recalled and output.released.is_empty()
        if recalled.size > 1 { double_recalls += 1 }
      }

      if rng.below(8) > 0 { continue }

      if leader.role is :leading(running) and running.link is :copying(_) {
        expect leader.handle(:message(:arbiter, :ack(id(0, checkpoints))), now, timing).released
          == model.acknowledge(now)
      } else {
        _ = leader.handle(:wake, now, timing)
        checkpoints += 1
        model.copied = model.answers.size
        for edit waiting in model.held { waiting.is_on_its_way = true }
      }
    }

    ending: Input = if seed % 2 == 0 { :crash } else { :message(:arbiter, granted) }
    expect leader.give(ending).discards() == model.held.map(waiting => waiting.command)
  }

  expect double_recalls >= 100 and (answers_at_once >= 1000 or not at_once)
}
