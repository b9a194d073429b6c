// One of the three machines. It leads as the primary, or follows as the standby or the spare. A
// follower needn't know which of those it is: it saves what it's sent, and if it hears nothing, it
// asks to take over and lets the arbiter decide.
import ./herd { Command, Memory, Request }
import ./primary { Primary, Release }
import ./protocol { CheckpointId, Header, Machine, Message, Node, Packet, Term, Timing, View }
import ./safety/fit { controller_fits, is_fair_output, is_move, is_true_input }
import ./safety/history { History }
import ./standby { Standby }

pub type Role = off | following(wake_at: Moment) | leading(Primary)

pub type Controller {
  pub readonly me: Machine,

  // The latest term that it has heard of. This is on its disk, so it never leads a term twice.
  pub readonly term: Term = protocol.first_view.term,
  pub readonly standby: Standby,
  pub readonly role: Role,
  pub readonly at_once: Bool,  // whether it may answer with no hold (see answer_at_once)
}

pub type Input = request(Request) | message(from: Node, Message) | wake | crash | boot

// What a controller has to tell the report.
pub type Event =
  | crashed
  | booted
  | saved(Header)
  | enlisted(standby: Machine)
  | took_over(Term, loaded: CheckpointId, diversions: Int)
  | stepped_down
  | discarded_command(Command)
  | discarded_partial(CheckpointId, pages: Size)

pub data Output {
  packets: List<Packet> = [],
  released: List<Release> = [],
  events: List<Event> = [],
}

pub fn Controller.new(
  me: Machine,
  memory: Memory,
  now: Moment,
  timing: Timing,
  at_once: Bool,
) -> Controller {
  role: Role = if me == protocol.first_view.primary {
    :leading(lead(protocol.first_view, memory, now, confirms_after: none))
  } else {
    :following(now + timing.patience)
  }

  Controller { me, standby: Standby(memory), role, at_once }
}

fn lead(view: View, memory: Memory, now: Moment, confirms_after: Moment?) -> Primary {
  Primary(view.primary, view.first_standby(), view.term, memory, now, confirms_after)
}

// Returns when the controller next needs a `wake`.
pub fn Controller.wake_at(self) -> Moment? {
  match @role {
    :off => none
    :following(wake_at) => wake_at
    :leading(leader) => leader.wake_at
  }
}

pub fn Controller.handle(edit self, input: Input, now: Moment, timing: Timing) -> Output {
  claim every past: History {
    if past.is_sound()
        and controller_fits(past, old self)
        and is_true_input(past, old self, input) {
      is_move(past, old self, self) and is_fair_output(past, self, result)
    }
  }

  // Each command that it held, or has just decided, is now held, released or reported as discarded,
  // and just one of those. No other command is any of them, but for an answer that's given at once.
  claim every command: Command {
    Int(@holds(command)) + result.endings(command)
      == Int((old self).holds(command) or (old self).begins_to_hold(input, now, command))
        + Int((old self).answer_at_once(input, now) == command)
  }

  // Only the switch lets a request release anything, and then only what has nothing to record.
  claim @at_once == old @at_once
  claim if input is :request(_) {
    every release in result.released {
      @at_once and (old self).has_nothing_to_record(release.command)
    }
  }

  // A primary gives up only if it crashes, or hears of a later term.
  claim every past: History {
    if past.is_sound()
        and controller_fits(past, old self)
        and is_true_input(past, old self, input) {
      if old @role is :leading(_) { @role is :leading(_) or input is :crash or @term > old @term }
    }
  }

  // Until then it discards just what an order recalls, and an acknowledgment releases all that was
  // waiting for it.
  claim @has_handled(old self, input, now, result.released)
  claim if input is :message(_, message) {
    every command: Command {
      if (old self).lets_go(message, now, command) {
        result.released.any(release => release.command == command)
      }
    }
  }

  claim if @role is :leading(_) and @term == old @term {
    every command: Command {
      result.events.has(:discarded_command(command)) == (old self).recalls(input, command)
    }
  }

  // Its timer takes a checkpoint for all that it holds, unless one is on its way already.
  claim if input is :wake { @has_woken(old self) }

  // After a takeover, it confirms no order until all that's on its way has arrived or been lost.
  claim @waits_to_confirm(old self, now + timing.longest_trip)

  // A crash stops any controller, so that it's left with just its disk.
  claim if input is :crash { @role is :off }

  // A partial checkpoint outlasts neither a crash nor the follower's patience.
  claim if old @role is :following(_) and input is :crash | :wake { @standby.partial is none }
  claim @accounts_for_partial(old self, result.events)

  var out = Output {}
  if @role is :off {
    if input is :boot {
      @role = :following(now + timing.patience)
      out.events.push(:booted)
    }

    return out
  }

  match input {
    :request(request) => if edit @role is :leading(leader) {
      if @at_once and leader.answer_at_once(request, now) is some(answer) {
        out.released = [Release { command: answer, held_for: 0s }]
      } else {
        out.events = leader.decide(request, now).map(command => Event.discarded_command(command))
      }
    }
    :message(from, message) => @receive(from, message, now, timing, edit out)
    :wake => @wake(now, timing, edit out)
    :crash => {
      out.events.push(:crashed)
      @discard_work(edit out)
      @role = :off
    }
    :boot => {}
  }

  out
}

fn Controller.wake(edit self, now: Moment, timing: Timing, edit out: Output) {
  if edit @role is :leading(leader) {
    out.packets = leader.wake(now, timing)
    return
  }

  // The rest of its checkpoint won't come: the primary has stopped, or has turned to the spare.
  @discard_partial(edit out)
  @role = :following(now + timing.resend)
  out.packets.push(@packet_to(:arbiter, :take_over(@term, @standby.saved_id)))
}

fn Controller.receive(
  edit self,
  from: Node,
  message: Message,
  now: Moment,
  timing: Timing,
  edit out: Output,
) {
  proved require out.released.is_empty() and out.events.is_empty()

  claim every command: Command {
    Int(@holds(command)) + out.endings(command) == Int((old self).holds(command))
  }

  match message {
    :header(Header { id, .. }) | :page(id, _, _) => if id.term >= @term {
      @follow(id.term, now + timing.patience, edit out)
      @receive_checkpoint(from, id, message, edit out)
    }
    :ack(id) => @receive_ack(id, now, timing, edit out)
    :view(view) => @receive_view(view, now, timing, edit out)
    :enlist(_) | :take_over(_, _) | :ask_view => {}
  }
}

fn Controller.receive_checkpoint(
  edit self,
  from: Node,
  id: CheckpointId,
  message: Message,
  edit out: Output,
) {
  proved require if message is :header(header) { header.id == id }

  claim @accounts_for_partial(old self, out.events)
  claim every command: Command { out.endings(command) == (old out).endings(command) }

  if @standby.partial is some(partial) and partial.id.is_before(id) { @discard_partial(edit out) }

  was_saved = id == @standby.saved_id
  complete = match message {
    :header(header) => @standby.receive_header(header)
    :page(_, number, page) => @standby.receive_page(id, number, page)
    else => none
  }

  header = complete else return
  if not was_saved { out.events.push(:saved(header)) }

  // A full checkpoint comes to a new standby. The arbiter has to know of that one before a command
  // leaves, or it might let the old one take over. So it's the arbiter that acknowledges.
  out.packets.push(
    if header.is_full { @packet_to(:arbiter, :enlist(id)) } else { @packet_to(from, :ack(id)) }
  )
}

fn Controller.receive_ack(
  edit self,
  id: CheckpointId,
  now: Moment,
  timing: Timing,
  edit out: Output,
) {
  if edit @role is :leading(leader) {
    is_enlisting = leader.link is :copying(sent) and sent.header.is_full
    out.released = leader.acknowledge(id, now, timing) else return
    if is_enlisting { out.events.push(:enlisted(leader.standby)) }
  }
}

fn Controller.receive_view(edit self, view: View, now: Moment, timing: Timing, edit out: Output) {
  if view.term <= @term {
    // Its request to take over was refused, so there's no hurry to ask again.
    if view.term == @term and @role is :following(_) { @role = :following(now + timing.patience) }
    return
  }

  @follow(view.term, now + timing.patience, edit out)
  if view.primary == @me {
    @role = :leading(lead(view, @standby.saved, now, confirms_after: now + timing.longest_trip))
    out.events.push(:took_over(view.term, @standby.saved_id, @standby.saved.diversions(now)))
  }
}

// From here on it acknowledges nothing from an earlier term, so an ousted primary can release
// nothing that its successor doesn't have.
fn Controller.follow(edit self, term: Term, wake_at: Moment, edit out: Output) {
  if @role is :leading(_) { out.events.push(:stepped_down) }
  if term > @term or @role is :leading(_) { @discard_work(edit out) }
  @term = term
  @role = :following(wake_at)
}

fn Controller.discard_work(edit self, edit out: Output) {
  claim every command: Command {
    out.endings(command) == (old out).endings(command) + Int((old self).holds(command))
  }

  if @role is :leading(leader) {
    out.events.append(
      primary.in_order(leader.held).map(((command, _)) => Event.discarded_command(command))
    )
  }

  @discard_partial(edit out)
}

fn Controller.discard_partial(edit self, edit out: Output) {
  if @standby.partial is some(partial) {
    out.events.push(:discarded_partial(partial.id, partial.pages.size))
  }

  @standby.discard_partial()
}

fn Controller.packet_to(self, to: Node, message: Message) -> Packet {
  Packet { from: :controller(@me), to, message }
}

// How many times the command is released or reported as discarded.
pub spec fn endings(released: [Release], events: [Event], command: Command) -> Int {
  released.count(release => release.command == command)
    + events.count(event => event == :discarded_command(command))
}

spec fn Output.endings(self, command: Command) -> Int { endings(@released, @events, command) }

pub spec fn Controller.holds(self, command: Command) -> Bool {
  @role is :leading(leader) and leader.held.has(command)
}

// The answer that it releases as soon as the request reaches it, if any. Three layers have an
// answer_at_once, and each adds a condition to the one before it:
// - A Memory's is an answer that has nothing to record.
// - A Primary's comes from a memory that a standby has acknowledged, and confirms no order too
//   soon.
// - A Controller's needs the --at-once switch.
pub spec fn Controller.answer_at_once(self, input: Input, now: Moment) -> Command? {
  (:leading(leader), :request(request)) = (@role, input) else return none
  if @at_once and leader.may_answer_at_once(request, now) {
    leader.acknowledged.decision(request)
  } else {
    none
  }
}

// Whether it's a primary that's bound to turn that cow away, or already has that order in force.
pub spec fn Controller.has_nothing_to_record(self, command: Command) -> Bool {
  command is :turn_away(_) | :confirm(_)
    and @role is :leading(leader)
    and leader.memory.backs(command)
}

// A primary decides every other request that reaches it.
pub spec fn Controller.decides(self, input: Input, now: Moment, command: Command) -> Bool {
  (@role, input) is (:leading(leader), :request(request))
    and @answer_at_once(input, now) is none
    and leader.decides(request, command)
}

pub spec fn Controller.recalls(self, input: Input, command: Command) -> Bool {
  (@role, input) is (:leading(leader), :request(request)) and leader.recalls(request, command)
}

pub spec fn Controller.begins_to_hold(self, input: Input, now: Moment, command: Command) -> Bool {
  @decides(input, now, command) and not @holds(command)
}

// Whether the command leaves if this message arrives now.
pub spec fn Controller.lets_go(self, message: Message, now: Moment, command: Command) -> Bool {
  message is :ack(id) and @role is :leading(leader) and leader.lets_go(id, now, command)
}

// Whether the partial checkpoint that it had is still being collected, or has been saved, or is
// reported as discarded.
spec fn Controller.accounts_for_partial(self, before: Controller, events: [Event]) -> Bool {
  if before.standby.partial is some(had) {
    @standby.partial?.id == had.id
      or @standby.saved_id == had.id
      or events.has(:discarded_partial(had.id, had.pages.size))
  }
}

pub spec fn Controller.has_woken(self, before: Controller) -> Bool {
  if before.role is :leading(earlier) and earlier.link is not :copying(_) {
    @role is :leading(leader)
      and every command, _ in earlier.held { leader.waits_for(leader.latest, command) }
  }
}

// Whether a new primary waits until this time, and any other as long as it did before.
pub spec fn Controller.waits_to_confirm(self, before: Controller, until: Moment) -> Bool {
  if @role is :leading(leader) {
    leader.confirms_after
      == if @term == before.term and before.role is :leading(earlier) {
        earlier.confirms_after
      } else {
        until
      }
  }
}

// Whether it did to its memory and its commands just what the input called for.
pub spec fn Controller.has_handled(
  self,
  before: Controller,
  input: Input,
  now: Moment,
  released: [Release],
) -> Bool {
  if before.answer_at_once(input, now) is some(command) {
    return identical(self, before) and released == [Release { command, held_for: 0s }]
  }

  :leading(leader) = @role else return released.is_empty()
  if @term != before.term { return released.is_empty() and leader.held.is_empty() }

  before.role is :leading(earlier) and match input {
    :request(request) => released.is_empty()
      and leader.has_same_checkpoint(earlier)
      and leader.has_decided(earlier, request, now)
    :message(_, :ack(id)) =>
      leader.has_same_checkpoint(earlier) and leader.has_released(earlier, id, now, released)
    else => released.is_empty()
      and leader.memory == earlier.memory
      and identical(leader.held, earlier.held)
      and (leader.latest == earlier.latest or leader.has_next_checkpoint(earlier))
  }
}
