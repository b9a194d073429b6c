// The primary runs ahead of its standby. It decides each request at once, and holds the command
// until the next checkpoint is acknowledged. One checkpoint is on its way at a time. An order
// recalls any held command that would put that milk into the tank. An answer that an acknowledged
// checkpoint already has needn't be held. Just after a takeover, no order is confirmed.
import ./herd { Command, Cow, Memory, Order, Page, Request, Visit }
import ./protocol { CheckpointId, Header, Machine, Message, Packet, Term, Timing }

// A command waits for the first checkpoint that was taken after it was decided. `sequence`
// numbers the decisions, since removing a command from a Map shuffles the rest.
pub data Hold {
  since: Moment,
  checkpoint: Size,
  sequence: Int,
  cause: ProofOnly<Memory>,  // the whole memory, as of the decision
}

pub data Release { command: Command, held_for: Duration }

// A checkpoint keeps its own copy of its pages, since the memory goes on changing while it's sent.
pub data Checkpoint { header: Header, pages: List<(Size, Page)>, taken_at: Moment }

pub type Link =
  | new                  // The standby needs a full checkpoint.
  | copying(Checkpoint)  // The latest checkpoint isn't acknowledged yet.
  | caught_up

pub type Primary {
  pub readonly me: Machine,
  pub readonly standby: Machine,
  pub readonly memory: Memory,
  pub readonly latest: CheckpointId,
  pub readonly changed_pages: Set<Size> = Set(),  // since the latest checkpoint
  pub readonly held: Map<Command, Hold> = Map(),
  pub readonly link: Link = :new,
  pub readonly wake_at: Moment,
  pub readonly checkpointed: ProofOnly<Memory>,  // the whole memory, as of the latest checkpoint
  next_sequence: Int = 0,

  // The latest checkpoint that's acknowledged. Its number is 0 until a standby has enlisted.
  pub readonly acknowledged_id: CheckpointId,
  pub readonly acknowledged: Memory,

  // Until then an acknowledgment may still reach an ousted primary, and let its milk into the tank.
  // The first primary has ousted nobody.
  pub readonly confirms_after: Moment?,

  // Each cow's visits that are held for the tank, oldest first, so that an order needn't search.
  // One that has been released stays listed until none of hers is held.
  tank_visits: Map<Cow, List<Visit>> = Map(),
}
  claim @standby != @me and (@link is :new or @latest.number > 0)

  // No change goes unnoticed.
  claim @memory.includes(@checkpointed)
  claim every number in @changed_pages { number < @memory.pages.size }
  claim every number, page in @memory.pages {
    @changed_pages.has(number) or @checkpointed.pages.get(number) == page
  }

  // Each command waits for a checkpoint that has the state that caused it.
  claim every command, hold in @held {
    @memory.backs(command) and (hold.checkpoint > @latest.number or @checkpointed.backs(command))
  }

  // That's all that the memory had at the decision, which for a drain has an order that covers it.
  claim every command, hold in @held {
    hold.cause.drains_only_covered_milk(command)
      and hold.has_cause_in(@memory)
      and (hold.checkpoint > @latest.number or hold.has_cause_in(@checkpointed))
  }

  // No command waits for more than the next checkpoint.
  claim every _, hold in @held { hold.checkpoint <= @latest.number + 1 }

  // It holds no milk for the tank that's under any order in its memory.
  claim every command, _ in @held { @memory.keeps_covered_milk_from_tank(command) }

  // Nor is that milk under an order in the checkpoint that it waits for. So if a lift let it go
  // into the tank, that checkpoint has the lift.
  claim every command, hold in @held {
    hold.checkpoint > @latest.number or @checkpointed.keeps_covered_milk_from_tank(command)
  }

  // It never holds two destinations for one visit's milk.
  claim every visit: Visit {
    not (@held.has(:milk(visit, :tank)) and @held.has(:milk(visit, :drain)))
  }

  // An order can find all that's held for the tank.
  claim every command, _ in @held {
    if command is :milk(visit, :tank) {
      @tank_visits.get(visit.cow) is some(hers) and hers.has(visit)
    }
  }

  claim every cow, visits in @tank_visits {
    every visit in visits { visit.cow == cow }
  }

  // What's being sent is the memory as it was at one moment.
  claim if @link is :copying(checkpoint) {
    checkpoint.header.id == @latest
      and every (number, page) in checkpoint.pages { @checkpointed.pages.get(number) == page }
  }

  // The acknowledged memory lacks only the pages that are on their way.
  claim @acknowledged_id.term == @latest.term and @checkpointed.includes(@acknowledged)
  claim if @link is :caught_up {
    @acknowledged_id == @latest and @acknowledged == @checkpointed
  }
  claim if @link is :copying(checkpoint) {
    every number, page in @checkpointed.pages {
      @acknowledged.pages.get(number) == page or any sent in checkpoint.pages { sent.0 == number }
    }
  }

pub fn Primary.new(
  me: Machine,
  standby: Machine,
  term: Term,
  memory: Memory,
  now: Moment,
  confirms_after: Moment?,
) -> Primary {
  require standby != me

  latest = CheckpointId { term, number: 0 }
  Primary {
    me,
    standby,
    memory,
    latest,
    wake_at: now,
    checkpointed: proof_only(memory),
    acknowledged_id: latest,
    acknowledged: memory,
    confirms_after,
  }
}

pub fn Primary.may_confirm(self, now: Moment) -> Bool {
  not (@confirms_after is some(time) and now <= time)
}

// Returns the acknowledged memory's answer_at_once, since a standby already holds its cause. The
// running memory won't do for that, as a crash may lose the milking or the order.
pub fn Primary.answer_at_once(self, request: Request, now: Moment) -> Command? {
  claim result
    == if @may_answer_at_once(request, now) { @acknowledged.decision(request) } else { none }
  claim if result is some(command) {
    command == @memory.decision(request) and @acknowledged.backs(command) and @memory.backs(command)
  }

  if herd.page_of(request.cow()) >= @acknowledged.pages.size {
    panic("the barn asks only about cows in the herd")
  }

  if request is :divert(_) and not @may_confirm(now) { return none }
  if @acknowledged_id.number == 0 { none } else { @acknowledged.answer_at_once(request) }
}

// Returns the commands that the request recalls.
pub fn Primary.decide(edit self, request: Request, now: Moment) -> List<Command> {
  claim @has_same_checkpoint(old self) and @link == old @link
  claim @acknowledged_id == old @acknowledged_id and @acknowledged == old @acknowledged
  claim @has_decided(old self, request, now)
  claim every command: Command {
    result.count(other => other == command) == Int((old self).recalls(request, command))
  }

  page = herd.page_of(request.cow())
  if page >= @memory.pages.size { panic("the barn asks only about cows in the herd") }

  recalled: List<Visit> = if request is :divert(order) { @recall(order) } else { [] }
  answer = @memory.answer(request)
  if answer is not :turn_away(_) { @changed_pages.add(page) }

  // A drain that was decided before a lift stands, and will answer a repeat of its visit.
  is_draining = answer is :milk(visit, :tank) and @held.has(:milk(visit, :drain))
  if not is_draining { @hold(answer, now) }
  @hold_drains(recalled, now)
  recalled.map(visit => Command.milk(visit, :tank))
}

// Stops holding each "into the tank" that the order covers, and returns those visits.
fn Primary.recall(edit self, order: Order) -> List<Visit> {
  proved require herd.page_of(order.cow) < @memory.pages.size

  claim @has_same_checkpoint(old self) and @link == old @link and @memory == old @memory
  claim every command: Command {
    @held.get(command)
      == if (old self).recalls(:divert(order), command) { none } else { (old @held).get(command) }
  }

  claim every visit: Visit {
    result.count(other => other == visit)
      == Int((old self).recalls(:divert(order), :milk(visit, :tank)))
  }

  var recalled = List<Visit>()
  edit visits = @tank_visits.get(order.cow) else return recalled
  end = @memory.end_of(order)
  for index, visit in visits {
    invariant every command: Command {
      @held.get(command)
        == if command is :milk(other, :tank) and recalled.has(other) {
          none
        } else {
          (old @held).get(command)
        }
    }

    invariant every other: Visit {
      recalled.count(each_visit => each_visit == other) == Int(
        visits[..index].has(other)
          and end.is_after(other.at)
          and (old @held).has(:milk(other, :tank))
      )
    }

    if end.is_after(visit.at) and @held.swap_remove(:milk(visit, :tank)) is not none {
      recalled.push(visit)
    }
  }

  visits.retain(visit => not end.is_after(visit.at))
  recalled
}

// The herd's rules aren't asked again, since they'd turn her away from all but her latest visit.
fn Primary.hold_drains(edit self, visits: [Visit], now: Moment) {
  proved require every visit in visits {
    @memory.backs(:milk(visit, :drain))
      and @memory.drains_only_covered_milk(:milk(visit, :drain))
      and not @held.has(:milk(visit, :tank))
  }

  claim @has_same_checkpoint(old self) and @link == old @link and @memory == old @memory
  claim every command: Command {
    @has_held_if(command is :milk(visit, :drain) and visits.has(visit), old self, command, now)
  }

  for visit in visits { @hold(:milk(visit, :drain), now) }
}

fn Primary.hold(edit self, command: Command, now: Moment) {
  proved require @memory.backs(command)
  proved require @memory.keeps_covered_milk_from_tank(command)
    and @memory.drains_only_covered_milk(command)
  proved require if command is :milk(visit, destination) {
    not @held.has(:milk(visit, if destination is :tank { :drain } else { :tank }))
  }

  // If the barn asks again while the answer is held, one answer will do.
  if @held.has(command) { return }

  @held[command] = Hold {
    since: now,
    checkpoint: @latest.next().number,
    sequence: @next_sequence,
    cause: proof_only(@memory),
  }

  @next_sequence += 1
  if command is :milk(visit, :tank) { @tank_visits.get_or_insert(visit.cow, []).push(visit) }
}

fn forget_released(edit tank_visits: Map<Cow, List<Visit>>, held: Map<Command, Hold>) {
  claim every cow, visits in tank_visits { (old tank_visits).get(cow) == visits }
  claim every cow, visits in old tank_visits {
    every visit in visits {
      if held.has(:milk(visit, :tank)) { tank_visits.get(cow) == visits }
    }
  }

  tank_visits.retain((_, visits) => visits.any(visit => held.has(:milk(visit, :tank))))
}

// Lists held commands in the order in which they were decided.
pub fn in_order(held: Map<Command, Hold>) -> List<(Command, Hold)> {
  claim result.size == held.size
  claim every (command, hold) in result { held.get(command) == hold }
  claim every command: Command {
    result.count(entry => entry.0 == command) == Int(held.has(command))
  }

  var entries = held.map((command, hold) => (command, hold))
  entries.sort_by_int(((_, hold)) => hold.sequence)
  entries
}

// An acknowledgment that would confirm an order too soon is treated as lost. The checkpoint is sent
// again, and that brings another.
fn Primary.accepts(self, id: CheckpointId, now: Moment) -> Bool {
  // Nothing else is a reason to ignore the one that it's waiting for.
  claim if id == @latest and @link is :copying(_) and not result {
    @confirms_after is some(time)
      and now <= time
      and any order: Order { @waits_for(id, :confirm(order)) }
  }

  id == @latest
    and @link is :copying(_)
    and (@may_confirm(now)
      or not @held.any((command, hold) => command is :confirm(_) and hold.checkpoint <= id.number))
}

// Returns the commands that this acknowledgment lets go, or none if it's ignored.
pub fn Primary.acknowledge(
  edit self,
  id: CheckpointId,
  now: Moment,
  timing: Timing,
) -> List<Release>? {
  claim (result is not none) == (old self).accepts(id, now)
  claim if result is none { identical(self, old self) }
  claim if result is some(released) {
    @link is :caught_up and every release in released { @checkpointed.backs(release.command) }
  }

  claim @has_same_checkpoint(old self) and @has_released(old self, id, now, result else [])

  // Once it has confirmed an order, it holds no milk for the tank that's still under it.
  claim every release in result else [] {
    if release.command is :confirm(order) {
      every command, _ in @held { not @memory.forbids(order, command) }
    }
  }

  :copying(checkpoint) = @link else return none
  if not @accepts(id, now) { return none }

  @wake_at = max(now, checkpoint.taken_at + timing.interval)
  checkpoint.write_to(edit @acknowledged)
  @acknowledged_id = id
  @link = :caught_up
  ready = @held.filter((_, hold) => hold.checkpoint <= id.number)
  @held.retain((_, hold) => hold.checkpoint > id.number)
  forget_released(edit @tank_visits, @held)
  in_order(ready).map(((command, hold)) => Release { command, held_for: now - hold.since })
}

// Does the one thing that's due at wake_at: it takes a checkpoint, sends it again, or gives up on
// the standby.
pub fn Primary.wake(edit self, now: Moment, timing: Timing) -> List<Packet> {
  claim @me == old @me and @memory == old @memory and identical(@held, old @held)
  claim @acknowledged_id == old @acknowledged_id and @acknowledged == old @acknowledged
  claim (@link is :new and @latest == old @latest and @checkpointed == old @checkpointed)
    or (@has_same_checkpoint(old self) and @link == old @link)
    or @has_next_checkpoint(old self)

  // With no checkpoint on its way, it takes one, which all that it holds will then be waiting for.
  claim if old @link is not :copying(_) {
    @has_next_checkpoint(old self) and every command, _ in @held { @waits_for(@latest, command) }
  }

  claim every packet in result {
    packet.from == :controller(@me) and (packet.message is :ask_view or @is_sending(packet))
  }

  if @link is :copying(overdue) and now - overdue.taken_at >= timing.patience {
    @standby = protocol.other_than(@me, @standby)
    @link = :new
    @wake_at = now

    // The standby may be silent because it has taken over.
    return [Packet { from: :controller(@me), to: :arbiter, message: :ask_view }]
  }

  checkpoint = match @link {
    :copying(unacknowledged) => unacknowledged
    :new => @take_checkpoint(is_full: true, now: now)
    :caught_up => @take_checkpoint(is_full: false, now: now)
  }

  @wake_at = now + timing.resend
  checkpoint.messages()
    .map(message => Packet { from: :controller(@me), to: :controller(@standby), message })
}

fn Primary.take_checkpoint(edit self, is_full: Bool, now: Moment) -> Checkpoint {
  proved require @link is not :copying(_) and is_full == (@link is :new)

  claim @has_next_checkpoint(old self) and @link == :copying(result)

  numbers: List<Size> = if is_full {
    List.filled_by(@memory.pages.size, number => number)
  } else {
    @changed_pages.keys()
  }

  @changed_pages.clear()
  @checkpointed = proof_only(@memory)
  @latest = @latest.next()
  checkpoint = Checkpoint {
    pages: numbers.map(number => (number, @memory.pages[number])),
    header: Header { id: @latest, is_full, pages: numbers },
    taken_at: now,
  }

  @link = :copying(checkpoint)
  checkpoint
}

fn Checkpoint.write_to(self, edit memory: Memory) {
  proved require every sent in @pages { sent.0 < memory.pages.size }

  claim memory.pages.size == old memory.pages.size
  claim every number, page in memory.pages {
    any sent in @pages { sent.0 == number and sent.1 == page }
      or (page == (old memory.pages)[number] and every sent in @pages { sent.0 != number })
  }

  for (number, page) in @pages { memory.pages[number] = page }
}

fn Checkpoint.messages(self) -> List<Message> {
  var messages: List<Message> = [:header(@header)]
  messages.append(@pages.map(((number, page)) => Message.page(@header.id, number, page)))
  messages
}

pub spec fn Primary.may_answer_at_once(self, request: Request, now: Moment) -> Bool {
  @acknowledged_id.number > 0
    and @acknowledged.may_answer_at_once(request)
    and (request is not :divert(_) or @may_confirm(now))
}

pub spec fn Hold.has_cause_in(self, memory: Memory) -> Bool {
  opaque
  memory.includes(@cause)
}

// Whether it holds the command, and the request is an order to keep that milk out of the tank.
pub spec fn Primary.recalls(self, request: Request, command: Command) -> Bool {
  request is :divert(order) and @held.has(command) and @memory.forbids(order, command)
}

// Whether the command is the request's answer, or the drain that replaces one that it recalls. A
// visit whose drain is held gets no other answer for her milk.
pub spec fn Primary.decides(self, request: Request, command: Command) -> Bool {
  (command == @memory.decision(request)
      and not (command is :milk(repeat, :tank) and @held.has(:milk(repeat, :drain))))
    or (command is :milk(visit, :drain) and @recalls(request, :milk(visit, :tank)))
}

// Whether it has written the answer down, and holds what it decided for the next checkpoint, along
// with all that it held before and didn't recall.
pub spec fn Primary.has_decided(self, before: Primary, request: Request, now: Moment) -> Bool {
  @memory.notes(before.memory, before.memory.decision(request)) and every command: Command {
    if before.recalls(request, command) {
      not @held.has(command)
    } else {
      @has_held_if(before.decides(request, command), before, command, now)
    }
  }
}

// A command that's decided waits from now for the next checkpoint, unless it was held already.
pub spec fn Primary.has_held_if(
  self,
  is_decided: Bool,
  before: Primary,
  command: Command,
  now: Moment,
) -> Bool {
  if is_decided and not before.held.has(command) {
    @held.get(command) is some(hold)
      and hold.since == now
      and hold.checkpoint == @latest.number + 1
      and hold.cause == @memory
  } else {
    @held.get(command) == before.held.get(command)
  }
}

// Whether the command is waiting for just this acknowledgment.
pub spec fn Primary.waits_for(self, id: CheckpointId, command: Command) -> Bool {
  id == @latest
    and @link is :copying(_)
    and @held.get(command) is some(hold)
    and hold.checkpoint <= id.number
}

// Whether the command leaves if this acknowledgment arrives now.
pub spec fn Primary.lets_go(self, id: CheckpointId, now: Moment, command: Command) -> Bool {
  @accepts(id, now) and @waits_for(id, command)
}

// Whether it has released each command that this acknowledgment lets go, once and with its
// true delay, and still holds the rest.
pub spec fn Primary.has_released(
  self,
  before: Primary,
  id: CheckpointId,
  now: Moment,
  released: [Release],
) -> Bool {
  @memory == before.memory
    and every command: Command {
      leaves = before.lets_go(id, now, command)
      released.count(release => release.command == command) == Int(leaves)
        and @held.get(command) == if leaves { none } else { before.held.get(command) }
    }
    and every release in released {
      before.held.get(release.command) is some(hold) and release.held_for == now - hold.since
    }
}

pub spec fn Primary.has_same_checkpoint(self, before: Primary) -> Bool {
  @me == before.me
    and @standby == before.standby
    and @latest == before.latest
    and @checkpointed == before.checkpointed
}

pub spec fn Primary.has_next_checkpoint(self, before: Primary) -> Bool {
  @me == before.me
    and @standby == before.standby
    and @latest.term == before.latest.term
    and @latest.number == before.latest.number + 1
    and @acknowledged_id == before.acknowledged_id
    and @acknowledged == before.acknowledged
    and @checkpointed == @memory
    and @checkpointed.includes(before.checkpointed)
    and @link is :copying(checkpoint)
    and (checkpoint.header.is_full or before.link is :caught_up)
    and checkpoint.header.lists_enough(before.checkpointed, @checkpointed)
}

// Whether the packet takes a piece of the latest checkpoint to the standby.
pub spec fn Primary.is_sending(self, packet: Packet) -> Bool {
  packet.to == :controller(@standby) and @link is :copying(checkpoint) and match packet.message {
    :header(header) => header == checkpoint.header
    :page(id, number, page) => id == @latest and @checkpointed.pages.get(number) == page
    else => false
  }
}
