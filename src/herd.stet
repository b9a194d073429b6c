// The herd controller's own job: who may be milked, and where her milk goes. Its whole state is a
// Memory, which is split into pages so that it can be copied a piece at a time.
import ./diversion { Diversion }

pub const cows_per_page = 8
pub const rest_between_milkings = 6h

pub type Cow = Int where it >= 1

// A visit is known by its cow and the time at which she arrived.
pub data Visit { cow: Cow, at: Moment }

pub type End = at(Moment) | lifted

// An order to keep a cow's milk out of the tank, as when she's been given an antibiotic. The barn
// dates it so that a lift is sent after the order just if it's sent after that date.
pub data Order { cow: Cow, dated: Moment, until: End }

// Ends the cow's orders that were sent before this time, which is when the barn first sent the
// lift.
pub data Lift { cow: Cow, at: Moment }

// What the barn asks. It repeats a request until it hears the answer.
pub type Request = visit(Visit) | divert(Order) | lift(Lift)

pub type Destination = tank | drain

// What the controller tells the barn.
pub type Command = milk(Visit, Destination) | turn_away(Visit) | confirm(Order) | confirm_lift(Lift)

pub data Record { last_milked: Moment? = none, diversion: Diversion = Diversion() }

// Copies of a page share it until one is changed, so a checkpoint needn't copy each cow's lists.
pub type Page = Frozen<[Record; cows_per_page]>

pub data Memory { pages: List<Page> }

pub fn End.is_after(self, time: Moment) -> Bool {
  match self {
    :at(end) => time < end
    :lifted => true
  }
}

pub fn End.is_before(self, other: End) -> Bool { self is :at(end) and other.is_after(end) }

pub fn Request.cow(self) -> Cow {
  match self {
    :visit(visit) => visit.cow
    :divert(order) => order.cow
    :lift(lift) => lift.cow
  }
}

// Returns the request that this command answers.
pub fn Command.request(self) -> Request {
  match self {
    :milk(visit, _) | :turn_away(visit) => :visit(visit)
    :confirm(order) => :divert(order)
    :confirm_lift(lift) => :lift(lift)
  }
}

// Whether the two commands would milk one cow at two visits that are less than six hours apart.
pub spec fn overmilks(first: Command, second: Command) -> Bool {
  first is :milk(earlier, _)
    and second is :milk(later, _)
    and earlier.cow == later.cow
    and 0s < later.at - earlier.at < 6h
}

// Whether the visit is hers, and begins before the order's own end.
pub spec fn Order.covers(self, visit: Visit) -> Bool {
  @cow == visit.cow and if @until is :at(end) { visit.at < end }
}

// Whether this lift takes the visit out from under the order.
pub spec fn Lift.frees(self, order: Order, visit: Visit) -> Bool {
  @cow == order.cow and order.dated < @at <= visit.at
}

pub fn page_of(cow: Cow) -> Int { (cow - 1) / cows_per_page }

fn slot_of(cow: Cow) -> Int { (cow - 1) % cows_per_page }

pub fn Memory.blank(herd_size: Cow) -> Memory {
  claim every cow: Cow { result.record(cow) == Record {} }

  Memory { pages: List.filled(page_of(herd_size) + 1, Frozen.of([Record {}; cows_per_page])) }
}

// A repeat of the visit that she was milked at is allowed again, since the first answer may have
// been lost.
fn Record.turns_away(self, visit: Visit) -> Bool {
  @last_milked is some(last) and last != visit.at and visit.at - last < rest_between_milkings
}

fn Record.answer(edit self, request: Request) -> Command {
  match request {
    :divert(order) => {
      @diversion.add_order(order)
      :confirm(order)
    }
    :lift(lift) => {
      @diversion.add_lift(lift.at)
      :confirm_lift(lift)
    }
    :visit(visit) => {
      if @turns_away(visit) { return :turn_away(visit) }

      @last_milked = visit.at
      :milk(visit, if @diversion.covers(visit.at) { :drain } else { :tank })
    }
  }
}

// Whether her last milking was at this visit, or at one that came a full rest after it.
spec fn Record.was_milked_at_or_after(self, visit: Visit) -> Bool {
  @last_milked is some(last) and (last == visit.at or last - visit.at >= 6h)
}

// Whether an order covers the visit, or she has a lift that could have ended one that did.
spec fn Record.may_have_covered(self, visit: Visit) -> Bool {
  @diversion.covers(visit.at) or any lift: Moment { @diversion.has_lift(lift) and lift <= visit.at }
}

fn Memory.look_up(self, cow: Cow) -> read Record {
  require page_of(cow) < @pages.size

  @pages[page_of(cow)].value[slot_of(cow)]
}

// The claims' own lookup, apart from the code's. It takes any cow, even one outside the herd.
pub spec fn Memory.record(self, cow: Cow) -> Record {
  if page_of(cow) < @pages.size { @pages[page_of(cow)].value[slot_of(cow)] } else { Record {} }
}

// Whether this memory has the order, the lift or the milking behind the command. That's all of its
// cause, except for a drain. A lift may since have ended the order that drained her, so any lift
// from before the visit will do here, and safety/drains shows that the order itself is kept.
pub spec fn Memory.backs(self, command: Command) -> Bool {
  record = @record(command.request().cow())
  match command {
    :confirm(order) => record.diversion.has_order(order)
    :confirm_lift(lift) => record.diversion.has_lift(lift.at)
    :turn_away(visit) =>
      record.last_milked is some(last) and last != visit.at and visit.at - last < 6h
    :milk(visit, :tank) => record.was_milked_at_or_after(visit)
    :milk(visit, :drain) => record.was_milked_at_or_after(visit) and record.may_have_covered(visit)
  }
}

// Whether the command puts milk into the tank that's under the order, despite this memory's lifts.
pub spec fn Memory.forbids(self, order: Order, command: Command) -> Bool {
  command is :milk(visit, :tank)
    and visit.cow == order.cow
    and @record(order.cow).diversion.applies(order, visit.at)
}

// Whether the command keeps all milk that's under this memory's orders out of the tank.
pub spec fn Memory.keeps_covered_milk_from_tank(self, command: Command) -> Bool {
  if command is :milk(visit, :tank) { not @record(visit.cow).diversion.covers(visit.at) }
}

// Whether the command drains only milk that's under this memory's orders.
pub spec fn Memory.drains_only_covered_milk(self, command: Command) -> Bool {
  if command is :milk(visit, :drain) { @record(visit.cow).diversion.covers(visit.at) }
}

// Whether this memory has forgotten nothing that the earlier one stood for.
pub spec fn Memory.includes(self, earlier: Memory) -> Bool {
  @pages.size == earlier.pages.size and every command: Command {
    if earlier.backs(command) { @backs(command) }
  }
}

// The herd's rules, written apart from the code that follows them.
pub spec fn Memory.decision(self, request: Request) -> Command {
  record = @record(request.cow())
  match request {
    :divert(order) => :confirm(order)
    :lift(lift) => :confirm_lift(lift)
    :visit(visit)
      if record.last_milked is some(last) and visit.at != last and visit.at - last < 6h =>
        :turn_away(visit)
    :visit(visit) if record.diversion.covers(visit.at) => :milk(visit, :drain)
    :visit(visit) => :milk(visit, :tank)
  }
}

// Whether the request turns a cow away, or is an order that adds nothing.
pub spec fn Memory.may_answer_at_once(self, request: Request) -> Bool {
  match @decision(request) {
    :turn_away(_) => true
    :confirm(order) => @record(order.cow).diversion.outlasts(order)
    :milk(_, _) | :confirm_lift(_) => false
  }
}

// Whether this memory is the earlier one with just this command written down.
pub spec fn Memory.notes(self, earlier: Memory, command: Command) -> Bool {
  cow = command.request().cow()
  before = earlier.record(cow)
  after = @record(cow)
  every other: Cow { other == cow or @record(other) == earlier.record(other) } and match command {
    :turn_away(_) => after == before
    :milk(visit, _) => after == Record { ..before, last_milked: visit.at }
    :confirm(order) => after.last_milked == before.last_milked
      and after.diversion.adds_order(before.diversion, order)
    :confirm_lift(lift) => after.last_milked == before.last_milked
      and after.diversion.adds_lift(before.diversion, lift.at)
  }
}

pub fn Memory.answer(edit self, request: Request) -> Command {
  require page_of(request.cow()) < @pages.size

  claim result == (old self).decision(request) and @notes(old self, result)
  claim result.request() == request
  claim @backs(result) and @includes(old self)

  // Only the cow's own page changes.
  claim every number, page in @pages {
    number == page_of(request.cow()) or page == (old @pages)[number]
  }

  // Milk that's under an order never goes into the tank.
  claim every order: Order {
    if (old self).backs(:confirm(order)) { not (old self).forbids(order, result) }
  }

  // A cow is milked only at the visit that she was last milked at, or six hours or more after it.
  claim if result is :milk(visit, _) and (old self).record(visit.cow).last_milked is some(last) {
    visit.at == last or visit.at - last >= 6h
  }

  cow = request.cow()
  @pages[page_of(cow)].edit_value(page => page[slot_of(cow)].answer(request))
}

// Returns the answer if it has nothing to record: it turns a cow away, or confirms an order that
// adds nothing. Controller.answer_at_once lists what else it takes for that to leave with no hold.
pub fn Memory.answer_at_once(self, request: Request) -> Command? {
  require page_of(request.cow()) < @pages.size

  claim result == if @may_answer_at_once(request) { @decision(request) } else { none }
  claim if result is some(command) { @backs(command) }

  record = @look_up(request.cow())
  match request {
    :visit(visit) if record.turns_away(visit) => :turn_away(visit)
    :divert(order) if record.diversion.outlasts(order) => :confirm(order)
    else => none
  }
}

// Returns when the order ends, given this memory's lifts.
pub fn Memory.end_of(self, order: Order) -> End {
  require page_of(order.cow) < @pages.size

  @look_up(order.cow).diversion.end_of(order)
}

// Counts the cows whose milk would be diverted if they arrived at this time.
pub fn Memory.diversions(self, at: Moment) -> Int {
  @pages.sum(page => page.value.count(record => record.diversion.covers(at)))
}
