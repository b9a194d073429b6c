// The herd controller's own job: who may be milked, and where her milk goes. Its whole state is a
// Memory, which is split into pages so that it can be copied a piece at a time.

pub const cows_per_page = 8
pub const rest_between_milkings = 6h

pub type Cow = Int where it >= 1

// A visit is known by its cow and the time at which she arrived.
pub data Visit { cow: Cow, at: Moment }

pub type End = at(Moment) | lifted

// An order to keep a cow's milk out of the tank, as when she's been given an antibiotic. The barn
// dates it so that a lift is sent after the order just if it's sent after that date.
pub data Order { cow: Cow, dated: Moment, until: End }

// What the barn asks. It repeats a request until it hears the answer.
pub type Request = visit(Visit) | divert(Order)

pub type Destination = tank | drain

// What the controller tells the barn.
pub type Command = milk(Visit, Destination) | turn_away(Visit) | confirm(Order)

pub data Record { last_milked: Moment? = none, diverted_until: End? = none }
pub type Page = [Record; cows_per_page]
pub data Memory { pages: List<Page> }

pub fn End.is_after(self, time: Moment) -> Bool {
  match self {
    :at(end) => time < end
    :lifted => true
  }
}

pub fn End.is_before(self, other: End) -> Bool { self is :at(end) and other.is_after(end) }

pub fn Request.cow(self) -> Cow {
  match self {
    :visit(visit) => visit.cow
    :divert(order) => order.cow
  }
}

// Returns the request that this command answers.
pub fn Command.request(self) -> Request {
  match self {
    :milk(visit, _) | :turn_away(visit) => :visit(visit)
    :confirm(order) => :divert(order)
  }
}

// Whether the two commands would milk one cow at two visits that are less than six hours apart.
pub spec fn overmilks(first: Command, second: Command) -> Bool {
  first is :milk(earlier, _)
    and second is :milk(later, _)
    and earlier.cow == later.cow
    and 0s < later.at - earlier.at < 6h
}

// Whether the second command would put milk into the tank that the first promised to divert.
pub spec fn taints_tank(first: Command, second: Command) -> Bool {
  first is :confirm(order)
    and second is :milk(visit, :tank)
    and order.cow == visit.cow
    and order.until.is_after(visit.at)
}

pub fn page_of(cow: Cow) -> Int { (cow - 1) / cows_per_page }

fn slot_of(cow: Cow) -> Int { (cow - 1) % cows_per_page }

pub fn Memory.blank(herd_size: Cow) -> Memory {
  claim every cow: Cow { result.record(cow) == Record {} }

  Memory { pages: List.filled(page_of(herd_size) + 1, [Record {}; cows_per_page]) }
}

fn Record.is_diverted(self, at: Moment) -> Bool {
  @diverted_until is some(until) and until.is_after(at)
}

fn Record.answer(edit self, request: Request) -> Command {
  match request {
    :divert(order) => {
      if not order.until.is_before(@diverted_until else order.until) {
        @diverted_until = order.until
      }

      :confirm(order)
    }
    :visit(visit) => {
      // A repeat of the visit that she was milked at is allowed again, since the first answer may
      // have been lost.
      if @last_milked is some(last)
          and last != visit.at
          and visit.at - last < rest_between_milkings {
        return :turn_away(visit)
      }

      @last_milked = visit.at
      :milk(visit, if @is_diverted(visit.at) { :drain } else { :tank })
    }
  }
}

// Whether the record has what the command was decided from, or something later.
spec fn Record.backs(self, command: Command) -> Bool {
  match command {
    :confirm(order) => @diverted_until is some(until) and not until.is_before(order.until)
    :turn_away(visit) => @last_milked is some(last) and last != visit.at and visit.at - last < 6h
    :milk(visit, destination) => @last_milked is some(last)
      and (last == visit.at or last - visit.at >= 6h)
      and (destination is :tank or (@diverted_until is some(until) and until.is_after(visit.at)))
  }
}

pub spec fn Memory.record(self, cow: Cow) -> Record {
  if page_of(cow) < @pages.size { @pages[page_of(cow)][slot_of(cow)] } else { Record {} }
}

// Whether this memory holds the state that caused the command. For a confirmation, that means that
// the order is in force.
pub spec fn Memory.backs(self, command: Command) -> Bool {
  @record(command.request().cow()).backs(command)
}

// Whether the command keeps all milk that's under this memory's orders out of the tank.
pub spec fn Memory.spares_tank(self, command: Command) -> Bool {
  every order: Order {
    if @backs(:confirm(order)) { not taints_tank(:confirm(order), command) }
  }
}

// Whether this memory has forgotten nothing that the earlier one stood for.
pub spec fn Memory.includes(self, earlier: Memory) -> Bool {
  @pages.size == earlier.pages.size and every command: Command {
    if earlier.backs(command) { @backs(command) }
  }
}

// The herd's rules, written apart from the code that follows them.
pub spec fn Memory.decision(self, request: Request) -> Command {
  record = @record(request.cow())
  match request {
    :divert(order) => :confirm(order)
    :visit(visit)
      if record.last_milked is some(last) and visit.at != last and visit.at - last < 6h =>
        :turn_away(visit)
    :visit(visit) if record.diverted_until is some(until) and until.is_after(visit.at) =>
      :milk(visit, :drain)
    :visit(visit) => :milk(visit, :tank)
  }
}

// Whether this memory is the earlier one with just this command written down.
pub spec fn Memory.notes(self, earlier: Memory, command: Command) -> Bool {
  cow = command.request().cow()
  before = earlier.record(cow)
  every other: Cow { other == cow or @record(other) == earlier.record(other) }
    and @record(cow) == match command {
      :turn_away(_) => before
      :milk(visit, _) => Record { ..before, last_milked: visit.at }
      :confirm(_) if before.backs(command) => before
      :confirm(order) => Record { ..before, diverted_until: order.until }
    }
}

pub fn Memory.answer(edit self, request: Request) -> Command {
  require page_of(request.cow()) < @pages.size

  claim result == (old self).decision(request) and @notes(old self, result)
  claim result.request() == request
  claim @backs(result) and @includes(old self)

  // Only the cow's own page changes.
  claim every number, page in @pages {
    number == page_of(request.cow()) or page == (old @pages)[number]
  }

  // Milk that's under an order never goes into the tank.
  claim if result is :milk(visit, :tank) {
    every order: Order {
      if order.cow == visit.cow and (old self).backs(:confirm(order)) {
        not order.until.is_after(visit.at)
      }
    }
  }

  // A cow is milked only at the visit that she was last milked at, or six hours or more after it.
  claim if result is :milk(visit, _) and (old self).record(visit.cow).last_milked is some(last) {
    visit.at == last or visit.at - last >= 6h
  }

  cow = request.cow()
  @pages[page_of(cow)][slot_of(cow)].answer(request)
}

// Counts the cows whose milk would be diverted if they arrived at this time.
pub fn Memory.diversions(self, at: Moment) -> Int {
  @pages.sum(page => page.count(record => record.is_diverted(at)))
}
