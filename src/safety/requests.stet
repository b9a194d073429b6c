// What the barn has asked, for the proof alone.
import ../herd { Command, Request, taints_tank }

pub spec data Released { commands: List<Command> }

// For each request, the commands that had been released when it first reached a controller.
pub spec data Requests { released_before: SpecMap<Request, Released> }

pub spec fn no_requests() -> Requests { Requests { released_before: SpecMap<Request, Released>() } }

pub spec fn Requests.has(self, request: Request) -> Bool { @released_before.has(request) }

// A repeat changes nothing.
pub spec fn Requests.with_request(self, request: Request, released: [Command]) -> Requests {
  if @has(request) { return self }
  Requests {
    released_before: @released_before.with_entry(request, Released { commands: released }),
  }
}

// Whether the command answers a request, and obeys each order that was confirmed before that came.
pub spec fn Requests.allows(self, command: Command) -> Bool {
  @released_before.get(command.request()) is some(before)
    and every earlier in before.commands { not taints_tank(earlier, command) }
}

pub spec fn Requests.is_within(self, released: [Command]) -> Bool {
  every request: Request {
    if @released_before.get(request) is some(before) {
      every earlier in before.commands { released.has(earlier) }
    }
  }
}
