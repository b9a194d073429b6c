// Adds up a run: the released commands, the discarded work and the added delay.
import ./controller { Event }
import ./herd { Command }
import ./plan
import ./simulation { Entry }
import ./timeline

pub type Summary {
  ended_at: Moment = plan.start,
  visits: Int = 0,
  orders: Int = 0,
  lifts: Int = 0,
  unanswered: Int = 0,
  checkpoints: Int = 0,
  full_checkpoints: Int = 0,
  pages: i128 = 0,
  crashes: Int = 0,
  cuts: Int = 0,
  takeovers: Int = 0,
  to_tank: Int = 0,
  to_drain: Int = 0,
  turned_away: Int = 0,
  confirmed: Int = 0,
  lifted: Int = 0,
  treated_in_tank: Int = 0,
  discarded_commands: Int = 0,
  discarded_partials: Int = 0,
  discarded_pages: Int = 0,
  holds: List<Duration> = [],  // one for each released command
  waits: List<Duration> = [],  // one for each answered request
}

pub fn Summary.new() -> Summary { Summary {} }

pub fn Summary.add(edit self, entry: Entry) {
  match entry.fact {
    :asked(request) => {
      match request {
        :visit(_) => @visits += 1
        :divert(_) => @orders += 1
        :lift(_) => @lifts += 1
      }

      @unanswered += 1
    }
    :released(_, release) => {
      @add_command(release.command)
      @holds.push(release.held_for)
    }
    :answered(_, waited) => {
      @unanswered -= 1
      @waits.push(waited)
    }
    :treated_in_tank(_) => @treated_in_tank += 1
    :controller(_, event) => @add_event(event)
    :cut_off(_, _) => @cuts += 1
    :ended => @ended_at = entry.at
  }
}

fn Summary.add_command(edit self, command: Command) {
  match command {
    :milk(_, :tank) => @to_tank += 1
    :milk(_, :drain) => @to_drain += 1
    :turn_away(_) => @turned_away += 1
    :confirm(_) => @confirmed += 1
    :confirm_lift(_) => @lifted += 1
  }
}

fn Summary.add_event(edit self, event: Event) {
  match event {
    :crashed => @crashes += 1
    :took_over(_, _, _) => @takeovers += 1
    :saved(header) => {
      @checkpoints += 1
      @pages += header.pages.size
      if header.is_full { @full_checkpoints += 1 }
    }
    :discarded_command(_) => @discarded_commands += 1
    :discarded_partial(_, pages) => {
      @discarded_partials += 1
      @discarded_pages = @discarded_pages.checked_add(pages) else panic("no run sends 2^63 pages")
    }
    :booted | :enlisted(_) | :stepped_down => {}
  }
}

pub fn Summary.report(self) -> Text {
  lifts = if @lifts > 0 { ", lifts {@lifts}" } else { "" }
  lift_row = if @lifts > 0 { "\n  lift                 {@lifted}" } else { "" }
  warning = if @treated_in_tank > 0 {
    "\nTreated milkings in the tank: {@treated_in_tank}"
  } else {
    ""
  }

  """
    Summary at {timeline.clock(@ended_at)}
      requests     visits {@visits}, orders {@orders}{lifts}, unanswered {@unanswered}
      checkpoints  saved {@checkpoints}, of them full {@full_checkpoints}, pages {@pages}
      faults       crashes {@crashes}, cuts {@cuts}, takeovers {@takeovers}
    Released commands: {@holds.size}
      milk into the tank   {@to_tank}
      milk into the drain  {@to_drain}
      turn away            {@turned_away}
      divert               {@confirmed}{lift_row}
    Discarded work
      held commands        {@discarded_commands}
      partial checkpoints  {@discarded_partials}, with {@discarded_pages.with_noun("page", "pages")}
    Added delay
      command held  {spread(@holds)}
      barn waited   {spread(@waits)}{warning}
    """
}

fn spread(delays: [Duration]) -> Text {
  if delays.is_empty() { return "none" }

  sorted = delays.sorted()
  figures = [
    ("mean", mean(delays)),
    ("median", percentile(sorted, 50)),
    ("99%", percentile(sorted, 99)),
    ("longest", percentile(sorted, 100)),
  ]

  figures.map(((name, delay)) => "{name} {timeline.seconds(delay)}").join(", ")
}

// The total isn't kept in a Duration, which would silently stop growing at 36,000 years.
fn mean(delays: [Duration]) -> Duration {
  require not delays.is_empty()

  claim result.micros() == delays.sum(delay => delay.micros()) / delays.size

  var total: i128 = 0
  for delay in delays { total += delay.micros() }

  1us * Int(total / delays.size)
}

// The shortest of the delays that at least this share of them are within.
fn percentile(sorted: [Duration], percent: Int) -> Duration {
  require not sorted.is_empty() and 1 <= percent <= 100
  proved require sorted.is_sorted()

  claim sorted.count(delay => delay <= result) * 100 >= sorted.size * percent
  claim sorted.count(delay => delay < result) * 100 < sorted.size * percent

  sorted[(sorted.size * percent).ceil_div(100) - 1]
}

expect spread([]) == "none"
expect spread([7ms]) == "mean 0.007s, median 0.007s, 99% 0.007s, longest 0.007s"

expect spread(List.filled_by(200, index => 1s * (200 - index)))
  == "mean 100.500s, median 100.000s, 99% 198.000s, longest 200.000s"

// 100,000 cows that each wait a year add up to more than a Duration holds.
expect spread(List.filled(100_000, 8760h)).starts_with("mean 31536000.000s, ")
