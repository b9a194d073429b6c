// The figures that a test expects in a summary, and their layout. It's written apart from
// summary.stet, and uses none of the program's formatting. A count that's left out is 0.

pub data Figures {
  ended_at: Text,
  requests: Requests = Requests {},
  checkpoints: Checkpoints = Checkpoints {},
  faults: Faults = Faults {},
  released: Released = Released {},
  discarded: Discarded = Discarded {},
  held: Delays? = none,
  waited: Delays? = none,
  treated: Int = 0,
}

pub data Requests { visits: Int = 0, orders: Int = 0, lifts: Int = 0, unanswered: Int = 0 }
pub data Checkpoints { saved: Int = 0, full: Int = 0, pages: Int = 0 }
pub data Faults { crashes: Int = 0, cuts: Int = 0, takeovers: Int = 0 }
pub data Released { tank: Int = 0, drain: Int = 0, away: Int = 0, divert: Int = 0, lift: Int = 0 }
pub data Discarded { commands: Int = 0, partials: Int = 0, pages: Int = 0 }

// With fewer than 100 delays, the 99% figure is the longest, and can be left out.
pub data Delays { mean: Duration, median: Duration, longest: Duration, p99: Duration? = none }

// Returns the summary, with no line end after its last line.
pub fn laid_out(figures: Figures) -> Text {
  Figures { requests, checkpoints, faults, released, discarded, treated, .. } = figures
  lifts = if requests.lifts == 0 { "" } else { ", lifts {requests.lifts}" }
  lift_row = if requests.lifts == 0 { "" } else { "\n  lift                 {released.lift}" }
  asked = "visits {requests.visits}, orders {requests.orders}{lifts}"
  saved = "saved {checkpoints.saved}, of them full {checkpoints.full}"
  lost_pages = discarded.pages.with_noun("page", "pages")
  warning = if treated == 0 { "" } else { "\nTreated milkings in the tank: {treated}" }

  """
    Summary at {figures.ended_at}
      requests     {asked}, unanswered {requests.unanswered}
      checkpoints  {saved}, pages {checkpoints.pages}
      faults       crashes {faults.crashes}, cuts {faults.cuts}, takeovers {faults.takeovers}
    Released commands: {total(released)}
      milk into the tank   {released.tank}
      milk into the drain  {released.drain}
      turn away            {released.away}
      divert               {released.divert}{lift_row}
    Discarded work
      held commands        {discarded.commands}
      partial checkpoints  {discarded.partials}, with {lost_pages}
    Added delay
      command held  {delay_row(figures.held)}
      barn waited   {delay_row(figures.waited)}{warning}
    """
}

pub fn total(released: Released) -> Int {
  released.tank + released.drain + released.away + released.divert + released.lift
}

fn delay_row(delays: Delays?) -> Text {
  Delays { mean, median, longest, p99 } = delays else return "none"
  middle = "mean {in_seconds(mean)}, median {in_seconds(median)}"
  "{middle}, 99% {in_seconds(p99 else longest)}, longest {in_seconds(longest)}"
}

pub fn in_seconds(delay: Duration) -> Text {
  "{delay.micros() / 1_000_000}.{(delay.micros() / 1000 % 1000).zero_pad(3)}s"
}
