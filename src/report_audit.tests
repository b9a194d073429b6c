// Checks a run's report against its timeline, with none of the summary's own arithmetic or words.
import ./helpers { runs_past }
import ./herd { Command, Order, Request }
import ./plan
import ./simulation { Entry }
import ./summary { Summary }
import ./timeline

pub fn audit_report(entries: [Entry]) {
  expect entries.map(entry => entry.at).is_sorted()
  audit_diversions(entries)

  var totals = Summary()
  for entry in entries { totals.add(entry) }
  expect totals.report() == expected_report(entries)
}

// What the printed timeline shows is counted from its words, and the rest from its entries.
fn expected_report(entries: [Entry]) -> Text {
  lines = entries.filter_map(entry => timeline.line(entry))
  releases = having(lines, " releases: ")
  partials = having(lines, " discards partial ")
  lost_pages = partials.sum(line => number_after(line, "("))
  saved = entries.filter_map(entry => if entry.fact is :controller(_, :saved(header)) {
    header
  } else {
    none
  })

  expect Set.of(saved.map(header => header.id)).size == saved.size

  visits = entries.count(entry => entry.fact is :asked(:visit(_)))
  orders = entries.count(entry => entry.fact is :asked(:divert(_)))
  full = saved.count(header => header.is_full)
  pages = saved.sum(header => header.pages.size)
  crashes = having(lines, " crashes").size
  cuts = having(lines, " is cut off ").size
  takeovers = having(lines, " takes over ").size
  (holds, waits, unanswered) = delays(entries)
  expect releases.size == holds.size
  for index, line in releases { expect line.ends_with("(held {in_seconds(holds[index])})") }

  """
    Summary at {timeline.clock(entries.last()?.at else plan.start)}
      requests     visits {visits}, orders {orders}, unanswered {unanswered}
      checkpoints  saved {saved.size}, of them full {full}, pages {pages}
      faults       crashes {crashes}, cuts {cuts}, takeovers {takeovers}
    Released commands: {releases.size}
      milk into the tank   {having(releases, " tank ").size}
      milk into the drain  {having(releases, " drain ").size}
      turn away            {having(releases, " away ").size}
      divert               {having(releases, " divert ").size}
    Discarded work
      held commands        {having(lines, " discards: ").size}
      partial checkpoints  {partials.size}, with {lost_pages.with_noun("page", "pages")}
    Added delay
      command held  {figures(holds)}
      barn waited   {figures(waits)}
    """
}

// Returns each hold and each wait in microseconds, and how many requests got no answer.
fn delays(entries: [Entry]) -> (List<Int>, List<Int>, Int) {
  var holds = List<Int>(), waits = List<Int>()
  var first_asked = Map<Request, Moment>(), waiting = Map<Request, Moment>()
  var released = Set<Command>()
  for entry in entries {
    match entry.fact {
      :asked(request) => {
        expect not waiting.has(request)
        waiting[request] = entry.at

        // A script may give the same order again once it's been answered.
        _ = first_asked.get_or_insert(request, entry.at)
      }
      :released(_, release) => {
        expect 0s <= release.held_for <= entry.at - first_asked[release.command.request()]
        released.add(release.command)
        holds.push(release.held_for.micros())
      }
      :answered(command, _) => {
        expect released.has(command)
        since = waiting.swap_remove(command.request()) else panic("nobody was waiting for this")
        waits.push((entry.at - since).micros())
      }
      else => {}
    }
  }

  (holds, waits, waiting.size)
}

// A takeover has at least the diversions that were confirmed, and at most those that were ordered.
fn audit_diversions(entries: [Entry]) {
  var ordered = List<Order>(), confirmed = List<Order>()
  for entry in entries {
    match entry.fact {
      :asked(:divert(order)) => ordered.push(order)
      :released(_, release) => if release.command is :confirm(order) { confirmed.push(order) }
      :controller(_, :took_over(_, _, diversions)) => {
        expect cows_under(confirmed, entry.at) <= diversions <= cows_under(ordered, entry.at)
      }
      else => {}
    }
  }
}

fn cows_under(orders: [Order], now: Moment) -> Int {
  Set.of(orders.filter(order => runs_past(order, now)).map(order => order.cow)).size
}

fn figures(micros: [Int]) -> Text {
  longest = micros.max() else return "none"
  mean = in_seconds(micros.sum() / micros.size)
  median = in_seconds(shortest_that_covers(micros, 50))
  nearly_all = in_seconds(shortest_that_covers(micros, 99))
  "mean {mean}, median {median}, 99% {nearly_all}, longest {in_seconds(longest)}"
}

fn shortest_that_covers(micros: [Int], percent: Int) -> Int {
  micros.filter(limit => micros.count(delay => delay <= limit) * 100 >= micros.size * percent).min()
    else panic("the longest covers them all")
}

fn in_seconds(micros: Int) -> Text { "{micros / 1_000_000}.{(micros / 1000 % 1000).zero_pad(3)}s" }

fn having(lines: [Text], words: Str) -> List<Text> { lines.filter(line => line.contains(words)) }

fn number_after(line: Str, mark: Str) -> Int {
  (_, rest) = line.cut_text(mark)
  (rest else "").words().first()?.to_int() else panic("there's no number after the mark")
}
