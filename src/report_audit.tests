// Checks a run's report against its timeline, with none of the summary's own arithmetic or words.
import ./helpers { is_under }
import ./herd { Command, Lift, Order, Request, Visit }
import ./plan
import ./simulation { Entry }
import ./summary { Summary }
import ./timeline

pub fn audit_report(entries: [Entry]) {
  expect entries.map(entry => entry.at).is_sorted()
  audit_diversions(entries)

  var totals = Summary()
  for entry in entries { totals.add(entry) }
  expect totals.report() == expected_report(entries)
}

// What the printed timeline shows is counted from its words, and the rest from its entries.
fn expected_report(entries: [Entry]) -> Text {
  lines = entries.filter_map(entry => timeline.line(entry))
  releases = having(lines, " releases: ")
  partials = having(lines, " discards partial ")
  lost_pages = partials.sum(line => number_after(line, "("))
  saved = entries.filter_map(entry => if entry.fact is :controller(_, :saved(header)) {
    header
  } else {
    none
  })

  expect Set.of(saved.map(header => header.id)).size == saved.size

  visits = entries.count(entry => entry.fact is :asked(:visit(_)))
  orders = entries.count(entry => entry.fact is :asked(:divert(_)))
  lifts = entries.count(entry => entry.fact is :asked(:lift(_)))
  var requests = "visits {visits}, orders {orders}"
  var confirmations = "divert               {having(releases, " divert ").size}"
  if lifts > 0 {
    requests += ", lifts {lifts}"
    confirmations += "\n  lift                 {having(releases, " lift ").size}"
  }

  full = saved.count(header => header.is_full)
  pages = saved.sum(header => header.pages.size)
  crashes = having(lines, " crashes").size
  cuts = having(lines, " is cut off ").size
  takeovers = having(lines, " takes over ").size
  (holds, waits, unanswered) = delays(entries)
  expect releases.size == holds.size
  for index, line in releases { expect line.ends_with("(held {in_seconds(holds[index])})") }

  treated = treated_milkings(entries)
  expect having(lines, "treated") == treated
  warning = if treated.is_empty() { "" } else { "\nTreated milkings in the tank: {treated.size}" }

  """
    Summary at {timeline.clock(entries.last()?.at else plan.start)}
      requests     {requests}, unanswered {unanswered}
      checkpoints  saved {saved.size}, of them full {full}, pages {pages}
      faults       crashes {crashes}, cuts {cuts}, takeovers {takeovers}
    Released commands: {releases.size}
      milk into the tank   {having(releases, " tank ").size}
      milk into the drain  {having(releases, " drain ").size}
      turn away            {having(releases, " away ").size}
      {confirmations}
    Discarded work
      held commands        {having(lines, " discards: ").size}
      partial checkpoints  {partials.size}, with {lost_pages.with_noun("page", "pages")}
    Added delay
      command held  {figures(holds)}
      barn waited   {figures(waits)}{warning}
    """
}

// The line that's due for each answer that the barn obeys by putting treated milk into the tank.
// An order goes by when it was sent, and not by the barn's date.
pub fn treated_milkings(entries: [Entry]) -> List<Text> {
  var orders = List<Order>(), lifts = List<Lift>(), lines = List<Text>()
  for entry in entries {
    if entry.fact is :asked(:divert(order)) { orders.push(Order { ..order, dated: entry.at }) }
    if entry.fact is :asked(:lift(lift)) { lifts.push(lift) }
  }

  for entry in entries {
    :answered(:milk(visit, :tank), _) = entry.fact else continue
    if orders.any(order => order.dated <= entry.at and is_under(visit, order, lifts)) {
      lines.push(
        "{timeline.clock(entry.at)}  barn puts cow {visit.cow}'s treated milk into the tank"
      )
    }
  }

  lines
}

// Returns each hold and each wait in microseconds, and how many requests got no answer.
fn delays(entries: [Entry]) -> (List<Int>, List<Int>, Int) {
  var holds = List<Int>(), waits = List<Int>()
  var first_asked = Map<Request, Moment>(), waiting = Map<Request, Moment>()
  var released = Set<Command>()
  for entry in entries {
    match entry.fact {
      :asked(request) => {
        expect not waiting.has(request)
        waiting[request] = entry.at

        // A script may give the same order again once it's been answered.
        _ = first_asked.get_or_insert(request, entry.at)
      }
      :released(_, release) => {
        expect 0s <= release.held_for <= entry.at - first_asked[release.command.request()]
        released.add(release.command)
        holds.push(release.held_for.micros())
      }
      :answered(command, _) => {
        expect released.has(command)
        since = waiting.swap_remove(command.request()) else panic("nobody was waiting for this")
        waits.push((entry.at - since).micros())
      }
      else => {}
    }
  }

  (holds, waits, waiting.size)
}

// A takeover has at least the diversions that were confirmed, less those that any lift has ended.
// It has at most those that were ordered, less those that a confirmed lift has ended.
fn audit_diversions(entries: [Entry]) {
  var asked = List<Request>(), confirmed = List<Request>()
  for entry in entries {
    match entry.fact {
      :asked(request) => asked.push(request)
      :released(_, release) => confirmed.push(release.command.request())
      :controller(_, :took_over(_, _, diversions)) => {
        expect diversions >= cows_under(confirmed, asked, entry.at)
        expect diversions <= cows_under(asked, confirmed, entry.at)
      }
      else => {}
    }
  }
}

fn cows_under(orders_from: [Request], lifts_from: [Request], now: Moment) -> Int {
  lifts = lifts_from.filter_map(request => if request is :lift(lift) { lift } else { none })
  in_force = orders_from.filter(
    request => request is :divert(order)
      and is_under(Visit { cow: order.cow, at: now }, order, lifts)
  )
  Set.of(in_force.map(request => request.cow())).size
}

fn figures(micros: [Int]) -> Text {
  longest = micros.max() else return "none"
  mean = in_seconds(micros.sum() / micros.size)
  median = in_seconds(shortest_that_covers(micros, 50))
  nearly_all = in_seconds(shortest_that_covers(micros, 99))
  "mean {mean}, median {median}, 99% {nearly_all}, longest {in_seconds(longest)}"
}

fn shortest_that_covers(micros: [Int], percent: Int) -> Int {
  micros.filter(limit => micros.count(delay => delay <= limit) * 100 >= micros.size * percent).min()
    else panic("the longest covers them all")
}

fn in_seconds(micros: Int) -> Text { "{micros / 1_000_000}.{(micros / 1000 % 1000).zero_pad(3)}s" }

fn having(lines: [Text], words: Str) -> List<Text> { lines.filter(line => line.contains(words)) }

fn number_after(line: Str, mark: Str) -> Int {
  (_, rest) = line.cut_text(mark)
  (rest else "").words().first()?.to_int() else panic("there's no number after the mark")
}
