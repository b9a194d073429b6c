// Judges a whole run by what the barn asked and was told, with one audit for each rule.
import ./figures { Checkpoints, Delays, Discarded, Faults, Figures, Released, Requests, in_seconds }
import ./helpers { is_under }
import ./herd { Command, Cow, Destination, Lift, Order, Request, Visit }
import ./plan
import ./protocol { Machine }
import ./simulation { Entry }
import ./summary { Summary }
import ./timeline

// These are the audits for any run whose network lets every request be answered.
pub fn audit_run(entries: [Entry]) {
  audit_tank(entries)
  audit_six_hours(entries)
  audit_refusals(entries)
  audit_all_answered(entries)
  audit_report(entries)
}

// The audits date an order by when it was sent, so that they don't rely on the barn's own date.
fn sent_order(entry: Entry) -> Order? {
  if entry.fact is :asked(:divert(order)) { Order { ..order, dated: entry.at } } else { none }
}

// Once an order's confirmation is released, all the milk that's under it is drained.
fn audit_tank(entries: [Entry]) {
  for milking in ordered_milkings(entries) { expect milking.destination == :drain }
}

// A released milking, under one order that was confirmed before it. The order has survived if it
// was confirmed by the time that she arrived, and before the latest takeover.
data OrderedMilking { destination: Destination, order_has_survived: Bool }

fn ordered_milkings(entries: [Entry]) -> List<OrderedMilking> {
  var sent = Map<Request, Order>(), confirmed = List<(Moment, Order)>(), lifts = List<Lift>()
  var takeover_at = plan.start, milkings = List<OrderedMilking>()
  for entry in entries {
    match entry.fact {
      :asked(:lift(lift)) => lifts.push(lift)
      :asked(request) => if sent_order(entry) is some(order) { sent[request] = order }
      :controller(_, :took_over(_, _, _)) => takeover_at = entry.at
      :released(_, release) => match release.command {
        :confirm(order) => confirmed.push((entry.at, sent[:divert(order)]))
        :milk(visit, destination) => for (since, order) in confirmed {
          if not is_under(visit, order, lifts) { continue }
          order_has_survived = since <= visit.at and since < takeover_at
          milkings.push(OrderedMilking { destination, order_has_survived })
        }
        :turn_away(_) | :confirm_lift(_) => {}
      }
      else => {}
    }
  }

  milkings
}

// No cow is milked at two visits that are less than six hours apart.
fn audit_six_hours(entries: [Entry]) {
  var milked = List<Visit>()
  for entry in entries {
    :released(_, release) = entry.fact else continue
    :milk(visit, _) = release.command else continue
    expect milked.all(
      other => other.cow != visit.cow or other == visit or (other.at - visit.at).abs() >= 6h
    )
    milked.push(visit)
  }
}

// Every command answers something that was asked. Milk is drained only under an order that no lift
// had ended, of those acknowledged when she arrived. A cow is turned away only if the barn really
// did milk her.
pub fn audit_refusals(entries: [Entry]) {
  var asked = Map<Request, Size>()  // how many lifts had been acknowledged by then
  var orders = List<Order>(), lifts = List<Lift>(), last_milked = Map<Cow, Moment>()
  for entry in entries {
    match entry.fact {
      :asked(request) => {
        asked[request] = lifts.size
        if sent_order(entry) is some(order) { orders.push(order) }
      }
      :released(_, release) => {
        expect asked.has(release.command.request())
        if release.command is :confirm_lift(lift) { lifts.push(lift) }
        if release.command is :milk(visit, :drain) {
          expect orders.any(order => is_under(visit, order, lifts[..asked[:visit(visit)]]))
        }
      }
      :answered(:milk(visit, _), _) => last_milked[visit.cow] = visit.at
      :answered(:turn_away(visit), _) => {
        expect last_milked.get(visit.cow) is some(last) and last < visit.at < last + 6h
      }
      else => {}
    }
  }
}

fn audit_all_answered(entries: [Entry]) {
  expect entries.count(entry => entry.fact is :asked(_))
    == entries.count(entry => entry.fact is :answered(_, _))
}

// In a run whose crashes are all mid-copy, each strikes the primary, and tears its last checkpoint.
pub fn audit_tears(entries: [Entry]) {
  var term = 0, leader: Machine? = 0
  for index, entry in entries {
    :controller(machine, event) = entry.fact else continue
    if event is :took_over(next_term, _, _) {
      term = next_term
      leader = machine
    }

    if event is not :crashed { continue }
    expect leader == machine
    leader = none

    later = entries[index..].map(other => other.fact)
    expect later.any(fact => fact is :controller(_, :discarded_partial(id, _)) and id.term == term)
    expect not later.any(fact => fact is :controller(_, :saved(header)) and header.id.term == term)
  }
}

// The summary agrees with the timeline, by none of the summary's own arithmetic or words.
pub fn audit_report(entries: [Entry]) {
  expect entries.map(entry => entry.at).is_sorted()
  audit_diversions(entries)

  var totals = Summary()
  for entry in entries { totals.add(entry) }
  expect totals.report() == figures.laid_out(expected_figures(entries))
}

// What the printed timeline shows is counted from its words, and the rest from its entries.
fn expected_figures(entries: [Entry]) -> Figures {
  lines = entries.filter_map(entry => timeline.line(entry))
  releases = having(lines, " releases: ")
  partials = having(lines, " discards partial ")
  saved = entries.filter_map(entry => if entry.fact is :controller(_, :saved(header)) {
    header
  } else {
    none
  })

  expect Set.of(saved.map(header => header.id)).size == saved.size

  (holds, waits, unanswered) = delays(entries)
  expect releases.size == holds.size
  for index, line in releases { expect line.ends_with("(held {in_seconds(holds[index])})") }

  treated = treated_milkings(entries)
  expect having(lines, "treated") == treated

  released = Released {
    tank: having(releases, " tank ").size,
    drain: having(releases, " drain ").size,
    away: having(releases, " away ").size,
    divert: having(releases, " divert ").size,
    lift: having(releases, " lift ").size,
  }

  expect figures.total(released) == releases.size

  Figures {
    ended_at: timeline.clock(entries.last()?.at else plan.start),
    requests: Requests {
      visits: entries.count(entry => entry.fact is :asked(:visit(_))),
      orders: entries.count(entry => entry.fact is :asked(:divert(_))),
      lifts: entries.count(entry => entry.fact is :asked(:lift(_))),
      unanswered,
    },
    checkpoints: Checkpoints {
      saved: saved.size,
      full: saved.count(header => header.is_full),
      pages: saved.sum(header => header.pages.size),
    },
    faults: Faults {
      crashes: having(lines, " crashes").size,
      cuts: having(lines, " is cut off ").size,
      takeovers: having(lines, " takes over ").size,
    },
    released,
    discarded: Discarded {
      commands: having(lines, " discards: ").size,
      partials: partials.size,
      pages: partials.sum(line => number_after(line, "(")),
    },
    held: spread(holds),
    waited: spread(waits),
    treated: treated.size,
  }
}

// The line that's due for each answer that the barn obeys by putting treated milk into the tank.
pub fn treated_milkings(entries: [Entry]) -> List<Text> {
  orders = entries.filter_map(sent_order)
  lifts = entries.filter_map(entry => if entry.fact is :asked(:lift(lift)) { lift } else { none })
  var lines = List<Text>()
  for entry in entries {
    :answered(:milk(visit, :tank), _) = entry.fact else continue
    if orders.any(order => order.dated <= entry.at and is_under(visit, order, lifts)) {
      lines.push(
        "{timeline.clock(entry.at)}  barn puts cow {visit.cow}'s treated milk into the tank"
      )
    }
  }

  lines
}

// Returns each hold and each wait, and how many requests got no answer.
fn delays(entries: [Entry]) -> (List<Duration>, List<Duration>, Int) {
  var holds = List<Duration>(), waits = List<Duration>()
  var first_asked = Map<Request, Moment>(), waiting = Map<Request, Moment>()
  var released = Set<Command>()
  for entry in entries {
    match entry.fact {
      :asked(request) => {
        expect not waiting.has(request)
        waiting[request] = entry.at

        // A script may give the same order again once it's been answered.
        _ = first_asked.get_or_insert(request, entry.at)
      }
      :released(_, release) => {
        expect 0s <= release.held_for <= entry.at - first_asked[release.command.request()]
        released.add(release.command)
        holds.push(release.held_for)
      }
      :answered(command, _) => {
        expect released.has(command)
        since = waiting.swap_remove(command.request()) else panic("nobody was waiting for this")
        waits.push(entry.at - since)
      }
      else => {}
    }
  }

  (holds, waits, waiting.size)
}

// A takeover has at least the diversions that were confirmed, less those that any lift has ended.
// It has at most those that were ordered, less those that a confirmed lift has ended.
fn audit_diversions(entries: [Entry]) {
  var asked = List<Request>(), confirmed = List<Request>()
  for entry in entries {
    match entry.fact {
      :asked(request) => asked.push(request)
      :released(_, release) => confirmed.push(release.command.request())
      :controller(_, :took_over(_, _, diversions)) => {
        expect diversions >= cows_under(confirmed, asked, entry.at)
        expect diversions <= cows_under(asked, confirmed, entry.at)
      }
      else => {}
    }
  }
}

fn cows_under(orders_from: [Request], lifts_from: [Request], now: Moment) -> Int {
  lifts = lifts_from.filter_map(request => if request is :lift(lift) { lift } else { none })
  in_force = orders_from.filter(
    request => request is :divert(order)
      and is_under(Visit { cow: order.cow, at: now }, order, lifts)
  )
  Set.of(in_force.map(request => request.cow())).size
}

fn spread(times: [Duration]) -> Delays? {
  longest = try times.max()
  Delays {
    mean: 1us * (times.sum(time => time.micros()) / times.size),
    median: shortest_that_covers(times, 50),
    p99: shortest_that_covers(times, 99),
    longest,
  }
}

fn shortest_that_covers(times: [Duration], percent: Int) -> Duration {
  times.filter(limit => times.count(time => time <= limit) * 100 >= times.size * percent).min()
    else panic("the longest covers them all")
}

fn having(lines: [Text], words: Str) -> List<Text> { lines.filter(line => line.contains(words)) }

fn number_after(line: Str, mark: Str) -> Int {
  (_, rest) = line.cut_text(mark)
  (rest else "").words().first()?.to_int() else panic("there's no number after the mark")
}

// Counts the milkings under an order that was confirmed before the latest takeover.
pub fn count_survivals(entries: [Entry]) -> Int {
  ordered_milkings(entries).count(milking => milking.order_has_survived)
}

// Counts the milk that went into the tank, though an order that was sent before it ran past it.
pub fn count_freed(entries: [Entry]) -> Int {
  var orders = List<Order>(), freed = 0
  for entry in entries {
    if entry.fact is :asked(:divert(order)) { orders.push(order) }
    if entry.fact is :answered(:milk(visit, :tank), _) {
      freed += Int(orders.any(order => is_under(visit, order, [])))
    }
  }

  freed
}
