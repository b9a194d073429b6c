// Words for what happened in a run, a line at a time.
import ./controller { Event }
import ./herd { Command }
import ./plan
import ./protocol { CheckpointId, Node }
import ./simulation { Entry }

// Returns none for what's only counted, such as a routine checkpoint.
pub fn line(entry: Entry) -> Text? {
  (who, what) = match entry.fact {
    :released(machine, release) => (
      Node.controller(machine).label(),
      "releases: {describe(release.command)} (held {seconds(release.held_for)})",
    )
    :controller(machine, event) => (Node.controller(machine).label(), try describe_event(event))
    :cut_off(node, lasting) => (node.label(), "is cut off for {lasting}")
    :treated_in_tank(visit) => ("barn", "puts cow {visit.cow}'s treated milk into the tank")
    :asked(_) | :answered(_, _) | :ended => return none
  }

  "{clock(entry.at)}  {who} {what}"
}

fn describe_event(event: Event) -> Text? {
  match event {
    :crashed => "crashes"
    :booted => "is back"
    :saved(_) => none
    :enlisted(standby) => "has {Node.controller(standby).label()} as its standby"
    :took_over(term, loaded, diversions) => {
      in_force = diversions.with_noun("diversion", "diversions")
      "takes over for term {term} from checkpoint {label(loaded)}, with {in_force} in force"
    }
    :stepped_down => "finds that it was replaced, and steps down"
    :discarded_command(command) => "discards: {describe(command)}"
    :discarded_partial(id, pages) =>
      "discards partial checkpoint {label(id)} ({pages.with_noun("page", "pages")} had arrived)"
  }
}

fn describe(command: Command) -> Text {
  match command {
    :milk(visit, :tank) => "milk cow {visit.cow} into the tank"
    :milk(visit, :drain) => "milk cow {visit.cow} into the drain"
    :turn_away(visit) => "turn cow {visit.cow} away"
    :confirm(order) => match order.until {
      :at(end) => "divert cow {order.cow}'s milk until {clock(end)}"
      :lifted => "divert cow {order.cow}'s milk until lifted"
    }
    :confirm_lift(lift) => "lift cow {lift.cow}'s orders sent before {clock(lift.at)}"
  }
}

fn label(id: CheckpointId) -> Text { "{id.term}.{id.number}" }

pub fn seconds(length: Duration) -> Text {
  "{length.seconds()}.{(length.ms() % 1000).zero_pad(3)}s"
}

// The time since the run began. Its hours go on past 24.
pub fn clock(at: Moment) -> Text {
  elapsed = at - plan.start
  whole = elapsed.seconds()
  hours_and_minutes = "{(whole / 3600).zero_pad(2)}:{(whole / 60 % 60).zero_pad(2)}"
  "{hours_and_minutes}:{(whole % 60).zero_pad(2)}.{(elapsed.ms() % 1000).zero_pad(3)}"
}

expect clock(plan.start + 100h + 61s + 7ms) == "100:01:01.007"
expect seconds(61s + 7999us) == "61.007s"
