// What a simulation has still to do, in the order in which it's due.
import ./cluster { Ticket }
import ./herd { Command, Request }
import ./plan { Action, Incident }
import ./protocol { Machine }

pub type Task =
  | act(Action)
  | ask_again(Request, first_sent: Moment)
  | bring_request(Machine, Request)
  | bring_command(Command)
  | bring_packet(Ticket, is_last_copy: Bool)
  | wake(Machine)
  | boot(Machine)

// Of the tasks that are due at one time, the one with the lowest sequence goes first.
data Scheduled { at: Moment, sequence: Int, task: Task }

// An incident goes before any other task that's due then.
const incident_sequence = -1

pub type Agenda {
  queue: Heap<Scheduled> = Heap(),
  next_sequence: Int = 0,

  // The queue has one incident at a time, since every packet would have to pass the rest. These are
  // the others, with the next one last.
  later_incidents: List<Incident>,
}

pub fn Agenda.new(incidents: [Incident]) -> Agenda {
  var later_incidents = copy incidents
  later_incidents.sort_by_int(incident => incident.at.micros())
  later_incidents.reverse()

  var agenda = Agenda { later_incidents }
  agenda.queue_next_incident()
  agenda
}

pub fn Agenda.add(edit self, at: Moment, task: Task) {
  @queue.push(Scheduled { at, sequence: @next_sequence, task }, runs_before)
  @next_sequence += 1
}

pub fn Agenda.next_due(self) -> Moment? { @queue.peek()?.at }

pub fn Agenda.pop(edit self) -> Task? {
  task = try @queue.pop(runs_before)?.task
  if task is :act(_) { @queue_next_incident() }
  task
}

fn Agenda.queue_next_incident(edit self) {
  Incident { at, action } = @later_incidents.pop() else return
  @queue.push(Scheduled { at, sequence: incident_sequence, task: :act(action) }, runs_before)
}

fn runs_before(a: Scheduled, b: Scheduled) -> Bool { (a.at, a.sequence) < (b.at, b.sequence) }
