import ./helpers { at }

pub fn count_added(agenda: Agenda) -> Int { agenda.next_sequence }

// The tasks that are still to do, of those that came after the first `count` to be added.
pub fn added_after(agenda: Agenda, count: Int) -> List<Task> {
  agenda.queue.unordered().filter(next => next.sequence >= count).map(next => next.task)
}

test "at one time, incidents go first in the plan's order, and then tasks as they were added" {
  var agenda = Agenda([
    Incident { at: at(2s), action: :visit(2) },
    Incident { at: at(3s), action: :visit(3) },
    Incident { at: at(2s), action: :visit(1) },
  ])
  agenda.add(at(2s), :boot(1))
  agenda.add(at(2s), :boot(0))
  agenda.add(at(1s), :boot(2))

  expected: List<(Duration, Task)> = [
    (1s, :boot(2)),
    (2s, :act(:visit(2))),
    (2s, :act(:visit(1))),
    (2s, :boot(1)),
    (2s, :boot(0)),
    (3s, :act(:visit(3))),
  ]
  for (time, task) in expected {
    expect agenda.next_due() == at(time)
    expect agenda.pop() == task
  }

  expect agenda.pop() is none
}
