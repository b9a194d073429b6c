// An order drains the milk of each visit that begins before it ends.
import server/scenarios
import ../figures { Checkpoints, Delays, Figures, Released, Requests }
import ../main { expect_report }

with scenarios

test "an order covers a visit in its last moment, and not one at its end" {
  lines = """
    1s divert 7 4s
    1s divert 9 4s
    4999ms visit 7
    5s visit 9
    """
  timeline = """
    00:00:00.000  A has B as its standby
    00:00:03.000  A releases: divert cow 7's milk until 00:00:05.000 (held 2.000s)
    00:00:03.000  A releases: divert cow 9's milk until 00:00:05.000 (held 2.000s)
    00:00:06.000  A releases: milk cow 7 into the drain (held 1.001s)
    00:00:06.000  A releases: milk cow 9 into the tank (held 1.000s)
    """
  summary = Figures {
    ended_at: "00:00:16.000",
    requests: Requests { visits: 2, orders: 2 },
    checkpoints: Checkpoints { saved: 6, full: 1, pages: 6 },
    released: Released { tank: 1, drain: 1, divert: 2 },
    held: Delays { mean: 1.5s, median: 1.001s, longest: 2s },
    waited: Delays { mean: 1.5s, median: 1.001s, longest: 2s },
  }

  expect_report(lines, timeline, summary, "--cows 9 --interval 3s")
}
