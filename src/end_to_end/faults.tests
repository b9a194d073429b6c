// Crashes, cuts and takeovers.
import server/scenarios
import ../figures { Checkpoints, Delays, Discarded, Faults, Figures, Released, Requests }
import ../main { report, run_script, torn }

with scenarios

test "the example's whole report" {
  timeline = """
    00:00:00.000  A has B as its standby
    00:00:02.000  A releases: divert cow 7's milk until 96:00:01.000 (held 1.000s)
    00:00:04.000  A crashes
    00:00:04.000  A discards: divert cow 20's milk until 48:00:02.500
    00:00:04.000  A discards: milk cow 41 into the tank
    00:00:08.500  B discards partial checkpoint 0.3 (0 pages had arrived)
    00:00:08.500  B takes over for term 1 from checkpoint 0.2, with 1 diversion in force
    00:00:08.500  B has C as its standby
    00:00:10.500  B releases: divert cow 20's milk until 48:00:02.500 (held 0.500s)
    00:00:10.500  B releases: milk cow 41 into the tank (held 0.000s)
    00:00:16.500  B releases: milk cow 7 into the drain (held 1.500s)
    00:00:24.000  A is back
    00:00:30.000  B is cut off for 10s
    00:00:33.000  C takes over for term 2 from checkpoint 1.11, with 2 diversions in force
    00:00:33.000  C has A as its standby
    00:00:35.000  C releases: milk cow 20 into the drain (held 1.500s)
    00:00:44.000  B finds that it was replaced, and steps down
    00:00:44.000  B discards: milk cow 20 into the drain
    """
  summary = Figures {
    ended_at: "00:00:49.000",
    requests: Requests { visits: 3, orders: 2 },
    checkpoints: Checkpoints { saved: 21, full: 3, pages: 50 },
    faults: Faults { crashes: 1, cuts: 1, takeovers: 2 },
    released: Released { tank: 1, drain: 2, divert: 2 },
    discarded: Discarded { commands: 3, partials: 1 },
    held: Delays { mean: 0.9s, median: 1s, longest: 1.5s },
    waited: Delays { mean: 4.4s, median: 4s, longest: 8s },
  }

  expect run_script(torn, "--latency 0s --loss 0") == report(timeline, summary)
}
