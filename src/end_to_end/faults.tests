// Crashes, cuts and takeovers.
import server/scenarios { CommandResult }
import ../figures { Checkpoints, Delays, Discarded, Faults, Figures, Released, Requests }
import ../main { expect_report, report, run_script, torn }

with scenarios

test "the example's whole report" {
  timeline = """
    00:00:00.000  A has B as its standby
    00:00:02.000  A releases: divert cow 7's milk until 96:00:01.000 (held 1.000s)
    00:00:04.000  A crashes
    00:00:04.000  A discards: divert cow 20's milk until 48:00:02.500
    00:00:04.000  A discards: milk cow 41 into the tank
    00:00:08.500  B discards partial checkpoint 0.3 (0 pages had arrived)
    00:00:08.500  B takes over for term 1 from checkpoint 0.2, with 1 diversion in force
    00:00:08.500  B has C as its standby
    00:00:10.500  B releases: divert cow 20's milk until 48:00:02.500 (held 0.500s)
    00:00:10.500  B releases: milk cow 41 into the tank (held 0.000s)
    00:00:16.500  B releases: milk cow 7 into the drain (held 1.500s)
    00:00:24.000  A is back
    00:00:30.000  B is cut off for 10s
    00:00:33.000  C takes over for term 2 from checkpoint 1.11, with 2 diversions in force
    00:00:33.000  C has A as its standby
    00:00:35.000  C releases: milk cow 20 into the drain (held 1.500s)
    00:00:44.000  B finds that it was replaced, and steps down
    00:00:44.000  B discards: milk cow 20 into the drain
    """
  summary = Figures {
    ended_at: "00:00:49.000",
    requests: Requests { visits: 3, orders: 2 },
    checkpoints: Checkpoints { saved: 21, full: 3, pages: 50 },
    faults: Faults { crashes: 1, cuts: 1, takeovers: 2 },
    released: Released { tank: 1, drain: 2, divert: 2 },
    discarded: Discarded { commands: 3, partials: 1 },
    held: Delays { mean: 0.9s, median: 1s, longest: 1.5s },
    waited: Delays { mean: 4.4s, median: 4s, longest: 8s },
  }

  expect run_script(torn, "--latency 0s --loss 0") == report(timeline, summary)
}

test "a torn checkpoint is discarded, and its order is sent again to the next primary" {
  lines = """
    1s divert 7 4d
    2.5s divert 20 2d
    3s crash mid-copy 10s
    11s visit 7
    """
  timeline = """
    00:00:00.000  A has B as its standby
    00:00:02.000  A releases: divert cow 7's milk until 96:00:01.000 (held 1.000s)
    00:00:04.000  A crashes
    00:00:04.000  A discards: divert cow 20's milk until 48:00:02.500
    00:00:08.500  B discards partial checkpoint 0.3 (0 pages had arrived)
    00:00:08.500  B takes over for term 1 from checkpoint 0.2, with 1 diversion in force
    00:00:08.500  B has C as its standby
    00:00:10.500  B releases: divert cow 20's milk until 48:00:02.500 (held 0.500s)
    00:00:12.500  B releases: milk cow 7 into the drain (held 1.500s)
    00:00:14.000  A is back
    """
  summary = Figures {
    ended_at: "00:00:23.000",
    requests: Requests { visits: 1, orders: 2 },
    checkpoints: Checkpoints { saved: 10, full: 2, pages: 33 },
    faults: Faults { crashes: 1, takeovers: 1 },
    released: Released { drain: 1, divert: 2 },
    discarded: Discarded { commands: 1, partials: 1 },
    held: Delays { mean: 1s, median: 1s, longest: 1.5s },
    waited: Delays { mean: 3.5s, median: 1.5s, longest: 8s },
  }

  expect_report(lines, timeline, summary)
}

test "an ousted primary releases nothing, and discards its answer when it finds out" {
  lines = """
    1s divert 7 4d
    3s cut primary 9s
    3.6s visit 7
    """
  timeline = """
    00:00:00.000  A has B as its standby
    00:00:02.000  A releases: divert cow 7's milk until 96:00:01.000 (held 1.000s)
    00:00:03.000  A is cut off for 9s
    00:00:06.500  B takes over for term 1 from checkpoint 0.2, with 1 diversion in force
    00:00:06.500  B has C as its standby
    00:00:10.500  B releases: milk cow 7 into the drain (held 1.900s)
    00:00:13.000  A finds that it was replaced, and steps down
    00:00:13.000  A discards: milk cow 7 into the drain
    """
  summary = Figures {
    ended_at: "00:00:21.000",
    requests: Requests { visits: 1, orders: 1 },
    checkpoints: Checkpoints { saved: 10, full: 2, pages: 32 },
    faults: Faults { cuts: 1, takeovers: 1 },
    released: Released { drain: 1, divert: 1 },
    discarded: Discarded { commands: 1 },
    held: Delays { mean: 1.45s, median: 1s, longest: 1.9s },
    waited: Delays { mean: 3.95s, median: 1s, longest: 6.9s },
  }

  expect_report(lines, timeline, summary)
}

test "no new standby enlists while the arbiter is away, so the barn waits" {
  lines = """
    1s crash arbiter 15.9s
    1s crash standby 20s
    1.5s visit 7
    """
  timeline = """
    00:00:00.000  A has B as its standby
    00:00:01.000  arbiter is cut off for 15.9s
    00:00:01.000  B crashes
    00:00:17.000  A has C as its standby
    00:00:17.000  A releases: milk cow 7 into the tank (held 15.500s)
    00:00:21.000  B is back
    """
  summary = Figures {
    ended_at: "00:00:30.000",
    requests: Requests { visits: 1 },
    checkpoints: Checkpoints { saved: 10, full: 3, pages: 46 },
    faults: Faults { crashes: 1, cuts: 1 },
    released: Released { tank: 1 },
    held: Delays { mean: 15.5s, median: 15.5s, longest: 15.5s },
    waited: Delays { mean: 15.5s, median: 15.5s, longest: 15.5s },
  }

  expect_report(lines, timeline, summary)
}

test "the barn waits for a keeper that's down, though the third controller is up" {
  lines = """
    1s divert 7 4d
    3s crash A 30s
    3s crash B 5s
    4s crash B 10s
    5s visit 7
    """
  timeline = """
    00:00:00.000  A has B as its standby
    00:00:02.000  A releases: divert cow 7's milk until 96:00:01.000 (held 1.000s)
    00:00:03.000  A crashes
    00:00:03.000  B crashes
    00:00:14.000  B is back
    00:00:18.500  B takes over for term 1 from checkpoint 0.2, with 1 diversion in force
    00:00:18.500  B has C as its standby
    00:00:20.500  B releases: milk cow 7 into the drain (held 0.500s)
    00:00:33.000  A is back
    """
  summary = Figures {
    ended_at: "00:00:42.000",
    requests: Requests { visits: 1, orders: 1 },
    checkpoints: Checkpoints { saved: 14, full: 2, pages: 32 },
    faults: Faults { crashes: 2, takeovers: 1 },
    released: Released { drain: 1, divert: 1 },
    held: Delays { mean: 0.75s, median: 0.5s, longest: 1s },
    waited: Delays { mean: 8.25s, median: 1s, longest: 15.5s },
  }

  expect_report(lines, timeline, summary)
}

test "a network that loses everything leaves an empty timeline, and every request unanswered" {
  lines = """
    1s visit 7
    2s divert 7 4d
    5s visit 7
    """
  summary = Figures {
    ended_at: "00:07:35.000",
    requests: Requests { visits: 1, orders: 1, unanswered: 2 },
  }

  expect run_script(lines, "--loss 100")
    == CommandResult { stdout: "\n{figures.laid_out(summary)}\n" }
}
