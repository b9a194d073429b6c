// An order recalls each held "into the tank" that it covers, and a drain takes its place.
import server/scenarios
import ../figures { Checkpoints, Delays, Discarded, Faults, Figures, Released, Requests }
import ../main { expect_report }

with scenarios

test "an order recalls an answer that's held through an outage" {
  lines = """
    1s crash B 10m
    1s crash C 10m
    1m visit 7
    2m divert 7 4d
    """
  timeline = """
    00:00:00.000  A has B as its standby
    00:00:01.000  B crashes
    00:00:01.000  C crashes
    00:02:00.000  A discards: milk cow 7 into the tank
    00:10:01.000  B is back
    00:10:01.000  C is back
    00:10:01.000  A has C as its standby
    00:10:01.000  A releases: divert cow 7's milk until 96:02:00.000 (held 481.000s)
    00:10:01.000  A releases: milk cow 7 into the drain (held 481.000s)
    """
  summary = Figures {
    ended_at: "00:10:10.000",
    requests: Requests { visits: 1, orders: 1 },
    checkpoints: Checkpoints { saved: 6, full: 2, pages: 30 },
    faults: Faults { crashes: 2 },
    released: Released { drain: 1, divert: 1 },
    discarded: Discarded { commands: 1 },
    held: Delays { mean: 481s, median: 481s, longest: 481s },
    waited: Delays { mean: 511s, median: 481s, longest: 541s },
  }

  expect_report(lines, timeline, summary)
}

test "a recall leaves the other cows' answers in their order" {
  lines = """
    2500ms visit 7
    2700ms visit 8
    2800ms visit 9
    3s divert 7 4d
    3500ms visit 10
    """
  timeline = """
    00:00:00.000  A has B as its standby
    00:00:03.000  A discards: milk cow 7 into the tank
    00:00:04.000  A releases: milk cow 8 into the tank (held 1.300s)
    00:00:04.000  A releases: milk cow 9 into the tank (held 1.200s)
    00:00:04.000  A releases: divert cow 7's milk until 96:00:03.000 (held 1.000s)
    00:00:04.000  A releases: milk cow 7 into the drain (held 1.000s)
    00:00:04.000  A releases: milk cow 10 into the tank (held 0.500s)
    """
  summary = Figures {
    ended_at: "00:00:12.500",
    requests: Requests { visits: 4, orders: 1 },
    checkpoints: Checkpoints { saved: 7, full: 1, pages: 17 },
    released: Released { tank: 3, drain: 1, divert: 1 },
    discarded: Discarded { commands: 1 },
    held: Delays { mean: 1s, median: 1s, longest: 1.3s },
    waited: Delays { mean: 1.1s, median: 1.2s, longest: 1.5s },
  }

  expect_report(lines, timeline, summary)
}

test "an answer is recalled though its checkpoint is on its way" {
  lines = """
    1s visit 7
    1200ms visit 20
    1900ms cut B 1s
    2100ms divert 7 4d
    """
  timeline = """
    00:00:00.000  A has B as its standby
    00:00:01.900  B is cut off for 1s
    00:00:02.100  A discards: milk cow 7 into the tank
    00:00:03.000  A releases: milk cow 20 into the tank (held 1.800s)
    00:00:04.000  A releases: divert cow 7's milk until 96:00:02.100 (held 1.900s)
    00:00:04.000  A releases: milk cow 7 into the drain (held 1.900s)
    """
  summary = Figures {
    ended_at: "00:00:11.900",
    requests: Requests { visits: 2, orders: 1 },
    checkpoints: Checkpoints { saved: 6, full: 1, pages: 18 },
    faults: Faults { cuts: 1 },
    released: Released { tank: 1, drain: 1, divert: 1 },
    discarded: Discarded { commands: 1 },
    held: Delays { mean: 1.866s, median: 1.9s, longest: 1.9s },
    waited: Delays { mean: 2.233s, median: 1.9s, longest: 3s },
  }

  expect_report(lines, timeline, summary)
}

test "an answer is recalled once, by the first order that covers it" {
  lines = """
    2500ms visit 7
    3s divert 7 0s
    3200ms divert 7 4d
    """
  timeline = """
    00:00:00.000  A has B as its standby
    00:00:03.000  A discards: milk cow 7 into the tank
    00:00:04.000  A releases: divert cow 7's milk until 00:00:03.000 (held 1.000s)
    00:00:04.000  A releases: milk cow 7 into the drain (held 1.000s)
    00:00:04.000  A releases: divert cow 7's milk until 96:00:03.200 (held 0.800s)
    """
  summary = Figures {
    ended_at: "00:00:12.200",
    requests: Requests { visits: 1, orders: 2 },
    checkpoints: Checkpoints { saved: 7, full: 1, pages: 16 },
    released: Released { drain: 1, divert: 2 },
    discarded: Discarded { commands: 1 },
    held: Delays { mean: 0.933s, median: 1s, longest: 1s },
    waited: Delays { mean: 1.1s, median: 1s, longest: 1.5s },
  }

  expect_report(lines, timeline, summary)
}

test "an order recalls no turning away, nothing that left and no visit at its end" {
  lines = """
    1s visit 7
    1s divert 7 0s
    1500ms visit 8
    2500ms visit 8
    3s divert 8 4d
    """
  timeline = """
    00:00:00.000  A has B as its standby
    00:00:02.000  A releases: milk cow 7 into the tank (held 1.000s)
    00:00:02.000  A releases: divert cow 7's milk until 00:00:01.000 (held 1.000s)
    00:00:02.000  A releases: milk cow 8 into the tank (held 0.500s)
    00:00:04.000  A releases: turn cow 8 away (held 1.500s)
    00:00:04.000  A releases: divert cow 8's milk until 96:00:03.000 (held 1.000s)
    """
  summary = Figures {
    ended_at: "00:00:12.000",
    requests: Requests { visits: 3, orders: 2 },
    checkpoints: Checkpoints { saved: 6, full: 1, pages: 17 },
    released: Released { tank: 2, away: 1, divert: 2 },
    held: Delays { mean: 1s, median: 1s, longest: 1.5s },
    waited: Delays { mean: 1s, median: 1s, longest: 1.5s },
  }

  expect_report(lines, timeline, summary)
}

test "a crash discards the drain, and the next primary has its own answer to recall" {
  lines = """
    2500ms visit 7
    3s divert 7 4d
    3500ms crash primary 1m
    """
  timeline = """
    00:00:00.000  A has B as its standby
    00:00:03.000  A discards: milk cow 7 into the tank
    00:00:03.500  A crashes
    00:00:03.500  A discards: divert cow 7's milk until 96:00:03.000
    00:00:03.500  A discards: milk cow 7 into the drain
    00:00:06.500  B takes over for term 1 from checkpoint 0.2, with 0 diversions in force
    00:00:06.500  B has C as its standby
    00:00:08.000  B discards: milk cow 7 into the tank
    00:00:08.500  B releases: divert cow 7's milk until 96:00:03.000 (held 0.500s)
    00:00:08.500  B releases: milk cow 7 into the drain (held 0.500s)
    00:01:03.500  A is back
    """
  summary = Figures {
    ended_at: "00:01:12.500",
    requests: Requests { visits: 1, orders: 1 },
    checkpoints: Checkpoints { saved: 35, full: 2, pages: 31 },
    faults: Faults { crashes: 1, takeovers: 1 },
    released: Released { drain: 1, divert: 1 },
    discarded: Discarded { commands: 4 },
    held: Delays { mean: 0.5s, median: 0.5s, longest: 0.5s },
    waited: Delays { mean: 5.75s, median: 5.5s, longest: 6s },
  }

  expect_report(lines, timeline, summary)
}
