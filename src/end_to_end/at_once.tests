// With --at-once, an answer that has nothing to record isn't held, if a standby has its cause.
import server/scenarios
import ../figures { Checkpoints, Delays, Faults, Figures, Released, Requests }
import ../main { expect_report, perfect_network, run, run_script }

with scenarios

test "--at-once turns a cow away ahead of a held command" {
  lines = """
    1s visit 7
    4500ms visit 8
    5s visit 7
    """
  timeline = """
    00:00:00.000  A has B as its standby
    00:00:02.000  A releases: milk cow 7 into the tank (held 1.000s)
    00:00:05.000  A releases: turn cow 7 away (held 0.000s)
    00:00:06.000  A releases: milk cow 8 into the tank (held 1.500s)
    """
  summary = Figures {
    ended_at: "00:00:14.000",
    requests: Requests { visits: 3 },
    checkpoints: Checkpoints { saved: 7, full: 1, pages: 17 },
    released: Released { tank: 2, away: 1 },
    held: Delays { mean: 0.833s, median: 1s, longest: 1.5s },
    waited: Delays { mean: 0.833s, median: 1s, longest: 1.5s },
  }

  expect_report(lines, timeline, summary, "--at-once")
}

test "without --at-once, turning a cow away is held" {
  lines = """
    1s visit 7
    4500ms visit 8
    5s visit 7
    """
  timeline = """
    00:00:00.000  A has B as its standby
    00:00:02.000  A releases: milk cow 7 into the tank (held 1.000s)
    00:00:06.000  A releases: milk cow 8 into the tank (held 1.500s)
    00:00:06.000  A releases: turn cow 7 away (held 1.000s)
    """
  summary = Figures {
    ended_at: "00:00:14.000",
    requests: Requests { visits: 3 },
    checkpoints: Checkpoints { saved: 7, full: 1, pages: 17 },
    released: Released { tank: 2, away: 1 },
    held: Delays { mean: 1.166s, median: 1s, longest: 1.5s },
    waited: Delays { mean: 1.166s, median: 1s, longest: 1.5s },
  }

  expect_report(lines, timeline, summary)
}

test "--at-once turns her away only until her six hours are up" {
  lines = """
    1s visit 7
    21600999ms visit 7
    21601s visit 7
    """
  timeline = """
    00:00:00.000  A has B as its standby
    00:00:02.000  A releases: milk cow 7 into the tank (held 1.000s)
    06:00:00.999  A releases: turn cow 7 away (held 0.000s)
    06:00:02.000  A releases: milk cow 7 into the tank (held 1.000s)
    """
  summary = Figures {
    ended_at: "06:00:10.000",
    requests: Requests { visits: 3 },
    checkpoints: Checkpoints { saved: 10805, full: 1, pages: 17 },
    released: Released { tank: 2, away: 1 },
    held: Delays { mean: 0.666s, median: 1s, longest: 1s },
    waited: Delays { mean: 0.666s, median: 1s, longest: 1s },
  }

  expect_report(lines, timeline, summary, "--at-once")
}

test "--at-once confirms an order that ends no later than one she has" {
  lines = """
    1s divert 7 4d
    5s divert 7 1h
    7s divert 7 345594s
    9s divert 7 4d
    """
  timeline = """
    00:00:00.000  A has B as its standby
    00:00:02.000  A releases: divert cow 7's milk until 96:00:01.000 (held 1.000s)
    00:00:05.000  A releases: divert cow 7's milk until 01:00:05.000 (held 0.000s)
    00:00:07.000  A releases: divert cow 7's milk until 96:00:01.000 (held 0.000s)
    00:00:10.000  A releases: divert cow 7's milk until 96:00:09.000 (held 1.000s)
    """
  summary = Figures {
    ended_at: "00:00:18.000",
    requests: Requests { orders: 4 },
    checkpoints: Checkpoints { saved: 9, full: 1, pages: 17 },
    released: Released { divert: 4 },
    held: Delays { mean: 0.5s, median: 0s, longest: 1s },
    waited: Delays { mean: 0.5s, median: 0s, longest: 1s },
  }

  expect_report(lines, timeline, summary, "--at-once")
}

test "--at-once counts a lifted order only up to its lift" {
  lines = """
    1s divert 7 until-lifted
    3s divert 7 4d
    5s lift 7
    7s divert 7 1h
    9s visit 7
    """
  timeline = """
    00:00:00.000  A has B as its standby
    00:00:02.000  A releases: divert cow 7's milk until lifted (held 1.000s)
    00:00:03.000  A releases: divert cow 7's milk until 96:00:03.000 (held 0.000s)
    00:00:06.000  A releases: lift cow 7's orders sent before 00:00:05.000 (held 1.000s)
    00:00:08.000  A releases: divert cow 7's milk until 01:00:07.000 (held 1.000s)
    00:00:10.000  A releases: milk cow 7 into the drain (held 1.000s)
    """
  summary = Figures {
    ended_at: "00:00:18.000",
    requests: Requests { visits: 1, orders: 3, lifts: 1 },
    checkpoints: Checkpoints { saved: 9, full: 1, pages: 19 },
    released: Released { drain: 1, divert: 3, lift: 1 },
    held: Delays { mean: 0.8s, median: 1s, longest: 1s },
    waited: Delays { mean: 0.8s, median: 1s, longest: 1s },
  }

  expect_report(lines, timeline, summary, "--at-once")
}

test "--at-once goes on after a takeover" {
  lines = """
    1s visit 7
    1s divert 9 1h
    3s crash A 10s
    9s visit 7
    9500ms divert 9 1m
    """
  timeline = """
    00:00:00.000  A has B as its standby
    00:00:02.000  A releases: milk cow 7 into the tank (held 1.000s)
    00:00:02.000  A releases: divert cow 9's milk until 01:00:01.000 (held 1.000s)
    00:00:03.000  A crashes
    00:00:06.500  B takes over for term 1 from checkpoint 0.2, with 1 diversion in force
    00:00:06.500  B has C as its standby
    00:00:09.000  B releases: turn cow 7 away (held 0.000s)
    00:00:09.500  B releases: divert cow 9's milk until 00:01:09.500 (held 0.000s)
    00:00:13.000  A is back
    """
  summary = Figures {
    ended_at: "00:00:22.000",
    requests: Requests { visits: 2, orders: 2 },
    checkpoints: Checkpoints { saved: 10, full: 2, pages: 32 },
    faults: Faults { crashes: 1, takeovers: 1 },
    released: Released { tank: 1, away: 1, divert: 2 },
    held: Delays { mean: 0.5s, median: 0s, longest: 1s },
    waited: Delays { mean: 0.5s, median: 0s, longest: 1s },
  }

  expect_report(lines, timeline, summary, "--at-once")
}

test "--at-once doesn't wait for another cow's checkpoint" {
  lines = """
    1s visit 7
    3s cut standby 3s
    3500ms visit 20
    5s visit 7
    """
  timeline = """
    00:00:00.000  A has B as its standby
    00:00:02.000  A releases: milk cow 7 into the tank (held 1.000s)
    00:00:03.000  B is cut off for 3s
    00:00:05.000  A releases: turn cow 7 away (held 0.000s)
    00:00:06.000  A releases: milk cow 20 into the tank (held 2.500s)
    """
  summary = Figures {
    ended_at: "00:00:15.000",
    requests: Requests { visits: 3 },
    checkpoints: Checkpoints { saved: 8, full: 1, pages: 18 },
    faults: Faults { cuts: 1 },
    released: Released { tank: 2, away: 1 },
    held: Delays { mean: 1.166s, median: 1s, longest: 2.5s },
    waited: Delays { mean: 1.166s, median: 1s, longest: 2.5s },
  }

  expect_report(lines, timeline, summary, "--at-once")
}

test "--at-once changes nothing while no standby holds the answer's cause" {
  lines = each(
    // The longer order isn't in a checkpoint yet, and may be lost.
    "1s divert 7 4d\n1200ms divert 7 1h\n",
    "1s divert 7 4d\n1200ms divert 7 1h\n1500ms crash A 1m\n5s visit 7\n",
    // Its checkpoint is held up, and the barn repeats it.
    "1s divert 7 4d\n1500ms cut standby 2500ms\n3s divert 7 1h\n",
    // The standby has become the primary, and has none of its own.
    "1s visit 7\n1s divert 9 1h\n3s crash A 1m\n3s crash C 7s\n9s visit 7\n9s divert 9 1m\n",
  )
  held = run_script(lines, perfect_network)
  expect held.stdout.contains("unanswered 0\n")
  expect run_script(lines, "{perfect_network} --at-once") == held
}

test "--at-once answers and counts each copy of a request" {
  report =
    run_script("1s visit 7\n5s visit 7\n", "--latency 0s --loss 0 --repeats 100 --at-once").stdout
  expect report.count("00:00:05.000  A releases: turn cow 7 away (held 0.000s)\n") == 2
  expect report.contains("  turn away            2\n")
}

test "--at-once works on a made-up day, and is in --help" {
  report = run("--for 12h --interval 1m --crashes 0 --cuts 0 --at-once").stdout
  expect report.count(" away (held 0.000s)") == report.count(" away (held ") > 0
  expect run("--help").stdout.contains("\n  --at-once ")
}
