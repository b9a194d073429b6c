// A lift ends a cow's earlier orders, for the visits that begin once it's sent.
import server/scenarios
import ../figures { Checkpoints, Delays, Discarded, Faults, Figures, Released, Requests }
import ../main { expect_report, run, run_script, torn }

with scenarios

test "an order until lifted holds until its lift, which frees no other cow" {
  lines = """
    1s divert 7 until-lifted
    1s divert 8 4d
    5s visit 7
    3601s lift 7
    3605s visit 7
    21605s visit 7
    21605s visit 8
    """
  timeline = """
    00:00:00.000  A has B as its standby
    00:00:02.000  A releases: divert cow 7's milk until lifted (held 1.000s)
    00:00:02.000  A releases: divert cow 8's milk until 96:00:01.000 (held 1.000s)
    00:00:06.000  A releases: milk cow 7 into the drain (held 1.000s)
    01:00:02.000  A releases: lift cow 7's orders sent before 01:00:01.000 (held 1.000s)
    01:00:06.000  A releases: turn cow 7 away (held 1.000s)
    06:00:06.000  A releases: milk cow 7 into the tank (held 1.000s)
    06:00:06.000  A releases: milk cow 8 into the drain (held 1.000s)
    """
  summary = Figures {
    ended_at: "06:00:14.000",
    requests: Requests { visits: 4, orders: 2, lifts: 1 },
    checkpoints: Checkpoints { saved: 10807, full: 1, pages: 19 },
    released: Released { tank: 1, drain: 2, away: 1, divert: 2, lift: 1 },
    held: Delays { mean: 1s, median: 1s, longest: 1s },
    waited: Delays { mean: 1s, median: 1s, longest: 1s },
  }

  expect_report(lines, timeline, summary)
}

test "a lift frees a visit that begins with it, and not one just before" {
  lines = """
    1s divert 7 4d
    1s divert 8 4d
    2999ms visit 7
    3s lift 7
    3s lift 8
    3s visit 8
    3500ms lift 9
    """
  timeline = """
    00:00:00.000  A has B as its standby
    00:00:02.000  A releases: divert cow 7's milk until 96:00:01.000 (held 1.000s)
    00:00:02.000  A releases: divert cow 8's milk until 96:00:01.000 (held 1.000s)
    00:00:04.000  A releases: milk cow 7 into the drain (held 1.001s)
    00:00:04.000  A releases: lift cow 7's orders sent before 00:00:03.000 (held 1.000s)
    00:00:04.000  A releases: lift cow 8's orders sent before 00:00:03.000 (held 1.000s)
    00:00:04.000  A releases: milk cow 8 into the tank (held 1.000s)
    00:00:04.000  A releases: lift cow 9's orders sent before 00:00:03.500 (held 0.500s)
    """
  summary = Figures {
    ended_at: "00:00:12.500",
    requests: Requests { visits: 2, orders: 2, lifts: 3 },
    checkpoints: Checkpoints { saved: 7, full: 1, pages: 18 },
    released: Released { tank: 1, drain: 1, divert: 2, lift: 3 },
    held: Delays { mean: 0.928s, median: 1s, longest: 1.001s },
    waited: Delays { mean: 0.928s, median: 1s, longest: 1.001s },
  }

  expect_report(lines, timeline, summary)
}

test "an order that's sent with a lift or after it is untouched, and recalls" {
  lines = """
    500ms divert 7 until-lifted
    1s lift 7
    1200ms visit 7
    1500ms divert 7 until-lifted
    3s divert 8 1h
    3s lift 8
    5s visit 8
    """
  timeline = """
    00:00:00.000  A has B as its standby
    00:00:01.500  A discards: milk cow 7 into the tank
    00:00:02.000  A releases: divert cow 7's milk until lifted (held 1.500s)
    00:00:02.000  A releases: lift cow 7's orders sent before 00:00:01.000 (held 1.000s)
    00:00:02.000  A releases: divert cow 7's milk until lifted (held 0.500s)
    00:00:02.000  A releases: milk cow 7 into the drain (held 0.500s)
    00:00:04.000  A releases: divert cow 8's milk until 01:00:03.000 (held 1.000s)
    00:00:04.000  A releases: lift cow 8's orders sent before 00:00:03.000 (held 1.000s)
    00:00:06.000  A releases: milk cow 8 into the drain (held 1.000s)
    """
  summary = Figures {
    ended_at: "00:00:14.000",
    requests: Requests { visits: 2, orders: 3, lifts: 2 },
    checkpoints: Checkpoints { saved: 7, full: 1, pages: 18 },
    released: Released { drain: 2, divert: 3, lift: 2 },
    discarded: Discarded { commands: 1 },
    held: Delays { mean: 0.928s, median: 1s, longest: 1.5s },
    waited: Delays { mean: 0.971s, median: 1s, longest: 1.5s },
  }

  expect_report(lines, timeline, summary)
}

test "an acknowledged lift survives a takeover, and a held one is sent again" {
  lines = """
    1s divert 7 4d
    1s divert 20 until-lifted
    3s lift 7
    4500ms lift 20
    5s crash A 1m
    15s visit 7
    15s visit 20
    """
  timeline = """
    00:00:00.000  A has B as its standby
    00:00:02.000  A releases: divert cow 7's milk until 96:00:01.000 (held 1.000s)
    00:00:02.000  A releases: divert cow 20's milk until lifted (held 1.000s)
    00:00:04.000  A releases: lift cow 7's orders sent before 00:00:03.000 (held 1.000s)
    00:00:05.000  A crashes
    00:00:05.000  A discards: lift cow 20's orders sent before 00:00:04.500
    00:00:08.500  B takes over for term 1 from checkpoint 0.3, with 1 diversion in force
    00:00:08.500  B has C as its standby
    00:00:10.500  B releases: lift cow 20's orders sent before 00:00:04.500 (held 1.000s)
    00:00:16.500  B releases: milk cow 7 into the tank (held 1.500s)
    00:00:16.500  B releases: milk cow 20 into the tank (held 1.500s)
    00:01:05.000  A is back
    """
  summary = Figures {
    ended_at: "00:01:14.000",
    requests: Requests { visits: 2, orders: 2, lifts: 2 },
    checkpoints: Checkpoints { saved: 36, full: 2, pages: 36 },
    faults: Faults { crashes: 1, takeovers: 1 },
    released: Released { tank: 2, divert: 2, lift: 2 },
    discarded: Discarded { commands: 1 },
    held: Delays { mean: 1.166s, median: 1s, longest: 1.5s },
    waited: Delays { mean: 2s, median: 1s, longest: 6s },
  }

  expect_report(lines, timeline, summary)
}

test "orders and lifts that overtake each other end as they were sent" {
  lines = """
    1s divert 7 4d
    3s crash A 1m
    3700ms divert 20 4d
    3900ms lift 7
    4500ms divert 7 1h
    5s lift 20
    15s visit 7
    15s visit 20
    21615s visit 7
    """
  timeline = """
    00:00:00.000  A has B as its standby
    00:00:02.000  A releases: divert cow 7's milk until 96:00:01.000 (held 1.000s)
    00:00:03.000  A crashes
    00:00:06.500  B takes over for term 1 from checkpoint 0.2, with 1 diversion in force
    00:00:06.500  B has C as its standby
    00:00:08.500  B releases: divert cow 7's milk until 01:00:04.500 (held 1.500s)
    00:00:08.500  B releases: lift cow 20's orders sent before 00:00:05.000 (held 1.000s)
    00:00:10.500  B releases: divert cow 20's milk until 96:00:03.700 (held 1.800s)
    00:00:10.500  B releases: lift cow 7's orders sent before 00:00:03.900 (held 1.600s)
    00:00:16.500  B releases: milk cow 7 into the drain (held 1.500s)
    00:00:16.500  B releases: milk cow 20 into the tank (held 1.500s)
    00:01:03.000  A is back
    06:00:16.500  B releases: milk cow 7 into the tank (held 1.500s)
    """
  summary = Figures {
    ended_at: "06:00:24.000",
    requests: Requests { visits: 3, orders: 3, lifts: 2 },
    checkpoints: Checkpoints { saved: 10811, full: 2, pages: 38 },
    faults: Faults { crashes: 1, takeovers: 1 },
    released: Released { tank: 2, drain: 1, divert: 3, lift: 2 },
    held: Delays { mean: 1.425s, median: 1.5s, longest: 1.8s },
    waited: Delays { mean: 3.3s, median: 1.5s, longest: 6.8s },
  }

  expect_report(lines, timeline, summary)
}

test "a visit that began before a lift is drained, though it's answered after" {
  lines = """
    1s divert 7 4d
    3s crash A 1m
    3700ms visit 7
    4500ms lift 7
    """
  timeline = """
    00:00:00.000  A has B as its standby
    00:00:02.000  A releases: divert cow 7's milk until 96:00:01.000 (held 1.000s)
    00:00:03.000  A crashes
    00:00:06.500  B takes over for term 1 from checkpoint 0.2, with 1 diversion in force
    00:00:06.500  B has C as its standby
    00:00:08.500  B releases: lift cow 7's orders sent before 00:00:04.500 (held 1.500s)
    00:00:10.500  B releases: milk cow 7 into the drain (held 1.800s)
    00:01:03.000  A is back
    """
  summary = Figures {
    ended_at: "00:01:12.000",
    requests: Requests { visits: 1, orders: 1, lifts: 1 },
    checkpoints: Checkpoints { saved: 35, full: 2, pages: 33 },
    faults: Faults { crashes: 1, takeovers: 1 },
    released: Released { drain: 1, divert: 1, lift: 1 },
    held: Delays { mean: 1.433s, median: 1.5s, longest: 1.8s },
    waited: Delays { mean: 3.933s, median: 4s, longest: 6.8s },
  }

  expect_report(lines, timeline, summary)
}

test "a repeat after a lift adds nothing to a drain that's still held" {
  lines = """
    1s divert 7 4d
    3s crash A 1m
    3700ms lift 7
    4500ms visit 7
    8s cut C 2s
    """
  timeline = """
    00:00:00.000  A has B as its standby
    00:00:02.000  A releases: divert cow 7's milk until 96:00:01.000 (held 1.000s)
    00:00:03.000  A crashes
    00:00:06.500  B takes over for term 1 from checkpoint 0.2, with 1 diversion in force
    00:00:06.500  B has C as its standby
    00:00:08.000  C is cut off for 2s
    00:00:10.000  B releases: milk cow 7 into the drain (held 3.000s)
    00:00:10.500  B releases: lift cow 7's orders sent before 00:00:03.700 (held 1.800s)
    00:01:03.000  A is back
    """
  summary = Figures {
    ended_at: "00:01:12.000",
    requests: Requests { visits: 1, orders: 1, lifts: 1 },
    checkpoints: Checkpoints { saved: 35, full: 2, pages: 33 },
    faults: Faults { crashes: 1, cuts: 1, takeovers: 1 },
    released: Released { drain: 1, divert: 1, lift: 1 },
    held: Delays { mean: 1.933s, median: 1.8s, longest: 3s },
    waited: Delays { mean: 4.433s, median: 5.5s, longest: 6.8s },
  }

  expect_report(lines, timeline, summary)
}

test "--lifts adds lifts only to a made-up day that has orders" {
  expect run("--for 20m --lifts 5").stdout.contains(", orders 12, lifts 5, unanswered 0\n")
  expect run("--for 20m --orders 0 --lifts 5") == run("--for 20m --orders 0")

  expect run_script(torn, "--lifts 5") == run_script(torn)
}

test "--help describes lifts" {
  help = run("--help").stdout
  expect ["--lifts N", "divert 7 until-lifted", "lift 7"].all(words => help.contains(words))
}
