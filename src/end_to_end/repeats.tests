// The barn repeats a request only until it's answered, even if the same order is then sent anew.
import server/scenarios
import ../figures { Checkpoints, Delays, Faults, Figures, Released, Requests }
import ../main { expect_report, perfect_network, run_script }

with scenarios

test "an order that's sent three times is confirmed three times" {
  lines = """
    1s divert 7 until-lifted
    5s divert 7 until-lifted
    7.5s divert 7 until-lifted
    """
  timeline = """
    00:00:00.000  A has B as its standby
    00:00:02.000  A releases: divert cow 7's milk until lifted (held 1.000s)
    00:00:05.000  A releases: divert cow 7's milk until lifted (held 0.000s)
    00:00:07.500  A releases: divert cow 7's milk until lifted (held 0.000s)
    """
  summary = Figures {
    ended_at: "00:00:16.500",
    requests: Requests { orders: 3 },
    checkpoints: Checkpoints { saved: 9, full: 1, pages: 16 },
    released: Released { divert: 3 },
    held: Delays { mean: 0.333s, median: 0s, longest: 1s },
    waited: Delays { mean: 0.333s, median: 0s, longest: 1s },
  }

  expect_report(lines, timeline, summary, "--at-once")
}

test "an order isn't repeated early because the same one was sent before" {
  lines = """
    1.9s divert 7 until-lifted
    2.5s crash primary 1m
    3s divert 7 until-lifted
    """
  timeline = """
    00:00:00.000  A has B as its standby
    00:00:02.000  A releases: divert cow 7's milk until lifted (held 0.100s)
    00:00:02.500  A crashes
    00:00:06.500  B takes over for term 1 from checkpoint 0.2, with 1 diversion in force
    00:00:06.500  B has C as its standby
    00:00:08.500  B releases: divert cow 7's milk until lifted (held 0.500s)
    00:01:02.500  A is back
    """
  summary = Figures {
    ended_at: "00:01:11.500",
    requests: Requests { orders: 2 },
    checkpoints: Checkpoints { saved: 35, full: 2, pages: 32 },
    faults: Faults { crashes: 1, takeovers: 1 },
    released: Released { divert: 2 },
    held: Delays { mean: 0.3s, median: 0.1s, longest: 0.5s },
    waited: Delays { mean: 2.8s, median: 0.1s, longest: 5.5s },
  }

  expect_report(lines, timeline, summary)
}

test "sixty of the same order release sixty commands" {
  lines = List.filled_by(60, index => "{index + 1}s divert 7 until-lifted\n").join("")
  ran = run_script(lines, "--interval 500ms --at-once {perfect_network}")
  expect ran.stdout.contains("\nReleased commands: 60\n")
}
