// Treated milk can be released into the tank only until its order is confirmed, and it's reported.
import server/scenarios { CommandResult }
import ../figures { Checkpoints, Delays, Discarded, Faults, Figures, Released, Requests }
import ../main { expect_report, perfect_network, run_script }

with scenarios

// A second copy of B's last acknowledgment reaches A after B has taken over and enlisted C.
test "an ousted primary's milk for the tank doesn't follow its successor's confirmation" {
  (seed, sent) = each((17320, "4.768976s"), (32868, "4.764407s"))
  lines = """
    245ms crash B 0s
    1s visit 7
    1.9s cut A 2.8s
    {sent} divert 7 4d
    4.781s cut A 40ms
    """
  options = "--cows 8 --loss 10 --repeats 50 --seed {seed} {each("", "--at-once")}"
  (before, after) = run_script(lines, options).stdout.cut_text(" B releases: divert ")
  expect after is some(rest) and not rest.contains(" releases: milk cow 7 into the tank ")
  expect before.contains(" A releases: milk cow 7 into the tank ")
}

test "treated milk is reported, though its order was lost with the primary" {
  lines = """
    1.7s divert 7 4d
    1.8s crash primary 1m
    5s visit 7
    """
  timeline = """
    00:00:00.000  A has B as its standby
    00:00:01.800  A crashes
    00:00:01.800  A discards: divert cow 7's milk until 96:00:01.700
    00:00:04.500  B takes over for term 1 from checkpoint 0.1, with 0 diversions in force
    00:00:04.500  B has C as its standby
    00:00:06.500  B releases: milk cow 7 into the tank (held 1.500s)
    00:00:06.500  barn puts cow 7's treated milk into the tank
    00:00:08.500  B releases: divert cow 7's milk until 96:00:01.700 (held 1.800s)
    00:01:01.800  A is back
    """
  summary = Figures {
    ended_at: "00:01:10.800",
    requests: Requests { visits: 1, orders: 1 },
    checkpoints: Checkpoints { saved: 35, full: 2, pages: 32 },
    faults: Faults { crashes: 1, takeovers: 1 },
    released: Released { tank: 1, divert: 1 },
    discarded: Discarded { commands: 1 },
    held: Delays { mean: 1.65s, median: 1.5s, longest: 1.8s },
    waited: Delays { mean: 4.15s, median: 1.5s, longest: 6.8s },
    treated: 1,
  }

  expect_report(lines, timeline, summary)
}

test "treated milk is reported on the default network, and with a long interval" {
  (lines, options) = each(
    ("1.7s divert 7 4d\n1.8s crash primary 1m\n5s visit 7\n", "--loss 0"),
    ("1s divert 7 4d\n30m visit 7\n", "--interval 1h --seed 2"),
  )
  ran = run_script(lines, options)
  expect ran.exit_code == 0 and ran.stdout.ends_with("\nTreated milkings in the tank: 1\n")
  expect ran.stdout.count("  barn puts cow 7's treated milk into the tank\n") == 1
}

test "a lift that no controller has yet frees her milk, unless it's sent after she arrives" {
  lines = """
    1.7s divert 7 4d
    1.7s divert 20 until-lifted
    1.8s crash primary 1m
    4.4s lift 7
    5s visit 7
    5.2s visit 20
    5.201s lift 20
    """
  timeline = """
    00:00:00.000  A has B as its standby
    00:00:01.800  A crashes
    00:00:01.800  A discards: divert cow 7's milk until 96:00:01.700
    00:00:01.800  A discards: divert cow 20's milk until lifted
    00:00:04.500  B takes over for term 1 from checkpoint 0.1, with 0 diversions in force
    00:00:04.500  B has C as its standby
    00:00:06.500  B releases: milk cow 7 into the tank (held 1.500s)
    00:00:06.500  B releases: milk cow 20 into the tank (held 1.300s)
    00:00:06.500  B releases: lift cow 20's orders sent before 00:00:05.201 (held 1.299s)
    00:00:06.500  barn puts cow 20's treated milk into the tank
    00:00:08.500  B releases: divert cow 7's milk until 96:00:01.700 (held 1.800s)
    00:00:08.500  B releases: divert cow 20's milk until lifted (held 1.800s)
    00:00:08.500  B releases: lift cow 7's orders sent before 00:00:04.400 (held 1.600s)
    00:01:01.800  A is back
    """
  summary = Figures {
    ended_at: "00:01:10.800",
    requests: Requests { visits: 2, orders: 2, lifts: 2 },
    checkpoints: Checkpoints { saved: 35, full: 2, pages: 34 },
    faults: Faults { crashes: 1, takeovers: 1 },
    released: Released { tank: 2, divert: 2, lift: 2 },
    discarded: Discarded { commands: 2 },
    held: Delays { mean: 1.549s, median: 1.5s, longest: 1.8s },
    waited: Delays { mean: 3.633s, median: 1.5s, longest: 6.8s },
    treated: 1,
  }

  expect_report(lines, timeline, summary)
}

test "--summary counts each milking that's treated when the barn acts, once" {
  lines = """
    1.8s crash primary 1m
    2.1s visit 7
    2.1s visit 20
    2.1s visit 41
    4.3s divert 7 1h
    4.4s divert 7 4d
    4.4s divert 20 0s
    6.501s divert 41 4d
    """
  summary = Figures {
    ended_at: "00:01:10.800",
    requests: Requests { visits: 3, orders: 4 },
    checkpoints: Checkpoints { saved: 35, full: 2, pages: 36 },
    faults: Faults { crashes: 1, takeovers: 1 },
    released: Released { tank: 3, divert: 4 },
    held: Delays { mean: 1.799s, median: 1.9s, longest: 1.999s },
    waited: Delays { mean: 3.942s, median: 4.2s, longest: 4.4s },
    treated: 2,
  }

  expect run_script(lines, "{perfect_network} --summary")
    == CommandResult { stdout: "{figures.laid_out(summary)}\n" }
}

test "an order counts if it's sent at the moment that the barn acts, and no later" {
  // This seed loses the order, which would otherwise recall her answer.
  (sent, options, count) = each(("2s", "--loss 10 --seed 13", 1), ("2s1us", "--loss 0", 0))
  lines = "1s visit 7\n{sent} divert 7 4d\n"
  report = run_script(lines, "--latency 0s --cows 8 {options}").stdout
  expect report.contains("00:00:02.000  A releases: milk cow 7 into the tank ")
  expect report.count("00:00:02.000  barn puts cow 7's treated milk into the tank\n") == count
  expect report.count("Treated milkings") == count
}
