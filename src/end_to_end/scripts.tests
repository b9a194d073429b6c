// How a script is read, and when it's refused.
import server/scenarios
import ../figures { Checkpoints, Delays, Figures, Released, Requests }
import ../main { expect_report, refusal, run, run_script }

with scenarios

test "a script that's missing or wrong is refused before anything runs" {
  expect run("x") == refusal("\"x\": no such file or folder")

  expect run_script("1s visit 1\n2s visit 121\n")
    == refusal("line 2: expected the number of a cow in the herd (see --cows)")
}

test "a lone CR ends a line and a comment" {
  lines = "# a day\r1s divert 7 4d # treated\r\r5s visit 7\r\n5.5s visit 20\n"
  timeline = """
    00:00:00.000  A has B as its standby
    00:00:02.000  A releases: divert cow 7's milk until 96:00:01.000 (held 1.000s)
    00:00:06.000  A releases: milk cow 7 into the drain (held 1.000s)
    00:00:06.000  A releases: milk cow 20 into the tank (held 0.500s)
    """
  summary = Figures {
    ended_at: "00:00:14.500",
    requests: Requests { visits: 2, orders: 1 },
    checkpoints: Checkpoints { saved: 8, full: 1, pages: 18 },
    released: Released { tank: 1, drain: 1, divert: 1 },
    held: Delays { mean: 0.833s, median: 1s, longest: 1s },
    waited: Delays { mean: 0.833s, median: 1s, longest: 1s },
  }

  expect_report(lines, timeline, summary)
}

test "an error's line number counts each CR, LF and CRLF once" {
  lines = "# a day\r1s visit 7\r\n\r2s visit 0\n"
  expect run_script(lines)
    == refusal("line 4: expected the number of a cow in the herd (see --cows)")
}

test "a lift with a length is refused" {
  lines = "1s divert 7 until-lifted\n2s lift 7\n3s lift 7 4d\n"
  ran = run_script(lines)
  expect ran.exit_code == 2 and ran.stdout == ""
  expect ran.stderr.starts_with("barn: line 3: ") and ran.stderr.contains(" lift COW,")
}

test "a huge time is called too long" {
  line =
    each("300000y visit 7", "99999999999999999999d visit 7", "1s divert 7 99999999999999999999d")
  expect run_script("{line}\n") == refusal("line 1: expected a time of at most 100y")
}

test "mid-copy is only for a crash, so a cut with it is refused" {
  expect run_script("1s visit 7\n2s cut mid-copy 5s\n")
    == refusal("line 2: expected primary, standby, A, B, C or arbiter, or for a crash, mid-copy")
}
