// Runs at the limits of their times, and at the end of the clock.
import server/scenarios { CommandResult }
import ../main { refusal, run, run_script }

with scenarios

test "the longest times are played, and come out exactly" {
  lines = "100y divert 1 100y\n100y visit 1\n100y crash C 100y\n"
  ran = run_script(lines, "--interval 1y --latency {each("0s", "1y")} --loss 0")
  expect ran.exit_code == 0 and ran.stdout.contains("visits 1, orders 1, unanswered 0\n")
  expect ran.stdout.contains("\n1752000:00:00.000  C is back\n")
  expect ran.stdout.contains(" releases: divert cow 1's milk until 1752000:00:00.000 ")

  // This visit used to be left out of the run without a word.
  expect run_script("13000000d visit 1\n", "--interval 1y")
    == refusal("line 1: expected a time of at most 100y")
}

test "a made-up run answers everything at the limits of its times" {
  times = "--for {each("0s", "100y")} --interval 1y --latency {each("0s", "1y")}"
  ran = run("{times} --cows 1 --summary")
  expect ran.exit_code == 0 and ran.stdout.contains(", unanswered 0\n")
}

const out_of_time = CommandResult {
  exit_code: 1,
  stderr: "barn: the run isn't over when the clock stops, at 18,000 years\n",
}

test "a run that outlasts the clock says so, and gives no summary" {
  lines = "1s visit 1\n" + "0s crash mid-copy 100y\n".repeat(200)
  expect run_script(lines, "--interval 1y --loss 0 --summary") == out_of_time
}

test "a run that nears the clock's end is either played in full or reported as cut short" {
  set_time_limit(120s)

  // With --interval 1y, a takeover waits a year and 50 times the latency.
  (lasting, latency, years_each) = each(("100y", "0s", 101), ("100y", "1y", 153), ("0s", "1y", 53))
  years = each(17_500, 18_500, 40_000)
  count = years / years_each
  lines = "1s visit 1\n" + "0s crash mid-copy {lasting}\n".repeat(count)
  ran = run_script(lines, "--cows 1 --interval 1y --latency {latency} --loss 0 --summary")
  if years < 18_000 {
    expect ran.exit_code == 0 and ran.stdout.contains(", unanswered 0\n")
    expect ran.stdout.contains("crashes {count}, cuts 0, takeovers {count}\n")
  } else {
    expect ran == out_of_time
  }
}
