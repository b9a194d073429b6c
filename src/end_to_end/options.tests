// The command line's options, and the made-up day.
import server/scenarios
import ../figures { Checkpoints, Figures }
import ../main { report, run }

with scenarios

test "a seed repeats its run, and another seed doesn't" {
  first = run("--for 20m --seed 7")
  expect first.exit_code == 0 and first.stdout.contains(" takes over for term 1 ")
  expect run("--for 20m --seed 7") == first
  expect run("--for 20m --seed 8") != first
}

test "--summary prints just the end of the report" {
  short = run("--for 20m --summary").stdout
  expect short.starts_with("Summary at ")
  expect run("--for 20m").stdout.ends_with("\n\n{short}")
}

test "an idle barn only copies checkpoints" {
  timeline = """
    00:00:00.000  A has B as its standby
    """
  summary = Figures {
    ended_at: "00:00:09.000",
    checkpoints: Checkpoints { saved: 5, full: 1, pages: 15 },
  }

  expect run("--for 0s --orders 0 --crashes 0 --cuts 0 --latency 0s --loss 0")
    == report(timeline, summary)
}

test "an option that's out of range is refused" {
  for option in [
    "--cows 0",
    "--interval 0s",
    "--loss 101",
    "--for=-1s",
    "--latency=-1s",
    "--cuts=-1",
    "--cows 1000001",
    "--cows 9223372036854775807",
    "--orders 1000001",
    "--lifts 1000001",
    "--lifts=-1",
    "--crashes 1000001",
    "--cuts 1000001",
    "--for 100y1us --cows 1",
    "--interval 1y1us",
    "--latency 1y1us",
    "--cows 1000 --for 2000d1us",
    "--cows 1000000 --for 100y",
  ] {
    ran = run(option)
    expect ran.exit_code == 2 and ran.stdout == "" and ran.stderr.starts_with("barn: --")
  }
}

test "a refusal of too many days for the herd names the limit" {
  ran = run("--cows 1000 --for 2001d")
  expect ran.exit_code == 2 and ran.stdout == "" and ran.stderr.contains("2,000,000")
}
