// These tests run the real main on a simulated machine.
import server/scenarios { CommandResult, run_command, write_file }
import ./figures { Checkpoints, Delays, Discarded, Faults, Figures, Released, Requests }

pub const torn: [u8] = embed "../examples/torn.barn"

// With no latency, each time in a report can be worked out by hand.
pub const perfect_network = "--latency 0s --loss 0 --repeats 0"

pub fn run(options: Str) -> CommandResult { on_new_machine(() => run_command(options)) }

pub fn run_script(lines: [u8], options: Str = "") -> CommandResult {
  on_new_machine(() => {
    write_file("day.barn", lines)
    run_command("day.barn {options}")
  })
}

fn on_new_machine(command: fn() -> CommandResult) -> CommandResult {
  var ran: CommandResult? = none
  scenarios.run(main, autostart: false, () => { ran = command() })
  ran else panic("the scene runs to its end")
}

// Plays the script on a perfect network, and compares all that it prints.
pub fn expect_report(lines: Str, timeline_lines: Str, totals: Figures, options: Str = "") {
  expect run_script(lines, "{perfect_network} {options}") == report(timeline_lines, totals)
}

pub fn report(timeline_lines: Str, totals: Figures) -> CommandResult {
  CommandResult { stdout: "{timeline_lines}\n\n{figures.laid_out(totals)}\n" }
}

pub fn refusal(message: Str) -> CommandResult {
  CommandResult { exit_code: 2, stderr: "barn: {message}\n" }
}

test "a seed repeats its run, and another seed doesn't" with scenarios {
  first = run("--for 20m --seed 7")
  expect first.exit_code == 0 and first.stdout.contains(" takes over for term 1 ")
  expect run("--for 20m --seed 7") == first
  expect run("--for 20m --seed 8") != first
}

test "--summary prints just the end of the report" with scenarios {
  short = run("--for 20m --summary").stdout
  expect short.starts_with("Summary at ")
  expect run("--for 20m").stdout.ends_with("\n\n{short}")
}

test "an idle barn only copies checkpoints" with scenarios {
  timeline = """
    00:00:00.000  A has B as its standby
    """
  summary = Figures {
    ended_at: "00:00:09.000",
    checkpoints: Checkpoints { saved: 5, full: 1, pages: 15 },
  }

  expect run("--for 0s --orders 0 --crashes 0 --cuts 0 --latency 0s --loss 0")
    == report(timeline, summary)
}

test "an option that's out of range is refused" with scenarios {
  for option in [
    "--cows 0",
    "--interval 0s",
    "--loss 101",
    "--for=-1s",
    "--latency=-1s",
    "--cuts=-1",
    "--cows 1000001",
    "--cows 9223372036854775807",
    "--orders 1000001",
    "--lifts 1000001",
    "--lifts=-1",
    "--crashes 1000001",
    "--cuts 1000001",
    "--for 100y1us --cows 1",
    "--interval 1y1us",
    "--latency 1y1us",
    "--cows 1000 --for 2000d1us",
    "--cows 1000000 --for 100y",
  ] {
    ran = run(option)
    expect ran.exit_code == 2 and ran.stdout == "" and ran.stderr.starts_with("barn: --")
  }
}

// With no latency, each of these times can be worked out by hand.
test "the example's whole report" with scenarios {
  timeline = """
    00:00:00.000  A has B as its standby
    00:00:02.000  A releases: divert cow 7's milk until 96:00:01.000 (held 1.000s)
    00:00:04.000  A crashes
    00:00:04.000  A discards: divert cow 20's milk until 48:00:02.500
    00:00:04.000  A discards: milk cow 41 into the tank
    00:00:08.500  B discards partial checkpoint 0.3 (0 pages had arrived)
    00:00:08.500  B takes over for term 1 from checkpoint 0.2, with 1 diversion in force
    00:00:08.500  B has C as its standby
    00:00:10.500  B releases: divert cow 20's milk until 48:00:02.500 (held 0.500s)
    00:00:10.500  B releases: milk cow 41 into the tank (held 0.000s)
    00:00:16.500  B releases: milk cow 7 into the drain (held 1.500s)
    00:00:24.000  A is back
    00:00:30.000  B is cut off for 10s
    00:00:33.000  C takes over for term 2 from checkpoint 1.11, with 2 diversions in force
    00:00:33.000  C has A as its standby
    00:00:35.000  C releases: milk cow 20 into the drain (held 1.500s)
    00:00:44.000  B finds that it was replaced, and steps down
    00:00:44.000  B discards: milk cow 20 into the drain
    """
  summary = Figures {
    ended_at: "00:00:49.000",
    requests: Requests { visits: 3, orders: 2 },
    checkpoints: Checkpoints { saved: 21, full: 3, pages: 50 },
    faults: Faults { crashes: 1, cuts: 1, takeovers: 2 },
    released: Released { tank: 1, drain: 2, divert: 2 },
    discarded: Discarded { commands: 3, partials: 1 },
    held: Delays { mean: 0.9s, median: 1s, longest: 1.5s },
    waited: Delays { mean: 4.4s, median: 4s, longest: 8s },
  }

  expect run_script(torn, "--latency 0s --loss 0") == report(timeline, summary)
}

test "a script that's missing or wrong is refused before anything runs" with scenarios {
  expect run("x") == refusal("\"x\": no such file or folder")

  expect run_script("1s visit 1\n2s visit 121\n")
    == refusal("line 2: expected the number of a cow in the herd (see --cows)")
}

test "the longest times are played, and come out exactly" with scenarios {
  lines = "100y divert 1 100y\n100y visit 1\n100y crash C 100y\n"
  ran = run_script(lines, "--interval 1y --latency {each("0s", "1y")} --loss 0")
  expect ran.exit_code == 0 and ran.stdout.contains("visits 1, orders 1, unanswered 0\n")
  expect ran.stdout.contains("\n1752000:00:00.000  C is back\n")
  expect ran.stdout.contains(" releases: divert cow 1's milk until 1752000:00:00.000 ")

  // This visit used to be left out of the run without a word.
  expect run_script("13000000d visit 1\n", "--interval 1y")
    == refusal("line 1: expected a time of at most 100y")
}

test "a made-up run answers everything at the limits of its times" with scenarios {
  times = "--for {each("0s", "100y")} --interval 1y --latency {each("0s", "1y")}"
  ran = run("{times} --cows 1 --summary")
  expect ran.exit_code == 0 and ran.stdout.contains(", unanswered 0\n")
}

const out_of_time = CommandResult {
  exit_code: 1,
  stderr: "barn: the run isn't over when the clock stops, at 18,000 years\n",
}

test "a run that outlasts the clock says so, and gives no summary" with scenarios {
  lines = "1s visit 1\n" + "0s crash mid-copy 100y\n".repeat(200)
  expect run_script(lines, "--interval 1y --loss 0 --summary") == out_of_time
}

test "a run that nears the clock's end is either played in full or reported as cut short"
    with scenarios {
  set_time_limit(120s)

  // With --interval 1y, a takeover waits a year and 50 times the latency.
  (lasting, latency, years_each) = each(("100y", "0s", 101), ("100y", "1y", 153), ("0s", "1y", 53))
  years = each(17_500, 18_500, 40_000)
  count = years / years_each
  lines = "1s visit 1\n" + "0s crash mid-copy {lasting}\n".repeat(count)
  ran = run_script(lines, "--cows 1 --interval 1y --latency {latency} --loss 0 --summary")
  if years < 18_000 {
    expect ran.exit_code == 0 and ran.stdout.contains(", unanswered 0\n")
    expect ran.stdout.contains("crashes {count}, cuts 0, takeovers {count}\n")
  } else {
    expect ran == out_of_time
  }
}

test "an order recalls an answer that's held through an outage" with scenarios {
  lines = """
    1s crash B 10m
    1s crash C 10m
    1m visit 7
    2m divert 7 4d
    """
  timeline = """
    00:00:00.000  A has B as its standby
    00:00:01.000  B crashes
    00:00:01.000  C crashes
    00:02:00.000  A discards: milk cow 7 into the tank
    00:10:01.000  B is back
    00:10:01.000  C is back
    00:10:01.000  A has C as its standby
    00:10:01.000  A releases: divert cow 7's milk until 96:02:00.000 (held 481.000s)
    00:10:01.000  A releases: milk cow 7 into the drain (held 481.000s)
    """
  summary = Figures {
    ended_at: "00:10:10.000",
    requests: Requests { visits: 1, orders: 1 },
    checkpoints: Checkpoints { saved: 6, full: 2, pages: 30 },
    faults: Faults { crashes: 2 },
    released: Released { drain: 1, divert: 1 },
    discarded: Discarded { commands: 1 },
    held: Delays { mean: 481s, median: 481s, longest: 481s },
    waited: Delays { mean: 511s, median: 481s, longest: 541s },
  }

  expect_report(lines, timeline, summary)
}

test "a recall leaves the other cows' answers in their order" with scenarios {
  lines = """
    2500ms visit 7
    2700ms visit 8
    2800ms visit 9
    3s divert 7 4d
    3500ms visit 10
    """
  timeline = """
    00:00:00.000  A has B as its standby
    00:00:03.000  A discards: milk cow 7 into the tank
    00:00:04.000  A releases: milk cow 8 into the tank (held 1.300s)
    00:00:04.000  A releases: milk cow 9 into the tank (held 1.200s)
    00:00:04.000  A releases: divert cow 7's milk until 96:00:03.000 (held 1.000s)
    00:00:04.000  A releases: milk cow 7 into the drain (held 1.000s)
    00:00:04.000  A releases: milk cow 10 into the tank (held 0.500s)
    """
  summary = Figures {
    ended_at: "00:00:12.500",
    requests: Requests { visits: 4, orders: 1 },
    checkpoints: Checkpoints { saved: 7, full: 1, pages: 17 },
    released: Released { tank: 3, drain: 1, divert: 1 },
    discarded: Discarded { commands: 1 },
    held: Delays { mean: 1s, median: 1s, longest: 1.3s },
    waited: Delays { mean: 1.1s, median: 1.2s, longest: 1.5s },
  }

  expect_report(lines, timeline, summary)
}

test "an answer is recalled though its checkpoint is on its way" with scenarios {
  lines = """
    1s visit 7
    1200ms visit 20
    1900ms cut B 1s
    2100ms divert 7 4d
    """
  timeline = """
    00:00:00.000  A has B as its standby
    00:00:01.900  B is cut off for 1s
    00:00:02.100  A discards: milk cow 7 into the tank
    00:00:03.000  A releases: milk cow 20 into the tank (held 1.800s)
    00:00:04.000  A releases: divert cow 7's milk until 96:00:02.100 (held 1.900s)
    00:00:04.000  A releases: milk cow 7 into the drain (held 1.900s)
    """
  summary = Figures {
    ended_at: "00:00:11.900",
    requests: Requests { visits: 2, orders: 1 },
    checkpoints: Checkpoints { saved: 6, full: 1, pages: 18 },
    faults: Faults { cuts: 1 },
    released: Released { tank: 1, drain: 1, divert: 1 },
    discarded: Discarded { commands: 1 },
    held: Delays { mean: 1.866s, median: 1.9s, longest: 1.9s },
    waited: Delays { mean: 2.233s, median: 1.9s, longest: 3s },
  }

  expect_report(lines, timeline, summary)
}

test "an order recalls no turning away, nothing that left and no visit at its end" with scenarios {
  lines = """
    1s visit 7
    1s divert 7 0s
    1500ms visit 8
    2500ms visit 8
    3s divert 8 4d
    """
  timeline = """
    00:00:00.000  A has B as its standby
    00:00:02.000  A releases: milk cow 7 into the tank (held 1.000s)
    00:00:02.000  A releases: divert cow 7's milk until 00:00:01.000 (held 1.000s)
    00:00:02.000  A releases: milk cow 8 into the tank (held 0.500s)
    00:00:04.000  A releases: turn cow 8 away (held 1.500s)
    00:00:04.000  A releases: divert cow 8's milk until 96:00:03.000 (held 1.000s)
    """
  summary = Figures {
    ended_at: "00:00:12.000",
    requests: Requests { visits: 3, orders: 2 },
    checkpoints: Checkpoints { saved: 6, full: 1, pages: 17 },
    released: Released { tank: 2, away: 1, divert: 2 },
    held: Delays { mean: 1s, median: 1s, longest: 1.5s },
    waited: Delays { mean: 1s, median: 1s, longest: 1.5s },
  }

  expect_report(lines, timeline, summary)
}

test "a crash discards the drain, and the next primary has its own answer to recall"
    with scenarios {
  lines = """
    2500ms visit 7
    3s divert 7 4d
    3500ms crash primary 1m
    """
  timeline = """
    00:00:00.000  A has B as its standby
    00:00:03.000  A discards: milk cow 7 into the tank
    00:00:03.500  A crashes
    00:00:03.500  A discards: divert cow 7's milk until 96:00:03.000
    00:00:03.500  A discards: milk cow 7 into the drain
    00:00:06.500  B takes over for term 1 from checkpoint 0.2, with 0 diversions in force
    00:00:06.500  B has C as its standby
    00:00:08.000  B discards: milk cow 7 into the tank
    00:00:08.500  B releases: divert cow 7's milk until 96:00:03.000 (held 0.500s)
    00:00:08.500  B releases: milk cow 7 into the drain (held 0.500s)
    00:01:03.500  A is back
    """
  summary = Figures {
    ended_at: "00:01:12.500",
    requests: Requests { visits: 1, orders: 1 },
    checkpoints: Checkpoints { saved: 35, full: 2, pages: 31 },
    faults: Faults { crashes: 1, takeovers: 1 },
    released: Released { drain: 1, divert: 1 },
    discarded: Discarded { commands: 4 },
    held: Delays { mean: 0.5s, median: 0.5s, longest: 0.5s },
    waited: Delays { mean: 5.75s, median: 5.5s, longest: 6s },
  }

  expect_report(lines, timeline, summary)
}

test "an answer is recalled once, by the first order that covers it" with scenarios {
  lines = """
    2500ms visit 7
    3s divert 7 0s
    3200ms divert 7 4d
    """
  timeline = """
    00:00:00.000  A has B as its standby
    00:00:03.000  A discards: milk cow 7 into the tank
    00:00:04.000  A releases: divert cow 7's milk until 00:00:03.000 (held 1.000s)
    00:00:04.000  A releases: milk cow 7 into the drain (held 1.000s)
    00:00:04.000  A releases: divert cow 7's milk until 96:00:03.200 (held 0.800s)
    """
  summary = Figures {
    ended_at: "00:00:12.200",
    requests: Requests { visits: 1, orders: 2 },
    checkpoints: Checkpoints { saved: 7, full: 1, pages: 16 },
    released: Released { drain: 1, divert: 2 },
    discarded: Discarded { commands: 1 },
    held: Delays { mean: 0.933s, median: 1s, longest: 1s },
    waited: Delays { mean: 1.1s, median: 1s, longest: 1.5s },
  }

  expect_report(lines, timeline, summary)
}

test "an order until lifted holds until its lift, which frees no other cow" with scenarios {
  lines = """
    1s divert 7 until-lifted
    1s divert 8 4d
    5s visit 7
    3601s lift 7
    3605s visit 7
    21605s visit 7
    21605s visit 8
    """
  timeline = """
    00:00:00.000  A has B as its standby
    00:00:02.000  A releases: divert cow 7's milk until lifted (held 1.000s)
    00:00:02.000  A releases: divert cow 8's milk until 96:00:01.000 (held 1.000s)
    00:00:06.000  A releases: milk cow 7 into the drain (held 1.000s)
    01:00:02.000  A releases: lift cow 7's orders sent before 01:00:01.000 (held 1.000s)
    01:00:06.000  A releases: turn cow 7 away (held 1.000s)
    06:00:06.000  A releases: milk cow 7 into the tank (held 1.000s)
    06:00:06.000  A releases: milk cow 8 into the drain (held 1.000s)
    """
  summary = Figures {
    ended_at: "06:00:14.000",
    requests: Requests { visits: 4, orders: 2, lifts: 1 },
    checkpoints: Checkpoints { saved: 10807, full: 1, pages: 19 },
    released: Released { tank: 1, drain: 2, away: 1, divert: 2, lift: 1 },
    held: Delays { mean: 1s, median: 1s, longest: 1s },
    waited: Delays { mean: 1s, median: 1s, longest: 1s },
  }

  expect_report(lines, timeline, summary)
}

test "a lift frees a visit that begins with it, and not one just before" with scenarios {
  lines = """
    1s divert 7 4d
    1s divert 8 4d
    2999ms visit 7
    3s lift 7
    3s lift 8
    3s visit 8
    3500ms lift 9
    """
  timeline = """
    00:00:00.000  A has B as its standby
    00:00:02.000  A releases: divert cow 7's milk until 96:00:01.000 (held 1.000s)
    00:00:02.000  A releases: divert cow 8's milk until 96:00:01.000 (held 1.000s)
    00:00:04.000  A releases: milk cow 7 into the drain (held 1.001s)
    00:00:04.000  A releases: lift cow 7's orders sent before 00:00:03.000 (held 1.000s)
    00:00:04.000  A releases: lift cow 8's orders sent before 00:00:03.000 (held 1.000s)
    00:00:04.000  A releases: milk cow 8 into the tank (held 1.000s)
    00:00:04.000  A releases: lift cow 9's orders sent before 00:00:03.500 (held 0.500s)
    """
  summary = Figures {
    ended_at: "00:00:12.500",
    requests: Requests { visits: 2, orders: 2, lifts: 3 },
    checkpoints: Checkpoints { saved: 7, full: 1, pages: 18 },
    released: Released { tank: 1, drain: 1, divert: 2, lift: 3 },
    held: Delays { mean: 0.928s, median: 1s, longest: 1.001s },
    waited: Delays { mean: 0.928s, median: 1s, longest: 1.001s },
  }

  expect_report(lines, timeline, summary)
}

test "an order that's sent with a lift or after it is untouched, and recalls" with scenarios {
  lines = """
    500ms divert 7 until-lifted
    1s lift 7
    1200ms visit 7
    1500ms divert 7 until-lifted
    3s divert 8 1h
    3s lift 8
    5s visit 8
    """
  timeline = """
    00:00:00.000  A has B as its standby
    00:00:01.500  A discards: milk cow 7 into the tank
    00:00:02.000  A releases: divert cow 7's milk until lifted (held 1.500s)
    00:00:02.000  A releases: lift cow 7's orders sent before 00:00:01.000 (held 1.000s)
    00:00:02.000  A releases: divert cow 7's milk until lifted (held 0.500s)
    00:00:02.000  A releases: milk cow 7 into the drain (held 0.500s)
    00:00:04.000  A releases: divert cow 8's milk until 01:00:03.000 (held 1.000s)
    00:00:04.000  A releases: lift cow 8's orders sent before 00:00:03.000 (held 1.000s)
    00:00:06.000  A releases: milk cow 8 into the drain (held 1.000s)
    """
  summary = Figures {
    ended_at: "00:00:14.000",
    requests: Requests { visits: 2, orders: 3, lifts: 2 },
    checkpoints: Checkpoints { saved: 7, full: 1, pages: 18 },
    released: Released { drain: 2, divert: 3, lift: 2 },
    discarded: Discarded { commands: 1 },
    held: Delays { mean: 0.928s, median: 1s, longest: 1.5s },
    waited: Delays { mean: 0.971s, median: 1s, longest: 1.5s },
  }

  expect_report(lines, timeline, summary)
}

test "an acknowledged lift survives a takeover, and a held one is sent again" with scenarios {
  lines = """
    1s divert 7 4d
    1s divert 20 until-lifted
    3s lift 7
    4500ms lift 20
    5s crash A 1m
    15s visit 7
    15s visit 20
    """
  timeline = """
    00:00:00.000  A has B as its standby
    00:00:02.000  A releases: divert cow 7's milk until 96:00:01.000 (held 1.000s)
    00:00:02.000  A releases: divert cow 20's milk until lifted (held 1.000s)
    00:00:04.000  A releases: lift cow 7's orders sent before 00:00:03.000 (held 1.000s)
    00:00:05.000  A crashes
    00:00:05.000  A discards: lift cow 20's orders sent before 00:00:04.500
    00:00:08.500  B takes over for term 1 from checkpoint 0.3, with 1 diversion in force
    00:00:08.500  B has C as its standby
    00:00:10.500  B releases: lift cow 20's orders sent before 00:00:04.500 (held 1.000s)
    00:00:16.500  B releases: milk cow 7 into the tank (held 1.500s)
    00:00:16.500  B releases: milk cow 20 into the tank (held 1.500s)
    00:01:05.000  A is back
    """
  summary = Figures {
    ended_at: "00:01:14.000",
    requests: Requests { visits: 2, orders: 2, lifts: 2 },
    checkpoints: Checkpoints { saved: 36, full: 2, pages: 36 },
    faults: Faults { crashes: 1, takeovers: 1 },
    released: Released { tank: 2, divert: 2, lift: 2 },
    discarded: Discarded { commands: 1 },
    held: Delays { mean: 1.166s, median: 1s, longest: 1.5s },
    waited: Delays { mean: 2s, median: 1s, longest: 6s },
  }

  expect_report(lines, timeline, summary)
}

test "orders and lifts that overtake each other end as they were sent" with scenarios {
  lines = """
    1s divert 7 4d
    3s crash A 1m
    3700ms divert 20 4d
    3900ms lift 7
    4500ms divert 7 1h
    5s lift 20
    15s visit 7
    15s visit 20
    21615s visit 7
    """
  timeline = """
    00:00:00.000  A has B as its standby
    00:00:02.000  A releases: divert cow 7's milk until 96:00:01.000 (held 1.000s)
    00:00:03.000  A crashes
    00:00:06.500  B takes over for term 1 from checkpoint 0.2, with 1 diversion in force
    00:00:06.500  B has C as its standby
    00:00:08.500  B releases: divert cow 7's milk until 01:00:04.500 (held 1.500s)
    00:00:08.500  B releases: lift cow 20's orders sent before 00:00:05.000 (held 1.000s)
    00:00:10.500  B releases: divert cow 20's milk until 96:00:03.700 (held 1.800s)
    00:00:10.500  B releases: lift cow 7's orders sent before 00:00:03.900 (held 1.600s)
    00:00:16.500  B releases: milk cow 7 into the drain (held 1.500s)
    00:00:16.500  B releases: milk cow 20 into the tank (held 1.500s)
    00:01:03.000  A is back
    06:00:16.500  B releases: milk cow 7 into the tank (held 1.500s)
    """
  summary = Figures {
    ended_at: "06:00:24.000",
    requests: Requests { visits: 3, orders: 3, lifts: 2 },
    checkpoints: Checkpoints { saved: 10811, full: 2, pages: 38 },
    faults: Faults { crashes: 1, takeovers: 1 },
    released: Released { tank: 2, drain: 1, divert: 3, lift: 2 },
    held: Delays { mean: 1.425s, median: 1.5s, longest: 1.8s },
    waited: Delays { mean: 3.3s, median: 1.5s, longest: 6.8s },
  }

  expect_report(lines, timeline, summary)
}

test "a visit that began before a lift is drained, though it's answered after" with scenarios {
  lines = """
    1s divert 7 4d
    3s crash A 1m
    3700ms visit 7
    4500ms lift 7
    """
  timeline = """
    00:00:00.000  A has B as its standby
    00:00:02.000  A releases: divert cow 7's milk until 96:00:01.000 (held 1.000s)
    00:00:03.000  A crashes
    00:00:06.500  B takes over for term 1 from checkpoint 0.2, with 1 diversion in force
    00:00:06.500  B has C as its standby
    00:00:08.500  B releases: lift cow 7's orders sent before 00:00:04.500 (held 1.500s)
    00:00:10.500  B releases: milk cow 7 into the drain (held 1.800s)
    00:01:03.000  A is back
    """
  summary = Figures {
    ended_at: "00:01:12.000",
    requests: Requests { visits: 1, orders: 1, lifts: 1 },
    checkpoints: Checkpoints { saved: 35, full: 2, pages: 33 },
    faults: Faults { crashes: 1, takeovers: 1 },
    released: Released { drain: 1, divert: 1, lift: 1 },
    held: Delays { mean: 1.433s, median: 1.5s, longest: 1.8s },
    waited: Delays { mean: 3.933s, median: 4s, longest: 6.8s },
  }

  expect_report(lines, timeline, summary)
}

test "a repeat after a lift adds nothing to a drain that's still held" with scenarios {
  lines = """
    1s divert 7 4d
    3s crash A 1m
    3700ms lift 7
    4500ms visit 7
    8s cut C 2s
    """
  timeline = """
    00:00:00.000  A has B as its standby
    00:00:02.000  A releases: divert cow 7's milk until 96:00:01.000 (held 1.000s)
    00:00:03.000  A crashes
    00:00:06.500  B takes over for term 1 from checkpoint 0.2, with 1 diversion in force
    00:00:06.500  B has C as its standby
    00:00:08.000  C is cut off for 2s
    00:00:10.000  B releases: milk cow 7 into the drain (held 3.000s)
    00:00:10.500  B releases: lift cow 7's orders sent before 00:00:03.700 (held 1.800s)
    00:01:03.000  A is back
    """
  summary = Figures {
    ended_at: "00:01:12.000",
    requests: Requests { visits: 1, orders: 1, lifts: 1 },
    checkpoints: Checkpoints { saved: 35, full: 2, pages: 33 },
    faults: Faults { crashes: 1, cuts: 1, takeovers: 1 },
    released: Released { drain: 1, divert: 1, lift: 1 },
    held: Delays { mean: 1.933s, median: 1.8s, longest: 3s },
    waited: Delays { mean: 4.433s, median: 5.5s, longest: 6.8s },
  }

  expect_report(lines, timeline, summary)
}

test "a lift with a length is refused" with scenarios {
  lines = "1s divert 7 until-lifted\n2s lift 7\n3s lift 7 4d\n"
  ran = run_script(lines)
  expect ran.exit_code == 2 and ran.stdout == ""
  expect ran.stderr.starts_with("barn: line 3: ") and ran.stderr.contains(" lift COW,")
}

test "--lifts adds lifts only to a made-up day that has orders" with scenarios {
  expect run("--for 20m --lifts 5").stdout.contains(", orders 12, lifts 5, unanswered 0\n")
  expect run("--for 20m --orders 0 --lifts 5") == run("--for 20m --orders 0")

  expect run_script(torn, "--lifts 5") == run_script(torn)
}

test "--help describes lifts" with scenarios {
  help = run("--help").stdout
  expect ["--lifts N", "divert 7 until-lifted", "lift 7"].all(words => help.contains(words))
}

test "--at-once turns a cow away ahead of a held command" with scenarios {
  lines = """
    1s visit 7
    4500ms visit 8
    5s visit 7
    """
  timeline = """
    00:00:00.000  A has B as its standby
    00:00:02.000  A releases: milk cow 7 into the tank (held 1.000s)
    00:00:05.000  A releases: turn cow 7 away (held 0.000s)
    00:00:06.000  A releases: milk cow 8 into the tank (held 1.500s)
    """
  summary = Figures {
    ended_at: "00:00:14.000",
    requests: Requests { visits: 3 },
    checkpoints: Checkpoints { saved: 7, full: 1, pages: 17 },
    released: Released { tank: 2, away: 1 },
    held: Delays { mean: 0.833s, median: 1s, longest: 1.5s },
    waited: Delays { mean: 0.833s, median: 1s, longest: 1.5s },
  }

  expect_report(lines, timeline, summary, "--at-once")
}

test "without --at-once, turning a cow away is held" with scenarios {
  lines = """
    1s visit 7
    4500ms visit 8
    5s visit 7
    """
  timeline = """
    00:00:00.000  A has B as its standby
    00:00:02.000  A releases: milk cow 7 into the tank (held 1.000s)
    00:00:06.000  A releases: milk cow 8 into the tank (held 1.500s)
    00:00:06.000  A releases: turn cow 7 away (held 1.000s)
    """
  summary = Figures {
    ended_at: "00:00:14.000",
    requests: Requests { visits: 3 },
    checkpoints: Checkpoints { saved: 7, full: 1, pages: 17 },
    released: Released { tank: 2, away: 1 },
    held: Delays { mean: 1.166s, median: 1s, longest: 1.5s },
    waited: Delays { mean: 1.166s, median: 1s, longest: 1.5s },
  }

  expect_report(lines, timeline, summary)
}

test "--at-once turns her away only until her six hours are up" with scenarios {
  lines = """
    1s visit 7
    21600999ms visit 7
    21601s visit 7
    """
  timeline = """
    00:00:00.000  A has B as its standby
    00:00:02.000  A releases: milk cow 7 into the tank (held 1.000s)
    06:00:00.999  A releases: turn cow 7 away (held 0.000s)
    06:00:02.000  A releases: milk cow 7 into the tank (held 1.000s)
    """
  summary = Figures {
    ended_at: "06:00:10.000",
    requests: Requests { visits: 3 },
    checkpoints: Checkpoints { saved: 10805, full: 1, pages: 17 },
    released: Released { tank: 2, away: 1 },
    held: Delays { mean: 0.666s, median: 1s, longest: 1s },
    waited: Delays { mean: 0.666s, median: 1s, longest: 1s },
  }

  expect_report(lines, timeline, summary, "--at-once")
}

test "--at-once confirms an order that ends no later than one she has" with scenarios {
  lines = """
    1s divert 7 4d
    5s divert 7 1h
    7s divert 7 345594s
    9s divert 7 4d
    """
  timeline = """
    00:00:00.000  A has B as its standby
    00:00:02.000  A releases: divert cow 7's milk until 96:00:01.000 (held 1.000s)
    00:00:05.000  A releases: divert cow 7's milk until 01:00:05.000 (held 0.000s)
    00:00:07.000  A releases: divert cow 7's milk until 96:00:01.000 (held 0.000s)
    00:00:10.000  A releases: divert cow 7's milk until 96:00:09.000 (held 1.000s)
    """
  summary = Figures {
    ended_at: "00:00:18.000",
    requests: Requests { orders: 4 },
    checkpoints: Checkpoints { saved: 9, full: 1, pages: 17 },
    released: Released { divert: 4 },
    held: Delays { mean: 0.5s, median: 0s, longest: 1s },
    waited: Delays { mean: 0.5s, median: 0s, longest: 1s },
  }

  expect_report(lines, timeline, summary, "--at-once")
}

test "--at-once counts a lifted order only up to its lift" with scenarios {
  lines = """
    1s divert 7 until-lifted
    3s divert 7 4d
    5s lift 7
    7s divert 7 1h
    9s visit 7
    """
  timeline = """
    00:00:00.000  A has B as its standby
    00:00:02.000  A releases: divert cow 7's milk until lifted (held 1.000s)
    00:00:03.000  A releases: divert cow 7's milk until 96:00:03.000 (held 0.000s)
    00:00:06.000  A releases: lift cow 7's orders sent before 00:00:05.000 (held 1.000s)
    00:00:08.000  A releases: divert cow 7's milk until 01:00:07.000 (held 1.000s)
    00:00:10.000  A releases: milk cow 7 into the drain (held 1.000s)
    """
  summary = Figures {
    ended_at: "00:00:18.000",
    requests: Requests { visits: 1, orders: 3, lifts: 1 },
    checkpoints: Checkpoints { saved: 9, full: 1, pages: 19 },
    released: Released { drain: 1, divert: 3, lift: 1 },
    held: Delays { mean: 0.8s, median: 1s, longest: 1s },
    waited: Delays { mean: 0.8s, median: 1s, longest: 1s },
  }

  expect_report(lines, timeline, summary, "--at-once")
}

test "--at-once goes on after a takeover" with scenarios {
  lines = """
    1s visit 7
    1s divert 9 1h
    3s crash A 10s
    9s visit 7
    9500ms divert 9 1m
    """
  timeline = """
    00:00:00.000  A has B as its standby
    00:00:02.000  A releases: milk cow 7 into the tank (held 1.000s)
    00:00:02.000  A releases: divert cow 9's milk until 01:00:01.000 (held 1.000s)
    00:00:03.000  A crashes
    00:00:06.500  B takes over for term 1 from checkpoint 0.2, with 1 diversion in force
    00:00:06.500  B has C as its standby
    00:00:09.000  B releases: turn cow 7 away (held 0.000s)
    00:00:09.500  B releases: divert cow 9's milk until 00:01:09.500 (held 0.000s)
    00:00:13.000  A is back
    """
  summary = Figures {
    ended_at: "00:00:22.000",
    requests: Requests { visits: 2, orders: 2 },
    checkpoints: Checkpoints { saved: 10, full: 2, pages: 32 },
    faults: Faults { crashes: 1, takeovers: 1 },
    released: Released { tank: 1, away: 1, divert: 2 },
    held: Delays { mean: 0.5s, median: 0s, longest: 1s },
    waited: Delays { mean: 0.5s, median: 0s, longest: 1s },
  }

  expect_report(lines, timeline, summary, "--at-once")
}

test "--at-once doesn't wait for another cow's checkpoint" with scenarios {
  lines = """
    1s visit 7
    3s cut standby 3s
    3500ms visit 20
    5s visit 7
    """
  timeline = """
    00:00:00.000  A has B as its standby
    00:00:02.000  A releases: milk cow 7 into the tank (held 1.000s)
    00:00:03.000  B is cut off for 3s
    00:00:05.000  A releases: turn cow 7 away (held 0.000s)
    00:00:06.000  A releases: milk cow 20 into the tank (held 2.500s)
    """
  summary = Figures {
    ended_at: "00:00:15.000",
    requests: Requests { visits: 3 },
    checkpoints: Checkpoints { saved: 8, full: 1, pages: 18 },
    faults: Faults { cuts: 1 },
    released: Released { tank: 2, away: 1 },
    held: Delays { mean: 1.166s, median: 1s, longest: 2.5s },
    waited: Delays { mean: 1.166s, median: 1s, longest: 2.5s },
  }

  expect_report(lines, timeline, summary, "--at-once")
}

test "--at-once changes nothing while no standby holds the answer's cause" with scenarios {
  lines = each(
    // The longer order isn't in a checkpoint yet, and may be lost.
    "1s divert 7 4d\n1200ms divert 7 1h\n",
    "1s divert 7 4d\n1200ms divert 7 1h\n1500ms crash A 1m\n5s visit 7\n",
    // Its checkpoint is held up, and the barn repeats it.
    "1s divert 7 4d\n1500ms cut standby 2500ms\n3s divert 7 1h\n",
    // The standby has become the primary, and has none of its own.
    "1s visit 7\n1s divert 9 1h\n3s crash A 1m\n3s crash C 7s\n9s visit 7\n9s divert 9 1m\n",
  )
  held = run_script(lines, "{perfect_network}")
  expect held.stdout.contains("unanswered 0\n")
  expect run_script(lines, "{perfect_network} --at-once") == held
}

test "--at-once answers and counts each copy of a request" with scenarios {
  report =
    run_script("1s visit 7\n5s visit 7\n", "--latency 0s --loss 0 --repeats 100 --at-once").stdout
  expect report.count("00:00:05.000  A releases: turn cow 7 away (held 0.000s)\n") == 2
  expect report.contains("  turn away            2\n")
}

test "--at-once works on a made-up day, and is in --help" with scenarios {
  report = run("--for 12h --interval 1m --crashes 0 --cuts 0 --at-once").stdout
  expect report.count(" away (held 0.000s)") == report.count(" away (held ") > 0
  expect run("--help").stdout.contains("\n  --at-once ")
}

// A second copy of B's last acknowledgment reaches A after B has taken over and enlisted C.
test "an ousted primary's milk for the tank doesn't follow its successor's confirmation"
    with scenarios {
  (seed, sent) = each((17320, "4.768976s"), (32868, "4.764407s"))
  lines = """
    245ms crash B 0s
    1s visit 7
    1.9s cut A 2.8s
    {sent} divert 7 4d
    4.781s cut A 40ms
    """
  options = "--cows 8 --loss 10 --repeats 50 --seed {seed} {each("", "--at-once")}"
  (before, after) = run_script(lines, "{options}").stdout.cut_text(" B releases: divert ")
  expect after is some(rest) and not rest.contains(" releases: milk cow 7 into the tank ")
  expect before.contains(" A releases: milk cow 7 into the tank ")
}

test "treated milk is reported, though its order was lost with the primary" with scenarios {
  lines = """
    1.7s divert 7 4d
    1.8s crash primary 1m
    5s visit 7
    """
  timeline = """
    00:00:00.000  A has B as its standby
    00:00:01.800  A crashes
    00:00:01.800  A discards: divert cow 7's milk until 96:00:01.700
    00:00:04.500  B takes over for term 1 from checkpoint 0.1, with 0 diversions in force
    00:00:04.500  B has C as its standby
    00:00:06.500  B releases: milk cow 7 into the tank (held 1.500s)
    00:00:06.500  barn puts cow 7's treated milk into the tank
    00:00:08.500  B releases: divert cow 7's milk until 96:00:01.700 (held 1.800s)
    00:01:01.800  A is back
    """
  summary = Figures {
    ended_at: "00:01:10.800",
    requests: Requests { visits: 1, orders: 1 },
    checkpoints: Checkpoints { saved: 35, full: 2, pages: 32 },
    faults: Faults { crashes: 1, takeovers: 1 },
    released: Released { tank: 1, divert: 1 },
    discarded: Discarded { commands: 1 },
    held: Delays { mean: 1.65s, median: 1.5s, longest: 1.8s },
    waited: Delays { mean: 4.15s, median: 1.5s, longest: 6.8s },
    treated: 1,
  }

  expect_report(lines, timeline, summary)
}

test "a lift that no controller has yet frees her milk, unless it's sent after she arrives"
    with scenarios {
  lines = """
    1.7s divert 7 4d
    1.7s divert 20 until-lifted
    1.8s crash primary 1m
    4.4s lift 7
    5s visit 7
    5.2s visit 20
    5.201s lift 20
    """
  timeline = """
    00:00:00.000  A has B as its standby
    00:00:01.800  A crashes
    00:00:01.800  A discards: divert cow 7's milk until 96:00:01.700
    00:00:01.800  A discards: divert cow 20's milk until lifted
    00:00:04.500  B takes over for term 1 from checkpoint 0.1, with 0 diversions in force
    00:00:04.500  B has C as its standby
    00:00:06.500  B releases: milk cow 7 into the tank (held 1.500s)
    00:00:06.500  B releases: milk cow 20 into the tank (held 1.300s)
    00:00:06.500  B releases: lift cow 20's orders sent before 00:00:05.201 (held 1.299s)
    00:00:06.500  barn puts cow 20's treated milk into the tank
    00:00:08.500  B releases: divert cow 7's milk until 96:00:01.700 (held 1.800s)
    00:00:08.500  B releases: divert cow 20's milk until lifted (held 1.800s)
    00:00:08.500  B releases: lift cow 7's orders sent before 00:00:04.400 (held 1.600s)
    00:01:01.800  A is back
    """
  summary = Figures {
    ended_at: "00:01:10.800",
    requests: Requests { visits: 2, orders: 2, lifts: 2 },
    checkpoints: Checkpoints { saved: 35, full: 2, pages: 34 },
    faults: Faults { crashes: 1, takeovers: 1 },
    released: Released { tank: 2, divert: 2, lift: 2 },
    discarded: Discarded { commands: 2 },
    held: Delays { mean: 1.549s, median: 1.5s, longest: 1.8s },
    waited: Delays { mean: 3.633s, median: 1.5s, longest: 6.8s },
    treated: 1,
  }

  expect_report(lines, timeline, summary)
}

test "--summary counts each milking that's treated when the barn acts, once" with scenarios {
  lines = """
    1.8s crash primary 1m
    2.1s visit 7
    2.1s visit 20
    2.1s visit 41
    4.3s divert 7 1h
    4.4s divert 7 4d
    4.4s divert 20 0s
    6.501s divert 41 4d
    """
  summary = Figures {
    ended_at: "00:01:10.800",
    requests: Requests { visits: 3, orders: 4 },
    checkpoints: Checkpoints { saved: 35, full: 2, pages: 36 },
    faults: Faults { crashes: 1, takeovers: 1 },
    released: Released { tank: 3, divert: 4 },
    held: Delays { mean: 1.799s, median: 1.9s, longest: 1.999s },
    waited: Delays { mean: 3.942s, median: 4.2s, longest: 4.4s },
    treated: 2,
  }

  expect run_script(lines, "{perfect_network} --summary")
    == CommandResult { stdout: "{figures.laid_out(summary)}\n" }
}

test "treated milk is reported on the default network, and with a long interval" with scenarios {
  (lines, options) = each(
    ("1.7s divert 7 4d\n1.8s crash primary 1m\n5s visit 7\n", "--loss 0"),
    ("1s divert 7 4d\n30m visit 7\n", "--interval 1h --seed 2"),
  )
  ran = run_script(lines, "{options}")
  expect ran.exit_code == 0 and ran.stdout.ends_with("\nTreated milkings in the tank: 1\n")
  expect ran.stdout.count("  barn puts cow 7's treated milk into the tank\n") == 1
}

test "an order counts if it's sent at the moment that the barn acts, and no later" with scenarios {
  // This seed loses the order, which would otherwise recall her answer.
  (sent, options, count) = each(("2s", "--loss 10 --seed 13", 1), ("2s1us", "--loss 0", 0))
  lines = "1s visit 7\n{sent} divert 7 4d\n"
  report = run_script(lines, "--latency 0s --cows 8 {options}").stdout
  expect report.contains("00:00:02.000  A releases: milk cow 7 into the tank ")
  expect report.count("00:00:02.000  barn puts cow 7's treated milk into the tank\n") == count
  expect report.count("Treated milkings") == count
}

test "an order that's sent three times is confirmed three times" with scenarios {
  lines = """
    1s divert 7 until-lifted
    5s divert 7 until-lifted
    7.5s divert 7 until-lifted
    """
  timeline = """
    00:00:00.000  A has B as its standby
    00:00:02.000  A releases: divert cow 7's milk until lifted (held 1.000s)
    00:00:05.000  A releases: divert cow 7's milk until lifted (held 0.000s)
    00:00:07.500  A releases: divert cow 7's milk until lifted (held 0.000s)
    """
  summary = Figures {
    ended_at: "00:00:16.500",
    requests: Requests { orders: 3 },
    checkpoints: Checkpoints { saved: 9, full: 1, pages: 16 },
    released: Released { divert: 3 },
    held: Delays { mean: 0.333s, median: 0s, longest: 1s },
    waited: Delays { mean: 0.333s, median: 0s, longest: 1s },
  }

  expect_report(lines, timeline, summary, "--at-once")
}

test "an order isn't repeated early because the same one was sent before" with scenarios {
  lines = """
    1.9s divert 7 until-lifted
    2.5s crash primary 1m
    3s divert 7 until-lifted
    """
  timeline = """
    00:00:00.000  A has B as its standby
    00:00:02.000  A releases: divert cow 7's milk until lifted (held 0.100s)
    00:00:02.500  A crashes
    00:00:06.500  B takes over for term 1 from checkpoint 0.2, with 1 diversion in force
    00:00:06.500  B has C as its standby
    00:00:08.500  B releases: divert cow 7's milk until lifted (held 0.500s)
    00:01:02.500  A is back
    """
  summary = Figures {
    ended_at: "00:01:11.500",
    requests: Requests { orders: 2 },
    checkpoints: Checkpoints { saved: 35, full: 2, pages: 32 },
    faults: Faults { crashes: 1, takeovers: 1 },
    released: Released { divert: 2 },
    held: Delays { mean: 0.3s, median: 0.1s, longest: 0.5s },
    waited: Delays { mean: 2.8s, median: 0.1s, longest: 5.5s },
  }

  expect_report(lines, timeline, summary)
}

test "sixty of the same order release sixty commands" with scenarios {
  lines = List.filled_by(60, index => "{index + 1}s divert 7 until-lifted\n").join("")
  ran = run_script(lines, "--interval 500ms --at-once {perfect_network}")
  expect ran.stdout.contains("\nReleased commands: 60\n")
}

test "a lone CR ends a line and a comment" with scenarios {
  lines = "# a day\r1s divert 7 4d # treated\r\r5s visit 7\r\n5.5s visit 20\n"
  timeline = """
    00:00:00.000  A has B as its standby
    00:00:02.000  A releases: divert cow 7's milk until 96:00:01.000 (held 1.000s)
    00:00:06.000  A releases: milk cow 7 into the drain (held 1.000s)
    00:00:06.000  A releases: milk cow 20 into the tank (held 0.500s)
    """
  summary = Figures {
    ended_at: "00:00:14.500",
    requests: Requests { visits: 2, orders: 1 },
    checkpoints: Checkpoints { saved: 8, full: 1, pages: 18 },
    released: Released { tank: 1, drain: 1, divert: 1 },
    held: Delays { mean: 0.833s, median: 1s, longest: 1s },
    waited: Delays { mean: 0.833s, median: 1s, longest: 1s },
  }

  expect_report(lines, timeline, summary)
}

test "an error's line number counts each CR, LF and CRLF once" with scenarios {
  lines = "# a day\r1s visit 7\r\n\r2s visit 0\n"
  expect run_script(lines)
    == refusal("line 4: expected the number of a cow in the herd (see --cows)")
}

test "a huge time is called too long" with scenarios {
  line =
    each("300000y visit 7", "99999999999999999999d visit 7", "1s divert 7 99999999999999999999d")
  expect run_script("{line}\n") == refusal("line 1: expected a time of at most 100y")
}
