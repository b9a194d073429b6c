// These tests run the real main on a simulated machine.
import server/scenarios { CommandResult, run_command, write_file }

const torn: [u8] = embed "../examples/torn.barn"

fn with_tool(scene: fn()) { scenarios.run(main, autostart: false, scene) }

test "a seed repeats its run, and another seed doesn't" with scenarios {
  with_tool(() => {
    first = run_command("--for 20m --seed 7")
    expect first.exit_code == 0 and first.stdout.contains(" takes over for term 1 ")
    expect run_command("--for 20m --seed 7") == first
    expect run_command("--for 20m --seed 8") != first
  })
}

test "--summary prints just the end of the report" with scenarios {
  with_tool(() => {
    short = run_command("--for 20m --summary").stdout
    expect short.starts_with("Summary at ")
    expect run_command("--for 20m").stdout.ends_with("\n\n{short}")
  })
}

test "an idle barn only copies checkpoints" with scenarios {
  with_tool(() => {
    expected = """
      00:00:00.000  A has B as its standby

      Summary at 00:00:09.000
        requests     visits 0, orders 0, unanswered 0
        checkpoints  saved 5, of them full 1, pages 15
        faults       crashes 0, cuts 0, takeovers 0
      Released commands: 0
        milk into the tank   0
        milk into the drain  0
        turn away            0
        divert               0
      Discarded work
        held commands        0
        partial checkpoints  0, with 0 pages
      Added delay
        command held  none
        barn waited   none

      """
    expect run_command("--for 0s --orders 0 --crashes 0 --cuts 0 --latency 0s --loss 0")
      == CommandResult { stdout: expected }
  })
}

test "an option that's out of range is refused" with scenarios {
  with_tool(() => {
    for option in [
      "--cows 0",
      "--interval 0s",
      "--loss 101",
      "--for=-1s",
      "--latency=-1s",
      "--cuts=-1",
      "--cows 1000001",
      "--cows 9223372036854775807",
      "--orders 1000001",
      "--lifts 1000001",
      "--lifts=-1",
      "--crashes 1000001",
      "--cuts 1000001",
      "--for 100y1us --cows 1",
      "--interval 1y1us",
      "--latency 1y1us",
      "--cows 1000 --for 2000d1us",
      "--cows 1000000 --for 100y",
    ] {
      refusal = run_command(option)
      expect refusal.exit_code == 2
        and refusal.stdout == ""
        and refusal.stderr.starts_with("barn: --")
    }
  })
}

// With no latency, each of these times can be worked out by hand.
test "the example's whole report" with scenarios {
  with_tool(() => {
    write_file("torn.barn", torn)
    expected = """
      00:00:00.000  A has B as its standby
      00:00:02.000  A releases: divert cow 7's milk until 96:00:01.000 (held 1.000s)
      00:00:04.000  A crashes
      00:00:04.000  A discards: divert cow 20's milk until 48:00:02.500
      00:00:04.000  A discards: milk cow 41 into the tank
      00:00:08.500  B discards partial checkpoint 0.3 (0 pages had arrived)
      00:00:08.500  B takes over for term 1 from checkpoint 0.2, with 1 diversion in force
      00:00:08.500  B has C as its standby
      00:00:10.500  B releases: divert cow 20's milk until 48:00:02.500 (held 0.500s)
      00:00:10.500  B releases: milk cow 41 into the tank (held 0.000s)
      00:00:16.500  B releases: milk cow 7 into the drain (held 1.500s)
      00:00:24.000  A is back
      00:00:30.000  B is cut off for 10s
      00:00:33.000  C takes over for term 2 from checkpoint 1.11, with 2 diversions in force
      00:00:33.000  C has A as its standby
      00:00:35.000  C releases: milk cow 20 into the drain (held 1.500s)
      00:00:44.000  B finds that it was replaced, and steps down
      00:00:44.000  B discards: milk cow 20 into the drain

      Summary at 00:00:49.000
        requests     visits 3, orders 2, unanswered 0
        checkpoints  saved 21, of them full 3, pages 50
        faults       crashes 1, cuts 1, takeovers 2
      Released commands: 5
        milk into the tank   1
        milk into the drain  2
        turn away            0
        divert               2
      Discarded work
        held commands        3
        partial checkpoints  1, with 0 pages
      Added delay
        command held  mean 0.900s, median 1.000s, 99% 1.500s, longest 1.500s
        barn waited   mean 4.400s, median 4.000s, 99% 8.000s, longest 8.000s

      """
    expect run_command("torn.barn --latency 0s --loss 0") == CommandResult { stdout: expected }
  })
}

test "a script that's missing or wrong is refused before anything runs" with scenarios {
  with_tool(() => {
    expect run_command("x")
      == CommandResult { exit_code: 2, stderr: "barn: \"x\": no such file or folder\n" }

    write_file("x", "1s visit 1\n2s visit 121\n")
    expect run_command("x") == CommandResult {
      exit_code: 2,
      stderr: "barn: line 2: expected the number of a cow in the herd (see --cows)\n",
    }
  })
}

test "the longest times are played, and come out exactly" with scenarios {
  with_tool(() => {
    write_file("x", "100y divert 1 100y\n100y visit 1\n100y crash C 100y\n")
    ran = run_command("x --interval 1y --latency {each("0s", "1y")} --loss 0")
    expect ran.exit_code == 0 and ran.stdout.contains("visits 1, orders 1, unanswered 0\n")
    expect ran.stdout.contains("\n1752000:00:00.000  C is back\n")
    expect ran.stdout.contains(" releases: divert cow 1's milk until 1752000:00:00.000 ")

    // This visit used to be left out of the run without a word.
    write_file("x", "13000000d visit 1\n")
    expect run_command("x --interval 1y")
      == CommandResult { exit_code: 2, stderr: "barn: line 1: expected a time of at most 100y\n" }
  })
}

test "a made-up run answers everything at the limits of its times" with scenarios {
  with_tool(() => {
    times = "--for {each("0s", "100y")} --interval 1y --latency {each("0s", "1y")}"
    ran = run_command("{times} --cows 1 --summary")
    expect ran.exit_code == 0 and ran.stdout.contains(", unanswered 0\n")
  })
}

const out_of_time = CommandResult {
  exit_code: 1,
  stderr: "barn: the run isn't over when the clock stops, at 18,000 years\n",
}

test "a run that outlasts the clock says so, and gives no summary" with scenarios {
  with_tool(() => {
    write_file("x", "1s visit 1\n" + "0s crash mid-copy 100y\n".repeat(200))
    expect run_command("x --interval 1y --loss 0 --summary") == out_of_time
  })
}

test "a run that nears the clock's end is either played in full or reported as cut short"
    with scenarios {
  set_time_limit(120s)
  with_tool(() => {
    // With --interval 1y, a takeover waits a year and 50 times the latency.
    (lasting, latency, years_each) =
      each(("100y", "0s", 101), ("100y", "1y", 153), ("0s", "1y", 53))
    years = each(17_500, 18_500, 40_000)
    count = years / years_each
    write_file("x", "1s visit 1\n" + "0s crash mid-copy {lasting}\n".repeat(count))
    ran = run_command("x --cows 1 --interval 1y --latency {latency} --loss 0 --summary")
    if years < 18_000 {
      expect ran.exit_code == 0 and ran.stdout.contains(", unanswered 0\n")
      expect ran.stdout.contains("crashes {count}, cuts 0, takeovers {count}\n")
    } else {
      expect ran == out_of_time
    }
  })
}

fn expect_report(lines: Str, expected: Str, switches: Str = "") {
  with_tool(() => {
    write_file("day.barn", lines)
    expect run_command("day.barn --latency 0s --loss 0 --repeats 0 {switches}")
      == CommandResult { stdout: expected }
  })
}

test "an order recalls an answer that's held through an outage" with scenarios {
  expected = """
    00:00:00.000  A has B as its standby
    00:00:01.000  B crashes
    00:00:01.000  C crashes
    00:02:00.000  A discards: milk cow 7 into the tank
    00:10:01.000  B is back
    00:10:01.000  C is back
    00:10:01.000  A has C as its standby
    00:10:01.000  A releases: divert cow 7's milk until 96:02:00.000 (held 481.000s)
    00:10:01.000  A releases: milk cow 7 into the drain (held 481.000s)

    Summary at 00:10:10.000
      requests     visits 1, orders 1, unanswered 0
      checkpoints  saved 6, of them full 2, pages 30
      faults       crashes 2, cuts 0, takeovers 0
    Released commands: 2
      milk into the tank   0
      milk into the drain  1
      turn away            0
      divert               1
    Discarded work
      held commands        1
      partial checkpoints  0, with 0 pages
    Added delay
      command held  mean 481.000s, median 481.000s, 99% 481.000s, longest 481.000s
      barn waited   mean 511.000s, median 481.000s, 99% 541.000s, longest 541.000s

    """
  expect_report("1s crash B 10m\n1s crash C 10m\n1m visit 7\n2m divert 7 4d\n", expected)
}

test "a recall leaves the other cows' answers in their order" with scenarios {
  expected = """
    00:00:00.000  A has B as its standby
    00:00:03.000  A discards: milk cow 7 into the tank
    00:00:04.000  A releases: milk cow 8 into the tank (held 1.300s)
    00:00:04.000  A releases: milk cow 9 into the tank (held 1.200s)
    00:00:04.000  A releases: divert cow 7's milk until 96:00:03.000 (held 1.000s)
    00:00:04.000  A releases: milk cow 7 into the drain (held 1.000s)
    00:00:04.000  A releases: milk cow 10 into the tank (held 0.500s)

    Summary at 00:00:12.500
      requests     visits 4, orders 1, unanswered 0
      checkpoints  saved 7, of them full 1, pages 17
      faults       crashes 0, cuts 0, takeovers 0
    Released commands: 5
      milk into the tank   3
      milk into the drain  1
      turn away            0
      divert               1
    Discarded work
      held commands        1
      partial checkpoints  0, with 0 pages
    Added delay
      command held  mean 1.000s, median 1.000s, 99% 1.300s, longest 1.300s
      barn waited   mean 1.100s, median 1.200s, 99% 1.500s, longest 1.500s

    """
  expect_report(
    "2500ms visit 7\n2700ms visit 8\n2800ms visit 9\n3s divert 7 4d\n3500ms visit 10\n",
    expected,
  )
}

test "an answer is recalled though its checkpoint is on its way" with scenarios {
  expected = """
    00:00:00.000  A has B as its standby
    00:00:01.900  B is cut off for 1s
    00:00:02.100  A discards: milk cow 7 into the tank
    00:00:03.000  A releases: milk cow 20 into the tank (held 1.800s)
    00:00:04.000  A releases: divert cow 7's milk until 96:00:02.100 (held 1.900s)
    00:00:04.000  A releases: milk cow 7 into the drain (held 1.900s)

    Summary at 00:00:11.900
      requests     visits 2, orders 1, unanswered 0
      checkpoints  saved 6, of them full 1, pages 18
      faults       crashes 0, cuts 1, takeovers 0
    Released commands: 3
      milk into the tank   1
      milk into the drain  1
      turn away            0
      divert               1
    Discarded work
      held commands        1
      partial checkpoints  0, with 0 pages
    Added delay
      command held  mean 1.866s, median 1.900s, 99% 1.900s, longest 1.900s
      barn waited   mean 2.233s, median 1.900s, 99% 3.000s, longest 3.000s

    """
  expect_report("1s visit 7\n1200ms visit 20\n1900ms cut B 1s\n2100ms divert 7 4d\n", expected)
}

test "an order recalls no turning away, nothing that left and no visit at its end" with scenarios {
  expected = """
    00:00:00.000  A has B as its standby
    00:00:02.000  A releases: milk cow 7 into the tank (held 1.000s)
    00:00:02.000  A releases: divert cow 7's milk until 00:00:01.000 (held 1.000s)
    00:00:02.000  A releases: milk cow 8 into the tank (held 0.500s)
    00:00:04.000  A releases: turn cow 8 away (held 1.500s)
    00:00:04.000  A releases: divert cow 8's milk until 96:00:03.000 (held 1.000s)

    Summary at 00:00:12.000
      requests     visits 3, orders 2, unanswered 0
      checkpoints  saved 6, of them full 1, pages 17
      faults       crashes 0, cuts 0, takeovers 0
    Released commands: 5
      milk into the tank   2
      milk into the drain  0
      turn away            1
      divert               2
    Discarded work
      held commands        0
      partial checkpoints  0, with 0 pages
    Added delay
      command held  mean 1.000s, median 1.000s, 99% 1.500s, longest 1.500s
      barn waited   mean 1.000s, median 1.000s, 99% 1.500s, longest 1.500s

    """
  expect_report(
    "1s visit 7\n1s divert 7 0s\n1500ms visit 8\n2500ms visit 8\n3s divert 8 4d\n",
    expected,
  )
}

test "a crash discards the drain, and the next primary has its own answer to recall"
    with scenarios {
  expected = """
    00:00:00.000  A has B as its standby
    00:00:03.000  A discards: milk cow 7 into the tank
    00:00:03.500  A crashes
    00:00:03.500  A discards: divert cow 7's milk until 96:00:03.000
    00:00:03.500  A discards: milk cow 7 into the drain
    00:00:06.500  B takes over for term 1 from checkpoint 0.2, with 0 diversions in force
    00:00:06.500  B has C as its standby
    00:00:08.000  B discards: milk cow 7 into the tank
    00:00:08.500  B releases: divert cow 7's milk until 96:00:03.000 (held 0.500s)
    00:00:08.500  B releases: milk cow 7 into the drain (held 0.500s)
    00:01:03.500  A is back

    Summary at 00:01:12.500
      requests     visits 1, orders 1, unanswered 0
      checkpoints  saved 35, of them full 2, pages 31
      faults       crashes 1, cuts 0, takeovers 1
    Released commands: 2
      milk into the tank   0
      milk into the drain  1
      turn away            0
      divert               1
    Discarded work
      held commands        4
      partial checkpoints  0, with 0 pages
    Added delay
      command held  mean 0.500s, median 0.500s, 99% 0.500s, longest 0.500s
      barn waited   mean 5.750s, median 5.500s, 99% 6.000s, longest 6.000s

    """
  expect_report("2500ms visit 7\n3s divert 7 4d\n3500ms crash primary 1m\n", expected)
}

test "an answer is recalled once, by the first order that covers it" with scenarios {
  expected = """
    00:00:00.000  A has B as its standby
    00:00:03.000  A discards: milk cow 7 into the tank
    00:00:04.000  A releases: divert cow 7's milk until 00:00:03.000 (held 1.000s)
    00:00:04.000  A releases: milk cow 7 into the drain (held 1.000s)
    00:00:04.000  A releases: divert cow 7's milk until 96:00:03.200 (held 0.800s)

    Summary at 00:00:12.200
      requests     visits 1, orders 2, unanswered 0
      checkpoints  saved 7, of them full 1, pages 16
      faults       crashes 0, cuts 0, takeovers 0
    Released commands: 3
      milk into the tank   0
      milk into the drain  1
      turn away            0
      divert               2
    Discarded work
      held commands        1
      partial checkpoints  0, with 0 pages
    Added delay
      command held  mean 0.933s, median 1.000s, 99% 1.000s, longest 1.000s
      barn waited   mean 1.100s, median 1.000s, 99% 1.500s, longest 1.500s

    """
  expect_report("2500ms visit 7\n3s divert 7 0s\n3200ms divert 7 4d\n", expected)
}

test "an order until lifted holds until its lift, which frees no other cow" with scenarios {
  lines = """
    1s divert 7 until-lifted
    1s divert 8 4d
    5s visit 7
    3601s lift 7
    3605s visit 7
    21605s visit 7
    21605s visit 8
    """
  expected = """
    00:00:00.000  A has B as its standby
    00:00:02.000  A releases: divert cow 7's milk until lifted (held 1.000s)
    00:00:02.000  A releases: divert cow 8's milk until 96:00:01.000 (held 1.000s)
    00:00:06.000  A releases: milk cow 7 into the drain (held 1.000s)
    01:00:02.000  A releases: lift cow 7's orders sent before 01:00:01.000 (held 1.000s)
    01:00:06.000  A releases: turn cow 7 away (held 1.000s)
    06:00:06.000  A releases: milk cow 7 into the tank (held 1.000s)
    06:00:06.000  A releases: milk cow 8 into the drain (held 1.000s)

    Summary at 06:00:14.000
      requests     visits 4, orders 2, lifts 1, unanswered 0
      checkpoints  saved 10807, of them full 1, pages 19
      faults       crashes 0, cuts 0, takeovers 0
    Released commands: 7
      milk into the tank   1
      milk into the drain  2
      turn away            1
      divert               2
      lift                 1
    Discarded work
      held commands        0
      partial checkpoints  0, with 0 pages
    Added delay
      command held  mean 1.000s, median 1.000s, 99% 1.000s, longest 1.000s
      barn waited   mean 1.000s, median 1.000s, 99% 1.000s, longest 1.000s

    """
  expect_report(lines, expected)
}

test "a lift frees a visit that begins with it, and not one just before" with scenarios {
  lines = """
    1s divert 7 4d
    1s divert 8 4d
    2999ms visit 7
    3s lift 7
    3s lift 8
    3s visit 8
    3500ms lift 9
    """
  expected = """
    00:00:00.000  A has B as its standby
    00:00:02.000  A releases: divert cow 7's milk until 96:00:01.000 (held 1.000s)
    00:00:02.000  A releases: divert cow 8's milk until 96:00:01.000 (held 1.000s)
    00:00:04.000  A releases: milk cow 7 into the drain (held 1.001s)
    00:00:04.000  A releases: lift cow 7's orders sent before 00:00:03.000 (held 1.000s)
    00:00:04.000  A releases: lift cow 8's orders sent before 00:00:03.000 (held 1.000s)
    00:00:04.000  A releases: milk cow 8 into the tank (held 1.000s)
    00:00:04.000  A releases: lift cow 9's orders sent before 00:00:03.500 (held 0.500s)

    Summary at 00:00:12.500
      requests     visits 2, orders 2, lifts 3, unanswered 0
      checkpoints  saved 7, of them full 1, pages 18
      faults       crashes 0, cuts 0, takeovers 0
    Released commands: 7
      milk into the tank   1
      milk into the drain  1
      turn away            0
      divert               2
      lift                 3
    Discarded work
      held commands        0
      partial checkpoints  0, with 0 pages
    Added delay
      command held  mean 0.928s, median 1.000s, 99% 1.001s, longest 1.001s
      barn waited   mean 0.928s, median 1.000s, 99% 1.001s, longest 1.001s

    """
  expect_report(lines, expected)
}

test "an order that's sent with a lift or after it is untouched, and recalls" with scenarios {
  lines = """
    500ms divert 7 until-lifted
    1s lift 7
    1200ms visit 7
    1500ms divert 7 until-lifted
    3s divert 8 1h
    3s lift 8
    5s visit 8
    """
  expected = """
    00:00:00.000  A has B as its standby
    00:00:01.500  A discards: milk cow 7 into the tank
    00:00:02.000  A releases: divert cow 7's milk until lifted (held 1.500s)
    00:00:02.000  A releases: lift cow 7's orders sent before 00:00:01.000 (held 1.000s)
    00:00:02.000  A releases: divert cow 7's milk until lifted (held 0.500s)
    00:00:02.000  A releases: milk cow 7 into the drain (held 0.500s)
    00:00:04.000  A releases: divert cow 8's milk until 01:00:03.000 (held 1.000s)
    00:00:04.000  A releases: lift cow 8's orders sent before 00:00:03.000 (held 1.000s)
    00:00:06.000  A releases: milk cow 8 into the drain (held 1.000s)

    Summary at 00:00:14.000
      requests     visits 2, orders 3, lifts 2, unanswered 0
      checkpoints  saved 7, of them full 1, pages 18
      faults       crashes 0, cuts 0, takeovers 0
    Released commands: 7
      milk into the tank   0
      milk into the drain  2
      turn away            0
      divert               3
      lift                 2
    Discarded work
      held commands        1
      partial checkpoints  0, with 0 pages
    Added delay
      command held  mean 0.928s, median 1.000s, 99% 1.500s, longest 1.500s
      barn waited   mean 0.971s, median 1.000s, 99% 1.500s, longest 1.500s

    """
  expect_report(lines, expected)
}

test "an acknowledged lift survives a takeover, and a held one is sent again" with scenarios {
  lines = """
    1s divert 7 4d
    1s divert 20 until-lifted
    3s lift 7
    4500ms lift 20
    5s crash A 1m
    15s visit 7
    15s visit 20
    """
  expected = """
    00:00:00.000  A has B as its standby
    00:00:02.000  A releases: divert cow 7's milk until 96:00:01.000 (held 1.000s)
    00:00:02.000  A releases: divert cow 20's milk until lifted (held 1.000s)
    00:00:04.000  A releases: lift cow 7's orders sent before 00:00:03.000 (held 1.000s)
    00:00:05.000  A crashes
    00:00:05.000  A discards: lift cow 20's orders sent before 00:00:04.500
    00:00:08.500  B takes over for term 1 from checkpoint 0.3, with 1 diversion in force
    00:00:08.500  B has C as its standby
    00:00:10.500  B releases: lift cow 20's orders sent before 00:00:04.500 (held 1.000s)
    00:00:16.500  B releases: milk cow 7 into the tank (held 1.500s)
    00:00:16.500  B releases: milk cow 20 into the tank (held 1.500s)
    00:01:05.000  A is back

    Summary at 00:01:14.000
      requests     visits 2, orders 2, lifts 2, unanswered 0
      checkpoints  saved 36, of them full 2, pages 36
      faults       crashes 1, cuts 0, takeovers 1
    Released commands: 6
      milk into the tank   2
      milk into the drain  0
      turn away            0
      divert               2
      lift                 2
    Discarded work
      held commands        1
      partial checkpoints  0, with 0 pages
    Added delay
      command held  mean 1.166s, median 1.000s, 99% 1.500s, longest 1.500s
      barn waited   mean 2.000s, median 1.000s, 99% 6.000s, longest 6.000s

    """
  expect_report(lines, expected)
}

test "orders and lifts that overtake each other end as they were sent" with scenarios {
  lines = """
    1s divert 7 4d
    3s crash A 1m
    3700ms divert 20 4d
    3900ms lift 7
    4500ms divert 7 1h
    5s lift 20
    15s visit 7
    15s visit 20
    21615s visit 7
    """
  expected = """
    00:00:00.000  A has B as its standby
    00:00:02.000  A releases: divert cow 7's milk until 96:00:01.000 (held 1.000s)
    00:00:03.000  A crashes
    00:00:06.500  B takes over for term 1 from checkpoint 0.2, with 1 diversion in force
    00:00:06.500  B has C as its standby
    00:00:08.500  B releases: divert cow 7's milk until 01:00:04.500 (held 1.500s)
    00:00:08.500  B releases: lift cow 20's orders sent before 00:00:05.000 (held 1.000s)
    00:00:10.500  B releases: divert cow 20's milk until 96:00:03.700 (held 1.800s)
    00:00:10.500  B releases: lift cow 7's orders sent before 00:00:03.900 (held 1.600s)
    00:00:16.500  B releases: milk cow 7 into the drain (held 1.500s)
    00:00:16.500  B releases: milk cow 20 into the tank (held 1.500s)
    00:01:03.000  A is back
    06:00:16.500  B releases: milk cow 7 into the tank (held 1.500s)

    Summary at 06:00:24.000
      requests     visits 3, orders 3, lifts 2, unanswered 0
      checkpoints  saved 10811, of them full 2, pages 38
      faults       crashes 1, cuts 0, takeovers 1
    Released commands: 8
      milk into the tank   2
      milk into the drain  1
      turn away            0
      divert               3
      lift                 2
    Discarded work
      held commands        0
      partial checkpoints  0, with 0 pages
    Added delay
      command held  mean 1.425s, median 1.500s, 99% 1.800s, longest 1.800s
      barn waited   mean 3.300s, median 1.500s, 99% 6.800s, longest 6.800s

    """
  expect_report(lines, expected)
}

test "a visit that began before a lift is drained, though it's answered after" with scenarios {
  lines = """
    1s divert 7 4d
    3s crash A 1m
    3700ms visit 7
    4500ms lift 7
    """
  expected = """
    00:00:00.000  A has B as its standby
    00:00:02.000  A releases: divert cow 7's milk until 96:00:01.000 (held 1.000s)
    00:00:03.000  A crashes
    00:00:06.500  B takes over for term 1 from checkpoint 0.2, with 1 diversion in force
    00:00:06.500  B has C as its standby
    00:00:08.500  B releases: lift cow 7's orders sent before 00:00:04.500 (held 1.500s)
    00:00:10.500  B releases: milk cow 7 into the drain (held 1.800s)
    00:01:03.000  A is back

    Summary at 00:01:12.000
      requests     visits 1, orders 1, lifts 1, unanswered 0
      checkpoints  saved 35, of them full 2, pages 33
      faults       crashes 1, cuts 0, takeovers 1
    Released commands: 3
      milk into the tank   0
      milk into the drain  1
      turn away            0
      divert               1
      lift                 1
    Discarded work
      held commands        0
      partial checkpoints  0, with 0 pages
    Added delay
      command held  mean 1.433s, median 1.500s, 99% 1.800s, longest 1.800s
      barn waited   mean 3.933s, median 4.000s, 99% 6.800s, longest 6.800s

    """
  expect_report(lines, expected)
}

test "a repeat after a lift adds nothing to a drain that's still held" with scenarios {
  lines = """
    1s divert 7 4d
    3s crash A 1m
    3700ms lift 7
    4500ms visit 7
    8s cut C 2s
    """
  expected = """
    00:00:00.000  A has B as its standby
    00:00:02.000  A releases: divert cow 7's milk until 96:00:01.000 (held 1.000s)
    00:00:03.000  A crashes
    00:00:06.500  B takes over for term 1 from checkpoint 0.2, with 1 diversion in force
    00:00:06.500  B has C as its standby
    00:00:08.000  C is cut off for 2s
    00:00:10.000  B releases: milk cow 7 into the drain (held 3.000s)
    00:00:10.500  B releases: lift cow 7's orders sent before 00:00:03.700 (held 1.800s)
    00:01:03.000  A is back

    Summary at 00:01:12.000
      requests     visits 1, orders 1, lifts 1, unanswered 0
      checkpoints  saved 35, of them full 2, pages 33
      faults       crashes 1, cuts 1, takeovers 1
    Released commands: 3
      milk into the tank   0
      milk into the drain  1
      turn away            0
      divert               1
      lift                 1
    Discarded work
      held commands        0
      partial checkpoints  0, with 0 pages
    Added delay
      command held  mean 1.933s, median 1.800s, 99% 3.000s, longest 3.000s
      barn waited   mean 4.433s, median 5.500s, 99% 6.800s, longest 6.800s

    """
  expect_report(lines, expected)
}

test "a lift with a length is refused" with scenarios {
  with_tool(() => {
    write_file("day.barn", "1s divert 7 until-lifted\n2s lift 7\n3s lift 7 4d\n")
    refusal = run_command("day.barn")
    expect refusal.exit_code == 2 and refusal.stdout == ""
    expect refusal.stderr.starts_with("barn: line 3: ") and refusal.stderr.contains(" lift COW,")
  })
}

test "--lifts adds lifts only to a made-up day that has orders" with scenarios {
  with_tool(() => {
    expect run_command("--for 20m --lifts 5").stdout
      .contains(", orders 12, lifts 5, unanswered 0\n")
    expect run_command("--for 20m --orders 0 --lifts 5") == run_command("--for 20m --orders 0")

    write_file("torn.barn", torn)
    expect run_command("torn.barn --lifts 5") == run_command("torn.barn")
  })
}

test "--help describes lifts" with scenarios {
  with_tool(() => {
    help = run_command("--help").stdout
    expect ["--lifts N", "divert 7 until-lifted", "lift 7"].all(words => help.contains(words))
  })
}

test "--at-once turns a cow away ahead of a held command" with scenarios {
  lines = """
    1s visit 7
    4500ms visit 8
    5s visit 7
    """
  expected = """
    00:00:00.000  A has B as its standby
    00:00:02.000  A releases: milk cow 7 into the tank (held 1.000s)
    00:00:05.000  A releases: turn cow 7 away (held 0.000s)
    00:00:06.000  A releases: milk cow 8 into the tank (held 1.500s)

    Summary at 00:00:14.000
      requests     visits 3, orders 0, unanswered 0
      checkpoints  saved 7, of them full 1, pages 17
      faults       crashes 0, cuts 0, takeovers 0
    Released commands: 3
      milk into the tank   2
      milk into the drain  0
      turn away            1
      divert               0
    Discarded work
      held commands        0
      partial checkpoints  0, with 0 pages
    Added delay
      command held  mean 0.833s, median 1.000s, 99% 1.500s, longest 1.500s
      barn waited   mean 0.833s, median 1.000s, 99% 1.500s, longest 1.500s

    """
  expect_report(lines, expected, "--at-once")
}

test "without --at-once, turning a cow away is held" with scenarios {
  lines = """
    1s visit 7
    4500ms visit 8
    5s visit 7
    """
  expected = """
    00:00:00.000  A has B as its standby
    00:00:02.000  A releases: milk cow 7 into the tank (held 1.000s)
    00:00:06.000  A releases: milk cow 8 into the tank (held 1.500s)
    00:00:06.000  A releases: turn cow 7 away (held 1.000s)

    Summary at 00:00:14.000
      requests     visits 3, orders 0, unanswered 0
      checkpoints  saved 7, of them full 1, pages 17
      faults       crashes 0, cuts 0, takeovers 0
    Released commands: 3
      milk into the tank   2
      milk into the drain  0
      turn away            1
      divert               0
    Discarded work
      held commands        0
      partial checkpoints  0, with 0 pages
    Added delay
      command held  mean 1.166s, median 1.000s, 99% 1.500s, longest 1.500s
      barn waited   mean 1.166s, median 1.000s, 99% 1.500s, longest 1.500s

    """
  expect_report(lines, expected)
}

test "--at-once turns her away only until her six hours are up" with scenarios {
  lines = """
    1s visit 7
    21600999ms visit 7
    21601s visit 7
    """
  expected = """
    00:00:00.000  A has B as its standby
    00:00:02.000  A releases: milk cow 7 into the tank (held 1.000s)
    06:00:00.999  A releases: turn cow 7 away (held 0.000s)
    06:00:02.000  A releases: milk cow 7 into the tank (held 1.000s)

    Summary at 06:00:10.000
      requests     visits 3, orders 0, unanswered 0
      checkpoints  saved 10805, of them full 1, pages 17
      faults       crashes 0, cuts 0, takeovers 0
    Released commands: 3
      milk into the tank   2
      milk into the drain  0
      turn away            1
      divert               0
    Discarded work
      held commands        0
      partial checkpoints  0, with 0 pages
    Added delay
      command held  mean 0.666s, median 1.000s, 99% 1.000s, longest 1.000s
      barn waited   mean 0.666s, median 1.000s, 99% 1.000s, longest 1.000s

    """
  expect_report(lines, expected, "--at-once")
}

test "--at-once confirms an order that ends no later than one she has" with scenarios {
  lines = """
    1s divert 7 4d
    5s divert 7 1h
    7s divert 7 345594s
    9s divert 7 4d
    """
  expected = """
    00:00:00.000  A has B as its standby
    00:00:02.000  A releases: divert cow 7's milk until 96:00:01.000 (held 1.000s)
    00:00:05.000  A releases: divert cow 7's milk until 01:00:05.000 (held 0.000s)
    00:00:07.000  A releases: divert cow 7's milk until 96:00:01.000 (held 0.000s)
    00:00:10.000  A releases: divert cow 7's milk until 96:00:09.000 (held 1.000s)

    Summary at 00:00:18.000
      requests     visits 0, orders 4, unanswered 0
      checkpoints  saved 9, of them full 1, pages 17
      faults       crashes 0, cuts 0, takeovers 0
    Released commands: 4
      milk into the tank   0
      milk into the drain  0
      turn away            0
      divert               4
    Discarded work
      held commands        0
      partial checkpoints  0, with 0 pages
    Added delay
      command held  mean 0.500s, median 0.000s, 99% 1.000s, longest 1.000s
      barn waited   mean 0.500s, median 0.000s, 99% 1.000s, longest 1.000s

    """
  expect_report(lines, expected, "--at-once")
}

test "--at-once counts a lifted order only up to its lift" with scenarios {
  lines = """
    1s divert 7 until-lifted
    3s divert 7 4d
    5s lift 7
    7s divert 7 1h
    9s visit 7
    """
  expected = """
    00:00:00.000  A has B as its standby
    00:00:02.000  A releases: divert cow 7's milk until lifted (held 1.000s)
    00:00:03.000  A releases: divert cow 7's milk until 96:00:03.000 (held 0.000s)
    00:00:06.000  A releases: lift cow 7's orders sent before 00:00:05.000 (held 1.000s)
    00:00:08.000  A releases: divert cow 7's milk until 01:00:07.000 (held 1.000s)
    00:00:10.000  A releases: milk cow 7 into the drain (held 1.000s)

    Summary at 00:00:18.000
      requests     visits 1, orders 3, lifts 1, unanswered 0
      checkpoints  saved 9, of them full 1, pages 19
      faults       crashes 0, cuts 0, takeovers 0
    Released commands: 5
      milk into the tank   0
      milk into the drain  1
      turn away            0
      divert               3
      lift                 1
    Discarded work
      held commands        0
      partial checkpoints  0, with 0 pages
    Added delay
      command held  mean 0.800s, median 1.000s, 99% 1.000s, longest 1.000s
      barn waited   mean 0.800s, median 1.000s, 99% 1.000s, longest 1.000s

    """
  expect_report(lines, expected, "--at-once")
}

test "--at-once goes on after a takeover" with scenarios {
  lines = """
    1s visit 7
    1s divert 9 1h
    3s crash A 10s
    9s visit 7
    9500ms divert 9 1m
    """
  expected = """
    00:00:00.000  A has B as its standby
    00:00:02.000  A releases: milk cow 7 into the tank (held 1.000s)
    00:00:02.000  A releases: divert cow 9's milk until 01:00:01.000 (held 1.000s)
    00:00:03.000  A crashes
    00:00:06.500  B takes over for term 1 from checkpoint 0.2, with 1 diversion in force
    00:00:06.500  B has C as its standby
    00:00:09.000  B releases: turn cow 7 away (held 0.000s)
    00:00:09.500  B releases: divert cow 9's milk until 00:01:09.500 (held 0.000s)
    00:00:13.000  A is back

    Summary at 00:00:22.000
      requests     visits 2, orders 2, unanswered 0
      checkpoints  saved 10, of them full 2, pages 32
      faults       crashes 1, cuts 0, takeovers 1
    Released commands: 4
      milk into the tank   1
      milk into the drain  0
      turn away            1
      divert               2
    Discarded work
      held commands        0
      partial checkpoints  0, with 0 pages
    Added delay
      command held  mean 0.500s, median 0.000s, 99% 1.000s, longest 1.000s
      barn waited   mean 0.500s, median 0.000s, 99% 1.000s, longest 1.000s

    """
  expect_report(lines, expected, "--at-once")
}

test "--at-once doesn't wait for another cow's checkpoint" with scenarios {
  lines = """
    1s visit 7
    3s cut standby 3s
    3500ms visit 20
    5s visit 7
    """
  expected = """
    00:00:00.000  A has B as its standby
    00:00:02.000  A releases: milk cow 7 into the tank (held 1.000s)
    00:00:03.000  B is cut off for 3s
    00:00:05.000  A releases: turn cow 7 away (held 0.000s)
    00:00:06.000  A releases: milk cow 20 into the tank (held 2.500s)

    Summary at 00:00:15.000
      requests     visits 3, orders 0, unanswered 0
      checkpoints  saved 8, of them full 1, pages 18
      faults       crashes 0, cuts 1, takeovers 0
    Released commands: 3
      milk into the tank   2
      milk into the drain  0
      turn away            1
      divert               0
    Discarded work
      held commands        0
      partial checkpoints  0, with 0 pages
    Added delay
      command held  mean 1.166s, median 1.000s, 99% 2.500s, longest 2.500s
      barn waited   mean 1.166s, median 1.000s, 99% 2.500s, longest 2.500s

    """
  expect_report(lines, expected, "--at-once")
}

test "--at-once changes nothing while no standby holds the answer's cause" with scenarios {
  lines = each(
    // The longer order isn't in a checkpoint yet, and may be lost.
    "1s divert 7 4d\n1200ms divert 7 1h\n",
    "1s divert 7 4d\n1200ms divert 7 1h\n1500ms crash A 1m\n5s visit 7\n",
    // Its checkpoint is held up, and the barn repeats it.
    "1s divert 7 4d\n1500ms cut standby 2500ms\n3s divert 7 1h\n",
    // The standby has become the primary, and has none of its own.
    "1s visit 7\n1s divert 9 1h\n3s crash A 1m\n3s crash C 7s\n9s visit 7\n9s divert 9 1m\n",
  )
  with_tool(() => {
    write_file("day.barn", lines)
    held = run_command("day.barn --latency 0s --loss 0 --repeats 0")
    expect held.stdout.contains("unanswered 0\n")
    expect run_command("day.barn --latency 0s --loss 0 --repeats 0 --at-once") == held
  })
}

test "--at-once answers and counts each copy of a request" with scenarios {
  with_tool(() => {
    write_file("day.barn", "1s visit 7\n5s visit 7\n")
    report = run_command("day.barn --latency 0s --loss 0 --repeats 100 --at-once").stdout
    expect report.count("00:00:05.000  A releases: turn cow 7 away (held 0.000s)\n") == 2
    expect report.contains("  turn away            2\n")
  })
}

test "--at-once works on a made-up day, and is in --help" with scenarios {
  with_tool(() => {
    report = run_command("--for 12h --interval 1m --crashes 0 --cuts 0 --at-once").stdout
    expect report.count(" away (held 0.000s)") == report.count(" away (held ") > 0
    expect run_command("--help").stdout.contains("\n  --at-once ")
  })
}

// A second copy of B's last acknowledgment reaches A after B has taken over and enlisted C.
test "an ousted primary's milk for the tank doesn't follow its successor's confirmation"
    with scenarios {
  (seed, sent) = each((17320, "4.768976s"), (32868, "4.764407s"))
  lines = """
    245ms crash B 0s
    1s visit 7
    1.9s cut A 2.8s
    {sent} divert 7 4d
    4.781s cut A 40ms
    """
  with_tool(() => {
    write_file("day.barn", lines)
    options = "--cows 8 --loss 10 --repeats 50 --seed {seed} {each("", "--at-once")}"
    (before, after) = run_command("day.barn {options}").stdout.cut_text(" B releases: divert ")
    expect after is some(rest) and not rest.contains(" releases: milk cow 7 into the tank ")
    expect before.contains(" A releases: milk cow 7 into the tank ")
  })
}

test "treated milk is reported, though its order was lost with the primary" with scenarios {
  lines = """
    1.7s divert 7 4d
    1.8s crash primary 1m
    5s visit 7
    """
  expected = """
    00:00:00.000  A has B as its standby
    00:00:01.800  A crashes
    00:00:01.800  A discards: divert cow 7's milk until 96:00:01.700
    00:00:04.500  B takes over for term 1 from checkpoint 0.1, with 0 diversions in force
    00:00:04.500  B has C as its standby
    00:00:06.500  B releases: milk cow 7 into the tank (held 1.500s)
    00:00:06.500  barn puts cow 7's treated milk into the tank
    00:00:08.500  B releases: divert cow 7's milk until 96:00:01.700 (held 1.800s)
    00:01:01.800  A is back

    Summary at 00:01:10.800
      requests     visits 1, orders 1, unanswered 0
      checkpoints  saved 35, of them full 2, pages 32
      faults       crashes 1, cuts 0, takeovers 1
    Released commands: 2
      milk into the tank   1
      milk into the drain  0
      turn away            0
      divert               1
    Discarded work
      held commands        1
      partial checkpoints  0, with 0 pages
    Added delay
      command held  mean 1.650s, median 1.500s, 99% 1.800s, longest 1.800s
      barn waited   mean 4.150s, median 1.500s, 99% 6.800s, longest 6.800s
    Treated milkings in the tank: 1

    """
  expect_report(lines, expected)
}

test "a lift that no controller has yet frees her milk, unless it's sent after she arrives"
    with scenarios {
  lines = """
    1.7s divert 7 4d
    1.7s divert 20 until-lifted
    1.8s crash primary 1m
    4.4s lift 7
    5s visit 7
    5.2s visit 20
    5.201s lift 20
    """
  expected = """
    00:00:00.000  A has B as its standby
    00:00:01.800  A crashes
    00:00:01.800  A discards: divert cow 7's milk until 96:00:01.700
    00:00:01.800  A discards: divert cow 20's milk until lifted
    00:00:04.500  B takes over for term 1 from checkpoint 0.1, with 0 diversions in force
    00:00:04.500  B has C as its standby
    00:00:06.500  B releases: milk cow 7 into the tank (held 1.500s)
    00:00:06.500  B releases: milk cow 20 into the tank (held 1.300s)
    00:00:06.500  B releases: lift cow 20's orders sent before 00:00:05.201 (held 1.299s)
    00:00:06.500  barn puts cow 20's treated milk into the tank
    00:00:08.500  B releases: divert cow 7's milk until 96:00:01.700 (held 1.800s)
    00:00:08.500  B releases: divert cow 20's milk until lifted (held 1.800s)
    00:00:08.500  B releases: lift cow 7's orders sent before 00:00:04.400 (held 1.600s)
    00:01:01.800  A is back

    Summary at 00:01:10.800
      requests     visits 2, orders 2, lifts 2, unanswered 0
      checkpoints  saved 35, of them full 2, pages 34
      faults       crashes 1, cuts 0, takeovers 1
    Released commands: 6
      milk into the tank   2
      milk into the drain  0
      turn away            0
      divert               2
      lift                 2
    Discarded work
      held commands        2
      partial checkpoints  0, with 0 pages
    Added delay
      command held  mean 1.549s, median 1.500s, 99% 1.800s, longest 1.800s
      barn waited   mean 3.633s, median 1.500s, 99% 6.800s, longest 6.800s
    Treated milkings in the tank: 1

    """
  expect_report(lines, expected)
}

test "--summary counts each milking that's treated when the barn acts, once" with scenarios {
  lines = """
    1.8s crash primary 1m
    2.1s visit 7
    2.1s visit 20
    2.1s visit 41
    4.3s divert 7 1h
    4.4s divert 7 4d
    4.4s divert 20 0s
    6.501s divert 41 4d
    """
  expected = """
    Summary at 00:01:10.800
      requests     visits 3, orders 4, unanswered 0
      checkpoints  saved 35, of them full 2, pages 36
      faults       crashes 1, cuts 0, takeovers 1
    Released commands: 7
      milk into the tank   3
      milk into the drain  0
      turn away            0
      divert               4
    Discarded work
      held commands        0
      partial checkpoints  0, with 0 pages
    Added delay
      command held  mean 1.799s, median 1.900s, 99% 1.999s, longest 1.999s
      barn waited   mean 3.942s, median 4.200s, 99% 4.400s, longest 4.400s
    Treated milkings in the tank: 2

    """
  expect_report(lines, expected, "--summary")
}

test "treated milk is reported on the default network, and with a long interval" with scenarios {
  (lines, options) = each(
    ("1.7s divert 7 4d\n1.8s crash primary 1m\n5s visit 7\n", "--loss 0"),
    ("1s divert 7 4d\n30m visit 7\n", "--interval 1h --seed 2"),
  )
  with_tool(() => {
    write_file("day.barn", lines)
    ran = run_command("day.barn {options}")
    expect ran.exit_code == 0 and ran.stdout.ends_with("\nTreated milkings in the tank: 1\n")
    expect ran.stdout.count("  barn puts cow 7's treated milk into the tank\n") == 1
  })
}

test "an order counts if it's sent at the moment that the barn acts, and no later" with scenarios {
  // This seed loses the order, which would otherwise recall her answer.
  (sent, options, count) = each(("2s", "--loss 10 --seed 13", 1), ("2s1us", "--loss 0", 0))
  with_tool(() => {
    write_file("day.barn", "1s visit 7\n{sent} divert 7 4d\n")
    report = run_command("day.barn --latency 0s --cows 8 {options}").stdout
    expect report.contains("00:00:02.000  A releases: milk cow 7 into the tank ")
    expect report.count("00:00:02.000  barn puts cow 7's treated milk into the tank\n") == count
    expect report.count("Treated milkings") == count
  })
}

test "an order that's sent three times is confirmed three times" with scenarios {
  lines = """
    1s divert 7 until-lifted
    5s divert 7 until-lifted
    7.5s divert 7 until-lifted
    """
  expected = """
    00:00:00.000  A has B as its standby
    00:00:02.000  A releases: divert cow 7's milk until lifted (held 1.000s)
    00:00:05.000  A releases: divert cow 7's milk until lifted (held 0.000s)
    00:00:07.500  A releases: divert cow 7's milk until lifted (held 0.000s)

    Summary at 00:00:16.500
      requests     visits 0, orders 3, unanswered 0
      checkpoints  saved 9, of them full 1, pages 16
      faults       crashes 0, cuts 0, takeovers 0
    Released commands: 3
      milk into the tank   0
      milk into the drain  0
      turn away            0
      divert               3
    Discarded work
      held commands        0
      partial checkpoints  0, with 0 pages
    Added delay
      command held  mean 0.333s, median 0.000s, 99% 1.000s, longest 1.000s
      barn waited   mean 0.333s, median 0.000s, 99% 1.000s, longest 1.000s

    """
  expect_report(lines, expected, "--at-once")
}

test "an order isn't repeated early because the same one was sent before" with scenarios {
  lines = """
    1.9s divert 7 until-lifted
    2.5s crash primary 1m
    3s divert 7 until-lifted
    """
  expected = """
    00:00:00.000  A has B as its standby
    00:00:02.000  A releases: divert cow 7's milk until lifted (held 0.100s)
    00:00:02.500  A crashes
    00:00:06.500  B takes over for term 1 from checkpoint 0.2, with 1 diversion in force
    00:00:06.500  B has C as its standby
    00:00:08.500  B releases: divert cow 7's milk until lifted (held 0.500s)
    00:01:02.500  A is back

    Summary at 00:01:11.500
      requests     visits 0, orders 2, unanswered 0
      checkpoints  saved 35, of them full 2, pages 32
      faults       crashes 1, cuts 0, takeovers 1
    Released commands: 2
      milk into the tank   0
      milk into the drain  0
      turn away            0
      divert               2
    Discarded work
      held commands        0
      partial checkpoints  0, with 0 pages
    Added delay
      command held  mean 0.300s, median 0.100s, 99% 0.500s, longest 0.500s
      barn waited   mean 2.800s, median 0.100s, 99% 5.500s, longest 5.500s

    """
  expect_report(lines, expected)
}

test "sixty of the same order release sixty commands" with scenarios {
  with_tool(() => {
    write_file(
      "day.barn",
      List.filled_by(60, index => "{index + 1}s divert 7 until-lifted\n").join(""),
    )
    ran = run_command("day.barn --interval 500ms --at-once --latency 0s --loss 0 --repeats 0")
    expect ran.stdout.contains("\nReleased commands: 60\n")
  })
}

test "a lone CR ends a line and a comment" with scenarios {
  lines = "# a day\r1s divert 7 4d # treated\r\r5s visit 7\r\n5.5s visit 20\n"
  expected = """
    00:00:00.000  A has B as its standby
    00:00:02.000  A releases: divert cow 7's milk until 96:00:01.000 (held 1.000s)
    00:00:06.000  A releases: milk cow 7 into the drain (held 1.000s)
    00:00:06.000  A releases: milk cow 20 into the tank (held 0.500s)

    Summary at 00:00:14.500
      requests     visits 2, orders 1, unanswered 0
      checkpoints  saved 8, of them full 1, pages 18
      faults       crashes 0, cuts 0, takeovers 0
    Released commands: 3
      milk into the tank   1
      milk into the drain  1
      turn away            0
      divert               1
    Discarded work
      held commands        0
      partial checkpoints  0, with 0 pages
    Added delay
      command held  mean 0.833s, median 1.000s, 99% 1.000s, longest 1.000s
      barn waited   mean 0.833s, median 1.000s, 99% 1.000s, longest 1.000s

    """
  expect_report(lines, expected)
}

test "an error's line number counts each CR, LF and CRLF once" with scenarios {
  with_tool(() => {
    write_file("day.barn", "# a day\r1s visit 7\r\n\r2s visit 0\n")
    expect run_command("day.barn") == CommandResult {
      exit_code: 2,
      stderr: "barn: line 4: expected the number of a cow in the herd (see --cows)\n",
    }
  })
}

test "a huge time is called too long" with scenarios {
  line =
    each("300000y visit 7", "99999999999999999999d visit 7", "1s divert 7 99999999999999999999d")
  with_tool(() => {
    write_file("day.barn", "{line}\n")
    expect run_command("day.barn")
      == CommandResult { exit_code: 2, stderr: "barn: line 1: expected a time of at most 100y\n" }
  })
}
