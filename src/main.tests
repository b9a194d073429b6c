// These tests run the real main on a simulated machine.
import server/scenarios { CommandResult, run_command }

fn with_tool(scene: fn()) { scenarios.run(main, autostart: false, scene) }

test "a seed repeats its run, and another seed doesn't" with scenarios {
  with_tool(() => {
    first = run_command("--for 20m --seed 7")
    expect first.exit_code == 0 and first.stdout.contains(" takes over for term 1 ")
    expect run_command("--for 20m --seed 7") == first
    expect run_command("--for 20m --seed 8") != first
  })
}

test "--summary prints just the end of the report" with scenarios {
  with_tool(() => {
    short = run_command("--for 20m --summary").stdout
    expect short.starts_with("Summary at ")
    expect run_command("--for 20m").stdout.ends_with("\n\n{short}")
  })
}

test "an idle barn only copies checkpoints" with scenarios {
  with_tool(() => {
    expected = """
      00:00:00.000  A has B as its standby

      Summary at 00:00:09.000
        requests     visits 0, orders 0, unanswered 0
        checkpoints  saved 5, of them full 1, pages 15
        faults       crashes 0, cuts 0, takeovers 0
      Released commands: 0
        milk into the tank   0
        milk into the drain  0
        turn away            0
        divert               0
      Discarded work
        held commands        0
        partial checkpoints  0, with 0 pages
      Added delay
        command held  none
        barn waited   none

      """
    expect run_command("--for 0s --orders 0 --crashes 0 --cuts 0 --latency 0s --loss 0")
      == CommandResult { stdout: expected }
  })
}

test "an option that's out of range is refused" with scenarios {
  with_tool(() => {
    for option in [
      "--cows 0", "--interval 0s", "--loss 101", "--for=-1s", "--latency=-1s", "--cuts=-1",
    ] {
      refusal = run_command(option)
      expect refusal.exit_code == 2
        and refusal.stdout == ""
        and refusal.stderr.starts_with("barn: --")
    }
  })
}
