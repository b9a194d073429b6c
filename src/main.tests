// These run the real main on a simulated machine. The tests that use them are in end_to_end/, with
// a file for each subject.
import server/scenarios { CommandResult, run_command, write_file }
import ./figures { Figures }

pub const torn: [u8] = embed "../examples/torn.barn"

// With no latency, each time in a report can be worked out by hand.
pub const perfect_network = "--latency 0s --loss 0 --repeats 0"

pub fn run(options: Str) -> CommandResult { on_new_machine(() => run_command(options)) }

pub fn run_script(lines: [u8], options: Str = "") -> CommandResult {
  on_new_machine(() => {
    write_file("day.barn", lines)
    run_command("day.barn {options}")
  })
}

fn on_new_machine(command: fn() -> CommandResult) -> CommandResult {
  var ran: CommandResult? = none
  scenarios.run(main, autostart: false, () => { ran = command() })
  ran else panic("the scene runs to its end")
}

// Plays the script on a perfect network, and compares all that it prints.
pub fn expect_report(lines: Str, timeline_lines: Str, totals: Figures, options: Str = "") {
  expect run_script(lines, "{perfect_network} {options}") == report(timeline_lines, totals)
}

pub fn report(timeline_lines: Str, totals: Figures) -> CommandResult {
  CommandResult { stdout: "{timeline_lines}\n\n{figures.laid_out(totals)}\n" }
}

pub fn refusal(message: Str) -> CommandResult {
  CommandResult { exit_code: 2, stderr: "barn: {message}\n" }
}
