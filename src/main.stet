// Reads the command line, runs one simulation and prints its report.
import cli
import io
import random
import ./herd { Cow }
import ./network { Conditions, Network, Percent }
import ./plan { Plan }
import ./random_plan { Recipe }
import ./script
import ./simulation
import ./summary { Summary }
import ./timeline

type Length = Duration where it >= 0s, "can't be negative"
type Interval = Duration where it > 0s, "has to be more than 0s"

// Simulates a milking barn whose controller holds each command until its standby has a checkpoint.
data Options {
  script: cli.File?,        // play this file, and ignore --for, --orders, --crashes and --cuts
  cows: Cow = 120,          // the size of the herd
  length: Length = 24h,     // how long cows keep arriving
  orders: Size = 12,        // how many orders to divert milk
  crashes: Size = 8,        // how many controllers crash
  cuts: Size = 3,           // how many times a node is cut off
  interval: Interval = 2s,  // the time between checkpoints
  latency: Length = 20ms,   // how long a packet takes, on average
  loss: Percent = 2,        // the percentage of packets that are lost
  repeats: Percent = 1,     // the percentage of packets that arrive twice
  seed: Int = 1,            // the same seed gives the same run
  summary: Bool,            // leave out the timeline
}

Options is cli.Cli { script as "SCRIPT", length as "--for" }

fn make_plan(options: Options) -> Plan {
  if options.script is some(file) { return script.parse(io.read_text(file.path()), options.cows) }

  recipe = Recipe {
    herd_size: options.cows,
    length: options.length,
    orders: options.orders,
    crashes: options.crashes,
    cuts: options.cuts,
  }

  // The network has its own stream, so that a seed gives the same plan on any network.
  random_plan.make(recipe, random.stream(options.seed, 0))
}

fn simulate_and_print(the_plan: Plan, options: Options) {
  conditions = Conditions { latency: options.latency, loss: options.loss, repeats: options.repeats }
  wires = Network(conditions, random.stream(options.seed, 1))
  var totals = Summary()
  simulation.run(the_plan, wires, conditions.timing(options.interval), entry => {
    totals.add(entry)
    if not options.summary and timeline.line(entry) is some(line) { Console.print(line) }
  })

  if not options.summary { Console.print("") }
  Console.print(totals.report())
}

fn main() -> u8 {
  options = cli.read<Options>("barn") catch e { return cli.report(e) }
  the_plan = make_plan(options) catch e {
    return match e {
      script.BadLine(bad) => io.report(2, "barn: line {bad.number}: {bad.problem.message}")
      io.Error(reason) => io.report(2, "barn: {reason}")
    }
  }

  simulate_and_print(the_plan, options)
  0
}
