// Reads the command line, runs one simulation and prints its report.
must only panic explicitly

import cli
import io
import random
import ./network { Conditions, Network, Percent }
import ./plan { Plan }
import ./random_plan { Recipe }
import ./script
import ./simulation
import ./summary { Summary }
import ./timeline

// The herd and the whole plan are kept in memory, and these limits keep the plan to about 1 GB.
const max_count = 1_000_000
const max_cow_time = 24h * 2_000_000

// A run may go on for some 5,000 of these after its plan, and that has to fit on the clock.
const longest_wait = 24h * 365

type HerdSize = Int where 1 <= it <= max_count
type Count = Int where 0 <= it <= max_count
type Length = Duration where 0s <= it <= plan.longest_time, "has to be from 0s to 100y"
type Latency = Duration where 0s <= it <= longest_wait, "has to be from 0s to 1y"
type Interval = Duration where 0s < it <= longest_wait, "has to be more than 0s, and at most 1y"

// Simulates a milking barn whose controller holds each command until its standby has a checkpoint.
// In a script, `1s divert 7 until-lifted` is an order with no end of its own, and `2h lift 7` ends
// the orders for cow 7 that were sent before then.
// With --at-once, turning a cow away and confirming an order that adds nothing aren't held, so long
// as a standby has acknowledged the milking or the order that's behind them.
data Options {
  script: cli.File?,  // play this file, and ignore --for, --orders, --lifts, --crashes and --cuts
  cows: HerdSize = 120,  // the size of the herd
  length: Length = 24h,  // how long cows keep arriving
  orders: Count = 12,  // how many orders to divert milk
  lifts: Count = 0,  // how many lifts, each ending a cow's earlier orders
  crashes: Count = 8,  // how many controllers crash
  cuts: Count = 3,  // how many times a node is cut off
  interval: Interval = 2s,  // the time between checkpoints
  latency: Latency = 20ms,  // how long a packet takes, on average
  loss: Percent = 2,  // the percentage of packets that are lost
  repeats: Percent = 1,  // the percentage of packets that arrive twice
  seed: Int = 1,  // the same seed gives the same run
  at_once: Bool,  // don't hold an answer that has nothing new to record
  summary: Bool,  // leave out the timeline
}
  where script is not none or length * cows <= max_cow_time,
    "--cows times the days of --for can be at most 2,000,000"

Options is cli.Cli { script as "SCRIPT", length as "--for" }

fn make_plan(options: Options) -> Plan {
  if options.script is some(file) { return script.parse(io.read_text(file.path()), options.cows) }

  recipe = Recipe {
    herd_size: options.cows,
    length: options.length,
    orders: options.orders,
    lifts: options.lifts,
    crashes: options.crashes,
    cuts: options.cuts,
  }

  // The network has its own stream, so that a seed gives the same plan on any network.
  random_plan.make(recipe, random.stream(options.seed, 0))
}

fn simulate_and_print(the_plan: Plan, options: Options) {
  conditions = Conditions { latency: options.latency, loss: options.loss, repeats: options.repeats }
  wires = Network(conditions, random.stream(options.seed, 1))
  var totals = Summary()
  simulation.run(the_plan, wires, conditions.timing(options.interval), options.at_once, entry => {
    totals.add(entry)
    if not options.summary and timeline.line(entry) is some(line) { Console.print(line) }
  })

  if not options.summary { Console.print("") }
  Console.print(totals.report())
}

fn main() -> u8 {
  options = cli.read<Options>("barn") catch e { return cli.report(e) }
  the_plan = make_plan(options) catch e {
    return match e {
      script.BadLine(bad) => io.report(2, "barn: line {bad.number}: {bad.problem.message}")
      io.Error(reason) => io.report(2, "barn: {reason}")
    }
  }

  simulate_and_print(the_plan, options) catch simulation.OutOfTime(_) {
    return io.report(1, "barn: the run isn't over when the clock stops, at 18,000 years")
  }

  0
}
