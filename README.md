# barn
Simulates a robotic milking barn whose herd controller runs ahead of its standby, and holds each
outgoing command until the checkpoint that produced it is safely copied. It plays visits, orders and
crashes over a lossy network, and reports the released commands, discarded work and added delay.

## Running it
`stet build` writes the program to tmp/main.

    tmp/main                                  # a made-up day: 120 cows, 8 crashes
    tmp/main --summary --interval 500ms       # just the totals, with more frequent checkpoints
    tmp/main --summary --loss 30 --seed 5     # another day, on a bad network
    tmp/main examples/torn.barn --loss 0      # a script
    tmp/main --help

The script's report begins:

    00:00:00.067  A has B as its standby
    00:00:02.055  A releases: divert cow 7's milk until 96:00:01.000 (held 1.039s)
    00:00:04.011  A crashes
    00:00:04.011  A discards: divert cow 20's milk until 48:00:02.500
    00:00:04.011  A discards: milk cow 41 into the tank
    00:00:08.548  B discards partial checkpoint 0.3 (1 page had arrived)
    00:00:08.548  B takes over for term 1 from checkpoint 0.2, with 1 diversion in force

In the summary, *command held* runs from a decision to its release, which is the delay that holding
adds. *Barn waited* runs from a request to its answer, so it includes lost packets and takeovers.
The exit code is 0 after any run, and 2 for a wrong option or script.

Each line of a script is a time since the start and one incident. `#` begins a comment.

| Line | What happens |
|-|-|
| `15s visit 7` | Cow 7 asks to be milked. |
| `1s divert 7 4d` | Her milk is ordered to the drain for four days. |
| `3s crash primary 1m` | It's down for a minute. Or name `standby`, `A`, `B`, `C` or `arbiter`. |
| `3s crash mid-copy 1m` | The primary crashes when it's next partway through sending a checkpoint. |
| `30s cut primary 10s` | It's cut off from the other nodes, but still reaches the barn. |

## How it works
There are three controllers (a primary, its standby and a spare) and an arbiter.

- **The primary** (src/primary.stet) decides each request at once by the herd's rules
  (src/herd.stet), and holds the command. Every two seconds it sends the pages that changed, and the
  acknowledgment releases what was decided before them. If the standby goes silent, it sends a full
  checkpoint to the spare.
- **The standby** (src/standby.stet) collects pages on the side, and saves them only when it has
  them all. If the primary goes silent, it asks to take over (src/controller.stet).
- **The arbiter** (src/arbiter.stet) acknowledges a new standby's first checkpoint on its behalf. So
  it always knows the *keeper*, the controller that has everything acknowledged, and lets only that
  one take over. Each takeover begins a new *term*, and the new primary acknowledges nothing more
  from the old one.

src/cluster.stet joins these up, and src/simulation.stet drives it.

## What's proved
These hold for the cluster's real code, in any order of steps: with packets lost, repeated or
overtaken, timers firing at any time, and crashes between any two steps. The claims are in
src/cluster.stet, and the argument is in src/safety/.

- When a command is released, and ever after, the keeper's disk holds the state that caused it, or a
  later one. The keeper is never the controller that's releasing it.
- A controller's disk always holds exactly the whole memory that a primary had at one checkpoint,
  and a takeover loads just that. So a partial checkpoint is never loaded.
- Every order whose confirmation has been released is in force in the current term's primary, even
  if an ousted primary released it late.
- A controller takes over only in a term that the arbiter gave it, and no term has two primaries.

Of each single decision (src/herd.stet), it's proved that milk isn't sent to the tank under an order
that's in the controller's memory, and that a cow isn't milked at a new visit within six hours of
her last milking in that memory.

The proofs take for granted that a disk survives a crash and is written in one step, and that no
packet is altered. They don't rule out a panic.

## What's only tested
- Those last two rules as the barn sees them, across whole runs with takeovers.
- That commands are released at all: every cow and order is answered once the faults stop.
- The simulated network and clock, the scripts, and the report's words and figures.

A day of 100,000 cows takes about 2 seconds and 75 MB. A year of 120 cows with 10,000 faults takes
about 15 seconds.
