# barn
This program simulates a robotic milking barn whose controller can crash. The controller decides
which cows may be milked, and whether their milk goes into the tank or the drain. It must never
forget an order to keep a treated cow's milk out of the tank.

So there are three controllers, called A, B and C. The *primary* makes the decisions, and every two
seconds it copies the changed pages of its memory to a *standby*. That copy is a *checkpoint*. The
primary holds each command until its checkpoint is acknowledged, and only then *releases* it to the
barn. The third controller is a spare. If the primary goes silent, an *arbiter* lets the standby
take over, which begins a new *term*.

You give the program visits, orders and faults. It plays them over a lossy network, and reports the
released commands, the discarded work and the delay that holding adds.

## Playing a script
Each line of a script has a time since the start, and one incident. `#` begins a comment.

| Line | What happens |
|-|-|
| `15s visit 7` | Cow 7 asks to be milked. She's turned away within six hours of her last milking. |
| `1s divert 7 4d` | An *order* sends her milk to the drain for four days. |
| `1s divert 7 until-lifted` | This order has no end of its own. |
| `2h lift 7` | A *lift* ends her orders that were sent before now. |
| `3s crash primary 1m` | It's down for a minute. You can also name `standby`, `A`, `B`, `C` or `arbiter`. |
| `3s crash mid-copy 1m` | The primary crashes when it's next partway through sending a checkpoint. |
| `30s cut primary 10s` | It's cut off from the other nodes, but still reaches the barn. |

An order *covers* each visit of its cow that begins before the order's own end. A lift *frees* a
visit from an order if it was sent after the order, and no later than the visit began. An order or a
lift is *confirmed* once a primary releases its answer.

This script is examples/torn.barn:

    # The primary crashes while a checkpoint is on its way, and later its successor is cut off.
    1s   divert 7 4d         # acknowledged before the crash
    2.5s divert 20 2d        # these two are in the checkpoint that's torn
    3s   visit 41
    3s   crash mid-copy 20s
    15s  visit 7
    30s  cut primary 10s     # it goes on deciding, but can release nothing
    31s  visit 20

Build the program, and play the script on a network with no delay and no loss:

    stet build
    tmp/main examples/torn.barn --latency 0s --loss 0

It prints a timeline and a summary:

    00:00:00.000  A has B as its standby
    00:00:02.000  A releases: divert cow 7's milk until 96:00:01.000 (held 1.000s)
    00:00:04.000  A crashes
    00:00:04.000  A discards: divert cow 20's milk until 48:00:02.500
    00:00:04.000  A discards: milk cow 41 into the tank
    00:00:08.500  B discards partial checkpoint 0.3 (0 pages had arrived)
    00:00:08.500  B takes over for term 1 from checkpoint 0.2, with 1 diversion in force
    00:00:08.500  B has C as its standby
    00:00:10.500  B releases: divert cow 20's milk until 48:00:02.500 (held 0.500s)
    00:00:10.500  B releases: milk cow 41 into the tank (held 0.000s)
    00:00:16.500  B releases: milk cow 7 into the drain (held 1.500s)
    00:00:24.000  A is back
    00:00:30.000  B is cut off for 10s
    00:00:33.000  C takes over for term 2 from checkpoint 1.11, with 2 diversions in force
    00:00:33.000  C has A as its standby
    00:00:35.000  C releases: milk cow 20 into the drain (held 1.500s)
    00:00:44.000  B finds that it was replaced, and steps down
    00:00:44.000  B discards: milk cow 20 into the drain

    Summary at 00:00:49.000
      requests     visits 3, orders 2, unanswered 0
      checkpoints  saved 21, of them full 3, pages 50
      faults       crashes 1, cuts 1, takeovers 2
    Released commands: 5
      milk into the tank   1
      milk into the drain  2
      turn away            0
      divert               2
    Discarded work
      held commands        3
      partial checkpoints  1, with 0 pages
    Added delay
      command held  mean 0.900s, median 1.000s, 99% 1.500s, longest 1.500s
      barn waited   mean 4.400s, median 4.000s, 99% 8.000s, longest 8.000s

## Reading the report
Controller A confirms cow 7's order, and then crashes while it's sending checkpoint 0.3, the third
of term 0. It discards the two commands that it still held. B takes over from the last whole
checkpoint, which has cow 7's order, so her milk is still drained. The barn repeats its other two
requests, and B answers them. Later B is cut off and replaced by C, so B's answer for cow 20 never
leaves.

The summary counts what the barn asked, what the standbys saved and what went wrong. The rest shows
what holding costs.

- **Released commands** are the timeline's `releases` lines. Here all five requests got one each.
- **Discarded work** is its `discards` lines, which are three commands and one torn checkpoint.
- **Command held** runs from a decision to its release, which is the delay that holding adds.
- **Barn waited** runs from a request to its answer, so it includes lost packets and takeovers. No
  command here was held for over 1.5 seconds, but cow 20's order waited 8.

Treated milk can still reach the tank if it's released before its order is confirmed. The timeline
then says `barn puts cow 7's treated milk into the tank`, and the summary ends with `Treated
milkings in the tank: 1`.

## Other ways to run it
With no script, the program makes up a day of 120 cows and 8 crashes from a seed.

    tmp/main --summary --interval 500ms   # just the summary, with more frequent checkpoints
    tmp/main --loss 30 --seed 5           # another day, on a bad network
    tmp/main --help                       # every option

With `--at-once`, two kinds of answer aren't held if a standby already has their cause. One turns a
cow away, and the other confirms an order when she already has one that ends no sooner.

The exit code is 0 after a run, even one with treated milk in the tank, and 2 for a wrong option or
script. NOTES.md has the other codes, the limits and the finer rules.

A day of 100,000 cows takes about a second and 75 MB. Two days of a million cows, orders and lifts
(slow/largest.sh) take about a minute and 1.5 GB, and have ranged from 45 to 75 seconds. Every
checkpoint and resend is simulated, so a long run or a long outage is slow even if little happens.
A year of 120 cows with 10,000 faults takes about 10 seconds, and so does a cut that lasts 30 days.

## Finding your way in src/
- herd.stet and diversion.stet decide who is milked, and where her milk goes.
- primary.stet holds commands and sends checkpoints. If an order comes while it holds that milk for
  the tank, it *recalls* that command, and holds "into the drain" in its place.
- standby.stet saves whole checkpoints, and controller.stet moves between the two roles.
- arbiter.stet knows the *keeper*, which is the controller that has every acknowledged checkpoint.
  Only the keeper may take over. No new standby can enlist while the arbiter is away, so the barn
  may wait for it, even with all three controllers up.
- cluster.stet joins the nodes up, and has the main claims. Their proofs are in safety/.
- simulation.stet drives the cluster, with the help of agenda, barn, faults and network.
- end_to_end/ tests whole reports, and random_runs.tests checks random runs with audits.tests.

## What's proved
`stet prove --thorough` proves these rules of the cluster's real code, with or without `--at-once`.
Packets may be lost, repeated or overtaken, timers may fire at any time, and a controller may crash
between any two steps.

**Nothing that's released is forgotten.**

- From a command's release on, the keeper's disk holds the state that caused it, or a later one.
  That includes the orders behind a drain, and a lift that let milk into the tank. The keeper is
  never the controller that's releasing it, though it may be down.
- A disk always holds one whole checkpoint, and a takeover loads just that.
- The current term's primary has every confirmed lift. It keeps every order that's confirmed, or
  that a released drain was under, in force until it ends.
- A controller takes over only in a term that the arbiter gave it, and no term has two primaries.

**Milk that an order covers isn't released into the tank,** unless a lift frees the visit, in three
cases.

- No controller releases it if the order was confirmed before any of them heard of the visit.
- A primary doesn't release it for the rest of its term, once the order has reached it.
- No controller releases it once the order is confirmed, even if the cow was already waiting.
  **This case alone rests on how long a packet takes,** and on time never going back. A new primary
  confirms no order for three times `--latency`, and no packet may take longer than that.

**No milk is wasted without an order, and each cow gets her rest.**

- Milk is drained only under an order that the barn sent. A lift that frees the visit is obeyed if
  the primary had it when it decided, or if it was confirmed before any controller heard of the
  visit.
- A cow is turned away only because of another visit of hers.
- No cow is milked at two visits that begin less than six hours apart. That goes by her arrivals, so
  after a long wait at the gate the milkings themselves can be seconds apart.

**Every command is accounted for.**

- Every released command answers a request. A primary holds an answer to each request that reaches
  it, apart from the two kinds that `--at-once` releases, which change nothing.
- A held command stays held until it's released or reported as discarded, once. It's discarded only
  by a recall, a crash or news of a later term, and an order recalls just what it covers.
- A primary never holds both the tank and the drain for one visit. But a repeat of the visit can be
  answered differently, so both may be released, one after the other.
- A primary's next checkpoint is for all that it holds. If it's still waiting when that's
  acknowledged, those commands leave, unless one is an order that a new primary can't yet confirm.

**Smaller parts are right for the values that they're given.** These include each decision and what
it records, the way that lifts end orders, the date that the barn puts on an order, which visits
count as treated, the network's longest delay, each held time, and the mean and percentiles. A
partial checkpoint that's given up is always reported, and a `standby` fault never picks the
primary. No script can make its reader panic, and no index, sum or conversion in src/ can fail,
apart from counters that would pass 2^63 and the checks below.

### What the proofs rest on
They take for granted that a disk survives a crash and is written in one step, and that no packet is
altered. Every rule about lifts goes by the date on an order. The proofs stop at the cluster's edge,
so they say nothing of how the simulator feeds it, which answer the barn obeys, or what's printed.
Nor do they cover running out of memory, or a panic in a library that the script's reader doesn't
call.

The program checks a few things as it runs, and panics if one is false. The barn asks only about
cows in the herd, and a saved page fits the standby's memory. No forgotten packet is delivered, and
the arbiter sends none to itself. There are fewer than 2^56 terms, 2^56 checkpoints in a term, and
2^63 discarded pages.

## What's only tested
`stet test --thorough --scripts` tests these, and none of them is proved.

- Takeovers and acknowledgments do come, so every request is answered once the faults stop.
- The simulator hands on requests, commands and `--at-once` faithfully. It tells the cluster the
  network's longest delay, and delivers each packet on time.
- The barn dates each order from all of that cow's lifts. It repeats each request at its own pace,
  and only until it's answered.
- The report has the right words, counts and delays, and shows each treated milking just once.
- Commands that are released or discarded together are in the order of their decisions.
- A `mid-copy` crash strikes the primary and tears its checkpoint.
- The network, the clock, a script's lines, the made-up day and the limits work as described.
