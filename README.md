# barn
Simulates a robotic milking barn whose herd controller runs ahead of its standby, and holds each
outgoing command until the checkpoint that produced it is safely copied. It plays visits, orders,
lifts and crashes over a lossy network, and reports the released commands, discarded work and added
delay.

## Running it
`stet build` writes the program to tmp/main.

    tmp/main                                  # a made-up day: 120 cows, 8 crashes
    tmp/main --summary --interval 500ms       # just the totals, with more frequent checkpoints
    tmp/main --summary --loss 30 --seed 5     # another day, on a bad network
    tmp/main --lifts 5                        # the first day, with five lifts
    tmp/main --at-once                        # the first day, turning cows away with no hold
    tmp/main examples/torn.barn --loss 0      # a script
    tmp/main --help

The script's report begins:

    00:00:00.067  A has B as its standby
    00:00:02.055  A releases: divert cow 7's milk until 96:00:01.000 (held 1.039s)
    00:00:04.011  A crashes
    00:00:04.011  A discards: divert cow 20's milk until 48:00:02.500
    00:00:04.011  A discards: milk cow 41 into the tank
    00:00:08.511  B discards partial checkpoint 0.3 (1 page had arrived)
    00:00:08.548  B takes over for term 1 from checkpoint 0.2, with 1 diversion in force

In the summary, *command held* runs from a decision to its release, which is the delay that holding
adds. *Barn waited* runs from a request to its answer, so it includes lost packets and takeovers.

When an order reaches a primary, it recalls each "into the tank" that the primary holds for a visit
of that cow's that began before the order ends. The timeline says `A discards: milk cow 7 into the
tank`, and "into the drain" is held in its place. An answer that left before the order reached the
primary can't be recalled, so that milk can still go into the tank. The same goes for a new primary,
if the order was lost with the old one and the barn hasn't yet sent it again.

The report says when that happens. Milk is *treated* if the barn acts on "into the tank", and by
that moment, or at it, has sent an order that covers the visit and that no lift frees it from.
Neither order nor lift need have reached a controller. The timeline says `barn puts cow 7's treated
milk into the tank`, once for the visit, and the summary gains a last line, `Treated milkings in the
tank: 1`. The exit code is still 0.

Once an order's confirmation is released, no controller releases milk that it covers into the tank,
unless a lift frees that visit. **This rests on how long a packet can take,** which on the simulated
network is at most three times `--latency`, even for a second copy. An acknowledgment may still be
on its way to an ousted primary, so a new primary confirms no order for that long after it takes
over. An answer that was released before the confirmation can still reach the barn after it.

A *lift* ends each of a cow's orders that the barn first sent before it, as of when the barn first
sent the lift. Those orders still cover a visit that began before then. An order that's sent at the
same moment, or later, is untouched, so a lift and a new order of one hour leave just that hour. A
lift's confirmation is held like an order's, and reads `lift cow 7's orders sent before
02:00:00.000`. A lift recalls nothing, so a cow that arrives before it's confirmed may still be
drained. If the barn sent any lift, the summary counts lifts among its requests and commands.

`--lifts N` adds N lifts to a made-up day, and leaves the rest of its plan as it was. Each is for
the cow of a made-up order, at a time from that order to the end of `--for`. A script ignores it.

`--at-once`, for a script or a made-up day, releases two kinds of answer as soon as the request
reaches a primary: turning a cow away, and confirming an order when she already has one that ends no
sooner. A lifted order counts only up to its lift. These show `(held 0.000s)`, count in the totals
and both delays, add no page, and go ahead of held commands. So do their repeats. But no command may
leave before the standby holds its cause. So such an answer is held as usual if the milking, order
or lift behind it isn't acknowledged yet, or if no standby has enlisted since the primary took over.
An order is also held if it comes while a new primary can't yet confirm one.

The exit code is 0 after a run, and 2 for a wrong option or script. It's 1, with no summary, if a
long chain of `mid-copy` crashes outlasts the clock's 18,000 years. It's 101 if the report can't be
written, or 141 if that's because a pipe was closed.

Each line of a script is a time since the start and one incident. `#` begins a comment. A line, and
its comment, ends with LF, CRLF or a lone CR, in any mix.

| Line | What happens |
|-|-|
| `15s visit 7` | Cow 7 asks to be milked. |
| `1s divert 7 4d` | Her milk is ordered to the drain for four days. |
| `1s divert 7 until-lifted` | The same, with no end of its own. |
| `2h lift 7` | Her orders that were sent before now end now. |
| `3s crash primary 1m` | It's down for a minute. Or name `standby`, `A`, `B`, `C` or `arbiter`. |
| `3s crash mid-copy 1m` | The primary crashes when it's next partway through sending a checkpoint. |
| `30s cut primary 10s` | It's cut off from the other nodes, but still reaches the barn. |

`--cows`, `--orders`, `--lifts`, `--crashes` and `--cuts` go up to 1,000,000, and `--cows` times the
days of `--for` up to 2,000,000. `--interval` and `--latency` go up to `1y`, and any other time to
`100y`.

A day of 100,000 cows takes about a second and 75 MB, and two days of a million about 40 seconds
and 1.5 GB (slow/largest.sh). Every checkpoint and every resend is simulated, so a long run takes
long even if little happens, and so does a big herd in a long outage. A year of 120 cows with 10,000
faults takes about 10 seconds, and so does a cut that lasts 30 days.

## How it works
There are three controllers (a primary, its standby and a spare) and an arbiter.

- **The primary** (src/primary.stet) decides each request at once by the herd's rules
  (src/herd.stet), and holds the command. Every two seconds it sends the pages that changed, and the
  acknowledgment releases what was decided before them. If the standby goes silent, it sends a full
  checkpoint to the spare. It also keeps the memory as of its latest acknowledged checkpoint, and
  `--at-once` answers from that.
- **The standby** (src/standby.stet) collects pages on the side, and saves them only when it has
  them all. If the primary goes silent, it discards them and asks to take over
  (src/controller.stet).
- **The arbiter** (src/arbiter.stet) acknowledges a new standby's first checkpoint on its behalf. So
  it always knows the *keeper*, the controller that has everything acknowledged, and lets only that
  one take over. Each takeover begins a new *term*, and the new primary acknowledges nothing more
  from the old one. No new standby can enlist while the arbiter is away, so the barn may wait for
  it, even with all three controllers up.

src/cluster.stet joins these up, and src/simulation.stet drives it.

A cow's page has her orders and all her lifts (src/diversion.stet), so they may arrive in any
sequence. The barn *dates* each order at her latest lift, and a lift ends the orders that are dated
before it. Below, a lift *frees* a visit from an order if it ends that order, and was sent no later
than the visit began.

## What's proved
These hold for the cluster's real code, with or without `--at-once`, in any order of steps: with
packets lost, repeated or overtaken, timers firing at any time, and crashes between any two steps.
The claims are in src/cluster.stet, and the argument is in src/safety/. An order *covers* each visit
of its cow that begins before the order ends. An order or a lift is *confirmed* once its
confirmation is released.

Checkpoints and takeovers:

- When a command is released, and ever after, the keeper's disk holds the state that caused it, or a
  later one. The keeper is never the controller that's releasing it, though it may be down.
- A controller's disk always holds exactly the whole memory that a primary had at one checkpoint,
  and a takeover loads just that. So a partial checkpoint is never loaded.
- Every confirmed order is in force in the current term's primary until it ends, even if an ousted
  primary confirmed it late. The current primary has every confirmed lift too.
- A controller takes over only in a term that the arbiter gave it, and no term has two primaries.

Cows and their milk:

- If an order was confirmed before any controller heard of a visit that it covers, no controller
  ever releases that milk into the tank, unless a lift frees it.
- Once an order has reached a primary, that primary releases nothing more in its term that puts milk
  under that order into the tank, unless a lift frees it.
- Once an order is confirmed, no controller releases milk that it covers into the tank, unless a
  lift frees it, even if the cow was already waiting. This rule alone has conditions: that time
  never goes back, and that no packet takes longer than a new primary waits to confirm
  (src/safety/transit.stet). Milk that's released before the confirmation can still go into the
  tank.
- Milk goes into the tank only once the keeper has a checkpoint in which no order covers it, or a
  later one. So if a lift decided that, the keeper has the lift.
- Milk is drained only under an order that the barn sent, confirmed or not, and only if the primary
  had no lift that freed the visit from it when it decided. From the drain's release on, the
  keeper's disk and the current term's primary have every such order, in force until it ends
  (src/safety/drains.stet).
- If a lift was confirmed before any controller heard of a visit, that milk is drained only under an
  order that the lift doesn't free it from.
- No cow is milked at two visits that begin less than six hours apart. That goes by her arrivals, so
  after a long wait at the gate the milkings themselves can be seconds apart.
- A cow is turned away only because of another visit of hers.

Holding and releasing:

- Every released command answers a request that was made.
- Without `--at-once`, a primary holds an answer to every request that reaches it.
- With it, two answers leave with no delay, and change no page and nothing that's held: turning a
  cow away, and confirming an order when she has one that ends no sooner, whatever lifts are to
  come. Both go by the latest checkpoint that's acknowledged in the primary's own term. Every other
  answer is held, so a milking, a lift and an order that adds something always are. So is any order
  while a new primary waits to confirm.
- Each held command stays held until it's either released or reported as discarded, once. If the
  barn asks again after that, the new answer counts as another command.
- A primary never holds both the tank and the drain for one visit. But a repeat of the visit can be
  answered differently, so both may be released, one after the other.
- A primary's next checkpoint covers all that it holds. If the acknowledgment arrives while it's
  still waiting for it, those commands are released, unless one is an order's confirmation and a new
  primary is still waiting to confirm.

Of the parts, it's proved that:

- A cow is turned away if she was milked at another visit less than six hours before. Otherwise
  she's milked, into the drain if an order covers the visit and into the tank if none does. Each
  milking, order and lift is recorded, and changes no other cow. Turning a cow away records nothing
  (src/herd.stet).
- A lift changes nothing for an earlier visit, or for an order that isn't dated before it. An order
  that arrives late covers just the visits that no lift so far frees (src/diversion.stet).
- Given a cow's lifts, the barn dates an order so that only those that are sent after it end it, and
  all of those do (src/simulation.stet).
- Given the orders and lifts that the barn has sent, a visit counts as treated just if one of those
  orders covers it and none of those lifts frees it from that order (src/treatments.stet).
- The network gives no copy of a packet a delay of more than the longest trip that it states
  (src/network.stet), and a new primary waits just the trip that it's given (src/controller.stet).
- An order recalls just the held "into the tank" answers that it covers. For each one, a drain for
  the same visit is held from then, and waits for a checkpoint that has the order
  (src/primary.stet).
- A primary discards nothing else unless it crashes or hears of a later term, and a release's *held*
  time runs from its decision (src/controller.stet, src/primary.stet).
- A crash stops any controller. A standby gives up its partial checkpoint when it crashes or times
  out, and one that's given up for any reason is reported as discarded (src/controller.stet).
- The controller that's chosen for a `standby` fault is never the one that the arbiter last named as
  primary (src/simulation.stet).
- The mean and the percentiles are right for the delays that they're given (src/summary.stet).
- No script can make its reader panic, and no index, sum or conversion in src/ can fail, whatever
  the times and options. That leaves out the checks below, and counters that would pass 2^63.

The proofs take for granted that a disk survives a crash and is written in one step, and that no
packet is altered. They don't show that a takeover or an answer ever comes. They stop at the
cluster's edge, so they say nothing of how the simulator feeds it, which answer the barn obeys, or
what's printed. Every rule about lifts goes by the date on an order, and it's only tested that the
barn works that out from all of her lifts. Nor do the proofs cover running out of memory, or a panic
inside a library other than those that the script's reader calls.

## What's checked at run time
The program panics if one of these is false. None of them is about the size of a time.

- The barn asks only about cows in the herd, and a page that's saved fits the standby's memory.
- The simulator delivers no packet that it has forgotten, and the arbiter sends none to itself.
- There are fewer than 2^56 terms, 2^56 checkpoints in a term, and 2^63 discarded pages.

## What's only tested
- That takeovers and acknowledgments come at all, so that every request is answered once the faults
  stop. That's tried from wherever an adversary leaves the cluster, and in whole runs.
- That the simulator hands requests and commands on faithfully. Random runs are audited from the
  barn's side for the tank, lift and six-hour rules, and to see that a cow who's turned away had
  really been milked.
- The report's words, its counts, and which delays go into its figures. In each of those runs, the
  summary is worked out again from the timeline and the barn's requests and answers.
- That the simulator gives the cluster the network's longest trip, and delivers each packet on time.
  The same audit looks for milk that's released into the tank after its order's confirmation.
- That each treated milking is reported once, and no other is. The audit works those out again too.
- That the barn repeats each request at its own pace, and only until it's answered.
- That commands which are released or discarded together are in the order of their decisions, with
  a recall's drain just after the confirmation. A primary is compared with a plain list.
- That `--at-once` reaches the cluster, and that reports without it are as they were.
- That a `mid-copy` crash strikes the primary and tears its checkpoint.
- The simulated network and clock, what a script's lines mean, what `--lifts` adds to a plan, and
  the limits on options.
