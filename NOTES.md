# Notes

## Open questions
SPEC.md is a short brief. These are the choices that the owner is likeliest to want to change.

- **Should an order recall an answer that's already held?** It doesn't. If a cow's visit is decided
  just before her order, "into the tank" is still released, no later than the confirmation. The
  network may swap the two, so treated milk can reach the tank after the barn has heard that the
  order is in force. The window is about one `--interval`, or a whole outage: `1s crash B 10m`,
  `1s crash C 10m`, `1m visit 7`, `2m divert 7 4d` releases "tank", "divert" and "drain" together
  at 10 minutes, and the barn obeys whichever milking it hears first. The primary could instead
  discard the held answer. That's safer for the tank, but it's more than holding output, and one
  that has already left would still be obeyed.
- **Do the six hours run from a cow's arrival, or from her milking?** From her arrival, so her wait
  at the gate counts as rest. With `0s crash primary 6h`, `2s visit 7` and `6h10s visit 7`, she's
  milked twice within seconds. To count from the milking, the barn would have to report it.
- **May one crash stop the barn?** It does if the primary crashes before a standby has enlisted, at
  the start or just after a takeover. After `0s crash primary 1h`, the barn waits an hour with two
  controllers up. Letting another take over could lose acknowledged orders, except at the start.
- **What happens while there's no standby?** The spec lets no command leave before a standby holds
  its state, so a controller never runs unprotected, even just after a takeover. To keep the barn
  going, there's a third controller as a spare. With two of the three down, the cows wait.
- **What survives a crash?** "Safely copied" is taken to mean that a controller's last complete
  checkpoint and its term are on a disk, and are replaced in one step. The arbiter's record is on a
  disk too. Running memory, held commands and half-received checkpoints are lost.
- **When is an order acknowledged?** When the command that confirms it is released. An order that
  a crash discards before then isn't in force until the barn has sent it again.
- **How does a diversion end?** Each order names its end, as a medicine's withdrawal period does.
  Nothing lifts or shortens it.
- **How big may a run be?** The spec gives no limits. Those in README.md were chosen to keep a plan
  to about 1 GB, and its times well inside the clock's range. Anything beyond them is refused.
  They don't limit how long a run takes: `1s cut A 100y` would take about four hours. Resending less
  often in a long outage would shorten that, but would lengthen the delays that are reported.

## Rules that must always hold
1. No command leaves before the standby holds the state that caused it.
2. A partial checkpoint is never loaded.
3. After a takeover, every acknowledged order to divert a cow's milk is still in force.
4. Nobody takes over without the arbiter's leave, and no term has two primaries.
5. If a cow arrives after an order for her was acknowledged, and before it ends, her milk never
   goes into the tank.
6. No cow is milked at two visits that are less than six hours apart.
7. Once the faults stop, every waiting cow and order gets an answer.
8. No milk is drained without an order, and no cow is turned away unless she was milked.
9. Each held command is released or reported as discarded, once, unless the run ends first.
10. The summary's counts and delays agree with the timeline.

## Other rules that a user would notice
- Only the keeper can take over. If it's down along with the primary, the barn waits for it, even
  though the third controller is up.
- An order covers a visit that begins before the order ends. Its length counts from when the barn
  first sends it.
- The barn repeats a request until it's answered, and acts on the first answer. So a command may be
  released twice, and each release is counted. A repeat obeys any order that came in between.
- A cow waits for her answer however long it takes. A visit that's planned for her in the meantime
  doesn't happen, and nor does an order that's the same as one that's still unanswered.
- Discarded commands are all those that a crashed or ousted primary still held, even if their
  checkpoint had reached the standby.
- A partial checkpoint is discarded when its standby crashes, gives up on the primary, or hears of a
  later checkpoint or term. One that's still being collected when the run ends isn't counted.
- The delays leave out requests that were never answered, and commands that were never released.
- A node sends again after 250 ms or five times `--latency`, whichever is longer. It gives up on a
  silent controller after `--interval` and ten such waits, which is 4.5 s by default.
- A run ends two of those timeouts after its plan and its last fault. If a request is unanswered or
  a command is held, it goes on for up to a hundred. It then reports what's unanswered, and a
  command that's still held counts as neither released nor discarded.
- A made-up cow first arrives within six hours, and then every two to eight. Made-up faults come
  within a second after a request. A crash lasts 30 s to 10 min, and a cut up to a minute.
- `primary` in a fault means the controller that the arbiter last named. `standby` means the one
  that it's sending to. If the primary isn't running, that's the last standby to have enlisted in
  its term, or else the first that it would try.
- A packet is lost if either node is down or cut off when it's due, or if the controller that sent
  it has crashed since. So a `mid-copy` crash tears its checkpoint, however short it is.
- Crashing a controller that's already down only keeps it down longer, and isn't counted, so a
  crowded run reports fewer crashes than `--crashes`. A crash of the arbiter is reported as a cut,
  since it loses nothing. A `mid-copy` crash waits for a checkpoint with a page in it, and never
  happens if there's none.
