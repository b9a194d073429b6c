# Notes

## Open questions
None.

## Rules that must always hold
1. No command leaves before the standby holds the state that caused it. That includes the drain that
   replaces a recalled answer, milk that goes into the tank because of a lift, and an answer that's
   given at once. A drain's cause includes the order that drained it, whatever lifts she has had.
2. A partial checkpoint is never loaded.
3. After a takeover, every acknowledged order to divert a cow's milk is still in force until it
   ends.
4. Nobody takes over without the arbiter's leave, and no term has two primaries.
5. Milk that an order covers is kept out of the tank, unless a lift frees that visit from it.
   - (a) If the cow arrives after the order was acknowledged, her milk never goes into the tank.
   - (b) Once the order has reached a primary, that primary releases none of that milk into the tank
     for the rest of its term.
   - (c) Once the order's confirmation is released, no controller releases that milk into the tank.
     **Of all these rules, only this one rests on how long a packet takes,** which has to be at most
     three times `--latency`.
6. A lift ends only that cow's orders that were sent before it, and only for visits that begin once
   it's sent. An acknowledged lift survives every takeover, and a cow that arrives after it's
   acknowledged is never drained under an order that it ended.
7. No cow is milked at two visits that are less than six hours apart.
8. No milk is drained without an order, and no cow is turned away unless she was milked.
9. Every command is held, except that `--at-once` may turn a cow away, or confirm an order that adds
   nothing, with no hold. Each held command is released or reported as discarded, once, unless the
   run ends first. A primary that keeps its job discards only what an order recalls.
10. The barn repeats a request every `--interval` and two of a node's waits, which is 2.5 s by
    default. That's counted from when it was sent, and goes on only until it's answered, whatever
    requests came before it. Once the faults stop, every waiting cow and order gets an answer.
11. The summary's counts and delays agree with the timeline. Every treated milking that the barn
    puts into the tank is reported, once, and no other is.

## Other rules that a user would notice

### The barn
- It acts on the first answer that reaches it. A repeat can get its own answer, so a command may be
  released twice, and each release is counted. A repeat obeys any order or lift that came between.
- A cow waits for her answer however long it takes. A visit that's planned for her in the meantime
  doesn't happen, and nor does an order that's the same as one that's still unanswered.
- Milk is treated if the barn acts on "into the tank", and by that moment, or at it, has sent an
  order that covers the visit and that no lift frees it from. Neither order nor lift need have
  reached a controller. An answer that's released before a confirmation can reach the barn after it.

### Orders and lifts
- "Sent" means first sent by the barn, and an order's length counts from then. A lift at the same
  moment as an order isn't after it. The sequence in which they reach a primary makes no difference
  to when an order ends.
- An order or a lift is acknowledged when it's confirmed. One that a crash discards before then may
  not be in force until the barn has sent it again.
- A primary obeys a lift as soon as it has it, and confirms it even if she has no order. That reads
  `lift cow 7's orders sent before 02:00:00.000`. An order that arrives after its lift is confirmed
  in its usual words, but drains and recalls only visits that began before the lift.
- A held drain stands if a lift then comes, and a repeat of that visit adds no "into the tank". So a
  cow that arrives before her lift is confirmed may still be drained.
- Two lifts for one cow at the same moment are one lift. Two orders for one cow are the same order
  if they name the same end, or are both until lifted, and no lift ends just the first. A
  confirmation of either answers the one that's waiting.

### Recalls
- An answer is recalled even if its checkpoint is on its way, and is reported as discarded at once.
  Its drain counts as decided just after the order's confirmation, but the barn's wait still runs
  from the cow's arrival.
- An "into the tank" that was decided before any order came leaves with its own checkpoint, even if
  a lift then arrives, and after it a late order that the lift had ended before her visit.

### `--at-once`
- A primary goes by the latest checkpoint that's acknowledged in its own term, whatever else of the
  cow's is being copied. So a new primary answers nothing at once until a standby has enlisted. It
  then goes on even while its standby is down or being replaced, or it's ousted and doesn't know it.
- An answer whose cause isn't acknowledged yet waits for the next checkpoint, even if its cause is
  in the one on its way. Such an order still adds its page.
- An answer that's given at once shows `(held 0.000s)`, counts in the totals and both delays, and
  goes ahead of held commands. A repeat may get one while its first answer is still held, and then
  both are counted. A repeat of an order that's already confirmed adds nothing.
- A lifted order counts only up to its lift. An order that's sent with or after a lift adds
  something to any that was sent before that lift, even if the lift hasn't reached the primary, or
  the new order lasts no time.

### Takeovers and faults
- A node sends again after 250 ms or five times `--latency`, whichever is longer, and doesn't slow
  down in a long outage. It gives up on a silent controller after `--interval` and ten such waits,
  which is 4.5 s by default. A primary then sends a full checkpoint to the spare.
- A new primary's wait to confirm includes its last moment. In that time it ignores an
  acknowledgment that would confirm an order, so all of that checkpoint's commands wait for another.
  With `--at-once`, it holds every order that comes then.
- Held commands wait when there's no standby. The barn waits when the primary crashes before one has
  enlisted, or is down along with the keeper, even though another controller is up.
- A disk has a controller's last complete checkpoint and its term, or the arbiter's record. A crash
  loses running memory, held commands and half-received checkpoints.
- `primary` in a fault means the controller that the arbiter last named. `standby` means the one
  that it's sending to. If the primary isn't running, that's the last standby to have enlisted in
  its term, or else the first that it would try.
- A packet is lost if either node is down or cut off when it's due, or if the controller that sent
  it has crashed since, however briefly.
- Crashing a controller that's already down only keeps it down longer, and isn't counted, so a
  crowded run reports fewer crashes than `--crashes`. A crash of the arbiter is reported as a cut,
  since it loses nothing. A `mid-copy` crash waits for a checkpoint with a page in it, and never
  happens if there's none.

### The report
- A crashed or ousted primary discards all that it held, even if that checkpoint had reached the
  standby.
- A partial checkpoint is discarded when its standby crashes, gives up on the primary, or hears of a
  later checkpoint or term. One that's still being collected when the run ends isn't counted.
- A takeover's diversions in force are the cows that have an order which hasn't ended, going by the
  orders and lifts in its checkpoint.
- The summary lists lifts among its requests and commands only if the barn sent any.
- The delays leave out requests that were never answered, and commands that were never released.
- A run ends two of a node's timeouts after its plan and its last fault, which is 9 s by default. If
  a request is unanswered or a command is held, it goes on for up to a hundred. It then reports
  what's unanswered, and a command that's still held counts as neither released nor discarded.

### The command line
- A script's line, and its comment, ends with LF, CRLF or a lone CR, in any mix.
- A made-up cow first arrives within six hours, and then every two to eight. Made-up faults come
  within a second after a request. A crash lasts 30 s to 10 min, and a cut up to a minute.
- `--lifts N` adds N lifts to a made-up day, and leaves the rest of its plan as it is. Each is for
  the cow of a made-up order, at a time from that order to the end of `--for`. A script ignores it.
- `--cows`, `--orders`, `--lifts`, `--crashes` and `--cuts` go up to 1,000,000, and `--cows` times
  the days of `--for` up to 2,000,000. `--interval` and `--latency` go up to `1y`, and any other
  time to `100y`.
- The exit code is 1, with no summary, if a long chain of `mid-copy` crashes outlasts the clock's
  18,000 years. It's 101 if the report can't be written, or 141 if that's because a pipe was closed.
