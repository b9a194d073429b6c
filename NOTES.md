# Notes

## Open questions
None.

## Rules that must always hold
1. No command leaves before the standby holds the state that caused it. That includes the drain that
   replaces a recalled answer, milk that goes into the tank because of a lift, and an answer that's
   given at once. A drain's cause includes the order that drained it, whatever lifts she has had.
2. A partial checkpoint is never loaded.
3. After a takeover, every acknowledged order to divert a cow's milk is still in force until it
   ends.
4. Nobody takes over without the arbiter's leave, and no term has two primaries.
5. Milk that an order covers is kept out of the tank, unless a lift frees that visit from it.
   - (a) If the cow arrives after the order was acknowledged, her milk never goes into the tank.
   - (b) Once the order has reached a primary, that primary releases none of that milk into the tank
     for the rest of its term.
   - (c) Once the order's confirmation is released, no controller releases that milk into the tank.
     **Of all these rules, only this one rests on how long a packet takes,** which has to be at most
     three times `--latency`.
6. A lift ends only that cow's orders that were sent before it, and only for visits that begin once
   it's sent. An acknowledged lift survives every takeover, and a cow that arrives after it's
   acknowledged is never drained under an order that it ended.
7. No cow is milked at two visits that are less than six hours apart.
8. No milk is drained without an order, and no cow is turned away unless she was milked.
9. Every command is held, except that `--at-once` may turn a cow away, or confirm an order that adds
   nothing, with no hold. Each held command is released or reported as discarded, once, unless the
   run ends first. A primary that keeps its job discards only what an order recalls.
10. The barn repeats a request every `--interval` and two of a node's waits, which is 2.5 s by
    default. That's counted from when it was sent, and goes on only until it's answered, whatever
    requests came before it. Once the faults stop, every waiting cow and order gets an answer.
11. The summary's counts and delays agree with the timeline. Every treated milking that the barn
    puts into the tank is reported, once, and no other is.

## Other rules that a user would notice
- An order that reaches a primary recalls each "into the tank" that it holds for a visit that the
  order covers, even if that command's checkpoint is on its way. Nothing else is recalled.
- A recalled answer is reported as discarded at once. "Into the drain" is held in its place, and
  counts as decided just after the order's confirmation. The barn's wait still runs from the cow's
  arrival.
- An "into the tank" that was decided before any order came leaves with its own checkpoint, even if
  a lift then arrives, and after it a late order that the lift had ended before her visit.
- With `--at-once`, a primary goes by its latest acknowledged checkpoint. If that alone turns the
  cow away, or has an order that ends no sooner, the answer leaves, whatever else of hers is being
  copied. That goes on while its standby is down or being replaced, or it's ousted and doesn't know
  it, since the keeper's disk still has the cause.
- With `--at-once`, an answer whose cause isn't acknowledged yet is handled as it is without the
  switch. So an order still adds its page, and the answer waits for the next checkpoint even if its
  cause is in the one on its way.
- A new primary confirms no order until more than three times `--latency` after its takeover. In
  that time it ignores an acknowledgment that would release a confirmation, so all of that
  checkpoint's commands wait for another. With `--at-once`, it holds every order that comes then.
- An order that's sent with or after a lift adds something to any that was sent before that lift,
  even if the lift hasn't reached the primary, or the new order lasts no time.
- A repeat may be answered at once while its first answer is still held. That one stays held, and
  both are counted. A repeat of an order that's already confirmed adds nothing.
- Commands that are released together, or discarded together, are in the order of their decisions.
- The six hours run from a cow's arrival, so her wait at the gate counts as rest.
- Held commands wait when there's no standby, and the barn waits when the primary crashes before one
  has enlisted. The third controller is a spare.
- A disk survives a crash, and is written in one step. It has a controller's last complete
  checkpoint and its term, or the arbiter's record. Running memory, held commands and half-received
  checkpoints are lost.
- An order or a lift is acknowledged when its confirmation is released. One that a crash discards
  before then may not be in force until the barn has sent it again.
- An order ends at the time that it names, if any, or when the first lift after it is sent for that
  cow, whichever is sooner. "Sent" means first sent by the barn, and a lift at the same moment as an
  order isn't after it. The sequence in which they reach a primary makes no difference.
- A primary obeys a lift as soon as it has it, and confirms it even if she has no order. An order
  that arrives after its lift is confirmed in its usual words, but covers and recalls only visits
  that began before the lift.
- A lift recalls nothing, and doesn't change the six hours. While a primary holds a drain for a
  visit, a repeat of that visit adds no "into the tank".
- Two lifts for one cow at the same moment are one lift. Two orders for one cow are the same order
  if they name the same end, or are both until lifted, and no lift ends just the first. A
  confirmation of either answers the one that's waiting.
- A takeover's diversions in force are the cows that have an order which hasn't ended, going by the
  orders and lifts in its checkpoint.
- Only the keeper can take over. If it's down along with the primary, the barn waits for it, even
  though the third controller is up.
- An order covers a visit that begins before the order ends. Its length counts from when the barn
  first sends it.
- The barn repeats a request until it's answered, and acts on the first answer. So a command may be
  released twice, and each release is counted. A repeat obeys any order or lift that came in
  between.
- A cow waits for her answer however long it takes. A visit that's planned for her in the meantime
  doesn't happen, and nor does an order that's the same as one that's still unanswered.
- Discarded commands are those that an order recalled, and all those that a crashed or ousted
  primary still held, even if their checkpoint had reached the standby.
- A partial checkpoint is discarded when its standby crashes, gives up on the primary, or hears of a
  later checkpoint or term. One that's still being collected when the run ends isn't counted.
- The delays leave out requests that were never answered, and commands that were never released.
- A node sends again after 250 ms or five times `--latency`, whichever is longer, and doesn't slow
  down in a long outage. It gives up on a silent controller after `--interval` and ten such waits,
  which is 4.5 s by default.
- A run ends two of those timeouts after its plan and its last fault. If a request is unanswered or
  a command is held, it goes on for up to a hundred. It then reports what's unanswered, and a
  command that's still held counts as neither released nor discarded.
- A made-up cow first arrives within six hours, and then every two to eight. Made-up faults come
  within a second after a request. A crash lasts 30 s to 10 min, and a cut up to a minute.
- `primary` in a fault means the controller that the arbiter last named. `standby` means the one
  that it's sending to. If the primary isn't running, that's the last standby to have enlisted in
  its term, or else the first that it would try.
- A packet is lost if either node is down or cut off when it's due, or if the controller that sent
  it has crashed since. So a `mid-copy` crash tears its checkpoint, however short it is.
- Crashing a controller that's already down only keeps it down longer, and isn't counted, so a
  crowded run reports fewer crashes than `--crashes`. A crash of the arbiter is reported as a cut,
  since it loses nothing. A `mid-copy` crash waits for a checkpoint with a page in it, and never
  happens if there's none.
