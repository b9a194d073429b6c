# Reviews

## 2027-01-08, at 56dfdfa
One bug, which is very rare. Nothing that I tried broke SPEC.md's three rules.

### What I tried
- 40,000 random scripts through the built program, crowded with ties, lifts, crashes and cuts, with
  and without `--at-once`. A separate checker read each report for wrong tanks and drains, unheld
  commands, unanswered requests, each takeover's diversions and the totals. It found nothing.
- Scripts with a BOM, CRLF, bad UTF-8, odd numbers and times, or no lines, and ones read through a
  link or a pipe. The report piped back in, a full output device, and options at their limits.
- The six hours to the microsecond, an order of no length, and an order at the moment of a lift.
- Two days of a million cows, orders and lifts (55 s, 1.3 GB), 100 years of 54 cows, 200,000 visits
  at one moment, and 100,000 orders and lifts for one cow that overtake each other.
- A search over seeds and times for a race between an ousted primary and its successor.

### Bug: milk goes into the tank after the order to divert it is confirmed
Run this script with `--cows 8 --loss 10 --repeats 50 --seed 17320`, with or without `--at-once`:

    245ms crash B 0s
    1s visit 7
    1.9s cut A 2.8s
    4.768976s divert 7 4d
    4.781s cut A 40ms

**The right answer.** The order covers the visit, and there's no lift. So once it's confirmed, no
"into the tank" may follow. README.md says so under "What's only tested": milk for the tank "is
never released after the confirmation of an order that covers it, when the cow was already waiting
and the two come from different primaries". `audit` in src/random_plan.tests expects the same.

**What the program did.** It exits with 0, and releases no drain:

    00:00:04.830  B releases: divert cow 7's milk until 96:00:04.768 (held 0.040s)
    00:00:04.832  A releases: milk cow 7 into the tank (held 3.806s)

By the summary's waits, the barn also hears the confirmation first, and then obeys "into the tank".
Seed 32868 does the same with the order at `4.764407s`. The timing is narrow: with the first seed,
it doesn't happen if the order is a microsecond earlier or later.

### For the owner to decide
README.md or NOTES.md allows each of these, but each could hurt a user. I saw them all. A `;`
separates a script's lines.

1. **Treated milk can reach the tank before its order is confirmed,** and the report doesn't point
   it out. Should the summary count that milk?
   - The order's packet is lost: `1s divert 7 4d; 1.5s visit 7` with `--seed 2`.
   - The order is lost with the primary, and she arrives over three seconds after it was sent:
     `1.7s divert 7 4d; 1.8s crash primary 1m; 5s visit 7` with `--loss 0`.
   - Her answer leaves while the order is on its way: `1s visit 7; 2.04s divert 7 4d` with
     `--loss 0`.
2. **One visit can get both the tank and the drain.** `1s visit 7; 2.5s divert 7 4d` with
   `--seed 39` counts one tank and two drains, and doesn't say which the barn obeyed. Should it?
3. **A cow can be milked twice in ten seconds,** since the six hours run from her arrival:
   `1s visit 7; 1.5s crash A 7h; 1.5s crash B 7h; 7h20s visit 7` with `--loss 0 --repeats 0`.
4. **The barn can stop with two controllers up.** With `--loss 0`, the cow waits an hour in
   `0s crash primary 1h; 1s visit 7`, and in
   `10s crash standby 1h; 10s crash primary 1m; 11s visit 7`.
5. **`--at-once` can still hold an answer** (the open question in NOTES.md). With `--loss 0`,
   `1s visit 7; 10s crash A 1h; 10s crash C 1h; 30s visit 7` blocks the gate for 3,580 s just to
   turn her away. In `1s divert 7 4d; 2.01s divert 7 1d`, the second order waits two seconds longer
   than its cause does.
6. **`--at-once` answers with no standby running, and from an ousted primary.** With `--loss 0`, see
   `1s divert 7 4d; 10s crash B 1h; 10s crash C 1h; 30s divert 7 1d`. In
   `1s divert 7 4d; 10s cut A 1m; 30s divert 7 1d`, A and B both answer. The answers are right, but
   both count, which lowers the mean hold.
7. **Good milk can be drained after its lift was sent:**
   `1s divert 7 4d; 11s lift 7; 11.5s visit 7` with `--seed 33`.
8. **A made-up day with many crashes runs far past its day, and slowly.** `--crashes 10000` ends at
   244:54:08, with a mean wait of ten days. `--crashes 100000` took 207 s, and I stopped
   `--crashes 1000000 --cuts 1000000 --at-once` after 400 s. Should made-up faults end with `--for`?
9. **Outages are slow to simulate.** `10s cut primary 10m` with `--cows 1000000` took 43 s, with no
   request at all. `1s cut primary 30d` took 19 s with the default herd.
10. **A big herd on a very bad network gets no answer,** even with no crash or cut: `1s visit 7`
    with `--cows 100000 --loss 70`. The summary does say `unanswered 1`.

## 2027-01-08, second review, at a48fef1
One new bug. The race above is still there. Nothing that I tried broke SPEC.md's three rules.

### What I tried
- 10,000 random scripts on a perfect network, with and without `--at-once`, against a separate model
  of the tickets that predicts each release, recall and the count of pages. Eight differed, each
  with a doubled confirmation, which led to the bug below.
- 30,000 scripts and made-up days with faults, at latencies from 0s to 4h and intervals from 1us to
  10m, with and without `--at-once`. Every request was answered, and the counts matched the
  timeline. Without the switch, each printed just what the build before the ticket (7abcff9) prints.
- The same order many times over, two quiet months after a burst of 200,000 visits, the default day
  at up to 100% loss and at intervals up to 30d, outages of the arbiter, and CR line ends.

### Bug: repeating an order multiplies its confirmations, and the run's time
Make a script with the same order once a second for a minute, and play it on a perfect network:

    seq -f '%gs divert 7 until-lifted' 60 > day.barn
    tmp/main day.barn --interval 500ms --at-once --latency 0s --loss 0 --repeats 0

**The right answer.** 60 orders and 60 confirmations, as with `--interval 600ms`. NOTES.md has the
barn repeat a request only "until it's answered". Here no packet is lost or doubled, and each order
is answered at the moment that it's sent.

**What the program did.** It exits with 0, and reports `orders 60` and `Released commands: 1830`.
The last order alone is confirmed 60 times, all at 00:01:00.000. The default network gives 1,812.

At the default interval, it happens when the same order comes every 2.5 s:

- With `--at-once --latency 0s --loss 0 --repeats 0`, this gets four confirmations:
  `1s divert 7 until-lifted; 5s divert 7 until-lifted; 7.5s divert 7 until-lifted`. Orders that name
  one end do the same.
- Half a day of it, `seq -f '%.1fs divert 7 until-lifted' 2.5 2.5 43200`, with `--at-once --summary`
  reports 147,786,756 commands for 17,280 orders. That took 117 s and 3.4 GB.
- Without `--at-once` the counts look right, but it's still slow. A whole day of it took 442 s, and
  a day with an order every 2.4 s took 0.08 s.

### For the owner to decide
These go on from the list above, and I saw them all. They use `--loss 0` unless a seed is given.

11. **The barn can stop with all three controllers up.** While the arbiter is away, no new standby
    can enlist. In `10s cut arbiter 1h; 20s crash standby 5s; 1m visit 7`, the standby is back after
    five seconds, but the cow waits 59 minutes. `0s crash arbiter 1h; 1s visit 7` waits an hour.
    NOTES.md says that commands wait for a standby, but not that they can wait for the arbiter.
12. **A lost order isn't sent again for a whole `--interval`,** so item 1's window grows with it. In
    `1s divert 7 4d; 30m visit 7` with `--interval 1h --seed 2`, she arrives half an hour after her
    order, and her milk goes into the tank. NOTES.md gives only the nodes' 250 ms. Should the barn
    ask again sooner?
13. **The timeline can end with "until lifted" for a cow who isn't diverted.** With `--seed 2`,
    `1s divert 7 until-lifted; 1.1s lift 7; 1m visit 7` confirms the lift, then the order, and then
    milks her into the tank. The ticket asked for those words, but a reader would think her safe.
14. **A script's lines can do nothing, or strike much later, with no warning.** Should the summary
    count what was skipped?
    - `3s crash mid-copy 1m` alone crashes nothing. With `10h visit 7`, it strikes ten hours late.
    - `1s crash B 1h; 1s crash C 1h; 3s visit 8; 30m visit 8` reports one visit and none unanswered.
    - In a file whose lines end with just CR, the first `#` hides all the rest. So one that begins
      with a comment runs as an empty day, and exits with 0. With no comment, it's refused.
