#!/bin/sh
# Runs the built program, $PROGRAM, on a huge herd, on floods of orders and of lifts, and on a long
# stormy run.
set -eu

expect_text() {
  grep -q -- "$2" "$1" || { echo "expected '$2' in $1, which ends: $(tail -n 16 "$1")"; exit 1; }
}

"$PROGRAM" --cows 50000 --summary > herd
expect_text herd 'unanswered 0$'

"$PROGRAM" --cows 50000 --orders 50000 --at-once --summary > at-once
expect_text at-once 'unanswered 0$'

"$PROGRAM" --cows 1000000 --for 10m --crashes 1 --cuts 0 --summary > biggest
expect_text biggest 'unanswered 0$'

# With no faults, every discard is a recall. This would take minutes if each order searched all that
# the primary holds.
"$PROGRAM" --cows 500000 --for 2h --interval 2h --orders 300000 --crashes 0 --cuts 0 --summary \
  > recalls
expect_text recalls 'unanswered 0$'
expect_text recalls '^  held commands  *[1-9][0-9]\{4\}$'

# This would take minutes if each checkpoint copied all of a cow's lifts, or each order read them.
"$PROGRAM" --cows 1 --for 10d --orders 1000000 --lifts 1000000 --summary > lifts
expect_text lifts 'lifts 99[0-9]\{4\}, unanswered 0$'

# This would take minutes if each order kept the repeats of those before it going.
seq -f '%.0fms divert 7 until-lifted' 2500 2500 86400000 > same.barn
timeout 30 "$PROGRAM" same.barn --summary > same
expect_text same 'orders 3[0-9]\{4\}, unanswered 0$'

"$PROGRAM" --for 30d --orders 500 --crashes 500 --cuts 500 --loss 10 > month
expect_text month 'unanswered 0$'

# The summary's totals agree with the timeline above it.
expect_text month "^Released commands: $(grep -c ' releases: ' month)\$"
expect_text month "^  held commands  *$(grep -c ' discards: ' month)\$"
expect_text month "^  partial checkpoints  $(grep -c ' discards partial ' month),"
expect_text month "takeovers $(grep -c ' takes over ' month)\$"
