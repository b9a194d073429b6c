#!/bin/sh
# Runs the built program on the biggest herd with the most visits, orders and lifts that it accepts.
# That takes about a minute and 1.5 GB, so the gate leaves it out. Run `stet build` first.
set -eu

"${PROGRAM:-tmp/main}" --cows 1000000 --for 2d --orders 1000000 --lifts 1000000 --summary \
  | grep 'unanswered 0$'
