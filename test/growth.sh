#!/bin/sh
# A tick may decide once for each action, and a decision's work is in proportion to the tree. So
# twice as many actions may take four times the work, and this fails at five.
set -e

stet eval tests/growth.tests --cost 'run_chorus(each(500, 1000))' | awk '
  { print }
  /units of work/ { work[++cases] = $4 }
  END { exit !(cases == 2 && work[2] < 5 * work[1]) }'
