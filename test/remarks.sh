#!/bin/sh
# The card's remarks at full size. Each run takes a few seconds at most, and would take many minutes
# if each remark looked through the log.
set -eu
. "$(dirname "$0")/helpers.sh"

# A corrects each of B's 60,000 entries before hearing that B has moved them.
awk 'BEGIN {
  for (ball = 1; ball <= 60000; ball++) print "B records " ball ": 1"
  print "settle\nB moves 1-60000 to 2"
  for (ball = 60000; ball >= 1; ball--) print "A undoes B" ball ": 2"
  print "settle\nshow C"
}' > strays.txt
run_in_time play strays.txt
awk 'BEGIN {
  for (ball = 1; ball <= 60000; ball++)
    printf "  A%d is on ball %d, but replaces B%d, which is on ball %d\n", 60001 - ball, ball, ball, ball + 1
}' > expected
tail -60000 out | cmp - expected

# C gets only every third of A's 60,000 records. This script's lines end in bare carriage returns.
awk -v ORS='\r' 'BEGIN {
  for (ball = 1; ball < 60000; ball += 3)
    print "disconnect C\rA records " ball ": 1 1\rconnect C\rA records " ball + 2 ": 1"
  print "wait 1\rshow C"
}' > gaps.txt
run_in_time play gaps.txt
awk 'BEGIN {
  printf "  Still waiting for A1-A2"
  for (id = 4; id < 60000; id += 3) printf ", A%d-A%d", id, id + 1
  print ""
}' > expected
grep waiting out | cmp - expected
