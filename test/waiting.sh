#!/bin/sh
# Waiting for a bad network mustn't take longer as the log grows. Each play takes a few seconds, and
# would take many minutes if each tick looked through the log.
set -eu
. "$(dirname "$0")/helpers.sh"

# A long innings, in which the nodes catch up after every ball.
awk 'BEGIN {
  for (ball = 1; ball <= 900; ball++) print "A records " ball ": 1\nB records " ball ": 1\nsettle"
  print "show C"
}' > innings.txt
run_in_time play innings.txt --loss 99
expect_last '  Total: 900/0 in 150.0 overs'

# A huge log that every node holds, and then each way to be kept waiting: for nothing, for one
# scorer, for both when their books are the same size, for an undo, and for a node that was away.
for steps in \
  'wait 50000' \
  'A records 60001: 0\nsettle' \
  'A records 60001: 0\nB records 60001: 0\nsettle' \
  'B records 60001: 0\nB undoes B60001\nsettle' \
  'crash C\nA records 60001: 0\nsettle\nrestart C\nsettle' \
  'disconnect A\nB records 60001: 0\nsettle\nconnect A\nsettle'
do
  awk -v steps="$steps" 'BEGIN {
    for (ball = 1; ball <= 60000; ball++) print "A records " ball ": 1\nB records " ball ": 1"
    print "settle"
    for (round = 1; round <= 10; round++) print steps
    print "A records 60001: 0\nB records 60001: 0\nsettle\nshow C"
  }' > huge.txt
  run_in_time play huge.txt --loss 99
  expect_last '  Total: 60000/0 in 10000.1 overs'
done
