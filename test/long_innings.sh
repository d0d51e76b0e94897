#!/bin/sh
# Very long innings end on the right score, whether they're scripted or simulated amid faults.
set -eu
. "$(dirname "$0")/helpers.sh"

# Far more than a Test match: both scorers record 60,000 singles apart, and both undo 30,000 of them.
awk 'BEGIN {
  print "disconnect B"
  print "crash C"
  for (ball = 1; ball <= 60000; ball++) print "A records " ball ": 1\nB records " ball ": 1"
  print "connect B"
  print "settle"
  for (ball = 1; ball <= 30000; ball++) print "A undoes A" ball ": 2\nB undoes A" ball "\nB undoes B" ball ": 2"
  print "restart C"
  print "settle"
  print "show C"
}' > long.txt
run_in_time play long.txt --loss 40 --repeat 20 --delay 10
expect_last '  Total: 90000/0 in 10000.0 overs'

# A Test match's worth of overs on the most nodes, and then each fault at its worst.
for options in \
  '--overs 450 --nodes 26' \
  '--overs 100 --mistakes 100 --crashes 100 --dropouts 100' \
  '--overs 20 --loss 99 --repeat 100 --delay 1000'
do
  run_in_time simulate $options
  tail -1 out | grep -q 'which is what happened'
done
