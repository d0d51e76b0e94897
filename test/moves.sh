#!/bin/sh
# Moves at full size. Each run takes a few seconds at most, and would take many minutes if a move
# went through its range ball by ball, or if each undo looked through the log for moves.
set -eu
. "$(dirname "$0")/helpers.sh"

# B misses ball 10 of 60,000, and mends it. Then both replace 30,000 of the entries that moved.
awk 'BEGIN {
  for (ball = 1; ball <= 60000; ball++) print "A records " ball ": " ball % 10
  for (ball = 1; ball < 60000; ball++) print "B records " ball ": " (ball + (ball >= 10)) % 10
  print "settle\nshow C\nB moves 10-4294967294 to 11\nB records 10: 0\nsettle"
  for (id = 10; id < 30010; id++) print "A undoes B" id ": " (id + 1) % 10 "\nB undoes B" id ": " (id + 1) % 10
  print "restart C\nsettle\nshow C"
}' > slip.txt
run_in_time play slip.txt --loss 40 --repeat 20 --delay 10
expect_line "  Out of step: A's balls 11-60000 match B's 10-59999"
expect_line 'B60000 ball 10: move 10-4294967294 to 11-4294967295'
expect_last '  Total: 270000/0 in 10000.0 overs'

# Until the slip is mended, its 59,990 disputes are one line, which isn't wrapped or cut short.
awk 'BEGIN {
  printf "  Balls 10-59999 are disputed: A says"
  for (ball = 10; ball < 60000; ball++) printf " %d", ball % 10
  printf ", B says"
  for (ball = 10; ball < 60000; ball++) printf " %d", (ball + 1) % 10
  print " (counting A)"
}' > folded
grep disputed out | cmp - folded

# The widest range, again and again, over three entries.
awk 'BEGIN {
  print "A records 1: 1 2 3"
  for (round = 1; round <= 5000; round++) print "A moves 1-4294967294 to 2"
  print "settle\nshow C"
}' > wide.txt
run_in_time play wide.txt
expect_line '  Only A has balls 5001-5003'

# A Test match's worth of overs with a slip at every ball, and then slips amid each fault at its worst.
for options in \
  '--overs 450 --slips 100' \
  '--overs 100 --slips 50 --mistakes 100 --crashes 100 --dropouts 100' \
  '--overs 20 --slips 20 --loss 99 --repeat 100 --delay 1000'
do
  run_in_time simulate $options
  grep -q '^Moves: [1-9]' out
  tail -1 out | grep -q 'which is what happened'
done
