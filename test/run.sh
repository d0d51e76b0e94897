#!/bin/sh
# Runs the built program, $PROGRAM, in an empty folder.
set -eu

expect_line() {
  grep -qxF -- "$1" out || { echo "expected the line '$1', but the output ends: $(tail -5 out)"; exit 1; }
}

# Far more than a Test match: both scorers record 60,000 singles apart, and both undo 30,000 of them.
awk 'BEGIN {
  print "disconnect B"
  print "crash C"
  for (ball = 1; ball <= 60000; ball++) print "A records " ball ": 1\nB records " ball ": 1"
  print "connect B"
  print "settle"
  for (ball = 1; ball <= 30000; ball++) print "A undoes A" ball ": 2\nB undoes A" ball "\nB undoes B" ball ": 2"
  print "restart C"
  print "settle"
  print "show C"
}' > long.txt
"$PROGRAM" play long.txt --loss 40 --repeat 20 --delay 10 > out
test "$(tail -1 out)" = '  Total: 90000/0 in 10000.0 overs'

printf '\377' > damaged.txt
code=0
"$PROGRAM" play damaged.txt 2> out || code=$?
test "$code" = 2
expect_line "scorers: the script isn't UTF-8"

# A Test match's worth of overs on the most nodes, and then each fault at its worst.
for options in \
  '--overs 450 --nodes 26' \
  '--overs 100 --mistakes 100 --crashes 100 --dropouts 100' \
  '--overs 20 --loss 99 --repeat 100 --delay 1000'
do
  "$PROGRAM" simulate $options > out
  tail -1 out | grep -q 'which is what happened'
done
