#!/bin/sh
# Waiting for a bad network mustn't take longer as the log grows. This takes a few seconds, and
# would take many minutes if each tick looked through the log.
set -eu

play_in_time() {
  timeout 90 "$PROGRAM" play "$@" --loss 99 > out || { echo "play $* ended with $?, where 124 is a timeout"; exit 1; }
}

expect_last() {
  test "$(tail -1 out)" = "$1" || { echo "expected '$1', but the output ends: $(tail -3 out)"; exit 1; }
}

# A long innings, in which the nodes catch up after every ball.
awk 'BEGIN {
  for (ball = 1; ball <= 900; ball++) print "A records " ball ": 1\nB records " ball ": 1\nsettle"
  print "show C"
}' > innings.txt
play_in_time innings.txt
expect_last '  Total: 900/0 in 150.0 overs'
