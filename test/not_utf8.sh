#!/bin/sh
# A script that isn't UTF-8 is a bad script.
set -eu
. "$(dirname "$0")/helpers.sh"

printf '\377' > damaged.txt
code=0
"$PROGRAM" play damaged.txt 2> out || code=$?
test "$code" = 2
expect_line "scorers: the script isn't UTF-8"
