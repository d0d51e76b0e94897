# Shared by the scripts in this folder, each of which starts in an empty folder, with the built
# program in $PROGRAM. This file has no #! line, so it isn't run as a test.

# Runs the program with just these arguments, and keeps its output in the file `out`.
run_in_time() {
  timeout 90 "$PROGRAM" "$@" > out || { echo "$* ended with $?, where 124 is a timeout"; exit 1; }
}

expect_line() {
  grep -qxF -- "$1" out || { echo "expected the line '$1', but the output ends: $(tail -5 out)"; exit 1; }
}

expect_last() {
  test "$(tail -1 out)" = "$1" || { echo "expected '$1' last, but the output ends: $(tail -5 out)"; exit 1; }
}
