#!/bin/sh
# Tests the built program, $PROGRAM. It runs in an empty folder.
set -eu

examples=$(dirname "$0")/../examples

# Runs the program on the example contract and a load, and checks its exit code.
expect_exit() {
  code=0
  "$PROGRAM" "$examples/contract.txt" "$2" || code=$?
  if [ "$code" != "$1" ]; then
    echo "$2: expected exit code $1, but got $code" >&2
    exit 1
  fi
}

expect_exit 0 "$examples/settled.txt" > out
diff "$examples/settled.out" out

# The same load gets a ticket under sliding bands and a tolerance.
"$PROGRAM" "$examples/sliding-contract.txt" "$examples/settled.txt" > out
grep -q '^Less moisture  *196 kg  1.0909% of 18,004 kg$' out
grep -q '^Both are within the tolerance of 181 kg.$' out

# A load can come through a pipe.
sed 's/221 g/190 g/' "$examples/in-doubt.txt" | expect_exit 1 /dev/stdin > out
grep -q '^LOAD REJECTED' out

# A ticket that couldn't be written mustn't look issued.
if [ -w /dev/full ]; then
  expect_exit 4 "$examples/settled.txt" > /dev/full 2> err
  grep -q 'the output is incomplete' err
fi
