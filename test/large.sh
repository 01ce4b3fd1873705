#!/bin/sh
# Runs a load of 100,000 weighings against 20,000 bands, to show that nothing slows with its square.
set -eu

awk 'BEGIN {
  print "contract Large"
  for (i = 1; i <= 10000; i++) {
    printf "contaminants up to %.2f%% deduct %.2f%% grade c%d\n", i / 100, i / 100, i
    printf "moisture up to %.2f%% deduct %.2f%% grade m%d\n", i / 100, i / 100, i
  }
}' > contract

awk 'BEGIN {
  print "load Large\nscale bridge step 1 t\nloaded 999999 t on bridge\nempty 0 t on bridge"
  for (i = 1; i <= 25000; i++) {
    printf "scale s%d step 1 g\n", i
    printf "sorted 50 kg on s%d\ncontaminant 500 g on s%d\n", i, i
    printf "wet 250 g on s%d bale %d\ndry 220 g on s%d bale %d\n", i, i, i, i
  }
}' > load

code=0
timeout 30 "$PROGRAM" contract load > out || code=$?
[ "$code" = 3 ]
grep -q '^moisture  *12.0000%  11.6232%  12.3753%  m1163 or ' out
grep -q '24999 other weighings each add as much' out

# The same bands, each sliding up from the one before it, under a tolerance.
awk '/deduct/ { $6 = sprintf("%.2f%% to %s", $6 - 0.01, $6) } { print }' contract > sliding
echo 'tolerance 0.1%' >> sliding

code=0
timeout 30 "$PROGRAM" sliding load > out || code=$?
[ "$code" = 3 ]
grep -q '^As read it is 871,199,129 kg, and the tolerance is 999,999 kg' out
grep -q '^The grade for moisture is in doubt' out

# The largest minimum rejects the load, and one of just its net load leaves it in doubt.
{ cat sliding; echo 'minimum 1000000 t'; } > heavy

code=0
timeout 30 "$PROGRAM" heavy load > out || code=$?
[ "$code" = 1 ]
grep -q "^The net load is under the contract's minimum of 1,000,000,000 kg" out

{ cat sliding; echo 'minimum 999999 t'; } > near

code=0
timeout 30 "$PROGRAM" near load > out || code=$?
[ "$code" = 3 ]
grep -q '^They put the net load between 999,998,000 kg and 999,999,500 kg' out

# The light load is rejected without its moisture samples too.
grep -Ev '^(wet|dry) ' load > sorted-only

code=0
timeout 30 "$PROGRAM" heavy sorted-only > out || code=$?
[ "$code" = 1 ]
[ "$(grep -Ec '^(contaminants|moisture) ' out)" = 1 ]

# A sample so coarse that it could be in nearly any band, when they all have one name. And a load's
# name of 300,000 words, any of which could begin a weighing.
sed 's/grade m.*/grade damp/' contract > one-name
{
  awk 'BEGIN { printf "load"; for (i = 1; i <= 100000; i++) printf " %d bales on", i; print "" }'
  grep -v '^load ' sorted-only
  printf 'scale hook step 1 kg\nwet 2 kg on hook\ndry 1 kg on hook\n'
} > coarse

code=0
timeout 30 "$PROGRAM" one-name coarse > out || code=$?
[ "$code" = 3 ]
grep -q '^moisture .* damp (up to 0.01%) or damp (up to 0.02%) or .* or damp (up to 80%)$' out
