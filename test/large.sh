#!/bin/sh
# Runs the built program, $PROGRAM, on a long history and on the largest numbers that it accepts.
set -e
set -u

# Two years of weekly rounds for 1,000 pharmacies, with every kind of event.
awk 'BEGIN {
  for (p = 0; p < 1000; p++) print "pharmacy P" p, 1 + p % 40
  print "reserve 50"
  for (round = 1; round <= 104; round++) {
    for (p = 0; p < 1000; p++) print "order P" p, (1 + p % 40) * (p % 7 == 0 ? 5 : 1)
    print "urgent P" round, 3
    print "cancel P" (500 + round), "keep", 2
    print "deliver L" round, 5000
    if (round % 10 == 0) print "recall L" (round - 1)
  }
}' > long

"$PROGRAM" replay long --rounds > out
grep -Eq '^Allocated +469950 +469950$' out
grep -Eq '^Held back +50 +50$' out
grep -Eq '^Recalled +50000 +50000$' out
grep -Eq '^Received +520000 +520000$' out

"$PROGRAM" allocate long > out
allocated=$(awk -F, '$2 ~ /send|urgent/ { n += $5 } $2 == "recall" { n -= $5 } END { print n }' out)
test "$allocated" = 469950

cat > huge <<END
pharmacy Big 9223372036854775807
pharmacy Small 9223372036854775807
order Big 9223372036854775805
order Small 2
deliver A 9223372036854775806
recall A
deliver B 1
END
"$PROGRAM" replay huge | grep -Eq '^Received +9223372036854775807 +9223372036854775807$'
"$PROGRAM" allocate huge | grep -q '^1,send,A,Big,9223372036854775804$'

# 1,000 pharmacies with the largest usual demand. Half are met, and the rest tie for one carton.
awk 'BEGIN {
  for (p = 0; p < 1000; p++) print "pharmacy P" p, "9223372036854775807"
  for (p = 0; p < 1000; p++) print "order P" p, (p < 500 ? "1000" : "18000000000000000")
  print "deliver A 5000000000000500001"
}' > heavy
"$PROGRAM" allocate heavy > out
test "$(grep -c ',1000$' out)" = 500
test "$(grep -c ',10000000000000000$' out)" = 499
grep -q '^1,send,A,P500,10000000000000001$' out
