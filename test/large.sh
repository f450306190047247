#!/bin/sh
# Runs the built program, $PROGRAM, on a long history and on the largest numbers that it accepts.
set -e
set -u

# Two years of weekly rounds for 1,000 pharmacies, with no advance or ceiling. Those are added below.
awk 'BEGIN {
  for (p = 0; p < 1000; p++) print "pharmacy P" p, 1 + p % 40
  print "reserve 50"
  for (round = 1; round <= 104; round++) {
    for (p = 0; p < 1000; p++) print "order P" p, (1 + p % 40) * (p % 7 == 0 ? 5 : 1)
    print "urgent P" round, 3
    print "cancel P" (500 + round), "keep", 2
    print "deliver L" round, 5000
    if (round % 10 == 0) print "recall L" (round - 1)
  }
}' > long

"$PROGRAM" replay long --rounds > out
grep -Eq '^Allocated +469950 +469950$' out
grep -Eq '^Held back +50 +50$' out
grep -Eq '^Recalled +50000 +50000$' out
grep -Eq '^Received +520000 +520000$' out

"$PROGRAM" allocate long > out
allocated=$(awk -F, '$2 ~ /send|urgent/ { n += $5 } $2 == "recall" { n -= $5 } END { print n }' out)
test "$allocated" = 469950

cat > huge <<END
pharmacy Big 9223372036854775807
pharmacy Small 9223372036854775807
order Big 9223372036854775805
order Small 2
deliver A 9223372036854775806
recall A
deliver B 1
END
"$PROGRAM" replay huge | grep -Eq '^Received +9223372036854775807 +9223372036854775807$'
"$PROGRAM" allocate huge | grep -q '^1,send,A,Big,9223372036854775804$'

# 1,000 pharmacies with the largest usual demand. Half are met, and the rest tie for one carton.
awk 'BEGIN {
  for (p = 0; p < 1000; p++) print "pharmacy P" p, "9223372036854775807"
  for (p = 0; p < 1000; p++) print "order P" p, (p < 500 ? "1000" : "18000000000000000")
  print "deliver A 5000000000000500001"
}' > heavy
"$PROGRAM" allocate heavy > out
test "$(grep -c ',1000$' out)" = 500
test "$(grep -c ',10000000000000000$' out)" = 499
grep -q '^1,send,A,P500,10000000000000001$' out

# The long history again, with ten advances in each round. The statement has to match the rows.
awk '{ print } $1 == "urgent" { for (i = 0; i < 10; i++) print "advance P" (++n * 7 % 1000), 6 }' \
  long > lending
"$PROGRAM" allocate lending > rows
grep -q ',repay,' rows
awk -F, '
  $2 == "recall" || $3 ~ /9$/ { next }  # The lots whose names end in 9 are recalled.
  $2 ~ /send|urgent|advance/ { sent[$4] += $5 }
  $2 == "advance" { owed[$4] += $5 }
  $2 == "repay" { owed[$4] -= $5 }
  END { for (p = 0; p < 1000; p++) print "P" p "," sent["P" p] + 0 "," owed["P" p] + 0 }
' rows > expected
"$PROGRAM" statement lending > out
tail -n +2 out | cut -d, -f1,3,6 | cmp - expected

# Half of the largest number of cartons is lent, repaid, and then recalled.
cat > huge_loan <<END
pharmacy Ash 9223372036854775807
pharmacy Birch 9223372036854775807
deliver A 4611686018427387903
order Ash 4611686018427387903
advance Ash 9223372036854775807
order Birch 4611686018427387904
deliver B 4611686018427387902
deliver C 2
recall A
END
"$PROGRAM" allocate huge_loan > out
grep -qx '2,repay,B,Ash,2305843009213693951' out
grep -qx '2,send,B,Birch,4611686018427387902' out
"$PROGRAM" statement huge_loan > out
grep -q '^Ash,.*,-4611686018427387903,0.00$' out

# The long history again, with a ceiling that each round lowers or raises, ending at 2.
awk '{ print } $1 == "urgent" { print "ceiling", (++n % 2 ? 5 : 2) }' long > capped
"$PROGRAM" replay capped | grep -Eq '^Allocated +469950 +469950$'
"$PROGRAM" statement capped > out
test "$(awk -F, 'NR > 1 && $2 <= $4 && $4 <= 2 * $2' out | wc -l)" -eq 999
grep -Eq '^P604,5,[0-9]+,0,' out  # It canceled all but 2 in the last round, and was sent those.

# Ash's ceiling is beyond the largest number of cartons, and Birch's is just within it.
cat > huge_ceiling <<END
pharmacy Ash 9223372036854775807
pharmacy Birch 1
ceiling 9223372036854775807
order Ash 7
order Birch 9223372036854775790
ceiling 9223372036854775780
order Birch 10
END
"$PROGRAM" statement huge_ceiling > out
grep -qx 'Ash,9223372036854775807,0,7,7,0,0.00' out
grep -qx 'Birch,1,0,9223372036854775780,1,0,0.00' out

# 20,000 held lots, named like dates, go out in one delivery. The totals are those of a single lot,
# and the ceiling lets Big repay only 9,000 of the 18,000 that it borrowed.
awk 'BEGIN {
  print "pharmacy Big 90000\npharmacy Small 10000\nceiling 1\nreserve 200000"
  for (lot = 0; lot < 20000; lot++) print "deliver JAN" lot, 6
  print "order Big 18000\nadvance Big 18000\ndeliver A 0"
  print "order Big 90000\norder Small 10000\nreserve 11000\ndeliver B 0"
}' > many_lots
"$PROGRAM" statement many_lots > out
grep -qx 'Big,90000,99000,9000,9000,9000,0.00' out
grep -qx 'Small,10000,10000,0,0,0,0.00' out
"$PROGRAM" allocate many_lots > out
test "$(grep ",send,'JAN" out | awk -F, '{ n += $5 } END { print n }')" = 91000

# The largest numbers again, in two lots that go out together under the largest ceiling.
cat > huge_lots <<END
pharmacy Ash 9223372036854775807
pharmacy Birch 9223372036854775807
ceiling 9223372036854775807
deliver A 4611686018427387903
order Ash 4611686018427387903
order Birch 4611686018427387904
advance Ash 2305843009213693952
deliver B 4611686018427387903
END
"$PROGRAM" statement huge_lots > out
grep -qx 'Ash,9223372036854775807,4611686018427387903,0,0,0,0.00' out
grep -qx 'Birch,9223372036854775807,4611686018427387903,1,1,0,0.00' out

# Lots A and B meet usual demand, and 20,000 more supply nearly the largest order beyond it.
# Recalling all of those leaves no rounding debt, and nothing owed again.
awk 'BEGIN {
  print "pharmacy Ash 10\npharmacy Birch 10\ndeliver A 5\ndeliver B 15"
  for (lot = 0; lot < 20000; lot++) print "deliver L" lot, "461168601842738"
  print "order Ash 10\norder Birch 9223372036854760010\nadvance Ash 4\ndeliver C 0"
  for (lot = 0; lot < 20000; lot++) print "recall L" lot
}' > spare_lots
"$PROGRAM" statement spare_lots > out
grep -qx 'Ash,10,10,0,0,0,0.00' out
grep -qx 'Birch,10,10,9223372036854760000,0,0,0.00' out
"$PROGRAM" allocate spare_lots > out
test "$(grep -c ',recall,L[0-9]*,Birch,461168601842738$' out)" = 20000
