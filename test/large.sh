#!/bin/sh
# Runs the built program, $PROGRAM, on far more rows than any real option chain has.
set -eu

# A saw with a corner at each of 100,000 dollars, which needs an option at every inner one.
awk 'BEGIN { print "price,payoff"; for (i = 0; i <= 100001; i++) print i "," i % 2 * 100 }' > saw
awk 'BEGIN {
  print "kind,strike,bid,ask\nshare,,0,0"
  for (i = 1; i <= 100000; i++) print "call," i ",0,0"
}' > quotes
"$PROGRAM" build saw quotes > out
grep -qx 'Smallest whole lot: 1' out
[ "$(grep -c ' 2 calls at ' out)" = 100000 ]
grep -qx 'Worst loss: none' out

# It cost nothing, so it breaks even at the foot of each tooth, and nowhere else.
awk 'BEGIN { for (i = 0; i <= 100000; i += 2) print "at $" i ".00" }' > feet
sed -n 's/^Breaks even: //p' out | tr -d , | awk '{ gsub(/ and /, "\n"); print }' | cmp - feet

# 50,000 covered calls, each with a cash-secured put as its only twin.
awk 'BEGIN {
  print "name,quantity,kind,strike"
  for (i = 1; i <= 50000; i++) print "c" i ",100,share,\nc" i ",-1,call," i
  for (i = 1; i <= 50000; i++) print "p" i "," i * 100 ",cash,\np" i ",-1,put," i
}' > positions
"$PROGRAM" compare positions > out
[ "$(grep -c '^"c\([0-9]*\)" and "p\1" pay exactly the same' out)" = 50000 ]

# Segments of 1,000 different widths need a lot with hundreds of digits.
awk 'BEGIN { print "price,payoff"; for (i = 0; i <= 1000; i++) print i * (i + 1) / 2 "," i % 2 }' > fan
awk -F, 'BEGIN { print "kind,strike,bid,ask\nshare,,1,2" } NR > 1 { print "put," $1 ",1,2" }' fan > quotes
"$PROGRAM" build fan quotes > out
[ "$(head -n 1 out | wc -c)" -gt 500 ]
grep -qx 'Worst loss: unlimited' out
