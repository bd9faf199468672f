#!/bin/sh
# A drawing with no match is answered within a second or so, however large its lot would have been.
set -eu

# Each of 200,000 segments has its own width, so the lot would have nearly a million digits.
awk 'BEGIN {
  print "price,payoff"
  for (i = 0; i <= 200000; i++) { printf "%.0f,%d\n", price, i % 2; price += 1000000000 + i }
}' > uneven
printf 'kind,strike,bid,ask\nshare,,1,2\n' > quotes
code=0
timeout 15 "$PROGRAM" build uneven quotes > out || code=$?
[ "$code" = 1 ] || { echo "expected exit code 1, but got $code"; exit 1; }

# Every inner point is named, once and in order.
sed '1,2d; $d; s/,.*//' uneven > bends
sed '1d; $d; s/^The payoff bends at \$//; s/\.00, where no contract is listed\.$//; s/,//g' out | cmp - bends

# The last segment falls, from the last of those bends.
[ "$(tail -n 1 bends)" = 200018999700001 ]
[ "$(tail -n 1 out)" = 'From $200,018,999,700,001.00 up the drawing keeps falling, an unlimited loss.' ]

# With a call or a put at each bend but never both, only a limit rules a match out. The shares are
# then a sum of all those segments' slopes, each of which would have them sold short.
awk 'BEGIN { print "kind,strike,bid,ask\nshare,,1,2" } { print (NR % 2 ? "put," : "call,") $1 ",1,2" }' bends > quotes
for option in --no-short-shares --no-shares; do
  code=0
  timeout 15 "$PROGRAM" build "$option" uneven quotes > out || code=$?
  [ "$code" = 1 ] || { echo "$option: expected exit code 1, but got $code"; exit 1; }
  grep -q "^The listed contracts can't match this payoff without " out
done
