#!/bin/sh
# The cheapest match for 200,000 bends is found within seconds, with or without a limit.
set -eu

# A saw whose teeth need 2,000,000,000 contracts at each corner. It starts by falling.
awk 'BEGIN {
  print "price,payoff"
  for (i = 0; i <= 200001; i++) printf "%d,%.0f\n", i, (1 - i % 2) * 100000000000
}' > saw

# Every swap saves a different amount, in no order, and half save more than their shares cost.
awk 'BEGIN {
  print "kind,strike,bid,ask\nshare,,300000,300000"
  for (i = 1; i <= 200000; i++) {
    call = 200000 + i * 7919 % 200000
    print "call," i "," call "," call "\nput," i "," i "," i
  }
}' > quotes

for option in --cheapest --no-short-shares --no-shares; do
  timeout 30 "$PROGRAM" build "$option" saw quotes > out
  grep -qx 'Smallest whole lot: 1' out
  tail -n 1 out | grep -q '^The plain match costs '

  # No contract is bought or sold beyond those that the bends need.
  contracts=$(tr -d , < out | awk '/^(buy|sell) [0-9]+ (call|put)/ { n += $2 } END { printf "%.0f", n }')
  [ "$contracts" = 400000000000000 ] || { echo "$option: $contracts contracts"; exit 1; }
  grep -E '^(buy|sell short) [0-9,]+ shares? ' out > "shares$option" || [ $? = 1 ]
done

# Only the limits make it worth covering the last of the short sale.
grep -q '^sell short 100,000,000,000 shares ' shares--cheapest
[ ! -s shares--no-short-shares ]
[ ! -s shares--no-shares ]

# A million lots have more contracts in all than 64 bits can count. Each trade gains six zeros.
for option in '' --cheapest; do
  timeout 30 "$PROGRAM" build $option saw quotes > one
  timeout 30 "$PROGRAM" build $option --lots 1000000 saw quotes > many
  [ "$(sed -n 2p many)" = 'Lot traded: 1,000,000' ]
  sed -nE '/^(buy|sell) /{ s/ +[^ ]+$//; s/ (call|put|share)/,000,000&/; p; }' one > multiplied
  [ "$(wc -l < multiplied)" -ge 200000 ]
  sed -nE '/^(buy|sell) /s/ +[^ ]+$//p' many | cmp - multiplied
done

# A straight fall needs billions of stand-ins, and has all of those strikes to choose from.
printf 'price,payoff\n0,0\n1,-500000000000\n' > slide
timeout 30 "$PROGRAM" build --no-shares slide quotes > out
[ "$(grep -cE '^(sell 5,000,000,000 calls|buy 5,000,000,000 puts) at ' out)" = 2 ]
