# Notes

## Open questions
None.

## Rules that must always hold
1. A match pays exactly what I drew, times the lot traded, at every final price. That's the smallest
   whole lot, or with `--lots N`, exactly N times it.
2. A match is whole shares and whole contracts from my list of quotes. It keeps my limit on shares,
   if I gave one, and no lot below the stated smallest would do within that limit.
3. If my payoff bends where no contract is listed, I'm told that price and I'm given no match.
   Otherwise I'm only told that there's no match when no position that the quotes list would keep my
   limit, at any lot.
4. A loss is called unlimited exactly when it is, for a position or a drawing, and whether or not
   there's a match. I can never lose more than a stated worst loss.
5. I break even at the prices that I'm shown, and at no others.
6. The cost is what I'd pay at the quotes: buying at the ask, and selling at the bid.
7. Wherever I'm shown a worst loss, I'm told of a loan, and its amount, exactly when that match or
   position borrows.
8. If I ask for the cheapest match, or give a limit, no match for the same lot within my limit has
   fewer contracts, or has as many and costs less.
9. `--lots N` multiplies each of the smallest lot's trades by N, unless that would break rule 8. In
   just that case, I'm told that they aren't multiplied, and what those would take and cost.
10. Two positions are called the same exactly when they pay the same at every final price.
11. No answer has two positions whose names differ only in capitals, or in the other ways that
    README.md says are refused.

## Other rules
- The lot is a whole number, so a drawing that's twice some position has a lot of 1, and not a half.
- Where both a call and a put are listed, the plain match is chosen to need few shares.
- Selling a call with a strike of $0 isn't selling shares short.
- A break-even price that's halfway between two cents is rounded up.
- An option that's given twice is refused even beside `--help`, and so is `--help` itself, or `-h`.
- A file has just its own columns, in any order. Capitals in headers and kinds don't matter.
- An amount in a file is whole cents that fit in 64 bits. Anything else is refused, and never rounded.
- A drawing with two payoffs at one price is bad input, and the message names that price. A point
  that's simply repeated counts once.
- Quotes are refused if one is repeated, if a bid is above its ask, or if the share has none.
- When `compare` is given quotes, they have to list every contract that's held. Each row is priced
  as written, so buying and selling the same contract pays the spread.
- Capitals in names are Unicode's, in any alphabet. So ß counts as ss and ﬁ as fi, and "Maße" clashes
  with "Masse". Turkish capitals count too, so "KIR" clashes with "kir" and with "kır", though those
  are two names.
