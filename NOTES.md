# Notes

## Open questions
None.

## Rules that must always hold
1. A match pays exactly what I drew, times the lot traded, at every final price. That's the smallest
   whole lot, or with `--lots N`, exactly N times it.
2. A match is whole shares and whole contracts from my list of quotes. It keeps my limit on shares,
   if I gave one, and no lot below the stated smallest would do within that limit.
3. If my payoff bends where no contract is listed, I'm told that price and I'm given no match.
4. An unlimited loss is always called unlimited, and I can never lose more than a stated worst loss.
5. I break even at the prices that I'm shown, and at no others.
6. Two positions are called the same exactly when they pay the same at every final price.
7. The cost is what I'd pay at the quotes: buying at the ask, and selling at the bid.
8. No answer has two positions whose names differ only in capitals, or in the other ways that
   README.md says are refused.
9. Whether or not there's a match, `build` says "unlimited" exactly when my drawing loses without
   limit.
10. If I ask for the cheapest match, or give a limit, no match for the same lot within my limit has
    fewer contracts, or has as many and costs less.
11. I'm told that there's no match within my limit only when no position that the quotes list would
    do, at any lot.
12. `--lots N` multiplies each of the smallest lot's trades by N, unless that would break rule 10. It
    makes no difference when there's no match.
13. Wherever I'm shown a worst loss, I'm told of a loan, and its amount, exactly when that match or
    position borrows.
14. With `--lots N`, either the trades are exactly N times the smallest lot's, or I'm told that they
    aren't, and what those would take and cost. Never both.

## Other rules
- A drawing's first segment carries on down to a price of 0, and its last carries on for ever. So a
  tent of just three points has an unlimited loss.
- A contract covers 100 shares unless the user says otherwise.
- What a position "pays" leaves out its cost, so two can pay the same and cost different amounts.
  The break-even prices and the worst loss do include the cost.
- The plain match needn't be the cheapest. Where both a call and a put are listed, it's chosen to
  need few shares.
- A call with a strike of $0 pays what its shares do. So where a limit needs it, it stands in for
  them by itself, and is chosen over a call and a put, which are two contracts. Selling it isn't
  selling shares short. Rules 10 and 11 call for this.
- With `--lots`, the multiplied trades are kept if another match only ties with them in contracts
  and in cost, even one with fewer shares.
- An option that's given twice is refused even beside `--help`, and so is `--help` itself, or `-h`.
- A contract with a bid of 0 can be sold, for nothing.
- The lot is a whole number, so a drawing that's twice some position has a lot of 1, and not a half.
- Cash counts toward the cost at face value. There's no interest, dividend, fee, margin or early
  exercise, and shares can be sold short unless a limit rules that out.
- A break-even price between two cents is rounded to the nearest, with a half going up, and marked
  "about". Two that round to the same cent are both given.
- If several prices reach the worst loss, the lowest is given.
- An amount in a file is whole cents that fit in 64 bits. Anything else is refused, and never rounded.
- A drawing with two payoffs at one price is bad input, and the message names that price. A point
  that's simply repeated counts once.
- A file has just its own columns, in any order. Capitals in headers and kinds don't matter.
- Capitals are Unicode's, in any alphabet. So ß counts as ss and ﬁ as fi, and "Maße" clashes with
  "Masse". Turkish capitals count too, so "KIR" clashes with "kir" and with "kır", though those are
  two names.
- A name may have a quotation mark, and is printed as typed.
- Quotes are refused if one is repeated, if a bid is above its ask, or if the share has none.
- When `compare` is given quotes, they have to list every contract that's held. Each row is priced
  as written, so buying and selling the same contract pays the spread.
