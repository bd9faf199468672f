# Notes

## Open questions
The spec is a short brief. These are the readings that were chosen where it's silent.

- **What does a drawing pay beyond its ends?** Its first segment carries on down to a price of 0,
  and its last carries on for ever. A payoff that levels off has to be drawn with a level segment.
- **How many shares does a contract cover?** 100, unless the user says otherwise.
- **Should a match be the cheapest one?** The spec only asks for the smallest lot. Where both a call
  and a put are listed, the match is chosen to need few shares, and another may cost less.
- **Does "pays" include what a position cost?** No. A payoff is what the position is worth at
  expiry, so two positions can pay the same and cost different amounts. The break-even prices and
  the worst loss do include the cost.

## Rules that must always hold
1. A match pays exactly what I drew, times the stated lot, at every final price.
2. A match is whole shares and whole contracts from my list of quotes, and no smaller lot would do.
3. If my payoff bends where no contract is listed, I'm told that price and I'm given no match.
4. An unlimited loss is always called unlimited, and I can never lose more than a stated worst loss.
5. I break even at the prices that I'm shown, and at no others.
6. Two positions are called the same exactly when they pay the same at every final price.
7. The cost is what I'd pay at the quotes: buying at the ask, and selling at the bid.
