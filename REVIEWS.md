# Reviews

## 2027-01-07, after `--lots`

### Bug: names that differ only in the kind of hyphen split a position in two
In this file the second row's hyphen is the non-breaking one, U+2011, as in text pasted from a word
processor. U+2010 does the same.

    printf 'name,quantity,kind,strike\nbuy-write,100,share,\nbuy\342\200\221write,-1,call,100\n' > p.csv
    tmp/main compare p.csv examples/quotes.csv

- **The right answer** is a refusal, with exit code 2 and both line numbers, as a non-breaking space
  gets. README.md says that two names that look alike are refused. NOTES.md lets through different
  accents and letters of two alphabets, and says nothing of punctuation.
- **The program** exits with 0 and no warning, and prints two positions whose names read the same.
  One has a worst loss of $10,005.00, and the other's is "unlimited". The covered call that was
  meant has a worst loss of $9,565.00.

### For the owner to decide
README.md or NOTES.md allows each of these, so they aren't counted as bugs.

1. **`--lots N` doesn't always multiply, and the answer doesn't say when it hasn't.** This is the
   open question in NOTES.md. The ticket says that the trades are multiplied and the break-even
   prices stay. With examples/quotes.csv, the V (80, 10), (100, 0), (120, 10) and `--cheapest` give
   a put and 50 shares, which break even at $90.95 and $109.05. Adding `--lots 2` gives a call and a
   put, at $91.00 and $109.00.

   Fewer contracts count before a lower cost, so **the other match can cost more than N single lots.**
   Take the line (0, 50), (100, 0) with `--no-short-shares`, and these quotes:

       kind,strike,bid,ask
       share,,99.99,100.01
       call,100,6.40,6.50
       put,100,5.40,5.50

   One lot pays the customer $89.01, and breaks even at $189.01. With `--lots 100` the customer is
   paid $90.00 and not $8,901.00, and breaks even at $100.90. Each figure is right for the trades
   that are printed.
2. **Letters of two alphabets that look alike split a position,** just as in the bug above. "covered
   call" with a Cyrillic first letter (U+0441) on its second row is shown as an unlimited loss.
   NOTES.md allows that, but README.md tells users that names that look alike are refused.
3. **A second `--lots` silently replaces the first.** `--lots 5 --lots 500` trades 500 lots, and
   `--lots abc --lots 5` is accepted, though the ticket refuses any N that isn't a whole number.
4. **A match may sell contracts that nobody bids for.** With a bid of 0 for the $100 call, the tent
   gets "sell 2 calls at $100.00" for $0.00, with no warning that the sale may not be possible.

### What else was tried, with no fault found
- `build` against a separate model on 10,000 small random drawings, plain and under each of the three
  options, with and without `--lots`. About 36,000 of the answers were also compared with a search
  of the mixes of calls and puts, including the tie-breaks and strikes of $0.
- `compare` against a separate model on 4,000 files, a quarter with amounts at the 64-bit limits.
  `build --lots 1000000` didn't crash at those limits. The 22 given cases pass.
- Odd, missing and misplaced values for `--lots`, odd numbers and names, byte-order marks, line
  endings, files that were swapped, doubled, cut short, linked or piped, and a closed output.
- 200,000 bends with `--lots 999983`, and 200,000 positions, each took under 2 s.
