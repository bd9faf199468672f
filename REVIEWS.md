# Reviews

## 2027-01-07, after `--lots`

### Bug: names that differ only in the kind of hyphen split a position in two
In this file the second row's hyphen is the non-breaking one, U+2011, as in text pasted from a word
processor. U+2010 does the same.

    printf 'name,quantity,kind,strike\nbuy-write,100,share,\nbuy\342\200\221write,-1,call,100\n' > p.csv
    tmp/main compare p.csv examples/quotes.csv

- **The right answer** is a refusal, with exit code 2 and both line numbers, as a non-breaking space
  gets. README.md says that two names that look alike are refused. NOTES.md lets through different
  accents and letters of two alphabets, and says nothing of punctuation.
- **The program** exits with 0 and no warning, and prints two positions whose names read the same.
  One has a worst loss of $10,005.00, and the other's is "unlimited". The covered call that was
  meant has a worst loss of $9,565.00.

### For the owner to decide
README.md or NOTES.md allows each of these, so they aren't counted as bugs.

1. **`--lots N` doesn't always multiply, and the answer doesn't say when it hasn't.** This is the
   open question in NOTES.md. The ticket says that the trades are multiplied and the break-even
   prices stay. With examples/quotes.csv, the V (80, 10), (100, 0), (120, 10) and `--cheapest` give
   a put and 50 shares, which break even at $90.95 and $109.05. Adding `--lots 2` gives a call and a
   put, at $91.00 and $109.00.

   Fewer contracts count before a lower cost, so **the other match can cost more than N single lots.**
   Take the line (0, 50), (100, 0) with `--no-short-shares`, and these quotes:

       kind,strike,bid,ask
       share,,99.99,100.01
       call,100,6.40,6.50
       put,100,5.40,5.50

   One lot pays the customer $89.01, and breaks even at $189.01. With `--lots 100` the customer is
   paid $90.00 and not $8,901.00, and breaks even at $100.90. Each figure is right for the trades
   that are printed.
2. **Letters of two alphabets that look alike split a position,** just as in the bug above. "covered
   call" with a Cyrillic first letter (U+0441) on its second row is shown as an unlimited loss.
   NOTES.md allows that, but README.md tells users that names that look alike are refused.
3. **A second `--lots` silently replaces the first.** `--lots 5 --lots 500` trades 500 lots, and
   `--lots abc --lots 5` is accepted, though the ticket refuses any N that isn't a whole number.
4. **A match may sell contracts that nobody bids for.** With a bid of 0 for the $100 call, the tent
   gets "sell 2 calls at $100.00" for $0.00, with no warning that the sale may not be possible.

### What else was tried, with no fault found
- `build` against a separate model on 10,000 small random drawings, plain and under each of the three
  options, with and without `--lots`. About 36,000 of the answers were also compared with a search
  of the mixes of calls and puts, including the tie-breaks and strikes of $0.
- `compare` against a separate model on 4,000 files, a quarter with amounts at the 64-bit limits.
  `build --lots 1000000` didn't crash at those limits. The 22 given cases pass.
- Odd, missing and misplaced values for `--lots`, odd numbers and names, byte-order marks, line
  endings, files that were swapped, doubled, cut short, linked or piped, and a closed output.
- 200,000 bends with `--lots 999983`, and 200,000 positions, each took under 2 s.

## 2027-01-07, a second look

### Bug: a curly apostrophe splits a position in two
This is the hyphen bug above, which is still there, and is wider than that review found. In this file
the first row has the keyboard's apostrophe, and the second has U+2019, which word processors and
phones put in by themselves.

    printf 'name,quantity,kind,strike\nBob\047s call,100,share,\nBob\342\200\231s call,-1,call,100\n' > p.csv
    tmp/main compare p.csv examples/quotes.csv

- **The right answer** is a refusal, with exit code 2 and both line numbers, since README.md says
  that two names that look alike are refused.
- **The program** exits with 0 and no warning. "Bob's call" has a worst loss of $10,005.00, and
  "Bob’s call" has an unlimited one. The covered call that was meant has a worst loss of $9,565.00.

These pairs are split too: straight and curly double quotes, `-` and an en dash or a minus sign,
`...` and `…`, `ABC 100` and its full-width form, Romanian `ş` and `ș`, and Arabic `ي` and Persian `ی`.

### For the owner to decide
README.md or NOTES.md allows each of these, so they aren't counted as bugs.

1. **On ordinary quotes, `--cheapest` can show a call as a gain with no risk.** README.md warns that
   a loan is counted as free, but the answer doesn't. The example quotes hide this, as they allow for
   no interest. These allow for about 5% over a year:

       kind,strike,bid,ask
       share,,99.95,100.05
       call,120,3.20,3.30
       put,120,17.30,17.50

   For the drawing (110, 0), (120, 0), (130, 10), the plain match is one call, with a worst loss of
   $330.00. `--cheapest` buys a put and 100 shares, and borrows $12,000.00. It prints "Cost: -$245.00
   (you're paid this)" and **"Worst loss: none (it gains at least $245.00)"**. That loan would cost
   about $600, so the customer can really lose about $355, which is more than with the call. Should
   an answer that borrows say that it leaves out the interest?
2. **A point between thousands is read as a decimal point.** Cash of `10.000` is $10.00, and `1.000`
   shares are one share, with no warning.
3. **A name with quotation marks can pass for two names.** With the name `a" and "b`, `compare` prints
   `"a" and "b" and "c" pay exactly the same`, even if the file's own a and b don't. It would hardly
   happen by accident.

### What else was tried, with no fault found
- 3,000 random drawings of up to 15 points, with up to 40 strikes and contract sizes from 1 to 1,000,
  plain and under each option, with and without `--lots`:
  - Without `--lots`, both commands print just what the program did before the ticket (0954084).
  - Shuffling the quotes or the columns, and adding points along a segment, change no answer.
  - The printed trades of about 20,000 matches pay the drawing, with no trade empty or listed twice.
  - Given those trades as positions, with their rows shuffled, `compare` groups them by lot, and
    gives the same cost, break-even prices and worst loss as `build`.
- Odd values for `--contract-size`, misspelled flags, and flags with values or in other places.
- Spreadsheet leftovers (empty rows, semicolons, UTF-16, exponents), stray quotation marks, the line
  numbers in messages, folders, and file names with escapes or that aren't UTF-8.
- An answer to a closed, read-only or full output exits with 3. `--help` to a full one exits with 101.
- Each of these took about 2 s or less: 10,000 bends of uneven widths, one position of 200,000 rows,
  200,000 positions that all pay the same or differ by cash, and a name of 4 MB.
- README.md's five sample runs print just what it shows.
