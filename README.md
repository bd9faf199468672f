# payoff

Matches a drawn payoff with whole option contracts, shares and cash, and shows when differently
named positions pay exactly the same. All of its arithmetic is exact.

Build it with `stet build`, which writes tmp/main. It reads CSV files, with amounts in dollars.
A point is always a decimal point, so `10.000` is ten, and not ten thousand.

## Build a payoff

A drawing lists points from left to right, with the header `price,payoff`. Straight segments join
them. **The first segment carries on down to $0, and the last carries on for ever,** so draw a level
segment where the payoff levels off. examples/tent.csv is:

    price,payoff
    80,0
    90,0
    100,10
    110,0
    120,0

The quotes have the header `kind,strike,bid,ask`, one row for the share, and one for each listed
call and put. Prices are per share, and every contract has the same expiry. examples/quotes.csv begins:

    kind,strike,bid,ask
    share,,99.95,100.05
    call,90,11.10,11.30

    $ tmp/main build examples/tent.csv examples/quotes.csv
    Smallest whole lot: 100
    Shares per contract: 100

    Trade                         Cost
    buy 1 call at $90.00     $1,130.00
    sell 2 calls at $100.00   -$880.00
    buy 1 call at $110.00      $120.00

    Final price       Pays  From there up
          $0.00      $0.00  stays level
         $90.00      $0.00  rises $100.00 per $1
        $100.00  $1,000.00  falls $100.00 per $1
        $110.00      $0.00  stays level

    Cost: $370.00
    Breaks even: at $93.70 and at $106.30
    Worst loss: $370.00, reached at $0.00

The trades pay 100 times the drawing, and every figure is for that whole lot. A contract covers 100
shares, unless you pass `--contract-size`. Any match that borrows cash says so, right after its worst
loss:

    These figures leave out the interest on a loan of $12,000.00.

Where a bend has no contract, there's no match:

    $ tmp/main build examples/lopsided.csv examples/quotes.csv
    No match.
    The payoff bends at $108.00, where no contract is listed.

If there's no match and the last segment falls, one more line gives the drawing's last bend, whether
or not a contract is listed there. A tent of just the points (90, 0), (102, 10) and (110, 0) gets:

    No match.
    The payoff bends at $102.00, where no contract is listed.
    From $102.00 up the drawing keeps falling, an unlimited loss.

## Find the cheapest match

That was the plain match, which needn't be the cheapest. Three options of `build` choose another:

- `--cheapest` chooses by the rules below.
- `--no-short-shares` does too, among the matches that sell no shares short. They may still buy
  shares and sell contracts.
- `--no-shares` does too, among the matches that neither buy nor sell shares.

The last two are limits. If several options are given, the strictest counts. Cash may always be held
or borrowed. `compare` refuses all three.

The lot is the smallest that can be matched within the limit, which may be larger than the plain
match's. Of all the matches for that lot within the limit, `build` takes:

1. those with the fewest contracts, counting each one bought or sold;
2. of those, the ones that cost least, with purchases at the ask and sales at the bid;
3. of those, the ones with the fewest shares, bought or sold short;
4. of those, the one with fewer calls, bought or sold, at the lowest strike where they differ.

**A loan is counted as free.** There's no interest, so a match that borrows can look cheapest when
it wouldn't be at a real broker, and can even look free of risk. The answer gives the loan's amount.

    $ tmp/main build --cheapest examples/tent.csv examples/quotes.csv
    Smallest whole lot: 100
    Shares per contract: 100

    Trade                        Cost
    buy 1 put at $90.00       $120.00
    sell 1 call at $100.00   -$440.00
    sell 1 put at $100.00    -$440.00
    buy 1 call at $110.00     $120.00
    hold $1,000.00 in cash  $1,000.00

    Final price       Pays  From there up
          $0.00      $0.00  stays level
         $90.00      $0.00  rises $100.00 per $1
        $100.00  $1,000.00  falls $100.00 per $1
        $110.00      $0.00  stays level

    Cost: $360.00
    Breaks even: at $93.60 and at $106.40
    Worst loss: $360.00, reached at $0.00
    The plain match costs $370.00 for this lot.

A bend may be made partly of calls and partly of puts. Where a limit needs it, a bought call and a
sold put, or the reverse, stand in for shares, at any strike that lists both. A call with a strike of
$0 does that by itself. If every bend has a contract, but no lot can be matched within the limit:

    No match.
    The listed contracts can't match this payoff without shares.

For `--no-short-shares`, that ends "without selling shares short." The line about an unlimited loss
follows if the last segment falls, and gives $0.00 if the drawing has no bend.

## Trade several lots

`build --lots N` trades N times the smallest whole lot, where N is a whole number from 1 to
1,000,000, typed without commas. A second line gives the lot traded, and every figure is for that
lot. If there's no match, the option makes no difference. `compare` refuses it.

    $ tmp/main build --lots 5 examples/tent.csv examples/quotes.csv
    Smallest whole lot: 100
    Lot traded: 500
    Shares per contract: 100

    Trade                           Cost
    buy 5 calls at $90.00      $5,650.00
    sell 10 calls at $100.00  -$4,400.00
    buy 5 calls at $110.00       $600.00

    Final price       Pays  From there up
          $0.00      $0.00  stays level
         $90.00      $0.00  rises $500.00 per $1
        $100.00  $5,000.00  falls $500.00 per $1
        $110.00      $0.00  stays level

    Cost: $1,850.00
    Breaks even: at $93.70 and at $106.30
    Worst loss: $1,850.00, reached at $0.00

It goes with any of `build`'s other options. The trades, their costs, the payoffs, the worst loss and
the plain match's cost are multiplied by N, and the break-even prices stay where they are.

**There's one exception, so that the cheapest match is still the cheapest.** The odd shares of
several lots can add up to what a contract covers. So with `--cheapest` or `--no-short-shares`,
another match for the lot traded may have fewer contracts than the multiplied trades, or as many for
less. `build` then chooses for the lot traded by the four rules above. The payoff is the same, but
the cost, the break-even prices and the worst loss are that match's own. For example, where one lot
is a put, 50 shares and a loan for $452.50, two may be just a call and a put for $900.00.

Fewer contracts count first, so the other match can also cost more than the multiplied trades.
Whenever the trades aren't N times those that you'd get without `--lots`, the answer ends by saying so:

    These trades aren't 2 times the smallest lot's, which would take 2 contracts and cost $905.00.

## Compare positions

Rows with the same name make up one position. A negative quantity is sold or borrowed, and cash is
in dollars. examples/positions.csv is:

    name,quantity,kind,strike
    covered call,100,share,
    covered call,-1,call,100
    cash-secured put,10000,cash,
    cash-secured put,-1,put,100
    naked call,-1,call,100

    $ tmp/main compare examples/positions.csv
    "covered call" and "cash-secured put" pay exactly the same at every final price.

    Final price        Pays  From there up
          $0.00       $0.00  rises $100.00 per $1
        $100.00  $10,000.00  stays level

    No other position pays the same as "naked call".

    Final price   Pays  From there up
          $0.00  $0.00  stays level
        $100.00  $0.00  falls $100.00 per $1, an unlimited loss

Two names could be one position or two if they differ only in these ways, or in any mix of them. So
they're refused, with both line numbers:

- capitals;
- the kind and number of spaces between words, and invisible characters;
- whether an accent was typed as a character of its own;
- the kind of hyphen: `-`, U+2010 to U+2015, and U+2212;
- the kind of apostrophe: `'`, U+2018 to U+201B, and U+02BC;
- the kind of quotation mark: `"`, and U+201C to U+201F;
- Unicode's compatibility forms and what they stand for, such as `…` and `...`, or `ＡＢＣ` and `ABC`.

**That's the whole rule.** Any other difference makes two positions, with no warning, however alike
the names look. So "buy-write" and "buy write" are two names. So are names that differ in an accent,
or in look-alike letters of two alphabets, such as the Latin `c` and the Cyrillic `с`.

`compare` also points out positions that differ only by a fixed amount of cash. Name a file of
quotes after the positions to see each one's cost, break-even prices and worst loss. If a
position's cash rows add up to less than zero, that shortfall is then given as a loan, as for a match.

## Options and exit codes

Different options go together, but one that's given twice is refused by name, even with the same
value. `--contract-size` and `--lots` are refused by name if their number is forgotten.

The exit code is 0 for an answer, 1 for no match, 2 for bad input and 3 if the answer couldn't be
written. If its reader closes the pipe, as `head` may, the command ends quietly with 141.

## What's proved, and what's tested

The proofs start from the drawing, quotes and positions as they were read. "Every final price"
includes any fraction of a cent, and has no upper limit. Every figure assumes that you trade at the
quotes and hold until expiry, with no fees, interest, dividends, margin calls or early exercise. So
a real account can lose more than the worst loss.

Proved of `build`:

- A match pays exactly the lot traded times the drawing, at every final price. That lot is at least
  1, and the match holds only whole shares, whole cents and whole listed contracts.
- The lot traded is exactly N times the stated smallest lot. Without `--lots`, N is 1.
- With `--lots N`, the smallest lot is the same as without it. Either each trade is N times the one
  that you'd get without it, or the trades differ from those in contracts or in cost. In just that
  case the answer says so, with the contracts and the cost of the multiplied trades. The plain match
  is always multiplied.
- A match keeps the strictest limit on shares that you gave. No lot below the stated smallest can be
  matched from the quotes within that limit.
- With `--cheapest` or a limit, no other match for the lot traded, within the limit, has fewer
  contracts, or has as many and costs less. One with more contracts may cost less. The plain match's
  cost is given for the same lot.
- A drawing that bends where no contract is listed gets no match. Just those bends are named, from
  the lowest up and once each.
- Any other drawing gets a match, unless your limit rules out every match, at every lot.
- Whether or not there's a match, the loss is called unlimited exactly when the drawing keeps falling
  for ever. With no match, the price that's given is the drawing's last bend, or $0.00 if it has
  none.

Proved of `compare`:

- Two positions are grouped together exactly when they pay the same at every final price. Each is in
  just one group, and a group's table is the payoff of each of its members.
- "Always pays exactly ... more than" (or less) is true at every final price. It's said of each
  group that differs only by cash from an earlier one, and names the first such.

Proved of both:

- The cost adds up purchases at the ask and sales at the bid, each at its own quote. Nothing is
  priced without a quote.
- The worst loss is called unlimited exactly when there's no most that you could lose. Otherwise no
  final price loses more, and the price that's given is the lowest that loses that much.
- Each worst loss is followed by the line about a loan exactly when the cash of that match or
  position adds up to less than zero, and the amount is that shortfall.
- A payoff table has a row for $0 and for each bend, with what the position pays there and its
  slope. Its last row calls the loss unlimited exactly when it is, with or without quotes.
- The break-even prices are all the final prices where the payoff equals the cost, and no others,
  from the lowest up and once each. One that's between two cents is rounded to the nearest and marked
  "about", so two that are less than a cent apart can be printed alike.
- What's printed is those answers, digit for digit, for the options that were read. Unless a write
  fails, the exit code is 1 for no match and 0 for any other answer.
- Once the command line is accepted, only a file can be refused. The command then exits with 2, and
  prints no part of an answer.
- A drawing is only used if its prices rise, and a quote only if its bid isn't above its ask.
- No amount overflows, and no index in src/ is out of range. Counters aren't covered.

These are only tested:

- Reading the command line and the files, what's refused, and the messages for bad input. That
  includes which rows make up a position, and refusing names that differ only in the ways that are
  listed above.
- Lining up a table's cells in columns, which a library does. The cells themselves are proved.
- The plain match's choice between calls and puts, which needn't be the cheapest.
- Choosing the fewest shares, and then fewer calls, among matches that tie in contracts and in cost.
- That no trade is needless or listed twice, and the order of the trades and of the groups.
- That a run finishes, has enough memory, and doesn't crash in a library or at one of the eight
  `panic` calls in src/. The proofs of the answers are about the runs that do finish.

The tests also compare all that both commands print with a slow model in src/model.tests, on small
generated files. For `--cheapest` and the limits, src/search.tests tries each mix of calls and puts.
The scripts in test/ run the built program on drawings of up to 200,000 bends.
