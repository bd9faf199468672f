# payoff

`payoff` is for someone who teaches options, such as a brokerage's educator, and wants customers to
see what their positions amount to. You describe what you'd like to be paid at each final price of a
share, and it finds the options, shares and cash that pay exactly that. It tells you their cost,
where you break even and the most that you can lose. It can also show that two differently named
positions pay exactly the same. It works from a list of quotes that you make up, and it doesn't
trade anything.

## A first example

Suppose that you want to be paid $10 if a share ends at $100, less on either side, and nothing below
$90 or above $110. That shape is your *drawing*, and examples/tent.csv lists its points:

    price,payoff
    80,0
    90,0
    100,10
    110,0
    120,0

From the top of this project, run `stet build` once, which writes the program to tmp/main. Then give
it the drawing and a file of quotes:

    $ tmp/main build examples/tent.csv examples/quotes.csv
    Smallest whole lot: 100
    Shares per contract: 100

    Trade                         Cost
    buy 1 call at $90.00     $1,130.00
    sell 2 calls at $100.00   -$880.00
    buy 1 call at $110.00      $120.00

    Final price       Pays  From there up
          $0.00      $0.00  stays level
         $90.00      $0.00  rises $100.00 per $1
        $100.00  $1,000.00  falls $100.00 per $1
        $110.00      $0.00  stays level

    Cost: $370.00
    Breaks even: at $93.70 and at $106.30
    Worst loss: $370.00, reached at $0.00

### How to read the answer

An option has a set price, called its *strike*, and is settled at the share's *final price* on the
day that it expires. A *call* pays the amount by which the final price is above the strike, and a
*put* pays the amount by which it's below. If you sell one, you're paid now and owe that amount
later.

- **Shares per contract.** Options are traded in whole contracts. Each covers 100 shares, unless you
  give another number with `--contract-size`.
- **Smallest whole lot.** A *lot* is a multiple of your drawing. Paying just $10 at the peak would
  take a hundredth of a contract, so the smallest *match* here pays 100 times the drawing. Every
  figure is for that whole lot.
- **The trades.** These are what you'd buy and sell, and "at $90.00" is the strike. The first call
  is quoted at $11.30 a share, so its contract costs $1,130.00. A negative cost is money that you
  receive. A match may also hold shares or cash, borrow cash, or *sell short*, which is selling
  borrowed shares.
- **The payoff table.** It has a row for $0 and for each price where the payoff bends. A row gives
  what the trades pay at that final price, and how that changes for each $1 above it. Here they pay
  $1,000.00 at $100, which is 100 times the $10 that you drew. What they pay leaves out their cost.
- **Cost.** This is the total of the trades.
- **Breaks even.** At these final prices, the trades pay back just what they cost. Here you gain
  between the two, and lose outside them.
- **Worst loss.** This is the most that you can lose, counting the cost, and the lowest final price
  at which you'd lose it. Here you lose the whole $370.00 anywhere up to $90, and from $110 up. If
  there's no such most, it says "unlimited".

### A real account can lose more

Every figure assumes that you trade at the quotes and hold until expiry, with no fees, interest,
dividends, margin calls or early exercise. **So a real account can lose more than the worst loss.**

**A loan is counted as free.** Cash counts at its face value, so a match that borrows can look
cheapest when it wouldn't be at a real broker, and can even look free of risk. Any match that
borrows says so, right after its worst loss:

    These figures leave out the interest on a loan of $12,000.00.

## Use your own drawing and quotes

All of the files are CSV, with amounts in dollars, and all of the arithmetic is exact. **A point is
always a decimal point,** so `10.000` is ten, and not ten thousand.

A drawing has the header `price,payoff`, and lists its points from left to right. Straight segments
join them. **The first segment carries on down to $0, and the last carries on for ever,** so draw a
level segment where the payoff levels off, as the tent does at both ends.

The quotes have one row for the share, and one for each call and put that can be traded. You buy at
the *ask* and sell at the *bid*. Prices are per share, and every contract has the same expiry.
examples/quotes.csv begins:

    kind,strike,bid,ask
    share,,99.95,100.05
    call,90,11.10,11.30

Only an option can bend a payoff, so each bend in your drawing needs a call or a put with that
strike. If one has neither, you're told its price and get no match:

    $ tmp/main build examples/lopsided.csv examples/quotes.csv
    No match.
    The payoff bends at $108.00, where no contract is listed.

## Find the cheapest match

Different trades can pay the same. So far you've seen the *plain match*, which needn't be the
cheapest. With `--cheapest`, `build` takes the fewest contracts and then the lowest cost, and tells
you what the plain match would have cost:

    $ tmp/main build --cheapest examples/tent.csv examples/quotes.csv
    Smallest whole lot: 100
    Shares per contract: 100

    Trade                        Cost
    buy 1 put at $90.00       $120.00
    sell 1 call at $100.00   -$440.00
    sell 1 put at $100.00    -$440.00
    buy 1 call at $110.00     $120.00
    hold $1,000.00 in cash  $1,000.00

    Final price       Pays  From there up
          $0.00      $0.00  stays level
         $90.00      $0.00  rises $100.00 per $1
        $100.00  $1,000.00  falls $100.00 per $1
        $110.00      $0.00  stays level

    Cost: $360.00
    Breaks even: at $93.60 and at $106.40
    Worst loss: $360.00, reached at $0.00
    The plain match costs $370.00 for this lot.

Two more options choose in the same way, but within a *limit* on shares:

- `--no-short-shares` sells no shares short. It may still buy shares and sell contracts.
- `--no-shares` neither buys nor sells shares.

If you give several of the three, the strictest counts. Cash may always be held or borrowed. The lot
is the smallest that can be matched within the limit, which may be larger than the plain match's.

## Trade several lots

`--lots N` trades N times the smallest whole lot, where N is a whole number from 1 to 1,000,000,
typed without commas. A second line gives the lot traded, and every figure is for that lot.

    $ tmp/main build --lots 5 examples/tent.csv examples/quotes.csv
    Smallest whole lot: 100
    Lot traded: 500
    Shares per contract: 100

    Trade                           Cost
    buy 5 calls at $90.00      $5,650.00
    sell 10 calls at $100.00  -$4,400.00
    buy 5 calls at $110.00       $600.00

    Final price       Pays  From there up
          $0.00      $0.00  stays level
         $90.00      $0.00  rises $500.00 per $1
        $100.00  $5,000.00  falls $500.00 per $1
        $110.00      $0.00  stays level

    Cost: $1,850.00
    Breaks even: at $93.70 and at $106.30
    Worst loss: $1,850.00, reached at $0.00

It goes with any of `build`'s other options. The trades, their costs, the payoffs, the worst loss
and the plain match's cost are multiplied by N, and the break-even prices stay where they are.
There's [one exception](#when-several-lots-arent-multiplied), and the answer tells you when it
applies.

## Compare positions

A *position* is a set of holdings with a name. `compare` reads a file of them, and groups those that
pay the same. Rows with the same name make up one position. A negative quantity is sold or borrowed,
and cash is in dollars. examples/positions.csv is:

    name,quantity,kind,strike
    covered call,100,share,
    covered call,-1,call,100
    cash-secured put,10000,cash,
    cash-secured put,-1,put,100
    naked call,-1,call,100

Two of those turn out to pay the same:

    $ tmp/main compare examples/positions.csv
    "covered call" and "cash-secured put" pay exactly the same at every final price.

    Final price        Pays  From there up
          $0.00       $0.00  rises $100.00 per $1
        $100.00  $10,000.00  stays level

    No other position pays the same as "naked call".

    Final price   Pays  From there up
          $0.00  $0.00  stays level
        $100.00  $0.00  falls $100.00 per $1, an unlimited loss

`compare` also points out positions that differ only by a fixed amount of cash.

Two positions can pay the same and cost different amounts. Name a file of quotes after the positions
to see each one's cost, break-even prices and worst loss. If a position's cash rows add up to less
than zero, that shortfall is then given as a loan, as it is for a match.

Type a position's name the same way on each of its rows. Some slips, such as a stray capital, are
[refused](#names-that-look-alike), but any other silently makes a second position.

## Rarer cases

### How the cheapest match is chosen

Of all the matches for the lot that keep your limit, `build` takes:

1. those with the fewest contracts, counting each one bought or sold;
2. of those, the ones that cost least, with purchases at the ask and sales at the bid;
3. of those, the ones with the fewest shares, bought or sold short;
4. of those, the one with fewer calls, bought or sold, at the lowest strike where they differ.

A bend may be made partly of calls and partly of puts. Where a limit needs it, a bought call and a
sold put, or the reverse, stand in for shares, at any strike that lists both. A call with a strike
of $0 does that by itself. In any match, a contract with a bid of 0 can be sold, for nothing.

### When there's no match

If every bend has a contract, but no lot can be matched within your limit, you get:

    No match.
    The listed contracts can't match this payoff without shares.

For `--no-short-shares`, that ends "without selling shares short."

Whatever the reason for no match, one more line warns you if the last segment falls. It gives the
drawing's last bend, whether or not a contract is listed there, or $0.00 if there's no bend. A tent
of just the points (90, 0), (102, 10) and (110, 0) never levels off, so it gets:

    No match.
    The payoff bends at $102.00, where no contract is listed.
    From $102.00 up the drawing keeps falling, an unlimited loss.

`--lots` makes no difference to these answers.

### When several lots aren't multiplied

The odd shares of several lots can add up to what a contract covers. So with `--cheapest` or
`--no-short-shares`, another match for the lot traded may have fewer contracts than the multiplied
trades, or as many for less. For example, where one lot is a put, 50 shares and a loan for $452.50,
two may be just a call and a put for $900.00. `build` then chooses for the lot traded by the four
rules above. If another match only ties in contracts and in cost, the multiplied trades are kept.

The payoff is the same, but the cost, the break-even prices and the worst loss are that match's own.
Fewer contracts count first, so it can even cost more than the multiplied trades. Whenever the
trades aren't N times those that you'd get without `--lots`, the answer ends by saying so:

    These trades aren't 2 times the smallest lot's, which would take 2 contracts and cost $905.00.

### Names that look alike

A name is printed as it was typed, even if it has a quotation mark. Two names could be one position
or two if they differ only in these ways, or in any mix of them. So they're refused, with both line
numbers:

- capitals;
- the kind and number of spaces between words, and invisible characters;
- whether an accent was typed as a character of its own;
- the kind of hyphen: `-`, U+2010 to U+2015, and U+2212;
- the kind of apostrophe: `'`, U+2018 to U+201B, and U+02BC;
- the kind of quotation mark: `"`, and U+201C to U+201F;
- Unicode's compatibility forms and what they stand for, such as `…` and `...`, or `ＡＢＣ` and `ABC`.

**That's the whole rule.** Any other difference makes two positions, with no warning, however alike
the names look. So "buy-write" and "buy write" are two names. So are names that differ in an accent,
or in look-alike letters of two alphabets, such as the Latin `c` and the Cyrillic `с`.

### Options and exit codes

`--help` lists the options. `compare` takes `--contract-size`, and refuses `--lots`, `--cheapest`
and the two limits. Different options go together, but one that's given twice is refused by name,
even with the same value. `--contract-size` and `--lots` are refused by name if their number is
forgotten.

The exit code is 0 for an answer, 1 for no match, 2 for bad input and 3 if the answer couldn't be
written. If its reader closes the pipe, as `head` may, the command ends quietly with 141.

## What's proved, and what's only tested

A proof covers every input, while a test covers just the ones that it tries. In short, it's proved
that a match pays what you drew, that its cost, break-even prices and worst loss are right, and that
positions are grouped exactly when they pay the same. Reading your files is only tested.

So the proofs start from the drawing, quotes and positions as they were read, and are about the runs
that finish. "Every final price" includes any fraction of a cent, however high the price.

### Proved

**A match pays what you drew.**
- It pays exactly the lot traded times the drawing, at every final price. That lot is at least 1.
- It holds only whole shares, whole cents and whole listed contracts, and keeps your strictest
  limit.
- No lot below the stated smallest can be matched from the quotes within that limit.

**"No match" has a true reason.**
- A drawing that bends where no contract is listed gets no match. Just those bends are named, from
  the lowest up and once each.
- Any other drawing gets a match, unless your limit rules out every match, at every lot.

**The cheapest match can't be beaten.**
- With `--cheapest` or a limit, no other match for the lot traded, within the limit, has fewer
  contracts, or has as many and costs less. One with more contracts may cost less.
- The plain match's cost is given for the same lot.

**Several lots are multiplied, or you're told that they aren't.**
- The smallest lot is the same with `--lots N` as without it, and the lot traded is N times that.
- Either each trade is N times the one without `--lots`, or the trades differ from those in
  contracts or in cost. In just that case the answer says so, with the contracts and the cost of the
  multiplied trades. The plain match is always multiplied.

**`compare` groups the right positions.**
- Two positions are grouped together exactly when they pay the same at every final price. Each is in
  just one group, and a group's table is the payoff of each of its members.
- "Always pays exactly ... more than" (or less) is true at every final price. It's said of each
  group that differs only by cash from an earlier one, and names the first such.

**The figures are right, in both commands.**
- The cost adds up purchases at the ask and sales at the bid. Nothing is priced without its own
  quote.
- A payoff table has a row for $0 and for each bend, with what the position pays there and its
  slope.
- The break-even prices are just the final prices where the payoff equals the cost, from the lowest
  up and once each. One that's between two cents is rounded to the nearest and marked "about", so
  two that are less than a cent apart can be printed alike.
- No final price loses more than a stated worst loss, and the price that's given is the lowest that
  loses that much.
- The line about a loan follows a worst loss exactly when the cash of that match or position adds up
  to less than zero, and the amount is that shortfall.

**An unlimited loss is always called unlimited, and no other is.**
- That holds for the worst loss, and for a payoff table's last row, with or without quotes.
- Whether or not there's a match, `build` says it exactly when the drawing keeps falling for ever.
  With no match, the price that's given is the drawing's last bend, or $0.00 if it has none.

**The command prints those answers.**
- It prints them digit for digit, for the options that were read. Unless a write fails, the exit
  code is 1 for no match and 0 for any other answer.
- Once the command line is accepted, only a file can be refused. The command then exits with 2, and
  prints no part of an answer.
- A drawing is only used if its prices rise, and a quote only if its bid isn't above its ask.
- No amount overflows, and no index in src/ is out of range. Counters aren't covered.

### Only tested

- Reading the command line and the files is only tested, along with what's refused and the messages
  for it. That includes which rows make up a position, and the rule on names that look alike.
- A library lines up each table's columns, and that's only tested. The cells themselves are proved.
- Tests alone cover the plain match's choice between calls and puts, and the cheapest match's choice
  of the fewest shares and then fewer calls, among matches that tie in contracts and in cost.
- Tests alone show that no trade is needless or listed twice, and the order of the trades and
  groups.
- It isn't proved that a run finishes, has enough memory, and doesn't crash in a library or at one
  of the eight `panic` calls in src/.

The tests also compare all that both commands print with a slow model, on small generated files. For
`--cheapest` and the limits, that model tries each mix of calls and puts. The scripts in test/ run
the built program on drawings of up to 200,000 bends.

## For programmers

`stet prove` checks the proofs, and `stet test --scripts` runs the tests. NOTES.md lists the rules
that must always hold. These are the places to start in src/:

| File | What it does |
|-|-|
| main.stet | It reads the command line, loads the files and prints the answer. |
| input.stet, names.stet | They read the files, and refuse names that look alike. |
| solver.stet | It finds the answer to `build`, and its claims say what that promises. |
| whole_lot.stet, matching.stet | They find the smallest whole lot and the plain match. |
| cheapest.stet, several_lots.stet | They do the work of `--cheapest` and the limits, and of `--lots`. |
| twins.stet | It groups the positions for `compare`. |
| report.stet, wording.stet | The first writes the answers, and is proved to say what the second specifies. |
| model.tests, search.tests | They are the slow models. |
| end_to_end/ | It has the tests that run the whole command, with a file for each subject. |

wording.stet and the slow models look like copies of the code that they check. Keep them apart from
it, or one slip would change both.
