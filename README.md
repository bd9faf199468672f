# payoff

Matches a drawn payoff with whole option contracts, shares and cash, and shows when differently
named positions pay exactly the same. All of its arithmetic is exact.

Build it with `stet build`, which writes tmp/main. It reads CSV files, with amounts in dollars.

## Build a payoff

A drawing lists points from left to right, with the header `price,payoff`. Straight segments join
them. **The first segment carries on down to $0, and the last carries on for ever,** so draw a level
segment where the payoff levels off. examples/tent.csv is:

    price,payoff
    80,0
    90,0
    100,10
    110,0
    120,0

The quotes have the header `kind,strike,bid,ask`, one row for the share, and one for each listed
call and put. Prices are per share, and every contract has the same expiry. examples/quotes.csv begins:

    kind,strike,bid,ask
    share,,99.95,100.05
    call,90,11.10,11.30

    $ tmp/main build examples/tent.csv examples/quotes.csv
    Smallest whole lot: 100
    Shares per contract: 100

    Trade                         Cost
    buy 1 call at $90.00     $1,130.00
    sell 2 calls at $100.00   -$880.00
    buy 1 call at $110.00      $120.00

    Final price       Pays  From there up
          $0.00      $0.00  stays level
         $90.00      $0.00  rises $100.00 per $1
        $100.00  $1,000.00  falls $100.00 per $1
        $110.00      $0.00  stays level

    Cost: $370.00
    Breaks even: at $93.70 and at $106.30
    Worst loss: $370.00, reached at $0.00

The trades pay 100 times the drawing, and every figure is for that whole lot. A contract covers 100
shares, unless you pass `--contract-size`. Where a bend has no contract, there's no match:

    $ tmp/main build examples/lopsided.csv examples/quotes.csv
    No match.
    The payoff bends at $108.00, where no contract is listed.

## Compare positions

Rows with the same name make up one position. A negative quantity is sold or borrowed, and cash is
in dollars. examples/positions.csv is:

    name,quantity,kind,strike
    covered call,100,share,
    covered call,-1,call,100
    cash-secured put,10000,cash,
    cash-secured put,-1,put,100
    naked call,-1,call,100

    $ tmp/main compare examples/positions.csv
    "covered call" and "cash-secured put" pay exactly the same at every final price.

    Final price        Pays  From there up
          $0.00       $0.00  rises $100.00 per $1
        $100.00  $10,000.00  stays level

    No other position pays the same as "naked call".

    Final price   Pays  From there up
          $0.00  $0.00  stays level
        $100.00  $0.00  falls $100.00 per $1, an unlimited loss

It also points out positions that differ only by a fixed amount of cash. Name a file of quotes after
the positions to see each one's cost, break-even prices and worst loss.

The exit code is 0 for an answer, 1 for no match, 2 for bad input and 3 if output was lost.

## What's proved, and what's tested

These are proved. "Every final price" includes any fraction of a cent, and has no upper limit.

- A match pays exactly the lot times the drawing at every final price. The lot is at least 1, and
  the match holds only whole shares, whole cents and whole listed contracts.
- A drawing gets no match exactly when it bends where no contract is listed, and the prices named
  are just those bends.
- The worst loss is called unlimited exactly when the loss passes every limit. Otherwise no final
  price loses more than the worst loss, and the price that's given with it loses just that.
- The break-even prices that are found are all the prices where the payoff equals the cost, and no
  others.
- Two positions are grouped together exactly when they pay the same at every final price.
- The cost adds up purchases at the ask and sales at the bid. Looking up a quote is only tested.

That the lot divides into whole shares and contracts is checked on every run, and the program would
stop before it printed a match that didn't.

These are only tested: that no smaller lot would do (against counting up from 1), the choice between
calls and puts, the order of the break-even prices, finding positions that differ only by cash,
reading the files, and turning the answers into words and tables.
