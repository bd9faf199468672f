// Examples of build with --lots.
import server/scenarios
import /src/main { check_answer, quotes_csv }
import ./cheapest_match { cheap_puts_csv }

test "five lots of a tent are five butterflies" with scenarios {
  expected = """
    Smallest whole lot: 100
    Lot traded: 500
    Shares per contract: 100

    Trade                           Cost
    buy 5 calls at $90.00      $5,650.00
    sell 10 calls at $100.00  -$4,400.00
    buy 5 calls at $110.00       $600.00

    Final price       Pays  From there up
          $0.00      $0.00  stays level
         $90.00      $0.00  rises $500.00 per $1
        $100.00  $5,000.00  falls $500.00 per $1
        $110.00      $0.00  stays level

    Cost: $1,850.00
    Breaks even: at $93.70 and at $106.30
    Worst loss: $1,850.00, reached at $0.00

    """
  check_answer("--lots 5", "80,0\n90,0\n100,10\n110,0\n120,0\n", quotes_csv, expected)
}

test "several lots multiply the plain match's shares and cash" with scenarios {
  expected = """
    Smallest whole lot: 100
    Lot traded: 200
    Shares per contract: 100

    Trade                          Cost
    buy 2 calls at $100.00      $900.00
    sell short 100 shares    -$9,995.00
    hold $10,000.00 in cash  $10,000.00

    Final price        Pays  From there up
          $0.00  $10,000.00  falls $100.00 per $1
        $100.00       $0.00  rises $100.00 per $1

    Cost: $905.00
    Breaks even: at $90.95 and at $109.05
    Worst loss: $905.00, reached at $100.00

    """
  check_answer("--lots 2", "80,10\n100,0\n120,10\n", quotes_csv, expected)
}

test "the plain match's cost is multiplied up to the lot traded" with scenarios {
  expected = """
    Smallest whole lot: 100
    Lot traded: 1,000
    Shares per contract: 100

    Trade                         Cost
    buy 10 puts at $80.00      $420.00
    sell 20 puts at $85.00  -$1,940.00
    buy 10 puts at $90.00    $2,080.00

    Final price       Pays  From there up
          $0.00      $0.00  stays level
         $80.00      $0.00  rises $1,000.00 per $1
         $85.00  $5,000.00  falls $1,000.00 per $1
         $90.00      $0.00  stays level

    Cost: $560.00
    Breaks even: at $80.56 and at $89.44
    Worst loss: $560.00, reached at $0.00
    The plain match costs $1,750.00 for this lot.

    """
  check_answer("--cheapest --lots 10", "70,0\n80,0\n85,5\n90,0\n130,0\n", cheap_puts_csv, expected)
}

test "lots are counted from the smallest within the limit" with scenarios {
  expected = """
    Smallest whole lot: 200
    Lot traded: 600
    Shares per contract: 100

    Trade                        Cost
    buy 3 calls at $100.00  $1,350.00
    buy 3 puts at $100.00   $1,350.00

    Final price        Pays  From there up
          $0.00  $30,000.00  falls $300.00 per $1
        $100.00       $0.00  rises $300.00 per $1

    Cost: $2,700.00
    Breaks even: at $91.00 and at $109.00
    Worst loss: $2,700.00, reached at $100.00
    The plain match costs $2,715.00 for this lot.

    """
  check_answer("--no-shares --lots 3", "80,10\n100,0\n120,10\n", quotes_csv, expected)
}

test "the lot traded is given even for one lot" with scenarios {
  expected = """
    Smallest whole lot: 10
    Lot traded: 10
    Shares per contract: 10

    Trade                      Cost
    sell 1 call at $100.00  -$44.00

    Final price   Pays  From there up
          $0.00  $0.00  stays level
        $100.00  $0.00  falls $10.00 per $1, an unlimited loss

    Cost: -$44.00 (you're paid this)
    Breaks even: at $104.40
    Worst loss: unlimited

    """
  check_answer("--lots 1 --contract-size 10", "90,0\n100,0\n110,-10\n", quotes_csv, expected)
}

test "a hundred lots don't trade 200 contracts where two would do" with scenarios {
  expected = """
    Smallest whole lot: 2
    Lot traded: 200
    Shares per contract: 100

    Trade                       Cost
    sell 1 call at $100.00  -$440.00
    buy 1 put at $100.00     $450.00

    Final price        Pays  From there up
          $0.00  $10,000.00  falls $100.00 per $1, an unlimited loss

    Cost: $10.00
    Breaks even: at $99.90
    Worst loss: unlimited
    The plain match costs $5.00 for this lot.
    These trades aren't 100 times the smallest lot's, which would take 200 contracts and cost $1,495.00.

    """
  check_answer("--no-short-shares --lots 100", "0,50\n100,0\n", quotes_csv, expected)
}

test "lots that aren't multiplied say so, with what the multiplied trades would pay"
    with scenarios {
  quotes = """
    kind,strike,bid,ask
    share,,99.99,100.01
    call,100.00,6.40,6.50
    put,100.00,5.40,5.50
    """
  expected = """
    Smallest whole lot: 2
    Lot traded: 200
    Shares per contract: 100

    Trade                       Cost
    sell 1 call at $100.00  -$640.00
    buy 1 put at $100.00     $550.00

    Final price        Pays  From there up
          $0.00  $10,000.00  falls $100.00 per $1, an unlimited loss

    Cost: -$90.00 (you're paid this)
    Breaks even: at $100.90
    Worst loss: unlimited
    The plain match costs $1.00 for this lot.
    These trades aren't 100 times the smallest lot's, which would take 200 contracts and cost -$8,901.00.

    """
  check_answer("--no-short-shares --lots 100", "0,50\n100,0\n", quotes, expected)
}

test "lots that aren't multiplied say so last, after any loan" with scenarios {
  expected = """
    Smallest whole lot: 100
    Lot traded: 300
    Shares per contract: 100

    Trade                           Cost
    buy 1 call at $100.00        $450.00
    buy 2 puts at $100.00        $900.00
    buy 50 shares              $5,002.50
    borrow $5,000.00 in cash  -$5,000.00

    Final price        Pays  From there up
          $0.00  $15,000.00  falls $150.00 per $1
        $100.00       $0.00  rises $150.00 per $1

    Cost: $1,352.50
    Breaks even: at about $90.98 and at about $109.02
    Worst loss: $1,352.50, reached at $100.00
    These figures leave out the interest on a loan of $5,000.00.
    The plain match costs $1,357.50 for this lot.
    These trades aren't 3 times the smallest lot's, which would take 3 contracts and cost $1,357.50.

    """
  check_answer("--cheapest --lots 3", "80,10\n100,0\n120,10\n", quotes_csv, expected)
}

test "with no match, --lots makes no difference" with scenarios {
  expected = """
    No match.
    The payoff bends at $102.00, where no contract is listed.
    From $102.00 up the drawing keeps falling, an unlimited loss.

    """
  flags = each("--lots 1000000", "--lots 1000000 --no-shares")
  check_answer(flags, "90,0\n102,10\n110,0\n", quotes_csv, expected, exit_code: 1)
}

test "the multiplied trades are kept if a call and a put only tie with them" with scenarios {
  quotes = """
    kind,strike,bid,ask
    share,,100.00,100.00
    call,100.00,4.50,4.50
    put,100.00,4.50,4.50
    """
  expected = """
    Smallest whole lot: 100
    Lot traded: 200
    Shares per contract: 100

    Trade                             Cost
    buy 2 puts at $100.00          $900.00
    buy 100 shares              $10,000.00
    borrow $10,000.00 in cash  -$10,000.00

    Final price        Pays  From there up
          $0.00  $10,000.00  falls $100.00 per $1
        $100.00       $0.00  rises $100.00 per $1

    Cost: $900.00
    Breaks even: at $91.00 and at $109.00
    Worst loss: $900.00, reached at $100.00
    These figures leave out the interest on a loan of $10,000.00.
    The plain match costs $900.00 for this lot.

    """
  check_answer("--cheapest --lots 2", "80.00,10.00\n100.00,0.00\n120.00,10.00\n", quotes, expected)
}
