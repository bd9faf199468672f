// Examples of build with --cheapest, or with a limit on shares.
import server/scenarios { run_command, write_file }
import /src/main { check_answer, choosing_flags, quotes_csv, with_tool }

pub const cheap_puts_csv = """
  kind,strike,bid,ask
  share,,99.99,100.01
  call,80.00,19.99,20.81
  call,85.00,15.67,16.31
  call,90.00,11.78,12.28
  put,80.00,0.38,0.42
  put,85.00,0.97,1.01
  put,90.00,1.98,2.08
  """

test "the cheapest butterfly may be of puts" with scenarios {
  expected = """
    Smallest whole lot: 100
    Shares per contract: 100

    Trade                      Cost
    buy 1 put at $80.00      $42.00
    sell 2 puts at $85.00  -$194.00
    buy 1 put at $90.00     $208.00

    Final price     Pays  From there up
          $0.00    $0.00  stays level
         $80.00    $0.00  rises $100.00 per $1
         $85.00  $500.00  falls $100.00 per $1
         $90.00    $0.00  stays level

    Cost: $56.00
    Breaks even: at $80.56 and at $89.44
    Worst loss: $56.00, reached at $0.00
    The plain match costs $175.00 for this lot.

    """
  check_answer("--cheapest", "70,0\n80,0\n85,5\n90,0\n130,0\n", cheap_puts_csv, expected)
}

test "the cheapest match may hold shares" with scenarios {
  quotes = """
    kind,strike,bid,ask
    share,,99.99,100.01
    call,100.00,6.40,6.50
    put,100.00,5.40,5.50
    call,110.00,2.70,2.80
    put,110.00,11.45,11.90
    """
  expected = """
    Smallest whole lot: 100
    Shares per contract: 100

    Trade                         Cost
    sell 1 call at $110.00    -$270.00
    buy 100 shares          $10,001.00

    Final price        Pays  From there up
          $0.00       $0.00  rises $100.00 per $1
        $110.00  $11,000.00  stays level

    Cost: $9,731.00
    Breaks even: at $97.31
    Worst loss: $9,731.00, reached at $0.00
    The plain match costs $9,855.00 for this lot.

    """
  check_answer("--cheapest", "70,70\n110,110\n130,110\n", quotes, expected)
}

test "a match that borrows says that the interest is left out" with scenarios {
  quotes = """
    kind,strike,bid,ask
    share,,99.95,100.05
    call,120.00,3.20,3.30
    put,120.00,17.30,17.50
    """
  expected = """
    Smallest whole lot: 100
    Shares per contract: 100

    Trade                             Cost
    buy 1 put at $120.00         $1,750.00
    buy 100 shares              $10,005.00
    borrow $12,000.00 in cash  -$12,000.00

    Final price   Pays  From there up
          $0.00  $0.00  stays level
        $120.00  $0.00  rises $100.00 per $1

    Cost: -$245.00 (you're paid this)
    Breaks even: never
    Worst loss: none (it gains at least $245.00)
    These figures leave out the interest on a loan of $12,000.00.
    The plain match costs $330.00 for this lot.

    """
  check_answer("--cheapest", "110,0\n120,0\n130,10\n", quotes, expected)
}

test "billions of contracts are split between calls and puts" with scenarios {
  expected = """
    Smallest whole lot: 1
    Shares per contract: 100

    Trade                                                   Cost
    buy 10,000,000,000 puts at $90.00      $1,200,000,000,000.00
    sell 10,000,000,000 calls at $100.00  -$4,400,000,000,000.00
    sell 10,000,000,000 puts at $100.00   -$4,400,000,000,000.00
    buy 10,000,000,000 calls at $110.00    $1,200,000,000,000.00
    hold $10,000,000,000,000.00 in cash   $10,000,000,000,000.00

    Final price                    Pays  From there up
          $0.00                   $0.00  stays level
         $90.00                   $0.00  rises $1,000,000,000,000.00 per $1
        $100.00  $10,000,000,000,000.00  falls $1,000,000,000,000.00 per $1
        $110.00                   $0.00  stays level

    Cost: $3,600,000,000,000.00
    Breaks even: at $93.60 and at $106.40
    Worst loss: $3,600,000,000,000.00, reached at $0.00
    The plain match costs $3,700,000,000,000.00 for this lot.

    """
  check_answer("--cheapest", "80,0\n90,0\n100,10000000000000\n110,0\n120,0\n", quotes_csv, expected)
}

test "the plain match's cost is given even if it's the same" with scenarios {
  quotes = """
    kind,strike,bid,ask
    share,,100.00,100.00
    call,90.00,12.00,12.00
    put,90.00,2.00,2.00
    call,110.00,2.00,2.00
    put,110.00,12.00,12.00
    """
  expected = """
    Smallest whole lot: 10
    Shares per contract: 10

    Trade                      Cost
    buy 1 put at $90.00      $20.00
    sell 1 put at $110.00  -$120.00
    hold $200.00 in cash    $200.00

    Final price     Pays  From there up
          $0.00    $0.00  stays level
         $90.00    $0.00  rises $10.00 per $1
        $110.00  $200.00  stays level

    Cost: $100.00
    Breaks even: at $100.00
    Worst loss: $100.00, reached at $0.00
    The plain match costs $100.00 for this lot.

    """
  check_answer("--cheapest --contract-size 10", "80,0\n90,0\n110,20\n120,20\n", quotes, expected)
}

test "a plain match that pays the customer has a negative cost, and no more words" with scenarios {
  with_tool(() => {
    write_file("cliff", "price,payoff\n0,0\n100,0\n101,-1\n")
    expect run_command("build --cheapest cliff quotes").stdout
      .ends_with("Worst loss: unlimited\nThe plain match costs -$440.00 for this lot.\n")
  })
}

test "an unlisted bend gets the same answer with any option" with scenarios {
  flag = each(choosing_flags)
  with_tool(() => {
    write_file("peak", "price,payoff\n90,0\n102,10\n110,0\n")
    expect run_command("build {flag} lopsided quotes") == run_command("build lopsided quotes")
    expect run_command("build {flag} peak quotes") == run_command("build peak quotes")
  })
}

test "a sold call and a bought put stand in for a short sale, even where there's no bend"
    with scenarios {
  quotes = """
    kind,strike,bid,ask
    share,,99.95,100.05
    call,95.00,7.35,7.50
    put,95.00,2.35,2.45
    call,100.00,4.40,4.50
    put,100.00,4.40,4.50
    call,105.00,2.35,2.45
    """
  expected = """
    Smallest whole lot: 2
    Shares per contract: 100

    Trade                           Cost
    sell 1 call at $100.00      -$440.00
    buy 1 put at $100.00         $450.00
    buy 99 shares              $9,904.95
    borrow $9,900.00 in cash  -$9,900.00

    Final price     Pays  From there up
          $0.00  $100.00  falls $1.00 per $1, an unlimited loss

    Cost: $14.95
    Breaks even: at $85.05
    Worst loss: unlimited
    These figures leave out the interest on a loan of $9,900.00.
    The plain match costs $0.05 for this lot.

    """
  check_answer("--cheapest --no-short-shares", "0,50\n100,0\n", quotes, expected)
}

test "a fall that needs a short sale has no match, and is told from its last bend" with scenarios {
  quotes = "kind,strike,bid,ask\nshare,,99.95,100.05\ncall,100,4.40,4.50\n"
  refusal =
    "No match.\nThe listed contracts can't match this payoff without selling shares short.\n"
  fall = "From $100.00 up the drawing keeps falling, an unlimited loss.\n"
  check_answer("--no-short-shares", "90,10\n100,0\n110,0\n", quotes, refusal, exit_code: 1)

  check_answer("--no-short-shares", "90,10\n100,0\n110,-20\n", quotes, refusal + fall, exit_code: 1)
}

test "the strictest limit counts, and may need a larger lot" with scenarios {
  expected = """
    Smallest whole lot: 200
    Shares per contract: 100

    Trade                     Cost
    buy 1 call at $100.00  $450.00
    buy 1 put at $100.00   $450.00

    Final price        Pays  From there up
          $0.00  $10,000.00  falls $100.00 per $1
        $100.00       $0.00  rises $100.00 per $1

    Cost: $900.00
    Breaks even: at $91.00 and at $109.00
    Worst loss: $900.00, reached at $100.00
    The plain match costs $905.00 for this lot.

    """
  check_answer("--no-short-shares --no-shares", "80,10\n100,0\n120,10\n", quotes_csv, expected)
}

test "with no bend and no match within the limit, the fall starts at $0" with scenarios {
  quotes = """
    kind,strike,bid,ask
    share,,99.95,100.05
    call,100.00,4.40,4.50
    put,95.00,2.35,2.45
    """
  expected = """
    No match.
    The listed contracts can't match this payoff without shares.
    From $0.00 up the drawing keeps falling, an unlimited loss.

    """
  check_answer("--no-shares", "0,100\n100,0\n", quotes, expected, exit_code: 1)
}

test "a call with a strike of $0 stands in for shares" with scenarios {
  quotes = """
    kind,strike,bid,ask
    share,,99.95,100.05
    call,0.00,99.90,100.20
    call,100.00,4.40,4.50
    put,100.00,4.40,4.50
    """
  expected = """
    Smallest whole lot: 100
    Shares per contract: 100

    Trade                      Cost
    buy 1 call at $0.00  $10,020.00

    Final price   Pays  From there up
          $0.00  $0.00  rises $100.00 per $1

    Cost: $10,020.00
    Breaks even: at $100.20
    Worst loss: $10,020.00, reached at $0.00
    The plain match costs $10,005.00 for this lot.

    """
  check_answer("--no-shares", "0.00,0.00\n100.00,100.00\n", quotes, expected)
}
