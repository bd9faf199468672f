// Examples of build with no choice of match, which gives the plain one.
import server/scenarios { CommandResult, run_command, write_file }
import /src/main { check_answer, with_tool }

test "a tent is a butterfly of calls" with scenarios {
  expected = """
    Smallest whole lot: 100
    Shares per contract: 100

    Trade                         Cost
    buy 1 call at $90.00     $1,130.00
    sell 2 calls at $100.00   -$880.00
    buy 1 call at $110.00      $120.00

    Final price       Pays  From there up
          $0.00      $0.00  stays level
         $90.00      $0.00  rises $100.00 per $1
        $100.00  $1,000.00  falls $100.00 per $1
        $110.00      $0.00  stays level

    Cost: $370.00
    Breaks even: at $93.70 and at $106.30
    Worst loss: $370.00, reached at $0.00

    """
  with_tool(() => {
    expect run_command("build tent quotes") == CommandResult { stdout: expected }
  })
}

test "a last segment that falls is an unlimited loss" with scenarios {
  expected = """
    Smallest whole lot: 20
    Shares per contract: 10

    Trade                        Cost
    sell 3 calls at $100.00  -$132.00

    Final price   Pays  From there up
          $0.00  $0.00  stays level
        $100.00  $0.00  falls $30.00 per $1, an unlimited loss

    Cost: -$132.00 (you're paid this)
    Breaks even: at $104.40
    Worst loss: unlimited

    """
  with_tool(() => {
    write_file("cliff", "price,payoff\n0,0\n100,0\n102,-3\n")
    expect run_command("build cliff quotes --contract-size 10")
      == CommandResult { stdout: expected }
  })
}

test "an unlisted bend is named, and no match is claimed" with scenarios {
  with_tool(() => {
    expect run_command("build lopsided quotes") == CommandResult {
      exit_code: 1,
      stdout: "No match.\nThe payoff bends at $108.00, where no contract is listed.\n",
    }
  })
}

const few_strikes_csv = """
  kind,strike,bid,ask
  share,,99.95,100.05
  call,90,11.10,11.30
  call,100,4.40,4.50
  call,110,1.10,1.20
  put,90,1.10,1.20
  """

test "with no match, a tent of three points is still called an unlimited loss" with scenarios {
  expected = """
    No match.
    The payoff bends at $102.00, where no contract is listed.
    From $102.00 up the drawing keeps falling, an unlimited loss.

    """
  check_answer("", "90,0\n102,10\n110,0\n", few_strikes_csv, expected, exit_code: 1)
}

test "the fall starts at the last bend, even a listed one, and not at a later point"
    with scenarios {
  expected = """
    No match.
    The payoff bends at $93.00, where no contract is listed.
    From $100.00 up the drawing keeps falling, an unlimited loss.

    """
  check_answer("", "80,0\n93,0\n100,7\n105,2\n120,-13\n", few_strikes_csv, expected, exit_code: 1)
}

test "a drawing that levels off isn't called unlimited, whatever it loses at $0" with scenarios {
  expected = """
    No match.
    The payoff bends at $97.00, where no contract is listed.
    The payoff bends at $103.00, where no contract is listed.

    """
  check_answer("", "80,-20\n97,-3\n103,-9\n120,-9\n", few_strikes_csv, expected, exit_code: 1)
}

test "a contract with a bid of 0 is sold for nothing" with scenarios {
  with_tool(() => {
    write_file("cliff", "price,payoff\n0,0\n100,0\n101,-100\n")
    write_file("no_bid", "kind,strike,bid,ask\nshare,,50,50\ncall,100,0,0.05\n")
    run = run_command("build cliff no_bid")
    expect run.exit_code == 0 and run.stdout.contains("\nsell 1 call at $100.00  $0.00\n")
  })
}

test "a level stretch at the cost breaks even all along it" with scenarios {
  quotes = """
    kind,strike,bid,ask
    share,,99.95,100.05
    put,90.00,1.20,1.30
    call,110.00,1.10,1.20
    """
  expected = """
    Smallest whole lot: 100
    Shares per contract: 100

    Trade                      Cost
    sell 1 put at $90.00   -$120.00
    buy 1 call at $110.00   $120.00

    Final price        Pays  From there up
          $0.00  -$9,000.00  rises $100.00 per $1
         $90.00       $0.00  stays level
        $110.00       $0.00  rises $100.00 per $1

    Cost: $0.00
    Breaks even: from $90.00 to $110.00
    Worst loss: $9,000.00, reached at $0.00

    """
  check_answer("", "80.00,-10.00\n90.00,0.00\n110.00,0.00\n120.00,10.00\n", quotes, expected)
}

test "a drawing that pays nothing needs no trade" with scenarios {
  quotes = "kind,strike,bid,ask\nshare,,99.95,100.05\n"
  expected = """
    Smallest whole lot: 1
    Shares per contract: 100

    There's nothing to trade.

    Final price   Pays  From there up
          $0.00  $0.00  stays level

    Cost: $0.00
    Breaks even: at every price
    Worst loss: none

    """
  check_answer("", "0.00,0.00\n100.00,0.00\n", quotes, expected)
}
