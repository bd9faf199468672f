// These tests run the real main on a simulated machine.
import server/scenarios { CommandResult, run_command, start_command, write_file }
import ./drawing { Drawing }
import ./model {
  Market, final_slope, model_beyond_limit, model_comparison, model_dollars, model_heading,
  model_lot, model_lots_line, model_risk, model_table, model_unlisted, payoffs_to, scaled_payoffs,
}
import ./position { Asset, Holding, Kind }
import ./samples { Count, Sample, Sketch, cash, holdings, options, shares, small }
import ./search { Listing, Puzzle }

const quotes_csv: [u8] = embed "../examples/quotes.csv"
const tent_csv: [u8] = embed "../examples/tent.csv"
const lopsided_csv: [u8] = embed "../examples/lopsided.csv"
const positions_csv: [u8] = embed "../examples/positions.csv"
const choosing_flags: List<Text> = ["--cheapest", "--no-short-shares", "--no-shares"]

fn with_tool(scene: fn()) {
  scenarios.run(main, autostart: false, () => {
    write_file("quotes", quotes_csv)
    write_file("tent", tent_csv)
    write_file("lopsided", lopsided_csv)
    write_file("positions", positions_csv)
    scene()
  })
}

fn refused(message: Str) -> CommandResult {
  CommandResult { exit_code: 2, stderr: "payoff: {message}\n" }
}

// Runs build on the points and the quotes, and expects this output and nothing else.
fn check_answer(flags: Str, points: Str, quotes: [u8], expected: Str, exit_code: u8 = 0) {
  with_tool(() => {
    write_file("drawn", "price,payoff\n{points}")
    write_file("market", quotes)
    expect run_command("build {flags} drawn market")
      == CommandResult { exit_code, stdout: expected }
  })
}

test "a tent is a butterfly of calls" with scenarios {
  expected = """
    Smallest whole lot: 100
    Shares per contract: 100

    Trade                         Cost
    buy 1 call at $90.00     $1,130.00
    sell 2 calls at $100.00   -$880.00
    buy 1 call at $110.00      $120.00

    Final price       Pays  From there up
          $0.00      $0.00  stays level
         $90.00      $0.00  rises $100.00 per $1
        $100.00  $1,000.00  falls $100.00 per $1
        $110.00      $0.00  stays level

    Cost: $370.00
    Breaks even: at $93.70 and at $106.30
    Worst loss: $370.00, reached at $0.00

    """
  with_tool(() => {
    expect run_command("build tent quotes") == CommandResult { stdout: expected }
  })
}

test "a last segment that falls is an unlimited loss" with scenarios {
  expected = """
    Smallest whole lot: 20
    Shares per contract: 10

    Trade                        Cost
    sell 3 calls at $100.00  -$132.00

    Final price   Pays  From there up
          $0.00  $0.00  stays level
        $100.00  $0.00  falls $30.00 per $1, an unlimited loss

    Cost: -$132.00 (you're paid this)
    Breaks even: at $104.40
    Worst loss: unlimited

    """
  with_tool(() => {
    write_file("cliff", "price,payoff\n0,0\n100,0\n102,-3\n")
    expect run_command("build cliff quotes --contract-size 10")
      == CommandResult { stdout: expected }
  })
}

test "an unlisted bend is named, and no match is claimed" with scenarios {
  with_tool(() => {
    expect run_command("build lopsided quotes") == CommandResult {
      exit_code: 1,
      stdout: "No match.\nThe payoff bends at $108.00, where no contract is listed.\n",
    }
  })
}

const few_strikes_csv = """
  kind,strike,bid,ask
  share,,99.95,100.05
  call,90,11.10,11.30
  call,100,4.40,4.50
  call,110,1.10,1.20
  put,90,1.10,1.20
  """

test "with no match, a tent of three points is still called an unlimited loss" with scenarios {
  expected = """
    No match.
    The payoff bends at $102.00, where no contract is listed.
    From $102.00 up the drawing keeps falling, an unlimited loss.

    """
  check_answer("", "90,0\n102,10\n110,0\n", few_strikes_csv, expected, exit_code: 1)
}

test "the fall starts at the last bend, even a listed one, and not at a later point"
    with scenarios {
  expected = """
    No match.
    The payoff bends at $93.00, where no contract is listed.
    From $100.00 up the drawing keeps falling, an unlimited loss.

    """
  check_answer("", "80,0\n93,0\n100,7\n105,2\n120,-13\n", few_strikes_csv, expected, exit_code: 1)
}

test "a drawing that levels off isn't called unlimited, whatever it loses at $0" with scenarios {
  expected = """
    No match.
    The payoff bends at $97.00, where no contract is listed.
    The payoff bends at $103.00, where no contract is listed.

    """
  check_answer("", "80,-20\n97,-3\n103,-9\n120,-9\n", few_strikes_csv, expected, exit_code: 1)
}

const cheap_puts_csv = """
  kind,strike,bid,ask
  share,,99.99,100.01
  call,80.00,19.99,20.81
  call,85.00,15.67,16.31
  call,90.00,11.78,12.28
  put,80.00,0.38,0.42
  put,85.00,0.97,1.01
  put,90.00,1.98,2.08
  """

test "the cheapest butterfly may be of puts" with scenarios {
  expected = """
    Smallest whole lot: 100
    Shares per contract: 100

    Trade                      Cost
    buy 1 put at $80.00      $42.00
    sell 2 puts at $85.00  -$194.00
    buy 1 put at $90.00     $208.00

    Final price     Pays  From there up
          $0.00    $0.00  stays level
         $80.00    $0.00  rises $100.00 per $1
         $85.00  $500.00  falls $100.00 per $1
         $90.00    $0.00  stays level

    Cost: $56.00
    Breaks even: at $80.56 and at $89.44
    Worst loss: $56.00, reached at $0.00
    The plain match costs $175.00 for this lot.

    """
  check_answer("--cheapest", "70,0\n80,0\n85,5\n90,0\n130,0\n", cheap_puts_csv, expected)
}

test "the cheapest match may hold shares" with scenarios {
  quotes = """
    kind,strike,bid,ask
    share,,99.99,100.01
    call,100.00,6.40,6.50
    put,100.00,5.40,5.50
    call,110.00,2.70,2.80
    put,110.00,11.45,11.90
    """
  expected = """
    Smallest whole lot: 100
    Shares per contract: 100

    Trade                         Cost
    sell 1 call at $110.00    -$270.00
    buy 100 shares          $10,001.00

    Final price        Pays  From there up
          $0.00       $0.00  rises $100.00 per $1
        $110.00  $11,000.00  stays level

    Cost: $9,731.00
    Breaks even: at $97.31
    Worst loss: $9,731.00, reached at $0.00
    The plain match costs $9,855.00 for this lot.

    """
  check_answer("--cheapest", "70,70\n110,110\n130,110\n", quotes, expected)
}

test "a match that borrows says that the interest is left out" with scenarios {
  quotes = """
    kind,strike,bid,ask
    share,,99.95,100.05
    call,120.00,3.20,3.30
    put,120.00,17.30,17.50
    """
  expected = """
    Smallest whole lot: 100
    Shares per contract: 100

    Trade                             Cost
    buy 1 put at $120.00         $1,750.00
    buy 100 shares              $10,005.00
    borrow $12,000.00 in cash  -$12,000.00

    Final price   Pays  From there up
          $0.00  $0.00  stays level
        $120.00  $0.00  rises $100.00 per $1

    Cost: -$245.00 (you're paid this)
    Breaks even: never
    Worst loss: none (it gains at least $245.00)
    These figures leave out the interest on a loan of $12,000.00.
    The plain match costs $330.00 for this lot.

    """
  check_answer("--cheapest", "110,0\n120,0\n130,10\n", quotes, expected)
}

test "billions of contracts are split between calls and puts" with scenarios {
  expected = """
    Smallest whole lot: 1
    Shares per contract: 100

    Trade                                                   Cost
    buy 10,000,000,000 puts at $90.00      $1,200,000,000,000.00
    sell 10,000,000,000 calls at $100.00  -$4,400,000,000,000.00
    sell 10,000,000,000 puts at $100.00   -$4,400,000,000,000.00
    buy 10,000,000,000 calls at $110.00    $1,200,000,000,000.00
    hold $10,000,000,000,000.00 in cash   $10,000,000,000,000.00

    Final price                    Pays  From there up
          $0.00                   $0.00  stays level
         $90.00                   $0.00  rises $1,000,000,000,000.00 per $1
        $100.00  $10,000,000,000,000.00  falls $1,000,000,000,000.00 per $1
        $110.00                   $0.00  stays level

    Cost: $3,600,000,000,000.00
    Breaks even: at $93.60 and at $106.40
    Worst loss: $3,600,000,000,000.00, reached at $0.00
    The plain match costs $3,700,000,000,000.00 for this lot.

    """
  check_answer("--cheapest", "80,0\n90,0\n100,10000000000000\n110,0\n120,0\n", quotes_csv, expected)
}

test "the plain match's cost is given even if it's the same" with scenarios {
  quotes = """
    kind,strike,bid,ask
    share,,100.00,100.00
    call,90.00,12.00,12.00
    put,90.00,2.00,2.00
    call,110.00,2.00,2.00
    put,110.00,12.00,12.00
    """
  expected = """
    Smallest whole lot: 10
    Shares per contract: 10

    Trade                      Cost
    buy 1 put at $90.00      $20.00
    sell 1 put at $110.00  -$120.00
    hold $200.00 in cash    $200.00

    Final price     Pays  From there up
          $0.00    $0.00  stays level
         $90.00    $0.00  rises $10.00 per $1
        $110.00  $200.00  stays level

    Cost: $100.00
    Breaks even: at $100.00
    Worst loss: $100.00, reached at $0.00
    The plain match costs $100.00 for this lot.

    """
  check_answer("--cheapest --contract-size 10", "80,0\n90,0\n110,20\n120,20\n", quotes, expected)
}

test "a plain match that pays the customer has a negative cost, and no more words" with scenarios {
  with_tool(() => {
    write_file("cliff", "price,payoff\n0,0\n100,0\n101,-1\n")
    expect run_command("build --cheapest cliff quotes").stdout
      .ends_with("Worst loss: unlimited\nThe plain match costs -$440.00 for this lot.\n")
  })
}

test "an unlisted bend gets the same answer with any option" with scenarios {
  flag = each(choosing_flags)
  with_tool(() => {
    write_file("peak", "price,payoff\n90,0\n102,10\n110,0\n")
    expect run_command("build {flag} lopsided quotes") == run_command("build lopsided quotes")
    expect run_command("build {flag} peak quotes") == run_command("build peak quotes")
  })
}

test "the help has each of build's options, and compare refuses it by name" with scenarios {
  flag = each(choosing_flags)
  with_tool(() => {
    expect run_command("--help").stdout.contains("  {flag}  ")
    expect run_command("compare {flag} positions")
      == refused("{flag} is only for build (see --help)")
  })
}

test "a sold call and a bought put stand in for a short sale, even where there's no bend"
    with scenarios {
  quotes = """
    kind,strike,bid,ask
    share,,99.95,100.05
    call,95.00,7.35,7.50
    put,95.00,2.35,2.45
    call,100.00,4.40,4.50
    put,100.00,4.40,4.50
    call,105.00,2.35,2.45
    """
  expected = """
    Smallest whole lot: 2
    Shares per contract: 100

    Trade                           Cost
    sell 1 call at $100.00      -$440.00
    buy 1 put at $100.00         $450.00
    buy 99 shares              $9,904.95
    borrow $9,900.00 in cash  -$9,900.00

    Final price     Pays  From there up
          $0.00  $100.00  falls $1.00 per $1, an unlimited loss

    Cost: $14.95
    Breaks even: at $85.05
    Worst loss: unlimited
    These figures leave out the interest on a loan of $9,900.00.
    The plain match costs $0.05 for this lot.

    """
  check_answer("--cheapest --no-short-shares", "0,50\n100,0\n", quotes, expected)
}

test "a fall that needs a short sale has no match, and is told from its last bend" with scenarios {
  quotes = "kind,strike,bid,ask\nshare,,99.95,100.05\ncall,100,4.40,4.50\n"
  refusal =
    "No match.\nThe listed contracts can't match this payoff without selling shares short.\n"
  fall = "From $100.00 up the drawing keeps falling, an unlimited loss.\n"
  check_answer("--no-short-shares", "90,10\n100,0\n110,0\n", quotes, refusal, exit_code: 1)

  check_answer("--no-short-shares", "90,10\n100,0\n110,-20\n", quotes, refusal + fall, exit_code: 1)
}

test "the strictest limit counts, and may need a larger lot" with scenarios {
  expected = """
    Smallest whole lot: 200
    Shares per contract: 100

    Trade                     Cost
    buy 1 call at $100.00  $450.00
    buy 1 put at $100.00   $450.00

    Final price        Pays  From there up
          $0.00  $10,000.00  falls $100.00 per $1
        $100.00       $0.00  rises $100.00 per $1

    Cost: $900.00
    Breaks even: at $91.00 and at $109.00
    Worst loss: $900.00, reached at $100.00
    The plain match costs $905.00 for this lot.

    """
  check_answer("--no-short-shares --no-shares", "80,10\n100,0\n120,10\n", quotes_csv, expected)
}

test "with no bend and no match within the limit, the fall starts at $0" with scenarios {
  quotes = """
    kind,strike,bid,ask
    share,,99.95,100.05
    call,100.00,4.40,4.50
    put,95.00,2.35,2.45
    """
  expected = """
    No match.
    The listed contracts can't match this payoff without shares.
    From $0.00 up the drawing keeps falling, an unlimited loss.

    """
  check_answer("--no-shares", "0,100\n100,0\n", quotes, expected, exit_code: 1)
}

test "five lots of a tent are five butterflies" with scenarios {
  expected = """
    Smallest whole lot: 100
    Lot traded: 500
    Shares per contract: 100

    Trade                           Cost
    buy 5 calls at $90.00      $5,650.00
    sell 10 calls at $100.00  -$4,400.00
    buy 5 calls at $110.00       $600.00

    Final price       Pays  From there up
          $0.00      $0.00  stays level
         $90.00      $0.00  rises $500.00 per $1
        $100.00  $5,000.00  falls $500.00 per $1
        $110.00      $0.00  stays level

    Cost: $1,850.00
    Breaks even: at $93.70 and at $106.30
    Worst loss: $1,850.00, reached at $0.00

    """
  check_answer("--lots 5", "80,0\n90,0\n100,10\n110,0\n120,0\n", quotes_csv, expected)
}

test "several lots multiply the plain match's shares and cash" with scenarios {
  expected = """
    Smallest whole lot: 100
    Lot traded: 200
    Shares per contract: 100

    Trade                          Cost
    buy 2 calls at $100.00      $900.00
    sell short 100 shares    -$9,995.00
    hold $10,000.00 in cash  $10,000.00

    Final price        Pays  From there up
          $0.00  $10,000.00  falls $100.00 per $1
        $100.00       $0.00  rises $100.00 per $1

    Cost: $905.00
    Breaks even: at $90.95 and at $109.05
    Worst loss: $905.00, reached at $100.00

    """
  check_answer("--lots 2", "80,10\n100,0\n120,10\n", quotes_csv, expected)
}

test "the plain match's cost is multiplied up to the lot traded" with scenarios {
  expected = """
    Smallest whole lot: 100
    Lot traded: 1,000
    Shares per contract: 100

    Trade                         Cost
    buy 10 puts at $80.00      $420.00
    sell 20 puts at $85.00  -$1,940.00
    buy 10 puts at $90.00    $2,080.00

    Final price       Pays  From there up
          $0.00      $0.00  stays level
         $80.00      $0.00  rises $1,000.00 per $1
         $85.00  $5,000.00  falls $1,000.00 per $1
         $90.00      $0.00  stays level

    Cost: $560.00
    Breaks even: at $80.56 and at $89.44
    Worst loss: $560.00, reached at $0.00
    The plain match costs $1,750.00 for this lot.

    """
  check_answer("--cheapest --lots 10", "70,0\n80,0\n85,5\n90,0\n130,0\n", cheap_puts_csv, expected)
}

test "lots are counted from the smallest within the limit" with scenarios {
  expected = """
    Smallest whole lot: 200
    Lot traded: 600
    Shares per contract: 100

    Trade                        Cost
    buy 3 calls at $100.00  $1,350.00
    buy 3 puts at $100.00   $1,350.00

    Final price        Pays  From there up
          $0.00  $30,000.00  falls $300.00 per $1
        $100.00       $0.00  rises $300.00 per $1

    Cost: $2,700.00
    Breaks even: at $91.00 and at $109.00
    Worst loss: $2,700.00, reached at $100.00
    The plain match costs $2,715.00 for this lot.

    """
  check_answer("--no-shares --lots 3", "80,10\n100,0\n120,10\n", quotes_csv, expected)
}

test "the lot traded is given even for one lot" with scenarios {
  expected = """
    Smallest whole lot: 10
    Lot traded: 10
    Shares per contract: 10

    Trade                      Cost
    sell 1 call at $100.00  -$44.00

    Final price   Pays  From there up
          $0.00  $0.00  stays level
        $100.00  $0.00  falls $10.00 per $1, an unlimited loss

    Cost: -$44.00 (you're paid this)
    Breaks even: at $104.40
    Worst loss: unlimited

    """
  check_answer("--lots 1 --contract-size 10", "90,0\n100,0\n110,-10\n", quotes_csv, expected)
}

test "a hundred lots don't trade 200 contracts where two would do" with scenarios {
  expected = """
    Smallest whole lot: 2
    Lot traded: 200
    Shares per contract: 100

    Trade                       Cost
    sell 1 call at $100.00  -$440.00
    buy 1 put at $100.00     $450.00

    Final price        Pays  From there up
          $0.00  $10,000.00  falls $100.00 per $1, an unlimited loss

    Cost: $10.00
    Breaks even: at $99.90
    Worst loss: unlimited
    The plain match costs $5.00 for this lot.
    These trades aren't 100 times the smallest lot's, which would take 200 contracts and cost $1,495.00.

    """
  check_answer("--no-short-shares --lots 100", "0,50\n100,0\n", quotes_csv, expected)
}

test "lots that aren't multiplied say so, with what the multiplied trades would pay"
    with scenarios {
  quotes = """
    kind,strike,bid,ask
    share,,99.99,100.01
    call,100.00,6.40,6.50
    put,100.00,5.40,5.50
    """
  expected = """
    Smallest whole lot: 2
    Lot traded: 200
    Shares per contract: 100

    Trade                       Cost
    sell 1 call at $100.00  -$640.00
    buy 1 put at $100.00     $550.00

    Final price        Pays  From there up
          $0.00  $10,000.00  falls $100.00 per $1, an unlimited loss

    Cost: -$90.00 (you're paid this)
    Breaks even: at $100.90
    Worst loss: unlimited
    The plain match costs $1.00 for this lot.
    These trades aren't 100 times the smallest lot's, which would take 200 contracts and cost -$8,901.00.

    """
  check_answer("--no-short-shares --lots 100", "0,50\n100,0\n", quotes, expected)
}

test "lots that aren't multiplied say so last, after any loan" with scenarios {
  expected = """
    Smallest whole lot: 100
    Lot traded: 300
    Shares per contract: 100

    Trade                           Cost
    buy 1 call at $100.00        $450.00
    buy 2 puts at $100.00        $900.00
    buy 50 shares              $5,002.50
    borrow $5,000.00 in cash  -$5,000.00

    Final price        Pays  From there up
          $0.00  $15,000.00  falls $150.00 per $1
        $100.00       $0.00  rises $150.00 per $1

    Cost: $1,352.50
    Breaks even: at about $90.98 and at about $109.02
    Worst loss: $1,352.50, reached at $100.00
    These figures leave out the interest on a loan of $5,000.00.
    The plain match costs $1,357.50 for this lot.
    These trades aren't 3 times the smallest lot's, which would take 3 contracts and cost $1,357.50.

    """
  check_answer("--cheapest --lots 3", "80,10\n100,0\n120,10\n", quotes_csv, expected)
}

test "with no match, --lots makes no difference" with scenarios {
  expected = """
    No match.
    The payoff bends at $102.00, where no contract is listed.
    From $102.00 up the drawing keeps falling, an unlimited loss.

    """
  flags = each("--lots 1000000", "--lots 1000000 --no-shares")
  check_answer(flags, "90,0\n102,10\n110,0\n", quotes_csv, expected, exit_code: 1)
}

test "--lots is refused by name, unless it's a whole number from 1 to 1,000,000" with scenarios {
  command = each("build tent quotes", "compare positions")
  count = each("0", "-1", "1000001", "99999999999999999999", "2.5", "1e3", "five", "")
  with_tool(() => {
    run = run_command("{command} --lots {count}")
    expect run.exit_code == 2 and run.stdout.is_empty() and run.stderr.contains("--lots")
  })
}

test "--lots is named even if it took a file or the command for its number" with scenarios {
  command = each("build --lots tent quotes", "--lots build tent quotes", "compare --lots positions")
  with_tool(() => {
    expect run_command(command)
      == refused("--lots needs a whole number from 1 to 1,000,000 (see --help)")
  })
}

test "a forgotten contract size isn't blamed on the files" with scenarios {
  command = each("build --contract-size tent quotes", "compare --contract-size positions")
  with_tool(() => {
    expect run_command(command)
      == refused("--contract-size needs a whole number of shares, such as 100 (see --help)")
  })
}

test "the help has --lots, and compare refuses even one lot" with scenarios {
  with_tool(() => {
    expect run_command("--help").stdout.contains("  --lots N  ")
    expect run_command("compare --lots {each(1, 5)} positions")
      == refused("--lots is only for build (see --help)")
  })
}

test "an option that's given twice is refused by name" with scenarios {
  (name, first, second) = each(
    ("--lots", "--lots 5", "--lots 500"),
    ("--lots", "--lots 5", "--lots=5"),
    ("--lots", "--lots abc", "--lots 5"),
    ("--contract-size", "--contract-size 100", "--contract-size 100"),
    ("--contract-size", "--contract-size=abc", "--contract-size 10"),
    ("--cheapest", "--cheapest", "--cheapest"),
    ("--no-short-shares", "--no-short-shares", "--no-short-shares"),
    ("--no-shares", "--no-shares", "--no-shares"),
  )
  with_tool(() => {
    for command in [
      "build {first} {second} tent quotes",
      "{first} build tent quotes {second}",
      "{first} compare positions {second}",
    ] {
      run = run_command(command)
      expect run.exit_code == 2 and run.stdout.is_empty()
      expect run.stderr.contains("{name} was given twice")
    }
  })
}

test "all of the options go together, once each" with scenarios {
  with_tool(() => {
    run = run_command("build {choosing_flags.join(" ")} --lots 5 --contract-size 10 tent quotes")
    expect run.exit_code == 0 and run.stdout.starts_with(model_heading(50, 5, 10))
  })
}

// Returns the name of each option in the help, and whether it takes a number.
fn listed_options() -> List<(Text, Bool)> {
  run_command("--help").stdout.lines().filter(line => line.starts_with("  --")).map(line => {
    (name, value) = line.trim().cut_text("  ").0.cut(' ')
    (copy name, value is not none)
  })
}

// How many of the words in `build tent quotes` come before an option.
type Place = Int where 0 <= it <= 2
data Use { option: u8, place: Place, is_joined: Bool }

test "options are refused exactly when one is repeated, and each such one is named" (
  uses: List<Use>,
) with scenarios {
  with_tool(() => {
    listed = listed_options()
    var words: List<Text> = ["build", "tent", "quotes"], counts = Map<Text, Int>()
    for given in uses.first_items(4) {
      (name, takes_number) = listed[Int(given.option) % listed.size]
      value = if not takes_number { "" } else if given.is_joined { "=5" } else { " 5" }
      words[given.place] = "{name}{value} {words[given.place]}"
      counts.increment(name)
    }

    run = run_command(words.join(" "))
    expect run.exit_code == if counts.any((_, count) => count > 1) { 2 } else { 0 }
    for name, count in counts {
      expect run.stderr.contains("{name} was given twice") == (count > 1)
    }
  })
}

test "an option without its number is named, wherever it is and whatever else is given"
    with scenarios {
  command = each("build tent quotes", "compare positions", "compare positions quotes")
  with_tool(() => {
    listed = listed_options()
    others: List<Text> = ["", "--cheapest --cheapest"]
      + listed.flat_map(((name, takes_number)) => if takes_number {
        [copy name, "{name} 5"]
      } else {
        [copy name]
      })

    for (name, _) in listed.filter(((_, takes_number)) => takes_number) {
      for other in others {
        for at in 0..=command.words().count() {
          for given in ["{name} {other}", "{other} {name}"] {
            var words = command.words().map(word => copy word)
            words.insert(at, given)
            run = run_command(words.join(" "))
            expect run.exit_code == 2 and run.stdout.is_empty()
            expect run.stderr.contains("{name} needs a ")
          }
        }
      }
    }
  })
}

test "positions that pay the same are shown together" with scenarios {
  expected = """
    "covered call" and "cash-secured put" pay exactly the same at every final price.

    Final price        Pays  From there up
          $0.00       $0.00  rises $100.00 per $1
        $100.00  $10,000.00  stays level

    No other position pays the same as "naked call".

    Final price   Pays  From there up
          $0.00  $0.00  stays level
        $100.00  $0.00  falls $100.00 per $1, an unlimited loss

    """
  with_tool(() => {
    expect run_command("compare positions") == CommandResult { stdout: expected }
  })
}

test "with quotes, each position has its own cost and risk" with scenarios {
  twins = """
    "covered call"
    Cost: $9,565.00
    Breaks even: at $95.65
    Worst loss: $9,565.00, reached at $0.00

    "cash-secured put"
    Cost: $9,560.00
    Breaks even: at $95.60
    Worst loss: $9,560.00, reached at $0.00
    """
  with_tool(() => {
    run = run_command("compare positions quotes")
    expect run.exit_code == 0 and run.stdout.contains(twins)
    expect run.stdout.ends_with("Breaks even: at $104.40\nWorst loss: unlimited\n")

    write_file("few", "kind,strike,bid,ask\nshare,,1,1\n")
    expect run_command("compare positions few")
      == refused("positions, line 3: this contract isn't in the quotes")
  })
}

test "a position's loan is what its cash rows fall short by" with scenarios {
  // The third name ends with a Cyrillic letter.
  positions = """
    name,quantity,kind,strike
    buy-write,100,share,
    buy-write,-7000.00,cash,
    buy-write,-1,call,100.00
    buy-write,2000.00,cash,
    buy write,-1000.00,cash,
    buy write,-1,put,100.00
    buy write,6000.00,cash,
    buy-writ\u{435},-500.00,cash,
    buy-writ\u{435},1,call,100.00
    buy-writ\u{435},500.00,cash,
    """
  expected = """
    "buy-write" and "buy write" pay exactly the same at every final price.

    Final price        Pays  From there up
          $0.00  -$5,000.00  rises $100.00 per $1
        $100.00   $5,000.00  stays level

    "buy-write"
    Cost: $4,565.00
    Breaks even: at $95.65
    Worst loss: $9,565.00, reached at $0.00
    These figures leave out the interest on a loan of $5,000.00.

    "buy write"
    Cost: $4,560.00
    Breaks even: at $95.60
    Worst loss: $9,560.00, reached at $0.00

    No other position pays the same as "buy-writ\u{435}".

    Final price   Pays  From there up
          $0.00  $0.00  stays level
        $100.00  $0.00  rises $100.00 per $1

    "buy-writ\u{435}"
    Cost: $450.00
    Breaks even: at $104.50
    Worst loss: $450.00, reached at $0.00

    """
  with_tool(() => {
    write_file("held", positions)
    expect run_command("compare held quotes") == CommandResult { stdout: expected }
  })
}

// The cells for the columns kind and strike.
fn asset_cells(asset: Asset) -> Text {
  match asset {
    :cash => "cash,"
    :share => "share,"
    :option(contract) => "{contract.kind.name},{amount_cell(contract.strike)}"
  }
}

// Writes cents as a file has them, as in "-1234.50".
fn amount_cell(cents: Int) -> Text { model_dollars(cents).replace("$", "").replace(",", "") }

fn quotes_file(market: Market, contracts: [Asset]) -> Text {
  var text = "kind,strike,bid,ask\n"
  for asset in [Asset.share] + contracts {
    (bid, ask) = market.bid_and_ask(asset)
    text += "{asset_cells(asset)},{amount_cell(bid)},{amount_cell(ask)}\n"
  }

  text
}

fn drawing_file(drawing: Drawing) -> Text {
  rows = drawing.points.map(point => "{amount_cell(point.price)},{amount_cell(point.payoff)}\n")
  "price,payoff\n{rows.join("")}"
}

fn positions_file(positions: [List<Holding>]) -> Text {
  var text = "name,quantity,kind,strike\n"
  for number, position in positions {
    for holding in position {
      count = small(holding.quantity)
      quantity = if holding.asset is :cash { amount_cell(count) } else { "{count}" }
      text += "p{number},{quantity},{asset_cells(holding.asset)}\n"
    }
  }

  text
}

// Runs compare with and without quotes. Contracts cover 2 shares, and no strike is above `top`.
fn check_comparison(positions: [List<Holding>], top: Int, market: Market) {
  contracts = List
    .filled_by(top + 1, strike => strike)
    .flat_map(strike => Kind.all.map(kind => options(kind, 1, strike, 2).asset))
  with_tool(() => {
    write_file("held", positions_file(positions))
    write_file("market", quotes_file(market, contracts))
    expect run_command("compare held --contract-size 2")
      == CommandResult { stdout: model_comparison(positions, top, none) }
    expect run_command("compare held market --contract-size 2")
      == CommandResult { stdout: model_comparison(positions, top, market) }
  })
}

// Each position is one of three bases and a little cash, so many are twins or differ only by cash.
type Base = Int where 0 <= it <= 2

test "compare prints what the slow model does" (
  bases: [List<Sample>; 3],
  first: (Base, Count),
  rest: List<(Base, Count)>,
  market: Market,
) with scenarios {
  positions = ([first] + rest).map(((base, cents)) => holdings(bases[base]) + [cash(cents)])
  check_comparison(positions, 6, market)
}

test "a saw breaks even on each side of every tooth" with scenarios {
  // Its teeth are 21 cents high, and only its shares cost anything.
  var saw: List<Holding> = [shares(3)], market = Market { pairs: [(0, 0); 7] }
  for corner in 1..=20 {
    saw.push(options(:call, if corner % 2 == 1 { -3 } else { 3 }, corner * 7, 2))
  }

  market.pairs[0] = (each(0, 1, 5), each(0, 2))
  check_comparison([saw], 140, market)
}

test "a short sale is called an unlimited loss, even with no quotes" with scenarios {
  with_tool(() => {
    write_file("short", "name,quantity,kind,strike\nshort sale,-100,share,\n")
    expect run_command("compare short").stdout.ends_with("$100.00 per $1, an unlimited loss\n")
  })
}

test "a no-break space doesn't split a covered call into shares and a naked call" with scenarios {
  rows = "covered call,100,share,\ncovered\u{a0}call,-1,call,100\n"
  with_tool(() => {
    write_file("pasted", "name,quantity,kind,strike\n{rows}")
    expect run_command("compare pasted")
      == refused("pasted, line 3: the name looks like the one on line 2, but is typed differently")
  })
}

test "a slip of the shift key doesn't split a spread" with scenarios {
  header = "name,quantity,kind,strike\n"
  with_tool(() => {
    write_file("slip", "{header}Call spread,1,call,100\ncall spread,-1,call,110\n")
    expect run_command("compare slip")
      == refused("slip, line 3: the name looks like the one on line 2, but is typed differently")

    write_file(
      "slip",
      "{header}Été  spread,1,call,100\nshares,100,share,\nété SPREAD,-1,call,110\n",
    )
    expect run_command("compare slip")
      == refused("slip, line 4: the name looks like the one on line 2, but is typed differently")
  })
}

test "a curly apostrophe or a pasted hyphen doesn't split a covered call" with scenarios {
  (typed, pasted) = each(("Bob's call", "Bob\u{2019}s call"), ("buy-write", "buy\u{2011}write"))
  with_tool(() => {
    write_file("pasted", "name,quantity,kind,strike\n{typed},100,share,\n{pasted},-1,call,100\n")
    expect run_command("compare pasted quotes")
      == refused("pasted, line 3: the name looks like the one on line 2, but is typed differently")
  })
}

test "nor does a mix of full-width letters, capitals and punctuation" with scenarios {
  positions = """
    name,quantity,kind,strike
    "ABC ""buy-write""...",100,share,
    long put,1,put,100
    \u{ff41}\u{ff42}\u{ff43} \u{201c}Buy\u{2011}write\u{201d}\u{2026},-1,call,100
    """
  with_tool(() => {
    write_file("pasted", positions)
    expect run_command("compare pasted")
      == refused("pasted, line 4: the name looks like the one on line 2, but is typed differently")
  })
}

test "names that differ in an accent are two names, and are printed as typed" with scenarios {
  expected = """
    "Cote" and "côte" pay exactly the same at every final price.

    Final price   Pays  From there up
          $0.00  $0.00  stays level
        $100.00  $0.00  rises $100.00 per $1

    """
  with_tool(() => {
    write_file("two", "name,quantity,kind,strike\nCote,1,call,100.00\ncôte,1,call,100.00\n")
    expect run_command("compare two") == CommandResult { stdout: expected }
  })
}

test "a name with a quotation mark is printed as typed" with scenarios {
  with_tool(() => {
    write_file("quoted", "name,quantity,kind,strike\n\"a\"\" and \"\"b\",1,share,\n")
    expect run_command("compare quoted").stdout
      .starts_with("No other position pays the same as \"a\" and \"b\".\n")
  })
}

test "a contract with a bid of 0 is sold for nothing" with scenarios {
  with_tool(() => {
    write_file("cliff", "price,payoff\n0,0\n100,0\n101,-100\n")
    write_file("no_bid", "kind,strike,bid,ask\nshare,,50,50\ncall,100,0,0.05\n")
    run = run_command("build cliff no_bid")
    expect run.exit_code == 0 and run.stdout.contains("\nsell 1 call at $100.00  $0.00\n")
  })
}

// Reads a count such as "1,200", or the cents in an amount such as "-$1,234.50".
fn figure(word: Str) -> Int {
  word.replace("$", "").replace(",", "").replace(".", "").to_int() else panic("not a figure")
}

// Returns the holding that a row of the trade table tells the reader to take, and its stated cost.
fn read_trade(row: Str, size: Int) -> (Holding, Int) {
  words = row.words().list()
  sign = if words[0] is "buy" | "hold" { 1 } else { -1 }
  holding = match words[..] {
    ["hold" | "borrow", amount, "in", "cash", _] => cash(sign * figure(amount))
    ["buy", count, "share" | "shares", _] => shares(figure(count))
    ["sell", "short", count, "share" | "shares", _] => shares(-figure(count))
    ["buy" | "sell", count, noun, "at", strike, _] => {
      kind = Kind.from_name(noun.trim_suffix("s")) else panic("not a kind of option")
      options(kind, sign * figure(count), figure(strike), size)
    }
    else => panic("not a trade")
  }

  (holding, figure(words[words.size - 1]))
}

fn trade_table(run: CommandResult) -> Text {
  run.stdout.split_text("\n\n").get(1) else panic("there are no trades")
}

fn read_trades(run: CommandResult, size: Int) -> List<(Holding, Int)> {
  trade_table(run).lines()[1..].map(row => read_trade(row, size))
}

fn lots_option(lots: Int?) -> Text {
  if lots is some(count) { "--lots {count}" } else { "" }
}

// What build has to print around the trades that it printed, which the caller checks.
fn match_report(run: CommandResult, lot: Int, lots: Int?, size: Int, payoffs: [Int]) -> Text {
  trades = read_trades(run, size)
  model_heading(lot, lots, size)
    + "{trade_table(run)}\n\n{model_table(payoffs)}\n"
    + model_risk(trades.map(trade => trade.0), payoffs, trades.sum(trade => trade.1))
}

// The model leaves the choice of calls or puts open, so the trades are read back and tried.
fn check_build(
  run: CommandResult,
  drawing: Drawing,
  listed: [Asset],
  size: Int,
  lots: Int?,
  market: Market,
) {
  top = drawing.points[drawing.points.size - 1].price
  lot = model_lot(drawing, size, top).0 * (lots else 1)
  payoffs = scaled_payoffs(drawing, lot, top) else panic("one lot is whole")
  expect run.stdout.contains("unlimited") == (final_slope(payoffs) < 0)
  if model_unlisted(payoffs, listed) is some(stdout) {
    expect run == CommandResult { exit_code: 1, stdout }
    return
  }

  trades = read_trades(run, size)
  expect payoffs_to(trades.map(trade => trade.0), top) == payoffs
  for (holding, cost) in trades {
    expect holding.asset is not :option(_) or listed.has(holding.asset)
    expect cost == market.cost(holding)
  }

  expect run == CommandResult { stdout: match_report(run, lot, lots, size, payoffs) }
}

// The listings are for each point of the drawing, in turn.
test "build prints what the slow model does" (
  sketch: Sketch,
  listings: List<Listing>,
  market: Market,
) with scenarios {
  size = each(1, 6, 100)
  lots: Int? = each(none, 2, 1_000_000)
  drawing = sketch.drawing()
  var listed = List<Asset>()
  for at, point in drawing.points {
    listing = listings.get(at) else Listing.both
    if listing is :both | :call { listed.push(options(:call, 1, point.price, size).asset) }
    if listing is :both | :put { listed.push(options(:put, 1, point.price, size).asset) }
  }

  with_tool(() => {
    write_file("drawn", drawing_file(drawing))
    write_file("market", quotes_file(market, listed))
    run = run_command("build drawn market --contract-size {size} {lots_option(lots)}")
    check_build(run, drawing, listed, size, lots, market)
  })
}

// The cost of the plain match that build printed, for a lot of `lot`.
fn plain_cost(run: CommandResult, lot: Int) -> Int {
  lines = run.stdout.lines()
  cost_line = lines.first_where(line => line.starts_with("Cost: ")) else panic("there's no cost")
  cost = cost_line.words().get(1) else panic("the cost has no figure")
  figure(cost) * lot / figure(lines[0].trim_prefix("Smallest whole lot: "))
}

fn check_cheapest(
  run: CommandResult,
  plain_run: CommandResult,
  puzzle: Puzzle,
  limit: ShareLimit,
  lots: Int?,
) {
  (drawing, top) = (puzzle.drawing(), puzzle.top())
  solution = if lots is some(count) { puzzle.solve_lots(limit, count) } else { puzzle.solve(limit) }
  (lot, best) = solution else {
    stdout = model_beyond_limit(model_lot(drawing, puzzle.size, top).1, limit)
    expect run
      == if plain_run.exit_code == 0 { CommandResult { exit_code: 1, stdout } } else { plain_run }
    return
  }

  trades = read_trades(run, puzzle.size)
  expect trades == best.map(holding => (holding, puzzle.market.cost(holding)))

  (_, one_lot) = puzzle.solve(limit) else panic("several lots have a match")
  expect run == CommandResult {
    stdout: match_report(run, lot, lots, puzzle.size, payoffs_to(best, top))
      + "The plain match costs {model_dollars(plain_cost(plain_run, lot))} for this lot.\n"
      + model_lots_line(best, one_lot, lots else 1, puzzle.market),
  }
}

test "build with any of its options prints what a search finds" (puzzle: Puzzle) with scenarios {
  (flags, limit) = each(
    ("--cheapest", ShareLimit.any_shares),
    ("--no-short-shares", :no_short_shares),
    ("--no-shares", :no_shares),
    ("--no-shares --no-short-shares --cheapest", :no_shares),
  )
  lots: Int? = each(none, 4)
  with_tool(() => {
    write_file("drawn", drawing_file(puzzle.drawing()))
    write_file("market", quotes_file(puzzle.market, puzzle.listed()))
    command = "build drawn market --contract-size {puzzle.size}"
    run = run_command("{command} {flags} {lots_option(lots)}")
    check_cheapest(run, run_command(command), puzzle, limit, lots)
  })
}

test "the trades for several lots are those for one, multiplied, or else the answer says not" (
  puzzle: Puzzle,
) with scenarios {
  flag = each([""] + choosing_flags)
  with_tool(() => {
    write_file("drawn", drawing_file(puzzle.drawing()))
    write_file("market", quotes_file(puzzle.market, puzzle.listed()))
    command = "build drawn market --contract-size {puzzle.size} {flag}"
    one = run_command(command)
    for lots in [1, 3, 1_000_000] {
      many = run_command("{command} --lots {lots}")
      if one.exit_code != 0 {
        expect many == one
        continue
      }

      line = model_lots_line(
        read_trades(many, puzzle.size).map(trade => trade.0),
        read_trades(one, puzzle.size).map(trade => trade.0),
        lots,
        puzzle.market,
      )
      expect many.stdout.ends_with(line) and many.stdout.contains("aren't") == not line.is_empty()
    }
  })
}

test "bad input is refused with its file and line" with scenarios {
  with_tool(() => {
    write_file("unsorted", "price,payoff\n2,0\n1,0\n")
    write_file("binary", [u8(255)])
    expect run_command("build unsorted quotes")
      == refused("unsorted, line 3: the prices have to be in rising order")
    expect run_command("build tent tent")
      == refused("tent: it has to begin with the header kind,strike,bid,ask")
    expect run_command("build binary quotes") == refused("binary: it isn't UTF-8 text")
    expect run_command("build tent missing") == refused("missing: no such file or folder")
    expect run_command("build tent quotes --contract-size 0").exit_code == 2
  })
}

// Changes one byte of a valid file, or cuts the file there.
fn damaged(file: [u8], position: u16, new_byte: u8?) -> List<u8> {
  var bytes = copy file
  index = Int(position) % bytes.size
  if new_byte is some(byte) { bytes[index] = byte } else { bytes.truncate(index) }
  bytes
}

fn is_answered_or_refused(run: CommandResult) -> Bool {
  match run.exit_code {
    0 => run.stdout.contains("Worst loss: ") and run.stderr.is_empty()
    1 => run.stdout.starts_with("No match.") and run.stderr.is_empty()
    2 => run.stdout.is_empty() and run.stderr.starts_with("payoff: bad")
    else => false
  }
}

test "a damaged file is answered or refused" (position: u16, new_byte: u8?) with scenarios {
  with_tool(() => {
    write_file("bad", damaged(tent_csv, position, new_byte))
    expect is_answered_or_refused(run_command("build bad quotes"))
    write_file("bad", damaged(quotes_csv, position, new_byte))
    expect is_answered_or_refused(run_command("build tent bad"))
    write_file("bad", damaged(positions_csv, position, new_byte))
    expect is_answered_or_refused(run_command("compare bad quotes"))
  })
}

test "a reader that goes away ends the tool with 141" with scenarios {
  with_tool(() => {
    process = start_command("build tent quotes")
    process.close_output()
    expect process.wait_for_exit(1m) == 141
  })
}
