// Examples of compare.
import server/scenarios { CommandResult, run_command, write_file }
import /src/main { refused, with_tool }

test "positions that pay the same are shown together" with scenarios {
  expected = """
    "covered call" and "cash-secured put" pay exactly the same at every final price.

    Final price        Pays  From there up
          $0.00       $0.00  rises $100.00 per $1
        $100.00  $10,000.00  stays level

    No other position pays the same as "naked call".

    Final price   Pays  From there up
          $0.00  $0.00  stays level
        $100.00  $0.00  falls $100.00 per $1, an unlimited loss

    """
  with_tool(() => {
    expect run_command("compare positions") == CommandResult { stdout: expected }
  })
}

test "with quotes, each position has its own cost and risk" with scenarios {
  twins = """
    "covered call"
    Cost: $9,565.00
    Breaks even: at $95.65
    Worst loss: $9,565.00, reached at $0.00

    "cash-secured put"
    Cost: $9,560.00
    Breaks even: at $95.60
    Worst loss: $9,560.00, reached at $0.00
    """
  with_tool(() => {
    run = run_command("compare positions quotes")
    expect run.exit_code == 0 and run.stdout.contains(twins)
    expect run.stdout.ends_with("Breaks even: at $104.40\nWorst loss: unlimited\n")

    write_file("few", "kind,strike,bid,ask\nshare,,1,1\n")
    expect run_command("compare positions few")
      == refused("positions, line 3: this contract isn't in the quotes")
  })
}

test "a position's loan is what its cash rows fall short by" with scenarios {
  // The third name ends with a Cyrillic letter.
  positions = """
    name,quantity,kind,strike
    buy-write,100,share,
    buy-write,-7000.00,cash,
    buy-write,-1,call,100.00
    buy-write,2000.00,cash,
    buy write,-1000.00,cash,
    buy write,-1,put,100.00
    buy write,6000.00,cash,
    buy-writ\u{435},-500.00,cash,
    buy-writ\u{435},1,call,100.00
    buy-writ\u{435},500.00,cash,
    """
  expected = """
    "buy-write" and "buy write" pay exactly the same at every final price.

    Final price        Pays  From there up
          $0.00  -$5,000.00  rises $100.00 per $1
        $100.00   $5,000.00  stays level

    "buy-write"
    Cost: $4,565.00
    Breaks even: at $95.65
    Worst loss: $9,565.00, reached at $0.00
    These figures leave out the interest on a loan of $5,000.00.

    "buy write"
    Cost: $4,560.00
    Breaks even: at $95.60
    Worst loss: $9,560.00, reached at $0.00

    No other position pays the same as "buy-writ\u{435}".

    Final price   Pays  From there up
          $0.00  $0.00  stays level
        $100.00  $0.00  rises $100.00 per $1

    "buy-writ\u{435}"
    Cost: $450.00
    Breaks even: at $104.50
    Worst loss: $450.00, reached at $0.00

    """
  with_tool(() => {
    write_file("held", positions)
    expect run_command("compare held quotes") == CommandResult { stdout: expected }
  })
}

test "a short sale is called an unlimited loss, even with no quotes" with scenarios {
  with_tool(() => {
    write_file("short", "name,quantity,kind,strike\nshort sale,-100,share,\n")
    expect run_command("compare short").stdout.ends_with("$100.00 per $1, an unlimited loss\n")
  })
}

test "a position that differs only by cash is compared with the first like it" with scenarios {
  positions = """
    name,quantity,kind,strike
    call,1,call,100.00
    short sale,-100,share,
    protective put,100,share,
    protective put,1,put,100.00
    call on credit,1,call,100.00
    call on credit,-450.00,cash,
    """
  expected = """
    No other position pays the same as "call".

    Final price   Pays  From there up
          $0.00  $0.00  stays level
        $100.00  $0.00  rises $100.00 per $1

    No other position pays the same as "short sale".

    Final price   Pays  From there up
          $0.00  $0.00  falls $100.00 per $1, an unlimited loss

    No other position pays the same as "protective put".
    "protective put" always pays exactly $10,000.00 more than "call".

    Final price        Pays  From there up
          $0.00  $10,000.00  stays level
        $100.00  $10,000.00  rises $100.00 per $1

    No other position pays the same as "call on credit".
    "call on credit" always pays exactly $450.00 less than "call".

    Final price      Pays  From there up
          $0.00  -$450.00  stays level
        $100.00  -$450.00  rises $100.00 per $1

    """
  with_tool(() => {
    write_file("held", positions)
    expect run_command("compare held") == CommandResult { stdout: expected }
  })
}
