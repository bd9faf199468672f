// These tests run the real main on a simulated machine.
import server/scenarios { CommandResult, run_command, start_command, write_file }

const quotes_csv: [u8] = embed "../examples/quotes.csv"
const tent_csv: [u8] = embed "../examples/tent.csv"
const lopsided_csv: [u8] = embed "../examples/lopsided.csv"
const positions_csv: [u8] = embed "../examples/positions.csv"

fn with_tool(scene: fn()) {
  scenarios.run(main, autostart: false, () => {
    write_file("quotes", quotes_csv)
    write_file("tent", tent_csv)
    write_file("lopsided", lopsided_csv)
    write_file("positions", positions_csv)
    scene()
  })
}

fn refused(message: Str) -> CommandResult {
  CommandResult { exit_code: 2, stderr: "payoff: {message}\n" }
}

test "a tent is a butterfly of calls" with scenarios {
  expected = """
    Smallest whole lot: 100
    Shares per contract: 100

    Trade                         Cost
    buy 1 call at $90.00     $1,130.00
    sell 2 calls at $100.00   -$880.00
    buy 1 call at $110.00      $120.00

    Final price       Pays  From there up
          $0.00      $0.00  stays level
         $90.00      $0.00  rises $100.00 per $1
        $100.00  $1,000.00  falls $100.00 per $1
        $110.00      $0.00  stays level

    Cost: $370.00
    Breaks even: at $93.70 and at $106.30
    Worst loss: $370.00, reached at $0.00

    """
  with_tool(() => {
    expect run_command("build tent quotes") == CommandResult { stdout: expected }
  })
}

test "a last segment that falls is an unlimited loss" with scenarios {
  expected = """
    Smallest whole lot: 20
    Shares per contract: 10

    Trade                        Cost
    sell 3 calls at $100.00  -$132.00

    Final price   Pays  From there up
          $0.00  $0.00  stays level
        $100.00  $0.00  falls $30.00 per $1, an unlimited loss

    Cost: -$132.00 (you're paid this)
    Breaks even: at $104.40
    Worst loss: unlimited

    """
  with_tool(() => {
    write_file("cliff", "price,payoff\n0,0\n100,0\n102,-3\n")
    expect run_command("build cliff quotes --contract-size 10")
      == CommandResult { stdout: expected }
  })
}

test "an unlisted bend is named, and no match is claimed" with scenarios {
  with_tool(() => {
    expect run_command("build lopsided quotes") == CommandResult {
      exit_code: 1,
      stdout: "No match.\nThe payoff bends at $108.00, where no contract is listed.\n",
    }
  })
}

test "positions that pay the same are shown together" with scenarios {
  expected = """
    "covered call" and "cash-secured put" pay exactly the same at every final price.

    Final price        Pays  From there up
          $0.00       $0.00  rises $100.00 per $1
        $100.00  $10,000.00  stays level

    No other position pays the same as "naked call".

    Final price   Pays  From there up
          $0.00  $0.00  stays level
        $100.00  $0.00  falls $100.00 per $1, an unlimited loss

    """
  with_tool(() => {
    expect run_command("compare positions") == CommandResult { stdout: expected }
  })
}

test "with quotes, each position has its own cost and risk" with scenarios {
  twins = """
    "covered call"
    Cost: $9,565.00
    Breaks even: at $95.65
    Worst loss: $9,565.00, reached at $0.00

    "cash-secured put"
    Cost: $9,560.00
    Breaks even: at $95.60
    Worst loss: $9,560.00, reached at $0.00
    """
  with_tool(() => {
    run = run_command("compare positions quotes")
    expect run.exit_code == 0 and run.stdout.contains(twins)
    expect run.stdout.ends_with("Breaks even: at $104.40\nWorst loss: unlimited\n")

    write_file("few", "kind,strike,bid,ask\nshare,,1,1\n")
    expect run_command("compare positions few")
      == refused("positions, line 3: this contract isn't in the quotes")
  })
}

test "bad input is refused with its file and line" with scenarios {
  with_tool(() => {
    write_file("unsorted", "price,payoff\n2,0\n1,0\n")
    write_file("binary", [u8(255)])
    expect run_command("build unsorted quotes")
      == refused("unsorted, line 3: the prices have to be in rising order")
    expect run_command("build tent tent")
      == refused("tent: it has to begin with the header kind,strike,bid,ask")
    expect run_command("build binary quotes") == refused("binary: it isn't UTF-8 text")
    expect run_command("build tent missing") == refused("missing: no such file or folder")
    expect run_command("build tent quotes --contract-size 0").exit_code == 2
  })
}

// Changes one byte of a valid file, or cuts the file there.
fn damaged(file: [u8], position: u16, new_byte: u8?) -> List<u8> {
  var bytes = copy file
  index = Int(position) % bytes.size
  if new_byte is some(byte) { bytes[index] = byte } else { bytes.truncate(index) }
  bytes
}

fn is_answered_or_refused(run: CommandResult) -> Bool {
  match run.exit_code {
    0 => run.stdout.contains("Worst loss: ") and run.stderr.is_empty()
    1 => run.stdout.starts_with("No match.") and run.stderr.is_empty()
    2 => run.stdout.is_empty() and run.stderr.starts_with("payoff: bad")
    else => false
  }
}

test "a damaged file is answered or refused" (position: u16, new_byte: u8?) with scenarios {
  with_tool(() => {
    write_file("bad", damaged(tent_csv, position, new_byte))
    expect is_answered_or_refused(run_command("build bad quotes"))
    write_file("bad", damaged(quotes_csv, position, new_byte))
    expect is_answered_or_refused(run_command("build tent bad"))
    write_file("bad", damaged(positions_csv, position, new_byte))
    expect is_answered_or_refused(run_command("compare bad quotes"))
  })
}

test "a reader that goes away ends the tool with 141" with scenarios {
  with_tool(() => {
    process = start_command("build tent quotes")
    process.close_output()
    expect process.wait_for_exit(1m) == 141
  })
}
