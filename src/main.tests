// Runs the real main on a simulated machine. The tests here are of input that can't be read and
// output that can't be written. Those of each command and option are in end_to_end/.
import server/scenarios { CommandResult, run_command, start_command, write_file }

pub const quotes_csv: [u8] = embed "../examples/quotes.csv"
const tent_csv: [u8] = embed "../examples/tent.csv"
const lopsided_csv: [u8] = embed "../examples/lopsided.csv"
const positions_csv: [u8] = embed "../examples/positions.csv"
pub const choosing_flags: List<Text> = ["--cheapest", "--no-short-shares", "--no-shares"]

pub fn with_tool(scene: fn()) {
  scenarios.run(main, autostart: false, () => {
    write_file("quotes", quotes_csv)
    write_file("tent", tent_csv)
    write_file("lopsided", lopsided_csv)
    write_file("positions", positions_csv)
    scene()
  })
}

pub fn refused(message: Str) -> CommandResult {
  CommandResult { exit_code: 2, stderr: "payoff: {message}\n" }
}

// Runs build on the points and the quotes, and expects this output and nothing else.
pub fn check_answer(flags: Str, points: Str, quotes: [u8], expected: Str, exit_code: u8 = 0) {
  with_tool(() => {
    write_file("drawn", "price,payoff\n{points}")
    write_file("market", quotes)
    expect run_command("build {flags} drawn market")
      == CommandResult { exit_code, stdout: expected }
  })
}

test "bad input is refused with its file and line" with scenarios {
  with_tool(() => {
    write_file("unsorted", "price,payoff\n2,0\n1,0\n")
    write_file("binary", [u8(255)])
    expect run_command("build unsorted quotes")
      == refused("unsorted, line 3: the prices have to be in rising order")
    expect run_command("build tent tent")
      == refused("tent: it has to begin with the header kind,strike,bid,ask")
    expect run_command("build binary quotes") == refused("binary: it isn't UTF-8 text")
    expect run_command("build tent missing") == refused("missing: no such file or folder")
    expect run_command("build tent quotes --contract-size 0").exit_code == 2
  })
}

// Changes one byte of a valid file, or cuts the file there.
fn damaged(file: [u8], position: u16, new_byte: u8?) -> List<u8> {
  var bytes = copy file
  index = Int(position) % bytes.size
  if new_byte is some(byte) { bytes[index] = byte } else { bytes.truncate(index) }
  bytes
}

fn is_answered_or_refused(run: CommandResult) -> Bool {
  match run.exit_code {
    0 => run.stdout.contains("Worst loss: ") and run.stderr.is_empty()
    1 => run.stdout.starts_with("No match.") and run.stderr.is_empty()
    2 => run.stdout.is_empty() and run.stderr.starts_with("payoff: bad")
    else => false
  }
}

test "a damaged file is answered or refused" (position: u16, new_byte: u8?) with scenarios {
  with_tool(() => {
    write_file("bad", damaged(tent_csv, position, new_byte))
    expect is_answered_or_refused(run_command("build bad quotes"))
    write_file("bad", damaged(quotes_csv, position, new_byte))
    expect is_answered_or_refused(run_command("build tent bad"))
    write_file("bad", damaged(positions_csv, position, new_byte))
    expect is_answered_or_refused(run_command("compare bad quotes"))
  })
}

test "a reader that goes away ends the tool with 141" with scenarios {
  with_tool(() => {
    process = start_command("build tent quotes")
    process.close_output()
    expect process.wait_for_exit(1m) == 141
  })
}
