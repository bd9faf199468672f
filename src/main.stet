// The command: it reads the files that are named, and prints one report.
must only panic explicitly

import big { Integer }
import cli
import io
import system
import ./drawing { Drawing }
import ./input
import ./outcome { Outcome }
import ./position { ContractSize }
import ./quotes { Quotes }
import ./report
import ./several_lots { LotCount }
import ./share_limit { ShareLimit }
import ./sheet { BadInput }
import ./slips
import ./solver
import ./twins
import ./wording

// Builds and compares option payoffs. All files are CSV, with amounts in dollars.
data Options {
  contract_size: ContractSize = 100,  // how many shares one contract covers
  lot_count: LotCount?,  // build: trade N times the smallest whole lot
  cheapest: Bool,  // build: choose the fewest contracts, and then the lowest cost
  no_short_shares: Bool,  // build: the same, among the matches that sell no shares short
  no_shares: Bool,  // build: the same, among the matches that neither buy nor sell shares
  command: Command,
}
  where command is :build(_, _) or lot_count is none, "--lots is only for build",
    command is :build(_, _) or not cheapest, "--cheapest is only for build",
    command is :build(_, _) or not no_short_shares, "--no-short-shares is only for build",
    command is :build(_, _) or not no_shares, "--no-shares is only for build"

type Command =
  // match a drawing (price,payoff) from quotes (kind,strike,bid,ask)
  | build(drawing: cli.File, quotes: cli.File)
  // show which positions (name,quantity,kind,strike) pay the same
  | compare(positions: cli.File, quotes: cli.File?)

Options is cli.Cli {
  contract_size as "--contract-size SHARES", lot_count as "--lots N", command as "COMMAND"
}

// Returns the strictest limit that was given, or none for the plain match.
fn Options.limit(self) -> ShareLimit? {
  claim (result is none) == not (@cheapest or @no_short_shares or @no_shares)

  // It rules out just what the options do.
  claim if result is some(limit) {
    every shares: Integer {
      limit.permits(shares.value())
        == not ((@no_short_shares and shares.value() < 0) or (@no_shares and shares.value() != 0))
    }
  }

  if @no_shares { return :no_shares }
  if @no_short_shares { return :no_short_shares }
  if @cheapest { :any_shares } else { none }
}

const exit_no_match: u8 = 1
const exit_bad_input: u8 = 2
const exit_output_lost: u8 = 3

data Answer { text: Text, exit_code: u8 = 0 }
type Refusal { message: Text }

fn refusal(file: cli.File, fault: BadInput) -> Refusal {
  place = if fault.line is some(line) { ", line {line}" } else { "" }
  Refusal { message: "{file.text()}{place}: {fault.message}" }
}

fn load<T: Owned>(file: cli.File, parse: fn(Str) -> T fails BadInput) -> T {
  bytes = io.reader(file.path()).read_all() catch e { fail Refusal { message: "{e.unquoted()}" } }
  text =
    bytes.utf8() else fail refusal(file, BadInput { line: none, message: "it isn't UTF-8 text" })
  parse(text) catch fault { fail refusal(file, fault) }
}

fn load_quotes(file: cli.File, contract_size: ContractSize) -> Quotes {
  load(file, text => input.read_quotes(text, contract_size))
}

spec fn Answer.tells(self, outcome: Outcome, drawing: Drawing, quotes: Quotes) -> Bool {
  @exit_code == (if outcome is :matched(_) { 0 } else { 1 })
    and wording.says_outcome(@text, outcome, drawing, quotes)
}

fn build(
  drawing_file: cli.File,
  quotes_file: cli.File,
  contract_size: ContractSize,
  limit: ShareLimit?,
  lot_count: LotCount?,
) -> Answer {
  // The answer tells what was found for the drawing and the quotes that were read.
  claim if succeeds {
    any input.read_drawing(_) returned drawing {
      any input.read_quotes(_, size) returned quotes {
        size == contract_size
          and if solver.solve(drawing, quotes, limit, lot_count) returns outcome {
            result.tells(outcome, drawing, quotes)
          }
      }
    }
  }

  // Files that could be read always get an answer.
  claim if fails { load failed _ }

  drawing = load(drawing_file, text => input.read_drawing(text))
  quotes = load_quotes(quotes_file, contract_size)
  outcome = solver.solve(drawing, quotes, limit, lot_count)
  Answer {
    text: report.describe_outcome(outcome, drawing, quotes),
    exit_code: if outcome is :matched(_) { 0 } else { exit_no_match },
  }
}

fn compare(
  positions_file: cli.File,
  quotes_file: cli.File?,
  contract_size: ContractSize,
) -> Answer {
  // The answer shows the groups of the positions that were read, at the quotes that were read.
  claim if succeeds {
    any input.read_positions(_, size, quotes) returned positions {
      result.exit_code == 0
        and size == contract_size
        and (quotes is none) == (quotes_file is none)
        and (quotes is none or any input.read_quotes(_, quoted_size) returned listed {
          quoted_size == contract_size and quotes == listed
        })
        and if twins.group_twins(positions) returns groups {
          wording.says_groups(result.text, groups.values(), quotes)
        }
    }
  }

  // Files that could be read always get an answer.
  claim if fails { load failed _ }

  quotes: Quotes? = if quotes_file is some(file) { load_quotes(file, contract_size) } else { none }
  positions = load(positions_file, text => input.read_positions(text, contract_size, quotes))
  Answer { text: report.describe_positions(positions, quotes) }
}

fn run(options: Options) -> Answer {
  // The answer is that of the command that was asked for, with the options that were given.
  claim if succeeds {
    match options.command {
      :build(_, _) => any build(_, _, size, limit, lot_count) returned answer {
        size == options.contract_size
          and limit == options.limit()
          and lot_count == options.lot_count
          and answer == result
      }
      :compare(_, named) => any compare(_, quotes, size) returned answer {
        size == options.contract_size and (quotes is none) == (named is none) and answer == result
      }
    }
  }

  claim if fails { load failed _ }

  match options.command {
    :build(drawing, quotes) =>
      build(drawing, quotes, options.contract_size, options.limit(), options.lot_count)
    :compare(positions, quotes) => compare(positions, quotes, options.contract_size)
  }
}

fn report_slips(complaints: [Text]) -> u8 {
  cli.report(cli.invalid("payoff", system.unquoted_line(complaints.join(", and "))))
}

fn main() -> u8 {
  // A command line that's accepted is run as it was given.
  claim after cli.read returned _ { run called }
  claim before run(options) {
    last cli.read<Options> returned given and identical(given, options)
  }

  // Unless a write fails, the output is the answer and nothing else.
  claim every run(_) returned answer {
    if io.with_stdout failed _ {
      result == 3
    } else {
      result == answer.exit_code and io.printed() == answer.text.bytes
    }
  }

  // Bad input gets no part of an answer.
  claim if run failed _ { result == 2 and io.printed() == "".bytes }

  // cli would accept a repeated option, or print the help and quit, so repeats are refused first.
  words = Env.args().map(word => "{word}")
  (repeats, forgotten) = (slips.repeated_options(words), slips.forgotten_numbers(words))
  if not repeats.is_empty() { return report_slips(repeats + forgotten) }

  // A forgotten number can wait, since cli refuses that itself, in words that mislead. And this way
  // `--help --lots` still gets the help.
  options = cli.read<Options>("payoff") catch e {
    return if forgotten.is_empty() { cli.report(e) } else { report_slips(forgotten) }
  }

  answer = run(options) catch e {
    return io.report(exit_bad_input, "payoff: {system.unquoted_line(e.message)}")
  }

  io.with_stdout(add => add(answer.text)) catch e {
    return io.report(exit_output_lost, "payoff: the output is incomplete: {e}")
  }

  answer.exit_code
}
