// Reads trades and figures back from what build printed.
import server/scenarios { CommandResult }
import /src/position { Holding, Kind }
import /src/samples { cash, options, shares }

// Reads a count such as "1,200", or the cents in an amount such as "-$1,234.50".
fn figure(word: Str) -> Int {
  word.replace("$", "").replace(",", "").replace(".", "").to_int() else panic("not a figure")
}

// Returns the holding that a row of the trade table tells the reader to take, and its stated cost.
fn read_trade(row: Str, size: Int) -> (Holding, Int) {
  words = row.words().list()
  sign = if words[0] is "buy" | "hold" { 1 } else { -1 }
  holding = match words[..] {
    ["hold" | "borrow", amount, "in", "cash", _] => cash(sign * figure(amount))
    ["buy", count, "share" | "shares", _] => shares(figure(count))
    ["sell", "short", count, "share" | "shares", _] => shares(-figure(count))
    ["buy" | "sell", count, noun, "at", strike, _] => {
      kind = Kind.from_name(noun.trim_suffix("s")) else panic("not a kind of option")
      options(kind, sign * figure(count), figure(strike), size)
    }
    else => panic("not a trade")
  }

  (holding, figure(words[words.size - 1]))
}

pub fn trade_table(run: CommandResult) -> Text {
  run.stdout.split_text("\n\n").get(1) else panic("there are no trades")
}

pub fn read_trades(run: CommandResult, size: Int) -> List<(Holding, Int)> {
  trade_table(run).lines()[1..].map(row => read_trade(row, size))
}

// The cost of the plain match that build printed, for a lot of `lot`.
pub fn plain_cost(run: CommandResult, lot: Int) -> Int {
  lines = run.stdout.lines()
  cost_line = lines.first_where(line => line.starts_with("Cost: ")) else panic("there's no cost")
  cost = cost_line.words().get(1) else panic("the cost has no figure")
  figure(cost) * lot / figure(lines[0].trim_prefix("Smallest whole lot: "))
}
