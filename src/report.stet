// Puts the answers into words.
import big { Integer }
import unicode
import ./break_even { BreakEven, break_evens }
import ./curve { Piece, is_payoff_of, trace_payoff }
import ./drawing { Drawing }
import ./loss { has_unlimited_loss, is_bottomless, last_piece_decides, worst_loss }
import ./money { Price, dollars, exactly, in_dollars, with_commas }
import ./outcome { Match, Outcome }
import ./position { Holding, count_cash, rise_above }
import ./quotes { Quotes }
import ./several_lots { MultipliedTrades, SeveralLots }
import ./share_limit { ShareLimit }
import ./twins { CashGap, Named, find_cash_gaps, group_twins, is_gap_of }
import ./wording

pub fn describe_outcome(outcome: Outcome, drawing: Drawing, quotes: Quotes) -> Text {
  proved require if outcome is :matched(found) { quotes.lists_all(found.position) }

  claim wording.says_outcome(result, outcome, drawing, quotes)

  match outcome {
    :matched(found) => describe_match(found, quotes)
    :unlisted(prices) => describe_no_match(unlisted_lines(prices), drawing)
    :beyond_limit(limit) => describe_no_match(beyond_limit_line(limit), drawing)
  }
}

fn describe_match(found: Match, quotes: Quotes) -> Text {
  proved require quotes.lists_all(found.position)

  claim wording.says_match(result, found, quotes)

  var text = "Smallest whole lot: {with_commas(found.smallest_lot)}\n"
  if found.several_lots is some(several) {
    text += "Lot traded: {with_commas(found.smallest_lot.mul_int(several.count))}\n"
  }

  text += "Shares per contract: {quotes.contract_size.with_commas()}\n\n"
  text += trade_table(found.position, quotes) + "\n"
  text += payoff_table(trace_payoff(found.position)) + "\n"
  text += cost_and_risk(found.position, quotes)
  text + plain_cost_line(found.plain_cost) + passed_over_line(found.several_lots)
}

fn plain_cost_line(plain_cost: Integer?) -> Text {
  claim result == wording.plain_cost_words(plain_cost)

  cost = plain_cost else return ""
  "The plain match costs {dollars(cost)} for this lot.\n"
}

// It's never just one contract, since they're those of several lots.
fn passed_over_line(several_lots: SeveralLots?) -> Text {
  claim result == wording.passed_over_words(several_lots)

  SeveralLots { count, passed_over } = several_lots else return ""
  MultipliedTrades { contracts, cost } = passed_over else return ""
  "These trades aren't {count.with_commas()} times the smallest lot's, which would take "
    + "{with_commas(contracts)} contracts and cost {dollars(cost)}.\n"
}

fn describe_no_match(reason: Str, drawing: Drawing) -> Text {
  claim wording.says_no_match(result, reason, drawing)

  "No match.\n{reason}{falling_line(drawing)}"
}

fn beyond_limit_line(limit: ShareLimit) -> Text {
  claim result == wording.beyond_limit_words(limit)

  ruled_out = if limit is :no_shares { "shares" } else { "selling shares short" }
  "The listed contracts can't match this payoff without {ruled_out}.\n"
}

fn falling_line(drawing: Drawing) -> Text {
  claim wording.says_any_fall(result, drawing)

  if not drawing.keeps_falling() { return "" }
  from = drawing.bend_prices().last() else 0
  "From {price_text(from)} up the drawing keeps falling, an unlimited loss.\n"
}

fn unlisted_lines(prices: [Price]) -> Text {
  claim result == wording.unlisted_words(prices)

  var text = ""
  for price in prices {
    text += "The payoff bends at {price_text(price)}, where no contract is listed.\n"
  }

  text
}

pub fn describe_positions(positions: [Named], quotes: Quotes?) -> Text {
  proved require if quotes is some(listed) {
    every named in positions { listed.lists_all(named.position) }
  }

  claim if group_twins(positions) returns groups {
    wording.says_groups(result, groups.values(), quotes)
  }

  groups = group_twins(positions)
  leaders = groups.map((_, group) => group[0])
  gaps = find_cash_gaps(leaders)
  spec members = groups.values()
  prove leaders.size == members.size and every at, group in members { group.first() == leaders[at] }
  var sections = List<Text>()
  for payoff, group in groups {
    invariant sections.size + _rest.size() == members.size
    invariant every done, section in sections {
      wording.says_group(section, members[done], leaders, done, quotes)
    }

    at = sections.size
    prove group == members[at]
    gap = cash_gap_line(gaps[at], leaders, at)
    shown = payoff_table(payoff)
    risks = if quotes is some(listed) { each_cost_and_risk(group, listed) } else { "" }
    section = "{verdict(group)}\n{gap}\n{shown}{risks}"
    prove wording.says_group(section, group, leaders, at, quotes)
    sections.push(section)
  }

  sections.join("\n")
}

fn each_cost_and_risk(group: [Named], quotes: Quotes) -> Text {
  proved require every named in group { quotes.lists_all(named.position) }

  claim wording.says_risks(result, group, quotes)

  var parts = List<Text>()
  for at, named in group {
    invariant parts.size == at
    invariant every done, part in parts { wording.says_named_risk(part, group[done], quotes) }

    parts.push("\n{quoted(named)}\n{cost_and_risk(named.position, quotes)}")
  }

  parts.join("")
}

fn quoted(named: Named) -> Text {
  claim result == wording.in_quotes(named)

  "\"{named.name}\""
}

fn verdict(group: [Named]) -> Text {
  claim result == wording.verdict_words(group)

  names = group.map(named => quoted(named)).join(" and ")
  if group.size == 1 { return "No other position pays the same as {names}." }
  "{names} pay exactly the same at every final price."
}

fn cash_gap_line(gap: CashGap?, positions: [Named], at: Int) -> Text {
  proved require is_gap_of(gap, positions, at)

  claim wording.says_cash_gap(result, positions, at)

  CashGap { earlier, extra } = gap else return ""
  amount = "{dollars(extra.abs())} {if extra.sign() < 0 { "less" } else { "more" }}"
  text = "{quoted(positions[at])} always pays exactly {amount} than {quoted(positions[earlier])}.\n"
  prove text == wording.cash_gap_words(gap, positions, at)
  text
}

fn price_text(price: Price) -> Text {
  claim result == in_dollars(price)

  dollars(Integer.from_int(price))
}

fn trade_table(position: [Holding], quotes: Quotes) -> Text {
  proved require quotes.lists_all(position)

  claim wording.says_trades(result, position, quotes)

  if position.is_empty() { return "There's nothing to trade.\n" }
  var rows: List<List<Text>> = [["Trade", "Cost"]]
  for at, holding in position {
    invariant rows.size == at + 1 and rows[0] == ["Trade", "Cost"]
    invariant every done in 0..at { wording.is_trade_row(rows[done + 1], position[done], quotes) }

    rows.push([trade_text(holding), dollars(quotes.cost_of(holding))])
  }

  unicode.format_table(rows, [:left, :right])
}

fn trade_text(holding: Holding) -> Text {
  claim result == wording.trade_words(holding)

  is_sale = holding.quantity.sign() < 0
  amount = holding.quantity.abs()
  count = with_commas(amount)
  plural = if amount.to_int() == 1 { "" } else { "s" }
  match holding.asset {
    :cash => "{if is_sale { "borrow" } else { "hold" }} {dollars(amount)} in cash"
    :share => "{if is_sale { "sell short" } else { "buy" }} {count} share{plural}"
    :option(contract) => {
      verb = if is_sale { "sell" } else { "buy" }
      "{verb} {count} {contract.kind.name}{plural} at {price_text(contract.strike)}"
    }
  }
}

fn payoff_table(pieces: [Piece]) -> Text {
  claim every position: List<Holding> {
    if is_payoff_of(pieces, position) { wording.says_payoff(result, position) }
  }

  rows = payoff_rows(pieces)
  unicode.format_table(rows, [:right, :right, :left])
}

fn payoff_rows(pieces: [Piece]) -> List<List<Text>> {
  claim every position: List<Holding> {
    if is_payoff_of(pieces, position) { wording.are_payoff_rows(result, pieces, position) }
  }

  // An unlimited loss is always called unlimited, even when there are no quotes.
  claim every position: List<Holding> {
    if is_payoff_of(pieces, position) and has_unlimited_loss(position) {
      result[pieces.size][2].ends_with("an unlimited loss")
    }
  }

  var rows: List<List<Text>> = [["Final price", "Pays", "From there up"]]
  for at, piece in pieces {
    invariant rows.size == at + 1 and rows[0] == ["Final price", "Pays", "From there up"]
    invariant every position: List<Holding> {
      if is_payoff_of(pieces, position) {
        every done in 0..at {
          wording.is_payoff_row(rows[done + 1], pieces[done], position)
        }
      }
    }

    row: List<Text> = [
      price_text(piece.from),
      dollars(piece.line.at(piece.from)),
      slope_text(piece),
    ]
    prove every position: List<Holding> {
      if is_payoff_of(pieces, position) { wording.is_payoff_row(row, piece, position) }
    } by {
      last_piece_decides(pieces, position)
      prove piece.covers(exactly(piece.from)) and piece.covers(exactly(piece.from + 1))
      prove rise_above(position, piece.from) == piece.line.shares.value()
    }

    rows.push(row)
  }

  rows
}

fn slope_text(piece: Piece) -> Text {
  claim result == wording.slope_words(
    piece.line.shares.value(),
    piece.to is none and piece.line.shares.value() < 0,
  )

  slope = piece.line.shares
  if slope.is_zero() { return "stays level" }
  rate = "{dollars(slope.abs().mul_int(100))} per $1"
  if slope.sign() > 0 { return "rises {rate}" }
  if piece.to is none { "falls {rate}, an unlimited loss" } else { "falls {rate}" }
}

fn cost_and_risk(position: [Holding], quotes: Quotes) -> Text {
  proved require quotes.lists_all(position)

  claim wording.says_risk(result, position, quotes)

  cost = quotes.total_cost(position)
  (evens, worst) = (break_evens_text(position, cost), worst_loss_text(position, cost))
  var text = "Cost: {dollars(cost)}{if cost.sign() < 0 { " (you're paid this)" } else { "" }}\n"
  text + "Breaks even: {evens}\nWorst loss: {worst}\n" + loan_line(position)
}

fn loan_line(position: [Holding]) -> Text {
  claim result == wording.loan_words(position)

  cash = count_cash(position)
  if cash.sign() >= 0 { return "" }
  "These figures leave out the interest on a loan of {dollars(cash.neg())}.\n"
}

fn break_evens_text(position: [Holding], cost: Integer) -> Text {
  claim wording.says_break_evens(result, position, cost)

  found = break_evens(position, cost)
  if found.is_empty() { "never" } else { found.map(each => break_even_text(each)).join(" and ") }
}

fn break_even_text(found: BreakEven) -> Text {
  proved require found.is_well_formed()

  claim result == wording.break_even_words(found)

  match found {
    :crossing(top, bottom) => {
      nearest = top.div_rounded(bottom, :half_up) else panic("a level line doesn't cross")
      proof rounds_to_nearest(top.value().abs(), bottom.value().abs(), nearest.value())
      if nearest.mul(bottom).compare(top) == 0 {
        "at {dollars(nearest)}"
      } else {
        "at about {dollars(nearest)}"
      }
    }
    :span(0, none) => "at every price"
    :span(from, none) => "from {price_text(from)} up"
    :span(from, some(to)) if from == to => "at {price_text(from)}"
    :span(from, some(to)) => "from {price_text(from)} to {price_text(to)}"
  }
}

fn worst_loss_text(position: [Holding], cost: Integer) -> Text {
  // An unlimited loss is always called unlimited.
  claim if is_bottomless(position, cost) { result == "unlimited" }
  claim wording.says_worst_loss(result, position, cost)

  match worst_loss(position, cost) {
    :unlimited => "unlimited"
    :limited(amount, _) if amount.is_zero() => "none"
    :limited(amount, _) if amount.sign() < 0 => "none (it gains at least {dollars(amount.neg())})"
    :limited(amount, price) => "{dollars(amount)}, reached at {price_text(price)}"
  }
}

proof fn rounds_to_nearest(cents: Int, parts: Int, nearest: Int) {
  require cents >= 0, parts >= 1, -parts < 2 * (nearest * parts - cents) <= parts

  claim nearest == (2 * cents + parts) / (2 * parts)
  claim (nearest * parts == cents) == (cents % parts == 0)
}
