// What the reports have to say, down to the byte. report.stet is proved to say it.
//
// Each figure is described here by what it means for the position, and not by the code that finds
// it.
import big { Integer }
import unicode
import ./break_even { BreakEven, is_among, is_rising }
import ./curve { Piece, is_payoff_of }
import ./drawing { Drawing }
import ./loss { has_unlimited_loss, is_bottomless, is_first_at, loss }
import ./money { FinalPrice, Price, exactly, in_dollars }
import ./outcome { Match, Outcome }
import ./position { Holding, net_cash, pays, rise_above }
import ./quotes { Quotes }
import ./several_lots { MultipliedTrades, SeveralLots }
import ./share_limit { ShareLimit }
import ./twins { CashGap, Named, is_gap_of }

// The lines "Cost", "Breaks even" and "Worst loss", which all go by the same cost, and then any
// loan whose interest they leave out.
pub spec fn says_risk(text: [u8], position: [Holding], quotes: Quotes) -> Bool {
  opaque
  any cost: Integer {
    any evens: Text {
      any worst: Text {
        cost.value() == quotes.charge_all(position)
          and says_break_evens(evens, position, cost)
          and says_worst_loss(worst, position, cost)
          and text == risk_lines(cost.value(), evens, worst) + loan_words(position)
      }
    }
  }
}

pub spec fn risk_lines(cost: Int, evens: [u8], worst: [u8]) -> [u8] {
  "Cost: "
    + in_dollars(cost)
    + (if cost < 0 { " (you're paid this)" } else { "" })
    + "\nBreaks even: "
    + evens
    + "\nWorst loss: "
    + worst
    + "\n"
}

pub spec fn loan_words(position: [Holding]) -> [u8] {
  opaque
  if net_cash(position) >= 0 { return "" }
  "These figures leave out the interest on a loan of " + in_dollars(-net_cash(position)) + ".\n"
}

pub spec fn says_worst_loss(text: [u8], position: [Holding], cost: Integer) -> Bool {
  opaque
  if is_bottomless(position, cost) { return text == "unlimited" }
  any amount: Integer {
    any worst: Price {
      (every price: FinalPrice { loss(position, cost, price) <= amount.value() * price.parts })
        and loss(position, cost, exactly(worst)) == amount.value()
        and is_first_at(position, cost, amount, worst)
        and text == limited_loss_words(amount.value(), worst)
    }
  }
}

pub spec fn limited_loss_words(amount: Int, price: Price) -> [u8] {
  if amount > 0 {
    return in_dollars(amount) + ", reached at " + in_dollars(price)
  }

  if amount == 0 { "none" } else { "none (it gains at least " + in_dollars(-amount) + ")" }
}

pub spec fn says_break_evens(text: [u8], position: [Holding], cost: Integer) -> Bool {
  opaque
  any found: List<BreakEven> {
    (every price: FinalPrice { is_among(found, price) == (loss(position, cost, price) == 0) })
      and (every each in found { each.is_well_formed() })
      and is_rising(found)
      and text
        == if found.is_empty() {
          "never"
        } else {
          found.map(each => break_even_words(each)).join(" and ")
        }
  }
}

pub spec fn break_even_words(found: BreakEven) -> [u8] {
  opaque
  match found {
    :crossing(top, bottom) => crossing_words(top.value().abs(), bottom.value().abs())
    :span(from, none) => if from == 0 {
      "at every price"
    } else {
      "from " + in_dollars(from) + " up"
    }
    :span(from, some(to)) => if from == to {
      "at " + in_dollars(from)
    } else {
      "from " + in_dollars(from) + " to " + in_dollars(to)
    }
  }
}

// A price between two cents is rounded to the nearest, and a half goes up.
pub spec fn crossing_words(cents: Int, parts: Int) -> [u8] {
  if parts <= 0 { return "" }
  (if cents % parts == 0 { "at " } else { "at about " })
    + in_dollars((2 * cents + parts) / (2 * parts))
}

// The proofs stop at a table's cells, since the library that lines them up has no claims.
pub spec fn is_table(text: Text, rows: List<List<Text>>, alignments: List<unicode.Align>) -> Bool {
  opaque
  unicode.format_table(rows, alignments) returns _
    and unicode.format_table(rows, alignments) == text
}

// A table with a row for a price of 0, and for each price at which the position's payoff bends.
pub spec fn says_payoff(text: Text, position: [Holding]) -> Bool {
  opaque
  any pieces: List<Piece> {
    any rows: List<List<Text>> {
      is_payoff_of(pieces, position)
        and are_payoff_rows(rows, pieces, position)
        and is_table(text, rows, [:right, :right, :left])
    }
  }
}

pub spec fn are_payoff_rows(rows: [List<Text>], pieces: [Piece], position: [Holding]) -> Bool {
  rows.size == pieces.size + 1
    and rows[0] == ["Final price", "Pays", "From there up"]
    and every at, piece in pieces { is_payoff_row(rows[at + 1], piece, position) }
}

pub spec fn is_payoff_row(row: [Text], piece: Piece, position: [Holding]) -> Bool {
  opaque
  (payoff, slope) = (pays(position, exactly(piece.from)), rise_above(position, piece.from))
  row.size == 3
    and row[0] == in_dollars(piece.from)
    and row[1] == in_dollars(payoff)
    and row[2] == slope_words(slope, piece.to is none and has_unlimited_loss(position))
}

pub spec fn slope_words(slope: Int, is_unlimited: Bool) -> [u8] {
  words: [u8] = if slope == 0 {
    "stays level"
  } else {
    (if slope > 0 { "rises " } else { "falls " }) + in_dollars(100 * slope.abs()) + " per $1"
  }

  if is_unlimited { words + ", an unlimited loss" } else { words }
}

// All that build prints.
pub spec fn says_outcome(text: [u8], outcome: Outcome, drawing: Drawing, quotes: Quotes) -> Bool {
  opaque
  match outcome {
    :matched(found) => says_match(text, found, quotes)
    :unlisted(prices) => says_no_match(text, unlisted_words(prices), drawing)
    :beyond_limit(limit) => says_no_match(text, beyond_limit_words(limit), drawing)
  }
}

// Every figure is for the one position whose trades are listed.
pub spec fn says_match(text: [u8], found: Match, quotes: Quotes) -> Bool {
  opaque
  any trades: Text {
    any payoff: Text {
      any risk: Text {
        says_trades(trades, found.position, quotes)
          and says_payoff(payoff, found.position)
          and says_risk(risk, found.position, quotes)
          and text
            == lot_lines(found, quotes.contract_size)
              + trades
              + "\n"
              + payoff
              + "\n"
              + risk
              + plain_cost_words(found.plain_cost)
              + passed_over_words(found.several_lots)
      }
    }
  }
}

pub spec fn plain_cost_words(plain_cost: Integer?) -> [u8] {
  opaque
  cost = plain_cost else return ""
  "The plain match costs " + in_dollars(cost.value()) + " for this lot.\n"
}

pub spec fn passed_over_words(several_lots: SeveralLots?) -> [u8] {
  opaque
  SeveralLots { count, passed_over } = several_lots else return ""
  MultipliedTrades { contracts, cost } = passed_over else return ""
  "These trades aren't "
    + decimal_with_commas(count)
    + " times the smallest lot's, which would take "
    + decimal_with_commas(contracts.value())
    + " contracts and cost "
    + in_dollars(cost.value())
    + ".\n"
}

pub spec fn lot_lines(found: Match, contract_size: Int) -> [u8] {
  "Smallest whole lot: "
    + decimal_with_commas(found.smallest_lot.value())
    + (if found.several_lots is not none {
      "\nLot traded: " + decimal_with_commas(found.lot_traded())
    } else {
      ""
    })
    + "\nShares per contract: "
    + decimal_with_commas(contract_size)
    + "\n\n"
}

pub spec fn says_trades(text: Text, position: [Holding], quotes: Quotes) -> Bool {
  opaque
  if position.is_empty() { return text == "There's nothing to trade.\n" }
  any rows: List<List<Text>> {
    rows.size == position.size + 1
      and rows[0] == ["Trade", "Cost"]
      and (every at, holding in position { is_trade_row(rows[at + 1], holding, quotes) })
      and is_table(text, rows, [:left, :right])
  }
}

pub spec fn is_trade_row(row: [Text], holding: Holding, quotes: Quotes) -> Bool {
  opaque
  row.size == 2 and row[0] == trade_words(holding) and row[1] == in_dollars(quotes.charge(holding))
}

pub spec fn trade_words(holding: Holding) -> [u8] {
  opaque
  quantity = holding.quantity.value()
  match holding.asset {
    :cash if quantity >= 0 => "hold " + in_dollars(quantity) + " in cash"
    :cash => "borrow " + in_dollars(-quantity) + " in cash"
    :share if quantity >= 0 => "buy " + counted(quantity, "share")
    :share => "sell short " + counted(-quantity, "share")
    :option(contract) => {
      noun = if contract.kind is :call { "call" } else { "put" }
      (if quantity >= 0 { "buy " } else { "sell " })
        + counted(quantity.abs(), noun)
        + " at "
        + in_dollars(contract.strike)
    }
  }
}

spec fn counted(count: Int, noun: [u8]) -> [u8] {
  decimal_with_commas(count) + " " + noun + if count == 1 { "" } else { "s" }
}

pub spec fn says_no_match(text: [u8], reason: [u8], drawing: Drawing) -> Bool {
  opaque
  any fall: Text {
    says_any_fall(fall, drawing) and text == "No match.\n" + reason + fall
  }
}

pub spec fn beyond_limit_words(limit: ShareLimit) -> [u8] {
  "The listed contracts can't match this payoff without "
    + (if limit is :no_shares { "shares" } else { "selling shares short" })
    + ".\n"
}

// An unlimited loss is told from the drawing's last bend, or from 0 if it has none.
pub spec fn says_any_fall(text: [u8], drawing: Drawing) -> Bool {
  if not drawing.has_unlimited_loss() { return text == "" }
  if every price: Price { not drawing.bends_at(price) } { return text == falling_words(0) }
  any price: Price {
    drawing.bends_last_at(price) and text == falling_words(price)
  }
}

pub spec fn falling_words(price: Price) -> [u8] {
  "From " + in_dollars(price) + " up the drawing keeps falling, an unlimited loss.\n"
}

pub spec fn unlisted_words(prices: [Price]) -> [u8] {
  prices.flat_map(
    price => "The payoff bends at " + in_dollars(price) + ", where no contract is listed.\n"
  )
}

// The line that compares one of the positions with an earlier one, if they differ only by cash.
pub spec fn says_cash_gap(text: [u8], positions: [Named], at: Int) -> Bool {
  opaque
  any gap: CashGap? {
    is_gap_of(gap, positions, at) and text == cash_gap_words(gap, positions, at)
  }
}

pub spec fn cash_gap_words(gap: CashGap?, positions: [Named], at: Int) -> [u8] {
  CashGap { earlier, extra } = gap else return ""
  named = positions.get(at) else return ""
  other = positions.get(earlier) else return ""
  amount = if extra.value() < 0 {
    in_dollars(-extra.value()) + " less"
  } else {
    in_dollars(extra.value()) + " more"
  }

  in_quotes(named) + " always pays exactly " + amount + " than " + in_quotes(other) + ".\n"
}

pub spec fn in_quotes(named: Named) -> [u8] { "\"" + named.name.bytes + "\"" }

// All that compare prints, which is a section for each group.
pub spec fn says_groups(text: [u8], groups: [List<Named>], quotes: Quotes?) -> Bool {
  opaque
  any leaders: List<Named> {
    any sections: List<Text> {
      leaders.size == groups.size
        and sections.size == groups.size
        and (every at, group in groups {
          group.first() == leaders[at] and says_group(sections[at], group, leaders, at, quotes)
        })
        and text == sections.join("\n")
    }
  }
}

// `leaders` has the first member of each group, and this group is the one at `at`.
pub spec fn says_group(
  text: [u8],
  group: [Named],
  leaders: [Named],
  at: Int,
  quotes: Quotes?,
) -> Bool {
  opaque
  any gap: Text {
    any payoff: Text {
      any risks: Text {
        says_cash_gap(gap, leaders, at)
          and (every named in group { says_payoff(payoff, named.position) })
          and (if quotes is some(listed) { says_risks(risks, group, listed) } else { risks == "" })
          and text == verdict_words(group) + "\n" + gap + "\n" + payoff + risks
      }
    }
  }
}

pub spec fn verdict_words(group: [Named]) -> [u8] {
  opaque
  names = group.map(named => in_quotes(named)).join(" and ")
  if group.size == 1 { return "No other position pays the same as " + names + "." }
  names + " pay exactly the same at every final price."
}

// Each member has its own cost and risk, under its own name.
pub spec fn says_risks(text: [u8], group: [Named], quotes: Quotes) -> Bool {
  opaque
  any parts: List<Text> {
    parts.size == group.size
      and (every at, named in group { says_named_risk(parts[at], named, quotes) })
      and text == parts.join("")
  }
}

pub spec fn says_named_risk(text: [u8], named: Named, quotes: Quotes) -> Bool {
  opaque
  any risk: Text {
    says_risk(risk, named.position, quotes) and text == "\n" + in_quotes(named) + "\n" + risk
  }
}
