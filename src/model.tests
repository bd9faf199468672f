// A slow model of the reports, which tries each cent in turn. It shares no code with the program.
import ./drawing { Drawing }
import ./position { Asset, Holding }
import ./samples { model_payoff, small }
import ./share_limit { ShareLimit }

pub fn model_dollars(cents: Int) -> Text {
  sign = if cents < 0 { "-" } else { "" }
  "{sign}${(cents.abs() / 100).with_commas()}.{(cents.abs() % 100).zero_pad(2)}"
}

pub type Cents = Int where 0 <= it <= 5

// Each pair is a bid and its spread. The first is the share's, and the contracts take turns.
pub data Market { pairs: [(Cents, Cents); 7] }

pub fn Market.bid_and_ask(self, asset: Asset) -> (Int, Int) {
  (bid, spread) = match asset {
    :cash => return (1, 1)
    :share => @pairs[0]
    :option(contract) => @pairs[(1 + contract.strike * 2 + Int(contract.kind)) % 7]
  }

  (bid, bid + spread)
}

pub fn Market.cost(self, holding: Holding) -> Int {
  (bid, ask) = @bid_and_ask(holding.asset)
  count = small(holding.quantity)
  size: Int = if holding.asset is :option(contract) { contract.size } else { 1 }
  count * size * if count > 0 { ask } else { bid }
}

// What a position pays at each cent from 0 to `top + 2`, where `top` is at least its highest
// strike.
pub fn payoffs_to(position: [Holding], top: Int) -> List<Int> {
  List.filled_by(top + 3, price => model_payoff(position, price))
}

pub fn final_slope(payoffs: [Int]) -> Int { payoffs[payoffs.size - 1] - payoffs[payoffs.size - 2] }

pub fn model_heading(lot_traded: Int, lot_count: Int?, size: Int) -> Text {
  var text = "Smallest whole lot: {(lot_traded / (lot_count else 1)).with_commas()}\n"
  if lot_count is not none { text += "Lot traded: {lot_traded.with_commas()}\n" }
  text + "Shares per contract: {size}\n\n"
}

pub fn model_table(payoffs: [Int]) -> Text {
  var rows: List<(Text, Text, Text)> = [("Final price", "Pays", "From there up")]
  for price in 0..payoffs.size - 1 {
    slope = payoffs[price + 1] - payoffs[price]
    if price > 0 and slope == payoffs[price] - payoffs[price - 1] { continue }
    rate = "{model_dollars(slope.abs() * 100)} per $1"
    words = if slope > 0 {
      "rises {rate}"
    } else if slope < 0 {
      "falls {rate}"
    } else {
      "stays level"
    }

    rows.push((model_dollars(price), model_dollars(payoffs[price]), words))
  }

  if final_slope(payoffs) < 0 { rows[rows.size - 1].2 += ", an unlimited loss" }
  width = rows.map(row => row.1.size).max() else panic("there's a header")
  rows.map(row => "{row.0.pad_start(11)}  {row.1.pad_start(width)}  {row.2}\n").join("")
}

// The words for the price that's `distance / slope` cents above `price`.
fn crossing(price: Int, distance: Int, slope: Int) -> Text {
  nearest = model_dollars(price + (2 * distance + slope) / (2 * slope))
  if distance % slope == 0 { "at {nearest}" } else { "at about {nearest}" }
}

fn model_break_evens(gains: [Int]) -> Text {
  if gains.all(gain => gain == 0) { return "at every price" }
  last = gains.size - 1
  var found = List<Text>()
  for price, gain in gains {
    if gain == 0 {
      if price > 0 and gains[price - 1] == 0 { continue }
      var end = price
      while end < last and gains[end + 1] == 0 { end += 1 }
      found.push(
        if end == price {
          "at {model_dollars(price)}"
        } else if end == last {
          "from {model_dollars(price)} up"
        } else {
          "from {model_dollars(price)} to {model_dollars(end)}"
        }
      )
    } else if price == last {
      slope = final_slope(gains)
      if gain.sign() * slope < 0 { found.push(crossing(price, gain.abs(), slope.abs())) }
    } else if gain.sign() * gains[price + 1] < 0 {
      found.push(crossing(price, gain.abs(), (gains[price + 1] - gain).abs()))
    }
  }

  if found.is_empty() { "never" } else { found.join(" and ") }
}

fn model_worst_loss(gains: [Int]) -> Text {
  if final_slope(gains) < 0 { return "unlimited" }
  price = gains.find_min_by(gain => gain) else panic("there's a price of 0")
  if gains[price] == 0 { return "none" }
  if gains[price] > 0 {
    return "none (it gains at least {model_dollars(gains[price])})"
  }

  "{model_dollars(-gains[price])}, reached at {model_dollars(price)}"
}

fn model_loan(position: [Holding]) -> Text {
  cash = model_payoff(position.filter(holding => holding.asset is :cash), 0)
  if cash >= 0 { return "" }
  "These figures leave out the interest on a loan of {model_dollars(-cash)}.\n"
}

pub fn model_risk(position: [Holding], payoffs: [Int], cost: Int) -> Text {
  gains = payoffs.map(payoff => payoff - cost)
  "Cost: {model_dollars(cost)}{if cost < 0 { " (you're paid this)" } else { "" }}\n"
    + "Breaks even: {model_break_evens(gains)}\n"
    + "Worst loss: {model_worst_loss(gains)}\n"
    + model_loan(position)
}

// The last line of an answer with these trades, where the answer without --lots has `one_lot`.
pub fn model_lots_line(
  trades: [Holding],
  one_lot: [Holding],
  lot_count: Int,
  market: Market,
) -> Text {
  if trades.map(holding => (holding.asset, small(holding.quantity)))
      == one_lot.map(holding => (holding.asset, small(holding.quantity) * lot_count)) {
    return ""
  }

  options = one_lot.filter(holding => holding.asset is :option(_))
  contracts = lot_count * options.sum(holding => small(holding.quantity).abs())
  cost = lot_count * one_lot.sum(holding => market.cost(holding))
  "These trades aren't {lot_count.with_commas()} times the smallest lot's, which would take "
    + "{contracts.with_noun("contract", "contracts")} and cost {model_dollars(cost)}.\n"
}

// The answer for a drawing that bends where no contract is listed, or none if it doesn't.
pub fn model_unlisted(payoffs: [Int], listed: [Asset]) -> Text? {
  unlisted = slope_changes(payoffs).filter(
    ((price, _)) => not listed.any(asset => asset is :option(contract) and contract.strike == price)
  )
  if unlisted.is_empty() { return none }
  lines = unlisted.map(
    ((price, _)) => "The payoff bends at {model_dollars(price)}, where no contract is listed.\n"
  )
  "No match.\n{lines.join("")}{model_fall(payoffs)}"
}

pub fn model_beyond_limit(payoffs: [Int], limit: ShareLimit) -> Text {
  ruled_out = if limit is :no_shares { "shares" } else { "selling shares short" }
  "No match.\nThe listed contracts can't match this payoff without {ruled_out}.\n"
    + model_fall(payoffs)
}

fn model_fall(payoffs: [Int]) -> Text {
  if final_slope(payoffs) >= 0 { return "" }
  from = model_dollars(slope_changes(payoffs).last().map(bend => bend.0) else 0)
  "From {from} up the drawing keeps falling, an unlimited loss.\n"
}

// The positions are called p0, p1 and so on. No strike may be above `top`.
pub fn model_comparison(positions: [List<Holding>], top: Int, market: Market?) -> Text {
  payoffs = positions.map(position => payoffs_to(position, top))
  numbers = List.filled_by(positions.size, number => number)
  var sections = List<Text>()
  for first, own in payoffs {
    twins = numbers.filter(number => payoffs[number] == own)
    if twins[0] != first { continue }
    names = twins.map(number => "\"p{number}\"").join(" and ")
    var text = if twins.size == 1 {
      "No other position pays the same as {names}.\n"
    } else {
      "{names} pay exactly the same at every final price.\n"
    }

    for earlier in 0..first {
      gaps = List.filled_by(own.size, price => own[price] - payoffs[earlier][price])
      if gaps.any(gap => gap != gaps[0]) { continue }
      amount = "{model_dollars(gaps[0].abs())} {if gaps[0] > 0 { "more" } else { "less" }}"
      text += "\"p{first}\" always pays exactly {amount} than \"p{earlier}\".\n"
      break
    }

    text += "\n{model_table(own)}"
    if market is some(listed) {
      for number in twins {
        cost = positions[number].sum(holding => listed.cost(holding))
        text += "\n\"p{number}\"\n{model_risk(positions[number], own, cost)}"
      }
    }

    sections.push(text)
  }

  sections.join("\n")
}

// Returns `lot` times the drawing at each cent from 0 to `top + 2`, or none if one isn't whole.
pub fn scaled_payoffs(drawing: Drawing, lot: Int, top: Int) -> List<Int>? {
  var payoffs = List<Int>(), end = 1
  for price in 0..=top + 2 {
    if end < drawing.points.size - 1 and drawing.points[end].price < price { end += 1 }
    (a, b) = (drawing.points[end - 1], drawing.points[end])
    weighted = lot * (a.payoff * (b.price - price) + b.payoff * (price - a.price))
    if weighted % (b.price - a.price) != 0 { return none }
    payoffs.push(weighted / (b.price - a.price))
  }

  payoffs
}

// Returns each price at which the slope changes, and by how much.
pub fn slope_changes(payoffs: [Int]) -> List<(Int, Int)> {
  List
    .filled_by(
      payoffs.size - 2,
      at => (at + 1, payoffs[at + 2] - 2 * payoffs[at + 1] + payoffs[at]),
    )
    .filter(((_, change)) => change != 0)
}

// Counts up to the first lot whose bends are whole contracts, and returns it with its payoffs.
pub fn model_lot(drawing: Drawing, size: Int, top: Int) -> (Int, List<Int>) {
  var lot = 1
  loop {
    if scaled_payoffs(drawing, lot, top) is some(payoffs)
        and slope_changes(payoffs).all(((_, change)) => change % size == 0) {
      return (lot, payoffs)
    }

    lot += 1
  }
}
