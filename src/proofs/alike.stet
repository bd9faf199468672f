// What two matches for the same lot have in common, whatever they hold.
import /src/drawing { Drawing, every_price_is_drawn }
import /src/money { FinalPrice, Price, exactly }
import /src/position { Holding, pay_the_same, pays, rise_above }
import /src/whole_lot { has_one_size }

pub spec fn shares_in(holding: Holding) -> Int {
  if holding.asset is :share { holding.quantity.value() } else { 0 }
}

pub spec fn net_shares(position: [Holding]) -> Int { position.sum(holding => shares_in(holding)) }

// How many blocks of shares an option pays like, just above a price of 0.
pub spec fn blocks_in(holding: Holding) -> Int {
  :option(contract) = holding.asset else return 0
  match contract.kind {
    :call => if contract.strike == 0 { holding.quantity.value() } else { 0 }
    :put => if contract.strike == 0 { 0 } else { -holding.quantity.value() }
  }
}

pub spec fn net_blocks(position: [Holding]) -> Int { position.sum(holding => blocks_in(holding)) }

pub proof fn first_slope(position: [Holding], size: Int) {
  require has_one_size(position, size)
  decreases position.size

  claim rise_above(position, 0) == net_shares(position) + size * net_blocks(position)

  if position.last() is some(last) {
    first_slope(position[..position.size - 1], size)
    holding_first_slope(last, size)
  }
}

proof fn holding_first_slope(holding: Holding, size: Int) {
  require if holding.asset is :option(contract) { contract.size == size }

  claim holding.pays(exactly(1)) - holding.pays(exactly(0))
    == shares_in(holding) + size * blocks_in(holding)
}

spec fn contracts_in(holding: Holding, strike: Int) -> Int {
  if holding.asset is :option(contract) and contract.strike == strike {
    holding.quantity.value()
  } else {
    0
  }
}

spec fn net_contracts(position: [Holding], strike: Int) -> Int {
  position.sum(holding => contracts_in(holding, strike))
}

// A payoff bends by the calls and the puts at that strike, taken together.
proof fn bends_by_contracts(position: [Holding], size: Int, strike: Int) {
  require has_one_size(position, size), strike >= 1
  decreases position.size

  claim pays(position, exactly(strike + 1))
      - 2 * pays(position, exactly(strike))
      + pays(position, exactly(strike - 1))
    == size * net_contracts(position, strike)

  if position.last() is some(last) {
    bends_by_contracts(position[..position.size - 1], size, strike)
    holding_bends_by_contracts(last, size, strike)
  }
}

pub proof fn holding_bends_by_contracts(holding: Holding, size: Int, strike: Int) {
  require strike >= 1, if holding.asset is :option(contract) { contract.size == size }

  claim holding.pays(exactly(strike + 1))
      - 2 * holding.pays(exactly(strike))
      + holding.pays(exactly(strike - 1))
    == size * contracts_in(holding, strike)
}

pub proof fn matches_pay_the_same(drawing: Drawing, a: [Holding], b: [Holding], lot: Int) {
  require drawing.is_matched_by(a, lot), drawing.is_matched_by(b, lot)

  claim pay_the_same(a, b)

  prove every price: FinalPrice { pays(a, price) == pays(b, price) } by {
    every_price_is_drawn(drawing, price)
  }
}

// Counts an option by a weight for its strike, if that's above 0 and below `end`.
pub spec fn weighed(holding: Holding, end: Int, weight: fn(Price) -> Int) -> Int {
  if holding.asset is :option(contract) and 0 < contract.strike < end {
    holding.quantity.value() * weight(contract.strike)
  } else {
    0
  }
}

pub spec fn total_weight(position: [Holding], end: Int, weight: fn(Price) -> Int) -> Int {
  position.sum(holding => weighed(holding, end, weight))
}

// They have the same bends, so it makes no difference how each strike is weighed.
pub proof fn weigh_alike(
  a: [Holding],
  b: [Holding],
  size: Int,
  end: Int,
  weight: fn(Price) -> Int,
) {
  require size >= 1, has_one_size(a, size), has_one_size(b, size), pay_the_same(a, b)
  require 1 <= end <= 1 << 63
  decreases end

  claim total_weight(a, end, weight) == total_weight(b, end, weight)

  if end > 1 {
    weigh_alike(a, b, size, end - 1, weight)
    bend_alike(a, b, size, end - 1)
    weigh_one_more(a, end - 1, weight)
    weigh_one_more(b, end - 1, weight)
  }
}

proof fn bend_alike(a: [Holding], b: [Holding], size: Int, strike: Int) {
  require size >= 1, has_one_size(a, size), has_one_size(b, size), pay_the_same(a, b)
  require strike >= 1

  claim net_contracts(a, strike) == net_contracts(b, strike)

  bends_by_contracts(a, size, strike)
  bends_by_contracts(b, size, strike)
}

proof fn weigh_one_more(position: [Holding], strike: Price, weight: fn(Price) -> Int) {
  require strike >= 1
  decreases position.size

  claim total_weight(position, strike + 1, weight)
    == total_weight(position, strike, weight) + net_contracts(position, strike) * weight(strike)

  if position.last() is some(last) {
    weigh_one_more(position[..position.size - 1], strike, weight)
  }
}
