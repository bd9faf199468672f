// Shows that a match is the cheapest, without trying the others.
//
// Give each option a value between what it's sold and bought for, such that a call is worth its put
// and a block of shares, less the strike in cash. All the matches for a lot then have the same
// value, apart from their shares. None costs less than its value, so one that costs just that is
// the cheapest. Contracts are counted by adding a fee to each, so large that no saving makes up for
// it.
import /src/line { Bend }
import /src/money { Price, exactly }
import /src/position { Holding, Kind, contract_count, contracts_held, pay_the_same, pays }
import /src/quotes { Quotes }
import /src/share_limit { ShareLimit }
import /src/stand_in { can_stand_in, stand_in_cost }
import ./alike {
  blocks_in, first_slope, net_blocks, net_shares, shares_in, total_weight, weigh_alike, weighed,
}
import ./margins { bends_down, far, next_block, premium, share_cost, strike_cash }

// `block` is the value of a block of shares.
pub spec data Valuation { fee: Int, block: Int, bends: List<Bend>, quotes: Quotes }

pub spec fn Valuation.with_fee(self, kind: Kind, strike: Price, is_sold: Bool) -> Int {
  premium(kind, strike, is_sold, @quotes) + if is_sold { -@fee } else { @fee }
}

// How much more a call is worth than its put.
pub spec fn Valuation.parity(self, strike: Price) -> Int { @block - strike_cash(strike, @quotes) }

// A call is worth the better of the two ways to make the bend at its strike.
pub spec fn Valuation.of_call(self, strike: Price) -> Int {
  opaque
  if strike == 0 { return @block }
  is_sold = bends_down(@bends, strike)
  by_call = @with_fee(:call, strike, is_sold)
  by_put = @with_fee(:put, strike, is_sold) + @parity(strike)
  if not @quotes.options.has((:put, strike)) { return by_call }
  if not @quotes.options.has((:call, strike)) { return by_put }
  if is_sold { max(by_call, by_put) } else { min(by_call, by_put) }
}

pub spec fn Valuation.of_option(self, kind: Kind, strike: Price) -> Int {
  @of_call(strike) - if kind is :put { @parity(strike) } else { 0 }
}

// Shares are left out, and go by `share_cost`.
spec fn Valuation.of(self, holding: Holding) -> Int {
  opaque
  match holding.asset {
    :cash => holding.quantity.value()
    :share => 0
    :option(contract) => holding.quantity.value() * @of_option(contract.kind, contract.strike)
  }
}

spec fn Valuation.total(self, position: [Holding]) -> Int { position.sum(holding => @of(holding)) }

pub spec fn Valuation.stand_in(self, strike: Price, is_sale: Bool) -> Int {
  stand_in_cost(strike, is_sale, @quotes) + if strike == 0 { @fee } else { 2 * @fee }
}

// No stand-in can be bought for less than a block's value, or sold for more.
pub spec fn Valuation.is_fair(self) -> Bool {
  @fee >= far() and every strike: Price {
    if can_stand_in(@quotes, strike) {
      -@stand_in(strike, true) <= @block <= @stand_in(strike, false)
    }
  }
}

pub spec fn Valuation.is_traded_at_value(self, holding: Holding) -> Bool {
  if holding.asset is :option(contract) and holding.quantity.value() != 0 {
    @with_fee(contract.kind, contract.strike, holding.quantity.value() < 0)
      == @of_option(contract.kind, contract.strike)
  }
}

// At a block's value, it wouldn't pay to hold a block more or less than these shares.
pub spec fn Valuation.wants(self, shares: Int, limit: ShareLimit) -> Bool {
  size = @quotes.contract_size
  limit.permits(shares)
    and (not limit.permits(shares - size) or next_block(shares - size, limit, @quotes) <= @block)
    and (not limit.permits(shares + size) or @block <= next_block(shares, limit, @quotes))
}

pub spec fn Valuation.outlay(self, position: [Holding]) -> Int {
  @fee * contract_count(position) + @quotes.charge_all(position)
}

pub proof fn nothing_costs_less(
  valuation: Valuation,
  options: [Holding],
  shares: Holding,
  cash: Holding,
  other: [Holding],
  limit: ShareLimit,
) {
  spec quotes = valuation.quotes
  spec mine = options + [shares, cash]

  require valuation.is_fair(),
    quotes.lists_options(options),
    shares.asset is :share,
    cash.asset is :cash
  require every holding in options { valuation.is_traded_at_value(holding) }
  require valuation.wants(shares.quantity.value(), limit)
  require quotes.lists_all(other), limit.permits(net_shares(other)), pay_the_same(mine, other)

  claim valuation.outlay(mine) <= valuation.outlay(other)

  spec blocks = net_blocks(mine) - net_blocks(other)
  prove quotes.lists_all(mine)
  costs_its_value(valuation, options)
  holding_costs(valuation, shares)
  holding_costs(valuation, cash)
  prove net_shares(mine) == shares.quantity.value()
  prove valuation.outlay(mine) == valuation.total(mine) + share_cost(net_shares(mine), quotes)
  costs_at_least_its_value(valuation, other)
  differ_by_blocks(valuation, mine, other)
  other_shares_cost_more(valuation, net_shares(mine), blocks, limit)
}

proof fn differ_by_blocks(valuation: Valuation, a: [Holding], b: [Holding]) {
  spec size = valuation.quotes.contract_size

  require valuation.quotes.lists_all(a), valuation.quotes.lists_all(b), pay_the_same(a, b)

  spec blocks = net_blocks(a) - net_blocks(b)
  claim net_shares(b) == net_shares(a) + blocks * size
  claim valuation.total(a) == valuation.total(b) + blocks * valuation.block

  // The two have the same first slope, so their blocks make up for the difference in their shares.
  first_slope(a, size)
  first_slope(b, size)  // This is the other half of that comparison.
  weigh_alike(a, b, size, 1 << 63, strike => valuation.of_call(strike))
  value_by_parts(valuation, a)
  value_by_parts(valuation, b)
}

// A position's value comes from what it pays at a price of 0, its first slope and its bends.
proof fn value_by_parts(valuation: Valuation, position: [Holding]) {
  require valuation.quotes.lists_all(position)
  decreases position.size

  claim valuation.total(position)
    == pays(position, exactly(0))
      + net_blocks(position) * valuation.block
      + total_weight(position, 1 << 63, strike => valuation.of_call(strike))

  if position.last() is some(last) {
    value_by_parts(valuation, position[..position.size - 1])
    holding_by_parts(valuation, last)
  }
}

proof fn holding_by_parts(valuation: Valuation, holding: Holding) {
  require valuation.quotes.lists(holding.asset)

  claim valuation.of(holding)
    == holding.pays(exactly(0))
      + blocks_in(holding) * valuation.block
      + weighed(holding, 1 << 63, strike => valuation.of_call(strike))
}

proof fn value_is_within_spread(valuation: Valuation, kind: Kind, strike: Price) {
  require valuation.is_fair(), valuation.quotes.options.has((kind, strike))

  claim valuation.with_fee(kind, strike, true)
    <= valuation.of_option(kind, strike)
    <= valuation.with_fee(kind, strike, false)
}

proof fn holding_costs(valuation: Valuation, holding: Holding) {
  spec quotes = valuation.quotes

  require valuation.is_fair(), quotes.lists(holding.asset)

  spec outlay = valuation.fee * contracts_held(holding) + quotes.charge(holding)
  spec value = valuation.of(holding) + share_cost(shares_in(holding), quotes)
  claim outlay >= value
  claim if valuation.is_traded_at_value(holding) { outlay == value }

  spec quantity = holding.quantity.value()
  prove share_cost(0, quotes) == 0
  if holding.asset is :option(contract) {
    value_is_within_spread(valuation, contract.kind, contract.strike)
    prove outlay == quantity * valuation.with_fee(contract.kind, contract.strike, quantity < 0)
  }
}

proof fn costs_its_value(valuation: Valuation, options: [Holding]) {
  require valuation.is_fair(), valuation.quotes.lists_options(options)
  require every holding in options { valuation.is_traded_at_value(holding) }
  decreases options.size

  claim valuation.outlay(options) == valuation.total(options) and net_shares(options) == 0

  if options.last() is some(last) {
    costs_its_value(valuation, options[..options.size - 1])
    holding_costs(valuation, last)
  }
}

proof fn costs_at_least_its_value(valuation: Valuation, position: [Holding]) {
  require valuation.is_fair(), valuation.quotes.lists_all(position)
  decreases position.size

  claim valuation.outlay(position)
    >= valuation.total(position) + share_cost(net_shares(position), valuation.quotes)

  if position.last() is some(last) {
    spec rest = position[..position.size - 1]
    costs_at_least_its_value(valuation, rest)
    holding_costs(valuation, last)
    netting_costs_no_more(net_shares(rest), shares_in(last), valuation.quotes)
  }
}

proof fn netting_costs_no_more(a: Int, b: Int, quotes: Quotes) {
  claim share_cost(a + b, quotes) <= share_cost(a, quotes) + share_cost(b, quotes)
}

proof fn other_shares_cost_more(valuation: Valuation, shares: Int, blocks: Int, limit: ShareLimit) {
  spec quotes = valuation.quotes
  spec size = quotes.contract_size

  require valuation.wants(shares, limit), limit.permits(shares + blocks * size)
  decreases blocks.abs()

  claim share_cost(shares + blocks * size, quotes)
    >= share_cost(shares, quotes) + blocks * valuation.block

  if blocks > 0 {
    other_shares_cost_more(valuation, shares, blocks - 1, limit)

    // Each block that's bought costs at least as much as the first.
    block_adds_to_cost(shares + (blocks - 1) * size, limit, quotes)
  } else if blocks < 0 {
    other_shares_cost_more(valuation, shares, blocks + 1, limit)

    // Each block that's sold brings in no more than the first.
    block_adds_to_cost(shares + blocks * size, limit, quotes)
  }
}

proof fn block_adds_to_cost(shares: Int, limit: ShareLimit, quotes: Quotes) {
  require limit.permits(shares), limit.permits(shares + quotes.contract_size)

  claim share_cost(shares + quotes.contract_size, quotes)
    == share_cost(shares, quotes) + next_block(shares, limit, quotes)
}
