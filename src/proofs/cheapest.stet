// Why no other position does better than the chosen one.
part of cheapest

proof fn needs_a_whole_lot(
  drawing: Drawing,
  other: [Holding],
  lot: Int,
  limit: ShareLimit,
  quotes: Quotes,
) {
  require is_match(other, drawing, lot, limit, quotes)

  claim is_whole_lot(drawing, lot, quotes.contract_size)
  claim if limit is :no_shares { starts_whole(drawing, lot, quotes.contract_size) }

  a_match_is_whole(drawing, other, lot, quotes.contract_size)
  if limit is :no_shares {
    first_slope(other, quotes.contract_size)
    prove net_shares(other) == 0
    starts_with_blocks(drawing, other, lot, quotes.contract_size, net_blocks(other))
  }
}

// With no stand-in, each bend has just one kind of contract, so a match has no choice of shares.
proof fn shares_are_forced(a: [Holding], a_lot: Int, b: [Holding], b_lot: Int, quotes: Quotes) {
  require quotes.lists_all(a), quotes.lists_all(b), are_alike(a, a_lot, b, b_lot)
  require every strike: Price { not can_stand_in(quotes, strike) }

  claim b_lot * net_shares(a) == a_lot * net_shares(b)

  spec size = quotes.contract_size
  weigh_alike(a, a_lot, b, b_lot, size, 1 << 63, strike => forced_blocks(quotes, strike))
  blocks_are_forced(a, quotes)
  blocks_are_forced(b, quotes)
  prove b_lot * net_blocks(a) == a_lot * net_blocks(b)
  first_slope(a, size)
  first_slope(b, size)
  prove b_lot * (net_shares(a) + size * net_blocks(a))
    == a_lot * (net_shares(b) + size * net_blocks(b))
}

spec fn forced_blocks(quotes: Quotes, strike: Price) -> Int {
  if quotes.options.has((:put, strike)) { -1 } else { 0 }
}

proof fn blocks_are_forced(position: [Holding], quotes: Quotes) {
  require quotes.lists_all(position), every strike: Price { not can_stand_in(quotes, strike) }

  claim net_blocks(position)
    == total_weight(position, 1 << 63, strike => forced_blocks(quotes, strike))

  prove every holding in position {
    blocks_in(holding) == weighed(holding, 1 << 63, strike => forced_blocks(quotes, strike))
  } by {
    if holding.asset is :option(contract) { prove not can_stand_in(quotes, contract.strike) }
  }
}

proof fn nothing_keeps_limit(
  drawing: Drawing,
  draft: Draft,
  lot: Int,
  limit: ShareLimit,
  quotes: Quotes,
) {
  require lot >= 1,
    quotes.lists_options(draft.options),
    not limit.permits(draft.line.shares.value())
  require every strike: Price { not can_stand_in(quotes, strike) }
  require drawing.is_matched_by(draft.holdings(), lot)

  claim every other_lot: Integer {
    every other: List<Holding> {
      not is_match(other, drawing, other_lot.value(), limit, quotes)
    }
  }

  spec mine = draft.holdings()
  prove net_shares(draft.options) == 0
  prove net_shares(mine) == draft.line.shares.value() and quotes.lists_all(mine)
  prove every other_lot: Integer {
    every other: List<Holding> {
      not is_match(other, drawing, other_lot.value(), limit, quotes)
    }
  } by {
    if is_match(other, drawing, other_lot.value(), limit, quotes) {
      matches_are_alike(drawing, mine, lot, other, other_lot.value())
      shares_are_forced(mine, lot, other, other_lot.value(), quotes)
      keeps_limit_in_all(other, limit)
    }
  }
}

proof fn keeps_limit_in_all(position: [Holding], limit: ShareLimit) {
  require limit.is_kept_by(position)

  claim limit.permits(net_shares(position))
}
