// Why no other position does better than the chosen one.
part of cheapest

proof fn needs_a_whole_lot(
  drawing: Drawing,
  other: [Holding],
  lot: Int,
  limit: ShareLimit,
  quotes: Quotes,
) {
  require is_match(other, drawing, lot, limit, quotes)

  claim is_whole_lot(drawing, lot, quotes.contract_size)
  claim if limit is :no_shares { starts_whole(drawing, lot, quotes.contract_size) }

  a_match_is_whole(drawing, other, lot, quotes.contract_size)
  if limit is :no_shares {
    first_slope(other, quotes.contract_size)
    starts_with_blocks(drawing, other, lot, quotes.contract_size, net_blocks(other))
  }
}

// With no stand-in, each bend has just one kind of contract, so a match has no choice of shares.
proof fn shares_are_forced(a: [Holding], a_lot: Int, b: [Holding], b_lot: Int, quotes: Quotes) {
  require quotes.lists_all(a), quotes.lists_all(b), are_alike(a, a_lot, b, b_lot)
  require every strike: Price { not can_stand_in(quotes, strike) }

  claim b_lot * net_shares(a) == a_lot * net_shares(b)

  spec size = quotes.contract_size
  weigh_alike(a, a_lot, b, b_lot, size, 1 << 63, strike => forced_blocks(quotes, strike))
  blocks_are_forced(a, quotes)
  blocks_are_forced(b, quotes)
  first_slope(a, size)
  first_slope(b, size)
}

spec fn forced_blocks(quotes: Quotes, strike: Price) -> Int {
  if quotes.options.has((:put, strike)) { -1 } else { 0 }
}

proof fn blocks_are_forced(position: [Holding], quotes: Quotes) {
  require quotes.lists_all(position), every strike: Price { not can_stand_in(quotes, strike) }

  claim net_blocks(position)
    == total_weight(position, 1 << 63, strike => forced_blocks(quotes, strike))
}

proof fn nothing_keeps_limit(
  drawing: Drawing,
  draft: Draft,
  lot: Int,
  limit: ShareLimit,
  quotes: Quotes,
) {
  require lot >= 1,
    quotes.lists_options(draft.options),
    not limit.permits(draft.line.shares.value())
  require every strike: Price { not can_stand_in(quotes, strike) }
  require drawing.is_matched_by(draft.holdings(), lot)

  claim every other_lot: Integer {
    every other: List<Holding> {
      not is_match(other, drawing, other_lot.value(), limit, quotes)
    }
  }

  spec mine = draft.holdings()
  prove net_shares(mine) == draft.line.shares.value() and quotes.lists_all(mine)
  prove every other_lot: Integer {
    every other: List<Holding> {
      not is_match(other, drawing, other_lot.value(), limit, quotes)
    }
  } by {
    if is_match(other, drawing, other_lot.value(), limit, quotes) {
      matches_are_alike(drawing, mine, lot, other, other_lot.value())
      shares_are_forced(mine, lot, other, other_lot.value(), quotes)
      keeps_limit_in_all(other, limit)
    }
  }
}

proof fn keeps_limit_in_all(position: [Holding], limit: ShareLimit) {
  require limit.is_kept_by(position)

  claim limit.permits(net_shares(position))
}

// A fee that's larger than any saving on a swap, a stand-in or a block of shares.
spec fn large_fee() -> Int { 4 * far() }

// Whether the valuation shows that the draft is the cheapest.
spec fn vouches_for(valuation: Valuation, draft: Draft, limit: ShareLimit) -> Bool {
  valuation.is_fair()
    and valuation.wants(draft.line.shares.value(), limit)
    and every holding in draft.options { valuation.is_traded_at_value(holding) }
}

// With a stand-in, a block is worth just what the stand-in is traded for, fees and all.
proof fn vouches_for_stood_in(
  valuation: Valuation,
  before: Draft,
  block: BlockPrice,
  after: Draft,
  strike: Price,
  limit: ShareLimit,
) {
  spec quotes = valuation.quotes
  spec is_sale = before.line.shares.value() < 0

  require valuation.fee >= large_fee(), quotes.lists_options(after.options)
  require not limit.permits(before.line.shares.value()), limit.permits(after.line.shares.value())
  require limit is not :no_shares or divides(quotes.contract_size, before.line.shares.value())
  require is_settled(before, block, valuation.bends, limit, quotes),
    is_stood_in(before, after, strike, quotes)
  require valuation.block
    == if is_sale { -valuation.stand_in(strike, true) } else { valuation.stand_in(strike, false) }

  claim vouches_for(valuation, after, limit)

  prove every holding in after.options { valuation.is_traded_at_value(holding) } by {
    if not replaces_shares(holding, strike, is_sale) and holding.quantity.value() != 0 {
      prove every earlier in before.options {
        if go_together(earlier, holding) { valuation.is_traded_at_value(holding) }
      }
    }
  }
}

proof fn vouched_for_is_best(
  valuation: Valuation,
  draft: Draft,
  other: [Holding],
  limit: ShareLimit,
) {
  spec quotes = valuation.quotes
  spec mine = draft.holdings()

  require vouches_for(valuation, draft, limit), quotes.lists_options(draft.options)
  require quotes.lists_all(other), limit.is_kept_by(other), are_alike(mine, 1, other, 1)
  require valuation.fee > (quotes.charge_all(mine) - quotes.charge_all(other)).abs()

  claim not beats(other, mine, quotes)

  keeps_limit_in_all(other, limit)
  spec shares = Holding { asset: :share, quantity: draft.line.shares }
  spec cash = Holding { asset: :cash, quantity: draft.line.cash }
  nothing_costs_less(valuation, draft.options, shares, cash, other, limit)
}

proof fn nothing_beats(
  before: Draft,
  after: Draft,
  bends: List<Bend>,
  other: [Holding],
  limit: ShareLimit,
  quotes: Quotes,
) {
  spec mine = after.holdings()

  require any block: BlockPrice { is_settled(before, block, bends, limit, quotes) }
  require limit is not :no_shares or divides(quotes.contract_size, before.line.shares.value())
  require limit.permits(after.line.shares.value()), quotes.lists_options(after.options)
  require if limit.permits(before.line.shares.value()) {
    after == before
  } else {
    any strike: Price { is_stood_in(before, after, strike, quotes) }
  }

  require quotes.lists_all(other), limit.is_kept_by(other), are_alike(mine, 1, other, 1)

  claim not beats(other, mine, quotes)

  spec fee = large_fee() + (quotes.charge_all(mine) - quotes.charge_all(other)).abs()
  prove every block: BlockPrice {
    if is_settled(before, block, bends, limit, quotes) { not beats(other, mine, quotes) }
  } by {
    spec settled = Valuation { fee, block: block.cents, bends, quotes }
    if limit.permits(before.line.shares.value()) {
      // The price that settles the draft vouches for it.
      vouched_for_is_best(settled, after, other, limit)
    } else {
      prove every strike: Price {
        if is_stood_in(before, after, strike, quotes) { not beats(other, mine, quotes) }
      } by {
        spec traded = if before.line.shares.value() < 0 {
          -settled.stand_in(strike, true)
        } else {
          settled.stand_in(strike, false)
        }

        spec valuation = Valuation { ..settled, block: traded }
        vouches_for_stood_in(valuation, before, block, after, strike, limit)

        // From here it's as it is with no stand-in.
        vouched_for_is_best(valuation, after, other, limit)
      }
    }
  }
}

proof fn same_lot_is_alike(drawing: Drawing, a: [Holding], b: [Holding], lot: Int) {
  require lot >= 1, drawing.is_matched_by(a, lot), drawing.is_matched_by(b, lot)

  claim are_alike(a, 1, b, 1)

  matches_are_alike(drawing, a, lot, b, lot)
}
