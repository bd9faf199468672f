// Why no other position does better than the chosen one.
part of cheapest

pub proof fn needs_a_whole_lot(
  drawing: Drawing,
  other: [Holding],
  lot: Int,
  limit: ShareLimit,
  quotes: Quotes,
) {
  require is_match(other, drawing, lot, limit, quotes)

  claim is_whole_lot(drawing, lot, quotes.contract_size)
  claim if limit is :no_shares { starts_whole(drawing, lot, quotes.contract_size) }

  a_match_is_whole(drawing, other, lot, quotes.contract_size)
  if limit is :no_shares {
    first_slope(other, quotes.contract_size)
    starts_with_blocks(drawing, other, lot, quotes.contract_size, net_blocks(other))
  }
}

proof fn nothing_keeps_limit(drawing: Drawing, limit: ShareLimit, quotes: Quotes) {
  require holds_for_forced(false, drawing, limit, quotes),
    every strike: Price { not can_stand_in(quotes, strike) }

  claim never_matches(drawing, limit, quotes)

  prove every lot: Integer {
    every other: List<Holding> { not is_match(other, drawing, lot.value(), limit, quotes) }
  } by {
    if is_match(other, drawing, lot.value(), limit, quotes) {
      // A match would keep the limit.
      keeps_limit_in_all(other, limit)

      // Yet it would hold the forced shares, which break it.
      prove is_forced(Candidate { position: other, lot: lot.value() }, drawing, quotes)
    }
  }
}

proof fn draft_can_keep_limit(
  drawing: Drawing,
  draft: Draft,
  lot: Integer,
  limit: ShareLimit,
  quotes: Quotes,
) {
  spec mine = draft.holdings()

  require holds_for_forced(true, drawing, limit, quotes), quotes.lists_options(draft.options)
  require lot.value() >= 1, drawing.is_matched_by(mine, lot.value())

  claim limit.permits(draft.line.shares.value())
    or any strike: Price { can_stand_in(quotes, strike) }
}

proof fn keeps_limit_in_all(position: [Holding], limit: ShareLimit) {
  require limit.is_kept_by(position)

  claim limit.permits(net_shares(position))
}

// A fee that's larger than any saving on a swap, a stand-in or a block of shares.
spec fn large_fee() -> Int { 4 * far() }

// Whether the valuation shows that the draft is the cheapest.
spec fn vouches_for(valuation: Valuation, draft: Draft, limit: ShareLimit) -> Bool {
  valuation.is_fair()
    and valuation.wants(draft.line.shares.value(), limit)
    and every holding in draft.options { valuation.is_traded_at_value(holding) }
}

// With a stand-in, a block is worth just what the stand-in is traded for, fees and all.
proof fn vouches_for_stood_in(
  valuation: Valuation,
  before: Draft,
  block: BlockPrice,
  after: Draft,
  strike: Price,
  limit: ShareLimit,
) {
  spec quotes = valuation.quotes
  spec is_sale = before.line.shares.value() < 0

  require valuation.fee >= large_fee(), quotes.lists_options(after.options)
  require not limit.permits(before.line.shares.value()), limit.permits(after.line.shares.value())
  require limit is not :no_shares or divides(quotes.contract_size, before.line.shares.value())
  require is_settled(before, block, valuation.bends, limit, quotes),
    is_stood_in(before, after, strike, quotes)
  require valuation.block
    == if is_sale { -valuation.stand_in(strike, true) } else { valuation.stand_in(strike, false) }

  claim vouches_for(valuation, after, limit)

  prove every holding in after.options { valuation.is_traded_at_value(holding) } by {
    if not replaces_shares(holding, strike, is_sale) and holding.quantity.value() != 0 {
      prove every earlier in before.options {
        if go_together(earlier, holding) { valuation.is_traded_at_value(holding) }
      }
    }
  }
}

proof fn vouched_for_is_best(
  valuation: Valuation,
  draft: Draft,
  other: [Holding],
  limit: ShareLimit,
) {
  spec quotes = valuation.quotes
  spec mine = draft.holdings()

  require vouches_for(valuation, draft, limit), quotes.lists_options(draft.options)
  require quotes.lists_all(other), limit.is_kept_by(other), pay_the_same(mine, other)
  require valuation.fee > (quotes.charge_all(mine) - quotes.charge_all(other)).abs()

  claim not beats(other, mine, quotes)

  keeps_limit_in_all(other, limit)
  spec shares = Holding { asset: :share, quantity: draft.line.shares }
  spec cash = Holding { asset: :cash, quantity: draft.line.cash }
  nothing_costs_less(valuation, draft.options, shares, cash, other, limit)
}

proof fn nothing_beats(
  before: Draft,
  after: Draft,
  bends: List<Bend>,
  other: [Holding],
  limit: ShareLimit,
  quotes: Quotes,
) {
  spec mine = after.holdings()

  require any block: BlockPrice { is_settled(before, block, bends, limit, quotes) }
  require limit is not :no_shares or divides(quotes.contract_size, before.line.shares.value())
  require limit.permits(after.line.shares.value()), quotes.lists_options(after.options)
  require if limit.permits(before.line.shares.value()) {
    after == before
  } else {
    any strike: Price { is_stood_in(before, after, strike, quotes) }
  }

  require quotes.lists_all(other), limit.is_kept_by(other), pay_the_same(mine, other)

  claim not beats(other, mine, quotes)

  spec fee = large_fee() + (quotes.charge_all(mine) - quotes.charge_all(other)).abs()
  prove every block: BlockPrice {
    if is_settled(before, block, bends, limit, quotes) { not beats(other, mine, quotes) }
  } by {
    spec settled = Valuation { fee, block: block.cents, bends, quotes }
    if limit.permits(before.line.shares.value()) {
      // The price that settles the draft vouches for it.
      vouched_for_is_best(settled, after, other, limit)
    } else {
      prove every strike: Price {
        if is_stood_in(before, after, strike, quotes) { not beats(other, mine, quotes) }
      } by {
        spec traded = if before.line.shares.value() < 0 {
          -settled.stand_in(strike, true)
        } else {
          settled.stand_in(strike, false)
        }

        spec valuation = Valuation { ..settled, block: traded }
        vouches_for_stood_in(valuation, before, block, after, strike, limit)

        // From here it's as it is with no stand-in.
        vouched_for_is_best(valuation, after, other, limit)
      }
    }
  }
}
