// Trades contracts in place of the shares that a limit rules out.
//
// A bought call and a sold put at one strike pay what a block of shares does, less the strike in
// cash. At a strike of 0 the put pays nothing, so the call does that by itself.
import ./division { divides }
import ./draft { Draft, adds_to, replaces_shares }
import ./money { FinalPrice, Price }
import ./proofs/margins { premium, strike_cash }
import ./quotes { Quotes }
import ./share_limit { ShareLimit }

// `cost` is for one block of shares, and counts the cash.
data StandIn { strike: Price, cost: i128 }

pub spec fn can_stand_in(quotes: Quotes, strike: Price) -> Bool {
  quotes.options.has((:call, strike)) and (strike == 0 or quotes.options.has((:put, strike)))
}

pub spec fn stand_in_cost(strike: Price, is_sale: Bool, quotes: Quotes) -> Int {
  put = if strike == 0 { 0 } else { premium(:put, strike, not is_sale, quotes) }
  bought = premium(:call, strike, is_sale, quotes) - put + strike_cash(strike, quotes)
  if is_sale { -bought } else { bought }
}

// No other stand-in has fewer contracts, or has as many and costs less.
pub spec fn is_best_stand_in(strike: Price, is_sale: Bool, quotes: Quotes) -> Bool {
  can_stand_in(quotes, strike) and every other: Price {
    if strike > 0 and can_stand_in(quotes, other) {
      other > 0 and stand_in_cost(strike, is_sale, quotes) <= stand_in_cost(other, is_sale, quotes)
    }
  }
}

// Whether `after` is `before` with stand-ins at the strike, in place of all its blocks of shares.
pub spec fn is_stood_in(before: Draft, after: Draft, strike: Price, quotes: Quotes) -> Bool {
  opaque
  is_sale = before.line.shares.value() < 0
  is_best_stand_in(strike, is_sale, quotes)
    and 0 <= after.line.shares.value() < quotes.contract_size
    and every holding in after.options {
      replaces_shares(holding, strike, is_sale) or adds_to(holding, before.options)
    }
}

pub fn has_stand_in(quotes: Quotes) -> Bool {
  claim result == any strike: Price { can_stand_in(quotes, strike) }

  best_stand_in(quotes, true) is not none
}

pub fn keep_limit(take draft: Draft, limit: ShareLimit, quotes: Quotes) -> Draft {
  proved require quotes.lists_options(draft.options)
  proved require limit is not :no_shares or divides(quotes.contract_size, draft.line.shares.value())
  proved require limit.permits(draft.line.shares.value())
    or any strike: Price { can_stand_in(quotes, strike) }

  claim limit.permits(result.line.shares.value()) and quotes.lists_options(result.options)
  claim every price: FinalPrice { result.pays(price) == (old draft).pays(price) }
  claim if limit.permits((old draft).line.shares.value()) {
    result == old draft
  } else {
    any strike: Price { is_stood_in(old draft, result, strike, quotes) }
  }

  if limit.allows(draft.line.shares) { return draft }
  (blocks, _) = quotes.in_blocks(draft.line.shares)
  stand_in = best_stand_in(quotes, blocks.sign() < 0) else panic("a stand-in is listed")
  draft.replace_shares(blocks, stand_in.strike, quotes)
  prove is_stood_in(old draft, draft, stand_in.strike, quotes)
  draft
}

// A call by itself is the fewest contracts. A stand-in always adds to the calls at its strike, so a
// tie in cost goes to the highest.
fn best_stand_in(quotes: Quotes, is_sale: Bool) -> StandIn? {
  claim if result is none {
    every strike: Price { not can_stand_in(quotes, strike) }
  }

  claim if result is some(best) { is_best_stand_in(best.strike, is_sale, quotes) }

  found = quotes.options.filter_map(((_, strike), _) => stand_in_at(strike, quotes, is_sale))
  found.min_by(each => (each.strike > 0, each.cost, -each.strike))
}

fn stand_in_at(strike: Price, quotes: Quotes, is_sale: Bool) -> StandIn? {
  claim (result is not none) == can_stand_in(quotes, strike)
  claim if result is some(found) {
    found.strike == strike and found.cost == stand_in_cost(strike, is_sale, quotes)
  }

  call = try quotes.options.get((:call, strike))
  size = i128(quotes.contract_size)
  if strike == 0 {
    return StandIn { strike, cost: size * if is_sale { -call.bid } else { call.ask } }
  }

  put = try quotes.options.get((:put, strike))
  cost = if is_sale { i128(put.ask) - call.bid - strike } else { i128(call.ask) - put.bid + strike }
  StandIn { strike, cost: size * cost }
}
