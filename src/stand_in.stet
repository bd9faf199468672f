// Trades contracts in place of the shares that a limit rules out.
//
// A bought call and a sold put at one strike pay what a block of shares does, less the strike in
// cash. At a strike of 0 the put pays nothing, so the call does that by itself.
import ./division { divides }
import ./draft { Draft }
import ./money { FinalPrice, Price }
import ./quotes { Quotes }
import ./share_limit { ShareLimit }

// `cost` is what it comes to for each share that it replaces, with its cash.
data StandIn { strike: Price, cost: i128 }

pub spec fn can_stand_in(quotes: Quotes, strike: Price) -> Bool {
  quotes.options.has((:call, strike)) and (strike == 0 or quotes.options.has((:put, strike)))
}

// Returns none if the draft breaks the limit, and nothing that's listed can stand in for shares.
pub fn keep_limit(take draft: Draft, limit: ShareLimit, quotes: Quotes) -> Draft? {
  proved require quotes.lists_options(draft.options)
  proved require limit is not :no_shares or divides(quotes.contract_size, draft.line.shares.value())

  claim (result is none)
    == (not limit.permits((old draft).line.shares.value())
      and every strike: Price { not can_stand_in(quotes, strike) })
  claim if result is some(kept) {
    limit.permits(kept.line.shares.value())
      and quotes.lists_options(kept.options)
      and every price: FinalPrice { kept.pays(price) == (old draft).pays(price) }
  }

  if limit.allows(draft.line.shares) { return draft }
  (blocks, _) = quotes.in_blocks(draft.line.shares)
  stand_in = try best_stand_in(quotes, blocks.sign() < 0)
  draft.replace_shares(blocks, stand_in.strike, quotes)
  draft
}

// A call by itself is the fewest contracts. A stand-in always adds to the calls at its strike, so a
// tie in cost goes to the highest.
fn best_stand_in(quotes: Quotes, is_sale: Bool) -> StandIn? {
  claim if result is none {
    every strike: Price { not can_stand_in(quotes, strike) }
  }

  claim if result is some(best) { can_stand_in(quotes, best.strike) }

  found = quotes.options.filter_map(((_, strike), _) => stand_in_at(strike, quotes, is_sale))
  found.min_by(each => (each.strike > 0, each.cost, -each.strike))
}

fn stand_in_at(strike: Price, quotes: Quotes, is_sale: Bool) -> StandIn? {
  claim (result is not none) == can_stand_in(quotes, strike)

  call = try quotes.options.get((:call, strike))
  if strike == 0 {
    return StandIn { strike, cost: if is_sale { -call.bid } else { call.ask } }
  }

  put = try quotes.options.get((:put, strike))
  cost = if is_sale { i128(put.ask) - call.bid - strike } else { i128(call.ask) - put.bid + strike }
  StandIn { strike, cost }
}
