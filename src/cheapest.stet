// Finds the match with the fewest contracts, and of those the one that costs least.
import big { Integer }
import ./division { divide_exactly }
import ./drawing { Drawing }
import ./lot { lot_without_shares, scale }
import ./matching { Match, find_match }
import ./money { Price }
import ./quotes { Quotes }
import ./share_limit { ShareLimit }
import ./stand_in { keep_limit }
import ./swaps { cheapest_draft }

// `plain_cost` is what the plain match costs for the chosen one's lot.
pub type Choice = chosen(found: Match, plain_cost: Integer) | unlisted(List<Price>) | beyond_limit

pub fn find_cheapest(drawing: Drawing, quotes: Quotes, limit: ShareLimit) -> Choice {
  plain = match find_match(drawing, quotes) {
    :matched(found) => found
    :unlisted(prices) => return :unlisted(prices)
  }

  lot = if limit is :no_shares {
    lot_without_shares(drawing, plain.lot, quotes.contract_size)
  } else {
    plain.lot
  }

  (line, bends) = scale(drawing, lot, proof_only(quotes.contract_size))
  draft =
    keep_limit(cheapest_draft(line, bends, limit, quotes), limit, quotes) else return :beyond_limit
  plain_cost = quotes.total_cost(plain.position).mul(divide_exactly(lot, plain.lot))
  :chosen(Match { lot, position: draft.into_position() }, plain_cost)
}
