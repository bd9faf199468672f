// Finds the match with the fewest contracts, and of those the one that costs least.
import big { Integer }
import ./division { divide_exactly, is_multiple }
import ./drawing { Drawing, match_loses_as_drawn }
import ./loss { has_unlimited_loss, is_bottomless }
import ./lot { lot_without_shares, scale }
import ./matching { Match, find_match }
import ./money { Price }
import ./quotes { Quotes }
import ./share_limit { ShareLimit }
import ./stand_in { keep_limit }
import ./swaps { cheapest_draft }

// `plain_cost` is what the plain match costs for the chosen one's lot.
pub type Choice = chosen(found: Match, plain_cost: Integer) | unlisted(List<Price>) | beyond_limit

pub fn find_cheapest(drawing: Drawing, quotes: Quotes, limit: ShareLimit) -> Choice {
  // A match keeps the limit, pays the lot times the drawing at every final price, and can be
  // traded.
  claim if result is :chosen(found, _) {
    found.lot.value() >= 1
      and drawing.is_matched_by(found.position, found.lot.value())
      and quotes.lists_all(found.position)
      and limit.is_kept_by(found.position)
  }

  // Whatever a match costs, its loss is unlimited exactly when the drawing's is.
  claim if result is :chosen(found, _) {
    has_unlimited_loss(found.position) == drawing.loses_without_limit() and every cost: Integer {
      is_bottomless(found.position, cost) == drawing.loses_without_limit()
    }
  }

  // Unlisted bends get the plain answer, and the plain match's cost is multiplied up to this lot.
  claim if find_match(drawing, quotes) returns outcome {
    match outcome {
      :unlisted(prices) => result is :unlisted(named) and named == prices
      :matched(plain) => result is not :unlisted(_)
        and if result is :chosen(found, plain_cost) {
          plain_cost.value() * plain.lot.value()
            == quotes.charge_all(plain.position) * found.lot.value()
        }
    }
  }

  claim if result is :unlisted(prices) { not prices.is_empty() and drawing.bends_at(prices[0]) }

  plain = match find_match(drawing, quotes) {
    :matched(found) => found
    :unlisted(prices) => return :unlisted(prices)
  }

  lot = if limit is :no_shares {
    lot_without_shares(drawing, plain.lot, quotes.contract_size)
  } else {
    plain.lot
  }

  proof is_multiple(lot.value(), lot.value(), 1)
  (line, bends) = scale(drawing, lot, proof_only(quotes.contract_size))
  draft =
    keep_limit(cheapest_draft(line, bends, limit, quotes), limit, quotes) else return :beyond_limit
  plain_cost = quotes.total_cost(plain.position).mul(divide_exactly(lot, plain.lot))
  position = draft.into_position()
  prove quotes.lists_all(position) and limit.is_kept_by(position)
  proof match_loses_as_drawn(drawing, position, lot)
  :chosen(Match { lot, position }, plain_cost)
}
