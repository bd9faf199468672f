// Finds what build answers, for any of its options. The claims here are what it promises a user.
import big { Integer }
import ./cheapest { find_cheapest, is_cheapest, is_match, never_matches, no_smaller_lot }
import ./drawing { Drawing, is_ascending, match_loses_as_drawn }
import ./loss { has_unlimited_loss, is_bottomless }
import ./matching { find_match, has_strike }
import ./money { Price }
import ./outcome { Outcome }
import ./quotes { Quotes }
import ./several_lots { LotCount, multiplies_or_says_not, trade_several }
import ./share_limit { ShareLimit }

// With no `limit`, not even `:any_shares`, this finds the plain match and not the cheapest.
pub fn solve(
  drawing: Drawing,
  quotes: Quotes,
  limit: ShareLimit?,
  lot_count: LotCount?,
) -> Outcome {
  spec kept = limit else ShareLimit.any_shares

  // A match pays the lot traded times the drawing, and no lot below its smallest would do.
  claim if result is :matched(found) {
    found.several_lots?.count == lot_count
      and is_match(found.position, drawing, found.lot_traded(), kept, quotes)
      and no_smaller_lot(drawing, found.smallest_lot.value(), kept, quotes)
  }

  // With a limit, no match for the lot traded has fewer contracts, or as many and a lower cost.
  claim if result is :matched(found) and limit is not none {
    is_cheapest(found.position, drawing, found.lot_traded(), kept, quotes)
  }

  // With no options, the answer is the plain match.
  claim if limit is none and lot_count is none and find_match(drawing, quotes) returns outcome {
    result == outcome
  }

  // Just the cheapest match comes with the plain match's cost, which is for the same lot.
  claim if result is :matched(found) { (found.plain_cost is none) == (limit is none) }
  claim if result is :matched(found)
      and found.plain_cost is some(cost)
      and find_match(drawing, quotes) returns outcome {
    outcome is :matched(plain)
      and cost.value() * plain.smallest_lot.value()
        == quotes.charge_all(plain.position) * found.lot_traded()
  }

  // Whatever a match costs, its loss is unlimited exactly when the drawing's is.
  claim if result is :matched(found) {
    has_unlimited_loss(found.position) == drawing.has_unlimited_loss() and every cost: Integer {
      is_bottomless(found.position, cost) == drawing.has_unlimited_loss()
    }
  }

  // Just the bends that have no contract are named, from the lowest up and once each.
  claim every price: Price {
    (drawing.bends_at(price) and not has_strike(quotes, price))
      == (result is :unlisted(prices) and prices.has(price))
  }

  claim if result is :unlisted(prices) { not prices.is_empty() and is_ascending(prices) }

  // The limit only gets the blame if it rules out every position that the quotes list, at any lot.
  claim if result is :beyond_limit(blamed) {
    blamed == kept and kept is not :any_shares and never_matches(drawing, kept, quotes)
  }

  outcome = if limit is some(asked) {
    find_cheapest(drawing, quotes, asked)
  } else {
    find_match(drawing, quotes)
  }

  :matched(one) = outcome else return outcome
  found = if lot_count is some(count) {
    trade_several(one, count, drawing, limit, quotes)
  } else {
    one
  }

  proof match_loses_as_drawn(drawing, found.position, found.lot_traded())
  :matched(found)
}

// Compares the match for --lots with the one that's found without it.
pub proof fn lots_are_accounted_for(
  drawing: Drawing,
  quotes: Quotes,
  limit: ShareLimit?,
  count: LotCount,
) {
  claim if solve(drawing, quotes, limit, none) is :matched(one)
      and solve(drawing, quotes, limit, count) is :matched(many) {
    multiplies_or_says_not(many, one, count, limit, quotes)
  }
}
