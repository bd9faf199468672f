// Finds the match with the fewest contracts, and of those the one that costs least.
part proofs/cheapest

import big { Integer }
import ./division { divide_exactly, divides }
import ./draft { Draft, go_together, replaces_shares }
import ./drawing { Drawing, match_loses_as_drawn }
import ./forced { Candidate, can_keep_limit, holds_for_forced, is_forced }
import ./line { Bend }
import ./loss { has_unlimited_loss, is_bottomless }
import ./whole_lot {
  a_match_is_whole, is_whole_lot, lot_without_shares, scale, starts_whole, starts_with_blocks,
}
import ./several_lots {
  LotCount, MultipliedTrades, is_multiplied, matches_multiplied, multiply, totals_multiplied,
}
import ./matching { find_match, has_strike, unlisted_bends }
import ./money { Price }
import ./outcome { Match, Outcome }
import ./position { Holding, contract_count, count_contracts, pay_the_same }
import ./proofs/alike { first_slope, matches_pay_the_same, net_blocks, net_shares }
import ./proofs/margins { BlockPrice, far, is_settled }
import ./proofs/valuation { Valuation, nothing_costs_less }
import ./quotes { Quotes }
import ./share_limit { ShareLimit }
import ./stand_in { can_stand_in, is_stood_in, keep_limit }
import ./swaps { cheapest_draft }

// Whether the position pays the lot times the drawing at every final price, can be traded, and
// keeps the limit.
pub spec fn is_match(
  position: [Holding],
  drawing: Drawing,
  lot: Int,
  limit: ShareLimit,
  quotes: Quotes,
) -> Bool {
  opaque
  lot >= 1
    and drawing.is_matched_by(position, lot)
    and quotes.lists_all(position)
    and limit.is_kept_by(position)
}

// Whether `a` has fewer contracts than `b`, or has as many and costs less.
pub spec fn beats(a: [Holding], b: [Holding], quotes: Quotes) -> Bool {
  contract_count(a) < contract_count(b)
    or (contract_count(a) == contract_count(b) and quotes.charge_all(a) < quotes.charge_all(b))
}

pub fn find_cheapest(
  drawing: Drawing,
  quotes: Quotes,
  limit: ShareLimit,
  lot_count: LotCount = 1,
) -> Outcome {
  claim if result is :matched(found) { found.lot.value() == found.smallest_lot.value() * lot_count }

  claim if result is :matched(found) {
    is_match(found.position, drawing, found.lot.value(), limit, quotes)
  }

  // No match for the same lot, within the limit, has fewer contracts, or as many and a lower cost.
  claim if result is :matched(found) {
    every other: List<Holding> {
      if is_match(other, drawing, found.lot.value(), limit, quotes) {
        not beats(other, found.position, quotes)
      }
    }
  }

  // No smaller lot can be matched within the limit, by any position at all that the quotes list.
  claim if result is :matched(found) {
    every lot: Integer {
      every other: List<Holding> {
        if is_match(other, drawing, lot.value(), limit, quotes) {
          found.smallest_lot.value() <= lot.value()
        }
      }
    }
  }

  // The limit only gets the blame if it rules out every position that the quotes list, at any lot.
  claim if result is :beyond_limit(blamed) {
    blamed == limit and limit is not :any_shares and every lot: Integer {
      every other: List<Holding> { not is_match(other, drawing, lot.value(), limit, quotes) }
    }
  }

  // Whatever a match costs, its loss is unlimited exactly when the drawing's is.
  claim if result is :matched(found) {
    has_unlimited_loss(found.position) == drawing.has_unlimited_loss() and every cost: Integer {
      is_bottomless(found.position, cost) == drawing.has_unlimited_loss()
    }
  }

  // Unlisted bends get the plain answer, and the plain match's cost is multiplied up to this lot.
  claim if find_match(drawing, quotes) returns outcome {
    match outcome {
      :unlisted(prices) => result is :unlisted(named) and named == prices
      :beyond_limit(_) => false
      :matched(plain) => result is not :unlisted(_)
        and if result is :matched(found) {
          found.plain_cost is some(plain_cost)
            and plain_cost.value() * plain.lot.value()
              == quotes.charge_all(plain.position) * found.lot.value()
        }
    }
  }

  claim if result is :unlisted(prices) { not prices.is_empty() and drawing.bends_at(prices[0]) }

  // A lot can have as many digits as the drawing has points, so it's only worked out for a match.
  claim if find_match called { result is not :beyond_limit(_) }

  unlisted = unlisted_bends(drawing, quotes)
  if unlisted.is_empty() and not can_keep_limit(drawing, limit, quotes) {
    // With no stand-in, no other lot would do either.
    proof nothing_keeps_limit(drawing, limit, quotes)
    return :beyond_limit(limit)
  }

  outcome = find_match(drawing, quotes)
  :matched(plain) = outcome else return outcome
  smallest = lot_within(limit, drawing, plain.smallest_lot, quotes)
  lot = smallest.mul_int(lot_count)
  (position, passed_over) = cheapest_for_lots(drawing, smallest, lot_count, limit, quotes)
  plain_lots = divide_exactly(smallest, plain.smallest_lot).mul_int(lot_count)
  plain_cost = quotes.total_cost(plain.position).mul(plain_lots)
  proof match_loses_as_drawn(drawing, position, lot)
  :matched(Match { smallest_lot: smallest, lot, position, plain_cost, passed_over })
}

// Whether the trades are `lot_count` times those for one lot, or else really differ from them, and
// `passed_over` gives what those would take and cost.
spec fn accounts_for_lots(
  position: [Holding],
  passed_over: MultipliedTrades?,
  one_lot: [Holding],
  lot_count: Int,
  quotes: Quotes,
) -> Bool {
  opaque
  told = passed_over else return is_multiplied(position, one_lot, lot_count)
  (contracts, cost) = (contract_count(one_lot) * lot_count, quotes.charge_all(one_lot) * lot_count)
  told.lot_count == lot_count
    and told.contracts.value() == contracts
    and told.cost.value() == cost
    and (contract_count(position) != contracts or quotes.charge_all(position) != cost)
}

// Compares the choice for several lots with the one that's made without --lots.
pub proof fn multiplies_or_says_not(
  drawing: Drawing,
  quotes: Quotes,
  limit: ShareLimit,
  lot_count: LotCount,
) {
  claim if find_cheapest(drawing, quotes, limit, 1) is :matched(one)
      and find_cheapest(drawing, quotes, limit, lot_count) is :matched(many) {
    many.smallest_lot.value() == one.smallest_lot.value()
      and accounts_for_lots(many.position, many.passed_over, one.position, lot_count, quotes)
  }
}

// Whether the quotes can make every bend and keep the limit, in whole numbers at this lot.
spec fn can_build(drawing: Drawing, lot: Int, limit: ShareLimit, quotes: Quotes) -> Bool {
  lot >= 1
    and is_whole_lot(drawing, lot, quotes.contract_size)
    and (limit is not :no_shares or starts_whole(drawing, lot, quotes.contract_size))
    and holds_for_forced(true, drawing, limit, quotes)
    and every price: Price {
      if drawing.bends_at(price) { has_strike(quotes, price) }
    }
}

spec fn is_cheapest(
  position: [Holding],
  drawing: Drawing,
  lot: Int,
  limit: ShareLimit,
  quotes: Quotes,
) -> Bool {
  is_match(position, drawing, lot, limit, quotes) and every other: List<Holding> {
    if is_match(other, drawing, lot, limit, quotes) { not beats(other, position, quotes) }
  }
}

// Multiplies the cheapest trades for one lot, unless another match beats them. One can, since the
// odd shares of several lots may add up to what a contract covers.
fn cheapest_for_lots(
  drawing: Drawing,
  smallest: Integer,
  lot_count: LotCount,
  limit: ShareLimit,
  quotes: Quotes,
) -> (List<Holding>, MultipliedTrades?) {
  proved require can_build(drawing, smallest.value(), limit, quotes)

  claim is_cheapest(result.0, drawing, smallest.value() * lot_count, limit, quotes)

  // A match that only ties with the multiplied trades doesn't replace them.
  claim if cheapest_position(drawing, smallest, limit, quotes) returns one {
    is_multiplied(result.0, one, lot_count) or beats(result.0, multiply(one, lot_count), quotes)
  }

  claim if cheapest_position(drawing, smallest, limit, quotes) returns one {
    accounts_for_lots(result.0, result.1, one, lot_count, quotes)
      and if lot_count == 1 { result.0 == one }
  }

  one_lot = cheapest_position(drawing, smallest, limit, quotes)
  if lot_count == 1 { return (one_lot, none) }

  multiplied = multiply(one_lot, lot_count)
  proof multiplied_is_match(
    multiplied,
    one_lot,
    drawing,
    smallest.value(),
    lot_count,
    limit,
    quotes,
  )
  proof needs_a_whole_lot(drawing, multiplied, smallest.value() * lot_count, limit, quotes)
  all_at_once = cheapest_position(drawing, smallest.mul_int(lot_count), limit, quotes)
  if not is_better(all_at_once, multiplied, quotes) { return (multiplied, none) }

  proof totals_multiplied(multiplied, one_lot, lot_count, quotes)
  (contracts, cost) = (count_contracts(multiplied), quotes.total_cost(multiplied))
  (all_at_once, MultipliedTrades { lot_count, contracts, cost })
}

fn is_better(a: [Holding], b: [Holding], quotes: Quotes) -> Bool {
  proved require quotes.lists_all(a), quotes.lists_all(b)

  claim result == beats(a, b, quotes)

  order = count_contracts(a).compare(count_contracts(b))
  order < 0 or (order == 0 and quotes.total_cost(a).compare(quotes.total_cost(b)) < 0)
}

fn cheapest_position(
  drawing: Drawing,
  lot: Integer,
  limit: ShareLimit,
  quotes: Quotes,
) -> List<Holding> {
  proved require can_build(drawing, lot.value(), limit, quotes)

  claim is_cheapest(result, drawing, lot.value(), limit, quotes)

  (line, bends) = scale(drawing, lot, proof_only(quotes.contract_size))
  closest = cheapest_draft(line, bends, limit, quotes)
  spec before = closest
  proof draft_can_keep_limit(drawing, closest, lot, limit, quotes)
  draft = keep_limit(closest, limit, quotes)
  spec mine = draft.holdings()
  prove drawing.is_matched_by(mine, lot.value())
  prove every other: List<Holding> {
    if is_match(other, drawing, lot.value(), limit, quotes) { not beats(other, mine, quotes) }
  } by {
    matches_pay_the_same(drawing, mine, other, lot.value())
    nothing_beats(before, draft, bends, other, limit, quotes)
  }

  position = draft.into_position()
  prove quotes.lists_all(position) and limit.is_kept_by(position)
  position
}

// Returns the lot for a match within the limit. If this one has none, then no lot does.
fn lot_within(limit: ShareLimit, drawing: Drawing, plain_lot: Integer, quotes: Quotes) -> Integer {
  spec size = quotes.contract_size
  proved require plain_lot.value() >= 1
  proved require every lot: Integer {
    is_whole_lot(drawing, lot.value(), size) == divides(plain_lot.value(), lot.value())
  }

  claim result.value() >= 1 and divides(plain_lot.value(), result.value())
  claim is_whole_lot(drawing, result.value(), size)
  claim if limit is :no_shares { starts_whole(drawing, result.value(), size) }
  claim every lot: Integer {
    every other: List<Holding> {
      if is_match(other, drawing, lot.value(), limit, quotes) { result.value() <= lot.value() }
    }
  }

  smallest = if limit is :no_shares {
    lot_without_shares(drawing, plain_lot, quotes.contract_size)
  } else {
    plain_lot
  }

  prove every lot: Integer {
    every other: List<Holding> {
      if is_match(other, drawing, lot.value(), limit, quotes) { smallest.value() <= lot.value() }
    }
  } by {
    needs_a_whole_lot(drawing, other, lot.value(), limit, quotes)
  }

  smallest
}
