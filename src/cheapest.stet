// Finds the match with the fewest contracts, and of those the one that costs least.
part proofs/cheapest

import big { Integer }
import ./division { divide_exactly, divides }
import ./draft { Draft, go_together, replaces_shares }
import ./drawing { Drawing }
import ./forced { Candidate, can_keep_limit, holds_for_forced, is_forced }
import ./line { Bend }
import ./matching { find_match, has_strike, unlisted_bends }
import ./money { Price }
import ./outcome { Match, Outcome }
import ./position { Holding, contract_count, count_contracts, pay_the_same }
import ./proofs/alike { first_slope, matches_pay_the_same, net_blocks, net_shares }
import ./proofs/margins { BlockPrice, far, is_settled }
import ./proofs/valuation { Valuation, nothing_costs_less }
import ./quotes { Quotes }
import ./share_limit { ShareLimit }
import ./stand_in { can_stand_in, is_stood_in, keep_limit }
import ./swaps { cheapest_draft }
import ./whole_lot {
  a_match_is_whole, is_whole_lot, lot_without_shares, scale, starts_whole, starts_with_blocks,
}

// Whether the position pays the lot times the drawing at every final price, can be traded, and
// keeps the limit.
pub spec fn is_match(
  position: [Holding],
  drawing: Drawing,
  lot: Int,
  limit: ShareLimit,
  quotes: Quotes,
) -> Bool {
  opaque
  lot >= 1
    and drawing.is_matched_by(position, lot)
    and quotes.lists_all(position)
    and limit.is_kept_by(position)
}

// Whether `a` has fewer contracts than `b`, or has as many and costs less.
pub spec fn beats(a: [Holding], b: [Holding], quotes: Quotes) -> Bool {
  contract_count(a) < contract_count(b)
    or (contract_count(a) == contract_count(b) and quotes.charge_all(a) < quotes.charge_all(b))
}

// Whether the position is a match, and no other for the same lot beats it.
pub spec fn is_cheapest(
  position: [Holding],
  drawing: Drawing,
  lot: Int,
  limit: ShareLimit,
  quotes: Quotes,
) -> Bool {
  is_match(position, drawing, lot, limit, quotes) and every other: List<Holding> {
    if is_match(other, drawing, lot, limit, quotes) { not beats(other, position, quotes) }
  }
}

// Whether no lot below `smallest` can be matched, by any position at all that the quotes list.
pub spec fn no_smaller_lot(
  drawing: Drawing,
  smallest: Int,
  limit: ShareLimit,
  quotes: Quotes,
) -> Bool {
  every lot: Integer {
    every other: List<Holding> {
      if is_match(other, drawing, lot.value(), limit, quotes) { smallest <= lot.value() }
    }
  }
}

// Whether the limit rules out every position that the quotes list, at any lot.
pub spec fn never_matches(drawing: Drawing, limit: ShareLimit, quotes: Quotes) -> Bool {
  every lot: Integer {
    every other: List<Holding> { not is_match(other, drawing, lot.value(), limit, quotes) }
  }
}

// The match is for the smallest lot that can keep the limit.
pub fn find_cheapest(drawing: Drawing, quotes: Quotes, limit: ShareLimit) -> Outcome {
  claim if result is :matched(found) {
    found.several_lots is none
      and can_build(drawing, found.smallest_lot.value(), limit, quotes)
      and is_cheapest(found.position, drawing, found.smallest_lot.value(), limit, quotes)
      and no_smaller_lot(drawing, found.smallest_lot.value(), limit, quotes)
  }

  claim if result is :beyond_limit(blamed) {
    blamed == limit and limit is not :any_shares and never_matches(drawing, limit, quotes)
  }

  // Unlisted bends get the plain answer, and the plain match's cost is multiplied up to this lot.
  claim if find_match(drawing, quotes) returns outcome {
    match outcome {
      :matched(plain) => result is not :unlisted(_)
        and if result is :matched(found) {
          found.plain_cost is some(cost)
            and cost.value() * plain.smallest_lot.value()
              == quotes.charge_all(plain.position) * found.smallest_lot.value()
        }
      else => result == outcome
    }
  }

  // A lot can have as many digits as the drawing has points, so it's only worked out for a match.
  claim if find_match called { result is not :beyond_limit(_) }

  unlisted = unlisted_bends(drawing, quotes)
  if unlisted.is_empty() and not can_keep_limit(drawing, limit, quotes) {
    // With no stand-in, no other lot would do either.
    proof nothing_keeps_limit(drawing, limit, quotes)
    return :beyond_limit(limit)
  }

  outcome = find_match(drawing, quotes)
  :matched(plain) = outcome else return outcome
  smallest = lot_within(limit, drawing, plain.smallest_lot, quotes)
  position = cheapest_position(drawing, smallest, limit, quotes)
  plain_cost = quotes.total_cost(plain.position).mul(divide_exactly(smallest, plain.smallest_lot))
  :matched(Match { smallest_lot: smallest, position, plain_cost })
}

// Whether the quotes can make every bend and keep the limit, in whole numbers at this lot.
pub spec fn can_build(drawing: Drawing, lot: Int, limit: ShareLimit, quotes: Quotes) -> Bool {
  lot >= 1
    and is_whole_lot(drawing, lot, quotes.contract_size)
    and (limit is not :no_shares or starts_whole(drawing, lot, quotes.contract_size))
    and holds_for_forced(true, drawing, limit, quotes)
    and every price: Price {
      if drawing.bends_at(price) { has_strike(quotes, price) }
    }
}

pub fn is_better(a: [Holding], b: [Holding], quotes: Quotes) -> Bool {
  proved require quotes.lists_all(a), quotes.lists_all(b)

  claim result == beats(a, b, quotes)

  order = count_contracts(a).compare(count_contracts(b))
  order < 0 or (order == 0 and quotes.total_cost(a).compare(quotes.total_cost(b)) < 0)
}

pub fn cheapest_position(
  drawing: Drawing,
  lot: Integer,
  limit: ShareLimit,
  quotes: Quotes,
) -> List<Holding> {
  proved require can_build(drawing, lot.value(), limit, quotes)

  claim is_cheapest(result, drawing, lot.value(), limit, quotes)

  (line, bends) = scale(drawing, lot, proof_only(quotes.contract_size))
  closest = cheapest_draft(line, bends, limit, quotes)
  spec before = closest
  proof draft_can_keep_limit(drawing, closest, lot, limit, quotes)
  draft = keep_limit(closest, limit, quotes)
  spec mine = draft.holdings()
  prove drawing.is_matched_by(mine, lot.value())
  prove every other: List<Holding> {
    if is_match(other, drawing, lot.value(), limit, quotes) { not beats(other, mine, quotes) }
  } by {
    matches_pay_the_same(drawing, mine, other, lot.value())
    nothing_beats(before, draft, bends, other, limit, quotes)
  }

  position = draft.into_position()
  prove quotes.lists_all(position) and limit.is_kept_by(position)
  position
}

// Returns the lot for a match within the limit. If this one has none, then no lot does.
fn lot_within(limit: ShareLimit, drawing: Drawing, plain_lot: Integer, quotes: Quotes) -> Integer {
  spec size = quotes.contract_size
  proved require plain_lot.value() >= 1
  proved require every lot: Integer {
    is_whole_lot(drawing, lot.value(), size) == divides(plain_lot.value(), lot.value())
  }

  claim result.value() >= 1 and divides(plain_lot.value(), result.value())
  claim is_whole_lot(drawing, result.value(), size)
  claim if limit is :no_shares { starts_whole(drawing, result.value(), size) }
  claim no_smaller_lot(drawing, result.value(), limit, quotes)

  smallest = if limit is :no_shares {
    lot_without_shares(drawing, plain_lot, quotes.contract_size)
  } else {
    plain_lot
  }

  prove every lot: Integer {
    every other: List<Holding> {
      if is_match(other, drawing, lot.value(), limit, quotes) { smallest.value() <= lot.value() }
    }
  } by {
    needs_a_whole_lot(drawing, other, lot.value(), limit, quotes)
  }

  smallest
}
