// Does the work of --lots, which turns a match for the smallest lot into one for several of them.
part proofs/several_lots

import big { Integer }
import ./cheapest {
  beats, can_build, cheapest_position, is_better, is_cheapest, is_match, needs_a_whole_lot,
}
import ./drawing { Drawing, Point, is_on_line }
import ./money { FinalPrice }
import ./outcome { Match }
import ./position { Holding, contract_count, contracts_held, count_contracts, pays }
import ./quotes { Quotes }
import ./share_limit { ShareLimit }

// The N of --lots N, which is how many times the smallest lot is traded.
pub type LotCount = Int where 1 <= it <= 1_000_000

// The smallest lot's trades are multiplied by `count`, unless those were passed over for better
// ones.
pub data SeveralLots { count: LotCount, passed_over: MultipliedTrades? = none }

// What the smallest lot's trades would take and cost, once they're multiplied.
pub data MultipliedTrades { contracts: Integer, cost: Integer }

// Whether `many` has the trades of `one`, in the same order, with each multiplied by `count`.
spec fn is_multiplied(many: [Holding], one: [Holding], count: Int) -> Bool {
  many.size == one.size and every at, holding in many {
    holding.asset == one[at].asset and holding.quantity.value() == one[at].quantity.value() * count
  }
}

// Whether `many` has the trades of `one` times `count`, or else really differs from those, and says
// what they would take and cost. The plain match, which has no `limit`, is always multiplied.
pub spec fn multiplies_or_says_not(
  many: Match,
  one: Match,
  count: Int,
  limit: ShareLimit?,
  quotes: Quotes,
) -> Bool {
  opaque
  several = many.several_lots else return false
  contracts = contract_count(one.position) * count
  cost = quotes.charge_all(one.position) * count
  many.smallest_lot.value() == one.smallest_lot.value()
    and several.count == count
    and if several.passed_over is some(told) {
      limit is not none
        and told.contracts.value() == contracts
        and told.cost.value() == cost
        and (contract_count(many.position) != contracts or quotes.charge_all(many.position) != cost)
    } else {
      is_multiplied(many.position, one.position, count)
    }
}

// `one` is the cheapest match within `limit`, or the plain match if there's no limit.
pub fn trade_several(
  take one: Match,
  count: LotCount,
  drawing: Drawing,
  limit: ShareLimit?,
  quotes: Quotes,
) -> Match {
  spec smallest = (old one).smallest_lot.value()
  spec kept = limit else ShareLimit.any_shares
  proved require is_match(one.position, drawing, smallest, kept, quotes)
  proved require if limit is not none {
    can_build(drawing, smallest, kept, quotes)
      and is_cheapest(one.position, drawing, smallest, kept, quotes)
  }

  claim multiplies_or_says_not(result, old one, count, limit, quotes)
  claim is_match(result.position, drawing, result.lot_traded(), kept, quotes)
  claim if limit is not none {
    is_cheapest(result.position, drawing, result.lot_traded(), kept, quotes)
  }

  // A match that only ties with the multiplied trades doesn't replace them.
  claim is_multiplied(result.position, old one.position, count)
    or beats(result.position, multiply(old one.position, count), quotes)

  // One lot has the very same trades as without --lots.
  claim if count == 1 { result.position == old one.position }

  if count == 1 { return Match { ..one, several_lots: SeveralLots { count } } }

  multiplied = Match {
    smallest_lot: one.smallest_lot,
    position: multiply(one.position, count),
    plain_cost: one.plain_cost.map(cost => cost.mul_int(count)),
    several_lots: SeveralLots { count },
  }

  proof multiplied_is_match(
    multiplied.position, one.position, drawing, smallest, count, kept, quotes,
  )
  asked = limit else return multiplied

  // The odd shares of several lots may add up to what a contract covers, which can make a better
  // match.
  proof needs_a_whole_lot(drawing, multiplied.position, smallest * count, asked, quotes)
  all_at_once = cheapest_position(drawing, one.smallest_lot.mul_int(count), asked, quotes)
  if not is_better(all_at_once, multiplied.position, quotes) { return multiplied }

  proof totals_multiplied(multiplied.position, one.position, count, quotes)
  passed_over = MultipliedTrades {
    contracts: count_contracts(multiplied.position),
    cost: quotes.total_cost(multiplied.position),
  }

  Match { ..multiplied, position: all_at_once, several_lots: SeveralLots { count, passed_over } }
}

fn multiply(position: [Holding], count: LotCount) -> List<Holding> {
  claim is_multiplied(result, position, count)

  position.map(holding => Holding { ..holding, quantity: holding.quantity.mul_int(count) })
}
