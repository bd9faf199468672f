// What build finds for a drawing: a match, or the reason that there's none.
import big { Integer }
import ./money { Price }
import ./position { Holding }
import ./several_lots { MultipliedTrades }
import ./share_limit { ShareLimit }

pub type Outcome =
  | matched(Match)
  | unlisted(List<Price>)     // The payoff bends at these prices, where no contract is listed.
  | beyond_limit(ShareLimit)  // Every bend has a contract, but no match keeps this limit.

// The position is for `lot`, which is the lot that's traded.
pub data Match {
  smallest_lot: Integer,
  lot: Integer,
  position: List<Holding>,
  plain_cost: Integer? = none,  // If this is the cheapest match, the plain one's cost for its lot.
  passed_over: MultipliedTrades? = none,
}
