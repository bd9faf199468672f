// What build finds for a drawing: a match, or the reason that there's none.
import big { Integer }
import ./money { Price }
import ./position { Holding }
import ./several_lots { SeveralLots }
import ./share_limit { ShareLimit }

pub type Outcome =
  | matched(Match)
  | unlisted(List<Price>)     // The payoff bends at these prices, where no contract is listed.
  | beyond_limit(ShareLimit)  // Every bend has a contract, but no match keeps this limit.

// A lot is a multiple of the drawing. The position and `plain_cost` are for the lot traded.
pub data Match {
  smallest_lot: Integer,
  position: List<Holding>,
  plain_cost: Integer? = none,        // What the plain match costs, if this is the cheapest one.
  several_lots: SeveralLots? = none,  // This is there exactly when --lots was given.
}

pub spec fn Match.lot_traded(self) -> Int {
  if @several_lots is some(several) {
    @smallest_lot.value() * several.count
  } else {
    @smallest_lot.value()
  }
}
