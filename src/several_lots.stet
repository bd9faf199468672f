// Trades a position several times over.
import big { Integer }
import ./drawing { Drawing, Point, is_on_line }
import ./money { FinalPrice }
import ./position { Holding, contract_count, contracts_held, pays }
import ./quotes { Quotes }

// How many of the smallest whole lot are traded.
pub type LotCount = Int where 1 <= it <= 1_000_000

// What `lot_count` times the smallest lot's trades would take and cost, where other trades were
// chosen.
pub data MultipliedTrades { lot_count: LotCount, contracts: Integer, cost: Integer }

// Whether `many` has the trades of `one`, in the same order, with each multiplied by `lot_count`.
pub spec fn is_multiplied(many: [Holding], one: [Holding], lot_count: Int) -> Bool {
  many.size == one.size and every at, holding in many {
    holding.asset == one[at].asset
      and holding.quantity.value() == one[at].quantity.value() * lot_count
  }
}

pub fn multiply(position: [Holding], lot_count: LotCount) -> List<Holding> {
  claim is_multiplied(result, position, lot_count)

  position.map(holding => Holding { ..holding, quantity: holding.quantity.mul_int(lot_count) })
}

pub proof fn matches_multiplied(
  drawing: Drawing,
  many: [Holding],
  one: [Holding],
  lot: Int,
  lot_count: Int,
) {
  require drawing.is_matched_by(one, lot), is_multiplied(many, one, lot_count)

  claim drawing.is_matched_by(many, lot * lot_count)

  spec points = drawing.points
  prove every price: FinalPrice {
    every end in 1..points.size {
      drawing.is_met(end, lot * lot_count, price, pays(many, price))
    }
  } by {
    pays_multiplied(many, one, lot_count, price)
  }
}

proof fn pays_multiplied(many: [Holding], one: [Holding], lot_count: Int, price: FinalPrice) {
  require is_multiplied(many, one, lot_count)

  claim pays(many, price) == pays(one, price) * lot_count

  if not many.is_empty() {
    spec last = many.size - 1
    pays_multiplied(many[..last], one[..last], lot_count, price)
    prove many[last].pays(price) == one[last].pays(price) * lot_count
  }
}

pub proof fn totals_multiplied(
  many: [Holding],
  one: [Holding],
  lot_count: LotCount,
  quotes: Quotes,
) {
  require is_multiplied(many, one, lot_count)

  claim contract_count(many) == contract_count(one) * lot_count
  claim quotes.charge_all(many) == quotes.charge_all(one) * lot_count

  if not many.is_empty() {
    spec last = many.size - 1
    totals_multiplied(many[..last], one[..last], lot_count, quotes)
    prove contracts_held(many[last]) == contracts_held(one[last]) * lot_count
    prove quotes.charge(many[last]) == quotes.charge(one[last]) * lot_count
  }
}
