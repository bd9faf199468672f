// Trades a position several times over.
import big { Integer }
import ./drawing { Drawing, Point, is_on_line }
import ./money { FinalPrice }
import ./position { Holding, contract_count, contracts_held, pays }
import ./quotes { Quotes }

// How many of the smallest whole lot are traded.
pub type Lots = Int where 1 <= it <= 1_000_000

// What `lots` times the smallest lot's trades would take and cost, where other trades were chosen.
pub data PassedOver { lots: Lots, contracts: Integer, cost: Integer }

// Whether `many` has the trades of `one`, in the same order, with each multiplied by `lots`.
pub spec fn is_multiplied(many: [Holding], one: [Holding], lots: Int) -> Bool {
  many.size == one.size and every at, holding in many {
    holding.asset == one[at].asset and holding.quantity.value() == one[at].quantity.value() * lots
  }
}

pub fn multiply(position: [Holding], lots: Lots) -> List<Holding> {
  claim is_multiplied(result, position, lots)

  position.map(holding => Holding { ..holding, quantity: holding.quantity.mul_int(lots) })
}

pub proof fn matches_multiplied(
  drawing: Drawing,
  many: [Holding],
  one: [Holding],
  lot: Int,
  lots: Int,
) {
  require drawing.is_matched_by(one, lot), is_multiplied(many, one, lots)

  claim drawing.is_matched_by(many, lot * lots)

  spec points = drawing.points
  prove every price: FinalPrice {
    every end in 1..points.size { drawing.is_met(end, lot * lots, price, pays(many, price)) }
  } by {
    pays_multiplied(many, one, lots, price)
  }
}

proof fn pays_multiplied(many: [Holding], one: [Holding], lots: Int, price: FinalPrice) {
  require is_multiplied(many, one, lots)

  claim pays(many, price) == pays(one, price) * lots

  if not many.is_empty() {
    spec last = many.size - 1
    pays_multiplied(many[..last], one[..last], lots, price)
    prove many[last].pays(price) == one[last].pays(price) * lots
  }
}

pub proof fn totals_multiplied(many: [Holding], one: [Holding], lots: Lots, quotes: Quotes) {
  require is_multiplied(many, one, lots)

  claim contract_count(many) == contract_count(one) * lots
  claim quotes.charge_all(many) == quotes.charge_all(one) * lots

  if not many.is_empty() {
    spec last = many.size - 1
    totals_multiplied(many[..last], one[..last], lots, quotes)
    prove contracts_held(many[last]) == contracts_held(one[last]) * lots
    prove quotes.charge(many[last]) == quotes.charge(one[last]) * lots
  }
}
