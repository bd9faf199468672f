// Trades a position several times over.
import ./position { Holding, pays }

// How many of the smallest whole lot are traded.
pub type Lots = Int where 1 <= it <= 1_000_000

// Whether `many` has the trades of `one`, in the same order, with each multiplied by `lots`.
pub spec fn is_multiplied(many: [Holding], one: [Holding], lots: Int) -> Bool {
  many.size == one.size and every at, holding in many {
    holding.asset == one[at].asset and holding.quantity.value() == one[at].quantity.value() * lots
  }
}

pub fn multiply(position: [Holding], lots: Lots) -> List<Holding> {
  claim is_multiplied(result, position, lots)

  position.map(holding => Holding { ..holding, quantity: holding.quantity.mul_int(lots) })
}
