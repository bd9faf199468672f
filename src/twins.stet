// Finds the positions that pay exactly the same, whatever they're called or made of.
import big { Integer }
import ./curve { Piece, is_covered, is_payoff_of, trace_payoff }
import ./money { FinalPrice, Price, exactly }
import ./position { Holding, pays }

pub type Named {
  pub readonly name: Text,
  pub readonly position: List<Holding>,
  pub readonly payoff: List<Piece>,
}
  claim is_payoff_of(@payoff, @position)

pub fn Named.new(name: Str, take position: List<Holding>) -> Named {
  payoff = trace_payoff(position)
  Named { name, position, payoff }
}

pub spec fn pay_the_same(a: [Holding], b: [Holding]) -> Bool {
  every price: FinalPrice { pays(a, price) == pays(b, price) }
}

// Groups the positions by their payoffs. The groups and their members keep the order given.
pub fn group_twins(positions: [Named]) -> Map<List<Piece>, List<Named>> {
  claim every named in positions {
    any _, group in result { group.has(named) }
  }

  // Two positions share a group exactly when they pay the same at every final price.
  claim every _, group in result {
    every a in group {
      every b in positions { group.has(b) == pay_the_same(a.position, b.position) }
    }
  }

  // A group's key is the payoff of each of its members, and it has at least one.
  claim every payoff, group in result {
    not group.is_empty() and every named in group { is_payoff_of(payoff, named.position) }
  }

  // No two groups pay the same, so no position is in two.
  claim every payoff, group in result {
    every other_payoff, other in result {
      every a in group {
        every b in other {
          pay_the_same(a.position, b.position) == (payoff == other_payoff)
        }
      }
    }
  }

  // Nothing is added to a group or repeated in it, and its members keep their order.
  claim every payoff, group in result { group == positions.filter(named => named.payoff == payoff) }

  prove every a in positions {
    every b in positions {
      (a.payoff == b.payoff) == pay_the_same(a.position, b.position)
    }
  } by {
    payoff_is_unique(a, b)
  }

  positions.group_by(named => named.payoff)
}

// What the position pays at a final price of 0.
pub fn Named.base(self) -> Integer { @payoff[0].line.cash }

// Returns the payoff less its base. Positions that differ only by cash have the same shape.
pub fn Named.shape(self) -> List<Piece> {
  trace_payoff(@position + [Holding { asset: :cash, quantity: @base().neg() }])
}

// A payoff can only be cut into pieces in one way, so comparing the pieces compares the payoffs.
proof fn payoff_is_unique(a: Named, b: Named) {
  claim (a.payoff == b.payoff) == pay_the_same(a.position, b.position)

  if a.payoff == b.payoff {
    prove every price: FinalPrice { pays(a.position, price) == pays(b.position, price) } by {
      is_covered(a.payoff, price)
    }
  }

  if pay_the_same(a.position, b.position) {
    spec size = min(a.payoff.size, b.payoff.size)
    prove every i in 0..size { a.payoff[i] == b.payoff[i] } by { same_piece(a, b, i) }
  }
}

proof fn same_piece(a: Named, b: Named, i: Int) {
  require pay_the_same(a.position, b.position), 0 <= i < a.payoff.size, i < b.payoff.size

  claim a.payoff[i] == b.payoff[i]

  if i > 0 { same_piece(a, b, i - 1) }
  same_line(a, b, i, i, a.payoff[i].from)

  // If one piece ended first, the next would have the same line, which a chain rules out.
  if a.payoff[i].to is some(to) and goes_past(b.payoff[i], to) { same_line(a, b, i + 1, i, to) }
  if b.payoff[i].to is some(to) and goes_past(a.payoff[i], to) { same_line(a, b, i, i + 1, to) }
}

// Whether the piece covers this price and the cent above it.
spec fn goes_past(piece: Piece, price: Price) -> Bool {
  piece.from <= price and if piece.to is some(to) { price < to }
}

// Two lines that agree at two prices are the same.
proof fn same_line(a: Named, b: Named, i: Int, j: Int, price: Price) {
  require pay_the_same(a.position, b.position), 0 <= i < a.payoff.size, 0 <= j < b.payoff.size
  require goes_past(a.payoff[i], price), goes_past(b.payoff[j], price)

  claim a.payoff[i].line == b.payoff[j].line

  spec left = a.payoff[i].line
  spec right = b.payoff[j].line
  prove left.pays(exactly(price)) == right.pays(exactly(price))
  prove left.pays(exactly(price + 1)) == right.pays(exactly(price + 1))
  prove left.shares.value() == right.shares.value()
  left.shares.equals_by_value(right.shares)
  left.cash.equals_by_value(right.cash)
}
