// Finds the positions that pay exactly the same, whatever they're called or made of.
import big { Integer }
import ./curve { Piece, is_covered, is_payoff_of, trace_payoff }
import ./money { FinalPrice, Price, exactly }
import ./position { Holding, pay_the_same, pays }

pub type Named {
  pub readonly name: Text,
  pub readonly position: List<Holding>,
  pub readonly payoff: List<Piece>,
}
  claim is_payoff_of(@payoff, @position)

pub fn Named.new(name: Str, take position: List<Holding>) -> Named {
  payoff = trace_payoff(position)
  Named { name, position, payoff }
}

// Groups the positions by their payoffs. The groups and their members keep the order given.
pub fn group_twins(positions: [Named]) -> Map<List<Piece>, List<Named>> {
  claim every named in positions {
    any _, group in result { group.has(named) }
  }

  // Two positions share a group exactly when they pay the same at every final price.
  claim every _, group in result {
    every a in group {
      every b in positions { group.has(b) == pay_the_same(a.position, b.position) }
    }
  }

  // A group's key is the payoff of each of its members, and it has at least one.
  claim every payoff, group in result {
    not group.is_empty() and every named in group { is_payoff_of(payoff, named.position) }
  }

  // No two groups pay the same, so no position is in two.
  claim every payoff, group in result {
    every other_payoff, other in result {
      every a in group {
        every b in other {
          pay_the_same(a.position, b.position) == (payoff == other_payoff)
        }
      }
    }
  }

  // Nothing is added to a group or repeated in it, and its members keep their order.
  claim every payoff, group in result { group == positions.filter(named => named.payoff == payoff) }

  prove every a in positions {
    every b in positions {
      (a.payoff == b.payoff) == pay_the_same(a.position, b.position)
    }
  } by {
    payoff_is_unique(a, b)
  }

  positions.group_by(named => named.payoff)
}

// Whether `a` pays exactly `extra` cents more than `b` at every final price.
pub spec fn pays_more_by(a: Named, b: Named, extra: Int) -> Bool {
  opaque
  every price: FinalPrice {
    pays(a.position, price) == pays(b.position, price) + extra * price.parts
  }
}

pub spec fn Named.pays_at_0(self) -> Int { pays(@position, exactly(0)) }

pub spec fn differ_by_cash(a: Named, b: Named) -> Bool {
  pays_more_by(a, b, a.pays_at_0() - b.pays_at_0())
}

// A position always pays `extra` cents more than the one at the index `earlier`.
pub data CashGap { earlier: Int, extra: Integer }

// A gap is to the first position that differs only by cash, and there's none if no earlier one
// does.
pub spec fn is_gap_of(gap: CashGap?, positions: [Named], at: Int) -> Bool {
  opaque
  first = gap?.earlier else at
  0 <= first <= at < positions.size
    and (every i in 0..first { not differ_by_cash(positions[at], positions[i]) })
    and if gap is some(found) {
      first < at and pays_more_by(positions[at], positions[first], found.extra.value())
    }
}

pub fn find_cash_gaps(positions: [Named]) -> List<CashGap?> {
  claim result.size == positions.size
  claim every at, gap in result { is_gap_of(gap, positions, at) }

  var gaps = List<CashGap?>(), first_with_shape = Map<List<Piece>, Int>()
  spec var shapes: List<List<Piece>> = []
  for at, named in positions {
    invariant gaps.size == at and shapes.size == at

    // The map only keeps the first of each shape, so `shapes` remembers every position's.
    invariant every done in 0..at { is_shape_of(shapes[done], positions[done]) }
    invariant every done in 0..at {
      first_with_shape.get(shapes[done]) is some(first) and first <= done
    }

    invariant every shape, first in first_with_shape { 0 <= first < at and shapes[first] == shape }

    shape = named.shape()
    prove every done in 0..at {
      (shape == shapes[done]) == differ_by_cash(named, positions[done])
    } by {
      shape_is_unique(shape, named, shapes[done], positions[done])
    }

    spec shapes = shapes + [shape]
    if first_with_shape.get(shape) is some(earlier) {
      gaps.push(CashGap { earlier, extra: named.base().sub(positions[earlier].base()) })
    } else {
      gaps.push(none)
      first_with_shape[shape] = at
    }
  }

  gaps
}

fn Named.base(self) -> Integer {
  claim result.value() == @pays_at_0()

  @payoff[0].line.cash
}

// Returns the payoff less its base. Positions that differ only by cash have the same shape.
fn Named.shape(self) -> List<Piece> {
  claim is_shape_of(result, self)

  lowered = Named(@name, @position + [Holding { asset: :cash, quantity: @base().neg() }])
  prove pays_more_by(self, lowered, @pays_at_0())
  lowered.payoff
}

spec fn is_shape_of(shape: [Piece], named: Named) -> Bool {
  opaque
  any lowered: Named {
    lowered.payoff == shape and pays_more_by(named, lowered, named.pays_at_0())
  }
}

proof fn shape_is_unique(a_shape: [Piece], a: Named, b_shape: [Piece], b: Named) {
  require is_shape_of(a_shape, a), is_shape_of(b_shape, b)

  claim (a_shape == b_shape) == differ_by_cash(a, b)

  prove every low_a: Named {
    every low_b: Named {
      if pays_more_by(a, low_a, a.pays_at_0()) and pays_more_by(b, low_b, b.pays_at_0()) {
        (low_a.payoff == low_b.payoff) == differ_by_cash(a, b)
      }
    }
  } by {
    payoff_is_unique(low_a, low_b)
  }
}

// A payoff can only be cut into pieces in one way, so comparing the pieces compares the payoffs.
proof fn payoff_is_unique(a: Named, b: Named) {
  claim (a.payoff == b.payoff) == pay_the_same(a.position, b.position)

  if a.payoff == b.payoff {
    prove every price: FinalPrice { pays(a.position, price) == pays(b.position, price) } by {
      is_covered(a.payoff, price)
    }
  }

  if pay_the_same(a.position, b.position) {
    spec size = min(a.payoff.size, b.payoff.size)
    prove every i in 0..size { a.payoff[i] == b.payoff[i] } by { same_piece(a, b, i) }
  }
}

proof fn same_piece(a: Named, b: Named, i: Int) {
  require pay_the_same(a.position, b.position), 0 <= i < a.payoff.size, i < b.payoff.size

  claim a.payoff[i] == b.payoff[i]

  if i > 0 { same_piece(a, b, i - 1) }
  same_line(a, b, i, i, a.payoff[i].from)

  // If one piece ended first, the next would have the same line, which a chain rules out.
  if a.payoff[i].to is some(to) and goes_past(b.payoff[i], to) { same_line(a, b, i + 1, i, to) }
  if b.payoff[i].to is some(to) and goes_past(a.payoff[i], to) { same_line(a, b, i, i + 1, to) }
}

// Whether the piece covers this price and the cent above it.
spec fn goes_past(piece: Piece, price: Price) -> Bool {
  piece.from <= price and if piece.to is some(to) { price < to }
}

// Two lines that agree at two prices are the same.
proof fn same_line(a: Named, b: Named, i: Int, j: Int, price: Price) {
  require pay_the_same(a.position, b.position), 0 <= i < a.payoff.size, 0 <= j < b.payoff.size
  require goes_past(a.payoff[i], price), goes_past(b.payoff[j], price)

  claim a.payoff[i].line == b.payoff[j].line

  spec left = a.payoff[i].line
  spec right = b.payoff[j].line
  prove left.pays(exactly(price)) == right.pays(exactly(price))
  prove left.pays(exactly(price + 1)) == right.pays(exactly(price + 1))
  prove left.shares.value() == right.shares.value()
  left.shares.equals_by_value(right.shares)
  left.cash.equals_by_value(right.cash)
}
