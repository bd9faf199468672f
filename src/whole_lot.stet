// Scales a drawing up until it needs only whole shares and whole contracts.
//
// Only options bend a payoff, and each contract changes its slope by the contract's size. So a lot
// works exactly when it makes the first slope whole, and each change of slope a multiple of that
// size.
part proofs/whole_lot

import big { Integer }
import ./division { divide_exactly, divides, is_multiple, make_whole, quotient_of }
import ./drawing { Drawing, Point, is_corner, is_on_line }
import ./line { Bend, Line, bends_pay, have_own_prices }
import ./money { FinalPrice, Price, exactly }
import ./position { ContractSize, Holding, pays, rise_above }

// The segment between two points has a slope of `rise / width` shares.
pub data Slope { rise: Integer, width: Integer }

pub fn slope(a: Point, b: Point) -> Slope {
  Slope {
    rise: Integer.from_int(b.payoff).sub_int(a.payoff),
    width: Integer.from_int(b.price - a.price),
  }
}

spec fn has_whole_slope(a: Point, b: Point, lot: Int) -> Bool {
  divides(b.price - a.price, lot * (b.payoff - a.payoff))
}

// The change of slope at `b`, times the widths of the segments on both sides.
spec fn slope_change(a: Point, b: Point, c: Point) -> Int {
  opaque
  (c.payoff - b.payoff) * (b.price - a.price) - (b.payoff - a.payoff) * (c.price - b.price)
}

// Whether `lot` times the change of slope at `b` is a whole number of contracts.
spec fn has_whole_bend(a: Point, b: Point, c: Point, lot: Int, size: Int) -> Bool {
  opaque
  divides((b.price - a.price) * (c.price - b.price) * size, lot * slope_change(a, b, c))
}

pub spec fn is_whole_lot(drawing: Drawing, lot: Int, size: Int) -> Bool {
  points = drawing.points
  has_whole_slope(points[0], points[1], lot) and every i in 1..points.size - 1 {
    has_whole_bend(points[i - 1], points[i], points[i + 1], lot, size)
  }
}

// Whether `lot` times the first slope is a whole number of contracts.
pub spec fn starts_whole(drawing: Drawing, lot: Int, size: Int) -> Bool {
  (a, b) = (drawing.points[0], drawing.points[1])
  divides((b.price - a.price) * size, lot * (b.payoff - a.payoff))
}

pub spec fn has_one_size(position: [Holding], size: Int) -> Bool {
  every holding in position {
    if holding.asset is :option(contract) { contract.size == size }
  }
}

// The lot can be far too large for an Int, since each segment may add a factor to it.
pub fn smallest_lot(drawing: Drawing, contract_size: ContractSize) -> Integer {
  claim result.value() >= 1 and is_whole_lot(drawing, result.value(), contract_size)

  // The lots that work are just the multiples of this one.
  claim every other: Integer {
    is_whole_lot(drawing, other.value(), contract_size) == divides(result.value(), other.value())
  }

  // So no position of whole shares and contracts matches a smaller one.
  claim every smaller: Integer {
    every position: List<Holding> {
      if 1 <= smaller.value() < result.value() and has_one_size(position, contract_size) {
        not drawing.is_matched_by(position, smaller.value())
      }
    }
  }

  points = drawing.points
  first = slope(points[0], points[1])
  var lot = make_whole(Integer.from_int(1), first.rise, first.width)
  for i in 1..points.size - 1 {
    invariant every other: Integer {
      divides(lot.value(), other.value())
        == (has_whole_slope(points[0], points[1], other.value()) and every done in 1..i {
          has_whole_bend(
            points[done - 1],
            points[done],
            points[done + 1],
            other.value(),
            contract_size,
          )
        })
    }

    (top, bottom) = contracts_at(points[i - 1], points[i], points[i + 1], contract_size)
    lot = make_whole(lot, top, bottom)
  }

  proof is_multiple(lot.value(), lot.value(), 1)
  prove every smaller: Integer {
    every position: List<Holding> {
      if 1 <= smaller.value() < lot.value() and has_one_size(position, contract_size) {
        not drawing.is_matched_by(position, smaller.value())
      }
    }
  } by {
    a_match_is_whole(drawing, position, smaller.value(), contract_size)
    prove not divides(lot.value(), smaller.value())
  }

  lot
}

// Without shares, the first slope has to be whole contracts too. Returns the smallest multiple of
// `lot` that makes it so.
pub fn lot_without_shares(drawing: Drawing, lot: Integer, size: ContractSize) -> Integer {
  proved require lot.value() >= 1

  claim result.value() >= 1
  claim every other: Integer {
    divides(result.value(), other.value())
      == (divides(lot.value(), other.value()) and starts_whole(drawing, other.value(), size))
  }

  first = slope(drawing.points[0], drawing.points[1])
  make_whole(lot, first.rise, first.width.mul_int(size))
}

// Returns the change of slope at `b`, in contracts, as the top and the bottom of a fraction.
fn contracts_at(a: Point, b: Point, c: Point, size: ContractSize) -> (Integer, Integer) {
  proved require a.price < b.price < c.price

  claim result.1.value() >= 1
  claim every lot: Integer {
    has_whole_bend(a, b, c, lot.value(), size)
      == divides(result.1.value(), lot.value() * result.0.value())
  }

  (before, after) = (slope(a, b), slope(b, c))
  top = after.rise.mul(before.width).sub(before.rise.mul(after.width))
  bottom = before.width.mul(after.width).mul_int(size)
  prove top.value() == slope_change(a, b, c)
  prove bottom.value() == (b.price - a.price) * (c.price - b.price) * size
  (top, bottom)
}

// Returns `lot` times the drawing, as the line that it starts on and its bends from the lowest up.
pub fn scale(drawing: Drawing, lot: Integer, size: ProofOnly<ContractSize>) -> (Line, List<Bend>) {
  proved require lot.value() >= 1, is_whole_lot(drawing, lot.value(), size)

  claim every price: FinalPrice {
    every end in 1..drawing.points.size {
      drawing.is_met(end, lot.value(), price, result.0.pays(price) + bends_pay(result.1, price))
    }
  }

  claim divides(size, result.0.shares.value()) == starts_whole(drawing, lot.value(), size)
  claim have_own_prices(result.1)
  claim every bend in result.1 { divides(size, bend.shares.value()) }
  claim every bend in result.1 { drawing.bends_at(bend.price) }
  claim every price: Price {
    if drawing.bends_at(price) {
      any bend in result.1 { bend.price == price }
    }
  }

  points = drawing.points
  first = line_through(points[0], points[1], lot)
  proof start_is_whole(drawing, lot.value(), size, first.shares.value())
  var line = first, bends = List<Bend>()
  for i in 1..points.size - 1 {
    invariant is_slope(line.shares.value(), points[i - 1], points[i], lot.value())
    invariant joins(line, points[i - 1], points[i], lot.value())
    invariant every price: FinalPrice {
      if i == 1 or points[i - 1].price * price.parts <= price.cents {
        first.pays(price) + bends_pay(bends, price) == line.pays(price)
      }
    }

    invariant every price: FinalPrice {
      every end in 1..=i {
        drawing.is_met(end, lot.value(), price, first.pays(price) + bends_pay(bends, price))
      }
    }

    invariant have_own_prices(bends) and every bend in bends { bend.price <= points[i - 1].price }
    invariant every bend in bends { divides(size, bend.shares.value()) }
    invariant every bend in bends { drawing.bends_at(bend.price) }
    invariant every done in 1..i {
      if is_corner(points[done - 1], points[done], points[done + 1]) {
        any bend in bends { bend.price == points[done].price }
      }
    }

    proof next_slope_is_whole(
      points[i - 1],
      points[i],
      points[i + 1],
      lot.value(),
      size,
      line.shares.value(),
    )
    next = line_through(points[i], points[i + 1], lot)
    bend = Bend { price: points[i].price, shares: next.shares.sub(line.shares) }
    proof bend_is_whole(
      points[i - 1],
      points[i],
      points[i + 1],
      lot.value(),
      size,
      line.shares.value(),
      next.shares.value(),
    )
    proof lines_meet(points[i - 1], points[i], points[i + 1], lot.value(), line, next, bend)
    prove every end in 1..=i { points[end].price <= bend.price }
    prove every price: FinalPrice {
      every end in 1..=i {
        if drawing.covers(end, price) { price.cents <= bend.price * price.parts }
      }
    }

    if not bend.shares.is_zero() { bends.push(bend) }
    line = next
  }

  (first, bends)
}

// Whether the line is `lot` times the one through `a` and `b`.
spec fn joins(line: Line, a: Point, b: Point, lot: Int) -> Bool {
  opaque
  line.cash.value() + line.shares.value() * a.price == lot * a.payoff
    and line.cash.value() + line.shares.value() * b.price == lot * b.payoff
}

fn line_through(a: Point, b: Point, lot: Integer) -> Line {
  proved require has_whole_slope(a, b, lot.value())

  claim is_slope(result.shares.value(), a, b, lot.value())
  claim joins(result, a, b, lot.value())
  claim every price: FinalPrice { is_on_line(a, b, lot.value(), price, result.pays(price)) }

  Slope { rise, width } = slope(a, b)
  shares = divide_exactly(lot.mul(rise), width)
  Line { cash: lot.mul_int(a.payoff).sub(shares.mul_int(a.price)), shares }
}

// The lines of two neighboring segments differ by a bend at the point that they share.
proof fn lines_meet(a: Point, b: Point, c: Point, lot: Int, left: Line, right: Line, bend: Bend) {
  require a.price < b.price < c.price, lot >= 1, joins(left, a, b, lot), joins(right, b, c, lot)
  require bend.price == b.price, bend.shares.value() == right.shares.value() - left.shares.value()

  claim is_corner(a, b, c) == (bend.shares.value() != 0)
  claim every price: FinalPrice {
    if b.price * price.parts <= price.cents {
      right.pays(price) == left.pays(price) + bend.pays(price)
    }
  }

  claim every price: FinalPrice {
    if price.cents <= b.price * price.parts or bend.shares.value() == 0 { bend.pays(price) == 0 }
  }

  spec left_width = b.price - a.price
  spec right_width = c.price - b.price
  same_slope(
    lot,
    left.shares.value(),
    b.payoff - a.payoff,
    left_width,
    right.shares.value(),
    c.payoff - b.payoff,
    right_width,
  )
  prove right.cash.value() == left.cash.value() - bend.shares.value() * bend.price
}

// Scaling two slopes by the same lot doesn't change whether they're equal.
proof fn same_slope(
  lot: Int,
  a: Int,
  a_rise: Int,
  a_width: Int,
  b: Int,
  b_rise: Int,
  b_width: Int,
) {
  require lot >= 1, a_width >= 1, b_width >= 1
  require a * a_width == lot * a_rise, b * b_width == lot * b_rise

  claim (a == b) == (a_rise * b_width == b_rise * a_width)
}
