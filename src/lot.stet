// Scales a drawing up until it needs only whole shares and whole contracts.
//
// Only options bend a payoff, and each contract changes its slope by the contract's size. So a lot
// works exactly when it makes the first slope whole, and each change of slope a multiple of that
// size.
import big { Integer }
import ./drawing { Drawing, Point, is_corner, is_on_line }
import ./line { Bend, Line, bends_pay }
import ./money { FinalPrice, Price }
import ./position { ContractSize }

// The segment between two points has a slope of `rise / width` shares.
data Slope { rise: Integer, width: Integer }

fn slope(a: Point, b: Point) -> Slope {
  Slope {
    rise: Integer.from_int(b.payoff).sub_int(a.payoff),
    width: Integer.from_int(b.price - a.price),
  }
}

// Divides a number that the lot was chosen to make divisible.
pub fn divide_exactly(top: Integer, bottom: Integer) -> Integer {
  claim result.value() * bottom.value() == top.value() and bottom.value() != 0

  division = top.div_rem_floor(bottom) else panic("no width or size is 0")
  if not division.remainder.is_zero() { panic("the lot makes this divide exactly") }
  division.quotient
}

// The lot can be far too large for an Int, since each segment may add a factor to it.
pub fn smallest_lot(drawing: Drawing, contract_size: ContractSize) -> Integer {
  claim result.value() >= 1

  points = drawing.points
  first = slope(points[0], points[1])
  var lot = make_whole(Integer.from_int(1), first.rise, first.width)
  for i in 1..points.size - 1 {
    invariant lot.value() >= 1

    before = slope(points[i - 1], points[i])
    after = slope(points[i], points[i + 1])
    change = after.rise.mul(before.width).sub(before.rise.mul(after.width))
    lot = make_whole(lot, change, before.width.mul(after.width).mul_int(contract_size))
  }

  lot
}

// Returns the smallest multiple of `lot` whose product with `top / bottom` is whole.
fn make_whole(lot: Integer, top: Integer, bottom: Integer) -> Integer {
  claim if lot.value() >= 1 and bottom.value() >= 1 { result.value() >= 1 }

  common = lot.mul(top).magnitude.gcd(bottom.magnitude).to_integer()
  lot.mul(divide_exactly(bottom, common))
}

// Returns `lot` times the drawing, as the line that it starts on and its bends from the lowest up.
pub fn scale(drawing: Drawing, lot: Integer) -> (Line, List<Bend>) {
  proved require lot.value() >= 1

  claim every price: FinalPrice {
    every end in 1..drawing.points.size {
      drawing.is_met(end, lot.value(), price, result.0.pays(price) + bends_pay(result.1, price))
    }
  }

  claim every bend in result.1 { drawing.bends_at(bend.price) }
  claim every price: Price {
    if drawing.bends_at(price) {
      any bend in result.1 { bend.price == price }
    }
  }

  points = drawing.points
  first = line_through(points[0], points[1], lot)
  var line = first, bends = List<Bend>()
  for i in 1..points.size - 1 {
    invariant joins(line, points[i - 1], points[i], lot.value())
    invariant every price: FinalPrice {
      if i == 1 or points[i - 1].price * price.parts <= price.cents {
        first.pays(price) + bends_pay(bends, price) == line.pays(price)
      }
    }

    invariant every price: FinalPrice {
      every end in 1..=i {
        drawing.is_met(end, lot.value(), price, first.pays(price) + bends_pay(bends, price))
      }
    }

    invariant every bend in bends { drawing.bends_at(bend.price) }
    invariant every done in 1..i {
      if is_corner(points[done - 1], points[done], points[done + 1]) {
        any bend in bends { bend.price == points[done].price }
      }
    }

    next = line_through(points[i], points[i + 1], lot)
    bend = Bend { price: points[i].price, shares: next.shares.sub(line.shares) }
    proof lines_meet(points[i - 1], points[i], points[i + 1], lot.value(), line, next, bend)
    prove every end in 1..=i { points[end].price <= bend.price }
    prove every price: FinalPrice {
      every end in 1..=i {
        if drawing.covers(end, price) { price.cents <= bend.price * price.parts }
      }
    }

    if not bend.shares.is_zero() { bends.push(bend) }
    line = next
  }

  (first, bends)
}

// Whether the line is `lot` times the one through `a` and `b`.
spec fn joins(line: Line, a: Point, b: Point, lot: Int) -> Bool {
  opaque
  line.cash.value() + line.shares.value() * a.price == lot * a.payoff
    and line.cash.value() + line.shares.value() * b.price == lot * b.payoff
}

fn line_through(a: Point, b: Point, lot: Integer) -> Line {
  claim joins(result, a, b, lot.value())
  claim every price: FinalPrice { is_on_line(a, b, lot.value(), price, result.pays(price)) }

  Slope { rise, width } = slope(a, b)
  shares = divide_exactly(lot.mul(rise), width)
  Line { cash: lot.mul_int(a.payoff).sub(shares.mul_int(a.price)), shares }
}

// The lines of two neighboring segments differ by a bend at the point that they share.
proof fn lines_meet(a: Point, b: Point, c: Point, lot: Int, left: Line, right: Line, bend: Bend) {
  require a.price < b.price < c.price, lot >= 1, joins(left, a, b, lot), joins(right, b, c, lot)
  require bend.price == b.price, bend.shares.value() == right.shares.value() - left.shares.value()

  claim is_corner(a, b, c) == (bend.shares.value() != 0)
  claim every price: FinalPrice {
    if b.price * price.parts <= price.cents {
      right.pays(price) == left.pays(price) + bend.pays(price)
    }
  }

  claim every price: FinalPrice {
    if price.cents <= b.price * price.parts or bend.shares.value() == 0 { bend.pays(price) == 0 }
  }

  spec left_width = b.price - a.price
  spec right_width = c.price - b.price
  same_slope(
    lot,
    left.shares.value(),
    b.payoff - a.payoff,
    left_width,
    right.shares.value(),
    c.payoff - b.payoff,
    right_width,
  )
  prove right.cash.value() == left.cash.value() - bend.shares.value() * bend.price
}

// Scaling two slopes by the same lot doesn't change whether they're equal.
proof fn same_slope(
  lot: Int,
  a: Int,
  a_rise: Int,
  a_width: Int,
  b: Int,
  b_rise: Int,
  b_width: Int,
) {
  require lot >= 1, a_width >= 1, b_width >= 1
  require a * a_width == lot * a_rise, b * b_width == lot * b_rise

  claim (a == b) == (a_rise * b_width == b_rise * a_width)
}
