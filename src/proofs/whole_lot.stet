// Why a lot's slopes and bends come out whole, and why those of any match have to.
part of whole_lot

// Whether `shares` is `lot` times the slope from `a` to `b`.
spec fn is_slope(shares: Int, a: Point, b: Point, lot: Int) -> Bool {
  opaque
  shares * (b.price - a.price) == lot * (b.payoff - a.payoff)
}

proof fn next_slope_is_whole(a: Point, b: Point, c: Point, lot: Int, size: Int, left: Int) {
  require a.price < b.price < c.price, size >= 1
  require is_slope(left, a, b, lot), has_whole_bend(a, b, c, lot, size)

  claim has_whole_slope(b, c, lot)

  spec left_width = b.price - a.price
  spec right_width = c.price - b.price
  spec change = slope_change(a, b, c)
  prove change == (c.payoff - b.payoff) * left_width - (b.payoff - a.payoff) * right_width
  spec contracts = quotient_of(left_width * right_width * size, lot * change)
  prove left * left_width == lot * (b.payoff - a.payoff)
  prove lot * change == contracts * (left_width * right_width * size)
  is_multiple(right_width, lot * (c.payoff - b.payoff), left + contracts * size)
}

proof fn bend_is_whole(a: Point, b: Point, c: Point, lot: Int, size: Int, left: Int, right: Int) {
  require a.price < b.price < c.price,
    size >= 1,
    is_slope(left, a, b, lot),
    is_slope(right, b, c, lot)

  claim has_whole_bend(a, b, c, lot, size) == divides(size, right - left)

  spec left_width = b.price - a.price
  spec right_width = c.price - b.price
  division.cancels(size, right - left, left_width * right_width)
}

proof fn start_is_whole(drawing: Drawing, lot: Int, size: Int, shares: Int) {
  require size >= 1, is_slope(shares, drawing.points[0], drawing.points[1], lot)

  claim divides(size, shares) == starts_whole(drawing, lot, size)

  division.cancels(size, shares, drawing.points[1].price - drawing.points[0].price)
}

// Any position's slope is whole at each cent, and only changes by whole contracts.
pub proof fn a_match_is_whole(drawing: Drawing, position: [Holding], lot: Int, size: Int) {
  require size >= 1, has_one_size(position, size)

  claim if drawing.is_matched_by(position, lot) { is_whole_lot(drawing, lot, size) }

  spec points = drawing.points
  if drawing.is_matched_by(position, lot) {
    rises_as_drawn(drawing, position, lot, 1)
    prove every i in 1..points.size - 1 {
      has_whole_bend(points[i - 1], points[i], points[i + 1], lot, size)
    } by {
      rises_as_drawn(drawing, position, lot, i)
      rises_as_drawn(drawing, position, lot, i + 1)
      changes_by_contracts(position, size, points[i - 1].price, points[i].price)
      bend_is_whole(
        points[i - 1],
        points[i],
        points[i + 1],
        lot,
        size,
        rise_above(position, points[i - 1].price),
        rise_above(position, points[i].price),
      )
    }
  }
}

pub proof fn starts_with_blocks(
  drawing: Drawing,
  position: [Holding],
  lot: Int,
  size: Int,
  blocks: Int,
) {
  require size >= 1, drawing.is_matched_by(position, lot)
  require rise_above(position, 0) == size * blocks

  claim starts_whole(drawing, lot, size)
}

proof fn rises_as_drawn(drawing: Drawing, position: [Holding], lot: Int, end: Int) {
  require drawing.is_matched_by(position, lot), 1 <= end < drawing.points.size

  spec a = drawing.points[end - 1]
  spec b = drawing.points[end]
  claim is_slope(rise_above(position, a.price), a, b, lot)

  prove drawing.is_met(end, lot, exactly(a.price), pays(position, exactly(a.price)))
}

// How many of a holding's contracts have a strike above `low`, and no higher than `high`.
spec fn contracts_between(holding: Holding, low: Price, high: Price) -> Int {
  if holding.asset is :option(contract) and low < contract.strike <= high {
    holding.quantity.value()
  } else {
    0
  }
}

proof fn changes_by_contracts(position: [Holding], size: Int, low: Price, high: Price) {
  require size >= 1, has_one_size(position, size), low <= high
  decreases position.size

  claim divides(size, rise_above(position, high) - rise_above(position, low))

  if position.last() is some(last) {
    spec rest = position[..position.size - 1]
    changes_by_contracts(rest, size, low, high)

    // The last holding adds only whole contracts to that.
    holding_changes_by_contracts(last, size, low, high)
  }
}

// Between two prices, a holding's slope changes by the size of each contract that's struck there.
proof fn holding_changes_by_contracts(holding: Holding, size: Int, low: Price, high: Price) {
  require low <= high, if holding.asset is :option(contract) { contract.size == size }

  claim holding.pays(exactly(high + 1)) - holding.pays(exactly(high))
    == holding.pays(exactly(low + 1))
      - holding.pays(exactly(low))
      + contracts_between(holding, low, high) * size
}
