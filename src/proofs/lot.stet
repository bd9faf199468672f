// Why a lot's slopes and bends come out whole.
part of lot

// Whether `shares` is `lot` times the slope from `a` to `b`.
spec fn is_slope(shares: Int, a: Point, b: Point, lot: Int) -> Bool {
  opaque
  shares * (b.price - a.price) == lot * (b.payoff - a.payoff)
}

proof fn next_slope_is_whole(a: Point, b: Point, c: Point, lot: Int, size: Int, left: Int) {
  require a.price < b.price < c.price, size >= 1
  require is_slope(left, a, b, lot), has_whole_bend(a, b, c, lot, size)

  claim has_whole_slope(b, c, lot)

  spec left_width = b.price - a.price
  spec right_width = c.price - b.price
  spec change = slope_change(a, b, c)
  prove change == (c.payoff - b.payoff) * left_width - (b.payoff - a.payoff) * right_width
  spec contracts = quotient_of(left_width * right_width * size, lot * change)
  prove left * left_width == lot * (b.payoff - a.payoff)
  prove lot * change == contracts * (left_width * right_width * size)
  prove lot * (c.payoff - b.payoff) * left_width
    == (left + contracts * size) * right_width * left_width
  is_multiple(right_width, lot * (c.payoff - b.payoff), left + contracts * size)
}

proof fn bend_is_whole(a: Point, b: Point, c: Point, lot: Int, size: Int, left: Int, right: Int) {
  require a.price < b.price < c.price,
    size >= 1,
    is_slope(left, a, b, lot),
    is_slope(right, b, c, lot)

  claim has_whole_bend(a, b, c, lot, size) == divides(size, right - left)

  spec left_width = b.price - a.price
  spec right_width = c.price - b.price
  spec change = slope_change(a, b, c)
  prove change == (c.payoff - b.payoff) * left_width - (b.payoff - a.payoff) * right_width
  prove left * left_width == lot * (b.payoff - a.payoff)
  prove right * right_width == lot * (c.payoff - b.payoff)
  prove lot * change == (right - left) * (left_width * right_width)
  division.cancels(size, right - left, left_width * right_width)
}
