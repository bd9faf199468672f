// The payoff that the user drew, and what it means to match it.
part proofs/drawing

import big { Integer }
import ./loss { LossBound, has_unlimited_loss, is_bottomless, loss }
import ./money { FinalPrice, Price }
import ./position { Holding, pays }

// At this final price, the payoff is `payoff` cents.
pub data Point { price: Price, payoff: Int }

// Straight segments join the points. The first carries on down to 0, and the last up for ever.
pub data Drawing { points: List<Point> }
  where points.size >= 2 and every i in 1..points.size { points[i - 1].price < points[i].price }

// Whether the segment that ends at the point `end` sets the payoff at this price.
pub spec fn Drawing.covers(self, end: Int, price: FinalPrice) -> Bool {
  require 1 <= end < @points.size

  (end == 1 or @points[end - 1].price * price.parts <= price.cents)
    and (end == @points.size - 1 or price.cents <= @points[end].price * price.parts)
}

// Whether `amount` is `lot` times the height of the line through `a` and `b`. Both sides are
// multiplied by the segment's width, so that nothing is divided.
pub spec fn is_on_line(a: Point, b: Point, lot: Int, price: FinalPrice, amount: Int) -> Bool {
  opaque
  width = b.price - a.price
  past_a = price.cents - a.price * price.parts
  amount * width == lot * (a.payoff * price.parts * width + (b.payoff - a.payoff) * past_a)
}

pub spec fn Drawing.is_met(self, end: Int, lot: Int, price: FinalPrice, amount: Int) -> Bool {
  require 1 <= end < @points.size

  if @covers(end, price) {
    is_on_line(@points[end - 1], @points[end], lot, price, amount)
  }
}

pub spec fn Drawing.is_matched_by(self, position: [Holding], lot: Int) -> Bool {
  every price: FinalPrice {
    every end in 1..@points.size { @is_met(end, lot, price, pays(position, price)) }
  }
}

// Whether the line through `a` and `b` is more than `bound` below 0 at this price.
spec fn is_past_bound(a: Point, b: Point, price: FinalPrice, bound: LossBound) -> Bool {
  opaque
  width = b.price - a.price
  past_a = price.cents - a.price * price.parts
  (a.payoff + bound.cents) * price.parts * width + (b.payoff - a.payoff) * past_a < 0
}

pub spec fn Drawing.passes(self, bound: LossBound) -> Bool {
  any price: FinalPrice {
    any end in 1..@points.size {
      @covers(end, price) and is_past_bound(@points[end - 1], @points[end], price, bound)
    }
  }
}

pub spec fn Drawing.has_unlimited_loss(self) -> Bool {
  opaque
  every bound: LossBound { @passes(bound) }
}

// Whether the slope from `a` to `b` differs from the slope from `b` to `c`.
pub spec fn is_corner(a: Point, b: Point, c: Point) -> Bool {
  opaque
  (b.payoff - a.payoff) * (c.price - b.price) != (c.payoff - b.payoff) * (b.price - a.price)
}

pub spec fn Drawing.bends_at(self, price: Int) -> Bool {
  any i in 1..@points.size - 1 {
    @points[i].price == price and is_corner(@points[i - 1], @points[i], @points[i + 1])
  }
}

pub spec fn Drawing.bends_last_at(self, price: Price) -> Bool {
  @bends_at(price) and every other: Price {
    if @bends_at(other) { other <= price }
  }
}

pub spec fn is_ascending(prices: [Price]) -> Bool {
  every j in 0..prices.size {
    every i in 0..j { prices[i] < prices[j] }
  }
}

pub fn Drawing.bend_prices(self) -> List<Price> {
  claim every price: Price { result.has(price) == @bends_at(price) }
  claim is_ascending(result)

  var prices = List<Price>()
  for i in 1..@points.size - 1 {
    if changes_slope(@points[i - 1], @points[i], @points[i + 1]) { prices.push(@points[i].price) }
  }

  prices
}

pub fn Drawing.keeps_falling(self) -> Bool {
  claim result == @has_unlimited_loss()

  proof last_segment_decides(self)
  @points[@points.size - 1].payoff < @points[@points.size - 2].payoff
}

fn changes_slope(a: Point, b: Point, c: Point) -> Bool {
  claim result == is_corner(a, b, c)
  claim never panics

  (rise_before, rise_after) = (i128(b.payoff) - a.payoff, i128(c.payoff) - b.payoff)
  rise_before * (c.price - b.price) != rise_after * (b.price - a.price)
}

// A match can't get by on a price that no segment covers.
pub proof fn every_price_is_drawn(drawing: Drawing, price: FinalPrice) {
  claim any end in 1..drawing.points.size { drawing.covers(end, price) }

  prove every start in 1..drawing.points.size {
    start == 1
      or drawing.points[start - 1].price * price.parts <= price.cents
      or any end in 1..drawing.points.size { drawing.covers(end, price) }
  }
}
