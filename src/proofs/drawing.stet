// When a drawing loses without bound.
part of drawing

proof fn last_segment_decides(drawing: Drawing) {
  spec points = drawing.points
  spec last = points.size - 1
  claim drawing.has_unlimited_loss() == (points[last].payoff < points[last - 1].payoff)

  if points[last].payoff < points[last - 1].payoff {
    prove every bound: LossBound { drawing.passes(bound) } by {
      spec price = far_down(points[last - 1], points[last], bound)
      prove drawing.covers(last, price)
    }
  } else {
    // No drawing passes this bound. No point is below -2^63, and on its way down to a price of 0,
    // the first segment falls less than 2^64 at each of fewer than 2^63 cents.
    spec bound = LossBound { cents: (1 << 63) + (1 << 127) }
    prove every price: FinalPrice {
      every end in 1..points.size {
        if drawing.covers(end, price) {
          not is_past_bound(points[end - 1], points[end], price, bound)
        }
      }
    } by {
      stays_within(points[end - 1], points[end], price, bound)
    }

    prove not drawing.passes(bound)
  }
}

// A price at which a falling line has passed the bound.
spec fn far_down(a: Point, b: Point, bound: LossBound) -> FinalPrice {
  require a.price < b.price, b.payoff < a.payoff

  claim a.price * result.parts <= result.cents and is_past_bound(a, b, result, bound)

  money.exactly(a.price + max((a.payoff + bound.cents) * (b.price - a.price) + 1, 0))
}

proof fn stays_within(a: Point, b: Point, price: FinalPrice, bound: LossBound) {
  require a.price < b.price, bound.cents == (1 << 63) + (1 << 127)
  require a.payoff <= b.payoff or price.cents <= b.price * price.parts

  claim not is_past_bound(a, b, price, bound)
}

pub proof fn match_loses_as_drawn(drawing: Drawing, position: [Holding], lot: Int) {
  require lot >= 1, drawing.is_matched_by(position, lot)

  claim every cost: Integer {
    is_bottomless(position, cost) == drawing.has_unlimited_loss()
  }

  claim has_unlimited_loss(position) == drawing.has_unlimited_loss()

  prove every cost: Integer {
    is_bottomless(position, cost) == drawing.has_unlimited_loss()
  } by {
    loses_as_drawn_at(drawing, position, lot, cost)
  }

  // `has_unlimited_loss` needs some cost to go by, and any will do.
  loses_as_drawn_at(drawing, position, lot, Integer.from_int(0))
}

proof fn loses_as_drawn_at(drawing: Drawing, position: [Holding], lot: Int, cost: Integer) {
  require lot >= 1, drawing.is_matched_by(position, lot)

  claim is_bottomless(position, cost) == drawing.has_unlimited_loss()

  if drawing.has_unlimited_loss() {
    prove every bound: LossBound {
      any price: FinalPrice { loss(position, cost, price) > bound.cents * price.parts }
    } by {
      spec drawn = LossBound { cents: max(bound.cents - cost.value(), 0) }
      prove drawing.passes(drawn)
      passes_with_its_match(drawing, position, lot, drawn)
      prove every price: FinalPrice {
        (bound.cents - cost.value()) * price.parts <= lot * drawn.cents * price.parts
      }
    }
  }

  if is_bottomless(position, cost) {
    prove every bound: LossBound { drawing.passes(bound) } by {
      spec scaled = LossBound { cents: cost.value() + lot * bound.cents }
      prove any price: FinalPrice { loss(position, cost, price) > scaled.cents * price.parts }
      passes_with_its_match(drawing, position, lot, bound)
    }
  }
}

// A drawing passes a bound exactly when its match passes the lot times that bound.
proof fn passes_with_its_match(drawing: Drawing, position: [Holding], lot: Int, bound: LossBound) {
  require lot >= 1, drawing.is_matched_by(position, lot)

  claim drawing.passes(bound)
    == any price: FinalPrice { -pays(position, price) > lot * bound.cents * price.parts }

  spec points = drawing.points
  prove every price: FinalPrice {
    every end in 1..points.size {
      if drawing.covers(end, price) {
        is_past_bound(points[end - 1], points[end], price, bound)
          == (-pays(position, price) > lot * bound.cents * price.parts)
      }
    }
  } by {
    scales_past_bound(points[end - 1], points[end], lot, price, pays(position, price), bound)
  }

  prove every price: FinalPrice {
    any end in 1..points.size { drawing.covers(end, price) }
  } by {
    every_price_is_drawn(drawing, price)
  }
}

proof fn scales_past_bound(
  a: Point,
  b: Point,
  lot: Int,
  price: FinalPrice,
  amount: Int,
  bound: LossBound,
) {
  require a.price < b.price, lot >= 1, is_on_line(a, b, lot, price, amount)

  claim is_past_bound(a, b, price, bound) == (-amount > lot * bound.cents * price.parts)
}
