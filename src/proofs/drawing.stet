// When a drawing loses without limit.
part of drawing

proof fn last_segment_decides(drawing: Drawing) {
  spec points = drawing.points
  spec last = points.size - 1
  claim drawing.loses_without_limit() == (points[last].payoff < points[last - 1].payoff)

  if points[last].payoff < points[last - 1].payoff {
    prove every limit: Limit { drawing.passes(limit) } by {
      spec price = far_down(points[last - 1], points[last], limit)
      prove drawing.covers(last, price)
    }
  } else {
    // No drawing passes this limit. No point is below -2^63, and on its way down to a price of 0,
    // the first segment falls less than 2^64 at each of fewer than 2^63 cents.
    spec limit = Limit { cents: (1 << 63) + (1 << 127) }
    prove every price: FinalPrice {
      every end in 1..points.size {
        if drawing.covers(end, price) {
          not is_past_limit(points[end - 1], points[end], price, limit)
        }
      }
    } by {
      stays_within(points[end - 1], points[end], price, limit)
    }

    prove not drawing.passes(limit)
  }
}

// A price at which a falling line has passed the limit.
spec fn far_down(a: Point, b: Point, limit: Limit) -> FinalPrice {
  require a.price < b.price, b.payoff < a.payoff

  claim a.price * result.parts <= result.cents and is_past_limit(a, b, result, limit)

  money.exactly(a.price + max((a.payoff + limit.cents) * (b.price - a.price) + 1, 0))
}

proof fn stays_within(a: Point, b: Point, price: FinalPrice, limit: Limit) {
  require a.price < b.price, limit.cents == (1 << 63) + (1 << 127)
  require a.payoff <= b.payoff or price.cents <= b.price * price.parts

  claim not is_past_limit(a, b, price, limit)
}

pub proof fn match_loses_as_drawn(drawing: Drawing, position: [Holding], lot: Integer) {
  require lot.value() >= 1, drawing.is_matched_by(position, lot.value())

  claim every cost: Integer {
    is_bottomless(position, cost) == drawing.loses_without_limit()
  }

  claim has_unlimited_loss(position) == drawing.loses_without_limit()

  prove every cost: Integer {
    is_bottomless(position, cost) == drawing.loses_without_limit()
  } by {
    loses_as_drawn_at(drawing, position, lot.value(), cost)
  }
}

proof fn loses_as_drawn_at(drawing: Drawing, position: [Holding], lot: Int, cost: Integer) {
  require lot >= 1, drawing.is_matched_by(position, lot)

  claim is_bottomless(position, cost) == drawing.loses_without_limit()

  if drawing.loses_without_limit() {
    prove every limit: Limit {
      any price: FinalPrice { loss(position, cost, price) > limit.cents * price.parts }
    } by {
      spec drawn = Limit { cents: max(limit.cents - cost.value(), 0) }
      prove drawing.passes(drawn)
      passes_with_its_match(drawing, position, lot, drawn)
      prove every price: FinalPrice {
        (limit.cents - cost.value()) * price.parts <= lot * drawn.cents * price.parts
      }
    }
  }

  if is_bottomless(position, cost) {
    prove every limit: Limit { drawing.passes(limit) } by {
      spec scaled = Limit { cents: cost.value() + lot * limit.cents }
      prove any price: FinalPrice { loss(position, cost, price) > scaled.cents * price.parts }
      passes_with_its_match(drawing, position, lot, limit)
    }
  }
}

// A drawing passes a limit exactly when its match passes the lot times that limit.
proof fn passes_with_its_match(drawing: Drawing, position: [Holding], lot: Int, limit: Limit) {
  require lot >= 1, drawing.is_matched_by(position, lot)

  claim drawing.passes(limit)
    == any price: FinalPrice { -pays(position, price) > lot * limit.cents * price.parts }

  spec points = drawing.points
  prove every price: FinalPrice {
    every end in 1..points.size {
      if drawing.covers(end, price) {
        is_past_limit(points[end - 1], points[end], price, limit)
          == (-pays(position, price) > lot * limit.cents * price.parts)
      }
    }
  } by {
    scales_past_limit(points[end - 1], points[end], lot, price, pays(position, price), limit)
  }

  prove every price: FinalPrice {
    any end in 1..points.size { drawing.covers(end, price) }
  } by {
    every_price_is_drawn(drawing, price)
  }
}

proof fn scales_past_limit(
  a: Point,
  b: Point,
  lot: Int,
  price: FinalPrice,
  amount: Int,
  limit: Limit,
) {
  require a.price < b.price, lot >= 1, is_on_line(a, b, lot, price, amount)

  claim is_past_limit(a, b, price, limit) == (-amount > lot * limit.cents * price.parts)
}
