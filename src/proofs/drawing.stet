// When a drawing loses without limit.
part of drawing

proof fn last_segment_decides(drawing: Drawing) {
  spec points = drawing.points
  spec last = points.size - 1
  claim drawing.loses_without_limit() == (points[last].payoff < points[last - 1].payoff)

  if points[last].payoff < points[last - 1].payoff {
    prove every limit: Limit { drawing.passes(limit) } by {
      spec price = far_down(points[last - 1], points[last], limit)
      prove drawing.covers(last, price)
    }
  } else {
    // No payoff is below Int's lowest, and the first segment can fall at most twice that per cent.
    spec limit = Limit { cents: (1 << 63) + (1 << 127) }
    prove every price: FinalPrice {
      every end in 1..points.size {
        if drawing.covers(end, price) {
          not is_past_limit(points[end - 1], points[end], price, limit)
        }
      }
    } by {
      stays_within(points[end - 1], points[end], price, limit)
    }

    prove not drawing.passes(limit)
  }
}

// A price at which a falling line has passed the limit.
spec fn far_down(a: Point, b: Point, limit: Limit) -> FinalPrice {
  require a.price < b.price, b.payoff < a.payoff

  claim a.price * result.parts <= result.cents and is_past_limit(a, b, result, limit)

  money.exactly(a.price + max((a.payoff + limit.cents) * (b.price - a.price) + 1, 0))
}

proof fn stays_within(a: Point, b: Point, price: FinalPrice, limit: Limit) {
  require a.price < b.price, limit.cents == (1 << 63) + (1 << 127)
  require a.payoff <= b.payoff or price.cents <= b.price * price.parts

  claim not is_past_limit(a, b, price, limit)
}
