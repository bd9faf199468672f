// Why the break-even prices come out in order: each lies within its own piece of the payoff.
part of break_even

// Only a span may reach the corner itself.
spec fn BreakEven.ends_by(self, corner: Price) -> Bool {
  match self {
    :crossing(top, bottom) => top.value().abs() < corner * bottom.value().abs()
    :span(_, to) => to is some(end) and end <= corner
  }
}

spec fn BreakEven.starts_from(self, corner: Price) -> Bool {
  match self {
    :crossing(top, bottom) => top.value().abs() > corner * bottom.value().abs()
    :span(from, _) => from >= corner
  }
}

spec fn BreakEven.lies_in(self, piece: Piece) -> Bool {
  @starts_from(piece.from) and if piece.to is some(to) { @ends_by(to) }
}

spec fn BreakEven.meets(self, next: BreakEven) -> Bool {
  self is :span(_, some(end)) and next is :span(start, _) and start == end
}

spec fn all_end_by(found: [BreakEven], corner: Price) -> Bool {
  every each in found { each.ends_by(corner) }
}

proof fn all_end_sooner(found: [BreakEven], corner: Price, later: Price) {
  require all_end_by(found, corner), corner <= later

  claim all_end_by(found, later)
}

proof fn has_a_price(found: BreakEven) {
  require found.is_well_formed()

  claim any price: FinalPrice { found.has(price) }

  match found {
    :crossing(top, bottom) => {
      prove found.has(FinalPrice { cents: top.value().abs(), parts: bottom.value().abs() })
    }
    :span(from, _) => { prove found.has(exactly(from)) }
  }
}

// A corner that comes between two of them keeps them apart, unless both are spans that reach it.
proof fn is_apart(low: BreakEven, high: BreakEven, corner: Price) {
  require low.is_well_formed(), high.is_well_formed(), low.ends_by(corner), high.starts_from(corner)

  claim low.is_below(high) or low.meets(high)

  if not low.meets(high) {
    prove every a: FinalPrice {
      every b: FinalPrice {
        if low.has(a) and high.has(b) { a.cents * b.parts < b.cents * a.parts }
      }
    } by {
      keeps_to_its_side(low, corner, a)
      keeps_to_its_side(high, corner, b)
      corner_is_between(a, corner, b)
    }
  }
}

proof fn keeps_to_its_side(found: BreakEven, corner: Price, price: FinalPrice) {
  require found.is_well_formed(), found.has(price)

  claim if found.ends_by(corner) {
    price.cents < corner * price.parts
      or (price.cents == corner * price.parts and found is :span(_, some(end)) and end == corner)
  }

  claim if found.starts_from(corner) {
    price.cents > corner * price.parts
      or (price.cents == corner * price.parts and found is :span(start, _) and start == corner)
  }
}

proof fn corner_is_between(low: FinalPrice, corner: Price, high: FinalPrice) {
  require low.cents <= corner * low.parts, high.cents >= corner * high.parts
  require low.cents < corner * low.parts or high.cents > corner * high.parts

  claim low.cents * high.parts < high.cents * low.parts
}

// Only the last of those found so far can reach the corner.
proof fn stops_short(earlier: BreakEven, last: BreakEven, next: BreakEven, corner: Price) {
  require earlier.is_well_formed(), last.is_well_formed(), earlier.is_below(last)
  require last.ends_by(corner), next.starts_from(corner)

  claim not earlier.meets(next)

  if earlier is :span(_, some(end)) {
    has_a_price(last)
    prove earlier.has(exactly(end))
    prove every price: FinalPrice {
      if last.has(price) { end < corner }
    } by {
      keeps_to_its_side(last, corner, price)
    }
  }
}
