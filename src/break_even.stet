// The final prices at which a position pays back just what it cost.
part proofs/break_even

import big { Integer }
import ./curve { Piece, is_covered }
import ./line { Line }
import ./loss { loss }
import ./money { FinalPrice, Price, exactly }
import ./position { Holding }

pub type BreakEven =
  // The price `top / bottom`, which is between two corners of the payoff and may not be whole
  // cents.
  | crossing(top: Integer, bottom: Integer)
  // One corner, or every price from one to another. With no `to`, it goes on for ever.
  | span(from: Price, to: Price?)

pub spec fn BreakEven.has(self, price: FinalPrice) -> Bool {
  match self {
    :crossing(top, bottom) => top.value() * price.parts == bottom.value() * price.cents
    :span(from, to) => from * price.parts <= price.cents
      and if to is some(end) { price.cents <= end * price.parts }
  }
}

// A crossing is just one price, which is above 0, and a span doesn't run backward.
pub spec fn BreakEven.is_well_formed(self) -> Bool {
  match self {
    :crossing(top, bottom) =>
      bottom.value() != 0 and (top.value() > 0) == (bottom.value() > 0) and top.value() != 0
    :span(from, to) => if to is some(end) { from <= end }
  }
}

pub spec fn BreakEven.is_below(self, other: BreakEven) -> Bool {
  opaque
  every low: FinalPrice {
    every high: FinalPrice {
      if @has(low) and other.has(high) { low.cents * high.parts < high.cents * low.parts }
    }
  }
}

pub spec fn is_rising(found: [BreakEven]) -> Bool {
  every j in 0..found.size {
    every i in 0..j { found[i].is_below(found[j]) }
  }
}

pub spec fn is_among(found: [BreakEven], price: FinalPrice) -> Bool {
  any each in found { each.has(price) }
}

pub fn break_evens(position: [Holding], cost: Integer) -> List<BreakEven> {
  claim every price: FinalPrice {
    is_among(result, price) == (loss(position, cost, price) == 0)
  }

  // Each one holds a final price, so nothing like a negative price is ever shown.
  claim every each in result {
    each.is_well_formed() and any price: FinalPrice { each.has(price) }
  }

  // They come from the lowest up, and no two have a price in common.
  claim is_rising(result)

  pieces = curve.trace_payoff(position)
  var found = List<BreakEven>()
  for at, piece in pieces {
    invariant every price: FinalPrice {
      is_among(found, price) == any done in pieces[..at] { is_even(done, cost, price) }
    }

    invariant every each in found { each.is_well_formed() }
    invariant if at < pieces.size { all_end_by(found, pieces[at].from) }

    if break_even_in(piece, cost) is some(next) {
      add(edit found, next, proof_only(piece))
    } else if piece.to is some(to) {
      prove all_end_by(found, to) by { all_end_sooner(found, piece.from, to) }
    }
  }

  prove every each in found {
    any price: FinalPrice { each.has(price) }
  } by {
    has_a_price(each)
  }

  prove every price: FinalPrice {
    is_among(found, price) == (loss(position, cost, price) == 0)
  } by {
    is_covered(pieces, price)
  }

  found
}

spec fn is_even(piece: Piece, cost: Integer, price: FinalPrice) -> Bool {
  piece.covers(price) and piece.line.pays(price) == cost.value() * price.parts
}

fn break_even_in(piece: Piece, cost: Integer) -> BreakEven? {
  require if piece.to is some(to) { piece.from < to }

  claim every price: FinalPrice {
    is_even(piece, cost, price) == (result is some(found) and found.has(price))
  }

  claim if result is some(found) { found.is_well_formed() and found.lies_in(piece) }

  line = piece.line
  at_start = line.at(piece.from).compare(cost)
  if line.shares.is_zero() {
    return if at_start == 0 { :span(piece.from, piece.to) } else { none }
  }

  if at_start == 0 { return :span(piece.from, piece.from) }

  // A piece with no end finishes on the side that it's heading for.
  var at_end = line.shares.sign()
  if piece.to is some(to) {
    at_end = line.at(to).compare(cost)
    if at_end == 0 { return :span(to, to) }
  }

  proof compares_with_corner(line, cost, piece.from)
  proof compares_with_corner(line, cost, piece.to else 0)
  if at_start == at_end { none } else { :crossing(cost.sub(line.cash), line.shares) }
}

// A corner belongs to the pieces on both sides, so spans that meet there are joined.
fn add(edit found: List<BreakEven>, take next: BreakEven, piece: ProofOnly<Piece>) {
  proved require next.is_well_formed(), every each in found { each.is_well_formed() }
  proved require is_rising(found), all_end_by(found, piece.from), next.lies_in(piece)
  proved require if piece.to is some(to) { piece.from < to }

  claim every each in found { each.is_well_formed() }
  claim is_rising(found)
  claim if piece.to is some(to) { all_end_by(found, to) }
  claim every price: FinalPrice {
    is_among(found, price) == (is_among(old found, price) or (old next).has(price))
  }

  prove every each in found { each.is_below(next) or each.meets(next) } by {
    is_apart(each, next, piece.from)
  }

  prove every i in 0..found.size - 1 { found[i].is_below(next) } by {
    stops_short(found[i], found[found.size - 1], next, piece.from)
  }

  if found.last() is some(:span(from, some(corner)))
      and next is :span(start, to)
      and start == corner {
    found[found.size - 1] = :span(from, to)
  } else {
    found.push(next)
  }
}

// A line meets the cost on the side of a corner where it gets nearer to it.
proof fn compares_with_corner(line: Line, cost: Integer, corner: Price) {
  claim every price: FinalPrice {
    if line.pays(price) == cost.value() * price.parts and line.shares.value() != 0 {
      gap = cost.value() - line.pays(exactly(corner))
      (gap == 0) == (price.cents == corner * price.parts)
        and if gap != 0 {
          ((gap > 0) == (line.shares.value() > 0)) == (price.cents > corner * price.parts)
        }
    }
  }
}
