// The most that a position can lose.
import big { Integer }
import ./curve { Piece, is_covered, is_payoff_of }
import ./money { FinalPrice, Price, exactly }
import ./position { Holding, pays }

// A limited loss is reached at `price`. Its amount is negative if the position always gains.
pub type WorstLoss = limited(amount: Integer, price: Price) | unlimited

// A size of loss in cents, however large.
pub spec data LossBound { cents: Int }

pub spec fn loss(position: [Holding], cost: Integer, price: FinalPrice) -> Int {
  cost.value() * price.parts - pays(position, price)
}

pub fn worst_loss(position: [Holding], cost: Integer) -> WorstLoss {
  // No final price loses more than a stated worst loss, and the stated price loses just that.
  claim if result is :limited(amount, worst_price) {
    (every price: FinalPrice { loss(position, cost, price) <= amount.value() * price.parts })
      and loss(position, cost, exactly(worst_price)) == amount.value()
  }

  // No lower price loses as much.
  claim if result is :limited(amount, worst_price) {
    is_first_at(position, cost, amount, worst_price)
  }

  // A loss is called unlimited exactly when it passes every bound.
  claim (result is :unlimited) == is_bottomless(position, cost)

  pieces = curve.trace_payoff(position)
  var lowest = pieces[0].line.at(0), worst_price: Price = 0
  for at, piece in pieces {
    invariant lowest.value() == pays(position, exactly(worst_price))
    invariant every done in pieces[..at] { stays_above(done, lowest.value()) }
    invariant every done in pieces[..at] { is_higher_before(done, lowest.value(), worst_price) }
    invariant if at < pieces.size { worst_price <= pieces[at].from }

    price = low_point(piece) else {
      proof falls_for_ever(position, cost, piece)
      return :unlimited
    }

    payoff = piece.line.at(price)
    prove every done in pieces[..at] {
      if payoff.value() < lowest.value() { is_higher_before(done, payoff.value(), price) }
    }

    prove is_higher_before(piece, lowest.value(), worst_price)
    if payoff.compare(lowest) < 0 { (lowest, worst_price) = (payoff, price) }
  }

  prove every price: FinalPrice { lowest.value() * price.parts <= pays(position, price) } by {
    is_covered(pieces, price)
  }

  prove every price: FinalPrice {
    if price.cents < worst_price * price.parts {
      lowest.value() * price.parts < pays(position, price)
    }
  } by {
    is_covered(pieces, price)
  }

  amount = cost.sub(lowest)
  proof has_bound(position, cost, LossBound { cents: amount.value() })
  :limited(amount, worst_price)
}

pub spec fn is_bottomless(position: [Holding], cost: Integer) -> Bool {
  every bound: LossBound {
    any price: FinalPrice { loss(position, cost, price) > bound.cents * price.parts }
  }
}

// What a position cost makes no difference to this.
pub spec fn has_unlimited_loss(position: [Holding]) -> Bool {
  opaque
  any cost: Integer { is_bottomless(position, cost) }
}

pub spec fn is_first_at(position: [Holding], cost: Integer, amount: Integer, first: Price) -> Bool {
  every price: FinalPrice {
    if price.cents < first * price.parts {
      loss(position, cost, price) < amount.value() * price.parts
    }
  }
}

spec fn is_higher_before(piece: Piece, floor: Int, first: Price) -> Bool {
  every price: FinalPrice {
    if piece.covers(price) and price.cents < first * price.parts {
      floor * price.parts < piece.line.pays(price)
    }
  }
}

spec fn stays_above(piece: Piece, floor: Int) -> Bool {
  every price: FinalPrice {
    if piece.covers(price) { floor * price.parts <= piece.line.pays(price) }
  }
}

// Returns the price at which the piece pays least, or none if it falls for ever.
fn low_point(piece: Piece) -> Price? {
  claim (result is none) == (piece.to is none and piece.line.shares.value() < 0)
  claim if result is some(price) { stays_above(piece, piece.line.pays(exactly(price))) }
  claim if result is some(price) {
    is_higher_before(piece, piece.line.pays(exactly(price)), price)
  }

  if piece.line.shares.sign() < 0 { piece.to } else { piece.from }
}

proof fn falls_for_ever(position: [Holding], cost: Integer, piece: Piece) {
  require piece.follows(position), piece.to is none, piece.line.shares.value() < 0

  claim is_bottomless(position, cost)

  prove every bound: LossBound {
    any price: FinalPrice { loss(position, cost, price) > bound.cents * price.parts }
  } by {
    spec far = exactly(max(piece.from, piece.line.cash.value() - cost.value() + bound.cents + 1))
    prove piece.covers(far)
    prove loss(position, cost, far) > bound.cents * far.parts
  }
}

proof fn has_bound(position: [Holding], cost: Integer, bound: LossBound) {
  require every price: FinalPrice { loss(position, cost, price) <= bound.cents * price.parts }

  claim not is_bottomless(position, cost)
}

// The slope of the last piece is all that decides whether a loss is unlimited.
pub proof fn last_piece_decides(pieces: [Piece], position: [Holding]) {
  require is_payoff_of(pieces, position)

  claim has_unlimited_loss(position) == (pieces[pieces.size - 1].line.shares.value() < 0)

  spec last = pieces[pieces.size - 1]
  if last.line.shares.value() < 0 {
    falls_for_ever(position, last.line.cash, last)
  } else {
    spec floor = floor_of(pieces)
    prove every piece in pieces { stays_above(piece, floor) } by {
      stays_above_its_ends(piece, floor)
    }

    prove every price: FinalPrice { floor * price.parts <= pays(position, price) } by {
      is_covered(pieces, price)
    }

    prove every cost: Integer { not is_bottomless(position, cost) } by {
      has_bound(position, cost, LossBound { cents: cost.value() - floor })
    }
  }
}

spec fn lower_end(piece: Piece) -> Int {
  min(piece.line.pays(exactly(piece.from)), piece.line.pays(exactly(piece.to else piece.from)))
}

spec fn floor_of(pieces: [Piece]) -> Int {
  claim every piece in pieces { result <= lower_end(piece) }

  last = pieces.last() else return 0
  min(floor_of(pieces[..pieces.size - 1]), lower_end(last))
}

proof fn stays_above_its_ends(piece: Piece, floor: Int) {
  require floor <= lower_end(piece), piece.to is not none or piece.line.shares.value() >= 0

  claim stays_above(piece, floor)

  spec end = if piece.line.shares.value() < 0 { piece.to else piece.from } else { piece.from }
  prove stays_above(piece, piece.line.pays(exactly(end)))
}
