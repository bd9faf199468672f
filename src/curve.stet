// Works out a position's payoff as straight pieces.
import big { Integer }
import ./line { Bend, Line, bends_pay, not_yet_bent }
import ./money { FinalPrice, Price }
import ./position { Holding, pays }

// A stretch of prices over which a payoff is straight. It includes both ends, and has no `to` if it
// goes on for ever.
pub data Piece { from: Price, to: Price?, line: Line }

pub spec fn Piece.covers(self, price: FinalPrice) -> Bool {
  @from * price.parts <= price.cents and if @to is some(to) { price.cents <= to * price.parts }
}

pub spec fn Piece.follows(self, position: [Holding]) -> Bool {
  every price: FinalPrice {
    if @covers(price) { @line.pays(price) == pays(position, price) }
  }
}

// The pieces run from 0 to `end` with no gap, and each has a different line from the one before.
pub spec fn is_chain(pieces: [Piece], end: Price?) -> Bool {
  if pieces.is_empty() { return end == 0 }
  pieces[0].from == 0
    and pieces[pieces.size - 1].to == end
    and (every piece in pieces {
      if piece.to is some(to) { piece.from < to }
    })
    and every i in 1..pieces.size {
      pieces[i - 1].to == pieces[i].from and pieces[i - 1].line != pieces[i].line
    }
}

pub spec fn is_payoff_of(pieces: [Piece], position: [Holding]) -> Bool {
  is_chain(pieces, none) and every piece in pieces { piece.follows(position) }
}

// Returns the position's payoff, in as few pieces as possible.
pub fn trace_payoff(position: [Holding]) -> List<Piece> {
  claim is_chain(result, none)
  claim every piece in result { piece.follows(position) }

  (first_line, bends) = take_apart(position)
  var pieces = List<Piece>(), line = first_line, from: Price = 0
  for at, bend in bends {
    invariant is_chain(pieces, from)
    invariant every piece in pieces { piece.follows(position) }
    invariant every later in bends[at..] { from <= later.price }
    invariant every price: FinalPrice {
      if from * price.parts <= price.cents {
        pays(position, price) == line.pays(price) + bends_pay(bends[at..], price)
      }
    }

    if from < bend.price {
      piece = Piece { from, to: bend.price, line }
      prove every price: FinalPrice {
        if piece.covers(price) { bends_pay(bends[at..], price) == 0 }
      } by {
        not_yet_bent(bends[at..], price)
      }

      extend(edit pieces, piece)
    }

    prove every price: FinalPrice {
      bends_pay(bends[at..], price) == bend.pays(price) + bends_pay(bends[at + 1..], price)
    }

    prove every price: FinalPrice {
      if bend.price * price.parts <= price.cents { from * price.parts <= price.cents }
    }

    line = line.after(bend)
    from = bend.price
  }

  extend(edit pieces, Piece { from, to: none, line })
  pieces
}

// Returns the line that the payoff starts on, and its bends from the lowest up.
fn take_apart(position: [Holding]) -> (Line, List<Bend>) {
  claim every price: FinalPrice {
    pays(position, price) == result.0.pays(price) + bends_pay(result.1, price)
  }

  claim every i in 0..result.1.size {
    every j in i..result.1.size { result.1[i].price <= result.1[j].price }
  }

  var line = Line.zero(), bends = List<Bend>()
  for holding in position {
    (straight, bend) = split(holding)
    line = line.plus(straight)
    if bend is some(found) { bends.push(found) }
  }

  bends.sort_by(bend => bend.price)
  (line, bends)
}

fn split(holding: Holding) -> (Line, Bend?) {
  claim every price: FinalPrice {
    holding.pays(price)
      == result.0.pays(price) + if result.1 is some(bend) { bend.pays(price) } else { 0 }
  }

  match holding.asset {
    :cash => (Line { cash: holding.quantity, shares: Integer.from_int(0) }, none)
    :share => (Line { cash: Integer.from_int(0), shares: holding.quantity }, none)
    :option(contract) => {
      shares = holding.quantity.mul_int(contract.size)

      // A put bends a payoff just as a call does, but it's level after the bend and not before.
      line = match contract.kind {
        :call => Line.zero()
        :put => Line { cash: shares.mul_int(contract.strike), shares: shares.neg() }
      }

      (line, Bend { price: contract.strike, shares })
    }
  }
}

// Contracts at one strike can cancel out, and then the last piece just carries on.
fn extend(edit pieces: List<Piece>, take piece: Piece) {
  if edit pieces.last() is some(last) and last.line == piece.line {
    last.to = piece.to
  } else {
    pieces.push(piece)
  }
}

pub proof fn is_covered(pieces: [Piece], price: FinalPrice) {
  require is_chain(pieces, none)

  claim any piece in pieces { piece.covers(price) }

  prove every i in 0..pieces.size {
    pieces[i].from * price.parts <= price.cents or any piece in pieces { piece.covers(price) }
  }
}
