// Small positions, quotes and drawings for tests, and the slow model of what a position pays.
import big { Integer }
import ./drawing { Drawing, Point }
import ./money { Price }
import ./position { Contract, Holding, Kind }
import ./quotes { Quote, Quotes }

pub fn cash(cents: Int) -> Holding { Holding { asset: :cash, quantity: Integer.from_int(cents) } }

pub fn shares(count: Int) -> Holding {
  Holding { asset: :share, quantity: Integer.from_int(count) }
}

pub fn calls(count: Int, strike: Int) -> Holding { options(:call, count, strike, 100) }
pub fn puts(count: Int, strike: Int) -> Holding { options(:put, count, strike, 100) }

pub fn options(kind: Kind, count: Int, strike: Int, size: Int) -> Holding {
  Holding { asset: :option(Contract { kind, strike, size }), quantity: Integer.from_int(count) }
}

// There are few of each, so that generated holdings often share a strike or cancel out.
pub type Count = Int where -3 <= it <= 3
pub type Strike = Int where 0 <= it <= 6
pub type Sample = cash(i8) | shares(Count) | options(Kind, Count, Strike)

pub fn holdings(samples: [Sample]) -> List<Holding> {
  samples.map(sample => match sample {
    :cash(cents) => cash(cents)
    :shares(count) => shares(count)
    :options(kind, count, strike) => options(kind, count, strike, 2)
  })
}

pub fn small(number: Integer) -> Int { number.to_int() else panic("tests use small numbers") }

// Returns `parts` times what the position pays at a price of `cents / parts`.
pub fn model_payoff(position: [Holding], cents: Int, parts: Int = 1) -> Int {
  position.sum(
    holding => small(holding.quantity) * match holding.asset {
      :cash => parts
      :share => cents
      :option(contract) => {
        strike = contract.strike * parts
        if contract.kind == :call and cents > strike {
          (cents - strike) * contract.size
        } else if contract.kind == :put and cents < strike {
          (strike - cents) * contract.size
        } else {
          0
        }
      }
    }
  )
}

// Each row is a kind, a strike, a bid and an ask.
pub fn quoted(
  share_bid: Int,
  share_ask: Int,
  rows: [(Kind, Int, Int, Int)],
  size: Int = 100,
) -> Quotes {
  var listed = Map<(Kind, Price), Quote>()
  for (kind, strike, bid, ask) in rows { listed[(kind, strike)] = Quote { bid, ask } }
  Quotes { share: Quote { bid: share_bid, ask: share_ask }, options: listed, contract_size: size }
}

// Each point is a price and its payoff.
pub fn drawn(points: [(Int, Int)]) -> Drawing {
  Drawing { points: points.map(((price, payoff)) => Point { price, payoff }) }
}

pub type Width = Int where 1 <= it <= 4
pub data Sketch { start: Strike, payoff: Count, first: (Width, Count), rest: List<(Width, Count)> }

// Each segment is given by its width and how far it rises.
pub fn Sketch.drawing(self) -> Drawing {
  var price: Int = @start, payoff: Int = @payoff
  var points: List<(Int, Int)> = [(price, payoff)]
  for (width, rise) in [@first] + @rest {
    price += width
    payoff += rise
    points.push((price, payoff))
  }

  drawn(points)
}
