// What a customer can hold, and what it pays at expiry. A position is a list of holdings.
import big { Integer }
import ./money { FinalPrice, Price, exactly }

pub type Kind = call | put

// How many shares one contract covers.
pub type ContractSize = Int where it >= 1

pub data Contract { kind: Kind, strike: Price, size: ContractSize }
pub type Asset = cash | share | option(Contract)

// The quantity counts cents, shares or contracts. It's negative for what was borrowed or sold.
pub data Holding { asset: Asset, quantity: Integer }

// This is the definition that every claim about a payoff rests on.
pub spec fn Asset.pays(self, price: FinalPrice) -> Int {
  match self {
    :cash => price.parts
    :share => price.cents
    :option(contract) => {
      excess = price.cents - contract.strike * price.parts
      contract.size * match contract.kind {
        :call => max(excess, 0)
        :put => max(-excess, 0)
      }
    }
  }
}

pub spec fn Holding.pays(self, price: FinalPrice) -> Int {
  opaque
  @quantity.value() * @asset.pays(price)
}

pub spec fn pays(position: [Holding], price: FinalPrice) -> Int {
  position.sum(holding => holding.pays(price))
}

pub spec fn pay_the_same(a: [Holding], b: [Holding]) -> Bool {
  every price: FinalPrice { pays(a, price) == pays(b, price) }
}

// How much more the position pays at one cent above `price` than at `price`.
pub spec fn rise_above(position: [Holding], price: Int) -> Int {
  require price >= 0

  pays(position, exactly(price + 1)) - pays(position, exactly(price))
}

// What's held in cash, less what's borrowed, in cents.
pub spec fn net_cash(position: [Holding]) -> Int {
  position.sum(holding => if holding.asset is :cash { holding.quantity.value() } else { 0 })
}

pub fn count_cash(position: [Holding]) -> Integer {
  claim result.value() == net_cash(position)

  var cents = Integer.from_int(0)
  for holding in position {
    if holding.asset is :cash { cents = cents.add(holding.quantity) }
  }

  cents
}

pub spec fn contracts_held(holding: Holding) -> Int {
  if holding.asset is :option(_) { holding.quantity.value().abs() } else { 0 }
}

// Each contract counts, whether it's bought or sold.
pub spec fn contract_count(position: [Holding]) -> Int {
  position.sum(holding => contracts_held(holding))
}

pub fn count_contracts(position: [Holding]) -> Integer {
  claim result.value() == contract_count(position)

  var count = Integer.from_int(0)
  for holding in position {
    if holding.asset is :option(_) { count = count.add(holding.quantity.abs()) }
  }

  count
}
