// The list of what can be traded, and what a position costs there.
import big { Integer }
import ./money { Price }
import ./position { Asset, Contract, ContractSize, Holding, Kind }

// Prices are for one share, as an exchange quotes them, even for a contract that covers many.
pub data Quote { bid: Price, ask: Price } where bid <= ask

pub data Quotes { share: Quote, options: Map<(Kind, Price), Quote>, contract_size: ContractSize }

pub fn Quotes.contract(self, kind: Kind, strike: Price) -> Asset {
  :option(Contract { kind, strike, size: @contract_size })
}

// Splits shares into blocks of a contract's size, and the odd shares left over. Those are never
// negative, so the blocks are negative exactly when the shares are.
pub fn Quotes.in_blocks(self, shares: Integer) -> (Integer, Int) {
  claim shares.value() == result.0.value() * @contract_size + result.1
  claim 0 <= result.1 < @contract_size and (result.0.value() < 0) == (shares.value() < 0)

  division =
    shares.div_rem_floor(Integer.from_int(@contract_size)) else panic("a contract's size isn't 0")
  (division.quotient, division.remainder.to_int() else panic("it's less than a contract's size"))
}

// Returns none if the asset isn't listed. A cent always costs a cent.
pub fn Quotes.find(self, asset: Asset) -> Quote? {
  claim if asset is :cash { result == Quote { bid: 1, ask: 1 } }
  claim if asset is :share { result == @share }

  // A contract is only quoted by the row with its own kind and strike, and at the quotes' size.
  claim if asset is :option(contract) {
    every quote: Quote {
      (result == quote)
        == (contract.size == @contract_size and any (kind, strike), listed in @options {
          kind == contract.kind and strike == contract.strike and listed == quote
        })
    }
  }

  match asset {
    :cash => Quote { bid: 1, ask: 1 }
    :share => @share
    :option(contract) if contract.size == @contract_size =>
      @options.get((contract.kind, contract.strike))
    :option(_) => none
  }
}

pub fn Quotes.lists(self, asset: Asset) -> Bool {
  claim result
    == if asset is :option(contract) {
      contract.size == @contract_size and @options.has((contract.kind, contract.strike))
    }

  @find(asset) is not none
}

pub spec fn Quotes.lists_options(self, position: [Holding]) -> Bool {
  every holding in position { holding.asset is :option(_) and @lists(holding.asset) }
}

pub spec fn Quotes.lists_all(self, position: [Holding]) -> Bool {
  every holding in position { @lists(holding.asset) }
}

pub spec fn Quotes.charge(self, holding: Holding) -> Int {
  quote = @find(holding.asset) else return 0
  bought = max(holding.quantity.value(), 0)
  sold = max(-holding.quantity.value(), 0)
  size = if holding.asset is :option(contract) { Int(contract.size) } else { 1 }
  (bought * quote.ask - sold * quote.bid) * size
}

pub spec fn Quotes.charge_all(self, position: [Holding]) -> Int {
  position.sum(holding => @charge(holding))
}

// The cost is negative if the customer is paid to take the holding on.
pub fn Quotes.cost_of(self, holding: Holding) -> Integer {
  proved require @lists(holding.asset)

  claim result.value() == @charge(holding)

  quote = @find(holding.asset) else panic("the asset is listed")
  each = if holding.quantity.sign() < 0 { quote.bid } else { quote.ask }
  cost = holding.quantity.mul_int(each)
  if holding.asset is :option(contract) { cost.mul_int(contract.size) } else { cost }
}

pub fn Quotes.total_cost(self, position: [Holding]) -> Integer {
  proved require @lists_all(position)

  claim result.value() == @charge_all(position)

  var total = Integer.from_int(0)
  for holding in position { total = total.add(@cost_of(holding)) }
  total
}

// Buying a holding and selling it straight back never makes money.
pub proof fn round_trip_gains_nothing(quotes: Quotes, bought: Holding, sold: Holding) {
  require bought.asset == sold.asset, bought.quantity.value() == -sold.quantity.value()

  claim quotes.charge(bought) + quotes.charge(sold) >= 0
}
